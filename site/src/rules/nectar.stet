// Where every drop of nectar is. Flowers, bees and nests keep no amounts of their own, and other
// modules can only move nectar by these methods, so the rules here hold whatever they do.
import ./colony { BeeId, Colony, bee_count, colony_count, colony_of }

// The most patches of flowers that can be open at once.
pub const patch_count = 14

pub type PatchId = Int where 0 <= it < patch_count
pub type Drops = Int where it >= 0

// All that has ever come into a colony's store, or gone out of it.
pub data Account { gathered: Drops = 0, plundered: Drops = 0, lost: Drops = 0, eaten: Drops = 0 }

pub fn Account.gain(self) -> Int { @gathered + @plundered - @lost }

// `loot` is the part of each bee's crop that she took from a nest, and `secreted` is all the nectar
// that blossoms have ever opened with.
pub type Ledger {
  pub readonly flowers: List<Drops>,
  pub readonly crops: List<Drops>,
  pub readonly loot: List<Drops>,
  pub readonly stores: List<Drops>,
  pub readonly accounts: List<Account>,
  pub readonly spent: Drops = 0,
  pub readonly secreted: Drops = 0,
}
  where flowers.size == patch_count
    and crops.size == bee_count
    and loot.size == bee_count
    and stores.size == colony_count
    and accounts.size == colony_count
  // All nectar is in flowers, in bees, in nests or counted as spent.
  claim @flowers.sum() + @crops.sum() + @stores.sum() + @spent == @secreted
  // Each store is exactly what was gathered and plundered, less what was lost and eaten.
  claim every k, account in @accounts {
    @stores[k] == account.gathered + account.plundered - account.lost - account.eaten
  }
  claim every bee in 0..bee_count { @loot[bee] <= @crops[bee] }
  // Only a blossom makes nectar, and what's spent never comes back.
  claim every method except [bloom] { @secreted == old @secreted }
  claim every method { @spent >= old @spent }
  // Nothing else is counted.
  claim every method except [rob, unload, eat] { @accounts == old @accounts }

pub fn Ledger.new() -> Ledger {
  claim result.secreted == 0

  Ledger {
    flowers: List.filled(patch_count, 0),
    crops: List.filled(bee_count, 0),
    loot: List.filled(bee_count, 0),
    stores: List.filled(colony_count, 0),
    accounts: List.filled(colony_count, Account {}),
  }
}

// The books have been kept since `earlier`, and not begun again.
pub spec fn Ledger.follows(self, earlier: Ledger) -> Bool {
  @spent >= earlier.spent and @secreted >= earlier.secreted
}

pub fn Ledger.store(self, colony: Colony) -> Drops { @stores[Int(colony)] }

pub fn Ledger.account(self, colony: Colony) -> Account { @accounts[Int(colony)] }

// How much of a bee's load came from flowers.
pub fn Ledger.harvest(self, bee: BeeId) -> Drops { @crops[bee] - @loot[bee] }

pub fn Ledger.bloom(edit self, patch: PatchId, amount: Drops) {
  claim @flowers[patch] == old @flowers[patch] + amount
  claim @secreted == old @secreted + amount

  @flowers[patch] += amount
  @secreted += amount
}

// What's left in a patch dries up.
pub fn Ledger.wilt(edit self, patch: PatchId) {
  claim @flowers[patch] == 0 and @spent == old @spent + old @flowers[patch]

  @spent += @flowers[patch]
  @flowers[patch] = 0
}

// Moves one drop from a patch to a bee. Returns false if the patch is dry or the bee is full.
pub fn Ledger.sip(edit self, bee: BeeId, patch: PatchId) -> Bool {
  claim result == (old @flowers[patch] > 0 and old @crops[bee] < colony_of(bee).crop)
  claim if result {
    @crops[bee] == old @crops[bee] + 1 and @flowers[patch] == old @flowers[patch] - 1
  } else {
    identical(self, old self)
  }

  if @flowers[patch] == 0 or @crops[bee] >= colony_of(bee).crop { return false }
  @flowers[patch] -= 1
  @crops[bee] += 1
  true
}

// A bee fills her crop from a rival's store, as far as that allows. Returns how much she took.
pub fn Ledger.rob(edit self, bee: BeeId, victim: Colony) -> Drops {
  require victim != colony_of(bee)
  claim result == min(max(colony_of(bee).crop - old @crops[bee], 0), old @store(victim))
  claim @crops[bee] == old @crops[bee] + result and @loot[bee] == old @loot[bee] + result
  claim @store(victim) == old @store(victim) - result
  claim @account(victim).lost == old @account(victim).lost + result

  haul = min(max(colony_of(bee).crop - @crops[bee], 0), @store(victim))
  @stores[Int(victim)] -= haul
  @accounts[Int(victim)].lost += haul
  @crops[bee] += haul
  @loot[bee] += haul
  haul
}

// A bee empties her crop into her own colony's nest.
pub fn Ledger.unload(edit self, bee: BeeId) {
  claim @crops[bee] == 0
  claim @store(colony_of(bee)) == old @store(colony_of(bee)) + old @crops[bee]
  spec was = old @account(colony_of(bee))
  claim @account(colony_of(bee)).gathered == was.gathered + old @harvest(bee)
  claim @account(colony_of(bee)).plundered == was.plundered + old @loot[bee]

  home = Int(colony_of(bee))
  @accounts[home].gathered += @harvest(bee)
  @accounts[home].plundered += @loot[bee]
  @stores[home] += @crops[bee]
  (@crops[bee], @loot[bee]) = (0, 0)
}

// A bee loses her load in a scuffle.
pub fn Ledger.spill(edit self, bee: BeeId) {
  claim @crops[bee] == 0 and @spent == old @spent + old @crops[bee]

  @spent += @crops[bee]
  (@crops[bee], @loot[bee]) = (0, 0)
}

// A colony eats from its store, or eats all of it if there isn't enough.
pub fn Ledger.eat(edit self, colony: Colony, appetite: Drops) {
  claim @store(colony) == max(old @store(colony) - appetite, 0)
  claim @spent - old @spent == old @store(colony) - @store(colony)
  claim @account(colony).eaten - old @account(colony).eaten == @spent - old @spent

  meal = min(appetite, @store(colony))
  @stores[Int(colony)] -= meal
  @accounts[Int(colony)].eaten += meal
  @spent += meal
}
