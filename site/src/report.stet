// The figures that the page shows beside the picture.
import ./forest/nest { Tally }
import ./rules/colony { Colony }
import ./rules/nectar { Account }
import ./rules/scent { Mark }
import ./world { World }

// `daring` is the mean length, in leaves, that its workers would choose for their next trails.
// `gain` is over the last minute, and `robbers` counts those of its bees that are out on a raid, by
// their victim.
pub data ColonyReport {
  key colony: Colony,
  daring: Int,
  flying: Int,
  spying: Int,
  store: Int,
  tally: Tally,
  account: Account,
  gain: Int,
  robbers: List<Int>,
}

pub data NectarReport { in_flowers: Int, in_bees: Int, in_nests: Int, spent: Int, secreted: Int }

// `chain` is the longest chain of colonies on any leaf, and `history` is World's.
pub data Report {
  colonies: List<ColonyReport>,
  nectar: NectarReport,
  chain: List<Colony>,
  history: List<List<F32>>,
}

pub fn Report.of(world: World) -> Report {
  // Of two chains that are as long, the one with more scent behind it is the steadier to show.
  marks = world.forest.scent.survey()
  longest: read Mark? =
    marks.max_by(mark => (mark.chain.size, marks.count(other => other.chain == mark.chain)))
  Report {
    colonies: Colony.all.map(colony => colony_report(colony, world)),
    nectar: nectar_report(world),
    chain: longest?.chain else [],
    history: world.history,
  }
}

fn colony_report(colony: Colony, world: World) -> ColonyReport {
  // The store on the page agrees with the four counts that are shown for it.
  claim result.store
    == result.account.gathered
      + result.account.plundered
      - result.account.lost
      - result.account.eaten

  ColonyReport {
    colony,
    daring: world.daring(colony).round().to_int_clamped(),
    flying: world.bees.count(bee => bee.colony() == colony and bee.errand != :resting),
    spying: world.bees.count(bee => bee.colony() == colony and bee.is_spying()),
    store: world.forest.ledger.store(colony),
    tally: world.forest.nest(colony).tally,
    account: world.forest.ledger.account(colony),
    gain: world.recent_gain(colony),
    robbers: Colony.all.map(
      victim => world.bees.count(bee => bee.colony() == colony and bee.raid()?.victim == victim)
    ),
  }
}

fn nectar_report(world: World) -> NectarReport {
  // The four figures on the page add up to the fifth.
  claim result.in_flowers + result.in_bees + result.in_nests + result.spent == result.secreted

  ledger = world.forest.ledger
  NectarReport {
    in_flowers: ledger.flowers.sum(),
    in_bees: ledger.crops.sum(),
    in_nests: ledger.stores.sum(),
    spent: ledger.spent,
    secreted: ledger.secreted,
  }
}
