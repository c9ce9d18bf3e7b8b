// Showers, which wash every trail away and leave each colony with only what its bees remember.
import shading { smoothstep }
import ./ticks { seconds }

pub const shower_length = seconds(7)
const dry_spell = seconds(300)

// `since_rain` is the ticks since the last shower began.
pub type Weather { since_rain: Int = shower_length }

pub fn Weather.new() -> Weather { Weather {} }

pub fn Weather.step(edit self) { @since_rain = (@since_rain + 1) % dry_spell }

pub fn Weather.is_raining(self) -> Bool { @since_rain < shower_length }

pub fn Weather.begin_shower(edit self) {
  if not @is_raining() { @since_rain = 0 }
}

// How hard it's raining, from 0 to 1.
pub fn Weather.downpour(self) -> F32 {
  progress = F32(@since_rain) / F32(shower_length)
  smoothstep(0, 0.12, progress) * smoothstep(1, 0.75, progress)
}

// Each leaf has its own moment in a shower, so the trails come apart a mark at a time.
pub fn Weather.leaves_washed(self, leaf_count: Size) -> List<Size> {
  var leaves = List<Size>()
  if not @is_raining() { return leaves }
  for leaf in @since_rain..leaf_count by shower_length { leaves.push(leaf) }
  leaves
}
