// The world moves in ticks, which are all the same length.

pub const ticks_per_second = 60
pub const tick_seconds: F32 = 1.0 / 60.0

pub fn seconds(count: Int) -> Int { count * ticks_per_second }

pub fn to_seconds(ticks: Int) -> F32 { F32(ticks) * tick_seconds }
