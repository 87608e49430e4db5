// The restaurant keeps time in whole ticks, so that an evening is the same at any frame rate.

pub type Tick = Int

pub const ticks_per_second = 60

pub fn seconds(ticks: Tick) -> F32 { F32(ticks) / ticks_per_second }
