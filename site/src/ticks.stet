// The restaurant keeps time in whole ticks, so that an evening is the same at any frame rate.

pub type Tick = Int

pub const ticks_per_second = 60

pub fn seconds(ticks: Tick) -> F32 { F32(ticks) / ticks_per_second }

// As in "0:38.46", rounded down.
pub fn clock_face(tick: Tick) -> Text {
  hundredths = tick * 100 / ticks_per_second
  "{hundredths / 6000}:{(hundredths / 100 % 60).zero_pad(2)}.{(hundredths % 100).zero_pad(2)}"
}

test clock_face {
  0       => "0:00.00"
  1       => "0:00.01"
  2308    => "0:38.46"
  3599    => "0:59.98"
  3600    => "1:00.00"
  216_003 => "60:00.05"
}
