// The game's time, which is counted in ticks so that the rules never read a clock.

pub const per_second = 20
pub const length = 1s / per_second

// A time in a meeting, which opens at tick 0.
pub type Tick = Size

// Minutes, seconds and tenths, as in "1:02.5".
pub fn clock(tick: Tick) -> Text {
  seconds = tick / per_second
  tenths = tick % per_second * 10 / per_second
  "{seconds / 60}:{(seconds % 60).zero_pad(2)}.{tenths}"
}
