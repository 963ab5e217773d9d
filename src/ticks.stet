// The game's time, which is counted in ticks so that the rules never read a clock.

pub const per_second = 20
pub const length = 1s / per_second

// A time in a meeting, which opens at tick 0.
pub type Tick = Size
