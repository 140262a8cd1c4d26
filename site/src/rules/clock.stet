// The desert's time, which is counted in ticks from its first dawn.

pub const ticks_per_second = 30
pub const day_length = 80 * ticks_per_second
pub const dawn_length = 10 * ticks_per_second
pub const sunset = 60 * ticks_per_second

pub type Tick = Size

pub type Period = dawn | morning | noon | evening | night

// The first day is day 0.
pub fn day(now: Tick) -> Size { now / day_length }

pub fn time_of_day(now: Tick) -> Size { now % day_length }

pub fn period(now: Tick) -> Period {
  claim (result == :dawn) == (now % day_length < dawn_length)

  time = time_of_day(now)
  if time < dawn_length { return :dawn }
  if time < sunset * 2 / 5 { return :morning }
  if time < sunset * 2 / 3 { return :noon }
  if time < sunset { :evening } else { :night }
}

test period {
  0    => :dawn
  299  => :dawn
  300  => :morning
  900  => :noon
  1799 => :evening
  1800 => :night
  2399 => :night
  2400 => :dawn
}
