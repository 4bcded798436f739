// Whether the controller has a clock, and the rounding of times that follows from that.
//
// Code that serves every stage takes a Timing. A bare Tick is always a real clock's.
import ./units { Seconds }

// The period of a controller's clock.
pub type Tick = Seconds where 0 < it <= 1_000_000

// Every time is a whole number of nanoseconds, so a clock of 1 ns rounds nothing. But it still
// isn't the same as no clock, since planner.stet plans their moves differently.
pub type Timing = unclocked | clocked(Tick)

// Every segment lasts a multiple of this many nanoseconds.
pub spec fn Timing.period(self) -> Int {
  claim result >= 1

  match self {
    :unclocked => 1
    :clocked(tick) => tick.units
  }
}

pub spec fn Timing.is_on_tick(self, time: Seconds) -> Bool { time.units % @period() == 0 }

// Whether `rounded` is the fewest whole ticks that are at least `time`.
pub spec fn Timing.is_rounded_up(self, rounded: Seconds, time: Seconds) -> Bool {
  @is_on_tick(rounded) and time.units <= rounded.units < time.units + @period()
}

// Rounds up to whole ticks. With no clock, that changes nothing.
pub fn Timing.round_up(self, time: Seconds) -> Seconds {
  claim @is_rounded_up(result, time)

  match self {
    :unclocked => time
    :clocked(tick) => Seconds.units(time.units.round_up(tick.units))
  }
}
