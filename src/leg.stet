// One straight piece of a path, and the quickest way along it.
//
// Distances are scaled so that the hardest-working motor's acceleration limit is 1. A speed is then
// the seconds that it takes to stop, and stopping from speed s takes a distance of s² / 2,
// whichever motors are moving.
import ./runway { Runway }
import ./stage { Motor }
import ./timeline { Kind, State, TooLong }
import ./units { Position, Seconds, Velocity, longest_run }

// A segment that's been planned, but isn't on the timeline yet.
pub data Phase { kind: Kind, duration: Seconds, end: List<State> }

pub data Leg {
  kind: Kind,
  start: List<Position>,
  end: List<Position>,
  direction: List<F64>,  // each motor's billionths for each unit of length
  length: F64,
  top_speed: F64,
}

// A difference this small, relative to the numbers that it came from, is only float rounding.
pub const noise = 4e-15

// The scaled size of a displacement or a velocity, given in billionths for each motor.
pub fn scaled(motors: [Motor], vector: [F64]) -> F64 {
  var size = 0.0
  for i, motor in motors {
    size = max(size, vector[i].abs() / F64(motor.acceleration.units))
  }

  size
}

// Returns none if there's nowhere to go.
pub fn Leg.between(motors: [Motor], start: [Position], end: [Position]) -> Leg? {
  if start == end { return none }
  var direction = List.filled_by(motors.size, i => F64((end[i] - start[i]).units))
  length = scaled(motors, direction)
  for edit part in direction { part /= length }

  var top_speed = F64.infinity()
  for i, motor in motors {
    top_speed = min(top_speed, F64(motor.speed.units) / direction[i].abs())
  }

  Leg { kind: :move, start, end, direction, length, top_speed }
}

// Which way a row goes, and how fast. The ends of a very short runway are too coarse to tell that.
pub data Heading { direction: List<F64>, speed: F64 }

// Returns none if the motors are still.
pub fn Heading.of(motors: [Motor], states: [State]) -> Heading? {
  if states.all(state => state.velocity == 0) { return none }
  var direction = states.map(state => F64(state.velocity.units) / 1000.0)
  speed = scaled(motors, direction)
  for edit part in direction { part /= speed }
  Heading { direction, speed }
}

// A run-up or a run-out, which one steady ramp would cover in this many seconds.
pub fn Leg.along(runway: Runway, kind: Kind, seconds: F64, take heading: Heading) -> Leg {
  Heading { direction, speed } = take heading
  edge = runway.states.map(state => state.position)
  (start, end) = if kind == :run_up { (copy runway.rest, edge) } else { (edge, copy runway.rest) }
  Leg { kind, start, end, direction, length: speed * seconds / 2.0, top_speed: speed }
}

// Moves a run-up's start or a run-out's end further from its row. Returns false, and changes
// nothing, if the motors' travel doesn't allow that.
pub fn Leg.lengthen(edit self, motors: [Motor], extra: F64) -> Bool {
  if @kind == :run_up {
    @start = shifted(motors, @start, @direction, -extra) else return false
  } else {
    @end = shifted(motors, @end, @direction, extra) else return false
  }

  @length += extra
  true
}

// Returns none if that's outside a motor's travel.
fn shifted(motors: [Motor], place: [Position], direction: [F64], distance: F64) -> List<Position>? {
  var further = List<Position>()
  for i, motor in motors {
    needed = i128(place[i].units) + try (direction[i] * distance).round().to_int()
    further.push(motor.reach(needed) catch _ { return none })
  }

  further
}

// The motors' states when they're `distance` along the leg at this speed.
pub fn Leg.states_at(self, distance: F64, speed: F64) -> List<State> {
  // Rounding mustn't carry them off the leg, whose ends may be at a travel limit.
  fraction = (distance / @length).clamp(0.0, 1.0)
  List.filled_by(@start.size, i => State {
    position: @start[i] + Position.units(whole(F64((@end[i] - @start[i]).units) * fraction)),
    velocity: Velocity.units(whole(@direction[i] * speed * 1000.0)),
  })
}

fn whole(number: F64) -> Int {
  number.round().to_int() else panic("a leg is within the limits")
}

pub fn Phase.new(kind: Kind, seconds: F64, take end: List<State>) -> Phase {
  if seconds > F64(longest_run) { fail TooLong {} }
  nanoseconds = (seconds * 1e9).round().to_int(0, longest_run.units)
    else panic("a planned duration is a number, and isn't negative")
  Phase { kind, duration: Seconds.units(max(nanoseconds, 1)), end }
}

// This can be far more than the timeline will accept.
pub fn nanoseconds(phases: [Phase]) -> i128 { phases.sum(phase => i128(phase.duration.units)) }

// A distance along a leg, and the speed there.
pub data Mark { distance: F64, speed: F64 }

// The quickest way from one mark to the next: it speeds up, cruises and slows down. Each phase's
// time is in seconds, and is none if that phase isn't needed.
pub data Passage {
  peak: F64,
  cruise_start: F64,  // the distances at which the peak speed is reached and left
  cruise_end: F64,
  speeding: F64?,
  cruising: F64?,
  slowing: F64?,
}

// There has to be room between the marks for their change of speed.
pub fn Leg.passage(self, entry: Mark, exit: Mark) -> Passage {
  room = exit.distance - entry.distance
  faster = max(entry.speed, exit.speed)
  reachable = min((room + (entry.speed.powi(2) + exit.speed.powi(2)) / 2.0).sqrt(), @top_speed)
  peak = if reachable > faster * (1.0 + noise) { reachable } else { faster }
  (gain, loss) = (peak - entry.speed, peak - exit.speed)
  cruise_start = entry.distance + gain * (peak + entry.speed) / 2.0
  cruise_end = exit.distance - loss * (peak + exit.speed) / 2.0
  cruise = cruise_end - cruise_start
  Passage {
    peak,
    cruise_start,
    cruise_end,
    speeding: if gain > peak * noise { gain } else { none },
    cruising: if cruise > @length * noise { cruise / peak } else { none },
    slowing: if loss > peak * noise { loss } else { none },
  }
}

// The passage's phases, each rounded to a nanosecond.
pub fn Leg.phases(self, entry: Mark, exit: Mark) -> List<Phase> {
  passage = @passage(entry, exit)
  var phases = List<Phase>()
  if passage.speeding is some(seconds) {
    phases.push(Phase(@kind, seconds, @states_at(passage.cruise_start, passage.peak)))
  }

  if passage.cruising is some(seconds) {
    phases.push(Phase(@kind, seconds, @states_at(passage.cruise_end, passage.peak)))
  }

  if passage.slowing is some(seconds) {
    phases.push(Phase(@kind, seconds, @states_at(exit.distance, exit.speed)))
  }

  phases
}
