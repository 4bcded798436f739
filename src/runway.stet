// The room that the motors need to reach a constant speed, or to stop from it.
import ./stage { Motor }
import ./timeline { State, ramp_time }
import ./timing { Timing }
import ./units { Position, Seconds, is_nearest, nearest, trillion }

// A straight stretch between standing still at `rest` and moving as in `states`. It has no length
// if those are still too.
pub data Runway { rest: List<Position>, states: List<State> }

pub fn Runway.still(positions: [Position]) -> Runway {
  Runway { rest: positions, states: positions.map(position => State { position }) }
}

// Whether the motor can be in this state after starting from rest within its travel, and then
// holding its speed for `settle`: the room behind it is at least v² / 2a + v * settle.
pub spec fn has_room_behind(
  motor: Motor,
  position: Position,
  velocity: Int,
  settle: Seconds,
) -> Bool {
  room = if velocity > 0 {
    position.units - motor.low.units
  } else {
    motor.high.units - position.units
  }

  (room * trillion - velocity.abs() * settle.units) * 2 * motor.acceleration.units
    >= velocity * velocity * 1_000_000
}

// The nanoseconds that the slowest of the motors takes to reach its velocity from rest.
pub spec fn slowest_ramp(motors: [Motor], edge: [State]) -> Int {
  claim result >= 0

  motor = motors.last() else return 0
  m = motors.size - 1
  speed = (edge.get(m)?.velocity else 0).units.abs()
  max(slowest_ramp(motors[..m], edge), (speed * 1_000_000).ceil_div(motor.acceleration.units))
}

// The nanoseconds that the shortest run-up or run-out takes.
spec fn runway_time(motors: [Motor], edge: [State], timing: Timing) -> Int {
  slowest_ramp(motors, edge).ceil_div(timing.period()) * timing.period()
}

// Whether holding their velocities for this long takes the motors from one set of states to the
// other, to the nearest billionth.
pub spec fn coasts(from: [State], to: [State], time: Seconds) -> Bool {
  to.size == from.size and every m in 0..from.size {
    distance = to[m].position.units - from[m].position.units
    to[m].velocity == from[m].velocity
      and is_nearest(distance, from[m].velocity.units * time.units, trillion)
  }
}

// Whether the motor is within its travel after going on from this state for this many half
// nanoseconds. A steady ramp to or from rest covers as much as half its time at full speed does.
pub spec fn can_coast(motor: Motor, state: State, half_nanoseconds: Int) -> Bool {
  doubled = 2 * trillion * state.position.units + state.velocity.units * half_nanoseconds
  2 * trillion * motor.low.units <= doubled <= 2 * trillion * motor.high.units
}

// Whether a run-up that's in line with these states, and then settles, starts within the travel.
pub spec fn run_up_fits(motors: [Motor], edge: [State], settle: Seconds, timing: Timing) -> Bool {
  edge.size == motors.size and every i in 0..motors.size {
    can_coast(motors[i], edge[i], -runway_time(motors, edge, timing) - 2 * settle.units)
  }
}

// Whether `rest` is where that run-up starts, to within a billionth.
pub spec fn starts_run_up(
  motors: [Motor],
  edge: [State],
  settle: Seconds,
  timing: Timing,
  rest: [Position],
) -> Bool {
  edge.size == motors.size and rest.size == motors.size and every i in 0..motors.size {
    is_behind(edge[i], runway_time(motors, edge, timing) + 2 * settle.units, rest[i])
  }
}

// Whether the place is this many half nanoseconds behind the state, to within a billionth.
spec fn is_behind(state: State, half_nanoseconds: Int, place: Position) -> Bool {
  miss =
    2 * trillion * (state.position.units - place.units) - state.velocity.units * half_nanoseconds
  -2 * trillion < miss < 2 * trillion
}

// Whether the motors can carry on for `overrun`, and then run out in line, within the travel.
pub spec fn run_out_fits(motors: [Motor], edge: [State], overrun: Seconds, timing: Timing) -> Bool {
  edge.size == motors.size and every i in 0..motors.size {
    can_coast(motors[i], edge[i], runway_time(motors, edge, timing) + 2 * overrun.units)
  }
}

pub spec fn are_in_travel(motors: [Motor], states: [State]) -> Bool {
  states.size == motors.size
    and every i in 0..motors.size { motors[i].is_in_travel(states[i].position) }
}

// The run-up to the states in `edge`, which ends `settle` early. Fails if it passes a travel limit.
pub fn run_up(motors: [Motor], edge: [State], settle: Seconds, timing: Timing) -> Runway {
  require edge.size == motors.size, settle >= 0
  claim if succeeds {
    every i in 0..motors.size {
      has_room_behind(motors[i], edge[i].position, edge[i].velocity.units, settle)
    }
  }

  claim if are_in_travel(motors, edge) { succeeds == run_up_fits(motors, edge, settle, timing) }
  claim if succeeds { starts_run_up(motors, edge, settle, timing, result.rest) }
  claim if succeeds {
    result.states.size == edge.size
      and every i in 0..edge.size { result.states[i].velocity == edge[i].velocity }
      and (settle > 0 or result.states == edge)
  }

  Runway { rest: starting_places(motors, edge, settle, timing), states: coast(edge, -settle) }
}

// A run-out is a run-up played backward. It starts `overrun` after the states in `edge`.
pub fn run_out(motors: [Motor], edge: [State], overrun: Seconds, timing: Timing) -> Runway {
  require edge.size == motors.size, overrun >= 0
  claim if succeeds {
    every i in 0..motors.size {
      has_room_behind(motors[i], edge[i].position, -edge[i].velocity.units, overrun)
    }
  }

  claim if are_in_travel(motors, edge) { succeeds == run_out_fits(motors, edge, overrun, timing) }
  claim if succeeds { coasts(edge, result.states, overrun) }

  backward = edge.map(state => State { ..state, velocity: -state.velocity })
  Runway { rest: starting_places(motors, backward, overrun, timing), states: coast(edge, overrun) }
}

fn coast(states: [State], time: Seconds) -> List<State> {
  claim coasts(states, result, time)

  if time == 0 { return states }
  states.map(state => {
    distance = nearest(i128(state.velocity.units) * time.units, trillion)
    State { ..state, position: state.position + Position.units(Int(distance)) }
  })
}

fn starting_places(
  motors: [Motor],
  edge: [State],
  settle: Seconds,
  timing: Timing,
) -> List<Position> {
  require edge.size == motors.size, settle >= 0
  claim if succeeds {
    every i in 0..motors.size {
      has_room_behind(motors[i], edge[i].position, edge[i].velocity.units, settle)
    }
  }

  claim if are_in_travel(motors, edge) { succeeds == run_up_fits(motors, edge, settle, timing) }
  claim if succeeds { starts_run_up(motors, edge, settle, timing, result) }

  ramp = shortest_ramp(motors, edge, timing)
  var places = List<Position>()
  for i, motor in motors { places.push(starting_place(motor, edge[i], ramp, settle)) }
  places
}

// All take as long as the slowest, so that the runway is in line with the row.
pub fn shortest_ramp(motors: [Motor], edge: [State], timing: Timing) -> Seconds {
  require edge.size == motors.size
  claim result.units == runway_time(motors, edge, timing)

  var ramp: Seconds = 0
  for i, motor in motors {
    invariant ramp.units == slowest_ramp(motors[..i], edge)

    ramp = max(ramp, ramp_time(motor, edge[i].velocity))
  }

  timing.round_up(ramp)
}

fn starting_place(motor: Motor, edge: State, ramp: Seconds, settle: Seconds) -> Position {
  require ramp >= ramp_time(motor, edge.velocity), settle >= 0

  // The exact start, doubled and in units of 1e-21. A run-up that fits is never refused.
  spec exact = 2 * trillion * edge.position.units - edge.velocity.units * (ramp + settle * 2).units
  claim if motor.low <= edge.position <= motor.high {
    succeeds == (2 * trillion * motor.low.units <= exact <= 2 * trillion * motor.high.units)
  }

  claim if succeeds {
    has_room_behind(motor, edge.position, edge.velocity.units, settle)
      and is_behind(edge, ramp.units + 2 * settle.units, result)
  }

  doubled = i128(edge.velocity.units) * (ramp + settle * 2).units
  distance = doubled.div_round(2 * trillion, :up) else never
  place = motor.reach(edge.position.units - distance)
  spec speed = edge.velocity.units.abs()
  spec room = if edge.velocity > 0 {
    (edge.position - motor.low).units
  } else {
    (motor.high - edge.position).units
  }

  proof ramp_covers(
    speed,
    motor.acceleration.units,
    ramp.units,
    room * trillion - speed * settle.units,
  )
  place
}

proof fn ramp_covers(speed: Int, acceleration: Int, ramp: Int, room: Int) {
  require speed >= 0, acceleration >= 0
  require speed * 1_000_000 <= acceleration * ramp, speed * ramp <= 2 * room
  claim room * 2 * acceleration >= speed * speed * 1_000_000
}
