// Covers a leg in whole ticks, with a stop at each of its corners.
//
// This is all in whole numbers, since a float that's a last digit over would cost a whole tick.
import ./leg { Leg, Phase }
import ./stage { Motor }
import ./timeline { State, TooLong }
import ./timing { Tick }
import ./units { Position, Seconds, Velocity, billion, longest_run, nearest, trillion }

// A run-up or a run-out is one steady ramp, which takes this long.
pub fn run(leg: Leg, ramp: Seconds) -> List<Phase> {
  speed = if leg.kind == :run_up { leg.top_speed } else { 0.0 }
  [Phase { kind: leg.kind, duration: ramp, end: leg.states_at(leg.length, speed) }]
}

// Speeds up, cruises if it has to, and slows down.
pub fn move(motors: [Motor], start: [Position], end: [Position], tick: Tick) -> List<Phase> {
  distances = List.filled_by(motors.size, i => i128((end[i] - start[i]).units))
  (ramp, cruise) = move_times(motors, distances, tick)

  // The two ramps together cover as much as one would at the cruising speed.
  span = (ramp + cruise).units
  var cruise_start = List<State>(), cruise_end = List<State>()
  for i, distance in distances {
    // This rounds toward zero, and so keeps the limits.
    velocity = Velocity.units(Int(distance * trillion / span))
    ramped = Position.units(Int(nearest(distance * ramp.units, 2 * span)))
    cruise_start.push(State { position: start[i] + ramped, velocity })
    cruise_end.push(State { position: end[i] - ramped, velocity })
  }

  var all: List<Phase> = [Phase { kind: :move, duration: ramp, end: cruise_start }]
  if cruise > 0 {
    all.push(Phase { kind: :move, duration: cruise, end: cruise_end })
  }

  all.push(Phase { kind: :move, duration: ramp, end: end.map(position => State { position }) })
  all
}

// How long each ramp and the cruise take. If `span` is their sum, a motor's speed is its distance
// divided by `span`, and its acceleration is that divided by `ramp`.
fn move_times(motors: [Motor], distances: [i128], tick: Tick) -> (Seconds, Seconds) {
  // These are the least that `span` and `span * ramp` can be, counted in ticks.
  var least_span: i128 = 0, least_product: i128 = 0
  for i, motor in motors {
    distance = distances[i].abs() * billion
    time = divide_up(distance, motor.speed.units)
    time_squared = divide_up(distance * billion, motor.acceleration.units)
    least_span = max(least_span, divide_up(time, tick.units))
    least_product = max(least_product, divide_up(time_squared, i128(tick.units) * tick.units))
  }

  half = square_root_up(least_product)
  span = max(least_span, half)
  if span * tick.units > longest_run.units { fail TooLong {} }

  // As without a clock, a move that stays clear of the speed limits has no cruise.
  ramp = if least_span < half { half } else { divide_up(least_product, span) }
  (tick * Int(ramp), tick * Int(span - ramp))
}

fn divide_up(number: i128, divisor: i128) -> i128 { (number + divisor - 1) / divisor }

fn square_root_up(number: i128) -> i128 {
  // The float's root is out by far less than 1, so its whole part is never too large.
  var root = i128(F64(number).sqrt().to_int() else panic("a square isn't negative"))
  while root * root < number { root += 1 }
  root
}
