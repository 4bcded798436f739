import random { Rng }
import ./samples { outline, xy }
import ./runway { run_out, run_up }
import ./timeline { State, is_on_track, ramp_time }
import ./timing { Tick }
import ./units { Number, Position, Velocity, billion, trillion }

// From rest at the first place to rest at the last.
fn journey(
  motors: [Motor],
  places: [List<Position>],
  within: Number = 0,
  timing: Timing = :unclocked,
) -> List<Phase> {
  via = places[1..].map(place => Waypoint { place, within })
  plan(motors, Runway.still(places[0]), via, Runway.still(places[places.size - 1]), timing)
}

test "a long move cruises at the speed limit" {
  expect outline(journey(xy().motors, [[0, 0], [6, 0]]))
    == ["move 0.5: 1@4 0@0", "move 1: 5@4 0@0", "move 0.5: 6@0 0@0"]
}

test "a short move never reaches the speed limit" {
  expect outline(journey(xy().motors, [[0, 0], [-0.5, 0]]))
    == ["move 0.25: -0.25@-2 0@0", "move 0.25: -0.5@0 0@0"]
}

test "a diagonal move is straight, at the pace of the slower motor" {
  expect outline(journey(xy().motors, [[0, 0], [2, 1]]))
    == ["move 0.5: 0.5@2 0.25@1", "move 0.5: 1.5@2 0.75@1", "move 0.5: 2@0 1@0"]
}

test "staying in place takes no time" { expect journey(xy().motors, [[1, 2], [1, 2]]).is_empty() }

test "a move that would take over 31 years is refused, with no clock" {
  motors = xy().motors.map(motor => Motor { ..motor, speed: 0.000000001 })
  expect journey(motors, [[0, 0], [2, 0]]) fails TooLong {}
}

test "a waypoint with no leeway is a full stop, even on a straight line" {
  expect outline(journey(xy().motors, [[0, 0], [0.5, 0], [1, 0]])) == [
    "move 0.25: 0.25@2 0@0",
    "move 0.25: 0.5@0 0@0",
    "move 0.25: 0.75@2 0@0",
    "move 0.25: 1@0 0@0",
  ]
}

// Without the forward pass, the first waypoint would be passed at 4, and likewise the last one
// without the backward pass.
test "the passes speed up and slow down through several short moves" {
  places: List<List<Position>> = [[0, 0], [0.0625, 0], [0.25, 0], [2.75, 0], [2.9375, 0], [3, 0]]
  expect outline(journey(xy().motors, places, within: 1)) == [
    "move 0.125: 0.0625@1 0@0",
    "move 0.125: 0.25@2 0@0",
    "move 0.25: 1@4 0@0",
    "move 0.25: 2@4 0@0",
    "move 0.25: 2.75@2 0@0",
    "move 0.125: 2.9375@1 0@0",
    "move 0.125: 3@0 0@0",
  ]
}

test "at a corner, one motor starts while the other stops" {
  expect outline(journey(xy().motors, [[0, 0], [2, 0], [2, 0.5]], within: 1))
    == ["move 0.5: 1@4 0@0", "blend 0.5: 2@0 0.25@1", "move 0.5: 2@0 0.5@0"]
}

test "less leeway makes a tighter, slower corner" {
  // Halfway through this blend, x is at 1.9375.
  phases = outline(journey(xy().motors, [[0, 0], [2, 0], [2, 0.5]], within: 0.0625))
  expect phases[1..3] == ["move 0.25: 1.75@2 0@0", "blend 0.25: 2@0 0.0625@0.5"]
}

// A snake's turn from a row that ends at (x, 0), on a sample that's turned by 45 degrees.
fn diagonal_turn(x: Position) -> List<Text> {
  motors = xy().motors.map(motor => Motor { ..motor, speed: 4, acceleration: 2 })
  end = [State { position: x, velocity: 1 }, State { position: 0, velocity: 1 }]
  start = [State { position: x - 0.125, velocity: -1 }, State { position: 0.125, velocity: -1 }]
  outline(
    plan(
      motors,
      run_out(motors, end, 0, :unclocked),
      [],
      run_up(motors, start, 0, :unclocked),
      :unclocked,
    )
  )
}

test "a sharp corner gets a longer run-up, so that it can be blended" {
  expect diagonal_turn(0) == [
    "run_out 0.323223305: 0.21875@0.353553390593 0.21875@0.353553390593",
    "blend 0.353553391: 0.21875@-0.353553390593 0.34375@0.353553390593",
    "blend 0.353553391: 0.09375@-0.353553390593 0.34375@-0.353553390593",
    "run_up 0.323223305: -0.125@-1 0.125@-1",
  ]
}

test "with no travel to spare for a longer run-up, the motors stop at a sharp corner" {
  expect diagonal_turn(9.75) == [
    "run_out 0.5: 10@0 0.25@0",
    "move 0.25: 9.9375@-0.5 0.3125@0.5",
    "move 0.25: 9.875@0 0.375@0",
    "run_up 0.5: 9.625@-1 0.125@-1",
  ]
}

type Tenths = Int where -20 <= it <= 20

test "blending is never slower than stopping at every corner" (corners: List<(Tenths, Tenths)>) {
  var places: List<List<Position>> = [[0, 0]]
  for (x, y) in corners { places.push([Position(0.1) * x, Position(0.1) * y]) }
  blended = journey(xy().motors, places, within: 0.5)
  stopping = journey(xy().motors, places)

  // Each phase's duration is rounded to a nanosecond.
  rounding = Seconds.units(blended.size + stopping.size)
  expect blended.sum(phase => phase.duration) <= stopping.sum(phase => phase.duration) + rounding
}

test "a corner that's slight for a sluggish motor is still blended for a nimble one" {
  motors = [
    Motor { ..xy().motors[0], acceleration: 0.001 },
    Motor { ..xy().motors[1], acceleration: 1_000_000 },
  ]
  phases = journey(motors, [[0, 0], [1, 0], [10, 0.00001]], within: 1)
  expect phases.map(phase => phase.kind) == [:move, :blend, :move, :move]
}

test "a spare length far beyond any travel is left out" {
  runway =
    run_out(xy().motors, [State { position: 0, velocity: 2 }, State { position: 0 }], 0, :unclocked)
  expect lookahead.run_along(xy().motors, runway, :run_out, spare: 1e12)?.end == runway.rest
}

// The seconds that a straight move takes from rest to rest.
fn time_to_move(motors: [Motor], from: [Position], to: [Position]) -> F64 {
  // The whole move counts as a distance of 1, so these are 1 / speed and 1 / acceleration.
  var slowness = 0.0, inertia = 0.0
  for m, motor in motors {
    distance = F64(to[m] - from[m]).abs()
    slowness = max(slowness, distance / F64(motor.speed))
    inertia = max(inertia, distance / F64(motor.acceleration))
  }

  if slowness.powi(2) > inertia { slowness + inertia / slowness } else { 2.0 * inertia.sqrt() }
}

// The seconds that it takes to run out, stop at every waypoint, and run up from rest.
fn time_with_stops(motors: [Motor], departure: Runway, via: [Waypoint], arrival: Runway) -> F64 {
  places = [departure.rest] + via.map(waypoint => waypoint.place) + [arrival.rest]
  var seconds = 0.0
  for i in 1..places.size { seconds += time_to_move(motors, places[i - 1], places[i]) }
  for runway in [departure, arrival] {
    var ramp = 0.0
    for m, motor in motors {
      ramp = max(ramp, F64(runway.states[m].velocity).abs() / F64(motor.acceleration))
    }

    seconds += ramp
  }

  seconds
}

fn pick<T: Copy>(edit rng: Rng, choices: [T]) -> T { choices[rng.below(choices.size)] }

fn random_place(edit rng: Rng) -> List<Position> {
  List.filled_by(2, _ => pick<Position>(edit rng, [-30, -1, 0, 0, 0.001, 0.5, 50]))
}

// The end of a row, at anything from the least velocity to the speed limit.
fn random_edge(edit rng: Rng) -> List<State> {
  random_place(edit rng).map(position => {
    speed = pick<Velocity>(edit rng, [0, 0, 0.000000000001, 0.000000001, 0.001, 0.3, 1])
    State { position, velocity: if rng.chance(0.5) { speed } else { -speed } }
  })
}

fn random_motors(edit rng: Rng) -> List<Motor> {
  xy().motors.map(motor => Motor {
    ..motor,
    low: -1000,
    high: 1000,
    speed: pick<Number>(edit rng, [1, 4, 1000]),
    acceleration: pick<Number>(edit rng, [0.001, 1, 8, 1_000_000]),
  })
}

fn random_waypoints(edit rng: Rng) -> List<Waypoint> {
  List.filled_by(rng.below(3), _ => Waypoint {
    place: random_place(edit rng),
    within: pick<Number>(edit rng, [0, 0.001, 5]),
  })
}

test "any two measurements are joined, at least as quickly as by stopping at every corner" {
  for seed in 0..10_000 {
    var rng = random.new(seed)
    motors = random_motors(edit rng)
    departure = run_out(motors, random_edge(edit rng), 0, :unclocked)
    arrival = run_up(motors, random_edge(edit rng), 0, :unclocked)
    via = random_waypoints(edit rng)

    // Each phase's duration is rounded to a nanosecond.
    phases = plan(motors, departure, via, arrival, :unclocked)
    expect F64(phases.sum(phase => phase.duration) - Seconds.units(phases.size))
      <= time_with_stops(motors, departure, via, arrival)
  }
}

// A float's last digit could be worth a whole tick, so the model with a clock is exact.
data Fraction { top: i128 = 0, bottom: i128 = 1 }

fn larger(a: Fraction, b: Fraction) -> Fraction {
  if a.top * b.bottom > b.top * a.bottom { a } else { b }
}

// Rounds nanoseconds up to a count of ticks.
fn ticks_in(time: Fraction, tick: Tick) -> Int {
  Int((time.top + time.bottom - 1) / time.bottom).ceil_div(tick.units)
}

// `time_to_move`, with each part rounded up. The speed limits have to be whole numbers, and the
// acceleration limits whole thousandths.
fn ticks_to_move(motors: [Motor], from: [Position], to: [Position], tick: Tick) -> Int {
  var slowness = Fraction {}, inertia = Fraction {}
  for m, motor in motors {
    distance = i128((to[m] - from[m]).units.abs())
    (speed, acceleration) = (motor.speed.units / billion, motor.acceleration.units / 1_000_000)
    slowness = larger(slowness, Fraction { top: distance, bottom: speed })
    inertia = larger(inertia, Fraction { top: distance * trillion, bottom: acceleration })
  }

  ramp = Fraction { top: inertia.top * slowness.bottom, bottom: inertia.bottom * slowness.top }
  cruise = Fraction {
    top: slowness.top * ramp.bottom - ramp.top * slowness.bottom,
    bottom: slowness.bottom * ramp.bottom,
  }

  if cruise.top > 0 { return 2 * ticks_in(ramp, tick) + ticks_in(cruise, tick) }
  estimate = (F64(inertia.top) / F64(inertia.bottom)).sqrt()
  var half = i128(estimate.to_int() else panic("it's under a day"))
  while half * half * inertia.bottom < inertia.top { half += 1 }
  2 * ticks_in(Fraction { top: half }, tick)
}

fn ticks_with_stops(
  motors: [Motor],
  departure: Runway,
  via: [Waypoint],
  arrival: Runway,
  tick: Tick,
) -> Int {
  places = [departure.rest] + via.map(waypoint => waypoint.place) + [arrival.rest]
  var ticks = 0
  for i in 1..places.size {
    ticks += ticks_to_move(motors, places[i - 1], places[i], tick)
  }

  for runway in [departure, arrival] {
    var ramp = Fraction {}
    for m, motor in motors {
      speed = i128(runway.states[m].velocity.units.abs())
      ramp = larger(ramp, Fraction { top: speed * 1_000_000, bottom: motor.acceleration.units })
    }

    ticks += ticks_in(ramp, tick)
  }

  ticks
}

fn expect_joined_in_ticks(seed: Int) {
  var rng = random.new(seed)
  tick = pick<Tick>(edit rng, [0.000000001, 0.000000007, 0.000001, 0.001, 0.03, 0.25, 1, 300])
  motors = random_motors(edit rng)
  departure = run_out(motors, random_edge(edit rng), 0, :clocked(tick))
  arrival = run_up(motors, random_edge(edit rng), 0, :clocked(tick))
  via = random_waypoints(edit rng)
  phases = plan(motors, departure, via, arrival, :clocked(tick))

  // The timeline has nothing to lengthen.
  var states = departure.states
  for phase in phases {
    expect phase.duration > 0 and phase.duration.units % tick.units == 0
    for m, motor in motors {
      expect ramp_time(motor, phase.end[m].velocity - states[m].velocity) <= phase.duration
      expect is_on_track(motor, states[m], phase.end[m], phase.duration)
    }

    states = phase.end
  }

  expect states == arrival.states
  expect phases.sum(phase => phase.duration.units / tick.units)
    <= ticks_with_stops(motors, departure, via, arrival, tick)
}

test "with a clock, any two measurements are joined in whole ticks, no slower than by stopping" {
  for seed in 0..20_000 { expect_joined_in_ticks(seed) }
}

test "with a clock, a run-out is one segment" {
  motors = xy().motors
  edge = [State { position: 0, velocity: 2 }, State { position: 0, velocity: -1 }]
  departure = run_out(motors, edge, 0, :clocked(0.2))
  expect outline(plan(motors, departure, [], Runway.still(departure.rest), :clocked(0.2)))
    == ["run_out 0.6: 0.6@0 -0.3@0"]
}

test "a phase may be exactly as long as the longest run" {
  expect Phase(:move, 1e9, []).duration == 1_000_000_000
  expect Phase(:move, 1e9 + 0.000001, []) fails TooLong {}
}

test "a blend that already fits the clock is kept as it is" {
  places: List<List<Position>> = [[0, 0], [2, 0], [2, 0.5]]
  tick: Tick = each(0.5, 0.1, 0.001)
  expect journey(xy().motors, places, within: 1, timing: :clocked(tick))
    == journey(xy().motors, places, within: 1)
}

test "a blend that doesn't fit the clock is slowed" {
  expect outline(
    journey(xy().motors, [[0, 0], [2, 0], [2, 0.5]], within: 1, timing: :clocked(0.16))
  ) == ["move 0.64: 1@3.125 0@0", "blend 0.64: 2@0 0.25@0.78125", "move 0.64: 2@0 0.5@0"]
}

test "a corner is a stop if a blend of one tick would need more leeway" {
  places: List<List<Position>> = [[0, 0], [2, 0], [2, 0.5]]
  expect journey(xy().motors, places, within: 0.001, timing: :clocked(0.1))
    == journey(xy().motors, places)
}

test "with a fine clock, the passes still carry the speed through several short moves" {
  places: List<List<Position>> = [[0, 0], [0.0625, 0], [0.25, 0], [2.75, 0], [2.9375, 0], [3, 0]]

  // It takes 1.25 s with no clock, and 2.09 s with stops.
  phases = journey(xy().motors, places, within: 1, timing: :clocked(0.0001))
  expect phases.sum(phase => phase.duration) < 1.26
}
