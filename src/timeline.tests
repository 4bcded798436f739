const motor = Motor {
  name: "m",
  gains: [1],
  offset: 0,
  low: -1,
  high: 1,
  speed: 2,
  acceleration: 3,
}

fn state(position: Position, velocity: Velocity) -> State { State { position, velocity } }

test "each segment starts where the last one ended" {
  var timeline = Timeline([motor], [0], :unclocked)
  _ = timeline.advance(:move, 1, [state(0.25, 0.5)])
  segment = timeline.advance(:move, 0.5, [state(0.375, 0)])
  expect segment.start == 1 and segment.duration == 0.5 and timeline.now == 1.5
  expect segment.before == [state(0.25, 0.5)] and segment.after == [state(0.375, 0)]
}

test "rounding never takes a motor over its limits" {
  var timeline = Timeline([motor], [0], :unclocked)
  segment = timeline.advance(:move, 0.666666666, [state(0.666666667, 2.000000000001)])
  expect segment.duration == 0.666666667 and segment.after[0].velocity == 2
}

test "a jump is off track" {
  expect is_on_track(motor, state(0, 1), state(0.5, 1), 0.5)
  expect not is_on_track(motor, state(0, 1), state(0.5000001, 1), 0.5)
  expect not is_on_track(motor, state(0, 0), state(-0.0000001, 0), 0.5)
}

test "passing a travel limit is off track, even if the motor comes back in time" {
  side = each(1, -1)
  (near, speed) = (Position(side), Velocity(side))
  expect not is_on_track(motor, state(0, speed), state(near * 2, speed), 2)
  expect not is_on_track(motor, state(near, speed), state(near, -speed), 1)
  expect is_on_track(motor, state(0, speed), state(0, -speed), 1)
}

test "a run can't last over 31 years" {
  var timeline = Timeline([motor], [0], :unclocked)
  _ = timeline.advance(:measure, longest_run, [state(0, 0)])
  expect timeline.advance(:measure, 0.000000001, [state(0, 0)]) fails TooLong {}
}
