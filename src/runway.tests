import ./samples { xy }
import ./stage { Overtravel }

fn moving(x: Position, y: Position) -> List<State> {
  [State { position: x, velocity: 2 }, State { position: y, velocity: -1 }]
}

test "the slower motor sets the length of a run-up, and of a run-out" {
  expect run_up(xy().motors, moving(0, 0), 0, :unclocked)
    == Runway { rest: [-0.5, 0.25], states: moving(0, 0) }
  expect run_out(xy().motors, moving(0, 0), 0, :unclocked)
    == Runway { rest: [0.5, -0.25], states: moving(0, 0) }
}

test "settling moves the run-up back" {
  expect run_up(xy().motors, moving(0, 0), 1, :unclocked)
    == Runway { rest: [-2.5, 1.25], states: moving(-2, 1) }
}

test "standing still needs no room" {
  still = Runway.still([10, -10])
  expect run_up(xy().motors, still.states, 1, :unclocked) == still
}

test "a run-up that passes a travel limit by less than a last digit is refused too" {
  edge = [State { position: -10, velocity: 0.00001 }, State { position: 0 }]
  expect run_up(xy().motors, edge, 0, :unclocked) fails Overtravel { needed: -10_000_000_001, .. }
}

test "a run-up may touch a travel limit, but not pass it" {
  motors = xy().motors
  expect run_up(motors, moving(-9.5, 9.75), 0, :unclocked).rest == [-10, 10]
  expect run_up(motors, moving(-9.500000001, 0), 0, :unclocked) fails Overtravel { motor: "sx", .. }
  expect run_up(motors, moving(0, 9.750000001), 0, :unclocked) fails Overtravel { motor: "sy", .. }
  expect run_up(motors, moving(-9.5, 0), 0.000000001, :unclocked) fails Overtravel {
    motor: "sx",
    ..,
  }

  expect run_out(motors, moving(9.5, -9.75), 0, :unclocked).rest == [10, -10]
  expect run_out(motors, moving(9.500000001, 0), 0, :unclocked) fails Overtravel { motor: "sx", .. }
}

test "with a clock, a runway lasts the slower motor's time, rounded up to whole ticks" {
  expect run_up(xy().motors, moving(0, 0), 0, :clocked(0.25)).rest == [-0.5, 0.25]
  expect run_up(xy().motors, moving(0, 0), 0, :clocked(0.2)).rest == [-0.6, 0.3]
  expect run_out(xy().motors, moving(0, 0), 0, :clocked(3)).rest == [3, -1.5]
}

test "a run-out starts after the overrun, and needs room for both" {
  expect run_out(xy().motors, moving(9.2, 0), 0.1, :clocked(0.2))
    == Runway { rest: [10, -0.4], states: moving(9.4, -0.1) }
  expect run_out(xy().motors, moving(9.200000001, 0), 0.1, :clocked(0.2)) fails Overtravel {
    needed: 10_000_000_001,
    ..,
  }
}
