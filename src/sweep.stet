// One measurement at constant velocity: a flying row, or a single point, whose velocity is zero.
import ./between { mix }
import ./grid { Count }
import ./runway {
  Runway, are_in_travel, coasts, has_room_behind, run_out, run_out_fits, run_up, run_up_fits,
  starts_run_up,
}
import ./stage { Motor, Overtravel, Stage }
import ./timeline { State, keeps_speed, top_speed }
import ./timing { Timing }
import ./units {
  Number, Position, Seconds, Velocity, billionths_text, is_nearest, nearest, plain, trillion,
}

// The exposures go from the states in `start` to those in `end`, which takes `duration`.
pub data Sweep {
  run_up: Runway,
  start: List<State>,
  duration: Seconds,
  end: List<State>,
  overrun: Seconds,  // from then until the next tick, when the run-out starts
  run_out: Runway,
}

pub type Obstacle =
  | out_of_reach(Overtravel)
  | no_run_up(Overtravel)
  | no_run_out(Overtravel)
  | too_fast(motor: Text, billionths: i128, limit: Number)

pub fn Obstacle.message(self) -> Text {
  match self {
    :out_of_reach(overtravel) => "needs {overtravel.message()}"
    :no_run_up(overtravel) => "needs a run-up from {overtravel.message()}"
    :no_run_out(overtravel) => "needs a run-out to {overtravel.message()}"
    :too_fast(motor, speed, limit) =>
      "needs motor {motor} at speed {billionths_text(speed)}, over its limit of {plain(limit)}"
  }
}

// Whether the motors can go from `start` to `end` at one velocity, which is within their limits.
pub spec fn is_steady(motors: [Motor], start: [State], end: [State], duration: Seconds) -> Bool {
  start.size == motors.size and end.size == motors.size and every m in 0..motors.size {
    distance = end[m].position.units - start[m].position.units
    end[m].velocity == start[m].velocity
      and is_nearest(start[m].velocity.units, distance * trillion, duration.units)
      and keeps_speed(motors[m], start[m].velocity)
  }
}

// Whether the motors have room to run up to `start` and settle, and to overrun `end` and run out.
// That's said both of the runways that are in line with the row, and of each motor's own
// acceleration.
pub spec fn Sweep.has_runways(self, stage: Stage, settle: Seconds) -> Bool {
  run_up_fits(stage.motors, @start, settle, stage.timing)
    and run_out_fits(stage.motors, @end, @overrun, stage.timing)
    and every m, motor in stage.motors {
      has_room_behind(motor, @start[m].position, @start[m].velocity.units, settle)
        and has_room_behind(motor, @end[m].position, -@end[m].velocity.units, @overrun)
    }
}

// Whether the motors carry on from the end of the exposures just as far as the next tick.
pub spec fn Sweep.ends_on_tick(self, timing: Timing) -> Bool {
  0 <= @overrun.units < timing.period()
    and (@duration.units + @overrun.units) % timing.period() == 0
    and coasts(@end, @run_out.states, @overrun)
}

// Whether the run-up ends at the sweep's velocity, and at its start if there's no settling.
pub spec fn Sweep.is_led_into(self, settle: Seconds) -> Bool {
  @run_up.states.size == @start.size
    and every m in 0..@start.size { @run_up.states[m].velocity == @start[m].velocity }
    and (settle > 0 or @run_up.states == @start)
}

// Whether the exposures cover `count` points, from one set of the formulas' values to another.
pub spec fn Sweep.covers(self, stage: Stage, from: [Int], to: [Int], count: Int) -> Bool {
  from.size == stage.motors.size
    and to.size == stage.motors.size
    and @start.size == stage.motors.size
    and @end.size == stage.motors.size
    and every m, motor in stage.motors {
      motor.is_at_edge(from[m], to[m], count, @start[m].position)
        and motor.is_at_edge(to[m], from[m], count, @end[m].position)
    }
}

// Whether one motor stays where it is, from the start of the run-up to the start of the run-out.
pub spec fn Sweep.holds_still(self, m: Int) -> Bool {
  @start.get(m) is some(state)
    and state.velocity == 0
    and @run_up.rest.get(m) == state.position
    and @end.get(m) == state
    and @run_out.states.get(m) == state
}

// `from` and `to` are the values of the motors' formulas at the first and last of its `count`
// points.
pub fn Sweep.new(
  stage: Stage,
  from: [i128],
  to: [i128],
  count: Count,
  duration: Seconds,
  settle: Seconds,
) -> Sweep {
  require from.size == stage.motors.size, to.size == stage.motors.size, duration > 0, settle >= 0
  claim if succeeds {
    result.duration == duration
      and result.is_led_into(settle)
      and is_steady(stage.motors, result.start, result.end, duration)
      and result.has_runways(stage, settle)
      and result.ends_on_tick(stage.timing)
  }

  claim if succeeds { result.covers(stage, from, to, count) }
  claim if succeeds {
    every m in 0..stage.motors.size { from[m] != to[m] or result.holds_still(m) }
  }

  claim if succeeds {
    starts_run_up(stage.motors, result.start, settle, stage.timing, result.run_up.rest)
  }

  (first, last) = (
    stage.locate_edge(from, to, count),
    stage.locate_edge(to, from, count),
  ) catch overtravel {
    fail Obstacle.out_of_reach(overtravel)
  }

  var start = List<State>(), end = List<State>()
  for i, motor in stage.motors {
    velocity = steady_velocity(motor, last[i] - first[i], duration)
    start.push(State { position: first[i], velocity })
    end.push(State { position: last[i], velocity })
  }

  prove are_in_travel(stage.motors, start) and are_in_travel(stage.motors, end)
  timing = stage.timing
  overrun = timing.round_up(duration) - duration
  before = run_up(stage.motors, start, settle, timing) catch e { fail Obstacle.no_run_up(e) }
  after = run_out(stage.motors, end, overrun, timing) catch e { fail Obstacle.no_run_out(e) }
  Sweep { run_up: before, start, duration, end, overrun, run_out: after }
}

fn steady_velocity(motor: Motor, distance: Position, duration: Seconds) -> Velocity {
  require duration > 0
  claim if succeeds {
    is_nearest(result.units, distance.units * trillion, duration.units)
      and keeps_speed(motor, result)
  }

  velocity = nearest(i128(distance.units) * trillion, duration.units)
  if velocity.abs() > top_speed(motor).units {
    // This rounds up, so that the message never shows the limit itself.
    fail Obstacle.too_fast(motor.name, (velocity.abs() + 999) / 1000, motor.speed)
  }

  Velocity.units(Int(velocity))
}

pub spec fn Sweep.is_at(self, step: Int, count: Int, positions: [Position]) -> Bool {
  positions.size == @start.size and positions.size == @end.size and every m, position in positions {
    exact = mix(@start[m].position, @end[m].position, step, count)
    is_nearest(position.units, exact, count)
  }
}

// Where the motors are after `step` of the sweep's `count` exposures.
pub fn Sweep.positions_at(self, step: Int, count: Int) -> List<Position> {
  require count >= 1, @end.size == @start.size
  claim @is_at(step, count, result)

  List.filled_by(@start.size, i => {
    distance = @end[i].position - @start[i].position
    @start[i].position + Position.units(Int(nearest(i128(distance.units) * step, count)))
  })
}
