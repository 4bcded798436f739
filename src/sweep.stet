// One measurement at constant velocity: a flying row, or a single point, whose velocity is zero.
import ./exposure { mix }
import ./grid { Count }
import ./runway { Runway, has_room_behind, run_out, run_out_fits, run_up, run_up_fits }
import ./stage { Motor, Overtravel, Stage }
import ./timeline { State, are_still, keeps_speed, top_speed }
import ./units {
  Number, Position, Seconds, Velocity, billionths_text, is_nearest, nanosecond, nearest, plain,
  trillion,
}

// The exposures go from the states in `start` to those in `run_out`.
pub data Sweep { run_up: Runway, start: List<State>, duration: Seconds, run_out: Runway }

pub type Obstacle =
  | out_of_reach(Overtravel)
  | no_run_up(Overtravel)
  | no_run_out(Overtravel)
  | too_fast(motor: Text, billionths: i128, limit: Number)

pub fn Obstacle.message(self) -> Text {
  match self {
    :out_of_reach(overtravel) => "needs {overtravel.message()}"
    :no_run_up(overtravel) => "needs a run-up from {overtravel.message()}"
    :no_run_out(overtravel) => "needs a run-out to {overtravel.message()}"
    :too_fast(motor, speed, limit) =>
      "needs motor {motor} at speed {billionths_text(speed)}, over its limit of {plain(limit)}"
  }
}

// Whether the motors can go from `start` to `end` at one velocity, which is within their limits.
pub spec fn is_steady(motors: [Motor], start: [State], end: [State], duration: Seconds) -> Bool {
  start.size == motors.size and end.size == motors.size and every m in 0..motors.size {
    distance = end[m].position.units - start[m].position.units
    end[m].velocity == start[m].velocity
      and is_nearest(start[m].velocity.units, distance * trillion, duration.units)
      and keeps_speed(motors[m], start[m].velocity)
  }
}

// Whether the motors have room to run up to `start` and settle, and to run out from `end`. That's
// said both of the runways that are in line with the row, and of each motor's own acceleration.
pub spec fn has_runways(motors: [Motor], start: [State], end: [State], settle: Seconds) -> Bool {
  run_up_fits(motors, start, settle, nanosecond)
    and run_out_fits(motors, end, 0, nanosecond)
    and every m in 0..motors.size {
      has_room_behind(motors[m], start[m].position, start[m].velocity.units, settle)
        and has_room_behind(motors[m], end[m].position, -end[m].velocity.units, 0)
    }
}

// Whether the run-up ends at the sweep's velocity, and at its start if there's no settling.
pub spec fn Sweep.is_led_into(self, settle: Seconds) -> Bool {
  @run_up.states.size == @start.size
    and every m in 0..@start.size { @run_up.states[m].velocity == @start[m].velocity }
    and (settle > 0 or @run_up.states == @start)
}

// Whether the exposures cover `count` points, from one place on the sample to another.
pub spec fn Sweep.covers(self, stage: Stage, from: [Position], to: [Position], count: Int) -> Bool {
  @start.size == stage.motors.size
    and @run_out.states.size == stage.motors.size
    and every m, motor in stage.motors {
      motor.is_at_edge(from, to, count, @start[m].position)
        and motor.is_at_edge(to, from, count, @run_out.states[m].position)
    }
}

pub spec fn Sweep.is_still(self) -> Bool { @start == @run_out.states and are_still(@start) }

// The first and last of its `count` points are `from` and `to`, in the sample's coordinates.
pub fn Sweep.new(
  stage: Stage,
  from: [Position],
  to: [Position],
  count: Count,
  duration: Seconds,
  settle: Seconds,
) -> Sweep {
  require duration > 0, settle >= 0
  claim if succeeds {
    result.duration == duration
      and result.is_led_into(settle)
      and is_steady(stage.motors, result.start, result.run_out.states, duration)
      and has_runways(stage.motors, result.start, result.run_out.states, settle)
  }

  claim if succeeds { result.covers(stage, from, to, count) }
  claim if succeeds and from == to { result.is_still() }

  (first, last) = (
    stage.locate_edge(from, to, count),
    stage.locate_edge(to, from, count),
  ) catch overtravel {
    fail Obstacle.out_of_reach(overtravel)
  }

  var start = List<State>(), end = List<State>()
  for i, motor in stage.motors {
    velocity = steady_velocity(motor, last[i] - first[i], duration)
    start.push(State { position: first[i], velocity })
    end.push(State { position: last[i], velocity })
  }

  Sweep {
    run_up: run_up(stage.motors, start, settle) catch e { fail Obstacle.no_run_up(e) },
    start,
    duration,
    run_out: run_out(stage.motors, end) catch e { fail Obstacle.no_run_out(e) },
  }
}

fn steady_velocity(motor: Motor, distance: Position, duration: Seconds) -> Velocity {
  require duration > 0
  claim if succeeds {
    is_nearest(result.units, distance.units * trillion, duration.units)
      and keeps_speed(motor, result)
  }

  velocity = nearest(i128(distance.units) * trillion, duration.units)
  if velocity.abs() > top_speed(motor).units {
    // This rounds up, so that the message never shows the limit itself.
    fail Obstacle.too_fast(motor.name, (velocity.abs() + 999) / 1000, motor.speed)
  }

  Velocity.units(Int(velocity))
}

pub spec fn Sweep.is_at(self, step: Int, count: Int, positions: [Position]) -> Bool {
  positions.size == @start.size
    and positions.size == @run_out.states.size
    and every m, position in positions {
      exact = mix(@start[m].position, @run_out.states[m].position, step, count)
      is_nearest(position.units, exact, count)
    }
}

// Where the motors are after `step` of the sweep's `count` exposures.
pub fn Sweep.positions_at(self, step: Int, count: Int) -> List<Position> {
  require count >= 1, @run_out.states.size == @start.size
  claim @is_at(step, count, result)

  List.filled_by(@start.size, i => {
    distance = @run_out.states[i].position - @start[i].position
    @start[i].position + Position.units(Int(nearest(i128(distance.units) * step, count)))
  })
}
