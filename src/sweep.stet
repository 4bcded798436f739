// One measurement at constant velocity: a flying row, or a single point, whose velocity is zero.
import ./runway { Runway, run_out, run_up }
import ./stage { Motor, Overtravel, Stage }
import ./timeline { State, top_speed }
import ./units { Number, Position, Seconds, Velocity, billionths_text, nearest, plain, trillion }

// The exposures go from the states in `start` to those in `run_out`.
pub data Sweep { run_up: Runway, start: List<State>, duration: Seconds, run_out: Runway }

pub type Obstacle =
  | out_of_reach(Overtravel)
  | no_run_up(Overtravel)
  | no_run_out(Overtravel)
  | too_fast(motor: Text, billionths: i128, limit: Number)

pub fn Obstacle.message(self) -> Text {
  match self {
    :out_of_reach(overtravel) => "needs {overtravel.message()}"
    :no_run_up(overtravel) => "needs a run-up from {overtravel.message()}"
    :no_run_out(overtravel) => "needs a run-out to {overtravel.message()}"
    :too_fast(motor, speed, limit) =>
      "needs motor {motor} at speed {billionths_text(speed)}, over its limit of {plain(limit)}"
  }
}

// The ends are in the sample's coordinates.
pub fn Sweep.new(
  stage: Stage,
  sample_start: [Position],
  sample_end: [Position],
  duration: Seconds,
  settle: Seconds,
) -> Sweep {
  (first, last) = (stage.locate(sample_start), stage.locate(sample_end)) catch overtravel {
    fail Obstacle.out_of_reach(overtravel)
  }

  var start = List<State>(), end = List<State>()
  for i, motor in stage.motors {
    velocity = steady_velocity(motor, last[i] - first[i], duration)
    start.push(State { position: first[i], velocity })
    end.push(State { position: last[i], velocity })
  }

  Sweep {
    run_up: run_up(stage.motors, start, settle) catch e { fail Obstacle.no_run_up(e) },
    start,
    duration,
    run_out: run_out(stage.motors, end) catch e { fail Obstacle.no_run_out(e) },
  }
}

fn steady_velocity(motor: Motor, distance: Position, duration: Seconds) -> Velocity {
  velocity = nearest(i128(distance.units) * trillion, duration.units)
  if velocity.abs() > top_speed(motor).units {
    // This rounds up, so that the message never shows the limit itself.
    fail Obstacle.too_fast(motor.name, (velocity.abs() + 999) / 1000, motor.speed)
  }

  Velocity.units(Int(velocity))
}

// Where the motors are after `step` of the sweep's `count` exposures.
pub fn Sweep.positions_at(self, step: Int, count: Int) -> List<Position> {
  List.filled_by(@start.size, i => {
    distance = @run_out.states[i].position - @start[i].position
    @start[i].position + Position.units(Int(nearest(i128(distance.units) * step, count)))
  })
}
