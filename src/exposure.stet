// What it means for a trigger to expose its point, and why it does. None of this is built.
//
// A sweep's ends and its points are each rounded to a billionth of the sample's units, and the
// motors' positions at its ends to a billionth of theirs. The rest is exact.
import ./compiler { Trigger }
import ./grid
import ./script { Scan, Span }
import ./stage { Motor, Stage, weighted_sum }
import ./sweep { Sweep }
import ./timeline { State }
import ./units { Number, Position, Seconds, billion, is_nearest }

// For motors that go from `before` to `after` at constant velocity, starting at `time`: whether the
// whole exposure is within that, the trigger says where they are as it fires, and halfway through
// the exposure they're on its point.
pub spec fn exposes_its_point(
  trigger: Trigger,
  motors: [Motor],
  time: Seconds,
  duration: Seconds,
  before: [State],
  after: [State],
) -> Bool {
  opaque
  fired = trigger.time.units - time.units
  middle = 2 * fired + trigger.exposure.units
  0 <= fired <= duration.units - trigger.exposure.units
    and trigger.positions.size == motors.size
    and before.size == motors.size
    and after.size == motors.size
    and every m, motor in motors {
      (from, to) = (before[m].position, after[m].position)
      is_nearest(trigger.positions[m].units, mix(from, to, fired, duration.units), duration.units)
        and crosses(motor, from, to, middle, 2 * duration.units, trigger.point)
    }
}

// The position that's part / whole of the way between two others, times `whole`.
pub spec fn mix(from: Position, to: Position, part: Int, whole: Int) -> Int {
  from.units * (whole - part) + to.units * part
}

// Whether the motor's formula for the point is met part / whole of the way between two positions.
// It may be out by half a billionth, plus what a billionth on each of the sample's axes comes to.
spec fn crosses(
  motor: Motor,
  from: Position,
  to: Position,
  part: Int,
  whole: Int,
  point: [Position],
) -> Bool {
  miss = mix(from, to, part, whole) * billion - motor.formula(point) * whole
  most = (billion / 2 + total_gain(motor.gains)) * whole
  -most <= miss <= most
}

spec fn total_gain(gains: [Number]) -> Int {
  gain = gains.last() else return 0
  total_gain(gains[..gains.size - 1]) + gain.units.abs()
}

// The trigger for one step of a sweep, which runs from `start` to `end` and begins at `time`.
pub proof fn step_exposes_its_point(
  stage: Stage,
  scan: Scan,
  held: [Position],
  pass: Int,
  start: [Position],
  end: [Position],
  sweep: Sweep,
  time: Seconds,
  step: Int,
  trigger: Trigger,
) {
  spec count = scan.points_per_sweep()

  require pass >= 0, 0 <= step < count
  require scan.sweeps(held, grid.index_of(scan.levels, pass * count), start, end)
  require sweep.joins(stage, start, end), sweep.duration.units == scan.exposure.units * count
  require scan.asks_for(held, grid.index_of(scan.levels, pass * count + step), trigger.point)
  require trigger.exposure == scan.exposure
  require trigger.time.units == time.units + scan.exposure.units * step
  require sweep.is_at(step, count, trigger.positions)

  claim exposes_its_point(
    trigger, stage.motors, time, sweep.duration, sweep.start, sweep.run_out.states,
  )

  points_are_centered(scan, held, start, end, pass, step, trigger.point)
  fired = trigger.time.units - time.units
  duration = sweep.duration.units
  prove every m, motor in stage.motors {
    (from, to) = (sweep.start[m].position, sweep.run_out.states[m].position)
    is_nearest(trigger.positions[m].units, mix(from, to, fired, duration), duration)
      and crosses(motor, from, to, 2 * fired + trigger.exposure.units, 2 * duration, trigger.point)
  } by {
    (first, last) = (sweep.start[m].position, sweep.run_out.states[m].position)
    motor_crosses(motor, start, end, first, last, 2 * step + 1, 2 * count, trigger.point)
    steps_as_time(
      motor,
      first,
      last,
      step,
      count,
      scan.exposure.units,
      trigger.positions[m],
      trigger.point,
    )
  }
}

// A share of a sweep's exposures is the same share of its time.
proof fn steps_as_time(
  motor: Motor,
  from: Position,
  to: Position,
  step: Int,
  count: Int,
  exposure: Int,
  position: Position,
  point: [Position],
) {
  require exposure > 0, is_nearest(position.units, mix(from, to, step, count), count)
  require crosses(motor, from, to, 2 * step + 1, 2 * count, point)

  spec fired = exposure * step
  spec duration = exposure * count
  claim is_nearest(position.units, mix(from, to, fired, duration), duration)
  claim crosses(motor, from, to, 2 * fired + exposure, 2 * duration, point)
}

// Whether the point is part / whole of the way between two places, to a billionth on each axis.
spec fn is_between(
  start: [Position],
  end: [Position],
  part: Int,
  whole: Int,
  point: [Position],
) -> Bool {
  start.size == point.size and end.size == point.size and every axis in 0..point.size {
    is_near_mix(start[axis], end[axis], part, whole, point[axis])
  }
}

spec fn is_near_mix(from: Position, to: Position, part: Int, whole: Int, point: Position) -> Bool {
  opaque
  -whole <= mix(from, to, part, whole) - point.units * whole <= whole
}

// A sweep's points are at the middles of its equal parts, in the order that they're visited.
proof fn points_are_centered(
  scan: Scan,
  held: [Position],
  start: [Position],
  end: [Position],
  pass: Int,
  step: Int,
  point: [Position],
) {
  spec count = scan.points_per_sweep()

  require pass >= 0, 0 <= step < count
  require scan.sweeps(held, grid.index_of(scan.levels, pass * count), start, end)
  require scan.asks_for(held, grid.index_of(scan.levels, pass * count + step), point)

  claim is_between(start, end, 2 * step + 1, 2 * count, point)

  first = grid.index_of(scan.levels, pass * count)
  index = grid.index_of(scan.levels, pass * count + step)
  (part, whole) = (2 * step + 1, 2 * count)
  if scan.flies { grid.pass_is_a_row(scan.levels, count, pass, step) }
  prove every i, level in scan.levels {
    every span in scan.spans[i] {
      is_near_mix(start[span.axis], end[span.axis], part, whole, point[span.axis])
    }
  } by {
    (from, to, at) = (start[span.axis], end[span.axis], point[span.axis])
    halves = if not scan.flies or i < scan.levels.size - 1 {
      (2 * index[i], 2 * index[i])
    } else if first[i] == 0 {
      (-1, whole - 1)
    } else {
      (whole - 1, -1)
    }

    span_is_between(span, level.count, halves.0, halves.1, 2 * index[i], from, to, at, part, whole)
  }
}

// Half steps are evenly spaced, so only rounding puts `at` off the line from `from` to `to`.
proof fn span_is_between(
  span: Span,
  count: Int,
  from_half: Int,
  to_half: Int,
  at_half: Int,
  from: Position,
  to: Position,
  at: Position,
  part: Int,
  whole: Int,
) {
  require 0 <= part <= whole, from_half * (whole - part) + to_half * part == at_half * whole
  require span.is_at(from_half, count, from), span.is_at(to_half, count, to)
  require span.is_at(at_half, count, at)
  claim is_near_mix(from, to, part, whole, at)

  if count > 1 {
    halves = 2 * (count - 1)
    length = span.last.units - span.first.units
    from_error = (from.units - span.first.units) * halves - length * from_half
    to_error = (to.units - span.first.units) * halves - length * to_half
    at_error = (at.units - span.first.units) * halves - length * at_half
    miss = mix(from, to, part, whole) - at.units * whole
    prove miss * halves == from_error * (whole - part) + to_error * part - at_error * whole
  }
}

// The formulas are linear, so what's between two places on the sample is between them for a motor.
proof fn sum_is_between(
  gains: [Number],
  start: [Position],
  end: [Position],
  part: Int,
  whole: Int,
  point: [Position],
) {
  require 0 <= part <= whole, is_between(start, end, part, whole, point)

  spec miss = weighted_sum(gains, start) * (whole - part)
    + weighted_sum(gains, end) * part
    - weighted_sum(gains, point) * whole
  claim -total_gain(gains) * whole <= miss <= total_gain(gains) * whole

  if gains.last() is some(gain) {
    axis = gains.size - 1
    sum_is_between(gains[..axis], start, end, part, whole, point)
    if axis < point.size {
      error = mix(start[axis], end[axis], part, whole) - point[axis].units * whole
      gain_scales(gain.units, error, whole)
    }
  }
}

proof fn gain_scales(gain: Int, error: Int, most: Int) {
  require -most <= error <= most
  claim -gain.abs() * most <= gain * error <= gain.abs() * most
}

proof fn motor_crosses(
  motor: Motor,
  start: [Position],
  end: [Position],
  from: Position,
  to: Position,
  part: Int,
  whole: Int,
  point: [Position],
) {
  require 0 <= part <= whole, is_between(start, end, part, whole, point)
  require motor.is_on(start, from), motor.is_on(end, to)
  claim crosses(motor, from, to, part, whole, point)

  sum_is_between(motor.gains, start, end, part, whole, point)
}
