// What it means for a trigger to expose its point, and why it does. None of this is built.
//
// A sweep's points are rounded to a billionth of the sample's units, and the motors' positions at
// its ends to a billionth of theirs. The rest is exact.
import ./aim { aims_spec, pinned_is_between, pinned_spec }
import ./between { is_between, is_near_mix, mix }
import ./compiler { Trigger }
import ./grid
import ./script { Pass, Scan, Span }
import ./stage { Motor, Stage, weighted_sum }
import ./sweep { Sweep }
import ./timeline { State }
import ./units { Number, Position, Seconds, billion, is_nearest }

// For motors that go from `before` to `after` at constant velocity, starting at `time`: whether the
// whole exposure is within that, the trigger says where they are as it fires, and halfway through
// the exposure they're on its point.
pub spec fn exposes_its_point(
  trigger: Trigger,
  scan: Scan,
  motors: [Motor],
  time: Seconds,
  duration: Seconds,
  before: [State],
  after: [State],
) -> Bool {
  opaque
  fired = trigger.time.units - time.units
  middle = 2 * fired + trigger.exposure.units
  0 <= fired <= duration.units - trigger.exposure.units
    and trigger.positions.size == motors.size
    and before.size == motors.size
    and after.size == motors.size
    and every m, motor in motors {
      (from, to) = (before[m].position, after[m].position)
      point = pinned_spec(scan.spans, motor, trigger.point)
      is_nearest(trigger.positions[m].units, mix(from, to, fired, duration.units), duration.units)
        and crosses(motor, from, to, middle, 2 * duration.units, point)
    }
}

// Whether the motor's formula for the point is met part / whole of the way between two positions.
// It may be out by what a row's ends may, plus what half a billionth on each of the sample's axes
// comes to.
spec fn crosses(
  motor: Motor,
  from: Position,
  to: Position,
  part: Int,
  whole: Int,
  point: [Position],
) -> Bool {
  opaque
  miss = mix(from, to, part, whole) * billion - motor.formula(point) * whole
  most = (billion + 1 + total_gain(motor.gains)) * whole
  -most <= 2 * miss <= most
}

spec fn total_gain(gains: [Number]) -> Int {
  gain = gains.last() else return 0
  total_gain(gains[..gains.size - 1]) + gain.units.abs()
}

// The trigger for one step of a pass, whose sweep begins at `time`.
pub proof fn step_exposes_its_point(
  stage: Stage,
  scan: Scan,
  held: [Position],
  pass: Pass,
  sweep: Sweep,
  time: Seconds,
  step: Int,
  trigger: Trigger,
) {
  spec count = scan.points_per_sweep()
  spec start = pass.start
  spec end = pass.end

  require scan.has_pass(held, pass), 0 <= step < count
  require sweep.covers(
    stage,
    aims_spec(scan, stage.motors, start),
    aims_spec(scan, stage.motors, end),
    count,
  )
  require sweep.duration.units == scan.exposure.units * count
  require scan.asks_for(held, grid.index_of(scan.levels, pass.number * count + step), trigger.point)
  require trigger.exposure == scan.exposure
  require trigger.time.units == time.units + scan.exposure.units * step
  require sweep.is_at(step, count, trigger.positions)

  claim exposes_its_point(trigger, scan, stage.motors, time, sweep.duration, sweep.start, sweep.end)

  points_are_even(scan, held, start, end, pass.number, step, trigger.point)
  fired = trigger.time.units - time.units
  duration = sweep.duration.units
  prove every m, motor in stage.motors {
    (from, to) = (sweep.start[m].position, sweep.end[m].position)
    point = pinned_spec(scan.spans, motor, trigger.point)
    is_nearest(trigger.positions[m].units, mix(from, to, fired, duration), duration)
      and crosses(motor, from, to, 2 * fired + trigger.exposure.units, 2 * duration, point)
  } by {
    (first, last) = (sweep.start[m].position, sweep.end[m].position)
    near = pinned_spec(scan.spans, motor, start)
    far = pinned_spec(scan.spans, motor, end)
    at = pinned_spec(scan.spans, motor, trigger.point)
    pinned_is_between(scan.spans, motor, start, end, step, max(count - 1, 1), trigger.point)

    // The sweep's ends were worked out from these two.
    prove aims_spec(scan, stage.motors, start)[m] == motor.formula(near)
    prove aims_spec(scan, stage.motors, end)[m] == motor.formula(far)
    motor_crosses(motor, near, far, first, last, step, count, at)
    steps_as_time(motor, first, last, step, count, scan.exposure.units, trigger.positions[m], at)
  }
}

// A share of a sweep's exposures is the same share of its time.
proof fn steps_as_time(
  motor: Motor,
  from: Position,
  to: Position,
  step: Int,
  count: Int,
  exposure: Int,
  position: Position,
  point: [Position],
) {
  require exposure > 0, is_nearest(position.units, mix(from, to, step, count), count)
  require crosses(motor, from, to, 2 * step + 1, 2 * count, point)

  spec fired = exposure * step
  spec duration = exposure * count
  claim is_nearest(position.units, mix(from, to, fired, duration), duration)
  claim crosses(motor, from, to, 2 * fired + exposure, 2 * duration, point)
}

// A sweep's points are evenly spaced, in the order that they're visited.
proof fn points_are_even(
  scan: Scan,
  held: [Position],
  start: [Position],
  end: [Position],
  pass: Int,
  step: Int,
  point: [Position],
) {
  spec count = scan.points_per_sweep()

  require pass >= 0, 0 <= step < count
  require scan.asks_for(held, grid.index_of(scan.levels, pass * count), start)
  require scan.asks_for(held, grid.index_of(scan.levels, pass * count + count - 1), end)
  require scan.asks_for(held, grid.index_of(scan.levels, pass * count + step), point)

  spec steps = max(count - 1, 1)
  claim is_between(start, end, step, steps, point)

  first = grid.index_of(scan.levels, pass * count)
  index = grid.index_of(scan.levels, pass * count + step)

  // Only the innermost level moves, and it goes from one of its ends to the other.
  if scan.flies {
    grid.pass_is_a_row(scan.levels, count, pass, step)
    grid.pass_is_a_row(scan.levels, count, pass, count - 1)
  }

  prove every i, level in scan.levels {
    every span in scan.spans[i] {
      is_near_mix(start[span.axis], end[span.axis], step, steps, point[span.axis])
    }
  } by {
    (from, to, at) = (start[span.axis], end[span.axis], point[span.axis])
    if scan.flies and i == scan.levels.size - 1 {
      span_is_crossed(span, count, first[i] == 0, step, from, to, at)
    } else {
      span_stays(span, level.count, index[i], from, to, at, step, steps)
    }
  }
}

// A row's first and last points are its span's own ends, so only `at` is rounded.
proof fn span_is_crossed(
  span: Span,
  count: Int,
  is_forward: Bool,
  step: Int,
  from: Position,
  to: Position,
  at: Position,
) {
  spec steps = count - 1

  require steps >= 1
  require span.is_at(if is_forward { 0 } else { steps }, count, from)
  require span.is_at(if is_forward { steps } else { 0 }, count, to)
  require span.is_at(if is_forward { step } else { steps - step }, count, at)

  claim is_near_mix(from, to, step, steps, at)

  prove from == if is_forward { span.first } else { span.last }
  prove to == if is_forward { span.last } else { span.first }
}

// Any other level is at the same place throughout a sweep.
proof fn span_stays(
  span: Span,
  count: Int,
  index: Int,
  from: Position,
  to: Position,
  at: Position,
  part: Int,
  whole: Int,
) {
  require whole >= 0
  require span.is_at(index, count, from), span.is_at(index, count, to), span.is_at(index, count, at)
  claim is_near_mix(from, to, part, whole, at)
}

// The formulas are linear, so what's between two places on the sample is between them for a motor.
proof fn sum_is_between(
  gains: [Number],
  start: [Position],
  end: [Position],
  part: Int,
  whole: Int,
  point: [Position],
) {
  require 0 <= part <= whole, is_between(start, end, part, whole, point)

  spec miss = weighted_sum(gains, start) * (whole - part)
    + weighted_sum(gains, end) * part
    - weighted_sum(gains, point) * whole
  claim -total_gain(gains) * whole <= 2 * miss <= total_gain(gains) * whole

  if gains.last() is some(gain) {
    axis = gains.size - 1
    sum_is_between(gains[..axis], start, end, part, whole, point)
    if axis < point.size {
      error = mix(start[axis], end[axis], part, whole) - point[axis].units * whole
      error_scales(gain.units, 2 * error, whole)
    }
  }
}

proof fn error_scales(factor: Int, error: Int, most: Int) {
  require -most <= error <= most
  claim -factor.abs() * most <= factor * error <= factor.abs() * most
}

proof fn factor_cancels(factor: Int, error: Int, most: Int) {
  require factor > 0, -factor * most <= factor * error <= factor * most
  claim -most <= error <= most
}

// A row's ends are half a step beyond its points, so those are at the middles of its equal parts.
proof fn motor_crosses(
  motor: Motor,
  start: [Position],
  end: [Position],
  from: Position,
  to: Position,
  step: Int,
  count: Int,
  point: [Position],
) {
  spec steps = max(count - 1, 1)

  require 0 <= step < count, is_between(start, end, step, steps, point)
  require motor.is_at_edge(motor.formula(start), motor.formula(end), count, from)
  require motor.is_at_edge(motor.formula(end), motor.formula(start), count, to)
  require count > 1 or start == end

  claim crosses(motor, from, to, 2 * step + 1, 2 * count, point)

  sum_is_between(motor.gains, start, end, step, steps, point)
  if count > 1 {
    (first, last, at) = (motor.formula(start), motor.formula(end), motor.formula(point))
    (part, whole) = (2 * step + 1, 2 * count)
    from_error = (from.units * billion - first) * 2 * steps + last - first
    to_error = (to.units * billion - last) * 2 * steps + first - last
    at_error = first * (steps - step) + last * step - at * steps
    miss = mix(from, to, part, whole) * billion - at * whole
    prove miss * 2 * steps == from_error * (whole - part) + to_error * part + 2 * at_error * whole
    error_scales(whole - part, from_error, (billion + 1) * steps)
    error_scales(part, to_error, (billion + 1) * steps)
    error_scales(whole, 2 * at_error, total_gain(motor.gains) * steps)
    factor_cancels(steps, 2 * miss, (billion + 1 + total_gain(motor.gains)) * whole)
  }
}
