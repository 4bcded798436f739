// What it means for a trigger to expose its point, and why it does. None of this is built.
//
// A sweep's points are rounded to a billionth of the sample's units, and the motors' positions at
// its ends to a billionth of theirs. The rest is exact.
import ./compiler { Trigger }
import ./grid
import ./script { Pass, Scan, Span, at_first_ends, growth, steadied }
import ./stage { Motor, Stage, weighted_sum }
import ./sweep { Sweep }
import ./timeline { State }
import ./units { Number, Position, Seconds, billion, is_nearest }

// For motors that go from `before` to `after` at constant velocity, starting at `time`: whether the
// whole exposure is within that, the trigger says where they are as it fires, and halfway through
// the exposure they're on its point.
pub spec fn exposes_its_point(
  trigger: Trigger,
  scan: Scan,
  motors: [Motor],
  time: Seconds,
  duration: Seconds,
  before: [State],
  after: [State],
) -> Bool {
  opaque
  fired = trigger.time.units - time.units
  middle = 2 * fired + trigger.exposure.units
  0 <= fired <= duration.units - trigger.exposure.units
    and trigger.positions.size == motors.size
    and before.size == motors.size
    and after.size == motors.size
    and every m, motor in motors {
      (from, to) = (before[m].position, after[m].position)
      point = steadied(scan.spans, motor.gains, trigger.point)
      is_nearest(trigger.positions[m].units, mix(from, to, fired, duration.units), duration.units)
        and crosses(motor, from, to, middle, 2 * duration.units, point)
    }
}

// The position that's part / whole of the way between two others, times `whole`.
pub spec fn mix(from: Position, to: Position, part: Int, whole: Int) -> Int {
  from.units * (whole - part) + to.units * part
}

// Whether the motor's formula for the point is met part / whole of the way between two positions.
// It may be out by what a row's ends may, plus what half a billionth on each of the sample's axes
// comes to.
spec fn crosses(
  motor: Motor,
  from: Position,
  to: Position,
  part: Int,
  whole: Int,
  point: [Position],
) -> Bool {
  opaque
  miss = mix(from, to, part, whole) * billion - motor.formula(point) * whole
  most = (billion + 1 + total_gain(motor.gains)) * whole
  -most <= 2 * miss <= most
}

spec fn total_gain(gains: [Number]) -> Int {
  gain = gains.last() else return 0
  total_gain(gains[..gains.size - 1]) + gain.units.abs()
}

// The trigger for one step of a pass, whose sweep begins at `time`.
pub proof fn step_exposes_its_point(
  stage: Stage,
  scan: Scan,
  held: [Position],
  pass: Pass,
  sweep: Sweep,
  time: Seconds,
  step: Int,
  trigger: Trigger,
) {
  spec count = scan.points_per_sweep()
  spec start = pass.start
  spec end = pass.end

  require scan.has_pass(held, pass), 0 <= step < count
  require sweep.covers(stage, scan.aims(stage.motors, start), scan.aims(stage.motors, end), count)
  require sweep.duration.units == scan.exposure.units * count
  require scan.asks_for(held, grid.index_of(scan.levels, pass.number * count + step), trigger.point)
  require trigger.exposure == scan.exposure
  require trigger.time.units == time.units + scan.exposure.units * step
  require sweep.is_at(step, count, trigger.positions)

  claim exposes_its_point(trigger, scan, stage.motors, time, sweep.duration, sweep.start, sweep.end)

  points_are_even(scan, held, start, end, pass.number, step, trigger.point)
  fired = trigger.time.units - time.units
  duration = sweep.duration.units
  prove every m, motor in stage.motors {
    (from, to) = (sweep.start[m].position, sweep.end[m].position)
    point = steadied(scan.spans, motor.gains, trigger.point)
    is_nearest(trigger.positions[m].units, mix(from, to, fired, duration), duration)
      and crosses(motor, from, to, 2 * fired + trigger.exposure.units, 2 * duration, point)
  } by {
    (first, last) = (sweep.start[m].position, sweep.end[m].position)
    near = steadied(scan.spans, motor.gains, start)
    far = steadied(scan.spans, motor.gains, end)
    at = steadied(scan.spans, motor.gains, trigger.point)
    steadied_is_between(scan.spans, motor.gains, start, end, step, max(count - 1, 1), trigger.point)
    prove scan.aims(stage.motors, start)[m] == motor.formula(near)
    prove scan.aims(stage.motors, end)[m] == motor.formula(far)
    motor_crosses(motor, near, far, first, last, step, count, at)
    steps_as_time(motor, first, last, step, count, scan.exposure.units, trigger.positions[m], at)
  }
}

// A share of a sweep's exposures is the same share of its time.
proof fn steps_as_time(
  motor: Motor,
  from: Position,
  to: Position,
  step: Int,
  count: Int,
  exposure: Int,
  position: Position,
  point: [Position],
) {
  require exposure > 0, is_nearest(position.units, mix(from, to, step, count), count)
  require crosses(motor, from, to, 2 * step + 1, 2 * count, point)

  spec fired = exposure * step
  spec duration = exposure * count
  claim is_nearest(position.units, mix(from, to, fired, duration), duration)
  claim crosses(motor, from, to, 2 * fired + exposure, 2 * duration, point)
}

// Whether the point is part / whole of the way between two places, to the nearest billionth.
spec fn is_between(
  start: [Position],
  end: [Position],
  part: Int,
  whole: Int,
  point: [Position],
) -> Bool {
  start.size == point.size and end.size == point.size and every axis in 0..point.size {
    is_near_mix(start[axis], end[axis], part, whole, point[axis])
  }
}

spec fn is_near_mix(from: Position, to: Position, part: Int, whole: Int, point: Position) -> Bool {
  opaque
  is_nearest(point.units, mix(from, to, part, whole), whole)
}

// A sweep's points are evenly spaced, in the order that they're visited.
proof fn points_are_even(
  scan: Scan,
  held: [Position],
  start: [Position],
  end: [Position],
  pass: Int,
  step: Int,
  point: [Position],
) {
  spec count = scan.points_per_sweep()

  require pass >= 0, 0 <= step < count
  require scan.asks_for(held, grid.index_of(scan.levels, pass * count), start)
  require scan.asks_for(held, grid.index_of(scan.levels, pass * count + count - 1), end)
  require scan.asks_for(held, grid.index_of(scan.levels, pass * count + step), point)

  spec steps = max(count - 1, 1)
  claim is_between(start, end, step, steps, point)

  first = grid.index_of(scan.levels, pass * count)
  index = grid.index_of(scan.levels, pass * count + step)

  // Only the innermost level moves, and it goes from one of its ends to the other.
  if scan.flies {
    grid.pass_is_a_row(scan.levels, count, pass, step)
    grid.pass_is_a_row(scan.levels, count, pass, count - 1)
  }

  prove every i, level in scan.levels {
    every span in scan.spans[i] {
      is_near_mix(start[span.axis], end[span.axis], step, steps, point[span.axis])
    }
  } by {
    (from, to, at) = (start[span.axis], end[span.axis], point[span.axis])
    if scan.flies and i == scan.levels.size - 1 {
      span_is_crossed(span, count, first[i] == 0, step, from, to, at)
    } else {
      span_stays(span, level.count, index[i], from, to, at, step, steps)
    }
  }
}

// A row's first and last points are its span's own ends, so only `at` is rounded.
proof fn span_is_crossed(
  span: Span,
  count: Int,
  is_forward: Bool,
  step: Int,
  from: Position,
  to: Position,
  at: Position,
) {
  spec steps = count - 1

  require steps >= 1
  require span.is_at(if is_forward { 0 } else { steps }, count, from)
  require span.is_at(if is_forward { steps } else { 0 }, count, to)
  require span.is_at(if is_forward { step } else { steps - step }, count, at)

  claim is_near_mix(from, to, step, steps, at)

  prove from == if is_forward { span.first } else { span.last }
  prove to == if is_forward { span.last } else { span.first }
}

// Any other level is at the same place throughout a sweep.
proof fn span_stays(
  span: Span,
  count: Int,
  index: Int,
  from: Position,
  to: Position,
  at: Position,
  part: Int,
  whole: Int,
) {
  require whole >= 0
  require span.is_at(index, count, from), span.is_at(index, count, to), span.is_at(index, count, at)
  claim is_near_mix(from, to, part, whole, at)
}

// Putting a level back at its first end does the same to all three places.
proof fn steadied_is_between(
  levels: [List<Span>],
  gains: [Number],
  start: [Position],
  end: [Position],
  part: Int,
  whole: Int,
  point: [Position],
) {
  require whole >= 0, is_between(start, end, part, whole, point)
  claim is_between(
    steadied(levels, gains, start),
    steadied(levels, gains, end),
    part,
    whole,
    steadied(levels, gains, point),
  )

  if levels.last() is some(spans) {
    outer = levels[..levels.size - 1]
    steadied_is_between(outer, gains, start, end, part, whole, point)
    first_ends_are_between(
      spans,
      steadied(outer, gains, start),
      steadied(outer, gains, end),
      part,
      whole,
      steadied(outer, gains, point),
    )
  }
}

proof fn first_ends_are_between(
  spans: [Span],
  start: [Position],
  end: [Position],
  part: Int,
  whole: Int,
  point: [Position],
) {
  require whole >= 0, is_between(start, end, part, whole, point)
  claim is_between(
    at_first_ends(spans, start),
    at_first_ends(spans, end),
    part,
    whole,
    at_first_ends(spans, point),
  )

  if spans.last() is some(span) {
    first_ends_are_between(spans[..spans.size - 1], start, end, part, whole, point)
  }
}

// The formulas are linear, so what's between two places on the sample is between them for a motor.
proof fn sum_is_between(
  gains: [Number],
  start: [Position],
  end: [Position],
  part: Int,
  whole: Int,
  point: [Position],
) {
  require 0 <= part <= whole, is_between(start, end, part, whole, point)

  spec miss = weighted_sum(gains, start) * (whole - part)
    + weighted_sum(gains, end) * part
    - weighted_sum(gains, point) * whole
  claim -total_gain(gains) * whole <= 2 * miss <= total_gain(gains) * whole

  if gains.last() is some(gain) {
    axis = gains.size - 1
    sum_is_between(gains[..axis], start, end, part, whole, point)
    if axis < point.size {
      error = mix(start[axis], end[axis], part, whole) - point[axis].units * whole
      error_scales(gain.units, 2 * error, whole)
    }
  }
}

proof fn error_scales(factor: Int, error: Int, most: Int) {
  require -most <= error <= most
  claim -factor.abs() * most <= factor * error <= factor.abs() * most
}

proof fn factor_cancels(factor: Int, error: Int, most: Int) {
  require factor > 0, -factor * most <= factor * error <= factor * most
  claim -most <= error <= most
}

// A row's ends are half a step beyond its points, so those are at the middles of its equal parts.
proof fn motor_crosses(
  motor: Motor,
  start: [Position],
  end: [Position],
  from: Position,
  to: Position,
  step: Int,
  count: Int,
  point: [Position],
) {
  spec steps = max(count - 1, 1)

  require 0 <= step < count, is_between(start, end, step, steps, point)
  require motor.is_at_edge(motor.formula(start), motor.formula(end), count, from)
  require motor.is_at_edge(motor.formula(end), motor.formula(start), count, to)
  require count > 1 or start == end

  claim crosses(motor, from, to, 2 * step + 1, 2 * count, point)

  sum_is_between(motor.gains, start, end, step, steps, point)
  if count > 1 {
    (first, last, at) = (motor.formula(start), motor.formula(end), motor.formula(point))
    (part, whole) = (2 * step + 1, 2 * count)
    from_error = (from.units * billion - first) * 2 * steps + last - first
    to_error = (to.units * billion - last) * 2 * steps + first - last
    at_error = first * (steps - step) + last * step - at * steps
    miss = mix(from, to, part, whole) * billion - at * whole
    prove miss * 2 * steps == from_error * (whole - part) + to_error * part + 2 * at_error * whole
    error_scales(whole - part, from_error, (billion + 1) * steps)
    error_scales(part, to_error, (billion + 1) * steps)
    error_scales(whole, 2 * at_error, total_gain(motor.gains) * steps)
    factor_cancels(steps, 2 * miss, (billion + 1 + total_gain(motor.gains)) * whole)
  }
}

// A level that doesn't move a motor never changes what's asked of it.
pub proof fn aim_ignores_other_levels(
  scan: Scan,
  motor: Motor,
  held: [Position],
  index: [Int],
  point: [Position],
  other_index: [Int],
  other: [Position],
) {
  require scan.asks_for(held, index, point), scan.asks_for(held, other_index, other)
  require every i, spans in scan.spans {
    index[i] == other_index[i] or growth(motor.gains, spans) == 0
  }

  claim scan.aim(motor, point) == scan.aim(motor, other)

  prove every axis in 0..point.size {
    steadied(scan.spans, motor.gains, point)[axis] == steadied(scan.spans, motor.gains, other)[axis]
  } by {
    steadied_agree(scan.spans, motor.gains, point, other, axis)
  }
}

// So only a motor that's flown is asked for anything different at a sweep's two ends.
pub proof fn sweep_moves_only_flown(scan: Scan, motors: [Motor], held: [Position], pass: Pass) {
  require scan.has_pass(held, pass)
  claim every motor in motors {
    scan.is_flown(motor) or scan.aim(motor, pass.start) == scan.aim(motor, pass.end)
  }

  // The two ends differ only in the flying level.
  count = scan.points_per_sweep()
  last = grid.index_of(scan.levels, pass.number * count + count - 1)
  if scan.flies {
    grid.pass_is_a_row(scan.levels, count, pass.number, count - 1)
  }

  prove every motor in motors {
    scan.is_flown(motor) or scan.aim(motor, pass.start) == scan.aim(motor, pass.end)
  } by {
    if not scan.is_flown(motor) {
      aim_ignores_other_levels(scan, motor, held, pass.index, pass.start, last, pass.end)
    }
  }
}

proof fn steadied_agree(
  levels: [List<Span>],
  gains: [Number],
  a: [Position],
  b: [Position],
  axis: Int,
) {
  require a.size == b.size, 0 <= axis < a.size
  claim if a[axis] == b[axis]
      or (any spans in levels {
        growth(gains, spans) == 0 and any span in spans { span.axis == axis }
      }) {
    steadied(levels, gains, a)[axis] == steadied(levels, gains, b)[axis]
  }

  if levels.last() is some(spans) {
    outer = levels[..levels.size - 1]
    steadied_agree(outer, gains, a, b, axis)
    first_ends_agree(spans, steadied(outer, gains, a), steadied(outer, gains, b), axis)
  }
}

proof fn first_ends_agree(spans: [Span], a: [Position], b: [Position], axis: Int) {
  require a.size == b.size, 0 <= axis < a.size
  claim if a[axis] == b[axis] or (any span in spans { span.axis == axis }) {
    at_first_ends(spans, a)[axis] == at_first_ends(spans, b)[axis]
  }

  if spans.size > 0 { first_ends_agree(spans[..spans.size - 1], a, b, axis) }
}
