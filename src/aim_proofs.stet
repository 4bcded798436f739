// The lemmas about aims. None of this is built.
part of aim

// The change along a level is the formula's value at one end, less its value at the other, wherever
// the other axes are.
pub proof fn change_is_exact(level: [Span], gains: [Number], from: [Position], to: [Position]) {
  require from.size == gains.size, to.size == gains.size
  require every i, span in level {
    0 <= span.axis < gains.size
      and from[span.axis] == span.first
      and to[span.axis] == span.last
      and every j in 0..i { level[j].axis != span.axis }
  }

  require every axis in 0..gains.size {
    from[axis] == to[axis] or any span in level { span.axis == axis }
  }

  claim change_along(level, gains) == weighted_sum(gains, to) - weighted_sum(gains, from)

  if level.last() is some(span) {
    nearer = to[..span.axis] + [from[span.axis]] + to[span.axis + 1..]
    change_is_exact(level[..level.size - 1], gains, from, nearer)
    one_axis_changes(gains, nearer, to, span.axis)
  }
}

proof fn one_axis_changes(gains: [Number], from: [Position], to: [Position], axis: Int) {
  require from.size == to.size, gains.size <= from.size, 0 <= axis < from.size
  require every other in 0..from.size { other == axis or from[other] == to[other] }
  claim weighted_sum(gains, to) - weighted_sum(gains, from)
    == (gains.get(axis) else 0).units * (to[axis].units - from[axis].units)

  if gains.size > 0 { one_axis_changes(gains[..gains.size - 1], from, to, axis) }
}

// A level that doesn't move a motor never changes what's asked of it.
pub proof fn aim_ignores_other_levels(
  scan: Scan,
  motor: Motor,
  held: [Position],
  index: [Int],
  point: [Position],
  other_index: [Int],
  other: [Position],
) {
  require scan.asks_for(held, index, point), scan.asks_for(held, other_index, other)
  require every i, level in scan.spans {
    index[i] == other_index[i] or not is_moved_by_spec(motor, level)
  }

  claim aim(scan, motor, point) == aim(scan, motor, other)

  prove every axis in 0..point.size {
    pinned_spec(scan.spans, motor, point)[axis] == pinned_spec(scan.spans, motor, other)[axis]
  } by {
    pinned_agree(scan.spans, motor, point, other, axis)
  }
}

// So only a motor that's flown is asked for anything different at a sweep's two ends.
pub proof fn sweep_moves_only_flown(scan: Scan, motors: [Motor], held: [Position], pass: Pass) {
  require scan.has_pass(held, pass)
  claim every motor in motors {
    is_flown_spec(scan, motor) or aim(scan, motor, pass.start) == aim(scan, motor, pass.end)
  }

  count = scan.points_per_sweep()
  last = grid.index_of(scan.levels, pass.number * count + count - 1)

  // The two ends differ only in the flying level.
  if scan.flies {
    grid.pass_is_a_row(scan.levels, count, pass.number, count - 1)
  }

  prove every motor in motors {
    is_flown_spec(scan, motor) or aim(scan, motor, pass.start) == aim(scan, motor, pass.end)
  } by {
    if not is_flown_spec(scan, motor) {
      aim_ignores_other_levels(scan, motor, held, pass.index, pass.start, last, pass.end)
    }
  }
}

proof fn pinned_agree(levels: [List<Span>], motor: Motor, a: [Position], b: [Position], axis: Int) {
  require a.size == b.size, 0 <= axis < a.size
  claim if a[axis] == b[axis]
      or (any level in levels {
        not is_moved_by_spec(motor, level) and any span in level { span.axis == axis }
      }) {
    pinned_spec(levels, motor, a)[axis] == pinned_spec(levels, motor, b)[axis]
  }

  if levels.last() is some(level) {
    outer = levels[..levels.size - 1]
    pinned_agree(outer, motor, a, b, axis)
    first_ends_agree(level, pinned_spec(outer, motor, a), pinned_spec(outer, motor, b), axis)
  }
}

proof fn first_ends_agree(level: [Span], a: [Position], b: [Position], axis: Int) {
  require a.size == b.size, 0 <= axis < a.size
  claim if a[axis] == b[axis] or (any span in level { span.axis == axis }) {
    at_first_ends(level, a)[axis] == at_first_ends(level, b)[axis]
  }

  if level.size > 0 { first_ends_agree(level[..level.size - 1], a, b, axis) }
}

// Pinning does the same to all three places, so one that was between the others still is.
pub proof fn pinned_is_between(
  levels: [List<Span>],
  motor: Motor,
  start: [Position],
  end: [Position],
  part: Int,
  whole: Int,
  point: [Position],
) {
  require whole >= 0, is_between(start, end, part, whole, point)
  claim is_between(
    pinned_spec(levels, motor, start),
    pinned_spec(levels, motor, end),
    part,
    whole,
    pinned_spec(levels, motor, point),
  )

  if levels.last() is some(level) {
    outer = levels[..levels.size - 1]
    pinned_is_between(outer, motor, start, end, part, whole, point)
    first_ends_are_between(
      level,
      pinned_spec(outer, motor, start),
      pinned_spec(outer, motor, end),
      part,
      whole,
      pinned_spec(outer, motor, point),
    )
  }
}

proof fn first_ends_are_between(
  level: [Span],
  start: [Position],
  end: [Position],
  part: Int,
  whole: Int,
  point: [Position],
) {
  require whole >= 0, is_between(start, end, part, whole, point)
  claim is_between(
    at_first_ends(level, start),
    at_first_ends(level, end),
    part,
    whole,
    at_first_ends(level, point),
  )

  if level.last() is some(span) {
    first_ends_are_between(level[..level.size - 1], start, end, part, whole, point)
  }
}
