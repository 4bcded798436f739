// What a scan asks of each motor.
//
// A level *moves* a motor if the motor's formula has different values at the level's two ends,
// before any rounding. A level that doesn't move it is *pinned* at its first end for that motor,
// since the level's other points are rounded, and would make it wobble. A motor's *aim* is its
// formula's value at the pinned point.
//
// Each function `f` here comes after `f_spec`, which says what it has to return.
part aim_proofs

import ./between { is_between }
import ./grid
import ./script { Pass, Scan, Span }
import ./stage { Motor, weighted_sum }
import ./units { Number, Position }

// How much a formula changes from a level's first end to its last, in units of 1e-18.
spec fn change_along(level: [Span], gains: [Number]) -> Int {
  span = level.last() else return 0
  change_along(level[..level.size - 1], gains)
    + (gains.get(span.axis) else 0).units * (span.last.units - span.first.units)
}

spec fn is_moved_by_spec(motor: Motor, level: [Span]) -> Bool {
  change_along(level, motor.gains) != 0
}

fn is_moved_by(motor: Motor, level: [Span]) -> Bool {
  claim result == is_moved_by_spec(motor, level)

  var change: i128 = 0
  for i, span in level {
    invariant change == change_along(level[..i], motor.gains)

    change += i128(motor.gains[span.axis].units) * (span.last - span.first).units
  }

  change != 0
}

// Whether the scan has a flying level, and that moves the motor.
pub spec fn is_flown_spec(scan: Scan, motor: Motor) -> Bool {
  scan.flies and scan.spans.last() is some(row) and is_moved_by_spec(motor, row)
}

pub fn is_flown(scan: Scan, motor: Motor) -> Bool {
  claim result == is_flown_spec(scan, motor)

  scan.flies and scan.spans.last() is some(row) and is_moved_by(motor, row)
}

// Whether the level's ends differ, but it moves no motor.
spec fn is_idle_spec(level: [Span], motors: [Motor]) -> Bool {
  (any span in level { span.first != span.last })
    and every motor in motors { not is_moved_by_spec(motor, level) }
}

pub fn is_idle(level: [Span], motors: [Motor]) -> Bool {
  claim result == is_idle_spec(level, motors)

  level.any(span => span.first != span.last) and not motors.any(motor => is_moved_by(motor, level))
}

pub spec fn has_no_idle_level(scan: Scan, motors: [Motor]) -> Bool {
  every level in scan.spans { not is_idle_spec(level, motors) }
}

// The point, with this level's axes at their first ends.
spec fn at_first_ends(level: [Span], point: [Position]) -> [Position] {
  claim result.size == point.size

  span = level.last() else return point
  place = at_first_ends(level[..level.size - 1], point)
  if not (0 <= span.axis < place.size) { return place }
  place[..span.axis] + [span.first] + place[span.axis + 1..]
}

// The point, with each level that doesn't move the motor put back at its first end.
pub spec fn pinned_spec(levels: [List<Span>], motor: Motor, point: [Position]) -> [Position] {
  claim result.size == point.size

  level = levels.last() else return point
  place = pinned_spec(levels[..levels.size - 1], motor, point)
  if is_moved_by_spec(motor, level) { place } else { at_first_ends(level, place) }
}

fn pinned(levels: [List<Span>], motor: Motor, point: [Position]) -> List<Position> {
  claim result == pinned_spec(levels, motor, point)

  var place = copy point
  for done, level in levels {
    // The levels outside this one are done.
    invariant place == pinned_spec(levels[..done], motor, point)

    if is_moved_by(motor, level) { continue }
    for i, span in level {
      invariant place == at_first_ends(level[..i], pinned_spec(levels[..done], motor, point))

      place[span.axis] = span.first
    }
  }

  place
}

// The value of the motor's formula that a point of the scan asks for, in units of 1e-18.
spec fn aim(scan: Scan, motor: Motor, point: [Position]) -> Int {
  motor.formula(pinned_spec(scan.spans, motor, point))
}

pub spec fn aims_spec(scan: Scan, motors: [Motor], point: [Position]) -> [Int] {
  motors.map(motor => aim(scan, motor, point))
}

pub fn aims(scan: Scan, motors: [Motor], point: [Position]) -> List<i128> {
  claim result == aims_spec(scan, motors, point)

  motors.map(motor => motor.exact_position(pinned(scan.spans, motor, point)))
}

// Whether each motor's position is its aim for the point, to the nearest billionth.
pub spec fn are_on_aims(
  scan: Scan,
  motors: [Motor],
  point: [Position],
  positions: [Position],
) -> Bool {
  positions.size == motors.size
    and every m, motor in motors { motor.is_at(aim(scan, motor, point), positions[m]) }
}
