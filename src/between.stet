// What it means to be part of the way from one place to another. None of this is built.
import ./units { Position, is_nearest }

// The position that's part / whole of the way between two others, times `whole`.
pub spec fn mix(from: Position, to: Position, part: Int, whole: Int) -> Int {
  from.units * (whole - part) + to.units * part
}

// Whether the point is part / whole of the way between two places, to the nearest billionth.
pub spec fn is_between(
  start: [Position],
  end: [Position],
  part: Int,
  whole: Int,
  point: [Position],
) -> Bool {
  start.size == point.size and end.size == point.size and every axis in 0..point.size {
    is_near_mix(start[axis], end[axis], part, whole, point[axis])
  }
}

pub spec fn is_near_mix(
  from: Position,
  to: Position,
  part: Int,
  whole: Int,
  point: Position,
) -> Bool {
  opaque
  is_nearest(point.units, mix(from, to, part, whole), whole)
}
