// What the scientist asks for, in the sample's own coordinates.
import ./grid { Count, Level }
import ./stage { Axis }
import ./units { Number, Position, Seconds, is_rounded, nearest }

// An axis, by its place in the stage file, and where its first and last points are.
pub data Span { axis: Int, first: Number, last: Number }

pub data Scan {
  name: Text,
  levels: List<Level>,
  spans: List<List<Span>>,  // the axes that each level moves together, if any
  flies: Bool,  // whether the innermost level is measured at constant speed, without stopping
  exposure: Seconds,
  settle: Seconds,  // how long to hold the measuring speed, or stand still, before measuring
}
  where spans.size == levels.size
    and exposure > 0
    and settle >= 0
    and (not flies or (levels.size > 0 and levels[levels.size - 1].count >= 2))
    and names_each_axis_once(spans)

fn names_each_axis_once(spans: [List<Span>]) -> Bool {
  every i, level in spans {
    every j, span in level {
      every k, other_level in spans {
        every l, other in other_level { span.axis != other.axis or (i == k and j == l) }
      }
    }
  }
}

// The points of a scan that one sweep measures: a whole row if it flies, and otherwise one point.
pub data Pass {
  number: Int,            // how many passes come before it
  index: List<Int>,       // of its first point
  start: List<Position>,  // its first point
  end: List<Position>,    // its last point
}

pub data Target { axis: Int, position: Number }

// If `within` is 0 the motors stop there. Otherwise they may pass by, that near to it.
pub data Move { targets: List<Target>, within: Number }
  where every i in 0..targets.size {
    every j in 0..i { targets[j].axis != targets[i].axis }
  }

pub type Action = scan(Scan) | move(Move)

pub data Statement { line: Int, action: Action }

// Whether the position is this many steps from the first of `count` evenly spaced points, to the
// nearest billionth.
pub spec fn Span.is_at(self, steps: Int, count: Int, position: Position) -> Bool {
  if count <= 1 { return position == @first }
  is_rounded(position.units - @first.units, (@last.units - @first.units) * steps, count - 1)
}

pub spec fn Scan.names(self, axis: Int) -> Bool {
  any level in @spans {
    any span in level { span.axis == axis }
  }
}

// Whether the place is as it is in `held`, on the axes that the scan doesn't name.
pub spec fn Scan.leaves(self, held: [Position], place: [Position]) -> Bool {
  place.size == held.size
    and every axis in 0..held.size { @names(axis) or place[axis] == held[axis] }
}

// Whether the axes that this level moves are this many steps along it.
pub spec fn Scan.is_along(self, level: Int, steps: Int, place: [Position]) -> Bool {
  0 <= level < @levels.size and every span in @spans[level] {
    0 <= span.axis < place.size and span.is_at(steps, @levels[level].count, place[span.axis])
  }
}

// Whether the place is the point that the scan asks for at this index.
pub spec fn Scan.asks_for(self, held: [Position], index: [Int], place: [Position]) -> Bool {
  @leaves(held, place)
    and index.size == @levels.size
    and every i in 0..@levels.size { @is_along(i, index[i], place) }
}

// Whether the pass has the points that the scan asks for, after this many whole passes.
pub spec fn Scan.has_pass(self, held: [Position], pass: Pass) -> Bool {
  count = @points_per_sweep()
  pass.number >= 0
    and pass.index == grid.index_of(@levels, pass.number * count)
    and @asks_for(held, pass.index, pass.start)
    and @asks_for(held, grid.index_of(@levels, pass.number * count + count - 1), pass.end)
    and (count > 1 or pass.start == pass.end)
}

pub spec fn Move.names(self, axis: Int) -> Bool {
  any target in @targets { target.axis == axis }
}

pub spec fn Move.asks_for(self, held: [Position], place: [Position]) -> Bool {
  place.size == held.size
    and every target in @targets {
      0 <= target.axis < place.size and place[target.axis] == target.position
    }
    and every axis in 0..held.size { @names(axis) or place[axis] == held[axis] }
}

pub spec fn Scan.last_index(self) -> [Int] { grid.index_of(@levels, grid.point_count(@levels) - 1) }

// Whether an axis is at the last point that these statements ask of it, or else at its start.
spec fn is_left_at(start: Position, done: [Statement], axis: Int, position: Position) -> Bool {
  statement = done.last() else return position == start
  is_as_before = is_left_at(start, done[..done.size - 1], axis, position)
  match statement.action {
    :scan(scan) => (scan.names(axis) or is_as_before) and every i, level in scan.levels {
      every span in scan.spans[i] {
        span.axis != axis or span.is_at(scan.last_index()[i], level.count, position)
      }
    }
    :move(move) => (move.names(axis) or is_as_before)
      and every target in move.targets { target.axis != axis or position == target.position }
  }
}

pub spec fn are_left_at(axes: [Axis], done: [Statement], place: [Position]) -> Bool {
  place.size == axes.size
    and every axis in 0..axes.size { is_left_at(axes[axis].start, done, axis, place[axis]) }
}

fn Span.at(self, steps: Int, count: Count) -> Position {
  claim @is_at(steps, count, result)

  if count == 1 { return @first }
  offset = nearest(i128((@last - @first).units) * steps, count - 1)
  @first + Position.units(Int(offset))
}

// Returns the point at this index. Axes that the scan doesn't name are as they are in `held`.
pub fn Scan.point(self, held: [Position], index: [Int]) -> List<Position> {
  require index.size == @levels.size
  claim @asks_for(held, index, result)

  var sample = copy held
  for i in 0..@levels.size {
    invariant every k in 0..i { @is_along(k, index[k], sample) }

    @set_level(edit sample, i, index[i])
  }

  sample
}

// Puts the axes that one level moves this many steps along it.
fn Scan.set_level(self, edit sample: List<Position>, level: Int, steps: Int) {
  require 0 <= level < @levels.size
  claim @is_along(level, steps, sample) and sample.size == old sample.size
  claim every axis in 0..sample.size {
    sample[axis] == (old sample)[axis] or any span in @spans[level] { span.axis == axis }
  }

  for span in @spans[level] { sample[span.axis] = span.at(steps, @levels[level].count) }
}

// How many points are measured in one go: a whole row if the scan flies, and otherwise one.
pub fn Scan.points_per_sweep(self) -> Count {
  if @flies and @levels.last() is some(row) { row.count } else { 1 }
}

pub fn Scan.pass(self, held: [Position], number: Int) -> Pass {
  require number >= 0
  claim result.number == number and @has_pass(held, result)

  count = @points_per_sweep()
  index = grid.index_at(@levels, number * count)
  start = @point(held, index)
  end = if count == 1 {
    copy start
  } else {
    @point(held, grid.index_at(@levels, number * count + count - 1))
  }

  Pass { number, index, start, end }
}

pub fn Move.point(self, held: [Position]) -> List<Position> {
  claim @asks_for(held, result)

  var sample = copy held
  for target in @targets { sample[target.axis] = target.position }
  sample
}
