// What the scientist asks for, in the sample's own coordinates.
import ./grid { Count, Level }
import ./units { Number, Position, Seconds, nearest }

// An axis, by its place in the stage file, and where its first and last points are.
pub data Span { axis: Int, first: Number, last: Number }

pub data Scan {
  name: Text,
  levels: List<Level>,
  spans: List<List<Span>>,  // the axes that each level moves together, if any
  flies: Bool,  // whether the innermost level is measured at constant speed, without stopping
  exposure: Seconds,
  settle: Seconds,  // how long to hold the measuring speed, or stand still, before measuring
}

pub data Target { axis: Int, position: Number }

// If `within` is 0 the motors stop there. Otherwise they may pass by, that near to it.
pub data Move { targets: List<Target>, within: Number }

pub type Action = scan(Scan) | move(Move)

pub data Statement { line: Int, action: Action }

// Positions are counted in half steps, since a flying exposure starts half a step from its point.
fn Span.at(self, half_steps: Int, count: Count) -> Position {
  if count == 1 { return @first }
  offset = nearest(i128((@last - @first).units) * half_steps, 2 * (count - 1))
  @first + Position.units(Int(offset))
}

// Returns the point at this index. Axes that the scan doesn't name are as they are in `held`.
pub fn Scan.point(self, held: [Position], index: [Int]) -> List<Position> {
  var sample = copy held
  for i, level in @levels {
    for span in @spans[i] { sample[span.axis] = span.at(2 * index[i], level.count) }
  }

  sample
}

// How many points are measured in one go: a whole row if the scan flies, and otherwise one.
pub fn Scan.points_per_sweep(self) -> Count {
  if @flies and @levels.last() is some(row) { row.count } else { 1 }
}

// Where the exposures begin and end, for the sweep whose first point has this index.
pub fn Scan.sweep_ends(self, held: [Position], index: [Int]) -> (List<Position>, List<Position>) {
  var start = @point(held, index)
  if not @flies { return (start, start) }

  var end = start
  inner = @levels.size - 1
  count = @levels[inner].count
  for span in @spans[inner] {
    start[span.axis] = span.at(-1, count)
    end[span.axis] = span.at(2 * count - 1, count)
  }

  if index[inner] == 0 { (start, end) } else { (end, start) }
}

pub fn Move.point(self, held: [Position]) -> List<Position> {
  var sample = copy held
  for target in @targets { sample[target.axis] = target.position }
  sample
}
