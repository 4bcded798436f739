// The order in which a nested scan visits its points.
//
// A grid is a list of levels, outermost first. A point's *index* has one number for each level, and
// always counts from that level's `from` end. A *visit* counts points in the order they're
// measured.

pub type Count = Int where it >= 1

// A level that snakes runs backward on every second pass.
pub data Level { count: Count, snakes: Bool = false }

pub spec fn point_count(levels: [Level]) -> Int {
  claim result >= 1

  inner = levels.last() else return 1
  point_count(levels[..levels.size - 1]) * inner.count
}

// Whether this is the index of one of the requested points.
pub spec fn is_point(levels: [Level], index: [Int]) -> Bool {
  index.size == levels.size and every i in 0..levels.size { 0 <= index[i] < levels[i].count }
}

spec fn mirrored(level: Level, pass: Int, step: Int) -> Int {
  if level.snakes and pass % 2 == 1 { level.count - 1 - step } else { step }
}

pub spec fn index_of(levels: [Level], visit: Int) -> [Int] {
  claim result.size == levels.size

  inner = levels.last() else return []
  pass = visit / inner.count
  index_of(levels[..levels.size - 1], pass) + [mirrored(inner, pass, visit % inner.count)]
}

pub spec fn visit_of(levels: [Level], index: [Int]) -> Int {
  inner = levels.last() else return 0
  place = index.last() else return 0
  pass = visit_of(levels[..levels.size - 1], index[..index.size - 1])
  pass * inner.count + mirrored(inner, pass, place)
}

// No point is visited twice, and nothing else is visited.
pub proof fn visits_are_different_points(levels: [Level], visit: Int) {
  require 0 <= visit < point_count(levels)
  claim is_point(levels, index_of(levels, visit))
  claim visit_of(levels, index_of(levels, visit)) == visit

  if levels.last() is some(inner) {
    visits_are_different_points(levels[..levels.size - 1], visit / inner.count)
  }
}

// No point is missed.
pub proof fn every_point_is_visited(levels: [Level], index: [Int]) {
  require is_point(levels, index)
  claim 0 <= visit_of(levels, index) < point_count(levels)
  claim index_of(levels, visit_of(levels, index)) == index

  if levels.size > 0 {
    every_point_is_visited(levels[..levels.size - 1], index[..index.size - 1])
  }
}

// A pass of the innermost level goes from one end to the other, while the outer levels stand still.
pub proof fn pass_is_a_row(levels: [Level], count: Int, pass: Int, step: Int) {
  require levels.size > 0, count == levels[levels.size - 1].count, pass >= 0, 0 <= step < count

  spec inner = levels.size - 1
  spec first = index_of(levels, pass * count)
  spec index = index_of(levels, pass * count + step)
  claim every i in 0..inner { index[i] == first[i] }
  claim index[inner] == if first[inner] == 0 { step } else { count - 1 - step }
}

// Returns none if there are more points than an Int can count.
pub fn size(levels: [Level]) -> Count? {
  claim if result is some(count) { count == point_count(levels) }

  var count: Count = 1
  for level in levels { count = try count.checked_mul(level.count) }

  count
}

pub fn Level.is_reversed(self, pass: Int) -> Bool { @snakes and pass % 2 == 1 }

pub fn index_at(levels: [Level], visit: Int) -> List<Int> {
  require visit >= 0
  claim result == index_of(levels, visit)

  var index = List.filled(levels.size, 0), rest = visit
  for i, level in reverse levels {
    invariant index_of(levels, visit) == index_of(levels[..i], rest) + index[i..]

    step = rest % level.count
    rest /= level.count
    index[i] = if level.is_reversed(rest) { level.count - 1 - step } else { step }
  }

  index
}
