fn order(levels: [Level]) -> Text {
  count = size(levels) else panic("these grids are small")
  List.filled_by(count, visit => index_at(levels, visit).map(i => "{i}").join("")).join(" ")
}

test "a raster starts each row from the same side" {
  expect order([Level { count: 2 }, Level { count: 3 }]) == "00 01 02 10 11 12"
}

test "a snake keeps the original indexes on a reversed row" {
  expect order([Level { count: 3 }, Level { count: 2, snakes: true }]) == "00 01 11 10 20 21"
}

test "a snake carries on from one plane to the next" {
  levels = [Level { count: 2 }, Level { count: 3, snakes: true }, Level { count: 2, snakes: true }]
  expect order(levels) == "000 001 011 010 020 021 121 120 110 111 101 100"
}

test "a grid with no levels is one point" { expect size([]) == 1 }

test "a grid that can't be counted has no size" {
  expect size([Level { count: 1 << 32 }, Level { count: 1 << 32 }]) is none
}

test "when every level snakes, each point is next to the one before" {
  levels = [each(1..5), each(1..5), each(1..5)].map(count => Level { count, snakes: true })
  for visit in 1..(try size(levels)) {
    here = index_at(levels, visit)
    before = index_at(levels, visit - 1)
    expect [0, 1, 2].sum(i => (here[i] - before[i]).abs()) == 1
  }
}
