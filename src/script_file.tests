const xyz: List<Axis> = [
  Axis { name: "x", start: 0 },
  Axis { name: "y", start: 0 },
  Axis { name: "z", start: 0 },
]

fn scan_in(text: Str) -> Scan {
  [Statement { action: :scan(scan), .. }] = parse(text, xyz) else panic("that isn't one scan")
  scan
}

fn mistake_in(text: Str) -> Text {
  _ = parse(text, xyz) catch mistake { return "{mistake.line}: {mistake.message}" }
  "accepted"
}

test "reads nested levels, outermost first" {
  scan = scan_in("""
    scan map
      repeat 2
      step y from 1 to -1 points 3  # downward
      fly x from 0 to 1 points 4 snake
      exposure 0.1 settle 1e-2
    """)
  expect scan.levels == [Level { count: 2 }, Level { count: 3 }, Level { count: 4, snakes: true }]
  expect scan.flies and scan.exposure == 0.1 and scan.settle == 0.01
  expect scan.point([7, 8, 9], [0, 0, 0]) == [0, 1, 9]
  expect scan.point([7, 8, 9], [1, 1, 2]) == [0.666666667, 0, 9]
  expect scan.point([7, 8, 9], [1, 2, 3]) == [1, -1, 9]
}

test "a line can move several axes together" {
  scan = scan_in("scan a step x from 0 to 2, z from 4 to 0 points 5 exposure 1")
  expect scan.point([7, 8, 9], [1]) == [0.5, 8, 3]
}

test "a move leaves the other axes where they were" {
  [Statement { line, action: :move(move) }] =
    parse("\nmove z to 1, x to -2", xyz) else panic("that isn't one move")
  expect line == 2 and move.point([7, 8, 9]) == [-2, 8, 1]
}

test "says what's wrong, and on which line" {
  x = "x from 0 to 1 points"
  expect mistake_in("grid") == "1: expected 'scan' or 'move', but found 'grid'"
  expect mistake_in("scan a\nstep {x} 2\n")
    == "2: expected 'repeat', 'step', 'fly' or 'exposure', but the file ends"
  expect mistake_in("scan a fly {x} 2\nrepeat 2")
    == "2: expected 'exposure', since 'fly' is the innermost level, but found 'repeat'"
  expect mistake_in("scan a step {x} 2\nfly {x} 2") == "2: axis x is named twice"
  expect mistake_in("scan a step {x} 2 repeat 2\nstep {x} 2") == "2: axis x is named twice"
  expect mistake_in("scan a step x from 0 to 1, {x} 2") == "1: axis x is named twice"
  expect mistake_in("move x to 1, x to 2") == "1: axis x is named twice"
  expect mistake_in("move x to 1 within -1") == "1: within can't be negative"
  expect mistake_in("move w to 1") == "1: the stage has no axis named w"
  expect mistake_in("scan a step {x} 0") == "1: '0' isn't a count of 1 or more"
  expect mistake_in("scan a step {x} 2.5") == "1: '2.5' isn't a count of 1 or more"
  expect mistake_in("scan a step {x} 1") == "1: 1 point can't be at both ends of a line"
  expect mistake_in("scan a step y from 1 to 1, {x} 1")
    == "1: 1 point can't be at both ends of a line"
  expect mistake_in("scan a fly {x} 1") == "1: 'fly' needs at least 2 points, to set its speed"
  expect mistake_in("scan a exposure 0") == "1: exposure must be above 0"
  expect mistake_in("scan a exposure 1 settle -1") == "1: settle can't be negative"
  expect mistake_in("scan a exposure 1\nscan a") == "2: there's already a scan named a"
}

test "a scan that would never end is refused at once" {
  repeats = each("repeat 1000000001", "repeat 9999999999 repeat 9999999999")
  expect mistake_in("scan a {repeats} exposure 1")
    == "1: the exposures alone would take over 31 years"
}

test "the exposures may take exactly as long as the longest run" {
  expect mistake_in("scan a repeat 1000000000 exposure 1") == "accepted"
}
