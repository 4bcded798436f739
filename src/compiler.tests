import random
import ./leg { Phase }
import ./samples { outline, xy, xy_text }
import ./script_file
import ./stage { Axis, Motor }
import ./stage_file
import ./timing { Timing }
import ./units { Number, billion, plain }

fn events(text: Str, stage: Stage = xy()) -> List<Event> {
  var all = List<Event>()
  compile(stage, script_file.parse(text, stage.axes), event => all.push(event))
  all
}

fn segments(text: Str, stage: Stage = xy()) -> List<Text> {
  outline(events(text, stage).filter_map(event => {
    :segment(segment) = event else return none
    Phase { kind: segment.kind, duration: segment.duration, end: segment.after }
  }))
}

// Each trigger's time, scan, index and point, and then where the motors are.
fn triggers(text: Str, stage: Stage = xy()) -> List<Text> {
  events(text, stage).filter_map(event => {
    :trigger(trigger) = event else return none
    point = trigger.point.map(position => plain(position)).join(" ")
    positions = trigger.positions.map(position => plain(position)).join(" ")
    "{plain(trigger.time)} {trigger.scan}{trigger.index} ({point}) at {positions}"
  })
}

fn rejection(text: Str) -> Text {
  _ = events(text) catch Rejection(rejected) { return "{rejected.line}: {rejected.message}" }
  "accepted"
}

test "a step scan stops, settles and measures at each point" {
  expect segments("scan a step x from 0 to 0.5 points 2 exposure 1 settle 0.1") == [
    "settle 0.1: 0@0 0@0",
    "measure 1: 0@0 0@0",
    "move 0.25: 0.25@2 0@0",
    "move 0.25: 0.5@0 0@0",
    "settle 0.1: 0.5@0 0@0",
    "measure 1: 0.5@0 0@0",
  ]
}

test "a stepped snake keeps each point's index" {
  text = "scan a step y from 0 to 0.5 points 2 step x from 0 to 0.5 points 2 snake exposure 1"
  expect triggers(text) == [
    "0 a[0, 0] (0 0) at 0 0",
    "1.5 a[0, 1] (0.5 0) at 0.5 0",
    "3.5 a[1, 1] (0.5 0.5) at 0.5 0.5",
    "5 a[1, 0] (0 0.5) at 0 0.5",
  ]
}

test "an axis stays where the last statement left it" {
  expect triggers("move y to 0.5 scan a step x from 0 to 0.5 points 2 exposure 1 scan b exposure 1")
    == ["1 a[0] (0 0.5) at 0 0.5", "2.5 a[1] (0.5 0.5) at 0.5 0.5", "3.5 b[] (0.5 0.5) at 0.5 0.5"]
}

test "an axis that's never named stays where the stage file put it" {
  stage = stage_file.parse(xy_text.replace("x at 0", "x at 1").replace("y at 0", "y at -2"))
  expect triggers("scan a exposure 1", stage) == ["0 a[] (1 -2) at 1 -2"]
  expect triggers("move x to 0.5 scan a exposure 1", stage) == ["0.5 a[] (0.5 -2) at 0.5 -2"]
}

test "a last move is carried out" {
  expect segments("move x to 0.5") == ["move 0.25: 0.25@2 0@0", "move 0.25: 0.5@0 0@0"]
}

// Each place where the motors come to rest.
fn stops(text: Str) -> List<Text> {
  events(text).filter_map(event => {
    :segment(segment) = event else return none
    if segment.after.any(state => state.velocity != 0) { return none }
    segment.after.map(state => plain(state.position)).join(" ")
  })
}

test "moves are carried out in order" {
  expect stops("move x to 1 move y to 2 move x to 3 move y to 4") == ["1 0", "1 2", "3 2", "3 4"]
}

test "of several moves to one place, the one with the least leeway counts" {
  expect stops("move x to 1 within 0.5 move y to 1") == ["1 1"]
  expect stops("move x to 1 move x to 1 within 0.5 move y to 1") == ["1 0", "1 1"]
  expect stops("move x to 1 within 0.5 move x to 1 move y to 1") == ["1 0", "1 1"]
  expect segments("move x to 1 within 0.01 move x to 1 within 0.5 move y to 1")
    == segments("move x to 1 within 0.01 move y to 1")
}

test "a move's leeway is only for its own corner" {
  expect stops("move x to 1 move y to 1 within 0.5 move x to 2") == ["1 0", "2 1"]
}

test "the least leeway is still enough to pass by" {
  expect stops("move x to 1 within 0.000000001 move x to 2") == ["2 0"]
}

test "a last move stops at its place, whatever its leeway" {
  expect stops("move x to 1 within 5 move y to 1 within 5") == ["1 1"]
}

test "an empty script does nothing" { expect events("# nothing").is_empty() }

test "points may be at the travel limits, but not beyond" {
  expect rejection("scan a step x from -10 to 10 points 3 exposure 1") == "accepted"
  expect rejection("\nscan a step x from -10 to 10.5 points 3 exposure 1")
    == "2: scan a: point [2] needs motor sx at 10.5, past its travel limit of 10"
  expect rejection("move y to -11")
    == "1: the move needs motor sy at -11, past its travel limit of -10"
}

test "a run that's too long is rejected" {
  expect rejection("scan a repeat 1001 exposure 1 settle 1000000")
    == "1: the run would take over 31 years"
}

test "a flying row runs up, settles, measures at constant speed and runs out" {
  expect segments("scan a fly x from 1.75 to 2.75 points 3 exposure 0.25 settle 0.375") == [
    "move 0.306186218: 0.375@2.449489742783 0@0",
    "move 0.056186218: 0.5@2 0@0",
    "run_up 0.125: 0.75@2 0@0",
    "settle 0.375: 1.5@2 0@0",
    "measure 0.75: 3@2 0@0",
    "run_out 0.25: 3.25@0 0@0",
  ]
}

test "a trigger fires half a step before its point, whichever way the row runs" {
  expect triggers("scan a repeat 2 fly x from 0.5 to 1.5 points 3 snake exposure 0.25") == [
    "0.25 a[0, 0] (0.5 0) at 0.25 0",
    "0.5 a[0, 1] (1 0) at 0.75 0",
    "0.75 a[0, 2] (1.5 0) at 1.25 0",
    "1.5 a[1, 2] (1.5 0) at 1.75 0",
    "1.75 a[1, 1] (1 0) at 1.25 0",
    "2 a[1, 0] (0.5 0) at 0.75 0",
  ]
}

test "a row is rejected if its points fit but its run-up or run-out doesn't" {
  row = "1: scan a: the row that starts at point [0] needs"
  expect rejection("scan a fly x from -9.5 to 9.5 points 39 exposure 0.25") == "accepted"
  expect rejection("scan a fly x from -9.6 to -8.6 points 3 exposure 0.25")
    == "{row} a run-up from motor sx at -10.1, past its travel limit of -10"
  expect rejection("scan a fly x from 8.6 to 9.6 points 3 exposure 0.25")
    == "{row} a run-out to motor sx at 10.1, past its travel limit of 10"
  expect rejection("scan a fly x from 9 to 10 points 3 exposure 0.25")
    == "{row} motor sx at 10.25, past its travel limit of 10"
}

test "a reversed row needs its own run-up" {
  row = "fly x from 8.5 to 9.5 points 3"
  expect rejection("scan a repeat 2 {row} exposure 0.25 settle 0.1") == "accepted"
  expect rejection("scan a repeat 2 {row} snake exposure 0.25 settle 0.1")
    == "1: scan a: the row that starts at point [1, 2] needs a run-up from motor sx at 10.2, past its travel limit of 10"
}

test "a row may fly at the speed limit, but no faster" {
  expect rejection("scan a fly y from 1 to 0 points 11 exposure 0.1") == "accepted"
  expect rejection("scan a fly y from 1 to 0 points 11 exposure 0.08")
    == "1: scan a: the row that starts at point [0] needs motor sy at speed 1.25, over its limit of 1"
}

test "a snake steps to the next row while it turns round" {
  text = "scan a step y from 0 to 0.125 points 2 fly x from 0.5 to 1.5 points 3 snake exposure 0.25"
  expect segments(text) == [
    "run_up 0.25: 0.25@2 0@0",
    "measure 0.75: 1.75@2 0@0",
    "blend 0.25: 2@0 0.0625@0.5",
    "blend 0.25: 1.75@-2 0.125@0",
    "measure 0.75: 0.25@-2 0.125@0",
    "run_out 0.25: 0@0 0.125@0",
  ]
}

test "rows in line with each other are joined without stopping" {
  text = """
    scan slow fly x from 0.5 to 1 points 2 exposure 0.25
    scan fast fly x from 4 to 5 points 2 exposure 0.25
    """
  expect segments(text)[1..7] == [
    "measure 0.5: 1.25@2 0@0",
    "run_out 0.125: 1.5@2 0@0",
    "move 0.25: 2.25@4 0@0",
    "move 0.0625: 2.5@4 0@0",
    "run_up 0.25: 3.5@4 0@0",
    "measure 0.5: 5.5@4 0@0",
  ]
}

test "a move that leaves every motor where it is has no segments" {
  stage = stage_file.parse(
    "axis x at 0 axis y at 0 motor m = x + y travel -1 to 1 speed 1 acceleration 1"
  )
  var count = 0
  compile(stage, script_file.parse("move x to 5, y to -5", stage.axes), _ => count += 1)
  expect count == 0
}

// Fills in each # with a size, each ! with a size that an acceleration can have, and each ~ with a
// place.
fn with_extremes(template: Str, edit rng: random.Rng) -> Text {
  sizes = ["0.000000001", "0.000000007", "0.001", "0.003", "1", "777.7", "333333.333333333", "1e6"]
  var text = ""
  for byte in template.bytes {
    match byte {
      '#' => text.add(sizes[rng.below(sizes.size)])
      '!' => text.add(sizes[rng.between(2, sizes.size - 1)])
      '~' => text.add("{if rng.chance(0.5) { "-" } else { "" }}{sizes[rng.below(sizes.size)]}")
      else => text.push_char(Char(byte))
    }
  }

  text
}

fn compile_extremes(seed: Int, clock: Str = "", backlash: Str = "") -> Bool {
  var rng = random.new(seed)
  limits = "travel -1e6 to 1e6 speed # acceleration ! {backlash}"
  stage_text = "axis x at 0 axis y at 0 motor a = x - #*y {limits} motor b = y {limits} {clock}"
  stage = stage_file.parse(with_extremes(stage_text, edit rng))
  statements = [
    "move x to ~, y to ~ within #",
    "move x to ~ within #",
    "step x from ~ to ~ points 2 exposure #",
    "fly x from ~ to ~, y from ~ to ~ points 3 exposure # settle #",
    "step y from ~ to ~ points 2 fly x from ~ to ~ points 3 snake exposure #",
  ]

  var text = ""
  for i in 0..rng.between(1, 4) {
    statement = statements[rng.below(statements.size)]
    text += if statement.starts_with("move") { "{statement}\n" } else { "scan s{i} {statement}\n" }
  }

  script = script_file.parse(with_extremes(text, edit rng), stage.axes)
  var all = List<Event>()
  compile(stage, script, event => all.push(event)) catch _ { return false }
  for m, motor in stage.motors {
    if motor.backlash > 0 { expect_reached_from_below(script, all, m, motor) }
  }

  true
}

fn flies_motor(scan: Scan, motor: Motor) -> Bool {
  if not scan.flies { return false }
  spans = scan.spans[scan.spans.size - 1]
  spans.sum(span => i128(motor.gains[span.axis].units) * span.first.units)
    != spans.sum(span => i128(motor.gains[span.axis].units) * span.last.units)
}

fn expect_reached_from_below(script: [Statement], all: [Event], m: Int, motor: Motor) {
  var last_rose = false
  for event in all {
    match event {
      :segment(segment) => {
        (before, after) = (segment.before[m], segment.after[m])
        if after.position != before.position { last_rose = after.position > before.position }
        if min(before.velocity, after.velocity) < 0 { last_rose = false }
      }
      :trigger(trigger) => {
        expect last_rose or any statement in script {
          statement.action is :scan(scan) and scan.name == trigger.scan and flies_motor(scan, motor)
        }
      }
    }
  }
}

// The timeline panics at a segment that jumps or leaves the travel.
test "the largest and smallest numbers are compiled or rejected, and never panic" {
  var compiled = 0
  for seed in 0..10_000 {
    if compile_extremes(seed) { compiled += 1 }
  }

  expect compiled > 2_000
}

test "extreme numbers never panic with the coarsest and finest clocks" {
  var compiled = 0
  for seed in 0..20_000 {
    if compile_extremes(seed, "clock #") { compiled += 1 }
  }

  expect compiled > 4_000
}

test "extreme numbers never panic with backlash, and a motor that isn't flown comes from below" {
  clock = each("", "clock #")
  var compiled = 0
  for seed in 0..10_000 {
    if compile_extremes(seed, clock, "backlash #") { compiled += 1 }
  }

  expect compiled > 2_000
}

test "moves that together take 31 years many times over are rejected" {
  stage = stage_file.parse("""
    axis x at 0 axis y at 0
    motor a = x travel -9 to 9 speed 1 acceleration 1
    motor b = y travel -9 to 9 speed 0.000000001 acceleration 1
    """)
  moves = "move y to 0.9 move y to 0 ".repeat(6)
  script = script_file.parse("{moves} scan a fly x from -1 to 1 points 3 exposure 1", stage.axes)
  expect compile(stage, script, _ => {}) fails Rejection {
    message: "the run would take over 31 years",
    ..,
  }
}

test "a very slow row can come before or after a fast one" {
  stage = stage_file.parse("""
    axis x at 0 axis y at 0
    motor sx = x travel -100 to 100 speed 4 acceleration 1
    motor sy = y travel -100 to 100 speed 4 acceleration 1
    """)
  fast = "scan fast fly x from 0 to 4, y from 0 to 4 points 2 exposure 1"
  slow = "scan slow fly x from 50 to 50.001, y from -30 to -30 points 2 exposure 1000000"
  expect triggers(each("{fast} {slow}", "{slow} {fast}"), stage).size == 4
}

test "a row may use all of a geared motor's speed and travel" {
  limits = each("travel -1 to 4 speed 11", "travel -9 to 9 speed 10")
  stage = stage_file.parse("axis x at 0 motor m = 3*x {limits} acceleration 100")
  expect triggers("scan a fly x from 0 to 1 points 4 exposure 0.1", stage).size == 4
}

test "a trigger is half a step early, even if that's finer than the sample's last digit" {
  stage = stage_file.parse("axis x at 0 motor m = 1e6*x travel -1 to 1 speed 1 acceleration 1")
  fired = triggers("scan a fly x from 0 to 1e-8 points 11 exposure 1", stage)
  expect fired[0].ends_with("a[0] (0) at -0.0005")
  expect fired[10].ends_with("a[10] (0.00000001) at 0.0095")
}

test "a row crosses one step for each exposure, and needs no more of the motor than that takes" {
  gain: Number = each(1, -1, 0.6, 3, -7, 1000, 1_000_000)
  first: Number = each(0, -0.3, 0.000000005)
  length: Number = each(0.1, 0.000021, 0.000001, 0.00000001)
  steps = each(1..=10)

  // These are in the motor's billionths. Other rows have no exact limits that a file could give.
  from = Int(i128(gain.units) * first.units / billion)
  distance = Int(i128(gain.units) * length.units / billion)
  pitch = distance.abs() / steps
  if distance % steps != 0 or pitch > billion { return }

  // It reaches its speed in the time of one exposure, so each runway is another half step.
  room = pitch.round_up(2)
  motor = Motor {
    name: "m",
    gains: [gain],
    offset: 0,
    low: Position.units(min(from, from + distance) - room),
    high: Position.units(max(from, from + distance) + room),
    speed: Position.units(pitch * 1000),
    acceleration: Position.units(pitch * 1_000_000),
  }

  axes: List<Axis> = [Axis { name: "x", start: first }]
  row = "fly x from {first} to {first + length} points {steps + 1} snake"
  text = "scan a repeat 2 {row} exposure 0.001"
  for event in events(text, Stage { axes, motors: [motor], timing: :unclocked }) {
    if event is :segment(segment) and segment.kind == :measure {
      expect segment.after[0].velocity.units.abs() == pitch * 1_000_000
    }
  }

  last_digit: Number = 0.000000001
  for lesser in [
    Motor { ..motor, low: motor.low + last_digit * (1 + room - pitch) },
    Motor { ..motor, high: motor.high - last_digit * (1 + room - pitch) },
    Motor { ..motor, speed: motor.speed - last_digit },
  ] {
    expect events(text, Stage { axes, motors: [lesser], timing: :unclocked }) fails Rejection { .. }
  }
}

test "a snake's turn that already fits the clock is kept as it is" {
  text = "scan a step y from 0 to 0.125 points 2 fly x from 0.5 to 1.5 points 3 snake exposure 0.25"
  expect segments(text, Stage { ..xy(), timing: :clocked(each(0.25, 0.05, 0.001)) })
    == segments(text)
}

test "with a clock, rows in line with each other are still joined without stopping" {
  text = """
    scan slow fly x from 0.5 to 1 points 2 exposure 0.25
    scan fast fly x from 4 to 5 points 2 exposure 0.25
    """
  parts = segments(text, Stage { ..xy(), timing: :clocked(each(0.000000001, 0.0007, 0.03)) })
  between = parts.split_where(part => part.starts_with("measure"))[1]
  expect between.size > 0 and not between.any(part => part.ends_with("@0 0@0"))
}

// Only the x motor has backlash.
fn xy_with_backlash() -> Stage {
  var stage = xy()
  stage.motors[0].backlash = 0.25
  stage
}

test "to take up backlash, the motors go below a point just as for a move, whatever came before" {
  timing = each(Timing.unclocked, :clocked(0.000000001), :clocked(0.03))
  earlier = each(
    "",
    "move x to 1, y to 2",
    "move x to -3 within 0.5",
    "move x to 0.75, y to 2 within 0.5",
    "scan row fly x from -3 to -2 points 3 exposure 0.25",
    "scan row fly x from 2 to 3 points 3 exposure 0.25 move y to 1 within 0.1",
  )
  scan = "scan a step x from 1 to 2, y from 2 to 1 points 2 exposure 1 settle 0.1"
  expect segments("{earlier} {scan}", Stage { ..xy_with_backlash(), timing })
    == segments("{earlier} move x to 0.75, y to 2 {scan}", Stage { ..xy(), timing })
}

test "to take up backlash, the motors go below a row's run-up just as for a move" {
  timing = each(Timing.unclocked, :clocked(0.000000001), :clocked(0.0625))
  earlier = each(
    "",
    "move x to 1, y to 2",
    "move x to -3 within 0.5",
    "move x to 0.75, y to -0.625 within 0.5",
    "scan row fly x from -3 to -2 points 3 exposure 0.25",
    "scan row fly x from 2 to 3 points 3 exposure 0.25 move y to 1 within 0.1",
  )
  row = "fly y from 0 to 1 points 3 exposure 0.5 settle 0.125"
  rows = [1, 2, 2, 1].map(x => "step x from {x} to {x} points 1 {row}")
  below = "move x to 0.75, y to -0.625"
  by_hand = "{below} scan a {rows[0]} scan b {rows[1]} scan c {rows[2]} {below} scan d {rows[3]}"
  scan = "scan a repeat 2 step x from 1 to 2 points 2 snake {row}"
  expect segments("{earlier} {scan}", Stage { ..xy_with_backlash(), timing })
    == segments("{earlier} {by_hand}", Stage { ..xy(), timing })
}

test "the least step down takes up backlash, but not one that's rounded away" {
  parts = segments("scan a step x from 1e-9 to 0 points 5 exposure 1", xy_with_backlash())
  expect parts.split_where(part => part.starts_with("measure")).map(trip => trip.size)
    == [4, 0, 0, 4, 0, 0]
}

test "a flying level moves a motor even if its speed rounds to 0, but not if its ends are equal" {
  stage = stage_file.parse(
    "axis x at 0 motor m = 0.001*x travel -1 to 1 speed 1 acceleration 1 backlash 0.25"
  )
  expect segments("scan a fly x from 0 to 1e-9 points 2 exposure 1", stage) == ["measure 2: 0@0"]
  expect segments("scan a fly x from 0 to 0 points 2 exposure 1", stage)[1] == "move 0.5: -0.25@0"
}

test "only each motor's own travel is checked, so a slit's blades can cross, as README.md warns" {
  limits = "travel -5 to 5 speed 5 acceleration 4 backlash 0.25"
  stage = stage_file.parse(
    "axis c at 0 axis gap at 1 motor left = c - 0.5*gap {limits} motor right = c + 0.5*gap {limits}"
  )
  (text, overlap) = each(
    ("scan s step gap from 1 to 0.1 points 2 exposure 1", "0.15"),
    ("scan s fly gap from 1 to 0.1 points 10 exposure 0.05", "0.2"),
  )
  overlaps = events(text, stage).filter_map(event => {
    :segment(segment) = event else return none
    segment.after[0].position - segment.after[1].position
  })

  expect overlaps.max() is some(most) and plain(most) == overlap
}
