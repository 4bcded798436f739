import ./leg { Phase }
import ./samples { outline, xy }
import ./script_file
import ./units { plain }

fn events(text: Str) -> List<Event> {
  var all = List<Event>()
  compile(xy(), script_file.parse(text, xy().axes), event => all.push(event))
  all
}

fn segments(text: Str) -> List<Text> {
  outline(events(text).filter_map(event => {
    :segment(segment) = event else return none
    Phase { kind: segment.kind, duration: segment.duration, end: segment.after }
  }))
}

// Each trigger's time, scan, index and point, and then where the motors are.
fn triggers(text: Str) -> List<Text> {
  events(text).filter_map(event => {
    :trigger(trigger) = event else return none
    point = trigger.point.map(position => plain(position)).join(" ")
    positions = trigger.positions.map(position => plain(position)).join(" ")
    "{plain(trigger.time)} {trigger.scan}{trigger.index} ({point}) at {positions}"
  })
}

fn rejection(text: Str) -> Text {
  _ = events(text) catch Rejection(rejected) { return "{rejected.line}: {rejected.message}" }
  "accepted"
}

test "a step scan stops, settles and measures at each point" {
  expect segments("scan a step x from 0 to 0.5 points 2 exposure 1 settle 0.1") == [
    "settle 0.1: 0@0 0@0",
    "measure 1: 0@0 0@0",
    "move 0.25: 0.25@2 0@0",
    "move 0.25: 0.5@0 0@0",
    "settle 0.1: 0.5@0 0@0",
    "measure 1: 0.5@0 0@0",
  ]
}

test "a stepped snake keeps each point's index" {
  text = "scan a step y from 0 to 0.5 points 2 step x from 0 to 0.5 points 2 snake exposure 1"
  expect triggers(text) == [
    "0 a[0, 0] (0 0) at 0 0",
    "1.5 a[0, 1] (0.5 0) at 0.5 0",
    "3.5 a[1, 1] (0.5 0.5) at 0.5 0.5",
    "5 a[1, 0] (0 0.5) at 0 0.5",
  ]
}

test "an axis stays where the last statement left it" {
  expect triggers("move y to 0.5 scan a step x from 0 to 0.5 points 2 exposure 1 scan b exposure 1")
    == ["1 a[0] (0 0.5) at 0 0.5", "2.5 a[1] (0.5 0.5) at 0.5 0.5", "3.5 b[] (0.5 0.5) at 0.5 0.5"]
}

test "a last move is carried out" {
  expect segments("move x to 0.5") == ["move 0.25: 0.25@2 0@0", "move 0.25: 0.5@0 0@0"]
}

test "an empty script does nothing" { expect events("# nothing").is_empty() }

test "points may be at the travel limits, but not beyond" {
  expect rejection("scan a step x from -10 to 10 points 3 exposure 1") == "accepted"
  expect rejection("\nscan a step x from -10 to 10.5 points 3 exposure 1")
    == "2: scan a: point [2] needs motor sx at 10.5, past its travel limit of 10"
  expect rejection("move y to -11")
    == "1: the move needs motor sy at -11, past its travel limit of -10"
}

test "a run that's too long is rejected" {
  expect rejection("scan a repeat 1001 exposure 1 settle 1000000")
    == "1: the run would take over 31 years"
}
