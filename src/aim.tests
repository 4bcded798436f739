// Levels that move no motor, or only some of the motors.
import server/scenarios { CommandResult }
import ./main { run_on }
import ./samples { along_sx, edited, turned_stage, turned_with_backlash }

const shared_motor = """
  axis x at 0
  axis y at 0
  motor a = x + y travel -5 to 5 speed 5 acceleration 4
  """

test "a level whose ends differ, but that moves no motor, is rejected" with scenarios {
  line = "x from 0 to 1, y from 0 to -1 points 3"
  levels = each("step {line}", "fly {line}", "repeat 2\nstep {line} repeat 2")
  stderr = "scanc: scan:2: scan s: the level along x, y moves no motor\n"
  scan = "scan dark exposure 1\nscan s {levels} exposure 1"
  expect run_on(each("check", "segments", "triggers"), shared_motor, scan)
    == CommandResult { exit_code: 1, stderr }
}

test "axes may share a motor, and a level's ends may be equal" with scenarios {
  scan = """
    scan tiles step y from 0 to 2 points 2 step x from 0 to 1 points 2 exposure 1
    scan same step x from 1 to 1 points 2 exposure 1
    """
  expect run_on("triggers", shared_motor, scan).stdout.lines() == [
    "trigger,time,exposure,motor.a,scan,index,sample.x,sample.y",
    "0,0,1,0,tiles,0 0,0,0",
    "1,2,1,1,tiles,0 1,1,0",
    "2,4,1,2,tiles,1 0,0,2",
    "3,6,1,3,tiles,1 1,1,2",
    "4,7,1,3,same,0,1,2",
    "5,8,1,3,same,1,1,2",
  ]
}

test "a level may move a motor by less than its last digit" with scenarios {
  stage = "axis x at 0 motor a = 1e-9*x travel -5 to 5 speed 5 acceleration 4"
  scan = "scan s {each("step", "fly")} x from 0 to 1e-9 points 3 exposure 1"
  expect run_on("check", stage, scan).stdout.starts_with("3 triggers")
}

// The different values in one column of the triggers, in the order that they first appear.
fn trigger_values(column: Int, stage_text: Str, scan_text: Str) -> List<Text> {
  var values = List<Text>()
  for line in run_on("triggers", stage_text, scan_text).stdout.lines()[1..] {
    values.push_unique(line.split(',').list()[column])
  }

  values
}

test "a motor that a level doesn't move keeps one position, even with backlash or between rows"
    with scenarios {
  turned = turned_with_backlash(sy: each("0", "0.25"))
  stage = edited(turned, "axis y at 0", "axis y at 0 axis z at 0")
    + "motor sz = z travel -5 to 5 speed 5 acceleration 20"
  inner = each("", "repeat 2", "fly z from 0 to 0.01 points 2 snake")
  scan = "scan line step {along_sx} points 100 {inner} exposure 0.01"
  expect trigger_values(4, stage, scan) == ["0"]
}

test "a motor that a level doesn't move may stay at a travel limit" with scenarios {
  stage =
    edited(turned_stage(), "-5 to 5  speed 5  acceleration 15", "0 to 0 speed 5 acceleration 15")
  expect trigger_values(4, stage, "scan line step {along_sx} points 100 exposure 0.01") == ["0"]
}
