// What a clock does to the command's output.
import server/scenarios { CommandResult }
import ./main { run_on }
import ./samples { turned_stage }

fn clocked_stage(start: Str, travel: Str, tick: Str = "0.1") -> Text {
  "axis x at {start}\nmotor m = x travel {travel} speed 5 acceleration 8\nclock {tick}\n"
}

test "a clock of 0 is a mistake" with scenarios {
  expect run_on("check", clocked_stage("0", "-1 to 1", "0"), "scan dark exposure 1")
    == CommandResult { exit_code: 1, stderr: "scanc: stage:3: clock must be above 0\n" }
}

test "no clock and a clock of 1 ns are planned differently" with scenarios {
  (clock, peak) = each(("", "2.828427124746"), ("clock 1e-9", "2.828427121492"))
  stage = "axis x at 0\nmotor m = x travel -5 to 5 speed 5 acceleration 8\n{clock}"
  expect run_on("segments", stage, "move x to 1").stdout.lines()[1..]
    == ["0,move,0,0.353553391,0,0.5,0,{peak}", "1,move,0.353553391,0.353553391,0.5,1,{peak},0"]
}

const settled_row = "scan row fly x from 0 to 1 points 3 exposure 0.25 settle 0.05"

test "with a clock, a row's segments are on ticks, and its triggers needn't be" with scenarios {
  stage = clocked_stage("-0.75", "-0.75 to 1.65")
  expect run_on("segments", stage, settled_row).stdout.lines() == [
    "segment,kind,time,duration,m.from,m.to,m.from_velocity,m.to_velocity",
    "0,run_up,0,0.3,-0.75,-0.45,0,2",
    "1,settle,0.3,0.1,-0.45,-0.25,2,2",
    "2,measure,0.4,0.8,-0.25,1.35,2,2",
    "3,run_out,1.2,0.3,1.35,1.65,2,0",
  ]
  expect run_on("triggers", stage, settled_row).stdout.lines() == [
    "trigger,time,exposure,motor.m,scan,index,sample.x",
    "0,0.4,0.25,-0.25,row,0,0",
    "1,0.65,0.25,0.25,row,1,0.5",
    "2,0.9,0.25,0.75,row,2,1",
  ]
}

test "with a clock, a row needs room for all that's rounded up" with scenarios {
  (travel, need) = each(
    ("-0.75 to 1.64", "a run-out to motor m at 1.65, past its travel limit of 1.64"),
    ("-0.75 to 1.3", "a run-out to motor m at 1.65, past its travel limit of 1.3"),
    ("-0.74 to 1.65", "a run-up from motor m at -0.75, past its travel limit of -0.74"),
  )
  stderr = "scanc: scan:1: scan row: the row that starts at point [0] needs {need}\n"
  expect run_on(each("segments", "triggers"), clocked_stage("0", travel), settled_row)
    == CommandResult { exit_code: 1, stderr }
}

test "with a clock, a turned row's runways take the slowest motor's time" with scenarios {
  stage = """
    axis x at -0.45
    axis y at 0
    motor sx = 0.8*x - 0.6*y travel -5 to 5 speed 5 acceleration 9
    motor sy = 0.6*x + 0.8*y travel -5 to 5 speed 5 acceleration 15
    clock 0.1
    """
  scan = "scan back repeat 2 fly x from 0 to 0.5 points 2 snake exposure 0.25"
  expect run_on("triggers", stage, scan).stdout.lines()[1..] == [
    "0,0.2,0.25,-0.2,-0.15,back,0 0,0,0",
    "1,0.45,0.25,0.2,0.15,back,0 1,0.5,0",
    "2,1.1,0.25,0.6,0.45,back,1 1,0.5,0",
    "3,1.35,0.25,0.2,0.15,back,1 0,0,0",
  ]
}

test "each stepped or repeated exposure starts on a tick" with scenarios {
  scan = "scan pair step x from 0 to 0.5 points 2 repeat 2 exposure 0.25"
  expect run_on("triggers", clocked_stage("0", "0 to 0.5"), scan).stdout.lines()[1..] == [
    "0,0,0.25,0,pair,0 0,0",
    "1,0.3,0.25,0,pair,0 1,0",
    "2,1.2,0.25,0.5,pair,1 0,0.5",
    "3,1.5,0.25,0.5,pair,1 1,0.5",
  ]
}

test "check counts the wait for a tick in the total, but not as exposed" with scenarios {
  scan = "scan dark repeat 3 exposure 0.01 settle 0.005"
  expect run_on("check", clocked_stage("0", "-1 to 1", "0.004"), scan)
    == CommandResult { stdout: "3 triggers, 6 segments, 0.06 s in all, 0.03 s exposed\n" }
}

test "a clock can make a run too long" with scenarios {
  stage = clocked_stage("0", "-1 to 1", "1e6")
  expect run_on("check", stage, "scan dark repeat 1000 exposure 1").exit_code == 0
  expect run_on("check", stage, "scan dark repeat 1001 exposure 1")
    == CommandResult { exit_code: 1, stderr: "scanc: scan:1: the run would take over 31 years\n" }
}

test "a clock of 1 ms costs a large map less than a second" with scenarios {
  stage = turned_stage()
  scan = "scan map step y from 0 to 1 points 101 fly x from 0 to 1 points 101 snake exposure 0.0045"
  expect run_on("check", stage, scan).stdout
    == "10,201 triggers, 705 segments, 66.800914048 s in all, 45.9045 s exposed\n"

  totals = run_on("check", "{stage}clock 0.001", scan).stdout
  expect totals.words().get(4)?.to_float() is some(seconds) and seconds <= 67.8
}
