// What backlash does to the command's output, first in stepped scans and then in flying ones.
import server/scenarios { CommandResult }
import ./main { run_on }
import ./samples { along_sx, turned_with_backlash }

// One motor with backlash.
fn one_motor_stage(backlash: Str = "0.25", formula: Str = "x") -> Text {
  "axis x at 0\nmotor m = {formula} travel -5 to 5 speed 5 acceleration 4 backlash {backlash}\n"
}

test "a negative backlash is a mistake" with scenarios {
  expect run_on("check", one_motor_stage("-0.25"), "scan dark exposure 1")
    == CommandResult { exit_code: 1, stderr: "scanc: stage:2: backlash can't be negative\n" }
}

test "a backlash of 0 is the same as none" with scenarios {
  expect run_on(
    "check",
    one_motor_stage("0"),
    "scan down step x from 0 to -1 points 2 exposure 0.5",
  ) == CommandResult { stdout: "2 triggers, 4 segments, 2 s in all, 1 s exposed\n" }
}

test "a motor with backlash goes below its first point, and below a lower one" with scenarios {
  scan = "scan down step x from 0 to -0.75 points 2 exposure 0.5"
  expect run_on("segments", one_motor_stage(), scan).stdout.lines() == [
    "segment,kind,time,duration,m.from,m.to,m.from_velocity,m.to_velocity",
    "0,move,0,0.25,0,-0.125,0,-1",
    "1,move,0.25,0.25,-0.125,-0.25,-1,0",
    "2,move,0.5,0.25,-0.25,-0.125,0,1",
    "3,move,0.75,0.25,-0.125,0,1,0",
    "4,measure,1,0.5,0,0,0,0",
    "5,move,1.5,0.5,0,-0.5,0,-2",
    "6,move,2,0.5,-0.5,-1,-2,0",
    "7,move,2.5,0.25,-1,-0.875,0,1",
    "8,move,2.75,0.25,-0.875,-0.75,1,0",
    "9,measure,3,0.5,-0.75,-0.75,0,0",
  ]
  expect run_on("check", one_motor_stage(), scan)
    == CommandResult { stdout: "2 triggers, 10 segments, 3.5 s in all, 1 s exposed\n" }
}

test "each scan takes up backlash once if it only steps upward, or has no levels" with scenarios {
  scan = "scan up step x from 1.25 to 3.25 points 3 exposure 0.5\nscan again exposure 0.5"
  expect run_on("triggers", one_motor_stage(), scan).stdout.lines()[1..] == [
    "0,1.5,0.5,1.25,up,0,1.25",
    "1,3,0.5,2.25,up,1,2.25",
    "2,4.5,0.5,3.25,up,2,3.25",
    "3,6,0.5,3.25,again,,3.25",
  ]
}

test "backlash goes by the motor's direction and not the axis's, and a repeat takes up none"
    with scenarios {
  scan = "scan geared step x from 0 to 0.375 points 2 repeat 2 exposure 0.5 settle 0.1"
  expect run_on("triggers", one_motor_stage(formula: "-2*x"), scan).stdout.lines()[1..] == [
    "0,1.1,0.5,0,geared,0 0,0",
    "1,1.7,0.5,0,geared,0 1,0",
    "2,3.8,0.5,-0.75,geared,1 0,0.375",
    "3,4.4,0.5,-0.75,geared,1 1,0.375",
  ]
}

test "in a snake, only the motor that steps down takes up its backlash again" with scenarios {
  stage = """
    axis x at 0
    axis y at 0
    motor mx = x travel -5 to 5 speed 5 acceleration 4 backlash 0.5625
    motor my = y travel -5 to 5 speed 5 acceleration 4 backlash 1
    """
  scan = "scan map step y from 0 to 1 points 2 step x from 0 to 1 points 2 snake exposure 0.5"
  expect run_on("triggers", stage, scan).stdout.lines()[1..] == [
    "0,2,0.5,0,0,map,0 0,0,0",
    "1,3.5,0.5,1,0,map,0 1,1,0",
    "2,5,0.5,1,1,map,1 1,1,1",
    "3,7.5,0.5,0,1,map,1 0,0,1",
  ]
}

test "with backlash, a stepped raster can be quicker than a snake, as README.md says"
    with scenarios {
  stage = """
    axis x at 0
    axis y at 0
    motor mx = x travel -5 to 5 speed 5 acceleration 4 backlash 0.25
    motor my = y travel -5 to 5 speed 5 acceleration 4 backlash 0.25
    """
  (order, seconds) = each(("", "64.06539438"), ("snake", "89.81634276"))
  scan = "scan map step y from 0 to 1 points 11 step x from 0 to 1 points 11 {order} exposure 0.1"
  expect run_on("check", stage, scan).stdout.contains(" {seconds} s in all")
}

test "with a clock, backlash is taken up in whole ticks" with scenarios {
  scan = "scan down step x from 0 to -0.75 points 2 exposure 0.25"
  expect run_on("triggers", "{one_motor_stage()}clock 0.1", scan).stdout.lines()[1..]
    == ["0,1.2,0.25,0,down,0,0", "1,3.1,0.25,-0.75,down,1,-0.75"]
}

test "a motor that a level doesn't move takes up its backlash only once" with scenarios {
  scan = "scan line step {along_sx} points 8 exposure 0.01"
  expect run_on("triggers", turned_with_backlash(sy: "0.25"), scan).stdout.lines()[1..] == [
    "0,0.51639778,0.01,1,0,line,0,0,0",
    "1,0.695428632,0.01,1.142857143,0,line,1,0.114285714,-0.085714286",
    "2,0.874459484,0.01,1.285714286,0,line,2,0.228571429,-0.171428571",
    "3,1.053490336,0.01,1.428571429,0,line,3,0.342857143,-0.257142857",
    "4,1.232521188,0.01,1.571428571,0,line,4,0.457142857,-0.342857143",
    "5,1.41155204,0.01,1.714285714,0,line,5,0.571428571,-0.428571429",
    "6,1.590582892,0.01,1.857142857,0,line,6,0.685714286,-0.514285714",
    "7,1.769613744,0.01,2,0,line,7,0.8,-0.6",
  ]
}

test "a scan is rejected if there's no room to take up backlash" with scenarios {
  (span, index) = each(("-4.75 to 0", 0), ("0 to -4.75", 1))
  scan = "\nscan low step x from {span} points 2 exposure 1"
  expect run_on("check", one_motor_stage(), scan).exit_code == 0

  need = "to take up backlash from motor m at -5.000000001, past its travel limit of -5"
  stderr = "scanc: scan:2: scan low: point [{index}] needs {need}\n"
  expect run_on(each("check", "segments", "triggers"), one_motor_stage("0.250000001"), scan)
    == CommandResult { exit_code: 1, stderr }
}

// Two motors with backlash, which are square with the sample's axes.
fn two_motor_stage(y_travel: Str = "-5 to 5") -> Text {
  """
    axis x at -0.375
    axis y at 0
    motor mx = x travel -5 to 5 speed 5 acceleration 4 backlash 0.25
    motor my = y travel {y_travel} speed 5 acceleration 4 backlash 0.25
    """
}

const downward_map =
  "scan map step y from 0 to -1 points 2 fly x from 0 to 1 points 3 snake exposure 0.5"

test "moves and the motors that a row flies take up no backlash" with scenarios {
  scan = "move x to -1\nscan row fly x from 0 to 1 points 2 exposure 0.5"
  expect run_on("segments", one_motor_stage(each("0.25", "1e6")), scan).stdout.lines()[1..] == [
    "0,move,0,0.5,0,-0.5,0,-2",
    "1,move,0.5,0.5,-0.5,-1,-2,0",
    "2,run_up,1,0.5,-1,-0.5,0,2",
    "3,measure,1.5,1,-0.5,1.5,2,2",
    "4,run_out,2.5,0.5,1.5,2,2,0",
  ]
}

test "a motor that stands still in a row takes up backlash before the first, and a lower one"
    with scenarios {
  expect run_on("segments", two_motor_stage(), downward_map).stdout.lines()[1..] == [
    "0,move,0,0.25,-0.375,-0.375,0,0,0,-0.125,0,-1",
    "1,move,0.25,0.25,-0.375,-0.375,0,0,-0.125,-0.25,-1,0",
    "2,move,0.5,0.25,-0.375,-0.375,0,0,-0.25,-0.125,0,1",
    "3,blend,0.75,0.25,-0.375,-0.25,0,1,-0.125,0,1,0",
    "4,measure,1,1.5,-0.25,1.25,1,1,0,0,0,0",
    "5,blend,2.5,0.25,1.25,1.375,1,0,0,-0.125,0,-1",
    "6,move,2.75,0.309016995,1.375,1.375,0,0,-0.125,-0.625,-1,-2.2360679775",
    "7,move,3.059016995,0.559016995,1.375,1.375,0,0,-0.625,-1.25,-2.2360679775,0",
    "8,move,3.61803399,0.25,1.375,1.375,0,0,-1.25,-1.125,0,1",
    "9,blend,3.86803399,0.25,1.375,1.25,0,-1,-1.125,-1,1,0",
    "10,measure,4.11803399,1.5,1.25,-0.25,-1,-1,-1,-1,0,0",
    "11,run_out,5.61803399,0.25,-0.25,-0.375,-1,0,-1,-1,0,0",
  ]
}

test "a motor takes up no backlash before a row where it's higher, or where it was" with scenarios {
  scan = "scan a repeat 2 step y from 0 to 1 points 2 snake fly x from 0 to 1 points 3 snake exposure 0.5"
  expect run_on("triggers", two_motor_stage(), scan).stdout.lines()[1..] == [
    "0,1,0.5,-0.25,0,a,0 0 0,0,0",
    "1,1.5,0.5,0.25,0,a,0 0 1,0.5,0",
    "2,2,0.5,0.75,0,a,0 0 2,1,0",
    "3,3.5,0.5,1.25,1,a,0 1 2,1,1",
    "4,4,0.5,0.75,1,a,0 1 1,0.5,1",
    "5,4.5,0.5,0.25,1,a,0 1 0,0,1",
    "6,5.5,0.5,-0.25,1,a,1 1 0,0,1",
    "7,6,0.5,0.25,1,a,1 1 1,0.5,1",
    "8,6.5,0.5,0.75,1,a,1 1 2,1,1",
    "9,8.61803399,0.5,1.25,0,a,1 0 2,1,0",
    "10,9.11803399,0.5,0.75,0,a,1 0 1,0.5,0",
    "11,9.61803399,0.5,0.25,0,a,1 0 0,0,0",
  ]
}

test "a motor whose terms cancel along a row takes up backlash, with a clock and settling"
    with scenarios {
  stage = "{turned_with_backlash("0.25", "0.25")}clock 0.1"
  scan = "scan row fly {along_sx} points 3 exposure 0.5 settle 0.05"
  expect run_on("segments", stage, scan).stdout.lines()[1..] == [
    "0,move,0,0.2,1,0.8,0,-2,0,-0.125,0,-1.25",
    "1,move,0.2,0.2,0.8,0.6,-2,0,-0.125,-0.25,-1.25,0",
    "2,move,0.4,0.2,0.6,0.6,0,0,-0.25,-0.117535516,0,1.324644839737",
    "3,move,0.6,0.1,0.6,0.6,0,0,-0.117535516,-0.025651637,1.324644839737,0.513032740394",
    "4,blend,0.7,0.1,0.6,0.65,0,1,-0.025651637,0,0.513032740394,0",
    "5,settle,0.8,0.1,0.65,0.75,1,1,0,0,0,0",
    "6,measure,0.9,1.5,0.75,2.25,1,1,0,0,0,0",
    "7,run_out,2.4,0.1,2.25,2.3,1,0,0,0,0,0",
  ]
}

test "a motor that's flown takes up no backlash, even if an outer level moves it too"
    with scenarios {
  scan = "scan map step y from 0.5 to 0 points 2 fly x from 1 to 2 points 3 snake exposure 0.2"
  expect run_on("triggers", turned_with_backlash("0.25", "0.25"), scan).stdout.lines()[1..] == [
    "0,0.449166383,0.2,1.3,0.85,map,0 0,1,0.5",
    "1,0.649166383,0.2,1.7,1.15,map,0 1,1.5,0.5",
    "2,0.849166383,0.2,2.1,1.45,map,0 2,2,0.5",
    "3,1.501912335,0.2,2.8,1.35,map,1 2,2,0",
    "4,1.701912335,0.2,2.4,1.05,map,1 1,1.5,0",
    "5,1.901912335,0.2,2,0.75,map,1 0,1,0",
  ]
}

test "a flying scan is rejected if there's no room to take up backlash" with scenarios {
  expect run_on("check", two_motor_stage("-1.25 to 5"), downward_map).exit_code == 0

  limit = each("-1.2", "-1.249999999")
  need = "to take up backlash from motor my at -1.25, past its travel limit of {limit}"
  stderr = "scanc: scan:1: scan map: the row that starts at point [1, 2] needs {need}\n"
  expect run_on(
    each("check", "segments", "triggers"),
    two_motor_stage("{limit} to 5"),
    downward_map,
  ) == CommandResult { exit_code: 1, stderr }
}
