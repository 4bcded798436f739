// These tests run the real main on a simulated machine.
import random { Rng }
import server/scenarios { CommandResult, run_command, start_command }
import ./audit { audit, expect_same_exposures }
import ./model
import ./samples { xy_text }

// Runs a test's commands on a machine with the files "stage" and "scan".
fn with_files(stage_text: Str, scan_text: Str, scene: fn()) {
  scenarios.run(main, autostart: false, files: [("stage", stage_text), ("scan", scan_text)], scene)
}

fn run_on(command: Str, stage_text: Str, scan_text: Str) -> CommandResult {
  var outcome = CommandResult {}
  with_files(stage_text, scan_text, () => { outcome = run_command("{command} stage scan") })
  outcome
}

const turned_file: [u8] = embed "../examples/turned.stage"
const map_file: [u8] = embed "../examples/map.scan"

fn turned_stage() -> Text { turned_file.utf8_lossy() }

// The test fails unless there's exactly one place to make the change.
fn edited(text: Str, from: Str, to: Str) -> Text {
  expect text.count(from) == 1
  text.replace(from, to)
}

// The stage in examples/, with this backlash on each motor.
fn turned_with_backlash(sx: Str = "0", sy: Str = "0") -> Text {
  stage = edited(turned_stage(), "acceleration 20", "acceleration 20 backlash {sx}")
  edited(stage, "acceleration 15", "acceleration 15 backlash {sy}")
}

const two_points = "scan pair\n  repeat 1\n  step x from 0 to 0.5 points 2\n  exposure 1\n"

test "check prints the totals" with scenarios {
  with_files(xy_text, two_points, () => {
    expect run_command("check stage scan")
      == CommandResult { stdout: "2 triggers, 4 segments, 2.5 s in all, 2 s exposed\n" }
  })
}

test "check adds up scans whose exposures differ, and doesn't count settling as exposed"
    with scenarios {
  with_files(xy_text, "scan a repeat 2 exposure 1 scan b repeat 3 exposure 0.25 settle 0.5", () => {
    expect run_command("check stage scan").stdout
      == "5 triggers, 8 segments, 4.25 s in all, 2.75 s exposed\n"
  })
}

test "segments prints each motor's motion" with scenarios {
  expected = """
    segment,kind,time,duration,sx.from,sx.to,sx.from_velocity,sx.to_velocity,sy.from,sy.to,sy.from_velocity,sy.to_velocity
    0,measure,0,1,0,0,0,0,0,0,0,0
    1,move,1,0.25,0,0.25,0,2,0,0,0,0
    2,move,1.25,0.25,0.25,0.5,2,0,0,0,0,0
    3,measure,1.5,1,0.5,0.5,0,0,0,0,0,0
    """
  with_files(xy_text, two_points, () => {
    expect run_command("segments stage scan") == CommandResult { stdout: expected + "\n" }
  })
}

test "triggers prints each one's place in the scan" with scenarios {
  expected = """
    trigger,time,exposure,motor.sx,motor.sy,scan,index,sample.x,sample.y
    0,0,1,0,0,pair,0 0,0,0
    1,1.5,1,0.5,0,pair,0 1,0.5,0
    """
  with_files(xy_text, two_points, () => {
    expect run_command("triggers stage scan") == CommandResult { stdout: expected + "\n" }
  })
}

test "a scan that's rejected at its very end prints nothing" with scenarios {
  command = each("check", "segments", "triggers")
  with_files(xy_text, two_points + "move x to 11", () => {
    stderr = "scanc: scan:5: the move needs motor sx at 11, past its travel limit of 10\n"
    expect run_command("{command} stage scan") == CommandResult { exit_code: 1, stderr }
  })
}

test "a mistake names its file" with scenarios {
  with_files(xy_text, "\nscan 5", () => {
    expect run_command("check stage scan")
      == CommandResult { exit_code: 1, stderr: "scanc: scan:2: expected a name, but found '5'\n" }
    expect run_command("check scan stage") == CommandResult {
      exit_code: 1,
      stderr: "scanc: scan:2: expected 'axis', but found 'scan'\n",
    }
  })
}

test "a comment ends at a line break that's only a carriage return" with scenarios {
  with_files(xy_text, "scan a exposure 1 # dark\rscan b exposure 2\r", () => {
    expect run_command("check stage scan")
      == CommandResult { stdout: "2 triggers, 2 segments, 3 s in all, 3 s exposed\n" }
  })
}

test "a missing file or operand exits with 2" with scenarios {
  with_files(xy_text, two_points, () => {
    expect run_command("check stage x")
      == CommandResult { exit_code: 2, stderr: "scanc: \"x\": no such file or folder\n" }
    expect run_command("check stage").exit_code == 2
    expect run_command("--help").stdout.contains("usage")
  })
}

test "a reader that goes away ends the tool with 141" with scenarios {
  with_files(xy_text, two_points, () => {
    process = start_command("segments stage scan")
    process.close_output()
    expect process.wait_for_exit(1m) == 141
  })
}

data Outputs { segments: CommandResult, triggers: CommandResult, totals: CommandResult }

fn outputs(stage_text: Str, scan_text: Str) -> Outputs {
  Outputs {
    segments: run_on("segments", stage_text, scan_text),
    triggers: run_on("triggers", stage_text, scan_text),
    totals: run_on("check", stage_text, scan_text),
  }
}

// Checks what's printed against the model. Returns it, or none if the scan was rejected.
fn audit_case(case: model.Case) -> Outputs? {
  printed = outputs(case.stage_text, case.scan_text)
  (segments, triggers, totals) = (printed.segments, printed.triggers, printed.totals)
  expect triggers.exit_code == segments.exit_code and totals.exit_code == segments.exit_code
  if segments.exit_code == 0 {
    // Rounding decides a case that's right at a limit.
    expect case.excess() < 1e-5 and case.idle_scan is none
    audit(case, segments.stdout, triggers.stdout, totals.stdout)
    return printed
  }

  expect segments.exit_code == 1 and segments.stdout == ""
  expect triggers == segments and totals == segments
  if case.idle_scan is some(name) and segments.stderr.contains("moves no motor") {
    expect segments.stderr.contains(": scan {name}: ")
  } else {
    expect segments.stderr.contains("limit of") and case.excess() > -1e-5
  }

  none
}

// Each function that audits a seed's scan returns whether it was accepted.
fn audit_plain_scan(seed: Int, cancels: Bool = false) -> Bool {
  audit_case(model.random_case(seed, cancels)) is not none
}

// A quick run gives a test only a few generated seeds, and it would pass if all were rejected. So
// each kind of scan also has a test of its first seeds, which counts them.
fn count_seeds(seeds: Int, counts: fn(Int) -> Bool) -> Int {
  var count = 0
  for seed in 0..seeds {
    if counts(seed) { count += 1 }
  }

  count
}

test "a random scan keeps every rule, or is rejected for a limit that it passes" (seed: Int)
    with scenarios {
  _ = audit_plain_scan(seed)
}

test "so do the first 1,000, of which many are accepted and many rejected" with scenarios {
  set_time_limit(120s)
  expect 500 < count_seeds(1_000, seed => audit_plain_scan(seed)) < 900
}

// The same words on the same lines, with any spaces, comments and kinds of line break.
fn laid_out_again(text: Str, edit rng: Rng) -> Text {
  spaces = [" ", "  ", "\t"]
  comments = ["", "#", "# move a0 to 0", "# 5 µm # or so"]
  breaks = ["\n", "\r\n", "\r"]
  var again = if rng.chance(0.2) { "\u{feff}" } else { "" }
  for line in text.lines() {
    for word in line.words() { again.add("{spaces[rng.below(spaces.size)]}{word}") }
    again.add("{comments[rng.below(comments.size)]}{breaks[rng.below(breaks.size)]}")
  }

  again
}

test "spaces, comments and line breaks change neither the output nor a rejection's line"
    with scenarios {
  for seed in 0..100 {
    var rng = random.new(seed)
    case = model.random_case(seed)
    stage_text = laid_out_again(case.stage_text, edit rng)
    scan_text = laid_out_again(case.scan_text, edit rng)
    expect outputs(stage_text, scan_text) == outputs(case.stage_text, case.scan_text)
  }
}

test "the example in README.md" with scenarios {
  scan = map_file.utf8_lossy()
  expect run_on("check", turned_stage(), scan).stdout
    == "6 triggers, 14 segments, 2.398322497 s in all, 1.2 s exposed\n"
  expect run_on("triggers", turned_stage(), scan).stdout
    .contains("\n3,1.349156114,0.2,2.5,1.75,map,1 2,2,0.5\n")
}

fn clocked_stage(start: Str, travel: Str, tick: Str = "0.1") -> Text {
  "axis x at {start}\nmotor m = x travel {travel} speed 5 acceleration 8\nclock {tick}\n"
}

const settled_row = "scan row fly x from 0 to 1 points 3 exposure 0.25 settle 0.05"

test "with a clock, a row's segments are on ticks, and its triggers needn't be" with scenarios {
  stage = clocked_stage("-0.75", "-0.75 to 1.65")
  expect run_on("segments", stage, settled_row).stdout.lines() == [
    "segment,kind,time,duration,m.from,m.to,m.from_velocity,m.to_velocity",
    "0,run_up,0,0.3,-0.75,-0.45,0,2",
    "1,settle,0.3,0.1,-0.45,-0.25,2,2",
    "2,measure,0.4,0.8,-0.25,1.35,2,2",
    "3,run_out,1.2,0.3,1.35,1.65,2,0",
  ]
  expect run_on("triggers", stage, settled_row).stdout.lines() == [
    "trigger,time,exposure,motor.m,scan,index,sample.x",
    "0,0.4,0.25,-0.25,row,0,0",
    "1,0.65,0.25,0.25,row,1,0.5",
    "2,0.9,0.25,0.75,row,2,1",
  ]
}

test "with a clock, a row needs room for all that's rounded up" with scenarios {
  (travel, need) = each(
    ("-0.75 to 1.64", "a run-out to motor m at 1.65, past its travel limit of 1.64"),
    ("-0.75 to 1.3", "a run-out to motor m at 1.65, past its travel limit of 1.3"),
    ("-0.74 to 1.65", "a run-up from motor m at -0.75, past its travel limit of -0.74"),
  )
  stderr = "scanc: scan:1: scan row: the row that starts at point [0] needs {need}\n"
  expect run_on(each("segments", "triggers"), clocked_stage("0", travel), settled_row)
    == CommandResult { exit_code: 1, stderr }
}

test "each stepped or repeated exposure starts on a tick" with scenarios {
  scan = "scan pair step x from 0 to 0.5 points 2 repeat 2 exposure 0.25"
  expect run_on("triggers", clocked_stage("0", "0 to 0.5"), scan).stdout.lines()[1..] == [
    "0,0,0.25,0,pair,0 0,0",
    "1,0.3,0.25,0,pair,0 1,0",
    "2,1.2,0.25,0.5,pair,1 0,0.5",
    "3,1.5,0.25,0.5,pair,1 1,0.5",
  ]
}

test "with a clock, a turned row's runways take the slowest motor's time" with scenarios {
  stage = """
    axis x at -0.45
    axis y at 0
    motor sx = 0.8*x - 0.6*y travel -5 to 5 speed 5 acceleration 9
    motor sy = 0.6*x + 0.8*y travel -5 to 5 speed 5 acceleration 15
    clock 0.1
    """
  scan = "scan back repeat 2 fly x from 0 to 0.5 points 2 snake exposure 0.25"
  expect run_on("triggers", stage, scan).stdout.lines()[1..] == [
    "0,0.2,0.25,-0.2,-0.15,back,0 0,0,0",
    "1,0.45,0.25,0.2,0.15,back,0 1,0.5,0",
    "2,1.1,0.25,0.6,0.45,back,1 1,0.5,0",
    "3,1.35,0.25,0.2,0.15,back,1 0,0,0",
  ]
}

test "check counts the wait for a tick in the total, but not as exposed" with scenarios {
  scan = "scan dark repeat 3 exposure 0.01 settle 0.005"
  expect run_on("check", clocked_stage("0", "-1 to 1", "0.004"), scan)
    == CommandResult { stdout: "3 triggers, 6 segments, 0.06 s in all, 0.03 s exposed\n" }
}

test "a clock of 0 is a mistake" with scenarios {
  expect run_on("check", clocked_stage("0", "-1 to 1", "0"), "scan dark exposure 1")
    == CommandResult { exit_code: 1, stderr: "scanc: stage:3: clock must be above 0\n" }
}

test "a clock can make a run too long" with scenarios {
  stage = clocked_stage("0", "-1 to 1", "1e6")
  expect run_on("check", stage, "scan dark repeat 1000 exposure 1").exit_code == 0
  expect run_on("check", stage, "scan dark repeat 1001 exposure 1")
    == CommandResult { exit_code: 1, stderr: "scanc: scan:1: the run would take over 31 years\n" }
}

const ticks = [0.000000001, 0.000000007, 0.00005, 0.001, 0.001, 0.004, 0.03, 0.1, 0.25, 1.0, 7.0]

fn audit_clocked_scan(seed: Int) -> Bool {
  plain = model.random_case(seed)
  audit_variant(plain.with_clock(ticks[seed.floor_mod(ticks.size)]), plain)
}

// `plain` is the same case with no clock and no backlash. If `case` is accepted, the two have to
// have the same exposures.
fn audit_variant(case: model.Case, plain: model.Case) -> Bool {
  after = audit_case(case) else return false
  before = outputs(plain.stage_text, plain.scan_text)
  expect_same_exposures(
    (before.segments.stdout, after.segments.stdout),
    (before.triggers.stdout, after.triggers.stdout),
  )
  true
}

test "with a clock, a random scan keeps every rule, and has the same exposures" (seed: Int)
    with scenarios {
  _ = audit_clocked_scan(seed)
}

test "with a clock, so do the first 1,000" with scenarios {
  set_time_limit(120s)
  expect 500 < count_seeds(1_000, seed => audit_clocked_scan(seed)) < 900
}

test "a clock of 1 ms costs a large map less than a second" with scenarios {
  stage = turned_stage()
  scan = "scan map step y from 0 to 1 points 101 fly x from 0 to 1 points 101 snake exposure 0.0045"
  expect run_on("check", stage, scan).stdout
    == "10,201 triggers, 705 segments, 66.800914048 s in all, 45.9045 s exposed\n"

  totals = run_on("check", "{stage}clock 0.001", scan).stdout
  expect totals.words().get(4)?.to_float() is some(seconds) and seconds <= 67.8
}

// One motor with backlash.
fn one_motor_stage(backlash: Str = "0.25", formula: Str = "x") -> Text {
  "axis x at 0\nmotor m = {formula} travel -5 to 5 speed 5 acceleration 4 backlash {backlash}\n"
}

test "a negative backlash is a mistake" with scenarios {
  expect run_on("check", one_motor_stage("-0.25"), "scan dark exposure 1")
    == CommandResult { exit_code: 1, stderr: "scanc: stage:2: backlash can't be negative\n" }
}

test "a backlash of 0 is the same as none" with scenarios {
  expect run_on(
    "check",
    one_motor_stage("0"),
    "scan down step x from 0 to -1 points 2 exposure 0.5",
  ) == CommandResult { stdout: "2 triggers, 4 segments, 2 s in all, 1 s exposed\n" }
}

test "a motor with backlash goes below its first point, and below a lower one" with scenarios {
  scan = "scan down step x from 0 to -0.75 points 2 exposure 0.5"
  expect run_on("segments", one_motor_stage(), scan).stdout.lines() == [
    "segment,kind,time,duration,m.from,m.to,m.from_velocity,m.to_velocity",
    "0,move,0,0.25,0,-0.125,0,-1",
    "1,move,0.25,0.25,-0.125,-0.25,-1,0",
    "2,move,0.5,0.25,-0.25,-0.125,0,1",
    "3,move,0.75,0.25,-0.125,0,1,0",
    "4,measure,1,0.5,0,0,0,0",
    "5,move,1.5,0.5,0,-0.5,0,-2",
    "6,move,2,0.5,-0.5,-1,-2,0",
    "7,move,2.5,0.25,-1,-0.875,0,1",
    "8,move,2.75,0.25,-0.875,-0.75,1,0",
    "9,measure,3,0.5,-0.75,-0.75,0,0",
  ]
  expect run_on("check", one_motor_stage(), scan)
    == CommandResult { stdout: "2 triggers, 10 segments, 3.5 s in all, 1 s exposed\n" }
}

test "each scan takes up backlash once if it only steps upward, or has no levels" with scenarios {
  scan = "scan up step x from 1.25 to 3.25 points 3 exposure 0.5\nscan again exposure 0.5"
  expect run_on("triggers", one_motor_stage(), scan).stdout.lines()[1..] == [
    "0,1.5,0.5,1.25,up,0,1.25",
    "1,3,0.5,2.25,up,1,2.25",
    "2,4.5,0.5,3.25,up,2,3.25",
    "3,6,0.5,3.25,again,,3.25",
  ]
}

test "it's the motor's direction that counts, and a repeat takes up no backlash" with scenarios {
  scan = "scan geared step x from 0 to 0.375 points 2 repeat 2 exposure 0.5 settle 0.1"
  expect run_on("triggers", one_motor_stage(formula: "-2*x"), scan).stdout.lines()[1..] == [
    "0,1.1,0.5,0,geared,0 0,0",
    "1,1.7,0.5,0,geared,0 1,0",
    "2,3.8,0.5,-0.75,geared,1 0,0.375",
    "3,4.4,0.5,-0.75,geared,1 1,0.375",
  ]
}

test "in a snake, only the motor that steps down takes up its backlash again" with scenarios {
  stage = """
    axis x at 0
    axis y at 0
    motor mx = x travel -5 to 5 speed 5 acceleration 4 backlash 0.5625
    motor my = y travel -5 to 5 speed 5 acceleration 4 backlash 1
    """
  scan = "scan map step y from 0 to 1 points 2 step x from 0 to 1 points 2 snake exposure 0.5"
  expect run_on("triggers", stage, scan).stdout.lines()[1..] == [
    "0,2,0.5,0,0,map,0 0,0,0",
    "1,3.5,0.5,1,0,map,0 1,1,0",
    "2,5,0.5,1,1,map,1 1,1,1",
    "3,7.5,0.5,0,1,map,1 0,0,1",
  ]
}

test "with a clock, backlash is taken up in whole ticks" with scenarios {
  scan = "scan down step x from 0 to -0.75 points 2 exposure 0.25"
  expect run_on("triggers", "{one_motor_stage()}clock 0.1", scan).stdout.lines()[1..]
    == ["0,1.2,0.25,0,down,0,0", "1,3.1,0.25,-0.75,down,1,-0.75"]
}

test "moves and the motors that a row flies take up no backlash" with scenarios {
  scan = "move x to -1\nscan row fly x from 0 to 1 points 2 exposure 0.5"
  expect run_on("segments", one_motor_stage(each("0.25", "1e6")), scan).stdout.lines()[1..] == [
    "0,move,0,0.5,0,-0.5,0,-2",
    "1,move,0.5,0.5,-0.5,-1,-2,0",
    "2,run_up,1,0.5,-1,-0.5,0,2",
    "3,measure,1.5,1,-0.5,1.5,2,2",
    "4,run_out,2.5,0.5,1.5,2,2,0",
  ]
}

test "a scan is rejected if there's no room to take up backlash" with scenarios {
  (span, index) = each(("-4.75 to 0", 0), ("0 to -4.75", 1))
  scan = "\nscan low step x from {span} points 2 exposure 1"
  expect run_on("check", one_motor_stage(), scan).exit_code == 0

  need = "to take up backlash from motor m at -5.000000001, past its travel limit of -5"
  stderr = "scanc: scan:2: scan low: point [{index}] needs {need}\n"
  expect run_on(each("check", "segments", "triggers"), one_motor_stage("0.250000001"), scan)
    == CommandResult { exit_code: 1, stderr }
}

// Every second one has a clock too.
fn audit_backlash_scan(seed: Int, cancels: Bool = false) -> Bool {
  plain = model.random_case(seed, cancels)
  var case = plain.with_backlash(seed)
  if seed % 2 == 0 { case = case.with_clock(ticks[seed.floor_mod(ticks.size)]) }
  audit_variant(case, plain)
}

test "with backlash, a random scan keeps every rule, and has the same exposures" (seed: Int)
    with scenarios {
  _ = audit_backlash_scan(seed)
}

test "with backlash, so do the first 1,000" with scenarios {
  set_time_limit(120s)
  expect 500 < count_seeds(1_000, seed => audit_backlash_scan(seed)) < 900
}

const shared_motor = """
  axis x at 0
  axis y at 0
  motor a = x + y travel -5 to 5 speed 5 acceleration 4
  """

test "a level whose ends differ, but that moves no motor, is rejected" with scenarios {
  line = "x from 0 to 1, y from 0 to -1 points 3"
  levels = each("step {line}", "fly {line}", "repeat 2\nstep {line} repeat 2")
  stderr = "scanc: scan:2: scan s: the level along x, y moves no motor\n"
  scan = "scan dark exposure 1\nscan s {levels} exposure 1"
  expect run_on(each("check", "segments", "triggers"), shared_motor, scan)
    == CommandResult { exit_code: 1, stderr }
}

test "axes may share a motor, and a level's ends may be equal" with scenarios {
  scan = """
    scan tiles step y from 0 to 2 points 2 step x from 0 to 1 points 2 exposure 1
    scan same step x from 1 to 1 points 2 exposure 1
    """
  expect run_on("triggers", shared_motor, scan).stdout.lines() == [
    "trigger,time,exposure,motor.a,scan,index,sample.x,sample.y",
    "0,0,1,0,tiles,0 0,0,0",
    "1,2,1,1,tiles,0 1,1,0",
    "2,4,1,2,tiles,1 0,0,2",
    "3,6,1,3,tiles,1 1,1,2",
    "4,7,1,3,same,0,1,2",
    "5,8,1,3,same,1,1,2",
  ]
}

test "a level may move a motor by less than its last digit" with scenarios {
  stage = "axis x at 0 motor a = 1e-9*x travel -5 to 5 speed 5 acceleration 4"
  scan = "scan s {each("step", "fly")} x from 0 to 1e-9 points 3 exposure 1"
  expect run_on("check", stage, scan).stdout.starts_with("3 triggers")
}

test "a random scan along which terms cancel keeps every rule, or is rightly rejected" (seed: Int)
    with scenarios {
  _ = audit_plain_scan(seed, cancels: true)
}

test "where terms cancel, so do the first 1,000, of which some move no motor" with scenarios {
  set_time_limit(120s)
  expect count_seeds(1_000, seed => audit_plain_scan(seed, cancels: true)) > 500
  expect count_seeds(1_000, seed => model.random_case(seed, cancels: true).idle_scan is not none)
    > 30
}

// The different values in one column of the triggers, in the order that they first appear.
fn trigger_values(column: Int, stage_text: Str, scan_text: Str) -> List<Text> {
  var values = List<Text>()
  for line in run_on("triggers", stage_text, scan_text).stdout.lines()[1..] {
    values.push_unique(line.split(',').list()[column])
  }

  values
}

const along_sx = "x from 0 to 0.8, y from 0 to -0.6"

test "a motor that a level doesn't move takes up its backlash only once" with scenarios {
  scan = "scan line step {along_sx} points 8 exposure 0.01"
  expect run_on("triggers", turned_with_backlash(sy: "0.25"), scan).stdout.lines()[1..] == [
    "0,0.51639778,0.01,1,0,line,0,0,0",
    "1,0.695428632,0.01,1.142857143,0,line,1,0.114285714,-0.085714286",
    "2,0.874459484,0.01,1.285714286,0,line,2,0.228571429,-0.171428571",
    "3,1.053490336,0.01,1.428571429,0,line,3,0.342857143,-0.257142857",
    "4,1.232521188,0.01,1.571428571,0,line,4,0.457142857,-0.342857143",
    "5,1.41155204,0.01,1.714285714,0,line,5,0.571428571,-0.428571429",
    "6,1.590582892,0.01,1.857142857,0,line,6,0.685714286,-0.514285714",
    "7,1.769613744,0.01,2,0,line,7,0.8,-0.6",
  ]
}

test "it stays at exactly one position, with or without backlash, and from row to row"
    with scenarios {
  turned = turned_with_backlash(sy: each("0", "0.25"))
  stage = edited(turned, "axis y at 0", "axis y at 0 axis z at 0")
    + "motor sz = z travel -5 to 5 speed 5 acceleration 20"
  inner = each("", "repeat 2", "fly z from 0 to 0.01 points 2 snake")
  scan = "scan line step {along_sx} points 100 {inner} exposure 0.01"
  expect trigger_values(4, stage, scan) == ["0"]
}

test "it may stay at a travel limit" with scenarios {
  stage =
    edited(turned_stage(), "-5 to 5  speed 5  acceleration 15", "0 to 0 speed 5 acceleration 15")
  expect trigger_values(4, stage, "scan line step {along_sx} points 100 exposure 0.01") == ["0"]
}

// Two motors with backlash, which are square with the sample's axes.
fn two_motor_stage(y_travel: Str = "-5 to 5") -> Text {
  """
    axis x at -0.375
    axis y at 0
    motor mx = x travel -5 to 5 speed 5 acceleration 4 backlash 0.25
    motor my = y travel {y_travel} speed 5 acceleration 4 backlash 0.25
    """
}

const downward_map =
  "scan map step y from 0 to -1 points 2 fly x from 0 to 1 points 3 snake exposure 0.5"

test "a motor that stands still in a row takes up backlash before the first, and a lower one"
    with scenarios {
  expect run_on("segments", two_motor_stage(), downward_map).stdout.lines()[1..] == [
    "0,move,0,0.25,-0.375,-0.375,0,0,0,-0.125,0,-1",
    "1,move,0.25,0.25,-0.375,-0.375,0,0,-0.125,-0.25,-1,0",
    "2,move,0.5,0.25,-0.375,-0.375,0,0,-0.25,-0.125,0,1",
    "3,blend,0.75,0.25,-0.375,-0.25,0,1,-0.125,0,1,0",
    "4,measure,1,1.5,-0.25,1.25,1,1,0,0,0,0",
    "5,blend,2.5,0.25,1.25,1.375,1,0,0,-0.125,0,-1",
    "6,move,2.75,0.309016995,1.375,1.375,0,0,-0.125,-0.625,-1,-2.2360679775",
    "7,move,3.059016995,0.559016995,1.375,1.375,0,0,-0.625,-1.25,-2.2360679775,0",
    "8,move,3.61803399,0.25,1.375,1.375,0,0,-1.25,-1.125,0,1",
    "9,blend,3.86803399,0.25,1.375,1.25,0,-1,-1.125,-1,1,0",
    "10,measure,4.11803399,1.5,1.25,-0.25,-1,-1,-1,-1,0,0",
    "11,run_out,5.61803399,0.25,-0.25,-0.375,-1,0,-1,-1,0,0",
  ]
}

test "it takes up none before a row where it's higher, or where it was" with scenarios {
  scan = "scan a repeat 2 step y from 0 to 1 points 2 snake fly x from 0 to 1 points 3 snake exposure 0.5"
  expect run_on("triggers", two_motor_stage(), scan).stdout.lines()[1..] == [
    "0,1,0.5,-0.25,0,a,0 0 0,0,0",
    "1,1.5,0.5,0.25,0,a,0 0 1,0.5,0",
    "2,2,0.5,0.75,0,a,0 0 2,1,0",
    "3,3.5,0.5,1.25,1,a,0 1 2,1,1",
    "4,4,0.5,0.75,1,a,0 1 1,0.5,1",
    "5,4.5,0.5,0.25,1,a,0 1 0,0,1",
    "6,5.5,0.5,-0.25,1,a,1 1 0,0,1",
    "7,6,0.5,0.25,1,a,1 1 1,0.5,1",
    "8,6.5,0.5,0.75,1,a,1 1 2,1,1",
    "9,8.61803399,0.5,1.25,0,a,1 0 2,1,0",
    "10,9.11803399,0.5,0.75,0,a,1 0 1,0.5,0",
    "11,9.61803399,0.5,0.25,0,a,1 0 0,0,0",
  ]
}

test "so does one whose terms cancel along the row, here with a clock and settling" with scenarios {
  stage = "{turned_with_backlash("0.25", "0.25")}clock 0.1"
  scan = "scan row fly {along_sx} points 3 exposure 0.5 settle 0.05"
  expect run_on("segments", stage, scan).stdout.lines()[1..] == [
    "0,move,0,0.2,1,0.8,0,-2,0,-0.125,0,-1.25",
    "1,move,0.2,0.2,0.8,0.6,-2,0,-0.125,-0.25,-1.25,0",
    "2,move,0.4,0.2,0.6,0.6,0,0,-0.25,-0.117535516,0,1.324644839737",
    "3,move,0.6,0.1,0.6,0.6,0,0,-0.117535516,-0.025651637,1.324644839737,0.513032740394",
    "4,blend,0.7,0.1,0.6,0.65,0,1,-0.025651637,0,0.513032740394,0",
    "5,settle,0.8,0.1,0.65,0.75,1,1,0,0,0,0",
    "6,measure,0.9,1.5,0.75,2.25,1,1,0,0,0,0",
    "7,run_out,2.4,0.1,2.25,2.3,1,0,0,0,0,0",
  ]
}

test "a motor that the flying level moves takes up none, even if an outer level moves it too"
    with scenarios {
  scan = "scan map step y from 0.5 to 0 points 2 fly x from 1 to 2 points 3 snake exposure 0.2"
  expect run_on("triggers", turned_with_backlash("0.25", "0.25"), scan).stdout.lines()[1..] == [
    "0,0.449166383,0.2,1.3,0.85,map,0 0,1,0.5",
    "1,0.649166383,0.2,1.7,1.15,map,0 1,1.5,0.5",
    "2,0.849166383,0.2,2.1,1.45,map,0 2,2,0.5",
    "3,1.501912335,0.2,2.8,1.35,map,1 2,2,0",
    "4,1.701912335,0.2,2.4,1.05,map,1 1,1.5,0",
    "5,1.901912335,0.2,2,0.75,map,1 0,1,0",
  ]
}

test "a flying scan is rejected if there's no room to take up backlash" with scenarios {
  expect run_on("check", two_motor_stage("-1.25 to 5"), downward_map).exit_code == 0

  limit = each("-1.2", "-1.249999999")
  need = "to take up backlash from motor my at -1.25, past its travel limit of {limit}"
  stderr = "scanc: scan:1: scan map: the row that starts at point [1, 2] needs {need}\n"
  expect run_on(
    each("check", "segments", "triggers"),
    two_motor_stage("{limit} to 5"),
    downward_map,
  ) == CommandResult { exit_code: 1, stderr }
}

test "with backlash, where terms cancel, the first 500 keep every rule too" with scenarios {
  set_time_limit(120s)
  expect count_seeds(500, seed => audit_backlash_scan(seed, cancels: true)) > 200
}

const square_stage = """
  axis x at 0
  axis y at 0
  motor mx = x travel -5 to 5 speed 2 acceleration 4
  motor my = y travel -5 to 5 speed 2 acceleration 4
  """

test "a move with leeway is blended into the next" with scenarios {
  scan = "move x to 2 within 0.03125\nmove y to 2\n"
  expect run_on("segments", square_stage, scan).stdout.lines()[1..] == [
    "0,move,0,0.5,0,0.5,0,2,0,0,0,0",
    "1,move,0.5,0.5,0.5,1.5,2,2,0,0,0,0",
    "2,move,1,0.25,1.5,1.875,2,1,0,0,0,0",
    "3,blend,1.25,0.25,1.875,2,1,0,0,0.125,0,1",
    "4,move,1.5,0.25,2,2,0,0,0.125,0.5,1,2",
    "5,move,1.75,0.5,2,2,0,0,0.5,1.5,2,2",
    "6,move,2.25,0.5,2,2,0,0,1.5,2,2,0",
  ]
}

test "no clock and a clock of 1 ns are planned differently" with scenarios {
  (clock, peak) = each(("", "2.828427124746"), ("clock 1e-9", "2.828427121492"))
  stage = "axis x at 0\nmotor m = x travel -5 to 5 speed 5 acceleration 8\n{clock}"
  expect run_on("segments", stage, "move x to 1").stdout.lines()[1..]
    == ["0,move,0,0.353553391,0,0.5,0,{peak}", "1,move,0.353553391,0.353553391,0.5,1,{peak},0"]
}

test "an axis that a scan doesn't name stays where a snake left it" with scenarios {
  scan = "# a map, and then a line\r\nscan map step y from 0 to 1 points 2  # rows\r"
    + "  step x from 0 to 1 points 2 snake exposure 5e-1\n"
    + "scan line step y from 1 to 2 points 2 exposure 1\n"
  expect run_on("triggers", square_stage, scan).stdout.lines()[1..] == [
    "0,0,0.5,0,0,map,0 0,0,0",
    "1,1.5,0.5,1,0,map,0 1,1,0",
    "2,3,0.5,1,1,map,1 1,1,1",
    "3,4.5,0.5,0,1,map,1 0,0,1",
    "4,5,1,0,1,line,0,0,1",
    "5,7,1,0,2,line,1,0,2",
  ]
}

test "a row that's too fast, a repeated name and a tenth decimal place each exit with 1"
    with scenarios {
  (scan, problem) = each(
    ("scan dark exposure 1\nscan row fly x from 0 to 1 points 3 exposure 0.2", "speed 2.5"),
    ("scan dark exposure 1\nscan dark exposure 2", "already"),
    ("move x to 0.0000000001", "decimal"),
  )
  outcome = run_on(each("check", "triggers"), square_stage, scan)
  expect outcome.exit_code == 1 and outcome.stdout == "" and outcome.stderr.contains(problem)
}
