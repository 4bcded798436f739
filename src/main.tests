// These tests run the real main on a simulated machine. So do those in aim.tests, backlash.tests,
// timing.tests and random_scans.tests, which use the helpers here.
import server/scenarios { CommandResult, run_command, start_command }
import ./samples { map_scan, turned_stage, xy_text }

// Runs a test's commands on a machine with the files "stage" and "scan".
fn with_files(stage_text: Str, scan_text: Str, scene: fn()) {
  scenarios.run(main, autostart: false, files: [("stage", stage_text), ("scan", scan_text)], scene)
}

pub fn run_on(command: Str, stage_text: Str, scan_text: Str) -> CommandResult {
  var outcome = CommandResult {}
  with_files(stage_text, scan_text, () => { outcome = run_command("{command} stage scan") })
  outcome
}

const two_points = "scan pair\n  repeat 1\n  step x from 0 to 0.5 points 2\n  exposure 1\n"

const square_stage = """
  axis x at 0
  axis y at 0
  motor mx = x travel -5 to 5 speed 2 acceleration 4
  motor my = y travel -5 to 5 speed 2 acceleration 4
  """

test "check prints the totals" with scenarios {
  with_files(xy_text, two_points, () => {
    expect run_command("check stage scan")
      == CommandResult { stdout: "2 triggers, 4 segments, 2.5 s in all, 2 s exposed\n" }
  })
}

test "check adds up scans whose exposures differ, and doesn't count settling as exposed"
    with scenarios {
  with_files(xy_text, "scan a repeat 2 exposure 1 scan b repeat 3 exposure 0.25 settle 0.5", () => {
    expect run_command("check stage scan").stdout
      == "5 triggers, 8 segments, 4.25 s in all, 2.75 s exposed\n"
  })
}

test "segments prints each motor's motion" with scenarios {
  expected = """
    segment,kind,time,duration,sx.from,sx.to,sx.from_velocity,sx.to_velocity,sy.from,sy.to,sy.from_velocity,sy.to_velocity
    0,measure,0,1,0,0,0,0,0,0,0,0
    1,move,1,0.25,0,0.25,0,2,0,0,0,0
    2,move,1.25,0.25,0.25,0.5,2,0,0,0,0,0
    3,measure,1.5,1,0.5,0.5,0,0,0,0,0,0
    """
  with_files(xy_text, two_points, () => {
    expect run_command("segments stage scan") == CommandResult { stdout: expected + "\n" }
  })
}

test "triggers prints each one's place in the scan" with scenarios {
  expected = """
    trigger,time,exposure,motor.sx,motor.sy,scan,index,sample.x,sample.y
    0,0,1,0,0,pair,0 0,0,0
    1,1.5,1,0.5,0,pair,0 1,0.5,0
    """
  with_files(xy_text, two_points, () => {
    expect run_command("triggers stage scan") == CommandResult { stdout: expected + "\n" }
  })
}

const readme: [u8] = embed "../README.md"

// The lines as README.md sets them off from its text.
fn indented(lines: [Str]) -> Text { lines.map(line => "    {line}\n").join("") }

test "README.md shows what each command prints for its first scan" with scenarios {
  (command, pipe) = each(("check", ""), ("triggers", ""), ("segments", " | head -n 7"))
  printed = run_on(command, turned_stage(), map_scan()).stdout
  prompt = "$ tmp/main {command} examples/turned.stage examples/map.scan{pipe}"
  expect readme.contains("    {prompt}\n{indented(printed.lines().first_items(7))}\n")
}

test "the example in README.md has 6 triggers and 14 segments" with scenarios {
  scan = map_scan()
  expect run_on("check", turned_stage(), scan).stdout
    == "6 triggers, 14 segments, 2.398322497 s in all, 1.2 s exposed\n"
  expect run_on("triggers", turned_stage(), scan).stdout
    .contains("\n3,1.349156114,0.2,2.5,1.75,map,1 2,2,0.5\n")
}

test "a move with leeway is blended into the next" with scenarios {
  scan = "move x to 2 within 0.03125\nmove y to 2\n"
  expect run_on("segments", square_stage, scan).stdout.lines()[1..] == [
    "0,move,0,0.5,0,0.5,0,2,0,0,0,0",
    "1,move,0.5,0.5,0.5,1.5,2,2,0,0,0,0",
    "2,move,1,0.25,1.5,1.875,2,1,0,0,0,0",
    "3,blend,1.25,0.25,1.875,2,1,0,0,0.125,0,1",
    "4,move,1.5,0.25,2,2,0,0,0.125,0.5,1,2",
    "5,move,1.75,0.5,2,2,0,0,0.5,1.5,2,2",
    "6,move,2.25,0.5,2,2,0,0,1.5,2,2,0",
  ]
}

test "an axis that a scan doesn't name stays where a snake left it" with scenarios {
  scan = "# a map, and then a line\r\nscan map step y from 0 to 1 points 2  # rows\r"
    + "  step x from 0 to 1 points 2 snake exposure 5e-1\n"
    + "scan line step y from 1 to 2 points 2 exposure 1\n"
  expect run_on("triggers", square_stage, scan).stdout.lines()[1..] == [
    "0,0,0.5,0,0,map,0 0,0,0",
    "1,1.5,0.5,1,0,map,0 1,1,0",
    "2,3,0.5,1,1,map,1 1,1,1",
    "3,4.5,0.5,0,1,map,1 0,0,1",
    "4,5,1,0,1,line,0,0,1",
    "5,7,1,0,2,line,1,0,2",
  ]
}

test "a comment ends at a line break that's only a carriage return" with scenarios {
  with_files(xy_text, "scan a exposure 1 # dark\rscan b exposure 2\r", () => {
    expect run_command("check stage scan")
      == CommandResult { stdout: "2 triggers, 2 segments, 3 s in all, 3 s exposed\n" }
  })
}

test "a scan that's rejected at its very end prints nothing" with scenarios {
  command = each("check", "segments", "triggers")
  with_files(xy_text, two_points + "move x to 11", () => {
    stderr = "scanc: scan:5: the move needs motor sx at 11, past its travel limit of 10\n"
    expect run_command("{command} stage scan") == CommandResult { exit_code: 1, stderr }
  })
}

test "a mistake names its file" with scenarios {
  with_files(xy_text, "\nscan 5", () => {
    expect run_command("check stage scan")
      == CommandResult { exit_code: 1, stderr: "scanc: scan:2: expected a name, but found '5'\n" }
    expect run_command("check scan stage") == CommandResult {
      exit_code: 1,
      stderr: "scanc: scan:2: expected 'axis', but found 'scan'\n",
    }
  })
}

test "a row that's too fast, a repeated name and a tenth decimal place each exit with 1"
    with scenarios {
  (scan, problem) = each(
    ("scan dark exposure 1\nscan row fly x from 0 to 1 points 3 exposure 0.2", "speed 2.5"),
    ("scan dark exposure 1\nscan dark exposure 2", "already"),
    ("move x to 0.0000000001", "decimal"),
  )
  outcome = run_on(each("check", "triggers"), square_stage, scan)
  expect outcome.exit_code == 1 and outcome.stdout == "" and outcome.stderr.contains(problem)
}

test "a missing file or operand exits with 2" with scenarios {
  with_files(xy_text, two_points, () => {
    expect run_command("check stage x")
      == CommandResult { exit_code: 2, stderr: "scanc: \"x\": no such file or folder\n" }
    expect run_command("check stage").exit_code == 2
    expect run_command("--help").stdout.contains("usage")
  })
}

test "a reader that goes away ends the tool with 141" with scenarios {
  with_files(xy_text, two_points, () => {
    process = start_command("segments stage scan")
    process.close_output()
    expect process.wait_for_exit(1m) == 141
  })
}
