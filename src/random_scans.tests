// Runs model.tests's random scans through the command, and has audit.tests check what's printed.
import random { Rng }
import server/scenarios { CommandResult }
import ./audit { audit, expect_same_exposures }
import ./main { run_on }
import ./model

data Outputs { segments: CommandResult, triggers: CommandResult, totals: CommandResult }

fn outputs(stage_text: Str, scan_text: Str) -> Outputs {
  Outputs {
    segments: run_on("segments", stage_text, scan_text),
    triggers: run_on("triggers", stage_text, scan_text),
    totals: run_on("check", stage_text, scan_text),
  }
}

// Checks what's printed against the model. Returns it, or none if the scan was rejected.
fn audit_case(case: model.Case) -> Outputs? {
  printed = outputs(case.stage_text, case.scan_text)
  (segments, triggers, totals) = (printed.segments, printed.triggers, printed.totals)
  expect triggers.exit_code == segments.exit_code and totals.exit_code == segments.exit_code
  if segments.exit_code == 0 {
    // Rounding decides a case that's right at a limit.
    expect case.excess() < 1e-5 and case.idle_scan is none
    audit(case, segments.stdout, triggers.stdout, totals.stdout)
    return printed
  }

  expect segments.exit_code == 1 and segments.stdout == ""
  expect triggers == segments and totals == segments
  if case.idle_scan is some(name) and segments.stderr.contains("moves no motor") {
    expect segments.stderr.contains(": scan {name}: ")
  } else {
    expect segments.stderr.contains("limit of") and case.excess() > -1e-5
  }

  none
}

// `plain` is the same case with no clock and no backlash. If `case` is accepted, the two have to
// have the same exposures.
fn audit_variant(case: model.Case, plain: model.Case) -> Bool {
  after = audit_case(case) else return false
  before = outputs(plain.stage_text, plain.scan_text)
  expect_same_exposures(
    (before.segments.stdout, after.segments.stdout),
    (before.triggers.stdout, after.triggers.stdout),
  )
  true
}

// A quick run gives a test only a few generated seeds, and it would pass if all were rejected. So
// each kind of scan also has a test of its first seeds, which counts them.
fn count_seeds(seeds: Int, counts: fn(Int) -> Bool) -> Int {
  var count = 0
  for seed in 0..seeds {
    if counts(seed) { count += 1 }
  }

  count
}

// Each function that audits a seed's scan returns whether it was accepted.
fn audit_plain_scan(seed: Int, cancels: Bool = false) -> Bool {
  audit_case(model.random_case(seed, cancels)) is not none
}

test "a random scan keeps every rule, or is rejected for a limit that it passes" (seed: Int)
    with scenarios {
  _ = audit_plain_scan(seed)
}

test "the first 1,000 random scans keep every rule, and many are accepted and many rejected"
    with scenarios {
  set_time_limit(120s)
  expect 500 < count_seeds(1_000, seed => audit_plain_scan(seed)) < 900
}

test "a random scan along which terms cancel keeps every rule, or is rightly rejected" (seed: Int)
    with scenarios {
  _ = audit_plain_scan(seed, cancels: true)
}

test "the first 1,000 random scans whose terms cancel keep every rule, and some move no motor"
    with scenarios {
  set_time_limit(120s)
  expect count_seeds(1_000, seed => audit_plain_scan(seed, cancels: true)) > 500
  expect count_seeds(1_000, seed => model.random_case(seed, cancels: true).idle_scan is not none)
    > 30
}

const ticks = [0.000000001, 0.000000007, 0.00005, 0.001, 0.001, 0.004, 0.03, 0.1, 0.25, 1.0, 7.0]

fn audit_clocked_scan(seed: Int) -> Bool {
  plain = model.random_case(seed)
  audit_variant(plain.with_clock(ticks[seed.floor_mod(ticks.size)]), plain)
}

test "with a clock, a random scan keeps every rule, and has the same exposures" (seed: Int)
    with scenarios {
  _ = audit_clocked_scan(seed)
}

test "the first 1,000 random scans with a clock keep every rule, and the same exposures"
    with scenarios {
  set_time_limit(120s)
  expect 500 < count_seeds(1_000, seed => audit_clocked_scan(seed)) < 900
}

// Every second one has a clock too.
fn audit_backlash_scan(seed: Int, cancels: Bool = false) -> Bool {
  plain = model.random_case(seed, cancels)
  var case = plain.with_backlash(seed)
  if seed % 2 == 0 { case = case.with_clock(ticks[seed.floor_mod(ticks.size)]) }
  audit_variant(case, plain)
}

test "with backlash, a random scan keeps every rule, and has the same exposures" (seed: Int)
    with scenarios {
  _ = audit_backlash_scan(seed)
}

test "the first 1,000 random scans with backlash keep every rule, and the same exposures"
    with scenarios {
  set_time_limit(120s)
  expect 500 < count_seeds(1_000, seed => audit_backlash_scan(seed)) < 900
}

test "the first 500 random scans with backlash and terms that cancel keep every rule"
    with scenarios {
  set_time_limit(120s)
  expect count_seeds(500, seed => audit_backlash_scan(seed, cancels: true)) > 200
}

// The same words on the same lines, with any spaces, comments and kinds of line break.
fn laid_out_again(text: Str, edit rng: Rng) -> Text {
  spaces = [" ", "  ", "\t"]
  comments = ["", "#", "# move a0 to 0", "# 5 µm # or so"]
  breaks = ["\n", "\r\n", "\r"]
  var again = if rng.chance(0.2) { "\u{feff}" } else { "" }
  for line in text.lines() {
    for word in line.words() { again.add("{spaces[rng.below(spaces.size)]}{word}") }
    again.add("{comments[rng.below(comments.size)]}{breaks[rng.below(breaks.size)]}")
  }

  again
}

test "spaces, comments and line breaks change neither the output nor a rejection's line"
    with scenarios {
  for seed in 0..100 {
    var rng = random.new(seed)
    case = model.random_case(seed)
    stage_text = laid_out_again(case.stage_text, edit rng)
    scan_text = laid_out_again(case.scan_text, edit rng)
    expect outputs(stage_text, scan_text) == outputs(case.stage_text, case.scan_text)
  }
}
