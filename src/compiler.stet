// Lowers a script to segments and triggers.
//
// They're handed over as they're made, in order of time, so a long scan needs no more memory than a
// short one. A rejection can therefore come after some have been handed over.
part compiler_terms

import ./aim {
  aims, aims_spec, are_on_aims, has_no_idle_level, is_flown_spec, is_idle, sweep_moves_only_flown,
}
import ./backlash { Approach, ends_upward }
import ./exposure { exposes_its_point, step_exposes_its_point }
import ./grid
import ./planner
import ./runway { Runway, starts_run_up }
import ./script { Action, Move, Pass, Scan, Statement, are_left_at }
import ./stage { Motor, Stage }
import ./sweep { Sweep, is_steady }
import ./timeline { Segment, State, Timeline, TooLong, are_still }
import ./trip { Waypoint }
import ./units { Position, Seconds }

// The start of one exposure, and the requested point that it measures.
pub data Trigger {
  time: Seconds,
  exposure: Seconds,
  positions: List<Position>,  // where the motors are when it fires
  scan: Text,
  index: List<Int>,
  point: List<Position>,  // in the sample's coordinates
}

pub type Event = segment(Segment) | trigger(Trigger)

// Why the statement on this line can't be carried out.
pub data Rejection { line: Int, message: Text }

type Compiler {
  stage: Stage,
  timeline: Timeline,
  line: Int = 1,
  held: List<Position>,      // the last point requested, for the axes that a statement doesn't name
  departure: Runway,         // how to stop after the last measurement
  via: List<Waypoint> = [],  // the moves since then, which wait for what comes next
}
  claim @timeline.motors == @stage.motors and @timeline.timing == @stage.timing

pub fn compile<E>(stage: Stage, script: [Statement], emit: fn(Event) fails E) {
  // Each statement is carried out once and in order, from where the earlier ones left the axes.
  claim before Compiler.scan(compiler, scan, _) {
    compiler.is_due(stage, script, :scan(scan))
  } except [emit]

  claim before Compiler.move(compiler, move) {
    compiler.is_due(stage, script, :move(move))
  } except [emit]

  claim if succeeds { statements_begun() == script.size } except [emit]
  claim never uses fire except [Compiler.scan, emit]

  // One that's rejected is never skipped, or left half done.
  claim if succeeds { Compiler.scan never failed and Compiler.move never failed } except [emit]

  // No exposure starts until the one before has ended, even if that was in another row or scan.
  claim before fire(trigger, _) { is_detector_free(trigger.time) } except [emit]

  // The segments start at rest at the stage file's position, join up, and end at rest.
  claim before drive(segment, _) {
    if drive called {
      last drive(previous, _) returned _
        and segment.before == previous.after
        and segment.start.units == previous.start.units + previous.duration.units
    } else {
      segment.start == 0
        and are_still(segment.before)
        and stage.is_on(
          stage.axes.map(axis => axis.start),
          segment.before.map(state => state.position),
        )
    }
  } except [emit]

  claim if succeeds and drive called {
    last drive(segment, _) returned _ and are_still(segment.after)
  } except [emit]

  // Each keeps the limits in the stage file.
  claim before drive(segment, _) { segment.keeps_limits(stage.motors) } except [emit]

  // Each starts and ends on a tick of its clock.
  claim before drive(segment, _) {
    if stage.timing is :clocked(tick) {
      segment.start.units % tick.units == 0 and segment.duration.units % tick.units == 0
    }
  } except [emit]

  start = stage.locate(stage.start()) catch _ { panic("a stage file's start is within its travel") }
  var compiler = Compiler {
    stage,
    timeline: Timeline(stage.motors, start, stage.timing),
    held: stage.start(),
    departure: Runway.still(start),
  }

  spec at_start = compiler.timeline
  {
    for done, statement in script {
      invariant comes_next(at_start, compiler.timeline.now, compiler.timeline.states)
      invariant is_detector_free(compiler.timeline.now)
      invariant statements_begun() == done and compiler.stage == stage
      invariant are_left_at(stage.axes, script[..done], compiler.held)

      compiler.line = statement.line
      match statement.action {
        :scan(scan) => compiler.scan(scan, emit)
        :move(move) => compiler.move(move)
      }
    }

    end = compiler.via.last()?.place else compiler.departure.rest
    compiler.go_to(Runway.still(end), emit)
  } catch TooLong(_) {
    fail Rejection { line: compiler.line, message: "the run would take over 31 years" }
  }
}

fn Compiler.move(edit self, move: Move) {
  claim @stage == old @stage and move.asks_for(old @held, @held)

  // It joins the end of the queue, so that moves stay in order.
  claim if succeeds {
    @via.last() is some(waypoint)
      and @via == old @via + [waypoint]
      and @stage.is_on(@held, waypoint.place)
      and waypoint.within == move.within
  }

  @held = move.point(@held)
  place = @stage.locate(@held) catch overtravel {
    fail Rejection { line: @line, message: "the move needs {overtravel.message()}" }
  }

  @via.push(Waypoint { place, within: move.within })
}

fn Compiler.scan<E>(edit self, scan: Scan, emit: fn(Event) fails E) {
  spec stage = old @stage
  spec held = old @held
  spec at_start = old @timeline

  // Each point gets one trigger. grid.stet proves that the indexes are the requested ones.
  claim before fire(trigger, _) { is_for(trigger, scan, held, fire.calls.size) } except [emit]
  claim if succeeds { fire.calls.size == grid.point_count(scan.levels) } except [emit]

  // A level that would give one place several labels is never measured.
  claim before fire(_, _) { has_no_idle_level(scan, stage.motors) } except [emit]

  // Each trigger fires in a steady sweep, and exposes its own point.
  claim before fire(_, _) { is_in_steady_sweep(stage, scan) } except [emit]
  claim before fire(trigger, _) { is_centered(trigger, stage, scan) } except [emit]
  claim before fire(trigger, _) { scan.flies or is_standing(trigger, stage, scan) } except [emit]

  // Backlash is taken up just where it's due, so no motor with any is sent down onto its place.
  claim before Compiler.measure(compiler, sweep, settle, _) {
    compiler.has_due_stops(stage, scan, old @via, sweep)
      and starts_run_up(stage.motors, sweep.start, settle, stage.timing, sweep.run_up.rest)
      and moves_only_flown(scan, stage.motors, sweep)
      and ends_upward(scan, stage.motors, compiler.timeline.states, compiler.via, sweep.start)
  } except [emit]

  // The scan carries on from the statement before, and the next can carry on from it.
  claim before drive(segment, _) { extends(at_start, segment) } except [emit]
  claim before fire(trigger, _) {
    trigger.time >= at_start.now and is_detector_free(trigger.time)
  } except [emit]

  claim if succeeds {
    comes_next(at_start, @timeline.now, @timeline.states) and is_detector_free(@timeline.now)
  } except [emit]

  claim @stage == stage and if succeeds { scan.asks_for(held, scan.last_index(), @held) }

  @check_levels(scan)
  size = grid.size(scan.levels) else panic("a scan file's grids can be counted")
  settle = @stage.timing.round_up(scan.settle)
  count = scan.points_per_sweep()
  for number in 0..size / count {
    invariant fire.calls.size == number * count and scan.leaves(held, @held)
    invariant number > 0 or (@via == old @via and @held == held)
    invariant number == 0 or @is_after(scan, held, number * count - 1)
    invariant @timeline.now >= at_start.now and is_detector_free(@timeline.now)
    invariant comes_next(at_start, @timeline.now, @timeline.states)

    pass = scan.pass(@held, number)
    sweep = @sweep(scan, pass, settle)
    @take_up_backlash(scan, pass, sweep)
    time = @measure(sweep, settle, emit)
    @fire_triggers(scan, pass, sweep, time, emit)
    @held = pass.end
  }
}

// Rejects the scan if it has a level whose ends differ, but that moves no motor.
fn Compiler.check_levels(self, scan: Scan) {
  claim succeeds == has_no_idle_level(scan, @stage.motors)

  level = scan.spans.first_where(spans => is_idle(spans, @stage.motors)) else return
  axes = level.map(span => @stage.axes[span.axis].name).join(", ")
  fail Rejection { line: @line, message: "scan {scan.name}: the level along {axes} moves no motor" }
}

// The sweep that measures this pass.
fn Compiler.sweep(self, scan: Scan, pass: Pass, settle: Seconds) -> Sweep {
  proved require scan.has_pass(@held, pass)
  claim if succeeds { measures(result, @stage, scan, pass) }

  proof sweep_moves_only_flown(scan, @stage.motors, @held, pass)
  count = scan.points_per_sweep()
  from = aims(scan, @stage.motors, pass.start)

  // A stepped point is both ends of its pass, so its aims are only worked out once.
  to = if pass.start == pass.end { from[..] } else { aims(scan, @stage.motors, pass.end)[..] }
  Sweep(@stage, from, to, count, scan.exposure * count, settle) catch obstacle {
    fail @rejection(scan, pass, obstacle.message())
  }
}

// The way to a pass's sweep. The motors haven't left the sweep before yet.
fn Compiler.approach(self, scan: Scan, pass: Pass, sweep: Sweep) -> Approach {
  Approach {
    scan,
    motors: @stage.motors,
    previous: if pass.number == 0 { none } else { @timeline.states },
    rest: sweep.run_up.rest,
  }
}

// Adds a stop below the sweep, if it needs one.
fn Compiler.take_up_backlash(edit self, scan: Scan, pass: Pass, sweep: Sweep) {
  proved require sweep.run_up.rest.size == @stage.motors.size
  claim identical(self, Compiler { ..old self, via: @via })
  claim if succeeds { @approach(scan, pass, sweep).adds_stop(old @via, @via) }

  below = @approach(scan, pass, sweep).stop() catch overtravel {
    fail @rejection(scan, pass, "needs to take up backlash from {overtravel.message()}")
  }

  if below is some(place) { @via.push(Waypoint { place }) }
}

// Rejects the scan for a problem with one row or stepped point.
fn Compiler.rejection(self, scan: Scan, pass: Pass, problem: Str) -> Rejection {
  place = if scan.flies { "the row that starts at point" } else { "point" }
  Rejection { line: @line, message: "scan {scan.name}: {place} {pass.index} {problem}" }
}

// Fires a trigger for each point of the pass, whose exposures begin at `time`.
fn Compiler.fire_triggers<E>(
  self,
  scan: Scan,
  pass: Pass,
  sweep: Sweep,
  time: Seconds,
  emit: fn(Event) fails E,
) {
  proved require scan.has_pass(@held, pass) and measures(sweep, @stage, scan, pass)
  claim before fire(trigger, _) {
    is_next_step(trigger, @stage, scan, @held, pass, sweep, time)
  } except [emit]

  claim if succeeds {
    fire.calls.size == scan.points_per_sweep()
      and is_detector_free(time + sweep.duration)
      and is_at_last_point(scan, @stage.motors, sweep.run_out.states)
  } except [emit]

  count = scan.points_per_sweep()
  for step in 0..count {
    invariant fire.calls.size == step and is_detector_free(time + scan.exposure * step)
    invariant step == 0 or is_at_last_point(scan, @stage.motors, sweep.run_out.states)

    index = grid.index_at(scan.levels, pass.number * count + step)
    trigger = Trigger {
      time: time + scan.exposure * step,
      exposure: scan.exposure,
      positions: sweep.positions_at(step, count),
      scan: scan.name,
      point: scan.point(@held, index),
      index,
    }

    proof step_exposes_its_point(@stage, scan, @held, pass, sweep, time, step, trigger)
    proof trigger_finds_motors_still(@stage, scan, @held, pass, sweep, step, trigger)
    fire(trigger, emit)
  }
}

// Goes to a sweep and carries it out. Returns the time at which its exposures begin.
fn Compiler.measure<E>(
  edit self,
  sweep: Sweep,
  settle: Seconds,
  emit: fn(Event) fails E,
) -> Seconds {
  proved require settle >= 0 and sweep.is_led_into(settle)
  proved require is_steady(@stage.motors, sweep.start, sweep.end, sweep.duration)
  proved require @stage.timing.is_on_tick(settle) and sweep.ends_on_tick(@stage.timing)
  claim @stage == old @stage and @held == old @held
  claim before drive(segment, _) { extends(old @timeline, segment) } except [emit]
  claim if succeeds { comes_next(old @timeline, @timeline.now, @timeline.states) } except [emit]
  claim if succeeds {
    last drive(row, _) returned _
      and carries_out(row, sweep)
      and row.start == result
      and result >= old @timeline.now
      and has_settled(row, settle)
  } except [emit]

  claim before planner.plan(_, _, via, _, _) { via == old @via } except [emit]
  claim if succeeds { @via.is_empty() }

  @go_to(sweep.run_up, emit)
  if settle > 0 { drive(@timeline.advance(:settle, settle, sweep.start), emit) }

  time = @timeline.now
  drive(@timeline.advance(:measure, sweep.duration + sweep.overrun, sweep.run_out.states), emit)
  @departure = sweep.run_out
  time
}

fn Compiler.go_to<E>(edit self, arrival: Runway, emit: fn(Event) fails E) {
  claim @stage == old @stage and @held == old @held
  claim before drive(segment, _) { extends(old @timeline, segment) } except [emit]
  claim if succeeds { comes_next(old @timeline, @timeline.now, @timeline.states) } except [emit]
  claim @timeline.now >= old @timeline.now
  claim if succeeds { @timeline.states == arrival.states and @via.is_empty() }

  for phase in planner.plan(@stage.motors, @departure, @via, arrival, @stage.timing) {
    invariant comes_next(old @timeline, @timeline.now, @timeline.states)

    drive(@timeline.advance(phase.kind, phase.duration, phase.end), emit)
  }

  // The planner works in floats, so this is checked and not proved.
  if @timeline.states != arrival.states { panic("a planned path doesn't reach its end") }
  @via.clear()
}

// Every trigger goes through here, so that claims can count them.
fn fire<E>(take trigger: Trigger, emit: fn(Event) fails E) { emit(:trigger(trigger)) }

// And every segment goes through here.
fn drive<E>(take segment: Segment, emit: fn(Event) fails E) { emit(:segment(segment)) }
