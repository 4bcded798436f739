// Lowers a script to segments and triggers.
//
// They're handed over as they're made, in order of time, so a long scan needs no more memory than a
// short one. A rejection can therefore come after some have been handed over.
import ./backlash { Approach, ends_upward }
import ./exposure { exposes_its_point, step_exposes_its_point, sweep_moves_only_flown }
import ./grid
import ./planner { Waypoint }
import ./runway { Runway, starts_run_up }
import ./script { Action, Move, Scan, Statement, are_left_at }
import ./stage { Motor, Stage }
import ./sweep { Sweep, is_steady }
import ./timeline { Segment, State, Timeline, TooLong, are_still }
import ./units { Position, Seconds, is_on_tick, is_rounded_up, whole_ticks }

// The start of one exposure, and the requested point that it measures.
pub data Trigger {
  time: Seconds,
  exposure: Seconds,
  positions: List<Position>,  // where the motors are when it fires
  scan: Text,
  index: List<Int>,
  point: List<Position>,  // in the sample's coordinates
}

pub type Event = segment(Segment) | trigger(Trigger)

// Why the statement on this line can't be carried out.
pub data Rejection { line: Int, message: Text }

type Compiler {
  stage: Stage,
  timeline: Timeline,
  line: Int = 1,
  held: List<Position>,      // the last point requested, for the axes that a statement doesn't name
  departure: Runway,         // how to stop after the last measurement
  via: List<Waypoint> = [],  // the moves since then, which wait for what comes next
}
  claim @timeline.motors == @stage.motors and @timeline.tick == @stage.tick()

pub fn compile<E>(stage: Stage, script: [Statement], emit: fn(Event) fails E) {
  // Each statement is carried out once and in order, from where the earlier ones left the axes.
  claim before Compiler.scan(compiler, scan, _) {
    compiler.is_due(stage, script, :scan(scan))
  } except [emit]

  claim before Compiler.move(compiler, move) {
    compiler.is_due(stage, script, :move(move))
  } except [emit]

  claim if succeeds { statements_begun() == script.size } except [emit]
  claim never uses fire except [Compiler.scan, emit]

  // One that's rejected is never skipped, or left half done.
  claim if succeeds { Compiler.scan never failed and Compiler.move never failed } except [emit]

  // No exposure starts until the one before has ended, even if that was in another row or scan.
  claim before fire(trigger, _) { is_detector_free(trigger.time) } except [emit]

  // The segments start at rest at the stage file's position, join up, and end at rest.
  claim before drive(segment, _) {
    if drive called {
      last drive(previous, _) returned _
        and segment.before == previous.after
        and segment.start.units == previous.start.units + previous.duration.units
    } else {
      segment.start == 0
        and are_still(segment.before)
        and stage.is_on(
          stage.axes.map(axis => axis.start),
          segment.before.map(state => state.position),
        )
    }
  } except [emit]

  claim if succeeds and drive called {
    last drive(segment, _) returned _ and are_still(segment.after)
  } except [emit]

  // Each keeps the limits in the stage file.
  claim before drive(segment, _) { segment.keeps_limits(stage.motors) } except [emit]

  // Each starts and ends on a tick of its clock.
  claim before drive(segment, _) {
    if stage.clock is some(tick) {
      is_on_tick(segment.start, tick) and is_on_tick(segment.duration, tick)
    }
  } except [emit]

  start = stage.locate(stage.start()) catch _ { panic("a stage file's start is within its travel") }
  var compiler = Compiler {
    stage,
    timeline: Timeline(stage.motors, start, stage.tick()),
    held: stage.start(),
    departure: Runway.still(start),
  }

  spec at_start = compiler.timeline
  {
    for done, statement in script {
      invariant comes_next(at_start, compiler.timeline.now, compiler.timeline.states)
      invariant is_detector_free(compiler.timeline.now)
      invariant statements_begun() == done and compiler.stage == stage
      invariant are_left_at(stage.axes, script[..done], compiler.held)

      compiler.line = statement.line
      match statement.action {
        :scan(scan) => compiler.scan(scan, emit)
        :move(move) => compiler.move(move)
      }
    }

    end = compiler.via.last()?.place else compiler.departure.rest
    compiler.go_to(Runway.still(end), emit)
  } catch TooLong(_) {
    fail Rejection { line: compiler.line, message: "the run would take over 31 years" }
  }
}

spec fn statements_begun() -> Int { Compiler.scan.calls.size + Compiler.move.calls.size }

spec fn Compiler.is_due(self, stage: Stage, script: [Statement], action: Action) -> Bool {
  done = statements_begun()
  done < script.size
    and script[done].action == action
    and @stage == stage
    and are_left_at(stage.axes, script[..done], @held)
}

fn Compiler.move(edit self, move: Move) {
  claim @stage == old @stage and move.asks_for(old @held, @held)

  // It joins the end of the queue, so that moves stay in order.
  claim if succeeds {
    @via.last() is some(waypoint)
      and @via == old @via + [waypoint]
      and @stage.is_on(@held, waypoint.place)
      and waypoint.within == move.within
  }

  @held = move.point(@held)
  place = @stage.locate(@held) catch overtravel {
    fail Rejection { line: @line, message: "the move needs {overtravel.message()}" }
  }

  @via.push(Waypoint { place, within: move.within })
}

fn Compiler.scan<E>(edit self, scan: Scan, emit: fn(Event) fails E) {
  // grid.stet proves that these indexes are the requested points, each once.
  claim before fire(trigger, _) {
    trigger.index == grid.index_of(scan.levels, fire.calls.size)
  } except [emit]

  claim if succeeds { fire.calls.size == grid.point_count(scan.levels) } except [emit]

  // A level that would give one place several labels is never measured.
  claim before fire(_, _) { scan.has_no_idle_level(old @stage.motors) } except [emit]

  // Each one carries the point that the scan asks for at its index.
  claim before fire(trigger, _) {
    scan.asks_for(old @held, trigger.index, trigger.point)
      and trigger.scan == scan.name
      and trigger.exposure == scan.exposure
  } except [emit]

  // It fires in the latest segment, whose velocity is constant and had room for its runways. That
  // segment is a sweep, carried on to the next tick.
  claim before fire(_, _) {
    last drive(row, _) returned _
      and last Compiler.sweep(settle: settling) returned sweep
      and is_rounded_up(settling, scan.settle, (old @stage).tick())
      and carries_out(row, sweep)
      and sweep.ends_on_tick((old @stage).tick())
      and is_steady(old @stage.motors, sweep.start, sweep.end, sweep.duration)
      and sweep.has_runways(old @stage, settling)
      and has_settled(row, settling)
  } except [emit]

  // The exposures follow each other through that sweep, and each is centered on its point.
  claim before fire(trigger, _) {
    count = scan.points_per_sweep()
    last drive(row, _) returned _
      and last Compiler.sweep returned sweep
      and sweep.duration.units == scan.exposure.units * count
      and trigger.time.units == row.start.units + scan.exposure.units * (fire.calls.size % count)
      and exposes_its_point(
        trigger,
        scan,
        old @stage.motors,
        row.start,
        sweep.duration,
        sweep.start,
        sweep.end,
      )
  } except [emit]

  // At a stepped point the motors stand still, at their formulas' values.
  claim before fire(trigger, _) {
    scan.flies
      or (last drive(row, _) returned _
        and row.before == row.after
        and row.before == trigger.positions.map(position => State { position })
        and scan.is_aimed_at(old @stage.motors, trigger.point, trigger.positions))
  } except [emit]

  // The way to a sweep is by the moves before the scan, and then any stop to take up backlash.
  claim before Compiler.measure(compiler, sweep, _, _) {
    (motors, states, rest) = (old @stage.motors, compiler.timeline.states, sweep.run_up.rest)
    if fire.calls.size == 0 {
      Approach { scan, motors, previous: none, rest }.adds_stop(old @via, compiler.via)
    } else {
      is_at_last_point(scan, motors, states)
        and Approach { scan, motors, previous: states, rest }.adds_stop([], compiler.via)
    }
  } except [emit]

  // That stop is counted from where the shortest run-up starts. A motor that isn't flown
  // stands still from there to the sweep's end.
  claim before Compiler.measure(_, sweep, settling, _) {
    starts_run_up(old @stage.motors, sweep.start, settling, (old @stage).tick(), sweep.run_up.rest)
      and moves_only_flown(scan, old @stage.motors, sweep)
  } except [emit]

  // No motor with backlash is ever sent down onto a place where it stands during an exposure.
  claim before Compiler.measure(compiler, sweep, _, _) {
    ends_upward(scan, old @stage.motors, compiler.timeline.states, compiler.via, sweep.start)
  } except [emit]

  claim before drive(segment, _) {
    comes_next(old @timeline, segment.start, segment.before)
  } except [emit]

  claim if succeeds { comes_next(old @timeline, @timeline.now, @timeline.states) } except [emit]
  claim before fire(trigger, _) {
    trigger.time >= old @timeline.now and is_detector_free(trigger.time)
  } except [emit]

  claim if succeeds { is_detector_free(@timeline.now) } except [emit]
  claim @stage == old @stage
  claim if succeeds { scan.asks_for(old @held, scan.last_index(), @held) }

  if scan.idle_level(@stage.motors) is some(level) {
    axes = scan.spans[level].map(span => @stage.axes[span.axis].name).join(", ")
    fail Rejection {
      line: @line,
      message: "scan {scan.name}: the level along {axes} moves no motor",
    }
  }

  size = grid.size(scan.levels) else panic("a scan file's grids can be counted")
  count = scan.points_per_sweep()
  settle = whole_ticks(scan.settle, @stage.tick())
  for sweeps_done in 0..size / count {
    invariant fire.calls.size == sweeps_done * count
    invariant if sweeps_done == 0 { @via == old @via } else { @via.is_empty() }
    invariant sweeps_done == 0 or is_at_last_point(scan, @stage.motors, @timeline.states)
    invariant @timeline.now >= old @timeline.now
    invariant is_detector_free(@timeline.now)
    invariant comes_next(old @timeline, @timeline.now, @timeline.states)
    invariant scan.leaves(old @held, @held)
    invariant if sweeps_done > 0 {
      scan.asks_for(old @held, grid.index_of(scan.levels, sweeps_done * count - 1), @held)
    }

    first = sweeps_done * count
    first_index = grid.index_at(scan.levels, first)
    spec held_before = @held
    start = scan.point(@held, first_index)
    end = if count == 1 {
      copy start
    } else {
      scan.point(@held, grid.index_at(scan.levels, first + count - 1))
    }

    sweep = @sweep(scan, first_index, start, end, settle)
    proof sweep_moves_only_flown(scan, @stage.motors, old @held, sweeps_done, start, end)
    prove moves_only_flown(scan, @stage.motors, sweep)
    approach = Approach {
      scan,
      motors: @stage.motors,
      previous: if sweeps_done == 0 { none } else { @timeline.states },
      rest: sweep.run_up.rest,
    }

    below = approach.stop() catch e {
      fail @rejection(scan, first_index, "needs to take up backlash from {e.message()}")
    }

    if below is some(place) { @via.push(Waypoint { place }) }
    time = @measure(sweep, settle, emit)
    for step in 0..count {
      invariant fire.calls.size == first + step
      invariant is_detector_free(time + scan.exposure * step)
      invariant step == 0 or is_at_last_point(scan, @stage.motors, @timeline.states)
      invariant step > 0 or @held == held_before
      invariant scan.leaves(old @held, @held)
      invariant if step > 0 {
        scan.asks_for(old @held, grid.index_of(scan.levels, first + step - 1), @held)
      }

      index = grid.index_at(scan.levels, first + step)
      @held = scan.point(@held, index)
      trigger = Trigger {
        time: time + scan.exposure * step,
        exposure: scan.exposure,
        positions: sweep.positions_at(step, count),
        scan: scan.name,
        index,
        point: copy @held,
      }

      proof step_exposes_its_point(
        @stage,
        scan,
        old @held,
        sweeps_done,
        start,
        end,
        sweep,
        time,
        step,
        trigger,
      )
      prove scan.flies or trigger.index == first_index
      prove scan.flies or trigger.point == start
      prove scan.flies or trigger.positions == sweep.start.map(state => state.position)
      prove scan.flies or scan.is_aimed_at(@stage.motors, trigger.point, trigger.positions)
      proof stays_at_trigger(scan, @stage.motors, sweep, step, count, trigger.positions)
      fire(trigger, emit)
    }
  }
}

// Every trigger goes through here, so that claims can count them.
fn fire<E>(take trigger: Trigger, emit: fn(Event) fails E) { emit(:trigger(trigger)) }

// And every segment goes through here.
fn drive<E>(take segment: Segment, emit: fn(Event) fails E) { emit(:segment(segment)) }

// Whether this is when and how the latest segment ended, or how `earlier` does if there's been
// none.
spec fn comes_next(earlier: Timeline, time: Seconds, states: [State]) -> Bool {
  if drive called {
    last drive(segment, _) returned _
      and time.units == segment.start.units + segment.duration.units
      and states == segment.after
  } else {
    time == earlier.now and states == earlier.states
  }
}

// Whether the latest exposure, if there's been one, has ended by this time.
spec fn is_detector_free(time: Seconds) -> Bool {
  not fire called
    or (last fire(trigger, _) returned _
      and trigger.time.units + trigger.exposure.units <= time.units)
}

// Whether the motors that aren't flown are standing where the latest trigger fired.
spec fn is_at_last_point(scan: Scan, motors: [Motor], states: [State]) -> Bool {
  last fire(trigger, _) returned _ and stand_at(scan, motors, states, trigger.positions)
}

spec fn stand_at(scan: Scan, motors: [Motor], states: [State], positions: [Position]) -> Bool {
  states.size == motors.size and positions.size == motors.size and every m, motor in motors {
    scan.is_flown(motor) or (states[m].position == positions[m] and states[m].velocity == 0)
  }
}

spec fn moves_only_flown(scan: Scan, motors: [Motor], sweep: Sweep) -> Bool {
  every m, motor in motors { scan.is_flown(motor) or sweep.holds_still(m) }
}

proof fn stays_at_trigger(
  scan: Scan,
  motors: [Motor],
  sweep: Sweep,
  step: Int,
  count: Int,
  positions: [Position],
) {
  require count >= 1, sweep.start.size == motors.size, sweep.run_out.states.size == motors.size
  require moves_only_flown(scan, motors, sweep), sweep.is_at(step, count, positions)
  claim stand_at(scan, motors, sweep.run_out.states, positions)
}

spec fn carries_out(row: Segment, sweep: Sweep) -> Bool {
  row.kind == :measure
    and row.duration.units == sweep.duration.units + sweep.overrun.units
    and row.before == sweep.start
    and row.after == sweep.run_out.states
}

// Whether the motors have held the row's velocity for this long when it starts.
spec fn has_settled(row: Segment, settle: Seconds) -> Bool {
  settle == 0 or any drive(hold, _) returned _ {
    hold.duration == settle
      and hold.start.units + settle.units == row.start.units
      and hold.after == row.before
      and hold.before.size == row.before.size
      and every m, state in hold.before { state.velocity == row.before[m].velocity }
  }
}

// The sweep whose first point is `start`, which has this index, and whose last is `end`.
fn Compiler.sweep(
  self,
  scan: Scan,
  index: [Int],
  start: [Position],
  end: [Position],
  settle: Seconds,
) -> Sweep {
  claim if succeeds {
    result.duration == scan.exposure * scan.points_per_sweep()
      and result.covers(
        @stage,
        scan.aims(@stage.motors, start),
        scan.aims(@stage.motors, end),
        scan.points_per_sweep(),
      )
      and result.is_led_into(settle)
      and is_steady(@stage.motors, result.start, result.end, result.duration)
      and result.has_runways(@stage, settle)
      and result.ends_on_tick(@stage.tick())
      and starts_run_up(@stage.motors, result.start, settle, @stage.tick(), result.run_up.rest)
  }

  claim if succeeds {
    every m, motor in @stage.motors {
      scan.aim(motor, start) != scan.aim(motor, end) or result.holds_still(m)
    }
  }

  count = scan.points_per_sweep()
  from = scan.convert(@stage.motors, start)
  to = if start == end { copy from } else { scan.convert(@stage.motors, end) }
  Sweep(@stage, from, to, count, scan.exposure * count, settle) catch obstacle {
    fail @rejection(scan, index, obstacle.message())
  }
}

// Rejects the scan for a problem with the row or the stepped point at this index.
fn Compiler.rejection(self, scan: Scan, index: [Int], problem: Str) -> Rejection {
  place = if scan.flies { "the row that starts at point" } else { "point" }
  Rejection { line: @line, message: "scan {scan.name}: {place} {index} {problem}" }
}

// Goes to a sweep and carries it out. Returns the time at which its exposures begin.
fn Compiler.measure<E>(
  edit self,
  sweep: Sweep,
  settle: Seconds,
  emit: fn(Event) fails E,
) -> Seconds {
  proved require settle >= 0 and sweep.is_led_into(settle)
  proved require is_steady(@stage.motors, sweep.start, sweep.end, sweep.duration)
  proved require is_on_tick(settle, @stage.tick()) and sweep.ends_on_tick(@stage.tick())
  claim @stage == old @stage and @held == old @held
  claim before drive(segment, _) {
    comes_next(old @timeline, segment.start, segment.before)
  } except [emit]

  claim if succeeds { comes_next(old @timeline, @timeline.now, @timeline.states) } except [emit]
  claim if succeeds {
    last drive(row, _) returned _
      and carries_out(row, sweep)
      and row.start == result
      and result >= old @timeline.now
      and has_settled(row, settle)
  } except [emit]

  claim before planner.plan(_, _, via, _, _) { via == old @via } except [emit]
  claim if succeeds { @via.is_empty() }

  @go_to(sweep.run_up, emit)
  if settle > 0 { drive(@timeline.advance(:settle, settle, sweep.start), emit) }

  time = @timeline.now
  drive(@timeline.advance(:measure, sweep.duration + sweep.overrun, sweep.run_out.states), emit)
  @departure = sweep.run_out
  time
}

fn Compiler.go_to<E>(edit self, arrival: Runway, emit: fn(Event) fails E) {
  claim @stage == old @stage and @held == old @held
  claim before drive(segment, _) {
    comes_next(old @timeline, segment.start, segment.before)
  } except [emit]

  claim if succeeds { comes_next(old @timeline, @timeline.now, @timeline.states) } except [emit]
  claim @timeline.now >= old @timeline.now
  claim if succeeds { @timeline.states == arrival.states and @via.is_empty() }

  for phase in planner.plan(@stage.motors, @departure, @via, arrival, @stage.clock) {
    invariant comes_next(old @timeline, @timeline.now, @timeline.states)

    drive(@timeline.advance(phase.kind, phase.duration, phase.end), emit)
  }

  // The planner works in floats, so this is checked and not proved.
  if @timeline.states != arrival.states { panic("a planned path doesn't reach its end") }
  @via.clear()
}
