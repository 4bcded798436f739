// The terms that compiler.stet's claims use, and one lemma. None of this is built.
part of compiler

spec fn statements_begun() -> Int { Compiler.scan.calls.size + Compiler.move.calls.size }

spec fn Compiler.is_due(self, stage: Stage, script: [Statement], action: Action) -> Bool {
  done = statements_begun()
  done < script.size
    and script[done].action == action
    and @stage == stage
    and are_left_at(stage.axes, script[..done], @held)
}

// Whether this is when and how the latest segment ended, or how `earlier` does if there's been
// none.
spec fn comes_next(earlier: Timeline, time: Seconds, states: [State]) -> Bool {
  if drive called {
    last drive(segment, _) returned _
      and time.units == segment.start.units + segment.duration.units
      and states == segment.after
  } else {
    time == earlier.now and states == earlier.states
  }
}

// Whether the segment comes next, keeps the limits, and starts and ends on a tick.
spec fn extends(earlier: Timeline, segment: Segment) -> Bool {
  comes_next(earlier, segment.start, segment.before)
    and segment.keeps_limits(earlier.motors)
    and earlier.timing.is_on_tick(segment.start)
    and earlier.timing.is_on_tick(segment.duration)
}

// Whether the latest exposure, if there's been one, has ended by this time.
spec fn is_detector_free(time: Seconds) -> Bool {
  not fire called
    or (last fire(trigger, _) returned _
      and trigger.time.units + trigger.exposure.units <= time.units)
}

// Whether the motors that aren't flown are standing where the latest trigger fired.
spec fn is_at_last_point(scan: Scan, motors: [Motor], states: [State]) -> Bool {
  last fire(trigger, _) returned _ and stand_at(scan, motors, states, trigger.positions)
}

// Whether the scan, which found the axes at `held`, has left them at the point of this visit, with
// no waypoint to come.
spec fn Compiler.is_after(self, scan: Scan, held: [Position], visit: Int) -> Bool {
  @via.is_empty()
    and scan.asks_for(held, grid.index_of(scan.levels, visit), @held)
    and is_at_last_point(scan, @stage.motors, @timeline.states)
}

spec fn stand_at(scan: Scan, motors: [Motor], states: [State], positions: [Position]) -> Bool {
  states.size == motors.size and positions.size == motors.size and every m, motor in motors {
    is_flown_spec(scan, motor) or (states[m].position == positions[m] and states[m].velocity == 0)
  }
}

spec fn moves_only_flown(scan: Scan, motors: [Motor], sweep: Sweep) -> Bool {
  every m, motor in motors { is_flown_spec(scan, motor) or sweep.holds_still(m) }
}

spec fn carries_out(row: Segment, sweep: Sweep) -> Bool {
  row.kind == :measure
    and row.duration.units == sweep.duration.units + sweep.overrun.units
    and row.before == sweep.start
    and row.after == sweep.run_out.states
}

// Whether the motors have held the row's velocity for this long when it starts.
spec fn has_settled(row: Segment, settle: Seconds) -> Bool {
  settle == 0 or any drive(hold, _) returned _ {
    hold.duration == settle
      and hold.start.units + settle.units == row.start.units
      and hold.after == row.before
      and hold.before.size == row.before.size
      and every m, state in hold.before { state.velocity == row.before[m].velocity }
  }
}

// Whether the trigger carries the point that the scan asks for after this many others.
spec fn is_for(trigger: Trigger, scan: Scan, held: [Position], visit: Int) -> Bool {
  trigger.index == grid.index_of(scan.levels, visit)
    and scan.asks_for(held, trigger.index, trigger.point)
    and trigger.scan == scan.name
    and trigger.exposure == scan.exposure
}

// Whether the sweep covers the pass's points, with one exposure for each.
spec fn measures(sweep: Sweep, stage: Stage, scan: Scan, pass: Pass) -> Bool {
  count = scan.points_per_sweep()
  (from, to) = (aims_spec(scan, stage.motors, pass.start), aims_spec(scan, stage.motors, pass.end))
  sweep.duration.units == scan.exposure.units * count
    and sweep.covers(stage, from, to, count)
    and sweep.run_out.states.size == stage.motors.size
    and moves_only_flown(scan, stage.motors, sweep)
}

// Whether the trigger is the pass's next, in a sweep whose exposures begin at `time`. This counts
// only the pass's own triggers.
spec fn is_next_step(
  trigger: Trigger,
  stage: Stage,
  scan: Scan,
  held: [Position],
  pass: Pass,
  sweep: Sweep,
  time: Seconds,
) -> Bool {
  (step, count) = (fire.calls.size, scan.points_per_sweep())
  step < count
    and is_for(trigger, scan, held, pass.number * count + step)
    and trigger.time.units == time.units + scan.exposure.units * step
    and is_detector_free(trigger.time)
    and exposes_its_point(trigger, scan, stage.motors, time, sweep.duration, sweep.start, sweep.end)
    and (scan.flies or stand_on_point(trigger, stage, scan, sweep.start))
}

// Whether the latest segment is a sweep, carried on to the next tick, whose velocity is constant,
// has settled, and had room for its runways.
spec fn is_in_steady_sweep(stage: Stage, scan: Scan) -> Bool {
  last drive(row, _) returned _
    and last Compiler.sweep(settle: settling) returned sweep
    and stage.timing.is_rounded_up(settling, scan.settle)
    and carries_out(row, sweep)
    and sweep.ends_on_tick(stage.timing)
    and is_steady(stage.motors, sweep.start, sweep.end, sweep.duration)
    and sweep.has_runways(stage, settling)
    and has_settled(row, settling)
}

// Whether the trigger's exposure follows the others through that sweep, and is centered on its
// point.
spec fn is_centered(trigger: Trigger, stage: Stage, scan: Scan) -> Bool {
  count = scan.points_per_sweep()
  last drive(row, _) returned _
    and last Compiler.sweep returned sweep
    and sweep.duration.units == scan.exposure.units * count
    and trigger.time.units == row.start.units + scan.exposure.units * (fire.calls.size % count)
    and exposes_its_point(
      trigger, scan, stage.motors, row.start, sweep.duration, sweep.start, sweep.end,
    )
}

// Whether the motors stand still through the latest segment, at their formulas' values for the
// trigger's point.
spec fn is_standing(trigger: Trigger, stage: Stage, scan: Scan) -> Bool {
  last drive(row, _) returned _
    and row.before == row.after
    and stand_on_point(trigger, stage, scan, row.before)
}

spec fn stand_on_point(trigger: Trigger, stage: Stage, scan: Scan, states: [State]) -> Bool {
  states == trigger.positions.map(position => State { position })
    and are_on_aims(scan, stage.motors, trigger.point, trigger.positions)
}

// Whether the way to the sweep is by the waypoints from before the scan, if this is its first, and
// then by any stop that's due to take up backlash.
spec fn Compiler.has_due_stops(
  self,
  stage: Stage,
  scan: Scan,
  earlier: [Waypoint],
  sweep: Sweep,
) -> Bool {
  (motors, states, rest) = (stage.motors, @timeline.states, sweep.run_up.rest)
  if fire.calls.size == 0 {
    Approach { scan, motors, previous: none, rest }.adds_stop(earlier, @via)
  } else {
    is_at_last_point(scan, motors, states)
      and Approach { scan, motors, previous: states, rest }.adds_stop([], @via)
  }
}

// The motors that aren't flown stand where the trigger says, and in a stepped scan that's on its
// point.
proof fn trigger_finds_motors_still(
  stage: Stage,
  scan: Scan,
  held: [Position],
  pass: Pass,
  sweep: Sweep,
  step: Int,
  trigger: Trigger,
) {
  spec count = scan.points_per_sweep()

  require scan.has_pass(held, pass), measures(sweep, stage, scan, pass), 0 <= step < count
  require is_for(trigger, scan, held, pass.number * count + step)
  require sweep.is_at(step, count, trigger.positions)

  claim stand_at(scan, stage.motors, sweep.run_out.states, trigger.positions)
  claim scan.flies or stand_on_point(trigger, stage, scan, sweep.start)

  if not scan.flies {
    prove trigger.index == pass.index
    prove trigger.point == pass.start
  }
}
