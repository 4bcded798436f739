// Follows a path in whole ticks, and still blends its corners. The units are leg.stet's.
//
// The look-ahead's durations are rounded up, and then each leg is slowed until it's the right
// length again. So a blend may leave one leg and join the next at different speeds, which the
// look-ahead has allowed for. It's still inside its corner's triangle, and the legs are still
// straight.
import ./leg { Leg, Mark, Phase, nanoseconds, whole_duration }
import ./lookahead { Corner, Stretch, choose_speeds, float_margin }
import ./stage { Motor }
import ./stopping
import ./timeline { Kind, State, ramp_time }
import ./units { Seconds, Tick }

// The motors start the path in the states `from`, and end it in `to`.
pub fn follow(
  motors: [Motor],
  from: [State],
  path: [Stretch],
  to: [State],
  tick: Tick,
) -> List<Phase> {
  // Round numbers often fit the clock exactly, and float noise shouldn't cost those a tick. But the
  // timeline can't lengthen a ramp that's a last digit too steep, so then they all get a margin.
  snug = Rounding { tick, margin: -1e-12 }.follow(motors, path, to)
  if keeps_accelerations(motors, from, snug) { return snug }
  Rounding { tick, margin: float_margin }.follow(motors, path, to)
}

fn keeps_accelerations(motors: [Motor], from: [State], phases: [Phase]) -> Bool {
  every i, phase in phases {
    every m, motor in motors {
      before = if i == 0 { from[m] } else { phases[i - 1].end[m] }
      ramp_time(motor, phase.end[m].velocity - before.velocity) <= phase.duration
    }
  }
}

// A time in seconds has `margin` added, and is then rounded up to whole ticks.
data Rounding { tick: Tick, margin: F64 }

fn Rounding.up(self, seconds: F64) -> Seconds { whole_duration(seconds + @margin, @tick) }

// A phase that isn't needed takes no ticks.
fn Rounding.phase_time(self, seconds: F64?) -> Seconds { @up(seconds else return 0) }

fn Rounding.count(self, time: Seconds) -> Int { time.units / @tick.units }

// Takes the path from each stop that it has to make to the next.
fn Rounding.follow(self, motors: [Motor], path: [Stretch], to: [State]) -> List<Phase> {
  var phases = List<Phase>(), start = 0
  for end in 1..=path.size {
    if end < path.size and path[end].leeway > 0.0 { continue }
    phases += @quickest(motors, path[start..end])
    start = end
  }

  if edit phases.last() is some(last) { last.end = to }
  phases
}

// With a coarse clock, the blends can cost more ticks than they save.
fn Rounding.quickest(self, motors: [Motor], path: [Stretch]) -> List<Phase> {
  stopped = path.flat_map(stretch => stopping.phases(motors, stretch.leg, @tick))
  if path.size == 1 { return stopped }
  blended = @blend(motors, path)
  if nanoseconds(blended) <= nanoseconds(stopped) { blended } else { stopped }
}

// A planned corner, and its blend's rounded time. That's 0 at a stop, and at the ends of the path.
data Blend { corner: Corner, duration: Seconds }

fn Rounding.blend(self, motors: [Motor], path: [Stretch]) -> List<Phase> {
  blends = choose_speeds(motors, path, @tick).map(corner => {
    seconds = corner.turn * corner.speed()
    Blend { corner, duration: if seconds > 0.0 { @up(seconds) } else { 0 } }
  })

  var phases = List<Phase>()
  for i, stretch in path {
    (before, after) = (blends[i], blends[i + 1])
    profile = match stretch.leg.kind {
      :run_up => @fit_run_up(stretch.leg, before)
      :run_out => @fit_run_up(stretch.leg, after).reversed()
      else => @fit_move(stretch.leg, before, after)
    }

    phases += profile.phases(stretch.leg, before, after)
  }

  phases
}

// The part of a leg between its blends: its three speeds, and how long each phase takes, if at all.
data Profile {
  entry: F64,
  peak: F64,
  exit: F64,
  speeding: Seconds = 0,
  cruising: Seconds = 0,
  slowing: Seconds = 0,
}

fn Profile.reversed(self) -> Profile {
  Profile { ..self, entry: @exit, exit: @entry, speeding: @slowing, slowing: @speeding }
}

// The distance that's covered while the speed changes steadily.
fn covered(from: F64, to: F64, time: Seconds) -> F64 { (from + to) * F64(time) / 2.0 }

// The blend before the leg, and then the leg itself.
fn Profile.phases(self, leg: Leg, before: Blend, after: Blend) -> List<Phase> {
  first = covered(0.0, @entry, before.duration)
  last = leg.length - covered(@exit, 0.0, after.duration)
  var phases = List<Phase>()
  for (kind, duration, distance, speed) in [
    (Kind.blend, before.duration, first, @entry),
    (leg.kind, @speeding, first + covered(@entry, @peak, @speeding), @peak),
    (leg.kind, @cruising, last - covered(@peak, @exit, @slowing), @peak),
    (leg.kind, @slowing, last, @exit),
  ] {
    if duration > 0 {
      phases.push(Phase { kind, duration, end: leg.states_at(distance, speed) })
    }
  }

  phases
}

fn Rounding.fit_move(self, leg: Leg, before: Blend, after: Blend) -> Profile {
  (entry, exit) = (before.corner.speed(), after.corner.speed())
  passage = leg.passage(
    Mark { distance: before.corner.cut(), speed: entry },
    Mark { distance: leg.length - after.corner.cut(), speed: exit },
  )

  peak = passage.peak
  speeding = @phase_time(passage.speeding)
  cruising = @phase_time(passage.cruising)
  slowing = @phase_time(passage.slowing)

  overlong = covered(0.0, entry, before.duration)
    + covered(entry, peak, speeding)
    + covered(peak, peak, cruising)
    + covered(peak, exit, slowing)
    + covered(exit, 0.0, after.duration)
  share = leg.length / overlong
  Profile {
    entry: entry * share,
    peak: peak * share,
    exit: exit * share,
    speeding,
    cruising,
    slowing,
  }
}

// A run-up has to end at its row's speed, so only its entry can be slowed. Counted in ticks,
//
//     entry * (blend + speeding) = peak * (leg.ramp - speeding - 2 * cruising)
//
// This looks for the shortest time of speeding up whose entry suits both it and the blend.
fn Rounding.fit_run_up(self, leg: Leg, blend: Blend) -> Profile {
  peak = leg.top_speed
  (ramp_ticks, blend_ticks) = (@count(leg.ramp), @count(blend.duration))
  blend_time = if blend.duration > 0 { F64(blend.duration) - @margin } else { 0.0 }
  fastest = min(blend_time / blend.corner.turn, peak)
  least = if fastest == peak { 0 } else { @count(@up(peak - fastest)) }

  // A tick of cruising lowers the entry by at most what two ticks of speeding up make good.
  for speeding in least..=least + 2 {
    span = blend_ticks + speeding
    most_left = (fastest / peak * F64(span)).to_int() else panic("it's at most the span")
    cruising = max(ramp_ticks - speeding - most_left, 0).ceil_div(2)
    left = ramp_ticks - speeding - 2 * cruising
    entry = peak * (F64(left) / F64(span))
    if left == span or (left >= 0 and @up(peak - entry) <= @tick * speeding) {
      return Profile {
        entry,
        peak,
        exit: peak,
        speeding: @tick * speeding,
        cruising: @tick * cruising,
      }
    }
  }

  // The leg is too short for any of those, but there's always room to start from rest.
  Profile { entry: 0.0, peak, exit: peak, speeding: leg.ramp }
}
