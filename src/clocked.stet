// Follows a path in whole ticks, and still blends its corners. The units are leg.stet's.
//
// The look-ahead's durations are rounded up, and then each leg is slowed until it's the right
// length again. So a blend may leave one leg and join the next at different speeds, which the
// look-ahead has allowed for. It's still inside its corner's triangle, and the legs are still
// straight.
import ./leg { Heading, Leg, Mark, Phase, nanoseconds, noise, scaled }
import ./lookahead { Corner, choose_speeds, leg_limit }
import ./runway { Runway, shortest_ramp }
import ./stage { Motor }
import ./stopping
import ./timeline { Kind, State, TooLong, ramp_time }
import ./timing { Tick }
import ./trip { Plan, Stretch, Trip }
import ./units { Seconds, longest_run }

// The seconds that a ramp may need, beyond its planned time, for its velocities' last digits.
const float_margin = 3e-9

// The seconds of ramp that a run-up keeps in hand for rounding up to whole ticks. One more tick is
// usually enough. If it isn't, the turn is only slower.
pub fn reserve(tick: Tick) -> F64 { F64(tick) + 2.0 * float_margin }

// The whole ticks that one steady ramp takes over all of a path's run-out, and of its run-up.
data Ramps { run_out: Seconds, run_up: Seconds }

// The plan for a stage with a clock. Its run-out and run-up are at least `spare` longer than they
// have to be, if the motors' travel allows.
pub fn plan(trip: Trip, spare: F64, tick: Tick) -> Plan {
  (first, run_out) = run_along(trip.motors, trip.departure, :run_out, spare, tick)
  (last, run_up) = run_along(trip.motors, trip.arrival, :run_up, spare, tick)
  path = trip.path(first, last)
  Plan { phases: follow(trip, path, Ramps { run_out, run_up }, tick), path }
}

// Returns the leg and its ramp's time. A runway with no speed has no leg, and takes no time.
fn run_along(
  motors: [Motor],
  runway: Runway,
  kind: Kind,
  spare: F64,
  tick: Tick,
) -> (Leg?, Seconds) {
  heading = Heading.of(motors, runway.states) else return (none, 0)
  var ramp = shortest_ramp(motors, runway.states, :clocked(tick))
  var leg = Leg.along(runway, kind, F64(ramp), heading)
  if spare > 0.0 {
    extra = whole_duration(2.0 * spare / leg.top_speed, tick)
    if leg.lengthen(motors, covered(0.0, leg.top_speed, extra)) { ramp += extra }
  }

  (leg, ramp)
}

fn follow(trip: Trip, path: [Stretch], ramps: Ramps, tick: Tick) -> List<Phase> {
  // Round numbers often fit the clock exactly, and float noise shouldn't cost those a tick. But the
  // timeline can't lengthen a ramp that's a last digit too steep, so then they all get a margin.
  snug = Rounding { tick, margin: -1e-12 }.follow(trip, path, ramps)
  if keeps_accelerations(trip.motors, trip.departure.states, snug) { return snug }
  Rounding { tick, margin: float_margin }.follow(trip, path, ramps)
}

fn keeps_accelerations(motors: [Motor], from: [State], phases: [Phase]) -> Bool {
  every i, phase in phases {
    every m, motor in motors {
      before = if i == 0 { from[m] } else { phases[i - 1].end[m] }
      ramp_time(motor, phase.end[m].velocity - before.velocity) <= phase.duration
    }
  }
}

// Rounds up to whole ticks, and at least one.
fn whole_duration(seconds: F64, tick: Tick) -> Seconds {
  if seconds > F64(longest_run) { fail TooLong {} }
  ticks = (seconds / F64(tick)).ceil().to_int(0)
    else panic("a planned duration is a number, and isn't negative")
  tick * max(ticks, 1)
}

// A time in seconds has `margin` added, and is then rounded up to whole ticks.
data Rounding { tick: Tick, margin: F64 }

fn Rounding.up(self, seconds: F64) -> Seconds { whole_duration(seconds + @margin, @tick) }

// A phase that isn't needed takes no ticks.
fn Rounding.phase_time(self, seconds: F64?) -> Seconds { @up(seconds else return 0) }

fn Rounding.count(self, time: Seconds) -> Int { time.units / @tick.units }

// Takes the path from each stop that it has to make to the next.
fn Rounding.follow(self, trip: Trip, path: [Stretch], ramps: Ramps) -> List<Phase> {
  var phases = List<Phase>(), start = 0
  for end in 1..=path.size {
    if end < path.size and path[end].leeway > 0.0 { continue }
    phases += @quickest(trip.motors, path[start..end], ramps)
    start = end
  }

  if edit phases.last() is some(last) { last.end = trip.arrival.states }
  phases
}

// With a coarse clock, the blends can cost more ticks than they save.
fn Rounding.quickest(self, motors: [Motor], path: [Stretch], ramps: Ramps) -> List<Phase> {
  stopped = path.flat_map(stretch => match stretch.leg.kind {
    :run_up => stopping.run(stretch.leg, ramps.run_up)
    :run_out => stopping.run(stretch.leg, ramps.run_out)
    else => stopping.move(motors, stretch.leg.start, stretch.leg.end, @tick)
  })

  if path.size == 1 { return stopped }
  blended = @blend(motors, path, ramps)
  if nanoseconds(blended) <= nanoseconds(stopped) { blended } else { stopped }
}

// The corner at the highest speed that leaves room to lengthen its blend, and to slow one leg more
// than the other.
fn fastest_corner(motors: [Motor], before: Leg, after: Stretch, tick: Tick) -> Corner {
  change = widest_change(before, after.leg, tick)
  turn = scaled(motors, change)
  kept = reserve(tick)
  var limit = min(leg_limit(before, turn, kept), leg_limit(after.leg, turn, kept))

  // Halfway through a blend that takes t, a motor is at most part * t² / (8 * turn) from the
  // corner.
  for part in change {
    longest = ((8.0 * after.leeway * turn / part).sqrt() / F64(tick)).floor() * F64(tick)
    limit = min(limit, (max(longest - 2.0 * float_margin, 0.0) / turn).powi(2))
  }

  Corner { turn, speed_squared: limit }
}

// The most that each motor's velocity can change at a corner, for each unit of speed.
fn widest_change(before: Leg, after: Leg, tick: Tick) -> List<F64> {
  share = min(least_share(before, tick), least_share(after, tick))
  List.filled_by(before.direction.size, i => {
    (from, to) = (before.direction[i], after.direction[i])
    max((to - from).abs(), max((to - from * share).abs(), (to * share - from).abs()))
  })
}

// The share of its planned speeds that a leg is sure to keep. Another tick in each of its phases
// and blends would take it no further than four ticks at its top speed.
fn least_share(leg: Leg, tick: Tick) -> F64 {
  // A run-up's other end can't be slowed, so this one may have to give up all of its speed.
  if leg.kind != :move { return 0.0 }
  (1.0 - noise) * leg.length / (leg.length + 4.0 * leg.top_speed * (F64(tick) + float_margin))
}

// A planned corner, and its blend's rounded time. That's 0 at a stop, and at the ends of the path.
data Blend { corner: Corner, duration: Seconds }

fn Rounding.blend(self, motors: [Motor], path: [Stretch], ramps: Ramps) -> List<Phase> {
  corners = choose_speeds(path, (before, after) => fastest_corner(motors, before, after, @tick))
  blends = corners.map(corner => {
    seconds = corner.turn * corner.speed()
    Blend { corner, duration: if seconds > 0.0 { @up(seconds) } else { 0 } }
  })

  var phases = List<Phase>()
  for i, stretch in path {
    (before, after) = (blends[i], blends[i + 1])
    profile = match stretch.leg.kind {
      :run_up => @fit_run_up(stretch.leg, ramps.run_up, before)
      :run_out => @fit_run_up(stretch.leg, ramps.run_out, after).reversed()
      else => @fit_move(stretch.leg, before, after)
    }

    phases += profile.phases(stretch.leg, before, after)
  }

  phases
}

// The part of a leg between its blends: its three speeds, and how long each phase takes, if at all.
data Profile {
  entry: F64,
  peak: F64,
  exit: F64,
  speeding: Seconds = 0,
  cruising: Seconds = 0,
  slowing: Seconds = 0,
}

fn Profile.reversed(self) -> Profile {
  Profile { ..self, entry: @exit, exit: @entry, speeding: @slowing, slowing: @speeding }
}

// The distance that's covered while the speed changes steadily.
fn covered(from: F64, to: F64, time: Seconds) -> F64 { (from + to) * F64(time) / 2.0 }

// The blend before the leg, and then the leg itself.
fn Profile.phases(self, leg: Leg, before: Blend, after: Blend) -> List<Phase> {
  first = covered(0.0, @entry, before.duration)
  last = leg.length - covered(@exit, 0.0, after.duration)
  var phases = List<Phase>()
  for (kind, duration, distance, speed) in [
    (Kind.blend, before.duration, first, @entry),
    (leg.kind, @speeding, first + covered(@entry, @peak, @speeding), @peak),
    (leg.kind, @cruising, last - covered(@peak, @exit, @slowing), @peak),
    (leg.kind, @slowing, last, @exit),
  ] {
    if duration > 0 {
      phases.push(Phase { kind, duration, end: leg.states_at(distance, speed) })
    }
  }

  phases
}

fn Rounding.fit_move(self, leg: Leg, before: Blend, after: Blend) -> Profile {
  (entry, exit) = (before.corner.speed(), after.corner.speed())
  passage = leg.passage(
    Mark { distance: before.corner.cut(), speed: entry },
    Mark { distance: leg.length - after.corner.cut(), speed: exit },
  )

  peak = passage.peak
  speeding = @phase_time(passage.speeding)
  cruising = @phase_time(passage.cruising)
  slowing = @phase_time(passage.slowing)

  overlong = covered(0.0, entry, before.duration)
    + covered(entry, peak, speeding)
    + covered(peak, peak, cruising)
    + covered(peak, exit, slowing)
    + covered(exit, 0.0, after.duration)
  share = leg.length / overlong
  Profile {
    entry: entry * share,
    peak: peak * share,
    exit: exit * share,
    speeding,
    cruising,
    slowing,
  }
}

// A run-up has to end at its row's speed, so only its entry can be slowed. Counted in ticks,
//
//     entry * (blend + speeding) = peak * (ramp - speeding - 2 * cruising)
//
// This looks for the shortest time of speeding up whose entry suits both it and the blend.
fn Rounding.fit_run_up(self, leg: Leg, ramp: Seconds, blend: Blend) -> Profile {
  peak = leg.top_speed
  (ramp_ticks, blend_ticks) = (@count(ramp), @count(blend.duration))
  blend_time = if blend.duration > 0 { F64(blend.duration) - @margin } else { 0.0 }
  fastest = min(blend_time / blend.corner.turn, peak)
  least = if fastest == peak { 0 } else { @count(@up(peak - fastest)) }

  // A tick of cruising lowers the entry by at most what two ticks of speeding up make good.
  for speeding in least..=least + 2 {
    span = blend_ticks + speeding
    most_left = (fastest / peak * F64(span)).to_int() else panic("it's at most the span")
    cruising = max(ramp_ticks - speeding - most_left, 0).ceil_div(2)
    left = ramp_ticks - speeding - 2 * cruising
    entry = peak * (F64(left) / F64(span))
    if left == span or (left >= 0 and @up(peak - entry) <= @tick * speeding) {
      return Profile {
        entry,
        peak,
        exit: peak,
        speeding: @tick * speeding,
        cruising: @tick * cruising,
      }
    }
  }

  // The leg is too short for any of those, but there's always room to start from rest.
  Profile { entry: 0.0, peak, exit: peak, speeding: ramp }
}
