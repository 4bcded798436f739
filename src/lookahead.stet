// Chooses a speed for each corner of a path, and rounds the corners off. The units are leg.stet's.
//
// A corner is taken at constant acceleration, from speed s along one leg to speed s along the next.
// If the legs' directions differ by `turn`, that takes turn * s seconds, and uses turn * s² / 2 of
// each leg. The motors stay inside the triangle that this cuts off, and so inside their travel.
import ./leg { Leg, Mark, Phase, noise, scaled }
import ./stage { Motor }
import ./units { Tick }

// The seconds that a ramp may need, beyond its planned time, for its velocities' last digits.
pub const float_margin = 3e-9

// A leg, and how far each motor may miss the leg's start, in billionths.
pub data Stretch { leg: Leg, leeway: F64 }

// Speeds are kept squared, since distances are proportional to that.
pub data Corner { turn: F64 = 0.0, speed_squared: F64 }

pub fn Corner.speed(self) -> F64 { @speed_squared.sqrt() }

// How much of each leg the blend uses.
pub fn Corner.cut(self) -> F64 { @turn * @speed_squared / 2.0 }

// The path starts at rest unless it starts with a run-out, and ends at rest unless with a run-up.
pub fn follow(motors: [Motor], path: [Stretch]) -> List<Phase> {
  if path.is_empty() { return [] }
  corners = choose_speeds(motors, path, clock: none)

  var phases = List<Phase>()
  for i, stretch in path {
    (leg, before, after) = (stretch.leg, corners[i], corners[i + 1])
    entry = Mark { distance: before.cut(), speed: before.speed() }
    if before.turn > 0.0 and entry.speed > 0.0 {
      end = leg.states_at(entry.distance, entry.speed)
      phases.push(Phase(:blend, before.turn * entry.speed, end))
    }

    phases += leg.phases(entry, Mark { distance: leg.length - after.cut(), speed: after.speed() })
  }

  phases
}

// Returns the path's start, the corners between its legs, and its end.
pub fn choose_speeds(motors: [Motor], path: [Stretch], clock: Tick?) -> List<Corner> {
  (first, last) = (path[0].leg, path[path.size - 1].leg)
  var corners: List<Corner> = [end_of_path(first, is_moving: first.kind == :run_out)]
  for i in 1..path.size {
    corners.push(match clock {
      some(tick) => fastest_clocked_corner(motors, path[i - 1].leg, path[i], tick)
      none => fastest_corner(motors, path[i - 1].leg, path[i])
    })
  }

  corners.push(end_of_path(last, is_moving: last.kind == :run_up))

  // Forward: no corner is faster than the motors can get from the one before.
  for i in 1..path.size {
    corners[i].speed_squared = reachable(corners[i], corners[i - 1], path[i - 1].leg)
  }

  // Backward: no corner is too fast to slow down for the one after. Neither pass changes the ends,
  // whose speeds belong to measurements, and `leg_limit` keeps those within reach.
  for i in reverse 1..path.size {
    corners[i].speed_squared = reachable(corners[i], corners[i + 1], path[i].leg)
  }

  corners
}

fn end_of_path(leg: Leg, is_moving: Bool) -> Corner {
  Corner { speed_squared: if is_moving { leg.top_speed * leg.top_speed } else { 0.0 } }
}

// The most that a corner's squared speed can be. It can exceed its neighbor's by twice the straight
// part of the leg between them, which is what both blends leave.
fn reachable(corner: Corner, neighbor: Corner, leg: Leg) -> F64 {
  most = (neighbor.speed_squared + 2.0 * (leg.length - neighbor.cut())) / (1.0 + corner.turn)
  min(corner.speed_squared, most)
}

// Rounding is judged for each motor, since a real change for a nimble one can be a tiny turn.
fn change_of_direction(before: Leg, after: Leg) -> List<F64> {
  List.filled_by(before.direction.size, i => {
    change = after.direction[i] - before.direction[i]
    if change.abs() > before.direction[i].abs() * noise { change } else { 0.0 }
  })
}

// The corner at the highest speed that it allows, whatever comes before and after it.
fn fastest_corner(motors: [Motor], before: Leg, after: Stretch) -> Corner {
  change = change_of_direction(before, after.leg)
  turn = scaled(motors, change)
  if after.leeway == 0.0 { return Corner { turn, speed_squared: 0.0 } }

  var limit = min(leg_limit(before, turn), leg_limit(after.leg, turn))

  // Halfway through a blend, a motor is part * turn * s² / 8 from the corner.
  for part in change { limit = min(limit, 8.0 * after.leeway / (part.abs() * turn)) }
  Corner { turn, speed_squared: limit }
}

// The same, with room for clocked.stet to lengthen the blend, and to slow one leg more than the
// other.
fn fastest_clocked_corner(motors: [Motor], before: Leg, after: Stretch, tick: Tick) -> Corner {
  change = widest_change(before, after.leg, tick)
  turn = scaled(motors, change)
  var limit = min(leg_limit(before, turn, tick), leg_limit(after.leg, turn, tick))

  // Halfway through a blend that takes t, a motor is at most part * t² / (8 * turn) from the
  // corner.
  for part in change {
    longest = ((8.0 * after.leeway * turn / part).sqrt() / F64(tick)).floor() * F64(tick)
    limit = min(limit, (max(longest - 2.0 * float_margin, 0.0) / turn).powi(2))
  }

  Corner { turn, speed_squared: limit }
}

// The most that each motor's velocity can change at a corner, for each unit of speed.
fn widest_change(before: Leg, after: Leg, tick: Tick) -> List<F64> {
  share = min(least_share(before, tick), least_share(after, tick))
  List.filled_by(before.direction.size, i => {
    (from, to) = (before.direction[i], after.direction[i])
    max((to - from).abs(), max((to - from * share).abs(), (to * share - from).abs()))
  })
}

// The share of its planned speeds that a leg is sure to keep. Another tick in each of its phases
// and blends would take it no further than four ticks at its top speed.
fn least_share(leg: Leg, tick: Tick) -> F64 {
  // A run-up's other end can't be slowed, so this one may have to give up all of its speed.
  if leg.kind != :move { return 0.0 }
  (1.0 - noise) * leg.length / (leg.length + 4.0 * leg.top_speed * (F64(tick) + float_margin))
}

// The highest squared speed at which a turn can be made at one end of this leg.
fn leg_limit(leg: Leg, turn: F64, clock: Tick? = none) -> F64 {
  top = leg.top_speed * leg.top_speed

  // A move keeps half of its length for the corner at its other end.
  if leg.kind == :move { return min(top, leg.length / turn) }

  // A blend uses (turn - 1) * s² / 2 more of a run-up than reaching its speed from rest would, and
  // that has to come out of the run-up's spare length.
  if turn <= 1.0 + noise { return top }
  min(top, max(2.0 * (leg.length - reserve(leg, clock)) - top, 0.0) / (turn - 1.0))
}

// How much of a run-up's spare length is kept for rounding up to whole ticks. It's one more tick of
// ramp, which is usually enough. If it isn't, the turn is only slower.
fn reserve(run: Leg, clock: Tick?) -> F64 {
  tick = clock else return 0.0
  run.top_speed * (F64(tick) + 2.0 * float_margin) / 2.0
}

// The spare length that the path's run-out and run-up would need, to blend as fast as their moves
// allow. It's an estimate, since lengthening them also turns those moves.
pub fn spare_wanted(motors: [Motor], path: [Stretch], clock: Tick?) -> F64 {
  var spare = 0.0
  for i in 1..path.size {
    (before, after) = (path[i - 1].leg, path[i].leg)
    if (before.kind == :move) == (after.kind == :move) { continue }
    (run, move) = if before.kind == :move { (after, before) } else { (before, after) }
    turn = scaled(motors, change_of_direction(before, after))
    if turn > 1.0 + noise {
      wanted = (turn - 1.0) * min(run.top_speed.powi(2), leg_limit(move, turn)) / 2.0
      spare = max(spare, wanted + reserve(run, clock))
    }
  }

  spare
}
