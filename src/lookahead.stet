// Chooses a speed for each corner of a path, and rounds the corners off. The units are leg.stet's.
//
// A corner is taken at constant acceleration, from speed s along one leg to speed s along the next.
// If the legs' directions differ by `turn`, that takes turn * s seconds, and uses turn * s² / 2 of
// each leg. The motors stay inside the triangle that this cuts off, and so inside their travel.
import ./leg { Heading, Leg, Mark, Phase, noise, scaled }
import ./runway { Runway }
import ./stage { Motor }
import ./timeline { Kind }
import ./trip { Plan, Stretch, Trip }

// Speeds are kept squared, since distances are proportional to that.
pub data Corner { turn: F64 = 0.0, speed_squared: F64 }

pub fn Corner.speed(self) -> F64 { @speed_squared.sqrt() }

// How much of each leg the blend uses.
pub fn Corner.cut(self) -> F64 { @turn * @speed_squared / 2.0 }

// The plan for a stage with no clock. Its run-out and run-up are `spare` longer than they have to
// be, if the motors' travel allows.
pub fn plan(trip: Trip, spare: F64) -> Plan {
  path = trip.path(
    run_along(trip.motors, trip.departure, :run_out, spare),
    run_along(trip.motors, trip.arrival, :run_up, spare),
  )

  Plan { phases: follow(trip.motors, path), path }
}

// Returns none if the runway has no speed.
pub fn run_along(motors: [Motor], runway: Runway, kind: Kind, spare: F64) -> Leg? {
  heading = try Heading.of(motors, runway.states)

  // In these units, a speed is also the seconds that it takes to reach.
  seconds = heading.speed
  var leg = Leg.along(runway, kind, seconds, heading)
  if spare > 0.0 { _ = leg.lengthen(motors, spare) }
  leg
}

// The path starts at rest unless it starts with a run-out, and ends at rest unless with a run-up.
fn follow(motors: [Motor], path: [Stretch]) -> List<Phase> {
  if path.is_empty() { return [] }
  corners = choose_speeds(path, (before, after) => fastest_corner(motors, before, after))

  var phases = List<Phase>()
  for i, stretch in path {
    (leg, before, after) = (stretch.leg, corners[i], corners[i + 1])
    entry = Mark { distance: before.cut(), speed: before.speed() }
    if before.turn > 0.0 and entry.speed > 0.0 {
      end = leg.states_at(entry.distance, entry.speed)
      phases.push(Phase(:blend, before.turn * entry.speed, end))
    }

    phases += leg.phases(entry, Mark { distance: leg.length - after.cut(), speed: after.speed() })
  }

  phases
}

// Returns the path's start, the corners between its legs, and its end. `corner_between` gives
// each corner at the highest speed that it allows by itself.
pub fn choose_speeds(path: [Stretch], corner_between: fn(Leg, Stretch) -> Corner) -> List<Corner> {
  (first, last) = (path[0].leg, path[path.size - 1].leg)
  var corners: List<Corner> = [end_of_path(first, is_moving: first.kind == :run_out)]
  for i in 1..path.size { corners.push(corner_between(path[i - 1].leg, path[i])) }

  corners.push(end_of_path(last, is_moving: last.kind == :run_up))

  // Forward: no corner is faster than the motors can get from the one before.
  for i in 1..path.size {
    corners[i].speed_squared = reachable(corners[i], corners[i - 1], path[i - 1].leg)
  }

  // Backward: no corner is too fast to slow down for the one after. Neither pass changes the ends,
  // whose speeds belong to measurements, and `leg_limit` keeps those within reach.
  for i in reverse 1..path.size {
    corners[i].speed_squared = reachable(corners[i], corners[i + 1], path[i].leg)
  }

  corners
}

fn end_of_path(leg: Leg, is_moving: Bool) -> Corner {
  Corner { speed_squared: if is_moving { leg.top_speed * leg.top_speed } else { 0.0 } }
}

// The most that a corner's squared speed can be. It can exceed its neighbor's by twice the straight
// part of the leg between them, which is what both blends leave.
fn reachable(corner: Corner, neighbor: Corner, leg: Leg) -> F64 {
  most = (neighbor.speed_squared + 2.0 * (leg.length - neighbor.cut())) / (1.0 + corner.turn)
  min(corner.speed_squared, most)
}

// Rounding is judged for each motor, since a real change for a nimble one can be a tiny turn.
fn change_of_direction(before: Leg, after: Leg) -> List<F64> {
  List.filled_by(before.direction.size, i => {
    change = after.direction[i] - before.direction[i]
    if change.abs() > before.direction[i].abs() * noise { change } else { 0.0 }
  })
}

// The corner at the highest speed that it allows, whatever comes before and after it.
fn fastest_corner(motors: [Motor], before: Leg, after: Stretch) -> Corner {
  change = change_of_direction(before, after.leg)
  turn = scaled(motors, change)
  if after.leeway == 0.0 { return Corner { turn, speed_squared: 0.0 } }

  var limit = min(leg_limit(before, turn, reserve: 0.0), leg_limit(after.leg, turn, reserve: 0.0))

  // Halfway through a blend, a motor is part * turn * s² / 8 from the corner.
  for part in change { limit = min(limit, 8.0 * after.leeway / (part.abs() * turn)) }
  Corner { turn, speed_squared: limit }
}

// The highest squared speed at which a turn can be made at one end of this leg. A run-up or a
// run-out keeps back enough of its spare length for `reserve` more seconds of ramp.
pub fn leg_limit(leg: Leg, turn: F64, reserve: F64) -> F64 {
  top = leg.top_speed * leg.top_speed

  // A move keeps half of its length for the corner at its other end.
  if leg.kind == :move { return min(top, leg.length / turn) }

  // A blend uses (turn - 1) * s² / 2 more of a run-up than reaching its speed from rest would, and
  // that has to come out of the run-up's spare length.
  if turn <= 1.0 + noise { return top }
  min(top, max(2.0 * (leg.length - reserved(leg, reserve)) - top, 0.0) / (turn - 1.0))
}

// The length that a run-up needs for a ramp that's this many seconds longer.
fn reserved(run: Leg, reserve: F64) -> F64 { run.top_speed * reserve / 2.0 }

// The spare length that the path's run-out and run-up would need, to blend as fast as their moves
// allow. It's an estimate, since lengthening them also turns those moves.
pub fn spare_wanted(motors: [Motor], path: [Stretch], reserve: F64) -> F64 {
  var spare = 0.0
  for i in 1..path.size {
    (before, after) = (path[i - 1].leg, path[i].leg)
    if (before.kind == :move) == (after.kind == :move) { continue }
    (run, move) = if before.kind == :move { (after, before) } else { (before, after) }
    turn = scaled(motors, change_of_direction(before, after))
    if turn > 1.0 + noise {
      wanted = (turn - 1.0) * min(run.top_speed.powi(2), leg_limit(move, turn, reserve)) / 2.0
      spare = max(spare, wanted + reserved(run, reserve))
    }
  }

  spare
}
