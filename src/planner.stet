// Plans the motion between one measurement and the next.
import ./leg { Leg, Mark, Phase }
import ./runway { Runway }
import ./stage { Motor }
import ./units { Position }

// Runs out from one measurement, goes straight to each place in `via`, and runs up to the next. It
// stops at each corner.
pub fn plan(
  motors: [Motor],
  departure: Runway,
  via: [List<Position>],
  arrival: Runway,
) -> List<Phase> {
  var legs = List<Leg>(), here = departure.rest
  if Leg.along(motors, departure, :run_out) is some(leg) { legs.push(leg) }
  for place in via + [arrival.rest] {
    if Leg.between(motors, here, place) is some(leg) { legs.push(leg) }
    here = place
  }

  if Leg.along(motors, arrival, :run_up) is some(leg) { legs.push(leg) }

  var phases = List<Phase>()
  for leg in legs {
    entry = Mark { distance: 0.0, speed: if leg.kind == :run_out { leg.top_speed } else { 0.0 } }
    exit = Mark {
      distance: leg.length,
      speed: if leg.kind == :run_up { leg.top_speed } else { 0.0 },
    }

    phases += leg.phases(entry, exit)
  }

  // A measurement starts from its exact states, and not from floats that round nearly to them.
  if edit phases.last() is some(last) { last.end = arrival.states }
  phases
}
