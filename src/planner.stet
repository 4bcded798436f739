// Lays out the path from one measurement to the next.
import ./leg { Leg, Phase }
import ./lookahead { Stretch, follow }
import ./runway { Runway }
import ./stage { Motor }
import ./units { Number, Position }

// A place to pass on the way. Each motor comes this near it, and they stop there if `within` is 0.
pub data Waypoint { place: List<Position>, within: Number = 0 }

// Runs out from one measurement, passes the waypoints, and runs up to the next.
pub fn plan(motors: [Motor], departure: Runway, via: [Waypoint], arrival: Runway) -> List<Phase> {
  var phases = follow(motors, lay_out(motors, departure, via, arrival))

  // A measurement starts from its exact states, and not from floats that round nearly to them.
  if edit phases.last() is some(last) { last.end = arrival.states }
  phases
}

fn lay_out(motors: [Motor], departure: Runway, via: [Waypoint], arrival: Runway) -> List<Stretch> {
  var path = Layout {}, here = departure.rest
  path.add(Leg.along(motors, departure, :run_out))
  for waypoint in via {
    path.add(Leg.between(motors, here, waypoint.place))
    path.leeway = min(path.leeway, F64(waypoint.within.units))
    here = waypoint.place
  }

  path.add(Leg.between(motors, here, arrival.rest))
  path.add(Leg.along(motors, arrival, :run_up))
  path.stretches
}

// `leeway` is for the corner at the end so far, and is the least of the waypoints that are there.
type Layout { stretches: List<Stretch> = [], leeway: F64 = F64.infinity() }

fn Layout.add(edit self, take next: Leg?) {
  leg = next else return
  @stretches.push(Stretch { leg, leeway: @leeway })
  @leeway = F64.infinity()
}
