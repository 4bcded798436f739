// The way from one measurement to the next, and its path of straight legs.
import ./leg { Leg, Phase }
import ./runway { Runway }
import ./stage { Motor }
import ./units { Number, Position }

// A place to pass on the way. Each motor comes this near it, and they stop there if `within` is 0.
pub data Waypoint { place: List<Position>, within: Number = 0 }

// The motors run out from one measurement, pass the waypoints, and run up to the next.
pub data Trip { motors: [Motor], departure: read Runway, via: [Waypoint], arrival: read Runway }

// A leg, and how far each motor may miss the leg's start, in billionths.
pub data Stretch { leg: Leg, leeway: F64 }

// One way to make a trip.
pub data Plan { path: List<Stretch>, phases: List<Phase> }

// Joins the run-out to the run-up by way of the waypoints. A measurement at rest has no such leg.
pub fn Trip.path(self, take run_out: Leg?, take run_up: Leg?) -> List<Stretch> {
  var path = Layout { start: @departure.rest }
  path.add(run_out)
  for waypoint in @via {
    path.move_to(@motors, waypoint.place)
    path.leeway = min(path.leeway, F64(waypoint.within.units))
  }

  path.move_to(@motors, run_up?.start else @arrival.rest)
  path.add(run_up)
  path.stretches
}

// `leeway` is for the corner at the end so far, and is the least of the waypoints that are there.
type Layout { start: [Position], stretches: List<Stretch> = [], leeway: F64 = F64.infinity() }

fn Layout.move_to(edit self, motors: [Motor], place: [Position]) {
  here = if @stretches.last() is some(last) { last.leg.end[..] } else { @start }
  @add(Leg.between(motors, here, place))
}

fn Layout.add(edit self, take next: Leg?) {
  leg = next else return
  @stretches.push(Stretch { leg, leeway: @leeway })
  @leeway = F64.infinity()
}
