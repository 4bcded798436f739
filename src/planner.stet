// Lays out the path from one measurement to the next.
import ./clocked
import ./leg { Leg, Phase, nanoseconds }
import ./lookahead { Stretch, spare_wanted }
import ./runway { Runway }
import ./stage { Motor }
import ./timeline { TooLong }
import ./units { Number, Position, Seconds, Tick }

// A place to pass on the way. Each motor comes this near it, and they stop there if `within` is 0.
pub data Waypoint { place: List<Position>, within: Number = 0 }

// A smaller saving than this may be only the rounding of durations.
const least_saving: Seconds = 0.000001

// Runs out from one measurement, passes the waypoints, and runs up to the next.
pub fn plan(
  motors: [Motor],
  departure: Runway,
  via: [Waypoint],
  arrival: Runway,
  clock: Tick? = none,
) -> List<Phase> {
  shortest = lay_out(motors, departure, via, arrival, spare: 0.0, clock: clock)
  var phases = follow(motors, departure, shortest, arrival, clock)

  // The shortest run-up leaves no room to blend a sharp corner, which a snake has on any sample
  // that isn't square with the motors. So try a longer one too.
  spare = spare_wanted(motors, shortest, clock)
  if spare > 0.0 {
    // A very slow row could take centuries to cover a length that a fast one wanted.
    wider = follow(
      motors,
      departure,
      lay_out(motors, departure, via, arrival, spare, clock),
      arrival,
      clock,
    ) catch TooLong(_) {
      phases
    }

    if nanoseconds(phases) - nanoseconds(wider) >= least_saving.units { phases = wider }
  }

  // A measurement starts from its exact states, and not from floats that round nearly to them.
  if edit phases.last() is some(last) { last.end = arrival.states }
  phases
}

fn follow(
  motors: [Motor],
  departure: Runway,
  path: [Stretch],
  arrival: Runway,
  clock: Tick?,
) -> List<Phase> {
  match clock {
    some(tick) => clocked.follow(motors, departure.states, path, arrival.states, tick)
    none => lookahead.follow(motors, path)
  }
}

fn lay_out(
  motors: [Motor],
  departure: Runway,
  via: [Waypoint],
  arrival: Runway,
  spare: F64,
  clock: Tick?,
) -> List<Stretch> {
  run_out = Leg.along(motors, departure, :run_out, spare, clock)
  run_up = Leg.along(motors, arrival, :run_up, spare, clock)
  var path = Layout {}, here = run_out?.end else departure.rest
  path.add(run_out)
  for waypoint in via {
    path.add(Leg.between(motors, here, waypoint.place))
    path.leeway = min(path.leeway, F64(waypoint.within.units))
    here = waypoint.place
  }

  path.add(Leg.between(motors, here, run_up?.start else arrival.rest))
  path.add(run_up)
  path.stretches
}

// `leeway` is for the corner at the end so far, and is the least of the waypoints that are there.
type Layout { stretches: List<Stretch> = [], leeway: F64 = F64.infinity() }

fn Layout.add(edit self, take next: Leg?) {
  leg = next else return
  @stretches.push(Stretch { leg, leeway: @leeway })
  @leeway = F64.infinity()
}
