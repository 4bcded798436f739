// Plans the motion from one measurement to the next. There are two planners, and this chooses:
// lookahead.stet's for a stage with no clock, and clocked.stet's for a stage with one.
import ./clocked
import ./leg { Phase, nanoseconds }
import ./lookahead { spare_wanted }
import ./runway { Runway }
import ./stage { Motor }
import ./timeline { TooLong }
import ./timing { Timing }
import ./trip { Plan, Trip, Waypoint }
import ./units { Seconds }

// A smaller saving than this may be only the rounding of durations.
const least_saving: Seconds = 0.000001

// Runs out from one measurement, passes the waypoints, and runs up to the next.
pub fn plan(
  motors: [Motor],
  departure: Runway,
  via: [Waypoint],
  arrival: Runway,
  timing: Timing,
) -> List<Phase> {
  trip = Trip { motors, departure, via, arrival }
  var phases = match timing {
    :unclocked => quickest(motors, reserve: 0.0, plan_with: spare => lookahead.plan(trip, spare))
    :clocked(tick) =>
      quickest(motors, clocked.reserve(tick), spare => clocked.plan(trip, spare, tick))
  }

  // A measurement starts from its exact states, and not from floats that round nearly to them.
  if edit phases.last() is some(last) { last.end = arrival.states }
  phases
}

// The shortest run-up leaves no room to blend a sharp corner, which a snake has on any sample that
// isn't square with the motors. So this also tries a plan whose runways have some spare length.
fn quickest(
  motors: [Motor],
  reserve: F64,
  plan_with: fn(F64) -> Plan fails TooLong,
) -> List<Phase> {
  shortest = plan_with(0.0)
  spare = spare_wanted(motors, shortest.path, reserve)
  if spare == 0.0 { return shortest.phases }

  // A very slow row could take centuries to cover a length that a fast one wanted.
  wider = plan_with(spare) catch _ { return shortest.phases }
  saving = nanoseconds(shortest.phases) - nanoseconds(wider.phases)
  if saving >= least_saving.units { wider.phases } else { shortest.phases }
}
