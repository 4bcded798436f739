// Plans the motion between one measurement and the next.
import ./leg { Leg, Mark, Phase }
import ./stage { Motor }
import ./units { Position }

// Goes straight from each place to the next, and stops at each.
pub fn plan(motors: [Motor], places: [List<Position>]) -> List<Phase> {
  var phases = List<Phase>()
  for i in 1..places.size {
    leg = Leg.between(motors, places[i - 1], places[i]) else continue
    entry = Mark { distance: 0.0, speed: 0.0 }
    phases += leg.phases(entry, Mark { distance: leg.length, speed: 0.0 })
  }

  phases
}
