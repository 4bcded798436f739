// Where the motors stop before a stepped point, so that those with backlash reach it from below.
import ./stage { Motor }
import ./timeline { State }
import ./units { Position }

// `previous` is the point before, and is ignored if this is a scan's first. Returns none if no
// motor has to take up its backlash, and fails if one has no room to.
pub fn take_up_place(
  motors: [Motor],
  is_first: Bool,
  previous: [State],
  point: [State],
) -> List<Position>? {
  var place = List<Position>(), is_needed = false
  for m, motor in motors {
    position = point[m].position
    if motor.backlash > 0 and (is_first or position < previous[m].position) {
      place.push(motor.reach((position - motor.backlash).units))
      is_needed = true
    } else {
      place.push(position)
    }
  }

  if is_needed { place } else { none }
}
