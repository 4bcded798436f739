// Where the motors stop before a stepped point, so that those with backlash reach it from below.
import ./planner { Waypoint }
import ./stage { Motor }
import ./timeline { State }
import ./units { Position }

// How far below its point the motor has to stop, in billionths.
spec fn take_up(motor: Motor, is_first: Bool, previous: State, point: State) -> Int {
  if is_first or point.position < previous.position { motor.backlash.units } else { 0 }
}

spec fn needs_take_up(motors: [Motor], is_first: Bool, previous: [State], point: [State]) -> Bool {
  previous.size == motors.size
    and point.size == motors.size
    and any m, motor in motors { take_up(motor, is_first, previous[m], point[m]) > 0 }
}

spec fn is_take_up_place(
  motors: [Motor],
  is_first: Bool,
  previous: [State],
  point: [State],
  place: [Position],
) -> Bool {
  previous.size == motors.size
    and point.size == motors.size
    and place.size == motors.size
    and every m, motor in motors {
      place[m].units == point[m].position.units - take_up(motor, is_first, previous[m], point[m])
    }
}

// Whether `via` is these moves, and then a stop to take up backlash, just if some motor has to.
pub spec fn adds_take_up(
  motors: [Motor],
  is_first: Bool,
  previous: [State],
  point: [State],
  moves: [Waypoint],
  via: [Waypoint],
) -> Bool {
  if not needs_take_up(motors, is_first, previous, point) { return via == moves }
  via.last() is some(stop)
    and via == moves + [stop]
    and stop.within == 0
    and is_take_up_place(motors, is_first, previous, point, stop.place)
}

// Whether no motor with backlash has to go down to the point from the last stop before it.
pub spec fn ends_upward(motors: [Motor], from: [State], via: [Waypoint], point: [State]) -> Bool {
  from.size == motors.size and point.size == motors.size and every m, motor in motors {
    motor.backlash == 0 or match via.last() {
      some(stop) => stop.within == 0 and m < stop.place.size and stop.place[m] <= point[m].position
      none => from[m].velocity == 0 and from[m].position <= point[m].position
    }
  }
}

// `previous` is the point before, and is ignored if this is a scan's first. Returns none if no
// motor has to take up its backlash, and fails if one has no room to.
pub fn take_up_place(
  motors: [Motor],
  is_first: Bool,
  previous: [State],
  point: [State],
) -> List<Position>? {
  require previous.size == motors.size, point.size == motors.size
  claim if succeeds {
    (result is not none) == needs_take_up(motors, is_first, previous, point)
  }

  claim if succeeds and result is some(below) {
    is_take_up_place(motors, is_first, previous, point, below)
  }

  claim if (every m, motor in motors { motor.is_in_travel(point[m].position) }) {
    succeeds == every m, motor in motors {
      point[m].position.units - take_up(motor, is_first, previous[m], point[m]) >= motor.low.units
    }
  }

  var place = List<Position>(), is_needed = false
  for m, motor in motors {
    position = point[m].position
    if motor.backlash > 0 and (is_first or position < previous[m].position) {
      place.push(motor.reach((position - motor.backlash).units))
      is_needed = true
    } else {
      place.push(position)
    }
  }

  if is_needed { place } else { none }
}
