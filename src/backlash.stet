// Where the motors stop before a row or a stepped point, so that those with backlash that stand
// still in it reach it from below.
//
// `rest` is where its shortest run-up starts. For a motor that stands still, that's its position in
// the row, or at the point.
import ./planner { Waypoint }
import ./script { Scan }
import ./stage { Motor }
import ./timeline { State }
import ./units { Position }

// How far below `rest` the motor has to stop, in billionths.
spec fn take_up(scan: Scan, motor: Motor, is_first: Bool, previous: State, rest: Position) -> Int {
  if scan.is_flown(motor) { return 0 }
  if is_first or rest < previous.position { motor.backlash.units } else { 0 }
}

spec fn needs_take_up(
  scan: Scan,
  motors: [Motor],
  is_first: Bool,
  previous: [State],
  rest: [Position],
) -> Bool {
  previous.size == motors.size
    and rest.size == motors.size
    and any m, motor in motors { take_up(scan, motor, is_first, previous[m], rest[m]) > 0 }
}

spec fn is_take_up_place(
  scan: Scan,
  motors: [Motor],
  is_first: Bool,
  previous: [State],
  rest: [Position],
  place: [Position],
) -> Bool {
  previous.size == motors.size
    and rest.size == motors.size
    and place.size == motors.size
    and every m, motor in motors {
      place[m].units == rest[m].units - take_up(scan, motor, is_first, previous[m], rest[m])
    }
}

// Whether `via` is these moves, and then a stop to take up backlash, just if some motor has to.
pub spec fn adds_take_up(
  scan: Scan,
  motors: [Motor],
  is_first: Bool,
  previous: [State],
  rest: [Position],
  moves: [Waypoint],
  via: [Waypoint],
) -> Bool {
  if not needs_take_up(scan, motors, is_first, previous, rest) { return via == moves }
  via.last() is some(stop)
    and via == moves + [stop]
    and stop.within == 0
    and is_take_up_place(scan, motors, is_first, previous, rest, stop.place)
}

// Whether no motor with backlash has to go down to a sweep's start from where it last stood still,
// unless it's flown.
pub spec fn ends_upward(
  scan: Scan,
  motors: [Motor],
  from: [State],
  via: [Waypoint],
  start: [State],
) -> Bool {
  from.size == motors.size and start.size == motors.size and every m, motor in motors {
    motor.backlash == 0 or scan.is_flown(motor) or match via.last() {
      some(stop) => stop.within == 0 and m < stop.place.size and stop.place[m] <= start[m].position
      none => from[m].velocity == 0 and from[m].position <= start[m].position
    }
  }
}

// `previous` is the end of the row or point before, and is ignored if this is a scan's first.
// Returns none if no motor has to take up its backlash, and fails if one has no room to.
pub fn take_up_place(
  scan: Scan,
  motors: [Motor],
  is_first: Bool,
  previous: [State],
  rest: [Position],
) -> List<Position>? {
  require previous.size == motors.size, rest.size == motors.size
  claim if succeeds {
    (result is not none) == needs_take_up(scan, motors, is_first, previous, rest)
  }

  claim if succeeds and result is some(below) {
    is_take_up_place(scan, motors, is_first, previous, rest, below)
  }

  claim if (every m, motor in motors { motor.is_in_travel(rest[m]) }) {
    succeeds == every m, motor in motors {
      rest[m].units - take_up(scan, motor, is_first, previous[m], rest[m]) >= motor.low.units
    }
  }

  var place = List<Position>(), is_needed = false
  for m, motor in motors {
    position = rest[m]
    if can_take_up(scan, motor) and (is_first or position < previous[m].position) {
      place.push(motor.reach((position - motor.backlash).units))
      is_needed = true
    } else {
      place.push(position)
    }
  }

  if is_needed { place } else { none }
}

pub fn can_take_up(scan: Scan, motor: Motor) -> Bool {
  motor.backlash > 0 and not scan.flies_motor(motor)
}
