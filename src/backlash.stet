// Where the motors stop before a row or a stepped point, so that those with backlash that stand
// still in it reach it from below.
import ./aim { is_flown, is_flown_spec }
import ./script { Scan }
import ./stage { Motor }
import ./timeline { State }
import ./trip { Waypoint }
import ./units { Position }

// The way to one of a scan's rows or stepped points. Its shortest run-up starts at `rest`, so for a
// motor that stands still, that's its position in the row, or at the point.
pub data Approach {
  scan: read Scan,
  motors: [Motor],
  previous: [State]?,  // the end of the scan's row or point before, or none if this is its first
  rest: [Position],
}

spec fn Approach.has_every_motor(self) -> Bool {
  @rest.size == @motors.size and if @previous is some(states) { states.size == @motors.size }
}

// How far below `rest` a motor has to stop, in billionths.
spec fn Approach.depth(self, m: Int) -> Int {
  require @has_every_motor(), 0 <= m < @motors.size

  if is_flown_spec(@scan, @motors[m]) { return 0 }
  if @previous is some(states) and @rest[m] >= states[m].position { return 0 }
  @motors[m].backlash.units
}

spec fn Approach.needs_stop(self) -> Bool {
  @has_every_motor() and any m in 0..@motors.size { @depth(m) > 0 }
}

spec fn Approach.stops_at(self, place: [Position]) -> Bool {
  @has_every_motor()
    and place.size == @motors.size
    and every m in 0..@motors.size { place[m].units == @rest[m].units - @depth(m) }
}

// Whether `via` is the earlier waypoints, and then a stop to take up backlash, just if some motor
// has to.
pub spec fn Approach.adds_stop(self, earlier: [Waypoint], via: [Waypoint]) -> Bool {
  if not @needs_stop() { return via == earlier }
  via.last() is some(stop)
    and via == earlier + [stop]
    and stop.within == 0
    and @stops_at(stop.place)
}

// Whether no motor with backlash has to go down to a sweep's start from where it last stood still,
// unless it's flown.
pub spec fn ends_upward(
  scan: Scan,
  motors: [Motor],
  from: [State],
  via: [Waypoint],
  start: [State],
) -> Bool {
  from.size == motors.size and start.size == motors.size and every m, motor in motors {
    motor.backlash == 0 or is_flown_spec(scan, motor) or match via.last() {
      some(stop) => stop.within == 0 and m < stop.place.size and stop.place[m] <= start[m].position
      none => from[m].velocity == 0 and from[m].position <= start[m].position
    }
  }
}

// Returns none if no motor has to take up its backlash, and fails if one has no room to.
pub fn Approach.stop(self) -> List<Position>? {
  proved require @has_every_motor()
  claim if succeeds { (result is not none) == @needs_stop() }
  claim if succeeds and result is some(place) { @stops_at(place) }
  claim if (every m, motor in @motors { motor.is_in_travel(@rest[m]) }) {
    succeeds == every m, motor in @motors { @rest[m].units - @depth(m) >= motor.low.units }
  }

  if not (any m in 0..@motors.size { @takes_up(m) }) { return none }
  var place = copy @rest
  for m, motor in @motors {
    if @takes_up(m) { place[m] = motor.reach((@rest[m] - motor.backlash).units) }
  }

  place
}

// Whether this motor takes up its backlash on the way.
fn Approach.takes_up(self, m: Int) -> Bool {
  proved require @has_every_motor() and 0 <= m < @motors.size
  claim result == (@depth(m) > 0)

  @motors[m].backlash > 0
    and (if @previous is some(states) { @rest[m] < states[m].position } else { true })
    and not is_flown(@scan, @motors[m])
}
