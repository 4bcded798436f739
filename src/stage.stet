// The motors, their limits, and the conversion from the sample's coordinates to theirs.
import ./grid { Count }
import ./timing { Timing }
import ./units { Number, Position, billion, billionths_text, is_rounded, nearest, plain }

pub type SpeedLimit = Number where it > 0

// Below this, it would take over a nanosecond to change the last digit of a Velocity.
pub type AccelerationLimit = Number where it >= 0.001

// The play in a motor's screw, in its own units.
pub type Backlash = Number where it >= 0

pub data Axis { name: Text, start: Number }

// A motor's position is `offset`, plus each of the sample's coordinates times its gain.
pub data Motor {
  name: Text,
  gains: List<Number>,
  offset: Number,
  low: Number,
  high: Number,
  speed: SpeedLimit,
  acceleration: AccelerationLimit,
  backlash: Backlash = 0,
}

pub data Stage { axes: List<Axis>, motors: List<Motor>, timing: Timing }

// A motor would have to go to `needed`, in billionths, which is outside its travel.
pub data Overtravel { motor: Text, needed: i128, limit: Number }

pub fn Overtravel.message(self) -> Text {
  "motor {@motor} at {billionths_text(@needed)}, past its travel limit of {plain(@limit)}"
}

// Turns a count of billionths into a position, if the motor can go there.
pub fn Motor.reach(self, needed: i128) -> Position {
  claim succeeds == (@low.units <= needed <= @high.units)
  claim if succeeds { result.units == needed }

  if needed < @low.units { fail Overtravel { motor: @name, needed, limit: @low } }
  if needed > @high.units { fail Overtravel { motor: @name, needed, limit: @high } }
  Position.units(Int(needed))
}

// Each gain times its coordinate, in units of 1e-18.
pub spec fn weighted_sum(gains: [Number], sample: [Position]) -> Int {
  gain = gains.last() else return 0
  axis = gains.size - 1
  weighted_sum(gains[..axis], sample) + gain.units * (sample.get(axis) else 0).units
}

// The exact value of the motor's formula, in units of 1e-18.
pub spec fn Motor.formula(self, sample: [Position]) -> Int {
  @offset.units * billion + weighted_sum(@gains, sample)
}

pub spec fn Motor.is_in_travel(self, position: Position) -> Bool {
  @low.units <= position.units <= @high.units
}

// Whether the position is this value of the motor's formula, to the nearest billionth, and is
// within its travel.
pub spec fn Motor.is_at(self, exact: Int, position: Position) -> Bool {
  is_rounded(position.units, exact, billion) and @is_in_travel(position)
}

pub spec fn Stage.is_on(self, sample: [Position], positions: [Position]) -> Bool {
  positions.size == @motors.size
    and every m in 0..@motors.size { @motors[m].is_at(@motors[m].formula(sample), positions[m]) }
}

// Whether the position is where a sweep of `count` points begins, and is within the travel. The
// formula is `near` at its first point, and `far` at its last. A row begins half a step before
// `near`, to within 0.5e-9 + 0.5e-18. If `near` and `far` are equal, only one position will do.
pub spec fn Motor.is_at_edge(self, near: Int, far: Int, count: Int, position: Position) -> Bool {
  if count <= 1 { return @is_at(near, position) }
  steps = count - 1
  miss = (position.units * billion - near) * 2 * steps + far - near
  -(billion + 1) * steps <= miss <= (billion + 1) * steps
    and @is_in_travel(position)
    and (near != far or -billion < 2 * (position.units * billion - near) <= billion)
}

pub fn Motor.exact_position(self, sample: [Position]) -> i128 {
  claim result == @formula(sample)

  var total = i128(@offset.units) * billion
  for axis, gain in @gains {
    // The total so far is the formula, without the axes that are still to come.
    invariant total == @offset.units * billion + weighted_sum(@gains[..axis], sample)

    total += i128(gain.units) * sample[axis].units
  }

  total
}

// Converts a place on the sample to a position for each motor, and fails if one is out of reach.
pub fn Stage.locate(self, sample: [Position]) -> List<Position> {
  claim if succeeds { @is_on(sample, result) }
  claim if fails {
    any motor in @motors {
      not (motor.low.units * billion <= motor.formula(sample) <= motor.high.units * billion)
    }
  }

  var positions = List<Position>()
  for motor in @motors {
    positions.push(motor.reach(nearest(motor.exact_position(sample), billion)))
  }

  positions
}

// Where the motors begin a sweep of `count` points, or end the reverse one. `near` has the values
// of their formulas at its first point, and `far` at its last.
pub fn Stage.locate_edge(self, near: [i128], far: [i128], count: Count) -> List<Position> {
  require near.size == @motors.size, far.size == @motors.size
  claim if succeeds {
    result.size == @motors.size
      and every m, motor in @motors { motor.is_at_edge(near[m], far[m], count, result[m]) }
  }

  var positions = List<Position>()
  for m, motor in @motors { positions.push(motor.edge(near[m], far[m], count)) }
  positions
}

// The half step is taken after the conversion, or the gains would multiply its rounding.
fn Motor.edge(self, near: i128, far: i128, count: Count) -> Position {
  claim if succeeds { @is_at_edge(near, far, count, result) }

  if count == 1 { return @reach(nearest(near, billion)) }
  half_step = nearest(far - near, 2 * (count - 1))

  // A tie always goes up. If a row's ends went different ways, that would change its speed.
  @reach((near - half_step + billion / 2).div_round(billion, :floor) else never)
}

pub fn Stage.start(self) -> List<Position> { @axes.map(axis => axis.start) }
