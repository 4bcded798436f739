// The motors, their limits, and the conversion from the sample's coordinates to theirs.
import ./units { Number, Position, billion, billionths_text, nearest, plain }

pub type SpeedLimit = Number where it > 0

// Below this, it would take over a nanosecond to change the last digit of a Velocity.
pub type AccelerationLimit = Number where it >= 0.001

pub data Axis { name: Text, start: Number }

// A motor's position is `offset`, plus each of the sample's coordinates times its gain.
pub data Motor {
  name: Text,
  gains: List<Number>,
  offset: Number,
  low: Number,
  high: Number,
  speed: SpeedLimit,
  acceleration: AccelerationLimit,
}

pub data Stage { axes: List<Axis>, motors: List<Motor> }

// A motor would have to go to `needed`, in billionths, which is outside its travel.
pub data Overtravel { motor: Text, needed: i128, limit: Number }

pub fn Overtravel.message(self) -> Text {
  "motor {@motor} at {billionths_text(@needed)}, past its travel limit of {plain(@limit)}"
}

// Turns a count of billionths into a position, if the motor can go there.
pub fn Motor.reach(self, needed: i128) -> Position {
  claim succeeds == (@low.units <= needed <= @high.units)
  claim if succeeds { result.units == needed }

  if needed < @low.units { fail Overtravel { motor: @name, needed, limit: @low } }
  if needed > @high.units { fail Overtravel { motor: @name, needed, limit: @high } }
  Position.units(Int(needed))
}

// Converts a place on the sample to a position for each motor, and fails if one is out of reach.
pub fn Stage.locate(self, sample: [Position]) -> List<Position> {
  var positions = List<Position>()
  for motor in @motors {
    var total = i128(motor.offset.units) * billion
    for axis, gain in motor.gains { total += i128(gain.units) * sample[axis].units }
    positions.push(motor.reach(nearest(total, billion)))
  }

  positions
}

pub fn Stage.start(self) -> List<Position> { @axes.map(axis => axis.start) }
