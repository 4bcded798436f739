// Reads a stage file:
//
//     axis x at 0
//     motor sx = 0.5*x + 1  travel -10 to 10  speed 5  acceleration 50  backlash 0.25
//     clock 0.001
import ./stage { AccelerationLimit, Axis, Backlash, Motor, SpeedLimit, Stage }
import ./timing { Tick }
import ./units { Number, Seconds }
import ./words { Mistake, Words }

pub fn parse(text: Str) -> Stage {
  var words = Words(text), axes = List<Axis>(), axis_lines = List<Int>()
  words.keyword("axis")
  loop {
    name = words.name()
    if axes.any(axis => axis.name == name) { fail words.mistake("axis {name} is declared twice") }
    axis_lines.push(words.line())
    words.keyword("at")
    axes.push(Axis { name, start: words.number() })
    if not words.eat("axis") { break }
  }

  var stage = Stage { axes, motors: [], timing: :unclocked }
  while not words.is_done() {
    words.keyword("motor")
    line = words.line()
    stage.motors.push(read_motor(edit words, stage))
    _ = stage.locate(stage.start()) catch overtravel {
      fail Mistake { line, message: "the starting position needs {overtravel.message()}" }
    }

    if words.eat("clock") { stage.timing = :clocked(read_clock(edit words)) }
  }

  // A scan along such an axis would measure the same place again and again.
  for i, axis in stage.axes {
    if stage.motors.all(motor => motor.gains[i] == 0) {
      fail Mistake { line: axis_lines[i], message: "no motor moves axis {axis.name}" }
    }
  }

  stage
}

// Reads an axis's name, and returns its place among the stage's axes.
pub fn read_axis(edit words: Words, axes: [Axis]) -> Int {
  name = words.name()
  axes.find_where(axis => axis.name == name)
    else fail words.mistake("the stage has no axis named {name}")
}

fn read_motor(edit words: Words, stage: Stage) -> Motor {
  name = words.name()
  if stage.motors.any(motor => motor.name == name) {
    fail words.mistake("motor {name} is declared twice")
  }

  words.sign("=")
  (gains, offset) = read_formula(edit words, stage.axes)

  words.keyword("travel")
  low = words.number()
  words.keyword("to")
  high = words.number()
  if low > high {
    fail words.mistake("travel goes from the lower limit to the higher")
  }

  words.keyword("speed")
  speed = SpeedLimit.of(words.number()) else fail words.mistake("speed must be above 0")

  words.keyword("acceleration")
  acceleration = AccelerationLimit.of(words.number())
    else fail words.mistake("acceleration must be at least 0.001")

  backlash = Backlash.of(if words.eat("backlash") { words.number() } else { 0 })
    else fail words.mistake("backlash can't be negative")

  Motor { name, gains, offset, low, high, speed, acceleration, backlash }
}

fn read_clock(edit words: Words) -> Tick {
  tick =
    Tick.of(Seconds.units(words.number().units)) else fail words.mistake("clock must be above 0")
  if not words.is_done() { fail words.expected("nothing after the clock") }
  tick
}

// Reads a sum such as `-x + 0.5*y - 2`, and returns each axis's gain and the offset.
fn read_formula(edit words: Words, axes: [Axis]) -> (List<Number>, Number) {
  // The offset's place comes after the axes.
  var terms = List.filled<Number?>(axes.size + 1, none)
  var is_negative = words.eat_sign("-")
  loop {
    has_number = words.is_at_number()
    factor: Number = if has_number { words.number() } else { 1 }
    is_offset = has_number and not words.eat_sign("*")
    place = if is_offset { axes.size } else { read_axis(edit words, axes) }
    if terms[place] is not none {
      fail words.mistake("a formula has one term for each axis, and one offset, at most")
    }

    terms[place] = if is_negative { -factor } else { factor }
    is_negative = words.eat_sign("-")
    if not (is_negative or words.eat_sign("+")) { break }
  }

  (terms[..axes.size].map(gain => gain else 0), terms[axes.size] else 0)
}
