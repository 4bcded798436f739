// Random stages and scans, and what the spec says of them. This shares no code with the compiler.
import random { Rng }

pub data Motor {
  gains: List<F64>,
  offset: F64,
  low: F64,
  high: F64,
  speed: F64,
  acceleration: F64,
  backlash: F64 = 0.0,
}

// `axes` is empty for a repeat.
data Line { axes: List<(Int, F64, F64)>, count: Int, snakes: Bool }

// What a point asks of one motor.
pub data Aim {
  formula: i128,           // in units of 1e-18
  steps: List<Int> = [],   // the point's place in just the levels that move this motor
  is_flown: Bool = false,  // whether a flying level is one of those
}

// A requested point, and the step that the sample takes while it's exposed.
pub data Point {
  scan: Text,
  index: List<Int>,
  sample: List<F64>,
  step: List<F64>,
  aims: List<Aim>,
  exposure: F64,
  settle: F64,
  row_size: Int = 1,  // how many points are exposed in one go, including this one
}

// A move to these motor positions, which comes after this many points. If it takes up backlash for
// a row, the motors that are flown go to the start of the run-up instead.
pub data Stop { points_before: Int, place: List<F64>, within: F64, is_for_row: Bool = false }

pub data Case {
  stage_text: Text = "",
  scan_text: Text = "",
  motors: List<Motor> = [],
  points: List<Point> = [],
  stops: List<Stop> = [],
  start: List<F64>,
  held: List<F64>,
  tick: F64? = none,
  idle_scan: Text? = none,  // the first that has a level whose ends differ, but that moves no motor
}

pub fn Case.with_clock(self, tick: F64) -> Case {
  Case { ..self, stage_text: "{@stage_text}clock {tick.to_fixed(9)}\n", tick }
}

// Gives most of the motors some backlash.
pub fn Case.with_backlash(self, seed: Int) -> Case {
  var rng = random.new(seed), case = copy self
  var lines: List<Text> = @stage_text.lines().map(line => "{line}")
  for m, edit motor in case.motors {
    motor.backlash = pick(edit rng, [0.0, 0.001, 0.03, 0.1, 0.3], -motor.low)
    lines[@start.size + m] += " backlash {motor.backlash}"
  }

  case.stage_text = lines.join("\n") + "\n"
  var number = 0
  while number < @points.size {
    case.stops += case.approach(number)
    number += @points[number].row_size
  }

  case.stops.sort_by(stop => stop.points_before)
  case
}

// The stops that end the way to a row or a stepped point: one below it if that's due, and then a
// stepped point's own.
fn Case.approach(self, number: Int) -> List<Stop> {
  point = @points[number]
  below = List.filled_by(@motors.size, m => {
    @motors[m].at(point.sample) - (if @takes_up(number, m) { @motors[m].backlash } else { 0.0 })
  })

  place = @motors.map(motor => motor.at(point.sample))
  stop = Stop { points_before: number, place, within: 0.0, is_for_row: point.row_size > 1 }
  var stops = List<Stop>()
  if below != place { stops.push(Stop { ..stop, place: below }) }
  if not stop.is_for_row { stops.push(stop) }
  stops
}

// Whether a motor takes up whatever backlash it has before this point.
pub fn Case.takes_up(self, number: Int, m: Int) -> Bool {
  point = @points[number]
  if point.aims[m].is_flown { return false }
  if number == 0 or @points[number - 1].scan != point.scan { return true }
  point.position(m) < @points[number - 1].position(m)
}

// Where a motor that isn't flown stands, in billionths. This is exact, since floats can't tell a
// motor that stays from one that goes down a last digit. In a row, a tie goes up.
pub fn Point.position(self, m: Int) -> i128 {
  formula = @aims[m].formula
  if @row_size > 1 {
    return (formula + 500_000_000).div_round(1_000_000_000, :floor) else never
  }

  formula.div_round(1_000_000_000, :half_even) else never
}

fn Motor.formula(self, sample: [F64]) -> i128 {
  moved = [0, 1, 2].sum(i => billionths(@gains[i]) * billionths(sample[i]))
  billionths(@offset) * 1_000_000_000 + moved
}

// Whether the formula has different values at the line's two ends.
fn Line.moves(self, motor: Motor) -> Bool {
  at_first = @axes.sum(((axis, first, _)) => billionths(motor.gains[axis]) * billionths(first))
  at_first != @axes.sum(((axis, _, last)) => billionths(motor.gains[axis]) * billionths(last))
}

fn billionths(number: F64) -> i128 { (number * 1e9).round().to_int() else panic("it's a number") }

// A time, rounded up to whole ticks if there's a clock. A float's last digits don't count.
fn Case.rounded(self, time: F64) -> F64 {
  tick = @tick else return time
  (time * (1.0 - 1e-12) / tick).ceil() * tick
}

pub fn Motor.moved_by(self, step: [F64]) -> F64 { [0, 1, 2].sum(i => @gains[i] * step[i]) }

pub fn Motor.at(self, sample: [F64]) -> F64 { @offset + @moved_by(sample) }

// Few digits, so that ties, exact fits and repeated places are common.
fn pick(edit rng: Rng, choices: [F64], scale: F64 = 1.0) -> F64 {
  ((rng.choice(choices) else panic("there's a choice")) * scale * 1e9).round() / 1e9
}

const places = [-1.0, -0.7, -0.1, 0.0, 0.0, 0.001, 0.3, 0.5, 1.0]

// With `cancels`, most levels run along a line on which some motor's terms cancel out.
pub fn random_case(seed: Int, cancels: Bool = false) -> Case {
  var rng = random.new(seed)
  scale = pick(edit rng, [0.001, 1.0, 1.0, 1.0, 70.0, 100_000.0])
  start = List.filled_by(3, _ => pick(edit rng, [-0.1, 0.0, 0.0, 0.001, 0.3], scale))
  var case = Case { start, held: start }
  for axis, place in start { case.stage_text += "axis a{axis} at {place}\n" }
  is_turned = cancels or rng.chance(0.6)
  has_twin_axes = cancels and rng.chance(0.3)
  for m in 0..rng.between(3, 4) {
    var gains = [0.0, 0.0, 0.0].map(_ => if is_turned {
      pick(edit rng, [0.0, 0.0, 0.017, -0.5, 0.866, 1.0])
    } else {
      0.0
    })

    gains[m % 3] = pick(edit rng, [1.0, 1.0, -1.0, 0.6])
    if has_twin_axes { gains[1] = gains[0] }
    offset = pick(edit rng, [0.0, 0.0, 0.25], scale)
    motor = Motor {
      gains,
      offset,
      low: pick(edit rng, [-1.0, -3.0, -10.0, -10.0, -10.0], scale),
      high: pick(edit rng, [1.0, 3.0, 10.0, 10.0, 10.0], scale),
      speed: pick(edit rng, [0.5, 2.0, 3.0, 10.0], scale),
      acceleration: pick(
        edit rng,
        [1.0, 3.0, 7.0, 10.0],
        if rng.chance(0.3) { min(scale * 100.0, 1e5) } else { scale },
      ),
    }

    formula = [0, 1, 2].map(i => "{if gains[i] < 0.0 { "-" } else { "+" }} {gains[i].abs()}*a{i}")
    case.stage_text += "motor m{m} = {offset} {formula.join(" ")} travel {motor.low} to {motor.high}"
    case.stage_text += " speed {motor.speed} acceleration {motor.acceleration}\n"
    case.motors.push(motor)
  }

  for number in 0..rng.between(1, 5) {
    if rng.chance(0.5) {
      for _ in 0..(if rng.chance(0.3) { rng.between(2, 5) } else { 1 }) {
        case.add_move(edit rng, scale)
      }
    } else {
      case.add_scan(edit rng, scale, "s{number}", cancels)
    }
  }

  case
}

fn Case.add_move(edit self, edit rng: Rng, scale: F64) {
  var targets = List<Text>()
  stays = rng.chance(0.2)  // Several moves to one place have to agree on one corner.
  for axis in rng.sample([0, 1, 2], rng.between(1, 3)) {
    @held[axis] = if stays { pick(edit rng, [@held[axis]]) } else { pick(edit rng, places, scale) }
    targets.push("a{axis} to {@held[axis]}")
  }

  within = pick(edit rng, [0.0, 0.0, 0.001, 0.1, 5.0], scale)
  @scan_text += "move {targets.join(", ")} within {within}\n"
  place = @motors.map(motor => motor.at(@held))
  @stops.push(Stop { points_before: @points.size, place, within })
}

fn Case.add_scan(edit self, edit rng: Rng, scale: F64, name: Str, cancels: Bool) {
  @scan_text += "scan {name}\n"
  var unused = rng.sample([0, 1, 2], 3), lines = List<Line>(), flies = false
  while not flies and not unused.is_empty() and rng.chance(0.85) {
    if rng.chance(0.15) and lines.size < 2 {
      lines.push(Line { axes: [], count: 2, snakes: false })
      @scan_text += "repeat 2\n"
      continue
    }

    flies = rng.chance(0.45)
    count = rng.between(if flies { 2 } else { 1 }, if cancels { 8 } else { 4 })
    is_diagonal = rng.chance(if cancels { 0.7 } else { 0.2 })
    var axes = unused.split_off(max(unused.size - (if is_diagonal { 2 } else { 1 }), 0))
      .map(axis => {
        first = pick(edit rng, places, scale)
        (axis, first, if count == 1 { first } else { pick(edit rng, places, scale) })
      })

    if cancels and count > 1 and axes.size == 2 {
      gains = @motors[rng.below(@motors.size)].gains
      length = pick(edit rng, [-1.0, -0.1, 0.5, 1.0], scale)
      ((a, from_a, _), (b, from_b, _)) = (axes[0], axes[1])
      axes[0].2 = pick(edit rng, [from_a + gains[b] * length])
      axes[1].2 = pick(edit rng, [from_b - gains[a] * length])
    }

    snakes = rng.chance(0.6)
    spans = axes.map(((axis, first, last)) => "a{axis} from {first} to {last}").join(", ")
    @scan_text += "{if flies { "fly" } else { "step" }} {spans} points {count}"
    @scan_text += if snakes { " snake\n" } else { "\n" }
    line = Line { axes, count, snakes }
    if axes.any(((_, first, last)) => first != last)
        and not @motors.any(motor => line.moves(motor)) {
      @idle_scan = @idle_scan else name
    }

    lines.push(line)
  }

  exposure = pick(edit rng, [0.1, 0.25, 0.7, 1.0, 3.0, 1000.0])
  settle = pick(edit rng, [0.0, 0.0, 0.0, 0.001, 0.2])
  @scan_text += "exposure {exposure} settle {settle}\n"
  var corner = copy @held
  for line in lines {
    for (axis, first, _) in line.axes { corner[axis] = first }
  }

  aims = @motors.map(motor => Aim { formula: motor.formula(corner) })
  origin = Point {
    scan: name,
    index: [],
    sample: corner,
    step: [0.0, 0.0, 0.0],
    aims,
    exposure,
    settle,
  }

  @points += nest(origin, lines, flies, @motors)
  @held = @points[@points.size - 1].sample
}

// Writes the loops out, one level at a time. `origin` is at the first end of every one.
fn nest(origin: Point, lines: [Line], flies: Bool, motors: [Motor]) -> List<Point> {
  var points: List<Point> = [origin]
  for depth, line in lines {
    var longer = List<Point>(), is_backward = false
    for outer in points {
      forward = List.filled_by(line.count, i => i)
      for i in (if is_backward { forward.reversed() } else { forward }) {
        var point = Point { ..outer, index: outer.index + [i] }
        if flies { point.row_size = line.count }
        for (axis, first, last) in line.axes {
          pitch = if line.count == 1 { 0.0 } else { (last - first) / F64(line.count - 1) }
          point.sample[axis] = first + pitch * F64(i)
          if flies and depth == lines.size - 1 {
            point.step[axis] = if is_backward { -pitch } else { pitch }
          }
        }

        for m, edit aim in point.aims {
          if not line.moves(motors[m]) { continue }
          aim.formula += motors[m].formula(point.sample) - motors[m].formula(outer.sample)
          aim.steps.push(i)
          aim.is_flown = flies and depth == lines.size - 1

          // A trigger fires half a step early, so that's a different place on a reversed row.
          if aim.is_flown and is_backward { aim.steps.push(-1) }
        }

        longer.push(point)
      }

      if line.snakes { is_backward = not is_backward }
    }

    points = longer
  }

  points
}

// How far the case goes over its tightest limit, as a share of that limit. It fits if that's
// below 0.
pub fn Case.excess(self) -> F64 {
  var shares: List<F64> = [-1.0]
  for m, motor in @motors {
    var positions = @stops.map(stop => stop.place[m])
    positions.push(motor.at(@start))
    for point in @points {
      // Room for every exposure is the same as room for the first and last of each row.
      ramp = @motors
          .map(other => other.moved_by(point.step).abs() / point.exposure / other.acceleration)
          .max()
        else 0.0
      velocity = motor.moved_by(point.step) / point.exposure
      reach = velocity * (point.exposure + @rounded(ramp)) / 2.0
      row_time = point.exposure * F64(point.row_size)
      positions.push(motor.at(point.sample) - reach - velocity * @rounded(point.settle))
      positions.push(motor.at(point.sample) + reach + velocity * (@rounded(row_time) - row_time))
      shares.push(velocity.abs() / motor.speed - 1.0)
    }

    shares += positions.map(position => max(position / motor.low, position / motor.high) - 1.0)
  }

  shares.max() else panic("there's always one")
}
