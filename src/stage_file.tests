import ./stage { Overtravel }

const turned = """
  # The sample is turned, and isn't centered.
  axis x at 0
  axis y at -1
  motor sx = 0.8*x - 0.6*y + 1  travel -10 to 10  speed 5  acceleration 5e1
  motor sy = -2 + 0.8*y + 0.6*x  travel -5 to 5  speed 2.5e-1  acceleration 20
  """

const limits = "travel -1 to 1 speed 1 acceleration 1"

fn mistake_in(text: Str) -> Text {
  _ = parse(text) catch mistake { return "{mistake.line}: {mistake.message}" }
  "accepted"
}

test "converts the sample's coordinates to the motors'" {
  stage = parse(turned)
  expect stage.locate(stage.start()) == [1.6, -2.8]
  expect stage.locate([2, 1]) == [2, 0]
  expect stage.locate([0.000000001, 0]) == [1.000000001, -1.999999999]
  expect stage.motors[0].acceleration == 50 and stage.motors[1].speed == 0.25
}

test "a motor can reach its travel limits, and go no further" {
  stage = parse("axis x at 0 motor m = -x {limits}")
  expect stage.locate([1]) == [-1] and stage.locate([-1]) == [1]
  expect stage.locate([1.000000001]) fails Overtravel { needed: -1_000_000_001, .. }
  expect stage.locate([-1.000000001]) fails Overtravel { needed: 1_000_000_001, .. }
}

test "reads a file saved on Windows" {
  expect mistake_in("\u{feff}axis x at 0\r\nmotor m = x {limits}\r\n") == "accepted"
}

test "says what's wrong, and on which line" {
  x = "axis x at 0\n"
  expect mistake_in("") == "1: expected 'axis', but the file ends"
  expect mistake_in("{x}axis x at 1") == "2: axis x is declared twice"
  expect mistake_in("{x}axis y at 0\nmotor m = x {limits}") == "2: no motor moves axis y"
  expect mistake_in("{x}motor m = y") == "2: the stage has no axis named y"
  expect mistake_in("{x}motor m = 2 x") == "2: expected 'travel', but found 'x'"
  expect mistake_in("{x}motor m = x - x")
    == "2: a formula has one term for each axis, and one offset, at most"
  expect mistake_in("{x}motor m = x {limits}\nmotor m") == "3: motor m is declared twice"
  expect mistake_in("{x}motor m = x + 2\n{limits}")
    == "2: the starting position needs motor m at 2, past its travel limit of 1"
  expect mistake_in("{x}motor m = x travel 1 to 0")
    == "2: travel goes from the lower limit to the higher"
  expect mistake_in("{x}motor m = x travel 0 to 1 speed 0") == "2: speed must be above 0"
  expect mistake_in("{x}motor m = x travel 0 to 1 speed 1 acceleration 0.0009")
    == "2: acceleration must be at least 0.001"
}

test "every motor has to reach the starting position" {
  text = "axis x at 0 axis y at 2\nmotor m = x {limits}\nmotor n = y {limits}"
  expect mistake_in(text)
    == "3: the starting position needs motor n at 2, past its travel limit of 1"
}

test "a motor's travel may be a single place" {
  expect mistake_in("axis x at 1 motor m = x travel 1 to 1 speed 1 acceleration 1") == "accepted"
}

test "a number is never rounded or cut short" {
  number = each("5mm", "1e7", "1000000.1", "0.0000000001", "1.2.3")
  expect mistake_in("axis x at {number}")
    == "1: '{number}' isn't a number up to 1000000 with at most 9 decimal places"
}

test "a clock may come last, and has to be above 0" {
  stage = "axis x at 0\nmotor m = x {limits}\n"
  expect parse(stage).timing is :unclocked
    and parse("{stage}clock 1e-3 # 1 kHz").timing == :clocked(0.001)
  expect mistake_in("{stage}clock {each("0", "-0.001")}\n\n") == "3: clock must be above 0"
  expect mistake_in("{stage}clock") == "3: expected a number, but the file ends"
  expect mistake_in("{stage}clock 1e-10")
    == "3: '1e-10' isn't a number up to 1000000 with at most 9 decimal places"
  expect mistake_in("axis x at 0 clock 1") == "1: expected 'motor', but found 'clock'"

  word = each("clock", "motor", "axis", "s")
  expect mistake_in("{stage}clock 1\n{word} 1")
    == "4: expected nothing after the clock, but found '{word}'"
}

test "an axis or a motor may still be named clock" {
  expect parse("axis clock at 0 motor clock = clock {limits} clock 2").timing == :clocked(2)
}

test "backlash may follow a motor's acceleration, and can't be negative" {
  stage = "axis x at 0\nmotor m = x {limits}\n"
  three = "{stage}backlash 0.25 motor backlash = x {limits} motor n = x {limits} backlash 7 clock 1"
  expect parse(three).motors.map(motor => motor.backlash) == [0.25, 0, 7]
  expect parse("{stage}backlash 0") == parse(stage)
  expect mistake_in("{stage}backlash -1e-9\n\n") == "3: backlash can't be negative"
  expect mistake_in("{stage}backlash") == "3: expected a number, but the file ends"
  expect mistake_in("{stage}backlash 1 backlash 1") == "3: expected 'motor', but found 'backlash'"
}
