import ./samples { outline, xy }

fn move_to(place: [Position], tick: Tick) -> List<Text> {
  outline(move(xy().motors, [0, 0], place, tick))
}

test "a move that already fits the clock loses no tick" {
  expect move_to([6, 0], each(0.5, 0.1, 0.001, 0.000000001))
    == ["move 0.5: 1@4 0@0", "move 1: 5@4 0@0", "move 0.5: 6@0 0@0"]
}

test "a move that doesn't fit the clock is slowed to fit, and is still straight" {
  expect move_to([-0.5, 0.1], 0.1)
    == ["move 0.3: -0.25@-1.666666666666 0.05@0.333333333333", "move 0.3: -0.5@0 0.1@0"]
  expect move_to([6.000000001, 0], 0.5)[1].starts_with("move 1.5:")
}

test "the least move takes two ticks" {
  expect move_to([0.000000002, 0], 100)
    == ["move 100: 0.000000001@0.00000000002 0@0", "move 100: 0.000000002@0 0@0"]
}

test "a move that would take over 31 years is refused" {
  motors = xy().motors.map(motor => Motor { ..motor, speed: 0.000000001 })
  expect move(motors, [-10, 0], [10, 0], each(0.000000001, 1_000_000)) fails TooLong {}
}
