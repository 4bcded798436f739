import ./samples { outline, xy }
import ./timeline { TooLong }

// From rest at the first place to rest at the last.
fn trip(motors: [Motor], places: [List<Position>]) -> List<Phase> {
  plan(motors, Runway.still(places[0]), places[1..], Runway.still(places[places.size - 1]))
}

test "a long move cruises at the speed limit" {
  expect outline(trip(xy().motors, [[0, 0], [6, 0]]))
    == ["move 0.5: 1@4 0@0", "move 1: 5@4 0@0", "move 0.5: 6@0 0@0"]
}

test "a short move never reaches it" {
  expect outline(trip(xy().motors, [[0, 0], [-0.5, 0]]))
    == ["move 0.25: -0.25@-2 0@0", "move 0.25: -0.5@0 0@0"]
}

test "a diagonal move is straight, at the pace of the slower motor" {
  expect outline(trip(xy().motors, [[0, 0], [2, 1]]))
    == ["move 0.5: 0.5@2 0.25@1", "move 0.5: 1.5@2 0.75@1", "move 0.5: 2@0 1@0"]
}

test "staying in place takes no time" { expect trip(xy().motors, [[1, 2], [1, 2]]).is_empty() }

test "a move that would outlast the clock is refused" {
  motors = xy().motors.map(motor => Motor { ..motor, speed: 0.000000001 })
  expect trip(motors, [[0, 0], [2, 0]]) fails TooLong {}
}
