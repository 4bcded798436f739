// What several modules' tests share.
import ./leg { Phase }
import ./stage { Stage }
import ./stage_file
import ./units { plain }

// The y motor is slower than the x motor, in both ways.
pub const xy_text = """
  axis x at 0
  axis y at 0
  motor sx = x  travel -10 to 10  speed 4  acceleration 8
  motor sy = y  travel -10 to 10  speed 1  acceleration 2
  """

pub fn xy() -> Stage {
  stage_file.parse(xy_text) catch _ { panic("that's a valid stage") }
}

// Each phase's kind and duration, and then each motor's position@velocity at its end.
pub fn outline(phases: [Phase]) -> List<Text> {
  phases.map(phase => {
    states = phase.end.map(state => "{plain(state.position)}@{plain(state.velocity)}")
    "{phase.kind} {plain(phase.duration)}: {states.join(" ")}"
  })
}

const turned_file: [u8] = embed "../examples/turned.stage"
const map_file: [u8] = embed "../examples/map.scan"

pub fn turned_stage() -> Text { turned_file.utf8_lossy() }

pub fn map_scan() -> Text { map_file.utf8_lossy() }

// The test fails unless there's exactly one place to make the change.
pub fn edited(text: Str, from: Str, to: Str) -> Text {
  expect text.count(from) == 1
  text.replace(from, to)
}

// The stage in examples/, with this backlash on each motor.
pub fn turned_with_backlash(sx: Str = "0", sy: Str = "0") -> Text {
  stage = edited(turned_stage(), "acceleration 20", "acceleration 20 backlash {sx}")
  edited(stage, "acceleration 15", "acceleration 15 backlash {sy}")
}

// A line on that stage along which the terms of sy cancel, so that only sx moves.
pub const along_sx = "x from 0 to 0.8, y from 0 to -0.6"
