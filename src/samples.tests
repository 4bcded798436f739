// What several modules' tests share.
import ./leg { Phase }
import ./stage { Stage }
import ./stage_file
import ./units { plain }

// The y motor is slower than the x motor, in both ways.
pub const xy_text = """
  axis x at 0
  axis y at 0
  motor sx = x  travel -10 to 10  speed 4  acceleration 8
  motor sy = y  travel -10 to 10  speed 1  acceleration 2
  """

pub fn xy() -> Stage {
  stage_file.parse(xy_text) catch _ { panic("that's a valid stage") }
}

// Each phase's kind and duration, and then each motor's position@velocity at its end.
pub fn outline(phases: [Phase]) -> List<Text> {
  phases.map(phase => {
    states = phase.end.map(state => "{plain(state.position)}@{plain(state.velocity)}")
    "{phase.kind} {plain(phase.duration)}: {states.join(" ")}"
  })
}
