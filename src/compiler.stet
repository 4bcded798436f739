// Lowers a script to segments and triggers.
//
// They're handed over as they're made, in order of time, so a long scan needs no more memory than a
// short one. A rejection can therefore come after some have been handed over.
import ./grid
import ./planner
import ./script { Move, Scan, Statement }
import ./stage { Overtravel, Stage }
import ./timeline { Kind, Segment, State, Timeline, TooLong }
import ./units { Position, Seconds }

// The start of one exposure, and the requested point that it measures.
pub data Trigger {
  time: Seconds,
  exposure: Seconds,
  positions: List<Position>,  // where the motors are when it fires
  scan: Text,
  index: List<Int>,
  point: List<Position>,  // in the sample's coordinates
}

pub type Event = segment(Segment) | trigger(Trigger)

// Why the statement on this line can't be carried out.
pub data Rejection { line: Int, message: Text }

type Compiler {
  stage: Stage,
  timeline: Timeline,
  line: Int = 1,
  held: List<Position>,  // the last point requested, for the axes that a statement doesn't name
  route: List<List<Position>>,  // where the motors are, and then the moves that aren't planned yet
}

pub fn compile<E>(stage: Stage, script: [Statement], emit: fn(Event) fails E) {
  start = stage.locate(stage.start()) catch _ { panic("a stage file's start is within its travel") }
  var compiler = Compiler {
    stage,
    timeline: Timeline(stage.motors, start),
    held: stage.start(),
    route: [start],
  }

  {
    for statement in script {
      compiler.line = statement.line
      match statement.action {
        :scan(scan) => compiler.scan(scan, emit)
        :move(move) => compiler.move(move)
      }
    }

    compiler.follow_route(emit)
  } catch TooLong(_) {
    fail Rejection { line: compiler.line, message: "the run would take over 31 years" }
  }
}

fn Compiler.move(edit self, move: Move) {
  @held = move.point(@held)
  @route.push(@stage.locate(@held) catch overtravel {
    fail Rejection { line: @line, message: "the move needs {overtravel.message()}" }
  })
}

fn Compiler.scan<E>(edit self, scan: Scan, emit: fn(Event) fails E) {
  if scan.flies {
    fail Rejection { line: @line, message: "'fly' isn't supported yet" }
  }

  size = grid.size(scan.levels) else panic("a scan file's grids can be counted")
  for visit in 0..size {
    index = grid.index_at(scan.levels, visit)
    @held = scan.point(@held, index)
    positions = @stage.locate(@held) catch overtravel {
      message = "scan {scan.name}: point {index} needs {overtravel.message()}"
      fail Rejection { line: @line, message }
    }

    @route.push(positions)
    @follow_route(emit)
    still = positions.map(position => State { position })
    if scan.settle > 0 {
      emit(:segment(@timeline.advance(:settle, scan.settle, still)))
    }

    time = @timeline.now
    emit(:segment(@timeline.advance(:measure, scan.exposure, still)))
    emit(:trigger(Trigger {
      time,
      exposure: scan.exposure,
      positions,
      scan: scan.name,
      index,
      point: copy @held,
    }))
  }
}

fn Compiler.follow_route<E>(edit self, emit: fn(Event) fails E) {
  for phase in planner.plan(@stage.motors, @route) {
    emit(:segment(@timeline.advance(phase.kind, phase.duration, phase.end)))
  }

  @route = [@timeline.states.map(state => state.position)]
}
