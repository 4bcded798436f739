// The text that's printed. Names are only letters, digits and underscores, so no cell needs quotes.
import ./compiler { Event, Trigger }
import ./stage { Stage }
import ./timeline { Segment }
import ./units { Seconds, plain }

pub type Summary { triggers: Int = 0, segments: Int = 0, total: Seconds = 0, exposed: Seconds = 0 }

pub fn Summary.new() -> Summary { Summary {} }

pub fn Summary.add(edit self, event: Event) {
  match event {
    :segment(segment) => {
      @segments += 1
      @total += segment.duration
    }
    :trigger(trigger) => {
      @triggers += 1
      @exposed += trigger.exposure
    }
  }
}

pub fn Summary.text(self) -> Text {
  counts =
    "{@triggers.with_noun("trigger", "triggers")}, {@segments.with_noun("segment", "segments")}"
  "{counts}, {plain(@total)} s in all, {plain(@exposed)} s exposed\n"
}

pub fn segment_header(stage: Stage) -> Text {
  var row = "segment,kind,time,duration"
  for motor in stage.motors {
    for column in ["from", "to", "from_velocity", "to_velocity"] {
      row.add(",{motor.name}.{column}")
    }
  }

  row + "\n"
}

pub fn segment_row(number: Int, segment: Segment) -> Text {
  var row = "{number},{segment.kind.name},{plain(segment.start)},{plain(segment.duration)}"
  for i, before in segment.before {
    after = segment.after[i]
    row.add(",{plain(before.position)},{plain(after.position)}")
    row.add(",{plain(before.velocity)},{plain(after.velocity)}")
  }

  row + "\n"
}

pub fn trigger_header(stage: Stage) -> Text {
  var row = "trigger,time,exposure"
  for motor in stage.motors { row.add(",motor.{motor.name}") }
  row.add(",scan,index")
  for axis in stage.axes { row.add(",sample.{axis.name}") }
  row + "\n"
}

pub fn trigger_row(number: Int, trigger: Trigger) -> Text {
  var row = "{number},{plain(trigger.time)},{plain(trigger.exposure)}"
  for position in trigger.positions { row.add(",{plain(position)}") }
  row.add(",{trigger.scan},{trigger.index.map(place => "{place}").join(" ")}")
  for position in trigger.point { row.add(",{plain(position)}") }
  row + "\n"
}
