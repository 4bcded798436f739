// Reads a scan file:
//
//     scan map
//       step y from 0 to 1 points 3
//       fly x from 0 to 2 points 5 snake
//       exposure 0.1
//     move x to 0, y to 0 within 0.1
import ./grid { Level }
import ./script { Action, Move, Scan, Span, Statement, Target }
import ./stage { Axis }
import ./stage_file { read_axis }
import ./units { Number, Seconds, longest_run }
import ./words { Words }

pub fn parse(text: Str, axes: [Axis]) -> List<Statement> {
  var words = Words(text), statements = List<Statement>(), names = Set<Text>()
  while not words.is_done() {
    line = words.line()
    action: Action = if words.eat("scan") {
      // The name is how a trigger says which scan it belongs to.
      name = words.name()
      if names.has(name) { fail words.mistake("there's already a scan named {name}") }
      names.add(name)
      :scan(read_scan(edit words, name, axes))
    } else if words.eat("move") {
      :move(read_move(edit words, axes))
    } else {
      fail words.expected("'scan' or 'move'")
    }

    statements.push(Statement { line, action })
  }

  statements
}

fn read_scan(edit words: Words, name: Str, axes: [Axis]) -> Scan {
  var levels = List<Level>(), spans = List<List<Span>>(), used = Set<Int>(), flies = false
  while not words.eat("exposure") {
    if flies {
      fail words.expected("'exposure', since 'fly' is the innermost level")
    }

    if words.eat("repeat") {
      levels.push(Level { count: words.count() })
      spans.push([])
      continue
    }

    flies = words.eat("fly")
    if not (flies or words.eat("step")) {
      fail words.expected("'repeat', 'step', 'fly' or 'exposure'")
    }

    (level, moved) = read_level(edit words, edit used, axes, flies)
    levels.push(level)
    spans.push(moved)
  }

  exposure = Seconds.units(words.number().units)
  if exposure <= 0 { fail words.mistake("exposure must be above 0") }
  if not (grid.size(levels) is some(size) and size <= longest_run.units / exposure.units) {
    fail words.mistake("the exposures alone would take over 31 years")
  }

  settle = Seconds.units(if words.eat("settle") { words.number().units } else { 0 })
  if settle < 0 { fail words.mistake("settle can't be negative") }
  Scan { name, levels, spans, flies, exposure, settle }
}

fn read_level(
  edit words: Words,
  edit used: Set<Int>,
  axes: [Axis],
  flies: Bool,
) -> (Level, List<Span>) {
  var spans = List<Span>()
  loop {
    axis = read_unused_axis(edit words, edit used, axes)
    words.keyword("from")
    first = words.number()
    words.keyword("to")
    spans.push(Span { axis, first, last: words.number() })
    if not words.eat_sign(",") { break }
  }

  words.keyword("points")
  count = words.count()
  if count == 1 and flies {
    fail words.mistake("'fly' needs at least 2 points, to set its speed")
  }

  if count == 1 and spans.any(span => span.first != span.last) {
    fail words.mistake("1 point can't be at both ends of a line")
  }

  (Level { count, snakes: words.eat("snake") }, spans)
}

fn read_move(edit words: Words, axes: [Axis]) -> Move {
  var targets = List<Target>(), used = Set<Int>()
  loop {
    axis = read_unused_axis(edit words, edit used, axes)
    words.keyword("to")
    targets.push(Target { axis, position: words.number() })
    if not words.eat_sign(",") { break }
  }

  within: Number = if words.eat("within") { words.number() } else { 0 }
  if within < 0 { fail words.mistake("within can't be negative") }
  Move { targets, within }
}

fn read_unused_axis(edit words: Words, edit used: Set<Int>, axes: [Axis]) -> Int {
  axis = read_axis(edit words, axes)
  if used.has(axis) { fail words.mistake("axis {axes[axis].name} is named twice") }
  used.add(axis)
  axis
}
