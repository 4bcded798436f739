// Checks the printed CSV against a model case, rule by rule, with none of the compiler's code.
import ./model { Case, Motor, Stop }

// Wide enough for every printed digit, so that limits are compared exactly.
type Exact = Decimal(12)
type Time = Decimal(9)

data Track { from: Exact, to: Exact, from_velocity: Exact, to_velocity: Exact }
data Row { kind: Text, time: Time, duration: Time, tracks: List<Track> }

fn exact(cell: Str) -> Exact { Exact.read(cell) else panic("a cell isn't a number") }

fn time(cell: Str) -> Time { Time.read(cell) else panic("a cell isn't a time") }

// The first tick that isn't before this time. Without a clock, any time will do.
fn next_tick(case: Case, moment: Time) -> Time {
  tick = case.tick else return moment
  Time.units(moment.units.round_up(time(tick.to_fixed(9)).units))
}

fn read_segments(csv: Str) -> List<Row> {
  csv.lines()[1..].map(line => {
    cells = line.split(',').list()
    tracks = cells[4..].chunks(4).map(four => Track {
      from: exact(four[0]),
      to: exact(four[1]),
      from_velocity: exact(four[2]),
      to_velocity: exact(four[3]),
    })

    Row { kind: cells[1], time: time(cells[2]), duration: time(cells[3]), tracks }
  })
}

// Where a motor is after this share of the segment.
fn Row.position(self, m: Int, share: F64) -> F64 {
  track = @tracks[m]
  change = F64(track.to_velocity - track.from_velocity)
  F64(track.from) + F64(@duration) * share * (F64(track.from_velocity) + change * share / 2.0)
}

// The rounding that README.md allows.
fn Row.slack(self, m: Int) -> F64 {
  speed = F64(max(@tracks[m].from_velocity.abs(), @tracks[m].to_velocity.abs()))
  2e-8 + speed * 3e-9 + F64(@duration) * 1e-12
}

pub fn audit(case: Case, segments_csv: Str, triggers_csv: Str, totals: Str) {
  expect_labels(case, segments_csv, triggers_csv)
  rows = read_segments(segments_csv)
  for row in rows {
    expect next_tick(case, row.time) == row.time and next_tick(case, row.duration) == row.duration
  }

  for m, motor in case.motors {
    expect_no_jumps(rows, m, motor.at(case.start))
    for row in rows { expect_within_limits(row, m, motor) }
    expect_no_play(case, rows, m)
    expect_no_wobble(case, triggers_csv, m)
  }

  times = expect_triggers(case, rows, triggers_csv)
  expect_measures(case, rows, times)
  expect_stops(case, rows, times)
  expect_totals(case, rows, totals)
}

// Each cell is under its own heading, and the rows are numbered from 0.
fn expect_labels(case: Case, segments_csv: Str, triggers_csv: Str) {
  var tracks = "", motors = ""
  for m in 0..case.motors.size {
    tracks += ",m{m}.from,m{m}.to,m{m}.from_velocity,m{m}.to_velocity"
    motors += ",motor.m{m}"
  }

  expect segments_csv.starts_with("segment,kind,time,duration{tracks}\n")
  expect triggers_csv.starts_with(
    "trigger,time,exposure{motors},scan,index,sample.a0,sample.a1,sample.a2\n"
  )
  for csv in [segments_csv, triggers_csv] {
    lines = csv.lines()
    for number, line in lines[1..] {
      expect line.starts_with("{number},") and line.count(",") == lines[0].count(",")
    }
  }
}

// What `check` prints agrees with the request, and with the segments.
fn expect_totals(case: Case, rows: [Row], totals: Str) {
  exposed = case.points.sum(point => time("{point.exposure}"))
  words = totals.words().list()
  expect words[0] == case.points.size.with_commas() and words[2] == rows.size.with_commas()
  expect time(words[4]) == (rows.last().map(row => row.time + row.duration) else 0)
  expect time(words[8]) == exposed
}

fn expect_no_jumps(rows: [Row], m: Int, start: F64) {
  var now: Time = 0, position = exact(start.to_fixed(9)), velocity: Exact = 0
  for row in rows {
    track = row.tracks[m]
    expect row.time == now and row.duration > 0
    expect track.from == position and track.from_velocity == velocity
    expect (row.position(m, 1.0) - F64(track.to)).abs() <= row.slack(m)
    (now, position, velocity) = (now + row.duration, track.to, track.to_velocity)
  }

  expect velocity == 0
}

fn expect_within_limits(row: Row, m: Int, motor: Motor) {
  track = row.tracks[m]
  expect track.to_velocity.abs() <= exact("{motor.speed}")
  change = (track.to_velocity - track.from_velocity).abs()
  expect i128(change.units) * 1_000_000_000
    <= i128(exact("{motor.acceleration}").units) * row.duration.units
  expect exact("{motor.low}") <= track.to <= exact("{motor.high}")
  if track.from_velocity.units.sign() * track.to_velocity.units.sign() < 0 {
    furthest = row.position(m, F64(track.from_velocity.abs()) / F64(change))
    expect motor.low - row.slack(m) <= furthest <= motor.high + row.slack(m)
  }
}

// At each exposure, unless it's flown, the motor has risen by all of its backlash since it last
// went down. And it only goes down on the way there if it's due to take that up.
fn expect_no_play(case: Case, rows: [Row], m: Int) {
  var risen: Exact = 0, went_down = false, done = 0
  for row in rows {
    track = row.tracks[m]
    goes_down = track.to < track.from or min(track.from_velocity, track.to_velocity) < 0
    risen = if goes_down { 0 } else { risen + track.to - track.from }
    if goes_down { went_down = true }
    if row.kind == "measure" {
      point = case.points[done]
      if not point.aims[m].is_flown {
        expect risen >= exact("{case.motors[m].backlash}")
        expect case.takes_up(done, m) or not went_down
      }

      went_down = false
      done += point.row_size
    }
  }
}

// Only the levels that move the motor change its position at a trigger, by even the last digit. If
// it stands still there, it's just where the model puts it.
fn expect_no_wobble(case: Case, triggers_csv: Str, m: Int) {
  lines = triggers_csv.lines()[1..]
  var seen = Map<(Text, List<Int>), Exact>()
  for number, point in case.points {
    position = exact(lines[number].split(',').list()[3 + m])
    expect seen.get_or_insert((point.scan, point.aims[m].steps), position) == position
    expect point.aims[m].is_flown or position.units == point.position(m) * 1000
  }
}

// Returns the triggers' times.
fn expect_triggers(case: Case, rows: [Row], csv: Str) -> List<Time> {
  lines = csv.lines()[1..]
  expect lines.size == case.points.size
  var times = List<Time>(), free_at: Time = 0
  for number, point in case.points {
    cells = lines[number].split(',').list()
    (fired, exposure, place) = (time(cells[1]), time(cells[2]), cells[3 + case.motors.size..])
    expect cells[0] == "{number}" and F64(exposure) == point.exposure and fired >= free_at
    expect place[0] == point.scan and place[1] == point.index.map(i => "{i}").join(" ")
    for axis in 0..3 {
      expect (F64(exact(place[2 + axis])) - point.sample[axis]).abs() <= 1e-9
    }

    // The whole exposure is inside one segment, which has constant speed and has had time to
    // settle.
    at = rows.find_last_where(row => row.time <= fired) else panic("no segment has this trigger")
    row = rows[at]
    expect row.kind == "measure" and fired + exposure <= row.time + row.duration
    if point.settle > 0.0 {
      expect rows[at - 1].kind == "settle"
      expect rows[at - 1].duration == next_tick(case, time("{point.settle}"))
    }

    for m, motor in case.motors {
      expect row.tracks[m].from_velocity == row.tracks[m].to_velocity
      if point.settle > 0.0 {
        expect rows[at - 1].tracks[m].from_velocity == row.tracks[m].from_velocity
      }

      start = F64(fired - row.time) / F64(row.duration)
      middle = start + point.exposure / 2.0 / F64(row.duration)
      expect (row.position(m, start) - F64(exact(cells[3 + m]))).abs() <= row.slack(m)
      expect (row.position(m, middle) - motor.at(point.sample)).abs() <= row.slack(m)
      expect (
        row.position(m, start) + motor.moved_by(point.step) / 2.0 - motor.at(point.sample)
      ).abs() <= row.slack(m)
    }

    times.push(fired)
    free_at = fired + exposure
  }

  times
}

// Each row or stepped point has one `measure` segment, and there are no others. Its exposures start
// with it and have no gaps, and it ends with them, or at the next tick.
fn expect_measures(case: Case, rows: [Row], times: [Time]) {
  var done = 0
  for row in rows.filter(row => row.kind == "measure") {
    point = case.points[done]
    exposure = time("{point.exposure}")
    for i in 0..point.row_size { expect times[done + i] == row.time + exposure * i }
    expect row.duration == next_tick(case, exposure * point.row_size)
    done += point.row_size
  }

  expect done == case.points.size
}

// The two runs have the same triggers but for their times, and measure from the same positions at
// the same velocities.
pub fn expect_same_exposures(segments_csv: (Str, Str), triggers_csv: (Str, Str)) {
  expect untimed(triggers_csv.0) == untimed(triggers_csv.1)
  expect measuring(segments_csv.0) == measuring(segments_csv.1)
}

fn untimed(triggers_csv: Str) -> List<Text> {
  triggers_csv.lines().map(line => line.split(',').list()[2..].join(","))
}

fn measuring(segments_csv: Str) -> List<(Exact, Exact)> {
  read_segments(segments_csv)
    .filter(row => row.kind == "measure")
    .flat_map(row => row.tracks.map(track => (track.from, track.from_velocity)))
}

// Where the motors are at one moment, and how far rounding may have put each from there.
data Snapshot { positions: List<F64>, slack: List<F64>, is_still: Bool }

fn Row.halfway(self) -> Snapshot {
  Snapshot {
    positions: List.filled_by(@tracks.size, m => @position(m, 0.5)),
    slack: List.filled_by(@tracks.size, m => @slack(m)),
    is_still: false,
  }
}

fn Row.end(self) -> Snapshot {
  Snapshot {
    positions: @tracks.map(track => F64(track.to)),
    slack: @tracks.map(_ => 2e-8),
    is_still: @tracks.all(track => track.to_velocity == 0),
  }
}

fn Snapshot.is_near(self, place: [F64], within: F64) -> Bool {
  every m, position in place { (@positions[m] - position).abs() <= within + @slack[m] }
}

// The motion from the end of this many exposures to the start of the next, or the end of the run.
// A blend is nearest to its corner halfway through.
fn trip_after(case: Case, rows: [Row], times: [Time], points: Int) -> List<Snapshot> {
  start = times.get(points - 1)
    .map(fired => next_tick(case, fired + time("{case.points[points - 1].exposure}")))
  var trip: List<Snapshot> = [
    match rows.first_where(row => row.time + row.duration == start) {
      some(row) => row.end()
      none => Snapshot {
        positions: case.motors.map(motor => motor.at(case.start)),
        slack: case.motors.map(_ => 1e-9),
        is_still: true,
      }
    },
  ]

  for row in rows {
    end = row.time + row.duration
    if row.time >= (start else 0) and end <= (times.get(points) else end) {
      trip += [row.halfway(), row.end()]
    }
  }

  trip
}

// A run-up is worked out from its row as that was printed, since a last digit can be worth a tick.
fn stopping_place(case: Case, stop: Stop, rows: [Row], times: [Time]) -> List<F64> {
  if not stop.is_for_row { return stop.place }
  point = case.points[stop.points_before]
  row = rows.first_where(row => row.time == times[stop.points_before]) else panic("it's measured")
  var ramp: Time = 0
  for m, motor in case.motors {
    speed = row.tracks[m].from_velocity.abs().units
    nanoseconds = speed.mul_div(1_000_000_000, exact("{motor.acceleration}").units, :ceiling)
    ramp = max(ramp, Time.units(nanoseconds else panic("it's under 31 years")))
  }

  lead = F64(next_tick(case, ramp)) / 2.0 + F64(next_tick(case, time("{point.settle}")))
  List.filled_by(case.motors.size, m => {
    track = row.tracks[m]
    if point.aims[m].is_flown {
      F64(track.from) - F64(track.from_velocity) * lead
    } else {
      stop.place[m]
    }
  })
}

// The moves are carried out in order, between the exposures that they were written between. Each is
// passed closely enough, or stopped at if it has no leeway or ends the run.
fn expect_stops(case: Case, rows: [Row], times: [Time]) {
  for stops in case.stops.chunks_by(stop => stop.points_before) {
    points = stops[0].points_before
    trip = trip_after(case, rows, times, points)

    // A trip may pass a place several times, so keep every moment at which a move could be done.
    var done: List<Int> = [0], has_stopped = trip[0].is_still
    for i, stop in stops {
      ends_run = points == case.points.size and i == stops.size - 1
      must_stop = stop.within == 0.0 or ends_run
      place = stopping_place(case, stop, rows, times)
      done = List.filled_by(trip.size, at => at).filter(at => {
        trip[at].is_near(place, if must_stop { 0.0 } else { stop.within })
          and (trip[at].is_still or not must_stop)
          and done.any(
            from => from <= at and (not (has_stopped and must_stop) or is_straight(trip[from..=at]))
          )
      })

      expect not done.is_empty()
      if ends_run { expect done.has(trip.size - 1) }
      has_stopped = must_stop
    }
  }
}

// Whether the motors have always covered the same share of their distances, and never go back.
fn is_straight(trip: [Snapshot]) -> Bool {
  (first, last) = (trip[0].positions, trip[trip.size - 1].positions)
  distances = List.filled_by(first.size, m => last[m] - first[m])
  longest = distances.find_max_by(distance => distance.abs()) else panic("there's a motor")
  shares = trip.map(snapshot => (snapshot.positions[longest] - first[longest]) / distances[longest])
  every at in 1..trip.size {
    shares[at] > shares[at - 1] and every m, position in trip[at].positions {
      (first[m] + distances[m] * shares[at] - position).abs()
        <= trip[at].slack[m] + trip[at].slack[longest]
    }
  }
}
