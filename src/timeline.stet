// The only source of segments, so every segment that's printed has been through `advance`.
import ./stage { Motor }
import ./timing { Timing }
import ./units { Position, Seconds, Velocity, longest_run, trillion }

pub data State { position: Position, velocity: Velocity = 0 }

pub type Kind = move | blend | run_up | settle | measure | run_out

// Each motor goes from its state in `before` to its state in `after` at constant acceleration.
pub type Segment {
  pub readonly kind: Kind,
  pub readonly start: Seconds,
  pub readonly duration: Seconds,
  pub readonly before: List<State>,
  pub readonly after: List<State>,
}

pub data TooLong {}

pub type Timeline {
  pub readonly motors: List<Motor>,
  pub readonly timing: Timing,
  pub readonly now: Seconds,
  pub readonly states: List<State>,
}
  claim @states.size == @motors.size
  claim @timing.is_on_tick(@now)
  claim every i in 0..@motors.size { keeps_speed(@motors[i], @states[i].velocity) }

// A Velocity has three more decimal places than a speed limit.
pub spec fn keeps_speed(motor: Motor, velocity: Velocity) -> Bool {
  -1000 * motor.speed.units <= velocity.units <= 1000 * motor.speed.units
}

// The change in velocity has 12 decimal places, and acceleration times duration has 18.
pub spec fn keeps_acceleration(motor: Motor, change: Int, duration: Seconds) -> Bool {
  most = motor.acceleration.units * duration.units
  -most <= change * 1_000_000 <= most
}

// README.md's rounding allowance, in units of 1e-21.
spec fn allowance(before: State, after: State, duration: Seconds) -> Int {
  fastest = max(before.velocity.units.abs(), after.velocity.units.abs())
  20_000_000_000_000 + 3 * fastest + duration.units
}

// Whether both ends are within the travel, and, give or take the allowance, the velocities lead
// from one to the other and the motor doesn't overshoot a limit on the way, as `stays_in_travel`
// shows.
spec fn keeps_travel(motor: Motor, before: State, after: State, duration: Seconds) -> Bool {
  // These are doubled, and in units of 1e-21.
  margin = 2 * allowance(before, after, duration)
  moved = 2 * trillion * (after.position.units - before.position.units)
  expected = (before.velocity.units + after.velocity.units) * duration.units
  turn = 2 * trillion * before.position.units + before.velocity.units * duration.units

  motor.is_in_travel(before.position)
    and motor.is_in_travel(after.position)
    and -margin <= moved - expected <= margin
    and 2 * trillion * motor.low.units - margin <= turn <= 2 * trillion * motor.high.units + margin
}

pub spec fn Segment.keeps_limits(self, motors: [Motor]) -> Bool {
  @duration > 0
    and @before.size == motors.size
    and @after.size == motors.size
    and every i, motor in motors {
      (before, after) = (@before[i], @after[i])
      keeps_speed(motor, before.velocity)
        and keeps_speed(motor, after.velocity)
        and keeps_acceleration(motor, after.velocity.units - before.velocity.units, @duration)
        and keeps_travel(motor, before, after, @duration)
    }
}

pub spec fn are_still(states: [State]) -> Bool {
  every state in states { state.velocity == 0 }
}

// Starts at rest, at time 0.
pub fn Timeline.new(take motors: List<Motor>, positions: [Position], timing: Timing) -> Timeline {
  require positions.size == motors.size
  claim result.now == 0 and result.states.all(state => state.velocity == 0)

  Timeline { motors, timing, now: 0, states: positions.map(position => State { position }) }
}

// Adds a segment that ends in the states `aim`.
//
// The planner's floats can be a last digit over a limit, so velocities are held to their limits and
// the duration is lengthened if it has to be. That can't hide a larger mistake, since the positions
// would then disagree with the velocities, and this would panic. With a clock it would be
// lengthened by a whole tick, so there the planner has to keep the acceleration limits itself.
pub fn Timeline.advance(edit self, kind: Kind, duration: Seconds, aim: [State]) -> Segment {
  require aim.size == @motors.size, duration > 0
  claim @motors == old @motors and @timing == old @timing
  claim if succeeds { result.start == old @now and result.before == old @states }
  claim if succeeds {
    @now == result.start + result.duration and @states == result.after
  }

  claim if succeeds { result.duration >= duration and result.keeps_limits(@motors) }

  // What's within the limits is carried out exactly.
  claim if succeeds {
    result.kind == kind and every i in 0..@motors.size {
      not keeps_speed(@motors[i], aim[i].velocity) or result.after[i] == aim[i]
    }
  }

  claim if succeeds and (every i in 0..aim.size { aim[i].velocity == (old @states)[i].velocity }) {
    result.duration == duration or not @timing.is_on_tick(duration)
  }

  after = List.filled_by(aim.size, i => within_speed(@motors[i], aim[i]))
  var needed = duration
  for i, motor in @motors {
    invariant needed >= duration and every k in 0..i {
      keeps_acceleration(@motors[k], after[k].velocity.units - @states[k].velocity.units, needed)
    }

    needed = max(needed, ramp_time(motor, after[i].velocity - @states[i].velocity))
  }

  needed = @timing.round_up(needed)
  if needed > longest_run - @now { fail TooLong {} }
  for i, motor in @motors {
    if not is_on_track(motor, @states[i], after[i], needed) {
      panic("a planned segment jumps, or leaves a motor's travel")
    }
  }

  segment = Segment { kind, start: @now, duration: needed, before: @states, after }
  @now += needed
  @states = after
  segment
}

pub fn top_speed(motor: Motor) -> Velocity { Velocity.units(1000 * motor.speed.units) }

fn within_speed(motor: Motor, state: State) -> State {
  State { ..state, velocity: state.velocity.clamp(-top_speed(motor), top_speed(motor)) }
}

// The shortest time, in whole nanoseconds, in which the motor can change its velocity this much.
pub fn ramp_time(motor: Motor, change: Velocity) -> Seconds {
  claim result >= 0 and keeps_acceleration(motor, change.units, result)
  claim not keeps_acceleration(motor, change.units, result - 0.000000001)

  if change == 0 { return 0 }
  nanoseconds = change.units.abs().mul_div(1_000_000, motor.acceleration.units, :ceiling)
  Seconds.units(nanoseconds else panic("the change is at most twice a speed limit"))
}

// How far rounding may put a position from where the velocities lead, in units of 1e-21: 2e-8, plus
// the distance covered in 3 ns, plus the last digit of a velocity over the whole duration.
fn slack(before: State, after: State, duration: Seconds) -> i128 {
  speed = max(i128(before.velocity.units).abs(), i128(after.velocity.units).abs())
  20 * trillion + 3 * speed + duration.units
}

// Whether the velocities lead to the end position, without leaving the motor's travel on the way.
pub fn is_on_track(motor: Motor, before: State, after: State, duration: Seconds) -> Bool {
  claim result == keeps_travel(motor, before, after, duration)

  // These are doubled, to avoid halves. The motor stays between `start`, `corner` and `end`.
  start = doubled(before.position)
  corner = start + i128(before.velocity.units) * duration.units
  end = corner + i128(after.velocity.units) * duration.units
  margin = 2 * slack(before, after, duration)

  motor.low <= before.position <= motor.high
    and motor.low <= after.position <= motor.high
    and (end - doubled(after.position)).abs() <= margin
    and doubled(motor.low) - margin <= corner <= doubled(motor.high) + margin
}

fn doubled(position: Position) -> i128 { i128(position.units) * 2 * trillion }

// A motor that turns round within a segment doesn't overshoot its travel by more than the
// allowance. At `t` nanoseconds into a segment of `d`, it's at p + v t + (w - v) t² / 2d, here
// multiplied by 2d².
pub proof fn stays_in_travel(motor: Motor, before: State, after: State, duration: Seconds, t: Int) {
  require 0 <= t <= duration.units, keeps_travel(motor, before, after, duration)

  spec d = duration.units
  spec v = before.velocity.units
  spec w = after.velocity.units
  spec low = 2 * (motor.low.units * trillion - allowance(before, after, duration))
  spec high = 2 * (motor.high.units * trillion + allowance(before, after, duration))
  spec p = before.position.units * trillion
  claim low * d * d <= 2 * p * d * d + 2 * v * t * d * d + (w - v) * t * t * d <= high * d * d

  weighted_mean(2 * p, 2 * p + v * d, 2 * p + v * d + w * d, low, high, d - t, t)
}

proof fn weighted_mean(a: Int, b: Int, c: Int, low: Int, high: Int, s: Int, t: Int) {
  require low <= a <= high, low <= b <= high, low <= c <= high, s >= 0, t >= 0
  claim low * (s + t) * (s + t) <= a * s * s + 2 * b * s * t + c * t * t <= high * (s + t) * (s + t)
}
