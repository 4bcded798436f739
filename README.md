# scanc

scanc is for scientists who move a sample through a beam on a motorized stage. You describe the lines and grids that you want to measure, in the sample's own coordinates. It works out how each motor has to move, and when the detector has to fire. If a scan doesn't fit the motors' limits, it's rejected. scanc only prints the plan, and doesn't drive any hardware.

## A first scan

You give it two files. The stage file says how the motors move the sample, and what their limits are. In examples/turned.stage, the sample is mounted at an angle to its two motors:

    axis x at 0
    axis y at 0

    motor sx = 0.8*x - 0.6*y + 1  travel -5 to 5  speed 5  acceleration 20
    motor sy = 0.6*x + 0.8*y      travel -5 to 5  speed 5  acceleration 15

The scan file says what to measure. examples/map.scan asks for two rows of three points, and then goes back to the origin. The rows *fly*, which means that the sample keeps moving while it's exposed. They also *snake*, so the second one runs backward.

    scan map
      step y from 0 to 0.5 points 2
      fly x from 1 to 2 points 3 snake
      exposure 0.2

    move x to 0, y to 0

Run `stet build` in this folder, which writes the program to tmp/main. Then `check` tells you whether the scan fits, and how long it takes:

    $ tmp/main check examples/turned.stage examples/map.scan
    6 triggers, 14 segments, 2.398322497 s in all, 1.2 s exposed

A *trigger* starts one exposure. `triggers` prints them as CSV:

    $ tmp/main triggers examples/turned.stage examples/map.scan
    trigger,time,exposure,motor.sx,motor.sy,scan,index,sample.x,sample.y
    0,0.296410162,0.2,1.6,0.45,map,0 0,1,0
    1,0.496410162,0.2,2,0.75,map,0 1,1.5,0
    2,0.696410162,0.2,2.4,1.05,map,0 2,2,0
    3,1.349156114,0.2,2.5,1.75,map,1 2,2,0.5
    4,1.549156114,0.2,2.1,1.45,map,1 1,1.5,0.5
    5,1.749156114,0.2,1.7,1.15,map,1 0,1,0.5

Each has its time, its exposure and where the motors are when it fires. The rest is its place in your request: the scan's name, its index in the grid, and the point on the sample. The indexes of the second row count down, since each point keeps its own. In a flying row, the exposures follow each other with no gap, and each trigger fires half a step early, so that its exposure is centered on the point.

A *segment* is one piece of the motion, in which every motor goes from one position and velocity to another at constant acceleration. `segments` prints them for your controller:

    $ tmp/main segments examples/turned.stage examples/map.scan | head -n 7
    segment,kind,time,duration,sx.from,sx.to,sx.from_velocity,sx.to_velocity,sy.from,sy.to,sy.from_velocity,sy.to_velocity
    0,move,0,0.173205081,1,1.3,0,3.464101615138,0,0.225,0,2.598076211353
    1,move,0.173205081,0.073205081,1.3,1.5,3.464101615138,2,0.225,0.375,2.598076211353,1.5
    2,run_up,0.246410162,0.05,1.5,1.6,2,2,0.375,0.45,1.5,1.5
    3,measure,0.296410162,0.6,1.6,2.8,2,2,0.45,1.35,1.5,1.5
    4,run_out,0.896410162,0.021875,2.8,2.84375,2,2,1.35,1.3828125,1.5,1.5
    5,blend,0.918285162,0.15625,2.84375,2.912109375,2,-1.125,1.3828125,1.6171875,1.5,1.5

| Kind | What the motors do |
|-|-|
| `move` | They go in a straight line toward the next place. |
| `run_up` | They come up to a flying row, in line with it, with room to reach its speed before it starts. |
| `settle` | They hold the measuring speed, or stand still, for a time that you ask for. |
| `measure` | They cross one row at constant velocity, or stand at one point, while the detector is exposed. |
| `run_out` | They carry on past the end of a row, with room to slow down. |
| `blend` | They round off a corner, so that they don't have to stop at it. |

A scan is rejected if a row would be too fast for a motor, or if a point, a run-up or a run-out would pass a travel limit. Then, as for a mistake in a file, you get a message, nothing goes to standard output, and the exit code is 1. It's 2 for a wrong command line or a file that can't be read, 3 if output was lost, 101 if a run-time check finds a bug, and 141 if the output's reader went away.

## The stage file

First come the sample's axes, each with where it is when the run starts. Then each motor has a formula for its position, its limits, and any [backlash](#backlash). A formula adds up multiples of the axes and an offset. A [clock](#the-clock) may come last.

Times are in seconds, and distances are in any unit that you like. In both files, `#` starts a comment, and a line break is just a space.

**Warning: nothing keeps motors apart.** Only each motor's own travel is checked, and rows, run-ups, run-outs and the moves that take up backlash all go beyond the points that you ask for. Take a slit:

    axis c at 0
    axis gap at 1
    motor left  = c - 0.5*gap  travel -5 to 5  speed 5  acceleration 4  backlash 0.25
    motor right = c + 0.5*gap  travel -5 to 5  speed 5  acceleration 4  backlash 0.25

`scan s step gap from 1 to 0.1 points 2 exposure 1` crosses its blades by 0.15 to take up backlash, and `scan s fly gap from 1 to 0.1 points 10 exposure 0.05` by 0.2 to run out. Both are accepted. If your motors can collide, give them travels that keep them apart, or check the segments before you run them.

## The scan file

Scans and moves are carried out in order. A scan has a name, any number of nested *levels*, outermost first, and then its exposure.

| Write | To |
|-|-|
| `step x from 0 to 1 points 5` | stop at evenly spaced points, including both ends |
| `fly x from 0 to 1 points 5` | cross them at constant speed, one step for each exposure (innermost level only) |
| `fly x from 0 to 1, y from 2 to 3 points 5` | move several axes together, which works for `step` too |
| `… points 5 snake` | run every second pass of that level backward |
| `repeat 3` | do the levels inside it three times |
| `exposure 0.2 settle 0.05` | hold the measuring speed, or stand still, for 0.05 s before each row or stepped point |
| `move x to 1, y to 2` | go there in a straight line, and stop |
| `move x to 1 within 0.1` | blend that corner and pass by without stopping, with each motor within 0.1 of its own units |

An axis that a scan or a move doesn't name stays at its last requested point, which after a snake may be either end of a row.

A level *doesn't move* a motor if that motor's formula has exactly the same value at both ends of the level, before any rounding. Such a level leaves the motor at exactly one position, the one that the level's ends give. If a level's ends differ but it moves no motor, the scan is rejected, as `step x from 0 to 1, y from 0 to -1 points 3` is with the one motor `a = x + y`.

## The clock

If your controller takes segments in whole ticks, end the stage file with the length of a tick, in seconds. Every segment then starts and ends on a tick. With no clock, segments can be as short as 1 ns, which may be too short for a controller.

    axis x at -0.75
    motor m = x  travel -0.75 to 1.65  speed 5  acceleration 8
    clock 0.1

On that stage, `scan row fly x from 0 to 1 points 3 exposure 0.25 settle 0.05` fires its triggers at 0.4, 0.65 and 0.9 s, and has these segments:

    segment,kind,time,duration,m.from,m.to,m.from_velocity,m.to_velocity
    0,run_up,0,0.3,-0.75,-0.45,0,2
    1,settle,0.3,0.1,-0.45,-0.25,2,2
    2,measure,0.4,0.8,-0.25,1.35,2,2
    3,run_out,1.2,0.3,1.35,1.65,2,0

- **Only a trigger's time changes.** The detector has its own timer, so exposures and a row's velocity are the same as with no clock. A row's first trigger fires as its `measure` segment starts, and the rest follow with no gap, on ticks or not.
- **A `measure` segment carries on to the next tick,** at the same velocity, as this one does for 0.05 s. Each stepped or repeated exposure starts on a tick, and stands still until one. `check` counts the extra time in the total, but not as exposed.
- **Settling, run-ups and run-outs are rounded up** to whole ticks, here from 0.05 s and 0.25 s.
- **So a row needs more room.** This one just fits. If its travel ended at 1.64, it would be rejected for its run-out, which includes the extra travel until the tick.
- **Moves are still straight, and corners are still blended,** unless stopping is quicker or a blend of one tick might not keep to a move's `within`. The path is never slower than stopping at every corner, with each speeding up, cruise and slowing down rounded up to whole ticks.
- **A clock slows a chain of short moves.** If each is only a few ticks long, the chain can take many times as long as with no clock.

On the turned stage, `clock 0.001` takes this map from 66.8 s to 67.3 s:

    scan map step y from 0 to 1 points 101 fly x from 0 to 1 points 101 snake exposure 0.0045

## Backlash

A motor with play in its screw leaves the sample in a different place when it arrives from above. Write `backlash` after its acceleration, in its own units, and it reaches every stepped point from below, and every flying row in which it stands still. Zero is the same as none, and it can't be negative.

    axis x at 0
    motor m = x  travel -5 to 5  speed 5  acceleration 4  backlash 0.25

On that stage, `scan down step x from 0 to -0.75 points 2 exposure 0.5` goes to -0.25 and up to its first point at 0, and then to -1 and up to its second at -0.75.

- **Before a scan's first point,** every motor with backlash takes it up, even if the scan has no levels. Before a later one, only those do whose own position is lower than at the point before. Moves take up none.
- **The motors stop below the point,** just as for a `move`, with each of those its backlash below it and the others at it. Then they go straight on to the point, and any `settle` follows.
- **A flying scan's rows count as its points,** for each motor that the flying level doesn't move. The motors stop with each one that takes up its backlash that far below its position in the row, and the others where the row's shortest run-up starts. Then they go on just as after a `move` to that place. A row that needs no take-up has no such stop.
- **Only a trigger's time changes.** `check` counts the extra segments and time.
- **It needs room.** If the stop would be past a motor's lower travel limit, the scan is rejected, whether it steps or flies, as it would be here for a point below -4.75.
- **A stepped raster can be quicker than a snake,** whose reversed rows take up backlash at every point. With a second motor like the one above for y, a map of 11 by 11 points from 0 to 1, exposed for 0.1 s each, takes 64 s as a raster and 90 s as a snake.

**Warning: reversed flying rows are still shifted.** A motor that the flying level moves takes up no backlash, so its play shifts the rows that run the other way. On a turned stage, that can be every motor.

## Rounding

Times and positions have 9 decimal places, and velocities have 12. So a segment's end can differ from where its velocities lead by a *rounding allowance*: 2e-8, plus 3 ns of travel, plus 1e-12 for each second. That's about 0.035 nm at 5 mm/s. Follow the positions, which don't drift, but don't work out velocities from them, since a very short segment's change of position may be all rounding.

A trigger's point is rounded to 1e-9 on each of the sample's axes. A motor's *place* for that point is its formula's value there, with any level that doesn't move the motor taken at its ends. So the formula may not give that motor's last digits from the `sample` columns.

At a stepped point, each motor is at its place to the nearest 1e-9. Halfway through a flying exposure, it may miss its place by 0.5e-9 + 0.5e-18, plus what 0.5e-9 on each of the sample's axes comes to.

## What's proved, checked and tested

The proofs cover the compiler, from the stage and scans as they were read to the segments and triggers that it hands over to be printed. They hold with any clock and any backlash, or none. They're about the scans that are accepted: that a scan which fits is accepted is only tested.

**Proved**
- **Every point is measured once, under its own label.** Scans are compiled in order, and each point gets exactly one trigger, with its scan's name and exposure, its coordinates and its grid index, even on a reversed row. No two exposures overlap.
- **The sample is on that point while it's exposed,** apart from [rounding](#rounding). At a stepped point the motors stand still. In a flying row they cross it at constant velocity, halfway through the exposure, and a motor that the flying level doesn't move stands still. They've settled for as long as you asked, and the trigger says where they are when it fires.
- **No segment passes a motor's speed or acceleration limit.** This is exact for the segments' velocities, but not for any that you work out from their rounded positions.
- **The segments join up.** The run starts at rest at the stage file's position, and each segment starts when, where and as fast as the last one ended. With a clock, each starts and ends on a tick.
- **A row is only measured if it has room** within the travel to run up, settle and run out. If any scan or move is rejected, so is the whole run, and no results are printed.
- **The plan asks for a stop to take up backlash** just when and where [Backlash](#backlash) says, to within 1e-9. That the motors then go that way is only tested.

**Checked on every run.** A failure would be a bug, and stops the program before it prints anything.
- Every segment's ends are within the travel limits. To within the rounding allowance, its velocities lead to its end, and it doesn't overshoot a limit in between. It's proved that no segment skips this check.
- The motors arrive where and as fast as each measurement needs, and the run ends at rest. The proofs about exposures and settling rely on this.

**Only tested**
- The files are read correctly, each segment and trigger is printed as it was compiled, and `check`'s totals and the exit codes are right.
- Between measurements, the motors reach each `move` and each backlash stop in order, in a straight line, and stop there or pass near enough.
- At every exposure, each motor with backlash last moved upward, unless the flying level moves it.
- A level that doesn't move a motor never changes even the last digit of its position at a trigger.
- Neither a clock nor backlash changes even the last digit of a trigger's motor positions or a row's velocity.
- The motion is no slower than stopping at every corner. It isn't always the quickest possible.

The tests run over a thousand random scans through all three commands, as many with clocks from 1 ns to 7 s, as many with backlash, and as many along lines where a motor's terms cancel. A separate model audits the output, and says whether the scan should have been rejected, unless it's within 0.001% of a limit. Another test has rows that fit their limits to the last digit.

## The code

`stage_file` and `script_file` read the input, and `report` writes the output. In between, `compiler` takes each scan's `grid` one row or stepped point at a time. `aim` says what that asks of each motor, `sweep` and `runway` make its measurement, and `backlash` adds any stop on the way there.

`planner` plans each `trip` between measurements as straight `leg`s. With no clock, `lookahead` chooses their speeds by a forward and a backward pass. With one, `clocked` fits those passes to whole ticks, or takes `stopping`'s path if that's quicker. `timing` says which it is, and `timeline` enforces the limits on every segment.

The main claims are on `compile` and `Compiler.scan`, in words that `compiler_terms` defines. `exposure` has the proof that an exposure is centered on its point.
