# scanc

Compiles scans of a sample (lines, grids and back-and-forth snakes) into timed motor segments and detector triggers. It converts the sample's coordinates to the motors', adds run-ups before constant-speed rows, and looks ahead to blend the moves between them.

    stet build    # writes tmp/main
    tmp/main check    examples/turned.stage examples/map.scan
    tmp/main triggers examples/turned.stage examples/map.scan
    tmp/main segments examples/turned.stage examples/map.scan

`check` prints the counts and the total time, and the other two print CSV. The exit code is 1 if a file has a mistake or the scan is rejected, and then nothing goes to standard output. It's 2 for a wrong command line or a file that can't be read, 3 if output was lost, 101 if a run-time check finds a bug, and 141 if its reader went away.

## The stage file

    axis x at 0
    axis y at 0
    motor sx = 0.8*x - 0.6*y + 1  travel -5 to 5  speed 5  acceleration 20
    motor sy = 0.6*x + 0.8*y      travel -5 to 5  speed 5  acceleration 15

First come the sample's axes, each with where it is when the run starts. Then each motor has a formula for its position, its limits, and any [backlash](#backlash). Times are in seconds, and distances in any unit that you like. A [clock](#the-clock) may come last. In both files, `#` starts a comment, and a line break is just a space.

**Warning: nothing keeps motors apart.** Only each motor's own travel is checked, and rows, run-ups, run-outs and backlash take-ups all go beyond the points that you ask for. Take a slit:

    axis c at 0
    axis gap at 1
    motor left  = c - 0.5*gap  travel -5 to 5  speed 5  acceleration 4  backlash 0.25
    motor right = c + 0.5*gap  travel -5 to 5  speed 5  acceleration 4  backlash 0.25

`scan s step gap from 1 to 0.1 points 2 exposure 1` crosses its blades by 0.15 to take up backlash, and `scan s fly gap from 1 to 0.1 points 10 exposure 0.05` by 0.2 to run out. Both are accepted. If your motors can collide, give them travels that keep them apart, or check the segments before you run them.

## The scan file

    scan map
      step y from 0 to 0.5 points 2
      fly x from 1 to 2 points 3 snake
      exposure 0.2
    move x to 0, y to 0

Scans and moves are carried out in order. An axis that one doesn't name stays at its last requested point, which after a snake may be either end of a row. A scan has a name, any number of nested levels, outermost first, and then its exposure.

| Write | To |
|-|-|
| `step x from 0 to 1 points 5` | stop at evenly spaced points, including both ends |
| `fly x from 0 to 1 points 5` | cross them at constant speed, one step for each exposure (innermost level only) |
| `fly x from 0 to 1, y from 2 to 3 points 5` | move several axes together, which works for `step` too |
| `… points 5 snake` | run every second pass of that level backward |
| `repeat 3` | do the levels inside it three times |
| `exposure 0.2 settle 0.05` | hold the measuring speed, or stand still, for 0.05 s before each row or stepped point |
| `move x to 1, y to 2` | go there in a straight line, and stop |
| `move x to 1 within 0.1` | pass by without stopping, with each motor within 0.1 of its own units |

A level *doesn't move* a motor if that motor's formula has exactly the same value at both ends of the level, before any rounding. If a level's ends differ but it moves no motor, the scan is rejected, as `step x from 0 to 1, y from 0 to -1 points 3` is with the one motor `a = x + y`.

A level that doesn't move a motor leaves it at exactly one position, the one that the level's ends give. The `sample` columns are rounded to 1e-9, so that motor's formula may not give its last digits from them.

## The output

Each trigger has its time, where the motors are when it fires, and its place in the request: the scan's name, an index for each level, and the point in the sample's coordinates. In a flying row it fires half a step early, so that the exposure is centered on the point.

    trigger,time,exposure,motor.sx,motor.sy,scan,index,sample.x,sample.y
    0,0.296410162,0.2,1.6,0.45,map,0 0,1,0
    1,0.496410162,0.2,2,0.75,map,0 1,1.5,0
    2,0.696410162,0.2,2.4,1.05,map,0 2,2,0
    3,1.349156114,0.2,2.5,1.75,map,1 2,2,0.5
    4,1.549156114,0.2,2.1,1.45,map,1 1,1.5,0.5
    5,1.749156114,0.2,1.7,1.15,map,1 0,1,0.5

In each segment, every motor goes from one position and velocity to another at constant acceleration. Its kind is `move`, `blend`, `run_up`, `settle`, `measure` or `run_out`.

    segment,kind,time,duration,sx.from,sx.to,sx.from_velocity,sx.to_velocity,sy.from,sy.to,sy.from_velocity,sy.to_velocity
    …
    8,blend,1.149156114,0.2,2.8125,2.5,-1.125,-2,1.75,1.75,1.5,-1.5
    9,measure,1.349156114,0.6,2.5,1.3,-2,-2,1.75,0.85,-1.5,-1.5

Times and positions have 9 decimal places, and velocities 12. So a segment's end can differ from where its velocities lead by a *rounding allowance*: 2e-8, plus 3 ns of travel, plus 1e-12 for each second. That's about 0.035 nm at 5 mm/s. Follow the positions, which don't drift, but don't work out velocities from them: a segment can be as short as 1 ns, and then its change of position may be all rounding. With no clock, segments can be too short for your controller.

## The clock

If your controller takes segments in whole ticks, end the stage file with the length of a tick, in seconds. Every segment then starts and ends on a tick.

    axis x at -0.75
    motor m = x  travel -0.75 to 1.65  speed 5  acceleration 8
    clock 0.1

On that stage, `scan row fly x from 0 to 1 points 3 exposure 0.25 settle 0.05` fires its triggers at 0.4, 0.65 and 0.9 s, and has these segments:

    segment,kind,time,duration,m.from,m.to,m.from_velocity,m.to_velocity
    0,run_up,0,0.3,-0.75,-0.45,0,2
    1,settle,0.3,0.1,-0.45,-0.25,2,2
    2,measure,0.4,0.8,-0.25,1.35,2,2
    3,run_out,1.2,0.3,1.35,1.65,2,0

- **Only a trigger's time changes.** The detector has its own timer, so exposures and a row's velocity are the same as with no clock. A row's first trigger fires as its `measure` segment starts, and the rest follow with no gap, on ticks or not.
- **A `measure` segment carries on to the next tick,** at the same velocity, as this one does for 0.05 s. Each stepped or repeated exposure starts on a tick, and stands still until one. `check` counts the extra time in the total, but not as exposed.
- **Settling, run-ups and run-outs are rounded up** to whole ticks, here from 0.05 s and 0.25 s.
- **So a row needs more room.** This one just fits. If its travel ended at 1.64, it would be rejected for its run-out, which includes the extra travel until the tick.
- **Moves are still straight, and corners are still blended,** unless stopping is quicker or a blend of one tick might not keep to a move's `within`. The path is never slower than stopping at every corner, with each speeding up, cruise and slowing down rounded up to whole ticks. A chain of moves that are each only a few ticks long can be much slower than with no clock.

On the turned stage, `clock 0.001` takes this map from 66.8 s to 67.3 s:

    scan map step y from 0 to 1 points 101 fly x from 0 to 1 points 101 snake exposure 0.0045

## Backlash

A motor with play in its screw leaves the sample in a different place when it arrives from above. Write `backlash` after its acceleration, in its own units, and it reaches every stepped point from below, and every flying row in which it stands still. Zero is the same as none, and it can't be negative.

    axis x at 0
    motor m = x  travel -5 to 5  speed 5  acceleration 4  backlash 0.25

On that stage, `scan down step x from 0 to -0.75 points 2 exposure 0.5` goes to -0.25 and up to its first point at 0, and then to -1 and up to its second at -0.75.

- **Before a scan's first point,** every motor with backlash takes it up, even if the scan has no levels. Before a later one, only those do whose own position is lower than at the point before. Moves take up none.
- **The motors stop below the point,** just as for a `move`, with each of those its backlash below it and the others at it. Then they go straight on to the point, and any `settle` follows.
- **A flying scan's rows count as its points,** for each motor that the flying level doesn't move. The motors stop with each one that takes up its backlash that far below its position in the row, and the others where the row's shortest run-up starts. Then they go on just as after a `move` to that place. A row that needs no take-up has no such stop.
- **A motor that the flying level moves takes up none, so its reversed rows are still shifted** by its play. On a turned stage, that can be every motor.
- **Only a trigger's time changes.** `check` counts the extra segments and time.
- **It needs room.** If the stop would be past a motor's lower travel limit, the scan is rejected, whether it steps or flies, as it would be here for a point below -4.75.

## What's proved, checked and tested

The proofs cover the compiler, from the stage and scans as they were read to the segments and triggers that it hands over to be printed. They hold with any clock and any backlash, or none. They say that what's accepted is right: that a scan which fits is accepted is only tested.

**Proved**
- Scans and moves are compiled once each, in order. If one is rejected, so is the whole run, and no results are printed.
- Every point of a scan gets exactly one trigger, with its grid index, whichever levels snake.
- A scan isn't measured if it has a level whose ends differ but that moves no motor. The test for that refuses no other scan.
- A trigger has its scan's name and exposure, and the point that you asked for at that index, to the nearest 1e-9. An axis that the scan doesn't name is at its last requested point, or else at the stage file's `at`.
- A row or a stepped point is one `measure` segment, at constant velocity. Its exposures start with the segment and have no gaps. The segment ends with them, or at the clock's next tick.
- No two exposures overlap, in the whole run.
- A trigger's motor positions are where the motors are when it fires, to the nearest 1e-9.
- Points that differ only in levels that don't move a motor ask exactly the same of it. In the next two rules, a motor's formula takes such a level at its ends, and the other levels as in the trigger.
- At a stepped point the motors stand still, where their formulas put that point, to the nearest 1e-9.
- In a flying row they pass that place halfway through the exposure. They may miss it by 0.5e-9 + 0.5e-18, plus what 0.5e-9 on each of the sample's axes comes to. A motor that the flying level doesn't move stands exactly still.
- Before each row or stepped point, the motors have held its velocity for the scan's `settle`, rounded up to whole ticks.
- Every row has room within the travel to run up, settle and run out, including the extra that a clock needs. The test for that room refuses only what doesn't fit, once the row's ends and velocity have been rounded.
- No segment passes a motor's speed or acceleration limit. This is exact for the segments' velocities, but not for any that you work out from their rounded positions.
- The run starts at time 0, at rest, at the stage file's position. Each segment starts when, where and as fast as the last one ended.
- With a clock, every segment starts and ends on a tick, and lasts at least one.
- A stop to take up backlash is asked for just when and where [Backlash](#backlash) says, with a run-up's start to within 1e-9. So no motor with backlash is asked to come down onto a stepped point, or onto a row whose flying level doesn't move it. The test for room refuses only a stop that's past a travel limit. That the motors then go that way is only tested.

**Checked at run time.** A failure would be a bug, and stops the program before it prints anything.
- Every segment's ends are within the travel limits. To within the rounding allowance, its velocities lead to its end, and it doesn't overshoot a limit in between. It's proved that no segment skips this check, and that it allows no more than that.
- The motors arrive where and as fast as each measurement needs, and the run ends at rest. The proofs about exposures and settling rely on this.

**Only tested**
- Reading the files, printing each segment and trigger as it was compiled, the totals that `check` prints, and the exit codes.
- The path between measurements: that the motors reach each `move` and each backlash stop in order, in a straight line, and stop there or pass near enough.
- That at every exposure, each motor with backlash last moved upward, unless the flying level moves it.
- That a level which doesn't move a motor never changes even the last digit of its position at a trigger.
- That neither a clock nor backlash changes even the last digit of a trigger's motor positions or a row's velocity.
- That the motion is no slower than stopping at every corner. It isn't always the quickest possible.

The tests run over a thousand random scans through all three commands, as many with clocks from 1 ns to 7 s, as many with backlash, and as many along lines where a motor's terms cancel. A separate model audits the output, and says whether the scan should have been rejected, unless it's within 0.001% of a limit. Another test has rows that fit their limits to the last digit.

## The code

`stage_file` and `script_file` read the input. `compiler` walks each `grid`, has `aim` say what a point asks of each motor, makes a `sweep` with its `runway`s for each row or point, and has `planner` plan a `trip` of `leg`s from one to the next, by way of any stop that `backlash` asks for. `lookahead` makes the forward and backward passes, `timeline` enforces the limits, and `report` writes the text. With a clock, `clocked` fits the look-ahead's path to whole ticks, or takes `stopping`'s if that's quicker. The main claims are on `compile` and `Compiler.scan`, in words that `compiler_terms` defines, and `exposure` has the proof that an exposure is centered on its point.
