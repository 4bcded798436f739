# Notes

## Rules that must always hold
1. Every point that I ask for gets exactly one trigger, with its original grid index, even on a reversed row.
2. No motor goes faster, or accelerates harder, than its limit.
3. No motor passes a travel limit. If a run-up would, or taking up backlash, my scan is rejected, and nothing is written that I could run by mistake.
4. While the detector is exposed, the sample is on the point that the trigger names: still, or crossing it at constant speed.
5. The motion has no jumps: each segment starts when, where and as fast as the last one ended, and the whole run starts and ends at rest.
6. With a clock, every segment starts and ends on a tick.
7. A clock or backlash changes when my triggers fire, but never which fire, their indexes, points, motor positions or exposures, or where the sample is during each exposure.
8. At every exposure, each motor with backlash last moved upward, unless the flying level moves it.
9. A level that doesn't move a motor never changes that motor's position at a trigger. A reversed row's triggers do fire on the other side of their points, but that's the flying level's doing.

## Other rules that a user would notice
- A number in a file has at most 9 decimal places and is at most 1,000,000 in size, and an acceleration limit is at least 0.001. Others are refused, never rounded. A count may be larger.
- A run of over 1e9 seconds, about 31 years, is rejected. Moves are timed along with the next scan, or the last statement, so that's the line that's named.
- A line ends at LF, CR LF or CR.
- A row that would need more than a motor's speed limit is rejected. It isn't slowed, since that would change the exposure.
- A row's ends are rounded to 1e-9 of each motor's units, and its speed and runways come from those. So a row whose ends need rounding, and that's within that rounding of a limit, may be rejected.
- Exposures in a flying row follow each other with no gap for the detector's readout. The row reaches half a step beyond its first and last points, and needs at least 2 points.
- A run-up is in line with its row, so every motor takes as long as the slowest, rounded up to a nanosecond, or to a tick of the clock. It may end exactly at a travel limit.
- Every row needs room for a run-up from rest and a run-out to rest, even if the motors end up not stopping there.
- A run-up or run-out is lengthened if that makes a turn quicker and the travel allows. That never causes a rejection.
- A snaking level alternates through the whole scan, and doesn't start afresh when an outer level steps or repeats.
- The run starts at rest at the stage file's position, and ends at rest after its last statement. A last `move` stops at its place, whatever its `within`.
- If several moves in a row go to one place, the least `within` counts, so the motors stop there if any of them has none.
- Scans in one file have different names. A scan with no levels is one exposure, with an empty index.
- Every axis has to move some motor, and so does every level whose ends differ. Beyond that the formulas are trusted, so axes may share a motor, and a `move` may leave every motor where it is.
- A level that moves no motor is reported at the line where its scan starts, and is named by its axes.
- A flying trigger fires half a step before its point, so a reversed row covers the same pixels.
- Formulas are linear: a motor is a sum of multiples of the sample's axes, plus an offset.
- The output is CSV, and gives the controller both positions and velocities. Jerk isn't limited.
- An input or output file that's cut short can look whole, since neither has an end marker. Only the exit code shows that output was lost.
- A scan or move that doesn't fit is reported only once those before it have been compiled.
- A run-out that would pass a travel limit is rejected, like a run-up.
- There's no margin at the travel limits. A point may be at one, unless backlash has to be taken up below it, and within a segment the velocities may lead past it by README.md's rounding allowance.
- Points that coincide are accepted, as in `step x from 0 to 1e-9 points 5`.

With a clock:
- `clock` comes after the last motor, is above 0, and has nothing after it.
- A row's first exposure, and each stepped or repeated one, starts on a tick. Its `measure` segment carries on at the same velocity to the next tick, and that time doesn't count as exposed.
- `settle`, and the time of the shortest run-up or run-out, are rounded up to whole ticks.
- A row needs room for those, and for the extra travel at its end, which counts as run-out. The clock causes no other rejection, except for a run of over 31 years.
- The path between measurements is never slower than stopping at every corner, with each speeding up, cruise and slowing down rounded up to whole ticks.
- From one required stop or measurement to the next, the motors stop at every corner if that's quicker than blending. They also stop at a move whose `within` is too small for a blend of one tick, even on a straight line.

With backlash:
- Every scan takes it all up before its first point or row, even if the motors are there already, or came from below. Later, only a motor whose position, rounded to 1e-9, is lower than at the point or row before does.
- A motor that the flying level moves takes up none, even if that's by so little that its velocity rounds to 0. A flying level whose ends are equal moves no motor, so they all take it up.
- The place below the point or row counts as a `move` with no `within`, after any moves that come before the scan. So those, or a run-out, may blend into the way there.
- A backlash that's larger than the motor's travel is accepted in the stage file, since moves don't use it, nor do rows that fly that motor.
