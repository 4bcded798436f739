# Notes

## Rules that must always hold
1. Every point that I ask for gets exactly one trigger, with its original grid index, even on a reversed row.
2. No motor goes faster, or accelerates harder, than its limit.
3. No motor passes a travel limit. If a run-up would, or taking up backlash, my scan is rejected, and nothing is written that I could run by mistake.
4. While the detector is exposed, the sample is on the point that the trigger names: still, or crossing it at constant speed.
5. The motion has no jumps: each segment starts when, where and as fast as the last one ended, and the whole run starts and ends at rest.
6. With a clock, every segment starts and ends on a tick.
7. A clock or backlash changes when my triggers fire, but never which fire, their indexes, points, motor positions or exposures, or where the sample is during each exposure.
8. At every exposure, each motor with backlash last moved upward, unless the flying level moves it.
9. A level that doesn't move a motor never changes that motor's position at a trigger. A reversed row's triggers do fire on the other side of their points, but that's the flying level's doing.

## Other rules that a user would notice
Files:
- A number has at most 9 decimal places and is at most 1,000,000 in size. Others are refused, never rounded. A count may be larger.
- A line ends at LF, CR LF or CR.
- An acceleration limit is at least 0.001. A clock is above 0, and has nothing after it.
- Every axis has to move some motor. Beyond that the formulas are trusted, so axes may share a motor, and a `move` may leave every motor where it is.
- Scans in one file have different names. A scan with no levels is one exposure, with an empty index.
- An input or output file that's cut short can look whole, since neither has an end marker. Only the exit code shows that output was lost.

Scans and moves:
- A snaking level alternates through the whole scan, and doesn't start afresh when an outer level steps or repeats.
- A flying row needs at least 2 points, and reaches half a step beyond its first and last.
- Points that coincide are accepted, as in `step x from 0 to 1e-9 points 5`.
- If several moves in a row go to one place, the least `within` counts, so the motors stop there if any of them has none. A last `move` stops at its place, whatever its `within`.
- In a run-up or a run-out, every motor takes as long as the slowest, rounded up to a nanosecond if there's no clock. It's lengthened if that makes a turn quicker and the travel allows, which never causes a rejection.
- With a clock, the choice between blending and stopping is made for all the corners from one required stop or measurement to the next. A `within` that's too small for a blend of one tick is a stop even on a straight line.
- Jerk isn't limited.

Rejections:
- Every row needs room for a run-up from rest and a run-out to rest, even if the motors end up not stopping there.
- There's no margin at the travel limits. A point or the end of a run-up may be at one.
- A row's ends are rounded to 1e-9 of each motor's units, and its speed and runways come from those. So a row whose ends need rounding, and that's within that rounding of a limit, may be rejected.
- A run of over 1e9 seconds, about 31 years, is rejected. Moves are timed along with the next scan, or the last statement, so that's the line that's named.
- A clock causes a rejection only for a row's room, or for a run of over 31 years.
- A level that moves no motor is reported at the line where its scan starts, and is named by its axes.
- A scan or move that doesn't fit is reported only once those before it have been compiled.

Backlash:
- A scan takes it all up before its first point or row even if the motors are there already, or came from below. Later, what counts as lower is the motor's position, rounded to 1e-9.
- A motor counts as moved by the flying level even if its velocity rounds to 0. A flying level whose ends are equal moves no motor, so they all take up their backlash.
- The stop below a point or row comes after any moves before the scan. Those, or a run-out, may blend into the way there.
- A backlash that's larger than the motor's travel is accepted in the stage file, since moves don't use it, nor do rows that fly that motor.
