# Notes

## Open questions about the spec
SPEC.md is a short brief, so these were decided without the owner.
- **Where does a trigger fire in a constant-speed row?** Half a step before its point, so that the exposure is centered on the point and a reversed row covers the same pixels. A detector that samples an instant would want it at the point itself.
- **Which coordinate conversions are needed?** Each motor is a sum of multiples of the sample's axes, plus an offset. That covers a turned, scaled or shifted sample, but not an x-y stage whose directions change with a rotation axis.
- **Which controller reads the output?** None is named, so it's CSV, timed to the nanosecond. Segments aren't fitted to a servo period, and jerk isn't limited. A slow row's run-up can be a step of 1e-9 in 1 ns, which a controller that works out speeds from positions could refuse. Nothing marks the end of the CSV, so only the exit code shows that it was cut short.
- **Does the room to stop after a row count as run-up?** Yes: a run-out that would pass a travel limit is rejected too.
- **Is there a margin beyond the travel limits?** A segment's ends never pass one, but in between, its velocities may lead past it by README.md's rounding allowance. The alternative is to stay that far inside, and refuse points that are at a limit.
- **Should a scan be refused if its points aren't different places?** It's accepted. `step x from 0 to 1e-9 points 5` measures only two places, and with just `motor m = x + y`, a line along which x rises and y falls moves nothing. Refusing those would catch a mistaken unit or formula.

## Rules that must always hold
1. Every point that I ask for gets exactly one trigger, with its original grid index, even on a reversed row.
2. No motor goes faster, or accelerates harder, than its limit.
3. No motor passes a travel limit. If a run-up would, my scan is rejected, and nothing is written that I could run by mistake.
4. While the detector is exposed, the sample is on the point that the trigger names: still, or crossing it at constant speed.
5. The motion has no jumps: each segment starts when, where and as fast as the last one ended, and the whole run starts and ends at rest.

## Other rules that a user would notice
- A number in a file has at most 9 decimal places and is at most 1,000,000 in size, and an acceleration limit is at least 0.001. Others are refused, never rounded. A count may be larger.
- A run of over 1e9 seconds, about 31 years, is rejected. Moves are timed along with the next scan, or the last statement, so that's the line that's named.
- A line ends at LF, CR LF or CR.
- A row that would need more than a motor's speed limit is rejected. It isn't slowed, since that would change the exposure.
- A row's ends are rounded to 1e-9 of each motor's units, and its speed and runways come from those. So a row whose ends need rounding, and that's within that rounding of a limit, may be rejected.
- Exposures in a flying row follow each other with no gap for the detector's readout. The row reaches half a step beyond its first and last points, and needs at least 2 points.
- A run-up is in line with its row, so every motor takes as long as the slowest, rounded up to a nanosecond. It may end exactly at a travel limit.
- Every row needs room for a run-up from rest and a run-out to rest, even if the motors end up not stopping there.
- A run-up or run-out is lengthened if that makes a turn quicker and the travel allows. That never causes a rejection.
- A snaking level alternates through the whole scan, and doesn't start afresh when an outer level steps or repeats.
- The run starts at rest at the stage file's position, and ends at rest after its last statement. A last `move` stops at its place, whatever its `within`.
- If several moves in a row go to one place, the least `within` counts, so the motors stop there if any of them has none.
- Scans in one file have different names. A scan with no levels is one exposure, with an empty index.
- Every axis has to move some motor. Beyond that the formulas are trusted.
