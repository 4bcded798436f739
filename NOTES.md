# Notes

## Open questions about the spec
SPEC.md is a short brief, so these were decided without the owner.
- **Where does a trigger fire in a constant-speed row?** Half a step before its point, so that the exposure is centered on the point and a reversed row covers the same pixels. A detector that samples an instant would want it at the point itself.
- **Which coordinate conversions are needed?** Each motor is a sum of multiples of the sample's axes, plus an offset. That covers a turned, scaled or shifted sample, but not an x-y stage whose directions change with a rotation axis.
- **Which controller reads the output?** None is named, so it's CSV, timed to the nanosecond. Segments aren't fitted to a servo period, and jerk isn't limited.
- **Does the room to stop after a row count as run-up?** Yes: a run-out that would pass a travel limit is rejected too.

## Rules that must always hold
1. Every point that I ask for gets exactly one trigger, with its original grid index, even on a reversed row.
2. No motor goes faster, or accelerates harder, than its limit.
3. No motor passes a travel limit. If a run-up would, my scan is rejected, and nothing is written that I could run by mistake.
4. While the detector is exposed, the sample is on the point that the trigger names: still, or crossing it at constant speed.
5. The motion has no jumps: each segment starts when, where and as fast as the last one ended, and the whole run starts and ends at rest.
