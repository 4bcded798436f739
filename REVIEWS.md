# Reviews

## 2027-01-08, after backlash (8d643c2)

**No bug found.**

### What I tried
- 45,000 random scripts, with and without clocks and backlash, audited against a new model in exact fractions. It checked acceptance, limits, joins, ticks, each trigger, each move's stop or `within`, the last direction before a stepped exposure, `check`'s totals, and the time against stopping at every corner. In 15,000 of them the travel was cut to just what the script needs, or a last digit less.
- 60,000 scripts of 300 statements, with nearly straight, reversed and tiny moves among rows, and very unequal motors. None panicked.
- Odd numbers, counts, names and whitespace, a keyword as a name, an empty file, one cut short, the wrong file, pipes, and a full or closed output.
- Size: `check` takes about 1 s for 200,000 moves or scans, and 15 s for 100 million flying points.

### For the owner to decide
README.md or NOTES.md allows each of these, but a user could be hurt by it.

1. **A flying map can still have shifted rows.** With `backlash` on y's motor, `scan a repeat 2 step y from 0 to 1 points 2 snake fly x from 0 to 1 points 3 snake exposure 0.5` measures the row at y = 0 once as y started, and once after y came down from 1. The ticket exempts flying scans, but y stands still in those rows, and nothing warns of it. Should a motor that only steps between rows take up its backlash?
2. **A point at the lower travel limit can't be measured with backlash.** On `axis x at 0 motor m = x travel 0 to 25 speed 5 acceleration 4 backlash 0.01`, even `scan dark exposure 1` is rejected, so a stage that homes at that limit can't take a dark frame there. This is NOTES.md's open question. Rejecting is the safe answer.
3. **Rounding can cause a whole take-up.** Give `sy` in examples/turned.stage `backlash 0.25`, and run `scan line step x from 0 to 0.8, y from 0 to -0.6 points 100 exposure 0.01`. That line shouldn't move `sy`, but its position wobbles by 1e-9, so it goes down 0.25 and back four more times. The scan takes 7.9 s, and 6.0 s with 101 points. Should so small a step down count?
4. **A fine clock slows a chain of short moves a lot.** On `axis x at 0 motor m = x travel -5 to 5 speed 5 acceleration 20`, going straight from 0 to 1 in equal moves, each `within 0.01`, takes 0.45 s. With `clock 0.001` it takes 2.0 s as 100 moves, and 7.0 s as 1,000. That matters if people write curves this way.
5. **With no clock, ordinary input gives segments that a controller may refuse.** Those 1,000 moves have 406 segments of under 1 µs, some of them 1 ns with a velocity but no change of position.
6. **Nothing shows that a file was cut short.** `… exposure 0.25 settle 0.05`, cut after `0.2`, is accepted, and so is an empty scan file. The CSV has no end marker either, so a saved part of it looks whole, though it may end with the motors moving.
7. **Different points can be one place for the motors.** With the one motor `a = x + y`, `step x from 0 to 1, y from 0 to -1 points 3` measures the same place three times, labeled as three points. A formula that's mistyped or missing can do that with no warning.

## 2027-01-08, a second look (a525b5d)

**No bug found.** The seven points above are still open.

### What I tried
- 187,000 random scripts, with up to 6 axes and 8 motors, most with numbers drawn from nearly the whole allowed range. None panicked. In those that were accepted, each motor with backlash last moved upward before every stepped exposure.
- 125,000 of them had no backlash, and gave the same `segments` output and exit code as the program from before that ticket (561f6af). A stepped map of a million points takes 0.6 s to check with either.
- Changing one thing in each accepted script. The order of the motors never changed a time. Doubling the speed and acceleration limits, widening the travel, mirroring the motors or allowing `within` made about 30 runs noticeably slower, nearly all with a clock. The worst that I saw was 18%. README.md doesn't promise the quickest motion. Two mirrored rows were rejected for a speed that came from rounding their ends, as NOTES.md allows.
- Signals before and during the output, a non-blocking pipe that's read 40 s late, a limit on the output's size, a scan file that's replaced during the run or arrives slowly, a link, a folder, and a file name that isn't UTF-8. No output was lost with exit code 0.
- Numbers that would wrap in 32, 64 or 128 bits, huge exponents, Unicode spaces and other encodings. Each was read exactly or refused.
- Size: 1,000 axes, 100,000 levels, and a spiral of a million moves, which takes about 1 s and up to 730 MB. Printing the segments for 9 million stepped points takes 13 MB.

### For the owner to decide
The ticket, README.md or NOTES.md allows each of these too.

8. **Motors that share an axis can be driven into each other.** Only motors have limits, and the sample's axes have none. Take a slit:

       axis c at 0  axis gap at 1
       motor left  = c - 0.5*gap  travel -5 to 5  speed 5  acceleration 4  backlash 0.25
       motor right = c + 0.5*gap  travel -5 to 5  speed 5  acceleration 4  backlash 0.25

   `scan s step gap from 1 to 0.1 points 2 exposure 1` never asks for a gap under 0.1, but its take-up sends `right` to -0.2 while `left` is at -0.05, so the blades cross by 0.15. The run-out of `scan s fly gap from 1 to 0.1 points 10 exposure 0.05` crosses them by 0.2, and that has nothing to do with backlash. Both are accepted with no warning. Should an axis be able to have a travel of its own?
9. **Adding a row to a snake moves the next scan.** On examples/turned.stage, run `scan map step y from 0 to 1 points 2 fly x from 0 to 1 points 3 snake exposure 0.2`, and then `scan line step y from 0 to 1 points 2 exposure 1`. The line is measured at x = 0, but at x = 1 if the map has 3 rows, since an axis stays at its last point. The triggers do show where it was.
10. **A mistake after a large scan is reported only once that scan has been compiled.** With 361 angles of 1,000 by 1,000 flying points, `check` takes 28 s to say that a `move` on the next line is past a travel limit.

## Since those reviews

The owner has decided points 1, 2, 3, 7 and 8, as README.md now says. Points 4, 5, 6, 9 and 10 are still open.
