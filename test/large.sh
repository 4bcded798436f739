#!/bin/sh
# Compiles flying maps of four million points, and stepped ones of a quarter of a million.
set -eu

# Writes a whole stage file. Its arguments are `turned` or `square`, each motor's backlash or
# `none`, and the clock's tick or `none`.
write_stage() {
  case $1 in
    turned) sx='0.8*x - 0.6*y' sy='0.6*x + 0.8*y' ;;
    square) sx=x sy=y ;;
  esac

  backlash=
  if [ "$2" != none ]; then backlash="backlash $2"; fi
  {
    echo "axis x at 0"
    echo "axis y at 0"
    echo "motor sx = $sx  travel -5 to 5  speed 5  acceleration 20  $backlash"
    echo "motor sy = $sy  travel -5 to 5  speed 5  acceleration 15  $backlash"
    if [ "$3" != none ]; then echo "clock $3"; fi
  } > stage
}

# Checks that the scan's triggers go back and forth over a square grid with this many points on each
# side.
expect_snake() {
  { "$PROGRAM" triggers stage "$1"; echo "exit $?"; } | awk -F, -v side="$2" '
    NR == 1 { next }
    /^exit / { ending = $0; next }
    {
      row = int(count / side)
      column = row % 2 ? side - 1 - count % side : count % side
      if ($7 != row " " column) { print "wrong index: " $0; exit 1 }
      count++
    }
    END { if (count != side * side || ending != "exit 0") { print count, ending; exit 1 } }'
}

fly_x='fly x from 0 to 2 points 2000 snake exposure 0.001'
echo "scan map step y from 0 to 2 points 2000 $fly_x" > flying
echo "scan map step y from 2 to 0 points 2000 $fly_x" > flying_down
echo 'scan map step y from 0 to 2 points 500 step x from 0 to 2 points 500 snake exposure 0.001' > stepped

# Each map runs with no clock, and with one whose ticks the exposures don't fit.
for tick in none 0.0007; do
  echo "clock: $tick"
  write_stage turned none $tick
  expect_snake flying 2000
  expect_snake stepped 500

  # With backlash, both motors have to reach every stepped point from below.
  write_stage turned 0.01 $tick
  expect_snake stepped 500
  "$PROGRAM" segments stage stepped | awk -F, '
    NR == 1 { next }
    $5 != $6 { sx_rose = $6 > $5 }
    $9 != $10 { sy_rose = $10 > $9 }
    $2 == "measure" && sx_rose && sy_rose { count++ }
    END { if (count != 500 * 500) { print count " points were reached from below"; exit 1 } }'

  # On a square stage, sy stands still in each flying row, and has to reach it from below.
  write_stage square 0.01 $tick
  expect_snake flying_down 2000
  "$PROGRAM" segments stage flying_down | awk -F, '
    NR == 1 { next }
    $9 != $10 { sy_rose = $10 > $9 }
    $2 == "measure" && sy_rose { count++ }
    END { if (count != 2000) { print count " rows were reached from below"; exit 1 } }'
done
