#!/bin/sh
# Compiles a flying map of four million points, and a stepped one of a quarter of a million.
set -eu

cat > stage <<END
axis x at 0
axis y at 0
motor sx = 0.8*x - 0.6*y  travel -5 to 5  speed 5  acceleration 20
motor sy = 0.6*x + 0.8*y  travel -5 to 5  speed 5  acceleration 15
END

# Checks that the triggers go back and forth over a square grid with this many points on each side.
expect_snake() {
  { "$PROGRAM" triggers stage scan; echo "exit $?"; } | awk -F, -v side="$1" '
    NR == 1 { next }
    /^exit / { ending = $0; next }
    {
      row = int(count / side)
      column = row % 2 ? side - 1 - count % side : count % side
      if ($7 != row " " column) { print "wrong index: " $0; exit 1 }
      count++
    }
    END { if (count != side * side || ending != "exit 0") { print count, ending; exit 1 } }'
}

echo 'scan map step y from 0 to 2 points 2000 fly x from 0 to 2 points 2000 snake exposure 0.001' > scan
expect_snake 2000

echo 'scan map step y from 0 to 2 points 500 step x from 0 to 2 points 500 snake exposure 0.001' > scan
expect_snake 500

# The same two, with a clock whose ticks the exposures don't fit.
echo 'clock 0.0007' >> stage
expect_snake 500

echo 'scan map step y from 0 to 2 points 2000 fly x from 0 to 2 points 2000 snake exposure 0.001' > scan
expect_snake 2000

# The stepped one again, with backlash. Both motors have to reach every point from below.
sed 's/acceleration .*/& backlash 0.01/' stage > loose
mv loose stage
echo 'scan map step y from 0 to 2 points 500 step x from 0 to 2 points 500 snake exposure 0.001' > scan
expect_snake 500
"$PROGRAM" segments stage scan | awk -F, '
  NR == 1 { next }
  $5 != $6 { sx_rose = $6 > $5 }
  $9 != $10 { sy_rose = $10 > $9 }
  $2 == "measure" && sx_rose && sy_rose { count++ }
  END { if (count != 500 * 500) { print count " points were reached from below"; exit 1 } }'

# The flying one, downward and square with the motors. sy has to reach every row from below.
sed 's/0.8\*x - 0.6\*y/x/; s/0.6\*x + 0.8\*y/y/' stage > square
mv square stage
echo 'scan map step y from 2 to 0 points 2000 fly x from 0 to 2 points 2000 snake exposure 0.001' > scan
expect_snake 2000
"$PROGRAM" segments stage scan | awk -F, '
  NR == 1 { next }
  $9 != $10 { sy_rose = $10 > $9 }
  $2 == "measure" && sy_rose { count++ }
  END { if (count != 2000) { print count " rows were reached from below"; exit 1 } }'
