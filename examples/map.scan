# Two rows of three points, back and forth without stopping, and then back to the origin.
scan map
  step y from 0 to 0.5 points 2
  fly x from 1 to 2 points 3 snake
  exposure 0.2

move x to 0, y to 0
