# A sample that's mounted at about 37 degrees on an x-y stage. Units are millimeters and seconds.
axis x at 0
axis y at 0

motor sx = 0.8*x - 0.6*y + 1  travel -5 to 5  speed 5  acceleration 20
motor sy = 0.6*x + 0.8*y      travel -5 to 5  speed 5  acceleration 15
