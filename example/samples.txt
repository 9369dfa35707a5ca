# One reading every 100 ms, in microamps.
samples rate_hz=10 supply_mv=3000
10
mark 1
# The radio sends.
100000
# It lingers, first beside the blinking light and then while the board sleeps.
24000
20010
# Its tail is over.
10
mark 2
10
