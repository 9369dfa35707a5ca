Measured 43.2 mJ over 0.600 s, at 10 Hz and 3,000 mV.
Markers: 2 shared, 0 only in the samples, 0 only in the trace.

routine           energy (pJ)   share  own code  devices on  idle tails  with callees  calls
send_position  42,000,000,000   97.2%   1.20 mJ     28.8 mJ     12.0 mJ       42.0 mJ      1
blink           1,200,000,000    2.8%   1.20 mJ           -           -       1.20 mJ      1
(asleep)            6,000,000    0.0%   6.00 µJ           -           -       6.00 µJ      -
(unassigned)        6,000,000    0.0%
total          43,212,000,000  100.0%

wakeup cause     energy (pJ)   share  own code  devices on  idle tails  wakeups
report_timer  42,000,000,000   97.2%   1.20 mJ     28.8 mJ     12.0 mJ        1
button         1,200,000,000    2.8%   1.20 mJ           -           -        1
(asleep)           6,000,000    0.0%   6.00 µJ           -           -        -
(unassigned)       6,000,000    0.0%
total         43,212,000,000  100.0%

unassigned                      energy (pJ)  share  samples  first at
before the first shared marker    3,000,000   0.0%        1   0.000 s
after the last shared marker      3,000,000   0.0%        1   0.500 s
