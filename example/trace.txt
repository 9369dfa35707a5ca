trace clock_hz=1000 awake_ua=4000 asleep_ua=10
device radio on_ua=96000 tail_ua=20000 tail_ms=200
7000 mark 1
7000 wake report_timer
7000 enter send_position
7000 on radio
7100 off radio
7100 exit send_position
7100 sleep
7100 wake button
7100 enter blink
7200 exit blink
7200 sleep
7400 mark 2
