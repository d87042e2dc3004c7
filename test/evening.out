Waits: 4 (3 played, 1 gave up, 0 unfinished, 0 lost)
Median search per ticket:  0:30
Median whole wait to play: 7:34

Waits that ended in a match
Region   Party  Waits  Restarts  Median    P90  Longest  Mean  Searching  Confirming  Startup
eu-west      2      2         6    7:34  10:00    10:00  8:47       2:37        0:38     5:32
us-east      1      1         0    0:45   0:45     0:45  0:45       0:25        0:05     0:15
(all)               3         6    7:34  10:00    10:00  6:06       1:53        0:27     3:46

Waits that ended in giving up
Region   Party  Waits  Restarts  Median   P90  Longest  Mean  Searching  Confirming  Startup
us-east      1      1         1    5:40  5:40     5:40  5:40       5:20        0:20     0:00
(all)               1         1    5:40  5:40     5:40  5:40       5:20        0:20     0:00

Causes of restarts
Region   Party  Cause           Restarts  Mean cost
eu-west      1  match_declined         1       0:52
eu-west      1  party_changed          1       1:38
eu-west      2  server_failed          4       3:09
us-east      1  match_declined         1       1:01
(all)           server_failed          4       3:09
(all)           match_declined         2       0:57
(all)           party_changed          1       1:38
