  Time   White   Black
 0.020  14.980  15.000  White's ping is 20 ms
 0.320  14.680  15.000  Black's ping is 320 ms
 1.020  14.000  15.000  White plays e4: charged 1.000, credited 0.020
 2.340  14.000  14.000  Black plays e5: charged 1.000, credited 0.320
 3.000  13.360  14.000  White plays Qh5: charged 0.640, credited 0.020
 3.100  13.360  13.900  Black queues Nf6
 3.100  13.360  14.000  (queued Nf6 is legal): charged 0.000, credited 0.100
 3.500  12.980  14.000  White plays Qxe5+: charged 0.380, credited 0.020
 3.600  12.980  13.900  Black asks for Nf6 back
 4.500  13.360  14.000  White accepts: 2 moves undone
 4.550  13.360  13.950  Black plays Be7: refused, wrong turn
 5.000  13.360  13.500  Black offers a draw
 8.000  13.360  10.500  (timer)
 8.010  13.360  10.490  White accepts: refused, no such offer
 9.000  13.360   9.500  Black drops
12.000  13.360   6.500  Black is back
18.600  13.360   0.000  (a look at the clocks)
18.770  13.360   0.050  Black plays Nc6: charged 13.950, credited 0.320
20.000  12.130   0.050  (a last tick before an upgrade)
The server restarts, with a new clock.
 2.000  12.130   0.050  White is back [paused]
 3.000  12.130   0.050  White plays Bc4: refused, the game is paused [paused]
25.000  12.130   0.050  Black is back
26.000  11.130  15.050  White gives Black 15 seconds
39.130   0.000  15.050  (timer)
Result: e4 e5 Qh5 Nc6 0-1 on time
40.000   0.000  15.050  White resigns: refused, the game is over
