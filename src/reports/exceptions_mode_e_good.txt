Recording: 5,689 samples at 4,800 a second (1.185208 s)

Messages: 5
  1. 0.010208 s: request from reader, 300 baud (measured 300.0)
       /?!<CR><LF>
  2. 0.206875 s: identification from meter, 300 baud (measured 300.0)
       /ABc1\2M<CR><LF>
  3. 0.605208 s: option select from reader, 300 baud (measured 300.0)
       <ACK>212<CR><LF>
  4. 0.865208 s: frame from reader, 600 baud (measured 600.0)
       7ea0070321930f017e
  5. 1.025208 s: frame from meter, 600 baud (measured 600.0)
       7ea00721037301407e

Margins
  check                 limits              to min       to max  pass  inconclusive  fail  verdict
  bit length            85 to 115 %      +2.5000 %    +2.5000 %    83             0     0  pass
  stop bit              at least 85 %    +2.5000 %            -    17             0     0  pass
  pause                 at most 100 ms           -  +84.7685 ms     9             0     0  pass
  pause (frames)        at most 10 ms            -   +9.7395 ms     8             0     0  pass
  reply delay           40 to 200 ms             -            -     0             0     0  unused
  reply delay (frames)  at most 100 ms           -  +89.7685 ms     1             0     0  pass
  reply delay (quick)   20 to 80 ms     +9.7685 ms  +49.7685 ms     1             0     0  pass

Worst offenders
  check                              measured       margin  verdict  at
  bit length            87.5000 to 112.5000 %    +2.5000 %  pass     1.038542 s, message 5, character 1 '7e'
  stop bit              87.5000 to 112.5000 %    +2.5000 %  pass     1.040208 s, message 5, character 1 '7e'
  pause                 14.7685 to 15.2315 ms  +84.7685 ms  pass     0.270208 s, message 2, character 2 'A'
  pause (frames)          0.0000 to 0.2605 ms   +9.7395 ms  pass     1.055208 s, message 5, character 2 'a0'
  reply delay (frames)   9.7685 to 10.2315 ms  +89.7685 ms  pass     1.013542 s, message 4, character 9 '7e'
  reply delay (quick)   29.7685 to 30.2315 ms   +9.7685 ms  pass     0.173542 s, message 1, character 5 '<LF>'

Glitches: 0

Verdict: pass
