Recording: 5,857 samples at 4,800 a second (1.220208 s)

Messages: 4
  1. 0.010208 s: request from reader, 300 baud (measured 300.0)
       /?1!<CR><LF>
  2. 0.460208 s: request from reader, 300 baud (measured 300.0)
       /?!<CR><LF>
  3. 0.676875 s: identification from meter, 300 baud (measured 300.0)
       /ABCAM<CR><LF>
  4. 0.993542 s: data from meter, 600 baud (measured 600.0)
       <STX>(12)!<CR><LF>
       <ETX>'

Margins
  check        limits              to min       to max  pass  inconclusive  fail  verdict
  bit length   85 to 115 %      +2.5000 %    +2.5000 %    88             0     0  pass
  stop bit     at least 85 %    +2.5000 %            -    16             0     0  pass
  pause        at most 100 ms           -  +99.7023 ms    16             0     0  pass
  reply delay  40 to 200 ms    +9.7685 ms  -50.2315 ms     2             0     1  FAIL

Worst offenders
  check                       measured       margin  verdict  at
  bit length     87.5000 to 112.5000 %    +2.5000 %  pass     0.996875 s, message 4, character 1 '<STX>'
  stop bit       87.5000 to 112.5000 %    +2.5000 %  pass     1.025208 s, message 4, character 2 '('
  pause            0.0000 to 0.2977 ms  +99.7023 ms  pass     0.800208 s, message 3, character 4 'C'
  reply delay  249.7685 to 250.2315 ms  -50.2315 ms  FAIL     0.206875 s, message 1, character 6 '<LF>'

Glitches: 0

Not judged
  0.206875 s (sample 993): the meter doesn't reply

Tries excused: 0

Verdict: FAIL
