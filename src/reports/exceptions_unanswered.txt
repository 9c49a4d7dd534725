Recording: 6,225 samples at 4,800 a second (1.296875 s)

Messages: 5
  1. 0.010208 s: request from reader, 300 baud (measured 300.0)
       /?!<CR><LF>
  2. 0.206875 s: identification from meter, 300 baud (measured 300.0)
       /ABc1M<CR><LF>
  3. 0.523542 s: option select from reader, 300 baud (measured 300.0)
       <ACK>010<CR><LF>
  4. 0.753542 s: data from meter, 600 baud (measured 600.0)
       <STX>(12)!<CR><LF>
       <ETX>'
  5. 0.980208 s: request from reader, 300 baud (measured 300.0)
       /?!<CR><LF>

Margins
  check                limits              to min       to max  pass  inconclusive  fail  verdict
  bit length           85 to 115 %      +2.5000 %    +2.5000 %    90             0     0  pass
  stop bit             at least 85 %    +2.5000 %            -    16             0     0  pass
  pause                at most 100 ms           -  +99.7395 ms    16             0     0  pass
  reply delay          40 to 200 ms             -            -     0             0     0  unused
  reply delay (quick)  20 to 80 ms     +9.7685 ms  +49.7685 ms     2             0     0  pass

Worst offenders
  check                             measured       margin  verdict  at
  bit length           87.5000 to 112.5000 %    +2.5000 %  pass     0.756875 s, message 4, character 1 '<STX>'
  stop bit             87.5000 to 112.5000 %    +2.5000 %  pass     0.785208 s, message 4, character 2 '('
  pause                  0.0000 to 0.2605 ms  +99.7395 ms  pass     0.233542 s, message 2, character 1 '/'
  reply delay (quick)  29.7685 to 30.2315 ms   +9.7685 ms  pass     0.173542 s, message 1, character 5 '<LF>'

Glitches: 0

Not judged
  1.143542 s (sample 5489): the meter doesn't reply

Verdict: INCONCLUSIVE
