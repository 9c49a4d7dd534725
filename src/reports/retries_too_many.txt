Recording: 8,977 samples at 4,800 a second (1.870208 s)

Messages: 6
  1. 0.010208 s: request from reader, 300 baud (measured 300.0)
       /?!<CR><LF>
  2. 0.426875 s: request from reader, 300 baud (measured 300.0)
       /?!<CR><LF>
  3. 0.843542 s: request from reader, 300 baud (measured 300.0)
       /?!<CR><LF>
  4. 1.110208 s: request from reader, 300 baud (measured 300.0)
       /?!<CR><LF>
  5. 1.326875 s: identification from meter, 300 baud (measured 300.0)
       /ABCAM<CR><LF>
  6. 1.643542 s: data from meter, 600 baud (measured 600.0)
       <STX>(12)!<CR><LF>
       <ETX>'

Margins
  check        limits              to min        to max  pass  inconclusive  fail  verdict
  bit length   85 to 115 %      +2.5000 %     +2.5000 %    88             0     0  pass
  stop bit     at least 85 %    +2.5000 %             -    16             0     0  pass
  pause        at most 100 ms           -   +99.7023 ms    16             0     0  pass
  reply delay  40 to 200 ms    +9.7685 ms  +149.7685 ms     2             0     0  pass

Worst offenders
  check                     measured       margin  verdict  at
  bit length   87.5000 to 112.5000 %    +2.5000 %  pass     1.646875 s, message 6, character 1 '<STX>'
  stop bit     87.5000 to 112.5000 %    +2.5000 %  pass     1.675208 s, message 6, character 2 '('
  pause          0.0000 to 0.2977 ms  +99.7023 ms  pass     1.450208 s, message 5, character 4 'C'
  reply delay  49.7685 to 50.2315 ms   +9.7685 ms  pass     1.273542 s, message 4, character 5 '<LF>'

Glitches: 0

Not judged
  1.006875 s (sample 4833): the meter doesn't reply

Tries excused: 2

Verdict: INCONCLUSIVE
