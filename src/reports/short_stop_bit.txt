Recording: 4,300 samples at 4,800 a second (0.895833 s)

Messages: 3
  1. 0.010208 s: request from reader, 300 baud (measured 300.0)
       /?!<CR><LF>
  2. 0.226875 s: identification from meter, 300 baud (measured 300.0)
       /ABC:M<CR><LF>
  3. 0.543542 s: data from meter, 300 baud (measured 300.0)
       <STX>(12)!<CR><LF>
       <ETX>'

Margins
  check        limits              to min        to max  pass  inconclusive  fail  verdict
  bit length   85 to 115 %      +8.7500 %     +8.7500 %    88             0     0  pass
  stop bit     at least 85 %   -22.5000 %             -    15             0     1  FAIL
  pause        at most 100 ms           -   +49.7685 ms    17             0     0  pass
  reply delay  40 to 200 ms    +9.7685 ms  +149.7685 ms     1             0     0  pass

Worst offenders
  check                     measured       margin  verdict  at
  bit length   93.7500 to 106.2500 %    +8.7500 %  pass     0.226875 s, message 2, character 1 '/'
  stop bit      62.5000 to 75.0000 %   -22.5000 %  FAIL     0.606875 s, message 3, character 2 '('
  pause        49.7685 to 50.2315 ms  +49.7685 ms  pass     0.490208 s, message 2, character 8 '<LF>'
  reply delay  49.7685 to 50.2315 ms   +9.7685 ms  pass     0.173542 s, message 1, character 5 '<LF>'

Glitches: 0

Verdict: FAIL
