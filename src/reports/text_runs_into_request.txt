Recording: 5,873 samples at 4,800 a second (1.223542 s)

Messages: 3
  1. 0.010208 s: request from reader, 300 baud (measured 300.0)
       /?!<CR><LF>
  2. 0.226875 s: identification from meter, 300 baud (measured 300.0)
       /ABC:M<CR><LF>
  3. 0.543542 s: text from meter, 300 baud (measured 300.0)
       1.8.0(12/?12-34!<CR><LF>

Margins
  check        limits              to min        to max  pass  inconclusive  fail  verdict
  bit length   85 to 115 %      +8.7500 %     +8.7500 %   126             0     0  pass
  stop bit     at least 85 %    +8.7500 %             -    24             0     0  pass
  pause        at most 100 ms           -   +39.7395 ms    25             0     0  pass
  reply delay  40 to 200 ms    +9.7685 ms  +149.7685 ms     1             0     0  pass

Worst offenders
  check                     measured       margin  verdict  at
  bit length   93.7500 to 106.2500 %    +8.7500 %  pass     0.226875 s, message 2, character 1 '/'
  stop bit     93.7500 to 106.2500 %    +8.7500 %  pass     0.290208 s, message 2, character 2 'A'
  pause        59.7395 to 60.2605 ms  +39.7395 ms  pass     0.803542 s, message 3, character 8 '2'
  reply delay  49.7685 to 50.2315 ms   +9.7685 ms  pass     0.173542 s, message 1, character 5 '<LF>'

Glitches: 0

Not judged
  1.200208 s (sample 5761): a message is unfinished

Verdict: INCONCLUSIVE
