Recording: 2,769 samples at 4,800 a second (0.576875 s)

Messages: 2
  1. 0.010208 s: request from reader, 300 baud (measured 300.0)
       /?!<CR><LF>
  2. 0.226875 s: identification from meter, 300 baud (measured 300.0)
       /<CR><LF>

Margins
  check        limits              to min        to max  pass  inconclusive  fail  verdict
  bit length   85 to 115 %      +8.7500 %     +8.7500 %    15             0     0  pass
  stop bit     at least 85 %   +11.8750 %             -     2             0     0  pass
  pause        at most 100 ms           -   +99.7395 ms     2             0     0  pass
  reply delay  40 to 200 ms    +9.7685 ms  +149.7685 ms     1             0     0  pass

Worst offenders
  check                     measured       margin  verdict  at
  bit length   93.7500 to 106.2500 %    +8.7500 %  pass     0.226875 s, message 2, character 1 '/'
  stop bit     96.8750 to 103.1250 %   +11.8750 %  pass     0.253542 s, message 2, character 1 '/'
  pause          0.0000 to 0.2605 ms  +99.7395 ms  pass     0.253542 s, message 2, character 1 '/'
  reply delay  49.7685 to 50.2315 ms   +9.7685 ms  pass     0.173542 s, message 1, character 5 '<LF>'

Glitches: 0

Not judged
  0.323542 s (sample 1553): a message is unfinished

Verdict: INCONCLUSIVE
