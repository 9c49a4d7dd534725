Recording: 8,545 samples at 4,800 a second (1.780208 s)

Messages: 6
  1. 0.010208 s: request from reader, 300 baud (measured 300.0)
       /?!<CR><LF>
  2. 0.226875 s: identification from meter, 300 baud (measured 300.0)
       /ABC2\2M<CR><LF>
  3. 0.610208 s: option select from reader, 300 baud (measured 300.0)
       <ACK>212<CR><LF>
  4. 0.860208 s: option select from meter, 300 baud (measured 300.0)
       <ACK>212<CR><LF>
  5. 1.110208 s: frame from reader, 300 baud (measured 300.0)
       7ea0070321930f017e
  6. 1.460208 s: frame from meter, 300 baud (measured 300.0)
       7ea00721037301407e

Margins
  check        limits              to min        to max  pass  inconclusive  fail  verdict
  bit length   85 to 115 %      +8.7500 %     +8.7500 %   109             0     0  pass
  stop bit     at least 85 %    +8.7500 %             -    22             0     0  pass
  pause        at most 100 ms           -   +99.7023 ms    22             0     0  pass
  reply delay  40 to 200 ms    +9.7685 ms  +149.7685 ms     3             0     0  pass

Worst offenders
  check                     measured       margin  verdict  at
  bit length   93.7500 to 106.2500 %    +8.7500 %  pass     0.226875 s, message 2, character 1 '/'
  stop bit     93.7500 to 106.2500 %    +8.7500 %  pass     0.290208 s, message 2, character 2 'A'
  pause          0.0000 to 0.2977 ms  +99.7023 ms  pass     0.350208 s, message 2, character 4 'C'
  reply delay  49.7685 to 50.2315 ms   +9.7685 ms  pass     0.173542 s, message 1, character 5 '<LF>'

Glitches: 0

Verdict: pass
