Recording: 9,985 samples at 4,800 a second (2.080208 s)

Messages: 7
  1. 0.010208 s: request from reader, 300 baud (measured 300.0)
       /?!<CR><LF>
  2. 0.226875 s: identification from meter, 300 baud (measured 300.0)
       /ABC1\2M<CR><LF>
  3. 0.610208 s: option select from reader, 300 baud (measured 300.0)
       <ACK>212<CR><LF>
  4. 1.060208 s: option select from reader, 600 baud (measured 300.0)
       <ACK>212<CR><LF>
  5. 1.320208 s: frame from reader, 600 baud (measured 600.0)
       7ea0070321930f017e
  6. 1.720208 s: frame from reader, 600 baud (measured 600.0)
       7ea0070321930f017e
  7. 1.920208 s: frame from meter, 600 baud (measured 600.0)
       7ea00721037301407e

Margins
  check        limits              to min        to max  pass  inconclusive  fail  verdict
  bit length   85 to 115 %      +2.5000 %     +2.5000 %    81             0     0  pass
  stop bit     at least 85 %    +2.5000 %             -    17             0     0  pass
  pause        at most 100 ms           -   +99.7023 ms    17             0     0  pass
  reply delay  40 to 200 ms    +9.7685 ms  +149.7685 ms     2             0     0  pass

Worst offenders
  check                     measured       margin  verdict  at
  bit length   87.5000 to 112.5000 %    +2.5000 %  pass     1.933542 s, message 7, character 1 '7e'
  stop bit     87.5000 to 112.5000 %    +2.5000 %  pass     1.935208 s, message 7, character 1 '7e'
  pause          0.0000 to 0.2977 ms  +99.7023 ms  pass     0.350208 s, message 2, character 4 'C'
  reply delay  49.7685 to 50.2315 ms   +9.7685 ms  pass     0.173542 s, message 1, character 5 '<LF>'

Glitches: 0

Tries excused: 2

Verdict: pass
