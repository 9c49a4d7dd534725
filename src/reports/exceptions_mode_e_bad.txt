Recording: 7,537 samples at 4,800 a second (1.570208 s)

Messages: 6
  1. 0.010208 s: request from reader, 300 baud (measured 300.0)
       /?!<CR><LF>
  2. 0.226875 s: identification from meter, 300 baud (measured 300.0)
       /ABC1\2M<CR><LF>
  3. 0.625208 s: option select from reader, 300 baud (measured 300.0)
       <ACK>212<CR><LF>
  4. 0.885208 s: frame from reader, 600 baud (measured 600.0)
       7ea0070321930f017e
  5. 1.045208 s: frame from meter, 600 baud (measured 600.0)
       7ea00721037301407e
  6. 1.270208 s: frame from reader, 600 baud (measured 600.0)
       7ea00703215303c77e

Margins
  check                 limits              to min        to max  pass  inconclusive  fail  verdict
  bit length            85 to 115 %      +2.5000 %     +2.5000 %    81             0     0  pass
  stop bit              at least 85 %    +2.5000 %             -    17             0     0  pass
  pause                 at most 100 ms           -   +84.7685 ms     9             0     0  pass
  pause (frames)        at most 10 ms            -    -5.2315 ms     7             0     1  FAIL
  reply delay           40 to 200 ms    +9.7685 ms  +149.7685 ms     1             0     0  pass
  reply delay (frames)  at most 100 ms           -   -50.2315 ms     1             0     1  FAIL

Worst offenders
  check                                measured       margin  verdict  at
  bit length              87.5000 to 112.5000 %    +2.5000 %  pass     1.058542 s, message 5, character 1 '7e'
  stop bit                87.5000 to 112.5000 %    +2.5000 %  pass     1.060208 s, message 5, character 1 '7e'
  pause                   14.7685 to 15.2315 ms  +84.7685 ms  pass     0.290208 s, message 2, character 2 'A'
  pause (frames)          14.7685 to 15.2315 ms   -5.2315 ms  FAIL     1.110208 s, message 5, character 4 '21'
  reply delay             49.7685 to 50.2315 ms   +9.7685 ms  pass     0.173542 s, message 1, character 5 '<LF>'
  reply delay (frames)  149.7685 to 150.2315 ms  -50.2315 ms  FAIL     1.418542 s, message 6, character 9 '7e'

Glitches: 0

Not judged
  1.418542 s (sample 6809): the meter doesn't reply

Verdict: FAIL
