Recording: 7,105 samples at 4,800 a second (1.480208 s)

Messages: 5
  1. 0.010208 s: request from reader, 300 baud (measured 300.0)
       /?!<CR><LF>
  2. 0.226875 s: identification from meter, 300 baud (measured 300.0)
       /ABC1\2M<CR><LF>
  3. 0.610208 s: option select from reader, 300 baud (measured 300.0)
       <ACK>212<CR><LF>
  4. 0.870208 s: frame from reader, 600 baud (measured 600.0)
       7ea0070321930f017e
  5. 1.080208 s: frame from reader, 600 baud (measured 600.0)
       7ea00703215303c77e

Margins
  check        limits               to min       to max  pass  inconclusive  fail  verdict
  bit length   85 to 115 %       +8.7500 %    +8.7500 %    50             0     0  pass
  stop bit     at least 85 %     +8.7500 %            -     9             0     0  pass
  pause        at most 100 ms            -  +99.7023 ms     9             0     0  pass
  reply delay  20 to 200 ms    +29.7685 ms  -50.2315 ms     1             0     1  FAIL

Worst offenders
  check                       measured       margin  verdict  at
  bit length     93.7500 to 106.2500 %    +8.7500 %  pass     0.226875 s, message 2, character 1 '/'
  stop bit       93.7500 to 106.2500 %    +8.7500 %  pass     0.290208 s, message 2, character 2 'A'
  pause            0.0000 to 0.2977 ms  +99.7023 ms  pass     0.350208 s, message 2, character 4 'C'
  reply delay  249.7685 to 250.2315 ms  -50.2315 ms  FAIL     1.228542 s, message 5, character 9 '7e'

Glitches: 0

Not judged
  1.018542 s (sample 4889): the meter doesn't reply
  1.228542 s (sample 5897): the meter doesn't reply

Verdict: FAIL
