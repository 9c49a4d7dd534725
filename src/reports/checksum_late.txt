Recording: 4,657 samples at 4,800 a second (0.970208 s)

Messages: 3
  1. 0.010208 s: request from reader, 300 baud (measured 300.0)
       /?!<CR><LF>
  2. 0.226875 s: identification from meter, 300 baud (measured 300.0)
       /ABCAM<CR><LF>
  3. 0.793542 s: data from meter, 600 baud (measured 600.0)
       <STX>(12)!<CR><LF>
       <ETX>A

Margins
  check        limits               to min        to max  pass  inconclusive  fail  verdict
  bit length   85 to 115 %       +8.7500 %     +8.7500 %    40             0     0  pass
  stop bit     at least 85 %     +8.7500 %             -     7             0     0  pass
  pause        at most 100 ms            -   +99.7023 ms     7             0     0  pass
  reply delay  20 to 200 ms    +29.7685 ms  -100.2315 ms     1             0     1  FAIL

Worst offenders
  check                       measured        margin  verdict  at
  bit length     93.7500 to 106.2500 %     +8.7500 %  pass     0.226875 s, message 2, character 1 '/'
  stop bit       93.7500 to 106.2500 %     +8.7500 %  pass     0.290208 s, message 2, character 2 'A'
  pause            0.0000 to 0.2977 ms   +99.7023 ms  pass     0.350208 s, message 2, character 4 'C'
  reply delay  299.7685 to 300.2315 ms  -100.2315 ms  FAIL     0.490208 s, message 2, character 8 '<LF>'

Glitches: 0

Not judged
  0.793542 s (sample 3809): a message has the wrong checksum

Verdict: FAIL
