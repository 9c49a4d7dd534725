Recording: 6,225 samples at 4,800 a second (1.296875 s)

Messages: 5
  1. 0.010208 s: wake-up from reader, 300 baud (measured 300.0)
       <NUL><NUL><NUL>
  2. 0.160208 s: request from reader, 300 baud (measured 300.0)
       /?!<CR><LF>
  3. 0.376875 s: identification from meter, 300 baud (measured 300.0)
       /ABC1M<CR><LF>
  4. 0.693542 s: option select from reader, 300 baud (measured 300.0)
       <ACK>010<CR><LF>
  5. 0.943542 s: data from meter, 600 baud (measured 300.0)
       <STX>(12)!<CR><LF>
       <ETX>'

Margins
  check        limits              to min        to max  pass  inconclusive  fail  verdict
  bit length   85 to 115 %      +8.7500 %    -97.5000 %    40             0    48  FAIL
  stop bit     at least 85 %    +8.7500 %             -    16             0     0  pass
  pause        at most 100 ms           -   +99.7023 ms    16             0     0  pass
  reply delay  40 to 200 ms    +9.7685 ms  +149.7685 ms     2             0     0  pass

Worst offenders
  check                      measured       margin  verdict  at
  bit length   187.5000 to 212.5000 %   -97.5000 %  FAIL     0.950208 s, message 5, character 1 '<STX>'
  stop bit      93.7500 to 106.2500 %    +8.7500 %  pass     0.440208 s, message 3, character 2 'A'
  pause           0.0000 to 0.2977 ms  +99.7023 ms  pass     0.500208 s, message 3, character 4 'C'
  reply delay   49.7685 to 50.2315 ms   +9.7685 ms  pass     0.323542 s, message 2, character 5 '<LF>'

Glitches: 0

Verdict: FAIL
