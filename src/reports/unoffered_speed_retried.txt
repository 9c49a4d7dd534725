Recording: 7,505 samples at 4,800 a second (1.563542 s)

Messages: 5
  1. 0.010208 s: request from reader, 300 baud (measured 300.0)
       /?!<CR><LF>
  2. 0.226875 s: identification from meter, 300 baud (measured 300.0)
       /ABC2M<CR><LF>
  3. 0.543542 s: option select from reader, 300 baud (measured 300.0)
       <ACK>011<CR><LF>
  4. 0.993542 s: option select from reader, 300 baud (measured 300.0)
       <ACK>011<CR><LF>
  5. 1.243542 s: command from meter, 300 baud (measured 300.0)
       <SOH>P0<STX>(1)<ETX>Q

Margins
  check        limits              to min        to max  pass  inconclusive  fail  verdict
  bit length   85 to 115 %      +8.7500 %     +8.7500 %    79             0     0  pass
  stop bit     at least 85 %    +8.7500 %             -    15             0     0  pass
  pause        at most 100 ms           -   +99.7023 ms    15             0     0  pass
  reply delay  40 to 200 ms    +9.7685 ms  +149.7685 ms     2             0     0  pass

Worst offenders
  check                     measured       margin  verdict  at
  bit length   93.7500 to 106.2500 %    +8.7500 %  pass     0.226875 s, message 2, character 1 '/'
  stop bit     93.7500 to 106.2500 %    +8.7500 %  pass     0.290208 s, message 2, character 2 'A'
  pause          0.0000 to 0.2977 ms  +99.7023 ms  pass     0.350208 s, message 2, character 4 'C'
  reply delay  49.7685 to 50.2315 ms   +9.7685 ms  pass     0.173542 s, message 1, character 5 '<LF>'

Glitches: 0

Tries excused: 1

Verdict: pass
