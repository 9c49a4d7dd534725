Recording: 6,465 samples at 4,800 a second (1.346875 s)

Messages: 6
  1. 0.010208 s: request from reader, 300 baud (measured 300.0)
       /?!<CR><LF>
  2. 0.226875 s: identification from meter, 300 baud (measured 300.0)
       /ABC1M<CR><LF>
  3. 0.543542 s: option select from reader, 300 baud (measured 300.0)
       <ACK>011<CR><LF>
  4. 0.793542 s: command from meter, 600 baud (measured 600.0)
       <SOH>P0<STX>(1)<ETX>Q
  5. 0.993542 s: command from reader, 600 baud (measured 600.0)
       <SOH>P1<STX>(2)<ETX>S
  6. 1.193542 s: command from meter, 600 baud (measured 600.0)
       <SOH>B0<ETX>q

Margins
  check        limits              to min        to max  pass  inconclusive  fail  verdict
  bit length   85 to 115 %      +2.5000 %     +2.5000 %    98             0     0  pass
  stop bit     at least 85 %    +2.5000 %             -    19             0     0  pass
  pause        at most 100 ms           -   +99.7023 ms    19             0     0  pass
  reply delay  40 to 200 ms    +9.7685 ms  +149.7685 ms     3             0     0  pass

Worst offenders
  check                     measured       margin  verdict  at
  bit length   87.5000 to 112.5000 %    +2.5000 %  pass     0.793542 s, message 4, character 1 '<SOH>'
  stop bit     87.5000 to 112.5000 %    +2.5000 %  pass     0.825208 s, message 4, character 2 'P'
  pause          0.0000 to 0.2977 ms  +99.7023 ms  pass     0.350208 s, message 2, character 4 'C'
  reply delay  49.7685 to 50.2315 ms   +9.7685 ms  pass     0.173542 s, message 1, character 5 '<LF>'

Glitches: 0

Verdict: pass
