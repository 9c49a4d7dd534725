Recording: 9,297 samples at 4,800 a second (1.936875 s)

Messages: 8
  1. 0.010208 s: request from reader, 300 baud (measured 300.0)
       /?!<CR><LF>
  2. 0.276875 s: request from reader, 300 baud (measured 300.0)
       /?!<CR><LF>
  3. 0.493542 s: identification from meter, 300 baud (measured 300.0)
       /ABC1M<CR><LF>
  4. 0.810208 s: option select from reader, 300 baud (measured 300.0)
       <ACK>011<CR><LF>
  5. 1.060208 s: command from meter, 600 baud (measured 600.0)
       <SOH>P0<STX>(1)<ETX>Q
  6. 1.260208 s: command from reader, 600 baud (measured 600.0)
       <SOH>P1<STX>(2)<ETX>S
  7. 1.660208 s: command from reader, 600 baud (measured 600.0)
       <SOH>P1<STX>(2)<ETX>S
  8. 1.860208 s: acknowledgment from meter, 600 baud (measured 600.0)
       <ACK>

Margins
  check        limits              to min        to max  pass  inconclusive  fail  verdict
  bit length   85 to 115 %      +2.5000 %     +2.5000 %    82             0     0  pass
  stop bit     at least 85 %    +2.5000 %             -    15             0     0  pass
  pause        at most 100 ms           -   +99.7023 ms    15             0     0  pass
  reply delay  40 to 200 ms    +9.7685 ms  +149.7685 ms     3             0     0  pass

Worst offenders
  check                     measured       margin  verdict  at
  bit length   87.5000 to 112.5000 %    +2.5000 %  pass     1.060208 s, message 5, character 1 '<SOH>'
  stop bit     87.5000 to 112.5000 %    +2.5000 %  pass     1.091875 s, message 5, character 2 'P'
  pause          0.0000 to 0.2977 ms  +99.7023 ms  pass     0.616875 s, message 3, character 4 'C'
  reply delay  49.7685 to 50.2315 ms   +9.7685 ms  pass     0.440208 s, message 2, character 5 '<LF>'

Glitches: 0

Tries excused: 2

Verdict: pass
