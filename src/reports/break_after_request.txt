Recording: 2,225 samples at 4,800 a second (0.463542 s)

Messages: 2
  1. 0.010208 s: request from reader, 300 baud (measured 300.0)
       /?!<CR><LF>
  2. 0.276875 s: command from reader, 300 baud (measured 300.0)
       <SOH>B0<ETX>q

Margins
  check        limits          to min  to max  pass  inconclusive  fail  verdict
  bit length   85 to 115 %          -       -     0             0     0  INCONCLUSIVE
  stop bit     at least 85 %        -       -     0             0     0  INCONCLUSIVE
  pause        at most 100 ms       -       -     0             0     0  INCONCLUSIVE
  reply delay  40 to 200 ms         -       -     0             0     0  INCONCLUSIVE

Glitches: 0

Not judged
  no message from the meter was found
  no bit length was measured
  no stop bit was measured
  no pause was measured
  no reply delay was measured
  0.173542 s (sample 833): the meter doesn't reply

Verdict: INCONCLUSIVE
