Recording: 6,721 samples at 4,800 a second (1.400208 s)

Messages: 6
  1. 0.010208 s: request from reader, 300 baud (measured 300.0)
       /?!<CR><LF>
  2. 0.206875 s: identification from meter, 300 baud (measured 300.0)
       /ABcAM<CR><LF>
  3. 0.503542 s: data from meter, 600 baud (measured 600.0)
       <STX>(12)!<CR><LF>
       <ETX>'
  4. 0.730208 s: request from reader, 300 baud (measured 300.0)
       /?!<CR><LF>
  5. 0.926875 s: identification from meter, 300 baud (measured 300.0)
       /ABCAM<CR><LF>
  6. 1.223542 s: data from meter, 600 baud (measured 600.0)
       <STX>(12)!<CR><LF>
       <ETX>'

Margins
  check                 limits               to min        to max  pass  inconclusive  fail  verdict
  bit length            85 to 115 %       +2.5000 %     +2.5000 %   178             0     0  pass
  stop bit              at least 85 %     +2.5000 %             -    32             0     0  pass
  pause                 at most 100 ms            -   +99.7023 ms    32             0     0  pass
  pause (frames)        at most 10 ms             -             -     0             0     0  unused
  reply delay           40 to 200 ms    -10.2315 ms  +169.7685 ms     0             0     2  FAIL
  reply delay (frames)  at most 100 ms            -             -     0             0     0  unused
  reply delay (quick)   20 to 80 ms      +9.7685 ms   +49.7685 ms     2             0     0  pass

Worst offenders
  check                             measured       margin  verdict  at
  bit length           87.5000 to 112.5000 %    +2.5000 %  pass     0.506875 s, message 3, character 1 '<STX>'
  stop bit             87.5000 to 112.5000 %    +2.5000 %  pass     0.535208 s, message 3, character 2 '('
  pause                  0.0000 to 0.2977 ms  +99.7023 ms  pass     1.050208 s, message 5, character 4 'C'
  reply delay          29.7685 to 30.2315 ms  -10.2315 ms  FAIL     0.893542 s, message 4, character 5 '<LF>'
  reply delay (quick)  29.7685 to 30.2315 ms   +9.7685 ms  pass     0.173542 s, message 1, character 5 '<LF>'

Glitches: 0

Verdict: FAIL
