Recording: 3,505 samples at 4,800 a second (0.730208 s)

Messages: 3
  1. 0.010208 s: request from reader, 300 baud (measured 300.0)
       /?!<CR><LF>
  2. 0.226875 s: identification from meter, 300 baud (measured 300.0)
       /ABCAM<CR><LF>
  3. 0.543542 s: data from meter, 600 baud (measured 600.0)
       <STX>(12)!<CR><LF>
       <ETX>'

Margins
  check        limits              to min        to max  pass  inconclusive  fail  verdict
  bit length   85 to 115 %      +2.5000 %     +2.5000 %    88             0     0  pass
  stop bit     at least 85 %    +2.5000 %             -    16             0     0  pass
  pause        at most 100 ms           -   +99.7023 ms    16             0     0  pass
  reply delay  40 to 200 ms    +9.7685 ms  +149.7685 ms     2             0     0  pass

Worst offenders
  check                     measured       margin  verdict  at
  bit length   87.5000 to 112.5000 %    +2.5000 %  pass     0.546875 s, message 3, character 1 '<STX>'
  stop bit     87.5000 to 112.5000 %    +2.5000 %  pass     0.575208 s, message 3, character 2 '('
  pause          0.0000 to 0.2977 ms  +99.7023 ms  pass     0.350208 s, message 2, character 4 'C'
  reply delay  49.7685 to 50.2315 ms   +9.7685 ms  pass     0.173542 s, message 1, character 5 '<LF>'

Glitches: 2
  0.056667 s (sample 272): runt of 1 sample, in message 1, character 2 '?'
  0.275000 s (sample 1320): spike of 2 samples, in message 2, character 2 'A'

Verdict: pass
