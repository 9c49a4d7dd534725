Recording: 4,257 samples at 4,800 a second (0.886875 s)

Messages: 3
  1. 0.010208 s: request from reader, 300 baud (measured 300.0)
       /?!<CR><LF>
  2. 0.226875 s: identification from meter, 300 baud (measured 300.0)
       /ABCAM<CR><LF>
  3. 0.543542 s: data from meter, 600 baud (measured 600.0)
       <STX>(1<NUL>2)!<CR><LF>
       <ETX>'

Margins
  check        limits              to min        to max  pass  inconclusive  fail  verdict
  bit length   85 to 115 %      +2.5000 %     +2.5000 %    88             0     0  pass
  stop bit     at least 85 %    +2.5000 %             -    15             0     0  pass
  pause        at most 100 ms           -   +99.7023 ms    15             0     0  pass
  reply delay  40 to 200 ms    +9.7685 ms  +149.7685 ms     2             0     0  pass

Worst offenders
  check                     measured       margin  verdict  at
  bit length   87.5000 to 112.5000 %    +2.5000 %  pass     0.546875 s, message 3, character 1 '<STX>'
  stop bit     87.5000 to 112.5000 %    +2.5000 %  pass     0.575208 s, message 3, character 2 '('
  pause          0.0000 to 0.2977 ms  +99.7023 ms  pass     0.350208 s, message 2, character 4 'C'
  reply delay  49.7685 to 50.2315 ms   +9.7685 ms  pass     0.173542 s, message 1, character 5 '<LF>'

Glitches: 1
  0.663542 s (sample 3185): flash of 72 samples, in message 3, character 4 '<NUL>'

Not judged
  0.663542 s (sample 3185): a glitch is long enough to hide a bit
  0.663542 s (sample 3185): a glitch may have changed a character

Verdict: INCONCLUSIVE
