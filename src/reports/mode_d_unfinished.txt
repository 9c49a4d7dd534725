Recording: 2,850 samples at 19,200 a second (0.148438 s)

Messages: 2
  1. 0.010104 s: identification from meter, 2400 baud (measured 2400.0)
       /ABC3M<CR><LF>
  2. 0.048438 s: text from meter, 2400 baud (measured 2400.0)
       <CR><LF>
       1.8.0(0012

Margins
  check        limits             to min       to max  pass  inconclusive  fail  verdict
  bit length   85 to 115 %     +2.5000 %    +2.5000 %    92             0     0  pass
  stop bit     at least 85 %   +2.5000 %            -    18             0     0  pass
  pause        at most 100 ms          -  +94.9421 ms    19             0     0  pass
  reply delay  none

Worst offenders
  check                    measured       margin  verdict  at
  bit length  87.5000 to 112.5000 %    +2.5000 %  pass     0.010104 s, message 1, character 1 '/'
  stop bit    87.5000 to 112.5000 %    +2.5000 %  pass     0.018021 s, message 1, character 2 'A'
  pause         4.9421 to 5.0579 ms  +94.9421 ms  pass     0.043021 s, message 1, character 8 '<LF>'

Glitches: 0

Not judged
  0.097604 s (sample 1874): a message is unfinished

Verdict: INCONCLUSIVE
