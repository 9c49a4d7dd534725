Recording: 7,314 samples at 19,200 a second (0.380937 s)

Messages: 3
  1. 0.010104 s: identification from meter, 2400 baud (measured 2400.0)
       /ABC3M<CR><LF>
  2. 0.193438 s: identification from meter, 2400 baud (measured 2400.0)
       /ABC3M<CR><LF>
  3. 0.256771 s: text from meter, 2400 baud (measured 2400.0)
       <CR><LF>
       0.3.0(500*imp/kWh)<CR><LF>
       !<CR><LF>

Margins
  check        limits             to min       to max  pass  inconclusive  fail  verdict
  bit length   85 to 115 %     +2.5000 %    +2.5000 %   199             0     0  pass
  stop bit     at least 85 %   +2.5000 %            -    38             0     0  pass
  pause        at most 100 ms          -  -50.0579 ms    39             0     1  FAIL
  reply delay  none

Worst offenders
  check                      measured       margin  verdict  at
  bit length    87.5000 to 112.5000 %    +2.5000 %  pass     0.010104 s, message 1, character 1 '/'
  stop bit      87.5000 to 112.5000 %    +2.5000 %  pass     0.018021 s, message 1, character 2 'A'
  pause       149.9421 to 150.0579 ms  -50.0579 ms  FAIL     0.043021 s, message 1, character 8 '<LF>'

Glitches: 0

Not judged
  0.043021 s (sample 826): the meter doesn't reply

Verdict: FAIL
