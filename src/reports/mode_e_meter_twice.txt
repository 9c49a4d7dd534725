Recording: 10,849 samples at 4,800 a second (2.260208 s)

Messages: 8
  1. 0.010208 s: request from reader, 300 baud (measured 300.0)
       /?!<CR><LF>
  2. 0.226875 s: identification from meter, 300 baud (measured 300.0)
       /ABC1\2M<CR><LF>
  3. 0.610208 s: option select from reader, 300 baud (measured 300.0)
       <ACK>212<CR><LF>
  4. 0.870208 s: frame from reader, 600 baud (measured 600.0)
       7ea00802232111a7c37e
  5. 1.096875 s: frame from meter, 600 baud (measured 600.0)
       7ea00b21022320a83e0145d77e
  6. 1.373542 s: frame from meter, 600 baud (measured 600.0)
       7ea00b210223323b0d02dee57e
  7. 1.650208 s: frame from reader, 600 baud (measured 600.0)
       7ea0070303938c117e
  8. 1.860208 s: frame from meter, 600 baud (measured 600.0)
       7ea00703037382f67e

Margins
  check        limits               to min        to max  pass  inconclusive  fail  verdict
  bit length   85 to 115 %       +2.5000 %     +2.5000 %   185             0     0  pass
  stop bit     at least 85 %     +2.5000 %             -    41             0     0  pass
  pause        at most 100 ms            -   +99.5833 ms    41             0     0  pass
  reply delay  20 to 200 ms    +29.7685 ms  +139.7685 ms     3             0     0  pass

Worst offenders
  check                     measured       margin  verdict  at
  bit length   87.5000 to 112.5000 %    +2.5000 %  pass     1.110208 s, message 5, character 1 '7e'
  stop bit     87.5000 to 112.5000 %    +2.5000 %  pass     1.111875 s, message 5, character 1 '7e'
  pause          0.0000 to 0.4167 ms  +99.5833 ms  pass     1.985208 s, message 8, character 8 'f6'
  reply delay  49.7685 to 50.2315 ms  +29.7685 ms  pass     0.173542 s, message 1, character 5 '<LF>'

Glitches: 0

Verdict: pass
