Recording: 4,729 samples at 4,800 a second (0.985208 s)

Messages: 4
  1. 0.010208 s: request from reader, 300 baud (measured 300.0)
       /?!<CR><LF>
  2. 0.226875 s: identification from meter, 300 baud (measured 300.0)
       /ABC1M<CR><LF>
  3. 0.543542 s: option select from reader, 300 baud (measured 300.0)
       <ACK>010<CR><LF>
  4. 0.793542 s: data from meter, 600 baud (measured 600.0)
       <STX>(12)!<CR><LF>
       <ETX>'

Margins
  check               limits              to min        to max  pass  inconclusive  fail  verdict
  bit length          85 to 115 %      +8.7500 %     +8.7500 %    40             0     0  pass
  bit length (data)   at most 120 %            -     +7.5000 %    48             0     0  pass
  bit length (600)    99 to 101 %              -             -     0             0     0  unused
  stop bit            at least 85 %    +8.7500 %             -     7             0     0  pass
  stop bit (data)     none
  stop bit (600)      at least 99 %            -             -     0             0     0  unused
  pause               at most 100 ms           -   +99.7023 ms     7             0     0  pass
  pause (quick-data)  at most 10 ms            -             -     0             0     0  unused
  pause (600)         at most 20 ms            -    +4.7395 ms     9             0     0  pass
  reply delay         40 to 200 ms    +9.7685 ms  +149.7685 ms     2             0     0  pass

Worst offenders
  check                           measured       margin  verdict  at
  bit length         93.7500 to 106.2500 %    +8.7500 %  pass     0.226875 s, message 2, character 1 '/'
  bit length (data)  87.5000 to 112.5000 %    +7.5000 %  pass     0.796875 s, message 4, character 1 '<STX>'
  stop bit           93.7500 to 106.2500 %    +8.7500 %  pass     0.290208 s, message 2, character 2 'A'
  pause                0.0000 to 0.2977 ms  +99.7023 ms  pass     0.350208 s, message 2, character 4 'C'
  pause (600)        14.7395 to 15.2605 ms   +4.7395 ms  pass     0.840208 s, message 4, character 3 '1'
  reply delay        49.7685 to 50.2315 ms   +9.7685 ms  pass     0.173542 s, message 1, character 5 '<LF>'

Glitches: 0

Verdict: pass
