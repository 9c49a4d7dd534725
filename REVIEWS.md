# Reviews

## 2027-01-08, at 134c607

Two bugs, each of which gives a wrong verdict with nothing listed as not judged.

Every recording was synthetic. Unless a case says otherwise, it's judged with `--sample-rate 1000000 --limits demo/limits.json`. This Python makes the bugs' recordings:

```python
import math, sys

def record(*steps):  # Each is (seconds of dark before it, baud, text).
    out, now = bytearray(), 0
    def hold(seconds, bit):
        nonlocal now
        now += seconds
        out.extend([20 if bit else 220] * (math.ceil(now * 1e6) - len(out)))
    for gap, baud, text in steps:
        hold(gap, 1)
        for c in text:
            bits = [c >> i & 1 for i in range(7)]
            for bit in [0, *bits, sum(bits) % 2, 1]: hold(1 / baud, bit)
    hold(5, 1)
    sys.stdout.buffer.write(out)
```

### Bug 1: a meter that never sends anything passes, if the reader signs off

**Input.** The reader sends a request, hears nothing, and gives up with a break a second later. There's no light from the meter at all.

    record((.05, 300, b"/?!\r\n"), (1, 300, b"\x01B0\x03q"))

**Right answer.** It can't pass, and "the meter doesn't reply" is listed. README.md and rule 13 in NOTES.md say that a meter that never answers can't pass. The known limit on breaks covers only a password or a write, where a meter may really answer with one. A request is answered by an identification.

**What it did.** It lists the break as `command from meter`, times the reader's bits as the meter's, counts a reply delay of 1000 ms, and prints `Verdict: pass` with exit 0. Without the break, it fails.

These pass in the same way:
- Three unanswered requests 2 s apart and then the break, with `--retries 2`.
- A meter that identifies itself and then ignores `<ACK>051` (programming) or `<ACK>252` (mode E), if the break follows a second later at 9600 baud.

### Bug 2: a good meter fails, if a speed that it didn't offer is selected twice

**Input.** The meter offers 9600 baud, and the reader selects 4800. The meter misses that, the reader tries again, and the meter sends its data at 300 baud in good time. Judge it with `--retries 1`.

    record((.05, 300, b"/?!\r\n"), (.3, 300, b"/ABC5Meter\r\n"),
           (.3, 300, b"\x06040\r\n"), (2, 300, b"\x06040\r\n"),
           (.3, 300, b"\x021(2)\r\n!\r\n\x03 "))

**Right answer.** A pass, with one try excused. NOTES.md says that if the option select "chooses a speed that wasn't offered, the meter may either switch or stay". With the first try cut out, it does pass.

**What it did.** It lists `data from meter, 4800 baud (measured 300.0)`, fails 56 bit lengths at about 1600%, and prints `Verdict: FAIL` with exit 1.

Mode E shows it without `--retries`. After the same identification the reader sends `<ACK>242`, the meter repeats it, and the two exchange frames, all at 300 baud. The meter's frame is held to 4800 baud and fails, though NOTES.md says that "no new one is agreed". A meter that leaves out the repeat passes.

### For the owner to decide

Each of these was run. They look deliberate, or no rule covers them, but they could hurt a lab.

A bad meter passes with no warning:
1. **The reader's retry is taken for the meter's answer.** It sends mode E's `<ACK>202` (the opening speed) or `<ACK>242` (not offered) twice, a second apart, and the meter says nothing. Or it sends NAK twice after the meter's P0. Both pass, despite rule 13.
2. **The reader tries another address.** It sends `7ea0070321930f017e` and then `7ea00802232193bd647e`, and the meter answers neither. The second counts as the meter's.
3. **The reader gives up on a write** with a break a second later, which counts as the meter's reply.
4. **A flash hides a long pause.** A 10 ms flash in the middle of a 2.4 s pause in the identification reads as `|`. The report says `Glitches: 0`, though SPEC.md has every glitch reported.
5. **Mode D's data never comes.** `/ABC3M` at 2400 baud and then 5 s of dark passes, with the reply delay turned off. So does data with STX that comes 5 s late.
6. **Data stops at a partial block.** A readout whose only block ends in EOT passes if the reader doesn't acknowledge it.
7. **Any message answers a programming option select.** A meter that restarts after `<ACK>051`, and sends its identification again at 300 baud, passes.
8. **A mode E meter repeats the option select at the old speed,** and 150 ms too early. It passes with `--retries 1`. This is the open question in NOTES.md.
9. **A retry changes which limit applies.** A second `<ACK>050`, sent at 300 baud, is listed at 9600. So an exception with `"min_baud": 9600` and a reply delay of 20 to 1500 ms now judges the wait for the data. A reply in 50 ms fails after one try, and passes after two with `--retries 1`. A stricter exception fails a good meter instead.

A good meter fails:

10. **Some retries can't be excused.** With `--retries 1`, the meter fails if the reader repeats `<ACK>202`, or its NAK of a block, after 2 s, though all that follows is in good time.
11. **A spike touches an edge.** One that begins 10 µs before a start bit at 9600 baud fails a bit length, and no glitch is listed.
12. **Three of README.md's known limits:** a spoiled first frame, a damaged quick letter, and a new session 1 s after broken-off data (with a pause limit of 500 ms). Each also lists something as not judged.

A good meter is inconclusive:

13. **Frames that share a flag, or have two opening flags.** HDLC allows both, and README.md mentions neither.

### What else was tried

- 30,000 drawn recordings of good meters in modes A, B, C and E and in programming mode, with retries, pauses, odd text and 2% drift. All but one passed with the right bytes and senders. In that one, a wake-up of seven unevenly spaced NULs after a mode E session was read as garbled at 139 baud, so it was inconclusive. That didn't recur in 5,600 more wake-ups.
- 3,000 of those with a reply made late all failed. Of 3,000 that were cut short, none failed, and none passed that was cut within a meter's message. 16,000 with short spikes found only number 11 above.
- Edges equal those of a separate plain pass on a file of 9.6 MB. The 32 given cases print what they should.
- A file, a link, a pipe and redirected input give the same report. Partly read input, a folder, a full disk, the command's own output, and extreme or malformed options and limits are handled properly.
- 100 MB of hum, 50 MB of steady light and 10 MB of random bytes each took under 3 s.
