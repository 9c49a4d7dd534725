# Reviews

Bugs 1 to 5 and case 5 have since been mended. Bug 6 is still open.

## 2027-01-08, at 134c607

Two bugs, each of which gives a wrong verdict with nothing listed as not judged.

Every recording was synthetic. Unless a case says otherwise, it's judged with `--sample-rate 1000000 --limits demo/limits.json`. This Python makes the bugs' recordings:

```python
import math, sys

def record(*steps):  # Each is (seconds of dark before it, baud, text).
    out, now = bytearray(), 0
    def hold(seconds, bit):
        nonlocal now
        now += seconds
        out.extend([20 if bit else 220] * (math.ceil(now * 1e6) - len(out)))
    for gap, baud, text in steps:
        hold(gap, 1)
        for c in text:
            bits = [c >> i & 1 for i in range(7)]
            for bit in [0, *bits, sum(bits) % 2, 1]: hold(1 / baud, bit)
    hold(5, 1)
    sys.stdout.buffer.write(out)
```

### Bug 1: a meter that never sends anything passes, if the reader signs off

**Input.** The reader sends a request, hears nothing, and gives up with a break a second later. There's no light from the meter at all.

    record((.05, 300, b"/?!\r\n"), (1, 300, b"\x01B0\x03q"))

**Right answer.** It can't pass, and "the meter doesn't reply" is listed. README.md and rule 13 in NOTES.md say that a meter that never answers can't pass. The known limit on breaks covers only a password or a write, where a meter may really answer with one. A request is answered by an identification.

**What it did.** It lists the break as `command from meter`, times the reader's bits as the meter's, counts a reply delay of 1000 ms, and prints `Verdict: pass` with exit 0. Without the break, it fails.

These pass in the same way:
- Three unanswered requests 2 s apart and then the break, with `--retries 2`.
- A meter that identifies itself and then ignores `<ACK>051` (programming) or `<ACK>252` (mode E), if the break follows a second later at 9600 baud.

### Bug 2: a good meter fails, if a speed that it didn't offer is selected twice

**Input.** The meter offers 9600 baud, and the reader selects 4800. The meter misses that, the reader tries again, and the meter sends its data at 300 baud in good time. Judge it with `--retries 1`.

    record((.05, 300, b"/?!\r\n"), (.3, 300, b"/ABC5Meter\r\n"),
           (.3, 300, b"\x06040\r\n"), (2, 300, b"\x06040\r\n"),
           (.3, 300, b"\x021(2)\r\n!\r\n\x03 "))

**Right answer.** A pass, with one try excused. NOTES.md says that if the option select "chooses a speed that wasn't offered, the meter may either switch or stay". With the first try cut out, it does pass.

**What it did.** It lists `data from meter, 4800 baud (measured 300.0)`, fails 56 bit lengths at about 1600%, and prints `Verdict: FAIL` with exit 1.

Mode E shows it without `--retries`. After the same identification the reader sends `<ACK>242`, the meter repeats it, and the two exchange frames, all at 300 baud. The meter's frame is held to 4800 baud and fails, though NOTES.md says that "no new one is agreed". A meter that leaves out the repeat passes.

### For the owner to decide

Each of these was run. They look deliberate, or no rule covers them, but they could hurt a lab.

A bad meter passes with no warning:
1. **The reader's retry is taken for the meter's answer.** It sends mode E's `<ACK>202` (the opening speed) or `<ACK>242` (not offered) twice, a second apart, and the meter says nothing. Or it sends NAK twice after the meter's P0. Both pass, despite rule 13.
2. **The reader tries another address.** It sends `7ea0070321930f017e` and then `7ea00802232193bd647e`, and the meter answers neither. The second counts as the meter's.
3. **The reader gives up on a write** with a break a second later, which counts as the meter's reply.
4. **A flash hides a long pause.** A 10 ms flash in the middle of a 2.4 s pause in the identification reads as `|`. The report says `Glitches: 0`, though SPEC.md has every glitch reported.
5. **Mode D's data never comes.** `/ABC3M` at 2400 baud and then 5 s of dark passes, with the reply delay turned off. So does data with STX that comes 5 s late.
6. **Data stops at a partial block.** A readout whose only block ends in EOT passes if the reader doesn't acknowledge it.
7. **Any message answers a programming option select.** A meter that restarts after `<ACK>051`, and sends its identification again at 300 baud, passes.
8. **A mode E meter repeats the option select at the old speed,** and 150 ms too early. It passes with `--retries 1`. This is the open question in NOTES.md.
9. **A retry changes which limit applies.** A second `<ACK>050`, sent at 300 baud, is listed at 9600. So an exception with `"min_baud": 9600` and a reply delay of 20 to 1500 ms now judges the wait for the data. A reply in 50 ms fails after one try, and passes after two with `--retries 1`. A stricter exception fails a good meter instead.

A good meter fails:

10. **Some retries can't be excused.** With `--retries 1`, the meter fails if the reader repeats `<ACK>202`, or its NAK of a block, after 2 s, though all that follows is in good time.
11. **A spike touches an edge.** One that begins 10 µs before a start bit at 9600 baud fails a bit length, and no glitch is listed.
12. **Three of README.md's known limits:** a spoiled first frame, a damaged quick letter, and a new session 1 s after broken-off data (with a pause limit of 500 ms). Each also lists something as not judged.

A good meter is inconclusive:

13. **Frames that share a flag, or have two opening flags.** HDLC allows both, and README.md mentions neither.

### What else was tried

- 30,000 drawn recordings of good meters in modes A, B, C and E and in programming mode, with retries, pauses, odd text and 2% drift. All but one passed with the right bytes and senders. In that one, a wake-up of seven unevenly spaced NULs after a mode E session was read as garbled at 139 baud, so it was inconclusive. That didn't recur in 5,600 more wake-ups.
- 3,000 of those with a reply made late all failed. Of 3,000 that were cut short, none failed, and none passed that was cut within a meter's message. 16,000 with short spikes found only number 11 above.
- Edges equal those of a separate plain pass on a file of 9.6 MB. The 32 given cases print what they should.
- A file, a link, a pipe and redirected input give the same report. Partly read input, a folder, a full disk, the command's own output, and extreme or malformed options and limits are handled properly.
- 100 MB of hum, 50 MB of steady light and 10 MB of random bytes each took under 3 s.

## 2027-01-08, a second review, at 4a29acc

Four more bugs. Three give a wrong verdict with nothing listed as not judged, and the fourth gives wrong bytes. The first review was mostly about the protocol, so this one is mostly about the light and the report's numbers. Its numbering carries on from there.

Every recording was synthetic, and the options are as above. So is `record`, except that its last line is `return out`. Write the result to a file.

```python
good = [(.05, 300, b"/?!\r\n"), (.3, 300, b"/ABC5Meter\r\n"),
        (.3, 300, b"\x06050\r\n"), (.3, 9600, b"\x021(2)\r\n!\r\n\x03 ")]  # This passes.

def spiked(out, *spikes):  # Each is (first sample, samples).
    for start, width in spikes:
        for i in range(start, start + width): out[i] = 240 - out[i]
    return out
```

### Bug 3: two short spikes near an edge fail a good meter

**Input.** The data's first start bit begins at sample 1716667, and a bit is 104 µs. The light drops out from 4 to 10 µs after that edge, and again from 22 to 35 µs.

    spiked(record(*good), (1716671, 6), (1716689, 13))

**Right answer.** Inconclusive, as it is with either spike alone. NOTES.md says that a short glitch "doesn't fail the meter if its character still decodes", unless it touches an edge. Neither touches one, and every byte decodes.

**What it did.** It measures a bit length of `83.0400 to 96.0000 %`, where the true one is 100%, and prints `Verdict: FAIL` with exit 1.

Of 30,000 drawn bursts of two to four spikes beside one edge, each 2 to 20 µs wide, 653 failed in this way. Spikes that were scattered at random over a whole recording did it too, at 300, 600 and 2400 baud.

### Bug 4: data that breaks off passes, if the next request's address has a hyphen

**Input.** A mode A meter stops in the middle of a value, and the reader sends a new request a second later. The meter never answers it.

    record((.05, 300, b"/?!\r\n"), (.3, 300, b"/ABCxM\r\n"), (.3, 300, b"1.8.0(12"), (1, 300, b"/?12-34!\r\n"))

**Right answer.** It can't pass, by rule 7 in NOTES.md, which also says that data that ends in a request is unfinished. With `/?1234!` it's inconclusive. A hyphen isn't a standard address character, but the command lists `/?12-34!` as a request when it opens a recording, and passes that session.

**What it did.** It lists `1.8.0(12/?12-34!<CR><LF>` as finished `text from meter`, and prints `Verdict: pass` with exit 0.

Broken-off mode D data passes too, with the reply delay turned off, if a readout with a different identification follows a second later (`/ABC3M1`, then `/ABC3M2`).

### Bug 5: a meter passes though it only ever sends a slash and a line ending

**Input.** The answer has no maker's letters and no speed code, and no data follows.

    record((.05, 300, b"/?!\r\n"), (.3, 300, b"/\r\n"))

**Right answer.** It can't pass. NOTES.md says that traffic that isn't IEC 62056-21 "is listed as garbled, and is inconclusive".

**What it did.** It lists an `identification from meter`, and prints `Verdict: pass` with exit 0. `/A` passes too, while `/AB` fails for its missing data.

### Bug 6: one spike at the start of a slow message garbles it, and isn't listed

**Input.** Two good sessions. In the second request's first start bit, the light drops out for 100 µs, which is 3% of that bit.

    spiked(record(*good, (.3, 300, b"/?!\r\n"), *good[1:]), (2029267, 100))

**Right answer.** The request reads as `/?!<CR><LF>`, and the spike is listed. SPEC.md has every glitch reported, and bytes equal to those of a plain pass.

**What it did.** It lists `<?01><?00><?00><?00>` at 9600 baud and `<LF><?6a><LF>` at 300, both garbled. It prints `Glitches: 0` and `Verdict: INCONCLUSIVE`.

One session is enough. In `record(*good)`, either of the spikes `(1217007, 680)` and `(1215567, 120)` garbles the option select. The spike isn't listed, and a 6.7 ms flash that never happened is.

### For the owner to decide

Each of these was run. They look deliberate, or no rule covers them, but they could hurt a lab.

A bad meter passes with no warning:

14. **The reader sends a block.** If it follows a partial write (`W3`, ending in EOT) with a bare STX block, that block counts as the meter's. The meter's ACK can then be 4 s late, or missing.
15. **Some long waits aren't judged:** 60 s before mode C's data when there's no option select, 5 s between two partial blocks with no ACK, and 10 s between two of the meter's frames. Nor is 5 s before mode D data that doesn't begin with CR LF, with the reply delay turned off.
16. **Two NULs in a session cancel its speed.** After the identification, they let a meter that offered 9600 baud stay at 300, though 9600 is selected. After P0, they let it drop to 4800.
17. **Mode E's repeat needn't be a repeat.** If `<ACK>202` gets no answer and the reader falls back to `<ACK>000`, that counts as the meter's, and data that's 4 s late passes.
18. **A mode E meter talks over the reader.** A repeat at 9600 baud that begins 28 ms before the option select ends is listed only as 11 spikes.

A good meter fails:

19. **A slow, noisy sensor.** `good` was given levels of 28 and 228, edges with a time constant of 10 µs, and Gaussian noise with a deviation of 25. Of 60 such recordings, 13 failed a bit length, with the right bytes and nothing listed as not judged. The one that was examined had only runts by those edges, so it isn't bug 3, and `--low 80 --high 176` made it inconclusive. None failed with a deviation of 20. README.md doesn't say how to choose the thresholds.
20. **The reader's light pulses are 0.3 of a bit short.** Its `<ACK>222` is then read as the meter's text at 1200 baud, and fails a bit length. Damaged characters are listed too.
21. **The reader's last frame needs no answer,** as HDLC's UI frame doesn't. The meter fails for not replying.

A bad meter is only inconclusive:

22. **Its lone ACK is 10% slow,** which is one of README.md's known limits. The same goes for nearly every message that's sent at under 150 baud.

### What else was tried

- On 5,000 drawn recordings, the counts, margins, worst offenders and glitch lines were compared with a separate calculation in exact fractions, with drawn `--low`, `--high`, `--invert` and `--worst`. All agreed but two, where a character was set aside for a spike near its edge, as NOTES.md says.
- 6,000 good meters at 1 to 12 samples in a bit never failed, and 6,000 with one message at a wrong speed never passed.
- 15,000 recordings each: a pause that was too long always failed, and a stop bit that was far too short never passed. A good meter never failed for a reader that was up to 10% off, for a recording that began late, or for replying at once where the limits allowed it.
- 200,000 with one spike of up to 0.48 of a bit gave no wrong verdict without a warning. Twelve failed, with damage listed. 15,000 with bursts of every kind of glitch caused no panic or hang.
- A 4.3 GB file with a message across sample 2³², 40,000 frames, and a 320 KB readout with `--worst 1000000` each took 4 s or less. The longest frame, filled with flags, decodes.
