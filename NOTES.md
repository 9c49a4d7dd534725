# Notes

## Rules that must always hold
Comments in the code cite these by number. README.md's known limits say where the command falls short of one, as when it takes the reader for the meter.

1. Edge positions and decoded bytes are those that a plain sample-by-sample pass finds.
2. A measurement passes only if every value that the samples allow is within the limits, and fails only if none is. One that straddles a limit is inconclusive.
3. Every glitch is reported, even when its character still decodes.
4. After a speed change is announced, the meter's bits are judged against the announced speed.
5. A recording passes only if every measurement passes and nothing in it was unreadable, whatever the exceptions say.
6. No recording, however noisy or cut short, crashes or hangs the command, given the memory to list its glitches.
7. Whatever the exceptions and `--retries` say, a recording never passes with data that's due and is late, missing or unfinished, or with a missing reply to a try that isn't excused. The last try of a run is never excused, and a break never answers a request or an option select, so a meter that never answers can't pass.
8. A mode E meter is judged on its own frames, whether or not it repeats the option select. Where the addresses tell who sent a frame, it never counts as the other side's.
9. A recording with a wrong checksum never passes, and a right checksum is never listed as wrong.
10. Each measurement is judged exactly once, by the limit that applies to its message, and counts in that row alone.
11. Neither exceptions nor `--retries` change the messages or glitches that are listed.
12. Short spikes, of up to 15% of a bit, don't fail a good meter if they touch no edge and change no byte.

## Other rules

### Characters and messages
- Characters have seven data bits, even parity and one stop bit. Mode E's frames have eight data bits, and are shown in hex.
- A damaged character is shown as its eight bits in hex, as in `<?c1>`, and `<` as `<LT>`.
- A character that's only listed for a spike near its edge isn't damaged, so its frame can be sound, and it can make an identification quick.
- Traffic that isn't IEC 62056-21 is listed as garbled.
- If a wrong checksum comes after a pause of 20 ms and could begin a message, it does begin one, and the checksum is missing.
- A frame ends at a flag once it has its stated length. It ends sooner only after a pause of 20 ms: between two flags, if a format byte (`a0` to `af`) follows the second, or before a message at another speed.
- An identification whose LF or CR LF comes before its speed code is unfinished. If that CR or LF is where the code should be, as after `/AB` or `/ABC`, mode A's data is still due, but the wait for it isn't timed.
- Data without STX is unfinished unless it ends in `!` CR LF. So is any data that holds the meter's whole identification again, since it has run into a new session. For that, and for README.md's rule on a slash with no `)`, a damaged character counts by its seven bits, and a line ends at LF.

### Speeds and senders
- Until a speed is agreed, and after a garbled message or a damaged or reserved speed code, a message is held to the nearest standard speed from 300 to 115,200 baud.
- If no option select is seen, or it chooses a speed that wasn't offered, the meter may either switch or stay. Choosing that speed again at the old one, from either side, leaves it as free. A copy at the chosen speed agrees it.
- The old speed, which marks a second option select as the reader's, is the one that the session opened at. If the reader chose that speed, or one that wasn't offered, no new one is agreed.
- A garbled message straight after mode E's option select is the meter's repeat if it ends in LF, whatever its speed. Otherwise its sender is unknown.
- A message that is only `/` has an unknown sender.
- A sound frame's addresses both end before its checksum.

### Replies
- A reply is missing if what's due isn't the very next message, and "the meter doesn't reply" is then listed unless that try is excused. It fails once the silence is certainly over the maximum that applies to the unanswered message, and is inconclusive before that.
  - Only data answers an option select for a readout, a read command, or the reader's ACK or NAK of a block, and only a frame answers a frame. But the meter may refuse a read command with NAK, and a garbled message may be any of these.
  - A garbled message isn't the data that's due after an identification.
  - Mode E's option select needs a message from the meter or the reader's first frame, but the silence after it never fails.
- An unreadable reply may be noise, so it never fails for being early.
- If the agreed speed has under four samples in a bit, the wait for the meter is timed only if a readable answer comes at a slower one.

### Measurements
- A value that's exactly on a limit is allowed.
- A stop bit ends where the character's own measured bit length puts it. A pause is never negative: an early character shows as a short stop bit.
- The gap after an identification is placed at its last character, and adds no stop bit measurement.
- These keep a recording from passing, and their bits aren't timed: a damaged character, a garbled message, a message with over a third of its characters damaged, and one with under four samples in a bit. An unfinished message also keeps it from passing, but its characters are timed.
- The worst offenders are ordered by verdict and then by margin, so a row that passes lists its closest calls.

### Glitches
- A spike widens an edge's bounds if it's within a quarter of a bit of the edge. So does one that's as near to such a spike, and so on, from about a bit before the edge until half a bit after it.
- A character with spikes is listed as "a glitch may have changed a character" in three cases. It and the gaps beside it then aren't timed, and it keeps the recording from passing.
  - A spike is within half a bit of an end of a pulse that's certainly over an eighth of a bit off. Pulses are also tried together across an edge that spikes leave over an eighth of a bit wide.
  - Two or more spikes widen an end of a pulse, and it could be over three eighths of a bit off.
  - The whole character may have been moved: an edge has a spike outside its bounds and wholly within half a bit, and each other edge has one on the same side, or spikes leave it over an eighth of a bit wide.
- A runt or a flash of under half a bit is only reported. A longer one could hide a bit, so it keeps the recording from passing, and a silence may have ended where it began. A silence may also have ended at any glitch that reaches the last half bit of the recording.
- A flash of about one bit reads as DEL, and one of nine bits as NUL. The protocol only has those as a right checksum or in a frame, and NUL in a wake-up. Any other in a message that isn't garbled is shown, and also reported as a flash. It and the gaps beside it aren't timed, and it keeps the recording from passing. A checksum is only right if it covers any stray DEL too.

### Exceptions and retries
- A garbled message doesn't end a run of quick ones, but it does part a request from its identification.
- Exceptions' names that differ only in case are different, and a kind may be given twice. An exception's limits and conditions can't be `null`.
- A baud and `--retries` are written without a point or an exponent, and `--retries` has to fit a signed 64-bit number.
- A message that's unfinished, or has under four samples in a bit, can be a copy, and a glitch between two tries doesn't part them. Each of those is still listed.
- A copy that wouldn't be listed with "the meter doesn't reply" uses none of its run's N, and doesn't end the run.
