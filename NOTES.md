# Notes

## Open questions
- Should a NAK of data without STX make data due, as a NAK of a block does? Today any reply will do, so the reader's second NAK is taken for the meter's answer, and a meter that never resends can pass (rule 7).
- Who sent a copy of mode E's option select, where no new speed is agreed? The ticket has the meter's repeat pass, so a silent meter passes too if the reader sends it two or four times (rule 13).
- How short is a short spike (rule 16)? None of up to 15% of a bit has been seen to fail a good meter. Wider ones still do, a few times in a million.

## Rules that must always hold
1. Edge positions and decoded bytes are those that a plain sample-by-sample pass finds.
2. A measurement passes only if every value that the samples allow is within the limits, and fails only if none is. One that straddles a limit is inconclusive.
3. Every glitch is reported, even when its character still decodes.
4. After a speed change is announced, the meter's bits are judged against the announced speed.
5. A recording passes only if every measurement passes and nothing in it was unreadable.
6. No recording, however noisy or cut short, crashes or hangs the command, given the memory to list its glitches.
7. A recording never passes when the meter's data is due and is late, missing or unfinished, whatever `--retries` says.
8. A mode E meter is judged on its own frames, whether or not it repeats the option select.
9. A recording with a wrong checksum never passes, and a right checksum is never listed as wrong.
10. Where the addresses tell who sent a frame, the reader's never counts as the meter's, nor the meter's as the reader's.
11. Each measurement is judged exactly once, by the limit that applies to its message, and counts in that row alone.
12. Exceptions never change the messages or glitches listed, and never let a recording pass with something unreadable or a missing reply.
13. The last try of a run is never excused, so a meter that never answers can't pass.
14. `--retries` never changes the messages or glitches listed.
15. A break never counts as the answer to a request or an option select.
16. Short spikes that touch no edge and change no byte don't fail a good meter.

## Other rules
- Traffic that isn't IEC 62056-21 is listed as garbled, and is inconclusive.
- A short glitch is reported, and doesn't fail the meter if its character still decodes. But one that touches an edge can't be told from that edge.
- A value that's exactly on a limit is allowed.
- Characters have seven data bits, even parity and one stop bit. Mode E's frames have eight data bits, and are shown in hex.
- If a wrong checksum comes after a pause of 20 ms and could begin a message, it does begin one, and the checksum is missing.
- A damaged character is shown as its eight bits in hex, as in `<?c1>`, and `<` as `<LT>`.
- Until a speed is agreed, and after a garbled message or a damaged or reserved speed code, a message is held to the nearest standard speed from 300 to 115,200 baud.
- If no option select is seen, or it chooses a speed that wasn't offered, the meter may either switch or stay. Choosing that speed again at the old one, from either side, leaves it as free. A copy at the chosen speed agrees it.
- A stop bit ends where the character's own measured bit length puts it. A pause is never negative: an early character shows as a short stop bit.
- A spike within a quarter of a bit of an edge could be the edge itself, so it widens that edge's uncertainty. So does one that's as near to such a spike, and so on, from about a bit before the edge until half a bit after it.
- A character with spikes is listed as "a glitch may have changed a character" in three cases. It and the gaps beside it then aren't timed, and it keeps the recording from passing.
  - A spike is within half a bit of an end of a pulse that's certainly over an eighth of a bit off. Pulses are also tried together across an edge that spikes leave over an eighth of a bit wide.
  - Two or more spikes widen an end of a pulse, and it could be over three eighths of a bit off.
  - The whole character may have been moved: an edge has a spike outside its bounds and wholly within half a bit, and each other edge has one on the same side, or spikes leave it over an eighth of a bit wide.
- A runt or a flash of half a bit or more could hide a bit. It keeps the recording from passing, and a silence may have ended where it began. It may also have ended at any glitch that reaches the last half bit of the recording.
- A flash of about one bit reads as DEL, and one of nine bits as NUL. The protocol only has those as a right checksum or in a frame, and NUL in a wake-up. Any other in a message that isn't garbled is shown, and also reported as a flash. It and the gaps beside it aren't timed, and it keeps the recording from passing. A checksum is only right if it covers any stray DEL too.
- A missing reply is listed as "the meter doesn't reply", unless that try is excused. It fails once the silence is certainly over the maximum that applies to the unanswered message, and is inconclusive before that.
- An unreadable reply may be noise, so it never fails for being early.
- Only data answers an option select for a readout, a read command, or the reader's ACK or NAK of a block, and only a frame answers a frame. Anything else is a missing reply. But the meter may refuse a read command with NAK, and a garbled message may be any of these.
- In modes A and B, it's a missing reply if the message after the identification isn't data, or there's none. A garbled message isn't data.
- If mode E's option select gets neither a message from the meter nor the reader's first frame, "the meter doesn't reply" is listed unless that try is excused, but that silence never fails.
- The old speed, which marks a second option select as the reader's, is the one that the session opened at. If the reader chose that speed, or one that wasn't offered, no new one is agreed, and the second is the meter's repeat.
- A garbled message straight after mode E's option select is the meter's repeat if it ends in LF, whatever its speed. Otherwise its sender is unknown.
- A message that is only `/` has an unknown sender.
- An identification whose LF or CR LF comes before its speed code is unfinished. If that CR or LF is where the code should be, as after `/AB` or `/ABC`, mode A's data is still due, but the wait for it isn't timed.
- A sound frame's addresses both end before its checksum. A character that's only listed for a spike near its edge isn't damaged, so its frame can be sound.
- A frame ends at a flag once it has its stated length. It ends sooner only after a pause of 20 ms: between two flags, if a format byte (`a0` to `af`) follows the second, or before a message at another speed.
- The gap after an identification is placed at its last character, and adds no stop bit measurement.
- If the agreed speed has under four samples in a bit, the wait for the meter is timed only if a readable answer comes at a slower one.
- These keep a recording from passing, and their bits aren't timed: a damaged character, a garbled message, a message with over a third of its characters damaged, and one with under four samples in a bit.
- Data without STX is unfinished unless it ends in `!` CR LF. Unfinished data's characters are still timed.
- Data that holds the meter's whole identification again has run into a new session, and is unfinished too. For that rule, and README.md's on a slash with no `)`, a damaged character counts by its seven bits. A line ends at LF.
- An unfinished message, a general limit whose check counts nothing in any row, and a recording with no message from the meter also keep it from passing.
- The worst offenders are ordered by verdict and then by margin, so a row that passes lists its closest calls.
- An identification's letter that's only listed for a spike near its edge isn't damaged, so it can make it quick. A garbled message doesn't end a run of quick ones, but it does part a request from its identification.
- Exceptions' names that differ only in case are different, and a kind may be given twice. A baud is written without a point or an exponent. An exception's limits and conditions can't be `null`.
- Only a listed character keeps a message from being a copy. So one that's unfinished, or has under four samples in a bit, can be one, and a glitch between two tries doesn't part them. Each of those is still listed.
- A copy that wouldn't be listed with "the meter doesn't reply" uses none of its run's N, and doesn't end the run.
- `--retries` is written without a point or an exponent, and has to fit a signed 64-bit number.
