# Notes

## Open questions
- **Which protocol?** SPEC.md names none. The program follows IEC 62056-21, the usual one for a meter's optical port, which has announced speed changes and reply delays.
- **Whose light is in the recording?** A reply delay needs the request too, so one sensor is taken to see both the meter and the lab's reader. Only the meter's timing is judged.
- **Does a glitch fail the meter?** SPEC.md only says to report it, and gives the lab no limit for glitches. So a recording with glitches can pass.

## Rules that must always hold
1. Edge positions and decoded bytes are those that a plain sample-by-sample pass finds.
2. A measurement passes only if every value that the samples allow is within the limits, and fails only if none is. One that straddles a limit is inconclusive.
3. Every glitch is reported, even when its character still decodes.
4. After a speed change is announced, the meter's bits are judged against the announced speed.
5. A recording passes only if every measurement passes and nothing in it was unreadable.
6. No recording, however noisy or cut short, crashes or hangs the command.
