// Runs the command's code and the plain version side by side, and checks that they agree.
import ./decoder { Transcript }
import ./edges { Waveform }
import ./judge { Judgment }
import ./limits { Limits }
import ./plain_decoder
import ./plain_judge

pub fn decode(waveform: Waveform, sample_rate: Int) -> Transcript {
  transcript = decoder.decode(waveform, sample_rate)
  expect transcript == plain_decoder.decode(waveform, sample_rate)
  transcript
}

pub fn judgment(
  waveform: Waveform,
  sample_rate: Int,
  limits: Limits,
  worst_count: Size,
) -> Judgment {
  transcript = decode(waveform, sample_rate)
  found = judge.judge(transcript, limits, worst_count)
  plain = plain_judge.judge(transcript, limits, worst_count)
  expect (found.doubts, found.has_meter_spoken) == (plain.doubts, plain.has_meter_spoken)
  for index, tally in found.tallies {
    other = plain.tallies[index]
    expect (tally.passed, tally.inconclusive, tally.failed, tally.extent, tally.worst())
      == (other.passed, other.inconclusive, other.failed, other.extent, other.worst())
  }

  found
}
