// Runs the command's code and the plain version side by side, and checks that they agree.
import ./analysis { Analysis }
import ./characters { Pulse }
import ./decoder { Decoder, Passage }
import ./edges { Glitch, Waveform }
import ./judge { Judgment }
import ./limits { Limits }
import ./plain_decoder { Message, Transcript }
import ./plain_judge

pub fn decode(waveform: Waveform, sample_rate: Int) -> Transcript {
  transcript = plain_decoder.decode(waveform, sample_rate)
  var count = 0, glitches = List<Glitch>()
  last_glitches = Decoder(sample_rate).finish(waveform, passage => {
    expect_same(passage, transcript.messages[count])
    glitches.extend(passage.glitches)
    count += 1
  })

  expect (count, glitches + last_glitches) == (transcript.messages.size, transcript.glitches)
  transcript
}

fn expect_same(passage: Passage, plain: Message) {
  var pulses = List<Pulse>()
  for boundaries in plain.boundaries {
    for index, end in boundaries[1..] {
      pulses.push(Pulse {
        end: end.transition.span(),
        bits: end.position - boundaries[index].position,
      })
    }
  }

  expect passage.message == plain.head
  expect passage.characters == plain.characters[..] and passage.pulses == pulses[..]
}

pub fn judgment(
  waveform: Waveform,
  sample_rate: Int,
  limits: Limits,
  worst_count: Size,
) -> Judgment {
  (_, found) = Analysis(sample_rate, limits, worst_count).finish(waveform)
  plain = plain_judge.judge(decode(waveform, sample_rate), limits, worst_count)
  expect (found.doubts, found.has_meter_spoken) == (plain.doubts, plain.has_meter_spoken)
  for index, tally in found.tallies {
    other = plain.tallies[index]
    expect (tally.passed, tally.inconclusive, tally.failed, tally.extent, tally.worst())
      == (other.passed, other.inconclusive, other.failed, other.extent, other.worst())
  }

  found
}
