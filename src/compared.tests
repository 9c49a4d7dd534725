// Runs the command's code and the plain version side by side, and checks that they agree.
import random
import ./analysis { Analysis }
import ./decoder { Decoder, Passage }
import ./edges { Glitch, Waveform }
import ./judge { Judgment }
import ./limits { Limits }
import ./listing { Listing }
import ./plain_decoder { Transcript }
import ./plain_judge
import ./tries { Retries }

// Cuts a waveform into pieces of a few edges or many, as a finder would give them.
pub fn pieces(waveform: Waveform) -> List<Waveform> {
  var rng = random.new(waveform.sample_count), pieces = List<Waveform>()
  var edges = waveform.edges[..], runts = waveform.runts[..]
  most = [1, 10, 1000][rng.below(3)]
  loop {
    count = rng.between(1, most)
    next = edges.get(count) else break
    sample_count = rng.between(edges[count - 1].after + 1, next.after)
    runt_count = runts.partition_point(runt => runt.end < sample_count)
    pieces.push(Waveform { sample_count, edges: edges[..count], runts: runts[..runt_count] })
    (edges, runts) = (edges[count..], runts[runt_count..])
  }

  pieces + [Waveform { sample_count: waveform.sample_count, edges, runts }]
}

pub fn decode(waveform: Waveform, sample_rate: Int) -> Transcript {
  decode_pieces(waveform, pieces(waveform), sample_rate)
}

pub fn decode_pieces(waveform: Waveform, given: [Waveform], sample_rate: Int) -> Transcript {
  transcript = plain_decoder.decode(waveform, sample_rate)
  var decoder = Decoder(sample_rate), count = 0, glitches = List<Glitch>()
  for piece in given {
    decoder.add(piece, passage => expect_next(passage, transcript, edit count, edit glitches))
  }

  last_glitches = decoder.finish(Waveform { sample_count: waveform.sample_count }, passage => {
    expect_next(passage, transcript, edit count, edit glitches)
  })

  expect (count, glitches + last_glitches) == (transcript.messages.size, transcript.glitches)
  transcript
}

pub fn expect_next(
  passage: Passage,
  transcript: Transcript,
  edit count: Int,
  edit glitches: List<Glitch>,
) {
  plain = transcript.messages[count]
  count += 1
  glitches.extend(passage.glitches)
  settled = plain.head.last_character.settled()
  expect glitches.size == transcript.glitches.partition_point(glitch => glitch.start <= settled)

  pulses = plain.boundaries.flat_map(boundaries => plain_decoder.pulses_between(boundaries))
  expect passage.message == plain.head
  expect passage.characters == plain.characters[..] and passage.pulses == pulses[..]
}

pub fn analyze(waveform: Waveform, take analysis: Analysis) -> (Listing, Judgment) {
  for piece in pieces(waveform) { analysis.add(piece) }
  analysis.finish(Waveform { sample_count: waveform.sample_count })
}

pub fn judgment(
  waveform: Waveform,
  sample_rate: Int,
  limits: Limits,
  worst_count: Size,
  retries: Retries = 0,
) -> Judgment {
  (_, found) = analyze(waveform, Analysis(sample_rate, limits, worst_count, retries))
  plain = plain_judge.judge(decode(waveform, sample_rate), limits, worst_count, retries)
  expect (found.doubts, found.has_meter_spoken) == (plain.doubts, plain.has_meter_spoken)
  expect found.excused_count == plain.excused_count
  expect found.tallies.size == plain.tallies.size
  for index, tally in found.tallies {
    other = plain.tallies[index]
    expect (tally.check, tally.exception, tally.limit)
      == (other.check, other.exception, other.limit)
    expect (tally.passed, tally.inconclusive, tally.failed, tally.extent, tally.worst())
      == (other.passed, other.inconclusive, other.failed, other.extent, other.worst())
  }

  found
}
