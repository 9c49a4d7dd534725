// Decodes a recording and judges each message in turn, keeping only what the report needs.
import ./decoder { Decoder, Passage }
import ./edges { Waveform }
import ./judge { Judge, Judgment }
import ./limits { Limits }
import ./listing { Listing }
import ./speed { SampleRate }
import ./tries { Retries }

pub type Analysis { decoder: Decoder, judge: Judge, listing: Listing }

pub fn Analysis.new(
  sample_rate: SampleRate,
  limits: Limits,
  worst_count: Size,
  retries: Retries = 0,
) -> Analysis {
  Analysis {
    decoder: Decoder(sample_rate),
    judge: Judge(sample_rate, limits, worst_count, retries),
    listing: Listing { sample_rate },
  }
}

pub fn Analysis.add(edit self, piece: Waveform) {
  @decoder.add(piece, passage => note(passage, edit @judge, edit @listing))
}

pub fn Analysis.finish(take self, piece: Waveform) -> (Listing, Judgment) {
  var judge = take @judge, listing = take @listing
  glitches = @decoder.finish(piece, passage => note(passage, edit judge, edit listing))
  listing.glitches.add(glitches)
  listing.sample_count = piece.sample_count
  (listing, judge.finish(glitches, piece.sample_count))
}

fn note(passage: Passage, edit judge: Judge, edit listing: Listing) {
  claim listing.glitches.added == old listing.glitches.added + passage.glitches
  claim Judge.add.calls.size == 1

  judge.add(passage)
  listing.messages.add(passage.message, passage.characters, listing.sample_rate)
  listing.glitches.add(passage.glitches)
}
