// Judges made-up recordings, always beside the plain judge. The tests of each subject are in
// judge_tests/.
import /demo/light { Light }
import ./analysis { Analysis }
import ./compared { decode }
import ./drawn_limits
import ./edges { Waveform }
import ./listing { Listing }
import ./messy
import ./sampling { megahertz }

pub const lab = Limits {
  bit_length_percent: Limit { min: 97, max: 103 },
  pause_ms: Limit { max: 50 },
  reply_delay_ms: Limit { min: 200, max: 1500 },
}

pub fn judge_waveform(waveform: Waveform, sample_rate: Int = megahertz) -> Judgment {
  compared.judgment(waveform, sample_rate, lab, 3)
}

pub fn judge_light(
  light: Light,
  sample_rate: Int = megahertz,
  limits: Limits = lab,
  retries: Retries = 0,
) -> Judgment {
  compared.judgment(sampling.waveform(light, sample_rate), sample_rate, limits, 3, retries)
}

pub fn verdict_on(check: Check, judgment: Judgment) -> Verdict {
  judgment.tallies[Int(check)].verdict()
}

pub fn reasons(judgment: Judgment) -> List<Reason> { judgment.doubts.map(doubt => doubt.reason) }

// The verdict of each check that measured the silence after a message.
pub fn gap_verdicts(light: Light, message: Size) -> List<(Check, Verdict)> {
  transcript = decode(sampling.waveform(light), megahertz)
  characters = transcript.messages[message].characters
  character = characters.size - 1
  end = Place { position: characters[character].settled(), message, character }
  judgment = compared.judgment(sampling.waveform(light), megahertz, lab, light.changes.size)
  judgment.tallies.flat_map(tally => {
    tally.worst().filter(found => found.place == end).map(found => (tally.check, found.verdict))
  })
}

fn lines_of(listing: Listing) -> List<List<u8>> {
  glitches = List.filled_by(listing.glitches.page_count(), page => listing.glitch_lines(page))
  glitches + [listing.message_lines(0, listing.messages.entries.size)]
}

test "a messy recording gets the plain version's judgment" (seed: u32) {
  recording = messy.recording(seed)
  loose = Limits {
    bit_length_percent: Limit { min: 80, max: 110 },
    pause_ms: Limit { min: 0 },
    reply_delay_ms: Limit {},
  }

  _ = compared.judgment(recording.waveform, recording.sample_rate, each(lab, loose), seed % 4)
}

test "exceptions change nothing that's listed of a messy recording, and the plain judge agrees" (
  seed: u32,
) {
  messy.Recording { waveform, sample_rate } = messy.recording(seed)
  varied = Limits { ..lab, exceptions: drawn_limits.exceptions(seed) }
  judgment = compared.judgment(waveform, sample_rate, varied, seed % 4)
  (listing, _) = Analysis(sample_rate, varied, 0).finish(waveform)
  (usual_listing, usual) = Analysis(sample_rate, lab, 0).finish(waveform)
  expect lines_of(listing) == lines_of(usual_listing) and judgment.doubts == usual.doubts
  expect usual.doubts.is_empty() or judgment.verdict() != :passed
}

test "retries change nothing that's listed of a messy recording, and the plain judge agrees" (
  seed: u32,
) {
  messy.Recording { waveform, sample_rate } = messy.repetitive(seed)
  retries: Retries = 1 + seed % 3
  judgment = compared.judgment(waveform, sample_rate, lab, 3, retries)
  (listing, _) = Analysis(sample_rate, lab, 0, retries).finish(waveform)
  (usual_listing, usual) = Analysis(sample_rate, lab, 0).finish(waveform)
  expect lines_of(listing) == lines_of(usual_listing)

  // Only missing replies are let off, one for each try that's counted.
  let_off = usual.doubts.filter(doubt => not judgment.doubts.has(doubt))
  expect let_off.map(doubt => doubt.reason) == List.filled(judgment.excused_count, Reason.no_reply)
  expect judgment.doubts.size + let_off.size == usual.doubts.size and usual.excused_count == 0
}
