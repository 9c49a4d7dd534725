// Judges made-up recordings, always beside the plain judge. The tests of each subject are in
// judge_tests/.
import /demo/light { Light }
import /demo/readout { Meter, add_readout, readout }
import ./analysis { Analysis }
import ./compared { decode }
import ./drawn_limits
import ./edges { Waveform }
import ./limits { Conditions, Exception }
import ./listing { Listing }
import ./messy
import ./mode_e { connect, reply_with_flag }
import ./sampling { megahertz }
import ./judge_tests/scenes { Data, identify }

pub const lab = Limits {
  bit_length_percent: Limit { min: 97, max: 103 },
  pause_ms: Limit { max: 50 },
  reply_delay_ms: Limit { min: 200, max: 1500 },
}

pub fn judge_waveform(waveform: Waveform, sample_rate: Int = megahertz) -> Judgment {
  compared.judgment(waveform, sample_rate, lab, 3)
}

pub fn judge_light(
  light: Light,
  sample_rate: Int = megahertz,
  limits: Limits = lab,
  retries: Retries = 0,
) -> Judgment {
  compared.judgment(sampling.waveform(light, sample_rate), sample_rate, limits, 3, retries)
}

pub fn verdict_on(check: Check, judgment: Judgment) -> Verdict {
  judgment.tallies[Int(check)].verdict()
}

pub fn reasons(judgment: Judgment) -> List<Reason> { judgment.doubts.map(doubt => doubt.reason) }

// The verdict of each check that measured the silence after a message.
pub fn gap_verdicts(light: Light, message: Size) -> List<(Check, Verdict)> {
  transcript = decode(sampling.waveform(light), megahertz)
  characters = transcript.messages[message].characters
  character = characters.size - 1
  end = Place { position: characters[character].settled(), message, character }
  judgment = compared.judgment(sampling.waveform(light), megahertz, lab, light.changes.size)
  judgment.tallies.flat_map(tally => {
    tally.worst().filter(found => found.place == end).map(found => (tally.check, found.verdict))
  })
}

fn lines_of(listing: Listing) -> List<List<u8>> {
  glitches = List.filled_by(listing.glitches.page_count(), page => listing.glitch_lines(page))
  glitches + [listing.message_lines(0, listing.messages.entries.size)]
}

test "a messy recording gets the plain version's judgment" (seed: u32) {
  recording = messy.recording(seed)
  loose = Limits {
    bit_length_percent: Limit { min: 80, max: 110 },
    pause_ms: Limit { min: 0 },
    reply_delay_ms: Limit {},
  }

  _ = compared.judgment(recording.waveform, recording.sample_rate, each(lab, loose), seed % 4)
}

// The exception's row is the last.
fn with_exception(when: Conditions, reply_delay_ms: Limit) -> Limits {
  Limits { ..lab, exceptions: [Exception { name: "replies", when, reply_delay_ms }] }
}

test "a wait goes by the limit of the message before it" {
  strict = Limit { max: 100 }
  of_select = Conditions { kinds: [:option_select] }
  expect judge_light(readout(), limits: with_exception(of_select, strict)).verdict() == :failed

  of_data = each(Conditions { kinds: [:block] }, Conditions { min_baud: 9600 })
  judgment = judge_light(readout(), limits: with_exception(of_data, strict))
  expect judgment.verdict() == :passed and judgment.is_unused(judgment.tallies[4])
}

test "a general limit needn't be tried if an exception's bound was" {
  (limit, verdict) = each((Limit { min: 20 }, Verdict.passed), (Limit {}, Verdict.inconclusive))
  varied = with_exception(Conditions { quick: false }, limit)
  expect judge_light(readout(), limits: varied).verdict() == verdict
}

test "a missing or unreadable reply goes by the exception's limit, and never passes" {
  var light = Light()
  light.send("/?!\r\n", 300.0)
  (silence, limit, verdict) = each(
    (0.3, Limit { max: 290 }, Verdict.failed),
    (0.3, Limit { min: 400 }, Verdict.inconclusive),
    (2.0, Limit { max: 2500 }, Verdict.inconclusive),
    (2.0, Limit {}, Verdict.inconclusive),
  )
  light.wait(silence)
  light.send(each("", "hello"), 300.0)
  varied = with_exception(Conditions { kinds: [:request] }, limit)
  expect judge_light(light, limits: varied).verdict() == verdict
}

test "exceptions change nothing that's listed of a messy recording, and the plain judge agrees" (
  seed: u32,
) {
  messy.Recording { waveform, sample_rate } = messy.recording(seed)
  varied = Limits { ..lab, exceptions: drawn_limits.exceptions(seed) }
  judgment = compared.judgment(waveform, sample_rate, varied, seed % 4)
  (listing, _) = Analysis(sample_rate, varied, 0).finish(waveform)
  (usual_listing, usual) = Analysis(sample_rate, lab, 0).finish(waveform)
  expect lines_of(listing) == lines_of(usual_listing) and judgment.doubts == usual.doubts
  expect usual.doubts.is_empty() or judgment.verdict() != :passed
}

const mode_e_limits: [u8] = embed "../demo/mode_e_limits.json"

test "README.md's limits pass frames that come at once, and an early opening only if it's announced" {
  (maker, verdict) = each(("ABc", Verdict.passed), ("ABC", Verdict.failed))
  var light = Light()
  for text in ["/?!\r\n", "/{maker}5\\2M\r\n", "\x06252\r\n"] {
    light.send(text, 300.0, silence: 0.0201)
  }

  for frame in [connect, reply_with_flag, connect, reply_with_flag] {
    light.send_bytes(frame, 9600.0)
  }

  judgment = judge_light(light, limits: limits.parse(mode_e_limits))
  expect judgment.verdict() == verdict and judgment.doubts.is_empty()
}

// Requests at these speeds, with a silence after each that's too long for a reply.
fn Light.request_at(edit self, speeds: [F64]) {
  for baud in speeds { @send("/?!\r\n", baud, silence: 2.0) }
}

test "the first tries of each run are excused, and the rest are overdue" {
  (unanswered_count, retries) = (each(0..4), each(0, 1, 2, 3, Int.max_value()))
  var light = Light()
  for _ in 0..2 {
    light.request_at(List.filled(unanswered_count, 300.0))
    add_readout(edit light, Meter {})
  }

  judgment = judge_light(light, retries: retries)
  excused = min(unanswered_count, retries)
  overdue = 2 * (unanswered_count - excused)
  replies = judgment.tallies[Int(Check.reply_delay)]
  expect (judgment.excused_count, replies.passed, replies.failed) == (2 * excused, 4, overdue)
  expect reasons(judgment) == List.filled(overdue, Reason.no_reply)
  expect judgment.verdict() == if overdue == 0 { :passed } else { :failed }
}

test "the last try is never excused" {
  var light = readout()
  count = each(1..4)
  light.request_at(List.filled(count, 300.0))
  judgment = judge_light(light, retries: 9)
  expect (judgment.excused_count, reasons(judgment)) == (count - 1, [:no_reply])
  expect judgment.verdict() == :failed
}

test "a message between two tries parts them, even a wake-up" {
  var light = Light()
  light.request_at([300.0])
  light.send(each("\x00\x00\x00", "\x01B0\x03q", "/?1!\r\n"), 300.0, silence: 0.25)
  add_readout(edit light, Meter {})
  judgment = judge_light(light, retries: 9)
  expect (judgment.excused_count, judgment.verdict()) == (0, :failed)
}

test "a glitch between two tries doesn't part them" {
  (seconds, verdict) = each((5e-6, Verdict.passed), (0.003, Verdict.inconclusive))
  var light = Light()
  light.request_at([300.0])
  light.flip(1.0, seconds)
  add_readout(edit light, Meter {})
  judgment = judge_light(light, retries: 1)
  expect (judgment.excused_count, judgment.verdict()) == (1, verdict)
}

test "two tries aren't copies if either has a listed character, though their bytes are the same" {
  var light = Light()
  light.request_at([300.0, 300.0])

  // It's just after the third edge of either one.
  light.flip(light.changes[each(0, light.changes.size / 2) + 2] + 0.1 / 300.0, 0.33 / 300.0)
  messages = decode(sampling.waveform(light), megahertz).messages
  expect messages.map(message => protocol.raw_bytes(message.characters)) is [first, second]
    and first == second

  judgment = judge_light(light, retries: 9)
  expect judgment.excused_count == 0 and reasons(judgment).has(:disturbed)
}

test "a copy may be at any speed, and one that's too fast to judge uses up nothing and ends no run" {
  retries = each(1, 2)
  var light = Light()
  light.request_at([1200.0, 19_200.0, 600.0])
  add_readout(edit light, Meter { speed_code: 1, baud: 600.0 })
  judgment = judge_light(light, 57_600, retries: retries)
  expect judgment.excused_count == retries
  expect reasons(judgment)
    == if retries == 1 { [:too_few_samples, :no_reply] } else { [:too_few_samples] }
}

test "an unfinished try is excused, and is still listed as unfinished" {
  var light = Light()
  for _ in 0..2 { light.send("/?!\r", 300.0, silence: 2.0) }

  judgment = judge_light(light, retries: 1)
  expect (judgment.excused_count, reasons(judgment)) == (1, [:unfinished, :unfinished, :no_reply])
}

test "a message that needs no reply isn't tried again" {
  var light = readout()
  text = each("\x01B0\x03q", "\x01R1\x021.8()\x03x")  // The second has the wrong checksum.
  for _ in 0..2 { light.send(text, 9600.0, silence: 2.0) }

  judgment = judge_light(light, retries: 9)
  expect judgment.excused_count == 0 and not reasons(judgment).has(:no_reply)
}

test "the meter's own copies are never excused" {
  var light = Light()
  for _ in 0..2 {
    identify(edit light, :first_letter, is_requested: false)
    light.wait(2.0)
  }

  judgment = judge_light(light, retries: 9)
  expect (judgment.excused_count, reasons(judgment)) == (0, [:no_reply, :no_reply])
}

test "a second NAK has no known sender, so it isn't a copy" {
  var light = readout()
  for (text, silence) in [("\x15", 2.0), ("\x15", 0.25), (Data.with_stx.text, 0.1)] {
    light.send(text, 9600.0, silence: silence)
  }

  judgment = judge_light(light, retries: 9)
  expect (judgment.excused_count, reasons(judgment)) == (0, [:no_reply, :unrecognized])
}

test "retries change nothing that's listed of a messy recording, and the plain judge agrees" (
  seed: u32,
) {
  messy.Recording { waveform, sample_rate } = messy.repetitive(seed)
  retries: Retries = 1 + seed % 3
  judgment = compared.judgment(waveform, sample_rate, lab, 3, retries)
  (listing, _) = Analysis(sample_rate, lab, 0, retries).finish(waveform)
  (usual_listing, usual) = Analysis(sample_rate, lab, 0).finish(waveform)
  expect lines_of(listing) == lines_of(usual_listing)

  // Only missing replies are let off, one for each try that's counted.
  let_off = usual.doubts.filter(doubt => not judgment.doubts.has(doubt))
  expect let_off.map(doubt => doubt.reason) == List.filled(judgment.excused_count, Reason.no_reply)
  expect judgment.doubts.size + let_off.size == usual.doubts.size and usual.excused_count == 0
}
