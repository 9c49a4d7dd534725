// Judges made-up recordings, always beside the plain judge. The tests of each subject are in
// judge_tests/.
import /demo/checksums { frame_of }
import /demo/light { Light }
import /demo/readout { Meter, add_readout, readout }
import ./analysis { Analysis }
import ./compared { decode }
import ./drawn_limits
import ./edges { Waveform }
import ./limits { Conditions, Exception }
import ./listing { Listing }
import ./messy
import ./mode_e { connect, open_mode_e, reply_with_flag }
import ./protocol { Sender }
import ./sampling { megahertz }
import ./judge_tests/scenes {
  Data, Milliseconds, identify, just_over, readout_selected, right_verdict,
}

pub const lab = Limits {
  bit_length_percent: Limit { min: 97, max: 103 },
  pause_ms: Limit { max: 50 },
  reply_delay_ms: Limit { min: 200, max: 1500 },
}

pub fn judge_waveform(waveform: Waveform, sample_rate: Int = megahertz) -> Judgment {
  compared.judgment(waveform, sample_rate, lab, 3)
}

pub fn judge_light(
  light: Light,
  sample_rate: Int = megahertz,
  limits: Limits = lab,
  retries: Retries = 0,
) -> Judgment {
  compared.judgment(sampling.waveform(light, sample_rate), sample_rate, limits, 3, retries)
}

pub fn verdict_on(check: Check, judgment: Judgment) -> Verdict {
  judgment.tallies[Int(check)].verdict()
}

pub fn reasons(judgment: Judgment) -> List<Reason> { judgment.doubts.map(doubt => doubt.reason) }

// The verdict of each check that measured the silence after a message.
pub fn gap_verdicts(light: Light, message: Size) -> List<(Check, Verdict)> {
  transcript = decode(sampling.waveform(light), megahertz)
  characters = transcript.messages[message].characters
  character = characters.size - 1
  end = Place { position: characters[character].settled(), message, character }
  judgment = compared.judgment(sampling.waveform(light), megahertz, lab, light.changes.size)
  judgment.tallies.flat_map(tally => {
    tally.worst().filter(found => found.place == end).map(found => (tally.check, found.verdict))
  })
}

fn lines_of(listing: Listing) -> List<List<u8>> {
  glitches = List.filled_by(listing.glitches.page_count(), page => listing.glitch_lines(page))
  glitches + [listing.message_lines(0, listing.messages.entries.size)]
}

test "a good meter passes, even with a spike" {
  var light = readout()
  light.flip(0.525, 5e-6)
  expect judge_light(light).verdict() == :passed
}

// A session in which the meter repeats the option select. Each frame comes after `gap` seconds.
fn with_frames(frames: [List<u8>], gap: F64 = 0.25) -> Light {
  var light = Light()
  open_mode_e(edit light)
  light.wait(0.25)
  light.send("\x06252\r\n", 9600.0)
  for frame in frames {
    light.wait(gap)
    light.send_bytes(frame, 9600.0)
  }

  light
}

test "mode E switches to binary frames, which are timed too" {
  light = with_frames([connect, reply_with_flag, connect, reply_with_flag])
  messages = decode(sampling.waveform(light), megahertz).messages
  expect messages[4..].map(message => message.characters.map(character => character.raw))
    == [connect, reply_with_flag, connect, reply_with_flag]

  judgment = judge_light(light)
  expect judgment.verdict() == :passed and judgment.tallies[Int(Check.reply_delay)].passed == 4
  expect verdict_on(:reply_delay, judge_light(with_frames([connect, reply_with_flag], gap: 0.1)))
    == :failed
}

test "a frame that's well off its speed fails, and isn't taken for noise" {
  baud = 9600.0 * 100.0 / F64(100 + each(-1, 1) * each(4..=20))
  var light = with_frames([connect])
  light.wait(0.25)
  light.send_bytes([0x7e], baud, silence: each(0.0, 0.03))
  light.send_bytes([0xa0, 0x06, 0x21, 0x88, 0x91, 0xba, 0x7e], baud, silence: 0.1)
  judgment = judge_light(light, each(megahertz, 200 * megahertz))
  expect verdict_on(:bit_length, judgment) == :failed and reasons(judgment).is_empty()
}

test "a pause before a frame's closing flag doesn't split it, though its checksum ends as a flag" {
  var light = with_frames([connect])
  light.wait(0.25)
  light.send_bytes([0x7e, 0xa0, 0x07, 0x21, 0x2e, 0x5b, 0x00, 0x7e], 9600.0, silence: 0.03)
  light.send_bytes([0x7e], 9600.0, silence: 0.25)
  light.send_bytes(connect, 10_100.0, silence: 0.25)
  light.send_bytes(reply_with_flag, 9600.0)
  expect judge_light(light).verdict() == :passed
}

test "a pause between two flags within a frame doesn't split it" {
  var light = with_frames([connect])
  light.wait(0.25)
  light.send_bytes([0x7e, 0xa0, 0x09, 0x21, 0x03, 0x73, 0x7e], 9600.0, silence: 0.03)
  light.send_bytes([0x7e, 0x14, 0x9d, 0x7e], 9600.0, silence: 0.25)
  light.send_bytes(connect, 10_100.0, silence: 0.25)
  light.send_bytes(reply_with_flag, 9600.0)
  expect judge_light(light).verdict() == :passed
}

test "a pause within a frame doesn't end it, though its next bytes fit half the speed" {
  var light = with_frames([connect])
  parts: List<(F64, List<u8>)> = [
    (0.25, [0x7e, 0xa0, 0x09, 0x21, 0x56, 0xe8]),
    (0.045, [0xe0, 0x86]),
    (0.045, [0x00]),
    (3.7 / 9600.0, [0x7e, 0x7e]),
    (0.03, [0x7e, 0xa0, 0x09, 0x03, 0xea, 0xe1, 0xbe, 0x0d, 0x93, 0x11, 0x7e]),
    (0.25, reply_with_flag),
  ]

  baud = 9600.0 + F64(each(-20..=20))
  for (wait, bytes) in parts {
    light.wait(wait)
    light.send_bytes(bytes, baud)
  }

  expect judge_light(light, 200 * megahertz).verdict() == :passed
}

test "a new session is found after a frame that breaks off" {
  var light = with_frames([connect, reply_with_flag[..each(3..8)]])
  light.wait(0.03)
  add_readout(edit light, Meter {})
  messages = decode(sampling.waveform(light), megahertz).messages[5..]
  expect messages.map(message => (message.head.kind, message.head.is_unfinished)) == [
    (:frame, true),
    (:request, false),
    (:identification, false),
    (:option_select, false),
    (:block, false),
  ]
}

test "a frame that's shorter than it says never passes" {
  missing = each(1, 2, 5)
  short = concat([reply_with_flag[..8 - missing], [0x7e]])
  judgment = judge_light(with_frames([connect, short, connect, reply_with_flag]))
  expect judgment.verdict() != :passed and not reasons(judgment).is_empty()
}

test "a frame that's well short of its length doesn't take in the next one" {
  short = concat([reply_with_flag[..each(3..=6)], [0x7e]])
  messages = decode(sampling.waveform(with_frames([connect, short, connect])), megahertz).messages
  expect messages[4..].map(message => message.characters.map(character => character.raw))
    == [connect, short, connect]
}

test "a repeated frame isn't taken for the meter's reply" {
  expect reasons(judge_light(with_frames([connect, connect, reply_with_flag]))) == [:no_reply]
}

data BinarySession { repeats: Bool, first_gap: Milliseconds, reply_delays: [Milliseconds; 2] }

test "a mode E meter is judged on its own frames, with or without the repeat" (
  sessions: [BinarySession; 2],
) {
  var light = Light(), senders = List<Sender>(), delays = List<Milliseconds>()
  for session in sessions {
    open_mode_e(edit light)
    light.wait(just_over(session.first_gap))
    senders.extend([:reader, :meter, :reader])
    delays.push(250)
    if session.repeats {
      light.send("\x06252\r\n", 9600.0, silence: 2.0)
      senders.push(:meter)
      delays.push(session.first_gap)
    }

    // The reader's speed and its delays would both fail.
    for delay in session.reply_delays {
      light.send_bytes(connect, 10_100.0, silence: just_over(delay))
      light.send_bytes(reply_with_flag, 9600.0, silence: 2.0)
      senders.extend([:reader, :meter])
      delays.push(delay)
    }
  }

  expect decode(sampling.waveform(light), megahertz).messages.map(message => message.head.sender)
    == senders

  judgment = judge_light(light)
  tally = judgment.tallies[Int(Check.reply_delay)]
  bad_delays = delays.count(delay => right_verdict(:reply_delay, delay) is :failed)
  expect (tally.passed, tally.failed) == (delays.size - bad_delays, bad_delays)
  expect verdict_on(:bit_length, judgment) == :passed and reasons(judgment).is_empty()
}

test "the silence after mode E's option select is listed, but never fails" (gap: Milliseconds) {
  var light = Light()
  open_mode_e(edit light)
  light.wait(just_over(gap))
  light.wait(each(0.0, 60.0))
  if each(false, true) { identify(edit light, :first_digit, is_requested: true) }
  judgment = judge_light(light)
  expect (judgment.verdict(), reasons(judgment)) == (:inconclusive, [:no_reply])
}

test "a good meter never fails because the reader's first frame is cut short" {
  var light = Light()
  open_mode_e(edit light)
  light.wait(just_over(2000))
  start = sampling.waveform(light).sample_count
  light.send_bytes(connect, 9600.0)
  whole = sampling.waveform(light)
  for end in start..whole.sample_count by 50 {
    cut = Waveform { sample_count: end, edges: whole.edges.filter(edge => edge.after < end) }
    expect (end, judge_waveform(cut).verdict()) == (end, :inconclusive)
  }
}

test "a damaged repeat is timed, and the reader's damaged frame isn't taken for one" {
  var light = Light()
  open_mode_e(edit light)
  light.wait(just_over(2000))
  if each(false, true) {
    light.send_bytes([0x86], 9600.0)
    light.send("252\r\n", 9600.0)
    expect gap_verdicts(light, 2) == [(:reply_delay, :failed)]
  } else {
    light.send_bytes([0x7c], 9600.0)
    light.send_bytes(connect[1..], 9600.0)
    expect judge_light(light).verdict() == :inconclusive
  }
}

test "a messy recording gets the plain version's judgment" (seed: u32) {
  recording = messy.recording(seed)
  loose = Limits {
    bit_length_percent: Limit { min: 80, max: 110 },
    pause_ms: Limit { min: 0 },
    reply_delay_ms: Limit {},
  }

  _ = compared.judgment(recording.waveform, recording.sample_rate, each(lab, loose), seed % 4)
}

test "a mode E meter can't choose another speed by misquoting the option select" {
  var light = Light()
  open_mode_e(edit light)
  light.wait(just_over(250))
  light.send("\x06242\r\n", 9600.0)
  for frame in [connect, reply_with_flag] {
    light.wait(0.25)
    light.send_bytes(frame, 4800.0)
  }

  expect verdict_on(:bit_length, judge_light(light)) == :failed
}

test "two flashes before a reply don't make it early" {
  var light = readout()
  for time in [0.35, 0.36] { light.flip(time, 0.002) }
  expect judge_light(light).verdict() == :inconclusive
}

test "a DEL or a NUL is no flash as the right checksum, or in a frame" {
  var light = readout(Meter { block: each("\x02(|)!\r\n\x27\x03\x7f", "\x02($)!\r\n\x03\x00") })
  open_mode_e(edit light)
  light.wait(just_over(250))
  for frame in [connect, frame_of([0x21, 0xff, 0xff, 0x00])] {
    light.send_bytes(frame, 9600.0, silence: 0.25)
  }

  expect judge_light(light).verdict() == :passed
}

test "a flash in a pause is reported, and neither hides a long pause nor fails a good meter" {
  (pause, bits) = each((0.06, 1.0), (0.006, 0.7))
  var light = readout_selected()
  light.wait(0.25)
  light.send("\x021.8", 9600.0)
  time = light.now + pause / 2.0
  light.wait(pause)
  light.send("(12)!\r\n\x03\x00", 9600.0)
  light.flip(time, bits / 9600.0)
  expect judge_light(light).verdict() == :inconclusive

  // The DEL makes the checksum wrong, and so that NUL is listed too.
  expect decode(sampling.waveform(light), megahertz).glitches.map(glitch => glitch.kind)
    == [:flash, :flash]
}

test "a DEL or a NUL is a flash as the wrong checksum" {
  judgment = judge_light(readout(Meter { block: "\x02(12)!\r\n\x03" + each("\x7f", "\x00") }))
  expect reasons(judgment) == [:long_glitch, :disturbed]
}

test "a spike of a third of a bit, just after an edge, doesn't fail a good meter" {
  var light = readout()
  light.flip(1.59 + 2.1 / 9600.0, 0.33 / 9600.0)
  expect judge_light(light).verdict() == :inconclusive
}

test "two spikes just after an edge leave a good meter inconclusive, as either does alone" {
  var light = readout_selected()
  light.wait(0.25)
  start = light.now
  light.send(Data.with_stx.text, 9600.0)
  (has_first, has_second) = each((true, false), (false, true), (true, true))
  if has_first { light.flip(start + 4e-6, 6e-6) }
  if has_second { light.flip(start + 22e-6, 13e-6) }
  judgment = judge_light(light)
  expect judgment.verdict() == :inconclusive and judgment.doubts.is_empty()
}

// Each spike's start and end are in bits into the data. Its STX has edges at 0, 2, 3 and 8.
fn judge_spiked(spikes: [(F64, F64)], baud: F64 = 9600.0) -> Judgment {
  var light = readout_selected()
  light.wait(0.25)
  start = light.now
  light.send(Data.with_stx.text, baud)
  for (from, to) in spikes { light.flip(start + from / baud, (to - from) / baud) }
  judge_light(light, 10 * megahertz)
}

test "spikes that hide where an edge is set their character aside, and a bad meter still fails" {
  bursts: List<List<(F64, F64)>> = [
    [(0.03, 0.3), (2.21, 2.22)],  // One moves an edge, and the other widens the next.
    [(0.03, 0.3), (2.03, 2.3), (3.03, 3.3), (8.03, 8.3)],  // They move every edge alike.
    [(2.52, 2.57), (2.58, 2.65), (2.7, 2.8), (2.89, 2.98)],  // They last for nearly half a bit.
  ]

  spikes = each(bursts)
  judgment = judge_spiked(spikes)
  expect (judgment.verdict(), reasons(judgment)) == (:inconclusive, [:disturbed])
  expect judge_spiked(spikes, 9200.0).verdict() == :failed
}

test "a good meter passes with thin spikes in the middle of its bits, even if its edges ring" {
  ringing = [0.0, 2.0, 3.0, 8.0].map(edge => (edge + 0.004, edge + 0.01))
  middles = List.filled_by(20, bit => (F64(bit) + 0.49, F64(bit) + 0.51))
  expect judge_spiked(middles).verdict() == :passed
  expect judge_spiked(ringing + middles[..3]).verdict() == :passed
}

test "the shortest frame has a checksum too" {
  (format, reason) = each((u8(0x00), Reason.no_reply), (u8(0xa0), Reason.wrong_checksum))
  expect reasons(judge_light(with_frames([[0x7e, format, 0x00, 0x7e]]))) == [reason]
}

// The exception's row is the last.
fn with_exception(when: Conditions, reply_delay_ms: Limit) -> Limits {
  Limits { ..lab, exceptions: [Exception { name: "replies", when, reply_delay_ms }] }
}

test "a wait goes by the limit of the message before it" {
  strict = Limit { max: 100 }
  of_select = Conditions { kinds: [:option_select] }
  expect judge_light(readout(), limits: with_exception(of_select, strict)).verdict() == :failed

  of_data = each(Conditions { kinds: [:block] }, Conditions { min_baud: 9600 })
  judgment = judge_light(readout(), limits: with_exception(of_data, strict))
  expect judgment.verdict() == :passed and judgment.is_unused(judgment.tallies[4])
}

test "a general limit needn't be tried if an exception's bound was" {
  (limit, verdict) = each((Limit { min: 20 }, Verdict.passed), (Limit {}, Verdict.inconclusive))
  varied = with_exception(Conditions { quick: false }, limit)
  expect judge_light(readout(), limits: varied).verdict() == verdict
}

test "a missing or unreadable reply goes by the exception's limit, and never passes" {
  var light = Light()
  light.send("/?!\r\n", 300.0)
  (silence, limit, verdict) = each(
    (0.3, Limit { max: 290 }, Verdict.failed),
    (0.3, Limit { min: 400 }, Verdict.inconclusive),
    (2.0, Limit { max: 2500 }, Verdict.inconclusive),
    (2.0, Limit {}, Verdict.inconclusive),
  )
  light.wait(silence)
  light.send(each("", "hello"), 300.0)
  varied = with_exception(Conditions { kinds: [:request] }, limit)
  expect judge_light(light, limits: varied).verdict() == verdict
}

test "exceptions change nothing that's listed of a messy recording, and the plain judge agrees" (
  seed: u32,
) {
  messy.Recording { waveform, sample_rate } = messy.recording(seed)
  varied = Limits { ..lab, exceptions: drawn_limits.exceptions(seed) }
  judgment = compared.judgment(waveform, sample_rate, varied, seed % 4)
  (listing, _) = Analysis(sample_rate, varied, 0).finish(waveform)
  (usual_listing, usual) = Analysis(sample_rate, lab, 0).finish(waveform)
  expect lines_of(listing) == lines_of(usual_listing) and judgment.doubts == usual.doubts
  expect usual.doubts.is_empty() or judgment.verdict() != :passed
}

const mode_e_limits: [u8] = embed "../demo/mode_e_limits.json"

test "README.md's limits pass frames that come at once, and an early opening only if it's announced" {
  (maker, verdict) = each(("ABc", Verdict.passed), ("ABC", Verdict.failed))
  var light = Light()
  for text in ["/?!\r\n", "/{maker}5\\2M\r\n", "\x06252\r\n"] {
    light.send(text, 300.0, silence: 0.0201)
  }

  for frame in [connect, reply_with_flag, connect, reply_with_flag] {
    light.send_bytes(frame, 9600.0)
  }

  judgment = judge_light(light, limits: limits.parse(mode_e_limits))
  expect judgment.verdict() == verdict and judgment.doubts.is_empty()
}

// Requests at these speeds, with a silence after each that's too long for a reply.
fn Light.request_at(edit self, speeds: [F64]) {
  for baud in speeds { @send("/?!\r\n", baud, silence: 2.0) }
}

test "the first tries of each run are excused, and the rest are overdue" {
  (unanswered_count, retries) = (each(0..4), each(0, 1, 2, 3, Int.max_value()))
  var light = Light()
  for _ in 0..2 {
    light.request_at(List.filled(unanswered_count, 300.0))
    add_readout(edit light, Meter {})
  }

  judgment = judge_light(light, retries: retries)
  excused = min(unanswered_count, retries)
  overdue = 2 * (unanswered_count - excused)
  replies = judgment.tallies[Int(Check.reply_delay)]
  expect (judgment.excused_count, replies.passed, replies.failed) == (2 * excused, 4, overdue)
  expect reasons(judgment) == List.filled(overdue, Reason.no_reply)
  expect judgment.verdict() == if overdue == 0 { :passed } else { :failed }
}

test "the last try is never excused" {
  var light = readout()
  count = each(1..4)
  light.request_at(List.filled(count, 300.0))
  judgment = judge_light(light, retries: 9)
  expect (judgment.excused_count, reasons(judgment)) == (count - 1, [:no_reply])
  expect judgment.verdict() == :failed
}

test "a message between two tries parts them, even a wake-up" {
  var light = Light()
  light.request_at([300.0])
  light.send(each("\x00\x00\x00", "\x01B0\x03q", "/?1!\r\n"), 300.0, silence: 0.25)
  add_readout(edit light, Meter {})
  judgment = judge_light(light, retries: 9)
  expect (judgment.excused_count, judgment.verdict()) == (0, :failed)
}

test "a glitch between two tries doesn't part them" {
  (seconds, verdict) = each((5e-6, Verdict.passed), (0.003, Verdict.inconclusive))
  var light = Light()
  light.request_at([300.0])
  light.flip(1.0, seconds)
  add_readout(edit light, Meter {})
  judgment = judge_light(light, retries: 1)
  expect (judgment.excused_count, judgment.verdict()) == (1, verdict)
}

test "two tries aren't copies if either has a listed character, though their bytes are the same" {
  var light = Light()
  light.request_at([300.0, 300.0])

  // It's just after the third edge of either one.
  light.flip(light.changes[each(0, light.changes.size / 2) + 2] + 0.1 / 300.0, 0.33 / 300.0)
  messages = decode(sampling.waveform(light), megahertz).messages
  expect messages.map(message => protocol.raw_bytes(message.characters)) is [first, second]
    and first == second

  judgment = judge_light(light, retries: 9)
  expect judgment.excused_count == 0 and reasons(judgment).has(:disturbed)
}

test "a copy may be at any speed, and one that's too fast to judge uses up nothing and ends no run" {
  retries = each(1, 2)
  var light = Light()
  light.request_at([1200.0, 19_200.0, 600.0])
  add_readout(edit light, Meter { speed_code: 1, baud: 600.0 })
  judgment = judge_light(light, 57_600, retries: retries)
  expect judgment.excused_count == retries
  expect reasons(judgment)
    == if retries == 1 { [:too_few_samples, :no_reply] } else { [:too_few_samples] }
}

test "an unfinished try is excused, and is still listed as unfinished" {
  var light = Light()
  for _ in 0..2 { light.send("/?!\r", 300.0, silence: 2.0) }

  judgment = judge_light(light, retries: 1)
  expect (judgment.excused_count, reasons(judgment)) == (1, [:unfinished, :unfinished, :no_reply])
}

test "a message that needs no reply isn't tried again" {
  var light = readout()
  text = each("\x01B0\x03q", "\x01R1\x021.8()\x03x")  // The second has the wrong checksum.
  for _ in 0..2 { light.send(text, 9600.0, silence: 2.0) }

  judgment = judge_light(light, retries: 9)
  expect judgment.excused_count == 0 and not reasons(judgment).has(:no_reply)
}

test "the meter's own copies are never excused" {
  var light = Light()
  for _ in 0..2 {
    identify(edit light, :first_letter, is_requested: false)
    light.wait(2.0)
  }

  judgment = judge_light(light, retries: 9)
  expect (judgment.excused_count, reasons(judgment)) == (0, [:no_reply, :no_reply])
}

test "a second NAK has no known sender, so it isn't a copy" {
  var light = readout()
  for (text, silence) in [("\x15", 2.0), ("\x15", 0.25), (Data.with_stx.text, 0.1)] {
    light.send(text, 9600.0, silence: silence)
  }

  judgment = judge_light(light, retries: 9)
  expect (judgment.excused_count, reasons(judgment)) == (0, [:no_reply, :unrecognized])
}

test "retries change nothing that's listed of a messy recording, and the plain judge agrees" (
  seed: u32,
) {
  messy.Recording { waveform, sample_rate } = messy.repetitive(seed)
  retries: Retries = 1 + seed % 3
  judgment = compared.judgment(waveform, sample_rate, lab, 3, retries)
  (listing, _) = Analysis(sample_rate, lab, 0, retries).finish(waveform)
  (usual_listing, usual) = Analysis(sample_rate, lab, 0).finish(waveform)
  expect lines_of(listing) == lines_of(usual_listing)

  // Only missing replies are let off, one for each try that's counted.
  let_off = usual.doubts.filter(doubt => not judgment.doubts.has(doubt))
  expect let_off.map(doubt => doubt.reason) == List.filled(judgment.excused_count, Reason.no_reply)
  expect judgment.doubts.size + let_off.size == usual.doubts.size and usual.excused_count == 0
}
