// Mode E: the repeat of its option select, who sends each frame, and where a frame ends.
import /demo/light { Light }
import /demo/readout { Meter, add_readout }
import ../checks { Check }
import ../compared { decode }
import ../edges { Waveform }
import ../judge { Reason, gap_verdicts, judge_light, judge_waveform, reasons, verdict_on }
import ../mode_e { connect, open_mode_e, reply_with_flag }
import ../protocol { Sender }
import ../sampling { megahertz }
import ./scenes { Milliseconds, identify, just_over, right_verdict }

data BinarySession { repeats: Bool, first_gap: Milliseconds, reply_delays: [Milliseconds; 2] }

// A session in which the meter repeats the option select. Each frame comes after `gap` seconds.
fn with_frames(frames: [List<u8>], gap: F64 = 0.25) -> Light {
  var light = Light()
  open_mode_e(edit light)
  light.wait(0.25)
  light.send("\x06252\r\n", 9600.0)
  for frame in frames {
    light.wait(gap)
    light.send_bytes(frame, 9600.0)
  }

  light
}

test "mode E switches to binary frames, which are timed too" {
  light = with_frames([connect, reply_with_flag, connect, reply_with_flag])
  messages = decode(sampling.waveform(light), megahertz).messages
  expect messages[4..].map(message => message.characters.map(character => character.raw))
    == [connect, reply_with_flag, connect, reply_with_flag]

  judgment = judge_light(light)
  expect judgment.verdict() == :passed and judgment.tallies[Int(Check.reply_delay)].passed == 4
  expect verdict_on(:reply_delay, judge_light(with_frames([connect, reply_with_flag], gap: 0.1)))
    == :failed
}

test "a mode E meter is judged on its own frames, with or without the repeat" (
  sessions: [BinarySession; 2],
) {
  var light = Light(), senders = List<Sender>(), delays = List<Milliseconds>()
  for session in sessions {
    open_mode_e(edit light)
    light.wait(just_over(session.first_gap))
    senders.extend([:reader, :meter, :reader])
    delays.push(250)
    if session.repeats {
      light.send("\x06252\r\n", 9600.0, silence: 2.0)
      senders.push(:meter)
      delays.push(session.first_gap)
    }

    // The reader's speed and its delays would both fail.
    for delay in session.reply_delays {
      light.send_bytes(connect, 10_100.0, silence: just_over(delay))
      light.send_bytes(reply_with_flag, 9600.0, silence: 2.0)
      senders.extend([:reader, :meter])
      delays.push(delay)
    }
  }

  expect decode(sampling.waveform(light), megahertz).messages.map(message => message.head.sender)
    == senders

  judgment = judge_light(light)
  tally = judgment.tallies[Int(Check.reply_delay)]
  bad_delays = delays.count(delay => right_verdict(:reply_delay, delay) is :failed)
  expect (tally.passed, tally.failed) == (delays.size - bad_delays, bad_delays)
  expect verdict_on(:bit_length, judgment) == :passed and reasons(judgment).is_empty()
}

test "the silence after mode E's option select is listed, but never fails" (gap: Milliseconds) {
  var light = Light()
  open_mode_e(edit light)
  light.wait(just_over(gap))
  light.wait(each(0.0, 60.0))
  if each(false, true) { identify(edit light, :first_digit, is_requested: true) }
  judgment = judge_light(light)
  expect (judgment.verdict(), reasons(judgment)) == (:inconclusive, [:no_reply])
}

test "a damaged repeat is timed, and the reader's damaged frame isn't taken for one" {
  var light = Light()
  open_mode_e(edit light)
  light.wait(just_over(2000))
  if each(false, true) {
    light.send_bytes([0x86], 9600.0)
    light.send("252\r\n", 9600.0)
    expect gap_verdicts(light, 2) == [(:reply_delay, :failed)]
  } else {
    light.send_bytes([0x7c], 9600.0)
    light.send_bytes(connect[1..], 9600.0)
    expect judge_light(light).verdict() == :inconclusive
  }
}

test "a mode E meter can't choose another speed by misquoting the option select" {
  var light = Light()
  open_mode_e(edit light)
  light.wait(just_over(250))
  light.send("\x06242\r\n", 9600.0)
  for frame in [connect, reply_with_flag] {
    light.wait(0.25)
    light.send_bytes(frame, 4800.0)
  }

  expect verdict_on(:bit_length, judge_light(light)) == :failed
}

test "a repeated frame isn't taken for the meter's reply" {
  expect reasons(judge_light(with_frames([connect, connect, reply_with_flag]))) == [:no_reply]
}

test "a good meter never fails because the reader's first frame is cut short" {
  var light = Light()
  open_mode_e(edit light)
  light.wait(just_over(2000))
  start = sampling.waveform(light).sample_count
  light.send_bytes(connect, 9600.0)
  whole = sampling.waveform(light)
  for end in start..whole.sample_count by 50 {
    cut = Waveform { sample_count: end, edges: whole.edges.filter(edge => edge.after < end) }
    expect (end, judge_waveform(cut).verdict()) == (end, :inconclusive)
  }
}

test "a frame that's well off its speed fails, and isn't taken for noise" {
  baud = 9600.0 * 100.0 / F64(100 + each(-1, 1) * each(4..=20))
  var light = with_frames([connect])
  light.wait(0.25)
  light.send_bytes([0x7e], baud, silence: each(0.0, 0.03))
  light.send_bytes([0xa0, 0x06, 0x21, 0x88, 0x91, 0xba, 0x7e], baud, silence: 0.1)
  judgment = judge_light(light, each(megahertz, 200 * megahertz))
  expect verdict_on(:bit_length, judgment) == :failed and reasons(judgment).is_empty()
}

test "a pause before a frame's closing flag doesn't split it, though its checksum ends as a flag" {
  var light = with_frames([connect])
  light.wait(0.25)
  light.send_bytes([0x7e, 0xa0, 0x07, 0x21, 0x2e, 0x5b, 0x00, 0x7e], 9600.0, silence: 0.03)
  light.send_bytes([0x7e], 9600.0, silence: 0.25)
  light.send_bytes(connect, 10_100.0, silence: 0.25)
  light.send_bytes(reply_with_flag, 9600.0)
  expect judge_light(light).verdict() == :passed
}

test "a pause between two flags within a frame doesn't split it" {
  var light = with_frames([connect])
  light.wait(0.25)
  light.send_bytes([0x7e, 0xa0, 0x09, 0x21, 0x03, 0x73, 0x7e], 9600.0, silence: 0.03)
  light.send_bytes([0x7e, 0x14, 0x9d, 0x7e], 9600.0, silence: 0.25)
  light.send_bytes(connect, 10_100.0, silence: 0.25)
  light.send_bytes(reply_with_flag, 9600.0)
  expect judge_light(light).verdict() == :passed
}

test "a pause within a frame doesn't end it, though its next bytes fit half the speed" {
  var light = with_frames([connect])
  parts: List<(F64, List<u8>)> = [
    (0.25, [0x7e, 0xa0, 0x09, 0x21, 0x56, 0xe8]),
    (0.045, [0xe0, 0x86]),
    (0.045, [0x00]),
    (3.7 / 9600.0, [0x7e, 0x7e]),
    (0.03, [0x7e, 0xa0, 0x09, 0x03, 0xea, 0xe1, 0xbe, 0x0d, 0x93, 0x11, 0x7e]),
    (0.25, reply_with_flag),
  ]

  baud = 9600.0 + F64(each(-20..=20))
  for (wait, bytes) in parts {
    light.wait(wait)
    light.send_bytes(bytes, baud)
  }

  expect judge_light(light, 200 * megahertz).verdict() == :passed
}

test "a new session is found after a frame that breaks off" {
  var light = with_frames([connect, reply_with_flag[..each(3..8)]])
  light.wait(0.03)
  add_readout(edit light, Meter {})
  messages = decode(sampling.waveform(light), megahertz).messages[5..]
  expect messages.map(message => (message.head.kind, message.head.is_unfinished)) == [
    (:frame, true),
    (:request, false),
    (:identification, false),
    (:option_select, false),
    (:block, false),
  ]
}

test "a frame that's shorter than it says never passes" {
  missing = each(1, 2, 5)
  short = concat([reply_with_flag[..8 - missing], [0x7e]])
  judgment = judge_light(with_frames([connect, short, connect, reply_with_flag]))
  expect judgment.verdict() != :passed and not reasons(judgment).is_empty()
}

test "a frame that's well short of its length doesn't take in the next one" {
  short = concat([reply_with_flag[..each(3..=6)], [0x7e]])
  messages = decode(sampling.waveform(with_frames([connect, short, connect])), megahertz).messages
  expect messages[4..].map(message => message.characters.map(character => character.raw))
    == [connect, short, connect]
}

test "the shortest frame has a checksum too" {
  (format, reason) = each((u8(0x00), Reason.no_reply), (u8(0xa0), Reason.wrong_checksum))
  expect reasons(judge_light(with_frames([[0x7e, format, 0x00, 0x7e]]))) == [reason]
}
