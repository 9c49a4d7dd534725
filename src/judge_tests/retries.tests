// Which of the reader's unanswered tries `--retries` excuses.
import /demo/light { Light }
import /demo/readout { Meter, add_readout, readout }
import ../checks { Check }
import ../compared { decode }
import ../judge { Reason, judge_light, reasons }
import ../limits { Verdict }
import ../protocol
import ../sampling { megahertz }
import ./scenes { Data, identify }

// Requests at these speeds, with a silence after each that's too long for a reply.
fn Light.request_at(edit self, speeds: [F64]) {
  for baud in speeds { @send("/?!\r\n", baud, silence: 2.0) }
}

test "the first tries of each run are excused, and the rest are overdue" {
  (unanswered_count, retries) = (each(0..4), each(0, 1, 2, 3, Int.max_value()))
  var light = Light()
  for _ in 0..2 {
    light.request_at(List.filled(unanswered_count, 300.0))
    add_readout(edit light, Meter {})
  }

  judgment = judge_light(light, retries: retries)
  excused = min(unanswered_count, retries)
  overdue = 2 * (unanswered_count - excused)
  replies = judgment.tallies[Int(Check.reply_delay)]
  expect (judgment.excused_count, replies.passed, replies.failed) == (2 * excused, 4, overdue)
  expect reasons(judgment) == List.filled(overdue, Reason.no_reply)
  expect judgment.verdict() == if overdue == 0 { :passed } else { :failed }
}

test "the last try is never excused" {
  var light = readout()
  count = each(1..4)
  light.request_at(List.filled(count, 300.0))
  judgment = judge_light(light, retries: 9)
  expect (judgment.excused_count, reasons(judgment)) == (count - 1, [:no_reply])
  expect judgment.verdict() == :failed
}

test "a message between two tries parts them, even a wake-up" {
  var light = Light()
  light.request_at([300.0])
  light.send(each("\x00\x00\x00", "\x01B0\x03q", "/?1!\r\n"), 300.0, silence: 0.25)
  add_readout(edit light, Meter {})
  judgment = judge_light(light, retries: 9)
  expect (judgment.excused_count, judgment.verdict()) == (0, :failed)
}

test "a glitch between two tries doesn't part them" {
  (seconds, verdict) = each((5e-6, Verdict.passed), (0.003, Verdict.inconclusive))
  var light = Light()
  light.request_at([300.0])
  light.flip(1.0, seconds)
  add_readout(edit light, Meter {})
  judgment = judge_light(light, retries: 1)
  expect (judgment.excused_count, judgment.verdict()) == (1, verdict)
}

test "two tries aren't copies if either has a listed character, though their bytes are the same" {
  var light = Light()
  light.request_at([300.0, 300.0])

  // It's just after the third edge of either one.
  light.flip(light.changes[each(0, light.changes.size / 2) + 2] + 0.1 / 300.0, 0.33 / 300.0)
  messages = decode(sampling.waveform(light), megahertz).messages
  expect messages.map(message => protocol.raw_bytes(message.characters)) is [first, second]
    and first == second

  judgment = judge_light(light, retries: 9)
  expect judgment.excused_count == 0 and reasons(judgment).has(:disturbed)
}

test "a copy may be at any speed, and one that's too fast to judge uses up nothing and ends no run" {
  retries = each(1, 2)
  var light = Light()
  light.request_at([1200.0, 19_200.0, 600.0])
  add_readout(edit light, Meter { speed_code: 1, baud: 600.0 })
  judgment = judge_light(light, 57_600, retries: retries)
  expect judgment.excused_count == retries
  expect reasons(judgment)
    == if retries == 1 { [:too_few_samples, :no_reply] } else { [:too_few_samples] }
}

test "an unfinished try is excused, and is still listed as unfinished" {
  var light = Light()
  for _ in 0..2 { light.send("/?!\r", 300.0, silence: 2.0) }

  judgment = judge_light(light, retries: 1)
  expect (judgment.excused_count, reasons(judgment)) == (1, [:unfinished, :unfinished, :no_reply])
}

test "a message that needs no reply isn't tried again" {
  var light = readout()
  text = each("\x01B0\x03q", "\x01R1\x021.8()\x03x")  // The second has the wrong checksum.
  for _ in 0..2 { light.send(text, 9600.0, silence: 2.0) }

  judgment = judge_light(light, retries: 9)
  expect judgment.excused_count == 0 and not reasons(judgment).has(:no_reply)
}

test "the meter's own copies are never excused" {
  var light = Light()
  for _ in 0..2 {
    identify(edit light, :first_letter, is_requested: false)
    light.wait(2.0)
  }

  judgment = judge_light(light, retries: 9)
  expect (judgment.excused_count, reasons(judgment)) == (0, [:no_reply, :no_reply])
}

test "a second NAK has no known sender, so it isn't a copy" {
  var light = readout()
  for (text, silence) in [("\x15", 2.0), ("\x15", 0.25), (Data.with_stx.text, 0.1)] {
    light.send(text, 9600.0, silence: silence)
  }

  judgment = judge_light(light, retries: 9)
  expect (judgment.excused_count, reasons(judgment)) == (0, [:no_reply, :unrecognized])
}
