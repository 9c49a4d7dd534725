// Replies that never come, or that the recording may have missed.
import /demo/light { Light }
import ../edges { Edge, Glitch, Waveform }
import ../judge { judge_light, judge_waveform, reasons, verdict_on }
import ../sampling
import ./scenes { Data, exchange, identify, readout_selected }

fn unanswered(seconds: F64) -> Waveform {
  var light = Light()
  light.send("/?!\r\n", 300.0, silence: seconds)
  sampling.waveform(light)
}

test "a missing reply fails only once it's overdue" {
  expect judge_waveform(unanswered(each(0.1, 1.0))).verdict() == :inconclusive
  expect judge_waveform(unanswered(2.0)).verdict() == :failed
}

test "a reply that may have been too dim to read isn't a failure" {
  var waveform = unanswered(2.0)
  waveform.runts.push(Glitch { kind: :runt, start: 500_000, end: 503_333 })
  judgment = judge_waveform(waveform)
  expect judgment.verdict() == :inconclusive
  expect reasons(judgment) == [:no_reply, :long_glitch]
}

test "a reply that begins just in time doesn't fail because the recording ends as it begins" {
  var waveform = unanswered(1.5005)
  (start, end) = (waveform.sample_count - 1000, waveform.sample_count)
  if each(false, true) {
    waveform.edges.push(Edge { before: start - 1, after: start, to: :active })
  } else {
    waveform.runts.push(Glitch { kind: :runt, start, end })
  }

  judgment = judge_waveform(waveform)
  expect (judgment.verdict(), reasons(judgment)) == (:inconclusive, [:no_reply])
}

test "a readout that never comes doesn't pass because the reader gives up with a break" {
  var light = readout_selected()
  light.wait(1.0)
  light.send("\x01B0\x03q", 9600.0, silence: 3.0)
  judgment = judge_light(light)
  expect (judgment.verdict(), reasons(judgment)) == (:inconclusive, [:no_reply])
}

test "a break answers no request or option select, however often that's tried" {
  (text, next_baud) = each(
    ("/?!\r\n", 300.0),
    ("\x06050\r\n", 9600.0),
    ("\x06051\r\n", 9600.0),
    ("\x06252\r\n", 9600.0),
  )
  var light = exchange()
  for _ in 0..each(1, 3) {
    light.wait(0.25)
    light.send(text, 300.0)
  }

  light.wait(1.0)
  light.send("\x01B0\x03q", each(300.0, next_baud))
  judgment = judge_light(light, retries: each(0, 9))
  expect (judgment.verdict(), reasons(judgment).last()) == (:inconclusive, :no_reply)
}

test "a NAK of mode B's data without STX is read at the new speed, and has to be answered" {
  var light = Light()
  identify(edit light, :fastest, is_requested: true)
  light.wait(0.25)
  light.send(Data.bare.text, 19_200.0, silence: 0.25)
  light.send("\x15", 19_200.0, silence: 2.0)
  expect verdict_on(:reply_delay, judge_light(light)) == :failed
}
