import /demo/light { Light }
import /demo/readout { Meter, readout }
import ./decoder { decode }
import ./edges { Waveform }
import ./plain
import ./sampling { megahertz }

const lab = Limits {
  bit_length_percent: Limit { min: 97, max: 103 },
  pause_ms: Limit { max: 50 },
  reply_delay_ms: Limit { min: 200, max: 1500 },
}

fn judge_waveform(waveform: Waveform, sample_rate: Int = megahertz) -> Judgment {
  judge(decode(waveform, sample_rate), lab, 3)
}

fn judge_light(light: Light, sample_rate: Int = megahertz) -> Judgment {
  judge_waveform(sampling.waveform(light, sample_rate), sample_rate)
}

fn Judgment.on(self, check: Check) -> Verdict { @tallies[Int(check)].verdict() }

fn Judgment.reasons(self) -> List<Reason> { @doubts.map(doubt => doubt.reason) }

// A request, and an answer that has a pause after its fourth character.
fn exchange(pause: F64 = 0.0, reader_baud: F64 = 300.0) -> Light {
  var light = Light()
  light.send("/?!\r\n", reader_baud)
  light.wait(0.25)
  light.send("/ABC", 300.0)
  light.wait(pause)
  light.send("5\r\n", 300.0)
  light
}

test "a good meter passes, even with a spike" {
  var light = readout()
  light.flip(0.525, 5e-6)
  expect judge_light(light).verdict() == :passed
}

test "the reader's timing isn't held against the meter" {
  expect judge_light(exchange(reader_baud: 320.0)).verdict() == :passed
}

test "a meter at the wrong speed fails" {
  meter = each(
    Meter { clock: 0.96 },
    Meter { clock: 1.04 },
    Meter { baud: 4800.0 },
    Meter { baud: 300.0 },
  )
  expect judge_light(readout(meter)).on(:bit_length) == :failed
}

test "faster sampling settles a bit length that was inconclusive" {
  (baud, truth) = each((9330.0, Verdict.passed), (9319.0, Verdict.failed))
  expect judge_light(readout(Meter { baud })).verdict() == :inconclusive
  expect judge_light(readout(Meter { baud }), 100 * megahertz).verdict() == truth
}

test "reply delays around each limit" {
  (reply_delay, verdict) = each(
    (0.199_99, Verdict.failed),
    (0.2, Verdict.inconclusive),
    (0.200_01, Verdict.passed),
    (1.499_99, Verdict.passed),
    (1.5, Verdict.inconclusive),
    (1.500_01, Verdict.failed),
  )
  expect judge_light(readout(Meter { reply_delay })).on(:reply_delay) == verdict
}

test "pauses around the limit" {
  (pause, verdict) = each(
    (0.049_99, Verdict.passed),
    (0.05, Verdict.inconclusive),
    (0.050_01, Verdict.failed),
    (60.0, Verdict.failed),
  )
  judgment = judge_light(exchange(pause))
  expect (judgment.on(:pause), judgment.verdict()) == (verdict, verdict)
  place = judgment.tallies[Int(Check.pause)].worst()[0].place
  expect (place.message, place.character) == (1, 3)
}

test "a short stop bit fails" {
  judgment = judge_light(exchange(pause: -0.001))
  expect (judgment.on(:bit_length), judgment.on(:stop_bit)) == (:passed, :failed)
}

fn unanswered(seconds: F64) -> Waveform {
  var light = Light()
  light.send("/?!\r\n", 300.0)
  light.wait(seconds)
  sampling.waveform(light)
}

test "a missing reply fails only once it's overdue" {
  expect judge_waveform(unanswered(each(0.1, 1.0))).verdict() == :inconclusive
  expect judge_waveform(unanswered(2.0)).verdict() == :failed
}

test "a reply that may have been too dim to read isn't a failure" {
  var waveform = unanswered(2.0)
  waveform.runts.push(Glitch { kind: :runt, start: 500_000, end: 503_333 })
  judgment = judge_waveform(waveform)
  expect judgment.verdict() == :inconclusive
  expect judgment.reasons() == [:no_reply, :long_glitch]
}

test "a damaged character keeps a recording from passing" {
  var light = exchange()
  light.flip(light.now - 33.9 / 300.0, 0.8 / 300.0)
  judgment = judge_light(light)
  expect judgment.verdict() == :inconclusive
  expect judgment.reasons() == [:wrong_parity]
}

test "a garbled reply has a delay, but its bits aren't timed" {
  var light = Light()
  light.send("/?!\r\n", 300.0)
  light.wait(0.25)
  light.send("hello", 320.0)
  judgment = judge_light(light)
  expect judgment.on(:reply_delay) == :passed and judgment.verdict() == :inconclusive
  expect judgment.reasons() == [:unrecognized]
}

test "a message that's mostly damaged isn't timed" {
  var light = Light()
  light.send_bytes([0x82, 0x31, 0x32, 0x34, 0x33], 320.0)
  judgment = judge_light(light)
  expect judgment.has_meter_spoken and judgment.verdict() == :inconclusive
}

test "a recording of nothing doesn't pass" {
  expect judge_waveform(Waveform { sample_count: each(0, 1000) }).verdict() == :inconclusive
}

type SlowRate = Int where 1 <= it <= 60_000
type Drift = Int where -25 <= it <= 25

test "a good meter never fails, however slowly it's sampled" (
  sample_rate: SlowRate,
  permille: Drift,
) {
  samples = readout(Meter { clock: F64(1000 + permille) / 1000.0 }).samples(sample_rate)
  expect judge_waveform(plain.waveform(samples), sample_rate).verdict() != :failed
}

test "a message with too few samples in each bit isn't timed" {
  sample_rate = each(99, 38_399)
  samples = readout(Meter { clock: 0.994 }).samples(sample_rate)
  judgment = judge_waveform(plain.waveform(samples), sample_rate)
  expect judgment.verdict() == :inconclusive and judgment.reasons().has(:too_few_samples)
}

test "a bad meter never passes, however it's sampled" (sample_rate: SlowRate) {
  light = readout(Meter { baud: 9600.0 / 1.0301 })
  expect judge_waveform(plain.waveform(light.samples(sample_rate)), sample_rate).verdict()
    != :passed
  expect judge_light(light, 20_000 + sample_rate * 1000).verdict() != :passed
}

type Microsecond = Int where 0 <= it <= 1_700_000

test "a good meter never fails because its recording ends early" (end: Microsecond) {
  edges = sampling.waveform(readout()).edges.filter(edge => edge.after < end)
  expect judge_waveform(Waveform { sample_count: end, edges }).verdict() != :failed
}

test "a good meter never fails because its recording begins late" {
  waveform = sampling.waveform(readout())
  for first in 0..waveform.edges.size {
    late = Waveform { ..waveform, edges: waveform.edges[first..] }
    expect (first, judge_waveform(late).verdict()) != (first, :failed)
  }
}

const connect: List<u8> = [0x7e, 0xa0, 0x07, 0x03, 0x21, 0x93, 0x0f, 0x01, 0x7e]
const accept: List<u8> = [0x7e, 0xa0, 0x07, 0x21, 0x03, 0x73, 0x7e, 0x40, 0x7e]  // It holds a flag.

fn mode_e(frames: [List<u8>], gap: F64) -> Light {
  var light = exchange()
  for baud in [300.0, 9600.0] {
    light.wait(0.25)
    light.send("\x06252\r\n", baud)
  }

  for frame in frames {
    light.wait(gap)
    light.send_bytes(frame, 9600.0)
  }

  light
}

test "mode E switches to binary frames, which are timed too" {
  light = mode_e([connect, accept, connect, accept], 0.25)
  messages = decode(sampling.waveform(light), megahertz).messages
  expect messages[4..].map(message => message.characters.map(character => character.raw))
    == [connect, accept, connect, accept]

  judgment = judge_light(light)
  expect judgment.verdict() == :passed and judgment.tallies[Int(Check.reply_delay)].passed == 4
  expect judge_light(mode_e([connect, accept], 0.1)).on(:reply_delay) == :failed
}

test "a repeated frame isn't taken for the meter's reply" {
  expect judge_light(mode_e([connect, connect, accept], 0.25)).reasons() == [:no_reply]
}
