// Bits, pauses and replies near their limits, at agreed speeds and at any sample rate.
import /demo/light { Light }
import /demo/readout { Meter, readout }
import ../checks { Check }
import ../judge { judge_light, judge_waveform, reasons, verdict_on }
import ../limits { Verdict }
import ../plain
import ../sampling { megahertz }
import ./scenes { Data, exchange, identify }

type SlowRate = Int where 1 <= it <= 60_000
type Drift = Int where -25 <= it <= 25

test "the reader's timing isn't held against the meter" {
  expect judge_light(exchange(reader_baud: 320.0)).verdict() == :passed
}

test "reply delays around each limit" {
  (reply_delay, verdict) = each(
    (0.199_99, Verdict.failed),
    (0.2, Verdict.inconclusive),
    (0.200_01, Verdict.passed),
    (1.499_99, Verdict.passed),
    (1.5, Verdict.inconclusive),
    (1.500_01, Verdict.failed),
  )
  expect verdict_on(:reply_delay, judge_light(readout(Meter { reply_delay }))) == verdict
}

test "pauses around the limit" {
  (pause, verdict) = each(
    (0.049_99, Verdict.passed),
    (0.05, Verdict.inconclusive),
    (0.050_01, Verdict.failed),
    (60.0, Verdict.failed),
  )
  judgment = judge_light(exchange(pause))
  expect (verdict_on(:pause, judgment), judgment.verdict()) == (verdict, verdict)
  place = judgment.tallies[Int(Check.pause)].worst()[0].place
  expect (place.message, place.character) == (1, 3)
}

test "a short stop bit fails" {
  judgment = judge_light(exchange(pause: -0.001))
  expect (verdict_on(:bit_length, judgment), verdict_on(:stop_bit, judgment)) == (:passed, :failed)
}

test "a meter at the wrong speed fails" {
  meter = each(
    Meter { clock: 0.96 },
    Meter { clock: 1.04 },
    Meter { baud: 4800.0 },
    Meter { baud: 300.0 },
  )
  expect verdict_on(:bit_length, judge_light(readout(meter))) == :failed
}

test "in mode B, the announced speed still holds after data without STX" {
  var light = Light()
  identify(edit light, :first_letter, is_requested: true)
  light.wait(0.25)
  light.send(Data.bare.text, 600.0, silence: 0.25)
  light.send(Data.with_stx.text, 1200.0)
  expect verdict_on(:bit_length, judge_light(light)) == :failed
}

test "an option select that's misread as data doesn't hold the meter to 300 baud" {
  var light = exchange()
  light.wait(0.25)
  light.send("F050\r\n", 300.0, silence: 0.25)
  light.send(Data.with_stx.text, 9600.0)
  expect judge_light(light).verdict() == :inconclusive
}

test "faster sampling settles a bit length that was inconclusive" {
  (baud, truth) = each((9330.0, Verdict.passed), (9319.0, Verdict.failed))
  expect judge_light(readout(Meter { baud })).verdict() == :inconclusive
  expect judge_light(readout(Meter { baud }), 100 * megahertz).verdict() == truth
}

test "a good meter never fails, however slowly it's sampled" (
  sample_rate: SlowRate,
  permille: Drift,
) {
  samples = readout(Meter { clock: F64(1000 + permille) / 1000.0 }).samples(sample_rate)
  expect judge_waveform(plain.waveform(samples), sample_rate).verdict() != :failed
}

test "a bad meter never passes, however it's sampled" (sample_rate: SlowRate) {
  light = readout(Meter { baud: 9600.0 / 1.0301 })
  expect judge_waveform(plain.waveform(light.samples(sample_rate)), sample_rate).verdict()
    != :passed
  expect judge_light(light, 20_000 + sample_rate * 1000).verdict() != :passed
}

test "a message with too few samples in each bit isn't timed" {
  sample_rate = each(99, 38_399)
  samples = readout(Meter { clock: 0.994 }).samples(sample_rate)
  judgment = judge_waveform(plain.waveform(samples), sample_rate)
  expect judgment.verdict() == :inconclusive and reasons(judgment).has(:too_few_samples)
}
