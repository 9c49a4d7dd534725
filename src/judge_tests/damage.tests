// Messages that are damaged, garbled or wrongly summed, and recordings that are cut short.
import /demo/light { Light }
import /demo/readout { readout }
import ../edges { Waveform }
import ../judge { judge_light, judge_waveform, reasons, verdict_on }
import ../sampling
import ./scenes { exchange, readout_selected }

type Microsecond = Int where 0 <= it <= 1_700_000

test "a damaged character keeps a recording from passing" {
  var light = exchange()
  light.flip(light.now - 33.9 / 300.0, 0.8 / 300.0)
  judgment = judge_light(light)
  expect judgment.verdict() == :inconclusive
  expect reasons(judgment) == [:wrong_parity]
}

test "a garbled reply has a delay, but its bits aren't timed" {
  var light = Light()
  light.send("/?!\r\n", 300.0, silence: 0.25)
  light.send("hello", 320.0)
  judgment = judge_light(light)
  expect verdict_on(:reply_delay, judgment) == :passed and judgment.verdict() == :inconclusive
  expect reasons(judgment) == [:unrecognized]
}

test "a message that's mostly damaged isn't timed" {
  var light = Light()
  light.send_bytes([0x82, 0x31, 0x32, 0x34, 0x33], 320.0)
  judgment = judge_light(light)
  expect judgment.has_meter_spoken and judgment.verdict() == :inconclusive
}

test "the reader's NAK doesn't stand in for a checksum that the meter left out" {
  var light = readout_selected()
  light.wait(0.25)
  light.send("\x02(12)!\r\n\x03", 9600.0, silence: 0.04)
  light.send("\x15", 9600.0, silence: 0.25)
  light.send("\x02(12)!\r\n\x03'", 9600.0)
  judgment = judge_light(light)
  expect (judgment.verdict(), reasons(judgment)) == (:inconclusive, [:unfinished])
}

test "a wrong checksum isn't listed beside a damaged character, and the others are still timed" {
  var light = readout_selected()
  light.wait(0.25)
  light.send("\x02(1", 9000.0)
  light.send_bytes([0xb3], 9000.0)  // The 2 has lost a bit.
  light.send(")!\r\n\x03'", 9000.0)
  judgment = judge_light(light)
  expect (verdict_on(:bit_length, judgment), reasons(judgment)) == (:failed, [:wrong_parity])
}

test "a recording of nothing doesn't pass" {
  expect judge_waveform(Waveform { sample_count: each(0, 1000) }).verdict() == :inconclusive
}

test "a good meter never fails because its recording ends early" (end: Microsecond) {
  edges = sampling.waveform(readout()).edges.filter(edge => edge.after < end)
  expect judge_waveform(Waveform { sample_count: end, edges }).verdict() != :failed
}

test "a good meter never fails because its recording begins late" {
  waveform = sampling.waveform(readout())
  for first in 0..waveform.edges.size {
    late = Waveform { ..waveform, edges: waveform.edges[first..] }
    expect (first, judge_waveform(late).verdict()) != (first, :failed)
  }
}

test "a request that's cut off after its slash isn't timed as the meter's" {
  var light = readout()
  light.send("/", 320.0)
  judgment = judge_light(light)
  expect (judgment.verdict(), reasons(judgment)) == (:inconclusive, [:unrecognized, :unfinished])
}
