// What spikes and flashes do to a verdict.
import /demo/checksums { frame_of }
import /demo/readout { Meter, readout }
import ../compared { decode }
import ../judge { Judgment, judge_light, reasons }
import ../mode_e { connect, open_mode_e }
import ../sampling { megahertz }
import ./scenes { Data, just_over, readout_selected }

// Each spike's start and end are in bits into the data. Its STX has edges at 0, 2, 3 and 8.
fn judge_spiked(spikes: [(F64, F64)], baud: F64 = 9600.0) -> Judgment {
  var light = readout_selected()
  light.wait(0.25)
  start = light.now
  light.send(Data.with_stx.text, baud)
  for (from, to) in spikes { light.flip(start + from / baud, (to - from) / baud) }
  judge_light(light, 10 * megahertz)
}

test "a good meter passes, even with a spike" {
  var light = readout()
  light.flip(0.525, 5e-6)
  expect judge_light(light).verdict() == :passed
}

test "a good meter passes with thin spikes in the middle of its bits, even if its edges ring" {
  ringing = [0.0, 2.0, 3.0, 8.0].map(edge => (edge + 0.004, edge + 0.01))
  middles = List.filled_by(20, bit => (F64(bit) + 0.49, F64(bit) + 0.51))
  expect judge_spiked(middles).verdict() == :passed
  expect judge_spiked(ringing + middles[..3]).verdict() == :passed
}

test "a spike of a third of a bit, just after an edge, doesn't fail a good meter" {
  var light = readout()
  light.flip(1.59 + 2.1 / 9600.0, 0.33 / 9600.0)
  expect judge_light(light).verdict() == :inconclusive
}

test "two spikes just after an edge leave a good meter inconclusive, as either does alone" {
  var light = readout_selected()
  light.wait(0.25)
  start = light.now
  light.send(Data.with_stx.text, 9600.0)
  (has_first, has_second) = each((true, false), (false, true), (true, true))
  if has_first { light.flip(start + 4e-6, 6e-6) }
  if has_second { light.flip(start + 22e-6, 13e-6) }
  judgment = judge_light(light)
  expect judgment.verdict() == :inconclusive and judgment.doubts.is_empty()
}

test "spikes that hide where an edge is set their character aside, and a bad meter still fails" {
  bursts: List<List<(F64, F64)>> = [
    [(0.03, 0.3), (2.21, 2.22)],  // One moves an edge, and the other widens the next.
    [(0.03, 0.3), (2.03, 2.3), (3.03, 3.3), (8.03, 8.3)],  // They move every edge alike.
    [(2.52, 2.57), (2.58, 2.65), (2.7, 2.8), (2.89, 2.98)],  // They last for nearly half a bit.
  ]

  spikes = each(bursts)
  judgment = judge_spiked(spikes)
  expect (judgment.verdict(), reasons(judgment)) == (:inconclusive, [:disturbed])
  expect judge_spiked(spikes, 9200.0).verdict() == :failed
}

test "two flashes before a reply don't make it early" {
  var light = readout()
  for time in [0.35, 0.36] { light.flip(time, 0.002) }
  expect judge_light(light).verdict() == :inconclusive
}

test "a flash in a pause is reported, and neither hides a long pause nor fails a good meter" {
  (pause, bits) = each((0.06, 1.0), (0.006, 0.7))
  var light = readout_selected()
  light.wait(0.25)
  light.send("\x021.8", 9600.0)
  time = light.now + pause / 2.0
  light.wait(pause)
  light.send("(12)!\r\n\x03\x00", 9600.0)
  light.flip(time, bits / 9600.0)
  expect judge_light(light).verdict() == :inconclusive

  // The DEL makes the checksum wrong, and so that NUL is listed too.
  expect decode(sampling.waveform(light), megahertz).glitches.map(glitch => glitch.kind)
    == [:flash, :flash]
}

test "a DEL or a NUL is no flash as the right checksum, or in a frame" {
  var light = readout(Meter { block: each("\x02(|)!\r\n\x27\x03\x7f", "\x02($)!\r\n\x03\x00") })
  open_mode_e(edit light)
  light.wait(just_over(250))
  for frame in [connect, frame_of([0x21, 0xff, 0xff, 0x00])] {
    light.send_bytes(frame, 9600.0, silence: 0.25)
  }

  expect judge_light(light).verdict() == :passed
}

test "a DEL or a NUL is a flash as the wrong checksum" {
  judgment = judge_light(readout(Meter { block: "\x02(12)!\r\n\x03" + each("\x7f", "\x00") }))
  expect reasons(judgment) == [:long_glitch, :disturbed]
}
