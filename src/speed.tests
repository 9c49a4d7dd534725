import /demo/light { Light }
import ./sampling { megahertz }

fn estimated_baud(light: Light, expected: Baud = 300) -> F64? {
  waveform = sampling.waveform(light)
  estimator = Estimator { sample_rate: megahertz, sample_count: waveform.sample_count }
  bit = try estimator.estimate(waveform.edges, [bit_at(expected, megahertz)])
  F64(megahertz) / bit
}

type AnyRate = Int where 200 <= it <= 40_000

test "finds any rate to half a percent, whatever is expected" (rate: AnyRate, expected: Baud) {
  var light = Light()
  light.send("/?!\r\n", F64(rate))
  expect estimated_baud(light, expected) is some(found) and ratio(found, F64(rate)) < 1.005
}

test "an expected speed that makes a clean character of each slow pulse isn't chosen" {
  var light = Light()
  light.send("/?!\r\n", 200.0)
  expect estimated_baud(light, 900)?.to_fixed(0) == "200"
}

test "a slow character isn't taken for a row of NULs at eight times the speed" {
  var light = Light()
  for byte in "/?!\r\n".bytes {
    light.send([byte], 300.0)
    light.wait(0.03)
  }

  expect estimated_baud(light, 2400)?.to_fixed(0) == "300"
}

test "spikes aren't mistaken for bits" {
  var light = Light()
  light.send("/ABC5\r\n", 2400.0)
  for index in 0..60 { light.flip(0.1 + (F64(index) + 0.5) / 2400.0, 0.000_02) }
  expect estimated_baud(light) is some(found) and ratio(found, 2400.0) < 1.001
}

test "one character confirms an expected speed, but no other" {
  var light = Light()
  light.send([6], 1200.0)
  expect estimated_baud(light, 1200)?.to_fixed(0) == "1200"
  expect estimated_baud(light, 300) is none
}

test "a hum and a train of flashes have no bit rate" {
  var light = Light()
  light.wait(1.0)
  period = each(0.0002, 0.005)
  for index in 0..100 { light.flip(0.1 + F64(index) * period, 0.0001) }
  expect estimated_baud(light) is none
}

test "the nearest speed goes by ratio" {
  expect nearest(standard_speeds, 420.0) == 300
  expect nearest(standard_speeds, 430.0) == 600
  expect nearest([300, 9600], 2400.0) == 9600
}

test "once there's enough for an estimate, more samples don't change it" {
  // The trial's edges run out with this character's last, well before its stop bit.
  var light = Light()
  light.send_bytes([0xf5], 300.0)
  for index in 0..509 { light.flip(0.1012 + F64(index) * 2e-6, 1e-7) }
  edges = sampling.waveform(light, 10 * megahertz).edges
  expect edges.size == trial_edges

  final = Estimator { sample_rate: 10 * megahertz, sample_count: 1 << 40 }
  early = Estimator {
    ..final,
    sample_count: edges[edges.size - 1].after + each(1, 100_000, 2_000_000),
  }

  expected = [bit_at(300, final.sample_rate)]
  expect final.has_enough(edges) and final.estimate(edges, expected) is not none
  if early.has_enough(edges) {
    expect early.estimate(edges, expected) == final.estimate(edges, expected)
  }
}
