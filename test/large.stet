// Runs the built program on full-sized recordings. Other tests run vector code a lane at a time, so
// this is what tries the real instructions.
import error
import exec
import io
import random
import /demo/checksums { with_checksum }
import /demo/readout { Meter, readout }
import /demo/sensor { Sensor }

const lab = `{"bit_length_percent": {"min": 97, "max": 103}, "pause_ms": {"max": 5}, "reply_delay_ms": {"min": 200}}`

fn check(is_true: Bool, what: Str) {
  if not is_true { fail error.other("expected {what}") }
}

fn plain_edges(samples: [u8]) -> Text {
  var listing = "", last_certain = 0
  var was_lit: Bool? = none
  for position, sample in samples {
    if 96 < sample < 160 { continue }
    is_lit = sample >= 160
    if was_lit == (not is_lit) {
      listing.add("{last_certain} {position} {if is_lit { "active" } else { "idle" }}\n")
    }

    (was_lit, last_certain) = (is_lit, position)
  }

  listing
}

// Its pages are worded on several cores.
fn lists_glitches_in_order(report: Str) -> Bool {
  (_, some(section)) = report.cut_text("\nGlitches: ") else return false
  lines = section.cut_text("\n\n").0.lines()
  positions = lines[1..].filter_map(line => (try line.cut_text("(sample ").1).cut(')').0.to_int())
  positions.size > 100_000 and lines[0].to_int() == positions.size and positions.is_sorted()
}

fn main() {
  program = Env.get("PROGRAM") else panic("PROGRAM is set")
  io.save("lab.json", lab, durable: false)

  var rng = random.new(1)
  noise = rng.bytes(4_500_017)  // That's more than one core's part.
  io.save("noise.bin", noise, durable: false)
  listed = exec.output("{program} edges noise.bin", timeout: 2m)
  check(listed == plain_edges(noise), "the plain pass's edges")

  noisy =
    exec.run("{program} judge noise.bin --sample-rate 10000000 --limits lab.json", timeout: 2m)
  check(noisy.status == :exited(3), "noise to be inconclusive")
  check(lists_glitches_in_order(noisy.unchecked_output.utf8_lossy()), "every glitch, in order")

  var sensor = Sensor(10_000_000, 2e-6, seed: 1), sensed = List<u8>()
  sensor.record(readout(), samples => sensed.extend(samples))
  io.save("sensed.bin", sensed, durable: false)
  chattering = exec.output("{program} edges sensed.bin", timeout: 2m)
  check(chattering == plain_edges(sensed), "the plain pass's edges, where they chatter")

  // This is 24 seconds at ten million samples a second, with a spike of one sample in each line.
  line = "1.8.0(001234.5*kWh)\r\n"
  var light = readout(Meter { block: with_checksum("\x02{line.repeat(1000)}!\r\n\x03") })
  for index in 0..1000 {
    light.flip(1.590_050_05 + F64(index * line.size) / 960.0, 1e-7)
  }

  io.save_with("long.bin", durable: false, add => light.record(10_000_000, 0, add))

  report =
    exec.output("{program} judge long.bin --sample-rate 10000000 --limits lab.json", timeout: 2m)
  check(report.count("1.8.0(001234.5*kWh)<CR><LF>") == 1000, "every line to be decoded")
  check(report.count("spike of 1 sample, in message 4") == 1000, "every spike to be reported")
  check(report.ends_with("Verdict: pass\n"), "a pass")
}
