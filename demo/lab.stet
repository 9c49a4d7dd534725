// Prints a made-up recording to time the command on. It's twenty minutes at ten million samples a
// second (12 GB), with 120 sessions of mode C and ten stray pulses in each second.
import io
import random { Rng }
import ./checksums { with_checksum }
import ./light { Light }
import ./readout { Meter, readout }
import ./sensor { Sensor }

const session_seconds = 10

// A readout of about 8,000 characters. Its shorter stray pulses are runts, and the others spikes.
fn session(edit rng: Rng) -> Light {
  var block = "\x02"
  while block.size < 7980 {
    code = "{rng.between(1, 32)}.{rng.between(6, 9)}.{rng.below(5)}*{rng.below(16).zero_pad(2)}"
    block.add("{code}({rng.below(1_000_000).zero_pad(6)}.{rng.below(1000).zero_pad(3)}*kWh)\r\n")
  }

  block = with_checksum("{block}!\r\n\x03")
  var light = readout(Meter { clock: 0.998 + 0.004 * rng.float(), block })
  light.wait(F64(session_seconds) - light.now)
  for _ in 0..10 * session_seconds {
    light.flip((light.now - 0.001) * rng.float(), 1e-6 + 5e-6 * rng.float())
  }

  light
}

fn main() {
  var rng = random.new(1), sensor = Sensor(10_000_000, 2e-6, seed: 2)
  io.with_stdout(add => for _ in 0..120 { sensor.record(session(edit rng), add) })
}
