// Prints a made-up recording, at 2,000,000 samples a second, of a meter that's close to its limits.
import io
import ./readout { Meter, readout }

fn main() {
  var light = readout(Meter { clock: 0.98 })
  light.flip(0.555, 4e-6)
  io.with_stdout(add => light.record(2_000_000, 2, add))
}
