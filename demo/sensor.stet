// Makes up what a real sensor reads from the light: its edges settle slowly, and it's noisy.
import random { Rng }
import ./light { Light, sample_at }

const dark = 30.0
const lit = 220.0
const noise_counts = 3.0  // The standard deviation.
const stored_samples = 1 << 20

pub type Sensor {
  sample_rate: Int,
  rng: Rng,
  decay: F64,  // The share of a step that's left after one sample.
  brightness: F64 = dark,
  // Readings of steady dark and light, which are quicker to copy than to draw.
  settled: List<List<u8>>,
}

// `time_constant` is in seconds.
pub fn Sensor.new(sample_rate: Int, time_constant: F64, seed: Int) -> Sensor {
  var rng = random.new(seed)
  settled = [dark, lit].map(level => {
    List.filled_by(stored_samples, _ => reading(level, edit rng))
  })

  Sensor { sample_rate, rng, decay: (-1.0 / (time_constant * F64(sample_rate))).exp(), settled }
}

fn reading(brightness: F64, edit rng: Rng) -> u8 {
  u8((brightness + noise_counts * rng.normal()).round().to_int_clamped(0, 255))
}

// Passes the recording to `add` in pieces.
pub fn Sensor.record<E>(edit self, light: Light, add: fn([u8]) fails E) {
  var position = 0, settling = List<u8>()
  for index, time in light.changes + [light.now] {
    (end, target) = (sample_at(time, @sample_rate), [dark, lit][index % 2])
    settling.clear()
    while position < end and (@brightness - target).abs() > 0.5 {
      @brightness = target + (@brightness - target) * @decay
      settling.push(reading(@brightness, edit @rng))
      position += 1
    }

    add(settling)
    while position < end {
      stretch = @settled[index % 2][@rng.below(stored_samples)..].first_items(end - position)
      add(stretch)
      position += stretch.size
    }
  }
}
