// A helper for tests that need long recordings, but not their samples.
import /demo/light { Light, sample_at }
import ./edges { Edge, Waveform }

// At this rate, a position is a time in microseconds.
pub const megahertz = 1_000_000

pub fn waveform(light: Light, sample_rate: Int = megahertz) -> Waveform {
  var edges = List<Edge>()
  for index, time in light.changes {
    after = sample_at(time, sample_rate)
    edges.push(Edge { before: after - 1, after, to: if index % 2 == 0 { :active } else { :idle } })
  }

  Waveform { sample_count: sample_at(light.now, sample_rate), edges }
}
