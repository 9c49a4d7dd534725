// The plain sample-by-sample pass that SPEC.md compares with. It calls none of the command's code.
import ./edges { Edge, Glitch, Line, Waveform }

pub fn waveform(samples: [u8], low: u8 = 96, high: u8 = 160) -> Waveform {
  var found = Waveform { sample_count: samples.size }
  var was_lit: Bool? = none
  var last_certain = -1
  for position, sample in samples {
    if low < sample < high { continue }
    is_lit = sample >= high
    if was_lit == (not is_lit) {
      to: Line = if is_lit { :active } else { :idle }
      found.edges.push(Edge { before: last_certain, after: position, to })
    } else if last_certain + 1 < position {
      found.runts.push(Glitch { kind: :runt, start: last_certain + 1, end: position })
    }

    was_lit = is_lit
    last_certain = position
  }

  if last_certain + 1 < samples.size {
    found.runts.push(Glitch { kind: :runt, start: last_certain + 1, end: samples.size })
  }

  found
}
