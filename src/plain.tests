// The plain sample-by-sample pass that SPEC.md compares with. It calls none of the command's code.
import ./edges { Edge, Glitch, Line, Waveform }

pub fn waveform(samples: [u8], low: u8 = 96, high: u8 = 160) -> Waveform {
  var found = Waveform { sample_count: samples.size }
  var was_lit: Bool? = none
  var last_certain = -1
  for position, sample in samples {
    if low < sample < high { continue }
    is_lit = sample >= high
    if was_lit == (not is_lit) {
      to: Line = if is_lit { :active } else { :idle }
      found.edges.push(Edge { before: last_certain, after: position, to })
    } else if last_certain + 1 < position {
      found.runts.push(Glitch { kind: :runt, start: last_certain + 1, end: position })
    }

    was_lit = is_lit
    last_certain = position
  }

  if last_certain + 1 < samples.size {
    found.runts.push(Glitch { kind: :runt, start: last_certain + 1, end: samples.size })
  }

  found
}

// A receiver that's told the length of a bit, and looks at the sample in the middle of each.
pub fn bytes(samples: [u8], bit: F64, low: u8 = 96, high: u8 = 160) -> List<u8> {
  var received = List<u8>(), is_lit = false, next_bit = 0, value = 0
  var start: Int? = none
  for position, sample in samples {
    if sample <= low or sample >= high { is_lit = sample >= high }
    if start is none and is_lit { (start, next_bit, value) = (position, 0, 0) }
    began = start else continue
    if F64(position - began) < (F64(next_bit) + 0.5) * bit { continue }
    if next_bit == 9 {
      received.push(u8(value))
      start = none
    } else if next_bit > 0 and not is_lit {
      value += 1 << (next_bit - 1)
    }

    next_bit += 1
  }

  received
}
