// Reads one character: a start bit, eight bits with the lowest first, and a stop bit.
import ./bounds { Outline, Pulse, Span }
import ./edges { Glitch }
import ./spikes { Cursor, Transition, count_out_of_reach }

pub const character_bits = 10
const stop_position = character_bits - 1

// A transition, and the number of the character's bits that came before it.
pub data Boundary { position: Int, transition: Transition }

// When the middle of the stop bit is due, if this is the character's last transition.
pub inline fn Boundary.middle_of_stop(self, bit: F64) -> F64 {
  @transition.time + (F64(stop_position - @position) + 0.5) * bit
}

pub type Ending =
  | stopped  // The line was idle for the stop bit.
  | no_stop_bit
  | cut_off  // The recording ended first.

// How a glitch may have changed a character that still decodes.
pub type Disturbance =
  | flash  // It may be nothing else.
  | spike  // One of its edges may really be the far side of a spike.

// Its pulses aren't part of it, so that reading one allocates nothing.
pub data Character {
  raw: u8,
  ending: Ending,
  start: Transition,
  last: Boundary,
  pulse_count: Size,
  disturbance: Disturbance? = none,
}

// The first sample that's certainly after the character's last transition.
pub fn Character.settled(self) -> Size { @last.transition.latest }

pub fn Character.has_even_parity(self) -> Bool { @raw.count_ones() % 2 == 0 }

// The seven bits before the parity bit.
pub fn Character.ascii(self) -> u8 { @raw & 0x7f }

pub fn Character.is_one_pulse(self) -> Bool { @pulse_count <= 1 }

// Marks the character as disturbed, if the `recent` spikes may have moved one of its edges.
pub inline fn Character.allowing_for(
  self,
  recent: [Glitch],
  pulses: [Pulse],
  bit: F64,
) -> Character {
  near = recent[count_out_of_reach(recent, @start.time, bit)..]
  if near.is_empty() { return self }

  outline = Outline { start: @start.span(), pulses, spikes: near, bit }
  if not outline.is_suspect() { return self }

  // The wait before it is still timed.
  Span { earliest, latest } = outline.widened_start()
  start = Transition { ..@start, earliest, latest }
  Character { ..self, start, disturbance: :spike }
}

// The average length of a bit in samples, or none if no character is whole.
pub fn average_bit(characters: [Character]) -> F64? {
  var samples = 0.0, bits = 0
  for character in characters {
    if character.ending is not :stopped { continue }
    samples += character.last.transition.time - character.start.time
    bits += character.last.position
  }

  if bits == 0 { none } else { samples / F64(bits) }
}

// The whole bits from `start` to the last of the transitions that follow it.
spec fn position_of(start: Transition, later: [Transition], bit: F64) -> Int {
  last = later.last() else return 0
  earlier = later[..later.size - 1]
  bits = ((last.time - (earlier.last() else start).time) / bit).round().to_int() else 0
  position_of(start, earlier, bit) + bits
}

// Whether one of the pulses between those transitions is active, and has this bit in it.
spec fn is_lit(position: Int, start: Transition, later: [Transition], bit: F64) -> Bool {
  if later.is_empty() { return false }
  earlier = later[..later.size - 1]
  is_within = position_of(start, earlier, bit) <= position < position_of(start, later, bit)
  is_lit(position, start, earlier, bit) or (is_within and (earlier.last() else start).to is :active)
}

// Reads the character whose start bit begins at `start`. Each pulse is rounded to whole bits by
// itself, so a bit of the wrong length doesn't shift those after it. `on_pulse` gets each
// pulse's end, and its number of bits.
pub inline fn read_character(
  edit cursor: Cursor,
  start: Transition,
  bit: F64,
  sample_count: Size,
  on_pulse: fn(Transition, Int),
) -> Character {
  // Each data bit is 0 exactly if the line was active for it, going by the transitions that it
  // took.
  claim (old cursor.transitions).size + result.pulse_count == cursor.transitions.size
  claim result.is_made_of(start, cursor.transitions[(old cursor.transitions).size..], bit)

  // It only counts as stopped if the line was idle again in time for the stop bit.
  claim if result.ending is :stopped {
    result.last.position <= 9 and result.last.transition.to is :idle
  }

  // The number of samples only matters if they end before an idle line's stop bit.
  claim if result.ending is :cut_off and result.last.transition.to is :idle {
    result.last.position <= 9 and result.last.middle_of_stop(bit) > F64(sample_count)
  }

  claim cursor.follows(old cursor)

  spec var later: List<Transition> = []
  var last = Boundary { position: 0, transition: start }
  var pulse_count: Size = 0, raw: u8 = 0xff
  loop {
    invariant identical(last.transition, later.last() else start)
      and last.position == position_of(start, later, bit)

    is_active = last.transition.to is :active

    // An active line is followed to its end, so that the next character begins from idle.
    deadline = if is_active { F64.infinity() } else { last.middle_of_stop(bit) }
    next = cursor.transition_before(deadline, bit) else {
      ending: Ending = if last.position > stop_position {
        :no_stop_bit
      } else if deadline > F64(sample_count) {
        :cut_off
      } else {
        :stopped
      }

      return Character { raw, ending, start, last, pulse_count }
    }

    bits =
      ((next.time - last.transition.time) / bit).round().to_int() else panic("a bit has a length")
    if is_active {
      raw &= ~data_bits_between(last.position, last.position + bits)
    }

    spec later = later + [next]
    last = Boundary { position: last.position + bits, transition: next }
    pulse_count += 1
    on_pulse(next, bits)
  }
}

spec fn Character.is_made_of(self, start: Transition, later: [Transition], bit: F64) -> Bool {
  identical(@start, start)
    and identical(@last.transition, later.last() else start)
    and @last.position == position_of(start, later, bit)
    and every index in 0..8 { has_bit(@raw, index) != is_lit(index + 1, start, later, bit) }
}

inline fn data_bits_between(from: Int, to: Int) -> u8 {
  require 0 <= from <= to
  claim every index in 0..8 { has_bit(result, index) == (from <= index + 1 < to) }

  data_bits_before(to) ^ data_bits_before(from)
}

inline fn data_bits_before(position: Int) -> u8 {
  u8(((1 << min(position, stop_position)) - 1) >> 1)
}
