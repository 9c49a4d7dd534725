// Reads one character: a start bit, eight bits with the lowest first, and a stop bit.
import ./spikes { Cursor, Span, Transition }

pub const character_bits = 10
const stop_position = character_bits - 1

// A transition, and the number of the character's bits that came before it.
pub data Boundary { position: Int, transition: Transition }

pub type Ending =
  | stopped  // The line was idle for the stop bit.
  | no_stop_bit
  | cut_off  // The recording ended first.

// Its pulses aren't part of it, so that reading one allocates nothing.
pub data Character { raw: u8, ending: Ending, start: Transition, last: Boundary, pulse_count: Size }

// A light or dark pulse within a character. It begins where the one before it ends.
pub data Pulse { end: Span, bits: Int }

// The first sample that's certainly after the character's last transition.
pub fn Character.settled(self) -> Size { @last.transition.latest }

pub fn Character.has_even_parity(self) -> Bool { @raw.count_ones() % 2 == 0 }

// The seven bits before the parity bit.
pub fn Character.ascii(self) -> u8 { @raw & 0x7f }

pub fn Character.is_one_pulse(self) -> Bool { @pulse_count <= 1 }

// The average length of a bit in samples, or none if no character is whole.
pub fn average_bit(characters: [Character]) -> F64? {
  var samples = 0.0, bits = 0
  for character in characters {
    if character.ending is not :stopped { continue }
    samples += character.last.transition.time - character.start.time
    bits += character.last.position
  }

  if bits == 0 { none } else { samples / F64(bits) }
}

// Reads the character whose start bit begins at `start`. Each pulse is rounded to whole bits by
// itself, so a bit of the wrong length doesn't shift those after it. `on_pulse` gets each
// pulse's end, and its number of bits.
pub inline fn read_character(
  edit cursor: Cursor,
  start: Transition,
  bit: F64,
  sample_count: Size,
  on_pulse: fn(Transition, Int),
) -> Character {
  var last = Boundary { position: 0, transition: start }
  var pulse_count: Size = 0, raw: u8 = 0xff
  loop {
    is_active = last.transition.to is :active
    middle_of_stop = last.transition.time + (F64(stop_position - last.position) + 0.5) * bit

    // An active line is followed to its end, so that the next character begins from idle.
    deadline = if is_active { F64.infinity() } else { middle_of_stop }
    next = cursor.transition_before(deadline, bit) else {
      ending: Ending = if last.position > stop_position {
        :no_stop_bit
      } else if deadline > F64(sample_count) {
        :cut_off
      } else {
        :stopped
      }

      return Character { raw, ending, start, last, pulse_count }
    }

    bits =
      ((next.time - last.transition.time) / bit).round().to_int() else panic("a bit has a length")
    if is_active {
      raw &= ~(data_bits_before(last.position + bits) ^ data_bits_before(last.position))
    }

    last = Boundary { position: last.position + bits, transition: next }
    pulse_count += 1
    on_pulse(next, bits)
  }
}

inline fn data_bits_before(position: Int) -> u8 {
  u8(((1 << min(position, stop_position)) - 1) >> 1)
}
