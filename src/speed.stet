// Estimates the bit rate, by trying to read the next few characters at each likely bit length.
import ./characters { Boundary, Character, average_bit, character_bits, read_character }
import ./edges { Edge, Glitch }
import ./spikes { Cursor }

pub type Baud = Int where 300 <= it <= 115_200
pub type SampleRate = Int where it >= 1

pub const standard_speeds: List<Baud> = [
  300, 600, 1200, 2400, 4800, 9600, 19_200, 38_400, 57_600, 115_200,
]

// The standard has at least so many seconds between a message and its reply.
pub const shortest_turnaround = 0.02

const trial_characters = 5  // The shortest request, "/?!" and CR LF, has five.
const trial_edges = 1024    // This bounds the work that noise can cause.
const guessed_pulses = 12   // One of so many pulses is nearly always a single bit.

// A character's own bit length confirms one that's within this ratio of it. Any further off, the
// two would be over half a bit apart by the stop bit, so the bits may have been miscounted.
const exact_ratio = 1.06

// The largest Size. A recording of so many samples cuts no character off.
const endless: Size = 1 << 56

// The length of a bit, in samples.
pub fn bit_at(baud: Baud, sample_rate: SampleRate) -> F64 { F64(sample_rate) / F64(baud) }

// No bit length that's tried or used is longer than this. A guess is at most two bits of the
// slowest speed, and no pulse is over one and a half times the bits that it's rounded to.
pub fn longest_bit(sample_rate: SampleRate) -> F64 { 4.0 * bit_at(standard_speeds[0], sample_rate) }

// The larger of two lengths or rates, divided by the smaller.
pub fn ratio(a: F64, b: F64) -> F64 {
  if a > b { a / b } else { b / a }
}

pub fn nearest(speeds: [Baud], measured: F64) -> Baud {
  speeds.min_by(baud => ratio(F64(baud), measured)) else panic("there's a speed to choose")
}

pub data Estimator { sample_rate: SampleRate, sample_count: Size, has_parity: Bool = true }

data TimedPulse { end: F64, bits: Int }

// What one bit length made of the edges.
data Trial {
  clean: List<Character> = [],
  begins_exactly: Bool = false,  // Its first character leaves no doubt about the length.

  // These stop at the first gap that could end a message, since the next may have another speed.
  // Pulses within characters are what count, since too short a bit makes a character of each pulse.
  clean_pulses: Int = 0,
  spike_count: Int = 0,
}

// Whether an estimate would be the same if more edges and samples followed these.
pub fn Estimator.has_enough(self, edges: [Edge]) -> Bool {
  last = edges.get(trial_edges - 1) else return false
  F64(last.after) + F64(character_bits) * longest_bit(@sample_rate) <= F64(@sample_count)
}

// With enough, a trial has all of its edges, and reaches the stop bit after any of them.
pub proof fn enough_reaches_stop(
  estimator: Estimator,
  edges: [Edge],
  index: Size,
  last: Boundary,
  bit: F64,
) {
  require estimator.has_enough(edges), index < trial_edges
  require 0 <= last.position <= 9, 0.0 <= bit <= longest_bit(estimator.sample_rate)
  claim edges.size >= trial_edges
  claim if last.transition.is_at(edges[index])
      and edges[index].after <= edges[trial_edges - 1].after <= 1 << 48 {
    last.middle_of_stop(bit) <= F64(estimator.sample_count)
  }
}

// Returns the bit length of the characters that begin at the first edge, or none if none do.
//
// One clean character confirms an `expected` length. Any other has to be convincing, since a few
// glitches look like a character at some speed or other. A tie goes to the earlier length.
pub fn Estimator.estimate(self, edges: [Edge], expected: [F64]) -> F64? {
  window = edges.first_items(trial_edges)
  var best = Trial {}
  for bit in expected {
    trial = @try_bit(window, bit)
    if trial.score() > best.score() { best = trial }
    if best.begins_exactly { return average_bit(best.clean) }
  }

  for bit in @guesses(window) {
    trial = @try_bit(window, bit)
    if trial.is_convincing() and trial.score() > best.score() { best = trial }
  }

  average_bit(best.clean)
}

// The next character, going by a trial's edges alone, and not by how many samples have been read.
pub fn first_character(edges: [Edge], bit: F64) -> Character? {
  var cursor = Cursor(edges.first_items(trial_edges))
  start = try cursor.transition_before(F64.infinity(), bit)
  read_character(edit cursor, start, bit, endless, (_, _) => {})
}

// The standard bit lengths and, for a sender that's far from them all, those of the next pulses.
fn Estimator.guesses(self, edges: [Edge]) -> List<F64> {
  var guesses = standard_speeds.map(baud => bit_at(baud, @sample_rate))
  (longest, shortest) = (guesses[0] * 2.0, guesses[guesses.size - 1] / 2.0)
  for index in 1..min(edges.size, guessed_pulses + 1) {
    width = edges[index].middle() - edges[index - 1].middle()
    if shortest <= width <= longest and not guesses.has(width) { guesses.push(width) }
  }

  guesses
}

fn Estimator.try_bit(self, edges: [Edge], bit: F64) -> Trial {
  require bit <= longest_bit(@sample_rate)

  if edges.first()?.to != :active { return Trial {} }

  var cursor = Cursor(edges), trial = Trial {}, pulses = List<TimedPulse>()
  var last_time = cursor.next_time(), is_past_gap = false
  for count in 1..=trial_characters {
    // No spike may come first, or a slow trial would pass over a whole fast message.
    next = if count == 1 {
      cursor.advance(bit)
    } else {
      cursor.transition_before(F64.infinity(), bit)
    }

    start = next else break
    if (start.time - last_time) / F64(@sample_rate) >= shortest_turnaround { is_past_gap = true }
    pulses.clear()
    character = read_character(edit cursor, start, bit, @sample_count, (end, bits) => {
      pulses.push(TimedPulse { end: end.time, bits })
    })

    last_time = character.last.transition.time

    // With no parity to give it away, the flag that begins a fast frame can be read a bit short.
    // Its pulses are then just a third of a bit out.
    tolerance = if count == 1 and not @has_parity { 0.25 } else { 1.0 / 3.0 }
    if @is_clean(character, pulses, tolerance) and not is_riddled(character, cursor.spikes) {
      if count == 1 { trial.begins_exactly = is_exact(character, bit) }

      trial.clean.push(character)
    }

    if not is_past_gap {
      trial.clean_pulses = trial.clean.sum(clean => clean.pulse_count)
      trial.spike_count = cursor.spikes.count(spike => F64(spike.start) < last_time)
    }

    if count - trial.clean.size == 2 { break }
  }

  trial
}

// Whether a character is undamaged, with each pulse within `tolerance` of a whole number of bits.
fn Estimator.is_clean(self, character: Character, pulses: [TimedPulse], tolerance: F64) -> Bool {
  if character.ending is not :stopped or (@has_parity and not character.has_even_parity()) {
    return false
  }

  bit = own_bit(character)
  var start = character.start.time
  for pulse in pulses {
    if ((pulse.end - start) / bit - F64(pulse.bits)).abs() > tolerance { return false }
    start = pulse.end
  }

  true
}

// One pulse fits too many lengths to count.
fn is_exact(character: Character, bit: F64) -> Bool {
  not character.is_one_pulse() and ratio(own_bit(character), bit) < exact_ratio
}

fn own_bit(character: Character) -> F64 {
  last = character.last
  (last.transition.time - character.start.time) / F64(last.position)
}

// Whether spikes fill over an eighth of a character, as when a faster message is taken for one.
fn is_riddled(character: Character, spikes: [Glitch]) -> Bool {
  (start, end) = (character.start.earliest, character.last.transition.latest)
  filled = spikes.sum(spike => if start < spike.start < end { spike.end - spike.start } else { 0 })
  filled * 8 > end - start
}

// Lone pulses don't count, and nor does one repeated character, which is how a hum decodes.
fn Trial.is_convincing(self) -> Bool {
  @clean.count(character => not character.is_one_pulse()) >= 3
    and @clean.size >= trial_characters - 1
    and @clean.any(character => character.raw != @clean[0].raw)
}

fn Trial.score(self) -> (Int, Int) { (@clean_pulses, -@spike_count) }
