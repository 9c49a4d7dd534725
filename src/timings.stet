// What the judge's claims say is measured, and in which row.
part of judge

// Whether this row is the one that judges its check of such a message.
spec fn applies(all_rows: [Row], index: Int, profile: Profile) -> Bool {
  all_rows.get(index) is some(row) and rows.find(all_rows, row.check, profile) == index
}

// What a row gets from the first `count` characters of one of the meter's messages.
spec fn timings_for(
  all_rows: [Row],
  index: Int,
  passage: Passage,
  count: Int,
  sample_rate: SampleRate,
) -> [Interval] {
  require 0 <= count <= passage.characters.size

  if not applies(all_rows, index, passage.message.profile()) { return [] }
  timings(all_rows[index].check, passage, count, sample_rate)
}

// Whether these have the earlier tallies' titles and limits, and all of their measurements.
spec fn carries_on(tallies: [Tally], earlier: [Tally]) -> Bool {
  tallies.size == earlier.size and every index, tally in earlier {
    tallies[index].check == tally.check
      and tallies[index].exception == tally.exception
      and tallies[index].limit == tally.limit
      and tally.added.is_prefix_of(tallies[index].added)
  }
}

// The check that times the wait for what's due.
spec fn check_for(due: Due) -> Check? {
  if due is :nothing { return none }
  if due is :mode_a_data | :mode_d_data | :possible_mode_d_data { :pause } else { :reply_delay }
}

// The wait for this message, if it's one that the row times. It belongs to the previous message.
spec fn waits(
  all_rows: [Row],
  index: Int,
  previous: Message?,
  passage: Passage,
  sample_rate: SampleRate,
) -> [Interval] {
  message = previous else return []
  if not applies(all_rows, index, message.profile(passage.message)) { return [] }
  if check_for(message.due) != all_rows[index].check or not answers(passage, message.due) {
    return []
  }

  silence_after(message.last_character, passage.message.start, sample_rate)
}

// What `check` measures in the first `count` characters of a message.
spec fn timings(check: Check, passage: Passage, count: Int, sample_rate: SampleRate) -> [Interval] {
  require 0 <= count <= passage.characters.size

  if count == 0 { return [] }
  timings(check, passage, count - 1, sample_rate)
    + timings_at(check, passage, count - 1, sample_rate)
}

spec fn timings_at(
  check: Check,
  passage: Passage,
  index: Int,
  sample_rate: SampleRate,
) -> [Interval] {
  require 0 <= index < passage.characters.size

  (character, baud) = (passage.characters[index], passage.message.baud)
  if not is_intact(character, passage.message.kind) { return [] }
  if check is :bit_length {
    return pulse_lengths(character.start.span(), pulses_at(passage, index), baud, sample_rate)
  }

  next = passage.characters.get(index + 1) else return []
  if next.disturbance is not none { return [] }
  idle = Pulse { end: next.start.span(), bits: 10 - character.last.position.clamp(0, 10) }
  match check {
    :stop_bit => pulse_length(character.last.transition.span(), idle, baud, sample_rate)
    :pause => silence_after(character, next.start, sample_rate)
    :bit_length | :reply_delay => []
  }
}

spec fn pulses_at(passage: Passage, index: Int) -> [Pulse] {
  require 0 <= index < passage.characters.size

  first = passage.characters[..index].sum(character => character.pulse_count)
  end = first + passage.characters[index].pulse_count
  if 0 <= first and end <= passage.pulses.size { passage.pulses[first..end] } else { [] }
}

spec fn pulse_lengths(
  start: Span,
  pulses: [Pulse],
  baud: Baud,
  sample_rate: SampleRate,
) -> [Interval] {
  last = pulses.last() else return []
  earlier = pulses[..pulses.size - 1]
  pulse_lengths(start, earlier, baud, sample_rate)
    + pulse_length(earlier.last()?.end else start, last, baud, sample_rate)
}

// These two give one measurement. They give none only where the judge would panic.
spec fn pulse_length(from: Span, pulse: Pulse, baud: Baud, sample_rate: SampleRate) -> [Interval] {
  if not (1 <= pulse.bits <= 10) { return [] }
  [measure.bit_length(from, pulse.end, pulse.bits, baud, sample_rate)]
}

spec fn silence_after(
  character: Character,
  next: Transition,
  sample_rate: SampleRate,
) -> [Interval] {
  if not (1 <= character.last.position < 10) { return [] }
  [measure.silence(character.start, character.last, next, sample_rate)]
}
