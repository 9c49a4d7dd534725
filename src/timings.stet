// What the judge's claims hold it to: README.md's rules on what's measured and what may pass.
part of judge

// Whether this row is the one that judges its check of such a message.
spec fn applies(all_rows: [Row], index: Int, profile: Profile) -> Bool {
  all_rows.get(index) is some(row) and rows.find(all_rows, row.check, profile) == index
}

// What a row gets from the first `count` characters of one of the meter's messages.
spec fn timings_for(
  all_rows: [Row],
  index: Int,
  passage: Passage,
  count: Int,
  sample_rate: SampleRate,
) -> [Interval] {
  require 0 <= count <= passage.characters.size

  if not applies(all_rows, index, passage.message.profile()) { return [] }
  timings(all_rows[index].check, passage, count, sample_rate)
}

// Whether a bound has been tried on any of this check's measurements.
spec fn Judgment.has_judged(self, check: Check) -> Bool {
  any tally in @tallies {
    tally.check == check and tally.limit.is_set() and not tally.added.is_empty()
  }
}

// Whether nothing so far will be listed as not judged.
spec fn Judge.is_clear(self) -> Bool { @doubts.is_empty() and @long_glitches.is_empty() }

// Whether these have the earlier tallies' titles and limits, and all of their measurements.
spec fn carries_on(tallies: [Tally], earlier: [Tally]) -> Bool {
  tallies.size == earlier.size and every index, tally in earlier {
    tallies[index].check == tally.check
      and tallies[index].exception == tally.exception
      and tallies[index].limit == tally.limit
      and tally.added.is_prefix_of(tallies[index].added)
  }
}

spec fn is_sound(character: Character, kind: Kind) -> Bool {
  character.ending is :stopped
    and character.disturbance is none
    and (kind is :frame or character.raw.count_ones() % 2 == 0)
}

spec fn is_legible(passage: Passage, sample_rate: SampleRate) -> Bool {
  message = passage.message
  message.kind is not :garbled
    and message.sender is not :unknown
    and not message.is_unfinished
    and protocol.has_right_checksum(passage.characters, message.kind)
    and sample_rate >= 4 * message.baud
    and every character in passage.characters { is_sound(character, message.kind) }
}

// Whether a message has the wrong checksum, though it's finished and no character of it is listed.
spec fn is_whole_but_wrong(passage: Passage) -> Bool {
  message = passage.message
  not message.is_unfinished
    and not protocol.has_right_checksum(passage.characters, message.kind)
    and every character in passage.characters { is_sound(character, message.kind) }
}

// Where a wrong checksum is listed.
spec fn checksum_doubts(doubts: [Doubt]) -> [Size] {
  doubts.filter(doubt => doubt.reason is :wrong_checksum).map(doubt => doubt.position)
}

// Whether this is what the meter owed.
spec fn answers(passage: Passage, due: Due) -> Bool {
  (kind, is_from_meter) = (passage.message.kind, passage.message.sender is :meter)
  match due {
    :nothing => false
    :reply | :repeat => is_from_meter
    :block => is_from_meter and kind is :block | :garbled
    :block_or_nak =>
      is_from_meter and (kind is :block | :garbled or protocol.says(passage.characters, 0, 0x15))
    :frame => is_from_meter and kind is :frame | :garbled
    :mode_a_data | :mode_b_data | :mode_d_data => kind is :block | :text
    :possible_mode_d_data =>
      protocol.says(passage.characters, 0, '\r') and protocol.says(passage.characters, 1, '\n')
  }
}

// Whether the meter owes nothing after this message, or nothing that can be told from mode C.
spec fn may_end(previous: Message?) -> Bool {
  (previous?.due else :nothing) is :nothing | :possible_mode_d_data
}

spec fn owes_data(previous: Message?) -> Bool {
  (previous?.due else :nothing) is :block | :block_or_nak | :mode_a_data | :mode_b_data
    | :mode_d_data
}

spec fn may_follow(passage: Passage, previous: Message?) -> Bool {
  due = previous?.due else :nothing
  may_end(previous)
    or answers(passage, due)
    or (due is :repeat and passage.message.kind is :frame)
    or (due is :mode_d_data and passage.message.kind is :option_select)
}

// Whether it's the reader's, and has no character that's listed as not judged.
spec fn is_try(passage: Passage) -> Bool {
  passage.message.sender is :reader
    and every character in passage.characters { is_sound(character, passage.message.kind) }
}

spec fn Judge.is_copied_by(self, passage: Passage) -> Bool {
  is_try(passage)
    and @tries.last is some(bytes)
    and bytes == passage.characters.map(character => character.raw)
}

spec fn Judge.has_kept_try(self, passage: Passage) -> Bool {
  if is_try(passage) { @is_copied_by(passage) } else { @tries.last is none }
}

// Whether this message shows that the previous one is tried again, is among its run's first, and
// made no data due.
spec fn Judge.is_excused_by(self, passage: Passage) -> Bool {
  is_unanswered = @wait_check is not none and not may_follow(passage, @previous)
  is_unanswered
    and not owes_data(@previous)
    and @is_copied_by(passage)
    and @tries.excused_in_run < @tries.retries
}

// The check that times the wait for what's due.
spec fn check_for(due: Due) -> Check? {
  if due is :nothing { return none }
  if due is :mode_a_data | :mode_d_data | :possible_mode_d_data { :pause } else { :reply_delay }
}

// The wait for this message, if it's one that the row times. It belongs to the previous message.
spec fn waits(
  all_rows: [Row],
  index: Int,
  previous: Message?,
  passage: Passage,
  sample_rate: SampleRate,
) -> [Interval] {
  message = previous else return []
  if not applies(all_rows, index, message.profile(passage.message)) { return [] }
  if check_for(message.due) != all_rows[index].check or not answers(passage, message.due) {
    return []
  }

  silence_after(message.last_character, passage.message.start, sample_rate)
}

// What `check` measures in the first `count` characters of a message.
spec fn timings(check: Check, passage: Passage, count: Int, sample_rate: SampleRate) -> [Interval] {
  require 0 <= count <= passage.characters.size

  if count == 0 { return [] }
  timings(check, passage, count - 1, sample_rate)
    + timings_at(check, passage, count - 1, sample_rate)
}

spec fn timings_at(
  check: Check,
  passage: Passage,
  index: Int,
  sample_rate: SampleRate,
) -> [Interval] {
  require 0 <= index < passage.characters.size

  (character, baud) = (passage.characters[index], passage.message.baud)
  if not is_sound(character, passage.message.kind) { return [] }
  if check is :bit_length {
    return pulse_lengths(character.start.span(), pulses_at(passage, index), baud, sample_rate)
  }

  next = passage.characters.get(index + 1) else return []
  if next.disturbance is not none { return [] }
  idle = Pulse { end: next.start.span(), bits: 10 - character.last.position.clamp(0, 10) }
  match check {
    :stop_bit => pulse_length(character.last.transition.span(), idle, baud, sample_rate)
    :pause => silence_after(character, next.start, sample_rate)
    :bit_length | :reply_delay => []
  }
}

spec fn pulses_at(passage: Passage, index: Int) -> [Pulse] {
  require 0 <= index < passage.characters.size

  first = passage.characters[..index].sum(character => character.pulse_count)
  end = first + passage.characters[index].pulse_count
  if 0 <= first and end <= passage.pulses.size { passage.pulses[first..end] } else { [] }
}

spec fn pulse_lengths(
  start: Span,
  pulses: [Pulse],
  baud: Baud,
  sample_rate: SampleRate,
) -> [Interval] {
  last = pulses.last() else return []
  earlier = pulses[..pulses.size - 1]
  pulse_lengths(start, earlier, baud, sample_rate)
    + pulse_length(earlier.last()?.end else start, last, baud, sample_rate)
}

// These two give one measurement. They give none only where the judge would panic.
spec fn pulse_length(from: Span, pulse: Pulse, baud: Baud, sample_rate: SampleRate) -> [Interval] {
  if not (1 <= pulse.bits <= 10) { return [] }
  [measure.bit_length(from, pulse.end, pulse.bits, baud, sample_rate)]
}

spec fn silence_after(
  character: Character,
  next: Transition,
  sample_rate: SampleRate,
) -> [Interval] {
  if not (1 <= character.last.position < 10) { return [] }
  [measure.silence(character.start, character.last, next, sample_rate)]
}
