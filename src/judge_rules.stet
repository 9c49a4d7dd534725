// What the judge's claims say may pass: the rules on damage, checksums, replies and retries. What's
// measured is in timings.stet.
part of judge

// Whether a bound has been tried on any of this check's measurements.
spec fn Judgment.has_judged(self, check: Check) -> Bool {
  any tally in @tallies {
    tally.check == check and tally.limit.is_set() and not tally.added.is_empty()
  }
}

// Whether nothing so far will be listed as not judged.
spec fn Judge.is_clear(self) -> Bool { @doubts.is_empty() and @long_glitches.is_empty() }

// Whether a character is neither damaged nor disturbed by a glitch. A sound frame's may be
// disturbed.
spec fn is_intact(character: Character, kind: Kind) -> Bool {
  character.ending is :stopped
    and character.disturbance is none
    and (kind is :frame or character.raw.count_ones() % 2 == 0)
}

spec fn is_legible(passage: Passage, sample_rate: SampleRate) -> Bool {
  message = passage.message
  message.kind is not :garbled
    and message.sender is not :unknown
    and not message.is_unfinished
    and protocol.has_right_checksum(passage.characters, message.kind)
    and sample_rate >= 4 * message.baud
    and every character in passage.characters { is_intact(character, message.kind) }
}

// Whether a message has the wrong checksum, though it's finished and no character of it is listed.
spec fn is_whole_but_wrong(passage: Passage) -> Bool {
  message = passage.message
  not message.is_unfinished
    and not protocol.has_right_checksum(passage.characters, message.kind)
    and every character in passage.characters { is_intact(character, message.kind) }
}

// Where a wrong checksum is listed.
spec fn checksum_doubts(doubts: [Doubt]) -> [Size] {
  doubts.filter(doubt => doubt.reason is :wrong_checksum).map(doubt => doubt.position)
}

// Whether this is what the meter owed.
spec fn answers(passage: Passage, due: Due) -> Bool {
  (kind, is_from_meter) = (passage.message.kind, passage.message.sender is :meter)
  match due {
    :nothing => false
    :reply | :repeat => is_from_meter
    :block => is_from_meter and kind is :block | :garbled
    :block_or_nak =>
      is_from_meter and (kind is :block | :garbled or protocol.says(passage.characters, 0, 0x15))
    :frame => is_from_meter and kind is :frame | :garbled
    :mode_a_data | :mode_b_data | :mode_d_data => kind is :block | :text
    :possible_mode_d_data =>
      protocol.says(passage.characters, 0, '\r') and protocol.says(passage.characters, 1, '\n')
  }
}

// Whether the meter owes nothing after this message, or nothing that can be told from mode C.
spec fn may_end(previous: Message?) -> Bool {
  (previous?.due else :nothing) is :nothing | :possible_mode_d_data
}

spec fn owes_data(previous: Message?) -> Bool {
  (previous?.due else :nothing) is :block | :block_or_nak | :mode_a_data | :mode_b_data
    | :mode_d_data
}

spec fn may_follow(passage: Passage, previous: Message?) -> Bool {
  due = previous?.due else :nothing
  may_end(previous)
    or answers(passage, due)
    or (due is :repeat and passage.message.kind is :frame)
    or (due is :mode_d_data and passage.message.kind is :option_select)
}

// Whether it's the reader's, and has no character that's listed as not judged.
spec fn is_try(passage: Passage) -> Bool {
  passage.message.sender is :reader
    and every character in passage.characters { is_intact(character, passage.message.kind) }
}

spec fn Judge.is_copied_by(self, passage: Passage) -> Bool {
  is_try(passage)
    and @tries.last is some(bytes)
    and bytes == passage.characters.map(character => character.raw)
}

spec fn Judge.has_kept_try(self, passage: Passage) -> Bool {
  if is_try(passage) { @is_copied_by(passage) } else { @tries.last is none }
}

// Whether this message shows that the previous one is tried again, is among its run's first, and
// made no data due.
spec fn Judge.is_excused_by(self, passage: Passage) -> Bool {
  is_unanswered = @wait_check is not none and not may_follow(passage, @previous)
  is_unanswered
    and not owes_data(@previous)
    and @is_copied_by(passage)
    and @tries.excused_in_run < @tries.retries
}
