// Measures the meter's timing a message at a time, and reaches the verdict on the recording.
part judge_rules, timings

import ./bounds { Pulse, Span }
import ./characters { Character, character_bits }
import ./checks { Check }
import ./decoder { Passage }
import ./edges { Glitch }
import ./limits { Interval, Limit, Limits, Verdict }
import ./measure
import ./protocol { Due, Kind, Message, Profile }
import ./routine { Routine }
import ./rows { Row }
import ./speed { Baud, SampleRate, bit_at }
import ./spikes { Transition }
import ./tally { Place, Tally }
import ./tries { Retries, Tries }

// With fewer, a pulse can be rounded to the wrong number of bits, or be missed altogether.
const min_samples_per_bit = 4

// Why a part of the recording couldn't be judged.
pub table Reason  | text: Str {
  wrong_parity    | "a character has the wrong parity"
  no_stop_bit     | "a character has no stop bit"
  cut_off         | "the recording ends within a character"
  disturbed       | "a glitch may have changed a character"
  unfinished      | "a message is unfinished"
  unrecognized    | "a message doesn't fit the protocol"
  too_few_samples | "a message has too few samples in each bit"
  wrong_checksum  | "a message has the wrong checksum"
  no_reply        | "the meter doesn't reply"
  long_glitch     | "a glitch is long enough to hide a bit"
}

pub data Doubt { position: Size, reason: Reason }

pub data Judgment {
  tallies: List<Tally>,  // One for each row of the margins, in order.
  doubts: List<Doubt>,
  has_meter_spoken: Bool,
  excused_count: Size,
}

// Whether a row has a bound and no measurement, and needs none. A general row does need one, unless
// another row of its check counts one.
pub fn Judgment.is_unused(self, tally: Tally) -> Bool {
  tally.is_untried()
    and (tally.exception is not none
      or @tallies.any(
        other => other.check == tally.check and other.limit.is_set() and not other.is_untried()
      ))
}

pub fn Judgment.verdict(self) -> Verdict {
  // A recording fails exactly when a measurement does.
  claim (result is :failed) == @tallies.any(tally => tally.failed > 0)

  // It passes exactly when nothing is left open, and each measurement is wholly within its limit.
  claim (result is :passed)
    == (@has_meter_spoken and @doubts.is_empty() and every tally in @tallies {
      (if tally.exception is none and tally.limit.is_set() { @has_judged(tally.check) })
        and every measured in tally.added { tally.limit.is_met_by(measured) }
    })

  if @tallies.any(tally => tally.verdict() is :failed) { return :failed }
  is_clear = @has_meter_spoken and @doubts.is_empty()
  if is_clear and @tallies.all(tally => tally.verdict() is :passed or @is_unused(tally)) {
    :passed
  } else {
    :inconclusive
  }
}

pub type Judge {
  sample_rate: SampleRate,
  rows: List<Row>,
  tallies: List<Tally>,            // One for each row.
  long_glitches: List<Size> = [],  // Where each starts.
  doubts: List<Doubt> = [],        // These leave out the long glitches.
  has_meter_spoken: Bool = false,
  message_count: Size = 0,
  previous: Message? = none,
  // For the wait after the previous message, if that is to be timed.
  wait_check: Check? = none,
  tries: Tries,
}
  claim @tallies.size == @rows.size and every index, tally in @tallies {
    row = @rows[index]
    tally.check == row.check and tally.limit == row.limit and tally.exception == row.exception?.name
  }
  // Unless there's already a doubt, nothing about the previous message keeps its wait from being
  // timed.
  claim if @doubts.is_empty() and @previous is some(message) {
    @wait_check == check_for(message.due)
      and is_intact(message.last_character, message.kind)
      and not message.is_unfinished
  }

pub fn Judge.new(
  sample_rate: SampleRate,
  limits: Limits,
  worst_count: Size,
  retries: Retries,
) -> Judge {
  claim result.is_clear() and result.previous is none and not result.has_meter_spoken
  claim result.sample_rate == sample_rate
    and every tally in result.tallies { tally.added.is_empty() }
  claim rows.are_right_for(result.rows, limits)
  claim result.tries.retries == retries
    and result.tries.last is none
    and result.tries.excused_count == 0

  all_rows = rows.list(limits)
  Judge {
    sample_rate,
    tries: Tries(retries),
    tallies: all_rows.map(row => Tally(row.check, row.limit, worst_count, row.exception?.name)),
    rows: all_rows,
  }
}

pub fn Judge.add(edit self, passage: Passage) {
  require passage.characters.last() == passage.message.last_character

  // A doubt is raised exactly when a message can't be read in full, or isn't what the meter owed
  // and excuses no try.
  claim @doubts.is_empty()
    == (old @doubts.is_empty()
      and is_legible(passage, @sample_rate)
      and (may_follow(passage, old @previous) or (old self).is_excused_by(passage)))

  // Rule 7: whatever the retries, data that's due has to come next. Its wait is then timed, below.
  claim if @doubts.is_empty() and owes_data(old @previous) { may_follow(passage, old @previous) }

  // Each excused try is counted, and its silence isn't measured.
  claim @tries.excused_count == old @tries.excused_count + Int((old self).is_excused_by(passage))
  claim if (old self).is_excused_by(passage) { identical(@tallies, old @tallies) }

  // Only the very next message can be a copy, and any other begins a new run.
  claim @tries.retries == old @tries.retries and if @tries.retries > 0 { @has_kept_try(passage) }
  claim if @tries.retries > 0 {
    @tries.excused_in_run
      == if (old self).is_copied_by(passage) {
        old @tries.excused_in_run + @tries.excused_count - old @tries.excused_count
      } else {
        0
      }
  }

  // A wrong checksum is listed at its message's start, and a right one never is.
  claim checksum_doubts(@doubts)
    == checksum_doubts(old @doubts)
      + if is_whole_but_wrong(passage) { [passage.message.start.latest] } else { [] }

  // While the recording could still pass, the rows that apply get the wait for the message, and
  // each of the meter's pulses and gaps in it. No row gets anything else, such as the reader's.
  claim if @is_clear() {
    every row, tally in @tallies {
      tally.added
        == (old @tallies)[row].added
          + waits(@rows, row, old @previous, passage, @sample_rate)
          + if passage.message.sender is :meter {
            timings_for(@rows, row, passage, passage.characters.size, @sample_rate)
          } else {
            []
          }
    }
  }

  // Nothing is forgotten, and a spike doesn't keep a recording from passing.
  claim carries_on(@tallies, old @tallies) and @long_glitches.size >= old @long_glitches.size
  claim if passage.glitches.all(glitch => glitch.kind is :spike) {
    @long_glitches == old @long_glitches
  }

  claim identical(@previous, some(passage.message)) and @sample_rate == old @sample_rate
  claim @rows == old @rows
  claim @has_meter_spoken == (old @has_meter_spoken or passage.message.sender is :meter)

  message = passage.message

  // A glitch goes by the speed of the message that it's in, or else the one that's expected.
  inside = passage.glitches.partition_point(glitch => glitch.start <= message.start.earliest)
  @note_long_glitches(passage.glitches[..inside], @previous?.next_baud else message.baud)
  @note_long_glitches(passage.glitches[inside..], message.baud)

  is_timed = not (@is_too_fast(message.baud) or is_noise(passage) or fails_checksum(passage))
  is_readable = is_timed and message.kind is not :garbled
  is_copy = @tries.retries > 0 and @note_try(passage)
  @end_wait(passage, is_readable, is_copy)

  @note_damage(passage)
  if is_readable and message.sender is :meter { @time_characters(passage) }
  if message.sender is :meter { @has_meter_spoken = true }
  @message_count += 1
  (@previous, @wait_check) = (message, if is_timed { message.due.check } else { none })
}

// `glitches` are those after the last message.
pub fn Judge.finish(take self, glitches: [Glitch], sample_count: Size) -> Judgment {
  // Every doubt is listed, and so is a reply or data that the meter still owes.
  claim if result.doubts.is_empty() { (old self).is_clear() and may_end(old @previous) }
  claim every position: Size {
    checksum_doubts(result.doubts).has(position) == checksum_doubts(old @doubts).has(position)
  }

  claim carries_on(result.tallies, old @tallies)
    and result.has_meter_spoken == old @has_meter_spoken

  // The last try is never excused.
  claim result.excused_count == old @tries.excused_count

  // Otherwise the end of the recording changes nothing.
  claim if (old self).is_clear()
      and may_end(old @previous)
      and glitches.all(glitch => glitch.kind is :spike) {
    result.doubts.is_empty() and identical(result.tallies, old @tallies)
  }

  @note_long_glitches(glitches, @previous?.next_baud else protocol.initial_speed)
  if @wait_for(none) is some(wait) and not wait.after.due.is_waived_by(none) {
    @note_missing_reply(wait, @end_of_recording(glitches, sample_count, wait.after.next_baud))
  }

  var doubts = @long_glitches.map(position => Doubt { position, reason: :long_glitch })
  doubts.extend(@doubts)
  doubts.sort_by_int(doubt => doubt.position)
  Judgment {
    tallies: @tallies,
    doubts,
    has_meter_spoken: @has_meter_spoken,
    excused_count: @tries.excused_count,
  }
}

fn Judge.row_for(self, check: Check, profile: Profile) -> Size {
  claim result < @rows.size and @rows[result].check == check
  claim rows.find(@rows, check, profile) == result

  rows.find(@rows, check, profile) else panic("each check has a general row")
}

// A runt or a flash of half a bit could hide one.
fn Judge.note_long_glitches(edit self, glitches: [Glitch], baud: Baud) {
  claim @long_glitches.size >= old @long_glitches.size
  claim if glitches.all(glitch => glitch.kind is :spike) { @long_glitches == old @long_glitches }

  half_bit = bit_at(baud, @sample_rate) / 2.0
  for glitch in glitches {
    if glitch.kind is not :spike and F64(glitch.end - glitch.start) >= half_bit {
      @long_glitches.push(glitch.start)
    }
  }
}

fn damage(character: Character, message: Message) -> Reason? {
  match character.ending {
    :no_stop_bit => :no_stop_bit
    :cut_off => :cut_off
    :stopped if message.kind.has_parity() and not character.has_even_parity() => :wrong_parity
    :stopped => if character.disturbance is none { none } else { :disturbed }
  }
}

// Where so many characters are damaged, the others may have the right parity only by chance.
fn is_noise(passage: Passage) -> Bool {
  claim if result {
    any character in passage.characters { not is_intact(character, passage.message.kind) }
  }

  damaged = passage.characters.count(character => damage(character, passage.message) is not none)
  damaged * 3 > passage.characters.size
}

// A missing ending or a damaged character is listed by itself, and would explain a wrong checksum.
fn fails_checksum(passage: Passage) -> Bool {
  claim result == is_whole_but_wrong(passage)

  message = passage.message
  not message.is_unfinished
    and message.kind.has_wrong_checksum(passage.characters)
    and passage.characters.all(character => damage(character, message) is none)
}

fn Judge.is_too_fast(self, baud: Baud) -> Bool { @sample_rate < baud * min_samples_per_bit }

fn Judge.note_damage(edit self, passage: Passage) {
  claim @doubts.is_empty() == (old @doubts.is_empty() and is_legible(passage, @sample_rate))
  claim checksum_doubts(@doubts)
    == checksum_doubts(old @doubts)
      + if is_whole_but_wrong(passage) { [passage.message.start.latest] } else { [] }

  message = passage.message
  start = message.start.latest
  if message.kind is :garbled or message.sender is :unknown { @doubt(start, :unrecognized) }
  if @is_too_fast(message.baud) { @doubt(start, :too_few_samples) }
  if fails_checksum(passage) { @doubt(start, :wrong_checksum) }
  spec listed = checksum_doubts(@doubts)
  for character in passage.characters {
    invariant checksum_doubts(@doubts) == listed

    if damage(character, message) is some(reason) { @doubt(character.start.latest, reason) }
  }

  if message.is_unfinished { @doubt(message.last_character.settled(), :unfinished) }
}

// A damaged character isn't timed, since it isn't known how many bits its pulses stand for.
fn Judge.time_characters(edit self, passage: Passage) {
  claim carries_on(@tallies, old @tallies)
  claim if @long_glitches.is_empty() {
    every row, tally in @tallies {
      tally.added
        == (old @tallies)[row].added
          + timings_for(@rows, row, passage, passage.characters.size, @sample_rate)
    }
  }

  profile = passage.message.profile()
  bit_row = @row_for(:bit_length, profile)
  stop_row = @row_for(:stop_bit, profile)
  pause_row = @row_for(:pause, profile)
  bit_scale = measure.bit_length_scale(passage.message.baud, @sample_rate)
  var bit_lengths = Routine(bit_scale), stop_bits = Routine(bit_scale)
  var pauses = Routine(measure.silence_scale(@sample_rate))
  var later_pulses = passage.pulses
  for index, character in passage.characters {
    invariant bit_lengths.suits(@tallies[bit_row])
    invariant stop_bits.suits(@tallies[stop_row])
    invariant pauses.suits(@tallies[pause_row])
    invariant bit_lengths.scale == bit_scale and stop_bits.scale == bit_scale
    invariant pauses.scale == measure.silence_scale(@sample_rate)
    invariant carries_on(@tallies, old @tallies)

    spec used = passage.characters[..index].sum(done => done.pulse_count)

    invariant 0 <= used <= passage.pulses.size and later_pulses == passage.pulses[used..]
    invariant if @long_glitches.is_empty() {
      every row, tally in @tallies {
        tally.added
          == (old @tallies)[row].added + timings_for(@rows, row, passage, index, @sample_rate)
      }
    }

    pulses = later_pulses[..character.pulse_count]
    later_pulses = later_pulses[character.pulse_count..]
    if damage(character, passage.message) is not none { continue }

    place = Place { position: character.settled(), message: @message_count, character: index }
    var from = character.start.span()
    spec earlier = @tallies
    prove pulses == pulses_at(passage, index)
    for done, Pulse { end, bits } in pulses {
      invariant bit_lengths.suits(@tallies[bit_row]) and bit_lengths.scale == bit_scale
      invariant carries_on(@tallies, earlier)
        and every other, tally in earlier { other == bit_row or identical(@tallies[other], tally) }
      invariant from == (pulses[..done].last()?.end else character.start.span())
      invariant @tallies[bit_row].added
        == earlier[bit_row].added + pulse_lengths(
          character.start.span(),
          pulses[..done],
          passage.message.baud,
          @sample_rate,
        )

      count = measure.bit_length_count(from, end)
      bit_lengths.add(edit @tallies[bit_row], bits, count, Place { ..place, position: from.latest })

      from = end
    }

    following = passage.characters.get(index + 1) else break
    if following.disturbance is not none { continue }
    next = @end_of_silence(character, following.start)
    idle_bits = character_bits - character.last.position
    stop_count = measure.bit_length_count(character.last.transition.span(), next.span())
    stop_bits.add(edit @tallies[stop_row], idle_bits, stop_count, place)

    pause_count = measure.silence_count(character.start, character.last, next)
    pauses.add(edit @tallies[pause_row], character.last.position, pause_count, place)
  }
}

// Returns whether the message is a copy of the reader's previous one. Anything else ends the run.
fn Judge.note_try(edit self, passage: Passage) -> Bool {
  claim result == (old self).is_copied_by(passage) and @has_kept_try(passage)
  claim @tries.excused_in_run == if result { old @tries.excused_in_run } else { 0 }

  (message, characters) = (passage.message, passage.characters)
  is_try =
    message.sender is :reader and characters.all(character => damage(character, message) is none)
  @tries.note(if is_try { protocol.raw_bytes(characters) } else { none })
}

// A wait for what's due after a message. Its check and its profile choose the limit.
data Wait { after: Message, check: Check, profile: Profile }

type Reply = readable | unreadable | missing

// The wait after the previous message, if it's to be judged. `next` is none at the recording's end.
fn Judge.wait_for(self, next: Message?) -> Wait? {
  after = try @previous
  Wait { after, check: try @wait_check, profile: after.profile(next) }
}

// This message answers what was due, waives it, excuses the try before it, or leaves it missing.
fn Judge.end_wait(edit self, passage: Passage, is_readable: Bool, is_copy: Bool) {
  spec is_answer = answers(passage, old @previous?.due else :nothing)
  spec is_missing = not may_follow(passage, old @previous)
  spec is_excused = is_missing
    and is_copy
    and not owes_data(old @previous)
    and old @wait_check is not none
    and old @tries.excused_in_run < old @tries.retries
  claim carries_on(@tallies, old @tallies)
  claim @doubts.is_empty() == (old @doubts.is_empty() and (is_excused or not is_missing))
  claim @tries.excused_count == old @tries.excused_count + Int(is_excused)
    and @tries.excused_in_run == old @tries.excused_in_run + Int(is_excused)
  claim @tries.retries == old @tries.retries and @tries.last == old @tries.last
  claim if is_excused { identical(@tallies, old @tallies) and @doubts == old @doubts }
  claim checksum_doubts(@doubts) == checksum_doubts(old @doubts)
  claim if @doubts.is_empty() and not is_answer { identical(@tallies, old @tallies) }
  claim if @is_clear() and is_answer and is_readable {
    every row, tally in @tallies {
      tally.added == (old @tallies)[row].added + waits(@rows, row, @previous, passage, @sample_rate)
    }
  }

  message = passage.message
  wait = @wait_for(message) else return
  due = wait.after.due
  if due.is_met_by(message, passage.characters) {
    @time_wait(wait, message.start, if is_readable { :readable } else { :unreadable })
  } else if not due.is_waived_by(message.kind) {
    can_excuse = is_copy and due.is_excusable and @tries.can_excuse()
    if can_excuse { @tries.excuse() } else { @note_missing_reply(wait, message.start) }
  }
}

fn Judge.note_missing_reply(edit self, wait: Wait, end: Transition) {
  claim carries_on(@tallies, old @tallies)
  claim not @doubts.is_empty() and checksum_doubts(@doubts) == checksum_doubts(old @doubts)

  @doubt(wait.after.last_character.settled(), :no_reply)
  if wait.after.due.can_be_overdue { @time_wait(wait, end, :missing) }
}

fn Judge.time_wait(edit self, wait: Wait, end: Transition, reply: Reply) {
  if not @can_time_after(wait.after, reply) { return }

  character = wait.after.last_character
  silence =
    measure.silence(character.start, character.last, @end_of_silence(character, end), @sample_rate)
  row = @row_for(wait.check, wait.profile)
  if reply.counts(silence, @tallies[row].limit) {
    @tallies[row].add(silence, Place {
      position: character.settled(),
      message: @message_count - 1,
      character: wait.after.character_count - 1,
    })
  }
}

fn Judge.can_time_after(self, message: Message, reply: Reply) -> Bool {
  has_clear_end = damage(message.last_character, message) is none and not message.is_unfinished

  // A reply that's too fast to sample may have gone unseen, unless a slower one was read.
  has_clear_end and (reply is :readable or not @is_too_fast(message.next_baud))
}

// Whether the silence before it counts as a measurement.
fn Reply.counts(self, silence: Interval, limit: Limit) -> Bool {
  match self {
    :readable => true
    // It may be noise that came before the real reply, so it can't show that one is early.
    :unreadable => Limit { min: limit.min }.judge(silence) is not :failed
    // The silence can only show that a reply is overdue.
    :missing => Limit { max: limit.max }.judge(silence) is :failed
  }
}

// A glitch at the very end may be the first edge of a message at `baud`.
fn Judge.end_of_recording(self, glitches: [Glitch], sample_count: Size, baud: Baud) -> Transition {
  half_bit = bit_at(baud, @sample_rate) / 2.0
  onset = glitches.first_where(glitch => F64(sample_count - glitch.end) < half_bit)
  Transition {
    time: F64(sample_count),
    earliest: (onset?.start else sample_count) - 1,
    latest: sample_count,
    to: :active,
  }
}

// A long glitch between `character` and `next` may be a dim character, which would end the silence.
inline fn Judge.end_of_silence(self, character: Character, next: Transition) -> Transition {
  claim result.earliest <= next.earliest and result.latest == next.latest
  claim if @long_glitches.is_empty() { identical(result, next) }

  if not (@long_glitches.last() is some(latest) and latest >= character.settled()) { return next }
  start = @long_glitches[@long_glitches.partition_point(start => start < character.settled())]
  Transition { ..next, earliest: min(next.earliest, start - 1) }
}

fn Judge.doubt(edit self, position: Size, reason: Reason) {
  @doubts.push(Doubt { position, reason })
}
