// Measures the meter's timing throughout a transcript, and reaches the verdict on the recording.
import ./characters { Character, character_bits }
import ./decoder { Transcript }
import ./edges { Glitch }
import ./limits { Interval, Limit, Limits, Verdict }
import ./measure
import ./protocol { Due, Message }
import ./routine { Routine }
import ./speed { Baud, bit_at }
import ./spikes { Transition }
import ./tally { Check, Place, Tally }

// With fewer, a pulse can be rounded to the wrong number of bits, or be missed altogether.
const min_samples_per_bit = 4

// Why a part of the recording couldn't be judged.
pub table Reason  | text: Str {
  wrong_parity    | "a character has the wrong parity"
  no_stop_bit     | "a character has no stop bit"
  cut_off         | "the recording ends within a character"
  unfinished      | "a message is unfinished"
  unrecognized    | "a message doesn't fit the protocol"
  too_few_samples | "a message has too few samples in each bit"
  no_reply        | "the meter doesn't reply"
  long_glitch     | "a glitch is long enough to hide a bit"
}

pub data Doubt { position: Size, reason: Reason }

// There's a tally for each check, in the order of `Check.all`.
pub data Judgment { tallies: List<Tally>, doubts: List<Doubt>, has_meter_spoken: Bool }

pub fn Judgment.verdict(self) -> Verdict {
  // A recording fails exactly when a measurement does.
  claim (result is :failed) == @tallies.any(tally => tally.failed > 0)

  // It never passes with anything left open.
  claim if result is :passed {
    @has_meter_spoken
      and @doubts.is_empty()
      and every tally in @tallies { tally.inconclusive == 0 and not tally.is_untried() }
  }

  if @tallies.any(tally => tally.verdict() is :failed) { return :failed }
  is_clear = @has_meter_spoken and @doubts.is_empty()
  if is_clear and @tallies.all(tally => tally.verdict() is :passed) {
    :passed
  } else {
    :inconclusive
  }
}

type Judge {
  transcript: read Transcript,
  long_glitches: List<Glitch>,
  tallies: List<Tally>,
  doubts: List<Doubt>,
}

pub fn judge(transcript: Transcript, limits: Limits, worst_count: Size) -> Judgment {
  long_glitches = transcript.glitches.filter(glitch => can_hide_bit(glitch, transcript))
  var state = Judge {
    transcript,
    tallies: Check.all.map(check => Tally(check, limit_for(check, limits), worst_count)),
    doubts: long_glitches.map(glitch => Doubt { position: glitch.start, reason: :long_glitch }),
    long_glitches,
  }

  for index, message in transcript.messages {
    state.note_damage(message)
    if state.is_too_fast(message.baud) or is_noise(message) { continue }
    if message.sender is :meter and message.kind is not :garbled {
      state.time_characters(message, index)
    }

    if check_for(message.due) is some(check) { state.time_wait(message, index, check) }
  }

  state.doubts.sort_by_int(doubt => doubt.position)
  has_meter_spoken = transcript.messages.any(message => message.sender is :meter)
  Judgment { tallies: state.tallies, doubts: state.doubts, has_meter_spoken }
}

fn limit_for(check: Check, limits: Limits) -> Limit {
  match check {
    :bit_length => limits.bit_length_percent
    :stop_bit => Limit { min: limits.bit_length_percent.min }  // A long one is a pause.
    :pause => limits.pause_ms
    :reply_delay => limits.reply_delay_ms
  }
}

// The check that times the wait for what's due.
table check_for(due: Due) -> Check? {
  :nothing                          => none
  :reply or :repeat or :mode_b_data => :reply_delay
  :mode_a_data or :mode_d_data      => :pause
}

// This goes by the speed of the message that the glitch is in, or else the one that's expected.
fn can_hide_bit(glitch: Glitch, transcript: Transcript) -> Bool {
  if glitch.kind is :spike { return false }
  messages = transcript.messages
  ended = messages.partition_point(message => message.last_character().settled() < glitch.start)
  baud = if messages.get(ended) is some(message) and message.start().earliest < glitch.start {
    message.baud
  } else {
    messages.get(ended - 1)?.next_baud else messages.first()?.baud else protocol.initial_speed
  }

  F64(glitch.end - glitch.start) >= bit_at(baud, transcript.sample_rate) / 2.0
}

fn damage(character: Character, message: Message) -> Reason? {
  match character.ending {
    :no_stop_bit => :no_stop_bit
    :cut_off => :cut_off
    :stopped => if character.has_even_parity() or not message.kind.has_parity() {
      none
    } else {
      :wrong_parity
    }
  }
}

// Where so many characters are damaged, the others may have the right parity only by chance.
fn is_noise(message: Message) -> Bool {
  damaged = message.characters.count(character => damage(character, message) is not none)
  damaged * 3 > message.characters.size
}

fn Judge.is_too_fast(self, baud: Baud) -> Bool {
  @transcript.sample_rate < baud * min_samples_per_bit
}

fn Judge.is_readable(self, message: Message) -> Bool {
  not (message.kind is :garbled or @is_too_fast(message.baud) or is_noise(message))
}

fn Judge.note_damage(edit self, message: Message) {
  start = message.start().latest
  if message.kind is :garbled or message.sender is :unknown { @doubt(start, :unrecognized) }
  if @is_too_fast(message.baud) { @doubt(start, :too_few_samples) }
  for character in message.characters {
    if damage(character, message) is some(reason) { @doubt(character.start().latest, reason) }
  }

  if message.is_unfinished() { @doubt(message.last_character().settled(), :unfinished) }
}

// A damaged character isn't timed, since it isn't known how many bits its pulses stand for.
fn Judge.time_characters(edit self, message: Message, message_index: Size) {
  (baud, sample_rate) = (message.baud, @transcript.sample_rate)
  var bit_lengths = Routine(), stop_bits = Routine(), pauses = Routine()
  for index, character in message.characters {
    if damage(character, message) is not none { continue }
    place = Place { position: character.settled(), message: message_index, character: index }
    for pulse in 1..character.boundaries.size {
      (from, to) =
        (character.boundaries[pulse - 1].transition, character.boundaries[pulse].transition)
      bits = character.boundaries[pulse].position - character.boundaries[pulse - 1].position
      bit_lengths.add(
        edit @tallies[Int(Check.bit_length)],
        bits,
        measure.bit_length_count(from, to),
        () => {
          (
            measure.bit_length(from, to, bits, baud, sample_rate),
            Place { ..place, position: from.latest },
          )
        },
      )
    }

    following = message.characters.get(index + 1) else break
    next = @end_of_silence(character, following.start())
    (start, last) = (character.start(), character.last_boundary())
    idle_bits = character_bits - last.position
    stop_bits.add(
      edit @tallies[Int(Check.stop_bit)],
      idle_bits,
      measure.bit_length_count(last.transition, next),
      () => {
        (measure.bit_length(last.transition, next, idle_bits, baud, sample_rate), place)
      },
    )
    pauses.add(
      edit @tallies[Int(Check.pause)],
      last.position,
      measure.silence_count(start, last, next),
      () => { (measure.silence(start, last, next, sample_rate), place) },
    )
  }
}

// Times the silence between a message and what's due from the meter after it.
fn Judge.time_wait(edit self, message: Message, index: Size, check: Check) {
  character = message.last_character()
  following: read Message? = @transcript.messages.get(index + 1)
  is_answered = following is some(answer) and message.due.is_met_by(answer)
  if not is_answered {
    if message.due.is_waived_by(following?.kind) { return }
    @doubt(character.settled(), :no_reply)
    if message.due is :repeat { return }  // It's optional, so it's never overdue.
  }

  if damage(character, message) is not none or message.is_unfinished() { return }

  // An answer that's too fast to sample may have gone unseen, unless a slower one was read.
  is_answer_readable = is_answered and following is some(answer) and @is_readable(answer)
  if @is_too_fast(message.next_baud) and not is_answer_readable { return }

  wait = measure.silence(
    character.start(),
    character.last_boundary(),
    @end_of_silence(character, following?.start() else @end_of_recording()),
    @transcript.sample_rate,
  )

  // With no answer, the silence can only show that one is overdue.
  deadline = Limit { max: @tallies[Int(check)].limit.max }
  if is_answered or deadline.judge(wait) is :failed {
    last_index = message.characters.size - 1
    @record(check, wait, Place {
      position: character.settled(),
      message: index,
      character: last_index,
    })
  }
}

// A long glitch between `character` and `next` may be a dim character, which would end the silence.
fn Judge.end_of_silence(self, character: Character, next: Transition) -> Transition {
  ended = @long_glitches.partition_point(glitch => glitch.start < character.settled())
  glitch = @long_glitches.get(ended) else return next
  Transition { ..next, earliest: min(next.earliest, glitch.start - 1) }
}

fn Judge.end_of_recording(self) -> Transition {
  count = @transcript.sample_count
  Transition { time: F64(count), earliest: count - 1, latest: count, to: :active }
}

fn Judge.record(edit self, check: Check, measured: Interval, place: Place) {
  @tallies[Int(check)].add(measured, place)
}

fn Judge.doubt(edit self, position: Size, reason: Reason) {
  @doubts.push(Doubt { position, reason })
}
