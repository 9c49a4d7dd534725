// The plain judge, which sees the whole transcript and works out every measurement in full.
// judge.stet has to agree with it, and its comments explain the rules.
import /demo/checksums
import ./characters { Character, character_bits }
import ./checks { Check }
import ./edges { Glitch }
import ./judge { Doubt, Judgment, Reason }
import ./limits { Conditions, Interval, Limit, Limits }
import ./measure
import ./plain_decoder { Message, Transcript }
import ./protocol { Due }
import ./speed { Baud, bit_at }
import ./spikes { Transition }
import ./tally { Place, Tally }

const min_samples_per_bit = 4

type Judge {
  transcript: read Transcript,
  limits: read Limits,
  long_glitches: List<Glitch>,
  tallies: List<Tally>,
  doubts: List<Doubt>,
}

pub fn judge(transcript: Transcript, limits: Limits, worst_count: Size, retries: Int) -> Judgment {
  long_glitches = transcript.glitches.filter(glitch => can_hide_bit(glitch, transcript))
  var state = Judge {
    transcript,
    limits,
    tallies: Check.all.flat_map(check => tallies_for(check, limits, worst_count)),
    doubts: long_glitches.map(glitch => Doubt { position: glitch.start, reason: :long_glitch }),
    long_glitches,
  }

  var excused_count = 0
  for index, message in transcript.messages {
    state.note_damage(message)
    if state.is_too_fast(message.head.baud) or is_noise(message) or fails_checksum(message) {
      continue
    }

    if message.head.sender is :meter and message.head.kind is not :garbled {
      state.time_characters(message, index)
    }

    if state.is_excused(index, retries) {
      excused_count += 1
    } else if check_for(message.head.due) is some(check) {
      state.time_wait(message, index, check)
    }
  }

  state.doubts.sort_by_int(doubt => doubt.position)
  has_meter_spoken = transcript.messages.any(message => message.head.sender is :meter)
  Judgment { tallies: state.tallies, doubts: state.doubts, has_meter_spoken, excused_count }
}

fn tallies_for(check: Check, limits: Limits, worst_count: Size) -> List<Tally> {
  general = limit_for(check, limits.bit_length_percent, limits.pause_ms, limits.reply_delay_ms)
  var tallies: List<Tally> = [Tally(check, general else panic("it's required"), worst_count)]
  for given in limits.exceptions {
    limit = limit_for(check, given.bit_length_percent, given.pause_ms, given.reply_delay_ms)
    tallies.push(Tally(check, limit else continue, worst_count, given.name))
  }

  tallies
}

fn limit_for(check: Check, bit_length: Limit?, pause: Limit?, reply_delay: Limit?) -> Limit? {
  match check {
    :bit_length => bit_length
    :stop_bit => bit_length.map(limit => Limit { min: limit.min })  // A long one is a pause.
    :pause => pause
    :reply_delay => reply_delay
  }
}

fn is_quick(messages: [Message], index: Int) -> Bool {
  message = messages.get(index) else return false
  match message.head.kind {
    :wake_up => false
    :request =>
      messages.get(index + 1)?.head.kind == :identification and is_quick(messages, index + 1)
    :identification => message.characters is [_, _, _, third, ..]
      and third.ending is :stopped
      and third.has_even_parity()
      and third.ascii() is 'a'..='z'
    else => {
      latest = messages[..index].find_last_where(earlier => {
        earlier.head.kind is :wake_up | :request | :identification
      })

      latest is some(at) and messages[at].head.kind is :identification and is_quick(messages, at)
    }
  }
}

fn Judge.meets(self, index: Size, when: Conditions) -> Bool {
  head = @transcript.messages[index].head
  when.kinds?.has(head.kind) != false
    and (when.min_baud else 1) <= head.baud <= (when.max_baud else Int.max_value())
    and when.quick != (not is_quick(@transcript.messages, index))
}

fn Judge.row_for(self, check: Check, message: Size) -> Size {
  for exception in @limits.exceptions {
    row = @tallies.find_where(tally => tally.check == check and tally.exception == exception.name)
    if @meets(message, exception.when) { return row else continue }
  }

  @tallies.find_where(tally => tally.check == check) else panic("its general row comes first")
}

table check_for(due: Due) -> Check? {
  :nothing => none
  :mode_a_data or :mode_d_data or :possible_mode_d_data => :pause
  else     => :reply_delay
}

fn can_hide_bit(glitch: Glitch, transcript: Transcript) -> Bool {
  if glitch.kind is :spike { return false }
  messages = transcript.messages
  ended = messages.partition_point(message => message.head.last_character.settled() < glitch.start)
  baud = if messages.get(ended) is some(message) and message.head.start.earliest < glitch.start {
    message.head.baud
  } else {
    messages.get(ended - 1)?.head.next_baud
      else messages.first()?.head.baud
      else protocol.initial_speed
  }

  F64(glitch.end - glitch.start) >= bit_at(baud, transcript.sample_rate) / 2.0
}

fn damage(character: Character, message: Message) -> Reason? {
  match character.ending {
    :no_stop_bit => :no_stop_bit
    :cut_off => :cut_off
    :stopped => if character.has_even_parity() or not message.head.kind.has_parity() {
      if character.disturbance is none { none } else { :disturbed }
    } else {
      :wrong_parity
    }
  }
}

fn is_noise(message: Message) -> Bool {
  damaged = message.characters.count(character => damage(character, message) is not none)
  damaged * 3 > message.characters.size
}

fn fails_checksum(message: Message) -> Bool {
  if message.head.is_unfinished { return false }
  if message.characters.any(character => damage(character, message) is not none) { return false }

  end = message.characters.size
  if message.head.kind is :frame {
    bytes = message.characters.map(character => character.raw)
    return bytes.le16(end - 3) != checksums.x25(bytes[1..end - 3])
  }

  text = message.characters.map(character => character.ascii()).utf8_lossy()
  message.head.kind is :command | :block and text != checksums.with_checksum(text[..end - 1])
}

fn Judge.is_too_fast(self, baud: Baud) -> Bool {
  @transcript.sample_rate < baud * min_samples_per_bit
}

fn Judge.is_readable(self, message: Message) -> Bool {
  not (message.head.kind is :garbled or @is_too_fast(message.head.baud) or is_noise(message))
    and not fails_checksum(message)
}

// Whether this message and the next are the reader's, and are copies.
fn Judge.is_copied(self, index: Int) -> Bool {
  some([first, second]) = @transcript.messages.slice(index, index + 2) else return false
  is_clean_try(first)
    and is_clean_try(second)
    and first.characters.map(character => character.raw)
      == second.characters.map(character => character.raw)
}

fn is_clean_try(message: Message) -> Bool {
  message.head.sender is :reader
    and not message.characters.any(character => damage(character, message) is not none)
}

// It sees whether the message would be listed by judging its wait, and throwing that away.
fn Judge.is_tried_again(self, index: Size) -> Bool {
  message = @transcript.messages[index]
  if not (@is_copied(index) and @is_readable(message)) { return false }

  var trial = Judge { ..self, doubts: [] }
  trial.time_wait(message, index, check_for(message.head.due) else return false)
  trial.doubts.any(doubt => doubt.reason is :no_reply)
}

fn Judge.asks_for_data(self, index: Size) -> Bool {
  message = @transcript.messages[index]
  text = message.characters.map(character => character.ascii())
  match message.head.kind {
    :option_select => text.get(1) != '2' and text.get(3) == '0'
    :command => text.get(1) == 'R'
    :acknowledgment => @transcript.messages.get(index - 1)?.head.kind == :block
    else => false
  }
}

fn Judge.is_excused(self, index: Size, retries: Int) -> Bool {
  if @asks_for_data(index) { return false }

  var first = index, earlier_tries = 0
  while @is_copied(first - 1) {
    first -= 1
    if @is_tried_again(first) { earlier_tries += 1 }
  }

  @is_tried_again(index) and earlier_tries < retries
}

fn Judge.note_damage(edit self, message: Message) {
  start = message.head.start.latest
  if message.head.kind is :garbled or message.head.sender is :unknown {
    @doubt(start, :unrecognized)
  }

  if @is_too_fast(message.head.baud) { @doubt(start, :too_few_samples) }
  if fails_checksum(message) { @doubt(start, :wrong_checksum) }
  for character in message.characters {
    if damage(character, message) is some(reason) { @doubt(character.start.latest, reason) }
  }

  if message.head.is_unfinished { @doubt(message.head.last_character.settled(), :unfinished) }
}

fn Judge.time_characters(edit self, message: Message, message_index: Size) {
  (baud, sample_rate) = (message.head.baud, @transcript.sample_rate)
  for index, character in message.characters {
    if damage(character, message) is not none { continue }
    place = Place { position: character.settled(), message: message_index, character: index }
    for pulse in 1..message.boundaries[index].size {
      (from, to) = (message.boundaries[index][pulse - 1], message.boundaries[index][pulse])
      bits = to.position - from.position
      length =
        measure.bit_length(from.transition.span(), to.transition.span(), bits, baud, sample_rate)
      @record(:bit_length, length, Place { ..place, position: from.transition.latest })
    }

    following = message.characters.get(index + 1) else break
    if following.disturbance is not none { continue }
    next = @end_of_silence(character, following.start)
    last = character.last
    idle_bits = character_bits - last.position
    @record(
      :stop_bit,
      measure.bit_length(last.transition.span(), next.span(), idle_bits, baud, sample_rate),
      place,
    )
    @record(:pause, measure.silence(character.start, last, next, sample_rate), place)
  }
}

fn Judge.time_wait(edit self, message: Message, index: Size, check: Check) {
  character = message.head.last_character
  following: read Message? = @transcript.messages.get(index + 1)
  is_answered =
    following is some(answer) and message.head.due.is_met_by(answer.head, answer.characters)
  if not is_answered {
    if message.head.due.is_waived_by(following?.head.kind) { return }
    @doubt(character.settled(), :no_reply)
    if message.head.due is :repeat { return }  // It's optional, so it's never overdue.
  }

  if damage(character, message) is not none or message.head.is_unfinished { return }

  is_answer_readable = is_answered and following is some(answer) and @is_readable(answer)
  if @is_too_fast(message.head.next_baud) and not is_answer_readable { return }

  wait = measure.silence(
    character.start,
    character.last,
    @end_of_silence(character, following?.head.start else @end_of_recording(message)),
    @transcript.sample_rate,
  )

  limit = @tallies[@row_for(check, index)].limit
  if not is_answer_readable and Limit { min: limit.min }.judge(wait) is :failed { return }

  deadline = Limit { max: limit.max }
  if is_answered or deadline.judge(wait) is :failed {
    last_index = message.characters.size - 1
    @record(check, wait, Place {
      position: character.settled(),
      message: index,
      character: last_index,
    })
  }
}

fn Judge.end_of_silence(self, character: Character, next: Transition) -> Transition {
  ended = @long_glitches.partition_point(glitch => glitch.start < character.settled())
  glitch = @long_glitches.get(ended) else return next
  Transition { ..next, earliest: min(next.earliest, glitch.start - 1) }
}

fn Judge.end_of_recording(self, last: Message) -> Transition {
  count = @transcript.sample_count
  half_bit = bit_at(last.head.next_baud, @transcript.sample_rate) / 2.0
  var earliest = count - 1
  for glitch in @transcript.glitches {
    if glitch.start > last.head.last_character.settled() and F64(count - glitch.end) < half_bit {
      earliest = min(earliest, glitch.start - 1)
    }
  }

  Transition { time: F64(count), earliest, latest: count, to: :active }
}

fn Judge.record(edit self, check: Check, measured: Interval, place: Place) {
  row = @row_for(check, place.message)
  @tallies[row].add(measured, place)
}

fn Judge.doubt(edit self, position: Size, reason: Reason) {
  @doubts.push(Doubt { position, reason })
}
