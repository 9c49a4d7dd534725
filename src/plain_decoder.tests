// The plain decoder, which sees the whole waveform at once and keeps all that it reads.
// decoder.stet has to agree with it, and its comments explain the rules.
import ./bounds { Pulse }
import ./characters { Boundary, Character, character_bits }
import ./edges { Glitch, Waveform }
import ./plain_characters { Cursor, read_character }
import ./protocol { Session }
import ./speed { Estimator, SampleRate, bit_at, shortest_turnaround }

const speed_change = 1.25

pub data Message {
  head: protocol.Message,
  characters: List<Character>,
  boundaries: List<List<Boundary>>,  // Those of each character.
}

// Both lists are in order of time.
pub data Transcript {
  sample_rate: SampleRate,
  sample_count: Size,
  messages: List<Message>,
  glitches: List<Glitch>,
}

type Decoder {
  sample_rate: SampleRate,
  sample_count: Size,
  cursor: Cursor,
  bit: F64,  // The length of a bit, in samples.
  session: Session = Session(),
  open: List<Character> = [],  // The message that's being read.
  open_boundaries: List<List<Boundary>> = [],
  messages: List<Message> = [],
  flashes: List<Glitch> = [],
}

pub fn decode(waveform: Waveform, sample_rate: SampleRate) -> Transcript {
  var decoder = Decoder {
    sample_rate,
    sample_count: waveform.sample_count,
    cursor: Cursor(waveform.edges),
    bit: bit_at(protocol.initial_speed, sample_rate),
  }

  while not decoder.cursor.rest.is_empty() {
    decoder.choose_bit()
    decoder.read_next()
  }

  decoder.close_message()

  var glitches = waveform.runts + decoder.cursor.spikes + decoder.flashes
  glitches.sort_by_int(glitch => glitch.start)
  Transcript {
    sample_rate,
    sample_count: waveform.sample_count,
    messages: decoder.messages,
    glitches,
  }
}

fn Decoder.choose_bit(edit self) {
  estimator = Estimator {
    sample_rate: @sample_rate,
    sample_count: @sample_count,
    has_parity: not @session.is_binary,
  }

  if not @open.is_empty() {
    is_stray = @is_stray()
    if @silence_before(@cursor.next_time()) < shortest_turnaround and not is_stray { return }
    found =
      estimator.estimate(@cursor.rest, if is_stray { @expected_bits() } else { [@bit] }) else return
    if speed.ratio(found, @bit) <= speed_change {
      if is_stray { @bit = found }
      return
    }

    if @session.kind_of(@open) is :frame {
      next = speed.first_character(@cursor.rest, found) else return
      if not protocol.can_begin_message(next) { return }
    }

    @close_message()
  }

  expected = @expected_bits()
  @bit = estimator.estimate(@cursor.rest, expected) else expected[0]
}

fn Decoder.expected_bits(self) -> List<F64> {
  (@session.speeds.allowed + [@session.speeds.opening]).map(baud => bit_at(baud, @sample_rate))
}

fn Decoder.read_next(edit self) {
  start = @cursor.advance(@bit) else return
  if start.to is :idle {
    @flashes.push(Glitch { kind: :flash, start: 0, end: start.latest })
    return
  }

  (as_read, boundaries) = read_character(edit @cursor, start, @bit, @sample_count)
  character = as_read.allowing_for(@cursor.spikes, pulses_between(boundaries), @bit)
  if @session.kind_of(@open) is :frame and protocol.is_restarted(@open, character) {
    (flag, flag_boundaries) =
      (@open.split_off(@open.size - 1), @open_boundaries.split_off(@open_boundaries.size - 1))
    if @silence_before(flag[0].start.time) >= shortest_turnaround { @close_message() }
    @open.append(flag)
    @open_boundaries.append(flag_boundaries)
  }

  if not @open.is_empty() and @gives_way_to(character) { @close_message() }
  @open.push(character)
  @open_boundaries.push(boundaries)
  kind = @session.kind_of(@open)
  if kind.ends_in_flash(@open) { @open[@open.size - 1].disturbance = :flash }
  if kind.has_ending(@open) { @close_message() }
}

pub fn pulses_between(boundaries: [Boundary]) -> List<Pulse> {
  var pulses = List<Pulse>()
  for index, end in boundaries[1..] {
    pulses.push(Pulse {
      end: end.transition.span(),
      bits: end.position - boundaries[index].position,
    })
  }

  pulses
}

fn Decoder.gives_way_to(self, next: Character) -> Bool {
  if @open is [only] and only.disturbance == :flash { return true }
  silence = @silence_before(next.start.time)
  if @is_stray() and (silence >= shortest_turnaround or protocol.can_begin_message(next)) {
    return true
  }

  @session.kind_of(@open).gives_way_to(@open, next, silence)
}

fn Decoder.is_stray(self) -> Bool { @open is [only] and only.is_one_pulse() }

fn Decoder.silence_before(self, time: F64) -> F64 {
  last = @open.last() else panic("a message is open")
  (time - last.start.time - F64(character_bits) * @bit) / F64(@sample_rate)
}

fn Decoder.close_message(edit self) {
  (closed, boundaries) = (@open.take(), @open_boundaries.take())
  is_wake_up = closed.size > 1 and @session.kind_of(closed) is :wake_up
  if closed.all(character => character.is_one_pulse()) and not is_wake_up {
    for pulse in closed { @flashes.push(@flash(pulse)) }
    return
  }

  for character in closed {
    if character.disturbance == :flash { @flashes.push(@flash(character)) }
  }

  measured_baud = F64(@sample_rate) / (characters.average_bit(closed) else @bit)
  head = @session.add(closed, measured_baud)
  @messages.push(Message { head, characters: closed, boundaries })
}

fn Decoder.flash(self, pulse: Character) -> Glitch {
  last = pulse.last.transition
  end = if last.to is :idle { last.latest } else { @sample_count }
  Glitch { kind: :flash, start: pulse.start.earliest + 1, end }
}
