// Reads a waveform into messages and glitches, changing speed as the conversation does.
import ./characters { Character, Pulse, character_bits, read_character }
import ./edges { Edge, Glitch, Waveform }
import ./glitch_queue { GlitchQueue }
import ./protocol { Kind, Message, Session }
import ./speed { Estimator, SampleRate, bit_at, shortest_turnaround }
import ./spikes { Cursor }

// Bit lengths that differ by more than this ratio are different speeds, and not drift.
const speed_change = 1.25

// A message, with all that's in it and the glitches since the one before it.
pub data Passage {
  message: Message,
  characters: [Character],
  pulses: [Pulse],     // Those of each character in turn.
  glitches: [Glitch],  // In order, up to the message's last transition.
}

data Closed { message: Message, pulse_count: Size }

pub type Decoder {
  sample_rate: SampleRate,
  sample_count: Size = 0,
  bit: F64,  // The length of a bit, in samples.
  session: Session = Session(),
  closed: List<Closed> = [],  // The messages that haven't been delivered.
  glitches: GlitchQueue = GlitchQueue(),

  // These are of the closed messages, and then of the open one, which is being read.
  characters: List<Character> = [],
  pulses: List<Pulse> = [],
  closed_characters: Size = 0,
  closed_pulses: Size = 0,
  open_kind: Kind = :garbled,
}

pub fn Decoder.new(sample_rate: SampleRate) -> Decoder {
  Decoder { sample_rate, bit: bit_at(protocol.initial_speed, sample_rate) }
}

// Delivers each message in turn, and returns the glitches after the last.
pub fn Decoder.finish(take self, waveform: Waveform, deliver: fn(Passage)) -> List<Glitch> {
  @sample_count = waveform.sample_count
  @glitches.add_runts(waveform.runts)
  var cursor = Cursor(waveform.edges)
  while not cursor.rest.is_empty() {
    @choose_bit(cursor.rest)
    @read_next(edit cursor)
  }

  @glitches.add_spikes(cursor.spikes)
  @close_message()
  @deliver_closed(@closed.size, deliver)
  @glitches.remove_through(@sample_count)
}

fn Decoder.deliver_closed(edit self, count: Size, deliver: fn(Passage)) {
  last = @closed.get(count - 1) else return
  all_glitches = @glitches.remove_through(last.message.last_character.settled())
  var characters = @characters[..], pulses = @pulses[..], glitches = all_glitches[..]
  for Closed { message, pulse_count } in @closed[..count] {
    glitch_count =
      glitches.partition_point(glitch => glitch.start <= message.last_character.settled())
    deliver(Passage {
      message,
      characters: characters[..message.character_count],
      pulses: pulses[..pulse_count],
      glitches: glitches[..glitch_count],
    })

    (characters, pulses, glitches) =
      (characters[message.character_count..], pulses[pulse_count..], glitches[glitch_count..])
  }

  (used_characters, used_pulses) = (@characters.size - characters.size, @pulses.size - pulses.size)
  @closed.remove_range(0, count)
  @characters.remove_range(0, used_characters)
  @pulses.remove_range(0, used_pulses)
  @closed_characters -= used_characters
  @closed_pulses -= used_pulses
}

inline fn Decoder.open(self) -> [Character] { @characters[@closed_characters..] }

fn Decoder.choose_bit(edit self, edges: [Edge]) {
  estimator = Estimator {
    sample_rate: @sample_rate,
    sample_count: @sample_count,
    has_parity: not @session.is_binary,
  }

  if not @open().is_empty() {
    // Within a message, the speed can only change if the sender gave up, or was never sending.
    is_stray = @is_stray()
    if @silence_before(edges[0].middle()) < shortest_turnaround and not is_stray { return }
    found = estimator.estimate(edges, if is_stray { @expected_bits() } else { [@bit] }) else return
    if speed.ratio(found, @bit) <= speed_change {
      if is_stray { @bit = found }
      return
    }

    @close_message()
  }

  expected = @expected_bits()
  @bit = estimator.estimate(edges, expected) else expected[0]
}

// The reader may begin a new session at any time.
fn Decoder.expected_bits(self) -> List<F64> {
  (@session.speeds + [@session.opening_speed]).map(baud => bit_at(baud, @sample_rate))
}

// Reads the character or the spike that begins at the next edge.
fn Decoder.read_next(edit self, edit cursor: Cursor) {
  start = cursor.advance(@bit) else return
  if start.to is :idle {
    // The recording began with an active line.
    @glitches.add_flash(Glitch { kind: :flash, start: 0, end: start.latest })
    return
  }

  character = read_character(edit cursor, start, @bit, @sample_count, (end, bits) => {
    @pulses.push(Pulse { end: end.span(), bits })
  })

  if not @open().is_empty() and @gives_way_to(character) { @close_message() }
  @characters.push(character)

  // Only the first two characters tell a message's kind.
  if @open().size <= 2 { @open_kind = @session.kind_of(@open()) }
  if @open_kind.is_finished(@open()) { @close_message() }
}

fn Decoder.gives_way_to(self, next: Character) -> Bool {
  silence = @silence_before(next.start.time)
  if @is_stray() and (silence >= shortest_turnaround or protocol.can_begin_message(next)) {
    return true
  }

  @open_kind.gives_way_to(@open(), next, silence)
}

// Whether the open message is only one pulse so far, and so may be just a flash.
fn Decoder.is_stray(self) -> Bool { @open() is [only] and only.is_one_pulse() }

// The seconds from the end of the open message's last character until `time`.
fn Decoder.silence_before(self, time: F64) -> F64 {
  last = @open().last() else panic("a message is open")
  (time - last.start.time - F64(character_bits) * @bit) / F64(@sample_rate)
}

fn Decoder.close_message(edit self) {
  (count, pulse_count) = (@open().size, @open().sum(character => character.pulse_count))
  is_wake_up = count > 1 and @open_kind is :wake_up
  if @open().all(character => character.is_one_pulse()) and not is_wake_up {
    for pulse in @characters[@closed_characters..] {
      @glitches.add_flash(flash(pulse, @sample_count))
    }

    @characters.truncate(@closed_characters)

    // The pulses of the character that it gives way to have already been read.
    @pulses.remove_range(@closed_pulses, @closed_pulses + pulse_count)
    return
  }

  measured_baud = F64(@sample_rate) / (characters.average_bit(@open()) else @bit)
  @closed.push(Closed {
    message: @session.add(@characters[@closed_characters..], measured_baud),
    pulse_count,
  })

  @closed_characters += count
  @closed_pulses += pulse_count
}

fn flash(pulse: Character, sample_count: Size) -> Glitch {
  last = pulse.last.transition
  end = if last.to is :idle { last.latest } else { sample_count }
  Glitch { kind: :flash, start: pulse.start.earliest + 1, end }
}
