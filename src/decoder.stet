// Reads a waveform into messages and glitches, changing speed as the conversation does. It takes
// the waveform a piece at a time, and puts off any step that what comes next could change.
import ./bounds { Pulse }
import ./characters { Character, character_bits, read_character }
import ./edges { Edge, Glitch, Waveform }
import ./glitch_queue { GlitchQueue }
import ./protocol { Kind, Message, Session }
import ./speed { Estimator, SampleRate, bit_at, shortest_turnaround }
import ./spikes { Cursor, Transition, is_side, is_transition }

// Bit lengths that differ by more than this ratio are different speeds, and not drift.
const speed_change = 1.25

const warm_edges = 4096  // The pulses and characters of so many fit in a core's cache.

// A message, with all that's in it and the glitches since the one before it.
pub data Passage {
  message: Message,
  characters: [Character],
  pulses: [Pulse],     // Those of each character in turn.
  glitches: [Glitch],  // In order, up to the message's last transition.
}

data Closed { message: Message, pulse_count: Size }

pub type Decoder {
  sample_rate: SampleRate,
  sample_count: Size = 0,  // So far.
  has_ended: Bool = false,
  unread: List<Edge> = [],
  recent_spikes: List<Glitch> = [],  // These could still widen an unread transition.
  wanted_edges: Size = 0,  // It reads on once it has so many, which bounds the work that's redone.
  is_bit_chosen: Bool = false,  // For the first unread edge.
  bit: F64,  // The length of a bit, in samples.
  session: Session = Session(),
  closed: List<Closed> = [],  // The messages that haven't been delivered.
  glitches: GlitchQueue = GlitchQueue(),

  // These are of the closed messages, and then of the open one, which is being read.
  characters: List<Character> = [],
  pulses: List<Pulse> = [],
  closed_characters: Size = 0,
  closed_pulses: Size = 0,
  open_kind: Kind = :garbled,

  transitions: ProofOnly<List<Transition>> = proof_only([]),  // All that it has read.
  delivered: ProofOnly<List<Glitch>> = proof_only([]),  // The glitches of every passage so far.
}

// Whether the edge is still to be read, was read as a transition, or is a side of a kept glitch.
spec fn Decoder.accounts_for(self, edge: Edge) -> Bool {
  @unread.has(edge)
    or is_transition(edge, @transitions)
    or is_side(edge, @recent_spikes)
    or is_side(edge, @glitches.added)
}

// Whether it has every runt and edge of this piece, and all those that it had earlier.
spec fn Decoder.has_taken(self, earlier: Decoder, piece: Waveform) -> Bool {
  (earlier.glitches.added + piece.runts).is_prefix_of(@glitches.added) and every edge: Edge {
    if earlier.accounts_for(edge) or piece.edges.has(edge) { @accounts_for(edge) }
  }
}

spec fn Decoder.has_delivered_all_removed(self) -> Bool { @delivered == @glitches.removed }

pub fn Decoder.new(sample_rate: SampleRate) -> Decoder {
  claim result.has_delivered_all_removed()

  Decoder { sample_rate, bit: bit_at(protocol.initial_speed, sample_rate) }
}

// Takes the next piece of the waveform, and delivers the messages that nothing later can change.
pub fn Decoder.add(edit self, piece: Waveform, deliver: fn(Passage)) {
  claim @has_taken(old self, piece)
  claim if (old self).has_delivered_all_removed() { @has_delivered_all_removed() }

  @receive(piece)
  if @unread.size <= @wanted_edges { return }

  @read_edges()

  reach = speed.longest_bit(@sample_rate)
  @retire_spikes(spikes.count_out_of_reach(@recent_spikes, @unread[0].middle(), reach))
  @wanted_edges = 2 * @unread.size + @recent_spikes.size

  horizon = @horizon()
  @deliver_closed(
    @closed.partition_point(closed => closed.message.last_character.settled() < horizon),
    deliver,
  )
}

// Takes the last piece, delivers the other messages, and returns the glitches after them.
pub fn Decoder.finish(edit self, piece: Waveform, deliver: fn(Passage)) -> List<Glitch> {
  claim @has_taken(old self, piece) and @unread.is_empty() and @recent_spikes.is_empty()

  // Each glitch that was ever found is in one passage, or else in the result.
  claim if (old self).has_delivered_all_removed() {
    every glitch: Glitch {
      @glitches.added.count_of(glitch) == (@delivered + result).count_of(glitch)
    }
  }

  @receive(piece)
  @has_ended = true
  @read_edges()
  @retire_spikes(@recent_spikes.size)
  @close_message()
  @deliver_closed(@closed.size, deliver)
  @glitches.remove_all()
}

fn Decoder.receive(edit self, piece: Waveform) {
  require not @has_ended
  claim @has_taken(old self, piece) and @glitches.removed == old @glitches.removed
  claim @glitches.added == old @glitches.added + piece.runts

  @sample_count = piece.sample_count
  @unread.extend(piece.edges)
  @glitches.add_runts(piece.runts)
}

// Moves the earliest of the recent spikes to the queue.
fn Decoder.retire_spikes(edit self, count: Size) {
  claim @has_lost_nothing(old self) and @recent_spikes.size == old @recent_spikes.size - count

  @glitches.add_spikes(@recent_spikes[..count])
  @recent_spikes.remove_range(0, count)
}

// Whether the queue has only been added to.
spec fn only_grew(queue: GlitchQueue, earlier: GlitchQueue) -> Bool {
  earlier.added.is_prefix_of(queue.added) and queue.removed == earlier.removed
}

spec fn Decoder.has_lost_nothing(self, earlier: Decoder) -> Bool {
  only_grew(@glitches, earlier.glitches) and every edge: Edge {
    if earlier.accounts_for(edge) { @accounts_for(edge) }
  }
}

// Until the recording has ended, this leaves at least one edge unread.
fn Decoder.read_edges(edit self) {
  claim @has_lost_nothing(old self)
  claim if @has_ended { @unread.is_empty() }

  var edges = @unread.take()
  @warm_up(edges.size)

  var cursor = Cursor(edges, @recent_spikes.take())
  var unread_count = edges.size, spike_count = cursor.spikes.size
  spec first = cursor
  spec var kept = cursor  // It goes back to this if it runs out.
  while unread_count > 0 {
    invariant identical(cursor, kept) and kept.follows(first)
    invariant only_grew(@glitches, old @glitches)

    @is_bit_chosen = @is_bit_chosen or @choose_bit(cursor.rest)
    if not (@is_bit_chosen and @read_next(edit cursor)) { break }
    (unread_count, spike_count, @is_bit_chosen) = (cursor.rest.size, cursor.spikes.size, false)
    spec kept = cursor
  }

  @transitions = proof_only(@transitions + kept.transitions)
  @recent_spikes = cursor.into_spikes()
  @recent_spikes.truncate(spike_count)
  edges.remove_range(0, edges.size - unread_count)
  @unread = edges
  prove @unread == kept.rest and @recent_spikes == kept.spikes
}

// Writes over the room that so many edges are likely to fill. It was last used on another core, and
// one sweep brings it into this one's cache much sooner than a push at a time does.
fn Decoder.warm_up(edit self, edge_count: Size) {
  count = min(edge_count, warm_edges)
  sweep_spare_room(edit @pulses, count)
  sweep_spare_room(edit @characters, count / 6)
}

fn sweep_spare_room<T: Copy>(edit items: List<T>, count: Size) {
  (size, some(filler)) = (items.size, items.last()) else return
  items.grow_by(count, filler)
  items.truncate(size)
}

// Whether each recent spike, and each flash that the open message could become, starts later.
// That the open characters' starts are in order from the second on is only tested.
spec fn Decoder.holds_back_only_after(self, position: Int) -> Bool {
  open = @characters[min(@closed_characters, @characters.size)..]
  (every spike in @recent_spikes { position < spike.start }) and every index, character in open {
    position <= character.start.earliest
      or (index >= 2 and character.start.earliest < open[1].start.earliest)
  }
}

// Of the glitches that aren't in the queue yet, none starts before both this and the unread edges.
// The open message may turn out to be flashes, and a spike can widen a flash back over a message.
fn Decoder.horizon(self) -> Int {
  claim @holds_back_only_after(result - 1)

  var horizon = Int.max_value()
  for spike in @recent_spikes { horizon = min(horizon, spike.start) }

  // From the second character on, the bit length is fixed, and so their starts are in order.
  for character in @open().first_items(2) { horizon = min(horizon, character.start.earliest + 1) }
  horizon
}

fn Decoder.deliver_closed(edit self, count: Size, deliver: fn(Passage)) {
  proved require @has_ended
    or count == 0
    or (count <= @closed.size
      and @holds_back_only_after(@closed[count - 1].message.last_character.settled()))
  claim @glitches.added == old @glitches.added
  claim if (old self).has_delivered_all_removed() { @has_delivered_all_removed() }

  last = @closed.get(count - 1) else return
  all_glitches = @glitches.remove_through(last.message.last_character.settled())
  var characters = @characters[..], pulses = @pulses[..], glitches = all_glitches[..]
  for index, Closed { message, pulse_count } in @closed[..count] {
    invariant @delivered + glitches == old @delivered + all_glitches

    // The last one gets all that are left.
    glitch_count = if index == count - 1 {
      glitches.size
    } else {
      glitches.partition_point(glitch => glitch.start <= message.last_character.settled())
    }

    hand_over(edit @delivered, deliver, Passage {
      message,
      characters: characters[..message.character_count],
      pulses: pulses[..pulse_count],
      glitches: glitches[..glitch_count],
    })

    (characters, pulses, glitches) =
      (characters[message.character_count..], pulses[pulse_count..], glitches[glitch_count..])
  }

  (used_characters, used_pulses) = (@characters.size - characters.size, @pulses.size - pulses.size)
  @closed.remove_range(0, count)
  @characters.remove_range(0, used_characters)
  @pulses.remove_range(0, used_pulses)
  @closed_characters -= used_characters
  @closed_pulses -= used_pulses
}

inline fn hand_over(
  edit delivered: ProofOnly<List<Glitch>>,
  deliver: fn(Passage),
  passage: Passage,
) {
  deliver(passage)
  delivered = proof_only(delivered + passage.glitches)
}

inline fn Decoder.open(self) -> [Character] { @characters[@closed_characters..] }

// Returns false, and changes nothing, if it needs more of the recording.
inline fn Decoder.choose_bit(edit self, edges: [Edge]) -> Bool {
  claim only_grew(@glitches, old @glitches) and (result or not @has_ended)

  // Within a message, the speed can only change if the sender gave up, or was never sending.
  is_sending = not (@open().is_empty() or @is_stray())
  if is_sending and @silence_before(edges[0].middle()) < shortest_turnaround { return true }

  estimator = Estimator {
    sample_rate: @sample_rate,
    sample_count: @sample_count,
    has_parity: not @session.is_binary,
  }

  if not (@has_ended or estimator.has_enough(edges)) { return false }
  @estimate_bit(estimator, edges)
  if @bit > speed.longest_bit(@sample_rate) { panic("no bit reaches a spike that was set aside") }
  true
}

fn Decoder.estimate_bit(edit self, estimator: Estimator, edges: [Edge]) {
  if not @open().is_empty() {
    is_stray = @is_stray()
    found = estimator.estimate(edges, if is_stray { @expected_bits() } else { [@bit] }) else return
    if speed.ratio(found, @bit) <= speed_change {
      if is_stray { @bit = found }
      return
    }

    // A frame's bytes have no parity, so they can fit another speed by chance.
    if @open_kind is :frame
        and not (speed.first_character(edges, found) is some(next)
          and protocol.can_begin_message(next)) {
      return
    }

    @close_message()
  }

  expected = @expected_bits()
  @bit = estimator.estimate(edges, expected) else expected[0]
}

// The reader may begin a new session at any time.
fn Decoder.expected_bits(self) -> List<F64> {
  (@session.speeds.allowed + [@session.speeds.opening]).map(baud => bit_at(baud, @sample_rate))
}

// Reads the character or the spike that begins at the next edge. Returns false, and changes only
// the cursor, if it needs more of the recording.
inline fn Decoder.read_next(edit self, edit cursor: Cursor) -> Bool {
  claim only_grew(@glitches, old @glitches) and (result or not @has_ended)
  claim cursor.follows(old cursor)

  found = cursor.advance(@bit)
  if @has_run_out(cursor) { return false }
  start = found else return true
  if start.to is :idle {
    // The recording began with an active line.
    @glitches.add_flash(Glitch { kind: :flash, start: 0, end: start.latest })
    return true
  }

  pulse_count = @pulses.size
  character = read_character(edit cursor, start, @bit, @sample_count, (end, bits) => {
    @pulses.push(Pulse { end: end.span(), bits })
  })

  if @has_run_out(cursor) {
    @pulses.truncate(pulse_count)
    return false
  }

  @add_character(character.allowing_for(cursor.spikes, @pulses[pulse_count..], @bit))
  true
}

// A cursor looks one edge ahead. If it found none, it took the line to be quiet from then on.
inline fn Decoder.has_run_out(self, cursor: Cursor) -> Bool {
  cursor.rest.is_empty() and not @has_ended
}

inline fn Decoder.add_character(edit self, character: Character) {
  if @open_kind is :frame and @began_frame_before(character) {
    flag = @characters.pop() else panic("a frame is open")
    @close_message()
    @characters.push(flag)
  }

  if not @open().is_empty() and @gives_way_to(character) { @close_message() }
  @characters.push(character)

  // Only the first two characters tell a message's kind.
  if @open().size <= 2 { @open_kind = @session.kind_of(@open()) }
  if @open_kind.ends_in_flash(@open()) { @characters[@characters.size - 1].disturbance = :flash }
  if @open_kind.has_ending(@open()) { @close_message() }
}

fn Decoder.gives_way_to(self, next: Character) -> Bool {
  silence = @silence_before(next.start.time)
  if @is_stray()
      and (silence >= shortest_turnaround
        or protocol.can_begin_message(next)
        or @open()[0].disturbance == :flash) {
    return true
  }

  @open_kind.gives_way_to(@open(), next, silence)
}

// Whether the open frame's last character came after a pause, and turns out to begin another.
fn Decoder.began_frame_before(self, next: Character) -> Bool {
  [.., closing, opening] = @open() else return false
  protocol.is_restarted(@open(), next)
    and @silence_between(closing, opening.start.time) >= shortest_turnaround
}

// Whether the open message is only one pulse so far, and so may be just a flash.
fn Decoder.is_stray(self) -> Bool { @open() is [only] and only.is_one_pulse() }

// The seconds from the end of the open message's last character until `time`.
fn Decoder.silence_before(self, time: F64) -> F64 {
  @silence_between(@open().last() else panic("a message is open"), time)
}

fn Decoder.silence_between(self, last: Character, time: F64) -> F64 {
  (time - last.start.time - F64(character_bits) * @bit) / F64(@sample_rate)
}

fn Decoder.close_message(edit self) {
  // The open characters become a message, or else each of them becomes a flash.
  claim only_grew(@glitches, old @glitches) and @closed_characters == @characters.size
  claim (@closed.size == old @closed.size + 1 and identical(@characters, old @characters))
    or @glitches.added
      == old @glitches.added + (old self).open().map(pulse => flash(pulse, @sample_count))

  (count, pulse_count) = (@open().size, @open().sum(character => character.pulse_count))
  is_wake_up = count > 1 and @open_kind is :wake_up
  if @open().all(character => character.is_one_pulse()) and not is_wake_up {
    for pulse in @characters[@closed_characters..] {
      @glitches.add_flash(flash(pulse, @sample_count))
    }

    @characters.truncate(@closed_characters)

    // The pulses of the character that it gives way to have already been read.
    @pulses.remove_range(@closed_pulses, @closed_pulses + pulse_count)
    return
  }

  for character in @characters[@closed_characters..] {
    if character.disturbance == :flash { @glitches.add_flash(flash(character, @sample_count)) }
  }

  measured_baud = F64(@sample_rate) / (characters.average_bit(@open()) else @bit)
  @closed.push(Closed {
    message: @session.add(@characters[@closed_characters..], measured_baud),
    pulse_count,
  })

  @closed_characters += count
  @closed_pulses += pulse_count
}

fn flash(pulse: Character, sample_count: Size) -> Glitch {
  last = pulse.last.transition
  end = if last.to is :idle { last.latest } else { sample_count }
  Glitch { kind: :flash, start: pulse.start.earliest + 1, end }
}
