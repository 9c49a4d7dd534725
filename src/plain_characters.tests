// The plain way to filter spikes and read a character, which spikes.stet, bounds.stet and
// characters.stet have to agree with. Their comments explain the rules.
import ./characters { Boundary, Character, Ending }
import ./edges { Edge, Glitch }
import ./spikes { Transition }

const stop_position = 9

pub type Cursor { pub rest: [Edge], pub spikes: List<Glitch> = [] }

pub fn Cursor.new(edges: [Edge]) -> Cursor { Cursor { rest: edges } }

pub fn Cursor.next_time(self) -> F64 { @rest.first()?.middle() else F64.infinity() }

pub fn Cursor.advance(edit self, bit: F64) -> Transition? {
  require not @rest.is_empty()

  first = @rest[0]
  var unpaired = List<Edge>()
  loop {
    unpaired.push(@rest[0])
    @rest = @rest[1..]
    next = @next_time()
    while unpaired.size >= 2 {
      (leaving, returning) = (unpaired[unpaired.size - 2], unpaired[unpaired.size - 1])
      if returning.middle() - leaving.middle() > next - returning.middle() { break }
      @spikes.push(Glitch { kind: :spike, start: leaving.before + 1, end: returning.after })
      unpaired.truncate(unpaired.size - 2)
    }

    if unpaired.is_empty() { return none }
    if unpaired.size == 1 and next - first.middle() >= bit / 2.0 {
      return transition_among(@spikes, first, bit)
    }
  }
}

pub fn Cursor.transition_before(edit self, deadline: F64, bit: F64) -> Transition? {
  while @next_time() < deadline {
    if @advance(bit) is some(transition) { return transition }
  }

  none
}

fn transition_among(spikes: [Glitch], edge: Edge, bit: F64) -> Transition {
  time = edge.middle()
  passed = spikes.find_last_where(spike => F64(spike.end) <= time - bit) else -1
  var earliest = edge.before, latest = edge.after
  var others = copy spikes[passed + 1..], places: List<F64> = [time]
  while others.find_where(spike => is_beside_any(spike, places, bit)) is some(index) {
    spike = others.remove(index)
    (earliest, latest) = (min(earliest, spike.start - 1), max(latest, spike.end))
    if earliest < edge.before { places.push_unique(F64(earliest)) }
    if latest > edge.after { places.push_unique(F64(latest)) }
  }

  Transition { time, earliest, latest, to: edge.to }
}

fn is_beside_any(spike: Glitch, places: [F64], bit: F64) -> Bool {
  places.any(place => F64(spike.end) > place - bit / 4.0 and F64(spike.start) < place + bit / 4.0)
}

pub fn read_character(
  edit cursor: Cursor,
  start: Transition,
  bit: F64,
  sample_count: Size,
) -> (Character, List<Boundary>) {
  var last = Boundary { position: 0, transition: start }
  var boundaries: List<Boundary> = [last], raw: u8 = 0xff
  loop {
    is_active = last.transition.to is :active
    middle_of_stop = last.transition.time + (F64(stop_position - last.position) + 0.5) * bit

    deadline = if is_active { F64.infinity() } else { middle_of_stop }
    next = cursor.transition_before(deadline, bit) else {
      ending: Ending = if last.position > stop_position {
        :no_stop_bit
      } else if deadline > F64(sample_count) {
        :cut_off
      } else {
        :stopped
      }

      return (Character { raw, ending, start, last, pulse_count: boundaries.size - 1 }, boundaries)
    }

    bits =
      ((next.time - last.transition.time) / bit).round().to_int() else panic("a bit has a length")
    if is_active {
      for position in max(last.position, 1)..min(last.position + bits, stop_position) {
        raw &= ~(u8(1) << (position - 1))
      }
    }

    last = Boundary { position: last.position + bits, transition: next }
    boundaries.push(last)
  }
}
