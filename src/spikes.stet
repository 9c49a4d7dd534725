// Sorts edges into the transitions between bits and the spikes that disturb them. What counts as a
// spike depends on the speed, so each call is given the length of a bit, in samples.
part proofs/spikes

import ./bounds { Span, burst_around, is_burst, span_of }
import ./edges { Edge, Glitch, Line }

// A change of level that lasted. It happened between the samples `earliest` and `latest`, and
// `time` is the best guess. Decoding goes by the guess, and measuring by the bounds.
pub data Transition { time: F64, earliest: Size, latest: Size, to: Line } where earliest <= latest

pub inline fn Transition.span(self) -> Span { Span { earliest: @earliest, latest: @latest } }

pub type Cursor {
  pub readonly rest: [Edge],
  pub readonly spikes: List<Glitch> = [],
  // All that it has returned.
  pub readonly transitions: ProofOnly<List<Transition>> = proof_only([]),
}

// `spikes` are the latest ones before `edges`.
pub fn Cursor.new(edges: [Edge], take spikes: List<Glitch> = []) -> Cursor {
  Cursor { rest: edges, spikes }
}

pub fn Cursor.into_spikes(take self) -> List<Glitch> { @spikes }

// How many of these spikes can't widen a transition at or after `time`, with bits up to `bit` long.
pub fn count_out_of_reach(spikes: [Glitch], time: F64, bit: F64) -> Size {
  claim result <= spikes.size and (result == 0 or is_out_of_reach(spikes[result - 1], time, bit))
  claim spikes[result..] == in_reach(spikes, time, bit)

  1 + (spikes.find_last_where(spike => is_out_of_reach(spike, time, bit)) else return 0)
}

// Setting those aside changes no later transition, whatever spikes are found meanwhile.
pub proof fn setting_aside_is_safe(
  spikes: [Glitch],
  time: F64,
  longest_bit: F64,
  later: [Glitch],
  edge: Edge,
  bit: F64,
) {
  require 0.0 <= time <= edge.middle(), 0.0 <= bit <= longest_bit <= 1e30

  spec count = count_out_of_reach(spikes, time, longest_bit)
  claim in_reach(spikes + later, edge.middle(), bit)
    == in_reach(spikes[count..] + later, edge.middle(), bit)

  if count > 0 {
    prove time - longest_bit <= time - bit
    prove time - bit <= edge.middle() - bit
  }
}

// The spikes since the last one that's out of reach.
spec fn in_reach(spikes: [Glitch], time: F64, bit: F64) -> [Glitch] {
  last = spikes.last() else return []
  if is_out_of_reach(last, time, bit) { return [] }
  in_reach(spikes[..spikes.size - 1], time, bit) + [last]
}

inline fn is_out_of_reach(spike: Glitch, time: F64, bit: F64) -> Bool {
  F64(spike.end) <= time - bit
}

pub inline fn Cursor.next_time(self) -> F64 { @rest.first()?.middle() else F64.infinity() }

// The samples strayed from just after one edge began until a later one had ended.
spec fn spans(spike: Glitch, leaving: Edge, returning: Edge) -> Bool {
  spike.kind is :spike and spike.start == leaving.before + 1 and spike.end == returning.after
}

spec fn is_brief(from: F64, to: F64, bit: F64) -> Bool { not (to - from >= bit / 2.0) }

// Whether it lies between two of the edges `from..to`, and the second undoes the first within half
// a bit.
spec fn is_placed(spike: Glitch, edges: [Edge], from: Int, to: Int, bit: F64) -> Bool {
  require 0 <= from, to <= edges.size

  any leaving in from..to {
    any returning in leaving + 1..to {
      (returning - leaving) % 2 == 1
        and spans(spike, edges[leaving], edges[returning])
        and is_brief(edges[leaving].middle(), edges[returning].middle(), bit)
    }
  }
}

pub spec fn is_side(edge: Edge, spikes: [Glitch]) -> Bool {
  any spike in spikes { spike.start == edge.before + 1 or spike.end == edge.after }
}

pub spec fn Transition.is_at(self, edge: Edge) -> Bool {
  identical(@time, edge.middle())
    and @to == edge.to
    and @earliest <= edge.before
    and edge.after <= @latest
}

// Whether the cursor has passed some edges since it was `earlier`, and each of them but the first
// `kept` is a side of a new spike. Each new spike is where two of those edges put it.
pub spec fn Cursor.has_sorted(self, earlier: Cursor, kept: Size, bit: F64) -> Bool {
  passed = earlier.rest.size - @rest.size
  if not (passed > 0 and earlier.spikes.is_prefix_of(@spikes)) { return false }
  found = @spikes[earlier.spikes.size..]
  @rest == earlier.rest[passed..]
    and (every index in kept..passed { is_side(earlier.rest[index], found) })
    and every spike in found { is_placed(spike, earlier.rest, kept, passed, bit) }
}

pub spec fn is_transition(edge: Edge, transitions: [Transition]) -> Bool {
  any transition in transitions { transition.is_at(edge) }
}

pub spec fn Cursor.accounts_for(self, edge: Edge) -> Bool {
  @rest.has(edge) or is_side(edge, @spikes) or is_transition(edge, @transitions)
}

// Whether it has only moved on since it was `earlier`, and has dropped no edge or spike.
pub spec fn Cursor.follows(self, earlier: Cursor) -> Bool {
  @rest.size <= earlier.rest.size
    and @rest == earlier.rest[earlier.rest.size - @rest.size..]
    and earlier.spikes.is_prefix_of(@spikes)
    and every edge: Edge {
      if earlier.accounts_for(edge) { @accounts_for(edge) }
    }
}

spec fn listed(found: Transition?) -> List<Transition> {
  if found is some(transition) { [transition] } else { [] }
}

// Moves past the next edge, and as many more as it takes to tell what that edge is. Returns none if
// it began a spike.
//
// Of two neighboring short pulses, the shorter is the spike. So a bit survives however many spikes
// cut it up, as long as they're thinner than its pieces.
pub inline fn Cursor.advance(edit self, bit: F64) -> Transition? {
  require not @rest.is_empty()

  // No edge is dropped: each is the transition, or one side of a recorded spike.
  claim (old @rest).size - @rest.size
    == 2 * (@spikes.size - (old @spikes).size) + Int(result is not none)
  claim @has_sorted(old self, Int(result is not none), bit)
  claim if result is some(transition) {
    transition.is_at((old @rest)[0]) and not is_brief(transition.time, @next_time(), bit)
  }

  claim identical(@transitions, old @transitions + listed(result))
  claim @follows(old self)
  claim same as Cursor.pair_edges

  // Nearly every edge has no other within half a bit.
  if @rest is [first, next, ..] and next.middle() - first.middle() >= bit / 2.0 {
    @rest = @rest[1..]
    return @settle(first, bit)
  }

  @pair_edges(bit)
}

fn Cursor.pair_edges(edit self, bit: F64) -> Transition? {
  require not @rest.is_empty()
  claim (old @rest).size - @rest.size
    == 2 * (@spikes.size - (old @spikes).size) + Int(result is not none)
  claim @has_sorted(old self, Int(result is not none), bit)
  claim if result is some(transition) {
    transition.is_at((old @rest)[0]) and not is_brief(transition.time, @next_time(), bit)
  }

  claim identical(@transitions, old @transitions + listed(result))

  first = @rest[0]
  var unpaired = List<Edge>()
  spec edge_count = @rest.size + 2 * @spikes.size
  spec edges = @rest
  spec earlier = @spikes
  spec var found: List<Glitch> = []
  spec var indexes: List<Int> = []  // Where each unpaired edge is among `edges`.
  spec var passed = 0
  loop {
    invariant @rest.size + 2 * @spikes.size + unpaired.size == edge_count
    invariant 0 <= passed <= edges.size and @rest == edges[passed..] and @spikes == earlier + found
    invariant is_pairing(edges, passed, unpaired, indexes, found, bit)
    invariant passed == 0 or not unpaired.is_empty()
    invariant if unpaired.last() is some(latest) { is_brief(latest.middle(), @next_time(), bit) }

    spec indexes = indexes + [passed]
    spec passed += 1
    unpaired.push(@rest[0])
    @rest = @rest[1..]
    next = @next_time()
    while unpaired.size >= 2 {
      invariant @spikes == earlier + found
        and is_pairing(edges, passed, unpaired, indexes, found, bit)

      (leaving, returning) = (unpaired[unpaired.size - 2], unpaired[unpaired.size - 1])
      if returning.middle() - leaving.middle() > next - returning.middle() { break }
      @spikes.push(Glitch { kind: :spike, start: leaving.before + 1, end: returning.after })
      proof pairing_pairs(edges, passed, unpaired, indexes, found, @spikes[@spikes.size - 1], bit)
      spec found = found + [@spikes[@spikes.size - 1]]
      spec indexes = indexes[..indexes.size - 2]
      unpaired.truncate(unpaired.size - 2)
    }

    if unpaired.is_empty() { return none }
    if unpaired.size == 1 and next - first.middle() >= bit / 2.0 { return @settle(first, bit) }
  }
}

inline fn Cursor.settle(edit self, edge: Edge, bit: F64) -> Transition {
  transition = transition_among(@spikes, edge, bit)
  @transitions = proof_only(@transitions + [transition])
  transition
}

// Moves past spikes to the next transition, unless that comes at or after `deadline`.
pub inline fn Cursor.transition_before(edit self, deadline: F64, bit: F64) -> Transition? {
  claim identical(@transitions, old @transitions + listed(result))
  claim @follows(old self)

  while @next_time() < deadline {
    if @advance(bit) is some(transition) { return transition }
  }

  none
}

// The edge as a transition, whose bounds take in any burst of spikes around it.
inline fn transition_among(spikes: [Glitch], edge: Edge, bit: F64) -> Transition {
  claim result.is_at(edge)
  claim is_burst(result.span(), edge, in_reach(spikes, edge.middle(), bit), bit)

  time = edge.middle()
  near = spikes[count_out_of_reach(spikes, time, bit)..]
  bounds = if near.is_empty() { span_of(edge) } else { burst_around(edge, near, bit) }
  Transition { time, earliest: bounds.earliest, latest: bounds.latest, to: edge.to }
}
