// What holds while `Cursor.pair_edges` has passed some edges, and paired some of those.
part of spikes

spec fn is_pairing(
  edges: [Edge],
  passed: Int,
  unpaired: [Edge],
  indexes: [Int],
  found: [Glitch],
  bit: F64,
) -> Bool {
  if not (0 <= passed <= edges.size and indexes.size == unpaired.size) { return false }
  (passed - indexes.size) % 2 == 0
    and (indexes.is_empty() or indexes[0] == 0)
    and (every at, index in indexes {
      0 <= index < passed and (index - at) % 2 == 0 and unpaired[at] == edges[index]
    })
    and (every at in 1..indexes.size {
      indexes[at - 1] < indexes[at]
        and is_brief(unpaired[at - 1].middle(), unpaired[at].middle(), bit)
    })
    and (every index in 0..passed { indexes.has(index) or is_side(edges[index], found) })
    and every spike in found { is_placed(spike, edges, min(indexes.size, 1), passed, bit) }
}

proof fn pairing_takes(
  edges: [Edge],
  passed: Int,
  unpaired: [Edge],
  indexes: [Int],
  found: [Glitch],
  bit: F64,
) {
  require is_pairing(edges, passed, unpaired, indexes, found, bit),
    passed == 0 or not unpaired.is_empty()
  require if unpaired.last() is some(latest) and passed < edges.size {
    is_brief(latest.middle(), edges[passed].middle(), bit)
  }

  claim if passed < edges.size {
    is_pairing(edges, passed + 1, unpaired + [edges[passed]], indexes + [passed], found, bit)
  }
}

proof fn pairing_pairs(
  edges: [Edge],
  passed: Int,
  unpaired: [Edge],
  indexes: [Int],
  found: [Glitch],
  spike: Glitch,
  bit: F64,
) {
  spec left = unpaired.size - 2

  require is_pairing(edges, passed, unpaired, indexes, found, bit), left >= 0
  require spans(spike, unpaired[left], unpaired[left + 1])

  claim is_pairing(edges, passed, unpaired[..left], indexes[..left], found + [spike], bit)

  prove (found + [spike])[found.size] == spike
  prove is_side(edges[indexes[left]], found + [spike])
    and is_side(edges[indexes[left + 1]], found + [spike])
  prove spans(spike, edges[indexes[left]], edges[indexes[left + 1]])
  prove is_placed(spike, edges, min(left, 1), passed, bit)
}

proof fn sorting_follows(cursor: Cursor, earlier: Cursor, found: Transition?, bit: F64) {
  require cursor.has_sorted(earlier, Int(found is not none), bit)
  require identical(cursor.transitions, earlier.transitions + listed(found))
  require if found is some(transition) { transition.is_at(earlier.rest[0]) }
  claim cursor.follows(earlier)

  new_spikes = cursor.spikes[earlier.spikes.size..]
  prove cursor.spikes == earlier.spikes + new_spikes
  prove every edge: Edge {
    if earlier.accounts_for(edge) { cursor.accounts_for(edge) }
  } by {
    sides_join(edge, earlier.spikes, new_spikes)
    transitions_join(edge, earlier.transitions, listed(found))
    if found is some(transition) { prove identical(listed(found)[0], transition) }
  }
}

pub proof fn sides_join(edge: Edge, first: [Glitch], second: [Glitch]) {
  claim is_side(edge, first + second) == (is_side(edge, first) or is_side(edge, second))
}

pub proof fn transitions_join(edge: Edge, first: [Transition], second: [Transition]) {
  claim is_transition(edge, first + second)
    == (is_transition(edge, first) or is_transition(edge, second))
}

proof fn reach_stops(early: [Glitch], late: [Glitch], time: F64, bit: F64) {
  require early.last() is some(last) and is_out_of_reach(last, time, bit)
  decreases late.size
  claim in_reach(early + late, time, bit) == in_reach(late, time, bit)

  if late.size > 0 {
    reach_stops(early, late[..late.size - 1], time, bit)
    prove (early + late)[..early.size + late.size - 1] == early + late[..late.size - 1]
  }
}
