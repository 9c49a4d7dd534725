// What holds while `Cursor.pair_edges` has passed some edges, and paired some of those.
part of spikes

spec fn is_pairing(
  edges: [Edge],
  passed: Int,
  unpaired: [Edge],
  indexes: [Int],
  found: [Glitch],
  bit: F64,
) -> Bool {
  if not (0 <= passed <= edges.size and indexes.size == unpaired.size) { return false }
  (passed - indexes.size) % 2 == 0
    and (indexes.is_empty() or indexes[0] == 0)
    and (every at, index in indexes {
      0 <= index < passed and (index - at) % 2 == 0 and unpaired[at] == edges[index]
    })
    and (every at in 1..indexes.size {
      indexes[at - 1] < indexes[at]
        and is_brief(unpaired[at - 1].middle(), unpaired[at].middle(), bit)
    })
    and (every index in 0..passed { indexes.has(index) or is_side(edges[index], found) })
    and every spike in found { is_placed(spike, edges, min(indexes.size, 1), passed, bit) }
}

proof fn pairing_pairs(
  edges: [Edge],
  passed: Int,
  unpaired: [Edge],
  indexes: [Int],
  found: [Glitch],
  spike: Glitch,
  bit: F64,
) {
  spec left = unpaired.size - 2

  require is_pairing(edges, passed, unpaired, indexes, found, bit), left >= 0
  require spans(spike, unpaired[left], unpaired[left + 1])

  claim is_pairing(edges, passed, unpaired[..left], indexes[..left], found + [spike], bit)

  prove spans(spike, edges[indexes[left]], edges[indexes[left + 1]])
}
