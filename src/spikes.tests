data Sorted { transitions: List<(Int, Int)>, spikes: List<(Int, Int)> }

// Sorts sharp edges that end at these samples, with 100 samples to a bit.
fn sort_edges(positions: [Int]) -> Sorted {
  var edges = List<Edge>()
  for index, after in positions {
    edges.push(Edge { before: after - 1, after, to: if index % 2 == 0 { :active } else { :idle } })
  }

  var cursor = Cursor(edges), transitions = List<(Int, Int)>()
  while cursor.transition_before(F64.infinity(), 100.0) is some(found) {
    transitions.push((found.earliest, found.latest))
  }

  Sorted { transitions, spikes: cursor.spikes.map(spike => (Int(spike.start), Int(spike.end))) }
}

test "a pulse of under half a bit is a spike" {
  expect sort_edges([100, 149]) == Sorted { transitions: [], spikes: [(100, 149)] }
  expect sort_edges([100, 150]) == Sorted { transitions: [(99, 100), (149, 150)], spikes: [] }
}

test "a bit survives several spikes" {
  expect sort_edges([100, 130, 132, 165, 170, 200])
    == Sorted { transitions: [(99, 100), (199, 200)], spikes: [(130, 132), (165, 170)] }
}

test "ringing on either side widens a transition, and is still reported" {
  expect sort_edges([100, 102, 105, 200, 206, 208])
    == Sorted { transitions: [(99, 105), (199, 208)], spikes: [(100, 102), (206, 208)] }
}

test "a burst widens a transition as far as it goes, in whatever order its spikes are found" {
  expect sort_edges([100, 104, 110, 122, 135, 400]).transitions == [(99, 135), (399, 400)]
  expect sort_edges([100, 110, 111, 130, 131, 400]).transitions == [(99, 131), (399, 400)]
  expect sort_edges([100, 129, 152, 170, 186, 200, 204, 210]).transitions[1] == (128, 210)
}

test "each edge is a transition or a side of exactly one short spike" (gaps: List<u8>) {
  var positions: List<Int> = [1]
  for index, gap in gaps { positions.push(positions[index] + 1 + gap) }

  sorted = sort_edges(positions)
  sides = Set.of(sorted.spikes.map(spike => spike.0) + sorted.spikes.map(spike => spike.1))
  expect sides.size == 2 * sorted.spikes.size
  expect sorted.spikes.all(((start, end)) => 0 < end - start < 50)

  others = positions.filter(position => not sides.has(position))
  expect others.size == sorted.transitions.size
  for index, (earliest, latest) in sorted.transitions {
    expect earliest < others[index] <= latest
    if index > 0 { expect others[index] - others[index - 1] >= 50 }
  }
}
