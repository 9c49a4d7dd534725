const limit = Limit { min: 0.000_050, max: 0.000_200 }

test "a limit that nothing tried isn't passed" {
  expect Tally(:pause, limit, 3).verdict() == :inconclusive
  expect Tally(:pause, Limit {}, 3).verdict() == :passed
}

test "agrees with sorting every measurement" (measurements: List<(u8, u8)>, worst_count: u8) {
  var tally = Tally(:pause, limit, worst_count), model = List<(Int, Int, Int)>()
  for position, (start, width) in measurements {
    (low, high) = (Int(start), Int(start) + width)
    tally.add(Interval { low, high }, Place { position, message: 0, character: 0 })
    grade = if high < 50 or low > 200 { 0 } else if low < 50 or high > 200 { 1 } else { 2 }
    model.push((grade, min(low - 50, 200 - high), position))
  }

  model.sort()
  expect tally.worst().map(finding => (Int(finding.margin), Int(finding.place.position)))
    == model.first_items(worst_count).map(row => (row.1, row.2))
  for grade, count in [tally.failed, tally.inconclusive, tally.passed] {
    expect count == model.count(row => row.0 == grade)
  }

  if tally.extent is some(extent) {
    expect limit.margin(extent) == model.map(row => i128(row.1)).min()
  }
}
