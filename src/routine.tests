import ./limits { Interval, Limit }

const unscaled = Scale { factor: 1, sample_rate: 1 }

test "gives the tally that adding each measurement in full does" (
  measurements: List<(u8, u8, Bool)>,
  worst_count: u8,
) {
  limit = Limit { min: each(none, some(0.000_010)), max: each(none, some(0.000_200)) }
  var quick = Tally(:pause, limit, worst_count % 4), plain = Tally(:pause, limit, worst_count % 4)
  var routine = Routine(unscaled)

  // The second time round, most of them are routine.
  for position, (start, width, is_long) in measurements + measurements {
    (bits, count) = (1 + Int(is_long), Count { least: start, most: Int(start) + width % 8 })
    measured = Interval { low: count.least / bits, high: count.most.ceil_div(bits) }
    place = Place { position, message: 0, character: 0 }
    routine.add(edit quick, bits, count, place)
    plain.add(measured, place)
  }

  expect (quick.passed, quick.inconclusive, quick.failed, quick.extent, quick.worst())
    == (plain.passed, plain.inconclusive, plain.failed, plain.extent, plain.worst())
}

test "a steady meter's measurements are soon routine" {
  var tally = Tally(:pause, Limit { max: 0.000_200 }, 3)
  var routine = Routine(unscaled)
  var worked_out = 0
  count = Count { least: 99, most: 101 }
  for position in 0..1000 {
    if routine.known[1] != count { worked_out += 1 }
    routine.add(edit tally, 1, count, Place { position, message: 0, character: 0 })
  }

  expect tally.passed == 1000 and worked_out < 10
}
