import ./limits { Limit }

test "gives the tally that adding each measurement in full does" (
  measurements: List<(u8, u8, Bool)>,
  worst_count: u8,
) {
  limit = Limit { min: each(none, some(0.000_010)), max: each(none, some(0.000_200)) }
  var quick = Tally(:pause, limit, worst_count % 4), plain = Tally(:pause, limit, worst_count % 4)
  var routine = Routine()

  // The second time round, most of them are routine.
  for position, (start, width, is_long) in measurements + measurements {
    (bits, count) = (1 + Int(is_long), Count { least: start, most: Int(start) + width % 8 })
    measured = Interval { low: count.least / bits, high: count.most.ceil_div(bits) }
    place = Place { position, message: 0, character: 0 }
    routine.add(edit quick, bits, count, () => (measured, place))
    plain.add(measured, place)
  }

  expect (quick.passed, quick.inconclusive, quick.failed, quick.extent, quick.worst())
    == (plain.passed, plain.inconclusive, plain.failed, plain.extent, plain.worst())
}

test "a steady meter's measurements are soon routine" {
  var tally = Tally(:pause, Limit { max: 0.000_200 }, 3), routine = Routine(), worked_out = 0
  for position in 0..1000 {
    routine.add(edit tally, 1, Count { least: 99, most: 101 }, () => {
      worked_out += 1
      (Interval { low: 99, high: 101 }, Place { position, message: 0, character: 0 })
    })
  }

  expect tally.passed == 1000 and worked_out < 10
}
