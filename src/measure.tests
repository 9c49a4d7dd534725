fn between(earliest: Size, latest: Size) -> Transition {
  Transition { time: F64(earliest + latest) / 2.0, earliest, latest, to: :active }
}

test "two sharp edges leave a sample of doubt each way, which the bits share" {
  expect bit_length(between(9, 10).span(), between(109, 110).span(), 1, 1000, 100_000)
    == Interval { low: 99_000_000, high: 101_000_000 }
  expect bit_length(between(9, 10).span(), between(309, 310).span(), 3, 1000, 100_000)
    == Interval { low: 99_666_666, high: 100_333_334 }
}

test "a slow edge adds its uncertain samples" {
  expect bit_length(between(9, 15).span(), between(109, 110).span(), 1, 1000, 100_000)
    == Interval { low: 94_000_000, high: 101_000_000 }
}

test "a silence begins where the sender's own stop bit ends" {
  last = Boundary { position: 5, transition: between(500, 501) }
  expect silence(between(0, 1), last, between(3000, 3001), 1_000_000)
    == Interval { low: 1_998_000, high: 2_002_000 }
  expect silence(between(0, 1), last, between(980, 981), 1_000_000) == Interval { low: 0, high: 0 }
}

test "the longest recording doesn't overflow at any sample rate" {
  (first, far) = (between(0, 1), between((1 << 56) - 1, 1 << 56))
  rate = each(1, Int.max_value())
  expect bit_length(first.span(), far.span(), 1, 115_200, rate).low > 0
  expect silence(first, Boundary { position: 9, transition: between(9, 10) }, far, rate).low > 0
}
