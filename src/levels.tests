const usual = Thresholds { low: 96, high: 160 }

test "a sample on a threshold is certain" {
  expect usual.level(each(0, 96)) == :low
  expect usual.level(each(97, 127, 128, 159)) == :uncertain
  expect usual.level(each(160, 255)) == :high
}

test "one odd sample is found in every lane, across blocks and in the tail" {
  for position in 0..139 {
    var samples = List.filled(140, u8(0))
    samples[position] = if position % 3 == 0 { 128 } else { 255 }
    expect run_starts(samples, usual, :low) == [position, position + 1]
  }
}

test "the first sample is compared with the level before it" {
  samples = List.filled(each(1, 64, 65), u8(200))
  expect run_starts(samples, usual, :high).is_empty()
  expect run_starts(samples, usual, each(:low, :uncertain)) == [0]
}

test "runs of any length match the plain pass" (
  runs: List<(u8, u8)>,
  thresholds: Thresholds,
  previous: Level,
) {
  var samples = List<u8>()
  for (sample, length) in runs { samples.grow_by(length, sample) }
  expect run_starts(samples, thresholds, previous)
    == plain_run_starts(samples, thresholds, previous)
}
