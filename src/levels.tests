const usual = Thresholds { low: 96, high: 160 }

test "a sample on a threshold is certain" {
  expect usual.level(each(0, 96)) == :low
  expect usual.level(each(97, 127, 128, 159)) == :uncertain
  expect usual.level(each(160, 255)) == :high
}

test "one odd sample is found in every lane, across blocks and in the tail" {
  for position in 0..139 {
    var samples = List.filled(140, u8(0))
    samples[position] = if position % 3 == 0 { 128 } else { 255 }
    expect run_starts(samples, usual, :low) == [position, position + 1]
  }
}

test "the first sample is compared with the level before it" {
  samples = List.filled(each(1, 64, 65), u8(200))
  expect run_starts(samples, usual, :high).is_empty()
  expect run_starts(samples, usual, each(:low, :uncertain)) == [0]
}

test "runs of any length match the plain pass" (
  runs: List<(u8, u8)>,
  thresholds: Thresholds,
  previous: Level,
) {
  var samples = List<u8>()
  for (sample, length) in runs { samples.grow_by(length, sample) }
  expect run_starts(samples, thresholds, previous)
    == plain_run_starts(samples, thresholds, previous)
}

test "sparse and crowded changes are found on both sides of a stretch's end" {
  size = 2 * stretch_blocks * block_size + each(0, 1, 64, 200)
  step = each(1, 7, 61, 700, stretch_blocks * block_size)
  samples = List.filled_by(size, position => [u8(0), 128, 255, 0, 255][position / step % 5])
  expect run_starts(samples, usual, :low) == plain_run_starts(samples, usual, :low)
}
