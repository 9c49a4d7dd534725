import ./plain

const usual = Thresholds { low: 96, high: 160 }

fn find(samples: [u8], is_inverted: Bool = false) -> Waveform {
  var finder = Finder(usual, is_inverted)
  finder.add(samples)
  finder.finish()
}

test "an edge spans the uncertain samples of a slow change" {
  expect find([0, 0, 255, 255, 150, 110, 0]) == Waveform {
    sample_count: 7,
    edges: [Edge { before: 1, after: 2, to: :active }, Edge { before: 3, after: 6, to: :idle }],
  }
}

test "uncertain samples that are no part of an edge are a runt" {
  found = find([128, 0, 128, 128, 0, 255, 128])
  expect found.runts.map(runt => (runt.start, runt.end)) == [(0, 1), (2, 4), (6, 7)]
  expect found.edges == [Edge { before: 4, after: 5, to: :active }]
}

test "an inverted sensor is idle when it's high" {
  expect find([255, 0], is_inverted: true).edges == [Edge { before: 0, after: 1, to: :active }]
}

test "an empty recording has nothing in it" { expect find([]) == Waveform {} }

test "matches the plain pass, wherever the recording is cut into pieces" (
  runs: List<(u8, u8)>,
  piece_sizes: List<u8>,
  thresholds: Thresholds,
) {
  var samples = List<u8>()
  for (sample, length) in runs { samples.grow_by(length, sample) }

  var finder = Finder(thresholds), at = 0
  for size in piece_sizes {
    end = min(at + size, samples.size)
    finder.add(samples[at..end])
    at = end
  }

  finder.add(samples[at..])
  expect finder.finish() == plain.waveform(samples, thresholds.low, thresholds.high)
}

test "matches the plain pass, wherever the recording is cut into parts that are found apart" (
  runs: List<(u8, u8)>,
  part_sizes: List<u8>,
  thresholds: Thresholds,
) {
  var samples = List<u8>()
  for (sample, length) in runs { samples.grow_by(length, sample) }

  var whole = Finder(thresholds), at = 0
  for size in part_sizes.map(size => Int(size)) + [samples.size] {
    end = min(at + size, samples.size)
    var part = whole.for_part(at)
    part.add(samples[at..end])
    whole.append(part)
    at = end
  }

  expect whole.finish() == plain.waveform(samples, thresholds.low, thresholds.high)
}
