import system { FakeDisk, FakeStdin }
import ./levels { Thresholds }
import ./plain

const usual = Thresholds { low: 96, high: 160 }

with Fs, Disk, FileInfo, FileControl = FakeDisk.new(), Stdin = FakeStdin.new("")

fn read_whole(path: Path?, sizes: Sizes) -> Waveform {
  (pieces, last) =
    read(path, Finder(usual), List<Waveform>(), (edit pieces, piece) => pieces.push(piece), sizes)
  all = pieces + [last]
  Waveform {
    sample_count: last.sample_count,
    edges: all.flat_map(piece => piece.edges),
    runts: all.flat_map(piece => piece.runts),
  }
}

type SmallSize = Int where 1 <= it <= 300

test "a file matches the plain pass, whatever the size of its parts and their buffers" (
  runs: List<(u8, u8)>,
  part: SmallSize,
  buffer: SmallSize,
) {
  var samples = List<u8>()
  for (sample, length) in runs.first_items(20) { samples.grow_by(length % 80, sample) }
  Fs.files["in"] = samples
  expect read_whole("in", Sizes { part, buffer }) == plain.waveform(samples)
}

test "the edges are the same in whichever order the cores finish, and a failed read is reported" {
  samples = List.filled_by(100, position => [u8(0), 128, 255, 128, 255][position / 7 % 5])
  Fs.files["in"] = samples
  simulate(() => {
    found = read_whole("in", Sizes { part: 10, buffer: 4 }) catch _ { return }
    expect found == plain.waveform(samples)
  })
}

test "a file that becomes shorter is refused" {
  Fs.files["in"] = List.filled(99, u8(0))
  expect read_in_parts(io.open("in"), 100, Finder(usual), 0, (edit _, _) => {}, Sizes {
    part: 10,
  }) fails io.Error { reason: :busy, .. }
}

test "standard input matches the plain pass, however it arrives, and a failed read is reported" {
  samples = List.filled_by(100, position => [u8(0), 128, 255, 128, 255][position / 7 % 5])
  Stdin.input = samples
  expect read_whole(none, Sizes { buffer: each(1, 7, 64, 1000) }) == plain.waveform(samples)

  Stdin.read_into.answer_next(each(:failed(:other), :timed_out, :canceled, :malformed))
  expect read_whole(none, Sizes {}) fails io.Error { path: "standard input", .. }
}
