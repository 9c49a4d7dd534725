// Reads a recording's samples and finds their edges, on every core if it's a large file.
import cores
import io
import ./edges { Finder, Waveform }

// One core reads a `part` at a time, through a `buffer` that stays in its cache.
pub data Sizes { part: Size = 4 << 20, buffer: Size = 1 << 18 } where part > 0 and buffer > 0

// Adds each piece of the waveform to `state` in turn, except the last, which is returned with it.
// Reads standard input if there's no path.
pub fn read<S: Owned>(
  path: Path?,
  finder: Finder,
  take state: S,
  add: concurrent fn(edit S, Waveform),
  sizes: Sizes = Sizes {},
) -> (S, Waveform) {
  file = open(path) else return read_in_order(io.stdin(), finder, state, add)
  stat = file.stat()
  if stat.kind is :file and stat.size > sizes.part {
    read_in_parts(file, stat.size, finder, state, add, sizes)
  } else {
    read_in_order(file.into_reader(), finder, state, add)
  }
}

// Standard input is only a file if it's redirected from one.
fn open(path: Path?) -> io.File? { io.open(path else return io.open_stdin()) }

fn read_in_order<S: Owned>(
  take reader: io.Reader,
  take finder: Finder,
  take state: S,
  add: fn(edit S, Waveform),
) -> (S, Waveform) {
  while reader.fill(1) > 0 {
    finder.add(reader.buffered())
    reader.skip(reader.buffered().size)
    add(edit state, finder.next_piece())
  }

  (state, finder.finish())
}

data Progress<S> { finder: Finder, state: S }

fn read_in_parts<S: Owned>(
  file: io.File,
  size: Size,
  finder: Finder,
  take state: S,
  add: concurrent fn(edit S, Waveform),
  sizes: Sizes,
) -> (S, Waveform) {
  done = cores.fold(
    List.filled_by(size.ceil_div(sizes.part), index => index * sizes.part),
    :in_order,
    Progress { finder, state },
    start => {
      var part = finder.for_part(start)
      end = min(start + sizes.part, size)
      read_range(file, start, end, sizes.buffer, samples => part.add(samples))
      part
    },
    (edit progress, take part) => {
      progress.finder.append(part)
      add(edit progress.state, progress.finder.next_piece())
    },
  )

  (take done.state, (take done.finder).finish())
}

fn read_range(file: io.File, start: Size, end: Size, buffer_size: Size, add: fn([u8])) {
  require buffer_size > 0

  var buffer = List.filled(buffer_size, u8(0))
  for at in start..end by buffer_size {
    edit samples = buffer.first_items(end - at)

    // As an `io.Reader` does, refuse a file that has become shorter.
    if file.read_at(at, edit samples) < samples.size { fail file.error(:busy) }
    add(samples)
  }
}
