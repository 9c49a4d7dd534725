// Reads a recording's samples and finds their edges, on every core if it's a large file.
import cores
import io
import system { FsError }
import ./edges { Finder, Waveform }

// One core reads a `part` at a time, through a `buffer` that stays in its cache.
pub data Sizes { part: Size = 4 << 20, buffer: Size = 1 << 18 } where part > 0 and buffer > 0

// Adds each piece of the waveform to `state` in turn, except the last, which is returned with it.
// Reads standard input if there's no path.
pub fn read<S: Owned>(
  path: Path?,
  finder: Finder,
  take state: S,
  add: concurrent fn(edit S, Waveform),
  sizes: Sizes = Sizes {},
) -> (S, Waveform) {
  file = open(path)
    else return read_in_order(finder, state, add, scan => read_stream(sizes.buffer, scan))
  stat = file.stat()
  if stat.kind is :file and stat.size > sizes.part {
    read_in_parts(file, stat.size, finder, state, add, sizes)
  } else {
    read_in_order(finder, state, add, scan => read_to_end(file.reader(), scan))
  }
}

// Standard input is only a file if it's redirected from one.
fn open(path: Path?) -> io.File? { io.open(path else return io.open_stdin()) }

fn read_in_order<S: Owned>(
  take finder: Finder,
  take state: S,
  add: fn(edit S, Waveform),
  read_samples: fn(fn([u8])) fails io.Error,
) -> (S, Waveform) {
  read_samples(samples => {
    finder.add(samples)
    add(edit state, finder.next_piece())
  })

  (state, finder.finish())
}

// A pipe's writer has to wait for each read, so this takes more at a time than an `io.Reader`
// would.
fn read_stream(buffer_size: Size, scan: fn([u8])) {
  require buffer_size > 0

  var buffer = List.filled(buffer_size, u8(0))
  loop {
    match Stdin.read_into(edit buffer) {
      :ok(count) => scan(buffer[..count])
      :closed => return
      :failed(reason) => fail stream_error(reason)
      :timed_out => fail stream_error(:busy)
      :canceled => fail stream_error(:canceled)
      :malformed => fail stream_error(:other)
    }
  }
}

fn stream_error(reason: FsError) -> io.Error { io.Error { path: "standard input", reason } }

fn read_to_end(take reader: io.Reader, scan: fn([u8])) {
  while reader.fill(1) > 0 {
    scan(reader.buffered())
    reader.skip(reader.buffered().size)
  }
}

data Progress<S> { finder: Finder, state: S }

fn read_in_parts<S: Owned>(
  file: io.File,
  size: Size,
  finder: Finder,
  take state: S,
  add: concurrent fn(edit S, Waveform),
  sizes: Sizes,
) -> (S, Waveform) {
  done = cores.fold(
    List.filled_by(size.ceil_div(sizes.part), index => index * sizes.part),
    :in_order,
    Progress { finder, state },
    start => {
      var part = finder.for_part(start)
      end = min(start + sizes.part, size)
      read_range(file, start, end, sizes.buffer, samples => part.add(samples))
      part
    },
    (edit progress, take part) => {
      progress.finder.append(part)
      add(edit progress.state, progress.finder.next_piece())
    },
  )

  (take done.state, (take done.finder).finish())
}

fn read_range(file: io.File, start: Size, end: Size, buffer_size: Size, scan: fn([u8])) {
  require buffer_size > 0

  var buffer = List.filled(buffer_size, u8(0))
  for at in start..end by buffer_size {
    edit samples = buffer.first_items(end - at)

    // As an `io.Reader` does, refuse a file that has become shorter.
    if file.read_at(at, edit samples) < samples.size { fail file.error(:busy) }
    scan(samples)
  }
}
