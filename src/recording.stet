// Reads a recording's samples and finds their edges, on every core if it's a large file.
import cores
import io
import ./edges { Finder }

// One core reads a `part` at a time, through a `buffer` that stays in its cache.
pub data Sizes { part: Size = 4 << 20, buffer: Size = 1 << 18 } where part > 0 and buffer > 0

// Reads standard input if there's no path.
pub fn read(path: Path?, take finder: Finder, sizes: Sizes = Sizes {}) -> Finder {
  file = open(path) else return read_in_order(io.stdin(), finder)
  stat = file.stat()
  if stat.kind is :file and stat.size > sizes.part {
    read_in_parts(file, stat.size, finder, sizes)
  } else {
    read_in_order(file.into_reader(), finder)
  }
}

// Standard input is only a file if it's redirected from one.
fn open(path: Path?) -> io.File? { io.open(path else return io.open_stdin()) }

fn read_in_order(take reader: io.Reader, take finder: Finder) -> Finder {
  while reader.fill(1) > 0 {
    finder.add(reader.buffered())
    reader.skip(reader.buffered().size)
  }

  finder
}

fn read_in_parts(file: io.File, size: Size, finder: Finder, sizes: Sizes) -> Finder {
  cores.fold(
    List.filled_by(size.ceil_div(sizes.part), index => index * sizes.part),
    :in_order,
    finder.for_part(0),
    start => {
      var part = finder.for_part(start)
      read_range(
        file,
        start,
        min(start + sizes.part, size),
        sizes.buffer,
        samples => part.add(samples),
      )
      part
    },
    (edit whole, take part) => whole.append(part),
  )
}

fn read_range(file: io.File, start: Size, end: Size, buffer_size: Size, add: fn([u8])) {
  require buffer_size > 0

  var buffer = List.filled(buffer_size, u8(0))
  for at in start..end by buffer_size {
    edit samples = buffer.first_items(end - at)

    // As an `io.Reader` does, refuse a file that has become shorter.
    if file.read_at(at, edit samples) < samples.size { fail file.error(:busy) }
    add(samples)
  }
}
