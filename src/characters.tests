import /demo/light { Light }
import ./edges
import ./levels { Thresholds }
import ./plain

fn read_all(samples: [u8], bit: F64) -> List<Character> {
  var finder = edges.Finder(Thresholds { low: 96, high: 160 })
  finder.add(samples)
  waveform = finder.finish()
  var cursor = Cursor(waveform.edges), characters = List<Character>()
  while cursor.transition_before(F64.infinity(), bit) is some(start) {
    characters.push(read_character(edit cursor, start, bit, samples.size, (_, _) => {}))
  }

  characters
}

test "every byte decodes" {
  every_byte = List.filled_by(256, byte => u8(byte))
  var light = Light()
  light.send_bytes(every_byte, 1000.0)

  // A character isn't a whole number of samples, so rounding to samples averages out.
  characters = read_all(light.samples(8333), 8.3)
  expect characters.map(character => character.raw) == every_byte
  expect characters.all(character => character.ending is :stopped)
  expect average_bit(characters)?.to_fixed(2) == "8.33"
}

type Permille = Int where -30 <= it <= 30
type Blur = Int where 0 <= it <= 4

test "bytes match a plain receiver's, with a drifting clock and slow edges" (
  bytes: [u8; 6],
  drift: Permille,
  blur: Blur,
) {
  var light = Light()
  light.send_bytes(bytes, F64(1000 + drift))
  light.wait(0.01)
  samples = light.samples(16_400, blur)
  decoded = read_all(samples, 16.4).map(character => character.raw)
  expect decoded == plain.bytes(samples, 16.4)
  expect decoded == bytes[..]
}

test "light during the stop bit is noticed" {
  var light = Light()
  light.wait(1.0)
  light.flip(0.1, each(0.010, 0.5))
  expect read_all(light.samples(10_000), 10.0).map(character => character.ending) == [:no_stop_bit]
}

test "a recording that ends before the stop bit cuts the character off" {
  var light = Light()
  light.send_bytes([0xf0], 1000.0)
  samples = light.samples(10_000)[..each(1001, 1040, 1060, 1090)]
  expect read_all(samples, 10.0).map(character => character.ending) == [:cut_off]
}
