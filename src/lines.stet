// Builds lines of text from short pieces, with no branch on how long a piece or a number is. Each
// is written at its greatest length, and the next overwrites what was too much.

const snippet_room = 48
const eight_digits = 100_000_000

pub type Snippet { bytes: [u8; snippet_room], size: Size } where size <= snippet_room

pub fn Snippet.new(text: Str) -> Snippet {
  require text.size <= snippet_room

  var bytes = [u8(0); snippet_room]
  bytes[..text.size].copy_from(text.bytes)
  Snippet { bytes, size: text.size }
}

pub type Lines { bytes: List<u8>, size: Size = 0 }

pub fn Lines.new(room: Size) -> Lines { Lines { bytes: List.filled(room, u8(0)) } }

pub fn Lines.finish(take self) -> List<u8> {
  @bytes.truncate(@size)
  @bytes
}

inline fn Lines.make_room(edit self, count: Size) {
  if @size + count > @bytes.size { @bytes.grow_by(count + 4096, 0) }
}

// This is only quick for a constant.
pub inline fn Lines.add(edit self, text: Str) {
  @make_room(text.size)
  @bytes[@size..@size + text.size].copy_from(text.bytes)
  @size += text.size
}

pub inline fn Lines.add_snippet(edit self, snippet: Snippet) {
  @make_room(snippet_room)
  @bytes[@size..@size + snippet_room].copy_from(snippet.bytes)
  @size += snippet.size
}

pub inline fn Lines.add_number(edit self, number: Size) {
  if number < 10_000 { return @add_trimmed(digits_of(0, number)) }
  if number < eight_digits { return @add_trimmed(all_digits(number)) }
  if number >= eight_digits * eight_digits { return @add("{number}") }
  @add_trimmed(all_digits(number / eight_digits))
  @add_padded(number % eight_digits, 8)
}

// Adds the last `width` digits, with leading zeros.
pub inline fn Lines.add_padded(edit self, number: Size, width: Int) {
  require number < eight_digits, 1 <= width <= 8

  @add_digits(all_digits(number), width)
}

inline fn Lines.add_trimmed(edit self, digits: u64) {
  @add_digits(digits, 8 - (digits | (1 << 56)).trailing_zeros() / 8)
}

inline fn Lines.add_digits(edit self, digits: u64, width: Int) {
  require 1 <= width <= 8

  @make_room(8)
  @bytes.store_le64(@size, (digits | 0x3030_3030_3030_3030) >> (64 - 8 * width))
  @size += width
}

// A number's eight digits, one in each byte and with the first in the lowest.
inline fn all_digits(number: Size) -> u64 { digits_of(number / 10_000, number % 10_000) }

inline fn digits_of(high: Size, low: Size) -> u64 {
  u64(four_digits[high]) | (u64(four_digits[low]) << 32)
}

const four_digits: List<u32> = List.filled_by(10_000, n => {
  u32((n / 1000) | ((n / 100 % 10) << 8) | ((n / 10 % 10) << 16) | ((n % 10) << 24))
})
