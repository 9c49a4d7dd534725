// What a glitch log's bytes are, and why they read back.
part of glitch_log

spec fn start_before(glitches: [Glitch], index: Int) -> Int {
  if 0 < index <= glitches.size { glitches[index - 1].start } else { 0 }
}

spec fn can_pack(glitches: [Glitch]) -> Bool {
  every index, glitch in glitches { start_before(glitches, index) <= glitch.start <= glitch.end }
}

spec fn step_of(glitches: [Glitch], index: Int) -> Int {
  require 0 <= index < glitches.size

  max(glitches[index].start - start_before(glitches, index), 0)
}

spec fn shape_of(glitch: Glitch) -> Int { max(glitch.end - glitch.start, 0) * 4 + Int(glitch.kind) }

// The bytes of the first `count` glitches.
spec fn packed(glitches: [Glitch], count: Int) -> [u8] {
  if not (0 < count <= glitches.size) { return [] }
  packed(glitches, count - 1)
    + leb128.encoding(step_of(glitches, count - 1))
    + leb128.encoding(shape_of(glitches[count - 1]))
}

spec fn begins_at(page: Page, glitches: [Glitch], index: Int) -> Bool {
  page.offset == packed(glitches, index).size
    and page.previous_start == start_before(glitches, index)
}

proof fn packing_only_adds(glitches: [Glitch], fewer: Int, more: Int) {
  require 0 <= fewer <= more <= glitches.size
  decreases more
  claim packed(glitches, fewer).is_prefix_of(packed(glitches, more))

  if fewer < more { packing_only_adds(glitches, fewer, more - 1) }
}

spec fn reads(bytes: [u8], at: Int, number: Int, end: Int) -> Bool {
  0 <= at < end <= bytes.size
    and at + leb128.end(bytes[at..], 0) == end
    and leb128.first(bytes[at..]) == number
}

proof fn unpacks(glitches: [Glitch], index: Int) {
  require 0 <= index < glitches.size

  spec bytes = packed(glitches, glitches.size)
  spec before = packed(glitches, index)
  spec step = step_of(glitches, index)
  spec middle = before.size + leb128.encoding(step).size
  claim reads(bytes, before.size, step, middle)
  claim reads(bytes, middle, shape_of(glitches[index]), packed(glitches, index + 1).size)

  packing_only_adds(glitches, index + 1, glitches.size)
}
