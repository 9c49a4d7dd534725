// Keeps every glitch until the report is written, in about three bytes each.
part proofs/glitch_log

import leb128
import ./edges { Glitch, GlitchKind }

// A page is the most that's unpacked at a time, and pages can be unpacked side by side.
pub const page_size = 2048

// Where a page's bytes begin, and the start of the glitch before it.
data Page { offset: Size, previous_start: Size }

pub type GlitchLog {
  pub readonly size: Size = 0,
  bytes: List<u8> = [],
  pages: List<Page> = [],
  last_start: Size = 0,
  pub readonly added: ProofOnly<List<Glitch>> = proof_only([]),
}
  claim @size == @added.size and @pages.size == (@size + page_size - 1) / page_size
  claim can_pack(@added)
    and @bytes == packed(@added, @size)
    and @last_start == start_before(@added, @size)
  claim every index, page in @pages { begins_at(page, @added, index * page_size) }

pub fn GlitchLog.new() -> GlitchLog {
  claim result.added.is_empty()

  GlitchLog {}
}

// Glitches have to come in the order of their starts.
pub fn GlitchLog.add(edit self, glitches: [Glitch]) {
  claim @added == old @added + glitches

  for glitch in glitches { @push(glitch) }
}

inline fn GlitchLog.push(edit self, glitch: Glitch) {
  require @last_start <= glitch.start <= glitch.end
  claim @added == old @added + [glitch]

  if @size % page_size == 0 {
    @pages.push(Page { offset: @bytes.size, previous_start: @last_start })
  }

  leb128.put(edit @bytes, u64(glitch.start - @last_start))
  leb128.put(edit @bytes, u64((glitch.end - glitch.start) * 4 + Int(glitch.kind)))
  @last_start = glitch.start
  @size += 1
  @added = proof_only(@added + [glitch])
}

pub fn GlitchLog.page_count(self) -> Size {
  claim (result - 1) * page_size < @added.size <= result * page_size

  @pages.size
}

pub fn GlitchLog.page(self, page: Size) -> List<Glitch> {
  require page < @page_count()

  // The pages in turn give back exactly the glitches that were added.
  claim result == @added[page * page_size..min((page + 1) * page_size, @added.size)]
  claim never panics

  var at: Int = @pages[page].offset, start = @pages[page].previous_start
  var glitches = List<Glitch>()
  glitches.reserve(page_size)
  for index in page * page_size..min((page + 1) * page_size, @size) {
    invariant at == packed(@added, index).size and start == start_before(@added, index)

    proof unpacks(@added, index)
    start += Int(leb128.read(@bytes, edit at) else panic("a glitch has a start"))
    shape = Int(leb128.read(@bytes, edit at) else panic("a glitch has a width and a kind"))
    glitches.push(Glitch { kind: GlitchKind.all[shape & 3], start, end: start + (shape >> 2) })
  }

  glitches
}
