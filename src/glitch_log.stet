// Keeps every glitch until the report is written, in about three bytes each.
import leb128
import ./edges { Glitch, GlitchKind }

// A page is the most that's unpacked at a time, and pages can be unpacked side by side.
pub const page_size = 2048

// Where a page's bytes begin, and the start of the glitch before it.
data Page { offset: Size, previous_start: Size }

pub type GlitchLog {
  pub readonly size: Size = 0,
  bytes: List<u8> = [],
  pages: List<Page> = [],
  last_start: Size = 0,
}

pub fn GlitchLog.new() -> GlitchLog { GlitchLog {} }

// Glitches have to come in the order of their starts.
pub fn GlitchLog.add(edit self, glitches: [Glitch]) {
  for glitch in glitches {
    if @size % page_size == 0 {
      @pages.push(Page { offset: @bytes.size, previous_start: @last_start })
    }

    leb128.put(edit @bytes, u64(glitch.start - @last_start))
    leb128.put(edit @bytes, u64((glitch.end - glitch.start) * 4 + Int(glitch.kind)))
    @last_start = glitch.start
    @size += 1
  }
}

pub fn GlitchLog.page_count(self) -> Size { @pages.size }

pub inline fn GlitchLog.each_on_page(self, page: Size, visit: fn(Glitch)) {
  var at: Int = @pages[page].offset, start = @pages[page].previous_start
  for _ in 0..min(page_size, @size - page * page_size) {
    start += Int(leb128.read(@bytes, edit at) else panic("a glitch has a start"))
    shape = Int(leb128.read(@bytes, edit at) else panic("a glitch has a width and a kind"))
    visit(Glitch { kind: GlitchKind.all[shape & 3], start, end: start + (shape >> 2) })
  }
}
