// Turns a recording into its edges, a piece at a time, so that its samples needn't fit in memory.
import ./levels { Level, Thresholds }

// An idle line is a 1 or a stop bit, and an active line is a 0 or a start bit.
pub type Line = idle | active

// The line changed at some time between two samples: `before` is the last that certainly had the
// old level, and `after` is the first that certainly had the new one.
pub data Edge { before: Size, after: Size, to: Line } where before < after

pub fn Edge.middle(self) -> F64 { F64(@before + @after) / 2.0 }

pub type GlitchKind =
  | runt   // The light became uncertain, without crossing to the other level.
  | spike  // It crossed and came back in less than half a bit.
  | flash  // It crossed for longer, but as no part of a message.

// The samples `start..end` strayed from the level around them.
pub data Glitch { kind: GlitchKind, start: Size, end: Size }

// What's found in a recording, or in its next piece. The edges and the runts are each in order of
// time, and `sample_count` is always from the start of the recording.
pub data Waveform { sample_count: Size = 0, edges: List<Edge> = [], runts: List<Glitch> = [] }

// A sample that was low or high.
data Certain { line: Line, position: Size }

// Finders can work side by side on parts of a recording, and then be appended in order.
pub type Finder {
  thresholds: Thresholds,
  is_inverted: Bool,
  start: Size,             // The position of its part's first sample.
  first: Certain? = none,  // What this sample ends depends on the parts before, if there are any.
  last: Certain? = none,
  waveform: Waveform,
}

// Light is active, unless `is_inverted`.
pub fn Finder.new(thresholds: Thresholds, is_inverted: Bool = false) -> Finder {
  Finder { thresholds, is_inverted, start: 0, waveform: Waveform {} }
}

// A finder like this one, for the part of the recording that begins at `start`.
pub fn Finder.for_part(self, start: Size) -> Finder {
  waveform = Waveform { sample_count: start }
  Finder { thresholds: @thresholds, is_inverted: @is_inverted, start, waveform }
}

pub fn Finder.add(edit self, samples: [u8]) {
  base = @waveform.sample_count
  var open_run: Line? = none
  for offset in levels.run_starts(samples, @thresholds, :uncertain) {
    if open_run is some(line) { @last = Certain { line, position: base + offset - 1 } }
    open_run = @line(@thresholds.level(samples[offset]))
    if open_run is some(line) { @reach(Certain { line, position: base + offset }) }
  }

  @waveform.sample_count += samples.size
  if open_run is some(line) {
    @last = Certain { line, position: @waveform.sample_count - 1 }
  }
}

pub fn Finder.append(edit self, take next: Finder) {
  require next.start == @waveform.sample_count

  if next.first is some(first) { @reach(first) }
  @last = next.last else @last

  // Hardly anything comes before them, so it's quicker to keep the next part's lists.
  earlier = replace(edit @waveform, take next.waveform)
  @waveform.edges.replace_range(0, 0, take earlier.edges)
  @waveform.runts.replace_range(0, 0, take earlier.runts)
}

// Returns what has been found since the last piece.
pub fn Finder.next_piece(edit self) -> Waveform {
  replace(edit @waveform, Waveform { sample_count: @waveform.sample_count })
}

// Returns the last piece.
pub fn Finder.finish(take self) -> Waveform {
  require @start == 0

  @add_runt(@waveform.sample_count)
  @waveform
}

fn Finder.line(self, level: Level) -> Line? {
  if level is :uncertain { return none }
  if (level is :high) == @is_inverted { :idle } else { :active }
}

// Records what lies between the last certain sample and the next one.
inline fn Finder.reach(edit self, next: Certain) {
  if @last is some(last) and last.line != next.line {
    @waveform.edges.push(Edge { before: last.position, after: next.position, to: next.line })
  } else if @last is none and @start > 0 {
    @first = next
  } else {
    @add_runt(next.position)
  }
}

// Records the uncertain samples that come just before `end`, if there are any.
inline fn Finder.add_runt(edit self, end: Size) {
  start = if @last is some(last) { last.position + 1 } else { 0 }
  if start < end { @waveform.runts.push(Glitch { kind: :runt, start, end }) }
}
