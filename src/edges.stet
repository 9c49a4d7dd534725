// Turns a recording into its edges, a piece at a time, so that its samples needn't fit in memory.
import ./levels { Level, Thresholds }

// An idle line is a 1 or a stop bit, and an active line is a 0 or a start bit.
pub type Line = idle | active

// The line changed at some time between two samples: `before` is the last that certainly had the
// old level, and `after` is the first that certainly had the new one.
pub data Edge { before: Size, after: Size, to: Line } where before < after

pub fn Edge.middle(self) -> F64 { F64(@before + @after) / 2.0 }

pub type GlitchKind =
  | runt   // The light became uncertain, without crossing to the other level.
  | spike  // It crossed and came back in less than half a bit.
  | flash  // It crossed for longer, but as no part of a message.

// The samples `start..end` strayed from the level around them.
pub data Glitch { kind: GlitchKind, start: Size, end: Size }

// All that's kept of a recording. The edges and the runts are each in order of time.
pub data Waveform { sample_count: Size = 0, edges: List<Edge> = [], runts: List<Glitch> = [] }

// The latest sample that was low or high.
data Certain { line: Line, position: Size }

pub type Finder {
  thresholds: Thresholds,
  is_inverted: Bool,
  level: Level = :uncertain,  // The level of the run that is still open.
  certain: Certain? = none,   // This leaves out the open run.
  waveform: Waveform = Waveform {},
}

// Light is active, unless `is_inverted`.
pub fn Finder.new(thresholds: Thresholds, is_inverted: Bool = false) -> Finder {
  Finder { thresholds, is_inverted }
}

pub fn Finder.add(edit self, samples: [u8]) {
  for offset in levels.run_starts(samples, @thresholds, @level) {
    @begin_run(@thresholds.level(samples[offset]), @waveform.sample_count + offset)
  }

  @waveform.sample_count += samples.size
}

pub fn Finder.finish(take self) -> Waveform {
  if @level is :uncertain { @add_runt(@waveform.sample_count) }
  @waveform
}

fn Finder.line(self, level: Level) -> Line? {
  if level is :uncertain { return none }
  if (level is :high) == @is_inverted { :idle } else { :active }
}

fn Finder.begin_run(edit self, level: Level, position: Size) {
  if @line(@level) is some(ended) { @certain = Certain { line: ended, position: position - 1 } }
  @level = level

  line = @line(level) else return
  if @certain is some(certain) and certain.line != line {
    @waveform.edges.push(Edge { before: certain.position, after: position, to: line })
  } else {
    @add_runt(position)
  }
}

// Records the uncertain samples that come just before `end`, if there are any.
fn Finder.add_runt(edit self, end: Size) {
  start = if @certain is some(certain) { certain.position + 1 } else { 0 }
  if start < end { @waveform.runts.push(Glitch { kind: :runt, start, end }) }
}
