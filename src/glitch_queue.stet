// Puts glitches in order. Each kind is found by another part of the command, at its own time.
import ./edges { Glitch }

// Only the runts come in order.
pub type GlitchQueue {
  runts: List<Glitch> = [],
  spikes: List<Glitch> = [],
  flashes: List<Glitch> = [],
}

pub fn GlitchQueue.new() -> GlitchQueue { GlitchQueue {} }

pub fn GlitchQueue.add_runts(edit self, runts: [Glitch]) { @runts.extend(runts) }

pub fn GlitchQueue.add_spikes(edit self, spikes: [Glitch]) { @spikes.extend(spikes) }

pub fn GlitchQueue.add_flash(edit self, flash: Glitch) { @flashes.push(flash) }

// Removes the glitches that start at or before `position`, and returns them in the order of their
// starts. In a tie, a runt comes first and a flash last.
pub fn GlitchQueue.remove_through(edit self, position: Size) -> List<Glitch> {
  var others = List<Glitch>()
  move_through(edit @spikes, edit others, position)
  move_through(edit @flashes, edit others, position)
  others.sort_by_int(glitch => glitch.start)

  runt_count = @runts.partition_point(runt => runt.start <= position)
  var merged = List<Glitch>(), runts = @runts[..runt_count]
  merged.reserve(runt_count + others.size)
  for other in others {
    earlier = runts.find_where(runt => runt.start > other.start) else runts.size
    merged.extend(runts[..earlier])
    merged.push(other)
    runts = runts[earlier..]
  }

  merged.extend(runts)
  @runts.remove_range(0, runt_count)
  merged
}

fn move_through(edit from: List<Glitch>, edit to: List<Glitch>, position: Size) {
  to.append(from.filter(glitch => glitch.start <= position))
  from.retain(glitch => glitch.start > position)
}
