// Puts glitches in order. Each kind is found by another part of the command, at its own time.
import ./edges { Glitch }

const last_position = 1 << 56

// Only the runts come in order.
pub type GlitchQueue {
  runts: List<Glitch> = [],
  spikes: List<Glitch> = [],
  flashes: List<Glitch> = [],
  pub readonly added: ProofOnly<List<Glitch>> = proof_only([]),
  pub readonly removed: ProofOnly<List<Glitch>> = proof_only([]),
}
  // No glitch is lost, changed or repeated.
  claim every glitch: Glitch {
    @added.count_of(glitch)
      == @removed.count_of(glitch)
        + @runts.count_of(glitch)
        + @spikes.count_of(glitch)
        + @flashes.count_of(glitch)
  }

spec fn GlitchQueue.held(self) -> [Glitch] { @runts + @spikes + @flashes }

spec fn is_in_order(glitches: [Glitch]) -> Bool { glitches.sorted((a, b) => a.start < b.start) }

pub fn GlitchQueue.new() -> GlitchQueue {
  claim result.added.is_empty() and result.removed.is_empty()

  GlitchQueue {}
}

pub fn GlitchQueue.add_runts(edit self, runts: [Glitch]) {
  claim @added == old @added + runts and @removed == old @removed

  @runts.extend(runts)
  @added = proof_only(@added + runts)
}

pub fn GlitchQueue.add_spikes(edit self, spikes: [Glitch]) {
  claim @added == old @added + spikes and @removed == old @removed

  @spikes.extend(spikes)
  @added = proof_only(@added + spikes)
}

pub fn GlitchQueue.add_flash(edit self, flash: Glitch) {
  claim @added == old @added + [flash] and @removed == old @removed

  @flashes.push(flash)
  @added = proof_only(@added + [flash])
}

// Removes the glitches that start at or before `position`, and returns them in the order of their
// starts. In a tie, a runt comes first and a flash last.
pub fn GlitchQueue.remove_through(edit self, position: Size) -> List<Glitch> {
  claim @added == old @added and @removed == old @removed + result
  claim if position == last_position {
    @runts.is_empty() and @spikes.is_empty() and @flashes.is_empty()
  }

  claim if is_in_order(old @runts) {
    is_in_order(result)
      and (every glitch in result { glitch.start <= position })
      and every glitch in @held() { glitch.start > position }
  }

  var others = List<Glitch>()
  move_through(edit @spikes, edit others, position)
  move_through(edit @flashes, edit others, position)
  others.sort_by_int(glitch => glitch.start)

  runt_count = @runts.partition_point(runt => runt.start <= position)
  merged = merge(@runts[..runt_count], others)
  @runts.remove_range(0, runt_count)
  @removed = proof_only(@removed + merged)
  merged
}

pub fn GlitchQueue.remove_all(edit self) -> List<Glitch> {
  claim @added == old @added and @removed == old @removed + result
  claim every glitch: Glitch { @removed.count_of(glitch) == @added.count_of(glitch) }

  @remove_through(last_position)
}

// In a tie, the runt comes first.
fn merge(runts: [Glitch], others: [Glitch]) -> List<Glitch> {
  claim every glitch: Glitch {
    result.count_of(glitch) == runts.count_of(glitch) + others.count_of(glitch)
  }

  claim if is_in_order(runts) and is_in_order(others) { is_in_order(result) }
  claim every glitch in result { runts.has(glitch) or others.has(glitch) }

  var merged = List<Glitch>(), rest = runts
  merged.reserve(runts.size + others.size)
  for index, other in others {
    invariant rest.size <= runts.size and rest == runts[runts.size - rest.size..]
    invariant every glitch: Glitch {
      merged.count_of(glitch) + rest.count_of(glitch)
        == runts.count_of(glitch) + others[..index].count_of(glitch)
    }

    invariant if is_in_order(runts) and is_in_order(others) {
      is_in_order(merged) and every done in merged {
        (every runt in rest { done.start <= runt.start })
          and (index == others.size or done.start <= others[index].start)
      }
    }

    earlier = rest.find_where(runt => runt.start > other.start) else rest.size
    merged.extend(rest[..earlier])
    merged.push(other)
    rest = rest[earlier..]
  }

  merged.extend(rest)
  merged
}

fn move_through(edit from: List<Glitch>, edit to: List<Glitch>, position: Size) {
  claim every glitch: Glitch {
    from.count_of(glitch) + to.count_of(glitch)
      == (old from).count_of(glitch) + (old to).count_of(glitch)
  }

  claim every glitch in from { glitch.start > position }
  claim if (old to).all(glitch => glitch.start <= position) {
    to.all(glitch => glitch.start <= position)
  }

  to.append(from.filter(glitch => glitch.start <= position))
  from.retain(glitch => glitch.start > position)
}
