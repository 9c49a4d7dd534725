// Works out where an edge may really be, given the spikes around it. A spike counts at three
// distances:
// - Within a quarter of a bit, it widens the edge's bounds (`burst_around`).
// - Within half a bit, it can make the character suspect (`Outline.is_suspect`).
// - Within a whole bit, it can widen the start of a suspect character (`Outline.widened_start`).
import ./edges { Edge, Glitch }

const tolerance = 0.125  // An edge beside a spike may be off by so much of a bit.

// A transition's bounds alone.
pub data Span { earliest: Size, latest: Size } where earliest <= latest

pub inline fn Span.covers(self, spike: Glitch) -> Bool {
  @earliest < spike.start and spike.end <= @latest
}

pub inline fn span_of(edge: Edge) -> Span { Span { earliest: edge.before, latest: edge.after } }

inline fn Span.widened_by(self, spike: Glitch) -> Span {
  Span { earliest: min(@earliest, spike.start - 1), latest: max(@latest, spike.end) }
}

// Where a spike is within a quarter of a bit of an edge, as in ringing, either could be the real
// change. So could another that's as near to that spike, and so on through the burst, so the
// bounds cover them all.
//
// Spikes aren't found in the order of their times, so this goes over them until none is added. Two
// rounds widen the bounds by at least a quarter of a bit, so there are few.
pub inline fn burst_around(edge: Edge, spikes: [Glitch], bit: F64) -> Span {
  claim is_burst(result, edge, spikes, bit)

  var bounds = span_of(edge)
  loop {
    earlier = bounds
    for index, spike in reverse spikes {
      invariant is_widened_by(spikes, bounds, edge, bit)
      invariant bounds.earliest <= earlier.earliest and earlier.latest <= bounds.latest
      invariant if bounds == earlier {
        every done in spikes[index..] {
          if joins(done, edge, earlier, bit) { earlier.covers(done) }
        }
      }

      if not bounds.covers(spike) and joins(spike, edge, bounds, bit) {
        bounds = bounds.widened_by(spike)
      }
    }

    if bounds == earlier or spikes.all(spike => bounds.covers(spike)) { return bounds }
  }
}

// Whether a spike is beside the edge, or beside a bound that another spike has widened.
inline fn joins(spike: Glitch, edge: Edge, bounds: Span, bit: F64) -> Bool {
  is_within_quarter_bit(spike, edge.middle(), bit)
    or (bounds.earliest < edge.before and is_within_quarter_bit(spike, F64(bounds.earliest), bit))
    or (bounds.latest > edge.after and is_within_quarter_bit(spike, F64(bounds.latest), bit))
}

inline fn is_within_quarter_bit(spike: Glitch, time: F64, bit: F64) -> Bool {
  F64(spike.end) > time - bit / 4.0 and F64(spike.start) < time + bit / 4.0
}

// A light or dark pulse within a character. It begins where the one before it ends.
pub data Pulse { end: Span, bits: Int }

// A character's edges, and the spikes around them.
pub data Outline { start: Span, pulses: [Pulse], spikes: [Glitch], bit: F64 }

// Whether one of the real edges may be outside its bounds.
//
// A spike within half a bit of an edge may have been mistaken for it. That's only suspected of an
// edge that's well off a whole number of bits, or where other spikes could hide that it is.
pub inline fn Outline.is_suspect(self) -> Bool {
  for index in 0..@pulses.size {
    if @has_misplaced_edge(index) or @has_long_burst(index) { return true }
  }

  @may_be_shifted((edge, spike) => edge.earliest + 1 - spike.start)
    or @may_be_shifted((edge, spike) => spike.end - edge.latest)
}

// Where a suspect character may have begun. Several spikes can move that further than one can.
pub inline fn Outline.widened_start(self) -> Span {
  within_one_bit = @spikes.filter(spike => distance(spike, @start) < @bit)
  var start = @start
  for spike in within_one_bit {
    if within_one_bit.size > 1 or is_within_half_bit(spike, @start, @bit) {
      start = start.widened_by(spike)
    }
  }

  start
}

// Where a pulse begins, or else where the last one ends.
inline fn Outline.edge(self, index: Size) -> Span {
  if index == 0 { @start } else { @pulses[index - 1].end }
}

// Whether a pulse by a spike is certainly too long or too short. A wide end could hide that of the
// next pulse, so the two are then tried together as well.
inline fn Outline.has_misplaced_edge(self, index: Size) -> Bool {
  from = @edge(index)
  var bits = 0
  for pulse in @pulses[index..] {
    bits += pulse.bits
    (least, most) = @excess(from, pulse.end, bits)
    if (least > tolerance or most < -tolerance)
        and @spikes.any(
          spike => is_within_half_bit(spike, from, @bit)
            or is_within_half_bit(spike, pulse.end, @bit)
        ) {
      return true
    }

    if not @is_wide(pulse.end) { break }
  }

  false
}

// Whether a burst may have put a pulse nearly half a bit off. It may then run on past its bounds.
inline fn Outline.has_long_burst(self, index: Size) -> Bool {
  (from, Pulse { end, bits }) = (@edge(index), @pulses[index])
  (least, most) = @excess(from, end, bits)
  max(most, -least) > 0.5 - tolerance
    and [from, end].any(edge => @spikes.count(spike => edge.covers(spike)) > 1)
}

// If spikes have moved every edge the same way, the pulses still look right. `overhang` is how far
// a spike reaches past an edge's bounds in that direction.
fn Outline.may_be_shifted(self, overhang: fn(Span, Glitch) -> Int) -> Bool {
  var is_any_loose = false
  for index in 0..=@pulses.size {
    edge = @edge(index)
    if @spikes.any(spike => 0.0 < F64(overhang(edge, spike)) < @bit / 2.0) {
      is_any_loose = true
    } else if not @is_wide(edge) {
      return false
    }
  }

  is_any_loose
}

// Whether spikes leave an edge too uncertain to check another against.
inline fn Outline.is_wide(self, edge: Span) -> Bool {
  F64(edge.latest - edge.earliest) > tolerance * @bit and @spikes.any(spike => edge.covers(spike))
}

// The least and the most by which two edges are more than `bits` apart, in bits.
inline fn Outline.excess(self, from: Span, to: Span, bits: Int) -> (F64, F64) {
  (shortest, longest) = (to.earliest - from.latest, to.latest - from.earliest)
  (F64(shortest) / @bit - F64(bits), F64(longest) / @bit - F64(bits))
}

fn is_within_half_bit(spike: Glitch, edge: Span, bit: F64) -> Bool {
  distance(spike, edge) < bit / 2.0
}

fn distance(spike: Glitch, edge: Span) -> F64 {
  F64(max(spike.start - edge.latest, edge.earliest - spike.end))
}

// Whether the bounds leave out no spike of the edge's burst, and nothing else has widened them.
pub spec fn is_burst(bounds: Span, edge: Edge, spikes: [Glitch], bit: F64) -> Bool {
  covers_all_beside(edge.middle(), bounds, spikes, bit)
    and (bounds.earliest == edge.before
      or covers_all_beside(F64(bounds.earliest), bounds, spikes, bit))
    and (bounds.latest == edge.after or covers_all_beside(F64(bounds.latest), bounds, spikes, bit))
    and is_widened_by(spikes, bounds, edge, bit)
}

spec fn covers_all_beside(time: F64, bounds: Span, spikes: [Glitch], bit: F64) -> Bool {
  every spike in spikes {
    if is_within_quarter(spike, time, bit) {
      bounds.earliest < spike.start and spike.end <= bounds.latest
    }
  }
}

spec fn is_widened_by(spikes: [Glitch], bounds: Span, edge: Edge, bit: F64) -> Bool {
  bounds.earliest <= edge.before
    and edge.after <= bounds.latest
    and (bounds.earliest == edge.before
      or any spike in spikes { bounds.earliest == spike.start - 1 })
    and (bounds.latest == edge.after or any spike in spikes { bounds.latest == spike.end })
    and ((bounds.earliest == edge.before and bounds.latest == edge.after)
      or any spike in spikes { is_within_quarter(spike, edge.middle(), bit) })
}

// The claims don't call `is_within_quarter_bit`, so that a slip there can't change them too.
spec fn is_within_quarter(spike: Glitch, time: F64, bit: F64) -> Bool {
  time - bit / 4.0 < F64(spike.end) and F64(spike.start) < time + bit / 4.0
}
