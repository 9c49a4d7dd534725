// Turns sample positions into intervals that hold the true value. The arithmetic is exact, and is
// rounded outward just once, to millionths of a percent or of a millisecond.
import ./bounds { Span }
import ./characters { Boundary, character_bits }
import ./limits { Interval }
import ./speed { Baud, SampleRate }
import ./spikes { Transition }

const whole_bit = 100_000_000  // 100 percent
const second = 1_000_000_000

// A measurement before it's scaled and rounded.
pub data Count { least: Int, most: Int }

// A count times `factor`, and divided by its number of bits and the sample rate, is a measurement.
pub data Scale { factor: Size, sample_rate: SampleRate }

pub fn bit_length_scale(baud: Baud, sample_rate: SampleRate) -> Scale {
  Scale { factor: baud * whole_bit, sample_rate }
}

pub fn silence_scale(sample_rate: SampleRate) -> Scale { Scale { factor: second, sample_rate } }

pub fn Scale.interval(self, count: Count, bits: Int) -> Interval {
  require count.least <= count.most, 1 <= bits <= character_bits
  claim never panics

  divide_outward(i128(count.least) * @factor, i128(count.most) * @factor, i128(bits) * @sample_rate)
}

// A count that reaches no further than another gives an interval that reaches no further.
pub proof fn scaling_keeps_order(scale: Scale, a: Count, b: Count, bits: Int) {
  require a.least <= a.most, b.least <= b.most, 1 <= bits <= character_bits
  claim if a.least <= b.least { scale.interval(a, bits).low <= scale.interval(b, bits).low }
  claim if a.most <= b.most { scale.interval(a, bits).high <= scale.interval(b, bits).high }
}

pub inline fn bit_length_count(from: Span, to: Span) -> Count {
  Count { least: to.earliest - from.latest, most: to.latest - from.earliest }
}

pub inline fn silence_count(start: Transition, last: Boundary, next: Transition) -> Count {
  require 1 <= last.position < character_bits

  (seen, unseen) = (last.position, character_bits - last.position)
  least = seen * next.earliest + unseen * start.earliest - character_bits * last.transition.latest
  most = seen * next.latest + unseen * start.latest - character_bits * last.transition.earliest
  Count { least: max(least, 0), most: max(most, 0) }
}

// The average length of the `bits` between two transitions, as a share of a bit at `baud`. The
// judge gets there through a `Routine`, and its claims say that it gets this.
pub fn bit_length(
  from: Span,
  to: Span,
  bits: Int,
  baud: Baud,
  sample_rate: SampleRate,
) -> Interval {
  require 1 <= bits <= character_bits
  claim never panics

  // Wherever the two transitions really were, the result holds the length.
  claim every start in from.earliest..=from.latest {
    every end in to.earliest..=to.latest {
      holds(result, (end - start) * baud * 100 * 1_000_000, bits * sample_rate)
    }
  }

  // It reaches less than a unit beyond the shortest and the longest that the length could be.
  claim is_tight(
    result,
    (to.earliest - from.latest) * baud * 100 * 1_000_000,
    (to.latest - from.earliest) * baud * 100 * 1_000_000,
    bits * sample_rate,
  )

  bit_length_scale(baud, sample_rate).interval(bit_length_count(from, to), bits)
}

// The time from the end of a character's stop bit until `next`. That end has no edge, so the bits
// after the character's `last` transition are taken to be as long as those since its `start`.
//
// If `next` comes early there's no silence, and it's the stop bit that is short.
pub fn silence(
  start: Transition,
  last: Boundary,
  next: Transition,
  sample_rate: SampleRate,
) -> Interval {
  require 1 <= last.position < character_bits
  claim never panics

  // Wherever the three transitions really were, the result holds the silence.
  claim every began in start.earliest..=start.latest {
    every settled in last.transition.earliest..=last.transition.latest {
      every resumed in next.earliest..=next.latest {
        holds(
          result,
          scaled_silence(began, settled, resumed, last.position),
          last.position * sample_rate,
        )
      }
    }
  }

  // It reaches less than a unit beyond the shortest and the longest that the silence could be.
  claim is_tight(
    result,
    scaled_silence(start.earliest, last.transition.latest, next.earliest, last.position),
    scaled_silence(start.latest, last.transition.earliest, next.latest, last.position),
    last.position * sample_rate,
  )

  silence_scale(sample_rate).interval(silence_count(start, last, next), last.position)
}

// The silence in millionths of a millisecond, times `bits` and the sample rate.
spec fn scaled_silence(began: Int, settled: Int, resumed: Int, bits: Int) -> Int {
  max((resumed - began) * bits - 10 * (settled - began), 0) * 1000 * 1_000_000
}

spec fn is_tight(interval: Interval, least: Int, most: Int, denominator: Int) -> Bool {
  least < (interval.low + 1) * denominator and (interval.high - 1) * denominator < most
}

spec fn holds(interval: Interval, numerator: Int, denominator: Int) -> Bool {
  interval.low * denominator <= numerator <= interval.high * denominator
}

fn divide_outward(low: i128, high: i128, divisor: i128) -> Interval {
  require low <= high, divisor > 0

  // Rounding only ever widens the interval, and by less than one unit on each side.
  claim result.low * divisor <= low < (result.low + 1) * divisor
  claim (result.high - 1) * divisor < high <= result.high * divisor

  Interval { low: low.floor_div(divisor), high: (high + divisor - 1).floor_div(divisor) }
}
