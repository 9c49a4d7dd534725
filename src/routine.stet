// Spares most measurements their exact arithmetic. Nearly all of them pass and set no record, and
// that shows in their counts of samples once a few like them have been worked out in full.
import ./characters { character_bits }
import ./measure { Count, Scale }
import ./tally { Place, Tally, routine_spreads }

const no_counts = Count { least: Int.max_value(), most: Int.min_value() }

// The counts that are known to be routine, for each number of bits.
pub type Routine {
  pub readonly scale: Scale,
  known: [Count; character_bits + 1] = [no_counts; character_bits + 1],
}

// Whether all that it knows is true of this tally.
pub spec fn Routine.suits(self, tally: Tally) -> Bool {
  @known[0] == no_counts
    and every bits in 1..character_bits + 1 { is_known(@known[bits], bits, @scale, tally) }
}

spec fn is_known(known: Count, bits: Int, scale: Scale, tally: Tally) -> Bool {
  require 1 <= bits <= character_bits

  known == no_counts
    or (known.least <= known.most and tally.is_routine(scale.interval(known, bits)))
}

pub fn Routine.new(scale: Scale) -> Routine {
  claim result.scale == scale and every tally: Tally { result.suits(tally) }

  Routine { scale }
}

// Adds a measurement to the tally, and works it out only if its `count` isn't routine.
pub inline fn Routine.add(edit self, edit tally: Tally, bits: Int, count: Count, place: Place) {
  proved require @suits(tally), count.least <= count.most
  claim @suits(tally) and @scale == old @scale and 1 <= bits <= character_bits
  claim tally.added == old tally.added + [@scale.interval(count, bits)]
  claim tally.check == old tally.check and tally.limit == old tally.limit
  claim tally.exception == old tally.exception

  edit known = @known[bits]
  if known.least <= count.least and count.most <= known.most {
    proof {
      routine_spreads(
        tally,
        @scale.interval(known, bits),
        @scale.interval(known, bits),
        @scale.interval(count, bits),
      )
    }

    return tally.add_routine(proof_only(@scale.interval(count, bits)))
  }

  measured = @scale.interval(count, bits)
  tally.add(measured, place)
  if tally.finds_routine(measured) {
    wider = Count { least: min(known.least, count.least), most: max(known.most, count.most) }
    proof if known != no_counts {
      lower = if known.least <= count.least { known } else { count }
      upper = if known.most >= count.most { known } else { count }

      // The wider count's interval begins no lower than one that's routine.
      measure.scaling_keeps_order(@scale, lower, wider, bits)
      routine_spreads(
        tally,
        @scale.interval(lower, bits),
        @scale.interval(upper, bits),
        @scale.interval(wider, bits),
      )
    }

    known = wider
  }
}
