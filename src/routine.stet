// Spares most measurements their exact arithmetic. Nearly all of them pass and set no record, and
// that shows in their counts of samples once a few like them have been worked out in full.
import ./characters { character_bits }
import ./limits { Interval }
import ./measure { Count }
import ./tally { Place, Tally }

const no_counts = Count { least: Int.max_value(), most: Int.min_value() }

// The counts that are known to be routine, for each number of bits. It's only good for one tally,
// and one way of measuring at one speed.
pub type Routine { known: [Count; character_bits + 1] = [no_counts; character_bits + 1] }

pub fn Routine.new() -> Routine { Routine {} }

// Adds a measurement to the tally, and calls `work_out` only if its `count` isn't routine.
pub inline fn Routine.add(
  edit self,
  edit tally: Tally,
  bits: Int,
  count: Count,
  work_out: fn() -> (Interval, Place),
) {
  edit known = @known[bits]
  if known.least <= count.least and count.most <= known.most { return tally.add_routine() }

  (measured, place) = work_out()
  tally.add(measured, place)
  if tally.is_routine(measured) {
    known = Count { least: min(known.least, count.least), most: max(known.most, count.most) }
  }
}
