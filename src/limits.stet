// The lab's limits, and the verdict on one measurement.
import json { Json }
import ./protocol { Kind }

// Milliseconds or percent, to six places. Measurements count in its `units`.
pub type Amount = Decimal(6)
pub type Bound = Amount where it >= 0, "can't be negative"

// The true value is somewhere from `low` to `high`.
pub data Interval { low: i128, high: i128 } where low <= high

// A value that's exactly on a limit is allowed.
pub data Limit { min: Bound? = none, max: Bound? = none }
  where is_ordered(min, max), "min is above max"

fn is_ordered(min: Bound?, max: Bound?) -> Bool {
  not (min is some(low) and max is some(high) and low > high)
}

pub type Name = Text where is_name(it), "must be 1 to 20 ASCII letters, digits or hyphens"

fn is_name(text: Str) -> Bool {
  1 <= text.size <= 20
    and text.bytes.all(byte => byte.is_letter() or byte.is_digit() or byte == '-')
}

pub type Kinds = List<Kind> where not it.is_empty(), "can't be empty"
pub type BaudBound = Int where it >= 1

pub data Conditions {
  kinds: Kinds? = none,
  min_baud: BaudBound? = none,
  max_baud: BaudBound? = none,
  quick: Bool? = none,
}
  where not (kinds is none and min_baud is none and max_baud is none and quick is none),
    "needs at least one condition",
    not (min_baud is some(low) and max_baud is some(high) and low > high),
    "min_baud is above max_baud"

// Limits that replace the general ones, for messages that meet all of its conditions.
pub data Exception {
  name: Name,
  when: Conditions,
  bit_length_percent: Limit? = none,
  pause_ms: Limit? = none,
  reply_delay_ms: Limit? = none,
}
  where not (bit_length_percent is none and pause_ms is none and reply_delay_ms is none),
    "needs at least one limit"

pub type Exceptions = List<Exception> where have_distinct_names(it), "a name is repeated"

fn have_distinct_names(exceptions: [Exception]) -> Bool {
  Set.of(exceptions.map(exception => exception.name)).size == exceptions.size
}

pub data Limits {
  bit_length_percent: Limit,
  pause_ms: Limit,
  reply_delay_ms: Limit,
  exceptions: Exceptions = [],
}

Limit is Json
Conditions is Json { null_is_none = false }
Exception is Json { null_is_none = false }
Limits is Json

// Unknown fields are refused, so that a misspelled limit can't go unenforced.
pub fn parse(text: [u8]) -> Limits { json.decode_strict<Limits>(text) }

// From the best to the worst.
pub type Verdict = passed | inconclusive | failed

pub fn Limit.is_set(self) -> Bool { @min is not none or @max is not none }

pub spec fn Limit.allows(self, value: i128) -> Bool {
  (if @min is some(min) { min.units <= value }) and (if @max is some(max) { value <= max.units })
}

pub spec fn Interval.has(self, value: i128) -> Bool { @low <= value <= @high }

pub spec fn Interval.covers(self, other: Interval) -> Bool {
  @low <= other.low and other.high <= @high
}

pub spec fn Limit.is_met_by(self, measured: Interval) -> Bool {
  @allows(measured.low) and @allows(measured.high)
}

pub spec fn Limit.is_missed_by(self, measured: Interval) -> Bool {
  (@min is some(min) and measured.high < min.units)
    or (@max is some(max) and measured.low > max.units)
}

pub fn Limit.judge(self, measured: Interval) -> Verdict {
  claim (result is :passed) == @is_met_by(measured)
  claim (result is :failed) == @is_missed_by(measured)

  // Nobody is passed or failed because of sampling uncertainty.
  claim if result is :passed {
    every value: i128 {
      if measured.has(value) { @allows(value) }
    }
  }

  claim if result is :failed {
    every value: i128 {
      if measured.has(value) { not @allows(value) }
    }
  }

  // A measurement is inconclusive only if it really could go either way.
  claim if result is :inconclusive {
    any value: i128 { measured.has(value) and @allows(value) }
  }

  claim if result is :inconclusive { not (@allows(measured.low) and @allows(measured.high)) }

  if @min is some(min) and measured.high < min.units { return :failed }
  if @max is some(max) and measured.low > max.units { return :failed }

  // Some value is allowed: the lowest that was measured, or else the minimum itself.
  prove (measured.has(measured.low) and @allows(measured.low))
    or (@min is some(min) and measured.has(min.units) and @allows(min.units))
  if @margin(measured) is some(margin) and margin < 0 { :inconclusive } else { :passed }
}

// A margin is how far inside the limit a measurement is at worst, and is negative outside it.
pub fn Limit.margin_to_min(self, measured: Interval) -> i128? { measured.low - (try @min).units }

pub fn Limit.margin_to_max(self, measured: Interval) -> i128? { (try @max).units - measured.high }

pub fn Limit.margin(self, measured: Interval) -> i128? {
  below = @margin_to_min(measured) else return @margin_to_max(measured)
  above = @margin_to_max(measured) else return below
  min(below, above)
}
