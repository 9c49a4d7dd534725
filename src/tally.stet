// Sums up the measurements that one limit judges, and keeps the worst of them.
import ./checks { Check }
import ./limits { Interval, Limit, Verdict }

// A sample, and the indexes of the message and the character that it belongs to.
pub data Place { position: Size, message: Size, character: Size }

pub data Finding { place: Place, measured: Interval, verdict: Verdict, margin: i128 }

// The worst finding has the lowest rank.
type Rank = (Int, i128)

fn rank(verdict: Verdict, margin: i128) -> Rank { (-Int(verdict), margin) }

fn Finding.rank(self) -> Rank { rank(@verdict, @margin) }

pub type Tally {
  pub readonly check: Check,
  pub readonly limit: Limit,
  pub readonly exception: Text?,  // The name of the one that gave the limit, unless it's general.
  pub readonly passed: Size = 0,
  pub readonly inconclusive: Size = 0,
  pub readonly failed: Size = 0,
  pub readonly extent: Interval? = none,  // It covers every measurement.
  candidates: List<Finding> = [],         // The worst are among these.
  cutoff: Rank? = none,                   // `worst_count` candidates have this rank or a lower one.
  worst_count: Size,
  pub readonly added: ProofOnly<List<Interval>> = proof_only([]),  // Every measurement so far.
}
  // Each measurement is counted once, under its own verdict, whether or not it was worked out.
  claim @passed == @added.count(measured => @limit.is_met_by(measured))
  claim @failed == @added.count(measured => @limit.is_missed_by(measured))
  claim @passed + @inconclusive + @failed == @added.size
  claim (@extent is none) == @added.is_empty()
  claim if @extent is some(extent) {
    every measured in @added { extent.covers(measured) }
  }
  claim if @cutoff is some(cutoff) {
    every finding in @candidates { finding.rank() <= cutoff }
  }
  claim every method {
    @check == old @check and @limit == old @limit and @exception == old @exception
  }

pub fn Tally.new(check: Check, limit: Limit, worst_count: Size, exception: Text? = none) -> Tally {
  claim result.check == check and result.limit == limit and result.added.is_empty()
  claim result.exception == exception

  Tally { check, limit, exception, worst_count }
}

pub fn Tally.add(edit self, measured: Interval, place: Place) {
  claim @added == old @added + [measured]

  // A routine one changes neither the margins nor the worst offenders, and stays routine.
  claim if (old self).is_routine(measured) { @is_only_counted(old self) }
  claim every other: Interval {
    if (old self).is_routine(other) { @is_routine(other) }
  }

  verdict = @limit.judge(measured)
  margin = @limit.margin(measured)
  if margin is some(amount) and @is_candidate(rank(verdict, amount)) {
    @keep(Finding { place, measured, verdict, margin: amount })
  }

  match verdict {
    :passed => @passed += 1
    :inconclusive => @inconclusive += 1
    :failed => @failed += 1
  }

  so_far = @extent else measured
  @extent = Interval { low: min(so_far.low, measured.low), high: max(so_far.high, measured.high) }
  @added = proof_only(@added + [measured])
}

// Whether it differs from `earlier` by no more than one pass.
pub spec fn Tally.is_only_counted(self, earlier: Tally) -> Bool {
  @passed == earlier.passed + 1
    and @extent == earlier.extent
    and @candidates == earlier.candidates
    and @cutoff == earlier.cutoff
    and @worst_count == earlier.worst_count
}

// Whether this would pass, within the extent so far and too far from the limits to be listed.
pub spec fn Tally.is_routine(self, measured: Interval) -> Bool {
  if not (@extent is some(extent) and extent.covers(measured) and @limit.is_met_by(measured)) {
    return false
  }

  if @worst_count == 0 or not @limit.is_set() { return true }
  (grade, margin) = @cutoff else return false
  grade < 0
    or (grade == 0
      and (if @limit.min is some(min) { measured.low - min.units >= margin })
      and (if @limit.max is some(max) { max.units - measured.high >= margin }))
}

pub fn Tally.finds_routine(self, measured: Interval) -> Bool {
  claim result == @is_routine(measured)

  extent = @extent else return false
  extent.low <= measured.low
    and measured.high <= extent.high
    and @limit.judge(measured) is :passed
    and not (@limit.margin(measured) is some(margin) and @is_candidate(rank(:passed, margin)))
}

// An interval is routine if each of its ends is within a routine one's.
pub proof fn routine_spreads(tally: Tally, lower: Interval, upper: Interval, measured: Interval) {
  require tally.is_routine(lower), tally.is_routine(upper)
  require lower.low <= measured.low, measured.high <= upper.high
  claim tally.is_routine(measured)
}

// Does what `add` would, without needing the measurement.
pub inline fn Tally.add_routine(edit self, measured: ProofOnly<Interval>) {
  proved require @is_routine(measured)
  claim @added == old @added + [measured] and @is_only_counted(old self)
  claim every other: Interval {
    if (old self).is_routine(other) { @is_routine(other) }
  }

  @passed += 1
  @added = proof_only(@added + [measured])
}

fn Tally.is_candidate(self, found: Rank) -> Bool {
  @worst_count > 0 and not (@cutoff is some(cutoff) and found >= cutoff)
}

// Sorting only now and then keeps this quick, however many offenders are asked for.
fn Tally.keep(edit self, finding: Finding) {
  proved require @is_candidate(finding.rank())
  claim if old @cutoff is some(earlier) { @cutoff is some(cutoff) and cutoff <= earlier }

  @candidates.push(finding)
  if @candidates.size > 2 * @worst_count {
    @candidates = @worst()
    @cutoff = @candidates.last()?.rank()
  }
}

// The worst comes first, and of two that are as bad, the earlier.
pub fn Tally.worst(self) -> List<Finding> {
  @candidates.sorted_by(finding => finding.rank()).first_items(@worst_count)
}

pub fn Tally.is_untried(self) -> Bool { @limit.is_set() and @extent is none }

pub fn Tally.verdict(self) -> Verdict {
  if @failed > 0 { return :failed }
  if @inconclusive > 0 or @is_untried() { :inconclusive } else { :passed }
}
