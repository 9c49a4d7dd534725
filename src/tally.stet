// Sums up the measurements of one kind, and keeps the worst of them.
import ./limits { Interval, Limit, Verdict }

pub table Check | title: Str    | unit: Str {
  bit_length    | "bit length"  | "%"
  stop_bit      | "stop bit"    | "%"
  pause         | "pause"       | "ms"
  reply_delay   | "reply delay" | "ms"
}

// A sample, and the indexes of the message and the character that it belongs to.
pub data Place { position: Size, message: Size, character: Size }

pub data Finding { place: Place, measured: Interval, verdict: Verdict, margin: i128 }

// The worst finding has the lowest rank.
type Rank = (Int, i128)

fn rank(verdict: Verdict, margin: i128) -> Rank { (-Int(verdict), margin) }

fn Finding.rank(self) -> Rank { rank(@verdict, @margin) }

pub type Tally {
  pub readonly check: Check,
  pub readonly limit: Limit,
  pub readonly passed: Size = 0,
  pub readonly inconclusive: Size = 0,
  pub readonly failed: Size = 0,
  pub readonly extent: Interval? = none,  // It covers every measurement.
  candidates: List<Finding> = [],         // The worst are among these.
  cutoff: Rank? = none,                   // `worst_count` candidates have this rank or a lower one.
  worst_count: Size,
}

pub fn Tally.new(check: Check, limit: Limit, worst_count: Size) -> Tally {
  Tally { check, limit, worst_count }
}

pub fn Tally.add(edit self, measured: Interval, place: Place) {
  // One bad measurement is enough, and no number of good ones makes up for it.
  claim (@failed > 0) == (old @failed > 0 or @limit.judge(measured) is :failed)
  claim (@inconclusive > 0) == (old @inconclusive > 0 or @limit.judge(measured) is :inconclusive)

  verdict = @limit.judge(measured)
  match verdict {
    :passed => @passed += 1
    :inconclusive => @inconclusive += 1
    :failed => @failed += 1
  }

  so_far = @extent else measured
  @extent = Interval { low: min(so_far.low, measured.low), high: max(so_far.high, measured.high) }
  if @limit.margin(measured) is some(margin) and @is_candidate(rank(verdict, margin)) {
    @keep(Finding { place, measured, verdict, margin })
  }
}

// Whether adding this would only count a pass. If so, that goes for any interval inside it too, and
// for one that spans two such, whatever else is added later.
pub fn Tally.is_routine(self, measured: Interval) -> Bool {
  extent = @extent else return false
  extent.low <= measured.low
    and measured.high <= extent.high
    and @limit.judge(measured) is :passed
    and not (@limit.margin(measured) is some(margin) and @is_candidate(rank(:passed, margin)))
}

pub inline fn Tally.add_routine(edit self) { @passed += 1 }

fn Tally.is_candidate(self, found: Rank) -> Bool {
  @worst_count > 0 and not (@cutoff is some(cutoff) and found >= cutoff)
}

// Sorting only now and then keeps this quick, however many offenders are asked for.
fn Tally.keep(edit self, finding: Finding) {
  @candidates.push(finding)
  if @candidates.size > 2 * @worst_count {
    @candidates = @worst()
    @cutoff = @candidates.last()?.rank()
  }
}

// The worst comes first, and of two that are as bad, the earlier.
pub fn Tally.worst(self) -> List<Finding> {
  @candidates.sorted_by(finding => finding.rank()).first_items(@worst_count)
}

pub fn Tally.is_untried(self) -> Bool { @limit.is_set() and @extent is none }

pub fn Tally.verdict(self) -> Verdict {
  if @failed > 0 { return :failed }
  if @inconclusive > 0 or @is_untried() { :inconclusive } else { :passed }
}
