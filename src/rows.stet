// The rows of the report's margins, and which of them judges a message.
import ./checks { Check }
import ./limits { Conditions, Exception, Limit, Limits }
import ./protocol { Profile }

// One limit on one check. A general row has no exception.
pub data Row { check: Check, limit: Limit, exception: Exception? = none }

// Each check's general row, followed by those of the exceptions that give its limit.
pub fn list(limits: Limits) -> List<Row> {
  claim are_right_for(result, limits)

  var rows = List<Row>()
  for position, check in Check.all {
    invariant every row in rows { Int(row.check) < position }
    invariant are_right_so_far(rows, limits, position)

    rows.push(Row { check, limit: general_limit(limits, check) })
    for done, exception in limits.exceptions {
      invariant every row in rows { Int(row.check) <= position }
      invariant are_right_so_far(rows, limits, position)
      invariant every profile: Profile {
        is_found(rows, check, profile, limits, limits.exceptions[..done])
      }

      if given_limit(exception, check) is some(limit) { rows.push(Row { check, limit, exception }) }
    }
  }

  rows
}

// The index of the row that judges this check of a message.
pub fn find(rows: [Row], check: Check, profile: Profile) -> Size? {
  rows.find_where(
    row => row.check == check and row.exception is some(exception) and fits(exception.when, profile)
  ) else rows.find_where(row => row.check == check and row.exception is none)
}

fn general_limit(limits: Limits, check: Check) -> Limit {
  match check {
    :bit_length => limits.bit_length_percent
    :stop_bit => Limit { min: limits.bit_length_percent.min }  // A long one is a pause.
    :pause => limits.pause_ms
    :reply_delay => limits.reply_delay_ms
  }
}

fn given_limit(exception: Exception, check: Check) -> Limit? {
  match check {
    :bit_length => exception.bit_length_percent
    :stop_bit => Limit { min: (try exception.bit_length_percent).min }
    :pause => exception.pause_ms
    :reply_delay => exception.reply_delay_ms
  }
}

fn fits(when: Conditions, profile: Profile) -> Bool {
  if when.kinds is some(kinds) and not kinds.has(profile.kind) { return false }
  if when.min_baud is some(least) and profile.baud < least { return false }
  if when.max_baud is some(most) and profile.baud > most { return false }
  when.quick is none or when.quick == profile.is_quick
}

// Rule 10: for each check of any message, the row that's found has the limit of the first exception
// that fits and gives one, or else the general limit.
pub spec fn are_right_for(rows: [Row], limits: Limits) -> Bool {
  are_right_so_far(rows, limits, Check.all.size)
}

spec fn are_right_so_far(rows: [Row], limits: Limits, check_count: Int) -> Bool {
  every check: Check {
    every profile: Profile {
      if Int(check) < check_count { is_found(rows, check, profile, limits, limits.exceptions) }
    }
  }
}

spec fn is_found(
  rows: [Row],
  check: Check,
  profile: Profile,
  limits: Limits,
  exceptions: [Exception],
) -> Bool {
  first = exceptions.first_where(exception => replaces(exception, check, profile))
  find(rows, check, profile) is some(index) and is_right(rows[index], check, first, limits)
}

// These two call none of the code above.
spec fn is_right(row: Row, check: Check, first: Exception?, limits: Limits) -> Bool {
  bit_length = first?.bit_length_percent else limits.bit_length_percent
  row.check == check and row.exception == first and match check {
    :bit_length => row.limit == bit_length
    :stop_bit => row.limit.min == bit_length.min and row.limit.max is none
    :pause => row.limit == (first?.pause_ms else limits.pause_ms)
    :reply_delay => row.limit == (first?.reply_delay_ms else limits.reply_delay_ms)
  }
}

spec fn replaces(exception: Exception, check: Check, profile: Profile) -> Bool {
  when = exception.when
  (if when.kinds is some(kinds) { kinds.has(profile.kind) })
    and (if when.min_baud is some(least) { least <= profile.baud })
    and (if when.max_baud is some(most) { profile.baud <= most })
    and (if when.quick is some(quick) { profile.is_quick == quick })
    and match check {
      :bit_length | :stop_bit => exception.bit_length_percent is not none
      :pause => exception.pause_ms is not none
      :reply_delay => exception.reply_delay_ms is not none
    }
}
