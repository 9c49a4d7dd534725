const ten_to_twenty = Limit { min: 0.000_010, max: 0.000_020 }

fn verdict(low: Int, high: Int) -> Verdict { ten_to_twenty.judge(Interval { low, high }) }

test "inside passes, outside fails, and straddling is inconclusive" {
  expect verdict(10, 20) == :passed
  expect [verdict(0, 9), verdict(21, 30)] == [:failed, :failed]
  (low, high) = each((9, 10), (9, 15), (15, 21), (20, 21), (0, 30))
  expect verdict(low, high) == :inconclusive
}

test "the margin is to the nearer limit" {
  expect ten_to_twenty.margin(Interval { low: 12, high: 13 }) == 2
  expect ten_to_twenty.margin(Interval { low: 22, high: 23 }) == -3
  expect Limit { max: 1 }.margin(Interval { low: 0, high: 1 }) == 999_999
  expect Limit {}.margin(Interval { low: 0, high: 1 }) is none
}

fn with_pause(limit: Str) -> Limits {
  parse(`{"bit_length_percent": {}, "reply_delay_ms": {}, "pause_ms": ` + limit + `}`)
}

test "limits are read exactly" {
  expect with_pause(`{"max": 0.1}`).pause_ms == Limit { max: 0.1 }
}

test "mistakes in the limits are refused" {
  expect with_pause(
    each(`{"min": 2, "max": 1}`, `{"max": -1}`, `{"mx": 1}`, `{"max": 0.0000001}`)
  ) fails json.Error { .. }
  expect parse(`{"pause_ms": {}}`) fails json.Error { .. }
}
