test "rounding never flatters a measurement" {
  expect interval_text(Interval { low: 96_999_999, high: 103_000_001 }) == "96.9999 to 103.0001"
  expect interval_text(Interval { low: 0, high: 1_000_000 }) == "0.0000 to 1.0000"
  expect margin_text(-1, "ms") == "-0.0001 ms"
  expect margin_text(99, "ms") == "+0.0000 ms"
}
