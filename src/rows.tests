const lab = Limits {
  bit_length_percent: Limit { min: 97, max: 103 },
  pause_ms: Limit { max: 1500 },
  reply_delay_ms: Limit { min: 200, max: 1500 },
  exceptions: [
    Exception {
      name: "frames",
      when: Conditions { kinds: [:text, :frame], quick: false },
      reply_delay_ms: Limit { max: 500 },
    },
    Exception {
      name: "middle",
      when: Conditions { min_baud: 600, max_baud: 2400 },
      bit_length_percent: Limit { min: 90, max: 110 },
      reply_delay_ms: Limit {},
    },
  ],
}

fn limit_on(check: Check, kind: protocol.Kind, baud: Int, is_quick: Bool = false) -> Limit? {
  rows = list(lab)
  rows[try find(rows, check, Profile { kind, baud, is_quick })].limit
}

test "each general row is followed by the exceptions that give its limit" {
  expect list(lab).map(row => "{row.check.title} {row.exception?.name else "-"}") == [
    "bit length -", "bit length middle", "stop bit -", "stop bit middle", "pause -",
    "reply delay -", "reply delay frames", "reply delay middle",
  ]
}

test "the first exception that fits and gives a limit replaces it whole" {
  expect limit_on(:reply_delay, :frame, 600) == Limit { max: 500 }
  expect limit_on(:bit_length, :frame, 600) == Limit { min: 90, max: 110 }
  expect limit_on(:stop_bit, :frame, 600) == Limit { min: 90 }
  expect limit_on(:pause, :frame, 600) == lab.pause_ms
}

test "an exception fits only a message that meets all of its conditions" {
  expect limit_on(:reply_delay, :frame, 300, is_quick: true) == lab.reply_delay_ms
  expect limit_on(:reply_delay, :block, each(599, 2401)) == lab.reply_delay_ms
  expect limit_on(:reply_delay, :block, each(600, 2400)) == Limit {}
}
