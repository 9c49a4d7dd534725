const ten_to_twenty = Limit { min: 0.000_010, max: 0.000_020 }

fn verdict(low: Int, high: Int) -> Verdict { ten_to_twenty.judge(Interval { low, high }) }

test "inside passes, outside fails, and straddling is inconclusive" {
  expect verdict(10, 20) == :passed
  expect [verdict(0, 9), verdict(21, 30)] == [:failed, :failed]
  (low, high) = each((9, 10), (9, 15), (15, 21), (20, 21), (0, 30))
  expect verdict(low, high) == :inconclusive
}

test "the margin is to the nearer limit" {
  expect ten_to_twenty.margin(Interval { low: 12, high: 13 }) == 2
  expect ten_to_twenty.margin(Interval { low: 22, high: 23 }) == -3
  expect Limit { max: 1 }.margin(Interval { low: 0, high: 1 }) == 999_999
  expect Limit {}.margin(Interval { low: 0, high: 1 }) is none
}

fn with_pause(limit: Str) -> Limits {
  parse(`{"bit_length_percent": {}, "reply_delay_ms": {}, "pause_ms": ` + limit + `}`)
}

test "limits are read exactly" {
  expect with_pause(`{"max": 0.1}`).pause_ms == Limit { max: 0.1 }
}

test "mistakes in the limits are refused" {
  expect with_pause(
    each(`{"min": 2, "max": 1}`, `{"max": -1}`, `{"mx": 1}`, `{"max": 0.0000001}`)
  ) fails json.Error { .. }
  expect parse(`{"pause_ms": {}}`) fails json.Error { .. }
}

fn with_exceptions(list: Str) -> Limits { with_pause(`{}, "exceptions": ` + list) }

fn exception(name: Str = "a", when: Str = `{"quick": true}`, limit: Str = `{}`) -> Text {
  `{"name": "` + name + `", "when": ` + when + `, "pause_ms": ` + limit + `}`
}

test "exceptions are read exactly, and in order" {
  when = `{"kinds": ["data", "frame"], "min_baud": 1, "max_baud": 1, "quick": false}`
  first = exception("Twenty-letters-0to9z", when, `{"max": 25}`)
  expect with_exceptions("[{first}, {exception()}]").exceptions == [
    Exception {
      name: "Twenty-letters-0to9z",
      when: Conditions { kinds: [:block, :frame], min_baud: 1, max_baud: 1, quick: false },
      pause_ms: Limit { max: 25 },
    },
    Exception { name: "a", when: Conditions { quick: true }, pause_ms: Limit {} },
  ]
  expect with_exceptions("[]") == with_pause(each(`{}`, `{"min": null}`))
}

test "kinds are named as in the list of messages" {
  kind = each(Kind.all)
  only = exception(when: `{"kinds": ["` + kind.title + `"]}`)
  expect with_exceptions("[{only}]").exceptions[0].when == Conditions { kinds: [kind] }
}

fn refusal(exceptions: Str) -> Text {
  _ = with_exceptions("[{exceptions}]") catch e { return "{e}" }
  "it's accepted"
}

test "a bad exception is refused, with what's wrong" {
  (exceptions, reason) = each(
    (exception(each("", "a b", "a_b", "é", "Twenty-one-letters-09")), "must be 1 to 20 ASCII"),
    ("{exception()}, {exception("b")}, {exception()}", "a name is repeated"),
    (`{"when": {"quick": true}, "pause_ms": {}}`, `name": is needed`),
    (`{"name": "a", "pause_ms": {}}`, `when": is needed`),
    (`{"name": "a", "when": {"quick": true}}`, "needs at least one limit"),
    (exception(limit: `{}, "pauses": {}`), "pauses"),
    (exception(limit: `{"mx": 1}`), "mx"),
    (exception(limit: `{"min": 2, "max": 1}`), "min is above max"),
    (exception(limit: `{"max": -1}`), "can't be negative"),
    (exception(limit: `null, "reply_delay_ms": {}`), "pause_ms"),
    (exception(when: `{}`), "needs at least one condition"),
    (exception(when: `{"quick": true, "baud": 300}`), "baud"),
    (exception(when: `{"kinds": []}`), "can't be empty"),
    (
      exception(
        when: `{"kinds": [`
          + each(`"frames"`, `"block"`, `"wake_up"`, "8", `{"frame": null}`, `{"frame": []}`)
          + `]}`
      ),
      "kinds[0]",
    ),
    (exception(when: `{"min_baud": ` + each("0", "-1", "300.5", `"300"`) + `}`), "min_baud"),
    (exception(when: `{"max_baud": 0}`), "max_baud"),
    (exception(when: `{"min_baud": 601, "max_baud": 600}`), "min_baud is above max_baud"),
    (exception(when: `{"min_baud": 1, "quick": ` + each("1", "null") + `}`), "quick"),
  )
  expect refusal(exceptions).contains(reason)
}
