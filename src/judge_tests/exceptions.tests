// Limits that depend on the message.
import /demo/light { Light }
import /demo/readout { readout }
import ../judge { judge_light, lab }
import ../limits { Conditions, Exception, Limit, Limits, Verdict }
import ../mode_e { connect, reply_with_flag }

const mode_e_limits: [u8] = embed "../../demo/mode_e_limits.json"

// The exception's row is the last.
fn with_exception(when: Conditions, reply_delay_ms: Limit) -> Limits {
  Limits { ..lab, exceptions: [Exception { name: "replies", when, reply_delay_ms }] }
}

test "a wait goes by the limit of the message before it" {
  strict = Limit { max: 100 }
  of_select = Conditions { kinds: [:option_select] }
  expect judge_light(readout(), limits: with_exception(of_select, strict)).verdict() == :failed

  of_data = each(Conditions { kinds: [:block] }, Conditions { min_baud: 9600 })
  judgment = judge_light(readout(), limits: with_exception(of_data, strict))
  expect judgment.verdict() == :passed and judgment.is_unused(judgment.tallies[4])
}

test "a general limit needn't be tried if an exception's bound was" {
  (limit, verdict) = each((Limit { min: 20 }, Verdict.passed), (Limit {}, Verdict.inconclusive))
  varied = with_exception(Conditions { quick: false }, limit)
  expect judge_light(readout(), limits: varied).verdict() == verdict
}

test "a missing or unreadable reply goes by the exception's limit, and never passes" {
  var light = Light()
  light.send("/?!\r\n", 300.0)
  (silence, limit, verdict) = each(
    (0.3, Limit { max: 290 }, Verdict.failed),
    (0.3, Limit { min: 400 }, Verdict.inconclusive),
    (2.0, Limit { max: 2500 }, Verdict.inconclusive),
    (2.0, Limit {}, Verdict.inconclusive),
  )
  light.wait(silence)
  light.send(each("", "hello"), 300.0)
  varied = with_exception(Conditions { kinds: [:request] }, limit)
  expect judge_light(light, limits: varied).verdict() == verdict
}

test "README.md's limits pass frames that come at once, and an early opening only if it's announced" {
  (maker, verdict) = each(("ABc", Verdict.passed), ("ABC", Verdict.failed))
  var light = Light()
  for text in ["/?!\r\n", "/{maker}5\\2M\r\n", "\x06252\r\n"] {
    light.send(text, 300.0, silence: 0.0201)
  }

  for frame in [connect, reply_with_flag, connect, reply_with_flag] {
    light.send_bytes(frame, 9600.0)
  }

  judgment = judge_light(light, limits: limits.parse(mode_e_limits))
  expect judgment.verdict() == verdict and judgment.doubts.is_empty()
}
