// The meter's data: when it's due, which check times the wait, and when it's unfinished.
import /demo/checksums { with_checksum }
import /demo/light { Light }
import ../checks { Check }
import ../judge { gap_verdicts, judge_light, reasons }
import ../limits { Verdict }
import ./scenes { Code, Data, Milliseconds, identify, is_overdue, just_over, right_verdict }

type Digit = Int where 0 <= it <= 9

// README.md says that a `)` would hide the break. A `!` or a `?` could change the message's kind.
type NameByte = u8 where ' ' <= it <= '~' and not ")!?".has(it)

// An identification that nothing asked for, and what follows it at the same speed.
fn unrequested(code: Str, baud: F64, gap: Milliseconds, next: Str) -> Light {
  var light = Light()
  light.send("/ABC{code}M\r\n", baud, silence: just_over(gap))
  light.send(next, baud)
  light
}

test "in every mode, the wait for data is held to that mode's check and no other" (
  code: Code,
  gap: Milliseconds,
) {
  (is_requested, form) = (each(false, true), each(Data.all))
  var light = Light()
  identify(edit light, code, is_requested)
  light.wait(just_over(gap))
  light.send(form.text, code.baud)

  is_mode_d = code.character.is_digit() and not is_requested and form is :after_cr_lf
  applies: Check? = if is_mode_d { :pause } else { code.check }
  var expected = List<(Check, Verdict)>()
  if applies is some(check) { expected.push((check, right_verdict(check, gap))) }
  expect gap_verdicts(light, Int(is_requested)) == expected
  expect reasons(judge_light(light)).is_empty()
}

test "data that's due and missing never passes, whatever comes in its place" (
  code: Code,
  gap: Milliseconds,
  is_requested: Bool,
) {
  var light = Light()
  identify(edit light, code, is_requested)
  light.wait(just_over(gap))
  light.send(each("", "/ABC5M\r\n", "\x00\x00\x00", "\x01B0\x03q"), 300.0)

  var expected = List<(Check, Verdict)>()
  if code.check is some(check) and is_overdue(check, gap) { expected.push((check, :failed)) }
  expect gap_verdicts(light, Int(is_requested)) == expected
  expect reasons(judge_light(light)).has(:no_reply) == (code.check is not none)
}

test "at 2400 baud, an unrequested digit makes data due as in mode A" (
  digit: Digit,
  gap: Milliseconds,
) {
  next = each(Data.all.map(form => form.text) + ["", "/?!\r\n", "\x15", "\x01B0\x03q"])
  mode_a = unrequested(":", 2400.0, gap, next)
  mode_d = unrequested("{digit}", 2400.0, gap, next)
  expect gap_verdicts(mode_d, 0) == gap_verdicts(mode_a, 0)
  expect judge_light(mode_d).doubts == judge_light(mode_a).doubts
}

test "an unrequested digit makes no data due at 1200 or 4800 baud, or before an option select" {
  (baud, next) = each((1200.0, ""), (4800.0, ""), (2400.0, "\x06030\r\n"))
  var light = unrequested("3", baud, 2000, next)
  light.wait(0.25)
  light.send(Data.with_stx.text, 2400.0)
  expect gap_verdicts(light, 0).is_empty() and judge_light(light).doubts.is_empty()
}

test "late data fails, though a speed that was named and not used is too fast to sample" {
  var light = Light()
  if each(false, true) {
    light.send("/ABC6M\r\n", 300.0, silence: 2.0)
    light.send(Data.after_cr_lf.text, 300.0)
  } else {
    identify(edit light, :first_digit, is_requested: true)
    light.wait(0.25)
    light.send("\x06060\r\n", 300.0, silence: 2.0)
    light.send(Data.with_stx.text, 300.0)
  }

  expect judge_light(light, 60_000).verdict() == :failed
}

test "after a damaged speed code, the wait for data isn't judged" {
  var light = Light()
  light.send("/ABC", 300.0)
  light.send_bytes([0xc1], 300.0)
  light.send("M\r\n", 300.0, silence: 2.0)
  light.send(each("", Data.with_stx.text, Data.after_cr_lf.text), 300.0)
  expect gap_verdicts(light, 0).is_empty()
  expect reasons(judge_light(light)) == [:wrong_parity]
}

test "data that breaks off anywhere is listed, even if the meter then starts again" (
  code: Code,
  is_requested: Bool,
  gap: Milliseconds,
) {
  form = each(Data.all)
  size = each(1..form.text.size)
  var light = Light()
  identify(edit light, code, is_requested)
  light.wait(0.01)
  light.send(form.text[..size], code.baud, silence: 0.02 + just_over(gap))
  broken = judge_light(light)

  // It takes four characters to find a speed that wasn't announced. Fewer are just glitches.
  if code is :reserved and size < 4 {
    expect reasons(broken) == [:no_reply]
    return
  }

  expect reasons(broken) == [:unfinished]

  // Each character but a message's last has its stop bit timed.
  stop_bits = broken.tallies[Int(Check.stop_bit)]
  expect stop_bits.passed + stop_bits.inconclusive == 7 + size - 1

  identify(edit light, code, is_requested)
  light.wait(0.01)
  light.send(form.text, code.baud)
  expect reasons(judge_light(light)).has(:unfinished)
}

test "an unanswered request doesn't finish the data before it" {
  var light = Light()
  identify(edit light, :colon, is_requested: true)
  light.send("1.8.0(00", 300.0, silence: 0.03)
  light.send(each("/?!\r\n", "/?12 Ab!\r\n"), 300.0)
  expect reasons(judge_light(light)) == [:unfinished]
}

test "data without STX that breaks off is unfinished, whichever session runs on from it" (
  name: [NameByte; 4],
) {
  text = "\r\n1(2*imp/kWh)\r\n!\r\n"
  var light = unrequested("3", 2400.0, 10, text[..each(1..text.size)])
  light.wait(0.03)
  light.send(each(concat(["/?", name, "!\r\n"]), concat(["/", name, "\r\n", text])), 2400.0)
  expect reasons(judge_light(light)) == [:unfinished]
}

test "a slash within data doesn't make it unfinished" {
  var light = Light()
  identify(edit light, :colon, is_requested: true)
  light.send(each("(1*imp/kWh)!\r\n", "(a/?b)!\r\n", "(/?)\r\n!\r\n", "(/ABC:M)\r\n!\r\n"), 300.0)
  expect judge_light(light).verdict() == :passed
}

test "a slash needs no closing parenthesis in data with STX" {
  light = unrequested("3", 2400.0, 10, with_checksum("\x021/2\r\n!\r\n\x03"))
  expect judge_light(light).doubts.is_empty()
}
