// Pieces of made-up sessions, which the judge's tests share.
import /demo/light { Light }
import ../checks { Check }
import ../limits { Verdict }

// A request, and an answer that has a pause after its fourth character.
pub fn exchange(pause: F64 = 0.0, reader_baud: F64 = 300.0) -> Light {
  var light = Light()
  light.send("/?!\r\n", reader_baud, silence: 0.25)
  light.send("/ABC", 300.0, silence: pause)
  light.send("5\r\n", 300.0)
  light
}

// A session of mode C as far as the option select, which asks for a readout at 9600 baud.
pub fn readout_selected() -> Light {
  var light = exchange()
  light.wait(0.25)
  light.send("\x06050\r\n", 300.0)
  light
}

// A speed code, the speed of the data after it, and the check that the code puts on the wait for
// it.
pub table Code | character: Char | baud: F64 | check: Check? {
  colon        | ':'             | 300.0     | :pause
  before_a     | '@'             | 300.0     | :pause
  first_letter | 'A'             | 600.0     | :reply_delay
  fastest      | 'F'             | 19_200.0  | :reply_delay
  reserved     | 'I'             | 38_400.0  | :reply_delay
  after_i      | 'J'             | 300.0     | :pause
  lowercase    | 'a'             | 300.0     | :pause
  first_digit  | '0'             | 300.0     | none
  last_digit   | '9'             | 300.0     | none
}

pub fn identify(edit light: Light, code: Code, is_requested: Bool) {
  if is_requested { light.send("/?!\r\n", 300.0, silence: 0.25) }
  light.send("/ABC{code.character}M\r\n", 300.0)
}

pub table Data | text: Str {
  with_stx     | "\x021.8.0(12)\r\n!\r\n\x03\x19"
  bare         | "1.8.0(12)\r\n!\r\n"
  after_cr_lf  | "\r\n1.8.0(12)\r\n!\r\n"
}

pub type Milliseconds = Int where 0 <= it <= 3000

// In seconds, with half a millisecond added to keep it off the limits.
pub fn just_over(gap: Milliseconds) -> F64 { (F64(gap) + 0.5) / 1000.0 }

// These two go by the limits of `judge.lab`.
pub fn is_overdue(check: Check, gap: Milliseconds) -> Bool {
  gap >= if check is :pause { 50 } else { 1500 }
}

pub fn right_verdict(check: Check, gap: Milliseconds) -> Verdict {
  if is_overdue(check, gap) or (check is :reply_delay and gap < 200) { :failed } else { :passed }
}
