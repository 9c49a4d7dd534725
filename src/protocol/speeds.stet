// The speeds that a session announces and agrees.
part of protocol

pub const initial_speed: Baud = 300

// The speeds that may follow a message, which was sent at `baud` while `allowed` were allowed.
fn speeds_after(
  kind: Kind,
  sender: Sender,
  characters: [Character],
  baud: Baud,
  allowed: [Baud],
  offered_speeds: [Baud],
) -> List<Baud> {
  match kind {
    :identification => {
      code = value_at(characters, 4) else return []
      if not (code is '0'..='9' | 'A'..='I') { return [baud] }  // Mode A never switches.
      offered = announced_speed(code) else return []

      // Mode B switches at once. Mode C waits for the reader, whose light may not be recorded.
      if code.is_letter() { [offered] } else { [baud, offered] }
    }
    :option_select if sender is not :reader and allowed.size == 1 => [baud]  // It only repeats.
    :option_select => {
      chosen = announced_speed(value_at(characters, 2) else return []) else return []

      // A meter needn't switch to a speed that it didn't offer, until a copy is sent at that speed.
      is_agreed = allowed.has(chosen) and (offered_speeds.has(chosen) or baud == chosen)
      if is_agreed { [chosen] } else { [chosen, baud] }
    }
    :request => [baud]
    :text if allowed.size > 1 => []  // It may be a misread option select.
    :command | :block | :text | :acknowledgment | :frame => if allowed.is_empty() {
      []
    } else {
      [baud]
    }
    :wake_up | :garbled => []
  }
}

table announced_speed(code: u8) -> Baud? {
  '0'        => 300
  '1' or 'A' => 600
  '2' or 'B' => 1200
  '3' or 'C' => 2400
  '4' or 'D' => 4800
  '5' or 'E' => 9600
  '6' or 'F' => 19_200
  else       => none
}
