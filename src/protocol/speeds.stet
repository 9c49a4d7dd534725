// The speeds that a session announces and agrees.
part of protocol

pub const initial_speed: Baud = 300

pub type Speeds {
  pub readonly opening: Baud = initial_speed,
  pub readonly allowed: List<Baud> = [],  // For the next message. It's empty if none was agreed.
  offered: List<Baud> = [],               // Those that this session's identification allowed.
}

// The speed that a message should have had. Where none was agreed, any standard one will do.
fn Speeds.held_to(self, measured_baud: F64, begins_session: Bool) -> Baud {
  is_free = @allowed.is_empty() or begins_session
  speed.nearest(if is_free { standard_speeds } else { @allowed }, measured_baud)
}

// Whether a message is nearer the opening speed than the `baud` that it's held to.
fn Speeds.is_nearer_opening(self, measured_baud: F64, baud: Baud) -> Bool {
  speed.ratio(F64(@opening), measured_baud) < speed.ratio(F64(baud), measured_baud)
}

fn Speeds.note(edit self, kind: Kind, sender: Sender, characters: [Character], baud: Baud) {
  @allowed = @allowed_after(kind, sender, characters, baud)
  if kind is :identification { @offered = @allowed }
}

// The speeds that may follow a message that's held to `baud`.
fn Speeds.allowed_after(
  self,
  kind: Kind,
  sender: Sender,
  characters: [Character],
  baud: Baud,
) -> List<Baud> {
  match kind {
    :identification => {
      code = value_at(characters, 4) else return []
      if not (code is '0'..='9' | 'A'..='I') { return [baud] }  // Mode A never switches.
      offered = announced_speed(code) else return []

      // Mode B switches at once. Mode C waits for the reader, whose light may not be recorded.
      if code.is_letter() { [offered] } else { [baud, offered] }
    }
    :option_select if sender is not :reader and @allowed.size == 1 => [baud]  // It only repeats.
    :option_select => {
      chosen = announced_speed(value_at(characters, 2) else return []) else return []

      // A meter needn't switch to a speed that it didn't offer, until a copy is sent at that speed.
      is_agreed = @allowed.has(chosen) and (@offered.has(chosen) or baud == chosen)
      if is_agreed { [chosen] } else { [chosen, baud] }
    }
    :request => [baud]
    :text if @allowed.size > 1 => []  // It may be a misread option select.
    :command | :block | :text | :acknowledgment | :frame => if @allowed.is_empty() {
      []
    } else {
      [baud]
    }
    :wake_up | :garbled => []
  }
}

table announced_speed(code: u8) -> Baud? {
  '0'        => 300
  '1' or 'A' => 600
  '2' or 'B' => 1200
  '3' or 'C' => 2400
  '4' or 'D' => 4800
  '5' or 'E' => 9600
  '6' or 'F' => 19_200
  else       => none
}
