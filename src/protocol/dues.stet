// What the meter owes after each message.
part of protocol

const mode_d_speed: Baud = 2400

// What the meter should send after a message.
pub type Due =
  | nothing
  | reply  // Any message will do.
  | block
  | block_or_nak  // After a read command, which the meter may ask for again.
  | frame
  | repeat  // Of mode E's option select. The meter may leave it out.
  | mode_a_data
  | mode_b_data
  | mode_d_data  // Unless an option select shows that it's mode C, with the request unseen.
  | possible_mode_d_data  // At another speed than mode D's, only its CR LF tells it from mode C.

// `characters` are those of `next`.
pub fn Due.is_met_by(self, next: Message, characters: [Character]) -> Bool {
  claim if self is :possible_mode_d_data {
    result == (says(characters, 0, '\r') and says(characters, 1, '\n'))
  }

  match self {
    :nothing => false
    :reply | :repeat => next.sender is :meter
    :block => next.sender is :meter and next.kind is :block | :garbled
    :block_or_nak =>
      next.sender is :meter and (next.kind is :block | :garbled or has_at(characters, 0, [nak]))
    :frame => next.sender is :meter and next.kind is :frame | :garbled
    :mode_a_data | :mode_b_data | :mode_d_data => next.kind.is_data()
    :possible_mode_d_data => has_at(characters, 0, "\r\n")
  }
}

// Whether it's in order for `next` to follow, though it isn't what was due.
pub fn Due.is_waived_by(self, next: Kind?) -> Bool {
  match self {
    :nothing | :possible_mode_d_data => true
    :mode_d_data => next == :option_select
    :repeat => next == :frame
    :reply | :block | :block_or_nak | :frame | :mode_a_data | :mode_b_data => false
  }
}

// Whether the meter may sleep through a try that leaves this due. It never may where that's data.
pub fn Due.is_excusable(self) -> Bool { self is :reply | :repeat | :frame }

fn Session.is_any_reply_due(self) -> Bool { @due is :reply | :repeat }

fn Session.is_meters_turn(self) -> Bool {
  @is_any_reply_due() or @due is :block | :block_or_nak | :frame
}

fn Session.due_after(self, kind: Kind, sender: Sender, characters: [Character], baud: Baud) -> Due {
  if kind is :identification {
    speed_code = value_at(characters, 4) else return :nothing
    return data_due(speed_code, @last_kind == :request, baud == mode_d_speed)
  }

  if sender is :reader { @answer_to(kind, characters) } else { :nothing }
}

table data_due(speed_code: u8, is_requested: Bool, is_at_mode_d_speed: Bool) -> Due {
  '0'..='9' | true  | _     => :nothing  // Mode C waits for the reader.
  '0'..='9' | false | true  => :mode_d_data
  '0'..='9' | false | false => :possible_mode_d_data
  'A'..='I' | _     | _     => :mode_b_data
  _         | _     | _     => :mode_a_data
}

// How the meter has to answer this message of the reader's.
fn Session.answer_to(self, kind: Kind, characters: [Character]) -> Due {
  match kind {
    :request => :reply
    :option_select if selects_mode_e(characters) => :repeat
    :option_select => if selects_readout(characters) { :block } else { :reply }
    :frame => :frame
    :command if is_break(characters) => :nothing
    :command => if is_read(characters) { :block_or_nak } else { :reply }
    :acknowledgment if value_at(characters, 0) != nak and not @is_more_data_due => :nothing
    :acknowledgment => if @last_kind == :block { :block } else { :reply }
    :wake_up | :identification | :block | :text | :garbled => :nothing
  }
}
