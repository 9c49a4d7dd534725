// What the meter owes after each message.
part of protocol

const mode_d_speed: Baud = 2400

// What the meter should send after a message.
// - `check` times the wait for it.
// - `is_meters_turn` if the reader has asked for it, so that an unclear message is the meter's.
// - `is_excusable` if the meter may sleep through a try. It never may where data is due (rule 7).
// - `can_be_overdue` if a long silence in its place fails the meter.
pub table Due | answer: Answer | waiver: Waiver? | check: Check? | is_meters_turn: Bool
    | is_excusable: Bool | can_be_overdue: Bool {
  nothing              | :no_message   | :always             | none         | false | false | false
  reply                | :any_message  | none                | :reply_delay | true  | true  | true
  // The meter may repeat mode E's option select, or leave the reader to send its first frame.
  repeat               | :any_message  | :by(:frame)         | :reply_delay | true  | true  | false
  frame                | :frame        | none                | :reply_delay | true  | true  | true
  block                | :block        | none                | :reply_delay | true  | false | true
  // The meter may ask for a read command again.
  block_or_nak         | :block_or_nak | none                | :reply_delay | true  | false | true
  mode_a_data          | :any_data     | none                | :pause       | false | false | true
  mode_b_data          | :any_data     | none                | :reply_delay | false | false | true
  // An option select shows that it's mode C, with the request unseen.
  mode_d_data          | :any_data     | :by(:option_select) | :pause       | false | false | true
  // At another speed than mode D's, only the data's CR LF tells it from mode C.
  possible_mode_d_data | :cr_lf        | :always             | :pause       | false | false | false
}

// The message that meets what's due.
pub type Answer = no_message | any_message | frame | block | block_or_nak | any_data | cr_lf

// When it's in order for the answer not to come.
pub type Waiver = always | by(Kind)

// `characters` are those of `next`.
pub fn Due.is_met_by(self, next: Message, characters: [Character]) -> Bool {
  claim if self is :possible_mode_d_data {
    result == (says(characters, 0, '\r') and says(characters, 1, '\n'))
  }

  match @answer {
    :no_message => false
    :any_message => next.sender is :meter
    :block => next.sender is :meter and next.kind is :block | :garbled
    :block_or_nak =>
      next.sender is :meter and (next.kind is :block | :garbled or has_at(characters, 0, [nak]))
    :frame => next.sender is :meter and next.kind is :frame | :garbled
    :any_data => next.kind.is_data()
    :cr_lf => has_at(characters, 0, "\r\n")
  }
}

// `next` is the kind of message that came instead, or none at the end of the recording.
pub fn Due.is_waived_by(self, next: Kind?) -> Bool {
  match @waiver {
    none => false
    some(:always) => true
    some(:by(kind)) => next == kind
  }
}

fn Session.due_after(self, kind: Kind, sender: Sender, characters: [Character], baud: Baud) -> Due {
  if kind is :identification {
    speed_code = value_at(characters, 4) else return :nothing
    return data_due(speed_code, @last.kind == :request, baud == mode_d_speed)
  }

  if sender is :reader { @answer_to(kind, characters) } else { :nothing }
}

table data_due(speed_code: u8, is_requested: Bool, is_at_mode_d_speed: Bool) -> Due {
  '0'..='9' | true  | _     => :nothing  // Mode C waits for the reader.
  '0'..='9' | false | true  => :mode_d_data
  '0'..='9' | false | false => :possible_mode_d_data
  'A'..='I' | _     | _     => :mode_b_data
  _         | _     | _     => :mode_a_data
}

// How the meter has to answer this message of the reader's.
fn Session.answer_to(self, kind: Kind, characters: [Character]) -> Due {
  match kind {
    :request => :reply
    :option_select if selects_mode_e(characters) => :repeat
    :option_select => if selects_readout(characters) { :block } else { :reply }
    :frame => :frame
    :command if is_break(characters) => :nothing
    :command => if is_read(characters) { :block_or_nak } else { :reply }
    :acknowledgment if value_at(characters, 0) != nak and not @last.is_partial => :nothing
    :acknowledgment => if @last.kind == :block { :block } else { :reply }
    :wake_up | :identification | :block | :text | :garbled => :nothing
  }
}
