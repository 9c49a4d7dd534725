// Who sent a message. The light doesn't show that, so it goes by what's said and whose turn it is.
part of protocol

pub type Sender = reader | meter | unknown

fn Session.sender_of(self, kind: Kind, characters: [Character], is_at_old_speed: Bool) -> Sender {
  match kind {
    // In mode E, the meter may repeat the option select at the new speed. At the old one, it's the
    // reader trying again.
    :option_select if @is_binary and @last.due.answer is :any_message and not is_at_old_speed =>
      :meter
    :wake_up | :request | :option_select => :reader
    // The reader begins. Then the two take turns, unless it gets no answer and tries again.
    :frame => {
      is_next_turn = @frames.latest is some(last) and raw_bytes(characters) != last
      if is_next_turn and @last.due.is_meters_turn { :meter } else { :reader }
    }
    :identification if characters.size == 1 => :unknown  // A request begins the same way.
    :identification | :block | :text => :meter
    :command => {
      is_challenge = value_at(characters, 1) == 'P' and value_at(characters, 2) == '0'
      is_refusal = is_break(characters) and @last.kind == :command and @last.due is :reply
      if is_challenge or is_refusal { :meter } else { :reader }
    }
    :acknowledgment if @last.sender is :meter => :reader
    :acknowledgment => if @last.due.answer is :any_message | :block_or_nak {
      :meter
    } else {
      :unknown
    }
    // Unless it ends as the repeat would, it may be the reader's first frame.
    :garbled if @last.due is :repeat and not Kind.option_select.has_ending(characters) => :unknown
    :garbled => if @last.due.is_meters_turn { :meter } else { :unknown }
  }
}
