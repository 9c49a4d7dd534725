// Follows the reader's runs of copies, and counts the unanswered tries that `--retries` excuses.

// How many unanswered tries are excused in each run of copies from the reader.
pub type Retries = Int where it >= 0

pub type Tries {
  pub readonly retries: Retries,
  // The previous message's bytes, if the reader could try it again.
  pub readonly last: List<u8>? = none,
  pub readonly excused_in_run: Size = 0,
  pub readonly excused_count: Size = 0,
}
  // No run has more tries excused than the lab allows.
  claim @excused_in_run <= @retries and (@retries > 0 or @excused_count == 0)

pub fn Tries.new(retries: Retries) -> Tries { Tries { retries } }

// Returns whether a message is a copy of the previous one. Anything else begins a new run. `bytes`
// is none if the reader couldn't try the message again.
pub fn Tries.note(edit self, take bytes: List<u8>?) -> Bool {
  is_copy = bytes is not none and bytes == @last
  if not is_copy { (@last, @excused_in_run) = (bytes, 0) }
  is_copy
}

pub fn Tries.can_excuse(self) -> Bool { @excused_in_run < @retries }

pub fn Tries.excuse(edit self) {
  require @can_excuse()

  @excused_in_run += 1
  @excused_count += 1
}
