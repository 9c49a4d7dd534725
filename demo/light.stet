// Makes up the light at an optical port, for the demo and the tests. Times are in seconds.

// The light begins dark, and goes on or off at each of `changes`.
pub type Light { pub readonly changes: List<F64> = [], pub readonly now: F64 = 0.0 }

pub fn Light.new(lead_in: F64 = 0.1) -> Light { Light { now: lead_in } }

pub fn Light.wait(edit self, seconds: F64) { @now += seconds }

// Sends seven data bits and even parity for each character, with no pauses, and then waits.
pub fn Light.send(edit self, text: [u8], baud: F64, silence: F64 = 0.0) {
  @send_bytes(with_parity(text), baud, silence)
}

pub fn with_parity(text: [u8]) -> List<u8> {
  text.map(byte => if byte.count_ones() % 2 == 1 { byte | 0x80 } else { byte })
}

// Sends eight data bits for each byte, and then waits.
pub fn Light.send_bytes(edit self, bytes: [u8], baud: F64, silence: F64 = 0.0) {
  for byte in bytes {
    framed = 0x200 | (Int(byte) << 1)
    for position in 0..10 {
      is_lit = ((framed >> position) & 1) == 0
      if is_lit != (@changes.size % 2 == 1) { @changes.push(@now) }
      @now += 1.0 / baud
    }
  }

  @wait(silence)
}

// Inverts a stretch of what has already been sent.
pub fn Light.flip(edit self, start: F64, seconds: F64) {
  for time in [start, start + seconds] {
    @changes.insert(@changes.partition_point(change => change < time), time)
  }
}

// The first sample that's taken at or after `time`.
pub fn sample_at(time: F64, sample_rate: Int) -> Int {
  (time * F64(sample_rate)).ceil().to_int() else panic("a time is finite")
}

// Passes the recording to `add` in pieces. Each edge has `blur` uncertain samples after it.
pub fn Light.record<E>(self, sample_rate: Int, blur: Int, add: fn([u8]) fails E) {
  var position = 0
  for index, time in @changes + [@now] {
    end = sample_at(time, sample_rate)
    var run = List.filled(end - position, u8(if index % 2 == 0 { 20 } else { 230 }))
    if index > 0 { run[..min(blur, run.size)].fill(128) }
    add(run)
    position = end
  }
}

pub fn Light.samples(self, sample_rate: Int, blur: Int = 0) -> List<u8> {
  var samples = List<u8>()
  @record(sample_rate, blur, run => samples.extend(run))
  samples
}
