// Makes up conversations whose true timing is known, and checks the judgment against that. Unlike
// the plain decoder and judge, the expected answers use none of the command's code.
import random { Rng }
import /demo/checksums { frame_of, with_checksum }
import /demo/light { Light, with_parity }
import ./checks { Check }
import ./drawn_limits
import ./edges { Edge, Glitch }
import ./limits { Exception, Limit }
import ./protocol { Kind, Sender }
import ./sampling

const sample_rate = 200_000_000  // So fast that no measurement here is inconclusive.

const lab = Limits {
  bit_length_percent: Limit { min: 97, max: 103 },
  pause_ms: Limit { max: 50 },
  reply_delay_ms: Limit { min: 200, max: 1500 },
}

// The same limits, for each check in turn.
const allowed = [(97.0, 103.0), (97.0, 1e30), (0.0, 50.0), (200.0, 1500.0)]

type Mode = a | b | c | programming | d | e

// What a message of the reader's asks the meter for.
type Asked = reply | data | repeat

// How many tries in a row the meter sleeps through.
type Sleep =
  | awake
  | up_to(Int)           // Of any message.
  | mode_e_selects(Int)  // Exactly so many of mode E's option select, and none of any other.

type Script {
  rng: Rng,
  is_faulty: Bool,          // Its meter breaks a limit now and then.
  drift: F64 = 5.0,         // How many percent off its bits are at worst.
  spoil_chance: F64 = 0.0,  // That a message with a checksum has a byte changed.
  sleep: Sleep = :awake,
  retries: Int = 0,        // How many tries in a row the lab excuses.
  is_quick: Bool = false,  // Its identification announces 20 ms replies.
  // What follows a frame's format bytes. The rest is drawn, and by default that includes its
  // source.
  to_meter: List<u8> = [0x03],
  to_reader: List<u8> = [0x21],
  light: Light = Light(),
  said: List<(Sender, Int)> = [],             // The sender and the agreed speed of each message.
  truths: [List<F64>; 4] = [[], [], [], []],  // What each check should measure.
  owners: [List<Int>; 4] = [[], [], [], []],  // The message that each of those belongs to.
  spoiled: List<Int> = [],                    // The messages that have the wrong checksum.
  excused_count: Int = 0,
  unexcused_count: Int = 0,
}

fn Script.pick(edit self, good: [F64], bad: [F64]) -> F64 {
  choices = if @is_faulty and @rng.chance(0.15) { bad } else { good }
  choices[@rng.below(choices.size)]
}

// The next message as it's sent. The new byte is a letter, which neither ends nor begins one.
fn Script.maybe_spoil(edit self, bytes: [u8]) -> List<u8> {
  var sent = copy bytes
  if not (sent[0] is 0x81 | 0x82 | 0x7e and @rng.chance(@spoil_chance)) { return sent }

  // It's the checksum or some of what it covers, but not a frame's length or a block's ETX.
  from_end = if sent[0] == 0x7e { @rng.between(2, sent.size - 3) } else { [1, 3][@rng.below(2)] }

  // A NUL that's left as the wrong checksum is a flash, which judge_tests/glitches.tests covers.
  index = sent.size - if sent.last() == 0 { 1 } else { from_end }
  while sent[..] == bytes {
    sent[index] = with_parity("ABCDEFGHIJKLMNOP")[@rng.below(16)]
  }

  @spoiled.push(@said.size)
  sent
}

// The reader's timing would often fail, and is never measured.
fn Script.reader_sends(edit self, bytes: [u8], baud: Int, agreed: Int? = none) {
  @light.wait([0.03, 0.25, 2.0][@rng.below(3)])
  @light.send_bytes(@maybe_spoil(bytes), F64(baud) * (0.95 + 0.1 * @rng.float()))
  @said.push((:reader, agreed else baud))
}

// The reader sends this though its last message got no answer. Returns the silence, in
// milliseconds.
fn Script.reader_goes_on(edit self, bytes: [u8], baud: Int, agreed: Int? = none) -> F64 {
  (end, next) = (@light.now, @light.changes.size)
  @reader_sends(bytes, baud, agreed)
  1000.0 * (@light.changes[next] - end)
}

fn Script.note_missing(edit self, asked: Asked, silence_ms: F64) {
  @unexcused_count += 1
  if silence_ms > 1500.0 and asked is not :repeat {
    @truths[Int(Check.reply_delay)].push(silence_ms)
  }
}

// Sends a message that leaves an answer due, again and again while the meter sleeps. An option
// select's copies are listed at the speed that it has `agreed`.
fn Script.reader_asks(edit self, asked: Asked, bytes: [u8], baud: Int, agreed: Int? = none) {
  @reader_sends(bytes, baud)
  missed_count = match @sleep {
    :awake => 0
    :up_to(most) => @rng.between(0, most)
    :mode_e_selects(count) => if asked is :repeat { count } else { 0 }
  }

  for missed in 0..missed_count {
    silence_ms = @reader_goes_on(bytes, baud, agreed)
    is_excused = missed < @retries and asked is not :data
    if is_excused { @excused_count += 1 } else { @note_missing(asked, silence_ms) }
  }
}

// `timed_as` is the check that the wait before it falls under.
fn Script.meter_sends(edit self, bytes: [u8], baud: Int, timed_as: Check?) {
  wait_ms = match timed_as {
    some(:pause) => @pick([1.0, 30.0, 49.9], [50.1, 700.0])
    else => @pick([200.1, 700.0, 1499.9], [30.0, 199.9, 1500.1])
  }

  @light.wait(wait_ms / 1000.0)
  sent = @maybe_spoil(bytes)
  (follows_spoiled, is_spoiled) = (@spoiled.has(@said.size - 1), @spoiled.has(@said.size))
  if timed_as is some(check) and not follows_spoiled {
    is_early = wait_ms < allowed[Int(check)].0
    if not (is_spoiled and is_early) { @truths[Int(check)].push(wait_ms) }
  }

  @note_owners()
  @said.push((:meter, baud))

  percent = @pick([97.1, 100.0, 102.9], [100.0 - @drift, 96.9, 103.1, 100.0 + @drift])
  earlier_truths = @truths
  for index, byte in sent {
    @light.send_bytes([byte], F64(baud) * 100.0 / percent)
    framed = 0x200 | (Int(byte) << 1)
    changes = List
      .filled_by(9, bit => bit + 1)
      .filter(bit => ((framed >> bit) & 1) != ((framed >> (bit - 1)) & 1))
    @truths[Int(Check.bit_length)].grow_by(changes.size, percent)
    if index == bytes.size - 1 { break }

    pause_ms = @pick([0.0, 0.0, 0.0, 3.0, 49.9], [0.0, 0.0, 50.1])
    @light.wait(pause_ms / 1000.0)
    idle_bits = F64(10 - changes[changes.size - 1])
    @truths[Int(Check.stop_bit)].push(percent + pause_ms * F64(baud) / 10.0 / idle_bits)
    @truths[Int(Check.pause)].push(pause_ms)
  }

  if is_spoiled { @truths = earlier_truths }
  @note_owners()
}

// Gives the new truths to the latest message.
fn Script.note_owners(edit self) {
  for check, truths in @truths { @owners[check].grow_to(truths.size, @said.size - 1) }
}

// What the meter owes next.
data Owed { bytes: List<u8>, baud: Int, timed_as: Check }

// Adds a session, all but its last message from the meter.
fn Script.begin(edit self, mode: Mode) -> Owed {
  step = @rng.between(1, 6)
  baud = 300 << step
  readout = with_parity([with_checksum("\x021.8(12)!\r\n\x03"), "1.8(12)!\r\n"][@rng.below(2)])
  maker = if @is_quick { "ABc" } else { "ABC" }
  if mode is :d {
    @meter_sends(with_parity("/{maker}3M\r\n"), 2400, none)
    return Owed { bytes: with_parity("\r\n1.8(12)!\r\n"), baud: 2400, timed_as: :pause }
  }

  code = match mode {
    :a => ':'
    :b => Char(u8(0x40 + step))
    else => Char(u8(0x30 + step))
  }

  @reader_asks(:reply, with_parity("/?!\r\n"), 300)
  @meter_sends(with_parity("/{maker}{code}M\r\n"), 300, :reply_delay)
  match mode {
    :a => return Owed { bytes: readout, baud: 300, timed_as: :pause }
    :b | :d => return Owed { bytes: readout, baud, timed_as: :reply_delay }
    :c => @reader_asks(:data, with_parity("\x060{step}0\r\n"), 300, baud)
    :programming => {
      @reader_asks(:reply, with_parity("\x060{step}1\r\n"), 300, baud)
      @meter_sends(with_parity(with_checksum("\x01P0\x02(1)\x03")), baud, :reply_delay)
      @reader_asks(:reply, with_parity(with_checksum("\x01P1\x02(2)\x03")), baud)
      @meter_sends(with_parity("\x06"), baud, :reply_delay)
      @reader_asks(:data, with_parity(with_checksum("\x01R1\x021.8()\x03")), baud)
    }
    :e => {
      select = with_parity("\x062{step}2\r\n")
      @reader_asks(:repeat, select, 300, baud)
      if @rng.chance(0.5) { @meter_sends(select, baud, :reply_delay) }
      for _ in 0..@rng.below(3) {
        @reader_asks(:reply, @frame(@to_meter), baud)
        @meter_sends(@frame(@to_reader), baud, :reply_delay)
      }

      @reader_asks(:reply, @frame(@to_meter), baud)
      return Owed { bytes: @frame(@to_reader), baud, timed_as: :reply_delay }
    }
  }

  Owed { bytes: with_parity(with_checksum("\x02(12)!\r\n\x03")), baud, timed_as: :reply_delay }
}

fn Script.frame(edit self, header: [u8]) -> List<u8> {
  // About a quarter of its bytes are flags.
  var body = @rng.bytes(@rng.between(2, 6)).map(byte => if byte % 4 == 2 { u8(0x7e) } else { byte })
  if @rng.chance(0.1) { body.extend([0, 0x7e]) }

  // With a pause between them, two flags and a format byte are the start of another frame.
  frame = frame_of(concat([header, body]))
  for index, byte in frame {
    if frame[..index].ends_with([0x7e, 0x7e]) and byte / 16 == 0xa { return @frame(header) }
  }

  frame
}

fn Script.add_session(edit self) {
  owed = @begin(Mode.all[@rng.below(Mode.all.size)])
  @meter_sends(owed.bytes, owed.baud, owed.timed_as)
}

fn Script.analyze(edit self, silence: F64, limits: Limits = lab) -> (Listing, Judgment) {
  @light.wait(silence)
  Analysis(sample_rate, limits, 1, @retries).finish(sampling.waveform(@light, sample_rate))
}

// Returns whether any of them fails.
fn Script.expect_true_measurements(self, judgment: Judgment) -> Bool {
  var has_failed = false
  for index, truths in @truths {
    (tally, (least, most)) = (judgment.tallies[index], allowed[index])
    good = truths.count(truth => least <= truth <= most)
    expect (tally.check, tally.passed, tally.inconclusive, tally.failed)
      == (Check.all[index], good, 0, truths.size - good)
    has_failed = has_failed or good < truths.size

    // A sample is a hundredth of a percent of the fastest bit, and a pause is known more closely.
    extent = tally.extent else continue
    below = (truths.min_by(truth => truth) else 0.0) - F64(Int(extent.low)) / 1e6
    above = F64(Int(extent.high)) / 1e6 - (truths.max_by(truth => truth) else 0.0)
    expect 0.0 <= below < 0.02 and 0.0 <= above < 0.02
  }

  has_failed
}

// Ends the recording, and checks all that's listed and judged against what was sent.
fn Script.expect_true_judgment(edit self, silence: F64) {
  (listing, judgment) = @analyze(silence)
  entries = listing.messages.entries
  expect entries.map(entry => (entry.sender, Int(entry.baud))) == @said
  expect listing.glitches.size == 0

  missing_count = judgment.doubts.count(doubt => doubt.reason is :no_reply)
  expect (judgment.excused_count, missing_count) == (@excused_count, @unexcused_count)
  others = judgment.doubts.filter(doubt => doubt.reason is not :no_reply)
  expect others.all(doubt => doubt.reason.text == "a message has the wrong checksum")
  expect others.map(doubt => doubt.position) == @spoiled.map(index => entries[index].latest)

  has_failed = @expect_true_measurements(judgment)
  has_replied = not @truths[Int(Check.reply_delay)].is_empty()
  may_pass = has_replied and @spoiled.is_empty() and @unexcused_count == 0
  expect judgment.verdict()
    == if has_failed { :failed } else if may_pass { :passed } else { :inconclusive }
}

test "every sender, speed, count and extreme is the true one" (seed: u32, is_faulty: Bool) {
  var script = Script { rng: random.new(seed), is_faulty, spoil_chance: each(0.0, 0.3) }
  for _ in 0..3 { script.add_session() }
  script.expect_true_judgment(silence: 0.1)
}

fn limit_given(exception: Exception, check: Check) -> Limit? {
  shortest = exception.bit_length_percent.map(limit => Limit { min: limit.min })
  [exception.bit_length_percent, shortest, exception.pause_ms, exception.reply_delay_ms][Int(check)]
}

fn fits(exception: Exception, kind: Kind, baud: Int, is_quick: Bool) -> Bool {
  when = exception.when
  (when.kinds?.has(kind) else true)
    and (when.min_baud else baud) <= baud <= (when.max_baud else baud)
    and (when.quick else is_quick) == is_quick
}

fn range_of(limit: Limit) -> (F64, F64) {
  (F64(limit.min?.units else 0) / 1e6, F64(limit.max?.units else Int.max_value()) / 1e6)
}

test "each true measurement is judged once, in the row that applies to its message" (
  seed: u32,
  is_faulty: Bool,
  quick_meters: [Bool; 3],
) {
  var script = Script { rng: random.new(seed), is_faulty }, are_quick = List<Bool>()
  for is_quick in quick_meters {
    script.is_quick = is_quick
    script.add_session()
    are_quick.grow_to(script.said.size, is_quick)
  }

  exceptions = drawn_limits.exceptions(seed)
  (listing, judgment) = script.analyze(0.1, Limits { ..lab, exceptions })
  var has_failed = false, judged = Set<Check>()
  for tally in judgment.tallies {
    check = Int(tally.check)
    var good = 0, bad = 0
    for index, truth in script.truths[check] {
      owner = script.owners[check][index]
      first = exceptions.first_where(exception => {
        limit_given(exception, tally.check) is not none
          and fits(
            exception,
            listing.messages.entries[owner].kind,
            script.said[owner].1,
            are_quick[owner],
          )
      })

      if first?.name != tally.exception { continue }

      given: Limit? = if first is some(exception) {
        limit_given(exception, tally.check)
      } else {
        none
      }

      (least, most) = given.map(limit => range_of(limit)) else allowed[check]
      if least <= truth <= most { good += 1 } else { bad += 1 }
      if given != some(Limit {}) { judged.add(tally.check) }
    }

    expect (tally.passed, tally.inconclusive, tally.failed) == (good, 0, bad)
    has_failed = has_failed or bad > 0
  }

  expect judgment.tallies.sum(tally => tally.passed + tally.failed)
    == script.truths.sum(truths => truths.size)
  expect judgment.verdict()
    == if has_failed { :failed } else if judged.size == 4 { :passed } else { :inconclusive }
}

// There are few enough of these that two often begin or end alike.
fn draw_address(edit rng: Rng) -> List<u8> {
  leading = rng.bytes([0, 1, 3][rng.below(3)]).map(byte => byte & 0x02)
  concat([leading, [[u8(0x03), 0x21, 0xff][rng.below(3)]]])
}

test "addresses tell each frame's sender, however many either side sends in a row" (
  seed: u32,
  is_faulty: Bool,
  are_from_meter: [Bool; 8],
) {
  var rng = random.new(seed)
  var meter = draw_address(edit rng), reader = draw_address(edit rng)
  while reader == meter { reader = draw_address(edit rng) }
  var script = Script { rng, is_faulty, to_meter: meter + reader, to_reader: reader + meter }

  // In an earlier session, each side had the other's address.
  swap(edit script.to_meter, edit script.to_reader)
  earlier = script.begin(:e)
  script.meter_sends(earlier.bytes, earlier.baud, earlier.timed_as)
  swap(edit script.to_meter, edit script.to_reader)

  baud = script.begin(:e).baud
  var is_owed = true
  for is_from_meter in are_from_meter[..] + [true] {
    if is_from_meter {
      script.meter_sends(
        script.frame(script.to_reader),
        baud,
        if is_owed { :reply_delay } else { none },
      )
    } else if is_owed {
      silence_ms = script.reader_goes_on(script.frame(script.to_meter), baud)
      script.note_missing(:reply, silence_ms)
    } else {
      script.reader_sends(script.frame(script.to_meter), baud)
    }

    is_owed = not is_from_meter
  }

  script.expect_true_judgment(silence: 2.0)
}

type Tries = Int where 1 <= it <= 3

test "a reader that tries mode E's option select again changes none of the meter's measurements" (
  seed: u32,
  is_faulty: Bool,
  extra_selects: Tries,
) {
  var script = Script { rng: random.new(seed), is_faulty }
  script.add_session()
  script.sleep = :mode_e_selects(extra_selects)
  owed = script.begin(:e)
  script.meter_sends(owed.bytes, owed.baud, owed.timed_as)
  script.expect_true_judgment(silence: 0.1)
}

test "a meter that sleeps through some tries is timed from the last, unless they ask for data" (
  seed: u32,
  is_faulty: Bool,
  most_missed: Tries,
) {
  var script = Script {
    rng: random.new(seed),
    is_faulty,
    sleep: :up_to(most_missed),
    retries: seed % 4,
  }

  for _ in 0..2 { script.add_session() }
  script.expect_true_judgment(silence: 0.1)
}

test "a good meter that stops answering never passes, however many tries are excused" (seed: u32) {
  var script = Script {
    rng: random.new(seed),
    is_faulty: false,
    sleep: :up_to(3),
    retries: Int.max_value(),
  }

  script.add_session()
  _ = script.begin(each(:c, :programming, :e))

  is_overdue = each(false, true)
  (_, judgment) = script.analyze(if is_overdue { 1.501 } else { 0.04 })
  expect judgment.excused_count == script.excused_count
  expect judgment.doubts.map(doubt => doubt.reason)
    == List.filled(script.unexcused_count + 1, judge.Reason.no_reply)

  was_overdue = script.truths[Int(Check.reply_delay)].any(wait_ms => wait_ms > 1500.0)
  expect judgment.verdict() == if is_overdue or was_overdue { :failed } else { :inconclusive }
}

type FarOff = Int where 6 <= it <= 45

// A character that stands alone, or before a pause, may then be listed as damaged and not timed.
test "a meter that's far off its speed never passes" (seed: u32, drift: FarOff) {
  var script = Script { rng: random.new(seed), is_faulty: true, drift: F64(drift) }
  for _ in 0..3 { script.add_session() }
  (_, judgment) = script.analyze(0.1)
  if script.truths[Int(Check.bit_length)].any(percent => not (97.0 <= percent <= 103.0)) {
    expect judgment.verdict() != :passed
    expect judgment.tallies[Int(Check.bit_length)].failed > 0 or not judgment.doubts.is_empty()
  }
}

test "a good meter that stops anywhere in what it owes never passes" (seed: u32, mode: Mode) {
  var script = Script { rng: random.new(seed), is_faulty: false }
  script.add_session()
  owed = script.begin(mode)
  size = script.rng.below(owed.bytes.size)
  if size > 0 {
    script.meter_sends(owed.bytes[..size], owed.baud, owed.timed_as)
  }

  is_overdue = each(false, true)
  (_, judgment) = script.analyze(if is_overdue { 1.501 } else { 0.04 })
  expect judgment.verdict() == if size == 0 and is_overdue { :failed } else { :inconclusive }
}

test "data that breaks off is unfinished, whatever the reader sends next" (seed: u32) {
  var script = Script { rng: random.new(seed), is_faulty: false }
  owed = script.begin(each(:a, :b, :c, :programming))
  script.meter_sends(
    owed.bytes[..script.rng.between(1, owed.bytes.size - 1)],
    owed.baud,
    owed.timed_as,
  )
  script.reader_sends(with_parity(each("\x15", "\x06", "\x01B0\x03q", "/?!\r\n")), owed.baud)
  (_, judgment) = script.analyze(0.1)
  reasons = judgment.doubts.map(doubt => doubt.reason)

  // The reader may be read with the meter's bit length, and damaged if that's about 8% off its own.
  is_misread = reasons.has(:no_stop_bit) or reasons.has(:wrong_parity)
  expect reasons.has(:unfinished) or is_misread
  expect judgment.verdict() != :passed
}

// What the sensor has made of an edge by the time that the recording ends.
type Onset = sharp | uncertain | ringing

test "a good meter never fails, wherever the recording ends" (seed: u32, onset: Onset) {
  var script = Script { rng: random.new(seed), is_faulty: false }
  script.add_session()
  edges = sampling.waveform(script.light, sample_rate).edges
  for index in 1..edges.size {
    // An end just after a wait is what matters most.
    (edge, wait) = (edges[index], edges[index].after - edges[index - 1].after)
    if wait < sample_rate / 25 and not script.rng.chance(0.02) { continue }

    length = script.rng.between(
      1,
      min(sample_rate / 600, (edges.get(index + 1)?.after else Int.max_value()) - edge.after),
    )
    end = edge.after + length
    var cut = Waveform { sample_count: end, edges: edges[..index] }
    match onset {
      :sharp => cut.edges.push(edge)
      :uncertain => cut.runts.push(Glitch { kind: :runt, start: edge.after, end })
      // A later return to light would be a start bit, and would make the stop bit short.
      :ringing => if length > 2 and (edge.to is :active or length < sample_rate / 19_200 / 4) {
        cut.edges.extend([edge, Edge { before: end - 2, after: end - 1, to: edges[index - 1].to }])
      }
    }

    (_, judgment) = Analysis(sample_rate, lab, 1).finish(cut)
    expect (index, judgment.verdict()) != (index, :failed)
  }
}

type Flashes = Int where 1 <= it <= 6

test "stray flashes before a reply never make it early, and never hide that it's overdue" (
  seed: u32,
  count: Flashes,
) {
  var script = Script { rng: random.new(seed), is_faulty: false }
  owed = script.begin(each(:c, :programming, :e))
  is_overdue = each(false, true)
  script.light.wait(if is_overdue { 1.501 } else { 0.001 + 0.1 * script.rng.float() })

  var time = script.light.now
  script.meter_sends(owed.bytes, owed.baud, owed.timed_as)
  for _ in 0..count {
    length = (0.55 + 0.8 * script.rng.float()) / F64(owed.baud)
    script.light.flip(time, length)
    time += length + (0.55 + 2.0 * script.rng.float()) / F64(owed.baud)
  }

  (_, judgment) = script.analyze(0.1)
  expect judgment.verdict() == if is_overdue { :failed } else { :inconclusive }
}

test "a flash of one or nine bits is reported wherever a good meter's data waits, and never fails it" (
  seed: u32,
) {
  var script = Script { rng: random.new(seed), is_faulty: false }
  owed = script.begin(each(:a, :b, :c, :programming, :d))
  bit = 1.0 / F64(owed.baud)
  (gap, split) = (bit * (11.0 + 3.5 * script.rng.float()), script.rng.below(owed.bytes.size))
  script.light.wait(if owed.timed_as is :pause { 0.0 } else { 0.2001 })
  script.light.send_bytes(owed.bytes[..split], F64(owed.baud))

  // It may begin within the stop bit. Any later, and it would damage the next character.
  time = script.light.now + (gap - 10.4 * bit) * script.rng.float() - 0.4 * bit
  script.light.wait(gap)
  (resumed, bits) = (script.light.now, each(1, 9))
  script.light.send_bytes(owed.bytes[split..], F64(owed.baud))
  script.light.flip(time, bit * (F64(bits) - 0.49 + 0.98 * script.rng.float()))

  // If it reads as the checksum that's due, it's timed as that, and the real one looks like a
  // flash.
  is_like_checksum = bits == 9 and owed.bytes[split..] == [0]
  reported = if is_like_checksum { resumed } else { time }
  (listing, judgment) = script.analyze(0.1)
  expect listing.glitches.size > 0
    and listing.glitches.page(0)[0].start == light.sample_at(reported, sample_rate)
  expect judgment.verdict() == :inconclusive or (is_like_checksum and judgment.verdict() == :failed)
}

test "no flash of any length hides an overlong pause in data that has a checksum" (seed: u32) {
  var script = Script { rng: random.new(seed), is_faulty: false }
  owed = script.begin(:c)
  (baud, split) = (F64(owed.baud), script.rng.between(1, owed.bytes.size - 1))
  script.light.wait(0.25)
  script.light.send_bytes(owed.bytes[..split], baud)

  // On either side of the flash, the pause is short enough.
  time = script.light.now + 0.03
  script.light.wait(0.07)
  script.light.send_bytes(owed.bytes[split..], baud)
  script.light.flip(time, (F64(each(1..=10)) - 0.4 + 0.8 * script.rng.float()) / baud)

  (_, judgment) = script.analyze(0.1)
  expect judgment.verdict() != :passed
}

fn symbols(listing: Listing) -> List<Int> {
  var shown = List<Int>()
  for entry in listing.messages.entries {
    listing.messages.each_symbol(entry, symbol => shown.push(symbol))
  }

  shown
}

// In percent of a bit. Rule 12 only covers those up to 15, but wider ones very rarely fail a meter.
type SpikeWidth = Int where 1 <= it <= 40

test "a spike near any edge of a good meter's data never fails it, if the data still decodes" (
  seed: u32,
  width: SpikeWidth,
) {
  var script = Script { rng: random.new(seed), is_faulty: false }
  owed = script.begin(each(:a, :b, :c, :programming, :d, :e))
  first = script.light.changes.size
  script.meter_sends(owed.bytes, owed.baud, owed.timed_as)
  (unspoiled, _) = script.analyze(0.1)

  // A spike that touches the edge can't be told from it.
  edge = script.light.changes[script.rng.between(first, script.light.changes.size - 1)]
  (length, distance) = (F64(width) / 100.0, 0.001 + 0.5 * script.rng.float())
  offset = if script.rng.chance(0.5) { distance } else { -distance - length }
  script.light.flip(edge + offset / F64(owed.baud), length / F64(owed.baud))

  (listing, judgment) = script.analyze(0.0)
  expect listing.glitches.size > 0

  if symbols(listing) == symbols(unspoiled) { expect judgment.verdict() != :failed }
}

// Adds spikes on one side of an edge, as far as they fit without touching another change.
fn Script.add_burst(edit self, edge: F64, longest: F64) {
  is_after = @rng.chance(0.5)
  margin = 2.0 / F64(sample_rate)
  var reached = 0.0
  for _ in 0..@rng.between(1, 4) {
    (gap, length) = (2.0 * margin + longest * @rng.float(), margin + longest * @rng.float())
    reached += gap + length
    start = if is_after { edge + reached - length } else { edge - reached }
    if @light.changes.any(time => start - margin <= time <= start + length + margin) { return }
    @light.flip(start, length)
  }
}

type Bursts = Int where 1 <= it <= 4

test "bursts of spikes at neighboring edges never fail a good meter, if the data still decodes" (
  seed: u32,
  width: SpikeWidth,
  count: Bursts,
) {
  var script = Script { rng: random.new(seed), is_faulty: false }
  script.add_session()
  (unspoiled, _) = script.analyze(0.1)
  clean = script.light
  for _ in 0..20 {
    script.light = clean
    for edge in clean.changes[script.rng.below(clean.changes.size)..].first_items(count) {
      position = light.sample_at(edge, sample_rate)
      message = unspoiled.messages.entries.partition_point(entry => entry.latest <= position) - 1
      script.add_burst(edge, F64(width) / 100.0 / F64(script.said[message].1))
    }

    (listing, judgment) = script.analyze(0.0)
    if symbols(listing) == symbols(unspoiled) { expect judgment.verdict() != :failed }
  }
}

// How the reader asks for data again, or for more of it, once it has had a block.
table Prompt | block: Str         | answer: Str {
  more       | "\x02(1)\x04"      | "\x06"
  again      | "\x02(1)!\r\n\x03" | "\x15"
}

test "when data is owed, nothing else from either side stands in for it" (seed: u32, mode: Mode) {
  var script = Script { rng: random.new(seed), is_faulty: false }
  script.add_session()
  owed = script.begin(mode)
  prompt: Prompt? = if mode is :c | :programming { each(none, :more, :again) } else { none }
  if prompt is some(asked) {
    script.meter_sends(with_parity(with_checksum(asked.block)), owed.baud, :reply_delay)
    script.reader_sends(with_parity(asked.answer), owed.baud)
  }

  (other, baud) = each(
    ("\x01B0\x03q", owed.baud),
    ("\x01P0\x02(1)\x03Q", owed.baud),
    ("\x06", owed.baud),
    ("\x15", owed.baud),
    ("\x06252\r\n", owed.baud),
    ("/ABC5M\r\n", 300),
  )
  script.meter_sends(with_parity(other), baud, owed.timed_as)
  (_, judgment) = script.analyze(0.04)

  // A meter may ask for a command again.
  is_answered = mode is :programming and prompt is none and other == "\x15"
  expect judgment.doubts.any(doubt => doubt.reason is :no_reply) == not is_answered
  expect judgment.verdict() == if is_answered { :passed } else { :inconclusive }
}

test "a lone acknowledgment that's over a tenth too fast is damaged, and doesn't pass" {
  var script = Script { rng: random.new(1), is_faulty: false }
  owed = script.begin(:programming)
  script.light.wait(0.25)
  script.light.send("\x06", F64(owed.baud) / 0.899)
  (_, judgment) = script.analyze(0.1)
  expect judgment.verdict() == :inconclusive
  expect judgment.doubts.map(doubt => doubt.reason) == [:unrecognized, :wrong_parity]
}

test "a repeat that's a tenth too slow is misread, if a pause follows its first character" {
  var script = Script { rng: random.new(1), is_faulty: false }
  script.meter_sends(with_parity("/ABC6M\r\n"), 300, none)
  script.reader_sends(with_parity("\x06262\r\n"), 300)

  // At half the speed, a pulse of the ACK is two and a half bits. At this phase, it rounds down.
  script.light.wait(4e-9)
  for (wait, text) in [(0.2001, "\x06"), (0.0499, "262"), (0.0499, "\r\n")] {
    script.light.wait(wait)
    script.light.send(text, 19_200.0 / 1.1)
  }

  // The trial of a speed reads on into this.
  script.light.wait(0.25)
  script.light.send_bytes(frame_of([0x03]), 18_485.6)
  (_, judgment) = script.analyze(0.1)
  expect judgment.doubts.any(doubt => doubt.reason is :unrecognized)
}
