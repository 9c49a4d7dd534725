import /demo/checksums { frame_of }
import ./characters { Boundary }

// Characters without times. A # stands for one with the wrong parity.
fn spelled(text: [u8]) -> List<Character> {
  transition = Transition { time: 0.5, earliest: 0, latest: 1, to: :active }
  text.map(byte => Character {
    raw: if (byte.count_ones() % 2 == 1) != (byte == '#') { byte | 0x80 } else { byte },
    ending: :stopped,
    start: transition,
    last: Boundary { position: 0, transition },
    pulse_count: 0,
  })
}

fn speeds_following(messages: [Str]) -> List<Baud> {
  var session = Session()
  for text in messages { _ = session.add(spelled(text), 300.0) }
  session.speeds.allowed
}

test "modes A, B and C each announce their speed" {
  expect speeds_following(["/?!\r\n"]) == [300]
  expect speeds_following(["/ABC x\r\n"]) == [300]
  expect speeds_following(["/ABC5x\r\n"]) == [300, 9600]
  for code in 0..=6 {
    expect speeds_following(["/ABC{code}x\r\n", "\x060{code}0\r\n"]) == [300 << code]
    if code > 0 {
      expect speeds_following(["/ABC{Char(u8(64 + code))}x\r\n"]) == [300 << code]
    }
  }
}

test "a meter may ignore a speed that it didn't offer" {
  expect speeds_following(["/ABC5x\r\n", "\x06030\r\n"]) == [2400, 300]
}

test "however often a speed is selected at the old one, it only binds a meter that offered it" {
  (offered, chosen) = (each(0..=9), each(1..=6))
  select = each("\x060{chosen}0\r\n", "\x060{chosen}1\r\n", "\x062{chosen}2\r\n")
  var session = Session()
  _ = session.add(spelled("/ABC{offered}x\r\n"), 300.0)
  for _ in 0..4 {
    _ = session.add(spelled(select), 300.0)
    expect session.speeds.allowed.has(300 << chosen)
      and session.speeds.allowed.has(300) == (chosen != offered)
  }
}

test "a meter that repeats at a speed that it didn't offer has switched to it" {
  var session = Session()
  for text in ["/ABC5x\r\n", "\x06242\r\n"] { _ = session.add(spelled(text), 300.0) }
  expect session.add(spelled("\x06242\r\n"), 4800.0).sender == :meter
    and session.speeds.allowed == [4800]
}

test "a damaged or reserved code agrees on no speed" {
  expect speeds_following([each("/ABC#x\r\n", "/ABC9x\r\n", "\x060#0\r\n", "#050\r\n")]).is_empty()
}

test "knows who sends each message in programming mode, and which need a reply" {
  conversation: List<(Str, Sender, Due)> = [
    ("/?!\r\n", :reader, :reply),
    ("/ABC5x\r\n", :meter, :nothing),
    ("\x06051\r\n", :reader, :reply),
    ("\x01P0\x02(1)\x03x", :meter, :nothing),
    ("\x01P1\x02(2)\x03x", :reader, :reply),
    ("\x06", :meter, :nothing),
    ("\x01R3\x021()\x03\x03", :reader, :block_or_nak),
    ("\x02(1)\x04x", :meter, :nothing),
    ("\x06", :reader, :block),
    ("\x02(2)\x03x", :meter, :nothing),
    ("\x15", :reader, :block),
    ("\x02(2)\x03x", :meter, :nothing),
    ("\x01B0\x03q", :reader, :nothing),
  ]

  var session = Session()
  for (text, sender, due) in conversation {
    message = session.add(spelled(text), 300.0)
    expect (message.sender, message.due) == (sender, due)
    for size in 1..=text.size {
      expect message.kind.has_ending(spelled(text)[..size]) == (size == text.size)
    }
  }
}

test "an identification is unfinished exactly if its line ends before its speed code" {
  size = each(1..=6)
  var session = Session()
  message = session.add(spelled("/ABC5M"[..size] + each("\r\n", "\n")), 300.0)
  expect message.is_unfinished == (size < 5)
}

test "a slash in data begins a message only after the timeout" {
  (block, slash) = (spelled("\x02imp"), spelled("/")[0])
  expect not Kind.block.gives_way_to(block, slash, 1.0)
  expect Kind.block.gives_way_to(block, slash, 2.0)
  expect not Kind.block.gives_way_to(block, spelled("1")[0], 60.0)
}

test "mode E's first frame is the reader's, whatever came since the option select" {
  others: List<Str> = ["", "\x06252\r\n", "#252\r\n", "\x15", "\x01R1\x03x", "\x02(1)\x03x"]
  var session = Session()
  for text in ["\x06252\r\n", each(others), each(others)] {
    if not text.is_empty() { _ = session.add(spelled(text), 300.0) }
  }

  expect session.add(spelled("~1~"), 300.0).sender == :reader
}

fn framed(contents: [u8]) -> List<Character> {
  frame_of(contents).map(raw => Character { ..spelled("~")[0], raw })
}

// Who sent each of these messages, which follow the reader's first frame. That's from 21 to 03.
fn senders_in_mode_e(messages: [List<Character>]) -> List<Sender> {
  var session = Session()
  for opening in [spelled("\x06202\r\n"), framed([0x03, 0x21, 0x93])] {
    _ = session.add(opening, 300.0)
  }

  messages.map(characters => session.add(characters, 300.0).sender)
}

type Flaw = wrong_checksum | no_stop_bit | unfinished | no_source | no_addresses

test "a frame that isn't sound goes by turns, and the sound one before it still counts" {
  var flawed = framed([0x03, 0x21, 0x11])
  match each(Flaw.all) {
    :wrong_checksum => flawed[5].raw = 0x13
    :no_stop_bit => flawed[5].ending = :no_stop_bit
    :unfinished => flawed.truncate(8)
    :no_source => flawed = framed([0x03, u8(2 * each(0..8))])  // Some have an odd checksum byte.
    :no_addresses => flawed = framed([])
  }

  expect senders_in_mode_e([flawed, framed([0x21, 0x03, 0x73])]) == [:meter, :meter]
}

test "a spike beside an edge doesn't keep a frame from being sound" {
  var frame = framed([0x03, 0x21, 0x53])
  frame[5].disturbance = :spike
  expect senders_in_mode_e([frame]) == [:reader]
}

test "new or equal addresses go by turns, and take the place of the earlier ones" {
  other = framed([0x03, each(0x03, 0x23), 0x11])
  expect senders_in_mode_e([other, framed([0x21, 0x03, 0x73])]) == [:meter, :reader]
}

test "an exact copy of the meter's frame is the meter's, even after a garbled message" {
  reply = framed([0x21, 0x03, 0x73])
  expect senders_in_mode_e([reply, reply, spelled("##"), reply])
    == [:meter, :meter, :unknown, :meter]
}

test "a second option select is the reader's if it's nearer the old speed, by ratio" {
  (old_baud, measured, sender) = each(
    (300.0, 150.0, Sender.reader),
    (300.0, 1190.0, Sender.reader),
    (300.0, 1200.0, Sender.meter),
    (300.0, 1210.0, Sender.meter),
    (2400.0, 2400.0, Sender.reader),
    (9600.0, 6800.0, Sender.reader),
    (9600.0, 300.0, Sender.meter),
  )
  var session = Session()
  for text in ["/?!\r\n", "/ABC4x\r\n", "\x06242\r\n"] { _ = session.add(spelled(text), old_baud) }
  message = session.add(spelled("\x06242\r\n"), measured)
  expect (message.sender, message.baud) == (sender, 4800) and session.speeds.allowed == [4800]
}

test "where no new speed was agreed, the meter may repeat at the old one" {
  (offered, chosen) = each((0, 0), (5, 0), (5, 3), (9, 5))
  var session = Session()
  for text in ["/ABC{offered}x\r\n", "\x062{chosen}2\r\n"] { _ = session.add(spelled(text), 300.0) }
  expect session.add(spelled("\x062{chosen}2\r\n"), each(290.0, 300.0, 310.0)).sender == :meter
}

fn which_are_quick(texts: [Str]) -> List<Bool> {
  var session = Session()
  messages = texts.map(text => session.add(spelled(text), 300.0))
  List.filled_by(messages.size, index => messages[index].profile(messages.get(index + 1)).is_quick)
}

test "an identification is quick if its third letter is an undamaged small one" {
  expect which_are_quick([each("/ABa5M\r\n", "/ABz5M\r\n", "/A#c#M\r\n", "/ABc")]) == [true]
  expect which_are_quick([each("/abCam\r\n", "/AB`5M\r\n", "/AB\{5M\r\n", "/ab", "/")]) == [false]

  var characters = spelled("/ABc5M\r\n"), session = Session()
  characters[3].disturbance = :spike
  expect session.add(characters, 300.0).is_in_quick_session
  if each(false, true) { characters[3].raw ^= 0x80 } else { characters[3].ending = :no_stop_bit }
  expect not session.add(characters, 300.0).is_in_quick_session
}

test "only a request straight before a quick identification is quick" {
  (request, quick) = ("/?!\r\n", "/ABc5M\r\n")
  expect which_are_quick([request, request, quick, request]) == [false, true, true, false]
  expect which_are_quick([request, each("##", "\x00\x00"), quick]) == [false, false, true]
  expect which_are_quick(["/?abc!\r\n", "/ABC5M\r\n"]) == [false, false]
}

test "later messages are quick until a wake-up, a request or an identification" {
  ending = each("\x00\x00", "/?!\r\n", "/ABC5M\r\n", "/")
  expect which_are_quick(["/ABc5M\r\n", "\x06051\r\n", "##", "\x01B0\x03q", "\x15", ending, "\x15"])
    == [true, true, true, true, true, false, false]
}
