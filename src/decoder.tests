import random { Rng }
import /demo/light { Light, sample_at }
import /demo/readout { Meter, add_readout, readout }
import ./compared
import ./edges
import ./levels { Thresholds }
import ./messy
import ./plain
import ./plain_decoder { Transcript }
import ./sampling { megahertz }

const readout_texts: List<Text> = ["/?!\r\n", "/ABC5Demo\r\n", "\x06050\r\n", Meter {}.block]

fn transcribe(light: Light) -> Transcript { compared.decode(sampling.waveform(light), megahertz) }

fn Transcript.texts(self) -> List<Text> {
  @messages.map(message => message.characters.map(character => character.ascii()).utf8_lossy())
}

fn Transcript.speeds(self) -> List<Int> { @messages.map(message => Int(message.head.baud)) }

type Permille = Int where -200 <= it <= 200

test "follows two sessions, however far off the meter's clock is" (drift: Permille) {
  meter = Meter { clock: F64(1000 + drift) / 1000.0 }
  var light = readout(meter)
  add_readout(edit light, meter)
  transcript = transcribe(light)
  expect transcript.texts() == readout_texts + readout_texts
  expect transcript.speeds() == [300, 300, 300, 9600, 300, 300, 300, 9600]
  expect transcript.glitches.is_empty()
}

test "from samples to bytes, a readout matches the plain pass" {
  samples = readout(Meter { clock: each(0.98, 1.02) }).samples(150_000, blur: 2)
  var finder = edges.Finder(Thresholds { low: 96, high: 160 })
  finder.add(samples)
  waveform = finder.finish()
  expect waveform == plain.waveform(samples)

  switch = sample_at(1.5, 150_000)
  decoded = compared.decode(waveform, 150_000).messages
    .flat_map(message => message.characters.map(character => character.raw))
  expect decoded == plain.bytes(samples[..switch], 500.0) + plain.bytes(samples[switch..], 15.625)
}

test "a meter at the wrong speed is decoded, and held to the announced one" {
  transcript = transcribe(readout(Meter { baud: each(300.0, 4800.0, 7000.0, 19_200.0) }))
  expect transcript.texts() == readout_texts
  expect transcript.speeds() == [300, 300, 300, 9600]
}

type AnyRate = Int where 200 <= it <= 40_000

test "data decodes at any rate, whatever was announced" (rate: AnyRate) {
  expect transcribe(readout(Meter { baud: F64(rate) })).texts() == readout_texts
}

test "without the reader's light, the meter is held to the speed that it offered" {
  code = each(1..=6)
  var light = Light()
  light.send("/ABC{code}\r\n", 300.0)
  light.wait(0.7)
  light.send(Meter {}.block, F64(300 << code))
  transcript = transcribe(light)
  expect transcript.texts()[1] == Meter {}.block and transcript.speeds() == [300, 300 << code]
}

test "fast characters with pauses aren't taken for the pulses of slow ones" {
  for pause in 1..100 {
    var light = readout(Meter { speed_code: 3, block: "" })
    for byte in Meter {}.block.bytes {
      light.send([byte], 2400.0)
      light.wait(F64(pause) * 0.0003)
    }

    expect transcribe(light).texts().last() == Meter {}.block
  }
}

type BitIndex = Int where 0 <= it < 50
type Percent = Int where 10 <= it <= 85
type MessageIndex = Int where 0 <= it < 4

test "a spike in any bit is reported, and its character still decodes" (
  message: MessageIndex,
  bit: BitIndex,
  phase: Percent,
) {
  var light = readout()
  target = transcribe(light).messages[message]
  time =
    target.characters[0].start.time / 1e6 + (F64(bit) + F64(phase) / 100.0) / F64(target.head.baud)
  light.flip(time, 3e-6)

  transcript = transcribe(light)
  expect transcript.texts() == readout_texts
  (start, end) = (sample_at(time, megahertz), sample_at(time + 3e-6, megahertz))
  expect transcript.glitches == [Glitch { kind: :spike, start, end }]
}

test "a spike in every millisecond loses nothing" {
  var light = readout()
  for index in 0..1700 { light.flip(0.000_123 + F64(index) / 1000.0, 2e-6) }
  transcript = transcribe(light)
  expect transcript.texts() == readout_texts
  expect transcript.glitches.size == 1700
}

test "a flash between messages is a glitch, and not a character" {
  var light = readout()
  light.flip(each(0.01, 0.3, 1.4, 1.57), each(70e-6, 140e-6, 0.002, 0.01))
  transcript = transcribe(light)
  expect transcript.texts() == readout_texts
  expect transcript.glitches.size == 1
}

test "a new session is found after a meter stops in the middle of its data" {
  var light = readout(Meter { block: "\x021.8.0(00" })
  add_readout(edit light, Meter {})
  transcript = transcribe(light)
  expect transcript.texts()[4..] == readout_texts[..]
  expect transcript.messages[3].head.is_unfinished
}

test "a wake-up and a lone acknowledgment are messages" {
  var light = Light()
  for (text, baud) in [
    ("\x00\x00\x00", 300.0),
    ("\x06051\r\n", 300.0),
    ("\x01P0\x03x", 9600.0),
    ("\x06", 9600.0),
    ("/?!\r\n", 300.0),
  ] {
    light.send(text, baud)
    light.wait(0.2)
  }

  transcript = transcribe(light)
  expect transcript.messages.map(message => message.head.kind)
    == [:wake_up, :option_select, :command, :acknowledgment, :request]
  expect transcript.glitches.is_empty()
}

const openers = "\x01\x02\x06\x15/"

test "a paused last character isn't read at the next session's speed" {
  speed_code = each(1..=6)
  baud = F64(300 << speed_code)
  for checksum in 0..128 {
    // One that could begin a message has to be the right checksum.
    filler = if openers.has(u8(checksum)) { "{Char(u8(checksum) ^ 0x24)}" } else { "" }
    block = "\x021.8{filler}\x03"
    var light = readout(Meter { speed_code, baud, block })
    light.send([u8(checksum)], baud)
    light.wait(0.025)
    light.send("/?!\r\n", 300.0)
    expected: List<Text> = ["{block}{Char(u8(checksum))}", "/?!\r\n"]
    expect transcribe(light).texts()[3..] == expected[..]
  }
}

test "in any noise, each edge is in a character or in a reported glitch" (
  gaps: List<u16>,
  is_lit: Bool,
) {
  var waveform = Waveform { sample_count: 1 }
  for index, gap in gaps {
    after = waveform.sample_count + gap
    to: edges.Line = if (index % 2 == 0) == is_lit { :idle } else { :active }
    waveform.edges.push(edges.Edge { before: after - 1, after, to })
    waveform.sample_count = after + 1
  }

  transcript = compared.decode(waveform, each(1, 10_000, megahertz))
  boundaries = transcript.messages.flat_map(message => message.boundaries.flatten())
  for edge in waveform.edges {
    expect boundaries.any(boundary => boundary.transition.time == edge.middle())
      or transcript.glitches.any(glitch => glitch.start <= edge.after <= glitch.end)
  }
}

// Random sessions, and a record of what was said in them.
type Conversation {
  rng: Rng,
  light: Light = Light(),
  texts: List<Text> = [],
  speeds: List<Int> = [],
}

fn Conversation.say(edit self, text: Str, baud: Int) {
  clock = 0.95 + 0.1 * @rng.float()
  longest_pause = [0.0, 3.0 / F64(baud), 0.04][@rng.below(3)]
  for index, byte in text.bytes {
    @light.send([byte], F64(baud) * clock)

    // After a pause, a wrong checksum that could begin a message is taken to begin one.
    is_ambiguous = byte == 0x03
      and index == text.size - 2
      and openers.has(text[index + 1])
      and has_wrong_checksum(text)
    @light.wait(if is_ambiguous { 0.0 } else { longest_pause * @rng.float() })
  }

  @light.wait(0.021 + 0.3 * @rng.float())
  @texts.push(text)
  @speeds.push(baud)
}

fn Conversation.add_session(edit self) {
  (code, is_programming) = (@rng.below(7), @rng.chance(0.5))
  (baud, checksum) = (300 << code, Char(u8(@rng.below(128))))
  @say("/?!\r\n", 300)
  @say("/ABC{code}\r\n", 300)
  @say("\x060{code}{Int(is_programming)}\r\n", 300)
  if not is_programming {
    return @say("\x02({@rng.below(1000)}*imp/kWh)!\r\n\x03{checksum}", baud)
  }

  @say("\x01P0\x02(1)\x03{checksum}", baud)
  @say("\x01P1\x02(2)\x03{checksum}", baud)
  @say("\x06", baud)
  if @rng.chance(0.5) { @say("\x01B0\x03q", baud) }
}

fn has_wrong_checksum(text: Str) -> Bool {
  var checksum: u8 = 0
  for byte in text.bytes[1..] { checksum ^= byte }
  checksum != 0
}

test "random sessions with drift, pauses and spikes decode, and every spike is reported" (
  seed: u32,
) {
  var conversation = Conversation { rng: random.new(seed) }
  for _ in 0..2 { conversation.add_session() }

  edit light = conversation.light
  var spikes = List<Glitch>(), start = 1
  while F64(start) < light.now * 1e6 - 10.0 {
    time = (F64(start) - 0.5) / 1e6

    // A spike that touches an edge can't be told from it.
    if light.changes.all(change => (change - time).abs() > 8e-6) {
      light.flip(time, 2e-6)
      spikes.push(Glitch { kind: :spike, start, end: start + 2 })
    }

    start += conversation.rng.between(1, 40_000)
  }

  transcript = transcribe(light)
  expect transcript.texts() == conversation.texts
  expect transcript.speeds() == conversation.speeds
  expect transcript.glitches.filter(glitch => glitch.kind is not :flash) == spikes

  // A wrong checksum that's DEL or NUL can't be told from a flash.
  flashes = conversation.texts.count(
    text => text[text.size - 1] is 0x7f | 0x00 and has_wrong_checksum(text)
  )
  expect transcript.glitches.size == spikes.size + flashes
}

test "a long recording's messages are delivered as it goes, and aren't kept" {
  var light = Light(), decoder = Decoder(megahertz), delivered = 0
  for _ in 0..60 { add_readout(edit light, Meter {}) }
  for piece in compared.pieces(sampling.waveform(light)) {
    decoder.add(piece, _ => { delivered += 1 })
    expect decoder.unread.size < 4000 and decoder.characters.size < 100
  }

  expect delivered > 150
}

test "a long message with spikes decodes the same, wherever a piece of it ends" {
  var light = readout(Meter { block: "\x02{"1.8.0(001234.5*kWh)\r\n".repeat(20)}\x03x" })
  for index in 0..1000 { light.flip(1.6 + F64(index) * 0.000_41, 3e-6) }
  waveform = sampling.waveform(light)
  (edges, sample_count) = (waveform.edges, waveform.sample_count)
  for cut in edges.size - 500..edges.size - 470 {
    first = Waveform { sample_count: edges[cut].after, edges: edges[..cut] }
    _ = compared.decode_pieces(
      waveform,
      [first, Waveform { sample_count, edges: edges[cut..] }],
      megahertz,
    )
  }
}

test "a message waits for a spike in it, and for a later flash that the spike widens back over it" {
  var light = Light()
  light.send("\x06060\r\n", 300.0)
  light.wait(0.25)
  light.send("\x15", 19_200.0)
  light.flip(light.now - 0.000_2, 2e-6)
  light.send_bytes([0xff], 300.0)
  light.wait(0.25)
  light.send("\x02{"U".repeat(110)}", 19_200.0)
  light.wait(1.0)

  // The decoder needs 1,024 edges to choose a speed, so these make it stop at each step in turn.
  whole = sampling.waveform(light)
  for count in 1050..1080 {
    waveform = Waveform { ..whole, edges: whole.edges[..count] }
    transcript = compared.decode_pieces(waveform, [waveform], megahertz)
    flash =
      transcript.glitches.first_where(glitch => glitch.kind is :flash) else panic("it's found")
    expect flash.start < transcript.messages[1].head.last_character.settled()
  }
}

// Left to itself, the decoder only stops now and then, and far behind its last edge. This stops it
// at each edge, by choosing its bit lengths for it from the whole waveform.
fn decode_edge_by_edge(waveform: Waveform, sample_rate: Int) -> Transcript {
  transcript = plain_decoder.decode(waveform, sample_rate)
  var decoder = Decoder(sample_rate), count = 0, glitches = List<Glitch>()
  decoder.receive(Waveform { ..waveform, edges: [] })
  for index, edge in waveform.edges {
    if not decoder.is_bit_chosen {
      decoder.has_ended = true
      decoder.is_bit_chosen = decoder.choose_bit(waveform.edges[index - decoder.unread.size..])
      decoder.has_ended = false
    }

    decoder.wanted_edges = 0
    decoder.add(Waveform { sample_count: waveform.sample_count, edges: [edge] }, passage => {
      compared.expect_next(passage, transcript, edit count, edit glitches)
    })

    // Every glitch before the horizon has been found, whether or not a message is waiting for it.
    // Until there's a character, the light that a recording begins with may still be unread.
    known = min(decoder.horizon() - 1, decoder.unread[0].before)
    var queue = copy decoder.glitches
    if count > 0 or not decoder.characters.is_empty() {
      expect glitches.count(glitch => glitch.start <= known) + queue.remove_through(known).size
        == transcript.glitches.partition_point(glitch => glitch.start <= known)
    }
  }

  last_glitches = decoder.finish(Waveform { sample_count: waveform.sample_count }, passage => {
    compared.expect_next(passage, transcript, edit count, edit glitches)
  })

  expect (count, glitches + last_glitches) == (transcript.messages.size, transcript.glitches)
  transcript
}

test "a crowded recording decodes the same if the decoder stops at every edge" (seed: u32) {
  recording = messy.crowded(seed)
  _ = decode_edge_by_edge(recording.waveform, recording.sample_rate)
}

test "a messy recording decodes the same if the decoder stops at every edge" (seed: u32) {
  recording = messy.recording(seed)
  edges = recording.waveform.edges.first_items(1500)
  _ = decode_edge_by_edge(Waveform { ..recording.waveform, edges }, recording.sample_rate)
}

test "a sender at well under half the slowest speed still has its edge widened by a distant spike" {
  // Its first pulse is just short enough to be guessed at, and the others round down to that.
  bit = 1.0 / 300.0
  var light = Light()
  light.send_bytes([0x55, 0xf5, 0x55, 0xf5, 0x55], 1.0 / (2.7 * bit))
  light.wait(0.1)
  light.flip(0.1, 0.71 * bit)
  var waveform = sampling.waveform(light)
  waveform.edges.remove_range(0, 2)
  start = waveform.edges[0].after
  waveform.edges.replace_range(0, 0, [
    Edge { before: start - 2101, after: start - 2100, to: :active },
    Edge { before: start - 2099, after: start - 2098, to: :idle },
  ])

  first = decode_edge_by_edge(waveform, megahertz).messages[0]
  expect first.characters.map(character => character.raw) == [0x55, 0xf5, 0x55, 0xf5, 0x55]
  expect first.head.start.earliest == start - 2101
}
