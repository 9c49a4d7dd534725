// Makes up waveforms with everything that can go wrong, close together.
import random { Rng }
import /demo/light { Light, sample_at }
import ./edges { Edge, Glitch, Waveform }

const texts: List<Text> = [
  "/?!\r\n", "/ABC5x\r\n", "/ABCFx\r\n", "/ABC:x\r\n", "\x06050\r\n", "\x06252\r\n", "\x06", "\x15",
  "\x021.8.0(001234.5*kWh)\r\n2.8.0(7*imp/kWh)\r\n!\r\n\x03U", "\r\n1(2)!\r\n",
  "\x01P0\x02(1)\x03Q", "\x01P0\x02(1)\x03x", "\x02<\x7f\x04x", "\x00\x00\x00", "~\x20\x03a~",
  "/ABc5x\r\n", "/ABcFx\r\n",
]

const asking: List<Text> = [
  "/?!\r\n", "/?1!\r\n", "\x06050\r\n", "\x06252\r\n", "\x01P1\x02(2)\x03S",
]

const speeds = [300.0, 300.0, 9600.0, 9600.0, 1200.0, 7000.0, 19_200.0, 115_200.0]
const gaps = [0.0, 0.000_01, 0.000_3, 0.002, 0.03, 0.25, 0.25, 2.0]

pub data Recording { sample_rate: Int, waveform: Waveform }

pub fn recording(seed: u32) -> Recording {
  var rng = random.new(seed)
  sample_rate = [4800, 100_000, 1_000_000, 2_000_000, 10_000_000][rng.below(5)]
  var light = Light(lead_in: 0.0001)
  for _ in 0..rng.below([10, 100][rng.below(2)]) { add_scene(edit light, edit rng) }
  Recording { sample_rate, waveform: sample(light, sample_rate, edit rng) }
}

// Runs of one text, each copy of which has its own speed and its own mishaps.
pub fn repetitive(seed: u32) -> Recording {
  var rng = random.new(seed), light = Light()
  sample_rate = [19_200, 100_000, 2_000_000][rng.below(3)]
  for _ in 0..rng.between(1, 10) {
    text = if rng.chance(0.7) {
      asking[rng.below(asking.size)]
    } else {
      texts[rng.below(texts.size)]
    }

    for _ in 0..rng.between(1, 6) { add_scene(edit light, edit rng, text) }
  }

  Recording { sample_rate, waveform: sample(light, sample_rate, edit rng) }
}

// Short messages and lone pulses of very different speeds, with spikes just before their edges. A
// slow edge is then often widened back over a fast message.
pub fn crowded(seed: u32) -> Recording {
  var rng = random.new(seed), light = Light()
  light.send("\x06060\r\n", 300.0)
  for _ in 0..rng.between(2, 10) {
    light.wait([0.0, 0.0, 0.000_3, 0.03][rng.below(4)])
    start = light.now
    baud = [150.0, 300.0, 300.0, 19_200.0, 19_200.0, 19_200.0][rng.below(6)]
    match rng.below(4) {
      0 => light.send_bytes([u8(0xff)].repeat(rng.between(1, 3)), baud)
      1 => light.send("\x15", baud)
      2 => light.send("\x06060\r\n", baud)
      else => light.send("\x02(1)", baud)
    }

    for _ in 0..rng.below(3) { light.flip(start - 0.002 * rng.float(), 0.000_002) }
  }

  light.wait(0.1)
  Recording { sample_rate: 1_000_000, waveform: sample(light, 1_000_000, edit rng) }
}

fn add_scene(edit light: Light, edit rng: Rng, given: Str? = none) {
  start = light.now
  baud = speeds[rng.below(speeds.size)] * (0.96 + 0.08 * rng.float())
  text = given else texts[rng.below(texts.size)]
  match rng.below(10) {
    0 => light.send_bytes(rng.bytes(rng.below(20)), baud)
    1 => light.send(text.bytes[..rng.below(text.size)], baud)
    2 => light.send_bytes([[u8(0xff), 0xf0, 0][rng.below(3)]].repeat(rng.between(1, 3)), baud)
    3 => if rng.chance(0.3) { light.send_bytes("U".repeat(rng.below(300)), 400_000.0) }  // A hum.
    else => light.send(text, baud)
  }

  light.wait(gaps[rng.below(gaps.size)] * (0.5 + rng.float()))
  for _ in 0..[0, 0, 1, 3, 20][rng.below(5)] {
    time = start + (light.now - start) * rng.float()
    light.flip(
      time,
      min([0.02, 0.02, 0.2, 2.0][rng.below(4)] * rng.float() / baud, light.now - time),
    )
  }
}

// Blurs the edges and adds runts. It may begin with the line active, and may end anywhere.
fn sample(light: Light, sample_rate: Int, edit rng: Rng) -> Waveform {
  var afters = List<Int>()
  for time in light.changes.sorted() {
    after = sample_at(time, sample_rate)
    if afters.last() == after { afters.pop() } else { afters.push(after) }
  }

  first = if rng.chance(0.2) { rng.below(afters.size + 1) } else { 0 }
  end = if rng.chance(0.3) { rng.between(first, afters.size) } else { afters.size }
  var waveform = Waveform {}, last_certain = 0
  (blur, runt_chance) = ([1, 3, 20][rng.below(3)], [0.0, 0.02, 0.3][rng.below(3)])
  for index in first..end {
    before = max(afters[index] - rng.between(1, blur), last_certain)
    if rng.chance(runt_chance) { add_runt(edit waveform, last_certain, before, edit rng) }
    waveform.edges.push(Edge {
      before,
      after: afters[index],
      to: if index % 2 == 0 { :active } else { :idle },
    })

    last_certain = afters[index]
  }

  waveform.sample_count = afters.get(end) else sample_at(light.now, sample_rate) + 1
  add_runt(edit waveform, last_certain, waveform.sample_count, edit rng)
  waveform
}

// Adds a runt somewhere between two certain samples, if there's room.
fn add_runt(edit waveform: Waveform, from: Size, to: Size, edit rng: Rng) {
  if to - from < 2 { return }
  start = rng.between(from + 1, to - 1)
  end = if rng.chance(0.8) { start + 1 } else { rng.between(start + 1, to) }
  waveform.runts.push(Glitch { kind: :runt, start, end })
}
