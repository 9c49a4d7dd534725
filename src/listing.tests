import /demo/light { Light }
import /demo/readout { Meter, readout }
import ./analysis { Analysis }
import ./compared
import ./edges { Glitch, Waveform }
import ./limits { Limit, Limits }
import ./messy
import ./plain_listing
import ./sampling { megahertz }

fn expect_plain_lines(waveform: Waveform, sample_rate: SampleRate) -> Listing {
  transcript = compared.decode(waveform, sample_rate)
  no_limits = Limits { bit_length_percent: Limit {}, pause_ms: Limit {}, reply_delay_ms: Limit {} }
  (listing, _) = compared.analyze(waveform, Analysis(sample_rate, no_limits, 0))
  expect listing.message_lines(0, transcript.messages.size).into_text()
    == plain_listing.message_lines(transcript)
  pages = List.filled_by(listing.glitches.page_count(), page => listing.glitch_lines(page))
  expect pages.flatten().into_text() == plain_listing.glitch_lines(transcript)
  for index, message in transcript.messages {
    last = message.characters.size - 1
    expect listing.character_text(index, last)
      == plain_listing.character_text(transcript.messages, index, last)
  }

  listing
}

test "a messy recording is listed as the plain version lists it" (seed: u32) {
  recording = messy.recording(seed)
  _ = expect_plain_lines(recording.waveform, recording.sample_rate)
}

test "a page of glitches can begin anywhere in a long message" {
  var waveform =
    sampling.waveform(readout(Meter { block: "\x02{"1.8.0(001234.5*kWh)\r\n".repeat(50)}\x03x" }))
  for edge in waveform.edges {
    waveform.runts.push(Glitch { kind: :runt, start: edge.after + 1, end: edge.after + 2 })
  }

  expect expect_plain_lines(waveform, megahertz).glitches.page_count() > 2
}

test "glitches are placed as the plain version does where a spike puts a message's start before an earlier one's" {
  var light = Light()
  for _ in 0..each(0..4) {
    light.send("/?!\r\n", 300.0)
    light.wait(0.25)
  }

  light.send("\x06060\r\n", 19_200.0)
  light.wait(0.25)
  light.send("\x15", 19_200.0)
  light.flip(light.now - 0.1, 0.000_002)
  light.flip(light.now - 0.000_55, 0.000_002)
  light.flip(light.now - 0.000_2, 0.000_002)
  light.send("/?!\r\n", 300.0)
  entries = expect_plain_lines(sampling.waveform(light), megahertz).messages.entries
  expect not entries.is_sorted_by(entry => entry.earliest)
}

fn quick_seconds(position: Size, sample_rate: SampleRate) -> Text {
  var lines = Lines(0)
  add_seconds(edit lines, position, sample_rate)
  "{lines.finish().utf8_lossy()} s"
}

test "seconds are rounded as to_fixed rounds them" (
  position: Size,
  sample_rate: SampleRate,
  small: u32,
) {
  for (at, rate) in [
    (position, sample_rate),
    (position, 10_000_000),
    (Size(small), 2_000_000),
    (Size(small), 128),
  ] {
    expect quick_seconds(at, rate) == plain_listing.seconds(at, rate)
  }
}

test "a time that's halfway between two microseconds goes by the float's rounding" {
  first = each(0, 9_000, 11_999_990_000)
  for position in first..first + 20_000 by 5 {
    expect quick_seconds(position, 10_000_000) == plain_listing.seconds(position, 10_000_000)
  }
}
