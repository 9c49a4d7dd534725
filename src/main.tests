// These tests run the real main on a simulated machine.
import codec
import server/scenarios { CommandResult, run_command, write_file }
import /demo/light { Light }
import /demo/readout { Meter, readout }
import ./mode_e { accept, connect, disconnect, open_mode_e }
import ./plain

const lab = `{"bit_length_percent": {"min": 97, "max": 103}, "pause_ms": {}, "reply_delay_ms": {"min": 200, "max": 1500}}`
const judge_it = "judge in --sample-rate 60000 --limits lab"

// The meter switches to 600 baud, which keeps the recording small.
fn recording(meter: Meter) -> List<u8> {
  readout(Meter { ..meter, speed_code: 1, baud: 600.0 }).samples(60_000)
}

fn with_recording(samples: [u8], scene: fn()) {
  scenarios.run(main, autostart: false, files: [("lab", lab)], () => {
    write_file("in", samples)
    scene()
  })
}

const reports = embed "reports/"

const replies_from_20_ms = `{"min": 20, "max": 200}`
const replies_from_40_ms = `{"min": 40, "max": 200}`
const no_reply_limit = `{}`

const for_frames = `{"name": "frames", "when": {"kinds": ["frame"]}, "pause_ms": {"max": 10}, "reply_delay_ms": {"max": 100}}`

const for_quick =
  `{"name": "quick", "when": {"quick": true}, "reply_delay_ms": {"min": 20, "max": 80}}`

fn saved_report(file: Str) -> Text {
  (_, report) = reports.first_where(((name, _)) => name == file) else panic("the file exists")
  report.utf8_lossy()
}

// These suit a recording with few samples in each bit.
fn loose_limits(reply_limit: Str, exceptions: [Str] = []) -> List<u8> {
  listed = `, "exceptions": [` + exceptions.join(", ") + "]"
  concat([
    `{"bit_length_percent": {"min": 85, "max": 115}, "pause_ms": {"max": 100}, "reply_delay_ms": `,
    reply_limit,
    if exceptions.is_empty() { each("", listed[..]) } else { listed },
    "}",
  ])
}

// Compares all that's printed for a recording with a file in reports/.
fn expect_report(
  light: Light,
  reply_limit: Str,
  exit_code: u8,
  file: Str,
  exceptions: [Str] = [],
  retries: Int = 0,
  sample_rate: Int = 4800,
) {
  with_recording(light.samples(sample_rate), () => {
    write_file("lab", loose_limits(reply_limit, exceptions))
    option = if retries == 0 { each("", " --retries 0") } else { " --retries {retries}" }
    expect run_command("judge in --sample-rate {sample_rate} --limits lab --worst 1{option}")
      == CommandResult { exit_code, stdout: saved_report(file) }
  })
}

// A request, the identification that answers it, and then `silence` seconds.
fn opening(identification: Str, silence: F64) -> Light {
  var light = Light(lead_in: 0.0101)
  light.send("/?!\r\n", 300.0, silence: 0.05)
  light.send(identification, 300.0, silence: silence)
  light
}

// Programming mode at 600 baud, as far as the meter's call for a password.
fn challenged() -> Light {
  var light = opening("/ABC1M\r\n", 0.05)
  light.send("\x06011\r\n", 300.0, silence: 0.05)
  light.send("\x01P0\x02(1)\x03Q", 600.0, silence: 0.05)
  light
}

// Mode E's opening at the same pace, and then `silence` seconds.
fn mode_e_at_600(silence: F64) -> Light {
  var light = Light(lead_in: 0.0101)
  open_mode_e(edit light, speed_code: 1, gap: 0.05)
  light.wait(silence)
  light
}

// The meter doesn't repeat the option select. The silences come before and after each frame.
fn unrepeated_mode_e(silences: [F64; 3]) -> Light {
  var light = mode_e_at_600(silences[0])
  light.send_bytes(connect, 600.0, silence: silences[1])
  light.send_bytes(accept, 600.0, silence: silences[2])
  light
}

// A readout in mode B that comes after unanswered requests, each with the silence that follows it.
fn readout_after(tries: [(Str, F64)]) -> Light {
  var light = Light(lead_in: 0.0101)
  for (request, silence) in tries { light.send(request, 300.0, silence: silence) }
  light.send("/?!\r\n", 300.0, silence: 0.05)
  light.send("/ABCAM\r\n", 300.0, silence: 0.05)
  light.send("\x02(12)!\r\n\x03'", 600.0, silence: 0.06)
  light
}

fn hex(digits: Str) -> List<u8> {
  codec.from_hex(digits) else panic("a frame is written in hex")
}

// ---- The command line and the report ----

test "the whole report" with scenarios {
  var samples = recording(Meter { reply_delay: 0.15, block: "\x02<1>\r\n\x037" })
  samples[10] = 128
  samples[25_100..25_103].fill(0)
  with_recording(samples, () => {
    expected = """
      Recording: 97,001 samples at 60,000 a second (1.616683 s)

      Messages: 4
        1. 0.100000 s: request from reader, 300 baud (measured 300.0)
             /?!<CR><LF>
        2. 0.416667 s: identification from meter, 300 baud (measured 300.0)
             /ABC1Demo<CR><LF>
        3. 1.033333 s: option select from reader, 300 baud (measured 300.0)
             <ACK>010<CR><LF>
        4. 1.383350 s: data from meter, 600 baud (measured 600.0)
             <STX><LT>1><CR><LF>
             <ETX>7

      Margins
        check        limits               to min         to max  pass  inconclusive  fail  verdict
        bit length   97 to 103 %       +2.0000 %      +2.0000 %    87             0     0  pass
        stop bit     at least 97 %     +2.0000 %              -    17             0     0  pass
        pause        none
        reply delay  200 to 1500 ms  -50.0186 ms  +1349.9814 ms     0             0     2  FAIL

      Worst offenders
        check                       measured       margin  verdict  at
        bit length     99.0000 to 101.0000 %    +2.0000 %  pass     1.386683 s, message 4, character 1 '<STX>'
        stop bit       99.0000 to 101.0000 %    +2.0000 %  pass     1.415017 s, message 4, character 2 '<LT>'
        reply delay  149.9814 to 150.0186 ms  -50.0186 ms  FAIL     0.263333 s, message 1, character 5 '<LF>'

      Glitches: 2
        0.000167 s (sample 10): runt of 1 sample, before any message
        0.418333 s (sample 25100): spike of 3 samples, in message 2, character 1 '/'

      Verdict: FAIL
      """
    expect run_command("{judge_it} --worst 1")
      == CommandResult { exit_code: 1, stdout: "{expected}\n" }
  })
}

test "each verdict has its exit code" with scenarios {
  (reply_delay, code, word) = each((0.25, 0, "pass"), (0.1, 1, "FAIL"), (0.2, 3, "INCONCLUSIVE"))
  with_recording(recording(Meter { reply_delay }), () => {
    outcome = run_command(judge_it)
    expect outcome.exit_code == code and outcome.stdout.ends_with("Verdict: {word}\n")
  })
}

test "an inverted sensor gives the same report" with scenarios {
  samples = recording(Meter {})
  with_recording(samples, () => {
    upright = run_command(judge_it)
    write_file("in", samples.map(sample => 255 - sample))
    expect run_command("{judge_it} --invert") == upright
  })
}

test "an empty recording says what wasn't judged" with scenarios {
  with_recording([], () => {
    outcome = run_command(judge_it)
    expect outcome.exit_code == 3
    expect outcome.stdout.contains(
      "Not judged\n  no message from the meter was found\n  no bit length was measured\n"
    )
  })
}

test "lists the edges of a file or of standard input" with scenarios {
  with_recording("aazzma", () => {
    listed = CommandResult { stdout: "1 2 active\n3 5 idle\n" }
    expect run_command("edges in --low 100 --high 120") == listed
    expect run_command("edges - --low 100 --high 120", input: "aazzma") == listed
  })
}

test "an inverted sensor's edges span the uncertain samples too" with scenarios {
  with_recording("1222122110001001122202221", () => {
    expect run_command("edges in --low 48 --high 50 --invert")
      == CommandResult { stdout: "6 9 active\n14 17 idle\n19 20 active\n20 21 idle\n" }
  })
}

test "refuses a missing file, bad limits and bad options" with scenarios {
  (arguments, message) = each(
    ("edges x", "portjudge: \"x\": no such file or folder\n"),
    ("edges in --low 160", "--low must be below --high"),
    ("edges - --low 50 --high 50", "--low must be below --high"),
    ("judge in --sample-rate 0 --limits lab", "--sample-rate"),
    ("judge in --sample-rate 1 --limits lab --retries -1", "--retries"),
    ("judge in --sample-rate 1 --limits lab --retries 1.5", "--retries"),
    ("judge in --sample-rate 1 --limits lab --retries two", "--retries"),
    ("judge in --sample-rate 1 --limits lab --retries", "--retries"),
    ("edges in --retries 1", "--retries"),
    ("judge in --sample-rate 1 --limits in", "portjudge: in the limits: "),
  )
  with_recording("not JSON", () => {
    outcome = run_command(arguments)
    expect outcome.exit_code == 2 and outcome.stdout == "" and outcome.stderr.contains(message)
  })
}

test "an exception with an unknown kind is refused" with scenarios {
  misspelled = for_quick.replace(`"quick": true`, `"kinds": ["frames"]`)
  with_recording([], () => {
    write_file("lab", concat([
      lab.trim_suffix("}"),
      `, "exceptions": `,
      "[{for_frames}, {misspelled}]}",
    ]))
    outcome = run_command(judge_it)
    expect outcome.exit_code == 2 and outcome.stdout == ""
    expect outcome.stderr.contains(`in the limits: "exceptions[1].when.kinds[0]": must be wake-up,`)
  })
}

type Magnitude = Int where 0 <= it <= 18

test "any noise at any sample rate gets a verdict, and each of its runts is printed" (
  runs: List<(u8, u8)>,
  magnitude: Magnitude,
) with scenarios {
  var samples = List<u8>()
  for (sample, length) in runs { samples.grow_by(length, sample) }
  with_recording(samples, () => {
    outcome = run_command("judge in --sample-rate {3 * 10.pow(magnitude)} --limits lab")
    expect outcome.exit_code is 1 | 3 and outcome.stderr == ""
    expect outcome.stdout.lines().last() is some(last) and last.starts_with("Verdict: ")

    glitches = outcome.stdout.cut_text("\nGlitches: ").1 else panic("they're listed")
    lines = glitches.cut_text("\n\n").0.lines()
    expect lines[0].to_int() == lines.size - 1

    printed = lines.filter(line => line.contains("): runt of "))
    runts = plain.waveform(samples).runts
    expect printed.size == runts.size
    for index, runt in runts {
      expect printed[index].contains(
        "(sample {runt.start}): runt of {(runt.end - runt.start).with_commas()} sample"
      )
    }
  })
}

// ---- Replies and data ----

test "in mode A, the wait for data is a pause" with scenarios {
  var light = opening("/ABC:M\r\n", 0.01)
  light.send("\x02(12)!\r\n\x03'", 300.0, silence: 0.01)
  expect_report(light, replies_from_20_ms, 0, "mode_a_good.txt")
  expect_report(opening("/ABC:M\r\n", 0.15), replies_from_20_ms, 1, "mode_a_overdue.txt")
}

test "in mode B, late or missing data is a late or missing reply" with scenarios {
  var light = opening("/ABCAM\r\n", 0.3)
  expect_report(light, replies_from_20_ms, 1, "mode_b_overdue.txt")
  light.send("\x02(12)!\r\n\x03'", 600.0, silence: 0.01)
  expect_report(light, replies_from_20_ms, 1, "mode_b_late.txt")
  expect_report(opening("/ABCAM\r\n", 0.15), replies_from_20_ms, 3, "mode_b_awaited.txt")
}

test "in mode D, data that doesn't come fails the pause" with scenarios {
  var light = Light(lead_in: 0.0101)
  for silence in [0.15, 0.03] { light.send("/ABC3M\r\n", 2400.0, silence: silence) }
  light.send("\r\n0.3.0(500*imp/kWh)\r\n!\r\n", 2400.0, silence: 0.02)
  expect_report(light, no_reply_limit, 1, "mode_d_overdue.txt", sample_rate: 19_200)
}

test "a readout in mode D that breaks off is unfinished" with scenarios {
  var light = Light(lead_in: 0.0101)
  light.send("/ABC3M\r\n", 2400.0, silence: 0.005)
  light.send("\r\n1.8.0(0012", 2400.0, silence: 0.05)
  expect_report(light, no_reply_limit, 3, "mode_d_unfinished.txt", sample_rate: 19_200)
}

test "data that breaks off isn't finished by a request with a hyphen" with scenarios {
  var light = opening("/ABC:M\r\n", 0.05)
  light.send("1.8.0(12", 300.0, silence: 0.06)
  light.send("/?12-34!\r\n", 300.0, silence: 0.02)
  expect_report(light, replies_from_40_ms, 3, "text_runs_into_request.txt")
}

test "a meter that only answers with a slash and a line ending doesn't pass" with scenarios {
  expect_report(opening("/\r\n", 0.25), replies_from_40_ms, 3, "identification_too_short.txt")
}

test "a silent meter doesn't pass because the reader follows its request with a break"
    with scenarios {
  var light = Light(lead_in: 0.0101)
  light.send("/?!\r\n", 300.0, silence: 0.1)
  light.send("\x01B0\x03q", 300.0, silence: 0.02)
  expect_report(light, replies_from_40_ms, 3, "break_after_request.txt")
}

test "a reply that's on its limit is inconclusive" with scenarios {
  var light = opening("/ABCAM\r\n", 0.2)
  light.send("\x02(12)!\r\n\x03'", 600.0, silence: 0.02)
  expect_report(light, replies_from_40_ms, 3, "reply_on_limit.txt")
}

test "each partial or repeated block is timed as a reply" with scenarios {
  var light = challenged()
  for text in ["\x01R3\x021()\x03P", "\x02(1)\x044", "\x06", "\x02(2)\x030", "\x15"] {
    light.send(text, 600.0, silence: 0.05)
  }

  light.send("\x02(2)\x030", 600.0, silence: 0.07)
  expect_report(light, replies_from_40_ms, 0, "partial_blocks.txt")
}

test "a meter may answer a password with a break" with scenarios {
  var light = challenged()
  light.send("\x01P1\x02(2)\x03S", 600.0, silence: 0.05)
  light.send("\x01B0\x03q", 600.0, silence: 0.07)
  expect_report(light, replies_from_40_ms, 0, "break_from_meter.txt")
}

// ---- Speeds and bits ----

test "a meter that's woken up fails if it doesn't switch to the agreed speed" with scenarios {
  var light = Light(lead_in: 0.0101)
  for text in ["\x00\x00\x00", "/?!\r\n", "/ABC1M\r\n", "\x06010\r\n"] {
    light.send(text, 300.0, silence: 0.05)
  }

  light.send("\x02(12)!\r\n\x03'", 300.0, silence: 0.02)
  expect_report(light, replies_from_40_ms, 1, "speed_not_switched.txt")
}

test "a short stop bit fails, and isn't a negative pause" with scenarios {
  var light = opening("/ABC:M\r\n", 0.05)
  light.send("\x02(", 300.0, silence: -5.0 / 4800.0)
  light.send("12)!\r\n\x03'", 300.0, silence: 0.02)
  expect_report(light, replies_from_40_ms, 1, "short_stop_bit.txt")
}

test "a meter may repeat an option select for a speed that it didn't offer, and stay"
    with scenarios {
  var light = opening("/ABC2\\2M\r\n", 0.05)
  for _ in 0..2 { light.send("\x06212\r\n", 300.0, silence: 0.05) }
  light.send_bytes(connect, 300.0, silence: 0.05)
  light.send_bytes(accept, 300.0, silence: 0.02)
  expect_report(light, replies_from_40_ms, 0, "unoffered_speed_repeated.txt")
}

test "a meter may stay though a speed that it didn't offer is tried again" with scenarios {
  var light = opening("/ABC2M\r\n", 0.05)
  for silence in [0.25, 0.05] { light.send("\x06011\r\n", 300.0, silence: silence) }
  light.send("\x01P0\x02(1)\x03Q", 300.0, silence: 0.02)
  expect_report(light, replies_from_40_ms, 0, "unoffered_speed_retried.txt", retries: 1)
}

// ---- Mode E ----

test "in mode E, a meter that doesn't repeat the option select is still the one judged"
    with scenarios {
  expect_report(unrepeated_mode_e([0.3, 0.06, 0.25]), replies_from_20_ms, 0, "mode_e_good.txt")
  expect_report(unrepeated_mode_e([0.06, 0.25, 0.01]), replies_from_20_ms, 1, "mode_e_late.txt")
}

test "a silent meter doesn't pass because the reader hangs up" with scenarios {
  var light = mode_e_at_600(0.06)
  light.send_bytes(connect, 600.0, silence: 0.06)
  light.send_bytes(disconnect, 600.0, silence: 0.25)
  expect_report(light, replies_from_20_ms, 1, "mode_e_silent.txt")
}

test "a good meter doesn't fail because the reader sends two frames in a row" with scenarios {
  var light = mode_e_at_600(0.06)
  light.send_bytes(disconnect, 600.0, silence: 0.06)
  light.send_bytes(connect, 600.0, silence: 0.06)
  light.send_bytes(accept, 600.0, silence: 0.25)
  expect_report(light, replies_from_20_ms, 3, "mode_e_reader_twice.txt")
}

test "a meter may send two frames in a row, and equal addresses go by turns" with scenarios {
  var light = mode_e_at_600(0.06)
  light.send_bytes(hex("7ea00802232111a7c37e"), 600.0, silence: 0.06)
  light.send_bytes(hex("7ea00b21022320a83e0145d77e"), 600.0, silence: 0.06)
  light.send_bytes(hex("7ea00b210223323b0d02dee57e"), 600.0, silence: 0.06)
  light.send_bytes(hex("7ea0070303938c117e"), 600.0, silence: 0.06)
  light.send_bytes(hex("7ea00703037382f67e"), 600.0, silence: 0.25)
  expect_report(light, replies_from_20_ms, 0, "mode_e_meter_twice.txt")
}

test "a good meter doesn't fail because the reader sends its option select again" with scenarios {
  var light = mode_e_at_600(0.25)
  light.send("\x06212\r\n", 300.0, silence: 0.06)
  light.send_bytes(connect, 600.0, silence: 0.06)
  light.send_bytes(accept, 600.0, silence: 0.25)
  expect_report(light, replies_from_20_ms, 3, "mode_e_selected_twice.txt")
}

// ---- Glitches and checksums ----

test "a runt and a spike on standard input are reported, and the meter still passes"
    with scenarios {
  var light = opening("/ABCAM\r\n", 0.05)
  light.send("\x02(12)!\r\n\x03'", 600.0, silence: 0.02)
  var samples = light.samples(4800).map(sample => if sample < 128 { u8('0') } else { '2' })
  samples[272] = '1'
  samples[1320..1322].fill('0')
  with_recording([], () => {
    write_file("lab", loose_limits(replies_from_40_ms))
    expect run_command(
      "judge - --sample-rate 4800 --limits lab --low 48 --high 50 --worst 1",
      input: samples,
    ) == CommandResult { stdout: saved_report("runt_and_spike.txt") }
  })
}

test "a flash that reads as a character doesn't let an overlong pause pass" with scenarios {
  var light = opening("/ABCAM\r\n", 0.05)
  light.send("\x02(1", 600.0)
  time = light.now + 0.07
  light.wait(0.14 + 10.0 / 600.0)
  light.send("2)!\r\n\x03'", 600.0, silence: 0.01)
  light.flip(time, 3.0 / 600.0)
  expect_report(light, replies_from_20_ms, 3, "checksum_flash_in_pause.txt")
}

test "a flash that reads as NUL doesn't let an overlong pause pass" with scenarios {
  var light = opening("/ABCAM\r\n", 0.05)
  light.send("\x02(1", 600.0, silence: 0.07)
  light.send("\x00", 600.0, silence: 0.07)
  light.send("2)!\r\n\x03'", 600.0, silence: 0.02)
  expect_report(light, replies_from_40_ms, 3, "flash_reads_as_nul.txt")
}

test "a flash that changes a byte of a frame doesn't fail a good meter" with scenarios {
  var light = unrepeated_mode_e([0.06, 0.06, 0.25])
  light.flip(light.now - 0.25 - 34.0 / 600.0, 1.375 / 600.0)
  expect_report(light, replies_from_20_ms, 3, "checksum_flash_in_frame.txt")
}

test "a meter needn't answer a frame with the wrong checksum" with scenarios {
  var light = mode_e_at_600(0.06)
  light.send_bytes(hex("7ea0070321830f017e"), 600.0, silence: 0.25)
  expect_report(light, replies_from_20_ms, 3, "checksum_unanswered.txt")
}

test "data with the wrong checksum still fails for being late" with scenarios {
  var light = opening("/ABCAM\r\n", 0.3)
  light.send("\x02(12)!\r\n\x03A", 600.0, silence: 0.01)
  expect_report(light, replies_from_20_ms, 1, "checksum_late.txt")
}

// ---- Exceptions ----

test "one set of limits passes a quick mode E meter's opening and its frames" with scenarios {
  var light = Light(lead_in: 0.0101)
  light.send("/?!\r\n", 300.0, silence: 0.03)
  light.send("/A", 300.0, silence: 0.015)
  light.send("Bc1\\2M\r\n", 300.0, silence: 0.05)
  light.send("\x06212\r\n", 300.0, silence: 0.06)
  light.send_bytes(connect, 600.0, silence: 0.01)
  light.send_bytes(accept, 600.0, silence: 0.01)
  expect_report(light, replies_from_40_ms, 0, "exceptions_mode_e_good.txt", [for_frames, for_quick])
}

test "a frame fails for a pause or a silence that the opening is allowed" with scenarios {
  var light = opening("/A", 0.015)
  light.send("BC1\\2M\r\n", 300.0, silence: 0.05)
  light.send("\x06212\r\n", 300.0, silence: 0.06)
  light.send_bytes(connect, 600.0, silence: 0.01)
  light.send_bytes(accept[..4], 600.0, silence: 0.015)
  light.send_bytes(accept[4..], 600.0, silence: 0.06)
  light.send_bytes(disconnect, 600.0, silence: 0.15)
  expect_report(light, replies_from_40_ms, 1, "exceptions_mode_e_bad.txt", [for_frames])
}

test "a quick meter's limit doesn't carry over to the next meter" with scenarios {
  var light = Light(lead_in: 0.0101)
  for (identification, silence) in [("/ABcAM\r\n", 0.06), ("/ABCAM\r\n", 0.01)] {
    light.send("/?!\r\n", 300.0, silence: 0.03)
    light.send(identification, 300.0, silence: 0.03)
    light.send("\x02(12)!\r\n\x03'", 600.0, silence: silence)
  }

  expect_report(light, replies_from_40_ms, 1, "exceptions_two_meters.txt", [for_frames, for_quick])
}

test "an unanswered request after a quick session isn't quick" with scenarios {
  var light = Light(lead_in: 0.0101)
  light.send("/?!\r\n", 300.0, silence: 0.03)
  light.send("/ABc1M\r\n", 300.0, silence: 0.05)
  light.send("\x06010\r\n", 300.0, silence: 0.03)
  light.send("\x02(12)!\r\n\x03'", 600.0, silence: 0.06)
  light.send("/?!\r\n", 300.0, silence: 0.15)
  expect_report(light, replies_from_40_ms, 3, "exceptions_unanswered.txt", [for_quick])
}

test "each check of a message takes the first exception that gives its limit" with scenarios {
  var light = opening("/ABC1M\r\n", 0.05)
  light.send("\x06010\r\n", 300.0, silence: 0.05)
  light.send("\x02(1", 600.0, silence: 0.015)
  light.send("2)!\r\n\x03'", 600.0, silence: 0.01)
  exceptions = [
    `{"name": "quick-data", "when": {"kinds": ["data"], "quick": true}, "pause_ms": {"max": 10}}`,
    `{"name": "data", "when": {"kinds": ["text", "data"], "quick": false}, "bit_length_percent": {"max": 120}}`,
    `{"name": "600", "when": {"min_baud": 600, "max_baud": 600}, "bit_length_percent": {"min": 99, "max": 101}, "pause_ms": {"max": 20}}`,
  ]
  expect_report(light, replies_from_40_ms, 0, "exceptions_first_fit.txt", exceptions)
}

test "the wait for data goes by the option select's kind and speed" with scenarios {
  var light = opening("/ABC1M\r\n", 0.05)
  light.send("\x06010\r\n", 300.0, silence: 0.3)
  light.send("\x02(12)!\r\n\x03'", 600.0, silence: 0.01)
  exceptions = [
    `{"name": "fast", "when": {"min_baud": 600}, "reply_delay_ms": {"max": 100}}`,
    `{"name": "select", "when": {"kinds": ["option select"]}, "reply_delay_ms": {"min": 40, "max": 400}}`,
  ]
  expect_report(light, replies_from_40_ms, 0, "exceptions_wait_owner.txt", exceptions)
}

test "a check that an exception turns off everywhere wasn't measured" with scenarios {
  var light = opening("/ABCAM\r\n", 0.05)
  light.send("\x02(12)!\r\n\x03'", 600.0, silence: 0.01)
  for_slow = `{"name": "slow", "when": {"max_baud": 600}, "pause_ms": {}}`
  expect_report(light, replies_from_40_ms, 3, "exceptions_turned_off.txt", [for_slow])
}

// ---- Retries ----

test "a meter that sleeps through the first request passes only with --retries" with scenarios {
  light = readout_after([("/?!\r\n", 0.25)])
  expect_report(light, replies_from_40_ms, 0, "retries_second_try.txt", retries: 1)
  expect_report(light, replies_from_40_ms, 1, "retries_none_allowed.txt")
}

test "only the first tries of a run are excused" with scenarios {
  light = readout_after([("/?!\r\n", 0.25), ("/?!\r\n", 0.25), ("/?!\r\n", 0.1)])
  expect_report(light, replies_from_40_ms, 3, "retries_too_many.txt", retries: 2)
}

test "a different request isn't another try" with scenarios {
  light = readout_after([("/?1!\r\n", 0.25)])
  expect_report(light, replies_from_40_ms, 1, "retries_other_request.txt", retries: 3)
}

test "a meter that answers no try fails, though it spoke earlier" with scenarios {
  var light = readout_after([])
  light.send("/?!\r\n", 300.0, silence: 0.3)
  light.send("/?!\r\n", 300.0, silence: 0.25)
  expect_report(light, replies_from_40_ms, 1, "retries_never_answered.txt", retries: 5)
}

test "a request and a command each have their own retries" with scenarios {
  var light = Light(lead_in: 0.0101)
  for silence in [0.1, 0.05] { light.send("/?!\r\n", 300.0, silence: silence) }
  light.send("/ABC1M\r\n", 300.0, silence: 0.05)
  light.send("\x06011\r\n", 300.0, silence: 0.05)
  light.send("\x01P0\x02(1)\x03Q", 600.0, silence: 0.05)
  for silence in [0.25, 0.05] { light.send("\x01P1\x02(2)\x03S", 600.0, silence: silence) }
  light.send("\x06", 600.0, silence: 0.06)
  expect_report(light, replies_from_40_ms, 0, "retries_two_runs.txt", retries: 1)
}

test "mode E's option select and its frames can be tried again" with scenarios {
  var light = mode_e_at_600(0.25)
  light.send("\x06212\r\n", 300.0, silence: 0.06)
  for silence in [0.25, 0.05] { light.send_bytes(connect, 600.0, silence: silence) }
  light.send_bytes(accept, 600.0, silence: 0.01)
  expect_report(light, replies_from_40_ms, 0, "retries_mode_e.txt", retries: 1)
}

test "late data fails, though it answers a copy of the option select in time" with scenarios {
  var light = opening("/ABC1M\r\n", 0.05)
  for silence in [0.25, 0.05] { light.send("\x06010\r\n", 300.0, silence: silence) }
  light.send("\x02(12)!\r\n\x03'", 600.0, silence: 0.02)
  expect_report(light, replies_from_40_ms, 1, "retries_late_data.txt", retries: 1)
}
