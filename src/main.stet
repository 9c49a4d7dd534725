// The command itself. Only this file reads and prints.
import cli
import io
import system
import ./edges { Waveform }
import ./levels { Thresholds }

const trouble_exit_code: u8 = 2

// Finds the edges in a recording of a meter's optical port.
data Options {
  recording: cli.FileOrDash,  // one brightness byte for each sample, or - for standard input
  low: u8 = 96,               // a sample at or below this is low
  high: u8 = 160,             // a sample at or above this is high
  invert: Bool,               // the sensor reads high in the dark
} where low < high, "--low must be below --high"

Options is cli.Cli { recording as "RECORDING" }

fn read_waveform(options: Options) -> Waveform {
  var finder = edges.Finder(Thresholds { low: options.low, high: options.high }, options.invert)
  var reader = io.reader_or_stdin(options.recording.path())
  while reader.fill(1) > 0 {
    finder.add(reader.buffered())
    reader.skip(reader.buffered().size)
  }

  finder.finish()
}

fn complain(message: Str) -> u8 {
  io.report(trouble_exit_code, "portjudge: {system.unquoted_line(message)}")
}

fn main() -> u8 {
  options = cli.read<Options>("portjudge") catch e { return cli.report(e) }
  waveform = read_waveform(options) catch e { return complain("{e}") }
  for edge in waveform.edges { Console.print("{edge.before} {edge.after} {edge.to.name}") }
  0
}
