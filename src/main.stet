// The command itself. Only this file, recording.stet and report.stet read or print.
import cli
import io
import json
import system
import ./analysis { Analysis }
import ./edges { Edge, Finder }
import ./levels { Thresholds }
import ./limits { Verdict }
import ./recording
import ./report
import ./speed { SampleRate }
import ./tries { Retries }

type Command =
  | judge(recording: cli.FileOrDash, JudgeOptions)  // decode the messages, and judge their timing
  | edges(recording: cli.FileOrDash)                // list the samples on either side of each edge

// Judges the timing in a recording of a meter's optical port, which has a brightness byte for each
// sample. For standard input, give - as the recording.
data Options {
  low: u8 = 96,    // a sample at or below this is low
  high: u8 = 160,  // a sample at or above this is high
  invert: Bool,    // the sensor reads high when the line is idle
  command: Command,
} where low < high, "--low must be below --high"

data JudgeOptions {
  sample_rate: SampleRate,  // samples in a second
  limits: cli.File,         // the lab's limits, as JSON
  worst: Size = 3,          // how many offenders to list for each limit
  // how many unanswered tries to excuse when the reader sends a message again
  retries: Retries = 0,
}

Options is cli.Cli { command as "COMMAND" }

table exit_code(verdict: Verdict) -> u8 {
  :passed       => 0
  :failed       => 1
  :inconclusive => 3
}

const trouble_exit_code: u8 = 2

fn run(options: Options) -> u8 {
  finder = Finder(Thresholds { low: options.low, high: options.high }, options.invert)
  match options.command {
    :judge(input, judging) => {
      lab_limits = limits.parse(io.read(judging.limits.path()))
      fresh = Analysis(judging.sample_rate, lab_limits, judging.worst, judging.retries)
      (analysis, last) =
        recording.read(input.path(), finder, fresh, (edit analysis, piece) => analysis.add(piece))
      (listing, judgment) = analysis.finish(last)
      report.print(listing, judgment, shows_excused: judging.retries > 0)
      exit_code(judgment.verdict())
    }
    :edges(input) => {
      (edges, last) = recording.read(
        input.path(),
        finder,
        List<Edge>(),
        (edit edges, piece) => edges.extend(piece.edges),
      )
      io.with_stdout(add => {
        report.write_edges(edges, add)
        report.write_edges(last.edges, add)
      })

      0
    }
  }
}

fn main() -> u8 {
  options = cli.read<Options>("portjudge") catch e { return cli.report(e) }
  run(options) catch e {
    message = match e {
      json.Error(problem) => "in the limits: {problem}"
      io.Error(problem) => "{problem}"
    }

    io.report(trouble_exit_code, "portjudge: {system.unquoted_line(message)}")
  }
}
