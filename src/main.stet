// The command line. Only this module reads files or prints.
import cli
import io
import system
import ./comparison
import ./limits { Limits, Noise, Offset, Percent }
import ./report
import ./survey { Marker }
import ./tables

// Compares two surveys of a runway's markers. Each is a CSV file with the columns pole, east and
// north, in meters. For a flag, leave pole blank.
data Options {
  before: cli.File,  // the earlier survey
  after: cli.File,  // the later survey
  offset: Offset = Limits {}.offset,  // how far a flag may move out of line
  strain: Percent = Limits {}.strain,  // how much a length may change, on top of the noise
  noise: Noise = Limits {}.noise,  // how much a length may change from survey error alone
  slip: Offset = Limits {}.slip,  // how far a length may slip sideways
  show: View = :report,  // the report, a brief of it, or a CSV of all pairs or measured lengths
}

type View = report | brief | pairs | lengths

Options is cli.Cli {
  before as "BEFORE",
  after as "AFTER",
  offset as "--offset METERS",
  strain as "--strain PERCENT",
  noise as "--noise METERS",
  slip as "--slip METERS",
  show as "--show"
}

// The ways that a run can fail. Each one holds the message for the user.
type Failure = bad_input(Text) | read_failed(Text) | write_failed(Text)

fn read_survey(file: cli.File) -> List<Marker> {
  text = io.read_text(file.path()) catch e { fail Failure.read_failed("{e.unquoted()}") }
  survey.parse(text) catch e {
    fail Failure.bad_input("{file.text()}: line {e.line}: {e.problem.message()}")
  }
}

fn run(options: Options) {
  before = read_survey(options.before)
  after = read_survey(options.after)
  chosen = Limits {
    offset: options.offset,
    strain: options.strain,
    noise: options.noise,
    slip: options.slip,
  }

  compared = comparison.compare(before, after, chosen) catch e {
    fail Failure.bad_input(e.message())
  }

  output = match options.show {
    :report => report.text(compared)
    :brief => report.brief(compared)
    :pairs => tables.pairs(compared)
    :lengths => tables.lengths(compared)
  }

  io.with_stdout(print => print(output)) catch e {
    fail Failure.write_failed("the output is incomplete: {e.text()}")
  }
}

fn report_error(exit_code: u8, message: Str) -> u8 {
  io.report(exit_code, "iceflags: {system.unquoted_line(message)}")
}

fn main() -> u8 {
  options = cli.read<Options>("iceflags") catch e { return cli.report(e) }
  run(options) catch failure {
    return match failure {
      :bad_input(message) => report_error(1, message)
      :read_failed(message) => report_error(2, message)
      :write_failed(message) => report_error(3, message)
    }
  }

  0
}
