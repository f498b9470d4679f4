// The command itself: it reads the two captures and prints the report.
import cli
import io
import system
import ./comparison { Comparison }
import ./layout { Layout }
import ./layout_file { LayoutFile }
import ./plan { Plan }
import ./report

// Finds what an ultrawide screen broke in a game's interface, and works out pixel corrections.
data Options { ordinary: cli.File, ultrawide: cli.File }

Options is cli.Cli { ordinary as "ORDINARY", ultrawide as "ULTRAWIDE" }

// The ways that a run can fail. Each one holds the message for the user.
type Failure = bad_input(Text) | write_failed(Text)

fn read_capture(file: cli.File) -> LayoutFile {
  source = io.read(file.path()) catch e { fail Failure.bad_input("{e}") }
  layout_file.parse(source) catch e {
    place = if e.path.is_empty() { "" } else { "{e.path}: " }
    fail Failure.bad_input("{file.path()}: {place}{e.reason}")
  }
}

fn is_narrower(first: LayoutFile, second: LayoutFile) -> Bool {
  first.width * second.height < second.width * first.height
}

fn run(options: Options) {
  ordinary_file = read_capture(options.ordinary)
  wide_file = read_capture(options.ultrawide)
  if is_narrower(wide_file, ordinary_file) {
    fail Failure.bad_input("the second screen is the narrower one; give the ordinary capture first")
  }

  comparison = Comparison(Layout(ordinary_file), Layout(wide_file))
  text = report.write(comparison, Plan(comparison))
  io.with_stdout(add => add(text)) catch e {
    fail Failure.write_failed("the report is incomplete: {e.text()}")
  }
}

// Prints the message on standard error, with any control characters escaped, and returns the code.
fn report_error(exit_code: u8, message: Str) -> u8 {
  io.report(exit_code, "ultrawide: {system.unquoted_line(message)}")
}

fn main() -> u8 {
  options = cli.read<Options>("ultrawide") catch e { return cli.report(e) }
  run(options) catch failure {
    return match failure {
      :bad_input(message) => report_error(2, message)
      :write_failed(message) => report_error(3, message)
    }
  }

  0
}
