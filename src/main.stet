// The command itself: it reads the two captures, prints the report and saves the corrections.
import cli
import io
import json
import system
import ./choices
import ./choices_file { Choice }
import ./comparison { Comparison }
import ./layout { Layout }
import ./layout_file { LayoutFile }
import ./output
import ./plan { Plan }
import ./report
import ./scale { Percent }
import ./skipping { Limit }

// The program only changes files by the saves in `run`, which has the claim about them.
claim never uses files except [files.read, io.save]
claim never uses io.save except [run]

// Finds what an ultrawide screen broke in a game's interface, and works out pixel corrections.
data Options {
  ordinary: cli.File,   // the layout captured on an ordinary screen
  ultrawide: cli.File,  // the same scene captured on the ultrawide screen
  out: cli.File?,       // save the corrections here, as JSON
  fixed: cli.File?,     // save the corrected ultrawide layout here
  scale: Percent?,      // how large the interface should be on the ultrawide, from 10 to 1000
  choices: cli.File?,   // a JSON list of anchors to give, and of elements to ignore
  skip: Limit?,         // skip corrections of at most this many pixels, from 0 to 1000
}

Options is cli.Cli {
  ordinary as "ORDINARY",
  ultrawide as "ULTRAWIDE",
  out as "-o --out",
  scale as "--scale PERCENT",
  choices as "--choices PATH",
  skip as "--skip PIXELS"
}

// The ways that a run can fail. Each one holds the message for the user.
type Failure = bad_input(Text) | write_failed(Text)

fn read_input<T: Owned>(file: cli.File, parse: fn([u8]) -> T fails json.Error) -> T {
  source = io.read(file.path()) catch e { fail Failure.bad_input("{e}") }
  parse(source) catch e {
    place = if e.path.is_empty() { "" } else { "{e.path}: " }
    fail Failure.bad_input("{file.path()}: {place}{e.reason}")
  }
}

fn is_narrower(first: LayoutFile, second: LayoutFile) -> Bool {
  first.width * second.height < second.width * first.height
}

fn refuse_if_same(target: Path, other: Path, what: Str) {
  claim if succeeds { io.is_same_file(target, other) returned false }

  is_same = io.is_same_file(target, other) catch e { fail Failure.write_failed("{e}") }
  if is_same { fail Failure.bad_input("{target} would overwrite {what}") }
}

fn refuse_if_outputs_clash(options: Options) {
  if options.out is some(out) and options.fixed is some(fixed) {
    refuse_if_same(fixed.path(), out.path(), "the corrections")
  }
}

fn save(target: Path, contents: Str) {
  io.save(target, contents) catch e { fail Failure.write_failed("{e}") }
}

fn run(options: Options) {
  // Nothing is saved until the system has said that its name is none of the inputs.
  claim before io.save(target, _, _) {
    refuse_if_same(target, options.ordinary.path(), _) returned _
      and refuse_if_same(target, options.ultrawide.path(), _) returned _
      and if options.choices is some(file) { refuse_if_same(target, file.path(), _) returned _ }
  }

  // This comes first, so that a path that can't be read isn't taken for a failure to write.
  var listed = List<Choice>()
  if options.choices is some(file) { listed = read_input(file, choices_file.parse) }

  for option in [options.out, options.fixed] {
    target = option else continue
    refuse_if_same(target.path(), options.ordinary.path(), "a capture")
    refuse_if_same(target.path(), options.ultrawide.path(), "a capture")
    if options.choices is some(file) { refuse_if_same(target.path(), file.path(), "your choices") }
  }

  refuse_if_outputs_clash(options)

  ordinary_file = read_input(options.ordinary, layout_file.parse)
  wide_file = read_input(options.ultrawide, layout_file.parse)
  if is_narrower(wide_file, ordinary_file) {
    fail Failure.bad_input("the second screen is the narrower one; give the ordinary capture first")
  }

  given_scale = options.scale.map(percent => percent.scale())
  var comparison = Comparison(Layout(ordinary_file), Layout(wide_file), given_scale)
  applied = choices.apply(edit comparison, listed)
  var plan = Plan(comparison, applied.chosen)
  if options.skip is some(limit) { skipping.apply(edit plan, comparison, limit.pixels) }

  // The files come before the report, so that they're saved even if its reader stops early.
  if options.out is some(out) { save(out.path(), output.corrections(comparison, plan)) }
  if options.fixed is some(fixed) {
    refuse_if_outputs_clash(options)  // Two names for a new file only match once it exists.
    layout = output.fixed_layout(wide_file, comparison, plan) catch e {
      fail Failure.write_failed("{e.element} would be beyond 1,000,000 pixels in the fixed layout")
    }

    save(fixed.path(), layout)
  }

  text = report.write(comparison, plan, applied.unmatched)
  io.with_stdout(add => add(text)) catch e {
    fail Failure.write_failed("the report is incomplete: {e.text()}")
  }
}

// Prints the message on standard error, with any control characters escaped, and returns the code.
fn report_error(exit_code: u8, message: Str) -> u8 {
  io.report(exit_code, "ultrawide: {system.unquoted_line(message)}")
}

fn main() -> u8 {
  options = cli.read<Options>("ultrawide") catch e {
    // This gives the range even if the value is missing, or looks like an option.
    if "{e.name}" == "--scale" { return report_error(2, "--scale {scale.percent_rule}") }
    if "{e.name}" == "--skip" { return report_error(2, "--skip {skipping.limit_rule}") }
    return cli.report(e)
  }

  run(options) catch failure {
    return match failure {
      :bad_input(message) => report_error(2, message)
      :write_failed(message) => report_error(3, message)
    }
  }

  0
}
