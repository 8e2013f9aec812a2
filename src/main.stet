// The command: reads a log, and prints or saves its map.
import cli
import io
import system
import unicode
import ./cleaning { Cleaning, Gap }
import ./detail { Count, Detail, Percent }
import ./discovery
import ./event_log { Columns }
import ./heading
import ./picture
import ./report
import ./rules { Rule }

const default_detail = 90

// Discovers the real steps of a checkout from a CSV log of session events, and maps them.
data Options {
  log: cli.FileOrDash?,              // the log, or else standard input
  out: cli.File?,                    // save to this file, and print nothing
  format: Format = :svg,             // a picture, or the same map as tables
  detail: Percent?,                  // 0 for only the protected arrows, 100 for all, 90 by default
  min: Count?,                       // hide the arrows below this count, in place of --detail
  steps: StepCount = 40,             // show the N busiest steps, and any that connect them
  goal: Text?,                       // the step that completes a checkout
  rules: cli.File?,                  // rename, ignore or drop rows by this file's rules
  gap: Gap?,                         // start a new session after a pause of more than N seconds
  stop_at_goal: Bool,                // end each session at its first arrival at the goal
  session_column: Text = "session",  // the column that says whose event it is
  step_column: Text = "step",        // the column that says what happened
  time_column: Text = "time",        // the column that says when
}
  where not stop_at_goal or goal is not none, "--stop-at-goal needs --goal",
    min is none or detail is none, "--min can't be used with --detail"

type Format = svg | text
type StepCount = Int where it >= 1

Options is cli.Cli {
  log as "LOG"
  out as "-o --out"
  format as "--format"
  detail as "-d --detail"
  goal as "--goal STEP"
  session_column as "--session-column NAME"
  step_column as "--step-column NAME"
  time_column as "--time-column NAME"
}

fn Options.chosen_detail(self) -> Detail {
  if @min is some(least) { Detail.of_min(least) } else { :share(@detail else default_detail) }
}

table Trouble | exit_code: u8 {
  bad_log     | 1
  bad_command | 2
  lost_output | 3
}

data Failure { trouble: Trouble, message: Text }

// A pipe doesn't say which file it's fed from, so this also goes by what `out` holds. A log that's
// still being written has more than was read.
fn is_the_input(out: Path, source: Path?, input: [u8]) -> Bool {
  if source is some(path) and io.is_same_file(path, out) { return true }
  stat = io.stat(out) else return false
  if stat.kind != :file or input.is_empty() or stat.size < input.size { return false }
  io.open(out).read_exact(0, input.size) == input
}

// Nothing can tell where piped rows came from, so any file that begins as a log does counts as one.
fn is_a_log(out: Path, columns: Columns) -> Bool {
  stat = io.stat(out) else return false
  if stat.kind != :file or stat.size == 0 { return false }

  // The header can follow empty lines, and have line breaks inside its quotes.
  var file = io.reader(out), head = "", quotes = 0
  while file.read_until('\n') is some(bytes) {
    line = bytes.utf8_lossy()
    head.add("{line}\n")
    quotes += line.count("\"")
    if quotes % 2 == 0 and not line.trim_prefix("\u{feff}").is_blank() { break }
  }

  event_log.has_header(head, columns)
}

fn refuse_to_replace_a_log(out: Path, columns: Columns) {
  is_log = is_a_log(out, columns) catch e {
    fail Failure { trouble: :bad_command, message: "--out: {e}" }
  }

  if is_log {
    fail Failure { trouble: :bad_command, message: "--out would overwrite a log" }
  }
}

// Reads standard input if there's no path.
fn read_input(path: Path?, description: Str, options: Options) -> List<u8> {
  {
    input = io.reader_or_stdin(path).read_all()
    if options.out is some(out) and is_the_input(out.path(), path, input) {
      fail Failure { trouble: :bad_command, message: "--out would overwrite {description}" }
    }

    input
  } catch io.Error(e) {
    fail Failure { trouble: :bad_command, message: "{e}" }
  }
}

fn read_rules(options: Options) -> List<Rule> {
  file = options.rules else return []
  rules.parse(read_input(file.path(), "the rules", options)) catch rules.BadRule(e) {
    fail Failure { trouble: :bad_command, message: "--rules: {e.message()}" }
  }
}

fn read_log(options: Options) -> event_log.EventLog {
  stop_at = if options.stop_at_goal {
    options.goal.map(name => Text(unicode.trim(name)))
  } else {
    none
  }

  cleaning = Cleaning { rules: read_rules(options), gap: options.gap, stop_at }
  input = read_input(options.log?.path(), "the log", options)
  columns = Columns {
    session: options.session_column,
    step: options.step_column,
    time: options.time_column,
  }

  if options.out is some(out) { refuse_to_replace_a_log(out.path(), columns) }
  event_log.parse(input, columns, cleaning) catch e {
    fail Failure { trouble: :bad_log, message: e.message() }
  }
}

fn run(options: Options) {
  log = read_log(options)
  for line in log.unused_rule_lines {
    Log.line("checkout-paths: warning: --rules: line {line}: this rule applies to no row")
  }

  if log.trails.is_empty() {
    left_out = heading.describe_left_out(log.left_out) else panic("a log with no rows is refused")
    fail Failure { trouble: :bad_log, message: "no event remains. {left_out}" }
  }

  searched = if options.rules is none { "the log has" } else { "the rules leave" }
  goal = options.goal.map(name => log.find_step(name) else fail Failure {
    trouble: :bad_command,
    message: "--goal: {searched} no step called \"{name}\"",
  })

  found = discovery.discover(log, options.chosen_detail(), options.steps, goal)
  output = match options.format {
    :svg => picture.svg(found, log.trails)
    :text => report.text(found)
  }

  io.save_or_print(options.out?.path(), add => add(output)) catch e {
    fail Failure { trouble: :lost_output, message: "couldn't write the map: {e}" }
  }
}

fn read_options() -> Options {
  options = cli.read<Options>("checkout-paths", reject_repeats: true)

  // That only covers the options that take a value. What follows `--` isn't an option.
  args = Env.args()
  before_operands = args[..args.find_where(arg => arg == "--") else args.size]
  if before_operands.count(arg => arg == "--stop-at-goal") > 1 {
    fail cli.invalid("checkout-paths", "--stop-at-goal was given twice")
  }

  options
}

fn main() -> u8 {
  options = read_options() catch e { return cli.report(e) }
  run(options) catch e {
    return io.report(e.trouble.exit_code, "checkout-paths: {system.unquoted_line(e.message)}")
  }

  0
}
