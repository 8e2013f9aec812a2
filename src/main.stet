// The command: reads a log, and prints or saves its map.
import cli
import io
import system
import unicode
import ./cleaning { Cleaning, Gap }
import ./detail { Count, Detail, Percent }
import ./discovery
import ./event_log { Columns }
import ./heading
import ./overwriting
import ./picture
import ./report
import ./rules { Rule }

const default_detail = 90

// Discovers the real steps of a checkout from a CSV log of session events, and maps them.
data Options {
  log: cli.FileOrDash?,              // the log, or else standard input
  out: cli.File?,                    // save to this file, and print nothing
  format: Format = :svg,             // a picture, or the same map as tables
  detail: Percent?,                  // 0 for only the protected arrows, 100 for all, 90 by default
  min: Count?,                       // hide the arrows below this count, in place of --detail
  steps: StepCount = 40,             // show the N busiest steps, and any that connect them
  goal: Text?,                       // the step that completes a checkout
  rules: cli.File?,                  // rename, ignore or drop rows by this file's rules
  gap: Gap?,                         // start a new session after a pause of more than N seconds
  stop_at_goal: Bool,                // end each session at its first arrival at the goal
  session_column: Text = "session",  // the column that says whose event it is
  step_column: Text = "step",        // the column that says what happened
  time_column: Text = "time",        // the column that says when
}
  where not stop_at_goal or goal is not none, "--stop-at-goal needs --goal",
    min is none or detail is none, "--min can't be used with --detail"

type Format = svg | text
type StepCount = Int where it >= 1

Options is cli.Cli {
  log as "LOG"
  out as "-o --out"
  format as "--format"
  detail as "-d --detail"
  goal as "--goal STEP"
  session_column as "--session-column NAME"
  step_column as "--step-column NAME"
  time_column as "--time-column NAME"
}

fn Options.chosen_detail(self) -> Detail {
  if @min is some(least) { Detail.of_min(least) } else { :share(@detail else default_detail) }
}

table Trouble | exit_code: u8 {
  bad_log     | 1
  bad_command | 2
  lost_output | 3
}

data Failure { trouble: Trouble, message: Text }

// Reads standard input if there's no path.
fn read_input(path: Path?) -> List<u8> {
  io.reader_or_stdin(path).read_all() catch e {
    fail Failure { trouble: :bad_command, message: "{e}" }
  }
}

fn read_rules(options: Options) -> List<Rule> {
  file = options.rules else return []
  input = read_input(file.path())
  if options.out is some(out) { overwriting.protect_rules(out.path(), file.path(), input) }
  rules.parse(input) catch e {
    fail Failure { trouble: :bad_command, message: "--rules: {e.message()}" }
  }
}

fn read_log(options: Options) -> event_log.EventLog {
  stop_at = if options.stop_at_goal {
    options.goal.map(name => Text(unicode.trim(name)))
  } else {
    none
  }

  cleaning = Cleaning { rules: read_rules(options), gap: options.gap, stop_at }
  columns = Columns {
    session: options.session_column,
    step: options.step_column,
    time: options.time_column,
  }

  path = options.log?.path()
  input = read_input(path)
  if options.out is some(out) { overwriting.protect_logs(out.path(), path, input, columns) }
  event_log.parse(input, columns, cleaning) catch e {
    fail Failure { trouble: :bad_log, message: e.message() }
  }
}

fn run(options: Options) {
  log = read_log(options) catch overwriting.Refusal(refusal) {
    fail Failure { trouble: :bad_command, message: refusal.message }
  }

  for line in log.unused_rule_lines {
    Log.line("checkout-paths: warning: --rules: line {line}: this rule applies to no row")
  }

  if log.trails.is_empty() {
    left_out = heading.describe_left_out(log.left_out) else panic("a log with no rows is refused")
    fail Failure { trouble: :bad_log, message: "no event remains. {left_out}" }
  }

  searched = if options.rules is none { "the log has" } else { "the rules leave" }
  goal = options.goal.map(name => log.find_step(name) else fail Failure {
    trouble: :bad_command,
    message: "--goal: {searched} no step called \"{name}\"",
  })

  found = discovery.discover(log, options.chosen_detail(), options.steps, goal)
  output = match options.format {
    :svg => picture.svg(found, log.trails)
    :text => report.text(found)
  }

  io.save_or_print(options.out?.path(), add => add(output)) catch e {
    fail Failure { trouble: :lost_output, message: "couldn't write the map: {e}" }
  }
}

fn read_options() -> Options {
  options = cli.read<Options>("checkout-paths", reject_repeats: true)

  // That only covers the options that take a value. What follows `--` isn't an option.
  args = Env.args()
  before_operands = args[..args.find_where(arg => arg == "--") else args.size]
  if before_operands.count(arg => arg == "--stop-at-goal") > 1 {
    fail cli.invalid("checkout-paths", "--stop-at-goal was given twice")
  }

  options
}

fn main() -> u8 {
  options = read_options() catch e { return cli.report(e) }
  run(options) catch e {
    return io.report(e.trouble.exit_code, "checkout-paths: {system.unquoted_line(e.message)}")
  }

  0
}
