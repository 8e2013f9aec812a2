// Decides when --out is refused. Saving replaces the whole file, which may be the only copy of a
// log or of the rules. So it's refused if it:
// - is the file that the rules or the log came from, or begins with all that was read of them. A
//   pipe doesn't say which file feeds it, and a log that's still growing has more than was read.
// - begins with a header that this run would accept. It may be another day's log, or one whose rows
//   were filtered on their way here.
// - isn't empty and can't be read, since it may be one of those.
import io
import ./event_log { Columns }

pub data Refusal { message: Text }

// `source` is where `rules` were read from.
pub fn protect_rules(out: Path, source: Path, rules: [u8]) {
  protect_input(out, source, rules, "the rules")
}

// `source` is where `log` was read from, or none for standard input.
pub fn protect_logs(out: Path, source: Path?, log: [u8], columns: Columns) {
  protect_input(out, source, log, "the log")
  is_log = is_a_log(out, columns) catch e { fail Refusal { message: "--out: {e}" } }
  if is_log { fail Refusal { message: "--out would overwrite a log" } }
}

fn protect_input(out: Path, source: Path?, input: [u8], description: Str) {
  is_input = is_the_input(out, source, input) catch e { fail Refusal { message: "{e}" } }
  if is_input {
    fail Refusal { message: "--out would overwrite {description}" }
  }
}

fn is_the_input(out: Path, source: Path?, input: [u8]) -> Bool {
  if source is some(path) and io.is_same_file(path, out) { return true }
  stored_size(out) >= input.size > 0 and io.open(out).read_exact(0, input.size) == input
}

fn is_a_log(out: Path, columns: Columns) -> Bool {
  if stored_size(out) == 0 { return false }
  var file = io.reader(out)
  event_log.has_header(columns, () => file.read_until('\n'))
}

// This is 0 for a pipe or a device, which has nothing to lose and mustn't be read.
fn stored_size(out: Path) -> Int {
  if io.stat(out) is some(stat) and stat.kind == :file { stat.size } else { 0 }
}
