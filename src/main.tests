// Runs the real main on a simulated machine. This file tests bad options and exit codes, and
// command/ has a file for each other subject.
import server/scenarios { CommandResult, read_file, run_command, start_command, write_file }
import ./samples { csv_with, small_log }

pub fn with_tool(scene: fn()) {
  scenarios.run(main, autostart: false, files: [("log.csv", small_log), ("saved", "old")], scene)
}

pub fn refused(exit_code: u8, message: Str) -> CommandResult {
  CommandResult { exit_code, stderr: "checkout-paths: {message}\n" }
}

test "a bad --min is refused, and so is --min with any --detail" with scenarios {
  with_tool(() => {
    for least in ["0", "-1", "1.5", "many", "9223372036854775808"] {
      refusal = run_command("log.csv --min {least} --format text")
      expect refusal.exit_code == 2 and refusal.stdout == "" and refusal.stderr.contains("--min")
    }

    for both in ["--min 1 --detail 90", "--min 1 --detail 100", "-d 0 --min 5"] {
      expect run_command("log.csv {both} --format text")
        == refused(2, "--min can't be used with --detail (see --help)")
    }
  })
}

test "a second --rules is refused, and doesn't take the place of the first" with scenarios {
  with_tool(() => {
    write_file("bots.rules", "drop /robots.txt\n")
    write_file("names.rules", "rename /p/* => product\n")
    log = csv_with("s1,/p/1,1 s1,cart,2 s2,/robots.txt,1 s2,/p/2,2")
    expect run_command("--rules bots.rules --rules names.rules --format text", input: log)
      == refused(2, "--rules was given twice (see --help)")
  })
}

test "any option that's given twice is refused by name, however it's written" with scenarios {
  with_tool(() => {
    for (twice, name) in [
      ("--out saved --out other", "--out"),
      ("-o saved --out=saved", "--out"),
      ("--out saved -o other", "--out"),
      ("--format svg --format svg", "--format"),
      ("-d 0 --detail 100", "--detail"),
      ("--min 2 --min 3", "--min"),
      ("--steps 40 --steps 2", "--steps"),
      ("--goal done --goal cart", "--goal"),
      ("--gap 1 --gap 60", "--gap"),
      ("--stop-at-goal --goal done --stop-at-goal", "--stop-at-goal"),
      ("--session-column id --session-column session", "--session-column"),
      ("--step-column page --step-column step", "--step-column"),
      ("--time-column when --time-column time", "--time-column"),
    ] {
      expect run_command("log.csv {twice}") == refused(2, "{name} was given twice (see --help)")
    }

    expect read_file("saved") == "old" and read_file("other") is none
  })
}

test "each kind of trouble has its exit code, and leaves the files alone" with scenarios {
  with_tool(() => {
    expect run_command("--out saved", input: "session,step,time\na,,1\n")
      == refused(1, "line 2: the step is blank")
    expect run_command("x") == refused(2, `"x": no such file or folder`)
    expect run_command("log.csv --out ./log.csv") == refused(2, "--out would overwrite the log")
    expect run_command("log.csv --detail 101").exit_code == 2
    expect run_command("log.csv --steps 0").exit_code == 2
    for gap in ["0", "-1", "1.5", "30m", "9223372036854775808"] {
      expect run_command("log.csv --gap {gap}").exit_code == 2
    }

    expect run_command("log.csv --steps 9223372036854775807") == run_command("log.csv")
    expect run_command("log.csv --out nowhere/map").exit_code == 3
    expect read_file("saved") == "old" and read_file("log.csv") == small_log
  })
}

test "a reader that goes away ends the tool with 141" with scenarios {
  with_tool(() => {
    process = start_command("log.csv")
    process.close_output()
    expect process.wait_for_exit(1m) == 141
  })
}
