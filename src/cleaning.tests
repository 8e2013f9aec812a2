import ./event_log
import ./places { first_step }
import ./samples { csv_with }

// `rows` is as for `csv_with`. Returns each session's steps, and what was left out.
fn cleaned(rows: Str, cleaning: Cleaning) -> (List<Text>, LeftOut) {
  log = event_log.parse(csv_with(rows), cleaning: cleaning)
  steps = log.trails.map(trail => trail[1..trail.size - 1].map(place => log.names[place]).join(" "))
  (steps, log.left_out)
}

fn by_rules(text: Str) -> Cleaning { Cleaning { rules: rules.parse(text) } }

test "only the first rule that matches applies, and a new name isn't matched again" {
  cleaning = by_rules("rename a => b\nrename b => ping\nignore p*\ndrop *g\nignore a")
  expect cleaned("u,a,1 u,b,2 u,ping,3 u,c,4", cleaning) == (["b ping c"], LeftOut { ignored: 1 })
}

test "steps with the same new name are one, and those that were left out have no place" {
  log = event_log.parse(
    "session,step,time\nu,a1,1\nu,z,2\nu,a2,3\nu,b,4\nu,ping,5\nbot,robots,1\nbot,admin,2",
    cleaning: by_rules("rename a? => no\nrename a* => z\nignore ping\ndrop robots"),
  )
  expect log.names[first_step..] == ["b", "z"] and log.trails == [[0, 3, 3, 3, 2, 1]]
}

test "a drop takes all of its id's rows, even those that would be ignored" {
  expect cleaned("bot,a,1 u,a,1 bot,ping,2 bot,robots,3", by_rules("ignore ping\ndrop robots"))
    == (["a"], LeftOut { dropped: 3 })
}

test "rows that are left out still say which way up the log is" {
  cleaning = by_rules("ignore ping\ndrop robots")
  expect cleaned("u,b,5 u,a,5 " + each("u,ping,1", "bot,robots,2 bot,x,1"), cleaning).0 == ["a b"]
  expect cleaned("u,b,5 u,c,5 u,a,1 " + each("u,ping,2", "bot,robots,1 bot,x,2"), cleaning).0
    == ["a b c"]
}

test "a pause of just the gap keeps a session going, and any more starts a new one" {
  (first, exactly, over) = each(
    ("0", "10", "20.000000001"),
    ("0.9", "10.9", "21"),
    ("1799312400123456789", "1799312400123456799", "1799312400123456810"),
    ("1969-12-31T23:59:45.25Z", "1969-12-31T23:59:55.25Z", "1970-01-01T01:00:05.26+01:00"),
    ("2027-12-31T23:59:55", "2028-01-01T00:00:05", "2028-01-01T00:00:16"),
  )
  expect cleaned("u,c,{over} u,a,{first} u,b,{exactly}", Cleaning { gap: 10 })
    == (["a b", "c"], LeftOut {})
}

test "the largest times and gaps are compared exactly" {
  top = Int.max_value()
  expect cleaned("u,a,0 u,b,{top} v,a,1 v,b,{top}.9", Cleaning { gap: top }).0 == ["a b", "a b"]
  expect cleaned("u,a,0 u,b,{top}.000000001", Cleaning { gap: top }).0 == ["a", "b"]
  expect cleaned("u,a,0000-01-01T00:00:00Z u,b,9999-12-31T23:59:59Z", Cleaning { gap: 1 }).0
    == ["a", "b"]
}

test "which way up the log is goes by its ids, and not by the sessions that they're split into" {
  expect cleaned("u,c,99 u,b,1 u,a,1", Cleaning { gap: 10 }).0 == ["a b", "c"]
  expect cleaned("u,b,2 u,c,2 u,a,1 u,d,99", Cleaning { gap: 10 }).0 == ["a b c", "d"]
}

test "an ignored row is no arrival at the goal, even if it has the goal's name" {
  cleaning = Cleaning { ..by_rules("ignore done\nrename paid => done"), stop_at: "done" }
  expect cleaned("u,done,1 u,a,2 u,paid,3 u,done,4 u,paid,5", cleaning)
    == (["a done"], LeftOut { ignored: 2, after_goal: 1 })
}
