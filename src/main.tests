// These tests run the real main on a simulated machine.
import server/scenarios {
  becomes_true, check_all_or_nothing, check_concurrent, read_file, run_command, start_command,
  write_file,
}
import ./helpers { april, four_misses_and_a_hit, unwrapped }
import ./lore { her_signs }

fn with_tool(scene: fn()) { scenarios.run(main, autostart: false, scene) }

test "she answers each line until quit" with scenarios {
  with_tool(() => {
    run = run_command("--notes", input: "1969-07-20 fair, ringed moon\r\nquit\nsigns\n")
    expect run.exit_code == 0
    expect run.stdout.ends_with(
      "Diary, 1969-07-20: fair, ringed moon.\n\n\"Mind the gate on your way out.\"\n\n"
    )
  })
}

// The simulated clock starts on the morning of 1 March 2027.
test "one's own notes go by the real calendar" with scenarios {
  with_tool(() => {
    expect run_command("--notes", input: "rain").stdout.contains("Diary, 2027-03-01: rain.")
  })
}

test "a later session carries on as if there had been no break" with scenarios {
  with_tool(() => {
    _ = run_command("--seed 3", input: "stay 30")
    expect run_command("", input: "stay 30").stdout.contains("31 March 1931")
    _ = run_command("--seed 3 --book unbroken", input: "stay 60")
    expect read_file("orchard.json") == read_file("unbroken")
  })
}

// What one run in my own notes says to these lines, unwrapped.
fn notes_run(lines: [Text]) -> Text {
  unwrapped(run_command("--notes", input: lines.join("\n")).stdout)
}

test "a later session knows the signs that I've taught her" with scenarios {
  with_tool(() => {
    _ = notes_run(["learn A Rainbow"] + april("fair, rainbow"))
    expect run_command("--notes", input: "the rainbow").stdout
      .contains("Diary, 2027-03-01: a rainbow.\n\"Look for rain tomorrow. No. 1 says so")
  })
}

test "a later session knows a renamed sign by its old name too" with scenarios {
  with_tool(() => {
    _ = notes_run(["learn a rainbw"] + april("fair, rainbw") + ["rename rainbw to A Rainbow"])
    expect run_command("--notes", input: "rainbw").stdout
      .contains("Diary, 2027-03-01: a rainbow.\n\"Look for rain tomorrow. No. 1 says so")
  })
}

test "a book that's damaged, or of the wrong kind, is refused and left alone" with scenarios {
  (flags, file, complaint) = each(
    ("", "notes.json", "open it with --notes"),
    ("--notes", "orchard.json", "open it without --notes"),
    ("--seed 4", "orchard.json", "another orchard"),
    ("--notes", "torn", "can't be read"),
  )
  with_tool(() => {
    _ = (run_command("--notes"), run_command("--seed 3"))
    write_file("torn", `{"almanac":`)
    before = read_file(file)
    run = run_command("{flags} --book {file}", input: "heavy dew")
    expect run.exit_code == 1 and run.stdout == "" and run.stderr.contains(complaint)
    expect read_file(file) == before
  })
}

test "an open session sees what another has written, and a kill loses nothing" with scenarios {
  with_tool(() => {
    first = start_command("--notes")
    expect becomes_true(1s, () => first.stdout().contains("What have you seen?"))
    _ = run_command("--notes", input: "1969-07-20 fair")
    first.type_text("1969-07-20 dew\n")
    expect becomes_true(1s, () => first.stdout().contains("1969-07-20: fair, heavy dew"))
    first.signal(:kill)
    expect run_command("--notes", input: "diary").stdout.contains("1969-07-20: fair, heavy dew")
  })
}

test "two sessions at once both get their notes in" with scenarios {
  with_tool(
    () => check_concurrent(
      "--notes",
      "--notes",
      first_input: "1969-07-20 fair",
      second_input: "1969-07-21 rain",
    )
  )
}

test "two sessions that teach her at once take turns" with scenarios {
  with_tool(() => {
    _ = run_command("--notes", input: "learn a rainbow")
    (first_input, second_input) = each(
      ("learn rooks", "learn busy ants"),
      ("learn rooks", "learn rooks means rain"),
      ("unlearn rainbow", "1969-07-20 rainbow"),
      ("rename rainbow to bow", "1969-07-20 rainbow"),
      ("rename rainbow to bow", "rename rainbow to fog"),
    )
    check_concurrent("--notes", "--notes", first_input: first_input, second_input: second_input)
  })
}

test "whatever fails, the book is the old one or the new one" with scenarios {
  with_tool(() => {
    _ = run_command("--notes", input: "1969-07-20 fair")
    check_all_or_nothing("--notes", input: "1969-07-21 rain, low swallows")
  })
}

fn printed_diary() -> List<Text> {
  printed = run_command("--notes", input: "diary 99").stdout
  printed.lines().filter(line => line.starts_with("20")).map(line => "{line}")
}

const day_advice = "as in `today frost`"

test "with each date on its own line, an old diary doesn't land on today" with scenarios {
  with_tool(() => {
    file: List<Text> = [
      "frost", "2026-04-01", "fair, ringed moon", "2026-04-02", "rain, low swallows",
    ]
    said = notes_run(file)
    expect printed_diary() == ["2027-03-01: frost"]
    expect said.contains("Diary, 2026-04-01: no entry.") and said.count(day_advice) == 2

    more = notes_run(file + ["sayings", "dew", "today dew", "mist"])
    expect more.contains("no sayings yet") and more.count(day_advice) == 3
    expect printed_diary() == ["2027-03-01: frost, heavy dew, hill mist"]
  })
}

test "after an earlier day alone, she waits for a dated note that she accepts" with scenarios {
  with_tool(() => {
    said = notes_run([
      "yesterday",
      "dew",
      "2026-04-21 ringd moon",
      "dew",
      "2026-04-21 ringed moon",
      "dew",
    ])
    expect said.count(day_advice) == 2 and said.contains("can't make out 'ringd moon'")
    expect printed_diary() == ["2026-04-21: ringed moon", "2027-03-01: heavy dew"]
  })
}

test "she doesn't wait for a day in a new run, after `today`, or in the orchard" with scenarios {
  with_tool(() => {
    _ = notes_run(["yesterday"])
    expect notes_run(["mist"]).contains("Diary, 2027-03-01: hill mist.")
    expect notes_run(["today", "dew"]).contains("Diary, 2027-03-01: hill mist, heavy dew.")
    expect run_command("--seed 3", input: "next\nyesterday\nmist").stdout
      .lines()
      .any(line => line.starts_with("Diary, 1931-03-02:") and line.contains("hill mist"))
  })
}

type Day = april | yesterday | today

// A line of a diary. One that's `garbled` has a word that she can't make out.
type Line = heading(Day) | dated(Day) | undated | garbled(Day) | command | new_run
type Lines = List<Line> where it.size <= 12

// Every note has a sign of its own, so the diary shows where each went.
test "however a diary is laid out, each note is on the day that it's under, or is refused" (
  lines: Lines,
  is_piped: Bool,
) with scenarios {
  with_tool(() => {
    var run = start_command("--notes"), is_under_earlier_day = false, model = Map<Day, Text>()
    for number, line in lines {
      sign = her_signs[number].label()
      names = ["2026-04-01", "yesterday", "today"]
      run.type_text(match line {
        :heading(day) => "{names[Int(day)]}\n"
        :dated(day) => "{names[Int(day)]} {sign}\n"
        :undated => "{sign}\n"
        :garbled(day) => "{names[Int(day)]} {sign}, pigs\n"
        :command => ["sayings\n", "forget 2026-04-02\n", "learn rooks\n", "\n"][number % 4]
        :new_run => "quit\n"
      })

      if not is_piped { scenarios.wait(1s) }
      match line {
        :heading(day) => if day is not :today { is_under_earlier_day = true }
        :dated(day) => {
          model.get_or_insert(day, "").add(", {sign}")
          is_under_earlier_day = false
        }
        :undated => if not is_under_earlier_day { model.get_or_insert(:today, "").add(", {sign}") }
        :garbled(_) | :command => {}
        :new_run => {
          expect run.wait_for_exit(1m) == 0
          (run, is_under_earlier_day) = (start_command("--notes"), false)
        }
      }
    }

    run.close_input()
    expect run.wait_for_exit(1m) == 0
    dates = ["2026-04-01", "2027-02-28", "2027-03-01"]
    expect printed_diary()
      == Day.all.filter_map(day => model.get(day).map(signs => "{dates[Int(day)]}:{signs[1..]}"))
  })
}

test "under an earlier day, 'today' or 'this' within a note doesn't put it on today"
    with scenarios {
  with_tool(() => {
    expect notes_run(["2026-04-01", each("rain today", "mist this morning")]).contains(day_advice)
    expect printed_diary().is_empty()
  })
}

test "one session's wait for a day doesn't hold up another" with scenarios {
  with_tool(() => {
    first = start_command("--notes")
    first.type_text("yesterday\n")
    expect becomes_true(1s, () => first.stdout().contains("no entry"))
    _ = notes_run(["mist", "today frost"])
    first.type_text("dew\n")
    expect becomes_true(1s, () => first.stdout().contains("Which day is that for?"))
    expect printed_diary() == ["2027-03-01: frost, hill mist"]
  })
}

test "a note for today doesn't let a retired saying back after one hit" with scenarios {
  with_tool(() => {
    _ = notes_run(["ringed moon"] + april("fair, ringed moon") + four_misses_and_a_hit())
    evidence = notes_run(["why 1", "forecast"])
    expect evidence.contains("No. 1 (retired): 11 hits, 4 misses")
    expect evidence.contains("On 2027-03-01 it was retired.") and not evidence.contains("Look for")
    expect notes_run(["2026-05-16 fair, ringed moon", "2026-05-17 rain", "sayings"])
      .contains("No. 1 (retired): 12 hits, 4 misses")
    expect notes_run(["2026-05-19 fair, ringed moon", "2026-05-20 rain", "sayings"])
      .contains("No. 1: 13 hits, 4 misses")
  })
}

test "`exit` ends the run as `quit` does" with scenarios {
  with_tool(() => {
    _ = notes_run(april("fair, ringed moon"))
    before = printed_diary()
    expect run_command("--notes", input: "exit\ndew") == run_command("--notes", input: "quit\ndew")
    expect printed_diary() == before
  })
}

test "a seed is refused for one's own notes, and no book is made" with scenarios {
  with_tool(() => {
    run = run_command("--notes --seed 3")
    expect run.exit_code == 2 and run.stderr.contains("--seed is for the orchard")
    expect read_file("notes.json") is none and read_file("orchard.json") is none
  })
}

// Types each line in turn, in one run, and expects its answer to have the words beside it.
fn expect_dialogue(exchanges: [(Str, Str)]) {
  run = run_command("--notes", input: exchanges.map(exchange => exchange.0).join("\n"))

  // The greeting has two paragraphs.
  answers = run.stdout.trim_end().split_text("\n\n").list()[2..]
  expect answers.size == exchanges.size
  for at, (_, words) in exchanges { expect unwrapped(answers[at]).contains(words) }
}

test "a date that she refuses starts no wait for a day, and `today` alone ends none"
    with scenarios {
  with_tool(() => {
    expect_dialogue([
      ("1/4/2026", "Give me a real day"),
      ("dew", "Diary, 2027-03-01: heavy dew."),
      ("April 1", "can't make out 'april 1'"),
      ("mist", "Diary, 2027-03-01: heavy dew, hill mist."),
      ("2026-04-01:", "Diary, 2026-04-01: no entry."),
      ("frogs", "Which day is that for?"),
      ("today", "Diary, 2027-03-01: heavy dew, hill mist."),
      ("geese", "Which day is that for?"),
    ])
    expect printed_diary() == ["2027-03-01: heavy dew, hill mist"]
  })
}

test "while she waits for a day, only 'last night' is told of before the missing day"
    with scenarios {
  with_tool(() => {
    expect_dialogue([
      ("yesterday", "Diary, 2027-02-28: no entry."),
      ("red sky last night", "Last night lies across two days."),
      ("red sky last evening", "Which day is that for?"),
      ("ringd moon", "Which day is that for?"),
      ("today red sky last evening", "That 'last' may mean another day."),
      ("dew", "Which day is that for?"),
    ])
    expect printed_diary().is_empty()
  })
}

test "README.md's own notes come to a saying and a forecast" with scenarios {
  with_tool(() => {
    said = notes_run(april("fair, ringed moon")[..11] + ["fair, a ring round the moon"])
    verse = "Take an old woman's word: when the moon wears a ring, "
      + "There'll be rain by tomorrow, and stockings to wring."
    expect said.ends_with(
      "\"A new saying! No. 1: 4 hits, 0 misses.\" {verse} Diary, 2027-03-01: fair, ringed moon. "
        + "\"Look for rain tomorrow. No. 1 says so, and it has 4 hits, 0 misses.\" {verse}"
    )
  })
}
