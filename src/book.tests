import ./helpers { amended_almanac, answer, april, book_after, day, tell, today }
import ./lore { Weather }
import ./scenery
import ./verse

test "notes add to a day, and can be corrected" {
  var book = Book {}
  expect tell(edit book, ["Yesterday: rain, low swallows"])
    == "Diary, 2026-06-30: rain, low swallows."
  expect tell(edit book, ["2026-06-30 fair, dew"])
    == "Diary, 2026-06-30: fair, low swallows, heavy dew."
  expect tell(edit book, ["yesterday no low swallows"]) == "Diary, 2026-06-30: fair, heavy dew."
  expect tell(edit book, ["forget yesterday"]) == "Diary, 2026-06-30: no entry."
  expect tell(edit book, ["diary"]) == "The diary is empty."
}

test "today's rain isn't written over yesterday's weather" {
  var book = Book {}
  _ = tell(edit book, ["yesterday fair"])
  _ = tell(edit book, ["yesterday ringed moon, rain today"])
  expect tell(edit book, ["diary"]) == "2026-06-30: fair"
  expect tell(edit book, ["2026-07-01 rain today, mist this morning"])
    .contains("07-01: rain, hill mist.")
}

// She may refuse such a line, but a part that names its own day mustn't be put down to another.
test "nothing is written on a day other than the one that it was said of" {
  heading = each("", "today", "yesterday", "2026-06-30 still air,", "2026-07-01:", "2026-04-30")
  (before, after, meant) = each(
    ("today ", "", "2026-07-01"),
    ("Today's ", "", "2026-07-01"),
    ("this morning's ", "", "2026-07-01"),
    ("", " today.", "2026-07-01"),
    ("", " this morning", "2026-07-01"),
    ("", " this evening", "2026-07-01"),
    ("", " yesterday", "2026-06-30"),
    ("yesterday's ", "", "2026-06-30"),
    ("", " tomorrow", "2026-07-02"),
    ("", " on 2026-06-01", "2026-06-01"),
  )
  for thing in her_signs.map(sign => sign.label()) + Weather.all.map(weather => "{weather.name}") {
    var book = Book {}
    _ = tell(edit book, ["{heading} {before}{thing}{after}"])
    for date, _ in book.almanac.diary.entries { expect "{date}" == meant }
  }
}

const other_day_words = "last yesterday tomorrow next previous prior past ago before earlier later "
  + "eve since monday tuesday wednesday thursday friday saturday sunday week month year"

// She takes each word of a sign's scenery and verse as harmless, so new ones could let these in.
test "a phrase that points to another day never gets onto today, even by another name" {
  sign = each(her_signs)
  sights = scenery.sights(sign)
  phrases: List<Text> = [sign.label(), verse.clause(:sign(sign)), sights[0], sights[1]]
  for phrase in phrases {
    for word in other_day_words.words() {
      for said in [
        "{word} {phrase}",
        "{phrase.trim_suffix(".")} {word} evening",
        "{word} morning's {phrase}",
      ] {
        var book = Book {}
        for line in [said, "learn glow means {said}", "glow"] { _ = answer(edit book, line) }
        expect book.almanac.diary.page(today) == Entry {}
      }
    }
  }
}

test "in one's own notes, last night is refused with advice" {
  var book = Book {}
  line = each(
    "red sunset last night",
    "last night's red sunset",
    "frost last night",
    "Last\u{a0}Night\u{2019}s red sunset",
    "rain, stars bright last-night.",
    "yesterday red sunset last night",
    "no red sunset last night",
    "forget last night",
  )
  expect tell(edit book, [line]).contains(
    "Put that evening's signs under `yesterday`, and an overnight frost or rain under today."
  )
  expect book == Book {}
}

test "in one's own notes, so is any other note that says 'last'" {
  var book = Book {}
  line = each(
    "red sky last evening",
    "last evening's red sunset",
    "the last sunset was red",
    "2026-04-02 rain, red sunset last evening",
    "the last stars are bright",
  )
  expect tell(edit book, [line]).contains("under its own day, such as `yesterday`.")
  expect book == Book {}
}

test "a note with 'last' that has another fault is told of that one" {
  (line, complaint) = each(
    ("rain last week", "can't make out 'rain last week'"),
    ("rain, frost, red sky last evening", "One weather to a day"),
    ("2026-07-02 red sky last evening", "days that haven't come"),
    ("yesterday mist this morning, red sky last evening", "One day to a line"),
  )
  var book = Book {}
  expect tell(edit book, [line]).contains(complaint)
  expect book == Book {}
}

test "an evening's signs go on the day that the line is for" {
  var book = Book {}
  expect tell(edit book, ["yesterday red sunset"]) == "Diary, 2026-06-30: red sunset."
  expect tell(edit book, ["red sky at night"]).starts_with("Diary, 2026-07-01: red sunset.")

  var other = Book {}
  expect tell(edit other, ["yesterday evening red sunset"]) == "Diary, 2026-06-30: red sunset."
  expect tell(edit other, ["this evening red sunset"]).starts_with("Diary, 2026-07-01: red sunset.")
}

test "in the orchard, last night's sunset is one of the morning's signs" {
  var book = Book.in_orchard(3)
  _ = tell(edit book, [
    each("red sunset last night", "last night's red sunset", "red sunset last evening"),
  ])
  expect book.almanac.diary.page(Date { year: 1931, month: 3, day: 1 }).signs == [:red_sunset]
}

test "a light frost isn't lost because it wasn't a hard one" {
  var book = Book {}
  _ = tell(edit book, ["frost"])
  _ = tell(edit book, ["light frost, not a hard frost"])
  expect tell(edit book, ["diary"]) == "2026-07-01: frost"
}

test "today's signs bring a forecast" {
  var book = Book { almanac: amended_almanac() }
  expect tell(edit book, ["a ringed moon"])
    .starts_with(`Diary, 2026-07-01: ringed moon. "Look for rain`)
}

test "she forecasts when asked, and says when a note has tested a saying" {
  var book = Book { almanac: amended_almanac() }
  _ = tell(edit book, ["yesterday ringed moon"])
  expect tell(edit book, ["forecast"]) == `"With no signs down for today, I've nothing to go on."`
  expect tell(edit book, ["today rain, ringed moon"]).starts_with(
    `Diary, 2026-07-01: rain, ringed moon. No. 1 foretold rain. "Just as I said. That's 5 hits, 1 miss."`
  )
  expect tell(edit book, ["forecast"]).starts_with(`"Look for rain tomorrow. No. 1 says so`)
}

test "a line that she can't follow is explained, and changes nothing" {
  (line, complaint) = each(
    ("rain, swallows", "Do you mean low swallows or high swallows?"),
    ("rain, flying pigs", "can't make out 'flying pigs'"),
    ("rain, frost", "One weather to a day"),
    ("no dew, heavy dew", "notes a thing and strikes it out"),
    ("south wind, no wind", "notes a thing and strikes it out"),
    ("no wind, north wind", "notes a thing and strikes it out"),
    ("no dew and mist", "a comma, or a second 'no'"),
    ("yesterday fair, mist this morning", "One day to a line"),
    ("2026-07-02 rain", "days that haven't come"),
    ("2026-02-30 rain", "a real day"),
    ("30/4/2026 rain", "a real day"),
    ("forget", "a real day"),
    ("why 0", "a counting number"),
    ("why 2", "no saying No. 2"),
    ("diary 99999999999999999999", "a counting number"),
  )
  var book = Book { almanac: amended_almanac() }
  expect tell(edit book, [line]).contains(complaint)
  expect book.almanac == amended_almanac()
}

test "any line gets an answer, unless it's blank" (line: Text) {
  var book = Book {}
  expect tell(edit book, [line]).is_empty() == line.is_blank()
}

test "a line that looks blank is blank" {
  var book = Book {}
  expect tell(edit book, [each("\u{85}", "\u{a0}", " \u{200b} ")]).is_empty()
}

test "a no-break space is a space" {
  var book = Book {}
  expect tell(edit book, ["yesterday\u{a0}rain,\u{a0}low\u{a0}swallows\u{a0}"])
    == "Diary, 2026-06-30: rain, low swallows."
}

type DayNumber = Int where 18 <= it <= 36
type Correction = moon | no_moon | wind | no_wind | weather(Weather) | forget

// The recount reads only what she prints, as a doubter would.
test "after any corrections, the printed tally can be recounted from the printed diary" (
  corrections: List<(DayNumber, Correction)>,
) {
  var book = Book { almanac: amended_almanac() }
  for (number, correction) in corrections {
    line = match correction {
      :moon => "{day(number)} ringed moon"
      :no_moon => "{day(number)} no ringed moon"
      :wind => "{day(number)} north wind"
      :no_wind => "{day(number)} no north wind"
      :weather(weather) => "{day(number)} {weather.name}"
      :forget => "forget {day(number)}"
    }

    _ = tell(edit book, [line])
  }

  evidence = tell(edit book, ["why 1"])
  has_exception = evidence.count("amended for") > evidence.count("rid of")
  var hits = 0, misses = 0
  for number in 18..=36 {
    eve = tell(edit book, ["{day(number)}"])
    morrow = tell(edit book, ["{day(number + 1)}"])
    if not eve.contains("moon") or (has_exception and eve.contains("wind")) { continue }
    if morrow.contains("rain") { hits += 1 }
    if morrow.contains("fair") or morrow.contains("frost") { misses += 1 }
  }

  ending = if has_exception { ", except with north wind" } else { "" }
  expect evidence.contains("The rule: rain the day after ringed moon{ending}.")
  expect evidence.contains(": {hits.with_noun("hit", "hits")}, {misses} miss")
}

test "a stay is the same as noting everything each morning" {
  var patient = Book.in_orchard(3), hasty = Book.in_orchard(3)
  for _ in 0..60 { _ = tell(edit patient, ["all", "next"]) }
  expect tell(edit hasty, ["stay 60"]).contains("A new saying!")
  expect patient == hasty
}

test "a stay reports the news and the score that its mornings would have brought" {
  var patient = Book.in_orchard(1), hasty = Book.in_orchard(1)
  var mornings = "", forecasts = 0, right = 0
  for _ in 0..300 {
    foretold = tell(edit patient, ["all"])
    mornings.add(tell(edit patient, ["next"]))
    came = patient.orchard?.morning().weather else panic("the orchard has weather every day")
    if foretold.contains("Look for") { forecasts += 1 }
    if foretold.contains("Look for {came.name}") { right += 1 }
  }

  report = tell(edit hasty, ["stay 300"])
  expect report.contains("In 300 days she made {forecasts} forecasts, and {right} came true.")
  for news in ["A new saying!", "There's the catch!", "She retires"] {
    expect report.count(news) == mornings.count(news) and report.contains(news)
  }
}

test "in the orchard she keeps what you noted, though the morning showed otherwise" {
  var book = Book.in_orchard(3)
  _ = tell(edit book, ["away 305"])
  morning = Orchard { seed: 3, today: Date { year: 1932, month: 1, day: 1 } }.morning()
  weather = if morning.weather == :rain { "fair" } else { "rain" }
  noted = "1932-01-01: {weather}, low swallows"
  expect tell(edit book, ["{weather}, low swallows"]).contains(noted)
  _ = tell(edit book, [each("all", "look", "next", "stay 3", "away 3")])
  expect tell(edit book, ["diary"]).contains(noted)
}

test "the orchard refuses a day that hasn't come there, whatever the real date" {
  var book = Book.in_orchard(3)
  expect tell(edit book, [each("1931-03-02 rain", "forget 1931-03-02")])
    .contains("It's only 1931-03-01.")
  expect book == Book.in_orchard(3)
}

test "days away get no entry, so the forecast before them is never judged" {
  var book = Book.in_orchard(3)
  _ = tell(edit book, ["stay 60"])
  while not tell(edit book, ["all"]).contains("Look for") { _ = tell(edit book, ["next"]) }
  (sayings, entries) = (tell(edit book, ["sayings"]), book.almanac.diary.entries.size)
  expect tell(edit book, ["away 1"]).contains("shut for 1 day.")
  expect book.almanac.diary.entries.size == entries + 1
  expect tell(edit book, ["sayings"]) == sayings
}

test "the orchard refuses more days than it can give" {
  var book = Book.in_orchard(3)
  expect tell(edit book, ["stay 367"]).contains("366 days at most")
  expect tell(edit book, ["away 72057594037927936"]).contains("doesn't go that far")
  expect book == Book.in_orchard(3)
}

test "the orchard's commands leave one's own notes alone" {
  var book = Book {}
  expect tell(edit book, [each("all", "look", "next", "stay 3", "away 3")])
    .contains("for the orchard")
  expect book == Book {}
}

test "some commands have a second word, which does the same" {
  var book = book_after(april("fair, ringed moon"))
  expect tell(edit book, ["almanac"]) == tell(edit book, ["sayings"])
    and tell(edit book, ["almanac"]).starts_with("No. 1")
  expect tell(edit book, ["?"]) == tell(edit book, ["help"])
    and tell(edit book, ["?"]).starts_with("Type what you see")
  expect tell(edit book, ["n"]).contains("That's for the orchard.")

  var brief = Book.in_orchard(3), full = Book.in_orchard(3)
  expect tell(edit brief, ["n"]) == tell(edit full, ["next"]) and brief == full
}

test "`diary` prints the last 14 entries, or as many as it's asked for" {
  var book = book_after(april("fair, ringed moon"))
  printed = answer(edit book, "diary")
  expect printed.lines().size == 14
  expect printed.starts_with("2026-04-17: rain\n") and printed.ends_with("\n2026-04-30: fair")
  expect answer(edit book, "diary 2") == "2026-04-29: rain\n2026-04-30: fair"
  expect tell(edit book, ["diary 0"]).contains("That wants a counting number")
}
