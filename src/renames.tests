// Renaming a sign of one's own.
import random
import ./book { Book }
import ./helpers {
  answer, april, book_after, book_with_exception, day, expect_one_saying, expect_refused, listing,
  tell, two_misses,
}
import ./lore { Omen, Taught }
import ./rule { Rule }

test "a new name reaches the diary, the saying and `signs`, and the old one still works" {
  var book =
    book_after(["learn a rainbw", "learn rooks", "learn bow means rainbw"] + april("fair, rainbw"))
  expect tell(edit book, ["rename rainbw to A Rainbow"])
    == `"Where I wrote 'a rainbw', it now says a rainbow."`
  expect answer(edit book, "diary 30").starts_with("2026-04-01: fair, a rainbow\n")
  expect_one_saying(
    edit book,
    "rain the day after a rainbow",
    "2026-04-11",
    "Take an old woman's word: when you have a rainbow to show, "
      + "There'll be rain by tomorrow, so hang up your hoe.",
  )
  expect listing(edit book) == [
    "learn a rainbow",
    "learn rooks",
    "learn bow means a rainbow",
    "learn a rainbw means a rainbow",
  ]
  expect tell(edit book, ["rainbw"])
    .starts_with(`Diary, 2026-07-01: a rainbow. "Look for rain tomorrow. No. 1 says so`)

  diary = answer(edit book, "diary 99")
  _ = answer(edit book, "unlearn rainbw")
  expect_refused(book, "rainbw", "can't make out 'rainbw'")
  expect answer(edit book, "diary 99") == diary
}

test "a new name reaches an exception, and its history" {
  var book = book_with_exception("cones", ["learn cones"])
  evidence = tell(edit book, ["rename cones to closed pine-cones", "why 1"])
  expect evidence.starts_with("No. 1: 10 hits, 0 misses")
  expect evidence.contains("rain the day after ringed moon, except with closed pine cones.")
  expect evidence.contains("On 2026-05-04 it was amended for closed pine cones.")
}

test "a new name reaches an exception that was struck out" {
  var book = book_with_exception("closed pine cones", ["learn closed pine-cones"])
  _ = tell(edit book, ["2026-05-01 no closed pine cones", "2026-05-03 no closed pine cones"])
  expect tell(edit book, ["rename closed pine cones to cones", "why 1"])
    .contains("amended for cones. On 2026-05-04 it was rid of its exception for cones.")
}

test "a sign keeps its place in a pair, whether it's renamed before the saying is made or after" {
  var book = book_after(["learn rooks", "learn busy ants"])
  is_early = each(true, false)
  if is_early { _ = answer(edit book, "rename rooks to noisy rooks") }
  _ = tell(edit book, april("fair, busy ants, rooks", "rain, rooks", "fair, busy ants"))
  if not is_early { _ = answer(edit book, "rename rooks to noisy rooks") }
  expect_one_saying(
    edit book,
    "rain the day after noisy rooks and busy ants",
    "2026-04-11",
    "When you've noted noisy rooks and you have busy ants to show, "
      + "There'll be rain by tomorrow, so hang up your hoe.",
  )
}

test "a new name takes over from any name of the sign's that it matches" {
  var book = book_after(["learn rainbow", "learn bow means rainbow", "rename rainbow to a rainbow"])
  expect listing(edit book) == ["learn a rainbow", "learn bow means a rainbow"]
  _ = answer(edit book, "rename bow to the bow")
  expect listing(edit book) == ["learn the bow", "learn a rainbow means the bow"]
  _ = tell(edit book, [
    "learn backs to the hedge",
    "rename backs to the hedge to tails to the hedge",
  ])
  expect listing(edit book) == [
    "learn the bow",
    "learn a rainbow means the bow",
    "learn tails to the hedge",
    "learn backs to the hedge means tails to the hedge",
  ]
}

test "a sign can go back to its old name, or be given the one that it has" {
  var book = book_after([
    "learn rooks",
    "learn crows",
    "learn caw means rooks",
    "rename rooks to corbies",
    "rename corbies to rooks",
  ])
  lessons = listing(edit book)
  expect lessons
    == ["learn rooks", "learn crows", "learn caw means rooks", "learn corbies means rooks"]
  expect tell(edit book, ["rename rooks to rooks"]) == `"Where I wrote 'rooks', it now says rooks."`
  expect listing(edit book) == lessons
}

test "the sign to rename is the longest name before a 'to' that's for a sign of mine" {
  (line, was, now) = each(
    ("rename backs to the hedge to tails", "backs to the hedge", "tails"),
    ("rename backs to the hedge", "backs", "the hedge"),
    ("rename backs to the wall to wall", "backs", "the wall to wall"),
    ("rename backs to front to back", "backs", "front to back"),
    ("rename to to to to to tutu", "to to to to", "tutu"),
    ("RENAME my Backs-to-hedge TO tails", "backs to the hedge", "tails"),
  )
  var book = book_after([
    "learn backs",
    "learn backs to the hedge",
    "learn backs to front means rain",
    "learn to to to to",
  ])
  expect tell(edit book, [line]) == "\"Where I wrote '{was}', it now says {now}.\""
}

test "she says why she won't rename" {
  (line, complaint) = each(
    ("rename", "a sign of yours and what to call it"),
    ("rename rainbow", "a sign of yours and what to call it"),
    ("rename rainbow to", "one to four words"),
    ("rename to bow", "no name that you've taught me"),
    ("rename thunder to hail", "no name that you've taught me"),
    ("rename no rainbow to hail", "no name that you've taught me"),
    ("rename low swallows to skimmers", "for low swallows, and I rename only signs of yours"),
    ("rename haar to sea fret", "for hill mist, and I rename only signs of yours"),
    ("rename cloudy to dull", "for fair, and I rename only signs of yours"),
    ("rename rainbow to rain", "already take that for rain."),
    ("rename rainbow to cloudy", "already take that for fair."),
    ("rename rainbow to spring", "a season"),
    ("rename rainbow to wind", "change what 'no wind' means"),
    ("rename rainbow to 2 bows", "letters a to z"),
    ("rename rainbow to rainbow's", "letters a to z"),
    ("rename rainbow to this rainbow", "can't have 'this'"),
    ("rename rainbow to no wind", "can't have 'no'"),
    ("rename rainbow to red sunset last night", "can't have 'last'"),
    ("rename rainbow to red sunset last evening", "can't have 'last'"),
    ("rename rainbow to dew, mist", "letters a to z"),
    ("rename rainbow to all colours", "can't begin with 'all'"),
    ("learn rename", "can't begin with 'rename'"),
  )
  expect_refused(
    book_after(["learn a rainbow", "learn cloudy means fair", "learn haar means fog"]),
    line,
    complaint,
  )
}

test "a name may have 'or' in it" {
  var book = book_after(["learn a rainbow", "rename rainbow to hail or sleet"])
  expect listing(edit book) == ["learn hail or sleet", "learn a rainbow means hail or sleet"]
}

test "help lists `rename` in my own notes, and not in the orchard" {
  var own = Book {}, orchard = Book.in_orchard(3)
  expect tell(edit own, ["help"]).contains("rename OLD to NEW")
  expect not tell(edit orchard, ["help"]).contains("rename")
}

test "a sign of mine becomes one of hers, and she stands by its saying" {
  var book = book_after(["learn a burr"] + april("fair, burr"))
  news = tell(edit book, [
    "2026-04-01 ringed moon",
    "2026-04-03 ringed moon",
    "rename burr to ringed moon",
  ])
  expect news.starts_with(
    `"Where I wrote 'a burr', it now says ringed moon." `
      + "No. 1 foretold rain, and missed. She finds no exception, but stands by it."
  )
  expect tell(edit book, ["sayings"])
    == "No. 1: 10 hits, 1 miss Take an old woman's word: when the moon wears a ring, "
      + "There'll be rain by tomorrow, and stockings to wring."
  expect tell(edit book, ["why 1"]).contains("The rule: rain the day after ringed moon.")
  expect answer(edit book, "diary 30").starts_with("2026-04-01: fair, ringed moon\n")
  expect listing(edit book) == ["learn a burr means ringed moon"]
}

test "a sign of mine becomes another of mine, and she retires its saying" {
  var book = book_after(["learn rooks", "learn crows"] + april("fair, crows"))
  for number in 3..=27 by 3 { _ = answer(edit book, "2026-04-{number.zero_pad(2)} rooks") }
  expect tell(edit book, ["rename crows to rooks"]).contains("She retires No. 1.")
  expect book.almanac.sayings.size == 1
  evidence = tell(edit book, ["why 1"])
  expect evidence.starts_with("No. 1 (retired): 10 hits, 9 misses")
  expect evidence.contains(
    "The rule: rain the day after rooks. On 2026-04-11 it was made. On 2026-04-30 it was retired."
  )
  expect listing(edit book) == ["learn rooks", "learn crows means rooks"]
}

test "any phrase for a sign will do to merge with it, though it couldn't be a name" {
  var book = book_after(["learn a burr", "learn halo cloud means ringed moon"])
  _ = answer(
    edit book,
    "rename burr to {each("halo cloud", "a pale ring round the setting moon.")}",
  )
  expect listing(edit book).last() == "learn a burr means ringed moon"
}

test "a merged sign's names are listed after the sign that they now mean" {
  var book = book_after([
    "learn crows",
    "learn corbies means crows",
    "learn rooks",
    "learn haar means fog",
    "rename corbies to rooks",
  ])
  expect listing(edit book) == [
    "learn rooks",
    "learn haar means hill mist",
    "learn crows means rooks",
    "learn corbies means rooks",
  ]
}

test "a merge that changes no saying's days brings no news, and no new saying" {
  var book = book_after(["learn rooks", "learn crows"] + april("fair, ringed moon"))
  for number in 1..=7 {
    _ = answer(edit book, "2026-01-0{number} frost, {["rooks", "crows"][number % 2]}")
  }

  sayings = book.almanac.sayings
  expect tell(edit book, ["rename crows to rooks"]) == `"Where I wrote 'crows', it now says rooks."`
  expect book.almanac.sayings == sayings

  // There was one to be made.
  expect tell(edit book, ["2026-01-08 frost"]).contains("A new saying! No. 2: 7 hits, 0 misses.")
}

test "she answers a miss that a merge brings with an exception, if she can" {
  var book = book_after(["learn a burr"] + april("fair, burr"))
  news = tell(edit book, [
    "2026-04-03 ringed moon, north wind",
    "2026-04-06 ringed moon, north wind",
    "rename burr to ringed moon",
  ])
  expect news.contains("It had 10 hits, 2 misses. With one more line it has 10 hits, 0 misses.")
  expect tell(edit book, ["why 1"]).contains("On 2026-04-30 it was amended for north wind.")
}

// Its saying is that crows mean rain. Rooks had 29 misses in May, the first two with dew.
fn rooks_in_may() -> Book {
  var book = book_after(["learn rooks", "learn crows"] + april("fair, crows"))
  for number in 1..=30 {
    _ = answer(edit book, "2026-05-{number.zero_pad(2)} rooks, {["frost", "fair"][number % 2]}")
  }

  _ = tell(edit book, ["2026-05-01 dew", "2026-05-02 dew"])
  book
}

test "she retires a saying that would still be failing with an exception" {
  var book = rooks_in_may()
  expect tell(edit book, ["rename crows to rooks"]).contains("She retires No. 1.")
  evidence = tell(edit book, ["why 1"])
  expect evidence.starts_with("No. 1 (retired): 10 hits, 29 misses")
  expect evidence.contains(
    "The rule: rain the day after rooks. On 2026-04-11 it was made. On 2026-05-30 it was retired."
  )
  expect not tell(edit book, ["rooks"]).contains("Look for")
}

test "she passes over such an exception for one that saves the saying" {
  var book = rooks_in_may()
  for number in 3..=30 { _ = answer(edit book, "2026-05-{number.zero_pad(2)} mist") }
  evidence = tell(edit book, ["rename crows to rooks", "why 1"])
  expect evidence.starts_with("No. 1: 10 hits, 2 misses")
  expect evidence.contains("The rule: rain the day after rooks, except with hill mist.")
  expect tell(edit book, ["rooks"]).contains("Look for rain tomorrow. No. 1 says so")
}

test "two sayings that come to the same rule both stay, under their own numbers" {
  var book = book_after(["learn a burr"] + april("fair, burr"))
  for number in 1..=12 {
    _ = answer(
      edit book,
      "2026-05-{number.zero_pad(2)} {["fair", "fair, ringed moon", "rain"][number % 3]}",
    )
  }

  news = tell(edit book, ["rename burr to ringed moon"])
  expect news.contains("No. 1 foretold rain.") and news.contains("No. 2 foretold rain.")
  forecast = tell(edit book, ["burr"])
  expect forecast.contains("No. 1 says so, and it has 14 hits, 0 misses.")
  expect forecast.ends_with("No. 2 agrees (14 hits, 0 misses).")
}

// Has one saying: rain the day after rooks and busy ants.
fn paired_april() -> Book {
  var book = book_after(
    ["learn crows", "learn rooks", "learn busy ants", "learn gnats"]
      + april("fair, busy ants, rooks", "rain, rooks", "fair, busy ants")
  )
  book
}

test "a merge leaves a pair in the usual order, and a sign that's paired with itself alone" {
  (line, couplet) = each(
    ("rename rooks to crows", "crows and busy ants"),
    ("rename rooks to gnats", "busy ants and gnats"),
    ("rename busy ants to crows", "crows and rooks"),
    ("rename busy ants to fog", "hill mist and rooks"),
    ("rename rooks to busy ants", "busy ants"),
    ("rename busy ants to rooks", "rooks"),
  )
  var book = paired_april()
  expect tell(edit book, [line, "why 1"]).contains("The rule: rain the day after {couplet}.")
}

test "a pair that has become two of her signs is in her order" {
  var book = paired_april()
  (first, second) = each(("dew", "fog"), ("fog", "dew"))
  expect tell(edit book, ["rename rooks to {first}", "rename busy ants to {second}", "why 1"])
    .contains("The rule: rain the day after heavy dew and hill mist.")
}

test "two exceptions that become one sign are one line, with no news" {
  var book = book_with_exception("closed pine cones", ["learn closed pine-cones"])
  _ = tell(edit book, two_misses("ringed moon, dew", first: 5))
  expect tell(edit book, ["why 1"]).contains("except with closed pine cones or heavy dew.")
  expect tell(edit book, ["rename closed pine cones to dew"]).ends_with(`it now says heavy dew."`)
  expect tell(edit book, ["why 1"]).starts_with(
    "No. 1: 10 hits, 0 misses Take an old woman's word: when the moon wears a ring, "
      + "There'll be rain by tomorrow, and stockings to wring. "
      + "If the grass drips with dew, though, it won't mean a thing. "
      + "The rule: rain the day after ringed moon, except with heavy dew."
  )
}

test "an exception that becomes the couplet's own sign is struck out, and its misses count" {
  var book = book_with_exception("closed pine cones", ["learn closed pine-cones"])
  news = tell(edit book, ["rename closed pine cones to ringed moon"])
  expect news.contains("She rids No. 1 of its exception for ringed moon.")
  expect news.contains("but stands by it.")
  evidence = tell(edit book, ["why 1"])
  expect evidence.starts_with("No. 1: 10 hits, 2 misses")
  expect evidence.contains("The rule: rain the day after ringed moon.")
  expect evidence.contains("On 2026-05-04 it was rid of its exception for ringed moon.")
}

test "so is one that either sign of a pair becomes" {
  var book = paired_april()
  _ = tell(edit book, two_misses("rooks, busy ants, dew"))
  (merged, kept) = each(("rooks", "busy ants"), ("busy ants", "rooks"))
  expect tell(edit book, ["rename {merged} to dew"]).contains("its exception for heavy dew.")
  evidence = tell(edit book, ["why 1"])
  expect evidence.starts_with("No. 1: 10 hits, 2 misses")
  expect evidence.contains("The rule: rain the day after heavy dew and {kept}.")
}

// Its saying is that a ringed moon means rain, except with haar. April has mist until `last_misty`.
fn haar_in_may(last_misty: Int) -> Book {
  var book = book_with_exception("haar", ["learn haar"])
  for number in 1..=last_misty { _ = answer(edit book, "2026-04-{number.zero_pad(2)} mist") }
  book
}

test "an exception that a merge has made harmful is struck out, and she stands by the couplet" {
  var book = haar_in_may(30)
  news = tell(edit book, ["rename haar to mist"])
  expect news.contains("She rids No. 1 of its exception for hill mist.")
  expect news.contains("but stands by it.")
  evidence = tell(edit book, ["why 1"])
  expect evidence.starts_with("No. 1: 10 hits, 2 misses")
  expect evidence.contains("The rule: rain the day after ringed moon.")
  expect evidence.contains("On 2026-05-04 it was rid of its exception for hill mist.")
}

test "an exception stays through a merge if the record is still better with it" {
  var book = haar_in_may(1)
  evidence = tell(edit book, ["rename haar to mist", "why 1"])
  expect evidence.starts_with("No. 1: 9 hits, 0 misses")
  expect evidence.contains("The rule: rain the day after ringed moon, except with hill mist.")
}

test "a retired saying's exceptions are weighed after a merge too" {
  var book = haar_in_may(30)
  _ = tell(edit book, two_misses("ringed moon, dew", first: 5))
  for number in 10..=14 { _ = answer(edit book, "2026-05-{number} fair, ringed moon") }
  expect book.almanac.sayings[0].is_retired
  expect tell(edit book, ["rename haar to mist"]).contains("its exception for hill mist.")
  expect tell(edit book, ["sayings"]).starts_with("No. 1 (retired): 10 hits, 8 misses")
}

test "a merge weighs exceptions that it doesn't rename, but only if it changes the saying's days" {
  var book = haar_in_may(0)
  for number in 1..=30 { _ = answer(edit book, "2026-04-{number.zero_pad(2)} haar") }
  _ = tell(edit book, ["learn a burr", "2026-05-10 burr", "2026-05-11 rain"])
  expect book.almanac.sayings[0].rule.exceptions.size == 1
  (line, is_weighed) = each(
    ("rename burr to ringed moon", true),
    ("rename burr to dew", false),
    ("rename haar to mist", false),
    ("rename haar to sea fret", false),
  )
  _ = tell(edit book, ["2026-05-12 burr", "2026-05-13 frost"])
  expect tell(edit book, [line]).contains("She rids No. 1") == is_weighed
}

test "an exception that becomes the couplet's own sign takes no good one with it" {
  var book = haar_in_may(0)
  _ = tell(edit book, two_misses("ringed moon, dew", first: 5))
  news = tell(edit book, ["rename haar to ringed moon"])
  expect news.contains("its exception for ringed moon.") and not news.contains("for heavy dew")
  expect book.almanac.sayings[0].rule.exceptions == [:sign(:heavy_dew)]
}

test "a merge is dated by the latest day that she has heard of, though it has been forgotten" {
  var book = haar_in_may(0)
  expect tell(edit book, ["forget 2026-05-04"]) == "Diary, 2026-05-04: no entry."
  news = tell(edit book, ["rename haar to ringed moon"])
  expect news.contains("She rids No. 1 of its exception for ringed moon.")
  expect news.contains("but stands by it.") and news.ends_with("It has 10 hits, 1 miss.\"")
  expect tell(edit book, ["why 1"])
    .contains("On 2026-05-04 it was rid of its exception for ringed moon.")
  expect tell(edit book, ["diary 1"]).starts_with("2026-05-03")
}

test "one merge can shorten a saying twice and then retire it, with a verse each time" {
  var book = haar_in_may(0)
  _ = tell(edit book, two_misses("ringed moon, dew", first: 5))
  for number in 1..=16 { _ = answer(edit book, "2026-04-{number.zero_pad(2)} dew") }
  expect tell(edit book, ["sayings"]).starts_with("No. 1: 4 hits, 0 misses")
  expect book.almanac.sayings.size == 2

  couplet = "Take an old woman's word: when the moon wears a ring, "
    + "There'll be rain by tomorrow, and stockings to wring."
  expect tell(edit book, ["rename haar to ringed moon"])
    == `"Where I wrote 'haar', it now says ringed moon." `
      + "She rids No. 1 of its exception for ringed moon. "
      + "\"Dead wood, and off it comes. That leaves 4 hits, 2 misses.\" {couplet} "
      + "If the grass drips with dew, though, it won't mean a thing. "
      + "She rids No. 1 of its exception for heavy dew. "
      + "\"Dead wood, and off it comes. That leaves 10 hits, 4 misses.\" {couplet} "
      + "She retires No. 1. "
      + "\"Wrong 4 times running. It has had its day, at 10 hits, 4 misses.\" {couplet}"
}

// Four misses running have retired its saying, that a burr means rain.
fn retired_burr() -> Book {
  var book = book_after(["learn a burr", "learn gnats"] + april("fair, burr"))
  for number in 1..=4 { _ = answer(edit book, "2026-05-{2 * number + 9} fair, burr") }
  for number in 1..=4 { _ = answer(edit book, "2026-05-{2 * number + 10} fair") }
  expect tell(edit book, ["sayings"]).starts_with("No. 1 (retired): 10 hits, 4 misses")
  book
}

test "a merge lifts a retirement that it leaves without grounds" {
  var book = retired_burr()
  expect tell(edit book, ["2026-05-12 gnats", "2026-05-13 rain", "rename gnats to burr"])
    .contains(`She inks No. 1 back in. "I was hasty. It has 11 hits, 4 misses now."`)
}

test "a merge brings back a retired saying if it gives it three hits running" {
  var book = retired_burr()
  hits = each(2, 3)
  for number in 1..=hits {
    _ = tell(edit book, ["2026-06-{number}0 rain", "2026-06-{number - 1}9 gnats"])
  }

  expect tell(edit book, ["rename burr to gnats"]).contains("She inks No. 1 back in.")
    == (hits == 3)
  expect book.almanac.sayings.map(saying => saying.is_retired) == [hits == 2]
}

test "one merge brings back every retired saying that it has made due" {
  var book = book_after(["learn a burr", "learn gnats"]), number = 0
  laws = [("dew", "rain"), ("fog", "frost")]
  var spells = List<(Text, Text, Int)>()
  for (sign, _) in laws { spells += [("burr", "fair", 3), ("{sign}", "fair", 6)] }
  for (sign, weather) in laws {
    spells += [
      ("burr, {sign}", "{weather}", 8),
      ("burr, {sign}", "fair", 4),
      ("gnats, {sign}", "{weather}", 3),
    ]
  }

  // Every eve is in a winter, so that no season tells them apart.
  for (signs, weather, times) in spells {
    for _ in 0..times {
      number += 1
      _ = tell(edit book, ["{1900 + number}-01-01 {signs}", "{1900 + number}-01-02 {weather}"])
    }
  }

  expect book.almanac.sayings.count(saying => saying.is_retired) == 2
  expect tell(edit book, ["rename gnats to burr"])
      .count("back in. \"I was hasty. It has 11 hits, 4 misses")
    == 2
}

test "a name that was taught before `rename` was a command can be noted, and renamed" {
  var book = Book {}
  book.lexicon.lessons[["rename", "day"]] = :sign(Taught { rank: 1, name: "rename day" })
  expect tell(edit book, ["rain, rename day"]).starts_with("Diary, 2026-07-01: rain, rename day.")
  expect tell(edit book, ["rename rename day to name day", "diary"]) == "2026-07-01: rain, name day"
}

// The first four are taught, the next two are hers, and the last two are free.
const names: List<Text> = [
  "rooks", "crows", "gnats", "hail", "heavy dew", "hill mist", "owls", "bats",
]

type Name = Int where 0 <= it < 8

// Its weather has laws that make pairs and exceptions, and that change so as to retire some.
fn lived_in(seed: u64) -> Book {
  var book = book_after(["learn rooks", "learn crows", "learn gnats", "learn hail"])
  var dice = random.new(seed), omens = copy names[..6], seen = List<Text>()
  for number in 0..80 {
    if number % 60 == 0 { dice.shuffle(edit omens) }
    is_wet = seen.has(omens[0]) and not seen.has(omens[1]) and not seen.has(omens[2])
    is_cold = seen.has(omens[3]) and seen.has(omens[4])
    weather = if is_wet { "rain" } else if is_cold { "frost" } else { "fair" }
    seen = omens.filter(omen => dice.below(10) < if omen == omens[0] { 6 } else { 3 })
    _ = answer(edit book, "{day(number)} {weather}, {seen.join(", ")}")
  }

  book
}

// All that she prints of the diary, the sayings and each day's forecast.
fn printed(edit book: Book) -> Text {
  var text = tell(edit book, ["diary 99"])
  for number in 1..=book.almanac.sayings.size { text.add(tell(edit book, ["why {number}"])) }
  for number in 0..80 { text.add("{book.almanac.forecast(day(number))}") }
  text
}

fn diary_words(edit book: Book) -> List<List<Text>> {
  answer(edit book, "diary 99").lines().map(line => line.split_text(", ").map(part => "{part}"))
}

test "whatever is renamed, days keep what they had, and only a merge changes more than wording" (
  seed: u64,
  renames: [(Name, Name); 4],
) {
  var book = lived_in(seed)
  for (name, new) in renames {
    var before = copy book
    news = tell(edit book, ["rename {names[name]} to {names[new]}"])
    some(change) = news.strip_prefix("\"Where I wrote '") else {
      expect book == before
      continue
    }

    (was, some(now)) = change.cut('.').0.cut_text("', it now says ") else panic("she names both")
    expect diary_words(edit book) == diary_words(edit before).map(parts => {
      var expected = List<Text>()
      for part in parts {
        expected.push_unique(if part == was { "{now}" } else { part })
      }

      expected
    })

    expect book.almanac.sayings.size == before.almanac.sayings.size
    if book.lexicon.signs().size == before.lexicon.signs().size {
      expect printed(edit book) == printed(edit before).replace(was, now)
      expect news.ends_with("it now says {now}.\"")
    } else {
      expect not printed(edit book).contains(was)
    }

    // No rule names a sign twice, as one that could never fit a day does.
    for saying in book.almanac.sayings {
      var omens = [Omen.sign(saying.rule.sign)] + saying.rule.exceptions
      if saying.rule.partner is some(partner) { omens.push(partner) }
      expect Set.of(omens).size == omens.size
    }
  }
}

// The days of `lived_in` that tested `rule`, oldest first, and whether each was a hit.
fn trials_of(rule: Rule, book: Book) -> List<(Int, Bool)> {
  var trials = List<(Int, Bool)>()
  for number in 0..79 {
    (eve, entry) = (day(number), book.almanac.diary.page(day(number)))
    is_met = entry.signs.has(rule.sign)
      and entry.shows(eve, rule.partner else :sign(rule.sign))
      and not rule.exceptions.any(omen => entry.shows(eve, omen))
    if is_met {
      trials.push((number, book.almanac.diary.page(day(number + 1)).weather == rule.weather))
    }
  }

  trials
}

test "whatever is merged, no saying that she forecasts by is failing" (
  seed: u64,
  renames: [(Name, Name); 4],
) {
  var book = lived_in(seed)
  for (name, new) in renames {
    _ = answer(edit book, "rename {names[name]} to {names[new]}")
    for saying in book.almanac.sayings.filter(saying => not saying.is_retired) {
      trials = trials_of(saying.rule, book)
      expect trials.count(trial => trial.1) * 100 >= trials.size * 60
      expect trials.last_items(4).any(trial => trial.1)
    }
  }
}

fn hits_and_misses(rule: Rule, book: Book) -> (Int, Int) {
  trials = trials_of(rule, book)
  (trials.count(trial => trial.1), trials.count(trial => not trial.1))
}

test "whatever is merged, a saying whose days it changes keeps no exception that spoils it" (
  seed: u64,
  renames: [(Name, Name); 4],
) {
  var book = lived_in(seed)
  for (name, new) in renames {
    before = book
    _ = answer(edit book, "rename {names[name]} to {names[new]}")
    for position, was in before.almanac.sayings {
      now = book.almanac.sayings[position]
      if trials_of(now.rule, book) == trials_of(was.rule, before) { continue }

      (hits, misses) = hits_and_misses(now.rule, book)
      expect hits > 0 or now.rule.exceptions.is_empty()

      // If none came or went, each was weighed with just these others in place.
      changes = now.history[was.history.size..].map(milestone => milestone.change)
      if changes.any(change => change is :amended(_) | :rid_of(_)) { continue }
      for exception in now.rule.exceptions {
        others = now.rule.exceptions.filter(other => other != exception)
        (hits_without, misses_without) =
          hits_and_misses(Rule { ..now.rule, exceptions: others }, book)
        expect hits * misses_without > hits_without * misses
      }
    }
  }
}
