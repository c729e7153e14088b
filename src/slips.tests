// Mistyped days in one's own notes, and what comes of correcting them.
import ./book { Book }
import ./helpers { april, book_after, book_with_exception, four_misses_and_a_hit, tell }
import ./rule { Rule }
import ./saying { Change }

// The heading of the book's only saying.
fn standing(edit book: Book) -> Text {
  expect book.almanac.sayings.size == 1
  tell(edit book, ["sayings"]).cut_text(" Take an old woman's word").0
}

// Has one saying, that a ringed moon means rain.
fn moon_book() -> Book {
  var book = book_after(april("fair, ringed moon"))
  expect standing(edit book) == "No. 1: 10 hits, 0 misses"
  book
}

// Four misses running have retired that saying.
fn retired_moon() -> Book {
  var book = moon_book()
  for number in 1..=4 { _ = tell(edit book, ["2026-05-0{number} fair, ringed moon"]) }
  _ = tell(edit book, ["2026-05-05 fair"])
  expect standing(edit book) == "No. 1 (retired): 10 hits, 4 misses"
  book
}

test "a saying that was rightly retired waits for three hits, and no near copy is made" {
  var book = retired_moon()
  _ = tell(edit book, ["2026-05-05 ringed moon", "2026-05-06 rain, ringed moon"])
  expect standing(edit book) == "No. 1 (retired): 11 hits, 4 misses"
  _ = tell(edit book, ["2026-05-07 rain, ringed moon"])
  expect standing(edit book) == "No. 1 (retired): 12 hits, 4 misses"
  _ = tell(edit book, ["2026-05-08 rain"])
  expect standing(edit book) == "No. 1: 13 hits, 4 misses"
}

test "correcting the miss that retired a saying brings it back at once" {
  (line, record) =
    each(("2026-05-05 rain", "11 hits, 3 misses"), ("forget 2026-05-05", "10 hits, 3 misses"))
  var book = retired_moon()
  expect tell(edit book, [line])
    .contains("She inks No. 1 back in. \"I was hasty. It has {record} now.")
  expect standing(edit book) == "No. 1: {record}"
  expect tell(edit book, ["why 1"]).contains("it was retired. On 2026-05-05 it was brought back.")
}

test "a retirement stands while the misses behind it do" {
  var book = retired_moon()
  _ = tell(edit book, [
    "2026-05-05 ringed moon",
    "2026-05-06 rain, ringed moon",
    "2026-04-01 no ringed moon",
  ])
  expect standing(edit book) == "No. 1 (retired): 10 hits, 4 misses"
}

test "a mistaken retirement isn't lifted until the whole diary is clear too" {
  var book = retired_moon()
  _ = tell(edit book, ["2026-05-05 ringed moon", "2026-05-06 fair, ringed moon", "2026-05-02 rain"])
  expect standing(edit book) == "No. 1 (retired): 11 hits, 4 misses"
  _ = tell(edit book, ["2026-05-07 rain"])
  expect standing(edit book) == "No. 1: 12 hits, 4 misses"
}

test "she looks back at the latest retirement, and not at an earlier one" {
  var book = retired_moon()
  _ = tell(edit book, ["2026-05-05 rain, ringed moon", "2026-05-06 rain"])
  for number in 6..=9 {
    _ = tell(edit book, [
      "2026-05-0{number} ringed moon",
      "2026-05-{(number + 1).zero_pad(2)} fair",
    ])
  }

  _ = tell(edit book, ["2026-05-10 ringed moon", "2026-05-11 rain"])
  expect standing(edit book) == "No. 1 (retired): 13 hits, 7 misses"
}

test "a correction lifts a retirement at once, though today's note was typed first" {
  var book = book_after(["ringed moon"] + april("fair, ringed moon") + four_misses_and_a_hit())
  expect standing(edit book) == "No. 1 (retired): 11 hits, 4 misses"
  _ = tell(edit book, ["2026-05-11 rain"])
  expect standing(edit book) == "No. 1: 12 hits, 3 misses"
}

test "she counts the day that was rubbed out by the line that retired a saying" {
  var book = book_after(april("fair, ringed moon")[..11])
  for number in 2..=11 by 3 { _ = tell(edit book, ["forget 2026-04-{number.zero_pad(2)}"]) }
  expect standing(edit book) == "No. 1 (retired): 0 hits, 0 misses"
  _ = tell(edit book, ["2026-04-11 rain"])
  expect standing(edit book) == "No. 1: 1 hit, 0 misses"
}

test "an exception goes when the weather that it excused is corrected" {
  var book = book_with_exception("south wind")
  expect tell(edit book, ["2026-05-02 rain"]) == "Diary, 2026-05-02: rain."
  expect standing(edit book) == "No. 1: 10 hits, 0 misses"

  couplet = "Take an old woman's word: when the moon wears a ring, "
    + "There'll be rain by tomorrow, and stockings to wring."
  expect tell(edit book, ["2026-05-04 rain"]).contains(
    "She rids No. 1 of its exception for south wind. "
      + "\"Dead wood, and off it comes. That leaves 12 hits, 0 misses.\" {couplet} No. 1 foretold rain."
  )
  expect tell(edit book, ["sayings"]) == "No. 1: 12 hits, 0 misses {couplet}"
  expect tell(edit book, ["why 1"]).contains(
    "On 2026-04-11 it was made. On 2026-05-04 it was amended for south wind. "
      + "On 2026-05-04 it was rid of its exception for south wind."
  )
}

test "an exception goes when its sign is struck from the days that it excused" {
  var book = book_with_exception("south wind")
  expect not tell(edit book, ["2026-05-01 no south wind"]).contains("She rids")
  expect standing(edit book) == "No. 1: 10 hits, 1 miss"
  expect tell(edit book, ["2026-05-03 no south wind"]).contains("She rids No. 1")
  expect standing(edit book) == "No. 1: 10 hits, 2 misses"
  expect book.almanac.sayings[0].rule.exceptions.is_empty()
}

test "a struck exception can be earned again" {
  var book = book_with_exception("south wind")
  _ = tell(edit book, ["2026-05-02 rain", "2026-05-04 rain", "2026-05-02 fair"])
  expect book.almanac.sayings[0].rule.exceptions.is_empty()
  _ = tell(edit book, [
    "2026-05-05 fair, ringed moon, south wind",
    "2026-05-04 fair",
    "2026-05-06 fair",
  ])
  expect book.almanac.sayings[0].rule.exceptions == [:sign(:south_wind)]
}

test "she quotes the shorter verse before she answers a miss that the exception had excused" {
  var book = moon_book()
  _ = tell(edit book, ["2026-05-01 ringed moon", "2026-05-02 fair"])
  for number in 2..=4 {
    _ = tell(edit book, [
      "2026-05-0{number} ringed moon, south wind, mist",
      "2026-05-0{number + 1} fair",
    ])
  }

  for number in 10..=30 {
    _ = tell(edit book, ["2026-05-{number} rain, ringed moon, south wind"])
  }

  answer = tell(edit book, ["forget 2026-05-05"])
  expect answer.contains("That leaves 30 hits, 3 misses.")
  expect answer.contains("stockings to wring. No. 1 foretold rain, and missed. She searches")
  expect answer.contains("It had 30 hits, 3 misses. With one more line it has 30 hits, 1 miss.")
  expect book.almanac.sayings[0].rule.exceptions == [:sign(:hill_mist)]
}

type DayOfMay = Int where 2 <= it <= 21

// All that has become of each saying, without the dates.
fn fates(book: Book) -> List<(Rule, Bool, List<Change>)> {
  book.almanac.sayings.map(
    saying => (saying.rule, saying.is_retired, saying.history.map(milestone => milestone.change))
  )
}

test "whenever it's typed, a note that tests no saying changes the fate of none" (
  is_wet: [Bool; 20],
  corrections: List<(DayOfMay, Bool)>,
  typed_before: DayOfMay,
) {
  var plain = moon_book()
  _ = tell(edit plain, ["2026-05-01 fair, ringed moon"])
  var noted = copy plain
  var writings = List<(DayOfMay, Bool)>()
  for at, has_rained in is_wet { writings.push((at + 2, has_rained)) }
  for at, (number, has_rained) in writings + corrections {
    if at + 2 == typed_before { _ = tell(edit noted, ["ringed moon"]) }
    line = "2026-05-{number.zero_pad(2)} {if has_rained { "rain" } else { "fair" }}, ringed moon"
    _ = (tell(edit plain, [line]), tell(edit noted, [line]))
    expect fates(noted) == fates(plain)
  }
}
