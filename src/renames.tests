// Renaming a sign of one's own.
import ./book { Book }
import ./lessons {
  answer, book_after, expect_one_saying, expect_refused, listing, piny_may, tell, write_april,
}

test "a new name reaches the diary, the saying and `signs`, and the old one still works" {
  var book = book_after(["learn a rainbw", "learn rooks", "learn bow means rainbw"])
  write_april(edit book, "fair, rainbw")
  expect tell(edit book, ["rename rainbw to A Rainbow"])
    == `"Where I wrote 'a rainbw', it now says a rainbow."`
  expect answer(edit book, "diary 30").starts_with("2026-04-01: fair, a rainbow\n")
  expect_one_saying(
    edit book,
    "rain the day after a rainbow",
    "2026-04-11",
    "Take an old woman's word: when you have a rainbow to show, "
      + "There'll be rain by tomorrow, so hang up your hoe.",
  )
  expect listing(edit book) == [
    "learn a rainbow",
    "learn rooks",
    "learn bow means a rainbow",
    "learn a rainbw means a rainbow",
  ]
  expect tell(edit book, ["rainbw"])
    .starts_with(`Diary, 2026-07-01: a rainbow. "Look for rain tomorrow. No. 1 says so`)

  diary = answer(edit book, "diary 99")
  _ = answer(edit book, "unlearn rainbw")
  expect_refused(book, "rainbw", "can't make out 'rainbw'")
  expect answer(edit book, "diary 99") == diary
}

test "a new name reaches an exception, and its history" {
  var book = book_after(["learn cones"])
  write_april(edit book, "fair, ringed moon")
  evidence = tell(edit book, [
    "2026-05-01 fair, ringed moon, cones",
    "2026-05-02 fair",
    "2026-05-03 fair, ringed moon, cones",
    "2026-05-04 fair",
    "rename cones to closed pine-cones",
    "why 1",
  ])
  expect evidence.starts_with("No. 1: 10 hits, 0 misses")
  expect evidence.contains("rain the day after ringed moon, except with closed pine cones.")
  expect evidence.contains("On 2026-05-04 it was amended for closed pine cones.")
}

test "a new name reaches an exception that was struck out" {
  var book = piny_may()
  _ = tell(edit book, ["2026-05-01 no closed pine cones", "2026-05-03 no closed pine cones"])
  expect tell(edit book, ["rename closed pine cones to cones", "why 1"])
    .contains("amended for cones. On 2026-05-04 it was rid of its exception for cones.")
}

test "a sign keeps its place in a pair, whether it's renamed before the saying is made or after" {
  var book = book_after(["learn rooks", "learn busy ants"])
  is_early = each(true, false)
  if is_early { _ = answer(edit book, "rename rooks to noisy rooks") }
  write_april(edit book, "fair, busy ants, rooks", "rain, rooks", "fair, busy ants")
  if not is_early { _ = answer(edit book, "rename rooks to noisy rooks") }
  expect_one_saying(
    edit book,
    "rain the day after noisy rooks and busy ants",
    "2026-04-11",
    "When you've noted noisy rooks and you have busy ants to show, "
      + "There'll be rain by tomorrow, so hang up your hoe.",
  )
}

test "a new name takes over from any name of the sign's that it matches" {
  var book = book_after(["learn rainbow", "learn bow means rainbow", "rename rainbow to a rainbow"])
  expect listing(edit book) == ["learn a rainbow", "learn bow means a rainbow"]
  _ = answer(edit book, "rename bow to the bow")
  expect listing(edit book) == ["learn the bow", "learn a rainbow means the bow"]
  _ = tell(edit book, [
    "learn backs to the hedge",
    "rename backs to the hedge to tails to the hedge",
  ])
  expect listing(edit book) == [
    "learn the bow",
    "learn a rainbow means the bow",
    "learn tails to the hedge",
    "learn backs to the hedge means tails to the hedge",
  ]
}

test "the sign to rename is the longest name before a 'to' that's for a sign of mine" {
  (line, was, now) = each(
    ("rename backs to the hedge to tails", "backs to the hedge", "tails"),
    ("rename backs to the hedge", "backs", "the hedge"),
    ("rename backs to the wall to wall", "backs", "the wall to wall"),
    ("rename backs to front to back", "backs", "front to back"),
    ("rename to to to to to tutu", "to to to to", "tutu"),
    ("RENAME my Backs-to-hedge TO tails", "backs to the hedge", "tails"),
  )
  var book = book_after([
    "learn backs",
    "learn backs to the hedge",
    "learn backs to front means rain",
    "learn to to to to",
  ])
  expect tell(edit book, [line]) == "\"Where I wrote '{was}', it now says {now}.\""
}

test "she says why she won't rename" {
  (line, complaint) = each(
    ("rename", "a sign of yours and what to call it"),
    ("rename rainbow", "a sign of yours and what to call it"),
    ("rename rainbow to", "one to four words"),
    ("rename to bow", "no name that you've taught me"),
    ("rename thunder to hail", "no name that you've taught me"),
    ("rename no rainbow to hail", "no name that you've taught me"),
    ("rename low swallows to skimmers", "for low swallows, and I rename only signs of yours"),
    ("rename haar to sea fret", "for hill mist, and I rename only signs of yours"),
    ("rename cloudy to dull", "for fair, and I rename only signs of yours"),
    ("rename rainbow to rain", "already take that for rain."),
    ("rename rainbow to cloudy", "already take that for fair."),
    ("rename rainbow to spring", "a season"),
    ("rename rainbow to wind", "change what 'no wind' means"),
    ("rename rainbow to 2 bows", "letters a to z"),
    ("rename rainbow to rainbow's", "letters a to z"),
    ("rename rainbow to this rainbow", "can't have 'this'"),
    ("rename rainbow to no wind", "can't have 'no'"),
    ("rename rainbow to red sunset last night", "can't have 'last'"),
    ("rename rainbow to dew, mist", "letters a to z"),
    ("rename rainbow to all colours", "can't begin with 'all'"),
    ("learn rename", "can't begin with 'rename'"),
  )
  expect_refused(
    book_after(["learn a rainbow", "learn cloudy means fair", "learn haar means fog"]),
    line,
    complaint,
  )
}

test "a name may have 'or' in it" {
  var book = book_after(["learn a rainbow", "rename rainbow to hail or sleet"])
  expect listing(edit book) == ["learn hail or sleet", "learn a rainbow means hail or sleet"]
}

test "help lists `rename` in my own notes, and not in the orchard" {
  var own = Book {}, orchard = Book.in_orchard(3)
  expect tell(edit own, ["help"]).contains("rename OLD to NEW")
  expect not tell(edit orchard, ["help"]).contains("rename")
}
