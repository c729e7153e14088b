// What the other tests share: dates and diaries, and ways to type lines into a book.
import time { Date }
import ./almanac { Almanac }
import ./book { Book, Session }
import ./diary { Diary, Entry }
import ./lore { Sign, Taught, Weather }
import ./reply { Reply }

// Day 0 is the first of spring.
pub fn day(number: Int) -> Date {
  Date { year: 2026, month: 3, day: 1 }.plus_days(number) else panic("a test's day is in range")
}

// Signs that someone might teach her, in the order taught. Their names take many shapes.
pub const my_signs: List<Sign> = [
  :taught(Taught { rank: 0, name: "rooks" }),
  :taught(Taught { rank: 1, name: "a sundog" }),
  :taught(Taught { rank: 2, name: "closed pine cones" }),
  :taught(Taught { rank: 3, name: "my shoulder feeling tiresome" }),
]

// Some signs, the weather that followed them, and how many times that happened.
pub data Spell { signs: List<Sign>, then: Weather, times: Int = 1 }

// Gives each time two entries of its own: one for the signs, and one for the weather after.
pub fn entries_of(spells: [Spell]) -> List<Entry> {
  var entries = List<Entry>()
  for spell in spells {
    for _ in 0..spell.times {
      entries.push(Entry { signs: spell.signs })
      entries.push(Entry { weather: spell.then })
    }
  }

  entries
}

pub fn diary_of(spells: [Spell]) -> Diary {
  var diary = Diary {}
  for number, entry in entries_of(spells) { diary.entries[day(number)] = entry }
  diary
}

fn almanac_of(spells: [Spell]) -> Almanac {
  var almanac = Almanac()
  for number, entry in entries_of(spells) { _ = almanac.write(day(number), entry) }
  almanac
}

// Has one saying: a ringed moon means rain, except in a north wind.
pub fn amended_almanac() -> Almanac {
  almanac_of([
    Spell { signs: [], then: :fair, times: 10 },
    Spell { signs: [:ringed_moon], then: :rain, times: 4 },
    Spell { signs: [:ringed_moon, :north_wind], then: :fair, times: 2 },
    Spell { signs: [:ringed_moon], then: :frost },
  ])
}

// Has five sayings, of which the first is retired. Day 110 has the signs of them all.
pub fn crowded_almanac() -> Almanac {
  var almanac = almanac_of([
    Spell { signs: [], then: :fair, times: 20 },
    Spell { signs: [:red_dawn], then: :rain, times: 4 },
    Spell { signs: [:red_dawn], then: :fair, times: 3 },
    Spell { signs: [:ringed_moon], then: :rain, times: 4 },
    Spell { signs: [:bright_stars], then: :frost, times: 5 },
    Spell { signs: [:low_swallows], then: :rain, times: 12 },
    Spell { signs: [:low_swallows], then: :fair },
    Spell { signs: [:flying_geese], then: :frost, times: 4 },
  ])
  _ = almanac.write(day(110), Entry { signs: almanac.sayings.map(saying => saying.rule.sign) })
  almanac
}

pub const today = Date { year: 2026, month: 7, day: 1 }

// Types these lines `today`, in one run, and returns the answer to the last as it's printed.
fn last_answer(edit book: Book, lines: [Text]) -> Text {
  var reply = Reply {}, session = Session {}
  for line in lines {
    reply = Reply {}
    _ = book.respond(edit reply, edit session, line, today)
  }

  reply.text.trim_end()
}

pub fn unwrapped(text: Str) -> Text { text.words().list().join(" ") }

// The answer to the only line of a run, as it's printed.
pub fn answer(edit book: Book, line: Str) -> Text { last_answer(edit book, [line]) }

// The answer to the last line of a run, unwrapped.
pub fn tell(edit book: Book, lines: [Text]) -> Text { unwrapped(last_answer(edit book, lines)) }

pub fn book_after(lines: [Text]) -> Book {
  var book = Book {}
  _ = tell(edit book, lines)
  book
}

pub fn expect_refused(book: Book, line: Str, complaint: Str) {
  var after = book
  expect tell(edit after, [line]).contains(complaint)
  expect after == book
}

// What `signs` prints after her own.
pub fn listing(edit book: Book) -> List<Text> {
  printed = answer(edit book, "signs")
  rest = printed.cut_text("Weather: frost, rain or fair.").1 else panic("`signs` lists the weather")
  rest.trim().lines().map(line => "{line}")
}

// The 1st and every third day to the 28th have `eve`, and the day after each has `morrow`.
pub fn write_april(edit book: Book, eve: Str, morrow: Str = "rain", other: Str = "fair") {
  for number in 1..=30 {
    _ = answer(edit book, "2026-04-{number.zero_pad(2)} {[other, eve, morrow][number % 3]}")
  }
}

pub fn expect_one_saying(edit book: Book, rule: Str, made: Str, verse: Str) {
  expect tell(edit book, ["sayings"]) == "No. 1: 10 hits, 0 misses {verse}"
  expect tell(edit book, ["why 1"]).contains("The rule: {rule}. On {made} it was made. Hits")
}

// Two misses with closed pine cones have brought an exception.
pub fn piny_may() -> Book {
  var book = book_after(["learn closed pine-cones"])
  write_april(edit book, "fair, ringed moon")
  for number in 1..=4 {
    noted = if number % 2 == 1 { "fair, ringed moon, closed pine cones" } else { "fair" }
    _ = answer(edit book, "2026-05-0{number} {noted}")
  }

  book
}
