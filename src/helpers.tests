// What the other tests share: dates and diaries, and ways to type lines into a book.
import time { Date }
import ./almanac { Almanac }
import ./book { Book }
import ./diary { Diary, Entry }
import ./lore { Sign, Taught, Weather }
import ./reply { Reply }
import ./session { Session }

// Day 0 is the first of spring.
pub fn day(number: Int) -> Date {
  Date { year: 2026, month: 3, day: 1 }.plus_days(number) else panic("a test's day is in range")
}

// Signs that someone might teach her, in the order taught. Their names take many shapes.
pub const my_signs: List<Sign> = [
  :taught(Taught { rank: 0, name: "rooks" }),
  :taught(Taught { rank: 1, name: "a sundog" }),
  :taught(Taught { rank: 2, name: "closed pine cones" }),
  :taught(Taught { rank: 3, name: "my shoulder feeling tiresome" }),
]

// Some signs, the weather that followed them, and how many times that happened.
pub data Spell { signs: List<Sign>, then: Weather, times: Int = 1 }

// Gives each time two entries of its own: one for the signs, and one for the weather after.
pub fn entries_of(spells: [Spell]) -> List<Entry> {
  var entries = List<Entry>()
  for spell in spells {
    for _ in 0..spell.times {
      entries.push(Entry { signs: spell.signs })
      entries.push(Entry { weather: spell.then })
    }
  }

  entries
}

pub fn diary_of(spells: [Spell]) -> Diary {
  var diary = Diary {}
  for number, entry in entries_of(spells) { diary.entries[day(number)] = entry }
  diary
}

fn almanac_of(spells: [Spell]) -> Almanac {
  var almanac = Almanac()
  for number, entry in entries_of(spells) { _ = almanac.write(day(number), entry) }
  almanac
}

// Has one saying: a ringed moon means rain, except in a north wind.
pub fn amended_almanac() -> Almanac {
  almanac_of([
    Spell { signs: [], then: :fair, times: 10 },
    Spell { signs: [:ringed_moon], then: :rain, times: 4 },
    Spell { signs: [:ringed_moon, :north_wind], then: :fair, times: 2 },
    Spell { signs: [:ringed_moon], then: :frost },
  ])
}

// Has five sayings, of which the first is retired. Day 110 has the signs of them all.
pub fn crowded_almanac() -> Almanac {
  var almanac = almanac_of([
    Spell { signs: [], then: :fair, times: 20 },
    Spell { signs: [:red_dawn], then: :rain, times: 4 },
    Spell { signs: [:red_dawn], then: :fair, times: 3 },
    Spell { signs: [:ringed_moon], then: :rain, times: 4 },
    Spell { signs: [:bright_stars], then: :frost, times: 5 },
    Spell { signs: [:low_swallows], then: :rain, times: 12 },
    Spell { signs: [:low_swallows], then: :fair },
    Spell { signs: [:flying_geese], then: :frost, times: 4 },
  ])
  _ = almanac.write(day(110), Entry { signs: almanac.sayings.map(saying => saying.rule.sign) })
  almanac
}

pub const today = Date { year: 2026, month: 7, day: 1 }

// Types these lines `today`, in one run, and returns the answer to the last as it's printed.
fn last_answer(edit book: Book, lines: [Text]) -> Text {
  var reply = Reply {}, session = Session {}
  for line in lines {
    reply = Reply {}
    _ = book.respond(edit reply, edit session, line, today)
  }

  reply.text.trim_end()
}

pub fn unwrapped(text: Str) -> Text { text.words().list().join(" ") }

// The answer to the only line of a run, as it's printed.
pub fn answer(edit book: Book, line: Str) -> Text { last_answer(edit book, [line]) }

// The answer to the last line of a run, unwrapped.
pub fn tell(edit book: Book, lines: [Text]) -> Text { unwrapped(last_answer(edit book, lines)) }

pub fn book_after(lines: [Text]) -> Book {
  var book = Book {}
  _ = tell(edit book, lines)
  book
}

pub fn expect_refused(book: Book, line: Str, complaint: Str) {
  var after = book
  expect tell(edit after, [line]).contains(complaint)
  expect after == book
}

// What `signs` prints after her own.
pub fn listing(edit book: Book) -> List<Text> {
  printed = answer(edit book, "signs")
  rest = printed.cut_text("Weather: frost, rain or fair.").1 else panic("`signs` lists the weather")
  rest.trim().lines().map(line => "{line}")
}

pub fn expect_one_saying(edit book: Book, rule: Str, made: Str, verse: Str) {
  expect tell(edit book, ["sayings"]) == "No. 1: 10 hits, 0 misses {verse}"
  expect tell(edit book, ["why 1"]).contains("The rule: {rule}. On {made} it was made. Hits")
}

// The notes of April 2026. The 1st and every third day to the 28th have `eve`, and the day after
// each has `morrow`.
pub fn april(eve: Str, morrow: Str = "rain", other: Str = "fair") -> List<Text> {
  List.filled_by(30, at => "2026-04-{(at + 1).zero_pad(2)} {[eve, morrow, other][at % 3]}")
}

// Four fair days from the `first` of May, which give `signs` two misses if they foretell rain.
pub fn two_misses(signs: Str, first: Int = 1) -> List<Text> {
  notes: List<Text> = ["fair, {signs}", "fair"]
  List.filled_by(4, at => "2026-05-{(first + at).zero_pad(2)} {notes[at % 2]}")
}

// May 1 to 15, which give the ringed moon four misses running and then one hit.
pub fn four_misses_and_a_hit() -> List<Text> {
  var notes: List<Text> =
    List.filled_by(15, at => if at % 3 == 0 { "fair, ringed moon" } else { "fair" })
  notes[13] = "rain"
  List.filled_by(15, at => "2026-05-{(at + 1).zero_pad(2)} {notes[at]}")
}

// Has one saying, that a ringed moon means rain except with `sign`, which excuses two misses in
// May. The `lessons` are typed first.
pub fn book_with_exception(sign: Str, lessons: [Text] = []) -> Book {
  book = book_after(lessons + april("fair, ringed moon") + two_misses("ringed moon, {sign}"))
  expect book.almanac.sayings[0].rule.exceptions.map(omen => omen.label()) == [sign]
  book
}
