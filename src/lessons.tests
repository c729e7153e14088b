// Teaching her signs and names in one's own notes.
import ./book { Book }
import ./command { Command }
import ./helpers {
  answer, april, book_after, book_with_exception, expect_one_saying, expect_refused, listing, tell,
  today,
}
import ./lore { Omen, Weather }
import ./session { Session }

test "she makes a saying of a sign that I've taught her, and forecasts by it" {
  expect_refused(Book {}, "rainbow", "can't make out 'rainbow'")
  var book = book_after(["learn A Rainbow"] + april("fair, rainbow"))
  expect answer(edit book, "diary 30").starts_with("2026-04-01: fair, a rainbow\n")
  expect_one_saying(
    edit book,
    "rain the day after a rainbow",
    "2026-04-11",
    "Take an old woman's word: when you have a rainbow to show, "
      + "There'll be rain by tomorrow, so hang up your hoe.",
  )
  expect tell(edit book, ["the rainbow"])
    .starts_with(`Diary, 2026-07-01: a rainbow. "Look for rain tomorrow. No. 1 says so`)
}

test "she finds an exception in a sign of mine, and strikes it out when I correct the diary" {
  var book = book_with_exception("closed pine cones", ["learn closed pine-cones"])
  evidence = tell(edit book, ["why 1"])
  expect evidence.starts_with("No. 1: 10 hits, 0 misses")
  expect evidence.contains(
    "stockings to wring. If you've noted closed pine cones, though, it won't mean a thing. "
      + "The rule: rain the day after ringed moon, except with closed pine cones."
  )
  expect tell(edit book, ["2026-05-01 no closed pine cones", "2026-05-03 no closed pine cones"])
    .contains("She rids No. 1 of its exception for closed pine cones.")
  expect tell(edit book, ["sayings"]).starts_with("No. 1: 10 hits, 2 misses")
}

test "a pair has her sign first, and mine in the order taught" {
  (sign, clause) = each(("rooks", "you've noted rooks"), ("ringed moon", "the moon wears a ring"))
  var book = book_after(
    ["learn rooks", "learn busy ants"]
      + april("fair, busy ants, {sign}", "rain, {sign}", "fair, busy ants")
  )
  expect_one_saying(
    edit book,
    "rain the day after {sign} and busy ants",
    "2026-04-11",
    "When {clause} and you have busy ants to show, "
      + "There'll be rain by tomorrow, so hang up your hoe.",
  )
}

test "a new sign can be added to past days" {
  var book = book_after(april("fair"))
  _ = answer(edit book, "learn a stiff shoulder")
  for number in 1..=28 by 3 {
    _ = answer(edit book, "2026-04-{number.zero_pad(2)} stiff shoulder")
  }

  expect_one_saying(
    edit book,
    "rain the day after a stiff shoulder",
    "2026-04-30",
    "Take an old woman's word: when you have a stiff shoulder to show, "
      + "There'll be rain by tomorrow, so hang up your hoe.",
  )
}

test "a phrase matches a name by its words in order, and by nothing looser" {
  var book = book_after(["learn a rainbow", "LEARN  closed--Pine -\u{a0}cones-"])
  expect listing(edit book) == ["learn a rainbow", "learn closed pine cones"]
  for line in ["double rainbow", "rainbows", "rain bow", "pine cones", "pine cones closed"] {
    expect_refused(book, line, "can't make out '{line}'")
  }

  expect tell(edit book, ["yesterday my very closed pine-cones and RAINBOW"])
    == "Diary, 2026-06-30: closed pine cones, a rainbow."
}

test "she says why she won't learn a name" {
  (name, complaint) = each(
    ("", "one to four words"),
    ("-", "one to four words"),
    ("3 magpies", "letters a to z"),
    ("mare's tails", "letters a to z"),
    ("hail, sleet", "letters a to z"),
    ("gr\u{ea}le", "letters a to z"),
    ("one two three four five", "one to four words"),
    ("my shoulder feeling troublesome", "30 characters"),
    ("the rainbow", "already take that for a rainbow."),
    ("fog", "already take that for hill mist."),
    ("wet", "already take that for rain."),
    ("wind", "change what 'no wind' means"),
    ("the wind", "change what 'no wind' means"),
    ("spring", "a season"),
    ("in the winter", "a season"),
    ("springtime", "a season"),
    ("the", "only small words"),
    ("thunder and lightning", "can't have 'and'"),
    ("last night", "can't have 'last'"),
    ("the forecast", "can't begin with 'forecast'"),
  )
  expect_refused(book_after(["learn a rainbow"]), "learn {name}", complaint)
}

test "a name has no word that she reads a line by, and doesn't begin like a command" {
  for word in "no not and but means last this today yesterday".words() {
    expect_refused(Book {}, "learn hail-{word}-sleet", "can't have '{word}'")
  }

  commands = "forget forecast sayings almanac why diary signs help quit exit learn unlearn rename "
    + "look all next n stay away"
  for word in commands.words() {
    expect_refused(Book {}, "learn my {word} hail", "can't begin with '{word}'")
    expect book_after(["learn hail {word}"]) != Book {}
  }
}

test "a name may share a word with her signs or a season, and may be 30 characters long" {
  lines: List<Text> = [
    "learn black cat",
    "learn red moon",
    "learn autumn crocus",
    "learn my shoulder feeling bothersome",
  ]
  var book = Book {}
  for line in lines { expect tell(edit book, [line]).contains("A new sign") }
  expect listing(edit book) == lines
  expect tell(edit book, ["cat, black cat"])
    .starts_with("Diary, 2026-07-01: washing cat, black cat.")
}

fn book_of_names() -> Book {
  book_after([
    "learn cloudy means fine",
    "learn a rainbow",
    "learn bow means rainbow",
    "learn mizzle means drizzle",
    "learn haar means fog",
  ])
}

test "another name is listed with, and noted as, the thing that it means" {
  var book = book_of_names()
  expect listing(edit book) == [
    "learn cloudy means fair",
    "learn a rainbow",
    "learn bow means a rainbow",
    "learn mizzle means rain",
    "learn haar means hill mist",
  ]
  expect tell(edit book, ["very cloudy, bow, haar"])
    .starts_with("Diary, 2026-07-01: fair, a rainbow, hill mist.")
  expect_refused(book, "cloudy, mizzle", "One weather to a day")
  expect_refused(book, "bow, no rainbow", "notes a thing and strikes it out")
  expect tell(edit book, ["not cloudy and no bow"]).starts_with("Diary, 2026-07-01: hill mist.")
}

test "after 'means' comes one phrase that she takes for one thing" {
  phrase = each(
    "",
    "the",
    "sleet",
    "swallows",
    "spring",
    "no rain",
    "not cloudy",
    "no wind",
    "rain, north wind",
    "rain and mist",
    "rain & mist",
    "rain but no mist",
    "yesterday rain",
    "red sunset last night",
    "red sunset last evening",
    "bow means rainbow",
  )
  expect_refused(book_of_names(), "learn storm means {phrase}", "just one weather or sign")
}

test "another name has to be as free as a sign's" {
  (line, complaint) = each(
    ("learn means rain", "one to four words"),
    ("learn wet means fair", "already take that for rain."),
    ("learn the haar means fog", "already take that for hill mist."),
    ("learn cloudy", "already take that for fair."),
    ("learn rainbow means rain", "already take that for a rainbow."),
    ("learn wind means north wind", "change what 'no wind' means"),
    ("learn all grey means fair", "can't begin with 'all'"),
  )
  expect_refused(book_of_names(), line, complaint)
}

test "another name always goes, and a sign goes with its other names once no day has it" {
  var book = book_of_names()
  _ = tell(edit book, ["very cloudy, bow, haar"])
  expect tell(edit book, ["unlearn haar"]) == `"I'll no longer take 'haar' for hill mist."`
  expect tell(edit book, ["diary"]) == "2026-07-01: fair, a rainbow, hill mist"
  expect_refused(book, "haar", "can't make out")
  expect_refused(book, "unlearn rainbow", "on 1 day of the diary, and in no saying.")
  expect tell(edit book, ["no bow", "unlearn rainbow"]).contains("think no more of a rainbow")
  for line in ["bow", "rainbow"] { expect_refused(book, line, "can't make out") }
  expect listing(edit book) == ["learn cloudy means fair", "learn mizzle means rain"]
}

test "unlearning another name leaves its sign, and a name that was taught by way of it" {
  var book = book_of_names()
  _ = tell(edit book, ["learn sky-arch means the bow", "bow", "Unlearn THE Bow"])
  expect listing(edit book).filter(line => line.contains("bow"))
    == ["learn a rainbow", "learn sky arch means a rainbow"]
}

test "a sign stays while a saying has it as an exception, or once had" {
  var book = book_with_exception("closed pine cones", ["learn closed pine-cones"])
  line = "unlearn closed pine cones"
  expect_refused(book, line, "on 2 days of the diary, and in the rule or history of No. 1.")
  _ = tell(edit book, ["2026-05-01 no closed pine cones", "2026-05-03 no closed pine cones"])
  expect_refused(book, line, "on 0 days of the diary, and in the rule or history of No. 1.")
}

test "a sign stays while a retired saying has it, first or second in a pair" {
  var book = book_after(
    ["learn rooks", "learn busy ants"]
      + april("fair, busy ants, rooks", "rain, rooks", "fair, busy ants")
  )
  for number in 1..=30 { _ = answer(edit book, "forget 2026-04-{number.zero_pad(2)}") }
  expect book.almanac.sayings.map(saying => saying.is_retired) == [true]
  expect_refused(book, each("unlearn rooks", "unlearn busy ants"), "history of No. 1.")
}

test "she names every saying that keeps a sign, and no other" {
  var book = book_after(["learn rooks"] + april("fair, ringed moon"))
  for (month, weather) in [("2025-01", "frost"), ("2025-07", "rain")] {
    for number in 10..=20 { _ = answer(edit book, "{month}-{number} {weather}, rooks") }
  }

  expect_refused(
    book,
    "unlearn rooks",
    "on 22 days of the diary, and in the rule or history of No. 2, No. 3.",
  )
}

test "only what I've taught her can be unlearned" {
  (name, complaint) = each(
    ("low swallows", "from the start"),
    ("fog", "from the start"),
    ("rain", "from the start"),
    ("thunder", "no name that you've taught me"),
    ("rainbows", "no name that you've taught me"),
    ("no rainbow", "no name that you've taught me"),
    ("bow, haar", "no name that you've taught me"),
    ("", "no name that you've taught me"),
  )
  expect_refused(book_of_names(), "unlearn {name}", complaint)
}

test "a sign that's learned again comes after those that stayed" {
  var book = book_after(
    ["learn busy ants", "learn rooks", "unlearn busy ants", "learn busy ants"]
      + april("fair, busy ants, rooks", "rain, rooks", "fair, busy ants")
  )
  expect tell(edit book, ["why 1"]).contains("rain the day after rooks and busy ants.")
}

fn book_of_fifty() -> Book {
  var book = Book {}
  for first in "abcde".chars {
    for second in "abcdefghij".chars { _ = answer(edit book, "learn omen {first}{second}") }
  }

  expect listing(edit book).size == 50
  book
}

test "she learns 50 signs and no more, but other names don't count" {
  var book = book_of_fifty()
  expect_refused(book, "learn a rainbow", "50 signs")
  expect tell(edit book, ["learn cloudy means fair"]).contains("So 'cloudy' means fair.")
  expect tell(edit book, ["unlearn omen cc", "learn a rainbow"]).contains("A new sign")
  expect_refused(book, "learn omen cc", "50 signs")
}

test "with 50 signs, one can be given a new name, and that frees no place" {
  var book = book_of_fifty()
  expect tell(edit book, ["rename omen cc to rooks"]).contains("it now says rooks.")
  expect_refused(book, "learn a rainbow", "50 signs")
}

test "with 50 signs, merging one frees its place" {
  var book = book_of_fifty()
  expect tell(edit book, ["rename omen cc to fog", "learn a rainbow"]).contains("A new sign")
  expect_refused(book, "learn rooks", "50 signs")
}

test "the orchard takes no lessons" {
  var book = Book.in_orchard(3)
  expect_refused(
    book,
    each(
      "learn a rainbow",
      "learn",
      "learn cloudy means fair",
      "unlearn a rainbow",
      "rename fog to haar",
      "rename",
    ),
    "for your own notes",
  )
  expect listing(edit book).is_empty()
}

test "she mentions `learn` in my own notes, and not in the orchard" {
  line = each("help", "rainbow", "red moon")
  var own = Book {}, orchard = Book.in_orchard(3)
  expect tell(edit own, [line]).contains("learn")
  expect not tell(edit orchard, [line]).contains("learn")
}

// These clash with each other, and with her own words, in as many ways as they can.
const names: List<Text> = [
  "closed pine cones",
  "rainbow",
  "a rainbow",
  "black cat",
  "cat",
  "wind",
  "winds",
  "red",
  "red sky",
  "red sky at night",
  "ringed moon",
  "fair",
  "look",
]

type Name = Int where 0 <= it < 13
type DayOfMay = Int where 1 <= it <= 6

type Step =
  | learn(Name)
  | means(Name, Name)
  | unlearn(Name)
  | rename(Name, Name)
  | note(DayOfMay, Name, Weather)
  | strike(DayOfMay, Name)
  | forget(DayOfMay)

fn line_of(step: Step) -> Text {
  match step {
    :learn(name) => "learn {names[name]}"
    :means(name, meant) => "learn {names[name]} means {names[meant]}"
    :unlearn(name) => "unlearn {names[name]}"
    :rename(name, new) => "rename {names[name]} to {names[new]}"
    :note(day, name, weather) => "2026-05-0{day} {weather.name}, {names[name]}"
    :strike(day, name) => "2026-05-0{day} no {names[name]}"
    :forget(day) => "forget 2026-05-0{day}"
  }
}

// What she takes a line for, or none if she refuses it.
fn reading(book: Book, line: Str) -> Command? {
  command.parse(line, today, :own_notes, book.lexicon, Session {}) catch _ { none }
}

fn omens_in_use(book: Book) -> List<Omen> {
  var omens = List<Omen>()
  for _, entry in book.almanac.diary.entries { omens += entry.signs.map(sign => Omen.sign(sign)) }

  for saying in book.almanac.sayings {
    omens += [Omen.sign(saying.rule.sign)] + saying.rule.exceptions
    if saying.rule.partner is some(partner) { omens.push(partner) }
    for milestone in saying.history {
      if milestone.change is :amended(omen) | :rid_of(omen) { omens.push(omen) }
    }
  }

  omens
}

test "whatever she's taught, lines keep their meanings, and she knows every sign in the book" (
  has_sayings: Bool,
  steps: List<Step>,
) {
  var book = if has_sayings {
    book_with_exception("closed pine cones", ["learn closed pine-cones"])
  } else {
    Book {}
  }

  for step in steps {
    before = book
    _ = answer(edit book, line_of(step))
    if step is :learn(_) | :means(_, _) | :unlearn(_) { expect book.almanac == before.almanac }
    if step is :learn(_) | :means(_, _) {
      for line in names.flat_map(name => ["{name}", "no {name}", "yesterday rain and {name}"]) {
        if reading(before, line) is some(meant) { expect reading(book, line) == meant }
      }
    }

    for omen in Set.of(omens_in_use(book)) {
      :sign(sign) = omen else continue
      expect reading(book, sign.label()) == :write(today, [:seen(:sign(sign))])
      expect reading(book, "no {sign.label()}") == :write(today, [:unseen(:sign(sign))])
    }
  }
}

test "the lines of `signs` and then the diary's give the same diary in a new book" (
  steps: List<Step>,
) {
  var book = book_of_names(), fresh = Book {}
  _ = answer(edit book, "2026-05-01 bow, haar, cloudy")
  for step in steps { _ = answer(edit book, line_of(step)) }
  (lessons, diary) = (listing(edit book), answer(edit book, "diary"))
  for line in lessons { _ = answer(edit fresh, line) }
  for line in diary.lines() { _ = answer(edit fresh, line) }
  expect listing(edit fresh) == lessons and answer(edit fresh, "diary") == diary
}
