// A doubter keeps a diary of their own in the orchard, and checks all that she says against it.
// They take each rule from its printed verse, and share no counting or ranking with the program.
import time { Date }
import ./book { Book }
import ./diary { Entry }
import ./helpers { answer, unwrapped }
import ./listener
import ./lore { Omen, Season }
import ./orchard { Orchard }
import ./rule { Rule }

// A day that they were away has a blank entry.
data Day { date: Date, entry: Entry }
data Heard { number: Int, rule: Rule, is_retired: Bool, hits: Int = 0, misses: Int = 0 }

// Some prose, unwrapped, and the verse that's quoted after it.
data Passage { prose: Text, verse: List<Text> = [] }

fn passages_in(printed: Str) -> List<Passage> {
  var passages = List<Passage>()
  for paragraph in printed.split_text("\n\n") {
    if paragraph.starts_with("    ") {
      passages[passages.size - 1].verse = paragraph.lines().map(row => "{row.trim()}")
    } else {
      passages.push(Passage { prose: unwrapped(paragraph) })
    }
  }

  passages
}

fn morrow_of(date: Date) -> Date { date.plus_days(1) else panic("a test's day is in range") }

fn Day.shows(self, omen: Omen) -> Bool {
  match omen {
    :sign(sign) => @entry.signs.has(sign)
    :season(season) => season == [Season.winter, :spring, :summer, :autumn][@date.month / 3 % 4]
  }
}

fn Day.meets(self, rule: Rule) -> Bool {
  @shows(:sign(rule.sign))
    and @shows(rule.partner else :sign(rule.sign))
    and not rule.exceptions.any(omen => @shows(omen))
}

fn Heard.record(self) -> Text {
  "{@hits.with_noun("hit", "hits")}, {@misses.with_noun("miss", "misses")}"
}

// Reads `sayings`, recounts each, and returns them oldest first.
fn check_sayings(edit book: Book, days: [Day]) -> List<Heard> {
  var sayings = List<Heard>()
  for passage in passages_in(answer(edit book, "sayings")) {
    if passage.prose == "The almanac has no sayings yet." { break }
    var heard = Heard {
      number: passage.prose.split_in(ascii_set(" :")).get(1)?.to_int() else panic("no number"),
      rule: listener.rule_in(passage.verse) else panic("the verse makes no sense"),
      is_retired: passage.prose.contains("(retired)"),
    }

    for morrow in 1..days.size {
      if days[morrow - 1].meets(heard.rule) and days[morrow].entry.weather is some(came) {
        if came == heard.rule.weather { heard.hits += 1 } else { heard.misses += 1 }
      }
    }

    expect passage.prose.ends_with(": {heard.record()}")
    sayings.push(heard)
  }

  sayings.sort_by(heard => heard.number)
  expect sayings.map(heard => heard.number)
    == List.filled_by(book.almanac.sayings.size, position => position + 1)
  sayings
}

fn check_forecast(passages: [Passage], sayings: [Heard], today: Day) {
  var fitting = sayings.filter(heard => not heard.is_retired and today.meets(heard.rule))
  fitting.sort_with(
    (a, b) => (a.hits + 1) * (b.hits + b.misses + 2) > (b.hits + 1) * (a.hits + a.misses + 2)
  )
  if fitting.is_empty() {
    expect passages is [only] and only.verse.is_empty() and not only.prose.contains("Look for")
    return
  }

  leader = fitting[0]
  expect passages[0].prose.ends_with(
    "\"Look for {leader.rule.weather.label()} tomorrow. No. {leader.number} says so, and it has {leader.record()}.\""
  )
  expect listener.rule_in(passages[0].verse) == leader.rule

  opinions = fitting[1..].map(other => {
    weather = other.rule.weather
    opinion = if weather == leader.rule.weather {
      "agrees"
    } else {
      "says {weather.label()}, but she overrules it"
    }

    "No. {other.number} {opinion} ({other.record()})."
  })

  expect passages[1..].map(passage => passage.prose).join(" ") == opinions.join(" ")
}

// What she has to say of a saying that has changed overnight, just before she quotes it.
fn is_news_of(prose: Str, was: Heard?, now: Heard) -> Bool {
  (name, record) = ("No. {now.number}", now.record())
  before = was else return prose.ends_with("A new saying! {name}: {record}.\"")
  if now.is_retired {
    reason = if now.hits * 2 < now.misses * 3 {
      "{record}. That's no saying"
    } else {
      "Wrong 4 times running. It has had its day, at {record}."
    }

    return prose.contains("She retires {name}. \"{reason}")
  }

  if before.is_retired {
    return prose.ends_with("{name} back in. \"I was hasty. It has {record} now.\"")
  }

  unamended = Heard { ..before, misses: before.misses + 1 }
  prose.contains("{name} foretold {now.rule.weather.label()}, and missed. She searches")
    and prose.ends_with("It had {unamended.record()}. With one more line it has {record}.\"")
}

// She speaks of each saying that has changed or made a forecast overnight, and of no other.
fn check_morning(passages: [Passage], earlier: [Heard], sayings: [Heard]) {
  speech = passages.map(passage => passage.prose).join(" ")
  var mentions = 0
  for position, now in sayings {
    was: Heard? = earlier.get(position)
    if was is some(before) and before.rule == now.rule and before.is_retired == now.is_retired {
      if now.is_retired or now == before { continue }
      remark = speech.cut_text("No. {now.number} foretold {now.rule.weather.label()}").1 else ""
      expect remark.starts_with(if now.hits > before.hits { ". " } else { ", and missed." })
      expect remark.split('"').get(1) is some(quoted) and quoted.ends_with(" {now.record()}.")
    } else {
      expect passages.any(
        passage => is_news_of(passage.prose, was, now)
          and listener.rule_in(passage.verse) == now.rule
      )
    }

    mentions += 1
  }

  expect speech.count("No. ") == mentions
}

fn check_evidence(passages: [Passage], heard: Heard) {
  expect passages[0].prose.starts_with("No. {heard.number}")
  expect passages[0].prose.ends_with(": {heard.record()}")
  expect listener.rule_in(passages[0].verse) == heard.rule
  for (heading, count) in [("Hits", heard.hits), ("Misses", heard.misses)] {
    lists = passages.filter_map(
      passage => passage.prose.strip_prefix("{heading}, by the day of the signs: ")
    )
    expect lists.sum(dates => dates.words().count()) == count
  }
}

test "for two years, every verse, tally and forecast that she prints bears checking" {
  set_time_limit(120s)
  seed: u64 = each(1, 7, 24)
  var book = Book.in_orchard(seed), orchard = Orchard { seed }
  var days = List<Day>(), sayings = List<Heard>(), greeting = List<Passage>()
  while days.size < 730 {
    if not days.is_empty() {
      is_away = days.size % 13 == 0
      greeting = passages_in(answer(edit book, if is_away { "away 1" } else { "next" }))
      orchard.today = morrow_of(orchard.today)
      if is_away {
        days.push(Day { date: orchard.today, entry: Entry {} })
        orchard.today = morrow_of(orchard.today)
      }
    }

    today = Day { date: orchard.today, entry: orchard.morning() }
    days.push(today)
    earlier = replace(edit sayings, check_sayings(edit book, days))
    check_morning(greeting, earlier, sayings)
    check_forecast(passages_in(answer(edit book, "all")), sayings, today)
  }

  for heard in sayings {
    check_evidence(passages_in(answer(edit book, "why {heard.number}")), heard)
  }

  // Few orchards bring every kind of news, so this one has to, or some would go unchecked.
  if seed == 24 {
    changes =
      book.almanac.sayings.flat_map(saying => saying.history.map(milestone => milestone.change))
    expect changes.any(change => change is :amended(_)) and changes.has(:revived)
  }
}
