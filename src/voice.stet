// What the grower says as her sayings are tested, and when she forecasts.
import time { Date }
import ./almanac { Almanac }
import ./judging { Event }
import ./reply { Reply }
import ./rule { Rule, Tally }
import ./search { fatal_run }
import ./verse { states }

const inspirations: List<Text> = [
  "She runs a thumb down the diary, and starts to hum.",
  "She sets down her pruning knife, and her lips move.",
  "She leafs back through the pages, tapping out a beat.",
]

const boasts: List<Text> = ["Didn't I tell you?", "Just as I said.", "There, now.", "Hah!"]

const defences: List<Text> = [
  "One bruised peach doesn't spoil the tree.",
  "The saying's sound. It's the sky that got it wrong.",
  "I'll not fell a tree for one bad summer.",
  "Even the church clock is out now and then.",
]

pub fn tally_text(tally: Tally) -> Text {
  "{tally.hits.with_noun("hit", "hits")}, {tally.misses.with_noun("miss", "misses")}"
}

// Whether `lines` state `rule`, and the words just before them named the saying at `position`.
spec fn is_under_number(lines: [Text], rule: Rule, position: Size) -> Bool {
  states(lines, rule)
    and last Reply.say(_, prose) returned _
    and prose.contains("No. {position + 1}")
}

pub spec fn is_under_its_number(lines: [Text], almanac: Almanac, position: Size) -> Bool {
  is_under_number(lines, almanac.sayings[position].rule, position)
}

// Casts `rule` in the style of the saying at `position`.
fn verse_at(almanac: Almanac, position: Size, rule: Rule) -> List<Text> {
  claim states(result, rule)

  earlier = almanac.sayings[..position].map(saying => saying.rule)
  verse.compose(rule, verse.style_after(earlier, rule))
}

pub fn verse_of(almanac: Almanac, position: Size) -> List<Text> {
  claim states(result, almanac.sayings[position].rule)

  verse_at(almanac, position, almanac.sayings[position].rule)
}

pub fn record_of(almanac: Almanac, position: Size) -> Text {
  tally_text(almanac.sayings[position].rule.tally(almanac.diary))
}

fn pick(phrases: [Text], turn: Int) -> Text { phrases[turn % phrases.size] }

// Call this before the almanac changes again, since it quotes the tally as it now stands.
pub fn react(edit reply: Reply, almanac: Almanac, event: Event) {
  claim before Reply.quote(_, lines) {
    if event.outcome is :shortened(_, left) {
      is_under_number(lines, left, event.position)
    } else {
      is_under_its_number(lines, almanac, event.position)
    }
  }

  // A saying that she has shortened may have been amended since, which is news of its own.
  rule = if event.outcome is :shortened(_, left) {
    left
  } else {
    almanac.sayings[event.position].rule
  }

  tally = rule.tally(almanac.diary)
  (name, record) = ("No. {event.position + 1}", tally_text(tally))
  foretold = "{name} foretold {rule.weather.label()}"
  (action, speech): (Text, Text) = match event.outcome {
    :made => (pick(inspirations, event.position), "A new saying! {name}: {record}.")
    :confirmed => ("{foretold}.", "{pick(boasts, tally.hits)} That's {record}.")
    :defended => (
      "{foretold}, and missed. She finds no exception, but stands by it.",
      "{pick(defences, tally.trials())} It has {record}.",
    )
    :amended(before) => (
      "{foretold}, and missed. She searches the diary, and stabs a finger at it.",
      "There's the catch! It had {tally_text(before)}. With one more line it has {record}.",
    )
    :shortened(struck, _) => (
      "She rids {name} of {struck.map(omen => "its exception for {omen.label()}").join(" and ")}.",
      "Dead wood, and off it comes. That leaves {record}.",
    )
    :retired(:poor_record) => ("She retires {name}.", "{record}. That's no saying, that's gossip.")
    :retired(:run_of_misses) =>
      ("She retires {name}.", "Wrong {fatal_run} times running. It has had its day, at {record}.")
    :revived => ("She inks {name} back in.", "I was hasty. It has {record} now.")
  }

  reply.say("{action} \"{speech}\"")
  if event.outcome is not :confirmed | :defended {
    reply.quote(verse_at(almanac, event.position, rule))
  }
}

pub fn forecast(edit reply: Reply, almanac: Almanac, today: Date) {
  claim before Reply.quote(_, lines) {
    almanac.forecast(today).first() is some(leader) and is_under_its_number(lines, almanac, leader)
  }

  positions = almanac.forecast(today)
  best = positions.first() else return reply.say(
    if almanac.diary.page(today).signs.is_empty() {
      "\"With no signs down for today, I've nothing to go on.\""
    } else if almanac.sayings.is_empty() {
      "\"I've no sayings yet. Bring me a few weeks of mornings.\""
    } else {
      "\"None of my sayings fits today, and I don't guess.\""
    }
  )

  weather = almanac.sayings[best].rule.weather
  reply.say(
    "\"Look for {weather.label()} tomorrow. No. {best + 1} says so, and it has {record_of(almanac, best)}.\""
  )
  reply.quote(verse_of(almanac, best))
  for position in positions[1..] {
    other = almanac.sayings[position].rule.weather
    opinion = if other == weather { "agrees" } else { "says {other.label()}, but she overrules it" }
    reply.say("No. {position + 1} {opinion} ({record_of(almanac, position)}).")
  }
}
