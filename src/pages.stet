// The almanac and the diary, laid out for reading.
import time { Date }
import ./almanac { Almanac }
import ./diary { Diary }
import ./reply { Reply }
import ./rule { Rule, Verdict }
import ./saying { Change }
import ./voice { is_under_its_number, record_of, tally_text, verse_of }

pub fn entry_text(diary: Diary, date: Date) -> Text {
  entry = diary.entries.get(date) else return "{date}: no entry"
  var parts = entry.signs.map(sign => sign.label())
  if entry.weather is some(weather) { parts.insert(0, weather.name) }
  "{date}: {parts.join(", ")}"
}

// These lines aren't wrapped, so that they can be typed back in as notes.
pub fn latest_entries(edit reply: Reply, diary: Diary, count: Size) {
  if diary.entries.is_empty() { return reply.say("The diary is empty.") }
  dates = diary.entries.keys().sorted()
  for date in dates.last_items(count) { reply.line(entry_text(diary, date)) }
}

fn one_saying(edit reply: Reply, almanac: Almanac, position: Size) {
  claim before Reply.quote(_, lines) { is_under_its_number(lines, almanac, position) }

  standing = if almanac.sayings[position].is_retired { " (retired)" } else { "" }
  reply.say("No. {position + 1}{standing}: {record_of(almanac, position)}")
  reply.quote(verse_of(almanac, position))
}

pub fn all_sayings(edit reply: Reply, almanac: Almanac) {
  claim before Reply.quote(_, lines) {
    any position in 0..almanac.sayings.size { is_under_its_number(lines, almanac, position) }
  }

  if almanac.sayings.is_empty() { return reply.say("The almanac has no sayings yet.") }
  for is_retired in [false, true] {
    for position, saying in almanac.sayings {
      if saying.is_retired == is_retired { one_saying(edit reply, almanac, position) }
    }
  }
}

fn rule_text(rule: Rule) -> Text {
  partner = if rule.partner is some(omen) { "{omen.label()} and " } else { "" }
  exceptions = rule.exceptions.map(omen => omen.label()).join(" or ")
  ending = if exceptions.is_empty() { "" } else { ", except with {exceptions}" }
  "{rule.weather.label()} the day after {partner}{rule.sign.label()}{ending}"
}

fn change_text(change: Change) -> Text {
  match change {
    :made => "made"
    :amended(omen) => "amended for {omen.label()}"
    :rid_of(omen) => "rid of its exception for {omen.label()}"
    :retired => "retired"
    :revived => "brought back"
  }
}

// A saying's rule and history, and every day behind its tally.
pub fn evidence(edit reply: Reply, almanac: Almanac, position: Size) {
  claim before Reply.quote(_, lines) { is_under_its_number(lines, almanac, position) }

  saying = almanac.sayings[position]
  one_saying(edit reply, almanac, position)
  reply.say("The rule: {rule_text(saying.rule)}.")
  if not saying.rule.exceptions.is_empty() {
    couplet = saying.rule.couplet()
    reply.say("The couplet alone would have {tally_text(couplet.tally(almanac.diary))}.")
  }

  for milestone in saying.history {
    reply.say("On {milestone.date} it was {change_text(milestone.change)}.")
  }

  tried = saying.rule.tried_on(almanac.diary)
  for (verdict, heading) in [(Verdict.hit, "Hits"), (Verdict.miss, "Misses")] {
    eves = tried.filter(eve => saying.rule.verdict(almanac.diary, eve) == verdict)
    if eves.is_empty() { continue }
    reply.pause()
    reply.say("{heading}, by the day of the signs: {eves.map(eve => "{eve}").join(" ")}")
  }
}
