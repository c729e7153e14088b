// Mornings spent in the simulated orchard.
import zone
import ./almanac { Almanac }
import ./diary { Entry }
import ./judging { Event }
import ./orchard { Orchard }
import ./reply { Reply }
import ./scenery
import ./voice

// Each day of a stay recounts the diary, so a slip of the finger could otherwise take hours.
const max_stay = 366

// The grower notes the weather herself, and leaves the signs to her visitor.
fn note_weather(edit almanac: Almanac, orchard: Orchard) -> List<Event> {
  entry = Entry { ..almanac.diary.page(orchard.today), weather: orchard.morning().weather }
  almanac.write(orchard.today, entry)
}

// Today's entry, with every sign that there is to see.
pub fn full_entry(almanac: Almanac, orchard: Orchard) -> Entry {
  var entry = almanac.diary.page(orchard.today)
  for sign in orchard.morning().signs { entry.signs.push_unique(sign) }
  entry
}

pub fn first_almanac(orchard: Orchard) -> Almanac {
  var almanac = Almanac()
  _ = note_weather(edit almanac, orchard)
  almanac
}

pub fn look(edit reply: Reply, orchard: Orchard) {
  morning = orchard.morning()
  weather = morning.weather else panic("the orchard has weather every day")
  reply.pause()
  reply.line("~ {zone.format("%A %-d %B %Y", orchard.today.start_of_day())} ~")
  reply.say(scenery.describe(orchard.today, weather, morning.signs))
  reply.pause()
}

const calendar_ends = "\"My calendar doesn't go that far.\""

// Returns to the orchard `days` later. The days between get no entry.
pub fn come_back(edit reply: Reply, edit almanac: Almanac, edit orchard: Orchard, days: Int) {
  orchard.today = orchard.today.plus_days(days) else return reply.say(calendar_ends)
  if days > 1 {
    reply.say("The diary lies shut for {(days - 1).with_noun("day", "days")}.")
  }

  look(edit reply, orchard)
  for event in note_weather(edit almanac, orchard) { voice.react(edit reply, almanac, event) }
}

// Notes every sign for `days` days, and reports only what changes the almanac.
pub fn stay(edit reply: Reply, edit almanac: Almanac, edit orchard: Orchard, days: Size) {
  if days > max_stay {
    return reply.say("\"Stay {max_stay} days at most, and then ask me again.\"")
  }

  last = orchard.today.plus_days(days) else return reply.say(calendar_ends)

  var forecasts = 0, right = 0
  for morrow in orchard.today.through(last)[1..] {
    // Today's signs can't test a saying until tomorrow has been written.
    _ = almanac.write(orchard.today, full_entry(almanac, orchard))
    foretold =
      almanac.forecast(orchard.today).first().map(best => almanac.sayings[best].rule.weather)
    orchard.today = morrow
    if foretold is not none { forecasts += 1 }
    if foretold == orchard.morning().weather { right += 1 }

    for event in note_weather(edit almanac, orchard) {
      if event.outcome is :confirmed | :defended { continue }
      reply.line("{morrow}")
      voice.react(edit reply, almanac, event)
    }
  }

  score = if forecasts == 0 { "" } else { ", and {right} came true" }
  reply.say(
    "In {days.with_noun("day", "days")} she made {forecasts.with_noun("forecast", "forecasts")}{score}."
  )
  look(edit reply, orchard)
}
