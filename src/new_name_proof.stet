// The proof that giving a sign a new name changes no tally and no forecast.
import time { Date }
import ./diary { Diary, Entry, is_entry_renamed, is_renamed }
import ./lore { Renaming, Sign }
import ./revision { Revision }
import ./rule { Rule, fits, hits_in, misses_in }

// Whether two rules foretell the same weather on the same days, and have the same tally.
pub spec fn speak_alike(before: Rule, after: Rule, earlier: Diary, diary: Diary) -> Bool {
  after.weather == before.weather
    and hits_in(diary, after) == hits_in(earlier, before)
    and misses_in(diary, after) == misses_in(earlier, before)
    and every date: Date {
      fits(after, date, diary.page(date)) == fits(before, date, earlier.page(date))
    }
}

spec fn names(rule: Rule, sign: Sign) -> Bool {
  rule.sign == sign or rule.partner == :sign(sign) or rule.exceptions.has(:sign(sign))
}

// Whether `renaming` joins no two signs in this rule and diary.
spec fn keeps_apart(renaming: Renaming, rule: Rule, diary: Diary) -> Bool {
  renaming.to == renaming.from
    or (not names(rule, renaming.to)
      and every date: Date { not diary.page(date).signs.has(renaming.to) })
}

pub spec fn is_only_wording(revision: Revision, rule: Rule) -> Bool {
  revision is :renamed(renaming, earlier) and keeps_apart(renaming, rule, earlier)
}

proof fn fits_alike(rule: Rule, renaming: Renaming, date: Date, before: Entry, after: Entry) {
  require is_entry_renamed(before, after, renaming)
  require renaming.to == renaming.from
    or not (before.signs.has(renaming.to) or names(rule, renaming.to))
  claim fits(rule.renamed(renaming), date, after) == fits(rule, date, before)

  prove if fits(rule, date, before) { after.shows(date, :sign(rule.renamed(renaming).sign)) }
}

pub proof fn new_name_is_only_wording(
  rule: Rule,
  renaming: Renaming,
  earlier: Diary,
  diary: Diary,
) {
  require is_renamed(earlier, diary, renaming), diary.entries.keys() == earlier.entries.keys()
  claim if keeps_apart(renaming, rule, earlier) {
    rule.clashes_after(renaming).is_empty()
      and speak_alike(rule, rule.renamed(renaming), earlier, diary)
      and every eve: Date {
        rule.renamed(renaming).verdict(diary, eve) == rule.verdict(earlier, eve)
      }
  }

  if not keeps_apart(renaming, rule, earlier) { return }
  renamed = rule.renamed(renaming)
  prove every date: Date {
    fits(renamed, date, diary.page(date)) == fits(rule, date, earlier.page(date))
  } by {
    fits_alike(rule, renaming, date, earlier.page(date), diary.page(date))
  }

  prove every eve: Date { diary.weather_after(eve) == earlier.weather_after(eve) }
  tallied_alike(rule, renamed, earlier, diary)
}

proof fn tallied_alike(before: Rule, after: Rule, earlier: Diary, diary: Diary) {
  require diary.entries.keys() == earlier.entries.keys(), after.weather == before.weather
  require every date: Date {
    fits(after, date, diary.page(date)) == fits(before, date, earlier.page(date))
  }

  require every eve: Date { diary.weather_after(eve) == earlier.weather_after(eve) }
  claim hits_in(diary, after) == hits_in(earlier, before)
  claim misses_in(diary, after) == misses_in(earlier, before)

  dates = diary.entries.keys()
  prove hits_in(diary, after) == dates.count(
    eve => fits(after, eve, diary.page(eve)) and diary.weather_after(eve) == after.weather
  )
  prove hits_in(earlier, before) == dates.count(
    eve => fits(before, eve, earlier.page(eve)) and earlier.weather_after(eve) == before.weather
  )
  prove misses_in(diary, after) == dates.count(
    eve => fits(after, eve, diary.page(eve))
      and diary.weather_after(eve) is some(came)
      and came != after.weather
  )
  prove misses_in(earlier, before) == dates.count(
    eve => fits(before, eve, earlier.page(eve))
      and earlier.weather_after(eve) is some(came)
      and came != before.weather
  )
}
