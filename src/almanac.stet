// The diary and the sayings together. Every change to either goes through `write` or `rename`.
import json { Json }
import time { Date }
import ./diary { Diary, Entry, is_renamed }
import ./fairness { follow_rename, follow_write, newcomer_may_join }
import ./judging { Event, coin, first_due_back, is_due_back, reconsider_all }
import ./lore { Renaming, Sign }
import ./new_name_proof { speak_alike }
import ./revision { Writing }
import ./rule { Rule, fits }
import ./saying { Saying }

// A saying is never removed, so its position identifies it.
pub type Almanac { pub readonly diary: Diary = Diary {}, pub readonly sayings: List<Saying> = [] }
  claim every method except [rename] { follow_write(old @sayings, @sayings, old @diary, @diary) }

pub Almanac is Json

// Whether a day has `sign`, or a saying has it in its rule or its history.
pub spec fn is_in_use(sign: Sign, almanac: Almanac) -> Bool {
  (any _, entry in almanac.diary.entries { entry.signs.has(sign) })
    or any saying in almanac.sayings {
      saying.rule.sign == sign
        or saying.rule.partner == :sign(sign)
        or saying.rule.exceptions.has(:sign(sign))
        or any milestone in saying.history {
          milestone.change == :amended(:sign(sign)) or milestone.change == :rid_of(:sign(sign))
        }
    }
}

pub fn Almanac.new() -> Almanac { Almanac {} }

// The days whose forecasts may turn out differently once `date` has this entry.
fn affected_eves(diary: Diary, date: Date, entry: Entry) -> List<Date> {
  was = diary.page(date)
  var eves = List<Date>()
  if entry.weather != was.weather and date.plus_days(-1) is some(eve) { eves.push(eve) }
  if entry.signs != was.signs { eves.push(date) }
  eves
}

// The latest day that she has heard of. A change to a saying is dated by this, so that correcting
// an old entry can't backdate it.
fn Almanac.latest_day(self) -> Date? {
  var latest: Date? = none
  for written, _ in @diary.entries { latest = max(latest else written, written) }

  // A day may have been rubbed out since it changed a saying.
  for saying in @sayings {
    for milestone in saying.history { latest = max(latest else milestone.date, milestone.date) }
  }

  latest
}

// Replaces a day's entry, and returns what the grower makes of that.
pub fn Almanac.write(edit self, date: Date, entry: Entry) -> List<Event> {
  claim @diary.page(date) == entry
  claim every other: Date {
    other == date or @diary.entries.get(other) == (old @diary).entries.get(other)
  }

  now = max(@latest_day() else date, date)
  eves = affected_eves(@diary, date, entry)
  writing = Writing { eves, excerpt: @diary.around(date), earlier: proof_only(@diary) }
  @diary.put(date, entry)
  prove writing.leads_to(@diary)

  var (events, changed_eves) = reconsider_all(edit @sayings, :written(writing), @diary, now)
  prove follow_write(old @sayings, @sayings, old @diary, @diary)

  // What a struck exception changed on other days is put down to the days at hand.
  for edit changed in changed_eves {
    if not changed.all(eve => eves.has(eve)) { changed = eves }
  }

  // Each day at hand brings in one saying at most.
  for eve in eves {
    invariant follow_write(old @sayings, @sayings, old @diary, @diary)

    spec judged = @sayings
    if first_due_back(@sayings, @diary, eve, changed_eves) is some(position) {
      @sayings[position].revive(now)
      prove follow_write(old @sayings, @sayings, old @diary, @diary)
      events.push(Event { position, outcome: :revived })
    } else if coin(edit @sayings, @diary, now, eve) is some(event) {
      proof newcomer_may_join(old @sayings, judged, @sayings, old @diary, @diary)
      events.push(event)
    }
  }

  events
}

// Puts one sign in place of another, in every day and every saying, and returns what the grower
// makes of that. It's one correction, which brings no new saying.
pub fn Almanac.rename(edit self, renaming: Renaming, today: Date) -> List<Event> {
  claim is_renamed(old @diary, @diary, renaming)
  claim follow_rename(old @sayings, @sayings, renaming, old @diary, @diary)

  // A new name changes only wording: there's no news, and every tally and forecast is as it was.
  spec is_new_name = renaming.to == renaming.from or not is_in_use(renaming.to, old self)
  claim if is_new_name {
    result.is_empty() and every position, saying in @sayings {
      saying.is_retired == (old @sayings)[position].is_retired
        and speak_alike((old @sayings)[position].rule, saying.rule, old @diary, @diary)
    }
  }

  now = @latest_day() else today
  earlier = @diary
  @diary.rename(renaming)

  var (events, changed_eves) =
    reconsider_all(edit @sayings, :renamed(renaming, earlier), @diary, now)
  for position, changed in changed_eves {
    invariant follow_rename(old @sayings, @sayings, renaming, old @diary, @diary)

    if not changed.is_empty() and is_due_back(@sayings, position, @diary) {
      @sayings[position].revive(now)
      events.push(Event { position, outcome: :revived })
    }
  }

  events
}

// The positions of the sayings that speak of the day after `date`, the most trusted first.
pub fn Almanac.forecast(self, date: Date) -> List<Size> {
  claim every position in result { position < @sayings.size }
  claim every position in 0..@sayings.size {
    result.has(position)
      == (not @sayings[position].is_retired
        and fits(@sayings[position].rule, date, @diary.page(date)))
  }

  entry = @diary.page(date)
  var positions = List<Size>()
  for position, saying in @sayings {
    if not saying.is_retired and saying.rule.applies(date, entry) { positions.push(position) }
  }

  positions.sorted_by(position => -trust(@sayings[position].rule, @diary))
}

// The share of hits, with one hit and one miss thrown in so that 19 of 20 outranks 4 of 4.
fn trust(rule: Rule, diary: Diary) -> F64 {
  tally = rule.tally(diary)
  F64(tally.hits + 1) / F64(tally.trials() + 2)
}
