// The diary and the sayings together. Every change to either goes through `write` or `rename`.
import json { Json }
import time { Date }
import ./diary { Diary, Entry, is_renamed }
import ./fairness { follow_rename, follow_write, is_worthy_newcomer }
import ./judging { Event, reconsider_all }
import ./lore { Renaming, Sign }
import ./revision { Writing }
import ./rewording { speak_alike }
import ./rule { Rule, fits }
import ./saying { Milestone, Saying, has_recovered, newcomer_is_worth_keeping }
import ./search { deserves_retiring, revival_run }

// A saying is never removed, so its position identifies it.
pub type Almanac { pub readonly diary: Diary = Diary {}, pub readonly sayings: List<Saying> = [] }
  claim every method except [rename] { follow_write(old @sayings, @sayings, old @diary, @diary) }

pub Almanac is Json

// Whether a day has `sign`, or a saying has it in its rule or its history.
pub spec fn is_in_use(sign: Sign, almanac: Almanac) -> Bool {
  (any _, entry in almanac.diary.entries { entry.signs.has(sign) })
    or any saying in almanac.sayings {
      saying.rule.sign == sign
        or saying.rule.partner == :sign(sign)
        or saying.rule.exceptions.has(:sign(sign))
        or any milestone in saying.history {
          milestone.change == :amended(:sign(sign)) or milestone.change == :rid_of(:sign(sign))
        }
    }
}

pub fn Almanac.new() -> Almanac { Almanac {} }

// The days whose forecasts may turn out differently once `date` has this entry.
fn affected_eves(diary: Diary, date: Date, entry: Entry) -> List<Date> {
  was = diary.page(date)
  var eves = List<Date>()
  if entry.weather != was.weather and date.plus_days(-1) is some(eve) { eves.push(eve) }
  if entry.signs != was.signs { eves.push(date) }
  eves
}

// No day comes before this one.
const first_day = Date { year: 0, month: 1, day: 1 }

// The latest day that she has heard of, counting `date`. A change to a saying is dated by this, so
// that correcting an old entry can't backdate it.
fn Almanac.latest_day(self, date: Date) -> Date {
  var latest = date
  for written, _ in @diary.entries { latest = max(latest, written) }

  // A day may have been rubbed out since it changed a saying.
  for saying in @sayings {
    for milestone in saying.history { latest = max(latest, milestone.date) }
  }

  latest
}

// Replaces a day's entry, and returns what the grower makes of that.
pub fn Almanac.write(edit self, date: Date, entry: Entry) -> List<Event> {
  claim @diary.page(date) == entry
  claim every other: Date {
    other == date or @diary.entries.get(other) == (old @diary).entries.get(other)
  }

  now = @latest_day(date)
  eves = affected_eves(@diary, date, entry)
  writing = Writing { eves, excerpt: @diary.around(date), earlier: proof_only(@diary) }
  @diary.put(date, entry)
  prove writing.leads_to(@diary)

  var (events, changed_eves) = reconsider_all(edit @sayings, :written(writing), @diary, now)

  // What a struck exception changed on other days is put down to the days at hand.
  for edit changed in changed_eves {
    if not changed.all(eve => eves.has(eve)) { changed = eves }
  }

  for eve in eves {
    invariant follow_write(old @sayings, @sayings, old @diary, @diary)

    event = revive(edit @sayings, @diary, now, eve, changed_eves)
      else coin(edit @sayings, @diary, now, eve)
      else continue
    events.push(event)
  }

  events
}

// Puts one sign in place of another, in every day and every saying, and returns what the grower
// makes of that. It's one correction, which brings no new saying.
pub fn Almanac.rename(edit self, renaming: Renaming) -> List<Event> {
  claim is_renamed(old @diary, @diary, renaming)
  claim follow_rename(old @sayings, @sayings, renaming, old @diary, @diary)

  // A new name changes only wording: there's no news, and every tally and forecast is as it was.
  spec is_new_name = renaming.to == renaming.from or not is_in_use(renaming.to, old self)
  claim if is_new_name {
    result.is_empty() and every position, saying in @sayings {
      saying.is_retired == (old @sayings)[position].is_retired
        and speak_alike((old @sayings)[position].rule, saying.rule, old @diary, @diary)
    }
  }

  now = @latest_day(first_day)
  earlier = @diary
  @diary.rename(renaming)

  var (events, changed_eves) =
    reconsider_all(edit @sayings, :renamed(renaming, earlier), @diary, now)
  for position, changed in changed_eves {
    invariant follow_rename(old @sayings, @sayings, renaming, old @diary, @diary)

    if not changed.is_empty() and bring_back(edit @sayings, position, @diary, now) {
      events.push(Event { position, outcome: :revived })
    }
  }

  events
}

fn standing_rules(sayings: [Saying]) -> List<Rule> {
  sayings.filter_map(saying => if saying.is_retired { none } else { saying.rule })
}

fn retired_rules(sayings: [Saying]) -> List<Rule> {
  claim every saying in sayings {
    if saying.is_retired { result.has(saying.rule) }
  }

  sayings.filter_map(saying => if saying.is_retired { saying.rule } else { none })
}

spec fn is_kept_or_recovered(before: Saying, after: Saying, diary: Diary) -> Bool {
  after == before
    or (after.rule == before.rule
      and not after.is_retired
      and has_recovered(after.rule, diary)
      and not deserves_retiring(after.rule, diary))
}

// Brings back the saying at `position` if it's retired, has hit three times running, and is as good
// as a new one must be.
fn bring_back(edit sayings: List<Saying>, position: Size, diary: Diary, date: Date) -> Bool {
  claim sayings.size == (old sayings).size
  claim every at, saying in sayings { is_kept_or_recovered((old sayings)[at], saying, diary) }

  rule = sayings[position].rule
  if not sayings[position].is_retired or not rule.has_run_of(:hit, revival_run, diary) {
    return false
  }

  if search.merit(rule, standing_rules(sayings), diary) is none { return false }

  // Coming back takes more than it does to be kept.
  proof newcomer_is_worth_keeping(rule, diary)
  sayings[position].revive(date)
  true
}

// Brings back the first retired saying that `eve` bears on, and that's due. `changed_eves` has, for
// each saying, the days that have just changed its record.
fn revive(
  edit sayings: List<Saying>,
  diary: Diary,
  date: Date,
  eve: Date,
  changed_eves: [List<Date>],
) -> Event? {
  claim sayings.size == (old sayings).size
  claim every at, saying in sayings { is_kept_or_recovered((old sayings)[at], saying, diary) }

  for position, changed in changed_eves {
    if sayings[position].is_recalled_by(diary, eve, changed.has(eve))
        and bring_back(edit sayings, position, diary, date) {
      return Event { position, outcome: :revived }
    }
  }

  none
}

fn coin(edit sayings: List<Saying>, diary: Diary, date: Date, eve: Date) -> Event? {
  claim if result is none {
    sayings == old sayings
  } else {
    sayings.size == (old sayings).size + 1
      and (every position, saying in old sayings { sayings[position] == saying })
      and is_worthy_newcomer(sayings[sayings.size - 1], old sayings, diary)
  }

  rule = try search.discover(diary, eve, standing_rules(sayings), retired_rules(sayings))

  // The search asks more of a new saying than it takes to keep one.
  proof newcomer_is_worth_keeping(rule, diary)
  sayings.push(Saying { rule, history: [Milestone { date, change: :made }] })
  Event { position: sayings.size - 1, outcome: :made }
}

// The positions of the sayings that speak of the day after `date`, the most trusted first.
pub fn Almanac.forecast(self, date: Date) -> List<Size> {
  claim every position in result { position < @sayings.size }
  claim every position in 0..@sayings.size {
    result.has(position)
      == (not @sayings[position].is_retired
        and fits(@sayings[position].rule, date, @diary.page(date)))
  }

  entry = @diary.page(date)
  var positions = List<Size>()
  for position, saying in @sayings {
    if not saying.is_retired and saying.rule.applies(date, entry) { positions.push(position) }
  }

  positions.sorted_by(position => -trust(@sayings[position].rule, @diary))
}

// The share of hits, with one hit and one miss thrown in so that 19 of 20 outranks 4 of 4.
fn trust(rule: Rule, diary: Diary) -> F64 {
  tally = rule.tally(diary)
  F64(tally.hits + 1) / F64(tally.trials() + 2)
}
