// What was seen, day by day.
import time { Date }
import ./lore { Omen, Renaming, Sign, Weather, season_of }

// The weather is that of the entry's own day, so it tests the signs of the day before.
pub data Entry { signs: List<Sign> = [], weather: Weather? = none }

// The entries are in no particular order.
pub data Diary { entries: Map<Date, Entry> = Map() }

pub fn Entry.shows(self, date: Date, omen: Omen) -> Bool {
  match omen {
    :sign(sign) => @signs.has(sign)
    :season(season) => season_of(date) == season
  }
}

// The weather of the very next day, if it was written down.
pub fn Diary.weather_after(self, eve: Date) -> Weather? {
  claim every date, later in @entries {
    if date.day_number() == eve.day_number() + 1 { result == later.weather }
  }

  // No other day's weather stands in for a day with no entry.
  claim result is none or any date, _ in @entries { date.day_number() == eve.day_number() + 1 }

  morrow = try eve.plus_days(1)
  entry = try @entries.get(morrow)
  entry.weather
}

// A day's entry, or a blank one if it has none.
pub fn Diary.page(self, date: Date) -> Entry { @entries.get(date) else Entry {} }

// The diary without the days after `last`.
pub fn Diary.up_to(self, last: Date) -> Diary {
  claim every date: Date {
    result.entries.get(date) == if date <= last { @entries.get(date) } else { none }
  }

  Diary { entries: @entries.filter((date, _) => date <= last) }
}

// The diary with only `date`, and the days on either side of it.
pub fn Diary.around(self, date: Date) -> Diary {
  claim every day: Date {
    if -1 <= day.day_number() - date.day_number() <= 1 {
      result.entries.get(day) == @entries.get(day)
    }
  }

  var entries = Map<Date, Entry>()
  for offset in [-1, 0, 1] {
    day = date.plus_days(offset) else continue
    if @entries.get(day) is some(entry) { entries[day] = entry }
  }

  Diary { entries }
}

// A blank entry leaves the day with none.
pub fn Diary.put(edit self, date: Date, entry: Entry) {
  if entry == Entry {} { _ = @entries.swap_remove(date) } else { @entries[date] = entry }
}

// Whether a day that had the old sign has the new one in its place, and is otherwise as it was.
pub spec fn is_entry_renamed(before: Entry, after: Entry, renaming: Renaming) -> Bool {
  after.weather == before.weather and every sign: Sign {
    after.signs.has(sign)
      == if sign == renaming.to {
        before.signs.has(sign) or before.signs.has(renaming.from)
      } else {
        before.signs.has(sign) and sign != renaming.from
      }
  }
}

pub spec fn is_renamed(earlier: Diary, diary: Diary, renaming: Renaming) -> Bool {
  every date: Date {
    diary.entries.has(date) == earlier.entries.has(date)
      and is_entry_renamed(earlier.page(date), diary.page(date), renaming)
  }
}

// A day that had both signs is left with one.
fn Entry.rename(edit self, renaming: Renaming) {
  claim is_entry_renamed(old self, self, renaming)

  if not @signs.has(renaming.from) { return }
  var signs = List<Sign>()
  for sign in @signs { signs.push_unique(sign.renamed(renaming)) }
  @signs = signs
}

pub fn Diary.rename(edit self, renaming: Renaming) {
  claim is_renamed(old self, self, renaming)
  claim @entries.keys() == (old @entries).keys()

  for _, edit entry in @entries { entry.rename(renaming) }
}
