// Builds dates and diaries for the other tests.
import time { Date }
import ./almanac { Almanac }
import ./diary { Diary, Entry }
import ./lore { Sign, Taught, Weather }

// Day 0 is the first of spring.
pub fn day(number: Int) -> Date {
  Date { year: 2026, month: 3, day: 1 }.plus_days(number) else panic("a test's day is in range")
}

// Signs that someone might teach her, in the order taught. Their names take many shapes.
pub const my_signs: List<Sign> = [
  :taught(Taught { rank: 0, name: "rooks" }),
  :taught(Taught { rank: 1, name: "a sundog" }),
  :taught(Taught { rank: 2, name: "closed pine cones" }),
  :taught(Taught { rank: 3, name: "my shoulder feeling tiresome" }),
]

// Some signs, the weather that followed them, and how many times that happened.
pub data Spell { signs: List<Sign>, then: Weather, times: Int = 1 }

// Gives each time two entries of its own: one for the signs, and one for the weather after.
pub fn entries_of(spells: [Spell]) -> List<Entry> {
  var entries = List<Entry>()
  for spell in spells {
    for _ in 0..spell.times {
      entries.push(Entry { signs: spell.signs })
      entries.push(Entry { weather: spell.then })
    }
  }

  entries
}

pub fn diary_of(spells: [Spell]) -> Diary {
  var diary = Diary {}
  for number, entry in entries_of(spells) { diary.entries[day(number)] = entry }
  diary
}

fn almanac_of(spells: [Spell]) -> Almanac {
  var almanac = Almanac()
  for number, entry in entries_of(spells) { _ = almanac.write(day(number), entry) }
  almanac
}

// Has one saying: a ringed moon means rain, except in a north wind.
pub fn amended_almanac() -> Almanac {
  almanac_of([
    Spell { signs: [], then: :fair, times: 10 },
    Spell { signs: [:ringed_moon], then: :rain, times: 4 },
    Spell { signs: [:ringed_moon, :north_wind], then: :fair, times: 2 },
    Spell { signs: [:ringed_moon], then: :frost },
  ])
}

// Has five sayings, of which the first is retired. Day 110 has the signs of them all.
pub fn crowded_almanac() -> Almanac {
  var almanac = almanac_of([
    Spell { signs: [], then: :fair, times: 20 },
    Spell { signs: [:red_dawn], then: :rain, times: 4 },
    Spell { signs: [:red_dawn], then: :fair, times: 3 },
    Spell { signs: [:ringed_moon], then: :rain, times: 4 },
    Spell { signs: [:bright_stars], then: :frost, times: 5 },
    Spell { signs: [:low_swallows], then: :rain, times: 12 },
    Spell { signs: [:low_swallows], then: :fair },
    Spell { signs: [:flying_geese], then: :frost, times: 4 },
  ])
  _ = almanac.write(day(110), Entry { signs: almanac.sayings.map(saying => saying.rule.sign) })
  almanac
}
