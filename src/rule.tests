import ./helpers { Spell, day, diary_of }

const moon_rain = Rule { sign: :ringed_moon, weather: :rain }

test "a rule is tried only on days with all its omens and none of its exceptions" {
  diary = diary_of([
    Spell { signs: [:ringed_moon, :low_swallows], then: :rain, times: 3 },
    Spell { signs: [:ringed_moon, :north_wind], then: :frost, times: 2 },
    Spell { signs: [:ringed_moon], then: :fair },
    Spell { signs: [:low_swallows], then: :rain },
  ])
  expect moon_rain.tally(diary) == Tally { hits: 3, misses: 3 }
  expect Rule { ..moon_rain, partner: :sign(:low_swallows) }.tally(diary) == Tally { hits: 3 }
  expect Rule { ..moon_rain, partner: :season(:winter) }.tally(diary) == Tally {}
  expect Rule { ..moon_rain, exceptions: [:sign(:north_wind)] }.tally(diary)
    == Tally { hits: 3, misses: 1 }
  expect Rule { ..moon_rain, exceptions: [:season(:spring)] }.tally(diary) == Tally {}
}

test "a day with no entry, or no weather, is neither a hit nor a miss" {
  var diary = Diary {}
  diary.entries[day(2)] = Entry { weather: each(Weather.all) }
  diary.entries[day(0)] = Entry { signs: [:ringed_moon], weather: :rain }
  expect moon_rain.tally(diary) == Tally {}

  diary.entries[day(1)] = Entry { signs: [:heavy_dew] }
  expect moon_rain.verdict(diary, day(0)) == :neither

  diary.entries[day(1)] = Entry { weather: :rain }
  expect moon_rain.tally(diary) == Tally { hits: 1 }
}

test "the calendar's last day has no morrow" {
  var diary = Diary {}
  diary.entries[Date { year: 9999, month: 12, day: 31 }] = Entry { signs: [:ringed_moon] }
  expect moon_rain.tally(diary) == Tally {}
}
