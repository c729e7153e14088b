import ./helpers { Spell, day, diary_of }

const moon_rain = Rule { sign: :ringed_moon, weather: :rain }
const quiet = Spell { signs: [], then: :fair, times: 12 }

test "she finds a pair whose signs mean little apart" {
  diary = diary_of([
    Spell { signs: [:low_swallows, :ringed_moon], then: :rain, times: 5 },
    Spell { signs: [:low_swallows], then: :fair, times: 5 },
    Spell { signs: [:ringed_moon], then: :fair, times: 5 },
  ])
  expect discover(diary, day(0), [], [])
    == Rule { sign: :low_swallows, partner: :sign(:ringed_moon), weather: :rain }
}

test "she prefers one sign to a pair that's no better, and doesn't repeat herself" {
  diary = diary_of([Spell { signs: [:ringed_moon], then: :rain, times: 4 }, quiet])
  expect discover(diary, day(0), [], []) == moon_rain
  expect discover(diary, day(0), [moon_rain], [moon_rain]) is none
}

test "of several combinations that would do, she takes the best" {
  diary = diary_of([
    Spell { signs: [:ringed_moon, :low_swallows], then: :rain, times: 9 },
    Spell { signs: [:ringed_moon], then: :fair, times: 2 },
    quiet,
  ])
  expect merit(moon_rain, [], diary) is not none
  expect discover(diary, day(0), [], []) == Rule { sign: :low_swallows, weather: :rain }
}

test "a couplet isn't made afresh without its exceptions" {
  diary = diary_of([Spell { signs: [:ringed_moon], then: :rain, times: 4 }, quiet])
  retired = Rule { ..moon_rain, exceptions: [:sign(:north_wind)] }
  expect discover(diary, day(0), [], [retired]) != moon_rain
}

test "three hits make no saying, and nor does weather that never changes" {
  few = diary_of([Spell { signs: [:ringed_moon], then: :rain, times: 3 }, quiet])
  sodden = diary_of([Spell { signs: [:ringed_moon], then: :rain, times: 30 }])
  expect discover(each(few, sodden, Diary {}), day(0), [], []) is none
}

test "a saying has to be right 72% of the time" {
  (hits, misses, is_enough) = each((18, 7, true), (23, 9, false), (5, 2, false))
  diary = diary_of([
    Spell { signs: [:ringed_moon], then: :fair, times: misses },
    Spell { signs: [:ringed_moon], then: :rain, times: hits },
    Spell { ..quiet, times: 100 },
  ])
  expect (discover(diary, day(2 * misses), [], []) == moon_rain) == is_enough
}

test "a saying can be made after three misses running, but not after four" {
  (misses, is_enough) = each((3, true), (4, false))
  diary = diary_of([
    Spell { signs: [:ringed_moon], then: :rain, times: 18 },
    Spell { signs: [:ringed_moon], then: :fair, times: misses },
    Spell { ..quiet, times: 100 },
  ])
  expect discover(diary, day(0), [], []) == if is_enough { moon_rain } else { none }
}

// Four hits are 2.45 standard deviations above a guess of 4 in 10, and 2.24 above one of 4 in 9.
test "a saying has to clearly beat guessing" {
  (fair_days, is_enough) = each((6, true), (5, false))
  diary = diary_of([
    Spell { signs: [:ringed_moon], then: :rain, times: 4 },
    Spell { ..quiet, times: fair_days },
  ])
  expect (discover(diary, day(0), [], []) == moon_rain) == is_enough
}

test "a saying has to earn its place on days that no other for its weather covers" {
  (alone, is_enough) = each((4, true), (3, false))
  diary = diary_of([
    Spell { signs: [:ringed_moon, :red_dawn], then: :rain, times: 5 },
    Spell { signs: [:ringed_moon], then: :rain, times: alone },
    quiet,
  ])
  dawn = Rule { sign: :red_dawn, weather: :rain }
  expect (merit(moon_rain, [dawn], diary) is not none) == is_enough
  expect merit(moon_rain, [Rule { ..dawn, weather: :frost }], diary) is not none
}

test "the exception is the omen of the failed day that excuses the most" {
  best: lore.Sign = each(:north_wind, :heavy_dew)
  diary = diary_of([
    Spell { signs: [:ringed_moon, :heavy_dew, :north_wind], then: :fair, times: 2 },
    Spell { signs: [:ringed_moon, best], then: :frost },
    Spell { signs: [:ringed_moon, :hill_mist], then: :fair, times: 4 },
    Spell { signs: [:ringed_moon], then: :rain, times: 6 },
  ])
  expect amend(moon_rain, diary, day(0))?.exceptions == [:sign(best)]
}

test "a season can be an exception" {
  diary = diary_of([
    Spell { signs: [:ringed_moon], then: :rain, times: 46 },
    Spell { signs: [:ringed_moon], then: :fair, times: 2 },
  ])
  expect amend(moon_rain, diary, day(94))?.exceptions == [:season(:summer)]
}

test "an omen that came with as many hits as misses is no exception" {
  diary = diary_of([
    Spell { signs: [:ringed_moon, :north_wind], then: :fair, times: 2 },
    Spell { signs: [:ringed_moon, :north_wind], then: :rain, times: 2 },
    Spell { signs: [:ringed_moon], then: :rain, times: 6 },
  ])
  expect amend(moon_rain, diary, day(0)) is none
}

test "an exception that leaves the share of hits as it was isn't added" {
  diary = diary_of([
    Spell { signs: [:ringed_moon, :north_wind], then: :fair, times: 3 },
    Spell { signs: [:ringed_moon, :north_wind], then: :rain },
    Spell { signs: [:ringed_moon], then: :fair, times: 12 },
    Spell { signs: [:ringed_moon], then: :rain, times: 4 },
  ])
  expect amend(moon_rain, diary, day(0)) is none
}
