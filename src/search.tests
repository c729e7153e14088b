import ./helpers { Spell, day, diary_of, my_signs }

const moon_rain = Rule { sign: :ringed_moon, weather: :rain }
const quiet = Spell { signs: [], then: :fair, times: 12 }

test "she finds a pair whose signs mean little apart" {
  diary = diary_of([
    Spell { signs: [:low_swallows, :ringed_moon], then: :rain, times: 5 },
    Spell { signs: [:low_swallows], then: :fair, times: 5 },
    Spell { signs: [:ringed_moon], then: :fair, times: 5 },
  ])
  expect discover(diary, day(0), [], [])
    == Rule { sign: :low_swallows, partner: :sign(:ringed_moon), weather: :rain }
}

test "she prefers one sign to a pair that's no better, and doesn't repeat herself" {
  diary = diary_of([Spell { signs: [:ringed_moon], then: :rain, times: 4 }, quiet])
  expect discover(diary, day(0), [], []) == moon_rain
  expect discover(diary, day(0), [moon_rain], []) is none
}

test "of several combinations that would do, she takes the best" {
  diary = diary_of([
    Spell { signs: [:ringed_moon, :low_swallows], then: :rain, times: 9 },
    Spell { signs: [:ringed_moon], then: :fair, times: 2 },
    quiet,
  ])
  expect merit(moon_rain, [], diary) is not none
  expect discover(diary, day(0), [], []) == Rule { sign: :low_swallows, weather: :rain }
}

test "a couplet isn't made afresh without its exceptions" {
  diary = diary_of([Spell { signs: [:ringed_moon], then: :rain, times: 4 }, quiet])
  retired = Rule { ..moon_rain, exceptions: [:sign(:north_wind)] }
  expect discover(diary, day(0), [], [retired]) != moon_rain
}

// Ringed moon and low swallows mean rain only together, and have hit `run` times running.
fn diary_of_pair(run: Int) -> Diary {
  hit = Spell { signs: [:ringed_moon, :low_swallows], then: :rain }
  diary_of([
    Spell { ..hit, times: 6 },
    Spell { ..hit, then: :fair },
    Spell { ..hit, times: run },
    Spell { signs: [:low_swallows], then: :fair, times: 9 },
    Spell { signs: [:ringed_moon], then: :fair, times: 9 },
  ])
}

const pair_rain = Rule { sign: :low_swallows, partner: :sign(:ringed_moon), weather: :rain }

test "a near copy of a retired saying needs three hits running" {
  shared: Sign = each(:ringed_moon, :low_swallows)
  retired = each(
    Rule { sign: shared, weather: :rain },
    Rule { sign: shared, partner: :season(:winter), weather: :rain },
    Rule { sign: :red_dawn, partner: :sign(shared), weather: :rain },
  )
  expect discover(diary_of_pair(2), day(0), [], [retired]) is none
  expect discover(diary_of_pair(3), day(0), [], [retired]) == pair_rain
}

test "other weather, or only a season or an exception in common, makes no near copy" {
  spring_moon = Rule { ..moon_rain, partner: :season(:spring) }
  retired = each(
    Rule { ..moon_rain, weather: :frost },
    Rule { ..spring_moon, sign: :red_dawn },
    Rule { sign: :red_dawn, weather: :rain, exceptions: [:sign(:ringed_moon)] },
  )
  expect discover(diary_of_pair(2), day(0), [], [retired]) == pair_rain
  expect not is_near_copy(spring_moon, retired)
}

test "she passes over a near copy for the next best" {
  diary = diary_of([
    Spell { signs: [:ringed_moon, :low_swallows], then: :rain, times: 6 },
    Spell { signs: [:ringed_moon], then: :rain, times: 6 },
    Spell { signs: [:ringed_moon, :low_swallows], then: :fair },
    Spell { ..quiet, times: 30 },
  ])
  expect discover(diary, day(0), [], []) == moon_rain
  expect discover(diary, day(0), [], [Rule { ..moon_rain, partner: :season(:winter) }])
    == Rule { sign: :low_swallows, weather: :rain }
}

test "three hits make no saying, and nor does weather that never changes" {
  few = diary_of([Spell { signs: [:ringed_moon], then: :rain, times: 3 }, quiet])
  sodden = diary_of([Spell { signs: [:ringed_moon], then: :rain, times: 30 }])
  expect discover(each(few, sodden, Diary {}), day(0), [], []) is none
}

test "a saying has to be right 72% of the time" {
  (hits, misses, is_enough) = each((18, 7, true), (23, 9, false), (5, 2, false))
  diary = diary_of([
    Spell { signs: [:ringed_moon], then: :fair, times: misses },
    Spell { signs: [:ringed_moon], then: :rain, times: hits },
    Spell { ..quiet, times: 100 },
  ])
  expect (discover(diary, day(2 * misses), [], []) == moon_rain) == is_enough
}

test "a saying can be made after three misses running, but not after four" {
  (misses, is_enough) = each((3, true), (4, false))
  diary = diary_of([
    Spell { signs: [:ringed_moon], then: :rain, times: 18 },
    Spell { signs: [:ringed_moon], then: :fair, times: misses },
    Spell { ..quiet, times: 100 },
  ])
  expect discover(diary, day(0), [], []) == if is_enough { moon_rain } else { none }
}

// Four hits are 2.45 standard deviations above a guess of 4 in 10, and 2.24 above one of 4 in 9.
test "a saying has to clearly beat guessing" {
  (fair_days, is_enough) = each((6, true), (5, false))
  diary = diary_of([
    Spell { signs: [:ringed_moon], then: :rain, times: 4 },
    Spell { ..quiet, times: fair_days },
  ])
  expect (discover(diary, day(0), [], []) == moon_rain) == is_enough
}

test "a saying has to earn its place on days that no other for its weather covers" {
  (alone, is_enough) = each((4, true), (3, false))
  diary = diary_of([
    Spell { signs: [:ringed_moon, :red_dawn], then: :rain, times: 5 },
    Spell { signs: [:ringed_moon], then: :rain, times: alone },
    quiet,
  ])
  dawn = Rule { sign: :red_dawn, weather: :rain }
  expect (merit(moon_rain, [dawn], diary) is not none) == is_enough
  expect merit(moon_rain, [Rule { ..dawn, weather: :frost }], diary) is not none
}

test "the exception is the omen of the failed day that excuses the most" {
  best: lore.Sign = each(:north_wind, :heavy_dew)
  diary = diary_of([
    Spell { signs: [:ringed_moon, :heavy_dew, :north_wind], then: :fair, times: 2 },
    Spell { signs: [:ringed_moon, best], then: :frost },
    Spell { signs: [:ringed_moon, :hill_mist], then: :fair, times: 4 },
    Spell { signs: [:ringed_moon], then: :rain, times: 6 },
  ])
  expect amend(moon_rain, diary, day(0))?.exceptions == [:sign(best)]
}

test "she passes over the best exception if the saying would still be failing with it" {
  diary = diary_of([
    Spell { signs: [:ringed_moon, :heavy_dew, :north_wind], then: :fair, times: 2 },
    Spell { signs: [:ringed_moon, :heavy_dew], then: :fair, times: 6 },
    Spell { signs: [:ringed_moon], then: :rain, times: 20 },
    Spell { signs: [:ringed_moon, :north_wind], then: :fair },
    Spell { signs: [:ringed_moon], then: :fair, times: 3 },
  ])
  expect amend(moon_rain, diary, day(0))?.exceptions == [:sign(:north_wind)]
}

test "a season can be an exception" {
  diary = diary_of([
    Spell { signs: [:ringed_moon], then: :rain, times: 46 },
    Spell { signs: [:ringed_moon], then: :fair, times: 2 },
  ])
  expect amend(moon_rain, diary, day(94))?.exceptions == [:season(:summer)]
}

test "an omen that came with as many hits as misses is no exception" {
  diary = diary_of([
    Spell { signs: [:ringed_moon, :north_wind], then: :fair, times: 2 },
    Spell { signs: [:ringed_moon, :north_wind], then: :rain, times: 2 },
    Spell { signs: [:ringed_moon], then: :rain, times: 6 },
  ])
  expect amend(moon_rain, diary, day(0)) is none
}

test "an exception that leaves the share of hits as it was isn't added" {
  diary = diary_of([
    Spell { signs: [:ringed_moon, :north_wind], then: :fair, times: 3 },
    Spell { signs: [:ringed_moon, :north_wind], then: :rain },
    Spell { signs: [:ringed_moon], then: :fair, times: 12 },
    Spell { signs: [:ringed_moon], then: :rain, times: 4 },
  ])
  expect amend(moon_rain, diary, day(0)) is none
}

// Each pair is in the order that she should prefer, and a day may have noted them in either.
const ranked_pairs: List<(Sign, Sign)> = [(:aching_knee, my_signs[0]), (my_signs[0], my_signs[1])]

test "in a tie, her signs come first, and then mine in the order taught" {
  (first, second) = each(ranked_pairs)
  signs: List<Sign> = each([first, second], [second, first])
  tied = diary_of([Spell { signs, then: :rain, times: 4 }, quiet])
  expect discover(tied, day(0), [], []) == Rule { sign: first, weather: :rain }

  spoiled = diary_of([
    Spell { signs: signs + [:ringed_moon], then: :fair, times: 2 },
    Spell { signs: [:ringed_moon], then: :rain, times: 6 },
  ])
  expect amend(moon_rain, spoiled, day(0))?.exceptions == [:sign(first)]
}

test "a pair is worded in that order too" {
  (first, second) = each(ranked_pairs)
  diary = diary_of([
    Spell { signs: each([first, second], [second, first]), then: :rain, times: 5 },
    Spell { signs: [first], then: :fair, times: 5 },
    Spell { signs: [second], then: :fair, times: 5 },
  ])
  expect discover(diary, day(0), [], [])
    == Rule { sign: second, partner: :sign(first), weather: :rain }
}

test "a sign of mine can be paired with a season" {
  diary = diary_of([
    Spell { signs: [my_signs[0]], then: :fair, times: 46 },
    Spell { signs: [my_signs[0]], then: :rain, times: 5 },
  ])
  expect discover(diary, day(100), [], [])
    == Rule { sign: my_signs[0], partner: :season(:summer), weather: :rain }
}

type Times = Int where 1 <= it <= 6
type SignNumber = Int where 0 <= it < 4

test "the shortlist leaves out just the rules whose own tallies are too poor" (
  spells: List<(List<SignNumber>, Weather, Times)>,
  weather: Weather,
) {
  signs: List<Sign> = [:ringed_moon, :heavy_dew, my_signs[0], my_signs[1]]
  diary = diary_of(spells.map(((numbers, then, times)) => {
    Spell { signs: numbers.map(number => signs[number]), then, times }
  }))

  rules = combinations([Omen.season(:spring)] + signs.map(sign => Omen.sign(sign)), weather)
  expect shortlist(rules, diary) == rules.filter(rule => not is_too_poor(rule.tally(diary)))
}
