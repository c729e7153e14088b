import ./helpers { Spell, day, entries_of }
import ./lore { Omen, Weather }
import ./rule { Tally }
import ./saying { Milestone, Outcome }
import ./search

const wet = Spell { signs: [:ringed_moon], then: :rain }
const dry = Spell { signs: [:ringed_moon], then: :fair }
const windy = Spell { signs: [:ringed_moon, :north_wind], then: :fair }

// Adds these days to the diary, and returns what became of the first saying. A blank entry isn't
// kept, so it takes up no day.
fn Almanac.live(edit self, spells: [Spell]) -> List<Outcome> {
  var outcomes = List<Outcome>()
  for entry in entries_of(spells) {
    for event in @write(day(@diary.entries.size), entry) {
      if event.position == 0 { outcomes.push(event.outcome) }
    }
  }

  outcomes
}

// Has one saying, that a ringed moon means rain, from the signs of days 40, 42, 44 and 46.
fn moon_almanac() -> Almanac {
  var almanac = Almanac()
  expect almanac.live([Spell { signs: [], then: :fair, times: 40 }, Spell { ..wet, times: 4 }])
    == [:made]
  almanac
}

test "she defends a saying once, and amends it when the same omen spoils it again" {
  var almanac = moon_almanac()
  expect almanac.live([wet, windy, windy, windy])
    == [:confirmed, :defended, :amended(Tally { hits: 5, misses: 2 })]
  expect almanac.sayings[0].rule.exceptions == [:sign(:north_wind)]
}

test "an exception stays when another is added, and goes when its misses are rubbed out" {
  var almanac = moon_almanac()
  misty = Spell { signs: [:ringed_moon, :hill_mist], then: :fair }
  _ = almanac.live([windy, windy, misty, misty])
  expect almanac.sayings[0].rule.exceptions == [:sign(:north_wind), :sign(:hill_mist)]
  for number in 48..52 { _ = almanac.write(day(number), Entry {}) }
  expect almanac.sayings[0].rule.exceptions == [:sign(:hill_mist)]
  expect almanac.sayings[0].history == [
    Milestone { date: day(47), change: :made },
    Milestone { date: day(51), change: :amended(:sign(:north_wind)) },
    Milestone { date: day(55), change: :amended(:sign(:hill_mist)) },
    Milestone { date: day(55), change: :rid_of(:sign(:north_wind)) },
  ]
}

test "of two exceptions that excuse the same days, the newer is struck out" {
  var almanac = moon_almanac()
  misty = Spell { signs: [:ringed_moon, :hill_mist], then: :fair }
  _ = almanac.live([windy, windy, misty, misty])
  for number in 48..56 by 2 {
    expect almanac.write(day(number), Entry { signs: [:ringed_moon, :north_wind, :hill_mist] })
      .is_empty()
  }

  _ = almanac.write(day(48), Entry {})
  expect almanac.sayings[0].rule.exceptions == [:sign(:north_wind)]
}

test "new days strike out no exception, and a correction does unless the share is strictly higher" {
  (hits, stays) = each((3, true), (4, false), (9, false))
  var almanac = moon_almanac()
  _ = almanac.live([windy, windy, dry, Spell { ..windy, then: :rain, times: hits }])
  expect almanac.sayings[0].rule.exceptions == [:sign(:north_wind)]

  // That leaves 4 hits and 1 miss with it, and 4 + `hits` and 2 without.
  _ = almanac.write(day(49), Entry {})
  expect almanac.sayings[0].rule.exceptions.has(:sign(:north_wind)) == stays
}

test "a retired saying loses an exception too, and comes back if that clears it" {
  var almanac = moon_almanac()
  _ = almanac.live([windy, windy, Spell { ..dry, times: 3 }])
  expect almanac.sayings[0].is_retired
  (first, second) = each((Entry {}, Entry {}), (Entry {}, Entry { weather: :rain }))
  _ = (almanac.write(day(49), first), almanac.write(day(51), second))
  expect almanac.sayings[0].rule.exceptions.is_empty()
  expect almanac.sayings[0].is_retired == (second.weather is none)
}

test "a saying that she can't mend is retired, and comes back if it earns its place" {
  var almanac = moon_almanac()
  expect almanac.live([dry, dry, dry]) == [:defended, :defended, :retired(:poor_record)]
  expect almanac.forecast(day(46)).is_empty()
  expect almanac.live([Spell { ..wet, times: 4 }]) == [:revived]
  expect almanac.forecast(day(46)) == [0]
}

test "a good record doesn't save a saying that keeps failing" {
  var almanac = moon_almanac()
  _ = almanac.live([Spell { ..wet, times: 10 }])
  expect almanac.live([Spell { ..dry, times: 4 }])
    == [:defended, :defended, :defended, :retired(:run_of_misses)]
}

test "she adds no exception that would leave four misses running" {
  var almanac = moon_almanac()
  gusty_hit = Spell { ..windy, then: :rain }
  _ = almanac.live([Spell { ..wet, times: 7 }, windy, wet, dry, dry, gusty_hit, dry, dry, windy])
  (spells, outcome): (List<Spell>, Outcome) =
    each(([windy], :retired(:run_of_misses)), ([gusty_hit, windy, windy, windy], :defended))
  expect almanac.live(spells).last() == outcome
  expect almanac.sayings[0].rule.exceptions.is_empty()
}

test "she keeps a saying that's right 60% of the time, and not one that's right 58%" {
  var almanac = moon_almanac()
  expect almanac.live([wet, dry, dry, wet, dry, dry]).last() == :defended
  expect almanac.sayings[0].rule.tally(almanac.diary) == Tally { hits: 6, misses: 4 }
  expect almanac.live([wet, dry]) == [:confirmed, :retired(:poor_record)]
}

test "however good its record, a retired saying comes back only after three hits running" {
  // Neither sign means rain alone, so no other saying can take this one's place.
  hit = Spell { signs: [:ringed_moon, :low_swallows], then: :rain }
  miss = Spell { ..hit, then: :fair }
  var almanac = Almanac()
  for sign in hit.signs {
    _ = almanac.live([Spell { signs: [sign], then: :fair, times: 10 }])
  }

  _ = almanac.live([Spell { ..hit, times: 14 }, Spell { ..miss, times: 4 }])
  expect almanac.live([hit, hit, miss, hit, hit]).is_empty()
  expect almanac.live([hit]) == [:revived]
  expect almanac.sayings[0].history.map(milestone => (milestone.date, milestone.change))
    == [(day(47), :made), (day(75), :retired), (day(87), :revived)]
}

test "a saying comes back when the misses that it was retired for are rubbed out" {
  var almanac = moon_almanac()
  _ = almanac.live([dry, dry, dry])
  for number in [49, 51, 53] { _ = almanac.write(day(number), Entry {}) }
  expect almanac.forecast(day(46)) == [0]
}

test "a rightly retired saying comes back if a struck exception had hidden three hits running" {
  hit = Spell { signs: [:ringed_moon, :low_swallows], then: :rain }
  gusty = Spell { signs: hit.signs + [:north_wind], then: :fair, times: 2 }
  var almanac = Almanac()
  for sign in hit.signs {
    _ = almanac.live([Spell { signs: [sign], then: :fair, times: 10 }])
  }

  _ = almanac.live([Spell { ..hit, times: 14 }, gusty, Spell { ..hit, then: :fair, times: 4 }])
  expect almanac.live([Spell { ..gusty, then: :rain, times: 4 }]).is_empty()

  // Day 68 was excused and is now untried, so all that changes for the saying is on other days.
  expect almanac.write(day(69), Entry {}).map(event => event.outcome)
    is [:shortened(_, _), :revived]
}

test "a saying is retired if a struck exception had hidden a fourth miss running" {
  var almanac = moon_almanac()
  _ = almanac.live([
    windy,
    windy,
    Spell { ..wet, times: 4 },
    Spell { ..windy, then: :rain, times: 6 },
  ])
  _ = almanac.live([Spell { ..dry, times: 3 }, windy])
  _ = almanac.write(day(49), Entry { weather: :rain })
  expect almanac.sayings[0].history.last_items(2).map(milestone => milestone.change)
    == [:rid_of(:sign(:north_wind)), :retired]
}

type Morning {
  number: DayNumber,
  has_moon: Bool,
  has_wind: Bool,
  has_mist: Bool,
  weather: Weather?,
}

test "whatever is corrected, her news and her history account for a saying as it stands" (
  mornings: List<Morning>,
) {
  var almanac = moon_almanac()
  _ = almanac.live([
    windy,
    windy,
    Spell { signs: [:ringed_moon, :hill_mist], then: :fair, times: 2 },
  ])
  for morning in mornings {
    var entry = Entry { weather: morning.weather }
    if morning.has_moon { entry.signs.push(:ringed_moon) }
    if morning.has_wind { entry.signs.push(:north_wind) }
    if morning.has_mist { entry.signs.push(:hill_mist) }

    was = almanac.sayings[0]
    news = almanac.write(day(morning.number), entry).filter(event => event.position == 0)
    now = almanac.sayings[0]
    var exceptions = copy was.rule.exceptions, is_retired = was.is_retired, rid = List<Omen>()
    for milestone in now.history[was.history.size..] {
      match milestone.change {
        :made => panic("it was made already")
        :amended(omen) => exceptions.push(omen)
        :rid_of(omen) => {
          expect exceptions.has(omen)
          exceptions.retain(other => other != omen)
          rid.push(omen)
        }
        :retired => is_retired = true
        :revived => is_retired = false
      }
    }

    expect (exceptions, is_retired) == (now.rule.exceptions, now.is_retired)
    left = Rule { ..was.rule, exceptions: was.rule.exceptions.filter(omen => not rid.has(omen)) }
    expect news.map(event => event.outcome).filter(outcome => outcome is :shortened(_, _))
      == if rid.is_empty() { [] } else { [Outcome.shortened(rid, left)] }
  }
}

test "one correction lifts every retirement that it brought about" {
  var almanac = moon_almanac()
  swallows = Spell { signs: [:low_swallows], then: :rain, times: 4 }
  both = Spell { signs: [:ringed_moon, :low_swallows], then: :fair }
  _ = almanac.live([swallows, dry, dry, Spell { ..swallows, then: :fair, times: 2 }, both])
  expect almanac.sayings.map(saying => saying.is_retired) == [true, true]
  expect almanac.write(day(65), Entry { weather: :rain })
    == [Event { position: 0, outcome: :revived }, Event { position: 1, outcome: :revived }]
}

test "she lifts a retirement before she looks for a saying to take its place" {
  var almanac = moon_almanac()
  both = Spell { signs: [:ringed_moon, :low_swallows], then: :rain, times: 10 }
  _ = almanac.live([both, Spell { ..both, then: :fair, times: 4 }])

  // Low swallows would now make a saying, if nothing else covered their days.
  expect almanac.write(day(75), Entry { weather: :rain })
    == [Event { position: 0, outcome: :revived }]
  expect search.discover(almanac.diary, day(74), [], [almanac.sayings[0].rule])?.sign
    == :low_swallows
}

type Trial = Int where 0 <= it < 9
type Slip = rain | fair | no_weather | no_signs

// The recount shares nothing with the program. Neither sign means rain alone, so there's no other
// saying to stand in this one's way, and rain is rare enough that any such record beats guessing.
test "no correction leaves a saying retired when its record says that it's due back" (
  slips: List<(Trial, Slip)>,
) {
  hit = Spell { signs: [:ringed_moon, :low_swallows], then: :rain }
  var almanac = Almanac()
  for sign in hit.signs {
    _ = almanac.live([Spell { signs: [sign], then: :fair, times: 15 }])
  }

  _ = almanac.live([Spell { ..hit, times: 5 }, Spell { ..hit, then: :fair, times: 4 }])
  for (trial, slip) in slips {
    (eve, morrow) = (day(60 + 2 * trial), day(61 + 2 * trial))
    _ = match slip {
      :rain => almanac.write(morrow, Entry { weather: :rain })
      :fair => almanac.write(morrow, Entry { weather: :fair })
      :no_weather => almanac.write(morrow, Entry {})
      :no_signs => almanac.write(eve, Entry {})
    }

    var trials = List<Bool>()
    for number in 60..78 by 2 {
      if almanac.diary.page(day(number)).signs.is_empty() { continue }
      if almanac.diary.page(day(number + 1)).weather is some(came) { trials.push(came == :rain) }
    }

    hits = trials.count(was_hit => was_hit)
    if hits >= 4 and hits * 100 >= trials.size * 72 and not trials.last_items(3).has(false) {
      expect not almanac.sayings[0].is_retired
    }
  }
}

test "a narrower saying can't take a retired one's place while it waits for three hits" {
  var almanac = moon_almanac()
  _ = almanac.live([Spell { ..wet, times: 10 }, Spell { ..dry, times: 4 }, wet])
  expect almanac.sayings.map(saying => (saying.rule.partner, saying.is_retired)) == [(none, true)]
  expect almanac.live([wet, dry, wet, wet, wet]) == [:revived]
  expect almanac.sayings.size == 1
}

test "adding to an old day doesn't make a saying that has just missed four times running" {
  var almanac = moon_almanac()
  _ = almanac.live([Spell { ..wet, times: 10 }, Spell { ..dry, times: 4 }])
  expect almanac.write(day(40), Entry { signs: [:ringed_moon, :heavy_dew] }).is_empty()
}

test "rubbing out the hit that broke a run of misses retires the saying" {
  var almanac = moon_almanac()
  _ = almanac.live([Spell { ..wet, times: 10 }, dry, dry, wet, dry, dry])
  expect almanac.write(day(72), Entry {})
    == [Event { position: 0, outcome: :retired(:run_of_misses) }]
}

test "a miss is answered for once, however often its days are added to" {
  var almanac = moon_almanac()
  expect almanac.live([dry]) == [:defended]
  expect almanac.write(day(48), Entry { signs: [:ringed_moon, :hill_mist] }).is_empty()
  expect almanac.write(day(49), Entry { signs: [:hill_mist], weather: :fair }).is_empty()
}

test "correcting an old entry puts the saying on trial" {
  var almanac = moon_almanac()
  expect almanac.write(day(41), Entry { weather: :frost })
    == [Event { position: 0, outcome: :defended }]
  expect almanac.sayings[0].rule.tally(almanac.diary) == Tally { hits: 3, misses: 1 }
}

test "a saying isn't retired before it was made" {
  var almanac = moon_almanac()
  for number in [43, 41] { _ = almanac.write(day(number), Entry { weather: :fair }) }
  expect almanac.sayings[0].history == [
    Milestone { date: day(47), change: :made },
    Milestone { date: day(47), change: :retired, last_tested: day(47) },
  ]
}

type DayNumber = Int where 40 <= it < 56

test "in whatever order days are written, a history runs forward and is never backdated" (
  writings: List<(DayNumber, Bool, Weather?)>,
) {
  var almanac = moon_almanac()
  for (number, has_moon, weather) in writings {
    earlier = almanac.sayings.map(saying => saying.history.size)
    _ = almanac.write(day(number), Entry { signs: if has_moon { wet.signs } else { [] }, weather })
    for position, saying in almanac.sayings {
      dates = saying.history.map(milestone => milestone.date)
      expect dates.is_sorted()
      for date in dates[earlier.get(position) else 0..] {
        expect almanac.diary.entries.all((written, _) => written <= date)
      }
    }
  }
}

test "when one entry brings two misses, she looks for an exception to each" {
  var almanac = moon_almanac()
  _ = almanac.live([windy])
  _ = almanac.write(day(50), Entry { signs: [:ringed_moon] })
  _ = almanac.write(day(52), Entry { weather: :fair })

  // Filling the gap makes a miss of day 50, which has no excuse, and of day 51, which has.
  expect almanac.write(day(51), Entry { signs: windy.signs, weather: :fair })
    == [Event { position: 0, outcome: :amended(Tally { hits: 4, misses: 3 }) }]
}

test "a saying is retired once all the days behind it are rubbed out" {
  var almanac = moon_almanac()
  for number in [40, 43, 44] { expect almanac.write(day(number), Entry {}).is_empty() }
  expect almanac.write(day(47), Entry {})
    == [Event { position: 0, outcome: :retired(:poor_record) }]
}

test "when sayings disagree, the better record leads" {
  var almanac = moon_almanac()
  _ = almanac.live([Spell { signs: [:bright_stars], then: :frost, times: 9 }])
  _ = almanac.write(day(80), Entry { signs: [:ringed_moon, :bright_stars] })
  expect almanac.forecast(day(80)) == [1, 0]
  expect almanac.forecast(day(81)).is_empty()
}
