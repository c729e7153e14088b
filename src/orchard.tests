import ./almanac { Almanac }
import ./helpers { day }

test "a morning makes sense" (seed: u64, today: Date) {
  morning = Orchard { seed, today }.morning()
  expect morning.weather is not none
  expect not (6 <= today.month <= 8 and morning.weather == :frost)
  expect not (morning.signs.has(:still_air) and morning.signs.has(:north_wind))
  expect not (today.month == 1 and morning.signs.has(:low_swallows))
  expect Set.of(morning.signs).size == morning.signs.size
}

test "after two years, her forecasts are right far more often than not" {
  seed: u64 = each(1, 2, 3)
  var almanac = Almanac(), foretold: Weather? = none, forecasts = 0, right = 0
  for number in 0..1095 {
    today = day(number)
    morning = Orchard { seed, today }.morning()
    if number >= 730 and foretold is not none {
      forecasts += 1
      if foretold == morning.weather { right += 1 }
    }

    _ = almanac.write(today, morning)
    foretold =
      almanac.forecast(today).first().map(position => almanac.sayings[position].rule.weather)
  }

  expect forecasts >= 120
  expect right * 100 >= forecasts * 75
}
