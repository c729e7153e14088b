fn entry_of(text: Str) -> Entry { apply(parse(text), Entry {}) }

test "she understands a sign by its name, its verse and its scenery" {
  sign = each(her_signs)
  sights = scenery.sights(sign)
  phrases: List<Text> = [sign.label(), verse.clause(:sign(sign)), sights[0], sights[1]]
  for phrase in phrases { expect entry_of(phrase) == Entry { signs: [sign] } }
}

test "she understands each weather by its names" {
  (weather, names) = each(
    (Weather.frost, "frost,frosty,hard frost,light frost"),
    (Weather.rain, "rain,rainy,raining,rained,wet,heavy rain,light rain,showers,drizzle"),
    (Weather.fair, "fair,a fair day,fair weather,fine,sunny"),
  )
  for name in names.split(',') { expect entry_of(name) == Entry { weather } }
}

test "a note in one's own words" {
  expect entry_of("Rainy; swallows flying LOW and a ring around the moon, low swallows.")
    == Entry { signs: [:low_swallows, :ringed_moon], weather: :rain }
  expect entry_of("red sky at night, no wind").signs == [:red_sunset, :still_air]
  expect entry_of("red sky in the morning").signs == [:red_dawn]
}

test "what wasn't seen is struck out, and the rest is kept" {
  entry = Entry { signs: [:heavy_dew, :hill_mist], weather: :fair }
  expect apply(parse("no dew, no rain"), entry) == Entry { signs: [:hill_mist], weather: :fair }
  expect apply(parse("not fair"), entry) == Entry { ..entry, weather: none }
}

test "a 'no' that leads by 'and' to a phrase without one is refused" {
  text = each(
    "no dew and mist",
    "not fair and mist",
    "no dew & mist",
    "no dew + mist",
    "no dew&mist",
    "frogs and no dew and mist",
    "no wind and mist",
    "no dew and no rain and mist",
    "no dew and and mist",
    "rain, geese but no dew and mist",
  )
  expect parse(text) fails :reach_of_no
}

test "a comma, a 'but' or a second 'no' makes it plain" {
  entry = Entry { signs: [:heavy_dew, :hill_mist, :north_wind] }
  for text in [
    "no dew, mist",
    "no dew but mist",
    "no dew, and mist",
    "no dew, & mist",
    "mist and north wind but no dew",
  ] {
    expect apply(parse(text), entry).signs == [:hill_mist, :north_wind]
  }

  for text in [
    "no dew and no mist",
    "no dew & no mist",
    "no dew + no mist",
    "not dewy and no mist",
  ] {
    expect apply(parse(text), entry).signs == [:north_wind]
  }
}

test "a 'no' doesn't reach backwards" {
  link = each("and", "&", "+")
  expect apply(parse("rain {link} no wind"), entry_of("north wind"))
    == Entry { signs: [:still_air], weather: :rain }
  expect apply(parse("mist {link} no dew"), entry_of("dew")).signs == [:hill_mist]
}

test "'no wind' strikes out both winds, and 'still air' strikes out nothing" {
  entry = entry_of(each("north wind", "south wind", "north wind, south wind"))
  expect apply(parse("no wind"), entry).signs == [:still_air]
  expect apply(parse("still air"), entry).signs == entry.signs + [:still_air]
}

test "she doesn't guess" {
  expect parse("rain, swallows") fails :phrase("swallows", [:low_swallows, :high_swallows])
  expect parse("frost and rain") fails :two_weathers
  text =
    each("cows standing", "smoke rising", "full moon", "east wind", "frogs not loud", "no", "é")
  expect parse(text) fails :phrase(_, _)
}

test "a wind that has gone, or that blows to the north, isn't a north wind" {
  expect parse(each("the north wind has gone", "wind blowing to the north")) fails :phrase(_, _)
}

// New scenery or verse teaches her new words, so this tries every sign.
test "a sign that's said to be over isn't taken as seen" {
  sign = each(her_signs)
  ending =
    each("gone", "has gone", "gone down", "has stopped", "has dropped", "has lifted", "no more")
  expect parse("{sign.label()} {ending}") fails :phrase(_, _)
}

test "a wind is named for where it comes from, and never for where it goes" {
  (quarter, wind) = each(("north", Sign.north_wind), ("south", Sign.south_wind))
  for going in ["wind blowing", "winds blow", "a breeze blowing to the", "wind to the"] {
    expect parse("{going} {quarter}") fails :phrase(_, _)
  }

  for coming in ["wind from the", "wind in the", "a breeze blowing from the"] {
    expect entry_of("{coming} {quarter}") == Entry { signs: [wind] }
  }

  expect entry_of("a {quarter} wind blowing") == Entry { signs: [wind] }
}
