// Reads verses back as a listener would, by their words, with none of the composer's tables.
import ./helpers { my_signs }
import ./listener
import ./lore { Season, her_signs }

const all_signs: List<Sign> = her_signs + my_signs

const all_omens: List<Omen> = Season.all.map(season => Omen.season(season))
  + (her_signs + my_signs).map(sign => Omen.sign(sign))

table telltales(omen: Omen) -> Str {
  :season(:spring)      => "springtime"
  :season(:summer)      => "summer"
  :season(:autumn)      => "autumn"
  :season(:winter)      => "winter"
  :sign(:ringed_moon)   => "moon"
  :sign(:low_swallows)  => "swallows fly low"
  :sign(:bright_stars)  => "stars"
  :sign(:still_air)     => "still"
  :sign(:red_dawn)      => "dawn"
  :sign(:heavy_dew)     => "dew"
  :sign(:sinking_smoke) => "smoke"
  :sign(:south_wind)    => "south"
  :sign(:high_swallows) => "swallows fly high"
  :sign(:red_sunset)    => "sunset"
  :sign(:north_wind)    => "north"
  :sign(:hill_mist)     => "mist"
  :sign(:loud_frogs)    => "frogs"
  :sign(:flying_geese)  => "geese"
  :sign(:lying_cows)    => "cows"
  :sign(:hiding_bees)   => "bees"
  :sign(:washing_cat)   => "cat"
  :sign(:aching_knee)   => "knee"
  :sign(:taught(own))   => own.name
}

fn omens_in(line: Str) -> Set<Omen> {
  Set.of(all_omens.filter(omen => line.contains(" {telltales(omen)}")))
}

fn weather_in(line: Str) -> List<Weather> {
  Weather.all.filter(weather => line.contains(" {weather.name}"))
}

const rhyming_words: List<Text> = [
  "low blow row grow hoe flow mow go so know show",
  "high nigh die dry pie sky apply awry by",
  "ring sing sting cling wring swing king thing wing string",
  "bright flight white bite tight blight delight right slight light",
  "red head bed tread shed lead dread said dead thread",
  "hill still sill chill mill fill will till nil skill ill",
  "play away spray pay hay clay day grey say astray sway",
  "dew anew blue stew through shoe do true clue",
  "ground around mound sound drowned pound hound found bound aground",
]

fn last_word(line: Str) -> Str {
  (line.words().last() else panic("a line has words")).trim_chars(ascii_set(",."))
}

fn rhymes(first: Str, second: Str) -> Bool {
  (a, b) = (last_word(first), last_word(second))
  a != b and rhyming_words.any(group => group.words().has(a) and group.words().has(b))
}

fn expect_faithful(rule: Rule, style: Style) {
  lines = compose(rule, style)
  expect listener.rule_in(lines) == rule

  var conditions = Set.of([Omen.sign(rule.sign)])
  if rule.partner is some(partner) { conditions.add(partner) }
  expect omens_in(lines[0]) == conditions and weather_in(lines[0]).is_empty()
  expect omens_in(lines[1]).is_empty() and weather_in(lines[1]) == [rule.weather]
  for position, exception in rule.exceptions {
    line = lines[2 + position]
    expect omens_in(line) == Set.of([exception]) and weather_in(line).is_empty()
  }

  for line in lines[1..] { expect rhymes(lines[0], line) }
}

test "every couplet rhymes, and names its rule's omens and weather and no others" {
  sign = each(all_signs)
  for weather in Weather.all {
    for choice in 0..openings.size {
      style = Style { opening: choice, promise: choice }
      expect_faithful(Rule { sign, weather }, style)
      for partner in all_omens { expect_faithful(Rule { sign, partner, weather }, style) }
    }
  }
}

test "every added line rhymes, and names its exception and nothing else" {
  style = Style { retraction: each(0..3) }
  exceptions = [each(all_omens)] + all_omens
  expect_faithful(Rule { sign: each(all_signs), weather: :rain, exceptions }, style)
}

// A generated name could be any text, which she'd refuse to learn, so one of mine stands in for it.
fn learnable(sign: Sign) -> Sign {
  if sign is :taught(own) { my_signs[own.rank.floor_mod(my_signs.size)] } else { sign }
}

fn learnable_omen(omen: Omen) -> Omen {
  if omen is :sign(sign) { :sign(learnable(sign)) } else { omen }
}

test "any verse is heard as its own rule" (generated: Rule, style: Style) {
  rule = Rule {
    sign: learnable(generated.sign),
    partner: generated.partner.map(omen => learnable_omen(omen)),
    weather: generated.weather,
    exceptions: generated.exceptions.map(omen => learnable_omen(omen)),
  }

  expect listener.rule_in(compose(rule, style)) == rule
}

test "the listener notices a slip that turns a line's sense" {
  rule = Rule {
    sign: :heavy_dew,
    partner: :sign(:ringed_moon),
    weather: :rain,
    exceptions: [:season(:winter)],
  }

  (right, wrong) = each(
    ("will not do", "will then do"),
    ("wears a ring", "wears no ring"),
    ("ring and", "ring or"),
    ("When", "Unless"),
    ("be rain", "be no rain"),
    ("to soak you right through", "or a day or two"),
  )
  lines = compose(rule, Style { retraction: 2 })
  expect listener.rule_in(lines.map(line => line.replace(right, wrong))) is none
}

test "a saying with an exception" {
  rule = Rule {
    sign: :ringed_moon,
    partner: :sign(:low_swallows),
    weather: :rain,
    exceptions: [:sign(:north_wind)],
  }

  expect compose(rule, Style {}) == [
    "When the swallows fly low and the moon wears a ring,",
    "There'll be rain by tomorrow, and stockings to wring.",
    "If the north wind does blow, though, it won't mean a thing.",
  ]
}

test "a saying made of taught signs" {
  rule = Rule {
    sign: my_signs[1],
    partner: :sign(my_signs[0]),
    weather: :rain,
    exceptions: [:sign(my_signs[2])],
  }

  expect compose(rule, Style {}) == [
    "When you've noted rooks and you have a sundog to show,",
    "There'll be rain by tomorrow, so hang up your hoe.",
    "If you've noted closed pine cones, though, it needn't be so.",
  ]
}

test "two sayings with the same rhyme and weather get different words" {
  moon = Rule { sign: :ringed_moon, weather: :rain, exceptions: [:season(:summer)] }
  frogs = Rule { ..moon, sign: :loud_frogs }
  first = compose(moon, style_after([], moon))
  expect compose(frogs, style_after([moon], frogs)).all(line => not first.has(line))
}
