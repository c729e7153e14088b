// The simulated orchard. Its weather follows hidden laws, some of the time, so there is something
// for the grower to find. A day depends only on the seed and the date, whoever was there to see it.
import random
import time { Date }
import ./diary { Entry }
import ./lore { Omen, Season, Sign, Weather, her_signs, season_of }
import ./rule { Rule }

pub data Orchard { seed: u64, today: Date = Date { year: 1931, month: 3, day: 1 } }

// How often a law has its way, a sign shows by itself, and a law's signs show together.
const law_chance = 0.92
const sign_chance = 0.06
const omen_chance = 0.15

// These hold in every orchard. The first that applies wins.
const old_laws: List<Rule> = [
  Rule {
    sign: :low_swallows,
    partner: :sign(:ringed_moon),
    weather: :rain,
    exceptions: [:sign(:north_wind)],
  },
  Rule {
    sign: :still_air,
    partner: :sign(:bright_stars),
    weather: :frost,
    exceptions: [:season(:summer), :sign(:hill_mist)],
  },
  Rule { sign: :red_sunset, weather: :fair, exceptions: [:sign(:south_wind)] },
  Rule { sign: :red_dawn, weather: :rain, exceptions: [:sign(:heavy_dew)] },
]

// Each orchard gives some of these a meaning of its own, and the rest mean nothing.
const local_signs: List<Sign> = [
  :sinking_smoke,
  :high_swallows,
  :loud_frogs,
  :flying_geese,
  :lying_cows,
  :hiding_bees,
  :washing_cat,
  :aching_knee,
]

// No two signs of a group show on one day.
const rivals: List<List<Sign>> = [
  [:low_swallows, :high_swallows],
  [:still_air, :north_wind, :south_wind],
]

// The odds of each kind of weather when no law has its way.
table odds(season: Season, weather: Weather) -> F64 {
  :summer | :frost => 0.0
  :winter | :frost => 4.0
  _       | :frost => 1.5
  _       | :rain  => 3.0
  :winter | :fair  => 3.0
  _       | :fair  => 4.5
}

table is_in_season(sign: Sign, season: Season) -> Bool {
  :low_swallows or :high_swallows or :loud_frogs or :hiding_bees | :winter => false
  :flying_geese | :summer => false
  _             | _       => true
}

// Each use of chance has its own streams, so that none disturbs another.
type Draw = laws | whims | signs | weather

fn Orchard.dice(self, draw: Draw, number: Int) -> random.Rng {
  random.stream(@seed, number * Draw.all.size + Int(draw))
}

// The last law lasts only for one year, so a saying that's made from it will come to grief.
fn Orchard.laws(self, year: Int) -> List<Rule> {
  var lasting = @dice(:laws, 0), passing = @dice(:whims, year)
  signs = lasting.sample(local_signs, local_signs.size)
  whim = signs[passing.between(4, signs.size - 1)]
  old_laws + [
    Rule {
      sign: signs[0],
      partner: :sign(signs[1]),
      weather: :rain,
      exceptions: [:sign(signs[2])],
    },
    Rule {
      sign: signs[3],
      partner: :sign(:north_wind),
      weather: :frost,
      exceptions: [:season(:summer)],
    },
    Rule { sign: whim, weather: if year % 2 == 0 { :fair } else { :rain } },
  ]
}

fn Orchard.signs_on(self, date: Date) -> List<Sign> {
  var dice = @dice(:signs, date.day_number()), drawn = List<Sign>()
  for law in @laws(date.year) {
    if not dice.chance(omen_chance) { continue }
    drawn.push(law.sign)
    if law.partner is some(:sign(partner)) { drawn.push(partner) }
  }

  for sign in her_signs {
    if dice.chance(sign_chance) { drawn.push(sign) }
  }

  var signs = List<Sign>()
  for sign in drawn {
    has_rival = rivals.any(group => group.has(sign) and group.any(other => signs.has(other)))
    if is_in_season(sign, season_of(date)) and not has_rival { signs.push_unique(sign) }
  }

  dice.shuffle(edit signs)  // Their order would give the laws away.
  signs
}

fn Orchard.weather_on(self, date: Date) -> Weather {
  var dice = @dice(:weather, date.day_number())
  season = season_of(date)
  var weights = Weather.all.map(weather => odds(season, weather))
  if date.plus_days(-1) is some(eve) and dice.chance(law_chance) {
    seen = Entry { signs: @signs_on(eve) }
    for law in @laws(eve.year) {
      if law.applies(eve, seen) and odds(season, law.weather) > 0.0 { return law.weather }

      // An exception doesn't just lift its law, but works against it.
      if law.couplet().applies(eve, seen) { weights[Int(law.weather)] /= 10.0 }
    }
  }

  Weather.all[dice.weighted(weights) else panic("every season has some weather")]
}

// All that there is to see today.
pub fn Orchard.morning(self) -> Entry {
  Entry { signs: @signs_on(@today), weather: @weather_on(@today) }
}
