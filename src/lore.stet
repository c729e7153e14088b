// The things that a saying can speak of: signs, seasons and weather.
import time { Date }

pub type Weather = frost | rain | fair
pub type Season = spring | summer | autumn | winter

pub type Sign =
  | ringed_moon
  | low_swallows
  | bright_stars
  | still_air
  | red_dawn
  | heavy_dew
  | sinking_smoke
  | south_wind
  | high_swallows
  | red_sunset
  | north_wind
  | hill_mist
  | loud_frogs
  | flying_geese
  | lying_cows
  | hiding_bees
  | washing_cat
  | aching_knee
  | taught(Taught)

// A sign that the diary's keeper has taught her. One that was taught later has a higher rank.
pub data Taught { rank: Int, name: Text }

// The signs that she knows from the start.
pub const her_signs: List<Sign> = [
  :ringed_moon,
  :low_swallows,
  :bright_stars,
  :still_air,
  :red_dawn,
  :heavy_dew,
  :sinking_smoke,
  :south_wind,
  :high_swallows,
  :red_sunset,
  :north_wind,
  :hill_mist,
  :loud_frogs,
  :flying_geese,
  :lying_cows,
  :hiding_bees,
  :washing_cat,
  :aching_knee,
]

claim every sign: Sign { her_signs.has(sign) == (sign is not :taught(_)) }

// Something that a diary can record.
pub type Observation = sign(Sign) | weather(Weather)

// Something that is or isn't so on a given day.
pub type Omen = sign(Sign) | season(Season)

pub fn Weather.label(self) -> Str {
  if self is :fair { "fair weather" } else { @name }
}

pub fn Sign.label(self) -> Text {
  match self {
    :ringed_moon => "ringed moon"
    :low_swallows => "low swallows"
    :bright_stars => "bright stars"
    :still_air => "still air"
    :red_dawn => "red dawn"
    :heavy_dew => "heavy dew"
    :sinking_smoke => "sinking smoke"
    :south_wind => "south wind"
    :high_swallows => "high swallows"
    :red_sunset => "red sunset"
    :north_wind => "north wind"
    :hill_mist => "hill mist"
    :loud_frogs => "loud frogs"
    :flying_geese => "flying geese"
    :lying_cows => "lying cows"
    :hiding_bees => "hiding bees"
    :washing_cat => "washing cat"
    :aching_knee => "aching knee"
    :taught(taught) => taught.name
  }
}

pub fn Omen.label(self) -> Text {
  match self {
    :sign(sign) => sign.label()
    :season(season) => season.name
  }
}

// As the diary prints it.
pub fn Observation.label(self) -> Text {
  match self {
    :sign(sign) => sign.label()
    :weather(weather) => weather.name
  }
}

// Her own signs come first, and then the others in the order taught. That order settles ties, and
// the wording of a pair.
pub fn in_order(signs: [Sign]) -> List<Sign> {
  claim every sign: Sign { result.has(sign) == signs.has(sign) }

  taught = signs.filter_map(sign => if sign is :taught(own) { own } else { none })
  ranked = taught.sorted_by(own => own.rank)
  prove every own: Taught { ranked.has(own) == signs.has(:taught(own)) }
  mine = ranked.map(own => Sign.taught(own))
  prove every sign: Sign { mine.has(sign) == (sign is :taught(own) and ranked.has(own)) }

  her_signs.filter(sign => signs.has(sign)) + mine
}

// One sign's taking the place of another, wherever that one is written.
pub data Renaming { from: Sign, to: Sign }

pub fn Sign.renamed(self, renaming: Renaming) -> Sign {
  if self == renaming.from { renaming.to } else { self }
}

pub fn Omen.renamed(self, renaming: Renaming) -> Omen {
  if self is :sign(sign) { :sign(sign.renamed(renaming)) } else { self }
}

pub spec fn Observation.renamed(self, renaming: Renaming) -> Observation {
  if self == :sign(renaming.from) { :sign(renaming.to) } else { self }
}

pub fn season_of(date: Date) -> Season {
  claim (result == :spring) == (3 <= date.month <= 5)
  claim (result == :summer) == (6 <= date.month <= 8)
  claim (result == :autumn) == (9 <= date.month <= 11)

  match date.month {
    3..=5 => :spring
    6..=8 => :summer
    9..=11 => :autumn
    else => :winter
  }
}

expect Omen.sign(:low_swallows).label() == "low swallows"
expect season_of(Date { year: 2028, month: 2, day: 29 }) == :winter
expect season_of(Date { year: 2028, month: 3, day: 1 }) == :spring
expect season_of(Date { year: 2028, month: 8, day: 31 }) == :summer
expect season_of(Date { year: 2028, month: 11, day: 30 }) == :autumn
expect season_of(Date { year: 2028, month: 12, day: 1 }) == :winter
