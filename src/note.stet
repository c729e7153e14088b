// Reads what someone has seen, such as "rain, low swallows and a ring round the moon".
import ./diary { Entry }
import ./lexicon { Lexicon }
import ./lore { Observation, Sign, Weather, her_signs }
import ./scenery
import ./verse

pub type Remark = seen(Observation) | unseen(Observation)
pub type Unclear = phrase(Text, near: List<Sign>) | two_weathers | seen_and_unseen | reach_of_no

// A phrase for a sign needs a word from the first group, and from the second if it has any. The
// rest have to be harmless, so that "cows standing" is never taken for lying cows. Those are the
// third group, and the words of the sign's own scenery and verse.
table vocabulary(sign: Sign) -> (Str, Str, Str) {
  :ringed_moon   => ("moon lunar", "ring rings ringed halo haloed circle", "around")
  :low_swallows  => ("swallows swallow", "low skim skimming", "flying flew")
  :bright_stars  => ("stars star starry", "", "clear sharp sky")
  :still_air     => ("still calm windless", "", "dead")
  :red_dawn      => ("dawn sunrise morning", "red crimson", "sky")
  :heavy_dew     => ("dew dewy", "", "thick")
  :sinking_smoke => ("smoke", "", "sinking low falling rolling")
  :south_wind    => ("wind winds breeze southerly", "south southerly", "warm blowing")
  :high_swallows => ("swallows swallow", "high soaring", "flying flew wheeling")
  :red_sunset    => ("sunset dusk evening night", "red crimson", "sky")
  :north_wind    => ("wind winds breeze northerly", "north northerly", "cold blowing from")
  :hill_mist     => ("mist misty fog foggy", "", "hills morning")
  :loud_frogs    => ("frogs frog", "", "croak singing noisy")
  :flying_geese  => ("geese goose", "", "flying passing overhead")
  :lying_cows    => ("cows cow cattle", "", "laying sitting huddled")
  :hiding_bees   => ("bees bee", "", "hiding hive staying home sulking")
  :washing_cat   => ("cat cats", "", "grooming its his")
  :aching_knee   => ("knee knees joints", "", "ache achy sore")
  :taught(_)     => ("", "", "")
}

const small_words = "a an the my is are was were in on at of with this very today"
const word_gaps = ascii_set(" \t-_\"")
const phrase_gaps = ascii_set(",;.:!")

fn words_of(text: Str) -> List<Text> {
  plain = text.lower_ascii().replace("'s", "").replace("&", " and ").replace("+", " and ")
  plain.split_in(word_gaps).filter(word => not word.is_empty()).map(word => "{word}")
}

fn mentions(words: [Text], group: Str) -> Bool { words.any(word => group.words().has(word)) }

// A wind that has "gone round to the north" is a north wind. One that has just "gone", or that's
// "blowing north", is not, though each of those words is harmless elsewhere.
fn speaks_of_going(words: [Text]) -> Bool {
  if words.has("round") { return false }
  for at in 1..words.size {
    if words[at - 1] is "blow" | "blowing" | "to" and words[at] is "north" | "south" { return true }
  }

  words.has("gone")
}

fn describes(words: [Text], sign: Sign) -> Bool {
  (subjects, manners, extras) = vocabulary(sign)
  if not mentions(words, subjects) or speaks_of_going(words) { return false }
  if not manners.is_empty() and not mentions(words, manners) { return false }

  sights = scenery.sights(sign).join(" ").replace(".", "")
  known = words_of("{subjects} {manners} {extras} {sights} {verse.clause(:sign(sign))}")
  words.all(word => known.has(word))
}

table weather_named(phrase: Str) -> Weather? {
  "frost" or "frosty" or "hard frost" or "light frost" => :frost
  "rain" or "rainy" or "raining" or "rained" or "wet" => :rain
  "heavy rain" or "light rain" or "showers" or "drizzle" => :rain
  "fair" or "fair day" or "fair weather" or "fine" or "sunny" => :fair
  else => none
}

// The words of a phrase that she goes by.
pub fn gist_of(phrase: [Text]) -> List<Text> {
  phrase.filter(word => not small_words.words().has(word))
}

// What she takes a phrase with this gist for, without being taught.
pub fn her_meaning_of(gist: [Text]) -> Observation? {
  claim result is not some(:sign(:taught(_)))

  if weather_named(gist.join(" ")) is some(weather) { return :weather(weather) }
  [sign] = her_signs.filter(each_sign => describes(gist, each_sign)) else return none
  :sign(sign)
}

pub fn meaning_of(gist: List<Text>, lexicon: Lexicon) -> Observation? {
  her_meaning_of(gist) else lexicon.lessons.get(gist)?.meaning()
}

// Whether each phrase that she understood `before` means the same `after`.
pub spec fn keeps_meanings(before: Lexicon, after: Lexicon) -> Bool {
  every gist: List<Text> {
    meaning_of(gist, before) is none or meaning_of(gist, after) == meaning_of(gist, before)
  }
}

// The gist of a text that's just one phrase.
pub fn sole_gist_of(text: Str) -> List<Text>? {
  phrases = text.split_in(phrase_gaps).map(part => words_of(part))
  [phrase] = phrases.filter(words => not words.is_empty()) else return none
  gist_of(phrase)
}

fn observation_of(phrase: [Text], lexicon: Lexicon) -> Observation {
  gist = gist_of(phrase)
  meaning_of(gist, lexicon) else fail Unclear.phrase(
    phrase.join(" "),
    her_signs.filter(near => mentions(gist, vocabulary(near).0)),
  )
}

fn remarks_of(phrase: [Text], lexicon: Lexicon) -> List<Remark> {
  match phrase {
    ["no", "wind"] => [
      :seen(:sign(:still_air)),
      :unseen(:sign(:north_wind)),
      :unseen(:sign(:south_wind)),
    ]
    ["no" | "not", _, ..] => [:unseen(observation_of(phrase[1..], lexicon))]
    else => [:seen(observation_of(phrase, lexicon))]
  }
}

// Teaching never changes what a phrase of a note does, with or without a "no".
pub proof fn remarks_are_kept(phrase: [Text], before: Lexicon, after: Lexicon) {
  require keeps_meanings(before, after)
  claim if remarks_of(phrase, before) returns remarks {
    remarks_of(phrase, after) returns again and again == remarks
  }
}

fn is_denial(phrase: [Text]) -> Bool { phrase is ["no" | "not", ..] }

// Reads phrases that are joined by "and". In "no dew and mist", the "no" may or may not reach the
// mist, so every phrase after it needs its own. It never reaches backwards.
fn joined_remarks(words: [Text], lexicon: Lexicon) -> List<Remark> {
  phrases = words.split_where(word => word == "and").filter(phrase => not phrase.is_empty())
  remarks = phrases.flat_map(phrase => remarks_of(phrase, lexicon))
  for at in 1..phrases.size {
    if is_denial(phrases[at - 1]) and not is_denial(phrases[at]) { fail Unclear.reach_of_no }
  }

  remarks
}

fn Remark.contradicts(self, other: Remark) -> Bool {
  match (self, other) {
    (:seen(one), :unseen(another)) => one == another
    (:seen(:weather(one)), :seen(:weather(another))) => one != another
    else => false
  }
}

pub spec fn agree(remarks: [Remark]) -> Bool {
  every one in remarks {
    every other in remarks { not one.contradicts(other) }
  }
}

// Fails unless all of the text is understood, so that half a note is never written down.
pub fn parse(text: Str, lexicon: Lexicon = Lexicon {}) -> List<Remark> {
  claim if succeeds { agree(result) }

  var remarks = List<Remark>()
  for part in text.split_in(phrase_gaps) {
    words = words_of(part)
    for clause in words.split_where(word => word == "but") {
      for remark in joined_remarks(clause, lexicon) { remarks.push_unique(remark) }
    }
  }

  for one in remarks {
    other = remarks.first_where(remark => one.contradicts(remark)) else continue
    fail if other is :seen(_) { Unclear.two_weathers } else { Unclear.seen_and_unseen }
  }

  remarks
}

// Whether the words of any phrase in the text pass this test.
fn any_phrase(text: Str, passes: fn([Text]) -> Bool) -> Bool {
  text.split_in(phrase_gaps).any(part => passes(words_of(part)))
}

// Whether any of the text is said to be of today, as "rain today" and "mist this morning" are.
pub fn speaks_of_today(text: Str) -> Bool {
  any_phrase(text, words => mentions(words, "today this"))
}

// Whether the text has the word "last", which may put what it tells of on an earlier day.
pub fn says_last(text: Str) -> Bool { any_phrase(text, words => mentions(words, "last")) }

// Whether the text says "last night" or "last night's", with any kind of apostrophe.
pub fn speaks_of_last_night(text: Str) -> Bool {
  any_phrase(text, words => {
    for at in 1..words.size {
      if words[at - 1] == "last" and words[at].starts_with("night") { return true }
    }

    false
  })
}

pub spec fn Remark.is_true_of(self, entry: Entry) -> Bool {
  match self {
    :seen(:sign(sign)) => entry.signs.has(sign)
    :seen(:weather(weather)) => entry.weather == weather
    :unseen(:sign(sign)) => not entry.signs.has(sign)
    :unseen(:weather(weather)) => entry.weather != weather
  }
}

pub fn apply(remarks: [Remark], take entry: Entry) -> Entry {
  // A sign stays unless it's struck out, and none is added that wasn't seen.
  claim every sign: Sign {
    is_noted = (old entry).signs.has(sign) or remarks.has(:seen(:sign(sign)))
    if result.signs.has(sign) {
      is_noted
    } else {
      not is_noted or remarks.has(:unseen(:sign(sign)))
    }
  }

  claim if agree(remarks) {
    every remark in remarks { remark.is_true_of(result) }
  }

  for remark in remarks {
    match remark {
      :seen(:sign(sign)) => entry.signs.push_unique(sign)
      :seen(:weather(weather)) => entry.weather = weather
      :unseen(:sign(sign)) => entry.signs.retain(other => other != sign)
      :unseen(:weather(weather)) => if entry.weather == weather { entry.weather = none }
    }
  }

  entry
}
