// Hears a verse, and works out the rule that it states. It knows whole phrases by their sense, and
// shares no table with the composer. So add new words here only when they mean what the list says.
import ./helpers { my_signs }
import ./lore { Omen, Weather }
import ./rule { Rule }

table her_omen_meant(clause: Str) -> Omen? {
  "the springtime is here"    => :season(:spring)
  "the summer is here"        => :season(:summer)
  "the autumn is here"        => :season(:autumn)
  "the winter is here"        => :season(:winter)
  "the moon wears a ring"     => :sign(:ringed_moon)
  "the swallows fly low"      => :sign(:low_swallows)
  "the stars glitter bright"  => :sign(:bright_stars)
  "the air's standing still"  => :sign(:still_air)
  "the dawn rises red"        => :sign(:red_dawn)
  "the grass drips with dew"  => :sign(:heavy_dew)
  "the smoke hugs the ground" => :sign(:sinking_smoke)
  "the south wind's at play"  => :sign(:south_wind)
  "the swallows fly high"     => :sign(:high_swallows)
  "the sunset is red"         => :sign(:red_sunset)
  "the north wind does blow"  => :sign(:north_wind)
  "there's mist on the hill"  => :sign(:hill_mist)
  "the frogs loudly sing"     => :sign(:loud_frogs)
  "the geese are in flight"   => :sign(:flying_geese)
  "the cows lie around"       => :sign(:lying_cows)
  "the bees hide away"        => :sign(:hiding_bees)
  "the cat grooms her head"   => :sign(:washing_cat)
  "a knee aches anew"         => :sign(:aching_knee)
  else                        => none
}

// Both frames mean "this sign was seen".
fn omen_meant(clause: Str) -> Omen? {
  name = clause.strip_prefix("you've noted ")
    else clause.strip_prefix("you have ")?.strip_suffix(" to show")
    else return her_omen_meant(clause)
  :sign(try my_signs.first_where(sign => sign is :taught(own) and own.name == name))
}

table morrow_meant(forecast: Str) -> Weather? {
  "There'll be frost by tomorrow" or "Then tomorrow brings frost" => :frost
  "There'll be rain by tomorrow" or "Then tomorrow brings rain" => :rain
  "You'll have fair skies tomorrow" or "Then tomorrow is fair" => :fair
  else => none
}

// Each means "believe what follows".
const assurances: List<Text> = [
  "As I live and grow fruit",
  "By the stone in the peach",
  "Now remember this well",
  "Take an old woman's word",
]

// Each means "the saying doesn't hold".
const withdrawals: List<Text> = [
  "forget what I said",
  "I haven't a clue",
  "I let the rule go",
  "I lose the whole thread",
  "I mayn't be right",
  "I put the rule by",
  "I really don't know",
  "I'd rather not say",
  "it all counts for nil",
  "it needn't be so",
  "it needn't come true",
  "it won't mean a thing",
  "it's past all my skill",
  "my bow has no string",
  "my faith is but slight",
  "my promise is light",
  "my promise takes wing",
  "my word isn't bound",
  "the rule goes astray",
  "the rule goes awry",
  "the rule has no sway",
  "the rule isn't sound",
  "the rule runs aground",
  "the rule serves you ill",
  "the rule will not do",
  "the rule won't apply",
  "the saying is dead",
]

// The words after a forecast are there for the rhyme, and any of these would hedge it.
const hedges = "if unless except when while until though but or maybe perhaps"

fn conditions_in(line: Str) -> List<Omen>? {
  words = try line.strip_suffix(",")
  if words.cut_text(": when ") is (opening, some(clause)) and assurances.has(opening) {
    return [try omen_meant(clause)]
  }

  (first, second) = (try words.strip_prefix("When ")).cut_text(" and ")
  [try omen_meant(first), try omen_meant(try second)]
}

fn morrow_in(line: Str) -> Weather? {
  (forecast, flourish) = line.cut_text(", ")
  if (try flourish).split_in(ascii_set(" ,.")).any(word => hedges.words().has(word)) { return none }
  morrow_meant(forecast)
}

// "Too" can only follow another exception.
fn exception_in(line: Str, is_first: Bool) -> Omen? {
  (condition, ending) = line.cut_text(if is_first { ", though, " } else { ", too, " })
  if not withdrawals.has(try (try ending).strip_suffix(".")) { return none }
  omen_meant(try condition.strip_prefix("If "))
}

// Returns none unless every line is understood.
pub fn rule_in(lines: [Text]) -> Rule? {
  conditions = try conditions_in(try lines.get(0))
  some(:sign(sign)) = conditions.last() else return none
  partner: Omen? = if conditions.size == 2 { conditions[0] } else { none }
  var rule = Rule { sign, partner, weather: try morrow_in(try lines.get(1)) }
  for position, line in lines[2..] { rule.exceptions.push(try exception_in(line, position == 0)) }
  rule
}
