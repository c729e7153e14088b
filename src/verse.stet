// Casts a rule as verse. Every line has four beats, and every clause two, so that any clauses can
// be put together. Only a taught sign's name makes a line run long. A verse is never stored, so it
// can't drift from its rule.
import ./lore { Omen, Sign, Weather }
import ./rule { Rule }

// Each is named for a word that has the sound.
type Rhyme = low | high | ring | bright | red | hill | play | dew | ground

// A couplet's first line ends with its sign's clause, which sets the rhyme for the whole saying.
table wording(sign: Sign) -> (Text, Rhyme) {
  :ringed_moon   => ("the moon wears a ring", :ring)
  :low_swallows  => ("the swallows fly low", :low)
  :bright_stars  => ("the stars glitter bright", :bright)
  :still_air     => ("the air's standing still", :hill)
  :red_dawn      => ("the dawn rises red", :red)
  :heavy_dew     => ("the grass drips with dew", :dew)
  :sinking_smoke => ("the smoke hugs the ground", :ground)
  :south_wind    => ("the south wind's at play", :play)
  :high_swallows => ("the swallows fly high", :high)
  :red_sunset    => ("the sunset is red", :red)
  :north_wind    => ("the north wind does blow", :low)
  :hill_mist     => ("there's mist on the hill", :hill)
  :loud_frogs    => ("the frogs loudly sing", :ring)
  :flying_geese  => ("the geese are in flight", :bright)
  :lying_cows    => ("the cows lie around", :ground)
  :hiding_bees   => ("the bees hide away", :play)
  :washing_cat   => ("the cat grooms her head", :red)
  :aching_knee   => ("a knee aches anew", :dew)
  :taught(own)   => ("you have {own.name} to show", :low)
}

// From here on, no words may name a sign or a season, or the verse would say more than its rule.
table promises(rhyme: Rhyme, weather: Weather) -> [Str; 2] {
  :low    | :frost => ["on every peach row", "where the little trees grow"]
  :low    | :rain  => ["so hang up your hoe", "and the ditches will flow"]
  :low    | :fair  => ["and fit for to mow", "and to market we go"]
  :high   | :frost => ["so keep the logs nigh", "and the tender shoots die"]
  :high   | :rain  => ["and nothing left dry", "so stay in and bake pie"]
  :high   | :fair  => ["and linen will dry", "with a duck-egg blue sky"]
  :ring   | :frost => ["and fingers will sting", "and to twigs it will cling"]
  :ring   | :rain  => ["and stockings to wring", "and your wet coat will cling"]
  :ring   | :fair  => ["so put up the swing", "and a day for a king"]
  :bright | :frost => ["and all the boughs white", "with a terrible bite"]
  :bright | :rain  => ["so shut the barn tight", "and we'll watch for the blight"]
  :bright | :fair  => ["a grower's delight", "and the world is put right"]
  :red    | :frost => ["so blanket the bed", "and a crunch where you tread"]
  :red    | :rain  => ["so keep to the shed", "from a sky made of lead"]
  :red    | :fair  => ["with nothing to dread", "as my grandmother said"]
  :hill   | :frost => ["and ice on the sill", "and a bone-biting chill"]
  :hill   | :rain  => ["to hurry the mill", "and the barrels will fill"]
  :hill   | :fair  => ["so roam where you will", "and there's good earth to till"]
  :play   | :frost => ["on bramble and spray", "and the peach trees will pay"]
  :play   | :rain  => ["so bring in the hay", "and your boots full of clay"]
  :play   | :fair  => ["a peach of a day", "without one thread of grey"]
  :dew    | :frost => ["and noses turned blue", "so be warming the stew"]
  :dew    | :rain  => ["to soak you right through", "and a pond in each shoe"]
  :dew    | :fair  => ["with plenty to do", "and the heavens are blue"]
  :ground | :frost => ["on furrow and mound", "creeping in with no sound"]
  :ground | :rain  => ["and half the lane drowned", "and on roofs it will pound"]
  :ground | :fair  => ["for horse and for hound", "not a cloud to be found"]
}

// Each opens the second line, and leads to the promise in the same position.
table forecasts(weather: Weather) -> [Str; 2] {
  :frost => ["There'll be frost by tomorrow", "Then tomorrow brings frost"]
  :rain  => ["There'll be rain by tomorrow", "Then tomorrow brings rain"]
  :fair  => ["You'll have fair skies tomorrow", "Then tomorrow is fair"]
}

table retractions(rhyme: Rhyme) -> [Str; 3] {
  :low    => ["it needn't be so", "I let the rule go", "I really don't know"]
  :high   => ["the rule won't apply", "the rule goes awry", "I put the rule by"]
  :ring   => ["it won't mean a thing", "my promise takes wing", "my bow has no string"]
  :bright => ["I mayn't be right", "my faith is but slight", "my promise is light"]
  :red    => ["forget what I said", "the saying is dead", "I lose the whole thread"]
  :hill   => ["it all counts for nil", "it's past all my skill", "the rule serves you ill"]
  :play   => ["I'd rather not say", "the rule goes astray", "the rule has no sway"]
  :dew    => ["it needn't come true", "I haven't a clue", "the rule will not do"]
  :ground => ["the rule isn't sound", "my word isn't bound", "the rule runs aground"]
}

// These fill out the first line of a saying that has only one condition.
const openings: List<Text> = [
  "Take an old woman's word",
  "As I live and grow fruit",
  "Now remember this well",
  "By the stone in the peach",
]

// An omen's clause where it doesn't have to rhyme.
pub fn clause(omen: Omen) -> Text {
  match omen {
    :sign(:taught(own)) => "you've noted {own.name}"
    :sign(sign) => wording(sign).0
    :season(:spring) => "the springtime is here"
    :season(season) => "the {season.name} is here"
  }
}

// Varies a verse's words, and never their sense.
pub data Style { opening: Size = 0, promise: Size = 0, retraction: Size = 0 }

// Takes each choice of words in turn, so that an almanac repeats itself as little as it can.
pub fn style_after(earlier: [Rule], rule: Rule) -> Style {
  rhyming = earlier.filter(other => wording(other.sign).1 == wording(rule.sign).1)
  Style {
    opening: earlier.count(other => other.partner is none),
    promise: rhyming.count(other => other.weather == rule.weather),
    retraction: rhyming.size,
  }
}

spec fn states_conditions(line: Str, rule: Rule) -> Bool {
  ending = wording(rule.sign).0
  if rule.partner is some(partner) {
    line == "When {clause(partner)} and {ending},"
  } else {
    any opening in openings { line == "{opening}: when {ending}," }
  }
}

spec fn states_exception(line: Str, exception: Omen, rhyme: Rhyme) -> Bool {
  any retraction in retractions(rhyme) {
    line == "If {clause(exception)}, though, {retraction}."
      or line == "If {clause(exception)}, too, {retraction}."
  }
}

// Whether the lines are made of this rule's phrases alone. What the phrases mean is left to tests.
pub spec fn states(lines: [Text], rule: Rule) -> Bool {
  opaque
  rhyme = wording(rule.sign).1
  lines.size == 2 + rule.exceptions.size
    and states_conditions(lines[0], rule)
    and (any choice in 0..2 {
      lines[1] == "{forecasts(rule.weather)[choice]}, {promises(rhyme, rule.weather)[choice]}."
    })
    and every position, exception in rule.exceptions {
      states_exception(lines[2 + position], exception, rhyme)
    }
}

// A couplet, and a line for each exception.
pub fn compose(rule: Rule, style: Style) -> List<Text> {
  claim result.size == 2 + rule.exceptions.size
  claim states(result, rule)

  (ending, rhyme) = wording(rule.sign)
  condition = if rule.partner is some(partner) {
    "When {clause(partner)} and {ending},"
  } else {
    "{openings[style.opening % openings.size]}: when {ending},"
  }

  forecast = forecasts(rule.weather)[style.promise % 2]
  promise = promises(rhyme, rule.weather)[style.promise % 2]
  var lines: List<Text> = [condition, "{forecast}, {promise}."]
  for position, exception in rule.exceptions {
    link = if position == 0 { "though" } else { "too" }
    retraction = retractions(rhyme)[(style.retraction + position) % 3]
    lines.push("If {clause(exception)}, {link}, {retraction}.")
  }

  lines
}
