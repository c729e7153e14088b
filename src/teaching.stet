// Which names she'll learn, unlearn and rename, and what she says of them.
import ./almanac { Almanac, is_in_use }
import ./command { command_words }
import ./lexicon { Lesson, Lexicon, has_followed }
import ./lore { Observation, Renaming, Season, Sign, Taught }
import ./note { her_meaning_of, meaning_of }

const max_signs = 50
const max_name_words = 4
const max_name_size = 30

// Each of these has a job of its own in a line.
const reserved_words = "no not and but means last this today yesterday"

pub type Refusal =
  | malformed
  | reserved_word(Text)
  | only_small_words
  | command_word(Text)
  | season
  | understood(Observation)
  | wind
  | too_many_signs
  | unclear_meaning
  | never_taught
  | her_own
  | in_use(days: Size, sayings: List<Size>)
  | no_to
  | not_yours(Observation)

// Whether `after` has just one more name than `before`, and it's a phrase that had no meaning.
pub spec fn adds_name(before: Lexicon, after: Lexicon, lesson: Lesson) -> Bool {
  any gist, _ in after.lessons {
    after.lessons.get(gist) == lesson
      and meaning_of(gist, before) is none
      and gist is not ["wind"]
      and every other: List<Text> {
        other == gist or after.lessons.get(other) == before.lessons.get(other)
      }
  }
}

// Her verse calls spring "springtime".
fn is_season(word: Str) -> Bool { Season.from_name(word) is not none or word == "springtime" }

// The name that's typed in lower case as `text`, and its gist. Fails unless she's free to learn it,
// or already takes it for the sign that's being `renamed`.
fn new_name(text: Str, lexicon: Lexicon, renamed: Sign? = none) -> (Text, List<Text>) {
  claim if succeeds { result.1 is not ["wind"] }
  claim if succeeds and meaning_of(result.1, lexicon) is some(meaning) {
    meaning is :sign(sign) and renamed == sign
  }

  words = text.replace("-", " ").words().map(word => "{word}")
  name = words.join(" ")
  is_spelled_plainly = name.bytes.all(byte => byte is 'a'..='z' | ' ')
  if not (1 <= words.size <= max_name_words and name.size <= max_name_size and is_spelled_plainly) {
    fail Refusal.malformed
  }

  if words.first_where(word => reserved_words.words().has(word)) is some(word) {
    fail Refusal.reserved_word(word)
  }

  gist = note.gist_of(words)
  first = gist.first() else fail Refusal.only_small_words
  if command_words.words().has(first) { fail Refusal.command_word(first) }
  if gist.size == 1 and is_season(first) { fail Refusal.season }
  if meaning_of(gist, lexicon) is some(meaning)
      and not (meaning is :sign(sign) and renamed == sign) {
    fail Refusal.understood(meaning)
  }

  // She doesn't understand "wind" alone, but "no wind" has a meaning already.
  if gist is ["wind"] { fail Refusal.wind }
  (name, gist)
}

pub fn learn_sign(edit lexicon: Lexicon, text: Str) -> Lesson {
  claim if succeeds {
    adds_name(old lexicon, lexicon, result)
  } else {
    identical(lexicon, old lexicon)
  }

  (name, gist) = new_name(text, lexicon)
  ranks = lexicon.signs().map(taught => taught.rank)
  if ranks.size >= max_signs { fail Refusal.too_many_signs }

  lesson = Lesson.sign(Taught { rank: (ranks.max() else 0) + 1, name })
  lexicon.lessons[gist] = lesson
  lesson
}

// What she takes `text` for, if it's just one phrase that a note could have.
fn sole_meaning_of(text: Str, lexicon: Lexicon) -> Observation? {
  if note.says_last(text) { return none }
  meaning_of(try note.sole_gist_of(text), lexicon)
}

// Gives another name to what she takes `phrase` for.
pub fn learn_synonym(edit lexicon: Lexicon, text: Str, phrase: Str) -> Lesson {
  claim if succeeds {
    adds_name(old lexicon, lexicon, result)
  } else {
    identical(lexicon, old lexicon)
  }

  (name, gist) = new_name(text, lexicon)
  meaning = sole_meaning_of(phrase, lexicon) else fail Refusal.unclear_meaning

  lesson = Lesson.synonym(name, meaning)
  lexicon.lessons[gist] = lesson
  lesson
}

fn check_unused(sign: Sign, almanac: Almanac) {
  claim fails == is_in_use(sign, almanac)

  days = almanac.diary.entries.count((_, entry) => entry.signs.has(sign))
  var positions = List<Size>()
  for position, saying in almanac.sayings {
    if saying.has_sign(sign) { positions.push(position) }
  }

  if days > 0 or not positions.is_empty() { fail Refusal.in_use(days, positions) }
}

// Whether each sign that's in use, and that she had been taught, is still known by its own name.
pub spec fn keeps_signs_in_use(before: Lexicon, after: Lexicon, almanac: Almanac) -> Bool {
  every gist, lesson in before.lessons {
    if lesson is :sign(taught) and is_in_use(:taught(taught), almanac) {
      after.lessons.get(gist) == lesson
    }
  }
}

// Takes back the lesson that `text` names. A sign's other names go with it.
pub fn unlearn(edit lexicon: Lexicon, text: Str, almanac: Almanac) -> Lesson {
  claim if fails { identical(lexicon, old lexicon) }
  claim keeps_signs_in_use(old lexicon, lexicon, almanac)

  // No name changes its meaning, and none outlives the sign that it stood for.
  claim every gist, lesson in lexicon.lessons { (old lexicon).lessons.get(gist) == lesson }
  claim if succeeds and result is :sign(taught) {
    every _, lesson in lexicon.lessons { lesson.meaning() != :sign(:taught(taught)) }
  }

  gist = note.sole_gist_of(text) else fail Refusal.never_taught
  if her_meaning_of(gist) is not none { fail Refusal.her_own }
  lesson = lexicon.lessons.get(gist) else fail Refusal.never_taught
  match lesson {
    :sign(taught) => {
      check_unused(:taught(taught), almanac)
      lexicon.lessons.retain((_, other) => other.meaning() != lesson.meaning())
    }
    :synonym(_, _) => lexicon.lessons.retain((other, _) => other != gist)
  }

  lesson
}

// Reads "OLD to NEW" as the taught sign that OLD names, and the text of NEW. OLD is as long as it
// can be.
fn split_at_to(words: [Text], lexicon: Lexicon) -> (Taught, Text) {
  var splits = List<Size>()
  for at, word in words {
    // No name has more "to"s than words, so later ones needn't be tried.
    if word == "to" and splits.size <= max_name_words { splits.push(at) }
  }

  var refusal = if splits.is_empty() { Refusal.no_to } else { Refusal.never_taught }
  for _, at in reverse splits {
    match sole_meaning_of(words[..at].join(" "), lexicon) {
      some(:sign(:taught(taught))) => return (taught, words[at + 1..].join(" "))
      some(meaning) => refusal = :not_yours(meaning)
      none => {}
    }
  }

  fail refusal
}

// Whether each phrase for the old sign now means the new one, and every other means what it did.
pub spec fn renames_meanings(before: Lexicon, after: Lexicon, renaming: Renaming) -> Bool {
  every gist: List<Text> {
    if meaning_of(gist, before) is some(meaning) {
      meaning_of(gist, after) == meaning.renamed(renaming)
    }
  }
}

// Her own phrases never mean a taught sign, so it's enough that the taught names follow it.
proof fn meanings_follow_names(before: Lexicon, after: Lexicon, renaming: Renaming) {
  require renaming.from is :taught(_)
  require every gist, _ in before.lessons { has_followed(gist, before, after, renaming) }
  claim renames_meanings(before, after, renaming)
}

// Gives a taught sign a new name, or makes it another sign that she knows, as the `words` after
// "rename" ask. The almanac has to follow.
pub fn rename(edit lexicon: Lexicon, words: [Text]) -> Renaming {
  claim if succeeds {
    result.from is :taught(_) and renames_meanings(old lexicon, lexicon, result)
  } else {
    identical(lexicon, old lexicon)
  }

  (taught, text) = split_at_to(words, lexicon)
  from = Sign.taught(taught)
  if sole_meaning_of(text, lexicon) is some(:sign(to)) and to != from {
    merger = Renaming { from, to }
    lexicon.merge(merger)
    proof meanings_follow_names(old lexicon, lexicon, merger)
    return merger
  }

  (name, gist) = new_name(text, lexicon, renamed: from)
  renaming = Renaming { from, to: :taught(Taught { ..taught, name }) }
  lexicon.rename(renaming, gist)
  renaming
}

// The line that would teach it.
pub fn lesson_line(lesson: Lesson) -> Text {
  match lesson {
    :sign(taught) => "learn {taught.name}"
    :synonym(name, meaning) => "learn {name} means {meaning.label()}"
  }
}

pub fn learned_text(lesson: Lesson) -> Text {
  match lesson {
    :sign(taught) => "\"A new sign: {taught.name}. Note it, and I'll watch what comes after.\""
    :synonym(name, meaning) => "\"So '{name}' means {meaning.label()}. I'll remember.\""
  }
}

pub fn unlearned_text(lesson: Lesson) -> Text {
  match lesson {
    :sign(taught) => "\"I'll think no more of {taught.name}, by that name or any other.\""
    :synonym(name, meaning) => "\"I'll no longer take '{name}' for {meaning.label()}.\""
  }
}

pub fn renamed_text(renaming: Renaming) -> Text {
  "\"Where I wrote '{renaming.from.label()}', it now says {renaming.to.label()}.\""
}

fn in_use_text(days: Size, positions: [Size]) -> Text {
  numbers = positions.map(position => "No. {position + 1}").join(", ")
  sayings = if positions.is_empty() { "no saying" } else { "the rule or history of {numbers}" }
  "That sign has to stay. It's on {days.with_noun("day", "days")} of the diary, and in {sayings}."
}

pub fn refusal_text(refusal: Refusal) -> Text {
  reason: Text = match refusal {
    :malformed => "A name is one to four words of the letters a to z, and {max_name_size} "
      + "characters at most, as in `learn a rainbow`."
    :reserved_word(word) => "A name can't have '{word}' in it. I need that word to read your lines."
    :only_small_words => "Those are only small words, and I skip them."
    :command_word(word) => "A name can't begin with '{word}'. That's a command."
    :season => "That's a season, and I take those from the calendar."
    :understood(meaning) => "I already take that for {meaning.label()}."
    :wind => "That would change what 'no wind' means."
    :too_many_signs => "{max_signs} signs of yours are all that I can keep in my head."
    :unclear_meaning =>
      "After 'means', give me just one weather or sign that I know, with no 'no' or 'not'."
    :never_taught => "That's no name that you've taught me. `signs` lists them."
    :her_own => "I knew that from the start, and I can't unlearn it."
    :in_use(days, positions) => in_use_text(days, positions)
    :no_to => "Give me a sign of yours and what to call it, as in `rename rooks to noisy rooks`."
    :not_yours(meaning) => "I take that for {meaning.label()}, and I rename only signs of yours."
  }

  "\"{reason}\" She changes nothing."
}
