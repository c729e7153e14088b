// Turns a typed line into a command. Any line that isn't another command is a note.
import time { Date }
import unicode
import ./lexicon { Lexicon }
import ./note { Remark }
import ./session { Session }

const default_entries = 14

// Every word that begins a command. No name may begin with one, or it couldn't be noted alone.
pub const command_words = "forget forecast sayings almanac why diary signs help quit exit "
  + "look all next n stay away learn unlearn rename"

// Which kind of book a line is typed into.
pub type Place = orchard | own_notes

pub type Command =
  | write(Date, List<Remark>)
  | day_alone(Date)
  | forget(Date)
  | forecast
  | sayings
  | why(number: Size)
  | diary(count: Size)
  | signs
  | help
  | quit
  | outdoors(Outing)
  | teach(Teaching)
  | rename(words: List<Text>)

// What can be done only in the simulated orchard.
pub type Outing = look | note_all | next | stay(days: Size) | away(days: Size)

// What can be done only in someone's own notes. A name is as it was typed, but in lower case.
pub type Teaching = sign(name: Text) | synonym(name: Text, phrase: Text) | unlearn(name: Text)

pub type Invalid =
  | date
  | future(today: Date)
  | two_days
  | no_day
  | last_night
  | last
  | number(command: Text)

pub spec fn Command.names(self, day: Date) -> Bool {
  self is :write(date, _) | :day_alone(date) | :forget(date) and date == day
}

fn date_of(word: Str, today: Date) -> Date {
  date = match word {
    "today" => today
    "yesterday" => today.plus_days(-1) else fail Invalid.date
    else => Date.parse(word) else fail Invalid.date
  }

  if date > today { fail Invalid.future(today) }
  date
}

// The number in a command such as "why 3".
fn number_of(words: [Str]) -> Size {
  if words is [_, word]
      and word.to_int() is some(number)
      and Size.of(number) is some(size)
      and size > 0 {
    return size
  }

  fail Invalid.number(words[0])
}

// The day that a note is for, and the rest of its line.
fn split_day(line: Str, today: Date, session: Session) -> (Date, Str) {
  first = line[..line.find_in(ascii_set(" ,:;")) else line.size]
  is_dated = first is "today" | "yesterday" or (first.get(0) is some(byte) and byte.is_digit())
  if not is_dated { return (session.implied_day(today), line) }

  (date, rest) = (date_of(first, today), line[first.size..])
  if date != today and note.speaks_of_today(rest) { fail Invalid.two_days }
  (date, rest)
}

// She tells of a note's first fault: in its day, then in its phrases, and then the word "last".
// That comes at the end because her advice, to leave the word out, mends nothing else.
fn note_of(line: Str, today: Date, place: Place, lexicon: Lexicon, session: Session) -> Command {
  (date, rest) = split_day(line, today, session)
  remarks = note.parse(rest, lexicon)
  if place is :own_notes and note.says_last(line) { fail Invalid.last }
  if remarks.is_empty() { :day_alone(date) } else { :write(date, remarks) }
}

// The words after "learn".
fn lesson_of(words: [Str]) -> Teaching {
  at = words.find("means") else return :sign(words.join(" "))
  :synonym(words[..at].join(" "), words[at + 1..].join(" "))
}

// Returns none for a blank line.
pub fn parse(
  typed: Str,
  today: Date,
  place: Place,
  lexicon: Lexicon,
  session: Session,
) -> Command? {
  claim if succeeds and result is some(:write(date, _) | :day_alone(date) | :forget(date)) {
    date <= today
  }

  claim if succeeds and result is some(:write(_, remarks)) { note.agree(remarks) }

  if typed.is_blank() { return none }

  line = unicode.words(typed).join(" ").lower_ascii()
  words = line.words().list()
  if words is ["learn", ..] { return :teach(lesson_of(words[1..])) }
  if words is ["unlearn", ..] { return :teach(:unlearn(words[1..].join(" "))) }
  if words is ["rename", ..] { return :rename(words[1..].map(word => "{word}")) }

  // Unlike "last" alone, this comes before any other fault, even in a command. `frost last night`
  // and `forget last night` need its advice, and she would otherwise just fail to read them. In the
  // orchard, she tells of last night's sunset herself, as one of the morning's signs.
  if place is :own_notes and note.speaks_of_last_night(line) { fail Invalid.last_night }

  match words {
    ["forget", word] => :forget(date_of(word, today))
    ["forget", ..] => fail Invalid.date
    ["forecast"] => :forecast
    ["sayings" | "almanac"] => :sayings
    ["why", ..] => :why(number_of(words))
    ["diary"] => :diary(default_entries)
    ["diary", ..] => :diary(number_of(words))
    ["signs"] => :signs
    ["help" | "?"] => :help
    ["quit" | "exit"] => :quit
    ["look"] => :outdoors(:look)
    ["all"] => :outdoors(:note_all)
    ["next" | "n"] => :outdoors(:next)
    ["stay", ..] => :outdoors(:stay(number_of(words)))
    ["away", ..] => :outdoors(:away(number_of(words)))
    else => note_of(line, today, place, lexicon, session)
  }
}
