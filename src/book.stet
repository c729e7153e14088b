// One almanac, and the conversation that fills it.
import json { Json }
import printf
import time { Date }
import ./almanac { Almanac }
import ./command { Command, Invalid, Outing, Place, Teaching }
import ./diary { Entry, is_renamed }
import ./lexicon { Lexicon }
import ./lore { Sign, her_signs }
import ./note { Unclear, keeps_meanings }
import ./orchard { Orchard }
import ./pages
import ./reply { Reply }
import ./session { Session }
import ./teaching { keeps_signs_in_use, renames_meanings }
import ./visit
import ./voice

// A book with no orchard holds someone's own notes.
pub data Book {
  almanac: Almanac = Almanac(),
  orchard: Orchard? = none,
  lexicon: Lexicon = Lexicon {},
}

pub Book is Json { is_saved = true }

pub type Flow = carry_on | stop

const help = """
  Type what you see, with commas between: rain, low swallows, ringed moon
    2026-04-30 frost, still air   write up an earlier day (or: yesterday frost)
    no low swallows               strike out a mistake
    forget DATE                   rub out a whole day
    signs                         the signs that she knows
    forecast                      ask about tomorrow
    sayings                       read the almanac
    why N                         the rule and the days behind saying N
    diary [N]                     the latest entries
    quit                          leave
  """

const notes_help = """
  In your own notes, you can teach her:
    learn a rainbow               a sign of your own
    learn cloudy means fair       another name for a weather or a sign
    unlearn NAME                  take either back
    rename OLD to NEW             rename your sign, or merge it into another
  """

const orchard_help = """
  In the orchard, she notes each morning's weather, and you note its signs:
    all                           note every sign of this morning
    look                          see this morning again
    next                          come back tomorrow
    stay N                        stay N days, noting everything
    away N                        miss N days, which get no entry
  """

pub fn Book.in_orchard(seed: u64) -> Book {
  orchard = Orchard { seed }
  Book { almanac: visit.first_almanac(orchard), orchard }
}

fn Book.place(self) -> Place {
  if @orchard is none { :own_notes } else { :orchard }
}

pub fn Book.greet(self, edit reply: Reply, real_today: Date) {
  reply.say("THE ORCHARD ALMANAC")
  reply.pause()
  if @orchard is some(orchard) {
    reply.say("The old grower meets you at the gate. \"Well? What do you see?\"")
    reply.say("(Type the signs that you notice, then `next`. A saying takes her some weeks,")
    reply.say("so `stay 60` if you're impatient. There's also `help`.)")
    visit.look(edit reply, orchard)
  } else {
    reply.say("The old grower opens her diary at {real_today}. \"Well? What have you seen?\"")
    reply.say("(Type a note such as `rain, low swallows, ringed moon`, or `help`.)")
    reply.pause()
  }
}

fn Book.write(edit self, edit reply: Reply, date: Date, entry: Entry, today: Date) {
  events = @almanac.write(date, entry)
  reply.say("Diary, {pages.entry_text(@almanac.diary, date)}.")
  for event in events { voice.react(edit reply, @almanac, event) }
  if date == today { voice.forecast(edit reply, @almanac, today) }
}

fn Book.go_out(edit self, edit reply: Reply, outing: Outing) {
  // Simulated weather never gets into someone's own notes.
  claim if old @orchard is none { identical(self, old self) }

  edit orchard = @orchard else return reply.say(
    "\"That's for the orchard. These are your own notes, and their days are real.\""
  )
  match outing {
    :look => visit.look(edit reply, orchard)
    :note_all => {
      (today, entry) = (orchard.today, visit.full_entry(@almanac, orchard))
      @write(edit reply, today, entry, today)
    }
    :next => visit.come_back(edit reply, edit @almanac, edit orchard, 1)
    :away(days) => visit.come_back(edit reply, edit @almanac, edit orchard, days + 1)
    :stay(days) => visit.stay(edit reply, edit @almanac, edit orchard, days)
  }
}

const not_in_orchard = "\"That's for your own notes. Here in the orchard, I know what there is.\""

fn Book.teach(edit self, edit reply: Reply, order: Teaching) {
  if @orchard is not none { return reply.say(not_in_orchard) }

  answer = match order {
    :sign(name) => teaching.learned_text(teaching.learn_sign(edit @lexicon, name))
    :synonym(name, phrase) =>
      teaching.learned_text(teaching.learn_synonym(edit @lexicon, name, phrase))
    :unlearn(name) => teaching.unlearned_text(teaching.unlearn(edit @lexicon, name, @almanac))
  } catch refusal {
    teaching.refusal_text(refusal)
  }

  reply.say(answer)
}

fn Book.rename(edit self, edit reply: Reply, words: [Text], today: Date) {
  if @orchard is not none { return reply.say(not_in_orchard) }

  renaming = teaching.rename(edit @lexicon, words) catch refusal {
    return reply.say(teaching.refusal_text(refusal))
  }

  events = @almanac.rename(renaming, today)
  reply.say(teaching.renamed_text(renaming))
  for event in events { voice.react(edit reply, @almanac, event) }
}

fn Book.obey(edit self, edit reply: Reply, order: Command, today: Date) {
  match order {
    :write(date, remarks) => {
      entry = note.apply(remarks, @almanac.diary.page(date))
      @write(edit reply, date, entry, today)
    }
    // Writing a day as it stands prints it, and the forecast too if it's today.
    :day_alone(date) => @write(edit reply, date, @almanac.diary.page(date), today)
    :forget(date) => @write(edit reply, date, Entry {}, today)
    :forecast => voice.forecast(edit reply, @almanac, today)
    :sayings => pages.all_sayings(edit reply, @almanac)
    :why(number) if 1 <= number <= @almanac.sayings.size =>
      pages.evidence(edit reply, @almanac, number - 1)
    :why(number) => reply.say("\"I've no saying No. {number}.\"")
    :diary(count) => pages.latest_entries(edit reply, @almanac.diary, count)
    :signs => {
      reply.say("Signs: {her_signs.map(sign => sign.label()).join(", ")}.")
      reply.say("Weather: frost, rain or fair.")

      // These lines aren't wrapped, so that they can be typed into another book.
      for _, lesson in @lexicon.lessons { reply.line(teaching.lesson_line(lesson)) }
    }
    :help => {
      reply.line(help)
      reply.line(if @orchard is none { notes_help } else { orchard_help })
    }
    :outdoors(outing) => @go_out(edit reply, outing)
    :teach(lesson) => @teach(edit reply, lesson)
    :rename(words) => @rename(edit reply, words, today)
    :quit => reply.say("\"Mind the gate on your way out.\"")
  }
}

fn unclear_text(unclear: Unclear, place: Place) -> Text {
  match unclear {
    :phrase(phrase, near) => unknown_text(phrase, near, place)
    :two_weathers => "\"One weather to a day: frost, rain or fair.\""
    :seen_and_unseen => "\"That notes a thing and strikes it out too. Which is it?\""
    :reach_of_no => "\"How far does that 'no' reach? Give me a comma, or a second 'no'.\""
  }
}

fn unknown_text(phrase: Str, near: [Sign], place: Place) -> Text {
  question = "\"I can't make out '{printf.replace_control_chars(phrase)}'."
  offer = if place is :own_notes { " You can teach her with `learn`." } else { "" }
  if near.is_empty() { return "{question}\" (Try `signs` or `help`.{offer})" }
  "{question} Do you mean {near.map(sign => sign.label()).join(" or ")}?\" (Put commas between things.{offer})"
}

fn invalid_text(invalid: Invalid) -> Text {
  match invalid {
    :date => "\"Give me a real day, written like 2026-04-30, or say today or yesterday.\""
    :future(today) => "\"It's only {today}. I don't write down days that haven't come.\""
    :two_days => "\"One day to a line: an earlier day's can't say 'today' or 'this'.\" She writes nothing down."
    :no_day =>
      "\"Which day is that for? Put the day at the start of its line, as in `today frost`.\" "
        + "She writes nothing down."
    :last_night => "\"Last night lies across two days. Put that evening's signs under `yesterday`, "
      + "and an overnight frost or rain under today.\" She writes nothing down."
    :last =>
      "\"That 'last' may mean another day. Leave it out, and put what you saw under its own day, "
        + "such as `yesterday`.\" She writes nothing down."
    :number(name) => "\"That wants a counting number, as in `{name} 3`.\""
  }
}

// What she takes a line for, or none if it's blank or she can't follow it.
spec fn Book.order_in(self, line: Str, session: Session, real_today: Date) -> Command? {
  place: Place = if @orchard is none { :own_notes } else { :orchard }
  today = @orchard?.today else real_today
  if command.parse(line, today, place, @lexicon, session) returns order { order } else { none }
}

// Answers one line. Its claims say what each kind of line may change, and name the rules in
// NOTES.md that they keep.
pub fn Book.respond(
  edit self,
  edit reply: Reply,
  edit session: Session,
  line: Str,
  real_today: Date,
) -> Flow {
  spec was = old self
  spec asked = was.order_in(line, old session, real_today)
  spec is_own_notes = was.orchard is none

  // No line turns one kind of book into the other (rule 6).
  claim (@orchard is none) == is_own_notes

  // A line that's blank, or that she can't follow, changes nothing (rule 8).
  claim if asked is none { identical(self, was) and session == old session }

  // A note is written on its day, and is then true of it in every part (rule 13).
  claim if is_own_notes and asked is some(:write(date, remarks)) {
    @almanac.diary.page(date) == note.apply(remarks, was.almanac.diary.page(date))
      and every remark in remarks { remark.is_true_of(@almanac.diary.page(date)) }
  }

  // A day alone leaves that day as it was.
  claim if is_own_notes and asked is some(:day_alone(date)) {
    @almanac.diary.page(date) == was.almanac.diary.page(date)
  }

  // These, and all the other lines but the two kinds below, change no name (rule 9). In someone's
  // own notes, they change no day that they don't name (rules 6 and 13).
  claim if asked is some(order) and order is not :teach(_) | :rename(_) {
    identical(@lexicon, was.lexicon) and every date: Date {
      if is_own_notes and not order.names(date) {
        @almanac.diary.entries.get(date) == was.almanac.diary.entries.get(date)
      }
    }
  }

  // Teaching changes no day and no saying, and takes away no sign that one has (rule 10). A name
  // keeps its meaning unless the line unlearns (rule 9). In the orchard, it changes nothing.
  claim if asked is some(:teach(lesson)) {
    identical(@almanac, was.almanac)
      and keeps_signs_in_use(was.lexicon, @lexicon, was.almanac)
      and (lesson is :unlearn(_) or keeps_meanings(was.lexicon, @lexicon))
      and (is_own_notes or identical(self, was))
  }

  // A rename reaches every day (rule 12) and every phrase (rule 9) that had the sign. One that's
  // refused, as all are in the orchard, changes nothing (rule 8).
  claim if asked is some(:rename(_)) {
    if last teaching.rename returned renaming {
      is_own_notes
        and is_renamed(was.almanac.diary, @almanac.diary, renaming)
        and renames_meanings(was.lexicon, @lexicon, renaming)
    } else {
      identical(self, was)
    }
  }

  today = @orchard?.today else real_today
  order = command.parse(line, today, @place(), @lexicon, session) catch problem {
    reply.say(match problem {
      Unclear(unclear) => "{unclear_text(unclear, @place())} She writes nothing down."
      Invalid(invalid) => invalid_text(invalid)
    })

    none
  }

  if order is some(understood) {
    @obey(edit reply, understood, today)
    if @orchard is none { session.follow(understood, today) }
  }

  reply.pause()
  if order is some(:quit) { :stop } else { :carry_on }
}
