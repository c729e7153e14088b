// The names that she has been taught.
import ./lore { Observation, Sign, Taught }

// A new sign, or another name for a weather or a sign.
pub type Lesson = sign(Taught) | synonym(name: Text, meaning: Observation)

// Each lesson is kept under its gist, which is its name's words without the small ones. They're in
// the order taught.
pub data Lexicon { lessons: Map<List<Text>, Lesson> = Map() }

pub fn Lesson.name(self) -> Text {
  match self {
    :sign(taught) => taught.name
    :synonym(name, _) => name
  }
}

pub fn Lesson.meaning(self) -> Observation {
  match self {
    :sign(taught) => :sign(:taught(taught))
    :synonym(_, meaning) => meaning
  }
}

pub fn Lexicon.signs(self) -> List<Taught> {
  @lessons.filter_map((_, lesson) => if lesson is :sign(taught) { taught } else { none })
}

// Makes `renamed`, whose name has this `gist`, the sign in place of `taught`. The old name becomes
// the last of its other names, unless the gist is the same.
pub fn Lexicon.rename(edit self, taught: Taught, renamed: Taught, gist: List<Text>) {
  meaning = Observation.sign(:taught(renamed))
  var lessons = Map<List<Text>, Lesson>(), old_gist = gist
  for other, lesson in @lessons {
    if lesson == :sign(taught) {
      lessons[gist] = :sign(renamed)
      old_gist = other
    } else if other != gist {
      is_its_name = lesson.meaning() == :sign(:taught(taught))
      lessons[other] = if is_its_name { :synonym(lesson.name(), meaning) } else { lesson }
    }
  }

  if old_gist != gist { lessons[old_gist] = :synonym(taught.name, meaning) }
  @lessons = lessons
}

// Makes all the names of `taught` other names for `sign`. They go last, so that a book which is
// taught these lessons in order has learned `sign` by then.
pub fn Lexicon.merge(edit self, taught: Taught, sign: Sign) {
  moved = @lessons.filter((_, lesson) => lesson.meaning() == :sign(:taught(taught)))
  @lessons.retain((gist, _) => not moved.has(gist))
  for gist, lesson in moved { @lessons[gist] = :synonym(lesson.name(), :sign(sign)) }
}
