// The names that she has been taught.
import ./lore { Observation, Renaming, Taught }

// A new sign, or another name for a weather or a sign.
pub type Lesson = sign(Taught) | synonym(name: Text, meaning: Observation)

// Each lesson is kept under its gist, which is its name's words without the small ones. They're in
// the order taught.
pub data Lexicon { lessons: Map<List<Text>, Lesson> = Map() }

pub fn Lesson.name(self) -> Text {
  match self {
    :sign(taught) => taught.name
    :synonym(name, _) => name
  }
}

pub fn Lesson.meaning(self) -> Observation {
  match self {
    :sign(taught) => :sign(:taught(taught))
    :synonym(_, meaning) => meaning
  }
}

pub fn Lexicon.signs(self) -> List<Taught> {
  @lessons.filter_map((_, lesson) => if lesson is :sign(taught) { taught } else { none })
}

// A name for the old sign becomes another name for the new one.
fn Lesson.renamed(self, renaming: Renaming) -> Lesson {
  claim result.meaning() == @meaning().renamed(renaming)

  if @meaning() == :sign(renaming.from) { :synonym(@name(), :sign(renaming.to)) } else { self }
}

// Whether the name with this `gist` is still there `after` the renaming, and has followed its sign.
pub spec fn has_followed(
  gist: List<Text>,
  before: Lexicon,
  after: Lexicon,
  renaming: Renaming,
) -> Bool {
  after.lessons.get(gist)?.meaning() == before.lessons.get(gist)?.meaning().renamed(renaming)
}

// Gives a taught sign a new name, which has this `gist` and takes the old one's place in the order.
// The old name becomes the last of its other names, unless the gist is the same.
pub fn Lexicon.rename(edit self, renaming: Renaming, gist: List<Text>) {
  proved require @lessons.get(gist) is none or @lessons.get(gist)?.meaning() == :sign(renaming.from)
  claim every known, _ in old @lessons { has_followed(known, old self, self, renaming) }

  :taught(renamed) = renaming.to else panic("a sign with a new name is a taught one")
  var lessons = Map<List<Text>, Lesson>(), old_gist: List<Text>? = none
  for other, lesson in @lessons {
    invariant every known, earlier in @lessons {
      if lessons.get(known) is some(now) {
        now.meaning() == earlier.meaning().renamed(renaming)
      } else {
        _rest.has(known) or (known == old_gist and known != gist)
      }
    }

    invariant if old_gist is some(known) { @lessons.get(known)?.meaning() == :sign(renaming.from) }

    if old_gist is none and lesson is :sign(taught) and renaming.from == :taught(taught) {
      lessons[gist] = :sign(renamed)
      old_gist = other
    } else if not lessons.has(other) {
      // If the new name was one of the sign's other names, it's there already.
      lessons[other] = lesson.renamed(renaming)
    }
  }

  if old_gist is some(other) and other != gist {
    lessons[other] = :synonym(renaming.from.label(), :sign(renaming.to))
  }

  @lessons = lessons
}

// Makes all the names of one sign other names for another. They go last, so that a book which is
// taught these lessons in order has learned that sign by then.
pub fn Lexicon.merge(edit self, renaming: Renaming) {
  claim every known, _ in old @lessons { has_followed(known, old self, self, renaming) }

  moved = @lessons.filter((_, lesson) => lesson.meaning() == :sign(renaming.from))
  @lessons.retain((gist, _) => not moved.has(gist))
  for gist, lesson in moved {
    invariant every known, _ in old @lessons {
      _rest.has(known) or has_followed(known, old self, self, renaming)
    }

    @lessons[gist] = lesson.renamed(renaming)
  }
}
