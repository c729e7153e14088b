// The names that she has been taught.
import ./lore { Observation, Renaming, Sign, Taught }

// A new sign, or another name for a weather or a sign.
pub type Lesson = sign(Taught) | synonym(name: Text, meaning: Observation)

// Each lesson is kept under its gist, which is its name's words without the small ones. They're in
// the order taught.
pub data Lexicon { lessons: Map<List<Text>, Lesson> = Map() }

pub fn Lesson.name(self) -> Text {
  match self {
    :sign(taught) => taught.name
    :synonym(name, _) => name
  }
}

pub fn Lesson.meaning(self) -> Observation {
  match self {
    :sign(taught) => :sign(:taught(taught))
    :synonym(_, meaning) => meaning
  }
}

pub fn Lexicon.signs(self) -> List<Taught> {
  @lessons.filter_map((_, lesson) => if lesson is :sign(taught) { taught } else { none })
}

// What the name with this `gist` means, once `taught` has become `sign`.
spec fn Lexicon.meaning_after(self, gist: List<Text>, taught: Taught, sign: Sign) -> Observation? {
  lesson = try @lessons.get(gist)
  lesson.meaning().renamed(Renaming { from: :taught(taught), to: sign })
}

// Makes `renamed`, whose name has this `gist`, the sign in place of `taught`. The old name becomes
// the last of its other names, unless the gist is the same.
pub fn Lexicon.rename(edit self, taught: Taught, renamed: Taught, gist: List<Text>) {
  proved require @lessons.get(gist) is none
    or @lessons.get(gist)?.meaning() == :sign(:taught(taught))
  claim every other, _ in old @lessons {
    @lessons.get(other)?.meaning() == (old self).meaning_after(other, taught, :taught(renamed))
  }

  meaning = Observation.sign(:taught(renamed))
  var lessons = Map<List<Text>, Lesson>()
  for other, lesson in @lessons {
    invariant every known, earlier in @lessons {
      if lessons.get(known) is some(now) {
        now.meaning() == @meaning_after(known, taught, :taught(renamed))
      } else {
        _rest.has(known) or earlier.meaning() == :sign(:taught(taught))
      }
    }

    if lesson == :sign(taught) {
      lessons[gist] = :sign(renamed)
    } else if other != gist {
      is_its_name = lesson.meaning() == :sign(:taught(taught))
      lessons[other] = if is_its_name { :synonym(lesson.name(), meaning) } else { lesson }
    }
  }

  // Only the old name can be missing.
  for other, lesson in @lessons {
    invariant every known, earlier in @lessons {
      if lessons.get(known) is some(now) {
        now.meaning() == @meaning_after(known, taught, :taught(renamed))
      } else {
        _rest.has(known) and earlier.meaning() == :sign(:taught(taught))
      }
    }

    if not lessons.has(other) { lessons[other] = :synonym(lesson.name(), meaning) }
  }

  @lessons = lessons
}

// Makes all the names of `taught` other names for `sign`. They go last, so that a book which is
// taught these lessons in order has learned `sign` by then.
pub fn Lexicon.merge(edit self, taught: Taught, sign: Sign) {
  claim every gist, _ in old @lessons {
    @lessons.get(gist)?.meaning() == (old self).meaning_after(gist, taught, sign)
  }

  moved = @lessons.filter((_, lesson) => lesson.meaning() == :sign(:taught(taught)))
  @lessons.retain((gist, _) => not moved.has(gist))
  for gist, lesson in moved {
    invariant every known, _ in old @lessons {
      _rest.has(known)
        or @lessons.get(known)?.meaning() == (old self).meaning_after(known, taught, sign)
    }

    @lessons[gist] = :synonym(lesson.name(), :sign(sign))
  }
}
