// The names that she has been taught.
import ./lore { Observation, Taught }

// A new sign, or another name for a weather or a sign.
pub type Lesson = sign(Taught) | synonym(name: Text, meaning: Observation)

// Each lesson is kept under its gist, which is its name's words without the small ones. They're in
// the order taught.
pub data Lexicon { lessons: Map<List<Text>, Lesson> = Map() }

pub fn Lesson.meaning(self) -> Observation {
  match self {
    :sign(taught) => :sign(:taught(taught))
    :synonym(_, meaning) => meaning
  }
}

pub fn Lexicon.signs(self) -> List<Taught> {
  @lessons.filter_map((_, lesson) => if lesson is :sign(taught) { taught } else { none })
}
