// The names that she has been taught.
import ./lore { Observation, Taught }

pub type Lesson = sign(Taught)

// Each lesson is kept under its gist, which is its name's words without the small ones. They're in
// the order taught.
pub data Lexicon { lessons: Map<List<Text>, Lesson> = Map() }

pub fn Lesson.meaning(self) -> Observation {
  match self {
    :sign(taught) => :sign(:taught(taught))
  }
}

pub fn Lexicon.signs(self) -> List<Taught> {
  @lessons.map((_, lesson) => match lesson {
    :sign(taught) => taught
  })
}
