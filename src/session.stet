// Her wait for a day. An earlier day alone on a line may be a heading in someone's old diary, and
// then the notes under it aren't today's. So she takes none until one begins with its day.
import time { Date }
import ./command { Command, Invalid }

// What she keeps in mind from line to line. It ends with the run, and is never saved.
pub data Session { wants_day: Bool = false }

// The day of a note that doesn't begin with one.
pub fn Session.implied_day(self, today: Date) -> Date {
  if @wants_day { fail Invalid.no_day }
  today
}

// Starts or ends the wait, after a line that she has accepted in someone's own notes.
pub fn Session.follow(edit self, order: Command, today: Date) {
  match order {
    :day_alone(date) if date < today => @wants_day = true
    :write(_, _) => @wants_day = false
    else => {}
  }
}
