// The Orchard Almanac: reads whole lines, and prints the grower's answers.
import io
import system
import zone
import ./book { Book }
import ./reply { Reply }

fn main() {
  local = zone.local(system.time_zone())
  var book = Book {}, greeting = Reply {}, input = io.stdin()
  book.greet(edit greeting, local.to_local(Clock.now()).date)
  io.write_stdout(greeting.text)
  while input.read_line() is some(line) {
    var reply = Reply {}
    flow = book.respond(edit reply, line.utf8_lossy(), local.to_local(Clock.now()).date)
    io.write_stdout(reply.text)
    if flow is :stop { break }
  }
}
