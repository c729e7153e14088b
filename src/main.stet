// The Orchard Almanac: reads whole lines, and prints the grower's answers.
import cli
import io
import system
import zone
import ./book { Book }
import ./reply { Reply }

// An old peach grower turns your observations into rhymed weather sayings.
data Options {
  notes: Bool,  // bring your own notes, in place of the simulated orchard
  seed: u64?,   // choose which orchard a new book starts in
} where not (notes and seed is not none), "--seed is for the orchard, and not for --notes"

Options is cli.Cli

fn new_book(options: Options) -> Book {
  if options.notes {
    Book {}
  } else {
    Book.in_orchard(options.seed else u64(Random.below(1_000_000)))
  }
}

fn main() -> u8 {
  options = cli.read<Options>("almanac") catch e { return cli.report(e) }
  local = zone.local(system.time_zone())
  var book = new_book(options), greeting = Reply {}, input = io.stdin()
  book.greet(edit greeting, local.to_local(Clock.now()).date)
  io.write_stdout(greeting.text)
  while input.read_line() is some(line) {
    var reply = Reply {}
    flow = book.respond(edit reply, line.utf8_lossy(), local.to_local(Clock.now()).date)
    io.write_stdout(reply.text)
    if flow is :stop { break }
  }

  0
}
