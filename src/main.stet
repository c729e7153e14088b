// The Orchard Almanac: reads whole lines, and prints the grower's answers.
import cli
import error
import io
import system
import time { Date }
import zone
import ./book { Book, Flow }
import ./reply { Reply }
import ./session { Session }
import ./shelf

// An old peach grower turns your observations into rhymed weather sayings.
data Options {
  notes: Bool,      // bring your own notes, in place of the simulated orchard
  book: cli.File?,  // where it's all kept (orchard.json, or notes.json with --notes)
  seed: u64?,       // choose which orchard a new book starts in
} where not (notes and seed is not none), "--seed is for the orchard, and not for --notes"

Options is cli.Cli

fn real_today() -> Date { zone.local(system.time_zone()).to_local(Clock.now()).date }

fn blank_book(options: Options) -> Book {
  if options.notes { return Book {} }
  Book.in_orchard(options.seed else u64(Random.below(1_000_000)))
}

// Waits for a line, and takes any more that have come with it, so that a file of notes isn't saved
// once for each line. It's empty when the input has ended.
fn next_lines(edit input: io.Reader) -> List<Text> {
  var lines = List<Text>()
  while input.read_line() is some(line) {
    lines.push(line.utf8_lossy())
    if not input.buffered().has('\n') { break }
  }

  lines
}

fn greet(path: Path, blank: Book, seed: u64?) {
  today = real_today()
  var reply = Reply {}
  io.update(path, contents => {
    book = shelf.decode(contents, blank)
    if seed is not none and book.orchard?.seed != seed {
      fail error.other("that book is of another orchard, so choose a new one with --book")
    }

    reply = Reply {}
    book.greet(edit reply, today)
    shelf.encode(book)
  })

  io.write_stdout(reply.text)
}

// Nothing is printed until it has been saved.
fn answer(path: Path, blank: Book, edit session: Session, lines: [Text]) -> Flow {
  claim before io.write_stdout(_) { io.update returned _ }

  today = real_today()
  at_start = session
  var reply = Reply {}, flow = Flow.carry_on
  io.update(path, contents => {
    var book = shelf.decode(contents, blank)
    (reply, session) = (Reply {}, at_start)
    for line in lines {
      flow = book.respond(edit reply, edit session, line, today)
      if flow is :stop { break }
    }

    shelf.encode(book)
  })

  io.write_stdout(reply.text)
  flow
}

fn main() -> u8 {
  options = cli.read<Options>("almanac") catch e { return cli.report(e) }
  usual: Path = if options.notes { "notes.json" } else { "orchard.json" }
  path = if options.book is some(file) { file.path() } else { usual }
  blank = blank_book(options)
  greet(path, blank, options.seed)

  var input = io.stdin(), session = Session {}
  loop {
    lines = next_lines(edit input)
    if lines.is_empty() or answer(path, blank, edit session, lines) is :stop { return 0 }
  }
}
