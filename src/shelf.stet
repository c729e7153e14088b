// Keeps a book as JSON. It's read afresh for each change, so two sessions can share one file.
import error
import json
import ./book { Book }

// The book in a file's `contents`, which has to be of the same kind as `blank`. With no file, it's
// `blank` itself.
pub fn decode(contents: [u8]?, blank: Book) -> Book {
  claim if succeeds { (result.orchard is none) == (blank.orchard is none) }

  saved = contents else return blank
  book = json.decode_saved<Book>(saved) catch e {
    fail error.other("the book can't be read, and has been left alone: {e}")
  }

  match (book.orchard, blank.orchard) {
    (none, some(_)) => fail error.other("that book holds your own notes, so open it with --notes")
    (some(_), none) => fail error.other("that book is of the orchard, so open it without --notes")
    else => book
  }
}

pub fn encode(book: Book) -> List<u8> { json.encode(book).into_bytes() }
