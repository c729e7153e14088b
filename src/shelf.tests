import ./helpers { tell }

test "any book reads back as it was saved" (book: Book) {
  expect decode(encode(book), Book { orchard: book.orchard }) == book
}

test "lessons read back in the order taught" (book: Book) {
  expect decode(encode(book), Book { orchard: book.orchard }).lexicon.lessons.keys()
    == book.lexicon.lessons.keys()
}

// People already have books in this form, so a change of names or layout has to go on reading it.
test "a book that the first version saved still opens" {
  saved = `{"almanac":{"diary":{"entries":{"1931-03-01":{"signs":["red_sunset"],"weather":"rain"},`
    + `"1931-03-02":{"signs":["heavy_dew"]}}},"sayings":[{"rule":{"sign":"red_sunset",`
    + `"partner":{"season":"spring"},"weather":"fair","exceptions":[{"sign":"ringed_moon"}]},`
    + `"is_retired":true,"history":[{"date":"1931-03-01","change":"made"},{"date":"1931-03-02",`
    + `"change":{"amended":{"sign":"ringed_moon"}}}]}]},"orchard":{"seed":3,"today":"1931-03-02"}}`
  expect encode(decode(saved.bytes, Book.in_orchard(1))).utf8()
    == "{saved[..saved.size - 1]}" + `,"lexicon":{"lessons":[]}}`
}

test "a retirement that an earlier version saved goes by its date" {
  (date, is_lifted) = each(("2026-04-03", true), ("2026-04-02", false))
  saved = `{"almanac":{"diary":{"entries":{"2026-04-02":{"signs":["ringed_moon"]}}},`
    + `"sayings":[{"rule":{"sign":"ringed_moon","weather":"rain"},"is_retired":true,`
    + `"history":[{"change":"retired","date":"`
    + date
    + `"}]}]}}`
  var book = decode(saved.bytes, Book {})
  expect tell(edit book, ["2026-04-03 rain"]).contains("She inks No. 1 back in.") == is_lifted
}

test "a failing saying that an earlier version left standing waits until she next judges it" {
  saved = `{"almanac":{"diary":{"entries":{"2026-04-01":{"signs":["ringed_moon"]},`
    + `"2026-04-02":{"signs":["ringed_moon"],"weather":"fair"}}},`
    + `"sayings":[{"rule":{"sign":"ringed_moon","weather":"rain"}}]}}`
  var book = decode(saved.bytes, Book {})
  expect tell(edit book, ["2026-04-01 dew", "learn haar", "rename haar to dew", "sayings"])
    .starts_with("No. 1: 0 hits, 1 miss")
  expect tell(edit book, ["2026-04-03 rain"]).contains("She retires No. 1.")
}
