// What is printed in answer to a line.
import unicode/wrapping

const width = 78.0

pub data Reply { text: Text = "" }

pub fn Reply.line(edit self, line: Str) { @text.add("{line}\n") }

// Adds prose, wrapped to fit a terminal.
pub fn Reply.say(edit self, prose: Str) {
  for row in wrapping.at_spaces(prose, width, word => F64(word.char_count())) { @line(row) }
}

// Ends a paragraph.
pub fn Reply.pause(edit self) {
  if not @text.is_empty() and not @text.ends_with("\n\n") { @line("") }
}

pub fn Reply.quote(edit self, lines: [Text]) {
  @pause()
  for line in lines { @line("    {line}") }
  @pause()
}
