// Splits a guest list into the lines that matter, and measures their indentation.
import unicode
import ./mistakes { Mistake, Problem }

// A line's first character gives its kind, so the indentation can be checked and not just trusted.
pub table Kind | noun: Str {
  household    | "household"
  guest        | "guest"
  plus_one     | "plus-one"
}

// `mixed` is anything but all spaces or all tabs. How wide it looks depends on the editor.
pub type Indent = margin | spaces(Size) | tabs(Size) | mixed

// `text` is what follows the indentation and the `@` or `+`.
pub data Line { number: Int, indent: Indent, kind: Kind, text: Text }

pub fn Line.mistake(self, take problem: Problem) -> Mistake {
  Mistake { line_number: @number, problem }
}

// Leaves out blank lines and comments, though they count in the line numbers.
pub fn split(file: [u8]) -> List<Line> {
  var lines = List<Line>()
  for index, written in decode(file).lines() {
    number = index + 1

    // This goes for comments too, where a lone CR could hide what an editor shows as the next line.
    for char in written.chars {
      if char != '\t' and char.is_unsafe_to_print() {
        fail Mistake { line_number: number, problem: :control_character(char) }
      }
    }

    (blanks, content) = unicode.split_prefix_where(written, is_invisible)
    if content.is_empty() or content.starts_with("#") { continue }
    (kind, text) = split_marker(content)
    lines.push(Line { number, indent: measure(blanks), kind, text })
  }

  lines
}

fn decode(file: [u8]) -> Str {
  if file.utf8() is some(text) { return text }
  var line_number = 0
  for line in file.split('\n') {
    line_number += 1
    if line.utf8() is none { break }
  }

  fail Mistake { line_number, problem: :not_utf8 }
}

fn is_invisible(char: Char) -> Bool { char.is_space() or unicode.is_default_ignorable(char) }

fn split_marker(content: Str) -> (Kind, Str) {
  if content.strip_prefix("@") is some(address) { return (:household, address) }
  if content.strip_prefix("+") is some(person) { return (:plus_one, person) }
  (:guest, content)
}

fn measure(blanks: Str) -> Indent {
  if blanks.is_empty() { return :margin }
  if blanks.bytes.all(byte => byte == ' ') { return :spaces(blanks.size) }
  if blanks.bytes.all(byte => byte == '\t') { return :tabs(blanks.size) }
  :mixed
}
