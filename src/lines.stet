// Splits a guest list into the lines that matter, and measures their indentation.
import unicode
import ./mistakes { Mistake, Problem }

// A line's first character gives its kind, so the indentation can be checked and not just trusted.
pub table Kind | noun: Str {
  household    | "household"
  guest        | "guest"
  plus_one     | "plus-one"
}

// `mixed` is anything but all spaces or all tabs. How wide it looks depends on the editor.
pub type Indent = margin | spaces(Size) | tabs(Size) | mixed

// `text` is what follows the indentation and the `@` or `+`.
pub data Line { number: Int, indent: Indent, kind: Kind, text: Text }

pub fn Line.mistake(self, take problem: Problem) -> Mistake {
  Mistake { line_number: @number, problem }
}

// The line from its first visible character on.
spec fn visible_part(written: [u8]) -> [u8] {
  decreases written.size
  claim result.size <= written.size

  if written.size > 0 and utf8_whole(written, 0) and leaves_no_mark(utf8_point(written, 0)) {
    visible_part(written[utf8_width(written[0])..])
  } else {
    written
  }
}

// This is kept apart from `is_invisible`, so that one slip can't change both the code and its
// claim.
spec fn leaves_no_mark(code: Int) -> Bool {
  0 <= code <= 0x10_ffff
    and Char.of(u32(code)) is some(char)
    and (char.is_space() or unicode.is_default_ignorable(char))
}

spec fn is_blank_or_comment(written: [u8]) -> Bool {
  visible = visible_part(written)
  visible.size == 0 or visible[0] == '#'
}

// Whether `line` has the indentation, the kind and all the rest of the text that was written.
spec fn is_read_from(line: Line, written: [u8]) -> Bool {
  visible = visible_part(written)
  is_measure_of(line.indent, written[..written.size - visible.size]) and match line.kind {
    :household => visible == "@" + line.text
    :plus_one => visible == "+" + line.text
    :guest => visible == line.text and not visible.starts_with("@") and not visible.starts_with("+")
  }
}

spec fn is_measure_of(indent: Indent, blanks: [u8]) -> Bool {
  match indent {
    :margin => blanks.size == 0
    :spaces(count) => 0 < count == blanks.size and every byte in blanks { byte == ' ' }
    :tabs(count) => 0 < count == blanks.size and every byte in blanks { byte == '\t' }
    :mixed => (any byte in blanks { byte != ' ' }) and any byte in blanks { byte != '\t' }
  }
}

// The numbers of the lines that aren't blank or comments, in order.
spec fn numbers_to_read(written: [Str]) -> [Int] {
  last = written.last() else return []
  numbers_to_read(written[..written.size - 1])
    + if is_blank_or_comment(last) { [] } else { [written.size] }
}

spec fn has_control_character(written: Str) -> Bool {
  written.chars.remaining().any(char => char != '\t' and char.is_unsafe_to_print())
}

// Leaves out blank lines and comments, though they count in the line numbers.
pub fn split(file: [u8]) -> List<Line> {
  claim succeeds
    == (file.utf8() is some(text)
      and every written in text.lines() { not has_control_character(written) })

  // No other line is lost, repeated, moved or changed, and each has the number that an editor
  // shows.
  claim if succeeds and file.utf8() is some(text) {
    result.map(line => line.number) == numbers_to_read(text.lines())
      and every line in result { is_read_from(line, text.lines()[line.number - 1]) }
  }

  all_written = decode(file).lines()
  var lines = List<Line>()
  for index, written in all_written {
    invariant every earlier in all_written[..index] { not has_control_character(earlier) }
    invariant lines.map(line => line.number) == numbers_to_read(all_written[..index])
    invariant every line in lines {
      1 <= line.number <= index and is_read_from(line, all_written[line.number - 1])
    }

    number = index + 1
    refuse_control_characters(written, number)
    (blanks, content) = split_blanks(written)
    if content.is_empty() or content.starts_with("#") { continue }
    (kind, text) = split_marker(content)
    lines.push(Line { number, indent: measure(blanks), kind, text })
  }

  lines
}

fn decode(file: [u8]) -> Str {
  if file.utf8() is some(text) { return text }
  var line_number = 0
  for line in file.split('\n') {
    line_number += 1
    if line.utf8() is none { break }
  }

  fail Mistake { line_number, problem: :not_utf8 }
}

// This goes for comments too, where a lone CR could hide what an editor shows as the next line.
fn refuse_control_characters(written: Str, line_number: Int) {
  claim fails == has_control_character(written)

  for char in written.chars {
    invariant has_control_character(_rest) == has_control_character(written)

    if char != '\t' and char.is_unsafe_to_print() {
      fail Mistake { line_number, problem: :control_character(char) }
    }
  }
}

fn split_blanks(written: Str) -> (Str, Str) {
  claim result.0 + result.1 == written and result.1 == visible_part(written)

  unicode.split_prefix_where(written, is_invisible)
}

pub fn is_invisible(char: Char) -> Bool { char.is_space() or unicode.is_default_ignorable(char) }

fn split_marker(content: Str) -> (Kind, Str) {
  if content.strip_prefix("@") is some(address) { return (:household, address) }
  if content.strip_prefix("+") is some(person) { return (:plus_one, person) }
  (:guest, content)
}

fn measure(blanks: Str) -> Indent {
  if blanks.is_empty() { return :margin }
  if blanks.bytes.all(byte => byte == ' ') { return :spaces(blanks.size) }
  if blanks.bytes.all(byte => byte == '\t') { return :tabs(blanks.size) }
  :mixed
}
