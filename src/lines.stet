// Splits a guest list into the lines that matter. It refuses text that can't be shown, finds each
// line's kind and indentation, and notes any comment that cuts a person off from those above.
//
// Each spec function stands above the code that it describes. The two share no helper, so that one
// slip can't change both.
import unicode
import ./mistakes { Mistake, Problem }
import ./signs

// A line's first character gives its kind, so the indentation can be checked and not just trusted.
pub table Kind | noun: Str   | level: Int {
  menu         | "menu"      | 0
  household    | "household" | 0
  guest        | "guest"     | 1
  plus_one     | "plus-one"  | 2
}

// `mixed` is anything but all spaces or all tabs. How wide it looks depends on the editor.
pub type Indent = margin | spaces(Size) | tabs(Size) | mixed

// `text` is what follows the indentation and the `=`, `@` or `+`. `cut_off_by` is the number of
// the nearest comment that may be this person's own guest or household, commented out.
pub data Line { number: Int, indent: Indent, kind: Kind, text: Text, cut_off_by: Int? = none }

pub fn Line.mistake(self, take problem: Problem) -> Mistake {
  Mistake { line_number: @number, problem }
}

pub spec fn is_comment(written: [u8]) -> Bool { visible_part(written).starts_with("#") }

spec fn is_blank_or_comment(written: [u8]) -> Bool {
  visible_part(written).size == 0 or is_comment(written)
}

// FORMAT.md's rule for comments. It looks up from a person's line as far as their household or
// guest, for the number of a comment that mustn't lie between them.
pub spec fn comment_cutting_off(kind: Kind, above: [Str]) -> Int? {
  last = above.last() else return none
  match kind {
    :menu | :household => return none
    :guest => {
      if kind_of(last) == :household { return none }
      if is_comment(last)
          and (comment_text_spec(last).starts_with("@") or signs.has_household_sign_spec(last)) {
        return above.size
      }
    }
    :plus_one => {
      if kind_of(last) == :guest { return none }
      if is_comment(last) and not comment_text_spec(last).starts_with("+") { return above.size }
    }
  }

  comment_cutting_off(kind, above[..above.size - 1])
}

// Whether `line` has the indentation, the kind and all the rest of the text that was written.
spec fn is_read_from(line: Line, written: [u8]) -> Bool {
  visible = visible_part(written)
  is_measure_of(line.indent, written[..written.size - visible.size]) and match line.kind {
    :menu => visible == "=" + line.text
    :household => visible == "@" + line.text
    :plus_one => visible == "+" + line.text
    :guest => visible == line.text
      and not (visible.starts_with("=") or visible.starts_with("@") or visible.starts_with("+"))
  }
}

// The numbers of the lines that aren't blank or comments, in order.
spec fn numbers_to_read(written: [Str]) -> [Int] {
  last = written.last() else return []
  numbers_to_read(written[..written.size - 1])
    + if is_blank_or_comment(last) { [] } else { [written.size] }
}

// Leaves out blank lines and comments, though they count in the line numbers.
pub fn split(file: [u8]) -> List<Line> {
  claim succeeds
    == (file.utf8() is some(text)
      and every written in text.lines() { not has_control_character(written) })

  // No other line is lost, repeated, moved or changed, and each has the number that an editor
  // shows.
  claim if succeeds and file.utf8() is some(text) {
    result.map(line => line.number) == numbers_to_read(text.lines())
      and every line in result { is_read_from(line, text.lines()[line.number - 1]) }
  }

  // A person is marked as cut off exactly when FORMAT.md's rule for comments says that they are.
  claim if succeeds and file.utf8() is some(text) {
    every line in result {
      1 <= line.number <= text.lines().size
        and line.cut_off_by == comment_cutting_off(line.kind, text.lines()[..line.number - 1])
    }
  }

  all_written = decode(file).lines()
  var lines = List<Line>()

  // The latest comment that may be a household, and the latest that may be a guest, unless a real
  // one has come since.
  var hidden_household: Int? = none, hidden_guest: Int? = none
  for index, written in all_written {
    invariant every earlier in all_written[..index] { not has_control_character(earlier) }
    invariant lines.map(line => line.number) == numbers_to_read(all_written[..index])
    invariant every line in lines {
      1 <= line.number <= index and is_read_from(line, all_written[line.number - 1])
    }

    invariant hidden_household == comment_cutting_off(:guest, all_written[..index])
    invariant hidden_guest == comment_cutting_off(:plus_one, all_written[..index])
    invariant every line in lines {
      line.cut_off_by == comment_cutting_off(line.kind, all_written[..line.number - 1])
    }

    number = index + 1
    refuse_control_characters(written, number)
    (blanks, content) = split_blanks(written)
    if content.is_empty() { continue }
    if content.starts_with("#") {
      comment = comment_text(written)
      if comment.starts_with("@") or signs.has_household_sign(written) { hidden_household = number }
      if not comment.starts_with("+") { hidden_guest = number }
      continue
    }

    (kind, text) = split_marker(content)
    cut_off_by: Int? = match kind {
      :menu | :household => none
      :guest => hidden_household
      :plus_one => hidden_guest
    }

    lines.push(Line { number, indent: measure(blanks), kind, text, cut_off_by })
    if kind == :household { hidden_household = none }
    if kind == :guest { hidden_guest = none }
  }

  lines
}

fn decode(file: [u8]) -> Str {
  if file.utf8() is some(text) { return text }
  var line_number = 0
  for line in file.split('\n') {
    line_number += 1
    if line.utf8() is none { break }
  }

  fail Mistake { line_number, problem: :not_utf8 }
}

spec fn has_control_character(written: Str) -> Bool {
  written.chars.remaining().any(char => char != '\t' and char.is_unsafe_to_print())
}

// This goes for comments too, where a lone CR could hide what an editor shows as the next line.
fn refuse_control_characters(written: Str, line_number: Int) {
  claim fails == has_control_character(written)

  for char in written.chars {
    invariant has_control_character(_rest) == has_control_character(written)

    if char != '\t' and char.is_unsafe_to_print() {
      fail Mistake { line_number, problem: :control_character(char) }
    }
  }
}

// The line from its first visible character on.
spec fn visible_part(written: [u8]) -> [u8] {
  decreases written.size
  claim result.size <= written.size

  if written.size > 0 and utf8_whole(written, 0) and is_invisible_spec(utf8_point(written, 0)) {
    visible_part(written[utf8_width(written[0])..])
  } else {
    written
  }
}

fn split_blanks(written: Str) -> (Str, Str) {
  claim result.0 + result.1 == written and result.1 == visible_part(written)

  unicode.split_prefix_where(written, is_invisible)
}

spec fn is_invisible_spec(code: Int) -> Bool {
  0 <= code <= 0x10_ffff
    and Char.of(u32(code)) is some(char)
    and (char.is_space() or unicode.is_default_ignorable(char))
}

pub fn is_invisible(char: Char) -> Bool { char.is_space() or unicode.is_default_ignorable(char) }

// What follows a line's leading `#` signs and blanks.
pub spec fn comment_text_spec(written: [u8]) -> [u8] {
  decreases written.size

  if is_comment(written) {
    comment_text_spec(visible_part(written)[1..])
  } else {
    visible_part(written)
  }
}

fn comment_text(written: Str) -> Str {
  claim result == comment_text_spec(written)

  var rest = written
  loop {
    invariant comment_text_spec(rest) == comment_text_spec(written)

    visible = split_blanks(rest).1
    rest = visible.strip_prefix("#") else return visible
  }
}

// This is none for a blank line or a comment.
pub spec fn kind_of(written: [u8]) -> Kind? {
  if is_blank_or_comment(written) { return none }
  if visible_part(written).starts_with("=") { return :menu }
  if visible_part(written).starts_with("@") { return :household }
  if visible_part(written).starts_with("+") { :plus_one } else { :guest }
}

fn split_marker(content: Str) -> (Kind, Str) {
  if content.strip_prefix("=") is some(dishes) { return (:menu, dishes) }
  if content.strip_prefix("@") is some(address) { return (:household, address) }
  if content.strip_prefix("+") is some(person) { return (:plus_one, person) }
  (:guest, content)
}

spec fn is_measure_of(indent: Indent, blanks: [u8]) -> Bool {
  match indent {
    :margin => blanks.size == 0
    :spaces(count) => 0 < count == blanks.size and every byte in blanks { byte == ' ' }
    :tabs(count) => 0 < count == blanks.size and every byte in blanks { byte == '\t' }
    :mixed => (any byte in blanks { byte != ' ' }) and any byte in blanks { byte != '\t' }
  }
}

fn measure(blanks: Str) -> Indent {
  if blanks.is_empty() { return :margin }
  if blanks.bytes.all(byte => byte == ' ') { return :spaces(blanks.size) }
  if blanks.bytes.all(byte => byte == '\t') { return :tabs(blanks.size) }
  :mixed
}
