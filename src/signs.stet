// Finds a household's `@` or a comment's `#` in the middle of a line, where it doesn't belong.
//
// Each `_spec` function is FORMAT.md's rule for the code of the same name. They share no helper, so
// that one slip can't change both.
import unicode

// Whether there's an `@` that's followed by a space, a tab or the line's end.
pub spec fn has_household_sign_spec(written: [u8]) -> Bool {
  any at, byte in written { byte == '@' and is_gap_or_end_spec(written[at + 1..]) }
}

spec fn is_gap_or_end_spec(rest: [u8]) -> Bool {
  rest.size == 0 or (utf8_whole(rest, 0) and is_space(utf8_point(rest, 0)))
}

// An `@` with more text straight after it, as in an e-mail address, isn't taken for a household's.
pub fn has_household_sign(text: Str) -> Bool {
  claim result == has_household_sign_spec(text)

  for at, byte in text.bytes {
    if byte == '@' and is_gap_or_end(text[at + 1..]) { return true }
  }

  false
}

fn is_gap_or_end(rest: Str) -> Bool {
  claim result == is_gap_or_end_spec(rest)

  rest.chars.first()?.is_space() else true
}

// Whether there's a `#` that's followed by spaces or tabs, and then a letter.
pub spec fn has_trailing_comment_spec(written: [u8]) -> Bool {
  any at, byte in written { byte == '#' and is_gap_and_letter_spec(written[at + 1..]) }
}

spec fn is_gap_and_letter_spec(written: [u8]) -> Bool {
  rest = after_gap(written)
  0 < rest.size < written.size and utf8_whole(rest, 0) and is_letter(utf8_point(rest, 0))
}

spec fn after_gap(written: [u8]) -> [u8] {
  decreases written.size

  if written.size > 0 and utf8_whole(written, 0) and is_space(utf8_point(written, 0)) {
    after_gap(written[utf8_width(written[0])..])
  } else {
    written
  }
}

spec fn is_letter(code: Int) -> Bool {
  0 <= code <= 0x10_ffff and Char.of(u32(code)) is some(char) and unicode.is_letter(char)
}

spec fn is_space(code: Int) -> Bool {
  0 <= code <= 0x10_ffff and Char.of(u32(code)) is some(char) and char.is_space()
}

// An address can have a `#` too, as in "Apt #4", "Apt # 4" and "Unit #B".
pub fn has_trailing_comment(text: Str) -> Bool {
  claim result == has_trailing_comment_spec(text)

  for at, byte in text.bytes {
    if byte == '#' and is_gap_and_letter(text[at + 1..]) { return true }
  }

  false
}

fn is_gap_and_letter(text: Str) -> Bool {
  claim result == is_gap_and_letter_spec(text)

  (gap, rest) = unicode.split_prefix_where(text, char => char.is_space())
  not gap.is_empty() and rest.chars.first() is some(char) and unicode.is_letter(char)
}
