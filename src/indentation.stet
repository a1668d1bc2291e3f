// Decides whether a list's indentation leaves any doubt about who belongs where.
import ./lines { Indent, Kind, Line }
import ./mistakes { Mistake }

// Whether a line's indentation is clear, given the lines above it.
spec fn is_clear(line: Line, above: [Line]) -> Bool {
  is_indented = line.indent is :spaces(_) | :tabs(_)
  lines_up = every other in above {
    if other.kind == line.kind { other.indent == line.indent }
  }

  line.cut_off_by is none and match line.kind {
    :menu | :household => line.indent == :margin
    :guest => is_indented and lines_up and last_kind(above) is not none
    :plus_one => is_indented
      and lines_up
      and last_kind(above) is some(:guest | :plus_one)
      and every other in above {
        if other.kind == :guest { is_inside(line.indent, other.indent) }
      }
  }
}

// Nobody belongs to a menu, so this looks past one.
pub spec fn last_kind(above: [Line]) -> Kind? {
  last = above.last() else return none
  if last.kind == :menu { last_kind(above[..above.size - 1]) } else { last.kind }
}

// This is kept apart from `is_deeper`, so that one slip can't change both the code and its claim.
spec fn is_inside(inner: Indent, outer: Indent) -> Bool {
  (inner is :spaces(more) and outer is :spaces(fewer) and more > fewer)
    or (inner is :tabs(more) and outer is :tabs(fewer) and more > fewer)
}

pub spec fn is_all_clear(lines: [Line]) -> Bool {
  every at in 0..lines.size { is_clear(lines[at], lines[..at]) }
}

pub spec fn is_first_unclear(line_number: Int, lines: [Line]) -> Bool {
  any at in 0..lines.size {
    lines[at].number == line_number
      and not is_clear(lines[at], lines[..at])
      and every earlier in 0..at { is_clear(lines[earlier], lines[..earlier]) }
  }
}

// Fails at the first line whose indentation is unclear.
pub fn check(lines: [Line]) fails Mistake {
  claim succeeds == is_all_clear(lines)
  claim if fails Mistake { line_number, .. } { is_first_unclear(line_number, lines) }

  // No line that's accepted looks, by its indentation, like a line of another level.
  claim if succeeds {
    every a in lines {
      every b in lines { (a.indent == b.indent) == (a.kind.level == b.kind.level) }
    }
  }

  // The first guest and the first plus-one set the indentation for the rest.
  var first_guest: Line? = none, first_plus_one: Line? = none, previous: Kind? = none
  for at, line in lines {
    invariant previous == last_kind(lines[..at])
    invariant every earlier in 0..at { is_clear(lines[earlier], lines[..earlier]) }
    invariant stands_for(first_guest, :guest, lines[..at])
    invariant stands_for(first_plus_one, :plus_one, lines[..at])
    invariant if first_plus_one is some(plus_one) {
      first_guest is some(guest) and is_inside(plus_one.indent, guest.indent)
    }

    if line.indent == :mixed { fail line.mistake(:mixed_indentation) }
    match line.kind {
      :menu => if line.indent != :margin { fail line.mistake(:indented_menu) }
      :household => if line.indent != :margin { fail line.mistake(:indented_household) }
      :guest => {
        if line.indent == :margin { fail line.mistake(:guest_at_margin) }
        if previous is none { fail line.mistake(:guest_without_household) }
        line_up(line, edit first_guest)
      }
      :plus_one => {
        guest = first_guest else fail line.mistake(:plus_one_without_guest)
        if previous == :household { fail line.mistake(:plus_one_without_guest) }
        if not is_deeper(line.indent, guest.indent) {
          fail line.mistake(:plus_one_not_deeper(line.indent, guest.indent))
        }

        line_up(line, edit first_plus_one)
      }
    }

    if line.cut_off_by is some(comment) { fail line.mistake(:cut_off(line.kind, comment)) }
    if line.kind != :menu { previous = line.kind }
  }
}

// Whether `sample` has the indentation of every line of its kind so far. It's none if there are
// none.
spec fn stands_for(sample: Line?, kind: Kind, above: [Line]) -> Bool {
  first = sample else return every line in above { line.kind != kind }
  first.kind == kind
    and first.indent is :spaces(_) | :tabs(_)
    and above.has(first)
    and every line in above {
      if line.kind == kind { line.indent == first.indent }
    }
}

fn line_up(line: Line, edit first_of_kind: Line?) {
  if first_of_kind is some(first) {
    if line.indent != first.indent { fail line.mistake(:out_of_line(line.indent, first)) }
  } else {
    first_of_kind = line
  }
}

fn is_deeper(inner: Indent, outer: Indent) -> Bool {
  match (inner, outer) {
    (:spaces(more), :spaces(fewer)) | (:tabs(more), :tabs(fewer)) => more > fewer
    else => false
  }
}
