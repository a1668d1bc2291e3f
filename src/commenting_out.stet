// Proves that commenting out lines moves nobody to another household or guest. None of this is
// built.
part of households

// Whether `edited` is `original` with any of its lines turned into comments.
pub spec fn is_commented_out(edited: [Str], original: [Str]) -> Bool {
  edited.size == original.size and every at, line in edited {
    line == original[at]
      or (lines.is_comment(line)
        and lines.comment_text_spec(line) == lines.comment_text_spec(original[at]))
  }
}

// The number of the line that a person belongs to: a guest's household, or a plus-one's guest.
pub spec fn owner(kind: Kind, above: [Str]) -> Int? {
  last = above.last() else return none
  if kind == :guest and lines.kind_of(last) == :household { return above.size }
  if kind == :plus_one and lines.kind_of(last) == :guest { return above.size }
  owner(kind, above[..above.size - 1])
}

// Whichever lines are commented out, the list is refused or nobody who remains has moved.
pub proof fn commenting_out_moves_nobody(edited: Str, original: Str) {
  require is_commented_out(edited.lines(), original.lines())
  claim if parse(edited) succeeds {
    every line in lines.split(edited) {
      owner(line.kind, edited.lines()[..line.number - 1])
        == owner(line.kind, original.lines()[..line.number - 1])
    }
  }

  keeps_owners(edited.lines(), original.lines(), edited.lines().size)
}

// As far down as line `count`, anyone whom no comment cuts off has the owner that they had.
pub proof fn keeps_owners(edited: [Str], original: [Str], count: Int) {
  require is_commented_out(edited, original), 0 <= count <= edited.size
  decreases count
  claim every at in 0..=count {
    every kind: Kind {
      if lines.comment_cutting_off(kind, edited[..at]) is none {
        owner(kind, edited[..at]) == owner(kind, original[..at])
      }
    }
  }

  if count > 0 { keeps_owners(edited, original, count - 1) }
}
