import ./helpers { verdict_of }
import ./lines { split }

fn indent_verdict(list: Str) -> Text { verdict_of(() => check(split(list))) }

test "any width will do, if it's kept to" {
  (guest, plus_one) = each((" ", "  "), ("  ", "    "), ("    ", "      "), ("\t", "\t\t"))
  expect indent_verdict(
    "@ a\n{guest}Ann\n{plus_one}+\n{plus_one}+\n{guest}Bo\n@ b\n{guest}Cy\n{plus_one}+"
  ) == "accepted"
}

test "a line at the wrong level for its kind is refused" {
  expect indent_verdict("@ a\n  Ann\n  @ b\n  Bo")
    == "line 3: unclear indentation: a household (@) belongs at the margin"
  expect indent_verdict("@ a\n  Ann\nBo\n  Cy")
    == "line 3: unclear indentation: indent this if it's a guest, or begin it with @ if it's a household"
  expect indent_verdict("@ a\n  Ann\n  + ?")
    == "line 3: unclear indentation: this plus-one has 2 spaces, but needs more than their guest's 2 spaces"
  expect indent_verdict("@ a\n  Ann\n+ ?")
    == "line 3: unclear indentation: this plus-one has no indentation, but needs more than their guest's 2 spaces"
}

test "lines of one kind have to line up, across households too" {
  expect indent_verdict("@ a\n  Ann\n    Bo")
    == "line 3: unclear indentation: this guest has 4 spaces, but the one on line 2 has 2 spaces"
  expect indent_verdict("@ a\n  Ann\n\n@ b\n\tBo")
    == "line 5: unclear indentation: this guest has 1 tab, but the one on line 2 has 2 spaces"
  expect indent_verdict("@ a\n  Ann\n    + Bo\n      + Cy")
    == "line 4: unclear indentation: this plus-one has 6 spaces, but the one on line 3 has 4 spaces"
}

test "tabs and spaces are never compared" {
  expect indent_verdict("@ a\n \tAnn")
    == "line 2: unclear indentation: use only ordinary spaces, or only tabs"
  expect indent_verdict("@ a\n\tAnn\n        + ?")
    == "line 3: unclear indentation: this plus-one has 8 spaces, but needs more than their guest's 1 tab"
}

test "everyone needs a line to belong to" {
  expect indent_verdict("# list\n  Ann")
    == "line 2: unclear indentation: this guest has no household (@) above them"
  no_guest = "unclear indentation: this plus-one has no guest above them in their household"
  expect indent_verdict("    + ?") == "line 1: {no_guest}"
  expect indent_verdict("@ a\n  Ann\n@ b\n    + ?") == "line 4: {no_guest}"
}

test "a menu belongs at the margin" {
  (above, number) = each(("", 1), ("@ a\n", 2), ("@ a\n  Ann\n", 3))
  expect indent_verdict("{above}{each("  ", "    ", "\t")}= fish")
    == "line {number}: unclear indentation: a menu (=) belongs at the margin, above the first household"
}

test "nobody can belong to a menu" {
  expect indent_verdict("= fish\n  Ann")
    == "line 2: unclear indentation: this guest has no household (@) above them"
  no_guest = "unclear indentation: this plus-one has no guest above them in their household"
  expect indent_verdict("= fish\n    + ?") == "line 2: {no_guest}"
  expect indent_verdict("@ a\n  Ann\n@ b\n= fish\n    + ?") == "line 5: {no_guest}"
}

test "the first unclear line is the one reported" {
  expect indent_verdict("@ a\n  Ann\n   Bo\nCy").starts_with("line 3: ")
}

test "only a comment that begins with + may lie between a plus-one and their guest" {
  signs = each("#", "    # ", "## #\t", "#\u{a0}#\u{200b}")
  expect indent_verdict("@ a\n  Ann\n{signs}+ Bo\n    + ?") == "accepted"
  text = each("", "Bob | no", "@ b", "ask about her +1")
  expect indent_verdict("@ a\n  Ann\n    + ?\n{signs}{text}\n\n# + Cy\n    + Di")
    .starts_with("line 7: unclear indentation: the comment on line 4 ")
}

test "any comment may lie between a guest and their household, unless it begins with @" {
  signs = each("#", "    # ", "## #\t", "#\u{a0}#\u{200b}")
  expect indent_verdict("@ a\n{signs}{each("", "Bob", "+ ?", "bob@home")}\n  Ann") == "accepted"
  expect indent_verdict("@ a\n  Ann\n{signs}@ b\n\n# Bob\n  Cy")
    .starts_with("line 6: unclear indentation: the comment on line 3 ")
}

test "the nearest of several comments is the one named" {
  expect indent_verdict("@ a\n  Ann\n# Bob\n# Cy\n    + ?").contains("the comment on line 4 ")
  expect indent_verdict("@ a\n  Ann\n# @ b\n# @ c\n  Di").contains("the comment on line 4 ")
}

test "someone who's left behind by a comment takes their turn among the unclear lines" {
  expect indent_verdict("@ a\n  Ann\n# Bob\n    + ?\n   Cy").starts_with("line 4: ")
  expect indent_verdict("@ a\n  Ann\n   Cy\n# Bob\n    + ?").starts_with("line 3: ")
  expect indent_verdict("@ a\n  Ann\n# @ b\n   Cy").contains("this guest has 3 spaces")
}
