// The mistakes in a guest list that stop a run, and how each is explained.
import ./lines { Indent, Kind, Line }

pub data Mistake { line_number: Int, problem: Problem }

pub type Problem =
  | not_utf8
  | control_character(Char)
  | mixed_indentation
  | indented_menu
  | indented_household
  | guest_at_margin
  | guest_without_household
  | plus_one_without_guest
  | plus_one_not_deeper(own: Indent, guests: Indent)
  | out_of_line(own: Indent, first_of_kind: Line)
  | cut_off(own: Kind, comment_line: Int)
  | second_menu(first_line: Int)
  | menu_below_household
  | empty_menu
  | repeated_dish(Text)
  | undecided_dish(Text)
  | empty_household
  | unnamed_guest
  | not_a_name(Text)
  | number_before_name
  | plus_in_name
  | trailing_comment
  | household_sign
  | too_many_fields
  | unknown_reply(Text)
  | misplaced_reply
  | off_menu(meal: Text, dishes: List<Text>)

pub fn Mistake.message(self) -> Text {
  claim result.starts_with("line " + signed_decimal(@line_number) + ": ")

  "line {@line_number}: {explain(@problem)}"
}

fn explain(problem: Problem) -> Text {
  match problem {
    :not_utf8 => "this isn't UTF-8 text. Save the list as plain text in UTF-8"
    :control_character(char) =>
      "remove the hidden control character U+{Int(char).hex(4).upper_ascii()}"
    :mixed_indentation => unclear("use only ordinary spaces, or only tabs")
    :indented_menu => unclear("a menu (=) belongs at the margin, above the first household")
    :indented_household => unclear("a household (@) belongs at the margin")
    :guest_at_margin =>
      unclear("indent this if it's a guest, or begin it with @ if it's a household")
    :guest_without_household => unclear("this guest has no household (@) above them")
    :plus_one_without_guest => unclear("this plus-one has no guest above them in their household")
    :plus_one_not_deeper(own, guests) => unclear(
      "this plus-one has {describe(own)}, but needs more than their guest's {describe(guests)}"
    )
    :out_of_line(own, first) => unclear(
      "this {first.kind.noun} has {describe(own)}, "
        + "but the one on line {first.number} has {describe(first.indent)}"
    )
    :cut_off(own, comment_line) => unclear(
      "the comment on line {comment_line} is between this {own.noun} "
        + "and their {if own == :guest { "household" } else { "guest" }}, "
        + "so comment this line out as well, or move the comment"
    )
    :second_menu(first_line) =>
      "there's already a menu on line {first_line}. All of the dishes go on that line, split by |"
    :menu_below_household => "a menu (=) belongs above the first household"
    :empty_menu => "this menu has no dishes. Write = DISH | DISH"
    :repeated_dish(dish) => "\"{dish}\" is on the menu twice"
    :undecided_dish(dish) => "\"{dish}\" can't be a dish, as it means undecided"
    :empty_household =>
      "this household has no guests. Its whole address goes on one line, split by |"
    :unnamed_guest => "a guest needs a name. For a plus-one, write + on a line beneath their guest"
    :not_a_name(name) =>
      "\"{name}\" isn't a name. Give each person a line, with ? for an unnamed plus-one"
    :number_before_name =>
      "a name can't begin with a number. Give each person a line, as in \"+ Tom\" or \"+ ?\""
    :plus_in_name => "a name can't have a + in it. A plus-one goes on a line beneath their guest"
    :trailing_comment => "a comment (#) needs a line of its own"
    :household_sign =>
      "this @ may begin a household, which needs a line of its own. If it doesn't, write \"at\""
    :too_many_fields => "too many fields. Write NAME | REPLY | MEAL | NOTE"
    :unknown_reply(reply) => "\"{reply}\" isn't a reply. Write yes or no, or leave it blank"
    :misplaced_reply => "this yes or no is misplaced. A reply goes in the second field: "
      + "NAME | REPLY | MEAL | NOTE. If it isn't a reply, fill that field in with yes, no or ?"
    :off_menu(meal, dishes) =>
      "\"{meal}\" isn't on the menu ({dishes.join(" | ")}). A note goes in the fourth field"
  }
}

fn unclear(reason: Str) -> Text { "unclear indentation: {reason}" }

fn describe(indent: Indent) -> Text {
  match indent {
    :margin => "no indentation"
    :spaces(count) => count.with_noun("space", "spaces")
    :tabs(count) => count.with_noun("tab", "tabs")
    :mixed => "mixed indentation"
  }
}
