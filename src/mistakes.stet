// The mistakes in a guest list that stop a run, and how each is explained.

pub data Mistake { line_number: Int, problem: Problem }

pub type Problem = not_utf8 | control_character(Char)

pub fn Mistake.message(self) -> Text { "line {@line_number}: {explain(@problem)}" }

fn explain(problem: Problem) -> Text {
  match problem {
    :not_utf8 => "this isn't UTF-8 text. Save the list as plain text in UTF-8"
    :control_character(char) =>
      "remove the hidden control character U+{Int(char).hex(4).upper_ascii()}"
  }
}
