// Compares the whole pipeline with a plain model, on lists that are generated and then written out.
import ./households { parse }
import ./report { render }

table Answer  | written: Str {
  yes         | "yes"
  shouted_yes | "YES"
  no          | "no"
  blank       | ""
}

table Dish     | written: Str | shown: Str {
  beef         | "beef"       | "beef"
  fish         | "fish"       | "fish"
  capital_fish | "Fish"       | "fish"
  blank        | ""           | "undecided"
  undecided    | "Undecided"  | "undecided"
}

table Style  | guest: Str | plus_one: Str {
  two_spaces | "  "       | "    "
  uneven     | "    "     | "     "
  tabs       | "\t"       | "\t\t"
}

data Choice { answer: Answer, dish: Dish }

// Each step adds a person. A household begins with its first guest, so any order is a valid list.
type Step = household(Choice) | guest(Choice) | named(Choice) | unnamed(Choice)

fn said_yes(choice: Choice) -> Bool { choice.answer is :yes | :shouted_yes }

fn steps_of(first: Choice, rest: [Step]) -> List<Step> { [Step.household(first)] + rest }

// People and addresses are named after their step, as in <G3>, so that each can be searched for.
fn write_list(steps: [Step], style: Style) -> List<Text> {
  var lines = List<Text>()
  for at, step in steps {
    if step is :household(_) { lines.push("@ <A{at}>") }
    (start, choice) = match step {
      :household(choice) | :guest(choice) => ("{style.guest}<P{at}>", choice)
      :named(choice) => ("{style.plus_one}+ <P{at}>", choice)
      :unnamed(choice) => ("{style.plus_one}+ ?", choice)
    }

    lines.push("{start} | {choice.answer.written} | {choice.dish.written}")
  }

  lines
}

fn dishes_served(steps: [Step]) -> List<Text> {
  var dishes = List<Text>(), has_guest_accepted = false
  for step in steps {
    match step {
      :household(choice) | :guest(choice) => {
        has_guest_accepted = said_yes(choice)
        if said_yes(choice) { dishes.push(choice.dish.shown) }
      }
      :named(choice) => if said_yes(choice) { dishes.push(choice.dish.shown) }
      :unnamed(choice) => if said_yes(choice) and has_guest_accepted {
        dishes.push(choice.dish.shown)
      }
    }
  }

  dishes
}

test "the printed totals match the model" (first: Choice, rest: List<Step>, style: Style) {
  steps = steps_of(first, rest)
  served = dishes_served(steps)
  var expected = List<Text>()
  for dish in ["beef", "fish", "undecided"] {
    count = served.count(each_dish => each_dish == dish)
    if count > 0 or dish == "undecided" { expected.push("{dish} {count}") }
  }

  expected.push("Total {served.size}")
  printed = render(parse(write_list(steps, style).join("\n")))
  (_, some(totals)) = printed.cut_text("MEALS\n\n") else panic("no totals")
  expect totals.lines().map(row => row.words().list().join(" ")) == expected
}

test "everyone is on their own household's envelope, once" (
  first: Choice,
  rest: List<Step>,
  style: Style,
) {
  steps = steps_of(first, rest)
  printed = render(parse(write_list(steps, style).join("\n")))
  blocks = printed.split_text("\n\n").list()
  envelopes = blocks[1..blocks.size - 2]
  expect envelopes.size == steps.count(step => step is :household(_))

  var household = -1
  for at, step in steps {
    if step is :household(_) {
      household += 1
      expect envelopes[household].ends_with("\n<A{at}>")
    }

    if step is :unnamed(_) {
      expect envelopes[household].contains(" Guest")
    } else {
      expect envelopes[household].contains("<P{at}>") and printed.count("<P{at}>") == 1
    }
  }
}

test "a line that slips to another level is always caught" (
  first: Choice,
  rest: List<Step>,
  style: Style,
  position: u16,
) {
  // The first three lines set the indentation, so the slip is reported at its own line.
  var lines = write_list(steps_of(first, [Step.unnamed(first), Step.guest(first)] + rest), style)
  at = 3 + Int(position) % (lines.size - 3)
  original = copy lines[at]
  for indent in ["", " ", "{style.guest}", "{style.plus_one}", "{style.plus_one} ", "\t\t\t"] {
    lines[at] = "{indent}{original.trim_start()}"
    if lines[at] == original { continue }
    _ = parse(lines.join("\n")) catch mistake {
      expect mistake.message().starts_with("line {at + 1}: unclear indentation")
      continue
    }

    panic("line {at + 1} was accepted")
  }
}

const example: [u8] = embed "../example.txt"

test "a damaged list gives a report or names one of its lines" (
  changes: List<(u16, u8)>,
  size: u16,
) {
  var file = copy example
  for (position, byte) in changes { file[Int(position) % example.size] = byte }
  file.truncate(example.size - Int(size) % example.size)
  households = parse(file) catch mistake {
    expect 1 <= mistake.line_number <= file.split('\n').count()
    return
  }

  expect render(households).contains("\nTotal ")
}
