// Compares the whole pipeline with a plain model, on lists that are generated and then written out.
import ./helpers { list_verdict }
import ./households { parse }
import ./report { render }
import ./sheet

table Answer  | written: Str {
  yes         | "yes"
  shouted_yes | "YES"
  no          | "no"
  blank       | ""
  asked       | "?"
}

table Dish     | written: Str  | shown: Str {
  beef         | "beef"        | "beef"
  fish         | "fish"        | "fish"
  capital_fish | "Fish"        | "fish"
  fish_pie     | "Fish \t pie" | "fish pie"
  blank        | ""            | "undecided"
  asked        | "?"           | "undecided"
  dash         | "-"           | "undecided"
  undecided    | "Undecided"   | "undecided"
  unknown      | "unknown"     | "undecided"
  tba          | "TBA"         | "undecided"
  tbc          | "T.B.C."      | "undecided"
  tbd          | "tbd"         | "undecided"
}

table Note  | written: Str    | shown: Str? {
  blank     | ""              | none
  invisible | "\u{200b}"      | none
  allergy   | "No \t NUTS"    | "No NUTS"
  dish      | "beef"          | "beef"
  reply     | "yes"           | "yes"
  refusal   | "No."           | "No."
  dash      | "-"             | "-"
  email     | "p@example.com" | "p@example.com"
}

table Placeholder | written: Str {
  asked           | " ?"
  blank           | ""
  digit           | "1"
  one             | "one"
  plus_one        | " Plus  One"
  hyphenated      | " plus-one"
  guest           | " Guest"
  unknown         | " unknown"
  tba             | " TBA"
  tbc             | " TBC"
  tbd             | " tbd"
  unnamed         | " unnamed"
  not_applicable  | " N/A"
  date            | " (date)"
  partner         | " Partner?"
  numbered        | " Guest 2"
  invisible       | " \u{200b}"
}

// What's written above a line. The comments would change the report if they were read.
table Filler | written: Str?           | comment_text: Str? {
  nothing    | none                    | none
  empty      | ""                      | none
  blanks     | " \t\u{a0}"             | none
  bare       | "#"                     | ""
  household  | "# @ 9 Old Road"        | "@ 9 Old Road"
  twice      | "## #\t@"               | "@"
  moved      | "# moved: @ 9 Old Road" | "moved: @ 9 Old Road"
  joined     | "#+ Zed@"               | "+ Zed@"
  email      | "# zed@example.com"     | "zed@example.com"
  guest      | "   # Zed | yes | beef" | "Zed | yes | beef"
  plus_one   | "\t #+ ? | yes | beef"  | "+ ? | yes | beef"
}

table Style  | guest: Str | plus_one: Str {
  two_spaces | "  "       | "    "
  uneven     | "    "     | "     "
  tabs       | "\t"       | "\t\t"
}

// What different editors put at the start of a file, between its lines and at its end.
table Editor | start: Str | between: Str | end: Str {
  bare       | ""         | "\n"         | ""
  unix       | ""         | "\n"         | "\n"
  windows    | "\u{feff}" | "\r\n"       | "\r\n"
}

table Separator | written: Str {
  spaced        | " | "
  tight         | "|"
  tabbed        | "\t|  "
}

// A household's reply.
table Card    | written: Str | answer: Answer {
  yes         | " yes"       | :yes
  shouted_yes | "YES"        | :yes
  no          | " No"        | :no
}

type Address = one_line | two_lines | missing

data Choice {
  answer: Answer,
  dish: Dish,
  note: Note,
  separator: Separator,
  omits_blanks: Bool,
  above: Filler,
}

data Home { card: Card?, address: Address, above: Filler }

// A household begins with its first guest.
type Role = first_guest(Home) | guest | named | unnamed(Placeholder)

// Each step adds a person, and after the first they make a valid list in any order.
data Step { role: Role, choice: Choice }

fn Step.new(role: Role, choice: Choice) -> Step { Step { role, choice } }

fn is_filler(line: Str) -> Bool { Filler.all.any(filler => filler.written == line) }

fn is_person(line: Str) -> Bool {
  not is_filler(line) and not line.starts_with("@") and not line.starts_with("=")
}

fn said_yes(choice: Choice) -> Bool { choice.answer is :yes | :shouted_yes }

fn has_misplaced_reply(choice: Choice) -> Bool {
  choice.answer == :blank and choice.note is :reply | :refusal
}

// Anyone whose misplaced reply would stop the run gets a ? in the reply's field.
fn steps_of(home: Home, first: Choice, rest: [Step]) -> List<Step> {
  var steps = [Step(:first_guest(home), first)] + rest
  for edit step in steps {
    if has_misplaced_reply(step.choice) { step.choice.answer = :asked }
  }

  steps
}

// People and addresses are named after their step, as in <P3>, so that no two are alike.
fn write_list(steps: [Step], style: Style) -> List<Text> {
  var lines = List<Text>()
  for at, step in steps {
    if step.role is :first_guest(home) {
      if home.above.written is some(filler) { lines.push(filler) }
      reply = home.card.map(card => "{card.written} |") else ""
      lines.push(match home.address {
        :one_line => "@{reply} <A{at}>"
        :two_lines => "@{reply}<A{at}>  #4 || Salem |"
        :missing => "@{home.card?.written else ""}"
      })
    }

    choice = step.choice
    start = match step.role {
      :first_guest(_) | :guest => "{style.guest}<P{at}>"
      :named => "{style.plus_one}+ <P{at}>"
      :unnamed(placeholder) => "{style.plus_one}+{placeholder.written}"
    }

    var fields: List<Text> = [
      start,
      choice.answer.written,
      choice.dish.written,
      choice.note.written,
    ]
    while choice.omits_blanks and fields.last() == "" { fields.pop() }
    if choice.above.written is some(filler) { lines.push(filler) }
    lines.push(fields.join(choice.separator.written))
  }

  lines
}

fn Editor.save(self, lines: [Text]) -> Text { "{@start}{lines.join(@between)}{@end}" }

// The positions of the first person whom a comment leaves unclear, and of the nearest such comment.
fn first_left_behind(lines: [Text]) -> (Int, Int)? {
  for at, line in lines {
    if not is_person(line) { continue }
    is_plus_one = line.trim_start().starts_with("+")
    for above in reverse 0..at {
      if Filler.all.first_where(filler => filler.written == lines[above]) is some(filler) {
        text = filler.comment_text else continue
        if is_plus_one and not text.starts_with("+") { return (at, above) }
        if not is_plus_one and (text.starts_with("@") or "{text} ".contains("@ ")) {
          return (at, above)
        }
      } else if lines[above].starts_with("@") {
        break
      } else if is_plus_one and not lines[above].trim_start().starts_with("+") {
        break
      }
    }
  }

  none
}

// The steps as they'd be if each household's reply were typed on every line that has none.
fn typed_out(steps: [Step]) -> List<Step> {
  var typed = copy steps, card: Card? = none
  for edit step in typed {
    if step.role is :first_guest(home) { card = home.card }
    if step.choice.answer == :blank and card is some(sent) { step.choice.answer = sent.answer }
  }

  typed
}

fn dishes_served(steps: [Step]) -> List<Text> {
  var dishes = List<Text>(), has_guest_accepted = false
  for step in typed_out(steps) {
    if step.role is :first_guest(_) | :guest { has_guest_accepted = said_yes(step.choice) }
    if step.role is :unnamed(_) and not has_guest_accepted { continue }
    if said_yes(step.choice) { dishes.push(step.choice.dish.shown) }
  }

  dishes
}

// The lines of names for one household, whose first step is number `start` in the list.
fn model_names(steps: [Step], start: Int) -> List<Text> {
  var lines = List<List<Text>>(), is_line_shared = false
  for at, step in steps {
    if step.role is :named | :unnamed(_) { continue }
    var names: List<Text> = ["<P{start + at}>"], unnamed = 0
    for later in at + 1..steps.size {
      match steps[later].role {
        :named => names.push("<P{start + later}>")
        :unnamed(_) => unnamed += 1
        else => break
      }
    }

    if unnamed > 0 {
      names.push(if unnamed == 1 { "Guest" } else { "{unnamed} Guests" })
    }

    is_alone = names.size == 1
    if is_alone and is_line_shared {
      lines[lines.size - 1].append(names)
    } else {
      lines.push(names)
    }

    is_line_shared = is_alone
  }

  lines.map(names => {
    var line = ""
    for at, name in names {
      line.add(if at == 0 { "" } else if at == names.size - 1 { " and " } else { ", " })
      line.add(name)
    }

    line
  })
}

fn model_envelopes(steps: [Step]) -> Text {
  var envelopes = ""
  for at, step in steps {
    :first_guest(home) = step.role else continue
    others =
      steps[at + 1..].find_where(later => later.role is :first_guest(_)) else steps.size - at - 1
    for line in model_names(steps[at..at + 1 + others], at) { envelopes.add("{line}\n") }
    envelopes.add(match home.address {
      :one_line => "<A{at}>\n\n"
      :two_lines => "<A{at}> #4\nSalem\n\n"
      :missing => "[address needed]\n\n"
    })
  }

  envelopes
}

// The meals that have a row, apart from undecided.
fn model_meals(steps: [Step]) -> List<Text> {
  all: List<Text> = ["beef", "fish", "fish pie"]
  all.filter(dish => dishes_served(steps).has(dish))
}

fn model_totals(steps: [Step], listed: [Text]) -> Text {
  served = dishes_served(steps)
  width = "{served.size}".size
  var totals = ""
  for dish in listed + ["undecided"] {
    count = served.count(each_dish => each_dish == dish)
    totals.add("{dish.pad_end(9)}  {"{count}".pad_start(width)}\n")
  }

  totals + "Total      {served.size}\n"
}

test "the whole report matches the model" (
  home: Home,
  first: Choice,
  rest: List<Step>,
  style: Style,
  editor: Editor,
) {
  steps = steps_of(home, first, rest)
  var lines = write_list(steps, style)

  // Each comment that leaves someone unclear stops the run, until it's taken out.
  while first_left_behind(lines) is some((person, comment)) {
    expect list_verdict(editor.save(lines))
      .starts_with("line {person + 1}: unclear indentation: the comment on line {comment + 1} ")
    lines.remove(comment)
  }

  expect render(parse(editor.save(lines)))
    == "ENVELOPES\n\n{model_envelopes(steps)}MEALS\n\n{model_totals(steps, model_meals(steps))}"
}

table Menu   | written: Str                 | shown: Str {
  unsorted   | "= Fish  Pie | BEEF || fish" | "fish pie,beef,fish"
  with_spare | "=lamb|fish|beef|fish pie|"  | "lamb,fish,beef,fish pie"
  no_pie     | "= fish | beef"              | "fish,beef"
  only_fish  | "=\tFish"                    | "fish"
}

fn Menu.dishes(self) -> List<Text> { @shown.split(',').map(dish => "{dish}") }

// `at` is the person's step. Anyone who's neither counted nor awaited has no Diner.
data Diner { at: Int, name: Text, choice: Choice, is_counted: Bool }

fn diners(steps: [Step]) -> List<Diner> {
  var found = List<Diner>(), guest_at = 0, guest_answer = Answer.blank
  for at, step in typed_out(steps) {
    choice = step.choice
    if step.role is :first_guest(_) | :guest {
      guest_at = at
      guest_answer = choice.answer
    }

    match step.role {
      :first_guest(_) | :guest | :named => if choice.answer != :no {
        found.push(Diner { at, name: "<P{at}>", choice, is_counted: said_yes(choice) })
      }
      :unnamed(_) => if choice.answer != :no and guest_answer != :no {
        is_counted = said_yes(choice) and guest_answer is :yes | :shouted_yes
        found.push(Diner { at, name: "Guest of <P{guest_at}>", choice, is_counted })
      }
    }
  }

  found
}

// Leaves out the comments that would stop the run.
fn write_clear_list(steps: [Step], style: Style) -> List<Text> {
  var lines = write_list(steps, style)
  while first_left_behind(lines) is some((_, comment)) { lines.remove(comment) }
  lines
}

// The number of each person's line, so there's one for each step.
fn people_lines(lines: [Text]) -> List<Int> {
  var numbers = List<Int>()
  for at, line in lines {
    if is_person(line) { numbers.push(at + 1) }
  }

  numbers
}

fn model_section(label: Str, people: [Diner]) -> Text {
  var text = "{label}: {people.size}\n"
  for diner in people {
    text.add("  {diner.name}{diner.choice.note.shown.map(note => " | {note}") else ""}\n")
  }

  text
}

fn model_sheet(steps: [Step], listed: [Text]) -> Text {
  all = diners(steps)
  var text = ""
  for dish in listed + ["undecided"] {
    text.add(
      model_section(dish, all.filter(diner => diner.is_counted and diner.choice.dish.shown == dish))
    )
  }

  text.add("Total: {dishes_served(steps).size}\n\n")
  text
    + model_section("Awaited", all.filter(diner => not diner.is_counted))
    + "At most: {all.size}\n"
}

test "with no menu, the sheet matches the model" (
  home: Home,
  first: Choice,
  rest: List<Step>,
  style: Style,
  editor: Editor,
) {
  steps = steps_of(home, first, rest)
  expect sheet.render(parse(editor.save(write_clear_list(steps, style))))
    == model_sheet(steps, model_meals(steps))
}

test "with a menu, the report and the sheet, or else the refusal, match the model" (
  home: Home,
  first: Choice,
  rest: List<Step>,
  style: Style,
  editor: Editor,
) {
  steps = steps_of(home, first, rest)
  without_menu = write_clear_list(steps, style)
  for menu in Menu.all {
    lines = ["{menu.written}"] + without_menu
    list = editor.save(lines)
    allowed = menu.dishes() + ["undecided"]
    if diners(steps).first_where(diner => not allowed.has(diner.choice.dish.shown)) is some(diner) {
      expect list_verdict(list).starts_with(
        "line {people_lines(lines)[diner.at]}: \"{diner.choice.dish.shown}\" isn't on the menu"
      )
      continue
    }

    expect render(parse(list))
      == "ENVELOPES\n\n{model_envelopes(steps)}MEALS\n\n{model_totals(steps, menu.dishes())}"
    expect sheet.render(parse(list)) == model_sheet(steps, menu.dishes())
  }
}

test "the first misplaced reply stops the run, whatever its household said" (
  home: Home,
  first: Choice,
  rest: List<Step>,
  style: Style,
  editor: Editor,
) {
  steps = [Step(:first_guest(home), first)] + rest
  at = steps.find_where(step => has_misplaced_reply(step.choice)) else return
  without_menu = write_clear_list(steps, style)

  // Under this menu an earlier line's beef is a mistake too, but the reply is reported ahead of it.
  for lines in [without_menu, ["= fish"] + without_menu] {
    expect list_verdict(editor.save(lines))
      .starts_with("line {people_lines(lines)[at]}: this yes or no is misplaced")
  }
}

// Gives each missing reply the next of `answers`, or yes once they've run out.
fn with_replies(steps: [Step], answers: [Answer]) -> List<Step> {
  var later = typed_out(steps), rest = copy answers
  for edit step in later {
    if step.choice.answer is not :blank | :asked { continue }
    step.choice.answer = rest.pop() else Answer.yes
    if has_misplaced_reply(step.choice) { step.choice.answer = :asked }
  }

  later
}

fn number_on_sheet(label: Str, steps: [Step]) -> Int {
  printed = sheet.render(parse(write_clear_list(steps, :two_spaces).join("\n")))
  for line in printed.lines() {
    if line.strip_prefix("{label}: ") is some(number) {
      return number.to_int() else panic("not a number")
    }
  }

  panic("the sheet has no {label}")
}

test "the final total is between Total and At most, and is At most if all say yes" (
  home: Home,
  first: Choice,
  rest: List<Step>,
  answers: List<Answer>,
) {
  steps = steps_of(home, first, rest)
  at_most = number_on_sheet("At most", steps)
  expect number_on_sheet("Total", steps)
    <= number_on_sheet("Total", with_replies(steps, answers))
    <= at_most
  expect number_on_sheet("Total", with_replies(steps, [])) == at_most
}

// Gives `card` to each household that has no reply.
fn with_cards(steps: [Step], card: Card) -> List<Step> {
  var later = copy steps
  for edit step in later {
    if edit step.role is :first_guest(home) and home.card is none { home.card = card }
  }

  later
}

test "households' replies that come later leave the total between Total and At most" (
  home: Home,
  first: Choice,
  rest: List<Step>,
  card: Card,
) {
  steps = steps_of(home, first, rest)
  expect number_on_sheet("Total", steps)
    <= number_on_sheet("Total", with_cards(steps, card))
    <= number_on_sheet("At most", steps)
}

test "a line that slips to another level is always caught" (
  home: Home,
  first: Choice,
  rest: List<Step>,
  style: Style,
  editor: Editor,
  position: u16,
) {
  // The first three entries set the indentation, so the slip is reported at its own line.
  steps = steps_of(home, first, [Step(:unnamed(:asked), first), Step(:guest, first)] + rest)
  var lines = write_clear_list(steps, style)
  var entries = List<Int>()
  for at, line in lines {
    if not is_filler(line) { entries.push(at) }
  }

  at = entries[3 + Int(position) % (entries.size - 3)]
  original = copy lines[at]
  for indent in ["", " ", "{style.guest}", "{style.plus_one}", "{style.plus_one} ", "\t\t\t"] {
    lines[at] = "{indent}{original.trim_start()}"
    if lines[at] == original { continue }
    _ = parse(editor.save(lines)) catch mistake {
      expect mistake.message().starts_with("line {at + 1}: unclear indentation")
      continue
    }

    panic("line {at + 1} was accepted")
  }
}

const example: [u8] = embed "../example.txt"

test "a damaged list gives a report or names one of its lines" (
  changes: List<(u16, u8)>,
  size: u16,
) {
  var file = copy example
  for (position, byte) in changes { file[Int(position) % example.size] = byte }
  file.truncate(example.size - Int(size) % example.size)
  list = parse(file) catch mistake {
    expect 1 <= mistake.line_number <= file.split('\n').count()
    return
  }

  expect render(list).contains("\nTotal ")
}
