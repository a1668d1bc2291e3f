// These tests run the real main on a simulated machine.
import server/scenarios { CommandResult, run_command, start_command }
import ./helpers {
  counted_without_guest, digit_in_name, misplaced_yes, no_letter_first, repeated_name,
  reply_in_later_field, reply_like_first_field,
}

const example: [u8] = embed "../example.txt"

const example_report = """
  ENVELOPES

  Ann Lee and Bob Lee
  Cara Lee and Guest
  12 Elm Street
  Salem, OR 97301

  Dara Byrne and Guest
  Niamh Byrne and Tom Walsh
  4 Harbour Road
  Cork T12 X2Y3
  Ireland

  MEALS

  beef       1
  fish       2
  undecided  1
  Total      4

  """

const list_with_menu = """
  # Our wedding
  = Fish | beef || Veg  Curry
  @ 12 Elm Street
    Ann Lee | yes | FISH | No   nuts
      + ? | yes | fish
    Bob Lee | yes | TBD | Halal
    Cy Lee | | beef | Coeliac
  @ 9 Oak Road
    Di Park | no | lobster | Vegan
      + Ed Ruiz | yes | veg curry |
  """

const ed_warning = "guestlist: line 10: {counted_without_guest("Di Park")}\n"

const misplaced_reply = "this yes or no is misplaced. A reply goes in the second field: "
  + "NAME | REPLY | MEAL | NOTE. If it isn't a reply, fill that field in with yes, no or ?"

fn with_tool(scene: fn()) {
  scenarios.run(main, autostart: false, files: [("guests.txt", example.utf8_lossy())], scene)
}

// Runs one command on a machine of its own.
fn run(arguments: Str, input: Str = "") -> CommandResult {
  var outcome: CommandResult? = none
  with_tool(() => { outcome = run_command(arguments, input) })
  outcome else panic("the command didn't run")
}

fn report_for(list: Str) -> CommandResult { run("-", input: list) }
fn sheet_for(list: Str) -> CommandResult { run("--caterer -", input: list) }

fn refused(message: Str) -> CommandResult {
  CommandResult { exit_code: 1, stderr: "guestlist: {message}\n" }
}

fn left_behind(person_line: Int, comment_line: Int, between: Str) -> CommandResult {
  refused(
    "line {person_line}: unclear indentation: "
      + "the comment on line {comment_line} is between {between}, "
      + "so comment this line out as well, or move the comment"
  )
}

// Arguments, input and output

test "prints the envelopes and the totals, from a file or standard input" with scenarios {
  with_tool(() => {
    expect run_command("guests.txt") == CommandResult { stdout: example_report }
    expect run_command("-", input: example.utf8_lossy()) == CommandResult { stdout: example_report }
  })
}

test "an empty list has totals of zero" with scenarios {
  expect report_for("")
    == CommandResult { stdout: "ENVELOPES\n\nMEALS\n\nundecided  0\nTotal      0\n" }
}

test "a list from Windows, indented with tabs, reads like any other" with scenarios {
  list = "\u{feff}@ 1 Elm Street\r\n\tAnn Lee | yes | Weißwurst\r\n\t\t+1 | yes | WEISSWURST\r\n"
  expect report_for(list) == CommandResult {
    stdout: "ENVELOPES\n\nAnn Lee and Guest\n1 Elm Street\n\n"
      + "MEALS\n\nweisswurst  2\nundecided   0\nTotal       2\n",
  }
}

test "the help describes notes, the menu, the sheet and a household's reply" with scenarios {
  help = run("--help").stdout
  for words in ["| NOTE", "= DISH", "awaited", "--caterer", "At most", "@ yes or no | ADDRESS"] {
    expect help.contains(words)
  }
}

test "a missing file or argument exits with 2" with scenarios {
  with_tool(() => {
    expect run_command("x")
      == CommandResult { exit_code: 2, stderr: "guestlist: \"x\": no such file or folder\n" }
    expect run_command("").exit_code == 2
    expect run_command("--caterer x") == run_command("x")
    expect run_command("--caterer").exit_code == 2
    expect run_command("--help").stdout.contains("@ ADDRESS")
  })
}

test "output that can't be written exits with 3" with scenarios {
  arguments = each("guests.txt", "--caterer guests.txt")
  with_tool(() => {
    process = start_command(arguments)
    process.close_output()
    expect process.wait_for_exit(1m) == 3
  })
}

// Indentation

test "unclear indentation stops the run before anything is printed" with scenarios {
  expect report_for("@ Elm St\n  Ann | yes\n\n@ Oak St\n   Bob | yes\n") == refused(
    "line 5: unclear indentation: this guest has 3 spaces, but the one on line 2 has 2 spaces"
  )
}

test "unclear indentation is reported ahead of an earlier line's unknown reply" with scenarios {
  list = "@ 1 Elm Street\n  Ann Lee | maybe\n@ 9 Oak Road\n   Di Park | yes\n"
  expect report_for(list) == refused(
    "line 4: unclear indentation: this guest has 3 spaces, but the one on line 2 has 2 spaces"
  )
}

// Comments

test "comments that leave nobody behind are ignored" with scenarios {
  list = """
    # Ann's side
    @ 12 Elm Street
      # her sister
      Ann Lee | yes | fish
    #    + Tom Fox | no
        + ? | yes | beef
    #  Bob Lee | no
    #    + ? | yes | beef
      Cy Lee | yes | fish
    # @ 9 Oak Road
    #   Di Park | yes
    @ 3 Ash Lane
      Ed Ruiz | yes
    """
  expect report_for(list) == CommandResult {
    stdout: "ENVELOPES\n\nAnn Lee and Guest\nCy Lee\n12 Elm Street\n\nEd Ruiz\n3 Ash Lane\n\n"
      + "MEALS\n\nbeef       1\nfish       2\nundecided  1\nTotal      4\n",
  }
}

test "commenting out a guest, but not their plus-one, stops the run" with scenarios {
  list = "@ 12 Elm Street\n  Ann Lee | yes | fish\n  # Bob Lee | no\n    + ? | yes | beef\n"
  expect report_for(list) == left_behind(4, 3, "this plus-one and their guest")
}

test "commenting out a household, but not all of its guests, stops the run" with scenarios {
  list = """
    @ 12 Elm Street
      Ann Lee | yes | fish

    ## @ 9 Oak Road
    #  Cy Park | no
      Di Park | yes | beef
    """
  expect report_for(list) == left_behind(6, 4, "this guest and their household")
}

test "a household that's commented out with words in front stops the run" with scenarios {
  list = "@ yes | 1 Elm Street\n  Ann Lee\n# moved: @ 9 Oak Road\n  Bob Park\n"
  expect report_for(list) == left_behind(4, 3, "this guest and their household")
}

test "a remark at the end of a household's line stops the run" with scenarios {
  list =
    "@ 9 Oak Road | Apt # 4\n  Di Park\n@ 1 Elm Street # only invite if we have room\n  Ann Lee\n"
  expect report_for(list) == refused("line 3: a comment (#) needs a line of its own")
}

// Other mistakes

test "a mistake at any stage stops the run, with its line" with scenarios {
  (line, problem) = each(
    ("  Bob\u{7}", "remove the hidden control character U+0007"),
    ("@ Oak St", "this household has no guests. Its whole address goes on one line, split by |"),
    ("    + ? | maybe", "\"maybe\" isn't a reply. Write yes or no, or leave it blank"),
  )

  // The repeated name would get a warning if the run went on.
  expect report_for("@ Elm St\n  Ann\n# Later\n  Ann\n{line}\n") == refused("line 5: {problem}")
}

test "a mistake is the same with or without --caterer" with scenarios {
  (list, message) = each(
    (
      "@ 12 Elm Street\n  Ann Lee | yes | fish\n= fish | beef\n@ 9 Oak Road\n  Di Park | yes | beef\n",
      "line 3: a menu (=) belongs above the first household",
    ),
    (
      "= fish\n@ 12 Elm Street\n  Ann Lee | yes | lamb\n  = beef\n",
      "line 4: unclear indentation: a menu (=) belongs at the margin, above the first household",
    ),
    (
      "= fish\n= beef\n",
      "line 2: there's already a menu on line 1. All of the dishes go on that line, split by |",
    ),
    (
      "= fish\n@ 12 Elm Street\n  Ann Lee | yes | lamb\n",
      "line 3: \"lamb\" isn't on the menu (fish). A note goes in the fourth field",
    ),
  )

  for arguments in ["-", "--caterer -"] {
    expect run(arguments, input: list) == refused("{message}")
  }
}

test "an address that's split over two household lines stops the run" with scenarios {
  list = "@ 1 Elm Street\n  Ann Lee | yes\n@ 9 Oak Road\n@ Salem\n  Di Park\n"
  expect report_for(list) == refused(
    "line 3: this household has no guests. Its whole address goes on one line, split by |"
  )
}

test "a household that's joined on to a person's line stops the run" with scenarios {
  list = "@ yes | 1 Elm Street\n  Ann Lee | | fish@ no | 9 Oak Road\n  Bob Park\n"
  expect report_for(list) == refused(
    "line 2: this @ may begin a household, which needs a line of its own. "
      + "If it doesn't, write \"at\""
  )
}

test "lines that only resemble a slip are read as they're written" with scenarios {
  list = """
    @ yes | Apt #4 | Unit #B | 1 Elm Street
      Ann Lee | | fish | No nuts
      # ann@example.com
      Bruno | | | bruno@example.com
      Kim No | ?
        + (Guest)
      Di Lee | no
        + ?
    """
  expect sheet_for(list) == CommandResult {
    stdout: "fish: 1\n  Ann Lee | No nuts\nundecided: 1\n  Bruno | bruno@example.com\nTotal: 2\n\n"
      + "Awaited: 2\n  Kim No\n  Guest of Kim No\nAt most: 4\n",
  }
}

// Names and stand-ins

test "everyday stand-ins get no meal when their guest has declined" with scenarios {
  list = """
    @ 12 Elm Street
      Ann Lee | no
        + TBC | yes | beef
        + Unnamed | yes | beef
        + N/A | yes | beef
        + (date) | yes | beef
        + Partner? | yes | beef
        + Guest 2 | yes | beef
      Bob Lee | yes | T.B.C.
        + t.b.c. | yes | fish
        + Kate Date | yes | n/a
    """
  expect report_for(list) == CommandResult {
    stdout: "ENVELOPES\n\nAnn Lee and 6 Guests\nBob Lee, Kate Date and Guest\n12 Elm Street\n\n"
      + "MEALS\n\nfish       1\nn/a        1\nundecided  1\nTotal      3\n",
  }
}

test "a guest can't be named by a stand-in" with scenarios {
  expect report_for("@ 12 Elm Street\n  Ann Lee | yes\n  Partner | yes\n") == refused(
    "line 3: a guest needs a name. For a plus-one, write + on a line beneath their guest"
  )
}

test "a number ahead of a name stops the run" with scenarios {
  name = each("2 guests", "1 Tom Walsh")
  expect report_for("@ Elm St\n  Ann | yes\n    +{name} | yes | beef\n") == refused(
    "line 3: a name can't begin with a number. Give each person a line, as in \"+ Tom\" or \"+ ?\""
  )
}

// The menu

test "the totals have a row for every dish, in the menu's order" with scenarios {
  expect report_for(list_with_menu) == CommandResult {
    stdout: "ENVELOPES\n\nAnn Lee and Guest\nBob Lee and Cy Lee\n12 Elm Street\n\n"
      + "Di Park and Ed Ruiz\n9 Oak Road\n\n"
      + "MEALS\n\nfish       2\nbeef       0\nveg curry  1\nundecided  1\nTotal      4\n",
    stderr: ed_warning,
  }
}

test "a meal that isn't on the menu stops the run" with scenarios {
  list = """
    = fish | beef
    @ 12 Elm Street
      Ann Lee | no | lamb
        + ? | yes | lamb
      Bob Lee | | fsh
      Cy Lee | yes | fish, no nuts
    """
  expect report_for(list)
    == refused("line 5: \"fsh\" isn't on the menu (fish | beef). A note goes in the fourth field")
}

test "a dish that's given twice stops the run" with scenarios {
  list = "# menu\n= fish | beef | FISH\n@ 12 Elm Street\n  Ann Lee | yes | fish\n"
  expect report_for(list) == refused("line 2: \"fish\" is on the menu twice")
}

// The caterer's sheet

test "--caterer prints the sheet, before or after the list's name" with scenarios {
  arguments = each("--caterer list.txt", "list.txt --caterer", "--caterer -", "- --caterer")
  sheet = """
    fish: 2
      Ann Lee | No nuts
      Guest of Ann Lee
    beef: 0
    veg curry: 1
      Ed Ruiz
    undecided: 1
      Bob Lee | Halal
    Total: 4

    Awaited: 1
      Cy Lee | Coeliac
    At most: 5

    """
  scenarios.run(main, autostart: false, files: [("list.txt", list_with_menu)], () => {
    expect run_command(arguments, input: list_with_menu)
      == CommandResult { stdout: sheet, stderr: ed_warning }
  })
}

test "the sheet has each unnamed plus-one who's counted or awaited" with scenarios {
  list = """
    @ 12 Elm Street
      Ann Lee | yes | fish
        + ?
        + Guest2 | yes | beef | No dairy
        + ? | no
      Bob Lee | no
        + ? | yes | beef
        + ?
        + Tom Fox
      Cy Lee | ?
        + ? | yes | fish
        + TBC
        + ? | no
    """
  sheet = """
    beef: 1
      Guest of Ann Lee | No dairy
    fish: 1
      Ann Lee
    undecided: 0
    Total: 2

    Awaited: 5
      Guest of Ann Lee
      Tom Fox
      Cy Lee
      Guest of Cy Lee
      Guest of Cy Lee
    At most: 7

    """
  expect sheet_for(list) == CommandResult { stdout: sheet }
}

test "a menu with nobody beneath it gives a sheet of zeros" with scenarios {
  expect sheet_for("# nobody yet\n= fish | beef\n") == CommandResult {
    stdout: "fish: 0\nbeef: 0\nundecided: 0\nTotal: 0\n\nAwaited: 0\nAt most: 0\n",
  }
}

// A household's reply

test "a household's yes counts everyone there who has no reply of their own" with scenarios {
  list = """
    @ yes | 12 Elm Street | Salem, OR 97301
      Ann Lee | | fish
      Bob Lee
      Cy Lee | no
    @ 4 Oak Road
      Di Park | | beef
    """
  expect report_for(list) == CommandResult {
    stdout: "ENVELOPES\n\nAnn Lee, Bob Lee and Cy Lee\n12 Elm Street\nSalem, OR 97301\n\n"
      + "Di Park\n4 Oak Road\n\nMEALS\n\nfish       1\nundecided  1\nTotal      2\n",
  }
}

test "under a household's yes, someone with a ? is still awaited" with scenarios {
  list = """
    = fish | beef
    @ YES | 12 Elm Street
      Ann Lee | | fish | No nuts
      Bob Lee | ? | beef
      Cy Lee
    @ 4 Oak Road
      Di Park
    """
  expect sheet_for(list) == CommandResult {
    stdout: "fish: 1\n  Ann Lee | No nuts\nbeef: 0\nundecided: 1\n  Cy Lee\nTotal: 2\n\n"
      + "Awaited: 2\n  Bob Lee\n  Di Park\nAt most: 4\n",
  }
}

test "under a household's no, only a person's own reply puts them on the sheet" with scenarios {
  list = """
    = fish | beef
    @ No | 12 Elm Street
      Ann Lee | | lamb
        + ?
      Bob Lee | yes | beef
      Cy Lee | ?
    """
  expect sheet_for(list) == CommandResult {
    stdout: "fish: 0\nbeef: 1\n  Bob Lee\nundecided: 0\nTotal: 1\n\n"
      + "Awaited: 1\n  Cy Lee\nAt most: 2\n",
  }
}

test "plus-ones take a household's yes, which isn't an address" with scenarios {
  list = """
    @ yes
      Di Park | | beef
        + Ed Ruiz | | fish
      Flo Park | yes
        + ? | | fish
        + ? | no | beef
    """
  expect report_for(list) == CommandResult {
    stdout: "ENVELOPES\n\nDi Park and Ed Ruiz\nFlo Park and 2 Guests\n[address needed]\n\n"
      + "MEALS\n\nbeef       1\nfish       2\nundecided  1\nTotal      4\n",
  }
}

test "a household's reply decides whose meal is held to the menu" with scenarios {
  list = """
    = fish | beef
    @ no | 4 Oak Road
      Di Park | | lamb
    @ yes | 12 Elm Street
      Ann Lee | | fsh
    """
  expect report_for(list)
    == refused("line 5: \"fsh\" isn't on the menu (fish | beef). A note goes in the fourth field")
}

// A misplaced yes or no

test "a yes or no outside a blank reply's field stops the run, in any household" with scenarios {
  line = each("  Cy Lee, no", "    + no", "  Di Lee | | | no", "  Di Lee | | no", "  Bob Lee yes")
  for reply in ["yes | ", "no | ", ""] {
    list = "= fish\n@ {reply}1 Elm Street\n  Ann Lee | | fish | No nuts\n{line}\n"
    expect report_for(list) == refused("line 4: {misplaced_reply}")
  }
}

test "a note of no is fine beside a reply, but not without one" with scenarios {
  list = "@ yes | 1 Elm Street\n  Ann Lee | yes | fish | no\n    + ? | | | No.\n"
  expect sheet_for(list) == refused("line 3: {misplaced_reply}")
}

test "a yes in the note stops the run, or beside a ? gets a warning" with scenarios {
  expect sheet_for("@ 12 Elm Street\n  Ann Lee | | fish | Yes\n")
    == refused("line 2: {misplaced_reply}")
  expect sheet_for("@ 12 Elm Street\n  Ann Lee | ? | fish | Yes\n") == CommandResult {
    stdout: "undecided: 0\nTotal: 0\n\nAwaited: 1\n  Ann Lee | Yes\nAt most: 1\n",
    stderr: "guestlist: line 2: {misplaced_yes}\n",
  }
}

test "under a household's no, a misplaced yes still stops the run or gets its warning"
    with scenarios {
  expect sheet_for("@ no | 12 Elm Street\n  Ann Lee | | yes\n")
    == refused("line 2: {misplaced_reply}")
  expect sheet_for("@ no | 12 Elm Street\n  Ann Lee | | yes, fish\n") == CommandResult {
    stdout: "undecided: 0\nTotal: 0\n\nAwaited: 0\nAt most: 0\n",
    stderr: "guestlist: line 2: {misplaced_yes}\n",
  }
}

test "a yes among the meal's words gets a warning, and isn't counted" with scenarios {
  expect report_for("@ 12 Elm Street\n  Ann Lee | | yes, fish\n") == CommandResult {
    stdout: "ENVELOPES\n\nAnn Lee\n12 Elm Street\n\nMEALS\n\nundecided  0\nTotal      0\n",
    stderr: "guestlist: line 2: {misplaced_yes}\n",
  }
}

test "a yes that's joined to a digit gets a warning, and doesn't stop the run" with scenarios {
  expect sheet_for("@ 1 Elm Street\n  Ann Lee | | fish | yes2\n") == CommandResult {
    stdout: "undecided: 0\nTotal: 0\n\nAwaited: 1\n  Ann Lee | yes2\nAt most: 1\n",
    stderr: "guestlist: line 2: {misplaced_yes}\n",
  }
}

// Warnings

test "a warning goes to standard error, and doesn't stop the run" with scenarios {
  expect report_for("@ Elm St\n  Ann | yes\n  Ann | yes\n") == CommandResult {
    stdout: "ENVELOPES\n\nAnn and Ann\nElm St\n\nMEALS\n\nundecided  2\nTotal      2\n",
    stderr: "guestlist: line 3: {repeated_name("Ann", 2)}\n",
  }
}

test "a name that's typed in two ways is two people, with a warning" with scenarios {
  list = "@ 1 Elm Street\n  Pat O’Neil | yes | fish\n@ 9 Oak Road\n  pat o'neil | yes | beef\n"
  expect sheet_for(list) == CommandResult {
    stdout: "beef: 1\n  pat o'neil\nfish: 1\n  Pat O’Neil\nundecided: 0\nTotal: 2\n\n"
      + "Awaited: 0\nAt most: 2\n",
    stderr: "guestlist: line 4: {repeated_name("pat o'neil", 2)}\n",
  }
}

test "a wrapped address gets a warning, and the report stays as it is" with scenarios {
  expect report_for("@ 12 Elm Street\n  Salem, OR 97301\n  Ann Lee | yes | fish\n")
    == CommandResult {
      stdout: "ENVELOPES\n\nSalem, OR 97301 and Ann Lee\n12 Elm Street\n\n"
        + "MEALS\n\nfish       1\nundecided  0\nTotal      1\n",
      stderr: "guestlist: line 2: {digit_in_name}\n",
    }
}

test "a reminder that isn't a comment is still a person, with a warning" with scenarios {
  reminder = each("// Bob Lee", "(ask Mum about the kids)")
  expect report_for("@ yes | 1 Elm Street\n  Ann Lee\n  {reminder}\n") == CommandResult {
    stdout: "ENVELOPES\n\nAnn Lee and {reminder}\n1 Elm Street\n\nMEALS\n\nundecided  2\nTotal      2\n",
    stderr: "guestlist: line 3: {no_letter_first}\n",
  }
}

test "a first field that only looks like a reply stays address, with a warning" with scenarios {
  (fields, address) = each(
    ("yes, 12 Elm Street", "yes, 12 Elm Street"),
    ("no 9 Oak Road", "no 9 Oak Road"),
    ("Yes! | 12 Elm Street", "Yes!\n12 Elm Street"),
    ("? | 12 Elm Street", "?\n12 Elm Street"),
  )

  list = "@ No. 10 Mill Lane\n  Di Park | yes | fish\n@ {fields}\n  Ann Lee\n"
  expect report_for(list) == CommandResult {
    stdout: "ENVELOPES\n\nDi Park\nNo. 10 Mill Lane\n\nAnn Lee\n{address}\n\n"
      + "MEALS\n\nfish       1\nundecided  0\nTotal      1\n",
    stderr: "guestlist: line 3: {reply_like_first_field}\n",
  }
}

test "a yes later in a household's line stays in the address, with a warning" with scenarios {
  list = "@ No. 10 Mill Lane\n  Ann Lee | yes | fish\n@ 4 Oak Road | yes\n  Di Park | | beef\n"
  expect report_for(list) == CommandResult {
    stdout: "ENVELOPES\n\nAnn Lee\nNo. 10 Mill Lane\n\nDi Park\n4 Oak Road\nyes\n\n"
      + "MEALS\n\nfish       1\nundecided  0\nTotal      1\n",
    stderr: "guestlist: line 3: {reply_in_later_field}\n",
  }
}

test "a yes after a blank first field stays in the address, with a warning" with scenarios {
  expect report_for("@ | yes | 1 Elm Street\n  Ann Lee | | fish\n") == CommandResult {
    stdout: "ENVELOPES\n\nAnn Lee\nyes\n1 Elm Street\n\nMEALS\n\nundecided  0\nTotal      0\n",
    stderr: "guestlist: line 1: {reply_in_later_field}\n",
  }
}
