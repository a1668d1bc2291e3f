import ./helpers { standings }
import ./households { parse }
import ./roll { Standing }

fn replies(list: Str) -> List<Reply> {
  roll.everyone(parse(list).households).map(person => person.rsvp.reply)
}

test "a reply that's blank or left out takes the household's" {
  (word, reply) = each(("yes", Reply.accepted), ("no", Reply.declined), ("Elm St", Reply.awaited))
  rest = each("", " |", " | | fish", " | \u{200b} | ? | yes please")
  expect replies("@ {word}\n  Ann{rest}\n    + Bo{rest}\n    + ?{rest}") == [reply, reply, reply]
}

test "a yes, no or ? on a person's own line stands" {
  (word, reply) = each(("yes", Reply.accepted), ("no", Reply.declined), ("?", Reply.awaited))
  expect replies("@ {each("yes", "no")}\n  Ann | {word}\n    + Bo | {word}\n    + ? | {word}")
    == [reply, reply, reply]
}

test "a household's reply reaches neither the one above nor the one below" {
  (word, reply) = each(("yes", Reply.accepted), ("no", Reply.declined))
  expect replies("@ a\n  Ann\n@ {word} | b\n  Bo\n@ c\n  Cy\n    +")
    == [Reply.awaited, reply, Reply.awaited, Reply.awaited]
}

test "an unnamed plus-one still needs their own guest's yes, whatever the household said" {
  (household, guest, plus_one, standing) = each(
    ("yes", "", "", Standing.counted),
    ("yes", "", "yes", Standing.counted),
    ("yes", "yes", "", Standing.counted),
    ("yes", "", "?", Standing.awaited),
    ("yes", "?", "", Standing.awaited),
    ("yes", "?", "yes", Standing.awaited),
    ("yes", "no", "", Standing.not_coming),
    ("yes", "no", "yes", Standing.not_coming),
    ("no", "yes", "yes", Standing.counted),
    ("no", "yes", "?", Standing.awaited),
    ("no", "yes", "", Standing.not_coming),
    ("no", "", "yes", Standing.not_coming),
    ("no", "", "?", Standing.not_coming),
  )

  expect standings("@ {household}\n  Ann | {guest}\n    + ? | {plus_one}")[1] == standing
}
