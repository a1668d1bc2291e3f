// What the tests of several modules share.
import ./households { parse }
import ./roll { Standing }

// Whether each person is counted, awaited or not coming, in the list's order.
pub fn standings(list: Str) -> List<Standing> {
  roll.everyone(parse(list).households).map(person => person.standing)
}

pub fn single_spaced(parts: [Text]) -> Text { parts.join("").words().list().join(" ") }
