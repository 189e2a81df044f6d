// Each statement's subject and fact, leaving out those which only say that a thing exists.
fn gist(sentence: Str) -> Text {
  var parts = List<Text>()
  :clauses(clauses) = parse(sentence, Room {}) else return "call"
  for clause in clauses {
    :statements(statements) = clause else return "{clause}"
    for statement in statements {
      fact = match statement.fact {
        :exists | :held => continue
        :absent => "absent"
        :denied => "denied"
        :indoors => "indoors"
        :quality(quality, holds) => if holds { "{quality}" } else { "not {quality}" }
        :placed(place) => "{place}"
        :placed_at(relation, anchor) => "{relation} {anchor.head}"
        :belongs_to(owner) => "of {owner.head}"
        :fits(exit, does_fit) => "fits {exit.head} {does_fit}"
      }

      parts.push("{statement.subject.head}: {fact}")
    }
  }

  parts.join("; ")
}

test "a clause can have several subjects and descriptions" {
  expect gist("The door and the window are shut, but not open")
    == "door: not open; door: not open; window: not open; window: not open"
  expect gist("There is a door open and a key on the floor") == "door: open; key: floor"
}

test "a sentence can have several clauses" {
  expect gist("The door is open and the key is under the table") == "door: open; key: under table"
  expect gist("There is a door that is open and has no bolt") == "which: open; bolt: denied"
}

test "within a list, 'it' is the thing before" {
  expect gist("There is a table and a key on it") == "key: on table"
  expect gist("The table has a key on it and an owl under it") == "key: on table; owl: under table"
}

test "the other verbs" {
  expect gist("The thief has a key") == "key: of thief"
  expect gist("The key doesn't fit the door") == "key: fits door false"
  expect gist("Remove the key and the chimney") == "key: absent; chimney: absent"
  expect parse("No one heard a sound", Room {}) is :clauses([:quiet(true)])
}

test "no word is passed over" {
  sentence = each(
    "The door is probably locked",
    "The door is locked at midnight",
    "The key is not on the table",
    "The dog barks",
    "The butler guards the door",
    "There is a door or a window",
    "The door is",
    "and",
    "",
  )
  expect parse(sentence, Room {}) fails Objection { .. }
}
