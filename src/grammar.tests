import ./helpers { Outcome, answer_to, outcome, scene, written }
import ./manuscript { Manuscript }

// Each statement's subject and fact, leaving out those which only say that a thing exists.
fn gist(sentence: Str) -> Text {
  var parts = List<Text>()
  :clauses(clauses) = parse(sentence, Room {}) else return "call"
  for clause in clauses {
    :statements(statements, _) = clause else return "{clause}"
    for statement in statements {
      fact = match statement.fact {
        :exists | :held => continue
        :absent => "absent"
        :denied => "denied"
        :indoors => "indoors"
        :quality(quality, holds) => if holds { "{quality}" } else { "not {quality}" }
        :placed(place) => "{place}"
        :placed_at(relation, anchor) => "{relation} {anchor.head}"
        :belongs_to(owner) => "of {owner.head}"
        :fits(exit, does_fit) => "fits {exit.head} {does_fit}"
      }

      parts.push("{statement.subject.head}: {fact}")
    }
  }

  parts.join("; ")
}

test "a clause can have several subjects and descriptions" {
  expect gist("The door and the window are shut, but not open")
    == "door: not open; door: not open; window: not open; window: not open"
  expect gist("There is a door open and a key on the floor") == "door: open; key: floor"
}

test "a sentence can have several clauses" {
  expect gist("The door is open and the key is under the table") == "door: open; key: under table"
  expect gist("There is a door that is open and has no bolt") == "which: open; bolt: denied"
}

test "within a list, 'it' is the thing before" {
  expect gist("There is a table and a key on it") == "key: on table"
  expect gist("The table has a key on it and an owl under it") == "key: on table; owl: under table"
}

fn ending_of(sentence: Str) -> Text {
  :clauses([.., :statements(_, ending)]) = parse(sentence, Room {}) else panic("it had no clause")
  match ending {
    :plain => "plain"
    :cut => "cut"
    :anchor(noun) => "anchor {noun.head}"
    :held(noun) => "held {noun.head}"
    :lack(noun) => "lack {noun.head}"
  }
}

test ending_of {
  "The door is locked"                    => "plain"
  "There is a key on the table and a pin" => "plain"
  "The key and the pin are by the door"   => "anchor door"
  "The key fits the door"                 => "anchor door"
  "The room has a key on the table"       => "anchor table"
  "The door has no bolt and a window"     => "held window"
  "The door has a window and no bolt"     => "lack bolt"
  "There is no bolt and a door"           => "lack bolt"
  "There is no key and a door"            => "plain"
  "There is a door and no bolt"           => "cut"
  "Remove the key"                        => "cut"
}

test "the other verbs" {
  expect gist("The thief has a key") == "key: of thief"
  expect gist("The key doesn't fit the door") == "key: fits door false"
  expect gist("Remove the key and the chimney") == "key: absent; chimney: absent"
  expect parse("No one heard a sound", Room {}) is :clauses([:quiet(true)])
}

test "no word is passed over" {
  sentence = each(
    "The door is probably locked",
    "The door is locked at midnight",
    "The key is not on the table",
    "The dog barks",
    "The butler guards the door",
    "There is a door or a window",
    "The door is",
    "and",
    "",
  )
  expect parse(sentence, Room {}) fails Objection { .. }
}

test "a thing can still be named without a verb" {
  expect scene("A rusty old key. The thief's poker. A burglar wire")
    == "The rusty old key is on the floor. The thief's poker is on the floor. The burglar wire is on the floor."
}

test "what the thief did, by a verb that she doesn't know, isn't the name of a thing" {
  sentence = each("The thief lost his string", "He forgot his key", "The burglar hasnt any string")
  expect outcome(Manuscript.new(), sentence) == :refused("I can't find a verb that I know.")
}

test "what has happened to a thing isn't something that it has" {
  sentence =
    each("The door has been locked", "The key has vanished", "The thief has lost his string")
  expect outcome(Manuscript.new(), sentence) == :refused("I can't find a verb that I know.")
}

const participles: List<Text> = [
  "been", "lost", "left", "taken", "stolen", "broken", "fallen", "forgotten", "melted", "vanished",
  "used", "dropped", "jammed",
]

test "no verb after 'has' becomes part of a name" {
  subject = each("The thief", "He", "The door", "The block of ice", "The table")
  has = each("has", "had")
  for verb in participles {
    for rest in ["", "his string", "its key", "locked", "painted shut", "away"] {
      var manuscript = Manuscript.new()
      manuscript.write("{subject} {has} {verb} {rest}") catch _ {}
      expect manuscript.room.things.filter(thing => thing.name.words().has(verb)) == []
    }
  }
}

test "a thing can still have what only sounds like a verb" {
  expect scene("The thief has a knotted rope. The table has carved legs. The desk has string")
    .starts_with("The knotted rope is with the thief. The table is in the room. The carved legs")
}

test "nobody heard a sound, in all of its forms" {
  nobody = each("Nobody", "No one", "No-one")
  sound = each("a sound", "a noise", "a thing", "anything")
  expect scene("{nobody} heard {sound}") == "Nobody heard a sound."
}

const adds_nothing = Outcome.refused("Just tell me what is there. I add nothing.")

test "nobody and nothing don't turn up in the room" {
  lines: List<Str> = ["The door is locked.", "Nobody has a key.", "There is nothing on the table."]
  expect answer_to(lines[..2])
    == `- Not taken: "Nobody has a key". Just tell me what is there. I add nothing.`
  expect answer_to(lines)
    == `- Not taken: "There is nothing on the table". Just tell me what is there. I add nothing.`
  expect answer_to(lines + ["No one heard a noise.", "look"])
    == "- The door is locked. - Nobody heard a sound."
}

test "a word for nobody or nothing is refused wherever it stands" {
  nobody = each(
    "Nobody",
    "no one",
    "No-One",
    "nothing",
    "none",
    "nobody's",
    "no one's",
    "no-one’s",
    "good-for-nothing",
  )
  before = written("The door is locked. There is a table")
  for sentence in [
    "The thief has a brass key",
    "There is some string on the table and a chest of drawers",
    "The key fits the door, which has no bolt",
    "Remove the lock of the door",
    "Somebody heard a noise",
  ] {
    expect outcome(before, sentence) is :taken(_)
    parts = sentence.words().map(word => Text(word))
    for at in 0..=parts.size {
      // It goes before a word, or in place of it.
      for rest in [at, min(at + 1, parts.size)] {
        if at == 0 and rest == 1 and sentence.starts_with("Somebody") { continue }
        revised = [parts[..at].join(" "), Text(nobody), parts[rest..].join(" ")].join(" ")
        expect outcome(before, revised) == adds_nothing
      }
    }
  }
}

test "no other way of saying that a thing isn't there adds it" {
  sentence = each(
    "There is a door and nobody heard anything",
    "Nobody heard the string",
    "Nobody's heard a noise",
    "The thief didn't have a key",
    "The thief hasn't any string",
    "The thief cannot have a key",
    "There is neither key nor string",
    "Neither window is open",
    "The thief lacks string",
    "The room lacked any key",
    "There is a table lacking string",
    "There is a nonexistent key",
  )
  expect outcome(Manuscript.new(), sentence) == adds_nothing
}

test "a word that only looks like one of those can be in a name" {
  expect scene("There is a nonesuch. There is no one-way door") == "The nonesuch is in the room."
}
