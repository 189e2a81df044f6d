// "Call ...": which names she takes, and then how her notes and letters follow them.
import random
import ./helpers {
  answer_to, locked, outcome, pick, reply, scene, split_at_commas, unnamed, ways_to_speak_of_it,
  written,
}

test "a thing can be called by another name" {
  (room, sentence, expected) = each(
    ("There is a new door", "Call the new door the garden door", "The garden door is shut."),
    ("There is a new door", "Call the door the Garden Door", "The garden door is shut."),
    ("There is a new door", `call it "the garden door"`, "The garden door is shut."),
    ("There is a new door", "Call door a garden door", "The garden door is shut."),
    ("There is a new door", "Call the locked door the door", "The door is shut."),
    ("There is a door", "Call the door the one-way door", "The one-way door is shut."),
    ("There is a door", "Call the door the big iron door", "The big iron door is shut."),
    ("There is a key", "Call the key the small brass key", "The small brass key is on the floor."),
    (
      "There is string",
      "Call the string the red ball of string",
      "The red string is on the floor.",
    ),
    ("There is a chest", "Call it the chest of drawers", "The chest of drawers is in the room."),
    ("The vent is narrow", "Call the vent the small vent", "The small vent is narrow."),
    ("There is a one way door", "Call the door the one way door", "The one way door is shut."),
    (
      "There is a key and another key",
      "Call the first key the master key",
      "The master key is on the floor. The second key is on the floor.",
    ),
  )
  expect reply(written(room), sentence) == expected
}

const to_be_named = """
  The door is locked. There is a back door, a window, a chest, a rose garden, an oak floor and a puddle.
  There is a puddle of ink. There are two keys.
  """

test "why a thing can't be called that" {
  which_key = "Which key: is that the first key or the second key?"
  keep_door = `Keep "door" as the main word, please.`
  (sentence, objection) = each(
    ("Call the piano the grand piano", "You haven't mentioned one."),
    ("Call the side door the hatch", "You haven't mentioned one."),
    ("Call the key the spare key", which_key),
    ("Call the keys the spare keys", which_key),
    ("Call it the spare key", "Which one: is that the first key or the second key?"),
    ("Call the door the hatch", keep_door),
    ("Call the door the window", keep_door),
    ("Call the door the double doors", keep_door),
    ("Call the door the door handle", keep_door),
    ("Call the door the back door", "You have one of that name already."),
    ("Call the back door the door", "You have one of that name already."),
    ("Call the door garden door", `Put it as "Call the new door the garden door", please.`),
    ("Call it garden door", `Put it as "Call the new door the garden door", please.`),
    ("Call the door the good-for-nothing door", "Just tell me what is there. I add nothing."),
    ("Call the door the nonexistent door", "Just tell me what is there. I add nothing."),
  )
  expect reply(written(to_be_named), sentence) == objection
}

test "a verb that loses her is quoted with a sign for its number" {
  (sentence, quoted) = each(
    ("Call the lie detector the old detector", "+ is detector"),
    ("Call the had door the old door", "? has door"),
    ("Call the don't door the old door", "+ does not"),
  )
  expect reply(written(to_be_named), sentence) == "You lose me at \"{quoted}\"."
}

test "only a thing can be renamed" {
  noun = each("lock", "bolt", "keyhole", "puddle", "thief", "room")
  expect reply(written(to_be_named), "Call the {noun} the old {noun}") == keeps_its_name().message
  expect reply(written("The door has a bolt. The bolt is brass"), "Call it the old bolt")
    == keeps_its_name().message
}

test "a name is refused if it wouldn't mean the thing when it's typed back" {
  sentence = each(
    "the door the one way door",
    "the door the 2 door",
    "the door the locked door",
    "the back door the shut door",
    "the door the flat very iron door",
    "the door the outside door",
    "the door the door to the garden",
    "the door the black and white door",
    "the back door the side door with a bolt",
    "the back door the side door, which is bolted",
    "the first key the missing key",
    "the chest the chest in the corner",
    "the rose garden the garden",
    "the oak floor the floor",
    "the puddle of ink the puddle",
    "the door the",
  )
  expect reply(written(to_be_named), "Call {sentence}") == grammar.unusable_name().message
}

test "a name is refused if speaking of the thing by it would change the thing" {
  sentence = each(
    "the window the small window",
    "the door the high street door",
    "the door the mortice door",
    "the chest the locked chest",
    "the chest the heavy chest",
  )
  expect reply(written(to_be_named), "Call {sentence}")
    == "That would describe it too. Describe it first, and then name it."
}

test "a thing that's renamed is what 'it' means, and still has the place that it was given" {
  placed = written("The key is on the floor. There is a door. Call the key the master key.")
  expect reply(placed, "It is outside") == "The master key is outside. The door is shut."
  expect reply(placed, "The thief has a master key").starts_with("You have one elsewhere.")

  var another = copy placed
  another.write("There is a key")
  expect reply(another, "The thief has a key").ends_with("The key is with the thief.")
}

test "a call bell is still a thing" {
  expect scene("Call bell is in the corner.") == "The call bell is in the corner."
}

const name_parts = """
  garden, hall, centre, middle, corner, floor, room, thief's pocket, thief, one, two, 2, first,
  second, other, hidden, left, here, call, remove, nobody, lock, key, door, ice, flat very iron,
  letter made of box, out of reach, small, wide, high, low, heavy, fixed, locked, open, spring, brass,
  painted, old, red, and, with a, the, very
  """

fn random_name(edit rng: random.Rng, noun: Str) -> Text {
  parts = split_at_commas(name_parts)
  words = List.filled_by(rng.below(3), _ => pick(edit rng, parts))
  suffix = if rng.below(6) == 0 { " of {pick(edit rng, parts)}" } else { "" }
  "{words.join(" ")} {noun}{suffix}"
}

// The room that a sentence about a thing leaves, without its names, or none if it's refused.
fn after_speaking_of(manuscript: Manuscript, name: Str, way: Str) -> Room? {
  :taken(room) = outcome(manuscript, way.replace("X", name)) else return none
  Room { ..room, things: unnamed(room) }
}

test "a new name changes nothing else, isn't shared, and serves as well as a plain one" {
  set_time_limit(120s)
  var rng = random.new(each(0..4)), taken = 0
  for _ in 0..20 {
    var manuscript = helpers.random_manuscript(rng.below(1_000_000))
    for _ in 0..15 {
      before = copy manuscript
      id = rng.below(before.room.things.size)
      thing = before.room.things[id]
      call = "Call the {thing.name} the"
      manuscript.write("{call} {random_name(edit rng, thing.noun())}") catch _ { continue }
      taken += 1

      name = manuscript.room.things[id].name
      var expected = copy before.room
      expected.things[id].name = name
      expect manuscript.room == expected
      expect expected.things.count(other => other.name == name) == 1

      var plain = copy before
      plain_name = "plain {thing.noun()}"
      plain.write("{call} {plain_name}")
      for way in ways_to_speak_of_it {
        expect after_speaking_of(manuscript, name, way) == after_speaking_of(plain, plain_name, way)
      }
    }
  }

  expect taken >= 100
}

test "she says what a thing is now called, before her other notes" {
  lines: List<Str> = [
    "There are two doors. The first door is locked. The second door is bolted.",
    "Call the first door the hall door.",
    "Call the second door the garden door. The garden door opens inwards.",
  ]
  expect answer_to(lines[..2]) == "- The first door is now the hall door."
  expect answer_to(lines)
    == "- The second door is now the garden door. - The garden door is bolted. It opens inwards."
  expect answer_to(lines + ["look"])
    == "- The hall door is locked. - The garden door is bolted. It opens inwards."
  expect answer_to([lines[0], "The dog barks. There is a pin. Call the first door the hall door."])
    .starts_with("- The first door is now the hall door. - The pin is on the floor. - Not taken:")
}

test "whatever was on, by or against a renamed thing still is, and she doesn't say so again" {
  lines: List<Str> = [
    "The door is locked. The key is on the table. The chair is against the door. The puddle is by the door. The key does not fit the door.",
    "Call the door the study door.",
    "call the table the card table",
  ]
  expect answer_to(lines[..2]) == "- The door is now the study door."
  expect answer_to(lines) == "- The table is now the card table."
  expect answer_to(lines + ["look"])
    == "- The study door is locked. - The key is on the card table. It does not fit the study door. - The card table is in the room. - The chair is against the study door. - The puddle is by the study door."
  expect answer_to(["The key is in the vase.", "Call the vase the blue vase."])
    == "- The vase is now the blue vase."
}

test "the old name is free again" {
  lines: List<Str> = [
    "The back door is bolted.",
    "Call the door the kitchen door.",
    "There is a back door.",
    "The kitchen door is latched.",
  ]
  expect answer_to(lines[..2]) == "- The back door is now the kitchen door."
  expect answer_to(lines[..3]) == "- The back door is shut."
  expect answer_to(lines) == "- The kitchen door is bolted and latched."
  expect answer_to(lines + ["look"])
    == "- The kitchen door is bolted and latched. - The back door is shut."
}

test "undo says a renaming the other way round" {
  lines: List<Str> = [
    "The window is latched. The tweezers are by the window.",
    "Call the tweezers the stamp tweezers.",
    "Call the window the bay window.",
    "undo",
  ]
  expect answer_to(lines[..2]) == "- The tweezers are now the stamp tweezers."
  expect answer_to(lines)
    == `- Taken back: "Call the window the bay window." - The bay window is now the window.`
  expect answer_to(lines + ["look"])
    == "- The window is latched. - The stamp tweezers are by the window."
  expect answer_to(lines + ["undo"]).ends_with(`" - The stamp tweezers are now the tweezers.`)
}

test "her notes follow each thing through a line that reuses names, and through its undoing" {
  room = "There is a red door. The blue door is bolted. The key is by the red door."
  (line, said, unsaid) = each(
    (
      "Call the red door the old door. There is a red door.",
      "The red door is now the old door. - The red door is shut.",
      "The old door is now the red door. - Cut: the red door.",
    ),
    (
      "Remove the red door. Call the blue door the red door. The key is by the red door.",
      "The blue door is now the red door. - Cut: the red door. - The key is by the red door.",
      "The red door is now the blue door. - The red door is shut. - The key is by the red door.",
    ),
    (
      "Call the blue door the old door. Remove it.",
      "The blue door is now the old door. - Cut: the old door.",
      "The old door is now the blue door. - The blue door is bolted.",
    ),
    (
      "There is a pin. Call it the bent pin.",
      "The pin is now the bent pin. - The bent pin is on the floor.",
      "The bent pin is now the pin. - Cut: the pin.",
    ),
    (
      "Call the red door the door. Call the blue door the red door. Call the door the blue door.",
      "The red door is now the door. - The blue door is now the red door. - The door is now the blue door.",
      "The blue door is now the door. - The red door is now the blue door. - The door is now the red door.",
    ),
  )
  expect answer_to([room, line]) == "- {said}"
  expect answer_to([room, line, "undo"]) == "- Taken back: \"{line}\" - {unsaid}"
}

test "a blank line sends a new name, and she uses it" {
  lines: List<Str> = [
    "{locked} The key is missing.",
    "Call the door the library door. Call the key the master key.",
  ]
  expect answer_to(lines) == "- The door is now the library door. - The key is now the master key."
  letter = answer_to([lines[0], "send", lines[1], ""])
  expect letter.contains("1. He unlocked the library door with the master key.")
  expect letter.ends_with(`P.S. You might try: "The master key is on the floor."`)
}

test "a new name doesn't make a new method" {
  sent: List<Str> = ["There is a door. The back door is bolted.", "send"]
  renaming = "Call the door the hall door."
  (between, is_repeat): (List<Str>, Bool) = each(
    ([renaming], true),
    ([renaming, "undo"], true),
    ([renaming, "send", "undo"], true),
    ([renaming, "Call the back door the door."], true),
    ([renaming, "Call the back door the door. It is not bolted. The hall door is bolted."], false),
    (["Remove the door. Call the back door the door. It is not bolted."], false),
  )
  expect answer_to(sent + between + ["send"]).contains("the same method as before") == is_repeat
}

test "the detective uses the new names" {
  door = each("vestry door", "b door", "bolt door")
  speech = answer_to([
    "The door is bolted.",
    "rewrite bolt",
    "agree",
    "Call the door the {door}. Call the candlestick the altar candlestick.",
    "send",
  ])
  expect speech.contains("The {door} was bolted. There was a puddle by the {door}.")
  expect speech.contains("He stood the altar candlestick on the ice by the {door},")
  expect not speech.contains("the door") and not speech.contains("the candlestick")
}
