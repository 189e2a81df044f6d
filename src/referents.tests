// What "it", "they" and "which" mean.
import ./helpers { answer_to, expect_game, outcome, reply, scene, written }

test "'they' is every thing in the list, and never one singular thing" {
  both_locked = "- The door is locked. - The window is locked."
  expect answer_to(["There is a door and a window.", "They are locked."]) == both_locked
  expect answer_to(["There is a door and a window, which are locked."]) == both_locked
  expect answer_to(["There is a table.", "There is a key and a pin.", "They are on the table."])
    == "- The key is on the table. - The pin is on the table."
  expect answer_to(["There is a key and a pin.", "There is a magnet.", "They are outside."])
    == `- Not taken: "They are outside". I don't know what "they" refers to.`
}

test "'it' and 'they' follow each line, and mean nothing after a cut" {
  expect_game([
    ("There is a door and a window.", "- The door is shut. - The window is shut."),
    (
      "They are locked and have a bolt.",
      "- The door is locked. It has a bolt. - The window is locked. It has a bolt.",
    ),
    ("It is latched.", "- The window is locked and latched. It has a bolt."),
    ("There is a key and a pin.", "- The key is on the floor. - The pin is on the floor."),
    ("The thief has them.", "- The key is with the thief. - The pin is with the thief."),
    ("Remove them.", "- Cut: the key. - Cut: the pin."),
    ("It is outside.", `- Not taken: "It is outside". I don't know what "it" refers to.`),
  ])
}

// Pairs of things, and what could be said of both.
const pairs: List<(Text, Text, List<Text>)> = [
  (
    "door",
    "window",
    [
      "are locked",
      "were not barred",
      "aren't open",
      "have a bolt",
      "don't have a lock",
      "need a key",
      "have a gap under them",
      "are in the corner",
    ],
  ),
  ("key", "spare key", ["lie on the table", "fit the hatch", "do not fit the hatch", "are gone"]),
  ("chair", "box", ["are in the corner", "are locked", "are rickety"]),
  ("pin", "tweezers", ["are outside", "are under the table"]),
]

test "speaking of a list by a pronoun is the same as naming every thing in it" {
  before = written("The hatch is locked. There is a table")
  (listing, ending) = each(
    ("There is a X and a Y", ". They Z"),
    ("There is a X and a Y", ", which Z"),
    ("There are a X and a Y", " that Z"),
    ("There is a X and a Y", ", and they Z"),
    ("There is a X, no chimney and a Y", ". They Z"),
    ("The room has a X and a Y", ". They Z"),
    ("The room has a X and a Y", ", which Z"),
    ("The X and the Y are in the room", ". They Z"),
    ("The X and the Y are in the room", " and Z"),
    ("There is a X and a Y. They are in the room", ". They Z"),
    ("There is a X and a Y. Nobody heard a sound. There is no chimney", ". They Z"),
    ("There is a X and a Y, which is in the room", ". They Z"),
  )
  for (first, second, sayings) in pairs {
    list = listing.replace("X", first).replace("Y", second)
    for saying in sayings {
      // What "it" means afterwards is the same too.
      for sequel in ["", "Remove it"] {
        text = "{list}{ending.replace("Z", saying)}. {sequel}"
        expect (text, reply(before, text))
          == (text, reply(before, "{list}. The {first} and the {second} {saying}. {sequel}"))
      }
    }
  }
}

test "other ways to speak of several things at once" {
  (text, understood_as) = each(
    ("There is a key and a pin. The thief has them", "The thief has a key and a pin"),
    ("There is a key and a pin. Remove them", ""),
    ("There is a door and a window. These are locked", "The door and the window are locked"),
    ("The thief has a key and a pin. They are outside", "The key and the pin are outside"),
    (
      "There is a door and two windows. They are locked",
      "There is a locked door and two locked windows",
    ),
    (
      "The door and the window were locked and had a bolt",
      "The locked door and the locked window have a bolt",
    ),
    ("The door and the window are shut, with a gap", "The door and the window have a gap"),
    (
      "The door and the window have a bolt, which is brass",
      "The door and the window have a brass bolt",
    ),
    (
      "There is a door and a window with a latch. They are locked",
      "The door is locked. The window is locked and has a latch",
    ),
    (
      "There is a door, a window with a lock and a hatch. They are locked",
      "The door, the window and the hatch are locked",
    ),
    (
      "The hatch is locked. The door and the window are locked. Their locks need a key",
      "The hatch is locked. The door and the window are locked and need a key",
    ),
    (
      "The key and the pin are behind the curtains, which are in the corner",
      "The key and the pin are behind the curtains. The curtains are in the corner",
    ),
  )
  expect scene(text) == scene(understood_as)
}

test "'it' is a clause's subject, and 'which' is its last noun" {
  (text, understood_as) = each(
    ("The key is on the box. It is outside", "There is a key outside and a box"),
    ("The key is on the box, which is locked", "The key is on the box. The box is locked"),
    ("The door has a bolt. It is locked", "The door is locked and has a bolt"),
    (
      "There is a door. The window has no bolt. It is locked",
      "There is a door and a locked window",
    ),
    (
      "There is a door and a window. Remove the bolt. It is open",
      "There is a door and an open window",
    ),
  )
  expect scene(text) == scene(understood_as)
}

test "one thing can be 'they' if it's plural, and 'it' is still the last of a list" {
  (text, understood_as) = each(
    ("There are tweezers. They are outside", "The tweezers are outside"),
    ("There are tweezers. Call them the old tweezers. They are gone", "The old tweezers are gone"),
    ("There are curtains, which are in the corner", "The curtains are in the corner"),
    ("There are two doors. They are locked. It is bolted", "Two doors are locked and bolted"),
    ("There is a door. The doors are shut. They are locked", "The door is locked"),
    ("There are two doors. There is no open door. They are locked", "Two doors are locked"),
    ("There is a door and a window. It is locked", "There is a door. The window is locked"),
    ("There is a door and a window, which is locked", "There is a door. The window is locked"),
    ("There was a door, which had a bolt", "The door has a bolt"),
  )
  expect scene(text) == scene(understood_as)
}

test "after one singular thing, or a cut, she doesn't know what 'they' are" {
  last = each(
    "There is a magnet",
    "There is some string",
    "There is one door",
    "There is a chest of drawers",
    "There is a puddle",
    "The key is on the table",
    "It is outside",
    "The thief has a magnet",
    "The door has a bolt",
    "The key is outside and the pin is outside",
    "Call the pin the bent pin",
    "Remove the pin",
    "There is a door, no pin, a window and a hatch",
  )
  expect outcome(written("There is a key and a pin. {last}"), "They are in the room")
    == :refused(`I don't know what "they" refers to.`)
}

test "she refuses a pronoun that may be for one of a list or for all" {
  sentence = each(
    "There is a door and a window, which had a bolt",
    "There is a door and a window and a gap under them",
    "There is a table and a chair and a key under them",
    "The door is shut and the window is shut, which are locked",
    "Lock them",
  )
  expect outcome(written("There is a hatch and a skylight"), sentence) is :refused(_)
}
