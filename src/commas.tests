// A comma inside a name, and one in a list.
import ./helpers { answer_to, reply, ways_to_speak_of_it, written }
import ./manuscript { Manuscript }

test "a comma inside a name doesn't make two things" {
  expect answer_to(["There is a door.", "There is a secret, locked door."])
    == "- The secret door is locked."
  expect answer_to(["There is an old, rusty key."]) == "- The old rusty key is on the floor."
  expect answer_to(["There is a lamp, rug and chair."])
    .starts_with("- The lamp is in the room. - The rug is in the room. - The chair is in the room.")
}

test "commas between the words before a noun read as spaces, in any sentence" {
  before = written("There is a door and a key. The window is locked")
  noun = each("door", "key", "chair", "box")
  for phrase in [
    "old, rusty",
    "secret, locked",
    "small, old",
    "old, very bent, rusty",
    "hidden, locked",
    "old, hidden",
    "old, boarded up",
    "secret, locked and bolted",
    "locked, small, old",
  ] {
    for way in ways_to_speak_of_it + [
      "X is in the room",
      "There is no X",
      "There is X",
      "There is a lamp, a X and a rug",
      "There is a pin and the X is in the room",
      "The window is barred and the X is in the room",
      "The thief has a pin, and the X and the rug are in the room",
      "Call the {noun} the X",
    ] {
      sentence = way.replace("X", "{phrase} {noun}")
      expect (sentence, reply(before, sentence))
        == (sentence, reply(before, way.replace("X", "{phrase.replace(",", "")} {noun}")))
    }
  }
}

test "any other comma still does what 'and' would" {
  sentence = each(
    "There is a lamp, rug and chair",
    "There is a key, old string and ice",
    "There are two keys, old string and ice",
    "The door has a bolt, brass latch and gap",
    "There is a lamp, an old rug and a chair",
    "There is a lamp, some old string and ice",
    "There is a lamp, two old keys and a rug",
    "There is a lamp, 2 old keys and a rug",
    "There is a lamp, his old key and a rug",
    "There is a lamp, no old key and a rug",
    "There is a lamp, piece of string and chair",
    "There is a lamp, key hidden in the vase",
    "There is a lamp, door locked and bolted",
    "There is a safe, not locked",
    "There is a safe, nailed down",
    "There is a door locked, old string and ice",
    "There is a key in the corner, old string and ice",
    "There is a key outside, old string and ice",
    "The door is locked, back door is bolted",
    "The door is locked and bolted, back door is open",
    "The door opens inwards, back door is open",
  )
  expect reply(Manuscript.new(), sentence) == reply(Manuscript.new(), sentence.replace(",", " and"))
}
