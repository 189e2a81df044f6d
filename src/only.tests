// An "only" that limits what fits what, and one that adds nothing.
import ./helpers { Outcome, answer_to, outcome, written }

test "she doesn't pass over the 'only' of 'only the iron key fits'" {
  room = "The door is locked. There is an iron key. The thief has a brass key."
  sentence = each("Only the iron key fits the door", "The iron key only fits the door")
  expect answer_to([room, "{sentence}."])
    == "- Not taken: \"{sentence}\". Tell me instead which key doesn't fit."
  expect answer_to([room, sentence, "The brass key doesn't fit the door.", "look"])
    == "- The door is locked. - The iron key is on the floor. - The brass key is with the thief. It does not fit the door."
}

const two_keys = "There is a back door, a window, an iron key and a brass key. The door is locked"

const say_which_key = Outcome.refused("Tell me instead which key doesn't fit.")

test "wherever 'only' stands in a clause about fitting, it's refused unless it follows 'the'" {
  before = written("{two_keys}. The iron key is on the table")
  (opening, ending) =
    each(("", ""), ("There is a pin, and", ""), ("There is a pin and", "and the window is barred"))
  for subject in ["the iron key", "it", "both keys", "a gold key"] {
    for verb in ["fits", "unlocks", "opens", "doesn't fit"] {
      for object in ["the back door", "one window", "the lock of the door"] {
        parts = "{subject} {verb} {object}".words().list()
        plain = outcome(before, "{opening} {parts.join(" ")} {ending}")
        for at in 0..=parts.size {
          clause = "{parts[..at].join(" ")} only {parts[at..].join(" ")}"
          expected = if at > 0 and parts[at - 1] == "the" { plain } else { say_which_key }
          expect (clause, outcome(before, "{opening} {clause} {ending}")) == (clause, expected)
        }
      }
    }
  }
}

test "'only' also limits what fits from another clause" {
  sentence = each(
    "There is only one key that fits the door",
    "The thief has the only key that fits the door",
    "The iron key is the only one which opens the door",
    "The only key that fits the door is outside",
    "Only the iron key, which is on the table, fits the door",
    "The iron key is outside and only fits the door",
    "The iron key fits the door, and only the door",
    "The door only opens with the iron key",
  )
  expect outcome(written(two_keys), sentence) == say_which_key
}

test "anywhere else, 'only' adds nothing" {
  before = written("There is a door and a key")
  sentence = each(
    "There is only one door",
    "The only key fits the only door",
    "The thief's only key fits the door",
    "There is only one door, and the key fits it",
    "There is only one key, which fits the door",
    "The only key, which is outside, fits the door",
    "The key fits the door, which is only latched",
    "The key fits the door and only the window is barred",
    "The door only opens inwards",
    "The door opens only inwards",
    "The lock only needs a key",
  )
  expect outcome(before, sentence) == outcome(before, sentence.replace("only", ""))
  expect outcome(before, sentence) != say_which_key
}
