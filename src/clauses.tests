// Where a second clause begins.
import ./helpers { answer_to, expect_game, reply, scene, written }
import ./manuscript { Manuscript }

test "the first of two things that share a verb isn't left in the clause before" {
  expect answer_to([
    "There is a table.",
    "The thief has a key, and the string and the hairpin are on the table.",
  ]) == "- The key is with the thief. - The string is on the table. - The hairpin is on the table."
  expect answer_to(["The door has a bolt, and the door and the window are locked."])
    == "- The door is locked. It has a bolt. - The window is locked."
}

const first_clauses: List<Text> = [
  "The thief has a key",
  "The thief has a key and a magnet",
  "The thief has a key, a magnet and a rod",
  "The thief has a key, a magnet, and a rod",
  "There is a key and a rod on the table",
  "The door has a bolt",
  "The door is bolted and latched",
  "The door is bolted, latched, and barred",
  "The door has a lock and no keyhole",
  "The key does not fit the door",
  "There is a hatch with a bolt and a gap under it",
]

const second_clauses: List<Text> = [
  "the string and the hairpin are on the table",
  "the string and the tweezers were outside",
  "a string, a hairpin and a brick lie in the corner",
  "the string, the hairpin, and the tweezers are outside",
  "the string and the hairpin and the brick are outside",
  "the door and the window are locked",
  "the door and the window don't have a lock",
  "the door and the window had a latch",
  "the door and the window cannot be opened",
  "the locked and bolted window and the skylight are barred",
  "the lock and the bolt of the window are in the room",
  "the tweezers are outside",
  "the hairpin is outside",
  "there are two windows",
]

const unclear = "I can't tell which things share that verb. Make it two sentences, please."

test "two clauses with ', and' between them read as two sentences" {
  joint = each(", and", ", but", " but")
  for first in first_clauses {
    for second in second_clauses {
      sentence = "{first}{joint} {second}"
      expect (sentence, reply(Manuscript.new(), sentence))
        == (sentence, reply(Manuscript.new(), "{first}. {second}"))
    }
  }
}

test "with any other joint they do too, or she says that she can't tell" {
  joint = each(" and", ",")
  for first in first_clauses {
    for second in second_clauses {
      sentence = "{first}{joint} {second}"
      said = reply(Manuscript.new(), sentence)
      if said != unclear {
        expect (sentence, said) == (sentence, reply(Manuscript.new(), "{first}. {second}"))
      }
    }
  }
}

test "where the verb could be shared in more than one way, she refuses" {
  sentence = each(
    "The thief has a key and a magnet and the string and the hairpin are on the table",
    "The thief has a key, the string, the brick and the hairpin are on the table",
    "The thief has a key and the string and the tweezers are on the table",
    "The thief has a key, and the string and the hairpin is on the table",
    "The thief has a key, and the string by the door and the hairpin are outside",
    "The door with a bolt and the window are locked",
    "There is a key, and the hatch with a bolt and the window are locked",
    "The door, which is bolted, and the windows are locked",
    "The front and back doors are locked",
  )
  expect reply(written("There is a front door and a back door"), sentence) == unclear
}

test "a comma before the last 'and' settles who shares the verb" {
  expect_game([
    (
      "The thief has a key and a pin and the tweezers are on the table.",
      `- Not taken: "The thief has a key and a pin and the tweezers are on the table". I can't tell which things share that verb. Make it two sentences, please.`,
    ),
    ("look", "- The room is empty."),
    (
      "The thief has a key and a pin, and the tweezers are on the table.",
      "- The key is with the thief. - The pin is with the thief. - The tweezers are on the table. - The table is in the room.",
    ),
  ])
}

test "where it can only be shared in one way, she needs no comma" {
  (first, second) = each(
    ("The thief has a key", "the string and the hairpin are on the table"),
    ("The thief has a key and a pin", "the string is on the table"),
    ("The door is locked and bolted", "the tweezers are outside"),
    ("The door is locked", "the window and the skylight are barred"),
    ("There is a door and a window", "they are locked"),
    ("The door was locked", "the key fit the door"),
    ("There is a door with a bolt", "the tweezers are outside"),
    ("The key fits the door", "only the window and the skylight are barred"),
  )
  expect scene("{first} and {second}") == scene("{first}. {second}")
}
