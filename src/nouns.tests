// Which thing a noun means, and whether it's a new one.
import ./helpers { expect_game, outcome, reply, scene, spellings, spots, written }

test "a thing can go by part of its name, if no other shares it" {
  expect scene("There is a front door. The door is bolted.") == "The front door is bolted."
  expect scene("There are two windows. The windows are barred.")
    == "The first window is shut and barred. The second window is shut and barred."
  expect scene("There is a key. Another key is missing.")
    == "The key is on the floor. The second key is with the thief."
  expect written("There are two doors. The door is locked.") fails Objection {
    message: "Which door: is that the first door or the second door?",
  }
}

test "she asks when she can't tell which key, door or lock is meant" {
  expect_game([
    ("There is a key.", "- The key is on the floor."),
    ("There is another key.", "- The second key is on the floor."),
    ("The first key is on the table.", "- The key is on the table. - The table is in the room."),
    (
      "The thief has a key.",
      `- Not taken: "The thief has a key". You have one elsewhere. Say "the key" to move it, or "another key".`,
    ),
    ("There are two doors.", "- The first door is shut. - The second door is shut."),
    (
      "The front door is locked.",
      `- Not taken: "The front door is locked". Is that a new door? If so, say "another", or "a" and a name of its own. If not, use the name that "look" shows.`,
    ),
    (
      "The lock needs a key.",
      `- Not taken: "The lock needs a key". Tell me which door or window has the lock.`,
    ),
    ("Remove the table.", "- Cut: the table. - The key is on the floor."),
  ])
}

test "a name that begins like a place means the thing, if the room has it" {
  word = each("garden", "hall", "centre", "middle", "corner", "floor", "room", "thief's pocket")
  relation = each("in", "on")
  expect scene("There is a {word} box. The key is {relation} the {word} box.")
    == "The {word} box is in the room. The key is {relation} the {word} box."
  expect scene("There is a {word} door. The lock of the {word} door needs a key.")
    == "The {word} door is shut. It has a lock. The lock needs a key."
}

test "the place itself still means what it did" {
  room = written("There is a garden door, a corner cupboard and a garden.")
  expect reply(room, "The pin is in the garden and the key is in the garden door")
    .ends_with("The pin is outside. The key is in the lock of the garden door.")
  expect reply(room, "The chair is in the corner nailed down")
    .ends_with("The chair is nailed down and in the corner.")
  expect reply(room, "The key is in the garden shed") == `You lose me at "shed".`
}

test "a window that's spoken of again isn't a new window" {
  expect scene(
    "There is a window and another window. The first window is barred. The second window is barred"
  ) == "The window is shut and barred. The second window is shut and barred."
  (text, sentence) = each(
    ("There are two windows", "One window is barred"),
    ("There are two windows", "The other window is barred"),
    ("There are two doors", "The front door is locked"),
    ("The window is barred", "There are two windows"),
  )
  expect outcome(written(text), sentence) is :refused(_)
}

test "two things that are spoken of aren't one" {
  expect outcome(written("The key is on the floor"), "The thief has a key") is :refused(_)
  expect outcome(Manuscript.new(), "There is a locked door and an open door") is :refused(_)
}

test "once there are two, no way of speaking of them adds a third" {
  noun = each("window", "key", "chair")
  pair = each(
    "There are two {noun}s",
    "There is a {noun} and another {noun}",
    "There is a red {noun} and a blue {noun}",
  )
  before = written(pair)
  for subject in [
    "the", "one", "the other", "the first", "the second", "every", "both", "two", "the two",
  ] {
    var after = copy before
    after.write("{subject} {noun} is in the room") catch _ {}
    expect (subject, after.room.things.size) == (subject, 2)
  }

  // A third can still be asked for.
  for third in ["another", "a green", "the third"] {
    expect written("{pair}. There is {third} {noun}").room.things.size == 3
  }
}

test "two windows in one sentence are two windows, or it's refused" {
  for first in helpers.descriptions {
    for second in helpers.states.filter(each => each != first) {
      sentence = "There is a {spellings(first)[0]} window and a {second} window"
      :taken(room) = outcome(Manuscript.new(), sentence) else continue
      expect (sentence, room.things.size) == (sentence, 2)
    }
  }
}

test "a key that has been given a place is never moved by speaking of 'a key'" {
  for first in spots.filter(spot => spot is not ("in the room" | "in the study")) {
    before = written("The door is locked. The key is {first}")
    for second in spots {
      var after = copy before
      after.write("There is a key {second}") catch _ {}
      expect (first, second, after.room.things[1]) == (first, second, before.room.things[1])
    }
  }

  expect scene("The key is on the floor. Remove the key. There is a key. A key is outside")
    == "The key is outside."
}
