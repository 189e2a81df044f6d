// Which exit gets a fitting, and what can be said of one.
import ./helpers { answer_to, expect_game, outcome, reply, scene, spellings, written }

test "a fitting finds its exit" {
  expect scene(
    "The door is locked. There is a window. The key is in the lock. The lock needs a key."
  )
    == "The door is locked. The lock needs a key. The window is shut. The key is in the lock of the door."
  expect scene("There is a door. There are bars on the window.")
    == "The door is shut. The window is shut and barred."
}

test "a fitting still finds the door where no other exit is said to have it" {
  (text, understood_as) = each(
    ("There is a key in its lock", "The key is in the lock of the door"),
    (
      "There is a chair against it and a gap under it",
      "The chair is against it. The door has a gap",
    ),
    ("The door has a bolt on the top", "The door has a bolt"),
    ("The room has a key in it", "There is a key"),
    ("The thief has a key in the lock", "The key is in the lock"),
    ("There is another door, no bolt and a gap under it", "There is another door with a gap"),
    ("There are bars on the window and no keyhole", "The window is barred. There is no keyhole"),
    (
      "The window is barred and the key is in the lock",
      "The window is barred. The key is in the door",
    ),
  )
  expect scene("The door is locked. {text}") == scene("The door is locked. {understood_as}")
}

test "a key or a gap goes to the door that was named, and not to the window before it" {
  in_lock = "- The door is shut. It has a lock. - The key is in the lock of the door."
  expect answer_to(["The window is barred.", "The door has a key in the lock."]) == in_lock
  expect answer_to(["There is a door. The window is locked.", "The door has a key in its lock."])
    == in_lock
  expect answer_to(["The window is barred.", "There is a door and a gap under it."])
    == "- The door is shut. It has a gap under it."
}

test "each exit in a sentence gets the fittings that are said to be its own" {
  expect_game([
    (
      "There is a door with a bolt and a window with a latch.",
      "- The door is shut. It has a bolt. - The window is shut. It has a latch.",
    ),
    ("new", "- A fresh sheet of paper. The room is empty."),
    (
      "There are bars on the window and the skylight.",
      "- The window is shut and barred. - The skylight is shut, barred and high up.",
    ),
    ("new", "- A fresh sheet of paper. The room is empty."),
    ("The front door is locked.", "- The front door is locked."),
    ("There is a bolt on the back door, but no lock.", "- The back door is shut. It has a bolt."),
    ("look", "- The front door is locked. - The back door is shut. It has a bolt."),
  ])
}

// Ways to speak of the fittings of an exit X, each with the same in plainer sentences.
const about_fittings: List<(Text, Text)> = [
  ("The X has a key in the lock", "The key is in the lock of the X"),
  ("The X has a key in its lock", "The key is in the lock of the X"),
  ("The X has a key in the rusty lock", "The key is in the lock of the X"),
  ("The X has a key in the keyhole", "The key is in the keyhole of the X"),
  ("The X is shut. It has a key in the lock", "The key is in the lock of the X"),
  ("The X is shut. The key is in its lock", "The key is in the lock of the X"),
  ("The X is shut and has a key in the lock", "The key is in the lock of the X"),
  ("There is a X with a key in the lock", "The key is in the lock of the X"),
  ("There is a X, which has a key in its lock", "The key is in the lock of the X"),
  ("There is a X and a key in its lock", "The key is in the lock of the X"),
  ("The X has a key, which is in the lock", "The key is in the lock of the X"),
  ("There is a X and its key is in the lock", "Its key is in the lock of the X"),
  ("There is a X and a gap under it", "The X has a gap"),
  ("The room has a X and a gap under it", "The X has a gap"),
  ("There is a X, a pin and a gap under it", "There is a pin. The X has a gap"),
  ("There is a X, no chair and a gap under it", "The X has a gap"),
  ("There is a chair by the X and a gap under it", "The chair is by the X. The X has a gap"),
  ("There is a X and no gap under it", "The X has no gap"),
  ("The room has no gap under the X", "The X has no gap"),
  ("The X is shut. Remove its lock", "The X has no lock"),
  ("Remove the X and its lock", "Remove the X"),
  ("There is a lock and a bolt on the X", "The X has a lock and a bolt"),
  ("There is a gap under the X and a keyhole", "The X has a gap and a keyhole"),
  ("There is a bolt on the X, but no lock", "The X has a bolt and no lock"),
  ("There is no lock and no gap under the X", "The X has no lock and no gap"),
  ("Remove the lock and the gap under the X", "The X has no lock and no gap"),
  ("There is a hatch with a bolt and a X with a lock", "The hatch has a bolt. The X has a lock"),
  ("There is a hatch with a bolt, and a lock on the X", "The hatch has a bolt. The X has a lock"),
]

test "what's said of one exit's fittings goes to it, whichever exit was spoken of before" {
  exits: List<Text> = ["front door", "back door", "window", "skylight"]
  named = each(0..4)
  fitted = each("", "Every door has a lock and a gap", "The window has a lock and a gap")
  for earlier in exits {
    for detail in ["is barred", "has a lock and a gap", "is behind"] {
      last = if detail == "is behind" {
        "The owl {detail} the {earlier}"
      } else {
        "The {earlier} {detail}"
      }

      before = written("There is a {exits.join(" and a ")}. {fitted}. {last}")
      for (way, plainly) in about_fittings {
        text = way.replace("X", exits[named])
        expect (last, text, reply(before, text))
          == (last, text, reply(before, plainly.replace("X", exits[named])))
      }
    }
  }
}

test "a fitting that's just listed after an exit doesn't go to one that the list leaves out" {
  earlier = each("The skylight is barred", "The skylight is locked", "The hatch is locked")
  (listed, plainly) =
    each(("a key in the lock", "The key is in the lock of"), ("a keyhole", "There is a keyhole in"))
  for exit in ["door", "window"] {
    // A lock is likelier to be a door's than a window's, even if the door came earlier.
    owner = if exit == "window" and earlier.contains("hatch") { "hatch" } else { exit }
    expect scene("{earlier}. There is a {exit} and {listed}")
      == scene("{earlier}. There is a {exit}. {plainly} the {owner}")
  }

  expect scene("{earlier}. There is a door, a window and {listed}")
    == scene("{earlier}. There is a door and a window. {plainly} the door")
}

test "a fitting isn't put on another exit than the one that was named" {
  (text, sentence) = each(
    ("There is a window and a door", "The window's latch is down"),
    ("There is a window and a door", "There is a window bolt"),
    ("The front door is locked. The back door is locked", "The front lock needs a key"),
  )
  expect outcome(written(text), sentence) is :refused(_)
}

test "a sentence that names one exit's fitting never changes another exit" {
  fitting = each("lock", "bolt", "latch", "keyhole", "gap", "letterbox")
  extra = each("", "The front door and the back door and the window have a {fitting}")
  before = written("There is a front door and a window. {extra}. The back door is shut")
  for owner in ["window", "window's", "front", "front door", "front door's", "front-door"] {
    for sentence in [
      "There is a {owner} {fitting}",
      "The {owner} {fitting} is in the room",
      "The {owner} {fitting} needs a key",
      "Remove the {owner} {fitting}",
    ] {
      var after = copy before
      after.write(sentence) catch _ {}
      expect (sentence, after.room.things[2]) == (sentence, before.room.things[2])
    }
  }
}

test "she refuses a lock that may be another thing's" {
  sentence = each(
    "The door has a key in the window's lock",
    "There is a window bolt and a gap under the door",
    "The desk has a key in its lock",
    "There is a hatch with a skylight and a gap under it",
    "The chair is against the door and the key is in its lock",
  )
  expect outcome(written("There is a door. The window is locked"), sentence) is :refused(_)
}

test "a key that's named for one exit isn't put in the lock of another by a guess" {
  exits: List<Text> = ["door", "back door", "window"]
  key = each("X's key", "X key", "old X key")
  for earlier in exits {
    before = written("There is a {exits.join(" and a ")}. The {earlier} is locked")
    for named in exits {
      said = reply(before, "The {key.replace("X", named)} is in the lock")
      expect (earlier, named, said.ends_with("in the lock of the {earlier}."))
        == (earlier, named, named == earlier or (named == "door" and earlier == "back door"))
    }
  }
}

test "a key in the letterbox isn't in the lock" {
  expect outcome(written("There is a door"), "The key is in the letterbox")
    == :refused("I can't have things in the letterbox.")
}

test "nothing that's put at a fitting ends up in a lock, unless that's what was said" {
  fitting = each("lock", "keyhole", "bolt", "latch", "gap", "letterbox", "bars")
  relation = each("in", "on", "by", "under", "behind", "against")
  is_in_lock = outcome(written("There is a door"), "The key is {relation} the {fitting}")
      is :taken(room)
    and room.things[1].found.place == :at(:in_lock, 0)
  expect is_in_lock == (relation == "in" and fitting is "lock" | "keyhole")
}

test "an exit is never said to have more fastenings than he'll have to do up" {
  fastening = each("lock", "bolt", "latch")
  before = written("The door has a {fastening}. There is a window")
  for extra in ["two", "3", "another", "a second", "some other"] {
    expect outcome(before, "The door has {extra} {fastening}") is :refused(_)
  }

  expect outcome(before, "The window has two {fastening}") is :refused(_)
  expect outcome(before, "There is another {fastening} on the window")
    == outcome(before, "The window has a {fastening}")
}

test "what's said of a fitting or a vent isn't dropped" {
  sentence = each(
    "The door has a blocked keyhole",
    "There is a closed ventilator",
    "The door has two bolts",
    "There are bars of gold",
  )
  expect outcome(written("The door is bolted"), sentence) is :refused(_)
}

// The descriptions that would keep a string or a key from going through.
const stoppages: List<Text> = [
  "shut", "closed", "locked", "bolted", "latched", "sealed", "nailed shut", "painted shut",
  "blocked", "bricked up", "boarded up",
]

test "a word that stops up a hole is taken or refused alike, before the noun and after 'is'" {
  before = written("The door is locked, bolted and latched, and has a keyhole, a gap and a flap")
  noun = each("keyhole", "gap", "letterbox", "lock", "bolt", "latch", "vent", "chimney", "window")
  for description in stoppages {
    after_is = outcome(before, "The {noun} is {description}")
    for spelling in spellings(description) {
      expect outcome(before, "There is a {spelling} {noun}") == after_is
    }
  }
}

test "a locked desk has no lock to speak of" {
  before = written("There is a door. The desk is locked")
  sentence = each("There is no lock", "The desk has no lock", "Remove the lock of the desk")
  expect outcome(before, sentence) == :taken(before.room)
  expect scene("The door is locked. The desk is locked. The key is in the lock")
    == "The door is locked. The desk is locked and heavy. The key is in the lock of the door."
}

test "she shows that there's no keyhole after what an exit does have, if it has a lock" {
  door = "The door has a gap and no keyhole. It opens inwards"
  expect scene(door) == "The door is shut. It has a gap under it. It opens inwards."
  expect scene("{door}. It has a lock")
    == "The door is shut. It has a lock and a gap under it. It has no keyhole. It opens inwards."
}
