// Descriptions such as "locked", before a noun and after "is", and "hidden", which isn't one.
import ./helpers { answer_to, reply, scene, spellings, spots, unnamed, written }
import ./words { Objection }

test "a description means the same before the noun as after 'is', with spaces or hyphens" {
  (noun, setting) = each(
    ("door", ""),
    ("window", ""),
    ("skylight", ""),
    ("chimney", ""),
    ("ventilator", ""),
    ("chair", ""),
    ("desk", ""),
    ("box", ""),
    ("lock", "The door is locked"),
    ("lock", "The door is locked. The lock needs a key"),
    ("bolt", "The door is bolted"),
    ("bolt", "The door has a bolt. The bolt is brass"),
    ("latch", "The window is latched"),
  )
  for description in helpers.descriptions {
    // It can't be said of this thing.
    after = written("{setting}. The {noun} is {description}") catch _ { continue }
    expect written("{setting}. The {noun} is {description.replace(" ", "-")}") == after
    for spelling in spellings(description) {
      before = written("{setting}. The {spelling} {noun} is in the room")
      expect unnamed(before.room) == unnamed(after.room)
    }
  }
}

test "a state before the noun overrules an earlier sentence, as it does after 'is'" {
  setting =
    each("The window is open and narrow", "The window is locked, bolted, latched and sealed")
  for state in helpers.states {
    for spelling in spellings(state) {
      expect scene("{setting}. There is a {spelling} window") == scene("{setting}. It is {state}")
    }
  }
}

test "a list of descriptions means the same before the noun as after 'is'" {
  list = each("locked and bolted", "small, barred", "boarded up, out of reach and latched")
  expect unnamed(written("There is a {list} window").room)
    == unnamed(written("The window is {list}").room)
}

test "a description before the noun keeps him in" {
  room = "The door is bolted. There is a blocked chimney. There is a boarded-up window."
  expect answer_to([room])
    == "- The door is bolted. - The chimney is sealed. - The window is sealed."
  expect answer_to([room, "send"]).contains("Where I stick is in leaving the door bolted.")
}

test "a description of several words can have spaces or hyphens" {
  expect answer_to([
    "There is a bricked up chimney. The window is painted-shut. There is a nailed-down chair.",
  ]) == "- The chimney is sealed. - The window is sealed. - The nailed-down chair is nailed down."
}

test "an exit's name leaves out its state, and other names keep the writer's words" {
  (noun, is_exit) = each(("window", true), ("chimney", true), ("chair", false), ("key", false))
  for description in helpers.descriptions {
    for spelling in spellings(description) {
      name = if is_exit and helpers.states.has(description) {
        Text(noun)
      } else {
        "{spelling} {noun}"
      }

      if noun == "chimney" and description is "shut" | "closed" | "locked" | "bolted" | "latched" {
        expect written("There is a {spelling} chimney") fails Objection { .. }
        continue
      }

      // The noun alone still finds it.
      room = written("There is a {spelling} {noun}. The {noun} is in the room").room
      expect room.things.map(thing => thing.name) == [name]
    }
  }
}

test "scenery can still be named by a word that's a description" {
  expect scene("There is a light and string")
    == "The light is in the room. The string is on the floor."
  expect scene("The chair is by the light and nailed down")
    == "The chair is nailed down and by the light. The light is in the room."
}

test "before a noun, 'hidden' is part of its name, as 'secret' is" {
  noun = each("door", "key", "string", "chair", "box", "light", "bolt", "block of ice")
  setting = each("There is a window", "The door is bolted. There is a {noun}")
  for before_it in ["", "locked", "old"] {
    for after_it in ["", "locked", "old", "boarded up", "locked and bolted"] {
      phrase = "{before_it} secret {after_it} {noun}"
      for sentence in [
        "There is a {phrase}",
        "There is {phrase}",
        "The {phrase} is in the corner",
        "{phrase} is in the room",
        "The pin is by the {phrase}",
        "The thief has another {phrase}",
        "There is no {phrase}",
        "Remove the {phrase}",
      ] {
        expected = reply(written(setting), sentence).replace("secret", "hidden")
        expect (sentence, reply(written(setting), sentence.replace("secret", "hidden")))
          == (sentence, expected)
      }
    }
  }
}

test "anywhere else, 'hidden' adds nothing" {
  before = written("The door is locked. There is a pin")
  for spot in spots + ["next to the bed", "in his pocket", "here", ""] {
    for opening in ["The key is", "There is a key", "There is an owl", "The thief has a cord"] {
      expect reply(before, "{opening} hidden {spot}") == reply(before, "{opening} {spot}")
    }
  }

  for sentence in [
    "The window is hidden high up",
    "There is a window hidden out of reach and barred",
    "The thief has hidden the key in the vase",
    "The thief has hidden his key in the vase",
    "The thief has hidden two keys",
    "There is no pin hidden",
  ] {
    expect reply(before, sentence) == reply(before, sentence.replace("hidden", ""))
  }
}

test "a hidden door is a second door" {
  lines: List<Str> = ["The door is bolted.", "There is a hidden door."]
  expect answer_to(lines) == "- The hidden door is shut."
  expect answer_to(lines + ["send"]).contains("He walked out through the hidden door.")
  expect answer_to(["The key is hidden in the vase."]).starts_with("- The key is in the vase.")
}
