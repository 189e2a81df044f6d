import ./describe
import ./helpers { written }

fn scene(text: Str) -> Text { describe.scene(written(text).room).join(" ") }

test "mentioning a thing puts it in the room" {
  expect scene("A brass key lies on the table.")
    == "The brass key is on the table. The table is in the room."
  expect scene("There is a locked door with a bolt.") == "The door is locked. It has a bolt."
  expect scene("There is a stuffed owl in the corner.") == "The stuffed owl is in the corner."
}

test "a later sentence overrules an earlier one" {
  expect scene("The door is locked and bolted. It is open.")
    == "The door is open. It has a lock and a bolt."
  expect scene("The open window is latched. The window has no latch.") == "The window is shut."
  expect scene("The key is outside. The thief has the key.") == "The key is with the thief."
}

test "a thing can go by part of its name, if no other shares it" {
  expect scene("There is a front door. The door is bolted.") == "The front door is bolted."
  expect scene("There are two windows. The windows are barred.")
    == "The first window is shut and barred. The second window is shut and barred."
  expect scene("There is a key. Another key is missing.")
    == "The key is on the floor. The second key is with the thief."
  expect written("There are two doors. The door is locked.") fails Objection {
    message: "Which door: is that the first door or the second door?",
  }
}

test "a fitting finds its exit" {
  expect scene(
    "The door is locked. There is a window. The key is in the lock. The lock needs a key."
  )
    == "The door is locked. The lock needs a key. The window is shut. The key is in the lock of the door."
  expect scene("There is a door. There are bars on the window.")
    == "The door is shut. The window is shut and barred."
}

test "removing a thing leaves the rest where they were, or else on the floor" {
  expect scene(
    "An owl is on the table. A key is by the door. It doesn't fit the door. Remove the table."
  )
    == "The owl is in the room. The key is by the door. It does not fit the door. The door is shut. It has a lock."
  expect scene("The key is in the door. The door has no lock.")
    == "The key is on the floor. The door is shut."
}

test "a sentence that can't be so is refused whole" {
  before = written("The door is locked. The iron key is in the lock. The owl is on the table.")
  var after = copy before
  sentence = each(
    "There is a chimney and the table is locked",
    "A gold key is in the lock",
    "The iron key doesn't fit the door",
    "The table is by the owl",
    "The table is outside",
    "The door is in the corner",
    "The chair is on the table",
    "The owl is under the key",
    "The thief is in the corner",
    "The thief has no key",
    "The thief has an iron key",
    "There are two blocks of ice",
    "There are two puddles",
    "The puddle is outside",
    "The owl is against the door",
    "The table is against the door and the door is open",
    "The lock is small",
  )
  expect after.write(sentence) fails Objection { .. }
  expect after == before
}

test "some other ways of putting things" {
  (written_as, understood_as) = each(
    (
      "There's a key and a pin on the desk",
      "There is a key. The pin is on the desk. The key is on the desk",
    ),
    ("The room has one window, which is painted shut", "The window is sealed"),
    ("A key is on a table that is rickety", "The key is on the table. The table is rickety"),
    ("Put 2 chairs in the corner", "The first chair and the second chair are in the corner"),
    (
      "The door has a latch and a gap underneath. The latch is down",
      "The door is latched and has a gap",
    ),
    ("The key opens the door. The door opens outwards", "There is a key and an unlocked door"),
    (
      "The ice has melted. There is a small pool of water by the door",
      "There is ice. The puddle is by the door",
    ),
  )
  expect scene(written_as) == scene(understood_as)
}

fn unnamed(room: Room) -> List<Thing> { room.things.map(thing => Thing { ..thing, name: "" }) }

// The ways to write a description before a noun.
fn spellings(description: Str) -> List<Text> {
  spaced = description.trim_prefix("a ")
  [Text(spaced), spaced.replace(" ", "-")]
}

test "a description means the same before the noun as after 'is', with spaces or hyphens" {
  (noun, setting) = each(
    ("door", ""),
    ("window", ""),
    ("skylight", ""),
    ("chimney", ""),
    ("ventilator", ""),
    ("chair", ""),
    ("desk", ""),
    ("lock", "The door is locked"),
    ("lock", "The door is locked. The lock needs a key"),
    ("bolt", "The door is bolted"),
    ("bolt", "The door has a bolt. The bolt is brass"),
    ("latch", "The window is latched"),
  )
  for description in helpers.descriptions {
    // It can't be said of this thing.
    after = written("{setting}. The {noun} is {description}") catch _ { continue }
    expect written("{setting}. The {noun} is {description.replace(" ", "-")}") == after
    for spelling in spellings(description) {
      before = written("{setting}. The {spelling} {noun} is in the room")
      expect unnamed(before.room) == unnamed(after.room)
    }
  }
}

test "a state before the noun overrules an earlier sentence, as it does after 'is'" {
  setting =
    each("The window is open and narrow", "The window is locked, bolted, latched and sealed")
  for state in helpers.states {
    for spelling in spellings(state) {
      expect scene("{setting}. There is a {spelling} window") == scene("{setting}. It is {state}")
    }
  }
}

test "an exit's name leaves out its state, and other names keep the writer's words" {
  (noun, is_exit) = each(("window", true), ("chimney", true), ("chair", false), ("key", false))
  for description in helpers.descriptions {
    for spelling in spellings(description) {
      name = if is_exit and helpers.states.has(description) {
        Text(noun)
      } else {
        "{spelling} {noun}"
      }

      // The noun alone still finds it.
      room = written("There is a {spelling} {noun}. The {noun} is in the room").room
      expect room.things.map(thing => thing.name) == [name]
    }
  }
}

test "a list of descriptions means the same before the noun as after 'is'" {
  list = each("locked and bolted", "small, barred", "boarded up, out of reach and latched")
  expect unnamed(written("There is a {list} window").room)
    == unnamed(written("The window is {list}").room)
}

test "scenery can still be named by a word that's a description" {
  expect scene("There is a light and string")
    == "The light is in the room. The string is on the floor."
  expect scene("The chair is by the light and nailed down")
    == "The chair is nailed down and by the light. The light is in the room."
}
