import ./describe
import ./helpers { outcome, scene, spots, written }

test "mentioning a thing puts it in the room" {
  expect scene("A brass key lies on the table.")
    == "The brass key is on the table. The table is in the room."
  expect scene("There is a locked door with a bolt.") == "The door is locked. It has a bolt."
  expect scene("There is a stuffed owl in the corner.") == "The stuffed owl is in the corner."
}

test "a later sentence overrules an earlier one" {
  expect scene("The door is locked and bolted. It is open.")
    == "The door is open. It has a lock and a bolt."
  expect scene("The open window is latched. The window has no latch.") == "The window is shut."
  expect scene("The key is outside. The thief has the key.") == "The key is with the thief."
}

test "a sentence that can't be so is refused whole" {
  before = written("The door is locked. The iron key is in the lock. The owl is on the table.")
  var after = copy before
  sentence = each(
    "There is a chimney and the table is bolted",
    "The iron key fits the table",
    "The table has a lock",
    "A gold key is in the lock",
    "The iron key doesn't fit the door",
    "The table is by the owl",
    "The table is outside",
    "The door is in the corner",
    "The chair is on the table",
    "The owl is under the key",
    "The thief is in the corner",
    "The thief has no key",
    "The thief has an iron key",
    "There are two blocks of ice",
    "There are two puddles",
    "The puddle is outside",
    "The owl is against the door",
    "The table is against the door and the door is open",
    "The lock is small",
  )
  expect after.write(sentence) fails Objection { .. }
  expect after == before
}

test "some other ways of putting things" {
  (written_as, understood_as) = each(
    (
      "There's a key and a pin on the desk",
      "There is a key. The pin is on the desk. The key is on the desk",
    ),
    ("The room has one window, which is painted shut", "The window is sealed"),
    ("A key is on a table that is rickety", "The key is on the table. The table is rickety"),
    ("Put 2 chairs in the corner", "The first chair and the second chair are in the corner"),
    (
      "The door has a latch and a gap underneath. The latch is down",
      "The door is latched and has a gap",
    ),
    ("The block of ice has melted", "There is ice and a puddle"),
    ("The key opens the door. The door opens outwards", "There is a key and an unlocked door"),
    (
      "The ice has melted. There is a small pool of water by the door",
      "There is ice. The puddle is by the door",
    ),
  )
  expect scene(written_as) == scene(understood_as)
}

test "a thing isn't moved to where its table or its vase is" {
  expect outcome(
    Manuscript.new(),
    "The key is {each("in the vase on the table", "on the table by the door")}",
  ) == :refused("One place at a time, please. Give the other a sentence of its own.")
  expect scene("The key is in the corner on the floor") == "The key is in the corner."
  expect scene("The key is on the table in the study") == scene("The key is on the table")
}

test "a thing can be brought back into the room" {
  expect scene("The key is {each("outside", "missing")}. It is in the {each("room", "study")}")
    == "The key is on the floor."
}

// Whether a thing at that place can truly be said to be at the spot.
fn is_true_of(room: Room, place: Place, spot: Str) -> Bool {
  told = describe.place(room, place)
  match spot {
    "in the room" | "in the study" => told != "outside"
    "on the floor" =>
      told is not ("on the table" | "in the vase" | "in the lock of the door" | "outside")
    else => told.starts_with(spot)
  }
}

test "if a sentence is taken, the thing is at every place that it gives" {
  before = written("The door is locked. The key is outside")
  opening = each("The key is", "There is a pin", "The room has a pin")
  joint = each("", ",", "and")
  for first in spots {
    for second in spots {
      :taken(room) = outcome(before, "{opening} {first} {joint} {second}") else continue
      noun = if opening.contains("key") { "key" } else { "pin" }
      thing = room.things.first_where(each => each.name == noun) else panic("it wasn't added")
      for spot in [first, second] {
        expect (first, second, is_true_of(room, thing.found.place, spot)) == (first, second, true)
      }
    }

    is_taken = outcome(before, "The key is in the room {joint} {first}") is :taken(_)
    expect is_taken == (first != "outside")
  }
}
