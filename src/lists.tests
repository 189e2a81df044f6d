// Which things in a list share its place.
import ./describe
import ./helpers { answer_to, expect_game, outcome, scene, spots, written }
import ./room { Room }

test "the first of two things isn't left out of their place" {
  expect answer_to(["There is a table.", "There are a key and a letter on the table."])
    == "- The key is on the table. - The letter is on the table. - (She knows no use for the letter, and will treat that as scenery.)"
}

// Where the thing of that name is, in her words.
fn whereabouts(room: Room, name: Str) -> Text {
  thing = room.things.first_where(each => each.name == name) else panic("there's no {name}")
  describe.place(room, thing.found.place)
}

test "a portable thing takes the place at the end of its list, whatever it's listed with" {
  before = written("The door is locked")
  opening = each("There is", "There are", "Add", "Put", "The room has", "The thief has")
  between = each("", ", a magnet", ", a rug", ", a stool", ", a window", ", no vent")
  for last in ["pin", "letter", "bench", "puddle"] {
    for spot in spots.filter(each => not each.contains("room") and not each.contains("study")) {
      sentence = "{opening} a key{between} and a {last} {spot}"
      if outcome(before, sentence) is :taken(room) {
        expect (sentence, whereabouts(room, "key").starts_with(spot)) == (sentence, true)
      } else if opening is not ("Put" | "The thief has") {
        // She only refuses what she would refuse of one of them.
        is_possible =
          ["key", last].all(name => outcome(before, "The {name} is {spot}") is :taken(_))
        expect (sentence, is_possible and spot != "in the lock") == (sentence, false)
      }
    }
  }
}

test "other things share a place when the sentence plainly gives it to them" {
  (text, understood_as) = each(
    ("There are a letter and a key on the table", "The letter and the key are on the table"),
    ("There are a chair and a stool by the door", "The chair and the stool are by the door"),
    (
      "There is a key, a letter and a pin in the box",
      "The key, the letter and the pin are in the box",
    ),
    ("Put the chair and the rug in the corner", "The chair and the rug are in the corner"),
    ("The table has a key and a letter on it", "The key and the letter are on the table"),
    ("There are bars on the window and the skylight", "The window and the skylight are barred"),
    (
      "There is a lock and a gap on the door and the hatch",
      "The door and the hatch have a lock and a gap",
    ),
  )
  expect describe.scene(written(text).room).sorted()
    == describe.scene(written(understood_as).room).sorted()
}

test "a thing that can't be meant to share a place keeps its own" {
  (text, understood_as) = each(
    (
      "There is a fireplace and a key on the table",
      "There is a fireplace. The key is on the table",
    ),
    ("There are a chair and a key on the table", "There is a chair. The key is on the table"),
    ("There are a door and a key in the corner", "There is a door. The key is in the corner"),
    (
      "There is a key and a chair against the door",
      "There is a key. The chair is against the door",
    ),
    ("There are a rug and a key outside", "There is a rug. The key is outside"),
    ("There are two beds and a key by the door", "There are two beds. The key is by the door"),
    ("There are a vase and a key in it", "There is a vase. The key is in the vase"),
    ("There is a key, a table and a lamp on it", "There is a key and a table. The lamp is on it"),
    (
      "There is a key, a table and a lamp on the table",
      "There is a key and a table. The lamp is on it",
    ),
    (
      "There is a key outside and a lamp on the table",
      "The key is outside. The lamp is on the table",
    ),
    ("There is a key and a gap under the door", "There is a key. The door has a gap"),
    ("The ice has melted by the door", "There is ice. The puddle is by the door"),
  )
  expect scene(text) == scene(understood_as)
}

test "a letter before a key stays in the room unless it's put, and string can't hold a door" {
  expect_game([
    (
      "There is a letter and a key on the table.",
      "- The letter is in the room. - The key is on the table. - The table is in the room. - (She knows no use for the letter, and will treat that as scenery.)",
    ),
    ("new", "- A fresh sheet of paper. The room is empty."),
    (
      "Put a letter and a key on the table.",
      "- The letter is on the table. - The key is on the table. - The table is in the room. - (She knows no use for the letter, and will treat that as scenery.)",
    ),
    ("new", "- A fresh sheet of paper. The room is empty."),
    (
      "There is some string and a chair against the door.",
      "- The string is on the floor. - The chair is against the door. - The door is shut.",
    ),
  ])
}
