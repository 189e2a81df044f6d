// Whole rooms, from the writer's sentences to the editor's method.
import ./helpers { written }
import ./interest { Trick }
import ./search

fn escape_from(text: Str) -> Escape? {
  match search.dullest_escape(written(text).room) {
    :escape(escape) => escape
    :out_of_ideas => none
    :out_of_time => panic("a small room took all afternoon")
  }
}

fn method(text: Str) -> Text {
  escape_from(text).map(escape => deeds(escape).join("; ")) else "none"
}

fn trick(text: Str) -> Trick? {
  escape = escape_from(text) else panic("nothing was found")
  interest.chief_trick(escape.room, escape.steps)
}

const locked = "The door is locked. The lock needs a key."
const bolted = "The door is bolted."

test "a key goes back under the door, but only if there's a gap and only as far as the floor" {
  expect method("{locked} There is a key. There is a gap under the door.")
    == "took the key; unlocked the door with the key; opened the door; walked out through the door; shut the door; locked the door from outside with the key; pushed the key back in through the gap under the door"
  expect method("{locked} There is a key.") == "none"
  expect method("{locked} There is a key. The door has a keyhole.") == "none"
  expect method("{locked} The key is on the table. The door has a gap.") == "none"
}

test "a window that he can't get through may still take a key" {
  expect method("{locked} There is a key. The window is barred and latched.").ends_with(
    "dropped the key back in between the bars of the window; shut the window; thumped the window until the latch dropped"
  )
  expect method("{locked} There is a key. The window is barred and nailed shut.") == "none"
}

test "a rod reaches what's in the open, and not round a chimney" {
  expect trick("{locked} The key is on the table. There is a poker and a ventilator.") == :rod
  expect method("{locked} The key is in the table. There is a poker and a ventilator.") == "none"
  expect method("{locked} The key is on the table. There is a poker and a narrow chimney.")
    == "none"
}

test "a key in the lock keeps out the thief's own, but tweezers turn it" {
  room = "{locked} The iron key is in the lock. The thief has a spare key and tweezers."
  expect method(room) == "none"
  expect trick("{room} The door has a keyhole.") == :tweezers
}

test "a magnet draws a bolt unless it's brass, and has to end where it was found" {
  expect trick("{bolted} The thief has a magnet.") == :magnet
  expect method("{bolted} The thief has a magnet. The bolt is brass.") == "none"
  expect method("{bolted} There is a magnet. The door has a gap.") == "none"
}

test "an arm through the letterbox is duller than any tool" {
  expect trick("{bolted} The thief has a magnet and a cane. The door has a letterbox.") == :arm
}

test "a skylight takes furniture, which stays where he climbed from" {
  expect method("There is a skylight. There is a stool.")
    == "stood the stool by the skylight; climbed onto the stool; opened the skylight; climbed out through the skylight; shut the skylight"
  expect trick("The piano is nailed down under the skylight.") == :step_up
  spoiler = each(
    "Remove the stool.",
    "The stool is rickety.",
    "The stool is nailed down.",
    "The stool is in the corner.",
    "An owl is under the stool.",
  )
  expect method("There is a skylight. There is a stool. {spoiler}") == "none"
}

test "a barricade only holds a door that opens inwards" {
  expect trick("The wardrobe is against the door.") == :outward
  expect method("The wardrobe is against the door. The door opens inwards.") == "none"
}

test "a string shoots a bolt, and is then pushed back in" {
  expect method("{bolted} It has a keyhole. There is a length of string.")
    == "took the string; drew back the bolt of the door; opened the door; looped the string round the bolt of the door, and led both ends out through the keyhole of the door; walked out through the door; shut the door; pulled the string until the bolt slid home, then let go one end and drew it out; pushed the string back in through the keyhole of the door"
}

test "a string needs a clear hole, and can't get back onto a table" {
  expect method("{bolted} There is some string.") == "none"
  expect method("{bolted} It has a keyhole. There is some string. A key is in the lock.") == "none"
  expect method("{bolted} It has a gap. The string is on the table.") == "none"
}

test "two fastenings take two strings" {
  room = "The door is bolted and latched. It has a gap. Nobody heard a sound. The thief has a cord."
  expect method(room) == "none"
  expect trick("{room} There is a wire.") == :string
}

test "a string drags a light barricade" {
  room = "The door opens inwards and has a gap. The chair is against it. The thief has a cord."
  expect trick(room) == :drag
  expect method("{room} The chair is heavy.") == "none"
}

test "a pin and a string turn a key that's in the lock" {
  room = "{locked} The key is in the lock. There is a gap under the door. There is a thread."
  expect method(room) == "none"
  expect trick("{room} There is a hairpin.") == :key_lever
  expect trick("{room} There is a hairpin. There are tweezers. The door has a keyhole.")
    == :tweezers
}

test "a ropeway carries a key to the table, but not through a keyhole or into a vase" {
  room = "{locked} The key is on the table. The thief has a cord."
  expect trick("{room} There is a ventilator.") == :ropeway
  expect method("{room} The door has a keyhole.") == "none"
  expect method("{room} There is a ventilator. The key is in a vase.") == "none"
}
