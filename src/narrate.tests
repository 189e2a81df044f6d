// Whole rooms, from the writer's sentences to the editor's method.
import ./helpers { escape_from, locked, thawed, written }
import ./interest { Trick }

fn method(text: Str) -> Text {
  escape_from(written(text).room).map(escape => deeds(escape).join("; ")) else "none"
}

fn trick(text: Str) -> Trick? {
  escape = escape_from(written(text).room) else panic("nothing was found")
  interest.chief_trick(escape.room, escape.steps)
}

const bolted = "The door is bolted."

test "a key goes back under the door, but only if there's a gap and only as far as the floor" {
  expect method("{locked} There is a key. There is a gap under the door.")
    == "took the key; unlocked the door with the key; opened the door; walked out through the door; shut the door; locked the door from outside with the key; pushed the key back in under the door"
  expect method("{locked} There is a key.") == "none"
  expect method("{locked} There is a key. The door has a keyhole.") == "none"
  expect method("{locked} The key is on the table. The door has a gap.") == "none"
}

test "a window that he can't get through may still take a key" {
  expect method("{locked} There is a key. The window is barred and latched.").ends_with(
    "dropped the key back in between the bars of the window; shut the window; thumped the window until the latch dropped"
  )
  expect method("{locked} There is a key. The window is barred and nailed shut.") == "none"
}

test "a rod reaches what's in the open, and not round a chimney" {
  expect trick("{locked} The key is on the table. There is a poker and a ventilator.") == :rod
  expect method("{locked} The key is in the table. There is a poker and a ventilator.") == "none"
  expect method("{locked} The key is on the table. There is a poker and a narrow chimney.")
    == "none"
}

test "nothing reaches a place that's shut away, however many things lie between" {
  tool = each("There is a poker.", "The thief has a cord.")
  room = "{locked} {tool} There is a ventilator. The key is on the tray. The tray is on the shelf."
  expect method(room) != "none"
  expect method("{room} The shelf is {each("in", "behind")} the cupboard.") == "none"
}

test "no rod or string gets a thing under scenery, however many things lie between" {
  tool = each("The thief has a poker.", "The thief has a cord.")
  (place, is_in_the_open) = each(
    ("under the rug", false),
    ("under the table", true),
    ("on the rug", true),
    ("by the rug", true),
  )
  for key in ["", "on the tray. The tray is", "by the vase. The vase is on the tray. The tray is"] {
    room = "{locked} {tool} There is a ventilator. The key is {key} {place}."
    expect (key, method(room) != "none") == (key, is_in_the_open)
  }
}

test "he can still put a key under a rug by hand" {
  expect method("{locked} The iron key is under the rug. The gold key is outside.")
    .contains("put the iron key under the rug")
}

test "nothing comes out of a locked thing or goes into it, however many things lie between" {
  holder = each("cupboard", "safe")
  for need in [
    "{locked} The iron key is in the box. The gold key is outside.",
    "The door is latched. Nobody heard a sound. {thawed} The ice is on the box",
    "There is a door. There is ice. The puddle is in the box",
  ] {
    for relation in ["in", "on", "under", "behind", "by"] {
      room = "{need}. The box is on the shelf. The shelf is {relation} the {holder}."
      expect method(room) != "none"
      expect method("{room} The {holder} is locked.")
        == if relation == "in" { "none" } else { method(room) }
      expect method("{room} The {holder} is locked. It is unlocked.") == method(room)
    }
  }
}

test "a key in the lock keeps out the thief's own, but tweezers turn it" {
  room = "{locked} The iron key is in the lock. The thief has a spare key and tweezers."
  expect method(room) == "none"
  expect trick("{room} The door has a keyhole.") == :tweezers
}

fn is_locked_with_a_key(text: Str) -> Bool { method(text).contains("from outside with the key") }

test "however a keyhole is denied or removed, no key locks that exit from outside" {
  exit = each("door", "window")
  room =
    "The thief has a key. The {exit} is locked and needs a key. {each("", "It has a keyhole.")}"
  expect is_locked_with_a_key(room)
  for denial in [
    "The {exit} has no keyhole",
    "It doesn't have a key hole",
    "The lock has no keyhole",
    "There is a {exit} without a keyhole",
    "There is no keyhole in the {exit}",
    "There is no keyhole",
    "There aren't any keyholes",
    "The room has no keyhole",
    "Remove the keyhole of the {exit}",
    "Remove the keyhole",
    "Remove every keyhole",
  ] {
    expect (denial, method("{room} {denial}")) == (denial, "none")
    expect method("{room} {denial}. Remove the lock. The {exit} is locked and needs a key")
      == "none"
    expect is_locked_with_a_key("{room} {denial}. The {exit} has a keyhole")
  }
}

test "a keyhole can be denied before the lock is spoken of, but only for the exits that are meant" {
  (opening, has_keyhole) = each(
    ("The door has no keyhole", false),
    ("There is no keyhole in the door", false),
    ("There is a door and a sealed window. There is no keyhole", false),
    ("There is a sealed window. There is no keyhole", true),
    ("There is a door. The sealed window has no keyhole", true),
    ("There is a door. The desk has no keyhole", true),
  )
  expect is_locked_with_a_key("{opening}. {locked} The key is missing.") == has_keyhole
}

test "with no keyhole, a key still works from inside, and a spring lock still catches" {
  expect trick("The door is locked. It has no keyhole.") == :spring_lock
  room = "{locked} The door has no keyhole. The key is in the lock."
  expect trick("{room} The door has a letterbox.") == :arm
  expect trick("{room} The door has a gap. The thief has a cord and a nail.") == :key_lever
  expect method("{room} The thief has tweezers.") == "none"
}

test "a magnet draws a bolt unless it's brass, and has to end where it was found" {
  expect trick("{bolted} The thief has a magnet.") == :magnet
  expect method("{bolted} The thief has a magnet. The bolt is brass.") == "none"
  expect method("{bolted} There is a magnet. The door has a gap.") == "none"
}

test "an arm through the letterbox is duller than any tool" {
  expect trick("{bolted} The thief has a magnet and a cane. The door has a letterbox.") == :arm
}

test "a skylight takes furniture, which stays where he climbed from" {
  expect method("There is a skylight. There is a stool.")
    == "stood the stool by the skylight; climbed onto the stool; opened the skylight; climbed out through the skylight; shut the skylight"
  expect trick("The piano is nailed down under the skylight.") == :step_up
  spoiler = each(
    "Remove the stool.",
    "The stool is rickety.",
    "The stool is nailed down.",
    "The stool is in the corner.",
    "An owl is under the stool.",
  )
  expect method("There is a skylight. There is a stool. {spoiler}") == "none"
}

test "a barricade only holds a door that opens inwards" {
  expect trick("The wardrobe is against the door.") == :outward
  expect method("The wardrobe is against the door. The door opens inwards.") == "none"
}

test "a string shoots a bolt, and is then pushed back in" {
  expect method("{bolted} It has a keyhole. There is a length of string.")
    == "took the string; drew back the bolt; opened the door; looped the string round the bolt, and led both ends out through the keyhole; walked out through the door; shut the door; pulled the string until the bolt slid home, then let go one end and drew it out; pushed the string back in through the keyhole"
}

test "a string needs a clear hole, and can't get back onto a table" {
  expect method("{bolted} There is some string.") == "none"
  expect method("{bolted} It has a keyhole. There is some string. A key is in the lock.") == "none"
  expect method("{bolted} It has a gap. The string is on the table.") == "none"
}

test "a string only goes out by a high hole if there's something to stand on" {
  room = "{bolted} The thief has a cord. The ventilator is out of reach."
  expect method("{room} {each("", "The chair is rickety.", "The chair is nailed down.")}") == "none"
  expect method("{room} The chair is in the corner.").contains(
    "looped the cord round the bolt, and stood on the chair for a moment to lead both ends out through the ventilator; moved the chair back to its place"
  )
  expect method("{room} The door has a keyhole.").contains("out through the keyhole")
}

test "he doesn't put the chair away before he has threaded the transom" {
  room = "{bolted} The thief has a cord. The transom is narrow. The chair is in the corner."
  expect method(room).contains("out through the transom; moved the chair back to its place")
}

test "she tells how he got at a hole that's higher or lower than he is" {
  expect method("{bolted} The thief has a cord. The vent is high up. There is ice and a puddle.")
    .contains("stood on the ice for a moment to lead both ends out through the vent")
  expect method(
    "The skylight is bolted. The thief has a cord. The door is sealed and has a gap. There is a chair."
  ).contains("got down for a moment to lead both ends out under the door")
}

test "he stands on the ice where it is, and only then carries it to the puddle" {
  room = "{bolted} The ventilator is high up. The thief has string. The ice is by the ventilator."
  expect method("{room} There is a puddle by the door.")
    == "drew back the bolt; opened the door; looped the string round the bolt, and stood on the ice for a moment to lead both ends out through the ventilator; took the ice; put the ice by the door; walked out through the door; shut the door; pulled the string until the bolt slid home, then let go one end and drew it out; went home, and the ice melted into the puddle"
}

test "two fastenings take two strings" {
  room = "The door is bolted and latched. It has a gap. Nobody heard a sound. The thief has a cord."
  expect method(room) == "none"
  expect trick("{room} There is a wire.") == :string
}

test "a string drags a light barricade" {
  room = "The door opens inwards and has a gap. The chair is against it. The thief has a cord."
  expect trick(room) == :drag
  expect method("{room} The chair is heavy.") == "none"
}

test "a pin and a string turn a key that's in the lock" {
  room = "{locked} The key is in the lock. There is a gap under the door. There is a thread."
  expect method(room) == "none"
  expect trick("{room} There is a hairpin.") == :key_lever
  expect trick("{room} There is a hairpin. There are tweezers. The door has a keyhole.")
    == :tweezers
}

test "the pin has to follow the string out, so another door's keyhole won't do" {
  room = "{locked} The key is in the lock. The thief has a cord and a nail. The hatch is sealed."
  expect trick("{room} The hatch has a gap.") == :key_lever
  expect method("{room} The hatch has a keyhole.") == "none"
}

test "a ropeway carries a key to the table, but not through a keyhole or into a vase" {
  room = "{locked} The key is on the table. The thief has a cord."
  expect trick("{room} There is a ventilator.") == :ropeway
  expect method("{room} The door has a keyhole.") == "none"
  expect method("{room} There is a ventilator. The key is in a vase.") == "none"
}

test "ice lets a latch fall, if a thump would have been heard" {
  room = "The door is latched. {thawed}"
  expect trick(room) == :jolt
  expect method("{room} Nobody heard a sound.")
    == "took the ice; raised the latch; opened the door; wedged the ice under the latch, so that nothing else held it up; walked out through the door; shut the door; went home, and the ice melted into the puddle and let the latch fall"
}

test "the puddle has to be there, be in the right place, and come from something" {
  room = "The door is latched. Nobody heard a sound. {thawed}"
  expect method(
    "{room} {each("There is no puddle.", "The puddle is in the corner.", "Remove the ice.")}"
  ) == "none"
}

test "even a dull thief has to leave the puddle" {
  expect method("There is a door. The ice is on the table. There is a pool of water in the corner.")
    == "took the ice; opened the door; put the ice in the corner; walked out through the door; shut the door; went home, and the ice melted into the puddle"
}

test "ice behind a vase on the table doesn't leave a puddle on the floor" {
  expect method(
    "There is a door. The vase is on the table. The ice is behind the vase. A puddle is on the floor."
  ).contains("put the ice on the floor")
}

test "ice is only an ingenious step if it melts" {
  room = "There is a skylight and a block of ice."
  expect trick(room) == :step_up
  expect trick("{room} There is a puddle under the skylight.") == :ice_step
  expect trick("{room} There is a puddle under the skylight. There is a chair.") == :step_up
}

test "ice lowers a barricade" {
  room = "The wardrobe is against the door. The door opens inwards. {thawed}"
  expect trick("{room} {each("", "The puddle is under the wardrobe.")}") == :ice_barricade
  expect method("{room} The wardrobe is nailed down.") == "none"
}

test "he puts the ice down before he moves the barricade that marks the puddle" {
  room = "The door opens inwards and has a gap. The chair is against it. The thief has a cord."
  expect trick("{room} There is ice. The puddle is {each("under", "behind")} the chair.") == :drag
}

test "ice, a weight and a string shoot a bolt, and all end up on the floor" {
  room = "{bolted} {thawed} There is a candlestick and a ball of twine."
  expect trick(room) == :ice_bolt
  expect method("{room} The candlestick is on the table.") == "none"
  expect trick("{room} The door has a keyhole.") == :string
}

test "he does what needs doing on the floor before he climbs" {
  steps = method("The transom is latched. There is a table. {thawed} The door is nailed shut.")
  expect steps.contains("put the ice by the door") and not steps.contains("got down")
}

test "she says whose bolt it is when there are two" {
  expect method("{bolted} The window is bolted. The thief has a magnet.")
    .starts_with("drew back the bolt of the door;")
}

// The proofs stop at the steps, so it's up to this to see that the right thing is in each part.
test "each trick is told with the things that did it" {
  key_inside = "{locked} The key is in the lock."
  (room, telling) = each(
    (
      "{key_inside} The door has a keyhole. The thief has pliers.",
      "gripped the tip of the key through the keyhole with the pliers, and locked the door",
    ),
    (
      "{key_inside} There is a vent. The thief has a cord and a nail.",
      "put the nail through the bow of the key in the door, hitched the cord to its tip, and led both ends out through the vent; walked out through the door; shut the door; pulled the cord, so that the nail turned the key, dropped free and followed it out",
    ),
    ("{bolted} It has a letterbox.", "put his arm through the letterbox and bolted the door"),
    (
      "{bolted} The thief has a magnet.",
      "drew the magnet across the door, and the bolt followed it home",
    ),
    (
      "{bolted} There is a vent. The thief has a cane.",
      "poked the cane through the vent and pushed the bolt home",
    ),
    (
      "{locked} The key is under the bed. There is a vent. The thief has a cane.",
      "passed the key in through the vent on the end of the cane, and tipped it off under the bed",
    ),
    (
      "{locked} The key is on the bed. There is a vent. The thief has a cord.",
      "looped the cord round the bed, and led both ends out through the vent; walked out through the door; shut the door; locked the door from outside with the key; hung the key on the cord, hauled it in like washing, and shook it loose on the bed; let go one end of the cord and drew it out",
    ),
    (
      "The door opens inwards and has a gap. The chair is against it. The thief has a cord.",
      "looped the cord round the chair, and led both ends out under the door; walked out through the door; shut the door; pulled the cord until the chair stood against the door, then let go one end and drew it out",
    ),
    (
      "The door opens inwards. The desk is against it. {thawed}",
      "tilted the desk back, just clear of the door, and propped it on the ice; walked out through the door; shut the door; went home, and the ice melted into the puddle and lowered the desk into place",
    ),
    (
      "{bolted} {thawed} There is a brick and a cord.",
      "stood the brick on the ice by the door, and ran the cord taut from it to the knob of the bolt; walked out through the door; shut the door; went home, and the ice melted into the puddle. Down sank the brick, home went the bolt, and the cord slipped off onto the floor",
    ),
  )
  expect method(room).last_bytes(telling.size) == telling
}
