import ./describe
import ./helpers { Outcome, outcome, reply, scene, spots, ways_to_speak_of_it, written }

test "mentioning a thing puts it in the room" {
  expect scene("A brass key lies on the table.")
    == "The brass key is on the table. The table is in the room."
  expect scene("There is a locked door with a bolt.") == "The door is locked. It has a bolt."
  expect scene("There is a stuffed owl in the corner.") == "The stuffed owl is in the corner."
}

test "a later sentence overrules an earlier one" {
  expect scene("The door is locked and bolted. It is open.")
    == "The door is open. It has a lock and a bolt."
  expect scene("The open window is latched. The window has no latch.") == "The window is shut."
  expect scene("The key is outside. The thief has the key.") == "The key is with the thief."
}

test "a sentence that can't be so is refused whole" {
  before = written("The door is locked. The iron key is in the lock. The owl is on the table.")
  var after = copy before
  sentence = each(
    "There is a chimney and the table is bolted",
    "The iron key fits the table",
    "The table has a lock",
    "A gold key is in the lock",
    "The iron key doesn't fit the door",
    "The table is by the owl",
    "The table is outside",
    "The door is in the corner",
    "The chair is on the table",
    "The owl is under the key",
    "The thief is in the corner",
    "The thief has no key",
    "The thief has an iron key",
    "There are two blocks of ice",
    "There are two puddles",
    "The puddle is outside",
    "The owl is against the door",
    "The table is against the door and the door is open",
    "The lock is small",
  )
  expect after.write(sentence) fails Objection { .. }
  expect after == before
}

test "some other ways of putting things" {
  (written_as, understood_as) = each(
    (
      "There's a key and a pin on the desk",
      "There is a key. The pin is on the desk. The key is on the desk",
    ),
    ("The room has one window, which is painted shut", "The window is sealed"),
    ("A key is on a table that is rickety", "The key is on the table. The table is rickety"),
    ("Put 2 chairs in the corner", "The first chair and the second chair are in the corner"),
    (
      "The door has a latch and a gap underneath. The latch is down",
      "The door is latched and has a gap",
    ),
    ("The block of ice has melted", "There is ice and a puddle"),
    ("The key opens the door. The door opens outwards", "There is a key and an unlocked door"),
    (
      "The ice has melted. There is a small pool of water by the door",
      "There is ice. The puddle is by the door",
    ),
  )
  expect scene(written_as) == scene(understood_as)
}

const nothing_added = Outcome.refused("Just tell me what is there. I add nothing.")

test "a word for nobody or nothing is refused wherever it stands" {
  nobody = each(
    "Nobody",
    "no one",
    "No-One",
    "nothing",
    "none",
    "nobody's",
    "no one's",
    "no-one’s",
    "good-for-nothing",
  )
  before = written("The door is locked. There is a table")
  for sentence in [
    "The thief has a brass key",
    "There is some string on the table and a chest of drawers",
    "The key fits the door, which has no bolt",
    "Remove the lock of the door",
    "Somebody heard a noise",
  ] {
    expect outcome(before, sentence) is :taken(_)
    parts = sentence.words().map(word => Text(word))
    for at in 0..=parts.size {
      // It goes before a word, or in place of it.
      for rest in [at, min(at + 1, parts.size)] {
        if at == 0 and rest == 1 and sentence.starts_with("Somebody") { continue }
        revised = [parts[..at].join(" "), Text(nobody), parts[rest..].join(" ")].join(" ")
        expect outcome(before, revised) == nothing_added
      }
    }
  }
}

test "no other way of saying that a thing isn't there adds it" {
  sentence = each(
    "There is a door and nobody heard anything",
    "Nobody heard the string",
    "Nobody's heard a noise",
    "The thief didn't have a key",
    "The thief hasn't any string",
    "The thief cannot have a key",
    "There is neither key nor string",
    "Neither window is open",
    "The thief lacks string",
    "The room lacked any key",
    "There is a table lacking string",
    "There is a nonexistent key",
  )
  expect outcome(Manuscript.new(), sentence) == nothing_added
}

test "what the thief did, by a verb that she doesn't know, isn't the name of a thing" {
  sentence = each("The thief lost his string", "He forgot his key", "The burglar hasnt any string")
  expect outcome(Manuscript.new(), sentence) == :refused("I can't find a verb that I know.")
}

test "a thing can still be named without a verb" {
  expect scene("A rusty old key. The thief's poker. A burglar wire")
    == "The rusty old key is on the floor. The thief's poker is on the floor. The burglar wire is on the floor."
}

test "nobody heard a sound, in all of its forms" {
  nobody = each("Nobody", "No one", "No-one")
  sound = each("a sound", "a noise", "a thing", "anything")
  expect scene("{nobody} heard {sound}") == "Nobody heard a sound."
}

test "a word that only looks like one of those can be in a name" {
  expect scene("There is a nonesuch. There is no one-way door") == "The nonesuch is in the room."
}

test "a thing isn't moved to where its table or its vase is" {
  expect outcome(
    Manuscript.new(),
    "The key is {each("in the vase on the table", "on the table by the door")}",
  ) == :refused("One place at a time, please. Give the other a sentence of its own.")
  expect scene("The key is in the corner on the floor") == "The key is in the corner."
  expect scene("The key is on the table in the study") == scene("The key is on the table")
}

test "a thing can be brought back into the room" {
  expect scene("The key is {each("outside", "missing")}. It is in the {each("room", "study")}")
    == "The key is on the floor."
}

// Whether a thing at that place can truly be said to be at the spot.
fn is_true_of(room: Room, place: Place, spot: Str) -> Bool {
  told = describe.place(room, place)
  match spot {
    "in the room" | "in the study" => told != "outside"
    "on the floor" =>
      told is not ("on the table" | "in the vase" | "in the lock of the door" | "outside")
    else => told.starts_with(spot)
  }
}

test "if a sentence is taken, the thing is at every place that it gives" {
  before = written("The door is locked. The key is outside")
  opening = each("The key is", "There is a pin", "The room has a pin")
  joint = each("", ",", "and")
  for first in spots {
    for second in spots {
      :taken(room) = outcome(before, "{opening} {first} {joint} {second}") else continue
      noun = if opening.contains("key") { "key" } else { "pin" }
      thing = room.things.first_where(each => each.name == noun) else panic("it wasn't added")
      for spot in [first, second] {
        expect (first, second, is_true_of(room, thing.found.place, spot)) == (first, second, true)
      }
    }

    is_taken = outcome(before, "The key is in the room {joint} {first}") is :taken(_)
    expect is_taken == (first != "outside")
  }
}

test "what has happened to a thing isn't something that it has" {
  sentence =
    each("The door has been locked", "The key has vanished", "The thief has lost his string")
  expect outcome(Manuscript.new(), sentence) == :refused("I can't find a verb that I know.")
}

const participles: List<Text> = [
  "been", "lost", "left", "taken", "stolen", "broken", "fallen", "forgotten", "melted", "vanished",
  "used", "dropped", "jammed",
]

test "no verb after 'has' becomes part of a name" {
  subject = each("The thief", "He", "The door", "The block of ice", "The table")
  has = each("has", "had")
  for verb in participles {
    for rest in ["", "his string", "its key", "locked", "painted shut", "away"] {
      var manuscript = Manuscript.new()
      manuscript.write("{subject} {has} {verb} {rest}") catch _ {}
      expect manuscript.room.things.filter(thing => thing.name.words().has(verb)) == []
    }
  }
}

test "a thing can still have what only sounds like a verb" {
  expect scene("The thief has a knotted rope. The table has carved legs. The desk has string")
    .starts_with("The knotted rope is with the thief. The table is in the room. The carved legs")
}

const two_keys = "There is a back door, a window, an iron key and a brass key. The door is locked"
const limits_what_fits = Outcome.refused("Tell me instead which key doesn't fit.")

test "wherever 'only' stands in a clause about fitting, it's refused unless it follows 'the'" {
  before = written("{two_keys}. The iron key is on the table")
  (opening, ending) =
    each(("", ""), ("There is a pin, and", ""), ("There is a pin and", "and the window is barred"))
  for subject in ["the iron key", "it", "both keys", "a gold key"] {
    for verb in ["fits", "unlocks", "opens", "doesn't fit"] {
      for object in ["the back door", "one window", "the lock of the door"] {
        parts = "{subject} {verb} {object}".words().list()
        plain = outcome(before, "{opening} {parts.join(" ")} {ending}")
        for at in 0..=parts.size {
          clause = "{parts[..at].join(" ")} only {parts[at..].join(" ")}"
          expected = if at > 0 and parts[at - 1] == "the" { plain } else { limits_what_fits }
          expect (clause, outcome(before, "{opening} {clause} {ending}")) == (clause, expected)
        }
      }
    }
  }
}

test "'only' also limits what fits from another clause" {
  sentence = each(
    "There is only one key that fits the door",
    "The thief has the only key that fits the door",
    "The iron key is the only one which opens the door",
    "The only key that fits the door is outside",
    "Only the iron key, which is on the table, fits the door",
    "The iron key is outside and only fits the door",
    "The iron key fits the door, and only the door",
    "The door only opens with the iron key",
  )
  expect outcome(written(two_keys), sentence) == limits_what_fits
}

test "anywhere else, 'only' adds nothing" {
  before = written("There is a door and a key")
  sentence = each(
    "There is only one door",
    "The only key fits the only door",
    "The thief's only key fits the door",
    "There is only one door, and the key fits it",
    "There is only one key, which fits the door",
    "The only key, which is outside, fits the door",
    "The key fits the door, which is only latched",
    "The key fits the door and only the window is barred",
    "The door only opens inwards",
    "The door opens only inwards",
    "The lock only needs a key",
  )
  expect outcome(before, sentence) == outcome(before, sentence.replace("only", ""))
  expect outcome(before, sentence) != limits_what_fits
}

// Pairs of things, and what could be said of both.
const pairs: List<(Text, Text, List<Text>)> = [
  (
    "door",
    "window",
    [
      "are locked",
      "were not barred",
      "aren't open",
      "have a bolt",
      "don't have a lock",
      "need a key",
      "have a gap under them",
      "are in the corner",
    ],
  ),
  ("key", "spare key", ["lie on the table", "fit the hatch", "do not fit the hatch", "are gone"]),
  ("chair", "box", ["are in the corner", "are locked", "are rickety"]),
  ("pin", "tweezers", ["are outside", "are under the table"]),
]

test "speaking of a list by a pronoun is the same as naming every thing in it" {
  before = written("The hatch is locked. There is a table")
  (listing, ending) = each(
    ("There is a X and a Y", ". They Z"),
    ("There is a X and a Y", ", which Z"),
    ("There are a X and a Y", " that Z"),
    ("There is a X and a Y", ", and they Z"),
    ("There is a X, no chimney and a Y", ". They Z"),
    ("The room has a X and a Y", ". They Z"),
    ("The room has a X and a Y", ", which Z"),
    ("The X and the Y are in the room", ". They Z"),
    ("The X and the Y are in the room", " and Z"),
    ("There is a X and a Y. They are in the room", ". They Z"),
    ("There is a X and a Y. Nobody heard a sound. There is no chimney", ". They Z"),
    ("There is a X and a Y, which is in the room", ". They Z"),
  )
  for (first, second, sayings) in pairs {
    list = listing.replace("X", first).replace("Y", second)
    for saying in sayings {
      // What "it" means afterwards is the same too.
      for sequel in ["", "Remove it"] {
        text = "{list}{ending.replace("Z", saying)}. {sequel}"
        expect (text, reply(before, text))
          == (text, reply(before, "{list}. The {first} and the {second} {saying}. {sequel}"))
      }
    }
  }
}

test "other ways to speak of several things at once" {
  (text, understood_as) = each(
    ("There is a key and a pin. The thief has them", "The thief has a key and a pin"),
    ("There is a key and a pin. Remove them", ""),
    ("There is a door and a window. These are locked", "The door and the window are locked"),
    ("The thief has a key and a pin. They are outside", "The key and the pin are outside"),
    (
      "There is a door and two windows. They are locked",
      "There is a locked door and two locked windows",
    ),
    (
      "The door and the window were locked and had a bolt",
      "The locked door and the locked window have a bolt",
    ),
    ("The door and the window are shut, with a gap", "The door and the window have a gap"),
    (
      "The door and the window have a bolt, which is brass",
      "The door and the window have a brass bolt",
    ),
    (
      "There is a door and a window with a latch. They are locked",
      "The door is locked. The window is locked and has a latch",
    ),
    (
      "There is a door, a window with a lock and a hatch. They are locked",
      "The door, the window and the hatch are locked",
    ),
    (
      "The hatch is locked. The door and the window are locked. Their locks need a key",
      "The hatch is locked. The door and the window are locked and need a key",
    ),
    (
      "The key and the pin are behind the curtains, which are in the corner",
      "The key and the pin are behind the curtains. The curtains are in the corner",
    ),
  )
  expect scene(text) == scene(understood_as)
}

test "after one singular thing, or a cut, she doesn't know what 'they' are" {
  last = each(
    "There is a magnet",
    "There is some string",
    "There is one door",
    "There is a chest of drawers",
    "There is a puddle",
    "The key is on the table",
    "It is outside",
    "The thief has a magnet",
    "The door has a bolt",
    "The key is outside and the pin is outside",
    "Call the pin the bent pin",
    "Remove the pin",
    "There is a door, no pin, a window and a hatch",
  )
  expect outcome(written("There is a key and a pin. {last}"), "They are in the room")
    == :refused(`I don't know what "they" refers to.`)
}

test "she refuses a pronoun that may be for one of a list or for all" {
  sentence = each(
    "There is a door and a window, which had a bolt",
    "There is a door and a window and a gap under them",
    "There is a table and a chair and a key under them",
    "The door is shut and the window is shut, which are locked",
    "Lock them",
  )
  expect outcome(written("There is a hatch and a skylight"), sentence) is :refused(_)
}

test "one thing can be 'they' if it's plural, and 'it' is still the last of a list" {
  (text, understood_as) = each(
    ("There are tweezers. They are outside", "The tweezers are outside"),
    ("There are tweezers. Call them the old tweezers. They are gone", "The old tweezers are gone"),
    ("There are curtains, which are in the corner", "The curtains are in the corner"),
    ("There are two doors. They are locked. It is bolted", "Two doors are locked and bolted"),
    ("There is a door. The doors are shut. They are locked", "The door is locked"),
    ("There are two doors. There is no open door. They are locked", "Two doors are locked"),
    ("There is a door and a window. It is locked", "There is a door. The window is locked"),
    ("There is a door and a window, which is locked", "There is a door. The window is locked"),
    ("There was a door, which had a bolt", "The door has a bolt"),
  )
  expect scene(text) == scene(understood_as)
}

// Where the thing of that name is, in her words.
fn whereabouts(room: Room, name: Str) -> Text {
  thing = room.things.first_where(each => each.name == name) else panic("there's no {name}")
  describe.place(room, thing.found.place)
}

test "a portable thing takes the place at the end of its list, whatever it's listed with" {
  before = written("The door is locked")
  opening = each("There is", "There are", "Add", "Put", "The room has", "The thief has")
  between = each("", ", a magnet", ", a rug", ", a stool", ", a window", ", no vent")
  for last in ["pin", "letter", "bench", "puddle"] {
    for spot in spots.filter(each => not each.contains("room") and not each.contains("study")) {
      sentence = "{opening} a key{between} and a {last} {spot}"
      if outcome(before, sentence) is :taken(room) {
        expect (sentence, whereabouts(room, "key").starts_with(spot)) == (sentence, true)
      } else if opening is not ("Put" | "The thief has") {
        // She only refuses what she would refuse of one of them.
        is_possible =
          ["key", last].all(name => outcome(before, "The {name} is {spot}") is :taken(_))
        expect (sentence, is_possible and spot != "in the lock") == (sentence, false)
      }
    }
  }
}

test "other things share a place when the sentence plainly gives it to them" {
  (text, understood_as) = each(
    ("There are a letter and a key on the table", "The letter and the key are on the table"),
    ("There are a chair and a stool by the door", "The chair and the stool are by the door"),
    (
      "There is a key, a letter and a pin in the box",
      "The key, the letter and the pin are in the box",
    ),
    ("Put the chair and the rug in the corner", "The chair and the rug are in the corner"),
    ("The table has a key and a letter on it", "The key and the letter are on the table"),
    ("There are bars on the window and the skylight", "The window and the skylight are barred"),
    (
      "There is a lock and a gap on the door and the hatch",
      "The door and the hatch have a lock and a gap",
    ),
  )
  expect describe.scene(written(text).room).sorted()
    == describe.scene(written(understood_as).room).sorted()
}

test "a thing that can't be meant to share a place keeps its own" {
  (text, understood_as) = each(
    (
      "There is a fireplace and a key on the table",
      "There is a fireplace. The key is on the table",
    ),
    ("There are a chair and a key on the table", "There is a chair. The key is on the table"),
    ("There are a door and a key in the corner", "There is a door. The key is in the corner"),
    (
      "There is a key and a chair against the door",
      "There is a key. The chair is against the door",
    ),
    ("There are a rug and a key outside", "There is a rug. The key is outside"),
    ("There are two beds and a key by the door", "There are two beds. The key is by the door"),
    ("There are a vase and a key in it", "There is a vase. The key is in the vase"),
    ("There is a key, a table and a lamp on it", "There is a key and a table. The lamp is on it"),
    (
      "There is a key, a table and a lamp on the table",
      "There is a key and a table. The lamp is on it",
    ),
    (
      "There is a key outside and a lamp on the table",
      "The key is outside. The lamp is on the table",
    ),
    ("There is a key and a gap under the door", "There is a key. The door has a gap"),
    ("The ice has melted by the door", "There is ice. The puddle is by the door"),
  )
  expect scene(text) == scene(understood_as)
}

const first_clauses: List<Text> = [
  "The thief has a key",
  "The thief has a key and a magnet",
  "The thief has a key, a magnet and a rod",
  "The thief has a key, a magnet, and a rod",
  "There is a key and a rod on the table",
  "The door has a bolt",
  "The door is bolted and latched",
  "The door is bolted, latched, and barred",
  "The door has a lock and no keyhole",
  "The key does not fit the door",
  "There is a hatch with a bolt and a gap under it",
]

const second_clauses: List<Text> = [
  "the string and the hairpin are on the table",
  "the string and the tweezers were outside",
  "a string, a hairpin and a brick lie in the corner",
  "the string, the hairpin, and the tweezers are outside",
  "the string and the hairpin and the brick are outside",
  "the door and the window are locked",
  "the door and the window don't have a lock",
  "the door and the window had a latch",
  "the door and the window cannot be opened",
  "the locked and bolted window and the skylight are barred",
  "the lock and the bolt of the window are in the room",
  "the tweezers are outside",
  "the hairpin is outside",
  "there are two windows",
]

const unclear = "I can't tell which things share that verb. Make it two sentences, please."

test "two clauses with ', and' between them read as two sentences" {
  joint = each(", and", ", but", " but")
  for first in first_clauses {
    for second in second_clauses {
      sentence = "{first}{joint} {second}"
      expect (sentence, reply(Manuscript.new(), sentence))
        == (sentence, reply(Manuscript.new(), "{first}. {second}"))
    }
  }
}

test "with any other joint they do too, or she says that she can't tell" {
  joint = each(" and", ",")
  for first in first_clauses {
    for second in second_clauses {
      sentence = "{first}{joint} {second}"
      said = reply(Manuscript.new(), sentence)
      if said != unclear {
        expect (sentence, said) == (sentence, reply(Manuscript.new(), "{first}. {second}"))
      }
    }
  }
}

test "where the verb could be shared in more than one way, she refuses" {
  sentence = each(
    "The thief has a key and a magnet and the string and the hairpin are on the table",
    "The thief has a key, the string, the brick and the hairpin are on the table",
    "The thief has a key and the string and the tweezers are on the table",
    "The thief has a key, and the string and the hairpin is on the table",
    "The thief has a key, and the string by the door and the hairpin are outside",
    "The door with a bolt and the window are locked",
    "There is a key, and the hatch with a bolt and the window are locked",
    "The door, which is bolted, and the windows are locked",
    "The front and back doors are locked",
  )
  expect reply(written("There is a front door and a back door"), sentence) == unclear
}

test "where it can only be shared in one way, she needs no comma" {
  (first, second) = each(
    ("The thief has a key", "the string and the hairpin are on the table"),
    ("The thief has a key and a pin", "the string is on the table"),
    ("The door is locked and bolted", "the tweezers are outside"),
    ("The door is locked", "the window and the skylight are barred"),
    ("There is a door and a window", "they are locked"),
    ("The door was locked", "the key fit the door"),
    ("There is a door with a bolt", "the tweezers are outside"),
    ("The key fits the door", "only the window and the skylight are barred"),
  )
  expect scene("{first} and {second}") == scene("{first}. {second}")
}

test "commas between the words before a noun read as spaces, in any sentence" {
  before = written("There is a door and a key. The window is locked")
  noun = each("door", "key", "chair", "box")
  for phrase in [
    "old, rusty",
    "secret, locked",
    "small, old",
    "old, very bent, rusty",
    "hidden, locked",
    "old, hidden",
    "old, boarded up",
    "secret, locked and bolted",
    "locked, small, old",
  ] {
    for way in ways_to_speak_of_it + [
      "X is in the room",
      "There is no X",
      "There is X",
      "There is a lamp, a X and a rug",
      "There is a pin and the X is in the room",
      "The window is barred and the X is in the room",
      "The thief has a pin, and the X and the rug are in the room",
      "Call the {noun} the X",
    ] {
      sentence = way.replace("X", "{phrase} {noun}")
      expect (sentence, reply(before, sentence))
        == (sentence, reply(before, way.replace("X", "{phrase.replace(",", "")} {noun}")))
    }
  }
}

test "any other comma still does what 'and' would" {
  sentence = each(
    "There is a lamp, rug and chair",
    "There is a key, old string and ice",
    "There are two keys, old string and ice",
    "The door has a bolt, brass latch and gap",
    "There is a lamp, an old rug and a chair",
    "There is a lamp, some old string and ice",
    "There is a lamp, two old keys and a rug",
    "There is a lamp, 2 old keys and a rug",
    "There is a lamp, his old key and a rug",
    "There is a lamp, no old key and a rug",
    "There is a lamp, piece of string and chair",
    "There is a lamp, key hidden in the vase",
    "There is a lamp, door locked and bolted",
    "There is a safe, not locked",
    "There is a safe, nailed down",
    "There is a door locked, old string and ice",
    "There is a key in the corner, old string and ice",
    "There is a key outside, old string and ice",
    "The door is locked, back door is bolted",
    "The door is locked and bolted, back door is open",
    "The door opens inwards, back door is open",
  )
  expect reply(Manuscript.new(), sentence) == reply(Manuscript.new(), sentence.replace(",", " and"))
}
