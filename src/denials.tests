// "Remove ...", "There is no ..." and "... has no ...".
import random
import ./helpers { answer_to, outcome, pick, scene, spellings, written }

test "removing a thing leaves the rest where they were, or else on the floor" {
  expect scene(
    "An owl is on the table. A key is by the door. It doesn't fit the door. Remove the table."
  )
    == "The owl is in the room. The key is by the door. It does not fit the door. The door is shut. It has a lock."
  expect scene("The key is in the door. The door has no lock.")
    == "The key is on the floor. The door is shut."
}

const deniable: List<Text> = [
  "door", "window", "skylight", "chimney", "chair", "key", "puddle", "lock", "bolt", "latch", "gap",
]

const denials: List<Text> = [
  "There is no",
  "There isn't a",
  "There isn't any",
  "The room has no",
  "The room doesn't have any",
]

// How many things or fittings there are of each noun that can be denied.
fn census(room: Room) -> List<Int> {
  deniable.map(noun => match words.meaning_of(noun) {
    some(:fitting(fitting)) => room.things.count(thing => thing.has(fitting))
    some(:puddle) => if room.puddle is none { 0 } else { 1 }
    else => room.things.count(thing => thing.noun() == noun)
  })
}

fn crowded_manuscript(seed: Int) -> Manuscript {
  var manuscript = helpers.random_manuscript(seed)
  manuscript.write("There is another key, another chair and a side door")
  manuscript.write("The side door is locked and bolted, and has a gap")
  manuscript
}

test "a plain denial leaves none of the thing" {
  (text, denial) = each(
    ("There is a window", "There aren't any windows"),
    ("There is some string", "There isn't any string"),
    ("There is a window and another window", "There is no window"),
    ("There is a brass key", "There isn't a key"),
  )
  expect scene("{text}. {denial}") == ""
  expect scene("The front door and the back door have a gap. There is no gap")
    == "The front door is shut. The back door is shut."
}

test "after a plain denial there's none of that thing, however many there were" {
  before = crowded_manuscript(each(0..10))
  for at, noun in deniable {
    for denial in denials {
      after = outcome(before, "{denial} {noun}")
      expect (denial, noun, after is :taken(room) and census(room)[at] == 0) == (denial, noun, true)
    }
  }
}

test "a denial cuts only what it names exactly" {
  room = "The door is locked. There is a small window."
  expect answer_to([room, "There is no other lock."])
    == `- Not taken: "There is no other lock". I can't tell one lock from another.`
  expect answer_to([room, "There is no small window."]) == "- Cut: the small window."
  expect answer_to([room, "The door has no lock."]) == "- The door is shut."
}

test "a denial of a thing in one place doesn't cut it from another" {
  expect outcome(written("The key is on the table. There is a desk"), "The desk has no key")
    == :refused("Tell me where the key is, or remove it.")
  expect outcome(written("There is a window"), "There aren't two windows") is :refused(_)
}

test "what one thing hasn't got is never cut from the room" {
  before = crowded_manuscript(each(0..5))
  for noun in deniable {
    :taken(room) = outcome(before, "The second chair has no {noun}") else continue
    expect room == before.room
  }
}

test "a denial doesn't add what it speaks of" {
  expect outcome(written("There is a window"), "There is no door with a gap") is :refused(_)
}

test "a denial adds nothing, whatever follows it" {
  before = crowded_manuscript(each(0..5))
  had = census(before.room)
  opening = each("There is no", "The side door has no", "Remove the")
  for noun in deniable + ["box"] {
    for other in deniable {
      for joint in ["with a", "that has a", ", with a", "without a"] {
        var after = copy before
        after.write("{opening} {noun} {joint} {other}") catch _ {}
        for at, count in census(after.room) {
          expect (noun, joint, other, count <= had[at]) == (noun, joint, other, true)
        }
      }
    }
  }
}

test "what's said of a thing that isn't there isn't said of something else" {
  expect written("The door is locked. There is no window that is open") fails Objection { .. }
}

// Whether a random room has any such thing or fitting.
fn has_any(room: Room, noun: Str) -> Bool {
  match words.meaning_of(noun) {
    some(:fitting(fitting)) => room.things.any(thing => thing.has(fitting))
    some(:puddle) => room.puddle is not none
    else => room.things.any(thing => thing.noun() == noun)
  }
}

test "denying a description means 'is not' of every such thing, and nothing if there's none" (
  seed: Int,
) {
  var rng = random.new(seed)
  manuscript = helpers.random_manuscript(seed)
  for description in helpers.descriptions {
    noun = pick(edit rng, deniable)
    every_one = if noun == "puddle" { "The puddle" } else { "Every {noun}" }
    expected = if has_any(manuscript.room, noun) {
      outcome(manuscript, "{every_one} is not {description}")
    } else {
      :taken(manuscript.room)
    }

    spelling = pick(edit rng, spellings(description))
    denial = pick(edit rng, ["There is no", "There isn't a", "The room has no"])
    expect outcome(manuscript, "{denial} {spelling} {noun}") == expected
  }
}

test "denying a description cuts nothing" {
  room = "The door is bolted. The window is latched. The skylight is open."
  expect answer_to([room, "There is no open window."]) == "- That changes nothing."
  expect answer_to([room, "There is no iron bolt."]) == "- The door is bolted. The bolt is brass."
  expect answer_to([room, "There is no open skylight."]) == "- The skylight is shut and high up."
}

test "denying a spring lock leaves the door locked" {
  expect answer_to(["The door is locked.", "send", "There is no spring lock.", "look"])
    == "- The door is locked. The lock needs a key."
}

test "denying a description of one exit's fitting leaves the others, and adds no fitting" {
  (description, fitting) = each(("spring", "lock"), ("mortice", "lock"), ("iron", "bolt"))
  before = written("The door and the window are locked and bolted. There is a skylight")
  expect outcome(before, "The window has no {description} {fitting}")
    == outcome(before, "The {fitting} of the window is not {description}")
  expect outcome(before, "There is no {description} {fitting} on the window")
    == outcome(before, "The {fitting} of the window is not {description}")
  expect outcome(before, "The skylight has no {description} {fitting}") == :taken(before.room)
}

test "a denial is of every such fitting, or just that of the exit which is named" {
  doors = "The front door is locked. The back door is locked. The side door is locked."
  expect answer_to([doors, "The back door has no spring lock."])
    == "- The back door is locked. The lock needs a key."
  expect answer_to([doors, "The back door has no spring lock.", "There is no spring lock."])
    == "- The front door is locked. The lock needs a key. - The side door is locked. The lock needs a key."
}

// What a denial mustn't cut. Bars are left out, since "is not barred" takes them away.
fn inventory(room: Room) -> List<Text> {
  fittings = [Feature.lock, :bolt, :latch, :keyhole, :gap, :letterbox]
  room.things.map(thing => "{thing.name} {fittings.filter(each => thing.has(each))}")
}

test "no denial with more than a noun in it cuts a fitting, or a thing of another name" {
  before = written(
    "The door is locked, bolted and latched, and has a gap. There is a small front window. There is a small brass key"
  )
  denial = each("There is no", "There is not a", "The door has no", "The door doesn't have a")
  for phrase in [
    "spring lock",
    "rusty spring lock",
    "second lock",
    "iron bolts",
    "bolt of iron",
    "other catch",
    "wide gap",
    "small window",
    "small windows",
    "open small front window",
    "brass key",
    "lock that needs a key",
    "lock which is a spring lock",
    "bolt that is iron",
  ] {
    if outcome(before, "{denial} {phrase}") is :taken(after) {
      expect inventory(after) == inventory(before.room)
      expect after.things[0].found == before.room.things[0].found
    }
  }
}

test "a fitting that's denied with an unknown word is refused by the writer's name for it" {
  (sentence, fitting) = each(
    ("There is no rusty bolt", "bolt"),
    ("The door has no second catch", "catch"),
    ("There are no other locks", "lock"),
    ("There is no old spring lock on the door", "lock"),
    ("There isn't another lock", "lock"),
    ("There aren't two locks", "lock"),
  )
  expect outcome(written("The door is locked and latched"), sentence)
    == :refused("I can't tell one {fitting} from another.")
}

test "what's left after a denial" {
  (text, understood_as) = each(
    (
      "There are two small windows. There is no small window",
      "The first small window and the second small window are not small",
    ),
    (
      "There is a small window and another small window. There are no small windows",
      "There is a second small window",
    ),
    ("There is a nailed-down chair and a chair. There is no nailed-down chair", "There is a chair"),
    ("There is a key. There isn't another key", "There is a key"),
    (
      "The door is locked. There is no spring lock. It is bolted",
      "The door is locked and bolted. The lock needs a key",
    ),
    (
      "The window is open. There is a door. There is no open window. It is latched",
      "The window is latched. There is a door",
    ),
    (
      "The small window and the large window are open. There is no open small window",
      "There is a small window. The large window is open",
    ),
    ("The window is narrow. There is no open narrow window", "The window is narrow"),
    (
      "The door is locked. There is a window. Remove the spring lock and the open window",
      "There is a door",
    ),
    ("There is a front door. There is no back door", "There is a front door"),
    ("There is a door with no bolt, which is locked", "The door is locked"),
  )
  expect scene(text) == scene(understood_as)
}

test "a denial means the same with 'left', 'here', 'anywhere' or 'at all' at its end" {
  before = crowded_manuscript(each(0..2))
  ending = each("left", "here", "anywhere", "at all", "left anywhere at all", "here, at all")
  phrases = deniable + [
    "keys",
    "keyhole",
    "box",
    "piece of string",
    "chest of drawers",
    "spring lock",
    "iron bolt",
    "locked and bolted door",
    "gap under the side door",
    "key hidden",
  ]
  for denial in denials + ["The side door has no", "The thief has no", "There is a hatch with no"] {
    for phrase in phrases {
      for rest in ["", "and no chair", ", but there is a vent"] {
        sentence = "{denial} {phrase} {ending} {rest}"
        expect (sentence, outcome(before, sentence))
          == (sentence, outcome(before, "{denial} {phrase} {rest}"))
      }
    }
  }
}

test "'there are no windows left' cuts the window, but 'no window seat' doesn't" {
  room = "The door is bolted. There is a window. There is string. There is a magnet and a poker."
  (denial, answer) = each(
    ("There are no windows left.", "- Cut: the window."),
    ("There is no string anywhere.", "- Cut: the string."),
    ("There is no magnet here.", "- Cut: the magnet."),
    ("There is no poker at all.", "- Cut: the poker."),
    ("There is no window seat.", "- That changes nothing."),
  )
  expect answer_to([room, denial]) == answer
}

test "anywhere else, those words can be in a name" {
  (text, left) = each(
    ("There is a left window and a right window. There is no left window", "right window"),
    ("There is a window. There is no window left open", "window"),
    ("There is a window and a left. There is no left", "window"),
    ("There is no window and a top left", "top left"),
  )
  expect written(text).room.things.map(thing => thing.name) == [Text(left)]
}
