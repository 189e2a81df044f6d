// Whole games: the commands, her letters, the score, what the thief can't do, and odd input.
import random
import ./helpers { answer_to, locked, pick, ropeway }

test "look, undo and new" {
  lines: List<Str> = [
    "There is a door.",
    "It is bolted. The dog barks. There is an owl.",
    "Nonsense!",
  ]
  expect answer_to(lines + ["look"]) == "- The door is bolted. - The owl is in the room."
  expect answer_to(lines + ["undo", "It is open", "look"]) == "- The door is open."
  expect answer_to(lines + ["undo", "undo", "undo"]) == "- There's nothing to take back."
  expect answer_to(lines + ["new", "Look."]) == "- The room is empty."
}

test "a blank line only sends what's new" { expect answer_to(["There is a door.", "", ""]) == "" }

test "the writer is told of anything that she takes for scenery" {
  expect answer_to(["There is a crowbar."]).contains("knows no use for the crowbar")
}

test "help gives both commands and the methods' names" {
  word = each("rewrite", "agree", "lever", "ropeway", "step", "latch", "barricade", "bolt")
  expect answer_to(["help"]).cut_text("Commands:").1?.contains(word) == true
}

test "help gives the sentence that renames" {
  expect answer_to(["help"]).contains("Call the new door the garden door.")
}

test "an ingenious method comes as the detective's speech" {
  answer = answer_to([ropeway, "send"])
  expect answer.contains("The door was locked. The key was on the table.")
  expect answer.contains("hauled it in like washing, and shook it loose on the table")
  expect answer.contains("found 1 of the")
}

test "the detective doesn't say that the narrow chimney was narrow" {
  expect answer_to([ropeway, "The chimney is narrow. Call it the narrow chimney.", "send"])
    .contains("The chimney was narrow.")
}

test "there's no speech while a dull method is left" {
  answer = answer_to([
    ropeway,
    each("There is a window.", "There is a poker.", "The lock is a spring lock."),
    "send",
  ])
  expect answer.contains("the reader asleep") and not answer.contains("detective")
}

test "she notices a revision that makes no difference" {
  expect answer_to(["There is a door.", "", "There is an owl.", ""])
    .contains("the same method as before")
}

test "she doesn't tell the writer that he left unsaid what he has said" {
  expect answer_to(["The door opens outwards. The chair is against it.", "send"])
    .contains("You never said that the door opens inwards.")
  expect answer_to(["The door is locked. The lock is a spring lock.", "send"])
    .contains("You never said that it wasn't a spring lock.")
}

test "when she finds nothing, she says where she stuck, and that she may have missed something" {
  (room, snag) = each(
    ("There is an owl.", "A door is customary."),
    ("There is a skylight.", "I never got him out at all."),
    ("The door is bolted.", "Where I stick is in leaving the door bolted."),
    ("There is a door and a puddle.", "Where I stick is in leaving a puddle on the floor."),
    ("{ropeway} Remove the string.", "Where I stick is in leaving the key on the table."),
  )
  answer = answer_to([room, "send"])
  expect answer.contains(snag) and answer.contains("there may well be a way that I missed")
}

test "out of ideas, she mentions both the hint and the rewrite" {
  expect answer_to(["The door is bolted.", "send"]).ends_with(
    `P.S. Give him something to work with. If you must, ask me for a "hint", or for a "rewrite".`
  )
}

test "a new room keeps the score, and a method only counts once" {
  expect answer_to([ropeway, "", "new", ropeway, ""]).contains("found 1 of the 6")
  expect answer_to([
    ropeway,
    "",
    "new",
    "There is a skylight and ice. A puddle is under the skylight",
    "",
  ]).contains("found 2 of the 6")
}

test "rewrite, agree and send find all six methods, one after another" {
  var session = Session.new()
  _ = session.answer(each("", "The door is locked.", "There is a window, a poker and an owl."))
  for found in 1..=6 {
    _ = session.answer("rewrite")
    expect not session.answer("agree").join(" ").contains("Not taken")
    _ = session.answer("")
    expect session.discoveries.size == found
  }
}

test "with all six methods found, a plain rewrite is a hint" {
  var session = Session { discoveries: Trick.all.filter(trick => trick.is_ingenious()) }
  _ = session.answer(each("The door is bolted.", ropeway))
  expect session.answer("rewrite")
    == ["  - You have had everything that I know. Go outside. Use the door."]
}

test "furniture and scenery can be locked, and unlocked again" {
  lines: List<Str> = [locked, "The key is in the desk.", "The desk is locked."]
  expect answer_to(lines) == "- The desk is locked and heavy."
  expect answer_to(lines + ["send"]).contains("In fact I never got him out at all.")
  expect answer_to(lines + ["The desk is unlocked."]) == "- The desk is heavy."

  drawer = "The key is in a locked drawer."
  expect answer_to([locked, drawer])
    == "- The key is in the locked drawer. - The locked drawer is locked. - (She knows no use for the locked drawer, and will treat that as scenery.)"
  expect answer_to([locked, drawer, "send"]).contains("In fact I never got him out at all.")
}

test "he can't take the ice out of a locked cupboard" {
  room = "The door is latched. Nobody heard a sound. There is a puddle by the door."
  expect answer_to([room, "The ice is in the cupboard.", "send"]).contains("He took the ice")
  expect answer_to([room, "The ice is in the locked cupboard.", "send"])
    .contains("I have not found a way")
}

test "he can't lock a door that has no keyhole with a key from outside" {
  room = "{locked} The key is missing."
  lines: List<Str> = [room, "The door has no keyhole."]
  expect answer_to(lines + ["send"]).contains("Where I stick is in leaving the door locked.")
  expect answer_to(lines) == "- The door is locked. It has no keyhole. The lock needs a key."
  expect answer_to(lines + ["The door has a keyhole."])
    == "- The door is locked. It has a keyhole. The lock needs a key."
}

test "he can't shake a key loose under a rug" {
  room = "{locked} The door has a gap. There is string."
  expect answer_to([room, "The key is under the rug.", "send"])
    .contains("Where I stick is in leaving the key under the rug.")
}

test "he doesn't carry the lamp away from the armchair that's by it" {
  room = """
    There is a skylight. The lamp is on the table.
    The armchair is by the lamp. The armchair is nailed down.
    """
  expect answer_to(room.lines() + ["send"]).contains("I have not found a way")

  speech = answer_to(room.lines() + ["There is ice. There is a puddle.", "send"])
  expect speech.contains("He took the ice and put the ice by the skylight.")
  expect speech.contains("found 1 of the 6")
}

const vocabulary = """
  the the the a a another two no every it they which there is is is are has has not and and , . .
  door door window skylight chimney key keys string ice puddle chair table owl poker hairpin thief
  room lock bolt latch gap keyhole bars of with on in by under against locked bolted latched open
  narrow high brass heavy sealed outside missing fits needs opens inwards remove piece floor
  """

test "no jumble of words upsets her" {
  words = vocabulary.words().list()
  var rng = random.new(each(0..20)), session = Session.new()
  for turn in 0..3_000 {
    line = List.filled_by(1 + rng.below(6), _ => pick(edit rng, words)).join(" ")
    expect session.answer(line).all(row => row.char_count() <= page_width)
    if turn % 300 == 299 {
      expect session.answer("send").size > 0
      _ = session.answer("new")
    }
  }
}

test "nor does any other text" (line: Text) { _ = answer_to([ropeway, line, "look"]) }

// A room in which anything may be anywhere, and so may be of use before he picks it up.
fn cluttered_room(edit rng: random.Rng) -> Text {
  way = pick(edit rng, ["door", "door", "window", "skylight"])
  hole = pick(edit rng, ["vent", "transom"])
  var sentences: List<Text> = [
    "The {way} {pick(edit rng, ["is bolted", "is latched", "is locked and needs a key"])}",
    "The {hole} is narrow and {pick(edit rng, ["high up", "high up", "low"])}",
    pick(edit rng, ["", "Nobody heard a sound"]),
    pick(edit rng, ["", "The box is locked"]),
  ]

  tool = pick(edit rng, ["pin", "poker", "brick", "wire"])
  for thing in ["chair", "box", "cord", "key", tool, "ice", "puddle"] {
    place = pick(edit rng, [
      "by the {hole}",
      "by the {hole}",
      "by the {way}",
      "in the {way}",
      "on the floor",
      "in the corner",
      "missing",
      "outside",
      "on the chair",
      "under the chair",
      "in the box",
      "under the box",
    ])
    sentences.push("The {thing} is {place}")
  }

  sentences.join(". ")
}

test "whatever room she has accepted, 'send' gets a letter, and the game goes on" {
  set_time_limit(120s)
  var rng = random.new(each(0..4))
  for _ in 0..500 {
    var session = Session.new()
    _ = session.answer(cluttered_room(edit rng))
    scene = session.answer("look")
    expect session.answer("send").has("    M. Pruett, Editor")
    expect session.answer("look") == scene
  }
}
