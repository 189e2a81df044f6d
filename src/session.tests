import random
import ./helpers { answer_to, locked, pick, thawed }

const ropeway = "{locked} The key is on the table. There is a ventilator and a string."

test "an ingenious method comes as the detective's speech" {
  answer = answer_to([ropeway, "send"])
  expect answer.contains("The door was locked. The key was on the table.")
  expect answer.contains("hauled it in like washing, and shook it loose on the table")
  expect answer.contains("found 1 of the")
}

test "there's no speech while a dull method is left" {
  answer = answer_to([
    ropeway,
    each("There is a window.", "There is a poker.", "The lock is a spring lock."),
    "send",
  ])
  expect answer.contains("the reader asleep") and not answer.contains("detective")
}

test "she notices a revision that makes no difference" {
  expect answer_to(["There is a door.", "", "There is an owl.", ""])
    .contains("the same method as before")
}

test "a blank line only sends what's new" { expect answer_to(["There is a door.", "", ""]) == "" }

test "when she finds nothing, she says where she stuck, and that she may have missed something" {
  (room, snag) = each(
    ("There is an owl.", "A door is customary."),
    ("There is a skylight.", "I never got him out at all."),
    ("The door is bolted.", "Where I stick is in leaving the door bolted."),
    ("There is a door and a puddle.", "Where I stick is in leaving a puddle on the floor."),
    ("{ropeway} Remove the string.", "Where I stick is in leaving the key on the table."),
  )
  answer = answer_to([room, "send"])
  expect answer.contains(snag) and answer.contains("there may well be a way that I missed")
}

test "look, undo and new" {
  lines: List<Str> = [
    "There is a door.",
    "It is bolted. The dog barks. There is an owl.",
    "Nonsense!",
  ]
  expect answer_to(lines + ["look"]) == "- The door is bolted. - The owl is in the room."
  expect answer_to(lines + ["undo", "It is open", "look"]) == "- The door is open."
  expect answer_to(lines + ["undo", "undo", "undo"]) == "- There's nothing to take back."
  expect answer_to(lines + ["new", "Look."]) == "- The room is empty."
}

test "a new room keeps the score, and a method only counts once" {
  expect answer_to([ropeway, "", "new", ropeway, ""]).contains("found 1 of the 6")
  expect answer_to([
    ropeway,
    "",
    "new",
    "There is a skylight and ice. A puddle is under the skylight",
    "",
  ]).contains("found 2 of the 6")
}

test "the writer is told of anything that she takes for scenery" {
  expect answer_to(["There is a crowbar."]).contains("knows no use for the crowbar")
}

const vocabulary = """
  the the the a a another two no every it they which there is is is are has has not and and , . .
  door door window skylight chimney key keys string ice puddle chair table owl poker hairpin thief
  room lock bolt latch gap keyhole bars of with on in by under against locked bolted latched open
  narrow high brass heavy sealed outside missing fits needs opens inwards remove piece floor
  """

test "no jumble of words upsets her" {
  words = vocabulary.words().list()
  var rng = random.new(each(0..20)), session = Session.new()
  for turn in 0..3_000 {
    line = List.filled_by(1 + rng.below(6), _ => pick(edit rng, words)).join(" ")
    expect session.answer(line).all(row => row.char_count() <= page_width)
    if turn % 300 == 299 {
      expect session.answer("send").size > 0
      _ = session.answer("new")
    }
  }
}

test "nor does any other text" (line: Text) { _ = answer_to([ropeway, line, "look"]) }

// A room in which anything may be anywhere, and so may be of use before he picks it up.
fn cluttered_room(edit rng: random.Rng) -> Text {
  way = pick(edit rng, ["door", "door", "window", "skylight"])
  hole = pick(edit rng, ["vent", "transom"])
  var sentences: List<Text> = [
    "The {way} {pick(edit rng, ["is bolted", "is latched", "is locked and needs a key"])}",
    "The {hole} is narrow and {pick(edit rng, ["high up", "high up", "low"])}",
    pick(edit rng, ["", "Nobody heard a sound"]),
    pick(edit rng, ["", "The box is locked"]),
  ]

  tool = pick(edit rng, ["pin", "poker", "brick", "wire"])
  for thing in ["chair", "box", "cord", "key", tool, "ice", "puddle"] {
    place = pick(edit rng, [
      "by the {hole}",
      "by the {hole}",
      "by the {way}",
      "in the {way}",
      "on the floor",
      "in the corner",
      "missing",
      "outside",
      "on the chair",
      "under the chair",
      "in the box",
      "under the box",
    ])
    sentences.push("The {thing} is {place}")
  }

  sentences.join(". ")
}

test "whatever room she has accepted, 'send' gets a letter, and the game goes on" {
  set_time_limit(120s)
  var rng = random.new(each(0..4))
  for _ in 0..500 {
    var session = Session.new()
    _ = session.answer(cluttered_room(edit rng))
    scene = session.answer("look")
    expect session.answer("send").has("    M. Pruett, Editor")
    expect session.answer("look") == scene
  }
}

test "she doesn't tell the writer that he left unsaid what he has said" {
  expect answer_to(["The door opens outwards. The chair is against it.", "send"])
    .contains("You never said that the door opens inwards.")
  expect answer_to(["The door is locked. The lock is a spring lock.", "send"])
    .contains("You never said that it wasn't a spring lock.")
}

test "he can't take the ice out of a locked cupboard" {
  room = "The door is latched. Nobody heard a sound. There is a puddle by the door."
  expect answer_to([room, "The ice is in the cupboard.", "send"]).contains("He took the ice")
  expect answer_to([room, "The ice is in the locked cupboard.", "send"])
    .contains("I have not found a way")
}

test "furniture and scenery can be locked, and unlocked again" {
  lines: List<Str> = [locked, "The key is in the desk.", "The desk is locked."]
  expect answer_to(lines) == "- The desk is locked and heavy."
  expect answer_to(lines + ["send"]).contains("In fact I never got him out at all.")
  expect answer_to(lines + ["The desk is unlocked."]) == "- The desk is heavy."

  drawer = "The key is in a locked drawer."
  expect answer_to([locked, drawer])
    == "- The key is in the locked drawer. - The locked drawer is locked. - (She knows no use for the locked drawer, and will treat that as scenery.)"
  expect answer_to([locked, drawer, "send"]).contains("In fact I never got him out at all.")
}

test "he can't lock a door that has no keyhole with a key from outside" {
  room = "{locked} The key is missing."
  lines: List<Str> = [room, "The door has no keyhole."]
  expect answer_to(lines + ["send"]).contains("Where I stick is in leaving the door locked.")
  expect answer_to(lines) == "- The door is locked. It has no keyhole. The lock needs a key."
  expect answer_to(lines + ["The door has a keyhole."])
    == "- The door is locked. It has a keyhole. The lock needs a key."
}

test "he can't shake a key loose under a rug" {
  room = "{locked} The door has a gap. There is string."
  expect answer_to([room, "The key is under the rug.", "send"])
    .contains("Where I stick is in leaving the key under the rug.")
}

const nothing_on_offer = "- I have nothing on offer."

test "agreeing to a P.S. takes it, once" {
  expect answer_to(["agree"]) == nothing_on_offer
  lines: List<Str> = ["The door is locked.", "send", "Agree."]
  expect answer_to(lines) == "- The door is locked. The lock needs a key."
  expect answer_to(lines + ["agree"]) == nothing_on_offer
  expect answer_to(lines + [""]).contains("In fact I never got him out at all.")
}

test "agreeing to a hint is the same as typing it on one line" {
  hint = "There is a block of ice. The puddle is by the door. There is some string. There is a candlestick."
  lines: List<Str> = ["The door is bolted.", "hint"]
  expect answer_to(lines) == "- Between ourselves, try adding: \"{hint}\""
  then: List<Str> = each([], [""], ["undo"], ["undo", "look"], ["It is in the corner."])
  expect answer_to(lines + ["agree"] + then) == answer_to(lines + [hint] + then)
}

test "an offer stands while the room is the same" {
  lines: List<Str> = ["The door is bolted.", "There is a door.", "hint"]
  between: List<Str> = each(
    ["Nobody has a key."],
    ["The door is bolted."],
    ["The bolt is iron.", "undo"],
    ["look", "help"],
    ["send"],
  )
  expect answer_to(lines + between + ["agree"]) == answer_to(lines + ["agree"])
  expect answer_to(lines + ["agree"]).contains("The candlestick is on the floor.")
}

test "any change to the room withdraws an offer for good, even one that doesn't show" {
  between: List<Str> = each(
    ["There is a window."],
    ["There is a window.", "undo"],
    ["The door has no keyhole."],
    ["undo"],
    ["new", "The door is bolted."],
  )
  expect answer_to(["The door is bolted.", "hint"] + between + ["agree"]) == nothing_on_offer
}

test "a later offer replaces an earlier one, but a riddle doesn't" {
  room = "The door is latched. There is ice. The puddle is by the door. There is string and a gap."
  expect answer_to(["The door is latched.", "hint", "send", "agree"]) == "- Nobody heard a sound."
  expect answer_to(["The door is latched.", "send", "hint", "agree"]).contains("The puddle is by")
  expect answer_to([room, "hint"]).contains("A key left in the lock")
  expect answer_to([room, "send", "hint", "agree"]) == "- Nobody heard a sound."
}

const needless = "- It needs nothing. Send it."
const methods_listed = "- I can rewrite for lever, ropeway, step, latch, barricade or bolt."
fn offer_of(sentences: Str) -> Text { "- For a last chapter, try: \"{sentences}\"" }

test "out of ideas, she mentions both the hint and the rewrite" {
  expect answer_to(["The door is bolted.", "send"]).ends_with(
    `P.S. Give him something to work with. If you must, ask me for a "hint", or for a "rewrite".`
  )
}

test "a P.S. that's enough is the rewrite, and then the room needs nothing" {
  lines: List<Str> = ["The door is latched. {thawed}", "rewrite"]
  expect answer_to(lines) == offer_of("Nobody heard a sound.")
  expect answer_to(lines + ["look"]) == answer_to([lines[0], "look"])
  expect answer_to(lines + ["agree"]) == "- Nobody heard a sound."
  expect answer_to(lines + ["agree", "rewrite"]) == needless
  expect answer_to(lines + ["agree", "rewrite", "send"]).contains("I had taken the ice for a mere")
  expect answer_to(lines + ["agree", "send", "rewrite latch"]) == needless
  expect answer_to(lines + ["agree", "send", "rewrite"]) != needless
}

test "otherwise a hint that's enough is the rewrite, without its idle sentences" {
  lines: List<Str> = ["The door is bolted. {thawed}", "hint", "rewrite bolt"]
  expect answer_to(lines[..2]).contains(`"The puddle is by the door. There is some string.`)
  expect answer_to(lines) == offer_of("There is some string. There is a candlestick.")

  agreed = lines + ["send", "agree"]
  expect answer_to(agreed) == "- The string is on the floor. - The candlestick is on the floor."
  expect answer_to(agreed + [""]).contains("I have drawn this one out twice on my blotter")
  expect answer_to(agreed + ["", "undo"])
    == `- Taken back: "There is some string. There is a candlestick." - Cut: the string. - Cut: the candlestick.`
  expect answer_to(agreed + ["", "undo", "agree"]) == nothing_on_offer
}

test "a rewrite is for the method that's named, whatever the capitals" {
  (room, command, sentences, remark) = each(
    (
      "{locked} The key is on the table. There is a gap under the door.",
      "REWRITE Ropeway.",
      "There is some string.",
      "a small aerial railway",
    ),
    (
      "The wardrobe is against the door. {thawed}",
      "rewrite barricade",
      "The door opens inwards.",
      "furniture that moves in the night",
    ),
    (
      "{locked} The key is in the lock. There is string.",
      "rewrite  lever",
      "There is a hairpin. There is a gap under the door.",
      "a key that turns itself",
    ),
  )
  expect answer_to([room, command]) == offer_of(sentences)
  expect answer_to([room, command, "rewrite string", "agree", "send"]).contains(remark)

  asked: List<Str> = [room, command]
  change: List<Str> = each(["There is a window."], ["There is a window.", "undo"], ["new"])
  expect answer_to(asked + change + ["agree"]) == nothing_on_offer
}

test "with any other words after 'rewrite', she lists the methods" {
  command = each("rewrite the butler", "rewrite string", "rewrite bolt now", "Rewrite, please.")
  expect answer_to(["The door is bolted.", command]) == methods_listed
}

test "asking for a rewrite counts as no draft and no method found" {
  room = each("The door is latched. {thawed}", ropeway)
  expect answer_to([room, "rewrite", "rewrite latch", ""]) == answer_to([room, ""])
  expect answer_to([room, "", "rewrite", ""]) == ""
}

test "with all six methods found, a plain rewrite is a hint" {
  var session = Session { discoveries: Trick.all.filter(trick => trick.is_ingenious()) }
  _ = session.answer(each("The door is bolted.", ropeway))
  expect session.answer("rewrite")
    == ["  - You have had everything that I know. Go outside. Use the door."]
}

test "the same room gets the same rewrite, whatever was last spoken of" {
  room = "The back door is locked. The window is latched. There is a key and a chair."
  command = "rewrite {each("", "lever", "ropeway", "step", "latch", "barricade", "bolt")}"
  offer = answer_to([room, command])
  expect offer.starts_with("- For a last chapter")
  for aside in ["There is a window.", "The key is on the floor.", "send", "hint", "rewrite step"] {
    expect answer_to([room, aside, command]) == offer
  }
}

test "rewrite, agree and send find all six methods, one after another" {
  var session = Session.new()
  _ = session.answer(each("", "The door is locked.", "There is a window, a poker and an owl."))
  for found in 1..=6 {
    _ = session.answer("rewrite")
    expect not session.answer("agree").join(" ").contains("Not taken")
    _ = session.answer("")
    expect session.discoveries.size == found
  }
}

test "help gives both commands and the methods' names" {
  word = each("rewrite", "agree", "lever", "ropeway", "step", "latch", "barricade", "bolt")
  expect answer_to(["help"]).cut_text("Commands:").1?.contains(word) == true
}

test "a renaming that's refused, or that isn't one, leaves the room and the offer" {
  room = "The door is locked. There is a back door. There are two keys."
  (sentence, objection) = each(
    ("Call the piano the grand piano", "You haven't mentioned one."),
    ("Call the key the spare key", "Which key: is that the first key or the second key?"),
    ("Call the door the hatch", `Keep "door" as the main word, please.`),
    ("Call the door the back door", "You have one of that name already."),
  )
  expect answer_to([room, "{sentence}."]) == "- Not taken: \"{sentence}\". {objection}"

  same = "Call the back door the back door."
  expect answer_to([room, same]) == "- That changes nothing."
  expect answer_to([room, sentence, same, "look"]) == answer_to([room, "look"])
  expect answer_to([room, "send", sentence, same, "agree"]) == "- The back door is locked."
}

test "a new name withdraws an offer" {
  expect answer_to(["The door is locked.", "send", "Call the door the hall door.", "agree"])
    == nothing_on_offer
}

test "help gives the sentence that renames" {
  expect answer_to(["help"]).contains("Call the new door the garden door.")
}

test "but he doesn't say that the narrow chimney was narrow" {
  expect answer_to([ropeway, "The chimney is narrow. Call it the narrow chimney.", "send"])
    .contains("The chimney was narrow.")
}

test "he doesn't carry the lamp away from the armchair that's by it" {
  room = """
    There is a skylight. The lamp is on the table.
    The armchair is by the lamp. The armchair is nailed down.
    """
  expect answer_to(room.lines() + ["send"]).contains("I have not found a way")

  speech = answer_to(room.lines() + ["There is ice. There is a puddle.", "send"])
  expect speech.contains("He took the ice and put the ice by the skylight.")
  expect speech.contains("found 1 of the 6")
}

test "the full stop of 'Dr.' doesn't end the sentence" {
  lines: List<Str> = [
    "The key is on Dr. Black's desk.",
    "Mrs. Peacock's hairpin is outside. The door is locked.",
    "Remove Mrs. Peacock's hairpin.",
  ]
  expect answer_to(lines[..1])
    == "- The key is on the dr black's desk. - The dr black's desk is heavy."
  expect answer_to(lines[..2]) == "- The mrs peacock's hairpin is outside. - The door is locked."
  expect answer_to(lines) == "- Cut: the mrs peacock's hairpin."
}

test "a title means the same with its full stop as without" {
  title = each("Mr", "Mrs", "Ms", "Dr", "dr", "MRS")
  room = "There is a door. {title} Black's pin is outside."
  for line in [
    "X Black's desk is locked. There is a window",
    "The key is on X Black's desk, and X White's cord is outside!",
    `There is a door;"X Black's pin" is in the corner.`,
    "Call the door the X Black door",
    "Remove X Black's pin.",
    "The ex-X White's key is gone",
    "The key is by the X",
  ] {
    for spelling in ["{title}. ", "{title}."] {
      dotted = line.replace("X ", spelling).replace("X", spelling)
      for sequel in [List<Str>(), ["There is an owl", "undo", "look"]] {
        expect answer_to([room[..], dotted[..]] + sequel)
          == answer_to([room[..], line.replace("X", title)[..]] + sequel)
      }
    }
  }
}

test "any other full stop ends a sentence, and a refusal quotes the whole of one" {
  word = each("arms", "items", "cdr", "1ms", "réms", "drs", "m")
  expect answer_to(["The key is by the {word}. The door is locked."])
    .contains("- The door is locked.")
  expect answer_to(["Dr. Black barks. There is a door."])
    == `- The door is shut. - Not taken: "Dr. Black barks". I can't find a verb that I know.`
}

test "she takes her own offer when one of its sentences ends in a title" {
  room = "The door of dr is latched"
  expect answer_to([room, "hint"]).contains("by the door of dr")
  expect answer_to([room, "hint", "agree", "send"]).contains("THE LAST CHAPTER")
}
