// The P.S., `hint` and `rewrite`, and what `agree` then writes.
import ./helpers { answer_to, expect_game, locked, ropeway, thawed }

const nothing_on_offer = "- I have nothing on offer."

test "agreeing to a P.S. takes it, once" {
  expect answer_to(["agree"]) == nothing_on_offer
  lines: List<Str> = ["The door is locked.", "send", "Agree."]
  expect answer_to(lines) == "- The door is locked. The lock needs a key."
  expect answer_to(lines + ["agree"]) == nothing_on_offer
  expect answer_to(lines + [""]).contains("In fact I never got him out at all.")
}

test "agreeing to a hint is the same as typing it on one line" {
  hint = "There is a block of ice. The puddle is by the door. There is some string. There is a candlestick."
  lines: List<Str> = ["The door is bolted.", "hint"]
  expect answer_to(lines) == "- Between ourselves, try adding: \"{hint}\""
  then: List<Str> = each([], [""], ["undo"], ["undo", "look"], ["It is in the corner."])
  expect answer_to(lines + ["agree"] + then) == answer_to(lines + [hint] + then)
}

test "a riddle is no offer, and a hint that's agreed to is one line to undo" {
  expect_game([
    ("There is a door.", "- The door is shut."),
    (
      "hint",
      "- A key left in the lock has a hole in its bow. A hairpin would go through that, and some string under the door.",
    ),
    ("agree", "- I have nothing on offer."),
    ("The door is latched.", "- The door is latched."),
    (
      "hint",
      `- Between ourselves, try adding: "There is a block of ice. The puddle is by the door. Nobody heard a sound."`,
    ),
    (
      "agree",
      "- The ice was on the floor before it melted. - The puddle is by the door. - Nobody heard a sound.",
    ),
    (
      "undo",
      `- Taken back: "There is a block of ice. The puddle is by the door. Nobody heard a sound." - Cut: the ice. - Cut: the puddle. - Somebody heard a noise.`,
    ),
    ("undo", `- Taken back: "The door is latched." - The door is shut.`),
    ("undo", `- Taken back: "There is a door." - Cut: the door.`),
    ("undo", "- There's nothing to take back."),
  ])
}

test "she takes her own offer when one of its sentences ends in a title" {
  room = "The door of dr is latched"
  expect answer_to([room, "hint"]).contains("by the door of dr")
  expect answer_to([room, "hint", "agree", "send"]).contains("THE LAST CHAPTER")
}

test "a P.S. that ends in a title has a full stop all the same" {
  lines: List<Str> = ["{locked} The door has a gap. There is a key and a desk of dr", "send"]
  expect answer_to(lines).ends_with(`P.S. You might try: "The key is on the desk of dr."`)
  expect answer_to(lines + ["agree"]) == "- The key is on the desk of dr."
}

test "an offer stands while the room is the same" {
  lines: List<Str> = ["The door is bolted.", "There is a door.", "hint"]
  between: List<Str> = each(
    ["Nobody has a key."],
    ["The door is bolted."],
    ["The bolt is iron.", "undo"],
    ["look", "help"],
    ["send"],
  )
  expect answer_to(lines + between + ["agree"]) == answer_to(lines + ["agree"])
  expect answer_to(lines + ["agree"]).contains("The candlestick is on the floor.")
}

test "a renaming that's refused, or that isn't one, leaves the room and the offer" {
  room = "The door is locked. There is a back door. There are two keys."
  (sentence, objection) = each(
    ("Call the piano the grand piano", "You haven't mentioned one."),
    ("Call the key the spare key", "Which key: is that the first key or the second key?"),
    ("Call the door the hatch", `Keep "door" as the main word, please.`),
    ("Call the door the back door", "You have one of that name already."),
  )
  expect answer_to([room, "{sentence}."]) == "- Not taken: \"{sentence}\". {objection}"

  same = "Call the back door the back door."
  expect answer_to([room, same]) == "- That changes nothing."
  expect answer_to([room, sentence, same, "look"]) == answer_to([room, "look"])
  expect answer_to([room, "send", sentence, same, "agree"]) == "- The back door is locked."
}

test "any change to the room withdraws an offer for good, even one that doesn't show" {
  between: List<Str> = each(
    ["There is a window."],
    ["There is a window.", "undo"],
    ["The door has no keyhole."],
    ["undo"],
    ["new", "The door is bolted."],
  )
  expect answer_to(["The door is bolted.", "hint"] + between + ["agree"]) == nothing_on_offer
}

test "a new name withdraws an offer" {
  expect answer_to(["The door is locked.", "send", "Call the door the hall door.", "agree"])
    == nothing_on_offer
}

test "a later offer replaces an earlier one, but a riddle doesn't" {
  room = "The door is latched. There is ice. The puddle is by the door. There is string and a gap."
  expect answer_to(["The door is latched.", "hint", "send", "agree"]) == "- Nobody heard a sound."
  expect answer_to(["The door is latched.", "send", "hint", "agree"]).contains("The puddle is by")
  expect answer_to([room, "hint"]).contains("A key left in the lock")
  expect answer_to([room, "send", "hint", "agree"]) == "- Nobody heard a sound."
}

const needless = "- It needs nothing. Send it."

const methods_listed = "- I can rewrite for lever, ropeway, step, latch, barricade or bolt."

fn offer_of(sentences: Str) -> Text { "- For a last chapter, try: \"{sentences}\"" }

test "a P.S. that's enough is the rewrite, and then the room needs nothing" {
  lines: List<Str> = ["The door is latched. {thawed}", "rewrite"]
  expect answer_to(lines) == offer_of("Nobody heard a sound.")
  expect answer_to(lines + ["look"]) == answer_to([lines[0], "look"])
  expect answer_to(lines + ["agree"]) == "- Nobody heard a sound."
  expect answer_to(lines + ["agree", "rewrite"]) == needless
  expect answer_to(lines + ["agree", "rewrite", "send"]).contains("I had taken the ice for a mere")
  expect answer_to(lines + ["agree", "send", "rewrite latch"]) == needless
  expect answer_to(lines + ["agree", "send", "rewrite"]) != needless
}

test "otherwise a hint that's enough is the rewrite, without its idle sentences" {
  lines: List<Str> = ["The door is bolted. {thawed}", "hint", "rewrite bolt"]
  expect answer_to(lines[..2]).contains(`"The puddle is by the door. There is some string.`)
  expect answer_to(lines) == offer_of("There is some string. There is a candlestick.")

  agreed = lines + ["send", "agree"]
  expect answer_to(agreed) == "- The string is on the floor. - The candlestick is on the floor."
  expect answer_to(agreed + [""]).contains("I have drawn this one out twice on my blotter")
  expect answer_to(agreed + ["", "undo"])
    == `- Taken back: "There is some string. There is a candlestick." - Cut: the string. - Cut: the candlestick.`
  expect answer_to(agreed + ["", "undo", "agree"]) == nothing_on_offer
}

test "a rewrite is for the method that's named, whatever the capitals" {
  (room, command, sentences, remark) = each(
    (
      "{locked} The key is on the table. There is a gap under the door.",
      "REWRITE Ropeway.",
      "There is some string.",
      "a small aerial railway",
    ),
    (
      "The wardrobe is against the door. {thawed}",
      "rewrite barricade",
      "The door opens inwards.",
      "furniture that moves in the night",
    ),
    (
      "{locked} The key is in the lock. There is string.",
      "rewrite  lever",
      "There is a hairpin. There is a gap under the door.",
      "a key that turns itself",
    ),
  )
  expect answer_to([room, command]) == offer_of(sentences)
  expect answer_to([room, command, "rewrite string", "agree", "send"]).contains(remark)

  asked: List<Str> = [room, command]
  change: List<Str> = each(["There is a window."], ["There is a window.", "undo"], ["new"])
  expect answer_to(asked + change + ["agree"]) == nothing_on_offer
}

test "with any other words after 'rewrite', she lists the methods" {
  command = each("rewrite the butler", "rewrite string", "rewrite bolt now", "Rewrite, please.")
  expect answer_to(["The door is bolted.", command]) == methods_listed
}

test "asking for a rewrite counts as no draft and no method found" {
  room = each("The door is latched. {thawed}", ropeway)
  expect answer_to([room, "rewrite", "rewrite latch", ""]) == answer_to([room, ""])
  expect answer_to([room, "", "rewrite", ""]) == ""
}

test "the same room gets the same rewrite, whatever was last spoken of" {
  room = "The back door is locked. The window is latched. There is a key and a chair."
  command = "rewrite {each("", "lever", "ropeway", "step", "latch", "barricade", "bolt")}"
  offer = answer_to([room, command])
  expect offer.starts_with("- For a last chapter")
  for aside in ["There is a window.", "The key is on the floor.", "send", "hint", "rewrite step"] {
    expect answer_to([room, aside, command]) == offer
  }
}
