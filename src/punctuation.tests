// Where a sentence ends.
import ./helpers { answer_to }

test "the full stop of 'Dr.' doesn't end the sentence" {
  lines: List<Str> = [
    "The key is on Dr. Black's desk.",
    "Mrs. Peacock's hairpin is outside. The door is locked.",
    "Remove Mrs. Peacock's hairpin.",
  ]
  expect answer_to(lines[..1])
    == "- The key is on the dr black's desk. - The dr black's desk is heavy."
  expect answer_to(lines[..2]) == "- The mrs peacock's hairpin is outside. - The door is locked."
  expect answer_to(lines) == "- Cut: the mrs peacock's hairpin."
}

test "a title means the same with its full stop as without" {
  title = each("Mr", "Mrs", "Ms", "Dr", "dr", "MRS")
  room = "There is a door. {title} Black's pin is outside."
  for line in [
    "X Black's desk is locked. There is a window",
    "The key is on X Black's desk, and X White's cord is outside!",
    `There is a door;"X Black's pin" is in the corner.`,
    "Call the door the X Black door",
    "Remove X Black's pin.",
    "The ex-X White's key is gone",
    "The key is by the X",
  ] {
    for spelling in ["{title}. ", "{title}."] {
      dotted = line.replace("X ", spelling).replace("X", spelling)
      for sequel in [List<Str>(), ["There is an owl", "undo", "look"]] {
        expect answer_to([room[..], dotted[..]] + sequel)
          == answer_to([room[..], line.replace("X", title)[..]] + sequel)
      }
    }
  }
}

test "any other full stop ends a sentence, and a refusal quotes the whole of one" {
  word = each("arms", "items", "cdr", "1ms", "réms", "drs", "m")
  expect answer_to(["The key is by the {word}. The door is locked."])
    .contains("- The door is locked.")
  expect answer_to(["Dr. Black barks. There is a door."])
    == `- The door is shut. - Not taken: "Dr. Black barks". I can't find a verb that I know.`
}
