// The session's last answer, as one line.
fn answer_to(lines: [Str]) -> Text {
  var session = Session.new(), answer = List<Text>()
  for line in lines { answer = session.answer(line) }
  answer.join(" ").words().list().join(" ")
}

const ropeway = "The door is locked. The lock needs a key. The key is on the table. There is a ventilator and a string."

test "an ingenious method comes as the detective's speech" {
  answer = answer_to([ropeway, "send"])
  expect answer.contains("The door was locked. The key was on the table.")
  expect answer.contains("hauled it in like washing, and shook it loose on the table")
  expect answer.contains("found 1 of the")
}

test "there's no speech while a dull method is left" {
  answer = answer_to([
    ropeway,
    each("There is a window.", "There is a poker.", "The lock is a spring lock."),
    "send",
  ])
  expect answer.contains("the reader asleep") and not answer.contains("detective")
}

test "she notices a revision that makes no difference" {
  expect answer_to(["There is a door.", "", "There is an owl.", ""])
    .contains("the same method as before")
}

test "a blank line only sends what's new" { expect answer_to(["There is a door.", "", ""]) == "" }
