// What several files of tests share.
import random
import ./describe
import ./manuscript { Manuscript }
import ./referee { Escape }
import ./room { Room, Thing }
import ./search
import ./session { Session }

pub const locked = "The door is locked. The lock needs a key."
pub const ropeway = "{locked} The key is on the table. There is a ventilator and a string."
pub const thawed = "There is a block of ice. There is a puddle by the door."

// The manuscript with some more sentences in it. This fails if she refuses one.
pub fn written(text: Str, take manuscript: Manuscript = Manuscript.new()) -> Manuscript {
  for sentence in text.split('.') {
    if not sentence.is_blank() { manuscript.write(sentence) }
  }

  manuscript
}

// What `look` would then show.
pub fn scene(text: Str, take manuscript: Manuscript = Manuscript.new()) -> Text {
  describe.scene(written(text, manuscript).room).join(" ")
}

// The same, or her objection to the first sentence that she refuses.
pub fn reply(take manuscript: Manuscript, text: Str) -> Text {
  scene(text, manuscript) catch objection { objection.message }
}

// The room after one more sentence, or why that was refused.
pub type Outcome = taken(Room) | refused(Text)

pub fn outcome(take manuscript: Manuscript, sentence: Str) -> Outcome {
  manuscript.write(sentence) catch objection { return :refused(objection.message) }
  :taken(manuscript.room)
}

// A new session's last answer, as one line.
pub fn answer_to(lines: [Str]) -> Text {
  var session = Session.new(), answer = List<Text>()
  for line in lines { answer = session.answer(line) }
  answer.join(" ").words().list().join(" ")
}

// Plays each line in a new session, and expects its answer.
pub fn expect_game(turns: [(Str, Str)]) {
  lines = turns.map(((line, _)) => line)
  for at, (line, answer) in turns {
    expect (line, answer_to(lines[..=at])) == (line, Text(answer))
  }
}

pub fn escape_from(room: Room) -> Escape? {
  match search.dullest_escape(room) {
    :escape(escape) => escape
    :out_of_ideas(_) => none
    :out_of_time => panic("a small room took all afternoon")
  }
}

pub fn pick<T: Copy>(edit rng: random.Rng, choices: [T]) -> T {
  copy choices[rng.below(choices.size)]
}

pub fn split_at_commas(text: Str) -> List<Text> { text.split(',').map(part => Text(part.trim())) }

// The descriptions that mean open, shut, fastened, barred or sealed.
pub const states: List<Text> = [
  "open", "ajar", "wide open", "shut", "closed", "locked", "unlocked", "bolted", "unbolted",
  "latched", "unlatched", "barred", "sealed", "nailed shut", "painted shut", "blocked",
  "bricked up", "boarded up",
]

// Every description that she knows after "is".
pub const descriptions: List<Text> = states + [
  "narrow", "small", "tiny", "wide", "large", "big", "high", "high up", "out of reach", "low",
  "heavy", "light", "fixed", "nailed down", "screwed down", "rickety", "flimsy", "sturdy",
  "brass", "wooden", "iron", "steel", "mortice", "spring", "a deadlock", "a mortice lock",
  "a spring lock",
]

// Ways to give a thing a place.
pub const spots: List<Text> = [
  "on the table", "in the vase", "under the chair", "behind the desk", "by the door",
  "in the corner", "in the middle", "in the lock", "outside", "on the floor", "in the room",
  "in the study",
]

// The ways to write a description before a noun.
pub fn spellings(description: Str) -> List<Text> {
  spaced = description.trim_prefix("a ")
  [Text(spaced), spaced.replace(" ", "-")]
}

pub fn unnamed(room: Room) -> List<Thing> { room.things.map(thing => Thing { ..thing, name: "" }) }

// Each has an X for the name of a thing.
pub const ways_to_speak_of_it: List<Text> = [
  "The X is locked",
  "The X is in the corner",
  "There is a X",
  "Remove the X",
  "The thief has the X",
  "The X has no keyhole",
  "The lock of the X needs a key",
  "There is a gap under the X",
  "There is a keyhole in the X",
  "The bent nail is in the X",
  "The bent nail is on the X",
  "The puddle is by the X",
  "The old bed is against the X",
  "The old latchkey does not fit the X",
]

// Each is a list of alternatives, of which a random room gets one.
const furnishings: List<List<Text>> = [
  [
    "The door is locked",
    "The door is bolted",
    "The door is latched",
    "The door is locked and bolted",
    "The door is bolted and latched",
    "The chair is against the door",
    "There is a skylight",
    "The skylight is latched",
    "The window is bolted",
  ],
  ["", "The lock needs a key", "The lock needs a key", "The bolt is brass"],
  ["", "The door opens inwards", "The door opens inwards"],
  ["", "Nobody heard a sound", "Nobody heard a sound"],
  [
    "",
    "",
    "It has a gap",
    "The door has a gap",
    "The door has a keyhole",
    "The door has a letterbox",
  ],
  [
    "",
    "",
    "",
    "There is a ventilator",
    "The window is barred and latched",
    "The window is narrow and open",
    "The chimney is narrow",
    "The transom is latched",
  ],
  [
    "",
    "There is a key",
    "The key is in the lock",
    "The key is on the table",
    "The key is outside",
    "The thief has a key",
    "The key is under the chair",
  ],
  ["", "There is some string", "The thief has some string", "The string is by the door"],
  [
    "",
    "There is ice and a puddle",
    "There is ice. The puddle is by the door",
    "There is ice",
    "The ice is in the corner. The puddle is under the skylight",
  ],
  [
    "",
    "There is a hairpin",
    "There is a candlestick",
    "There is a poker",
    "The thief has a magnet",
    "The tweezers are on the table",
    "There is a chair",
    "The thief has a spare key",
    "The stool is by the door",
  ],
]

// A random room, leaving out whichever sentences contradict the earlier ones.
pub fn random_manuscript(seed: Int) -> Manuscript {
  var rng = random.new(seed), manuscript = Manuscript.new()
  for alternatives in furnishings {
    for sentence in pick(edit rng, alternatives).split('.') {
      manuscript.write(sentence) catch _ {}
    }
  }

  manuscript
}
