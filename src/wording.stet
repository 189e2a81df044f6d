// Splits a sentence into words, and puts each idea in one standard way.
import unicode
import ./punctuation { ends_with_a_title }
import ./room { Room }
import ./words { Objection }

// Other ways to say the same, which are replaced in this order.
const rewordings: List<(Text, Text)> = [
  ("the block of ice", "the ice"),
  ("the ice has melted", "there is ice and there is a puddle"),
  ("the ice is melted", "there is ice and there is a puddle"),
  ("the ice is gone", "there is ice and there is a puddle"),
  ("the floor is wet", "there is a puddle"),
  ("cannot be opened", "is sealed"),
  ("can't be opened", "is sealed"),
  ("wedged under the door handle", "against the door"),
  ("gap underneath", "gap"),
  ("before it melted", ""),
  ("pool of water", "puddle"),
  ("puddle of water", "puddle"),
  ("ice block", "ice"),
  ("flat iron", "flatiron"),
  ("there's", "there is"),
  ("it's", "it is"),
  ("isn't", "is not"),
  ("aren't", "is not"),
  ("wasn't", "is not"),
  ("doesn't", "does not"),
  ("don't", "does not"),
  ("do not", "does not"),
  ("are", "is"),
  ("was", "is"),
  ("were", "is"),
  ("lies", "is"),
  ("lie", "is"),
  ("stands", "is"),
  ("sits", "is"),
  ("rests", "is"),
  ("hangs", "is"),
  ("is found", "is"),
  ("is still", "is"),
  ("is now", "is"),
  ("is also", "is"),
  ("too", ""),
  ("very", ""),
  ("only", ""),
  ("lying", ""),
  ("standing", ""),
  ("for a man", ""),
  ("to climb", ""),
  ("have", "has"),
  ("had", "has"),
  ("contains", "has"),
  ("carries", "has"),
  ("unlocks", "fits"),
  ("does not unlock", "fits not"),
  ("does not has a", "has no"),
  ("does not has any", "has no"),
  ("is not any", "is no"),
  ("does not fit", "fits not"),
  ("fit", "fits"),
  ("does not need", "needs not"),
  ("need", "needs"),
  ("an", "a"),
  ("all the", "every"),
  ("all", "every"),
  ("both", "every"),
  ("each", "every"),
  ("from the inside", ""),
  ("on the inside", ""),
  ("from inside", ""),
  ("from within", ""),
  ("of the room", ""),
  ("on the floor by", "by"),
  ("on the floor under", "under"),
  ("in the thief's pocket", "missing"),
  ("in his pocket", "missing"),
  ("with the thief", "missing"),
  ("gone", "missing"),
  ("in the hall", "outside"),
  ("in the garden", "outside"),
  ("outside the room", "outside"),
  ("in the centre", "in the middle"),
  ("in a corner", "in the corner"),
  ("inward", "inwards"),
  ("outward", "outwards"),
  ("latch is down", "latch is latched"),
  ("bolt is shot", "bolt is bolted"),
  ("letter box", "letterbox"),
  ("key hole", "keyhole"),
  ("made of", ""),
  ("no one", "nobody"),
  ("no-one", "nobody"),
  ("no one's", "nobody's"),
  ("without a", "with no"),
  ("there is not another", "there is no other"),
]

// How many things a verb agrees with. "Had" doesn't say.
pub type Number = one | several | either

// Every verb is reworded as a singular, so any other gets one of these marks before it.
pub table number_marked_by(word: Str) -> Number? {
  "+"  => :several
  "?"  => :either
  else => none
}

fn with_numbers_marked(all: [Text]) -> List<Text> {
  var marked = List<Text>()
  for at, word in all {
    mark = match all[at..] {
      ["are" | "were" | "aren't" | "lie" | "have" | "fit" | "need" | "don't", ..] => "+"
      ["do", "not", ..] => "+"
      ["had", ..] | ["cannot" | "can't", "be", "opened", ..] => "?"
      else => ""
    }

    // In "does not have", it's "does" that agrees.
    follows_not = marked.last() is some("not" | "doesn't" | "don't")
    if not mark.is_empty() and not follows_not { marked.push(mark) }
    marked.push(word)
  }

  marked
}

// Splits a sentence into lower-case words, commas and marks, with each idea put in one standard
// way.
pub fn split(sentence: Str, room: Room, keeps_only: Bool = false) -> List<Text> {
  plain = unicode.lower(sentence).replace("’", "'").replace("\"", " ").replace(",", " , ")
  undotted = plain.split('.').map(part => part + if ends_with_a_title(part) { " " } else { "." })
  var all = List<Text>()
  for word in undotted.join("").trim_suffix(".").words() {
    if word != "," and not word.chars.all(is_spelled_with) {
      fail Objection { message: "I can't make out \"{word}\"." }
    }

    all.push(word)
  }

  // Each word has a space of its own on both sides, so that neighbors can both be replaced.
  var text = " {with_numbers_marked(all).join("  ")} "
  for (phrase, standard) in rewordings {
    if not (keeps_only and phrase == "only") { text = reworded(text, phrase, standard, room) }
  }

  text.words().map(word => Text(word))
}

fn reworded(text: Str, phrase: Str, standard: Str, room: Room) -> Text {
  var done = "", rest = text
  loop {
    (before, after) = rest.cut_text(spaced(phrase))
    rest = after else return done + before
    is_in_a_name = name_endings(phrase, room).any(ending => rest.starts_with(spaced(ending)))
    done += before + spaced(if is_in_a_name { phrase } else { standard })
  }
}

// What would turn the end of a phrase into a thing's name, as "door" does for "in the garden" if
// the room has a garden door.
pub fn name_endings(phrase: Str, room: Room) -> List<Text> {
  (_, some(beginning)) = phrase.cut_text("the ") else return []
  prefix = "{beginning} "
  room.things.filter_map(thing => thing.name.strip_prefix(prefix).map(ending => Text(ending)))
}

// "Hidden" names a thing in "a hidden door", and adds nothing in "the key is hidden in the vase".
pub fn without_idle_hidden(all: [Text]) -> List<Text> {
  var kept = List<Text>()
  for at, word in all {
    if word != "hidden" or leads_to_a_noun(all[at + 1..]) { kept.push(word) }
  }

  kept
}

fn leads_to_a_noun(all: [Text]) -> Bool {
  // These settle nothing, since a window may be "hidden high up", or be "a hidden high window".
  undecided = match all {
    ["out", "of", "reach", ..] => 3
    ["high", "up", ..] => 2
    ["high" | "low" | "left", ..] => 1
    else => 0
  }

  next = all.get(undecided) else return false
  not words.ends_a_name(next)
    and not words.numbers.has(next)
    and next is not ("missing" | "here" | "anywhere" | "away" | "somewhere" | "his" | "its" | "it")
}

fn spaced(phrase: Str) -> Text {
  if phrase.is_empty() { "" } else { " {phrase.replace(" ", "  ")} " }
}

fn is_spelled_with(letter: Char) -> Bool {
  unicode.is_letter(letter) or letter.is_digit() or letter is '-' | '\''
}

test "a sentence is put into standard words" {
  expect split("There’s an  OAK door, with a bolt", Room {}).join(" ")
    == "there is a oak door , with a bolt"
  expect split("The windows aren't too, too small", Room {}).join(" ")
    == "the windows + is not , small"
  expect split("a key (brass)", Room {}) fails Objection { .. }
}
