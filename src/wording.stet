// Splits a sentence into words, and puts each idea in one standard way.
import unicode
import ./punctuation { ends_with_a_title }
import ./room { Room }
import ./words { Objection }

// How many things a verb agrees with. "Had" doesn't say.
pub type Number = one | several | either

// A word in lower case, or a comma. Every verb is reworded as a singular, and so it keeps here the
// number that it was written with.
pub data Word { text: Text, number: Number = :one }

pub fn Word.is_verb(self) -> Bool { words.is_verb(@text) }

pub fn Word.is_connective(self) -> Bool { words.is_connective(@text) }

// The "does" that was "don't" is known for a verb by its number.
pub fn Word.ends_a_name(self) -> Bool { @number != :one or words.ends_a_name(@text) }

pub fn spelled(all: [Word]) -> Text {
  var text = ""
  text.reserve(all.sum(word => word.text.size + 1))
  for at, word in all {
    if at > 0 { text.push(' ') }
    text.add(word.text)
  }

  text
}

pub fn begins_with(all: [Word], phrase: Str) -> Bool {
  var at = 0
  for text in phrase.words() {
    if at == all.size or all[at].text != text { return false }
    at += 1
  }

  true
}

type Rewording { phrase: List<Text>, standard: List<Text> }

fn Rewording.of(pair: (Str, Str)) -> Rewording {
  Rewording { phrase: texts_in(pair.0), standard: texts_in(pair.1) }
}

fn texts_in(phrase: Str) -> List<Text> { phrase.words().map(word => Text(word)) }

// Other ways to say the same, which are replaced in this order. An "only" gets in the way of these.
const first_rewordings: List<Rewording> = [
  ("the block of ice", "the ice"),
  ("the ice has melted", "there is ice and there is a puddle"),
  ("the ice is melted", "there is ice and there is a puddle"),
  ("the ice is gone", "there is ice and there is a puddle"),
  ("the floor is wet", "there is a puddle"),
  ("cannot be opened", "is sealed"),
  ("can't be opened", "is sealed"),
  ("wedged under the door handle", "against the door"),
  ("gap underneath", "gap"),
  ("before it melted", ""),
  ("pool of water", "puddle"),
  ("puddle of water", "puddle"),
  ("ice block", "ice"),
  ("flat iron", "flatiron"),
  ("there's", "there is"),
  ("it's", "it is"),
  ("isn't", "is not"),
  ("aren't", "is not"),
  ("wasn't", "is not"),
  ("doesn't", "does not"),
  ("don't", "does not"),
  ("do not", "does not"),
  ("are", "is"),
  ("was", "is"),
  ("were", "is"),
  ("lies", "is"),
  ("lie", "is"),
  ("stands", "is"),
  ("sits", "is"),
  ("rests", "is"),
  ("hangs", "is"),
  ("is found", "is"),
  ("is still", "is"),
  ("is now", "is"),
  ("is also", "is"),
  ("too", ""),
  ("very", ""),
].map(pair => Rewording.of(pair))

// These come after the grammar has had its chance to drop "only".
const last_rewordings: List<Rewording> = [
  ("lying", ""),
  ("standing", ""),
  ("for a man", ""),
  ("to climb", ""),
  ("have", "has"),
  ("had", "has"),
  ("contains", "has"),
  ("carries", "has"),
  ("unlocks", "fits"),
  ("does not unlock", "fits not"),
  ("does not has a", "has no"),
  ("does not has any", "has no"),
  ("is not any", "is no"),
  ("does not fit", "fits not"),
  ("fit", "fits"),
  ("does not need", "needs not"),
  ("need", "needs"),
  ("an", "a"),
  ("all the", "every"),
  ("all", "every"),
  ("both", "every"),
  ("each", "every"),
  ("from the inside", ""),
  ("on the inside", ""),
  ("from inside", ""),
  ("from within", ""),
  ("of the room", ""),
  ("on the floor by", "by"),
  ("on the floor under", "under"),
  ("in the thief's pocket", "missing"),
  ("in his pocket", "missing"),
  ("with the thief", "missing"),
  ("gone", "missing"),
  ("in the hall", "outside"),
  ("in the garden", "outside"),
  ("outside the room", "outside"),
  ("in the centre", "in the middle"),
  ("in a corner", "in the corner"),
  ("inward", "inwards"),
  ("outward", "outwards"),
  ("latch is down", "latch is latched"),
  ("bolt is shot", "bolt is bolted"),
  ("letter box", "letterbox"),
  ("key hole", "keyhole"),
  ("made of", ""),
  ("no one", "nobody"),
  ("no-one", "nobody"),
  ("no one's", "nobody's"),
  ("without a", "with no"),
  ("there is not another", "there is no other"),
].map(pair => Rewording.of(pair))

// The sentence's words, with the first rewordings. `finished` makes the rest.
pub fn split(sentence: Str, room: Room) -> List<Word> {
  plain = unicode.lower(sentence).replace("’", "'").replace("\"", " ").replace(",", " , ")
  parts = plain.split('.').map(part => part + if ends_with_a_title(part) { " " } else { "." })
  undotted = parts.join("")
  typed = undotted.trim_suffix(".").words().list()
  for word in typed {
    if word != "," and not word.chars.all(is_spelled_with) {
      fail Objection { message: "I can't make out \"{word}\"." }
    }
  }

  var all = List.filled_by(typed.size, at => Word { text: typed[at], number: number_at(typed, at) })
  for rewording in first_rewordings { rewording.apply(edit all, room) }
  all
}

pub fn finished(take all: List<Word>, room: Room) -> List<Word> {
  for rewording in last_rewordings { rewording.apply(edit all, room) }
  all
}

fn number_at(typed: [Str], at: Size) -> Number {
  // In "does not have", it's "does" that agrees.
  if typed[..at] is [.., "not" | "doesn't" | "don't"] { return :one }
  match typed[at..] {
    ["are" | "were" | "aren't" | "lie" | "have" | "fit" | "need" | "don't", ..] => :several
    ["do", "not", ..] => :several
    ["had", ..] | ["cannot" | "can't", "be", "opened", ..] => :either
    else => :one
  }
}

fn Rewording.apply(self, edit all: List<Word>, room: Room) {
  var done = List<Word>(), taken = 0
  for at in 0..all.size {
    if at < taken or not @applies_to(all[at..], room) { continue }
    done.extend(all[taken..at])
    for offset, text in @standard {
      done.push(Word { text, number: if offset == 0 { all[at].number } else { :one } })
    }

    taken = at + @phrase.size
  }

  if taken == 0 { return }
  done.extend(all[taken..])
  all = done
}

// Whether the words begin with the phrase, and it doesn't run on into a thing's name.
fn Rewording.applies_to(self, rest: [Word], room: Room) -> Bool {
  rest[0].text == @phrase[0]
    and goes_on_with(rest[1..], @phrase[1..])
    and not name_endings(@phrase.join(" "), room)
      .any(ending => goes_on_with(rest[@phrase.size..], texts_in(ending)))
}

// Only the first word of a phrase can have a number, since the rest aren't kept.
fn goes_on_with(rest: [Word], texts: [Text]) -> Bool {
  if rest.size < texts.size { return false }
  for at, text in texts {
    if rest[at].text != text or rest[at].number != :one { return false }
  }

  true
}

// What would turn the end of a phrase into a thing's name, as "door" does for "in the garden" if
// the room has a garden door.
pub fn name_endings(phrase: Str, room: Room) -> List<Text> {
  (_, some(beginning)) = phrase.cut_text("the ") else return []
  prefix = "{beginning} "
  room.things.filter_map(thing => thing.name.strip_prefix(prefix).map(ending => Text(ending)))
}

// "Hidden" names a thing in "a hidden door", and adds nothing in "the key is hidden in the vase".
pub fn without_idle_hidden(all: [Word]) -> List<Word> {
  var kept = List<Word>()
  for at, word in all {
    if word.text != "hidden" or leads_to_a_noun(all[at + 1..]) { kept.push(word) }
  }

  kept
}

fn leads_to_a_noun(rest: [Word]) -> Bool {
  // These settle nothing, since a window may be "hidden high up", or be "a hidden high window".
  undecided = ["out of reach", "high up", "high", "low", "left"].first_where(
    phrase => begins_with(rest, phrase)
  )
  next = rest.get(undecided?.words().count() else 0) else return false
  not next.ends_a_name()
    and not words.numbers.has(next.text)
    and next.text is not ("missing" | "here" | "anywhere" | "away" | "somewhere" | "his" | "its"
      | "it")
}

fn is_spelled_with(letter: Char) -> Bool {
  unicode.is_letter(letter) or letter.is_digit() or letter is '-' | '\''
}
