// The words that the editor knows.
import unicode
import ./room { Fastening, Feature, Kind, Relation, Room }

// Why a sentence can't be taken, in the editor's words.
pub data Objection { message: Text }

pub type Meaning =
  | thing(Kind)
  | fitting(Feature)
  | puddle
  | thief
  | room
  | pronoun(Pronoun, is_plural: Bool)

pub type Pronoun =
  | personal  // "it" or "they"
  | relative  // "which" or "that"
  | holder    // "With" stands for what has the things after it.

// What an adjective says of a thing.
pub type Quality = open | fastened(Fastening) | feature(Feature)

pub table meaning_of(noun: Str) -> Meaning? {
  "door" or "trapdoor" or "hatch" or "passage" => :thing(:door)
  "window" or "casement" or "skylight" or "transom" => :thing(:window)
  "chimney" or "flue"                          => :thing(:chimney)
  "key" or "latchkey"                          => :thing(:key)
  "ventilator" or "vent" or "grating"          => :thing(:ventilator)
  "tweezers" or "pliers" or "forceps"          => :thing(:tweezers)
  "string" or "thread" or "twine" or "cord"    => :thing(:string)
  "wire" or "line" or "ribbon" or "rope"       => :thing(:string)
  "pin" or "hairpin" or "hatpin" or "needle"   => :thing(:pin)
  "pencil" or "nail" or "skewer" or "matchstick" => :thing(:pin)
  "ice"                                        => :thing(:ice)
  "puddle" or "water"                          => :puddle
  "weight" or "candlestick" or "paperweight"   => :thing(:weight)
  "flatiron" or "doorstop" or "dumbbell" or "brick" => :thing(:weight)
  "magnet"                                     => :thing(:magnet)
  "rod" or "poker" or "cane" or "stick"        => :thing(:rod)
  "umbrella" or "broom" or "cue"               => :thing(:rod)
  "chair" or "armchair" or "stool" or "bench"  => :thing(:furniture)
  "table" or "ladder" or "stepladder" or "chest" => :thing(:furniture)
  "desk" or "wardrobe" or "bookcase" or "cabinet" => :thing(:furniture)
  "bed" or "sofa" or "piano" or "cupboard" or "trunk" => :thing(:furniture)
  "lock"                                       => :fitting(:lock)
  "bolt"                                       => :fitting(:bolt)
  "latch" or "catch"                           => :fitting(:latch)
  "keyhole"                                    => :fitting(:keyhole)
  "gap" or "crack"                             => :fitting(:gap)
  "letterbox" or "flap"                        => :fitting(:letterbox)
  "bars" or "grille"                           => :fitting(:barred)
  "thief" or "burglar" or "culprit" or "he"    => :thief
  "room" or "study" or "library"               => :room
  "it"                                         => :pronoun(:personal, false)
  "they" or "them" or "these" or "those"       => :pronoun(:personal, true)
  else                                         => none
}

// What goes without saying, unless the writer denies it.
pub table innate_feature(noun: Str) -> Feature? {
  "skylight" or "transom" => :high
  "desk" or "wardrobe" or "bookcase" or "cabinet" => :heavy
  "bed" or "sofa" or "piano" or "cupboard" or "trunk" => :heavy
  else                    => none
}

// Each quality comes with whether the words affirm it or deny it. They may be joined by hyphens.
pub fn quality_of(words: Str) -> (Quality, Bool)? { quality_of_spaced(words.replace("-", " ")) }

// Before a noun, "a deadlock" has no article of its own.
pub fn quality_before_noun(words: Str) -> (Quality, Bool)? {
  quality_of(words) else quality_of("a {words}")
}

table quality_of_spaced(words: Str) -> (Quality, Bool)? {
  "open" or "ajar" or "wide open"             => (:open, true)
  "shut" or "closed"                          => (:open, false)
  "locked"                                    => (:fastened(:lock), true)
  "unlocked"                                  => (:fastened(:lock), false)
  "bolted"                                    => (:fastened(:bolt), true)
  "unbolted"                                  => (:fastened(:bolt), false)
  "latched"                                   => (:fastened(:latch), true)
  "unlatched"                                 => (:fastened(:latch), false)
  "narrow" or "small" or "tiny"               => (:feature(:narrow), true)
  "wide" or "large" or "big"                  => (:feature(:narrow), false)
  "barred"                                    => (:feature(:barred), true)
  "sealed" or "nailed shut" or "painted shut" => (:feature(:sealed), true)
  "blocked" or "bricked up" or "boarded up"   => (:feature(:sealed), true)
  "a deadlock" or "a mortice lock" or "mortice" => (:feature(:deadlock), true)
  "high" or "high up" or "out of reach"       => (:feature(:high), true)
  "low"                                       => (:feature(:high), false)
  "heavy"                                     => (:feature(:heavy), true)
  "light"                                     => (:feature(:heavy), false)
  "fixed" or "nailed down" or "screwed down"  => (:feature(:fixed), true)
  "rickety" or "flimsy"                       => (:feature(:rickety), true)
  "sturdy"                                    => (:feature(:rickety), false)
  "brass" or "wooden"                         => (:feature(:brass), true)
  "iron" or "steel"                           => (:feature(:brass), false)
  "a spring lock" or "spring"                 => (:feature(:deadlock), false)
  else                                        => none
}

pub table relation_of(words: Str) -> Relation? {
  "by" or "beside" or "near" or "next to" or "in front of" => :beside
  "on" or "upon" or "on top of" => :on
  "under" or "beneath" or "below" or "underneath" => :under
  "in" or "inside"              => :inside
  "behind"                      => :behind
  "against" or "pushed against" or "wedged against" => :against
  else                          => none
}

pub const longest_phrase = 3

pub const numbers: List<Text> = [
  "one", "two", "three", "four", "five", "six", "seven", "eight", "nine", "ten",
]

pub const ordinals: List<Text> = [
  "first", "second", "third", "fourth", "fifth", "sixth", "seventh", "eighth", "ninth", "tenth",
]

pub fn is_verb(word: Str) -> Bool { word is "is" | "has" | "fits" | "needs" | "opens" }

pub fn is_participle(word: Str) -> Bool {
  (word.ends_with("ed") and word.size > "red".size)
    or word is "been" | "lost" | "left" | "taken" | "stolen" | "broken" | "fallen" | "forgotten"
}

// "A length of string" is just "the string".
pub fn is_measure(word: Str) -> Bool {
  word is "piece" | "length" | "ball" | "bit" | "reel" | "coil" | "pair" | "block" | "lump" | "slab"
    | "blocks"
}

pub fn is_connective(word: Str) -> Bool { word is "and" | "but" | "," | "which" | "that" }

pub fn is_article(word: Str) -> Bool { word is "the" | "a" | "some" | "no" | "another" | "every" }

pub fn is_definite(word: Str) -> Bool {
  word is "the" | "his" | "her" | "its" | "their" | "my" or word.ends_with("'s")
}

// Such a word begins a noun of its own.
pub fn is_determiner(word: Str) -> Bool {
  is_article(word)
    or numbers.has(word)
    or word.to_int() is not none
    or word is "eleven" | "twelve" | "several" | "many" | "any" | "this" | "these" | "those"
    or word is "his" | "her" | "its" | "their" | "my"
}

// This includes such words as "nobody's" and "good-for-nothing".
pub fn means_nothing(word: Str) -> Bool {
  parts = "-{word.replace("'", "-")}-"
  ["-nobody-", "-no-one-", "-nothing-", "-none-"].any(each => parts.contains(each))
}

// Those that she knows, such as "isn't", have been reworded by now.
pub fn is_unknown_negation(word: Str) -> Bool {
  word is "neither" | "nor" | "cannot" | "nonexistent" | "non-existent"
    or word is "lack" | "lacks" | "lacked" | "lacking"
    or word.ends_with("n't")
}

// None of these can be part of a name, or "a door never opened" would be a piece of scenery.
pub fn ends_a_name(word: Str) -> Bool {
  is_verb(word)
    or is_connective(word)
    or is_article(word)
    or relation_of(word) is not none
    or number_marked_by(word) is not none
    or word is "of" | "with" | "without" | "not" | "never" | "or" | "if" | "to" | "from" | "at"
    or word is "next" | "outside" | "there" | "through" | "over" | "above" | "into" | "for"
}

// Other ways to say the same, which are replaced in this order.
const rewordings: List<(Text, Text)> = [
  ("the block of ice", "the ice"),
  ("the ice has melted", "there is ice and there is a puddle"),
  ("the ice is melted", "there is ice and there is a puddle"),
  ("the ice is gone", "there is ice and there is a puddle"),
  ("the floor is wet", "there is a puddle"),
  ("cannot be opened", "is sealed"),
  ("can't be opened", "is sealed"),
  ("wedged under the door handle", "against the door"),
  ("gap underneath", "gap"),
  ("before it melted", ""),
  ("pool of water", "puddle"),
  ("puddle of water", "puddle"),
  ("ice block", "ice"),
  ("flat iron", "flatiron"),
  ("there's", "there is"),
  ("it's", "it is"),
  ("isn't", "is not"),
  ("aren't", "is not"),
  ("wasn't", "is not"),
  ("doesn't", "does not"),
  ("don't", "does not"),
  ("do not", "does not"),
  ("are", "is"),
  ("was", "is"),
  ("were", "is"),
  ("lies", "is"),
  ("lie", "is"),
  ("stands", "is"),
  ("sits", "is"),
  ("rests", "is"),
  ("hangs", "is"),
  ("is found", "is"),
  ("is still", "is"),
  ("is now", "is"),
  ("is also", "is"),
  ("too", ""),
  ("very", ""),
  ("only", ""),
  ("lying", ""),
  ("standing", ""),
  ("for a man", ""),
  ("to climb", ""),
  ("have", "has"),
  ("had", "has"),
  ("contains", "has"),
  ("carries", "has"),
  ("unlocks", "fits"),
  ("does not unlock", "fits not"),
  ("does not has a", "has no"),
  ("does not has any", "has no"),
  ("is not any", "is no"),
  ("does not fit", "fits not"),
  ("fit", "fits"),
  ("does not need", "needs not"),
  ("need", "needs"),
  ("an", "a"),
  ("all the", "every"),
  ("all", "every"),
  ("both", "every"),
  ("each", "every"),
  ("from the inside", ""),
  ("on the inside", ""),
  ("from inside", ""),
  ("from within", ""),
  ("of the room", ""),
  ("on the floor by", "by"),
  ("on the floor under", "under"),
  ("in the thief's pocket", "missing"),
  ("in his pocket", "missing"),
  ("with the thief", "missing"),
  ("gone", "missing"),
  ("in the hall", "outside"),
  ("in the garden", "outside"),
  ("outside the room", "outside"),
  ("in the centre", "in the middle"),
  ("in a corner", "in the corner"),
  ("inward", "inwards"),
  ("outward", "outwards"),
  ("latch is down", "latch is latched"),
  ("bolt is shot", "bolt is bolted"),
  ("letter box", "letterbox"),
  ("key hole", "keyhole"),
  ("made of", ""),
  ("no one", "nobody"),
  ("no-one", "nobody"),
  ("no one's", "nobody's"),
  ("without a", "with no"),
  ("there is not another", "there is no other"),
]

pub const sentence_ends = ascii_set(".!;")

// Splits a line at each of those, except the full stop of a title.
pub fn sentences(line: Str) -> List<Str> {
  var all = List<Str>(), start = 0
  for at, byte in line.bytes {
    if sentence_ends.has(byte) and not (byte == '.' and ends_with_a_title(line[..at])) {
      all.push(line[start..at])
      start = at + 1
    }
  }

  all.push(line[start..])
  all
}

// A line that splits into just these sentences.
pub fn as_a_line(all: [Text]) -> Text {
  ended = all.map(each => each + if ends_with_a_title(each) { ";" } else { "." })
  ended.join(" ")
}

fn ends_with_a_title(text: Str) -> Bool {
  // That's enough for the longest title, and the character before it.
  ending = text.last_bytes(7).lower_ascii()
  ["mr", "mrs", "ms", "dr"].any(title => {
    before = ending.strip_suffix(title) else return false
    last = before.char_list().last() else return true
    not (unicode.is_letter(last) or last.is_digit())
  })
}

// How many things a verb agrees with. "Had" doesn't say.
pub type Number = one | several | either

// Every verb is reworded as a singular, so any other gets one of these marks before it.
pub table number_marked_by(word: Str) -> Number? {
  "+"  => :several
  "?"  => :either
  else => none
}

fn with_numbers_marked(words: [Text]) -> List<Text> {
  var marked = List<Text>()
  for at, word in words {
    mark = match words[at..] {
      ["are" | "were" | "aren't" | "lie" | "have" | "fit" | "need" | "don't", ..] => "+"
      ["do", "not", ..] => "+"
      ["had", ..] | ["cannot" | "can't", "be", "opened", ..] => "?"
      else => ""
    }

    // In "does not have", it's "does" that agrees.
    follows_not = marked.last() is some("not" | "doesn't" | "don't")
    if not mark.is_empty() and not follows_not { marked.push(mark) }
    marked.push(word)
  }

  marked
}

// Splits a sentence into lower-case words, commas and marks, with each idea put in one standard
// way.
pub fn split(sentence: Str, room: Room, keeps_only: Bool = false) -> List<Text> {
  plain = unicode.lower(sentence).replace("’", "'").replace("\"", " ").replace(",", " , ")
  undotted = plain.split('.').map(part => part + if ends_with_a_title(part) { " " } else { "." })
  var words = List<Text>()
  for word in undotted.join("").trim_suffix(".").words() {
    if word != "," and not word.chars.all(is_spelled_with) {
      fail Objection { message: "I can't make out \"{word}\"." }
    }

    words.push(word)
  }

  // Each word has a space of its own on both sides, so that neighbors can both be replaced.
  var text = " {with_numbers_marked(words).join("  ")} "
  for (phrase, standard) in rewordings {
    if not (keeps_only and phrase == "only") { text = reworded(text, phrase, standard, room) }
  }

  text.words().map(word => Text(word))
}

fn reworded(text: Str, phrase: Str, standard: Str, room: Room) -> Text {
  var done = "", rest = text
  loop {
    (before, after) = rest.cut_text(spaced(phrase))
    rest = after else return done + before
    is_in_a_name = name_endings(phrase, room).any(ending => rest.starts_with(spaced(ending)))
    done += before + spaced(if is_in_a_name { phrase } else { standard })
  }
}

// What would turn the end of a phrase into a thing's name, as "door" does for "in the garden" if
// the room has a garden door.
pub fn name_endings(phrase: Str, room: Room) -> List<Text> {
  (_, some(beginning)) = phrase.cut_text("the ") else return []
  prefix = "{beginning} "
  room.things.filter_map(thing => thing.name.strip_prefix(prefix).map(ending => Text(ending)))
}

// "Hidden" names a thing in "a hidden door", and adds nothing in "the key is hidden in the vase".
pub fn without_idle_hidden(words: [Text]) -> List<Text> {
  var kept = List<Text>()
  for at, word in words {
    if word != "hidden" or leads_to_a_noun(words[at + 1..]) { kept.push(word) }
  }

  kept
}

fn leads_to_a_noun(words: [Text]) -> Bool {
  // These settle nothing, since a window may be "hidden high up", or be "a hidden high window".
  undecided = match words {
    ["out", "of", "reach", ..] => 3
    ["high", "up", ..] => 2
    ["high" | "low" | "left", ..] => 1
    else => 0
  }

  next = words.get(undecided) else return false
  not ends_a_name(next)
    and not numbers.has(next)
    and next is not ("missing" | "here" | "anywhere" | "away" | "somewhere" | "his" | "its" | "it")
}

fn spaced(phrase: Str) -> Text {
  if phrase.is_empty() { "" } else { " {phrase.replace(" ", "  ")} " }
}

fn is_spelled_with(letter: Char) -> Bool {
  unicode.is_letter(letter) or letter.is_digit() or letter is '-' | '\''
}

test "a sentence is put into standard words" {
  expect split("There’s an  OAK door, with a bolt", Room {}).join(" ")
    == "there is a oak door , with a bolt"
  expect split("The windows aren't too, too small", Room {}).join(" ")
    == "the windows + is not , small"
  expect split("a key (brass)", Room {}) fails Objection { .. }
}
