// Her dictionary: the words that she knows, and what they mean.
import ./room { Fastening, Feature, Kind, Relation }

// Why a sentence can't be taken, in the editor's words.
pub data Objection { message: Text }

pub type Meaning =
  | thing(Kind)
  | fitting(Feature)
  | puddle
  | thief
  | room
  | pronoun(Pronoun, is_plural: Bool)

pub type Pronoun =
  | personal  // "it" or "they"
  | relative  // "which" or "that"
  | holder    // "With" stands for what has the things after it.

// What an adjective says of a thing.
pub type Quality = open | fastened(Fastening) | feature(Feature)

pub table meaning_of(noun: Str) -> Meaning? {
  "door" or "trapdoor" or "hatch" or "passage" => :thing(:door)
  "window" or "casement" or "skylight" or "transom" => :thing(:window)
  "chimney" or "flue"                          => :thing(:chimney)
  "key" or "latchkey"                          => :thing(:key)
  "ventilator" or "vent" or "grating"          => :thing(:ventilator)
  "tweezers" or "pliers" or "forceps"          => :thing(:tweezers)
  "string" or "thread" or "twine" or "cord"    => :thing(:string)
  "wire" or "line" or "ribbon" or "rope"       => :thing(:string)
  "pin" or "hairpin" or "hatpin" or "needle"   => :thing(:pin)
  "pencil" or "nail" or "skewer" or "matchstick" => :thing(:pin)
  "ice"                                        => :thing(:ice)
  "puddle" or "water"                          => :puddle
  "weight" or "candlestick" or "paperweight"   => :thing(:weight)
  "flatiron" or "doorstop" or "dumbbell" or "brick" => :thing(:weight)
  "magnet"                                     => :thing(:magnet)
  "rod" or "poker" or "cane" or "stick"        => :thing(:rod)
  "umbrella" or "broom" or "cue"               => :thing(:rod)
  "chair" or "armchair" or "stool" or "bench"  => :thing(:furniture)
  "table" or "ladder" or "stepladder" or "chest" => :thing(:furniture)
  "desk" or "wardrobe" or "bookcase" or "cabinet" => :thing(:furniture)
  "bed" or "sofa" or "piano" or "cupboard" or "trunk" => :thing(:furniture)
  "lock"                                       => :fitting(:lock)
  "bolt"                                       => :fitting(:bolt)
  "latch" or "catch"                           => :fitting(:latch)
  "keyhole"                                    => :fitting(:keyhole)
  "gap" or "crack"                             => :fitting(:gap)
  "letterbox" or "flap"                        => :fitting(:letterbox)
  "bars" or "grille"                           => :fitting(:barred)
  "thief" or "burglar" or "culprit" or "he"    => :thief
  "room" or "study" or "library"               => :room
  "it"                                         => :pronoun(:personal, false)
  "they" or "them" or "these" or "those"       => :pronoun(:personal, true)
  else                                         => none
}

// What goes without saying, unless the writer denies it.
pub table innate_feature(noun: Str) -> Feature? {
  "skylight" or "transom" => :high
  "desk" or "wardrobe" or "bookcase" or "cabinet" => :heavy
  "bed" or "sofa" or "piano" or "cupboard" or "trunk" => :heavy
  else                    => none
}

// Each quality comes with whether the words affirm it or deny it. They may be joined by hyphens.
pub fn quality_of(words: Str) -> (Quality, Bool)? {
  if words.has('-') { quality_of_spaced(words.replace("-", " ")) } else { quality_of_spaced(words) }
}

// Before a noun, "a deadlock" has no article of its own.
pub fn quality_before_noun(words: Str) -> (Quality, Bool)? {
  quality_of(words) else quality_of("a {words}")
}

table quality_of_spaced(words: Str) -> (Quality, Bool)? {
  "open" or "ajar" or "wide open"             => (:open, true)
  "shut" or "closed"                          => (:open, false)
  "locked"                                    => (:fastened(:lock), true)
  "unlocked"                                  => (:fastened(:lock), false)
  "bolted"                                    => (:fastened(:bolt), true)
  "unbolted"                                  => (:fastened(:bolt), false)
  "latched"                                   => (:fastened(:latch), true)
  "unlatched"                                 => (:fastened(:latch), false)
  "narrow" or "small" or "tiny"               => (:feature(:narrow), true)
  "wide" or "large" or "big"                  => (:feature(:narrow), false)
  "barred"                                    => (:feature(:barred), true)
  "sealed" or "nailed shut" or "painted shut" => (:feature(:sealed), true)
  "blocked" or "bricked up" or "boarded up"   => (:feature(:sealed), true)
  "a deadlock" or "a mortice lock" or "mortice" => (:feature(:deadlock), true)
  "high" or "high up" or "out of reach"       => (:feature(:high), true)
  "low"                                       => (:feature(:high), false)
  "heavy"                                     => (:feature(:heavy), true)
  "light"                                     => (:feature(:heavy), false)
  "fixed" or "nailed down" or "screwed down"  => (:feature(:fixed), true)
  "rickety" or "flimsy"                       => (:feature(:rickety), true)
  "sturdy"                                    => (:feature(:rickety), false)
  "brass" or "wooden"                         => (:feature(:brass), true)
  "iron" or "steel"                           => (:feature(:brass), false)
  "a spring lock" or "spring"                 => (:feature(:deadlock), false)
  else                                        => none
}

pub table relation_of(words: Str) -> Relation? {
  "by" or "beside" or "near" or "next to" or "in front of" => :beside
  "on" or "upon" or "on top of" => :on
  "under" or "beneath" or "below" or "underneath" => :under
  "in" or "inside"              => :inside
  "behind"                      => :behind
  "against" or "pushed against" or "wedged against" => :against
  else                          => none
}

pub const longest_phrase = 3

pub const numbers: List<Text> = [
  "one", "two", "three", "four", "five", "six", "seven", "eight", "nine", "ten",
]

pub const ordinals: List<Text> = [
  "first", "second", "third", "fourth", "fifth", "sixth", "seventh", "eighth", "ninth", "tenth",
]

pub fn is_verb(word: Str) -> Bool { word is "is" | "has" | "fits" | "needs" | "opens" }

pub fn is_participle(word: Str) -> Bool {
  (word.ends_with("ed") and word.size > "red".size)
    or word is "been" | "lost" | "left" | "taken" | "stolen" | "broken" | "fallen" | "forgotten"
}

// "A length of string" is just "the string".
pub fn is_measure(word: Str) -> Bool {
  word is "piece" | "length" | "ball" | "bit" | "reel" | "coil" | "pair" | "block" | "lump" | "slab"
    | "blocks"
}

pub fn is_connective(word: Str) -> Bool { word is "and" | "but" | "," | "which" | "that" }

// An article goes before a name, and is never part of one.
pub fn is_article(word: Str) -> Bool { word is "the" | "a" | "some" | "no" | "another" | "every" }

// A possessive is read as part of the name.
pub fn is_possessive(word: Str) -> Bool { word is "his" | "her" | "its" | "their" | "my" }

// This includes such words as "nobody's" and "good-for-nothing".
pub fn means_nothing(word: Str) -> Bool {
  parts = "-{word.replace("'", "-")}-"
  ["-nobody-", "-no-one-", "-nothing-", "-none-"].any(each => parts.contains(each))
}

// Those that she knows, such as "isn't", have been reworded by now.
pub fn is_unknown_negation(word: Str) -> Bool {
  word is "neither" | "nor" | "cannot" | "nonexistent" | "non-existent"
    or word is "lack" | "lacks" | "lacked" | "lacking"
    or word.ends_with("n't")
}

// None of these can be part of a name, or "a door never opened" would be a piece of scenery.
pub fn ends_a_name(word: Str) -> Bool {
  is_verb(word)
    or is_connective(word)
    or is_article(word)
    or relation_of(word) is not none
    or word is "of" | "with" | "without" | "not" | "never" | "or" | "if" | "to" | "from" | "at"
    or word is "next" | "outside" | "there" | "through" | "over" | "above" | "into" | "for"
}
