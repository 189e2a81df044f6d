// What her three kinds of offer have in common. Each is some sentences for the writer to agree to.
import ./manuscript { Manuscript }
import ./punctuation
import ./room { Kind, Room }

pub table Source | preamble: Str {
  postscript     | "P.S. You might try"
  hint           | "Between ourselves, try adding"
  rewrite        | "For a last chapter, try"
}

// The sentences have no full stops.
pub data Offer { source: Source, sentences: List<Text> }

// The line that `agree` would write.
pub fn Offer.line(self) -> Text {
  // Nothing follows the sentence of a P.S., so a full stop will do even after a title.
  if @source == :postscript and @sentences is [sentence] { return "{sentence}." }
  punctuation.as_a_line(@sentences)
}

pub fn Offer.in_her_words(self) -> Text { "{@source.preamble}: \"{@line()}\"" }

// She only has the patience to think about the first few exits.
pub const exits_considered = 4

// The room that some sentences would leave. One that she refuses changes nothing.
pub data Revision { room: Room, is_all_taken: Bool }

pub fn revised(manuscript: Manuscript, sentences: [Text]) -> Revision {
  var trial = copy manuscript, is_all_taken = true
  for sentence in sentences {
    trial.write(sentence) catch _ { is_all_taken = false }
  }

  Revision { room: trial.room, is_all_taken }
}

// These sentences are in more than one kind of offer. An exit is given as "the back door".
pub const silence = "Nobody heard a sound"

pub fn gap_under(exit: Str) -> Text { "There is a gap under {exit}" }

pub fn puddle_by(exit: Str) -> Text { "The puddle is by {exit}" }

pub fn deadlock_on(exit: Str) -> Text { "The lock of {exit} needs a key" }

pub fn brass_bolt_on(exit: Str) -> Text { "The bolt of {exit} is brass" }

pub table supplying(tool: Kind) -> Str {
  :string => "There is some string"
  :pin    => "There is a hairpin"
  :weight => "There is a candlestick"
  :ice    => "There is a block of ice"
  else    => panic("she offers no other tool")
}
