// What her three kinds of offer have in common. Each is some sentences for the writer to agree to.
import ./punctuation

pub table Source | preamble: Str {
  postscript     | "P.S. You might try"
  hint           | "Between ourselves, try adding"
  rewrite        | "For a last chapter, try"
}

// The sentences have no full stops.
pub data Offer { source: Source, sentences: List<Text> }

// The line that `agree` would write.
pub fn Offer.line(self) -> Text {
  // Nothing follows the sentence of a P.S., so a full stop will do even after a title.
  if @source == :postscript and @sentences is [sentence] { return "{sentence}." }
  punctuation.as_a_line(@sentences)
}

pub fn Offer.in_her_words(self) -> Text { "{@source.preamble}: \"{@line()}\"" }
