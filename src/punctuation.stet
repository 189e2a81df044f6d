// Finds where each sentence of a line ends.
import unicode

pub const sentence_ends = ascii_set(".!;")

// Splits a line at each of those, except the full stop of a title.
pub fn sentences(line: Str) -> List<Str> {
  var all = List<Str>(), start = 0
  for at, byte in line.bytes {
    if sentence_ends.has(byte) and not (byte == '.' and ends_with_a_title(line[..at])) {
      all.push(line[start..at])
      start = at + 1
    }
  }

  all.push(line[start..])
  all
}

// A line that splits into just these sentences.
pub fn as_a_line(all: [Text]) -> Text {
  ended = all.map(each => each + if ends_with_a_title(each) { ";" } else { "." })
  ended.join(" ")
}

pub fn ends_with_a_title(text: Str) -> Bool {
  // That's enough for the longest title, and the character before it.
  ending = text.last_bytes(7).lower_ascii()
  ["mr", "mrs", "ms", "dr"].any(title => {
    before = ending.strip_suffix(title) else return false
    last = before.char_list().last() else return true
    not (unicode.is_letter(last) or last.is_digit())
  })
}
