// Tells a comma inside a name from one in a list.
part of grammar

// The sentence's words, without the commas that are inside a name, as in "an old, rusty key".
fn standard_words(sentence: Str, room: Room, keeps_only: Bool = false) -> List<Text> {
  var all = wording.split(sentence, room, keeps_only)

  // In "an old, bent, rusty key", the name after the first comma is only whole without the second.
  for at in reverse 0..all.size {
    if all[at] == "," and begins_with_a_long_name(all[at + 1..], room) and may_go_on(all[..at]) {
      _ = all.remove(at)
    }
  }

  wording.without_idle_hidden(all)
}

// Whether the words end with the beginning of a name, such as "an old". "A key", "in the corner"
// and "the door is locked" are all complete.
fn may_go_on(before: [Text]) -> Bool {
  last = before.last() else return false
  if words.ends_a_name(last) or last is "missing" | "inwards" | "outwards" { return false }
  if before is [.., "in", "the", "corner" | "middle"] | [.., "on", "the", "floor"] { return false }

  main = before.last_where(word => word != "hidden" and words.quality_of(word) is none) else last
  if words.meaning_of(main) is not none or singular(main) is not none { return false }

  // After "is", only an article or a place begins a name.
  lead = before.find_last_where(
    word => words.is_verb(word) or words.is_article(word) or words.relation_of(word) is not none
  ) else return true
  before[lead] != "is"
    or before[..lead].last_where(word => wording.number_marked_by(word) is none) == "there"
}

// Whether the words begin with a name of two or more, with no "a" or the like.
fn begins_with_a_long_name(after: [Text], room: Room) -> Bool {
  first = after.first() else return false
  if begins_another_noun(first) { return false }

  // A description can have "and" or "of" in it.
  end = after.find_where(word => words.ends_a_name(word) and word is not ("and" | "of"))
    else after.size
  var parser = Parser { room, words: wording.without_idle_hidden(after[..end]) }
  name = parser.name()
  name.size >= 2 and name.any(word => words.quality_of(word) is none)
}

// In "a lamp, his old key" or "a lamp, two old keys", the name can't be going on.
fn begins_another_noun(word: Str) -> Bool {
  words.is_article(word)
    or words.is_possessive(word)
    or words.numbers.has(word)
    or word.to_int() is not none
    or word is "eleven" | "twelve" | "several" | "many" | "any" | "this" | "these" | "those"
}
