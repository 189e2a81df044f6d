// Tells a comma inside a name from one in a list.
part of grammar

// Drops the commas that are inside a name, as in "an old, rusty key".
fn without_commas_in_names(take all: List<Word>, room: Room) -> List<Word> {
  // In "an old, bent, rusty key", the name after the first comma is only whole without the second.
  for at in reverse 0..all.size {
    if all[at].text == ","
        and begins_with_a_long_name(all[at + 1..], room)
        and may_go_on(all[..at]) {
      _ = all.remove(at)
    }
  }

  all
}

// Whether the words end with the beginning of a name, such as "an old". "A key", "in the corner"
// and "the door is locked" are all complete.
fn may_go_on(before: [Word]) -> Bool {
  last = before.last() else return false
  if last.ends_a_name() or last.text is "missing" | "inwards" | "outwards" { return false }
  if spelled(before.last_items(3)) is "in the corner" | "in the middle" | "on the floor" {
    return false
  }

  main = before.last_where(word => word.text != "hidden" and words.quality_of(word.text) is none)
    else last
  if words.meaning_of(main.text) is not none or singular(main.text) is not none { return false }

  // After "is", only an article or a place begins a name.
  lead = before.find_last_where(
    word => word.is_verb()
      or words.is_article(word.text)
      or words.relation_of(word.text) is not none
  ) else return true
  before[lead].text != "is" or before[..lead].last()?.text == "there"
}

// Whether the words begin with a name of two or more, with no "a" or the like.
fn begins_with_a_long_name(after: [Word], room: Room) -> Bool {
  first = after.first() else return false
  if begins_another_noun(first.text) { return false }

  // A description can have "and" or "of" in it.
  end = after.find_where(word => word.ends_a_name() and word.text is not ("and" | "of"))
    else after.size
  var parser = Parser { room, words: wording.without_idle_hidden(after[..end]) }
  name = parser.name()
  name.size >= 2 and name.any(word => words.quality_of(word) is none)
}

// In "a lamp, his old key" or "a lamp, two old keys", the name can't be going on.
fn begins_another_noun(word: Str) -> Bool {
  words.is_article(word)
    or words.is_possessive(word)
    or words.numbers.has(word)
    or word.to_int() is not none
    or word is "eleven" | "twelve" | "several" | "many" | "any" | "this" | "these" | "those"
}
