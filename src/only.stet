// Finds an "only" that she mustn't pass over.
part of grammar

// "Only" adds nothing to "the only key" or "only one door", but it does to "only the key fits".
fn limits_what_fits(sentence: Str, room: Room) -> Bool {
  if not sentence.lower_ascii().contains("only") { return false }

  all = standard_words(sentence, room, keeps_only: true)
  var kept = List<Text>()
  for at, word in all {
    rest = all[at + 1..]
    if word == "only" {
      if goes_on_to_what_fits(rest) { return true }
      if kept.last() is some(last) and singles_out(last) { continue }
    }

    kept.push(if means_fits(all[at..]) { "fits" } else { word })
  }

  // A first clause with no verb is the subject of a later one, as in "only the key, which...".
  split_clauses(kept, room).any(part => {
    clause = part.words
    has_verb = clause.any(word => words.is_verb(word))
    clause.has("only") and if has_verb { clause.has("fits") } else { kept.has("fits") }
  })
}

// After such a word, "only" just says that there's one.
fn singles_out(word: Str) -> Bool {
  word == "the" or words.is_possessive(word) or word.ends_with("'s")
}

// As "key that fits the door" does. After a comma, "which" limits nothing.
fn goes_on_to_what_fits(rest: [Text]) -> Bool {
  at = rest.find_where(word => words.is_connective(word) or words.is_verb(word)) else return false
  verb = if rest.get(at + 1) is some(mark) and wording.number_marked_by(mark) is not none {
    at + 2
  } else {
    at + 1
  }

  rest[at] is "that" | "which" and means_fits(rest[verb..])
}

// Whether the words begin with that verb, in any form.
fn means_fits(rest: [Text]) -> Bool {
  match rest {
    ["opens", "only", way, ..] | ["opens", way, ..] => way is not ("inwards" | "outwards")
    ["fits", ..] => true
    else => false
  }
}
