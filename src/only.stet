// She reads a sentence without its "only", once she has seen that it adds nothing.
part of grammar

fn without_only(typed: [Word]) -> List<Word> { typed.filter(word => word.text != "only") }

// "Only" adds nothing to "the only key" or "only one door", but it does to "only the key fits".
fn limits_what_fits(typed: [Word], room: Room) -> Bool {
  // This saves reading most sentences twice.
  if not typed.any(word => word.text.contains("only")) { return false }

  all = standard_words(copy typed, room)
  var kept = List<Word>()
  for at, word in all {
    rest = all[at + 1..]
    if word.text == "only" {
      if goes_on_to_what_fits(rest) { return true }
      if kept.last() is some(last) and singles_out(last.text) { continue }
    }

    kept.push(if means_fits(all[at..]) { Word { ..word, text: "fits" } } else { word })
  }

  // A first clause with no verb is the subject of a later one, as in "only the key, which...".
  split_clauses(kept, room).any(part => {
    clause = part.words
    has_verb = clause.any(word => word.is_verb())
    says(clause, "only") and if has_verb { says(clause, "fits") } else { says(kept, "fits") }
  })
}

fn says(all: [Word], text: Str) -> Bool { all.any(word => word.text == text) }

// After such a word, "only" just says that there's one.
fn singles_out(word: Str) -> Bool {
  word == "the" or words.is_possessive(word) or word.ends_with("'s")
}

// As "key that fits the door" does. After a comma, "which" limits nothing.
fn goes_on_to_what_fits(rest: [Word]) -> Bool {
  at = rest.find_where(word => word.is_connective() or word.is_verb()) else return false
  rest[at].text is "that" | "which" and means_fits(rest[at + 1..])
}

// Whether the words begin with that verb, in any form.
fn means_fits(rest: [Word]) -> Bool {
  match rest {
    [Word { text: "opens", .. }, Word { text: "only", .. }, way, ..]
      | [Word { text: "opens", .. }, way, ..] => way.text is not ("inwards" | "outwards")
    else => begins_with(rest, "fits")
  }
}
