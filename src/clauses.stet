// Finds where each clause of a sentence begins.
part of grammar

// The words of one clause.
type Part {
  words: List<Word>,
  number: Number = :one,              // of its verb
  is_subject_unspoken: Bool = false,  // It's that of the clause before.
}

// Each verb after the first begins a clause, at the "and" before its subjects. They may be
// unspoken, as in "the door is shut and has a bolt". "With" begins a clause too, and is kept as its
// subject, since "no door with a gap" isn't "no door and has a gap".
fn split_clauses(sentence: [Word], room: Room) -> List<Part> {
  var parts = List<Part>(), part = Part { words: [] }, number = Number.one
  for word in sentence {
    if word.number != :one { number = word.number }
    if word.text == "with" {
      parts.push(without_joint(replace(edit part, Part { words: [word, Word { text: "has" }] })))
      continue
    }

    if word.is_verb() {
      if end_of_clause(part.words, number, room) is some(at) {
        // In "the door with a bolt and the windows are locked", the door is waiting for that verb.
        has_own_subject = at < part.words.size - 1
        if has_own_subject and number == :several and awaits_a_verb(parts) {
          fail unclear_subject()
        }

        var rest = part.words.split_off(at + 1)
        if rest.is_empty() and part.words[at].text is "which" | "that" {
          rest.push(Word { text: "which" })
        }

        next = Part { is_subject_unspoken: rest.is_empty(), words: rest }
        parts.push(without_joint(replace(edit part, next)))
      }

      part.number = replace(edit number, :one)
    }

    part.words.push(Word { text: word.text })  // The number is now the clause's.
  }

  parts.push(part)
  parts
}

fn awaits_a_verb(parts: [Part]) -> Bool {
  parts is [first, ..]
    and not first.words.any(word => word.is_verb())
    and not parts.any(part => part.is_subject_unspoken)
}

// What comes before a noun in a list.
type Joint =
  | plain   // "and", or a comma
  | serial  // the ", and" of "a key, a pin, and a rod"
  | strong  // any other ", and", or "but"

// A noun that may be the first subject of the next verb, and where the word before it is.
type Opening { at: Size, joint: Joint, noun: Noun }

// Which of these words ends their clause, given the number of the verb that comes after them.
fn end_of_clause(clause: [Word], number: Number, room: Room) -> Size? {
  last_joint = try clause.find_last_where(word => word.is_connective())
  if last_joint == clause.size - 1 { return last_joint }

  verb = try clause[..last_joint].find_last_where(word => word.is_verb())
  var parser = Parser { room, words: copy clause, at: verb }
  openings = parser.closing_nouns()
  last = openings.last() else return last_joint
  joints = clause[verb..].chunks_by(word => word.is_connective()).size / 2
  if last.noun.is_they() or (joints == 1 and clause[0].text is not ("which" | "with")) {
    return last.at
  }

  if number == :one {
    // In "a key, and the string and the pin is outside", the comma says one thing and "is" another.
    if last.joint == :plain and openings.any(each => each.joint == :strong) {
      fail unclear_subject()
    }

    return last.at
  }

  can_be_alone = number == :either or last.noun.is_plural()
  possible = openings[..openings.size - Int(not can_be_alone)]
  if possible.filter(each => each.joint == :strong) is [only] { return only.at }

  // Within a list, ", and" only comes before the last of three or more.
  inner = openings[..openings.size - 1].find_last_where(each => each.joint != :plain) else 0
  last_but_one = if last.joint == :plain { none } else { openings.get(openings.size - 2)?.at }
  [only] = possible[inner..].filter(each => each.at != last_but_one or possible.size == 1)
    else fail unclear_subject()
  only.at
}

// Reads on to the end, and returns the list of bare nouns that it ends with.
fn Parser.closing_nouns(edit self) -> List<Opening> {
  var openings = List<Opening>(), follows_a_comma = false
  while @words[@at..].find_where(word => word.is_connective()) is some(offset) {
    start = @at + offset
    @at = start
    if not @accept_connectives() {
      @at += 1
      openings.clear()
      continue
    }

    connectives = spelled(@words[start..@at])
    joint: Joint = match connectives {
      "," | "and" => :plain
      ", and" if follows_a_comma => :serial
      else => :strong
    }

    follows_a_comma = connectives == ","
    at = @at - 1
    if @bare_noun() is some(noun) {
      openings.push(Opening { at, joint, noun })
    } else {
      @at = at + 1
      openings.clear()
    }
  }

  openings
}

// A noun with nothing after it. The "bolted" of "locked and bolted" isn't one.
fn Parser.bare_noun(edit self) -> Noun? {
  _ = @accept("only")
  if @quality() is some((_, size)) and @is_a_break(@at + size) { return none }

  noun = @noun() catch _ { return none }
  if @is_a_break(@at) { noun } else { none }
}

fn without_joint(take part: Part) -> Part {
  while part.words.last() is some(last) and last.is_connective() { _ = part.words.pop() }
  part
}
