// Keeps track of the things that a plural pronoun would mean.
import ./grammar { Ending, Fact, Noun, Statement }
import ./manuscript { Known, Subject }
import ./room { Room }

// Each is empty after one singular thing.
pub data Plurals {
  they: List<Subject> = [],
  which: List<Subject> = [],  // as in "which are"
}

// After one noun by itself.
pub fn Plurals.of(room: Room, noun: Noun, subjects: [Subject]) -> Plurals {
  several = if_several(room, [(noun, copy subjects)])
  Plurals { they: several, which: several }
}

// Takes in a clause, given what its nouns were found to mean.
pub fn Plurals.follow(
  edit self,
  room: Room,
  statements: [Statement],
  ending: Ending,
  known: Known,
) {
  // A clause that only cuts or denies speaks of nothing new.
  if not statements.any(each => each.fact is :exists) { return }

  listed = found(statements, :exists, known)
  held = found(statements, :held, known)
  several_held = if_several(room, held)
  held_things = held.filter(((noun, _)) => noun.meaning is :thing(_))
  subject = statements[0].subject
  is_an_aside = subject.meaning is :pronoun(:relative | :holder, false)
  if is_an_aside and held_things.any(((noun, _)) => noun.is_exit()) {
    // In "a door, a window with a latch and a skylight", the list goes on after the latch.
    @they = merged([(subject, @they)] + listed + held_things)
  } else if is_an_aside and not @they.is_empty() {
    // "A table and a box with a key and a pin" has two lists.
    if not if_several(room, held_things).is_empty() { @they.clear() }
  } else {
    several_listed = if_several(room, listed)
    @they = if several_listed.is_empty() { several_held } else { several_listed }
  }

  // "Which" takes the nearest, as in "behind the curtains, which are...".
  anchors = known.filter(((noun, _)) => ending is :anchor(anchor) and noun == anchor)
  several_anchors = if_several(room, anchors)
  @which = [several_anchors, several_held, @they].first_where(each => not each.is_empty()) else []
}

// The nouns that the fact is stated of. If a cut has lost any of them, there are none.
fn found(statements: [Statement], fact: Fact, known: Known) -> Known {
  var all: Known = []
  for statement in statements.filter(each => each.fact == fact) {
    all.push(known.first_where(((noun, _)) => noun == statement.subject) else return [])
  }

  all
}

fn merged(nouns: [(Noun, List<Subject>)]) -> List<Subject> {
  Set.of(nouns.flat_map(((_, subjects)) => copy subjects)).keys()
}

// All that the nouns mean, unless that's one singular thing.
fn if_several(room: Room, nouns: [(Noun, List<Subject>)]) -> List<Subject> {
  all = merged(nouns)
  is_plural = nouns.any(((noun, _)) => noun.article == :every or noun.is_they()) or match all {
    [:thing(id)] => room.things[id].verb() == "are"
    [:fitting(_, fitting)] => fitting == :barred
    else => all.size > 1
  }

  if is_plural { all } else { [] }
}
