// What each pronoun means. Only this module changes that, as it's told of each step through a
// clause.
import ./grammar { Ending, Fact, Noun, Statement }
import ./manuscript { Known, Subject }
import ./room { Room }

// A list is empty while its pronoun means nothing, as the plural ones do after one singular thing.
pub type Referents {
  it: List<Subject> = [],         // the last clause's last subject
  they: List<Subject> = [],       // everything in the last list
  which_is: List<Subject> = [],   // the last noun
  which_are: List<Subject> = [],  // the last plural noun or list
  // Within a clause, "it" keeps its old meaning, and the new one waits here.
  next_it: List<Subject>? = none,
}

Referents is Equal

pub fn Referents.new() -> Referents { Referents {} }

// After a sentence that's about just this noun.
pub fn Referents.of(room: Room, noun: Noun, subjects: [Subject]) -> Referents {
  several = if_several(room, [(noun, copy subjects)])
  Referents { it: subjects, they: several, which_is: subjects, which_are: several }
}

pub fn Referents.meant_by(self, pronoun: Noun) -> List<Subject> {
  subjects = match (pronoun.pronoun() == :relative, pronoun.is_they()) {
    (false, false) => @it
    (false, true) => @they
    (true, false) => @which_is
    (true, true) => @which_are
  }

  if subjects.is_empty() { fail grammar.no_referent(pronoun.head) }
  copy subjects
}

// What "it" means, if that's just one thing or fitting.
pub fn Referents.topic(self) -> Subject? {
  if @it is [subject] { subject } else { none }
}

pub fn Referents.begin_clause(edit self, subject: Noun, previous: Ending) {
  // "With" means "it". But in "a door with a bolt and a window with a latch", that isn't the door.
  if subject.pronoun() == :holder and previous is :held(noun) and noun.is_exit() {
    @it = copy @which_is
  }
}

// Any noun has been looked up.
pub fn Referents.note_noun(edit self, subjects: [Subject]) { @which_is = subjects }

// Something has been said of these.
pub fn Referents.note_subject(edit self, subjects: [Subject]) { @next_it = subjects }

// A description has been denied of these, as "there is no open window" does of every window.
pub fn Referents.note_denial(edit self, room: Room, noun: Noun, subjects: [Subject]) {
  if subjects is not [:thing(_), ..] { return }
  @next_it = subjects
  @they = if_several(room, [(noun, copy subjects)])
  @which_are = copy @they
}

// Cutting a thing renumbers the others, so all are forgotten. Cutting a fitting doesn't.
pub fn Referents.note_cut(edit self, has_cut_a_thing: Bool) {
  if has_cut_a_thing { self = Referents {} } else { @next_it = none }
}

// It's given what the clause's nouns were found to mean.
pub fn Referents.end_clause(
  edit self,
  room: Room,
  statements: [Statement],
  ending: Ending,
  known: Known,
) {
  subject = statements[0].subject
  if @next_it.take() is some(subjects) {
    if subject.is_they() and subjects is [.., last] {
      // "It" is still the last of the list.
      if not @it.has(last) { @it = [last] }
    } else {
      @it = subjects
    }
  }

  // A clause that only cuts or denies speaks of nothing new.
  if not statements.any(each => each.fact is :exists) { return }

  held = found(statements, :held, known)
  @follow_lists(room, subject, found(statements, :exists, known), held)

  // "Which" takes the nearest, as in "behind the curtains, which are...".
  anchors = known.filter(((noun, _)) => ending is :anchor(anchor) and noun == anchor)
  @which_are = [if_several(room, anchors), if_several(room, held), @they].first_where(
    each => not each.is_empty()
  ) else []

  // In "the door and the window have a bolt, which is brass", both bolts are.
  has_several_holders = statements.any(each => each.fact is :held)
    and statements.any(each => each.fact is :exists and each.subject != subject)
  if @which_is is [.., :fitting(_, fitting)] and has_several_holders {
    @which_is = known.flat_map(
      ((_, subjects)) => subjects.filter(each => each is :fitting(_, other) and other == fitting)
    )
  }
}

// "They" are the things that a clause lists, if they're several, and else those that are held.
fn Referents.follow_lists(edit self, room: Room, subject: Noun, listed: Known, held: Known) {
  held_things = held.filter(((noun, _)) => noun.meaning is :thing(_))
  is_an_aside = subject.meaning is :pronoun(:relative | :holder, false)
  if is_an_aside and held_things.any(((noun, _)) => noun.is_exit()) {
    // In "a door, a window with a latch and a skylight", the list goes on after the latch.
    @they = merged([(subject, @they)] + listed + held_things)
  } else if is_an_aside and not @they.is_empty() {
    // "A table and a box with a key and a pin" has two lists.
    if not if_several(room, held_things).is_empty() { @they.clear() }
  } else {
    @they = if_several(room, listed)
    if @they.is_empty() { @they = if_several(room, held) }
  }
}

// The nouns that the fact is stated of. If a cut has lost any of them, there are none.
fn found(statements: [Statement], fact: Fact, known: Known) -> Known {
  var all: Known = []
  for statement in statements.filter(each => each.fact == fact) {
    all.push(known.first_where(((noun, _)) => noun == statement.subject) else return [])
  }

  all
}

fn merged(nouns: [(Noun, List<Subject>)]) -> List<Subject> {
  Set.of(nouns.flat_map(((_, subjects)) => copy subjects)).keys()
}

// All that the nouns mean, unless that's one singular thing.
fn if_several(room: Room, nouns: [(Noun, List<Subject>)]) -> List<Subject> {
  all = merged(nouns)
  is_plural = nouns.any(((noun, _)) => noun.article == :every or noun.is_they()) or match all {
    [:thing(id)] => room.things[id].verb() == "are"
    [:fitting(_, fitting)] => fitting == :barred
    else => all.size > 1
  }

  if is_plural { all } else { [] }
}
