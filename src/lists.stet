// What the things in a list have to do with each other, as in "a door and a gap under it".
import ./grammar { Fact, Noun }

// One thing in a list, and what's said of it there.
pub data Item { noun: Noun, facts: List<Fact> = [] }

pub fn Item.is_denied(self) -> Bool { @facts is [:denied] }

// Whether nothing is said after its noun.
pub fn Item.is_bare(self) -> Bool { @facts.all(fact => fact is :belongs_to(_)) }

// Gives each fitting the exit that the list gives it, and each "it" the thing that it means. The
// holder is what has them all, as in "the door has a bolt and a key in the lock".
pub fn link(edit items: [Item], holder: Noun?) {
  owner = if holder?.meaning == :room { none } else { holder }
  if owner is none { share_owners(edit items) }

  var previous = holder, exit: Noun? = none
  for at, edit item in items {
    // In "a table, a chair and a key under them", it isn't just the last.
    if at > 1 and owner is none and item.plural_pronoun() is some(them) {
      fail grammar.no_referent(them)
    }

    link_fitting(edit item.noun, owner, exit)
    exit = exit_in(item.noun) else exit
    for edit fact in item.facts {
      if edit fact is :placed_at(_, anchor) {
        if anchor.meaning == :pronoun and previous is some(antecedent) { anchor = copy antecedent }
        link_fitting(edit anchor, if owner?.meaning == :thief { none } else { owner }, exit)
        exit = exit_in(anchor) else exit
      }
    }

    if holder is none and not item.is_denied() { previous = item.noun }
  }
}

// One that gives the thing's place, or its exit.
fn Item.plural_pronoun(self) -> Text? {
  anchors = if @facts.last() is some(:placed_at(_, anchor)) {
    [anchor] + anchor.owner
  } else {
    List<Noun>()
  }

  (@noun.owner + anchors).first_where(each => each.is_they()).map(each => copy each.head)
}

fn link_fitting(edit noun: Noun, holder: Noun?, last_exit: Noun?) {
  if noun.meaning is not :fitting(_) { return }
  says_it = if noun.owner is [it] { it.meaning == :pronoun } else { noun.says_its() }
  if holder is some(owner) {
    // "A door with a window and a gap under it" could mean either.
    if says_it and last_exit is some(exit) and exit != owner { fail grammar.no_referent("it") }

    // "A bolt on the top" is the holder's, but "a bolt on the window" isn't.
    names_another = exit_in(noun) is some(named) and named.as_written() != owner.head
    if not names_another { noun.owner = [owner] }
  } else if says_it and last_exit is some(exit) {
    noun.owner = [exit]
  }
}

// The exit that a noun is, or that it's said to be on.
fn exit_in(noun: Noun) -> Noun? {
  named = noun.owner.first() else noun
  if named.is_exit() { copy named } else { none }
}

// In "a lock and a bolt on the door", or "a bolt on the door but no lock", both are the door's.
fn share_owners(edit items: [Item]) {
  var start = 0
  while start < items.size {
    size = items[start..].find_where(item => item.noun.meaning is not :fitting(_))
      else items.size - start

    // In "a door, a bolt and a latch on the window", the bolt needn't be the window's.
    if start == 0 or not items[start - 1].noun.is_exit() {
      for at in reverse start + 1..start + size { lend_owner(items[at], edit items[at - 1]) }
    }

    for at in start + 1..start + size { lend_owner(items[at - 1], edit items[at]) }
    start += size + 1
  }
}

// "Bars on the window and no keyhole" isn't about the window's keyhole.
fn lend_owner(from: Item, edit to: Item) {
  if to.noun.is_plain() and to.noun.owner.is_empty() and from.noun.meaning != :fitting(:barred) {
    to.noun.owner = copy from.noun.owner
  }
}
