// What the things in a list have to do with each other, as in "a door and a gap under it".
import ./grammar { Fact, Noun }

// One thing in a list, and what's said of it there.
pub data Item {
  noun: Noun,
  facts: List<Fact> = [],
  sharers: List<Noun> = [],  // the things before it that take its place too
}

pub fn Item.is_denied(self) -> Bool { @facts is [:denied] }

// Whether nothing is said after its noun.
pub fn Item.is_bare(self) -> Bool { @facts.all(fact => fact is :belongs_to(_)) }

pub fn Item.place(self) -> Fact? {
  last = try @facts.last()
  if last is :indoors | :placed(_) | :placed_at(_, _) { copy last } else { none }
}

// Gives each fitting the exit that the list gives it, and each "it" the thing that it means. The
// holder is what has them all, as in "the door has a bolt and a key in the lock".
pub fn link(edit items: [Item], holder: Noun?) {
  owner = if holder?.meaning == :room { none } else { holder }
  if owner is none { share_owners(edit items) }

  var previous = holder, exit: Noun? = none
  for at, edit item in items {
    // In "a table, a chair and a key under them", it isn't just the last.
    if at > 1 and owner is none and item.plural_pronoun() is some(them) {
      fail grammar.no_referent(them)
    }

    link_fitting(edit item.noun, owner, exit)
    exit = exit_in(item.noun) else exit
    for edit fact in item.facts {
      if edit fact is :placed_at(_, anchor) {
        if anchor.meaning is :pronoun(_, _) and previous is some(antecedent) {
          anchor = copy antecedent
        }

        link_fitting(edit anchor, if owner?.meaning == :thief { none } else { owner }, exit)
        exit = exit_in(anchor) else exit
      }
    }

    if holder is none and not item.is_denied() { previous = item.noun }
  }
}

// One that gives the thing's place, or its exit.
fn Item.plural_pronoun(self) -> Text? {
  anchors = if @facts.last() is some(:placed_at(_, anchor)) {
    [anchor] + anchor.owner
  } else {
    List<Noun>()
  }

  (@noun.owner + anchors).first_where(each => each.is_they()).map(each => copy each.head)
}

fn link_fitting(edit noun: Noun, holder: Noun?, last_exit: Noun?) {
  if noun.meaning is not :fitting(_) { return }
  says_it = if noun.owner is [it] { it.meaning is :pronoun(_, _) } else { noun.says_its() }
  if holder is some(owner) {
    // "A door with a window and a gap under it" could mean either.
    if says_it and last_exit is some(exit) and exit != owner { fail grammar.no_referent("it") }

    // "A bolt on the top" is the holder's, but "a bolt on the window" isn't.
    names_another = exit_in(noun) is some(named) and named.as_written() != owner.head
    if not names_another { noun.owner = [owner] }
  } else if says_it and last_exit is some(exit) {
    noun.owner = [exit]
  }
}

// The exit that a noun is, or that it's said to be on.
fn exit_in(noun: Noun) -> Noun? {
  named = noun.owner.first() else noun
  if named.is_exit() { copy named } else { none }
}

// In "a lock and a bolt on the door", or "a bolt on the door but no lock", both are the door's.
fn share_owners(edit items: [Item]) {
  var start = 0
  while start < items.size {
    size = items[start..].find_where(item => item.noun.meaning is not :fitting(_))
      else items.size - start

    // In "a door, a bolt and a latch on the window", the bolt needn't be the window's.
    if start == 0 or not items[start - 1].noun.is_exit() {
      for at in reverse start + 1..start + size { lend_owner(items[at], edit items[at - 1]) }
    }

    for at in start + 1..start + size { lend_owner(items[at - 1], edit items[at]) }
    start += size + 1
  }
}

// "Bars on the window and no keyhole" isn't about the window's keyhole.
fn lend_owner(from: Item, edit to: Item) {
  if to.noun.is_plain() and to.noun.owner.is_empty() and from.noun.meaning != :fitting(:barred) {
    to.noun.owner = copy from.noun.owner
  }
}

// "Bars on the window and the skylight" are on both. The items have to have been linked.
pub fn with_fittings_repeated(items: [Item]) -> List<Item> {
  var all = List<Item>(), fittings = List<Item>()
  for item in items {
    is_definite = item.noun.article is :the | :every
    if item.noun.is_exit() and is_definite and item.is_bare() and not fittings.is_empty() {
      for fitting in fittings {
        all.push(Item { ..fitting, noun: Noun { ..fitting.noun, owner: [item.noun] } })
      }

      continue
    }

    fittings.retain(each => each.noun.owner == item.noun.owner)
    if item.noun.meaning is :fitting(_) and not item.noun.owner.is_empty() { fittings.push(item) }
    all.push(item)
  }

  all
}

// Which things take the place that's given after them. "There is a fireplace and a key on the
// table" needn't be about the fireplace, but "there are a letter and a key on the table" is about
// both.
pub type Sharing = portable | all_that_could | all

// In "a key and a letter on the table", both are on the table.
pub fn share_places(edit items: [Item], sharing: Sharing) {
  var start = 0
  for at in 0..items.size {
    if items[at].noun.meaning is :fitting(_) and not items[at].noun.owner.is_empty() {
      start = at + 1
    }

    place = items[at].place() else continue

    // In "a key, a table and a lamp on it", the key isn't on the table.
    if place is :placed_at(_, anchor) {
      for before in start..at {
        noun = items[before].noun
        if noun.head == anchor.head and anchor.qualifiers.all(each => noun.qualifiers.has(each)) {
          start = before + 1
        }
      }
    }

    var follows_a_sharer = false
    for before in start..at {
      noun = copy items[before].noun
      is_meant = sharing == :all_that_could or follows_a_sharer or is_portable(noun)
      if items[before].is_denied() { continue }
      if sharing == :all or (is_meant and could_be_meant(noun, place)) {
        items[before].facts.retain(fact => fact is not :belongs_to(_))
        items[at].sharers.push(noun)
        follows_a_sharer = true
      }
    }

    start = at + 1
  }
}

fn is_portable(noun: Noun) -> Bool { noun.meaning is :thing(kind) and kind.role == :tool }

// No writer means that a chair is on the table, or that string is holding the door.
fn could_be_meant(noun: Noun, place: Fact) -> Bool {
  if noun.meaning == :thing(:furniture) { return grammar.includes(:placed(:floor), place) }
  if place is :placed_at(:against, anchor) and anchor.meaning is :thing(:door) | :pronoun(_, _) {
    return false
  }

  if noun.meaning is not (:thing(:scenery) | :puddle) { return is_portable(noun) }
  match place {
    :placed(spot) => spot.is_in_room()
    :placed_at(:inside, anchor) => anchor.meaning is not :fitting(_) and not anchor.is_exit()
    else => true
  }
}
