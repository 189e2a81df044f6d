// The changes that a writer can make to a room. Each keeps the room one that could exist, or fails.
import ./room { Fastening, Feature, Id, Place, Relation, Room, Thing }
import ./words { Objection, Quality }

pub fn applies_to(thing: Thing, quality: Quality) -> Bool {
  match quality {
    :fastened(:lock) => thing.has_hinges() or thing.is_landmark()
    :open | :fastened(_) => thing.has_hinges()
    :feature(feature) => match feature {
      :lock | :bolt | :latch | :deadlock | :brass => thing.has_hinges()
      :keyhole | :no_keyhole | :gap | :letterbox => thing.has_hinges()
      :narrow | :barred | :sealed | :high => thing.is_exit()
      :inward => thing.kind == :door
      :heavy | :fixed | :rickety => thing.kind == :furniture
    }
  }
}

pub fn has_quality(thing: Thing, quality: Quality) -> Bool {
  match quality {
    :open => thing.found.is_open
    :fastened(fastening) => thing.found.is_fastened(fastening)
    :feature(feature) => thing.has(feature)
  }
}

// The later of two qualities wins, so opening a door also unlocks it.
pub fn set_quality(edit thing: Thing, quality: Quality, holds: Bool) {
  // A description before a noun is passed over unless it applies, so the two have to agree.
  claim succeeds == applies_to(old thing, quality)
  claim if is_consistent(old thing) { is_consistent(thing) }

  if not applies_to(thing, quality) {
    fail Objection {
      message: "That isn't something that I can take on board about the {thing.name}.",
    }
  }

  match quality {
    :open => {
      thing.found.is_open = holds
      if holds {
        for fastening in Fastening.all { thing.found.set_fastened(fastening, false) }
        set_feature(edit thing, :sealed, false)
      }
    }
    :fastened(fastening) => {
      thing.found.set_fastened(fastening, holds)
      if thing.is_exit() { set_feature(edit thing, fastening.fitting, true) }
      if holds { thing.found.is_open = false }
    }
    :feature(feature) => {
      set_feature(edit thing, feature, holds)

      // With no hinges, an exit is open unless it's sealed.
      if feature == :sealed and (holds or not thing.has_hinges()) {
        thing.found.is_open = not holds
      }

      if fitting_for(feature) is some(fitting) { set_feature(edit thing, fitting, true) }
    }
  }
}

// Only a door or a window is fastened, except that furniture and scenery can be locked. Nothing
// that's fastened or sealed is open.
spec fn is_consistent(thing: Thing) -> Bool {
  found = thing.found
  if thing.kind is :furniture | :scenery and found.is_locked {
    return not (found.is_bolted or found.is_latched or found.is_open)
  }

  if found.is_locked or found.is_bolted or found.is_latched {
    return thing.kind is :door | :window and not found.is_open
  }

  not (found.is_open and thing.features.has(:sealed))
}

// The fitting that a feature describes.
pub table fitting_for(feature: Feature) -> Feature? {
  :deadlock => :lock
  :brass    => :bolt
  else      => none
}

fn set_feature(edit thing: Thing, feature: Feature, holds: Bool) {
  if holds {
    if feature == :keyhole { thing.features.retain(each => each != :no_keyhole) }
    thing.features.push_unique(feature)
    return
  }

  thing.features.retain(each => each != feature and fitting_for(each) != feature)
  for fastening in Fastening.all {
    if fastening.fitting == feature { thing.found.set_fastened(fastening, false) }
  }
}

pub fn remove_fitting(edit room: Room, exit: Id, fitting: Feature) {
  // A locked desk has no lock to remove, and stays locked.
  if not room.things[exit].is_exit() { return }
  set_feature(edit room.things[exit], fitting, false)
  if fitting == :keyhole and room.things[exit].has_hinges() {
    set_feature(edit room.things[exit], :no_keyhole, true)
  }

  if fitting != :lock { return }
  for edit thing in room.things {
    if thing.found.place == :at(:in_lock, exit) { thing.found.place = :floor }
    thing.misfits.retain(each => each != exit)
  }
}

// Whatever was on it, or placed by it, is left on the floor.
pub fn remove(edit room: Room, removed: Id) {
  _ = room.things.remove(removed)
  room.puddle = room.puddle.map(place => renumbered(place, removed))
  for edit thing in room.things {
    thing.found.place = renumbered(thing.found.place, removed)
    thing.misfits = thing.misfits.filter_map(exit => new_id(exit, removed))
  }
}

pub fn rename(edit room: Room, id: Id, name: Str) {
  if room.things.any(thing => thing.name == name) {
    fail Objection { message: "You have one of that name already." }
  }

  room.things[id].name = name
}

fn renumbered(place: Place, removed: Id) -> Place {
  :at(relation, anchor) = place else return place
  :at(relation, new_id(anchor, removed) else return :floor)
}

fn new_id(id: Id, removed: Id) -> Id? {
  if id < removed { id } else if id > removed { id - 1 } else { none }
}

pub fn place_at(room: Room, relation: Relation, anchor: Id) -> Place {
  thing = room.things[anchor]
  if relation == :against {
    return if thing.kind == :door { :at(:against, anchor) } else { place_at(room, :beside, anchor) }
  }

  if thing.is_landmark() { return :at(relation, anchor) }
  if thing.is_exit() and relation is :beside | :under | :behind { return :at(:beside, anchor) }
  if thing.has_hinges() and relation is :inside | :in_lock { return :at(:in_lock, anchor) }
  fail Objection { message: "I can't have things {relation.words} the {thing.name}." }
}

pub fn move(edit room: Room, id: Id, place: Place) {
  if objection_to_place(room, id, place) is some(message) { fail Objection { message } }
  room.things[id].found.place = place
  if place is :at(:in_lock, exit) { set_fit(edit room, id, exit, true) }
}

fn objection_to_place(room: Room, id: Id, place: Place) -> Text? {
  thing = room.things[id]
  if thing.is_exit() {
    return "Leave out where the {thing.name} is. All walls are one to me."
  }

  if thing.is_landmark() and not place.is_in_room() {
    return "The {thing.name} is in the room, or it's no concern of mine."
  }

  if place is :at(:in_lock, _) {
    if thing.kind != :key { return "Only a key goes in a lock." }
    if room.things.find_where(each => each.found.place == place) is some(other) and other != id {
      return "The {room.things[other].name} is in that lock already."
    }
  }

  if place is :at(:against, _) {
    if thing.kind != :furniture { return "It takes furniture to hold a door." }
  } else if thing.kind == :furniture and not place.is_on_floor() {
    return "Furniture stays on the floor."
  }

  var support = place
  while support is :at(_, anchor) {
    if anchor == id {
      return "That places the {thing.name} by reference to itself."
    }

    support = room.things[anchor].found.place
  }

  none
}

pub fn move_puddle(edit room: Room, place: Place) {
  if not place.is_in_room() or place is :at(:in_lock | :against, _) {
    fail Objection { message: "That's no place for a puddle." }
  }

  room.puddle = place
}

pub const one_block = "One block of ice and one puddle to a mystery. It's a rule of the house."

// What can be got wrong in more than one order, and so waits for the end of the sentence.
pub fn check(room: Room) {
  if room.things.count(thing => thing.kind == :ice) > 1 { fail Objection { message: one_block } }
  for thing in room.things {
    if thing.found.place is :at(:against, door) and room.things[door].found.is_open {
      fail Objection {
        message: "That has {room.the(door)} open, with the {thing.name} against it.",
      }
    }
  }
}

pub fn set_fit(edit room: Room, key: Id, exit: Id, does_fit: Bool) {
  if room.things[key].kind != :key or not room.things[exit].has_hinges() {
    fail Objection { message: "Only a key fits, and only a door or a window." }
  }

  if not does_fit and room.things[key].found.place == :at(:in_lock, exit) {
    fail Objection { message: "It's in that very lock." }
  }

  set_feature(edit room.things[exit], :lock, true)
  room.things[key].misfits.retain(each => each != exit)
  if not does_fit { room.things[key].misfits.push(exit) }
}
