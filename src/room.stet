// The room as the writer has described it: the scene that is found after the thief has gone.
import ./laws

// A thing's position in `Room.things`.
pub type Id = Size

// Scenery is anything that the editor knows no use for, such as a stuffed owl.
pub type Role = exit | tool | furniture | scenery

// How big a hole a thing needs.
pub type Bulk = thread | flat | small | large

pub table Kind | role: Role | bulk: Bulk {
  door         | :exit      | :large
  window       | :exit      | :large
  chimney      | :exit      | :large
  ventilator   | :exit      | :large
  key          | :tool      | :flat
  string       | :tool      | :thread
  tweezers     | :tool      | :flat
  pin          | :tool      | :flat
  magnet       | :tool      | :small
  rod          | :tool      | :small
  weight       | :tool      | :small
  ice          | :tool      | :large
  furniture    | :furniture | :large
  scenery      | :scenery   | :large
}

pub table Relation | words: Str {
  beside           | "by"
  on               | "on"
  under            | "under"
  inside           | "in"
  behind           | "behind"
  against          | "against"  // furniture, across a door
  in_lock          | "in the lock of"
}

pub type Place =
  | wall   // where every exit is
  | floor  // anywhere on it
  | middle
  | corner
  | at(Relation, Id)
  | outside
  | thief
  | rigged  // part of a contraption, which no scene is found with

// What the writer has said of a thing that the thief can't change.
pub type Feature =
  | lock
  | bolt
  | latch
  | keyhole     // It goes right through.
  | no_keyhole  // With neither, a lock still takes a key from outside.
  | gap
  | letterbox
  | deadlock  // Its lock can't be worked without a key.
  | brass     // Its bolt isn't magnetic.
  | narrow
  | barred
  | sealed
  | high
  | inward  // It's known not to open outwards.
  | heavy
  | fixed
  | rickety

pub table Fastening | fitting: Feature | done: Str {
  lock              | :lock            | "locked"
  bolt              | :bolt            | "bolted"
  latch             | :latch           | "latched"
}

pub table Aperture | fitting: Feature? | width: Bulk {
  keyhole          | :keyhole          | :thread
  gap              | :gap              | :flat
  letterbox        | :letterbox        | :small
  whole            | none              | :small  // the exit itself, while it's open
}

// A way to get something other than the thief into the room.
pub data Hole { exit: Id, aperture: Aperture }

// What the thief can change about a thing. Only an exit is ever open or fastened, except that
// furniture and scenery can be found locked, and then stay so.
pub data Status {
  place: Place,
  is_open: Bool = false,
  is_locked: Bool = false,
  is_bolted: Bool = false,
  is_latched: Bool = false,
}

pub data Thing {
  name: Text,
  kind: Kind,
  found: Status,
  features: List<Feature> = [],
  misfits: List<Id> = [],  // the exits whose locks this key doesn't fit
}

pub data Room {
  things: List<Thing> = [],
  // If there's one, the ice has melted, and its own place is where it began.
  puddle: Place? = none,
  is_quiet: Bool = false,
}

pub spec fn has_distinct_names(room: Room) -> Bool {
  every a in 0..room.things.size {
    every b in 0..a { room.things[a].name != room.things[b].name }
  }
}

pub data Renaming { from: Text, to: Text }

pub fn Place.is_in_room(self) -> Bool { self is not (:outside | :thief) }

pub fn Place.is_on_floor(self) -> Bool {
  self is :floor | :middle | :corner | :at(:beside | :under | :behind, _)
}

pub fn Status.is_fastened(self, fastening: Fastening) -> Bool {
  match fastening {
    :lock => @is_locked
    :bolt => @is_bolted
    :latch => @is_latched
  }
}

pub fn Status.set_fastened(edit self, fastening: Fastening, is_fastened: Bool) {
  match fastening {
    :lock => @is_locked = is_fastened
    :bolt => @is_bolted = is_fastened
    :latch => @is_latched = is_fastened
  }
}

pub fn Status.is_secured(self) -> Bool { @is_locked or @is_bolted or @is_latched }

// A thing of which nothing has been said but its name.
pub fn Thing.new(take name: Text, kind: Kind) -> Thing {
  place: Place = if kind.role == :exit { :wall } else { :floor }
  var thing = Thing { name, kind, found: Status { place } }
  thing.found.is_open = thing.is_exit() and not thing.has_hinges()
  thing
}

pub fn Thing.noun(self) -> Str { main_word(@name) }

// The main word of a name, such as "chest" in "oak chest of drawers".
pub fn main_word(name: Str) -> Str {
  var rest = name
  loop {
    (phrase, after) = rest.cut_text(" of ")
    (first, last) = phrase.cut_last(' ')
    word = last else first
    more = after else return word

    // The "of" in "out of reach" comes before the noun.
    if word != "out" or not more.starts_with("reach ") { return word }
    rest = more
  }
}

pub fn Thing.verb(self) -> Str { verb_for(@name) }

pub fn verb_for(name: Str) -> Str {
  noun = main_word(name)
  if noun.ends_with("s") and not noun.ends_with("ss") { "are" } else { "is" }
}

pub fn Thing.has(self, feature: Feature) -> Bool { @features.has(feature) }

pub fn Thing.is_exit(self) -> Bool { @kind.role == :exit }

pub fn Thing.has_hinges(self) -> Bool { @kind is :door | :window }

pub fn Thing.admits_a_man(self) -> Bool {
  @is_exit() and @kind != :ventilator and not @has(:narrow) and not @has(:barred)
}

pub fn Thing.bears_a_man(self) -> Bool { @kind is :furniture | :ice and not @has(:rickety) }

// Whether it's something that other things can be on, in, under or by.
pub fn Thing.is_landmark(self) -> Bool { @kind.role is :furniture | :scenery }

pub fn Room.has(self, id: Id) -> Bool { id < @things.size }

pub fn Room.the(self, id: Id) -> Text { "the {@things[id].name}" }

pub fn Room.ids_where(self, is_wanted: fn(Thing) -> Bool) -> List<Id> {
  var ids = List<Id>()
  for id, thing in @things {
    if is_wanted(thing) { ids.push(id) }
  }

  ids
}

// The thing, then what it was found on or in, and so on down. To move any of them is to move it.
pub fn Room.carriers(self, id: Id) -> List<Id> {
  claim every other: Id {
    result.has(other) == laws.goes_with(self, id, other, @things.size)
  }

  var carriers: List<Id> = [id], top = id
  for passed in 0..@things.size {
    invariant carriers.has(top)
    invariant every other: Id {
      laws.goes_with(self, id, other, @things.size)
        == (carriers.has(other) or laws.goes_with(self, top, other, @things.size - passed))
    }

    :at(:on | :inside, support) = @things[top].found.place else break
    carriers.push(support)
    top = support
  }

  carriers
}

// An earlier room under the names that its things have since been given, to compare with a later
// one. A thing whose name has gone to another must have been cut, and so is left with no name.
pub fn Room.renamed(self, renamings: [Renaming]) -> Room {
  var room = copy self
  for renaming in renamings {
    for edit thing in room.things {
      if thing.name == renaming.to { thing.name.clear() }
      if thing.name == renaming.from { thing.name = renaming.to }
    }
  }

  room
}

pub fn Room.key_fits(self, key: Id, exit: Id) -> Bool {
  @things[key].kind == :key and @things[exit].has(:lock) and not @things[key].misfits.has(exit)
}

pub fn Room.has_hole(self, hole: Hole) -> Bool {
  exit = @things[hole.exit]
  exit.is_exit() and if hole.aperture.fitting is some(fitting) { exit.has(fitting) } else { true }
}
