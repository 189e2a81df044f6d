// The last word on whether a list of steps is an escape. The search may be as clever as it likes,
// since nothing reaches the writer that hasn't been replayed here.
import ./actions { Action }
import ./laws
import ./room { Id, Place, Room, Status }
import ./world { World }

// Only this module can make one, and letters are written from nothing else.
pub type Escape { pub readonly room: Room, pub readonly steps: List<Action> }
  claim is_escape(@room, @steps)
  claim can_be_carried_out(@room, @steps)

spec fn can_be_carried_out(room: Room, steps: [Action]) -> Bool {
  any end: World {
    laws.leads_to(room, steps, end) and shows_the_scene(room, end)
  }
}

pub fn Escape.of(take room: Room, take steps: List<Action>) -> Escape? {
  claim (result is not none) == is_escape(old room, old steps)
  claim if result is some(escape) { escape.room == old room and escape.steps == old steps }

  if is_escape(room, steps) { Escape { room, steps } } else { none }
}

// Whether the steps name only the room's things, can be taken in order, and leave the scene.
pub fn is_escape(room: Room, steps: [Action]) -> Bool {
  claim if result { can_be_carried_out(room, steps) }

  // She uses only things that the writer has mentioned.
  claim if result {
    every step in steps {
      every id in step.things() { id < room.things.size }
    }
  }

  // Every step is tried and none is refused, and then the scene is checked.
  claim if result {
    World.attempt.calls.size == steps.size and World.attempt never returned false
  }

  claim if result { is_the_scene returned true }

  var world = World.start(room)
  for done, step in steps {
    invariant laws.leads_to(room, steps[..done], world) and laws.is_rigged_soundly(room, world)

    if not step.things().all(id => room.has(id)) or not world.attempt(room, step) { return false }
  }

  is_the_scene(room, world)
}

// Whether the thief is outside, and everything is as the writer said that it was found.
pub fn is_the_scene(room: Room, world: World) -> Bool {
  claim result == shows_the_scene(room, world)

  if world.thief != :outside or (world.melted is none) != (room.puddle is none) { return false }
  for id in 0..room.things.size {
    if not is_as_found(room, world, id) { return false }
  }

  true
}

// There's a puddle just when the writer said so.
spec fn shows_the_scene(room: Room, world: World) -> Bool {
  world.thief == :outside
    and (world.melted is none) == (room.puddle is none)
    and every id in 0..room.things.size { is_faithful(room, world, id) }
}

// What the writer is owed for one thing. The puddle stands where the melted ice is.
spec fn is_faithful(room: Room, world: World, id: Int) -> Bool {
  thing = room.things.get(id) else return false
  actual = world.things.get(id) else return false
  if world.melted is some(ice) and ice == id and room.puddle is some(puddle) {
    return is_within(room, actual.place, puddle)
  }

  actual.is_open == thing.found.is_open
    and actual.is_locked == thing.found.is_locked
    and actual.is_bolted == thing.found.is_bolted
    and actual.is_latched == thing.found.is_latched
    and is_within(room, actual.place, thing.found.place)
    and (actual.place == thing.found.place or not gives_a_place(room, id))
}

// What's on or in a thing goes along with it, but what's by, under or behind either would be left.
spec fn gives_a_place(room: Room, id: Int) -> Bool {
  (any thing in room.things { is_given_by(room, thing.found.place, id) })
    or (room.puddle is some(puddle) and is_given_by(room, puddle, id))
}

spec fn is_given_by(room: Room, place: Place, id: Int) -> Bool {
  place is :at(:beside | :under | :behind, anchor)
    and laws.goes_with(room, anchor, id, room.things.size)
}

// A place is met exactly, with just two allowances.
spec fn is_within(room: Room, actual: Place, described: Place) -> Bool {
  actual == described or match described {
    :floor => actual is :middle | :corner or is_at_the_foot_of_something(room, actual)
    :at(:beside | :under, barricade) => {
      actual is :at(:beside, door)
        and room.things.get(barricade) is some(thing)
        and thing.found.place == :at(:against, door)
    }
    else => false
  }
}

// Scenery doesn't count, since it may be on a table or in a cupboard.
spec fn is_at_the_foot_of_something(room: Room, place: Place) -> Bool {
  place is :at(:beside | :under | :behind, anchor)
    and room.things.get(anchor) is some(thing)
    and thing.kind is :door | :window | :chimney | :ventilator | :furniture
}

// The details of a scene that a world hasn't got right.
pub data Loose { things: List<Id>, has_puddle: Bool }

pub fn loose_ends(room: Room, world: World) -> Loose {
  var loose = Loose { things: [], has_puddle: room.puddle is not none and world.melted is none }
  for id, thing in room.things {
    if is_as_found(room, world, id) { continue }
    if thing.kind == :ice and room.puddle is not none {
      loose.has_puddle = true
    } else {
      loose.things.push(id)
    }
  }

  loose
}

fn is_as_found(room: Room, world: World, id: Id) -> Bool {
  found = room.things[id].found
  actual = world.things[id]
  if world.melted == id and room.puddle is some(puddle) {
    return answers_to(room, actual.place, puddle)
  }

  if actual == found { return true }
  Status { ..actual, place: found.place } == found
    and answers_to(room, actual.place, found.place)
    and not marks_a_spot(room, id)
}

// Whether something's place is given by this one's, or by that of a thing that it carries, so that
// it can't be left just anywhere.
fn marks_a_spot(room: Room, id: Id) -> Bool {
  room.things.any(thing => is_marked_by(room, thing.found.place, id))
    or (room.puddle is some(puddle) and is_marked_by(room, puddle, id))
}

fn is_marked_by(room: Room, place: Place, id: Id) -> Bool {
  place is :at(:beside | :under | :behind, anchor) and room.carriers(anchor).has(id)
}

// Whether a thing at the actual place is where the writer said.
pub fn answers_to(room: Room, actual: Place, described: Place) -> Bool {
  // The floor by a door is also the floor under its barricade.
  if actual is :at(:beside, door) and described is :at(:beside | :under, furniture) {
    if room.things[furniture].found.place == :at(:against, door) { return true }
  }

  actual == described or (described == :floor and is_surely_on_floor(room, actual))
}

// What's behind a vase is wherever the vase is.
fn is_surely_on_floor(room: Room, place: Place) -> Bool {
  if place is :at(_, anchor) and room.things[anchor].kind.role is not (:exit | :furniture) {
    return false
  }

  place.is_on_floor()
}
