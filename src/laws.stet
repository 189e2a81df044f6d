// What the writer is owed of every step, whatever tricks world.stet learns. `World.attempt` claims
// each of these laws. They call none of the program's code, so that a slip there can't change them.
import ./actions { Action, Line, Means, Prop }
import ./room { Fastening, Feature, Hole, Id, Kind, Place, Room, Status }
import ./world { World }

// Whether the steps, taken in order from the room as described, can lawfully lead to this world.
pub spec fn leads_to(room: Room, steps: [Action], now: World) -> Bool {
  last = steps.last() else return is_the_start(room, now)
  any was: World {
    leads_to(room, steps[..steps.size - 1], was) and is_lawful(room, was, last, now)
  }
}

spec fn is_the_start(room: Room, world: World) -> Bool {
  world.thief == :inside
    and world.lines.size == 0
    and world.prop is none
    and world.melted is none
    and world.things.size == room.things.size
    and every id, thing in room.things { status(world, id) == thing.found }
}

pub spec fn is_lawful(room: Room, was: World, action: Action, now: World) -> Bool {
  now.things.size == was.things.size
    and uses_what_is_there(room, was, action)
    and moves_only_what_he_can(room, was, action, now)
    and keeps_out_of_locked_things(room, was, now)
    and keeps_to_landmarks(room, was, now)
    and keeps_within_reach(room, was, action, now)
    and leaves_by_an_exit(room, was, action, now)
    and opens_only_what_is_free(room, was, now)
    and works_fastenings_fairly(room, was, action, now)
    and turns_locks_with_their_keys(room, was, action, now)
    and melts_ice_last(room, was, now)
    and is_rigged_soundly(room, now)
}

// Whatever a step uses is in the room and of the right kind, and he holds the tools that he wields.
pub spec fn uses_what_is_there(room: Room, was: World, action: Action) -> Bool {
  match action {
    :pick_up(tool) => is_tool(room, tool)
    :put(tool, place) => holds_tool(room, was, tool) and is_a_place(room, place)
    :unfasten(exit, _) | :leave(exit) => is_exit(room, exit)
    :unlock(exit, key) =>
      is_a(room, key, :key) and (lies(was, key, :thief) or lies(was, key, :at(:in_lock, exit)))
    :open(exit) | :open_outward(exit) | :shut(exit) =>
      is_a(room, exit, :door) or is_a(room, exit, :window)
    :shift(furniture, place) => is_a(room, furniture, :furniture) and is_a_place(room, place)
    :climb(step) => is_a(room, step, :furniture) or is_a(room, step, :ice)
    :climb_down(step) => was.thief == :perched(step)
    :fasten(exit, _, means) => has_means(room, was, exit, means)
    :post(tool, hole) => holds_tool(room, was, tool) and is_open_hole(room, was, hole)
    :fish(tool, rod, hole, place) => {
      holds_tool(room, was, tool)
        and tool != rod
        and holds_a(room, was, rod, :rod)
        and is_open_hole(room, was, hole)
        and is_a_place(room, place)
    }
    :thread(line) => {
      holds_a(room, was, line.string, :string)
        and is_open_hole(room, was, line.hole)
        and match line.job {
          :work(exit, fastening) => has_fastening(room, exit, fastening)
          :drag(furniture, _) => is_a(room, furniture, :furniture)
          :turn(_, pin) => holds_a(room, was, pin, :pin)
          :ferry(place) => place is :at(_, anchor) and is_landmark(room, anchor)
        }
    }
    :pull(line) => has_line(room, was, line)
    :haul(tool, line) => holds_tool(room, was, tool) and has_line(room, was, line)
    :prop(prop) => holds_a(room, was, prop.ice, :ice) and match prop.load {
      :latch => has(room, prop.exit, :latch)
      :furniture(furniture) => is_a(room, furniture, :furniture)
      :weight(weight, string) => {
        has(room, prop.exit, :bolt)
          and holds_a(room, was, weight, :weight)
          and holds_a(room, was, string, :string)
      }
    }
    :melt(ice) => is_a(room, ice, :ice)
  }
}

spec fn has_means(room: Room, world: World, exit: Int, means: Means) -> Bool {
  match means {
    :key(key) => holds_a(room, world, key, :key)
    :spring => has(room, exit, :lock)
    :jolt => has(room, exit, :latch)
    :arm => has(room, exit, :letterbox)
    :rod(rod, hole) => holds_a(room, world, rod, :rod) and is_open_hole(room, world, hole)
    :magnet(magnet) => holds_a(room, world, magnet, :magnet)
    :tweezers(tweezers) => holds_a(room, world, tweezers, :tweezers) and has(room, exit, :keyhole)
  }
}

// The writer mentioned the hole, and nothing is stopping it up.
spec fn is_open_hole(room: Room, world: World, hole: Hole) -> Bool {
  match hole.aperture {
    :keyhole => has(room, hole.exit, :keyhole) and is_vacant(world, :at(:in_lock, hole.exit))
    :gap => has(room, hole.exit, :gap)
    :letterbox => has(room, hole.exit, :letterbox)
    :whole => is_exit(room, hole.exit) and status(world, hole.exit).is_open
  }
}

// He is outside, at the end of a string that he threaded earlier.
spec fn has_line(room: Room, world: World, line: Line) -> Bool {
  world.thief == :outside and world.lines.has(line) and is_open_hole(room, world, line.hole)
}

// A thing moves only within his reach, through a hole that it fits, or as the ice lets it down.
pub spec fn moves_only_what_he_can(room: Room, was: World, action: Action, now: World) -> Bool {
  every id, thing in now.things {
    lies(was, id, thing.place) or can_move(room, was, action, id, thing.place)
  }
}

spec fn can_move(room: Room, was: World, action: Action, id: Int, to: Place) -> Bool {
  from = status(was, id).place
  match action {
    :pick_up(tool) => id == tool and is_in_reach(room, was, from) and to == :thief
    :put(tool, place) => id == tool and to == place and is_in_reach(room, was, to)
    :shift(furniture, place) =>
      id == furniture and to == place and can_shove(room, was, id) and is_standing_room(was, to)
    :post(tool, hole) =>
      id == tool and can_pass_in(room, was, id, hole) and to == :at(:beside, hole.exit)
    :fish(tool, rod, hole, place) =>
      id == tool and to == place and fits(room, rod, hole) and can_steer(room, was, id, hole, to)
    :haul(tool, line) =>
      id == tool and line.job == :ferry(to) and can_steer(room, was, id, line.hole, to)
    :thread(_) | :prop(_) =>
      was.thief != :outside and to == :rigged and (from == :thief or can_shove(room, was, id))
    :pull(line) => if line.job is :drag(furniture, _) and id == furniture {
      is_towards_him = to is :at(_, exit) and exit == line.hole.exit
      is_light(room, id) and from != :rigged and is_towards_him and is_standing_room(was, to)
    } else {
      is_on_the_line = id == line.string or (line.job is :turn(_, pin) and id == pin)
      is_on_the_line and from == :rigged and fits(room, id, line.hole) and to == :thief
    }
    :melt(_) => {
      prop = was.prop else return false
      from == :rigged and match prop.load {
        :furniture(furniture) if id == furniture =>
          to == :at(:against, prop.exit) and is_standing_room(was, to)
        :weight(weight, string) if id == weight or id == string => to == :at(:beside, prop.exit)
        else => id == prop.ice and to == :at(:beside, prop.exit)
      }
    }
    else => false
  }
}

spec fn is_in_reach(room: Room, world: World, place: Place) -> Bool {
  match world.thief {
    :outside => place == :outside
    _ if place is :at(:in_lock, exit) => stands_at(room, world, exit)
    :inside => place is :floor | :middle | :corner | :at(_, _)
    :perched(_) => false
  }
}

// He is inside, and on something that stands by the exit if that's high up.
spec fn stands_at(room: Room, world: World, exit: Id) -> Bool {
  if not has(room, exit, :high) { return world.thief == :inside }
  world.thief is :perched(step) and lies(world, step, :at(:beside, exit))
}

spec fn can_shove(room: Room, world: World, id: Int) -> Bool {
  world.thief == :inside and is_movable(room, id) and not lies(world, id, :rigged)
}

// Furniture stays on the floor, and can't be against a door that's open.
spec fn is_standing_room(world: World, place: Place) -> Bool {
  if place is :at(:against, door) { not status(world, door).is_open } else { is_floor(place) }
}

spec fn can_pass_in(room: Room, world: World, id: Int, hole: Hole) -> Bool {
  world.thief == :outside and lies(world, id, :thief) and fits(room, id, hole)
}

spec fn fits(room: Room, id: Int, hole: Hole) -> Bool {
  room.things.get(id) is some(thing) and match thing.kind {
    :string => true
    :key | :tweezers | :pin => hole.aperture != :keyhole
    :magnet | :rod | :weight => hole.aperture is :letterbox | :whole
    else => false
  }
}

spec fn can_steer(room: Room, world: World, id: Int, hole: Hole, to: Place) -> Bool {
  can_pass_in(room, world, id, hole)
    and not is_a(room, hole.exit, :chimney)
    and (is_floor(to) or to is :at(:on, _))
    and not is_hidden(room, to, room.things.size)
}

// Whether the place is in or behind something, or under scenery, going from one thing to the next
// this many times.
pub spec fn is_hidden(room: Room, place: Place, removes: Int) -> Bool {
  if removes <= 0 { return false }
  :at(relation, anchor) = place else return false
  relation is :inside | :behind
    or (relation == :under and is_a(room, anchor, :scenery))
    or (room.things.get(anchor) is some(thing) and is_hidden(room, thing.found.place, removes - 1))
}

// Nothing comes out of anything that was found locked, or goes into it, by any means.
pub spec fn keeps_out_of_locked_things(room: Room, was: World, now: World) -> Bool {
  every id, thing in now.things {
    from = status(was, id).place
    thing.place == from
      or not (is_locked_in(room, from, room.things.size)
        or is_locked_in(room, thing.place, room.things.size))
  }
}

// Whether the place is in something locked, going from one thing to the next this many times.
pub spec fn is_locked_in(room: Room, place: Place, removes: Int) -> Bool {
  if removes <= 0 { return false }
  :at(relation, anchor) = place else return false
  is_landmark(room, anchor)
    and room.things.get(anchor) is some(thing)
    and ((relation == :inside and thing.found.is_locked)
      or is_locked_in(room, thing.found.place, removes - 1))
}

// Nothing is left by, under or behind a landmark while that has been moved, or carried off.
pub spec fn keeps_to_landmarks(room: Room, was: World, now: World) -> Bool {
  every id, thing in now.things {
    if thing.place is :at(:beside | :under | :behind, anchor) and is_landmark(room, anchor) {
      lies(was, id, thing.place) or is_unmoved(room, was, anchor)
    }
  }
}

pub spec fn is_unmoved(room: Room, world: World, id: Int) -> Bool {
  every carrier, thing in room.things {
    if goes_with(room, id, carrier, room.things.size) { lies(world, carrier, thing.found.place) }
  }
}

// Whether a thing is the carrier, or is on or in it, at up to this many removes.
pub spec fn goes_with(room: Room, id: Int, carrier: Int, removes: Int) -> Bool {
  if id == carrier { return true }
  if removes <= 0 { return false }
  room.things.get(id) is some(thing)
    and thing.found.place is :at(:on | :inside, support)
    and goes_with(room, support, carrier, removes - 1)
}

// He climbs only what will bear him, and rigs only what he can get at.
pub spec fn keeps_within_reach(room: Room, was: World, action: Action, now: World) -> Bool {
  has_footing = now.thief == was.thief
    or if now.thief is :perched(step) {
      bears_him(room, step) and is_floor(status(was, step).place)
    } else {
      true
    }

  has_footing and match action {
    :thread(line) => can_lead_out(room, was, line.hole.exit) and match line.job {
      :work(exit, _) | :turn(exit, _) => stands_at(room, was, exit)
      :drag(_, _) | :ferry(_) => was.thief == :inside
    }
    :prop(prop) => stands_at(room, was, prop.exit)
    :fasten(_, _, :rod(rod, hole)) => fits(room, rod, hole) and not is_a(room, hole.exit, :chimney)
    else => true
  }
}

spec fn can_lead_out(room: Room, world: World, exit: Id) -> Bool {
  not is_a(room, exit, :chimney) and (has_step(room, world, exit) or not has(room, exit, :high))
}

pub spec fn has_step(room: Room, world: World, exit: Id) -> Bool {
  any step, thing in world.things { thing.place == :at(:beside, exit) and bears_him(room, step) }
}

spec fn bears_him(room: Room, id: Int) -> Bool {
  (is_a(room, id, :furniture) or is_a(room, id, :ice)) and not has(room, id, :rickety)
}

// He gets out only through an exit that's open, in reach and big enough, and never comes back.
pub spec fn leaves_by_an_exit(room: Room, was: World, action: Action, now: World) -> Bool {
  if was.thief == :outside { return now.thief == :outside }
  if now.thief != :outside { return true }
  action is :leave(exit)
    and status(was, exit).is_open
    and (is_a(room, exit, :door) or is_a(room, exit, :window) or is_a(room, exit, :chimney))
    and not has(room, exit, :barred)
    and not has(room, exit, :narrow)
    and stands_at(room, was, exit)
}

// An exit swings only when he is at it or outside. It doesn't open while it's fastened or sealed,
// nor inwards against a barricade.
pub spec fn opens_only_what_is_free(room: Room, was: World, now: World) -> Bool {
  every exit, thing in now.things {
    if thing.is_open != status(was, exit).is_open {
      (was.thief == :outside or stands_at(room, was, exit))
        and not (thing.is_open and is_held_shut(room, was, exit))
    }
  }
}

spec fn is_held_shut(room: Room, world: World, exit: Id) -> Bool {
  thing = status(world, exit)
  is_barricaded = has(room, exit, :inward) and not is_vacant(world, :at(:against, exit))
  thing.is_locked
    or thing.is_bolted
    or thing.is_latched
    or has(room, exit, :sealed)
    or is_barricaded
}

// A fastening is undone only from inside. It's done up only if the writer mentioned it, on an exit
// that's shut, and by something that would work it.
pub spec fn works_fastenings_fairly(room: Room, was: World, action: Action, now: World) -> Bool {
  every exit, after in now.things {
    before = status(was, exit)
    (after.is_locked == before.is_locked
        or can_work(room, was, action, exit, :lock, after.is_locked))
      and (after.is_bolted == before.is_bolted
        or can_work(room, was, action, exit, :bolt, after.is_bolted))
      and (after.is_latched == before.is_latched
        or can_work(room, was, action, exit, :latch, after.is_latched))
  }
}

spec fn can_work(
  room: Room,
  was: World,
  action: Action,
  exit: Id,
  fastening: Fastening,
  is_doing_up: Bool,
) -> Bool {
  if not is_doing_up { return stands_at(room, was, exit) }
  has_fastening(room, exit, fastening) and not status(was, exit).is_open and match action {
    :fasten(named, which, means) => named == exit and which == fastening and match means {
      :key(_) => fastening == :lock and not has(room, exit, :no_keyhole)
      :spring => fastening == :lock
      :tweezers(_) => fastening == :lock and has_its_key(room, was, exit)
      :arm => fastening != :lock or has_its_key(room, was, exit)
      :rod(_, _) => fastening != :lock
      :magnet(_) => fastening == :bolt and not has(room, exit, :brass)
      :jolt => fastening == :latch and not room.is_quiet
    }
    :pull(line) => if line.job is :turn(named, _) {
      named == exit and fastening == :lock and has_its_key(room, was, exit)
    } else {
      line.job == :work(exit, fastening)
    }
    :melt(_) => was.prop is some(prop) and prop.exit == exit and match prop.load {
      :latch => fastening == :latch
      :weight(_, _) => fastening == :bolt
      :furniture(_) => false
    }
    else => false
  }
}

// A lock that needs a key turns, either way, only with one that fits. Nor is any other key used on
// a lock, or put in one.
pub spec fn turns_locks_with_their_keys(
  room: Room,
  was: World,
  action: Action,
  now: World,
) -> Bool {
  if action is :unlock(exit, key) | :fasten(exit, _, :key(key)) | :put(key, :at(:in_lock, exit)) {
    lock: Place = :at(:in_lock, exit)
    return is_key_to(room, key, exit)
      and (lies(was, key, lock) or (lies(was, key, :thief) and is_vacant(was, lock)))
      and every id, thing in now.things {
        id == exit or thing.is_locked == status(was, id).is_locked
      }
  }

  every exit, thing in now.things {
    if has(room, exit, :deadlock) and thing.is_locked != status(was, exit).is_locked {
      has_its_key(room, was, exit) and action is :pull(_) | :fasten(_, _, :arm | :tweezers(_))
    }
  }
}

spec fn is_key_to(room: Room, key: Int, exit: Id) -> Bool {
  room.things.get(key) is some(thing) and thing.kind == :key and not thing.misfits.has(exit)
}

spec fn has_its_key(room: Room, world: World, exit: Id) -> Bool {
  any key, thing in world.things {
    thing.place == :at(:in_lock, exit) and is_key_to(room, key, exit)
  }
}

// Only ice makes a puddle. It melts after he has gone, and then nothing else happens.
pub spec fn melts_ice_last(room: Room, was: World, now: World) -> Bool {
  was.melted is none
    and if now.melted is some(ice) { is_a(room, ice, :ice) and was.thief == :outside } else { true }
}

// Each contraption is made of the right things, which are still in it, and no two share a tool.
pub spec fn is_rigged_soundly(room: Room, world: World) -> Bool {
  (every line in world.lines { is_strung(room, world, line) })
    and (every a in world.lines {
      every b in world.lines { a == b or not share_a_tool(a, b) }
    })
    and if world.prop is some(prop) { is_propped(room, world, prop) } else { true }
}

spec fn is_strung(room: Room, world: World, line: Line) -> Bool {
  if is_a(room, line.hole.exit, :chimney) { return false }
  is_rigged(room, world, line.string, :string) and match line.job {
    :turn(_, pin) => is_rigged(room, world, pin, :pin)
    :drag(furniture, _) => is_light(room, furniture)
    :work(_, fastening) => fastening != :lock
    :ferry(_) => true
  }
}

spec fn share_a_tool(a: Line, b: Line) -> Bool {
  a.string == b.string or (a.job is :turn(_, pin) and b.job is :turn(_, other) and pin == other)
}

spec fn is_propped(room: Room, world: World, prop: Prop) -> Bool {
  is_exit(room, prop.exit) and is_rigged(room, world, prop.ice, :ice) and match prop.load {
    :latch => true
    :furniture(furniture) => is_movable(room, furniture) and lies(world, furniture, :rigged)
    :weight(weight, string) => {
      is_rigged(room, world, weight, :weight)
        and is_rigged(room, world, string, :string)
        and every line in world.lines { line.string != string }
    }
  }
}

// The words that the laws are written in.

spec fn is_a(room: Room, id: Int, kind: Kind) -> Bool {
  room.things.get(id) is some(thing) and thing.kind == kind
}

spec fn is_exit(room: Room, id: Int) -> Bool {
  room.things.get(id) is some(thing) and thing.kind is :door | :window | :chimney | :ventilator
}

spec fn is_tool(room: Room, id: Int) -> Bool {
  room.things.get(id) is some(thing)
    and thing.kind is :key | :string | :tweezers | :pin | :magnet | :rod | :weight | :ice
}

spec fn is_movable(room: Room, id: Int) -> Bool {
  is_a(room, id, :furniture) and not has(room, id, :fixed)
}

spec fn is_light(room: Room, id: Int) -> Bool { is_movable(room, id) and not has(room, id, :heavy) }

spec fn has(room: Room, id: Int, feature: Feature) -> Bool {
  room.things.get(id) is some(thing) and thing.features.has(feature)
}

spec fn has_fastening(room: Room, exit: Int, fastening: Fastening) -> Bool {
  match fastening {
    :lock => has(room, exit, :lock)
    :bolt => has(room, exit, :bolt)
    :latch => has(room, exit, :latch)
  }
}

spec fn is_landmark(room: Room, id: Int) -> Bool {
  is_a(room, id, :furniture) or is_a(room, id, :scenery)
}

spec fn is_a_place(room: Room, place: Place) -> Bool {
  :at(relation, anchor) = place else return true
  match relation {
    :beside => is_landmark(room, anchor) or is_exit(room, anchor)
    :on | :under | :inside | :behind => is_landmark(room, anchor)
    :against => is_a(room, anchor, :door)
    :in_lock => has(room, anchor, :lock)
  }
}

spec fn is_floor(place: Place) -> Bool {
  place is :floor | :middle | :corner | :at(:beside | :under | :behind, _)
}

spec fn status(world: World, id: Int) -> Status {
  world.things.get(id) else Status { place: :wall }
}

spec fn lies(world: World, id: Int, place: Place) -> Bool { status(world, id).place == place }

spec fn is_vacant(world: World, place: Place) -> Bool {
  every thing in world.things { thing.place != place }
}

spec fn holds_tool(room: Room, world: World, id: Int) -> Bool {
  is_tool(room, id) and lies(world, id, :thief)
}

spec fn holds_a(room: Room, world: World, id: Int, kind: Kind) -> Bool {
  is_a(room, id, kind) and lies(world, id, :thief)
}

spec fn is_rigged(room: Room, world: World, id: Int, kind: Kind) -> Bool {
  is_a(room, id, kind) and lies(world, id, :rigged)
}
