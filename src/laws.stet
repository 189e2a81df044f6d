// What the writer is owed of every step, whatever tricks world.stet learns. `World.attempt` claims
// each of these laws. They call none of the program's code, so that a slip there can't change them.
import ./actions { Action, Line, Means, Prop }
import ./room { Feature, Hole, Kind, Place, Room, Status }
import ./world { World }

// Whatever a step uses is in the room and of the right kind, and he holds the tools that he wields.
pub spec fn uses_what_is_there(room: Room, was: World, action: Action) -> Bool {
  match action {
    :pick_up(tool) => is_tool(room, tool)
    :put(tool, place) => holds_tool(room, was, tool) and is_a_place(room, place)
    :unfasten(exit, _) | :leave(exit) => is_exit(room, exit)
    :unlock(exit, key) =>
      is_a(room, key, :key) and (lies(was, key, :thief) or lies(was, key, :at(:in_lock, exit)))
    :open(exit) | :open_outward(exit) | :shut(exit) =>
      is_a(room, exit, :door) or is_a(room, exit, :window)
    :shift(furniture, place) => is_a(room, furniture, :furniture) and is_a_place(room, place)
    :climb(step) => is_a(room, step, :furniture) or is_a(room, step, :ice)
    :climb_down(step) => was.thief == :perched(step)
    :fasten(exit, _, means) => has_means(room, was, exit, means)
    :post(tool, hole) => holds_tool(room, was, tool) and is_open_hole(room, was, hole)
    :fish(tool, rod, hole, place) => {
      holds_tool(room, was, tool)
        and tool != rod
        and holds_a(room, was, rod, :rod)
        and is_open_hole(room, was, hole)
        and is_a_place(room, place)
    }
    :thread(line) => {
      holds_a(room, was, line.string, :string)
        and is_open_hole(room, was, line.hole)
        and if line.job is :turn(_, pin) { holds_a(room, was, pin, :pin) } else { true }
    }
    :pull(line) => has_line(room, was, line)
    :haul(tool, line) => holds_tool(room, was, tool) and has_line(room, was, line)
    :prop(prop) => holds_a(room, was, prop.ice, :ice) and match prop.load {
      :latch => has(room, prop.exit, :latch)
      :furniture(furniture) => is_a(room, furniture, :furniture)
      :weight(weight, string) => {
        has(room, prop.exit, :bolt)
          and holds_a(room, was, weight, :weight)
          and holds_a(room, was, string, :string)
      }
    }
    :melt(ice) => is_a(room, ice, :ice)
  }
}

spec fn has_means(room: Room, world: World, exit: Int, means: Means) -> Bool {
  match means {
    :key(key) => holds_a(room, world, key, :key)
    :spring => has(room, exit, :lock)
    :jolt => has(room, exit, :latch)
    :arm => has(room, exit, :letterbox)
    :rod(rod, hole) => holds_a(room, world, rod, :rod) and is_open_hole(room, world, hole)
    :magnet(magnet) => holds_a(room, world, magnet, :magnet)
    :tweezers(tweezers) => holds_a(room, world, tweezers, :tweezers) and has(room, exit, :keyhole)
  }
}

// The writer mentioned the hole, and nothing is stopping it up.
spec fn is_open_hole(room: Room, world: World, hole: Hole) -> Bool {
  match hole.aperture {
    :keyhole => has(room, hole.exit, :keyhole) and is_vacant(world, :at(:in_lock, hole.exit))
    :gap => has(room, hole.exit, :gap)
    :letterbox => has(room, hole.exit, :letterbox)
    :whole => is_exit(room, hole.exit) and status(world, hole.exit).is_open
  }
}

// He is outside, at the end of a string that he threaded earlier.
spec fn has_line(room: Room, world: World, line: Line) -> Bool {
  world.thief == :outside and world.lines.has(line) and is_open_hole(room, world, line.hole)
}

// Each contraption is made of the right things, which are still in it, and no two share a tool.
pub spec fn is_rigged_soundly(room: Room, world: World) -> Bool {
  (every line in world.lines { is_strung(room, world, line) })
    and (every a in world.lines {
      every b in world.lines { a == b or not share_a_tool(a, b) }
    })
    and if world.prop is some(prop) { is_propped(room, world, prop) } else { true }
}

spec fn is_strung(room: Room, world: World, line: Line) -> Bool {
  is_rigged(room, world, line.string, :string) and match line.job {
    :turn(_, pin) => is_rigged(room, world, pin, :pin)
    :drag(furniture, _) => is_movable(room, furniture) and not has(room, furniture, :heavy)
    :work(_, fastening) => fastening != :lock
    :ferry(_) => true
  }
}

spec fn share_a_tool(a: Line, b: Line) -> Bool {
  a.string == b.string or (a.job is :turn(_, pin) and b.job is :turn(_, other) and pin == other)
}

spec fn is_propped(room: Room, world: World, prop: Prop) -> Bool {
  is_rigged(room, world, prop.ice, :ice) and match prop.load {
    :latch => true
    :furniture(furniture) => is_movable(room, furniture) and lies(world, furniture, :rigged)
    :weight(weight, string) => {
      is_rigged(room, world, weight, :weight)
        and is_rigged(room, world, string, :string)
        and every line in world.lines { line.string != string }
    }
  }
}

// The words that the laws are written in.

spec fn is_a(room: Room, id: Int, kind: Kind) -> Bool {
  room.things.get(id) is some(thing) and thing.kind == kind
}

spec fn is_exit(room: Room, id: Int) -> Bool {
  room.things.get(id) is some(thing) and thing.kind is :door | :window | :chimney | :ventilator
}

spec fn is_tool(room: Room, id: Int) -> Bool {
  room.things.get(id) is some(thing)
    and thing.kind is :key | :string | :tweezers | :pin | :magnet | :rod | :weight | :ice
}

spec fn is_movable(room: Room, id: Int) -> Bool {
  is_a(room, id, :furniture) and not has(room, id, :fixed)
}

spec fn has(room: Room, id: Int, feature: Feature) -> Bool {
  room.things.get(id) is some(thing) and thing.features.has(feature)
}

spec fn is_a_place(room: Room, place: Place) -> Bool {
  :at(relation, anchor) = place else return true
  is_landmark = is_a(room, anchor, :furniture) or is_a(room, anchor, :scenery)
  match relation {
    :beside => is_landmark or is_exit(room, anchor)
    :on | :under | :inside | :behind => is_landmark
    :against => is_a(room, anchor, :door)
    :in_lock => has(room, anchor, :lock)
  }
}

spec fn status(world: World, id: Int) -> Status {
  world.things.get(id) else Status { place: :wall }
}

spec fn lies(world: World, id: Int, place: Place) -> Bool { status(world, id).place == place }

spec fn is_vacant(world: World, place: Place) -> Bool {
  every thing in world.things { thing.place != place }
}

spec fn holds_tool(room: Room, world: World, id: Int) -> Bool {
  is_tool(room, id) and lies(world, id, :thief)
}

spec fn holds_a(room: Room, world: World, id: Int, kind: Kind) -> Bool {
  is_a(room, id, kind) and lies(world, id, :thief)
}

spec fn is_rigged(room: Room, world: World, id: Int, kind: Kind) -> Bool {
  is_a(room, id, kind) and lies(world, id, :rigged)
}
