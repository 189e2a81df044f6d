// The actions that the editor thinks worth trying. They needn't be possible, since world.stet
// decides that. Leaving out the pointless ones is what keeps her search small.
import ./actions { Action }
import ./room { Fastening, Id, Kind, Room }
import ./world { World }

// The room's things, sorted by their use.
pub type Props { room: read Room, tools: List<Id>, keys: List<Id> }

pub fn Props.new(room: Room) -> Props {
  Props {
    room,
    tools: room.ids_where(thing => thing.kind.role == :tool),
    keys: of_kind(room, :key),
  }
}

fn of_kind(room: Room, kind: Kind) -> List<Id> { room.ids_where(thing => thing.kind == kind) }

// Offers each idea for a thief who means to leave, or has left, by the exit `way`.
pub fn Props.each_idea<E>(self, world: World, way: Id, offer: fn(Action) fails E) {
  if world.thief == :outside {
    @close_up(world, way, offer)
  } else {
    @open_up(world, way, offer)
    offer(:leave(way))
  }

  @handle_tools(world, offer)
}

fn Props.open_up<E>(self, world: World, exit: Id, offer: fn(Action) fails E) {
  status = world.things[exit]
  if status.is_open { return }

  if status.is_locked {
    for key in @keys { offer(:unlock(exit, key)) }
  }

  for fastening in Fastening.all {
    if status.is_fastened(fastening) { offer(:unfasten(exit, fastening)) }
  }

  offer(:open(exit))
}

fn Props.close_up<E>(self, world: World, exit: Id, offer: fn(Action) fails E) {
  if world.things[exit].is_open {
    offer(:shut(exit))
    return
  }

  for fastening in @undone(world, exit) {
    match fastening {
      :lock => {
        for key in @keys { offer(:fasten(exit, :lock, :key(key))) }
        offer(:fasten(exit, :lock, :spring))
      }
      :latch => offer(:fasten(exit, :latch, :jolt))
      :bolt => {}
    }
  }
}

// The exit's fastenings that have to be done up again.
fn Props.undone(self, world: World, exit: Id) -> List<Fastening> {
  found = @room.things[exit].found
  Fastening.all.filter(each => found.is_fastened(each) and not world.things[exit].is_fastened(each))
}

// The search picks up whatever is lying about as it's needed, so this only takes the rest.
fn Props.handle_tools<E>(self, world: World, offer: fn(Action) fails E) {
  for tool in @tools {
    home = @room.things[tool].found.place
    if world.holds(tool) {
      if home != :thief { offer(:put(tool, home)) }
    } else if world.place(tool) is :outside | :at(:in_lock, _) {
      offer(:pick_up(tool))
    }
  }
}
