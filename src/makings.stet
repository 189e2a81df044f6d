// What a room has to have before the search could come to a method. It takes no time to check, and
// a search that finds nothing can take all afternoon. Keep it in step with ideas.stet.
import ./interest { Trick }
import ./referee
import ./room { Id, Kind, Room }

// If this is false, the room doesn't earn that method's speech. If it's true, it may.
pub fn are_there(room: Room, method: Trick) -> Bool {
  if room.puddle is not none and not has_a(room, :ice) { return false }
  match method {
    :key_lever => has_a(room, :string)
      and has_a(room, :pin)
      and room.things.any(
        thing => thing.found.place is :at(:in_lock, exit) and room.things[exit].found.is_locked
      )
    :ropeway => has_a(room, :string) and room.things.any(thing => {
      thing.kind.bulk == :flat
        and thing.found.place is :at(_, anchor)
        and room.things[anchor].is_landmark()
    })
    :ice_step => room.puddle is not none and room.things.any(thing => thing.has(:high))
    :ice_latch => wet_exits(room).any(exit => room.things[exit].found.is_latched)
    :ice_barricade =>
      wet_exits(room).any(exit => room.things.any(each => each.found.place == :at(:against, exit)))
    :ice_bolt => has_a(room, :string)
      and has_a(room, :weight)
      and wet_exits(room).any(exit => room.things[exit].found.is_bolted)
    else => false
  }
}

fn has_a(room: Room, kind: Kind) -> Bool { room.things.any(thing => thing.kind == kind) }

// Ice that holds something up melts by that exit.
fn wet_exits(room: Room) -> List<Id> {
  puddle = room.puddle else return []
  exits = room.ids_where(thing => thing.is_exit())
  exits.filter(exit => referee.answers_to(room, :at(:beside, exit), puddle))
}
