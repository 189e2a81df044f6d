// The P.S. of a rejection, which offers a sentence that would rule out her method.
import ./actions { Action }
import ./describe
import ./interest
import ./offers { Offer }
import ./referee { Escape }
import ./room { Hole, Place, Room }

// It puts a stop to the most interesting step that she can think of a way to stop.
pub fn offer(escape: Escape) -> Offer? {
  room = escape.room
  steps = escape.steps.sorted_by(step => -(interest.trick_in(room, step)?.wit else 0))
  remedies = steps.filter_map(step => remedy_for(room, step))
  Offer { source: :postscript, sentences: [try remedies.first()] }
}

fn remedy_for(room: Room, action: Action) -> Text? {
  match action {
    :leave(exit) => {
      thing = room.things[exit]
      if thing.kind == :chimney { return "The {thing.name} is too narrow" }
      if thing.kind != :door { return "The {thing.name} is barred" }
      if thing.found.is_secured() { none } else { "The {thing.name} is locked" }
    }
    :fasten(exit, _, means) => match means {
      :key(key) => if room.things[key].found.place.is_in_room() {
        none
      } else {
        "The {room.things[key].name} is on the floor"
      }
      :spring => offers.deadlock_on(room.the(exit))
      :jolt => offers.silence
      :arm => stopping_up(room, Hole { exit, aperture: :letterbox })
      :magnet(_) => offers.brass_bolt_on(room.the(exit))
      :rod(tool, _) | :tweezers(tool) => "Remove {room.the(tool)}"
    }
    :post(tool, _) => {
      // On a table, it takes ingenuity to put back.
      table_top = room.things.find_where(thing => thing.noun() is "table" | "desk")
      place: Place = if table_top is some(id) { :at(:on, id) } else { :corner }
      "The {room.things[tool].name} {room.things[tool].verb()} {describe.place(room, place)}"
    }
    :open_outward(exit) => "The {room.things[exit].name} opens inwards"
    :climb(step) if room.things[step].kind == :ice =>
      "The {room.things[step].name} is in the corner"
    :climb(step) => "The {room.things[step].name} is rickety"
    :thread(line) => match line.job {
      :work(_, _) | :turn(_, _) | :ferry(_) => stopping_up(room, line.hole)
      :drag(furniture, _) => "The {room.things[furniture].name} is heavy"
    }
    :fish(_, rod, _, _) => "Remove {room.the(rod)}"
    else => none
  }
}

fn stopping_up(room: Room, hole: Hole) -> Text {
  exit = room.things[hole.exit]
  if hole.aperture == :whole {
    "The {exit.name} is sealed"
  } else {
    "The {exit.name} has no {hole.aperture}"
  }
}
