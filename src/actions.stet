// The single steps that an escape is made of.
import ./room { Fastening, Hole, Id, Place }

// How a fastening is worked from outside.
pub type Means =
  | key(Id)
  | spring  // The lock catches by itself when the door is pulled to.
  | jolt    // The latch is shaken down.
  | arm     // through the letterbox
  | rod(Id, Hole)
  | magnet(Id)
  | tweezers(Id)  // They turn the key that's in the lock.

// What a string is looped round, and so what pulling it will do.
pub type Job =
  | work(Id, Fastening)
  | drag(Id, Place)
  | turn(exit: Id, pin: Id)  // The pin goes through the bow of the key, as a lever.
  | ferry(Place)             // Something can be hauled along it to that place.

// A doubled string, with both ends led outside, so that it can be drawn clear afterwards.
pub data Line { string: Id, hole: Hole, job: Job }

// What the ice is holding up until it melts.
pub type Load =
  | latch
  | furniture(Id)                   // tilted back from the door
  | weight(weight: Id, string: Id)  // The string runs to the bolt.

pub data Prop { ice: Id, exit: Id, load: Load }

pub type Action =
  | pick_up(Id)
  | put(Id, Place)
  | unfasten(Id, Fastening)
  | unlock(exit: Id, key: Id)
  | open(Id)
  | shut(Id)
  | leave(Id)
  | open_outward(Id)  // away from the furniture that's against it
  | shift(Id, Place)
  | climb(Id)
  | climb_down(Id)
  | fasten(Id, Fastening, Means)
  | post(Id, Hole)
  | fish(tool: Id, rod: Id, Hole, Place)  // puts the tool in its place with the end of the rod
  | thread(Line)
  | pull(Line)
  | haul(Id, Line)
  | prop(Prop)
  | melt(Id)

// Every thing that the action names.
pub fn Action.things(self) -> List<Id> {
  match self {
    :pick_up(id) | :unfasten(id, _) | :open(id) | :shut(id) | :leave(id) => [id]
    :open_outward(id) | :climb(id) | :climb_down(id) => [id]
    :put(id, place) | :shift(id, place) => [id] + anchors(place)
    :unlock(exit, key) => [exit, key]
    :fasten(exit, _, :rod(rod, hole)) => [exit, rod, hole.exit]
    :fasten(exit, _, means) => [exit] + means.tools()
    :post(tool, hole) => [tool, hole.exit]
    :fish(tool, rod, hole, place) => [tool, rod, hole.exit] + anchors(place)
    :thread(line) | :pull(line) => line.things()
    :haul(tool, line) => [tool] + line.things()
    :prop(prop) => [prop.exit] + prop.tools() + if prop.load is :furniture(id) { [id] } else { [] }
    :melt(ice) => [ice]
  }
}

// The tools that he holds while he does it.
pub fn Action.tools_in_hand(self) -> List<Id> {
  match self {
    :pick_up(_) | :unfasten(_, _) | :open(_) | :shut(_) | :leave(_) => []
    :open_outward(_) | :shift(_, _) | :climb(_) | :climb_down(_) => []
    :put(tool, _) | :unlock(_, tool) | :post(tool, _) => [tool]
    :fasten(_, _, means) => means.tools()
    :fish(tool, rod, _, _) => [tool, rod]
    :thread(line) => if line.job is :turn(_, pin) { [line.string, pin] } else { [line.string] }
    :haul(tool, _) => [tool]
    :prop(prop) => prop.tools()
    :pull(_) | :melt(_) => []
  }
}

fn Line.things(self) -> List<Id> {
  worked: List<Id> = match @job {
    :work(exit, _) => [exit]
    :drag(furniture, place) => [furniture] + anchors(place)
    :turn(exit, pin) => [exit, pin]
    :ferry(place) => anchors(place)
  }

  [@string, @hole.exit] + worked
}

fn Prop.tools(self) -> List<Id> {
  if @load is :weight(weight, string) { [@ice, weight, string] } else { [@ice] }
}

fn Means.tools(self) -> List<Id> {
  match self {
    :key(tool) | :rod(tool, _) | :magnet(tool) | :tweezers(tool) => [tool]
    :spring | :jolt | :arm => []
  }
}

fn anchors(place: Place) -> List<Id> {
  if place is :at(_, anchor) { [anchor] } else { [] }
}
