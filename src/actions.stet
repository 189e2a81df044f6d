// The single steps that an escape is made of.
import ./room { Fastening, Id, Place }

// How a fastening is worked from outside.
pub type Means =
  | key(Id)
  | spring  // The lock catches by itself when the door is pulled to.
  | jolt    // The latch is shaken down.

pub type Action =
  | pick_up(Id)
  | put(Id, Place)
  | unfasten(Id, Fastening)
  | unlock(exit: Id, key: Id)
  | open(Id)
  | shut(Id)
  | leave(Id)
  | fasten(Id, Fastening, Means)

// Every thing that the action names.
pub fn Action.things(self) -> List<Id> {
  match self {
    :pick_up(id) | :unfasten(id, _) | :open(id) | :shut(id) | :leave(id) => [id]
    :put(id, place) => [id] + anchors(place)
    :unlock(exit, key) => [exit, key]
    :fasten(exit, _, means) => [exit] + means.things()
  }
}

// The tools that he holds while he does it.
pub fn Action.tools_in_hand(self) -> List<Id> {
  match self {
    :pick_up(_) | :unfasten(_, _) | :open(_) | :shut(_) | :leave(_) => []
    :put(tool, _) | :unlock(_, tool) => [tool]
    :fasten(_, _, means) => means.things()
  }
}

fn Means.things(self) -> List<Id> {
  match self {
    :key(key) => [key]
    :spring | :jolt => []
  }
}

fn anchors(place: Place) -> List<Id> {
  if place is :at(_, anchor) { [anchor] } else { [] }
}
