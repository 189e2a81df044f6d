import ./helpers { written }
import ./room { Feature, Kind, Place, Status, Thing }

fn exit(kind: Kind, take features: List<Feature> = []) -> Thing {
  var thing = Thing { ..Thing.new("{kind}", kind), features }
  thing.found.is_locked = thing.has(:lock)
  thing
}

fn key_at(place: Place) -> Thing { Thing { name: "key", kind: :key, found: Status { place } } }

fn steps_in(take things: List<Thing>) -> List<Action>? {
  :escape(escape) = dullest_escape(Room { things }) else return none
  escape.steps
}

test "a door is duller than a window, and a window than a chimney" {
  expect steps_in([exit(:chimney), exit(:window), exit(:door)]) is some([_, :leave(2), _])
  expect steps_in([exit(:chimney), exit(:window)]) is some([_, :leave(1), _])
  expect steps_in([exit(:chimney)]) is some([:leave(0)])
}

test "a longer method is sent if it's duller" {
  steps = steps_in([exit(:window), exit(:door, [:lock, :deadlock]), key_at(:thief)])
  expect steps is some([:unlock(1, 2), :open(1), :leave(1), :shut(1), :fasten(1, :lock, :key(2))])
}

test "a key that he borrows from the room goes back before he leaves" {
  var door = exit(:door, [:lock, :deadlock])
  expect steps_in([door, key_at(:floor)]) is none

  steps = steps_in([door, key_at(:floor), key_at(:outside)]) else panic("nothing was found")
  expect steps.first() == :pick_up(1)
  expect steps.has(:put(1, :floor)) and steps.has(:put(2, :outside))
}

test "she says whether she ran out of ideas or of time" {
  expect dullest_escape(Room {}) is :out_of_ideas(none)
  expect dullest_escape(Room { things: [exit(:door)] }, patience: 2) is :out_of_time
}

test "a crowded room is searched to the end" {
  room = written("""
    The front door is locked and bolted. The lock needs a key. It has a keyhole and a gap.
    The back door is bolted and latched. The window is barred and latched. The skylight is latched.
    The chimney is narrow. Nobody heard a sound. The brass key is on the table.
    The iron key is in the desk. There is a string, a wire, a hairpin, a candlestick and tweezers.
    A chair is in the corner. The table and the desk are nailed down. The stool is rickety.
    There is ice. There is a puddle in the middle of the room. The chair is nailed down.
    """).room
  expect dullest_escape(room) is :escape(_)
}
