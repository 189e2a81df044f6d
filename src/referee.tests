import ./helpers { written }
import ./room { Feature, Thing }

const door: Id = 0
const key: Id = 1

fn locked_room(key_place: Place, take features: List<Feature> = [:lock, :deadlock]) -> Room {
  locked = Status { place: :wall, is_locked: true }
  Room {
    things: [
      Thing { name: "door", kind: :door, found: locked, features },
      Thing { name: "key", kind: :key, found: Status { place: key_place } },
    ],
  }
}

fn with_key() -> List<Action> {
  [:unlock(door, key), :open(door), :leave(door), :shut(door), :fasten(door, :lock, :key(key))]
}

test "a thief with the key locks the door behind him" {
  expect is_escape(locked_room(:thief), with_key())
}

test "no step can be left out" {
  var steps = with_key()
  _ = steps.remove(each(0..5))
  expect not is_escape(locked_room(:thief), steps)
}

test "no two steps can change places" {
  var steps = with_key()
  at = each(0..4)
  steps.swap(at, at + 1)
  expect not is_escape(locked_room(:thief), steps)
}

test "staying inside isn't an escape" { expect not is_escape(locked_room(:thief), []) }

test "he can't walk off with a key that was found in the room" {
  steps: List<Action> = [:pick_up(key)] + with_key()
  expect not is_escape(locked_room(:floor), steps)
  expect not is_escape(locked_room(:floor), steps + [:put(key, :floor)])
}

test "a step can't name a thing that isn't there" {
  steps: List<Action> = [:unlock(door, 2)] + with_key()
  expect not is_escape(locked_room(:thief), steps)
}

test "a key has to fit" {
  var room = locked_room(:thief)
  room.things[key].misfits.push(door)
  expect not is_escape(room, with_key())
}

test "a lock may be a spring lock, until the writer says that it isn't" {
  steps: List<Action> = [
    :unfasten(door, :lock),
    :open(door),
    :leave(door),
    :shut(door),
    :fasten(door, :lock, :spring),
  ]
  expect is_escape(locked_room(:floor, [:lock]), steps)
  expect not is_escape(locked_room(:floor), steps)
}

test "he can't pass an exit that is narrow, barred or sealed" {
  obstacle = each(Feature.narrow, Feature.barred, Feature.sealed)
  expect not is_escape(locked_room(:thief, [:lock, obstacle]), with_key())
}

test "a stool that marks a place can't be left under the skylight, but one with an owl on it can" {
  (detail, can_stay) = each(
    ("", true),
    ("An owl is on the stool", true),
    ("An owl is by the stool", false),
    ("An owl is under the stool", false),
    ("An owl is behind the stool", false),
  )
  room = written("There is a skylight and a stool. {detail}").room
  skylight: Id = 0
  stool: Id = 1
  steps: List<Action> = [
    :shift(stool, :at(:beside, skylight)),
    :climb(stool),
    :open(skylight),
    :leave(skylight),
    :shut(skylight),
  ]
  expect is_escape(room, steps) == can_stay
}
