// Puts an escape into words.
import ./actions { Action, Line, Means, Prop }
import ./describe
import ./referee { Escape }
import ./room { Fastening, Feature, Hole, Id, Place, Renaming, Room }
import ./world { World }

// What he did at each step, worded to follow "He".
pub fn deeds(escape: Escape) -> List<Text> { deeds_in(escape.room, escape.steps) }

// Whether he does just what he did in an earlier escape, though things have been renamed since.
pub fn repeats(escape: Escape, earlier: Escape, renamings: [Renaming]) -> Bool {
  deeds(escape) == deeds_in(earlier.room.renamed(renamings), earlier.steps)
}

fn deeds_in(room: Room, steps: [Action]) -> List<Text> {
  var deeds = List<Text>(), world = World.start(room)
  for step in steps {
    deeds.push(deed(room, world, step))
    world.perform(step)
  }

  deeds
}

// Whether he stands on the ice to thread a high hole.
pub fn threads_from_ice(escape: Escape) -> Bool {
  room = escape.room
  var world = World.start(room)
  for step in escape.steps {
    if step is :thread(line) and world.footing(room, line.hole.exit) is some(id) {
      if room.things[id].kind == :ice { return true }
    }

    world.perform(step)
  }

  false
}

// The world is as it was before the action.
fn deed(room: Room, world: World, action: Action) -> Text {
  match action {
    :pick_up(tool) => "took {room.the(tool)}"
    :put(tool, place) => "put {room.the(tool)} {describe.place(room, place)}"
    :unfasten(exit, fastening) => match fastening {
      :lock => "slipped the spring lock of {room.the(exit)} by hand"
      :bolt => "drew back {part(room, exit, :bolt)}"
      :latch => "raised {part(room, exit, :latch)}"
    }
    :unlock(exit, key) => "unlocked {room.the(exit)} with {room.the(key)}"
    :open(exit) => "opened {room.the(exit)}"
    :open_outward(exit) =>
      "opened {room.the(exit)} outwards, and squeezed past what stood against it"
    :shift(furniture, place) => shifted(room, furniture, place)
    :climb(step) => "climbed onto {room.the(step)}"
    :climb_down(step) => "got down from {room.the(step)}"
    :shut(exit) => "shut {room.the(exit)}"
    :leave(exit) => match room.things[exit].kind {
      :door if room.things[exit].noun() == "door" => "walked out through {room.the(exit)}"
      :chimney => "climbed out up {room.the(exit)}"
      else => "climbed out through {room.the(exit)}"
    }
    :fasten(exit, fastening, means) => fastened(room, exit, fastening, means)
    :post(tool, hole) => "{if hole.aperture == :whole { "dropped" } else { "pushed" }} {room.the(tool)} back in {through(room, hole)}"
    :fish(tool, rod, hole, place) => "passed {room.the(tool)} in {through(room, hole)} on the end of {room.the(rod)}, and tipped it off {describe.place(room, place)}"
    :thread(line) => "{attached(room, line)}, and {led(room, world, line.hole.exit)} both ends out {through(room, line.hole)}"
    :pull(line) => pulled(room, line)
    :prop(each) => propped(room, each)
    :melt(ice) => melted(room, ice, world.prop)
    :haul(tool, line) => {
      :ferry(place) = line.job else panic("the rules only let him haul along a ropeway")
      "hung {room.the(tool)} on {room.the(line.string)}, hauled it in like washing, and shook it loose {describe.place(room, place)}"
    }
  }
}

fn shifted(room: Room, furniture: Id, place: Place) -> Text {
  home = room.things[furniture].found.place
  if place == home { return "moved {room.the(furniture)} back to its place" }
  if place is :at(:beside, exit) and home == :at(:against, exit) {
    return "moved {room.the(furniture)} aside"
  }

  "stood {room.the(furniture)} {describe.place(room, place)}"
}

fn fastened(room: Room, exit: Id, fastening: Fastening, means: Means) -> Text {
  match means {
    :key(key) => "locked {room.the(exit)} from outside with {room.the(key)}"
    :spring => "gave {room.the(exit)} a tug, so that the spring lock caught"
    :jolt => "thumped {room.the(exit)} until the latch dropped"
    :arm =>
      "put his arm through {part(room, exit, :letterbox)} and {fastening.done} {room.the(exit)}"
    :rod(rod, hole) => "poked {room.the(rod)} {through(room, hole)} and pushed {part(room, exit, fastening.fitting)} home"
    :magnet(magnet) =>
      "drew {room.the(magnet)} across {room.the(exit)}, and the bolt followed it home"
    :tweezers(tweezers) => "gripped the tip of the key through the keyhole with {room.the(tweezers)}, and locked {room.the(exit)}"
  }
}

fn attached(room: Room, line: Line) -> Text {
  string = room.the(line.string)
  match line.job {
    :work(exit, fastening) => "looped {string} round {part(room, exit, fastening.fitting)}"
    :drag(furniture, _) => "looped {string} round {room.the(furniture)}"
    :turn(exit, pin) => "put {room.the(pin)} through the bow of the key in {room.the(exit)}, hitched {string} to its tip"
    :ferry(place) => "looped {string} round {room.the(anchor_of(place))}"
  }
}

fn led(room: Room, world: World, exit: Id) -> Text {
  if world.footing(room, exit) is some(step) {
    return "stood on {room.the(step)} for a moment to lead"
  }

  if world.is_at(room, exit) { "led" } else { "got down for a moment to lead" }
}

fn anchor_of(place: Place) -> Id {
  :at(_, anchor) = place else panic("the rules only let a ropeway be tied to something")
  anchor
}

fn pulled(room: Room, line: Line) -> Text {
  string = room.the(line.string)
  effect = match line.job {
    :work(_, :latch) => "the latch came down"
    :work(_, fastening) => "the {fastening} slid home"
    :drag(furniture, place) => "{room.the(furniture)} stood {describe.place(room, place)}"
    :turn(_, pin) => return "pulled {string}, so that {room.the(pin)} turned the key, dropped free and followed it out"
    :ferry(_) => return "let go one end of {string} and drew it out"
  }

  "pulled {string} until {effect}, then let go one end and drew it out"
}

fn propped(room: Room, prop: Prop) -> Text {
  ice = room.the(prop.ice)
  exit = room.the(prop.exit)
  match prop.load {
    :latch => "wedged {ice} under {part(room, prop.exit, :latch)}, so that nothing else held it up"
    :furniture(furniture) =>
      "tilted {room.the(furniture)} back, just clear of {exit}, and propped it on {ice}"
    :weight(weight, string) => "stood {room.the(weight)} on {ice} by {exit}, and ran {room.the(string)} taut from it to the knob of the bolt"
  }
}

fn melted(room: Room, ice: Id, prop: Prop?) -> Text {
  going = "went home, and {room.the(ice)} melted"
  load = prop?.load else return "{going} into the puddle"
  match load {
    :latch => "{going} into the puddle and let the latch fall"
    :furniture(furniture) => "{going} into the puddle and lowered {room.the(furniture)} into place"
    :weight(weight, string) => "{going} into the puddle. Down sank {room.the(weight)}, home went the bolt, and {room.the(string)} slipped off onto the floor"
  }
}

// "The bolt", or "the bolt of the back door" if there's more than one.
fn part(room: Room, exit: Id, fitting: Feature) -> Text {
  is_only_one = room.things.count(thing => thing.has(fitting)) == 1
  if is_only_one { "the {fitting}" } else { "the {fitting} of {room.the(exit)}" }
}

fn through(room: Room, hole: Hole) -> Text {
  match hole.aperture {
    :gap => "under {room.the(hole.exit)}"
    :keyhole => "through {part(room, hole.exit, :keyhole)}"
    :letterbox => "through {part(room, hole.exit, :letterbox)}"
    :whole if room.things[hole.exit].has(:barred) => "between the bars of {room.the(hole.exit)}"
    :whole => "through {room.the(hole.exit)}"
  }
}
