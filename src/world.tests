// A thief blunders about, trying sensible and senseless things alike, and at every step the rules
// have to agree with the model's.
import random
import ./actions { Job, Load }
import ./describe
import ./helpers
import ./interest { Trick }
import ./manuscript { Manuscript }
import ./model
import ./room { Aperture, Relation }

const exits: List<Text> = ["door", "window", "skylight", "chimney", "ventilator"]

const likely: List<Text> = [
  "is locked", "is bolted", "is latched", "has a keyhole", "has a gap", "has a letterbox",
  "needs a key", "opens inwards",
]

const unlikely: List<Text> = [
  "is open", "is sealed", "is narrow", "is barred", "is high up", "has a brass bolt",
  "has no keyhole",
]

const contents: List<Text> = [
  "chair", "desk", "vase", "tray", "iron key", "gold key", "cord", "wire", "hairpin", "tweezers",
  "magnet", "poker", "candlestick", "ice",
]

const places: List<Text> = [
  "on the floor", "in the corner", "in the middle", "outside", "missing", "in the door",
  "in the window", "by the door", "against the door", "under the skylight", "under the chair",
  "on the desk", "behind the desk", "in the vase", "on the tray", "in the desk", "by the tray",
  "under the vase",
]

type Dice { rng: random.Rng }

fn Dice.one_in(edit self, odds: Int) -> Bool { @rng.below(odds) == 0 }

fn Dice.pick<T: Copy>(edit self, choices: [T]) -> T { helpers.pick(edit @rng, choices) }

// A room with one of everything, leaving out whichever sentences she refuses.
fn Dice.room(edit self) -> Room {
  var sentences = (exits + contents).map(name => "There is a {name}")
  for exit in exits {
    for detail in likely + unlikely {
      if @one_in(if likely.has(detail) { 2 } else { 6 }) { sentences.push("The {exit} {detail}") }
    }

    if @one_in(2) { sentences.push("The gold key does not fit the {exit}") }
  }

  for name in contents {
    sentences.push("The {name} is {@pick(places)}")
    sentences.push("The {name} is {@pick(["sturdy", "light", "heavy", "fixed", "rickety"])}")
  }

  for name in ["desk", "vase"] {
    if @one_in(3) { sentences.push("The {name} is locked") }
  }

  // He hardly ever blunders into turning the key with a pin, unless he begins with the tools
  // and tries it often.
  if @one_in(3) {
    sentences.push("The iron key is in the door")
    if @one_in(2) {
      sentences.push("The thief has the hairpin, the cord and the wire")
    }
  }

  if @one_in(2) { sentences.push("Nobody heard a sound") }
  if @one_in(2) { sentences.push("There is a puddle") }

  var manuscript = Manuscript.new()
  for sentence in sentences {
    manuscript.write(sentence) catch _ {}
  }

  manuscript.room
}

// Usually a thing of one of those kinds, but now and then anything.
fn Dice.thing(edit self, room: Room, kinds: [Kind]) -> Id {
  if @one_in(10) { return @rng.below(room.things.size) }
  kind = @pick(kinds)
  @pick(room.ids_where(thing => thing.kind == kind))
}

const ways: [Kind] = [:door, :door, :door, :door, :window, :window, :chimney, :ventilator]
const tools: [Kind] = [:key, :string, :string, :tweezers, :pin, :magnet, :rod, :weight, :ice]

fn Dice.place(edit self, room: Room, exit: Id) -> Place {
  match @rng.below(5) {
    0 => @pick([Place.wall, :floor, :middle, :corner, :outside, :thief, :rigged])
    1 | 2 => :at(@pick(Relation.all), @thing(room, [:furniture, :scenery]))
    else => :at(@pick([Relation.beside, :beside, :against, :in_lock]), exit)
  }
}

fn Dice.action(edit self, room: Room, world: World) -> Action {
  exit = @thing(room, ways)
  tool = @thing(room, tools)
  piece = @thing(room, [:furniture])
  string = @thing(room, [:string])
  place = @place(room, exit)
  fastening = @pick(Fastening.all)
  hole = Hole { exit: @thing(room, ways), aperture: @pick(Aperture.all) }
  job = @pick([
    Job.work(exit, fastening),
    :drag(piece, place),
    :turn(exit, @thing(room, [:pin])),
    :ferry(place),
  ])
  line = Line { string, hole, job }
  match @rng.below(30) {
    0..=3 => :pick_up(tool)
    4 => :put(tool, place)
    5 | 6 => :unfasten(exit, fastening)
    7 => :unlock(exit, @thing(room, [:key]))
    8 => @pick([Action.open(exit), :open_outward(exit)])
    9 => :shut(exit)
    10 => :leave(exit)
    11 => :shift(piece, place)
    12 => :climb(@thing(room, [:furniture, :ice]))
    13 => :climb_down(@thing(room, [:furniture, :ice]))
    14 | 15 => :fasten(exit, fastening, @pick([Means.spring, :jolt, :arm]))
    16 => :fasten(exit, fastening, :key(@thing(room, [:key])))
    17 => :fasten(exit, fastening, :rod(@thing(room, [:rod]), hole))
    18 => :fasten(exit, fastening, :magnet(@thing(room, [:magnet])))
    19 => :fasten(exit, fastening, :tweezers(@thing(room, [:tweezers])))
    20 => @pick([Action.post(tool, hole), :fish(tool, @thing(room, [:rod]), hole, place)])
    21 | 22 => :thread(line)
    23 => :pull(@pick(world.lines + [line]))
    24 => :haul(tool, @pick(world.lines + [line]))
    25 => {
      load = @pick([Load.latch, :furniture(piece), :weight(@thing(room, [:weight]), string)])
      :prop(Prop { ice: @thing(room, [:ice]), exit, load })
    }
    26..=28 => :thread(Line { ..line, job: :turn(exit, @thing(room, [:pin])) })
    else => :melt(@thing(room, [:ice]))
  }
}

// The trick that an action brings off. For a contraption, that's when it's set going.
fn trick_done(room: Room, world: World, action: Action) -> Trick? {
  match action {
    :thread(_) | :prop(_) | :pull(Line { job: :ferry(_), .. }) => none
    :pull(line) | :haul(_, line) => interest.trick_in(room, :thread(line))
    :melt(_) => interest.trick_in(room, :prop(try world.prop))
    else => interest.trick_in(room, action)
  }
}

test "the rules allow just what the model does, with the same effect" {
  set_time_limit(120s)
  var tricks = Set<Trick>()
  for seed in 0..800 {
    var dice = Dice { rng: random.new(seed) }
    room = dice.room()
    var world = World.start(room), last_inside = World.start(room)
    expect world == model.start(room)
    for _ in 0..2_000 {
      action = dice.action(room, world)
      var next = copy world
      actual: World? = if next.attempt(room, action) { next } else { none }
      if actual != model.after(room, world, action) {
        panic("they differ on {action} in {world}: {describe.scene(room).join(" ")}")
      }

      if actual is some(after) {
        if trick_done(room, world, action) is some(trick) { tricks.add(trick) }
        world = after
      }

      // He can't come back, and soon runs out of things to do, so turn back the clock.
      if world.thief != :outside {
        last_inside = world
      } else if dice.one_in(100) {
        world = last_inside
      }
    }
  }

  expect Trick.all.filter(trick => not tricks.has(trick)) == []
}
