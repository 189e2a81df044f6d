// The search only tries what seems worth trying, and collects its tools after the fact. Here it's
// compared with a plain search, which tries every action at every turn, and goes by the model's
// rules and not by hers.
import ./actions { Line, Load, Means }
import ./describe
import ./helpers { random_manuscript, written }
import ./interest { Interest }
import ./model
import ./referee
import ./room { Relation }
import ./search

// Every place that makes a difference: those by an exit, and those that the scene speaks of.
fn every_place(room: Room) -> List<Place> {
  var places: List<Place> = [:floor]
  for id, thing in room.things {
    if thing.is_exit() {
      places.push_unique(:at(:beside, id))
      places.push_unique(:at(:in_lock, id))
    } else if thing.found.place != :thief {
      places.push_unique(thing.found.place)
    }
  }

  if room.puddle is some(puddle) { places.push_unique(puddle) }
  places
}

fn is_mentioned(room: Room, hole: Hole) -> Bool {
  hole.aperture == :whole
    or room.things[hole.exit].features.any(feature => feature.name == hole.aperture.name)
}

fn every_action(room: Room) -> List<Action> {
  exits = room.ids_where(thing => thing.is_exit())
  tools = room.ids_where(thing => thing.kind.role == :tool)
  furniture = room.ids_where(thing => thing.kind == :furniture)
  strings = room.ids_where(thing => thing.kind == :string)
  ice = room.ids_where(thing => thing.kind == :ice)
  rods = room.ids_where(thing => thing.kind == :rod)
  holes = exits
    .flat_map(exit => Aperture.all.map(aperture => Hole { exit, aperture }))
    .filter(hole => is_mentioned(room, hole))
  places = every_place(room)

  var all = List<Action>(), jobs = places.map(place => Job.ferry(place))
  var means: List<Means> = [:spring, :jolt, :arm], loads: List<Load> = [:latch]
  for tool in tools {
    all.append([:pick_up(tool), :climb(tool), :climb_down(tool), :melt(tool)])
    means.append([:key(tool), :magnet(tool), :tweezers(tool)])
    for string in strings { loads.push(:weight(tool, string)) }
    for place in places { all.push(:put(tool, place)) }
    for hole in holes {
      all.push(:post(tool, hole))
      if rods.has(tool) { means.push(:rod(tool, hole)) }
      for rod in rods {
        all.append(places.map(place => Action.fish(tool, rod, hole, place)))
      }
    }
  }

  for piece in furniture {
    all.append([:climb(piece), :climb_down(piece)])
    all.append(places.map(place => Action.shift(piece, place)))
    jobs.append(places.map(place => Job.drag(piece, place)))
    loads.push(:furniture(piece))
  }

  for exit in exits {
    all.append([:open(exit), :open_outward(exit), :shut(exit), :leave(exit)])
    all.append(tools.map(tool => Action.unlock(exit, tool)))
    jobs.append(tools.map(tool => Job.turn(exit, tool)))
    for block in ice {
      all.append(loads.map(load => Action.prop(Prop { ice: block, exit, load })))
    }

    for fastening in Fastening.all {
      all.push(:unfasten(exit, fastening))
      all.append(means.map(each => Action.fasten(exit, fastening, each)))
      jobs.push(:work(exit, fastening))
    }
  }

  for string in strings {
    for hole in holes {
      for job in jobs {
        line = Line { string, hole, job }
        all.append([:thread(line), :pull(line)])
        if job is :ferry(_) { all.append(tools.map(tool => Action.haul(tool, line))) }
      }
    }
  }

  all
}

type Answer = dullest(marvels: Size, wit: Size) | nothing | too_large

fn plain_search(room: Room, max_worlds: Size) -> Answer {
  actions = every_action(room)
  var seen = Set<World>(), waiting = Heap<(Interest, World)>()
  waiting.push((Interest {}, model.start(room)), (a, b) => a.0 < b.0)
  while waiting.pop((a, b) => a.0 < b.0) is some((interest, world)) {
    if seen.has(world) { continue }
    if seen.size == max_worlds { return :too_large }
    seen.add(copy world)
    if referee.is_the_scene(room, world) { return :dullest(interest.marvels, interest.wit) }

    for action in actions {
      next = model.after(room, world, action) else continue
      var total = interest
      total.add(room, action)
      if not seen.has(next) { waiting.push((total, next), (a, b) => a.0 < b.0) }
    }
  }

  :nothing
}

fn her_search(room: Room) -> Answer {
  match search.dullest_escape(room) {
    :escape(escape) => {
      found = Interest.of(room, escape.steps)
      :dullest(found.marvels, found.wit)
    }
    :out_of_ideas(_) => :nothing
    :out_of_time => :too_large
  }
}

test "trying every action finds nothing duller, and nothing that she missed" {
  set_time_limit(180s)
  var compared = 0, ingenious = 0
  for seed in 0..200 {
    room = random_manuscript(seed).room
    expected = plain_search(room, 5_000)
    if expected == :too_large { continue }
    scene = describe.scene(room).join(" ")
    expect (scene, her_search(room)) == (scene, expected)
    compared += 1
    if expected is :dullest(marvels, _) and marvels > 0 { ingenious += 1 }
  }

  // The plain search gives up on the larger rooms, so make sure that enough were left.
  expect compared >= 120 and ingenious >= 5
}

test "nor does it when the only hole is high up" {
  step = each("", "There is a chair", "The chair is in the corner", "There is ice and a puddle")
  hole = each("The ventilator is high up", "The transom is narrow and open")
  room = written("The door is bolted. The thief has a cord. {hole}. {step}").room
  expect her_search(room) == plain_search(room, 50_000)
}

test "nor does it when the ice is a step first, and is then wanted somewhere else" {
  set_time_limit(120s)
  door = each("The door is bolted", "The door is bolted and latched. Nobody heard a sound")
  hole = each("vent", "transom")
  chair = each("", "The chair is by the {hole}")
  for puddle in ["by the door", "by the {hole}", "in the corner"] {
    room = written("""
      {door}. The thief has a cord. The {hole} is narrow and high up. The ice is by the {hole}.
      {chair}. The puddle is {puddle}
      """).room
    expect (puddle, her_search(room)) == (puddle, plain_search(room, 50_000))
  }
}

// Each place has to be filled at the right time, as a place by the chair goes when the chair does.
test "nor does it wherever a thing or the puddle is, around furniture that he has to move" {
  set_time_limit(120s)
  obstacle = each(
    "The door opens inwards and has a gap. The chair is against the door",
    "The skylight has a gap. The chair is by the skylight",
    "There is a skylight. The door is sealed and has a gap. The chair is by the door",
  )
  subject = each("The thief has ice. The puddle", "The ice", "The cord")
  for relation in ["by", "under", "behind", "on"] {
    room = written("{obstacle}. The thief has a cord. {subject} is {relation} the chair").room
    expect (relation, her_search(room)) == (relation, plain_search(room, 50_000))
  }
}

// Where a thing really is: the place of whatever is at the bottom of its pile.
fn ground(world: World, id: Id) -> Place {
  place = world.things[id].place
  if place is :at(:on | :inside, below) { ground(world, below) } else { place }
}

// Where the landmark is that a thing is by, under or behind.
fn bearing(world: World, id: Id) -> Place? {
  :at(:beside | :under | :behind, landmark) = world.things[id].place else return none
  ground(world, landmark)
}

// The things whose landmark isn't where it was when they were last put down.
fn left_behind(room: Room, steps: [Action]) -> List<Text> {
  var world = model.start(room)
  var bearings = List.filled_by(room.things.size, id => bearing(world, id))
  for step in steps {
    next = model.after(room, world, step) else panic("the model doesn't allow {step}")
    for id, thing in next.things {
      if thing.place != world.things[id].place { bearings[id] = bearing(next, id) }
    }

    world = next
  }

  var names = List<Text>()
  for id, thing in room.things {
    if bearings[id] != bearing(world, id) { names.push(thing.name) }
  }

  names
}

test "nothing is left behind by a landmark that the furniture carries, and she misses nothing" {
  set_time_limit(120s)
  obstacle = each(
    "The door opens inwards and has a gap. The chair is against the door",
    "There is a skylight and a chair",
    "There is a skylight. The door is sealed and has a gap. The chair is by the door",
  )
  pile = each(
    "The lamp is on the chair",
    "The lamp is in the box. The box is on the tray. The tray is in the chair",
    "The lamp is behind the vase. The vase is on the chair",
  )
  for subject in ["The thief has ice. The puddle", "The cord", "The owl", "The fixed stool"] {
    for relation in ["by", "under", "behind", "on"] {
      text = "{obstacle}. The thief has a cord. {pile}. {subject} is {relation} the lamp"
      if subject == "The fixed stool" and relation == "on" { continue }  // It stays on the floor.
      room = written(text).room
      if search.dullest_escape(room) is :escape(escape) {
        expect (text, left_behind(room, escape.steps)) == (text, [])
      }

      expect (text, her_search(room)) == (text, plain_search(room, 50_000))
    }
  }
}
