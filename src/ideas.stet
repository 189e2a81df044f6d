// The actions that the editor thinks worth trying. They needn't be possible, since world.stet
// decides that. Leaving out the pointless ones is what keeps her search small.
import ./actions { Action, Job, Line, Prop }
import ./referee
import ./room { Aperture, Fastening, Hole, Id, Kind, Place, Room }
import ./world { World }

// The room's things, sorted by their use.
pub type Props {
  room: read Room,
  tools: List<Id>,
  by_kind: List<List<Id>>,
  holes: List<Hole>,
  spyholes: List<Id>,    // exits that he may open just to pass something through
  high_vents: List<Id>,  // ventilators that he needs a step to thread
}

pub fn Props.new(room: Room) -> Props {
  holes = room
    .ids_where(thing => thing.is_exit())
    .flat_map(exit => Aperture.all.map(aperture => Hole { exit, aperture }))
  Props {
    room,
    tools: room.ids_where(thing => thing.kind.role == :tool),
    by_kind: Kind.all.map(kind => room.ids_where(thing => thing.kind == kind)),
    holes: holes.filter(hole => room.has_hole(hole)),
    // If he could easily get through it, it's no more trouble to leave that way.
    spyholes: room.ids_where(
      thing => thing.has_hinges() and (thing.has(:high) or not thing.admits_a_man())
    ),
    high_vents: room.ids_where(
      thing => thing.kind == :ventilator and thing.has(:high) and thing.found.is_open
    ),
  }
}

fn Props.of_kind(self, kind: Kind) -> [Id] { @by_kind[Int(kind)] }

fn Props.home(self, id: Id) -> Place { @room.things[id].found.place }

// Offers each idea for a thief who means to leave, or has left, by the exit `way`.
pub fn Props.each_idea<E>(self, world: World, way: Id, offer: fn(Action) fails E) {
  holes = @holes.filter(
    hole => world.is_clear(@room, hole) and hole != Hole { exit: way, aperture: :whole }
  )
  exits = [way] + @other_exits(world, way)
  if world.thief == :outside {
    for exit in exits { @close_up(world, exit, holes, offer) }
    for exit in exits[1..] { offer(:open(exit)) }
    @send_back(world, holes, offer)
    for line in world.lines { offer(:pull(line)) }
    if @room.puddle is not none {
      for ice in @of_kind(:ice) { offer(:melt(ice)) }
    }
  } else {
    for exit in exits {
      @move_furniture(world, exit, offer)
      @stand_on_ice(world, exit, offer)
      @open_up(world, exit, offer)
    }

    if world.thief is :perched(step) { offer(:climb_down(step)) }

    // Contraptions can wait until the way is open, which spares her trying them in every order.
    // But if it's high up, that would have him climb up twice.
    if world.things[way].is_open or @room.things[way].has(:high) {
      @thread_strings(world, exits, holes, offer)
      @set_ice_melting(world, exits, offer)
      offer(:leave(way))
    } else if @room.puddle is some(puddle) and @is_at_a_barricade(puddle) {
      // That can't wait, since the place goes when he moves the barricade.
      for ice in @of_kind(:ice) { offer(:put(ice, puddle)) }
    }
  }

  @handle_tools(world, offer)
}

fn Props.is_at_a_barricade(self, place: Place) -> Bool {
  place is :at(:beside | :under | :behind, anchor)
    and @room.carriers(anchor).any(id => @home(id) is :at(:against, _))
}

// He has at most one exit out of order, besides the one that he leaves by.
fn Props.other_exits(self, world: World, way: Id) -> List<Id> {
  others = @spyholes.filter(exit => exit != way)
  disturbed = others.filter(exit => world.things[exit] != @room.things[exit].found)
  if disturbed.is_empty() { others } else { disturbed }
}

// Ways to get at an exit that's barricaded or out of reach, and to tidy up afterwards.
fn Props.move_furniture<E>(self, world: World, exit: Id, offer: fn(Action) fails E) {
  beside: Place = :at(:beside, exit)
  is_high = @room.things[exit].has(:high)
  has_fetched_one =
    @of_kind(:furniture).any(id => world.place(id) == beside and @home(id) != beside)
  for furniture in @of_kind(:furniture) {
    place = world.place(furniture)
    if place == :at(:against, exit) {
      offer(:open_outward(exit))
      offer(:shift(furniture, beside))
    } else if is_high and place == beside {
      offer(:climb(furniture))
      if @home(furniture) != beside { offer(:shift(furniture, @home(furniture))) }
    } else if is_high and not has_fetched_one {
      offer(:shift(furniture, beside))
    }
  }
}

fn Props.stand_on_ice<E>(self, world: World, exit: Id, offer: fn(Action) fails E) {
  if not @room.things[exit].has(:high) { return }
  beside: Place = :at(:beside, exit)
  for ice in @of_kind(:ice) {
    if world.place(ice) == beside {
      offer(:climb(ice))
      offer(:pick_up(ice))
    } else {
      offer(:put(ice, beside))
    }
  }
}

fn Props.set_ice_melting<E>(self, world: World, exits: [Id], offer: fn(Action) fails E) {
  puddle = @room.puddle else return
  for ice in @of_kind(:ice) {
    if world.place(ice) != puddle { offer(:put(ice, puddle)) }
    for exit in exits {
      undone = @undone(world, exit)
      if undone.has(:latch) { offer(:prop(Prop { ice, exit, load: :latch })) }
      for furniture in @of_kind(:furniture) {
        if @home(furniture) == :at(:against, exit) {
          offer(:prop(Prop { ice, exit, load: :furniture(furniture) }))
        }
      }

      if not undone.has(:bolt) { continue }
      for weight in @of_kind(:weight) {
        for string in @of_kind(:string) {
          offer(:prop(Prop { ice, exit, load: :weight(weight, string) }))
        }
      }
    }
  }
}

fn Props.open_up<E>(self, world: World, exit: Id, offer: fn(Action) fails E) {
  status = world.things[exit]
  if status.is_open { return }

  if status.is_locked {
    for key in @of_kind(:key) { offer(:unlock(exit, key)) }
  }

  for fastening in Fastening.all {
    if status.is_fastened(fastening) { offer(:unfasten(exit, fastening)) }
  }

  offer(:open(exit))
}

fn Props.thread_strings<E>(
  self,
  world: World,
  exits: [Id],
  holes: [Hole],
  offer: fn(Action) fails E,
) {
  if @of_kind(:string).is_empty() { return }
  for vent in @high_vents {
    @move_furniture(world, vent, offer)
    @stand_on_ice(world, vent, offer)
  }

  for job in @jobs(world, exits) {
    if world.lines.any(line => line.job == job) { continue }
    for hole in @holes_for(job, holes) {
      for string in @of_kind(:string) { offer(:thread(Line { string, hole, job })) }
    }
  }
}

// Any hole will do for most jobs, so long as it's wide enough, in reach, and never has to be
// closed.
fn Props.holes_for(self, job: Job, holes: [Hole]) -> List<Hole> {
  if job is :drag(_, :at(_, exit)) { return holes.filter(hole => hole.exit == exit) }
  lasting = holes.filter(hole => match hole.aperture {
    :gap | :letterbox => true
    :keyhole => false
    :whole => @room.things[hole.exit].found.is_open and @room.things[hole.exit].kind != :chimney
  })

  // The nearest one reads best.
  nearest = if job is :work(exit, _) | :turn(exit, _) {
    lasting.first_where(hole => hole.exit == exit)
  } else {
    none
  }

  low = lasting.first_where(hole => not @room.things[hole.exit].has(:high))
  if (nearest else low) is some(hole) { [hole] } else { copy holes }
}

// What there is for a string to do.
fn Props.jobs(self, world: World, exits: [Id]) -> List<Job> {
  var jobs = List<Job>()
  for exit in exits {
    for fastening in @undone(world, exit) {
      if fastening == :lock {
        for pin in @of_kind(:pin) { jobs.push(:turn(exit, pin)) }
      } else {
        jobs.push(:work(exit, fastening))
      }
    }
  }

  for tool in @tools {
    if @room.things[tool].kind.bulk == :flat { jobs.push_unique(:ferry(@home(tool))) }
  }

  for furniture in @of_kind(:furniture) {
    home = @home(furniture)
    if world.place(furniture) != home
        and home is :at(_, anchor)
        and @room.things[anchor].is_exit() {
      jobs.push(:drag(furniture, home))
    }
  }

  jobs
}

fn Props.close_up<E>(self, world: World, exit: Id, holes: [Hole], offer: fn(Action) fails E) {
  if world.things[exit].is_open {
    offer(:shut(exit))
    return
  }

  for fastening in @undone(world, exit) {
    match fastening {
      :lock => {
        for key in @of_kind(:key) { offer(:fasten(exit, :lock, :key(key))) }
        for tweezers in @of_kind(:tweezers) { offer(:fasten(exit, :lock, :tweezers(tweezers))) }
        offer(:fasten(exit, :lock, :spring))
      }
      :latch => offer(:fasten(exit, :latch, :jolt))
      :bolt => for magnet in @of_kind(:magnet) { offer(:fasten(exit, :bolt, :magnet(magnet))) }
    }

    offer(:fasten(exit, fastening, :arm))
    for rod in @of_kind(:rod) {
      for hole in holes { offer(:fasten(exit, fastening, :rod(rod, hole))) }
    }
  }
}

// Ways to get what he has carried out back to where it was found.
fn Props.send_back<E>(self, world: World, holes: [Hole], offer: fn(Action) fails E) {
  for tool in @tools {
    home = @home(tool)
    if not world.holds(tool) or not home.is_in_room() { continue }
    for line in world.lines {
      if line.job == :ferry(home) { offer(:haul(tool, line)) }
    }

    // Once it's through, it's out of his hands, so it has to land in the right place.
    slot = holes.first_where(
      hole => referee.answers_to(@room, :at(:beside, hole.exit), home)
        and world.allows(@room, :post(tool, hole))
    )
    if slot is some(hole) { offer(:post(tool, hole)) }

    for hole in holes {
      for rod in @of_kind(:rod) { offer(:fish(tool, rod, hole, home)) }
    }
  }
}

// The exit's fastenings that have to be done up again.
fn Props.undone(self, world: World, exit: Id) -> List<Fastening> {
  found = @room.things[exit].found
  Fastening.all.filter(each => found.is_fastened(each) and not world.things[exit].is_fastened(each))
}

// The search picks up whatever is lying about as it's needed, so this only takes the rest.
fn Props.handle_tools<E>(self, world: World, offer: fn(Action) fails E) {
  for tool in @tools {
    home = @home(tool)
    if world.holds(tool) {
      if home != :thief { offer(:put(tool, home)) }
    } else if world.place(tool) is :outside | :at(:in_lock, _) {
      offer(:pick_up(tool))
    }
  }
}
