// The room partway through an escape, and the rules for what the thief can do next.
//
// He begins inside the room as the writer described it, and never comes back once he has left.
import ./actions { Action, Line, Means, Prop }
import ./laws
import ./room { Fastening, Hole, Id, Kind, Place, Room, Status }

pub type Thief = inside | perched(Id) | outside

pub data World {
  things: List<Status>,  // in the same order as the room's
  thief: Thief = :inside,
  lines: List<Line> = [],
  prop: Prop? = none,
  melted: Id? = none,  // the ice, once its place is the puddle's
}

pub fn World.start(room: Room) -> World { World { things: room.things.map(thing => thing.found) } }

// Carries out the action if it's allowed, and returns whether it was. The claims say what no step
// may ever do, whatever tricks are added below.
pub fn World.attempt(edit self, room: Room, action: Action) -> Bool {
  claim result or self == old self
  claim @things.size == old @things.size
  claim if result { laws.uses_what_is_there(room, old self, action) }
  claim if result { laws.keeps_within_reach(room, old self, action, self) }
  claim if result { laws.leaves_by_an_exit(room, old self, action, self) }
  claim if result { laws.opens_only_what_is_free(room, old self, self) }
  claim if result { laws.works_fastenings_fairly(room, old self, action, self) }
  claim if result { laws.melts_ice_last(room, old self, self) }

  // What a pulled string or the melting ice does depends on how it was rigged.
  spec was_sound = laws.is_rigged_soundly(room, old self)
  claim if was_sound { laws.is_rigged_soundly(room, self) }
  claim if was_sound { laws.moves_only_what_he_can(room, old self, action, self) }
  claim if was_sound { laws.keeps_out_of_locked_things(room, old self, self) }
  claim if was_sound { laws.keeps_to_landmarks(room, old self, self) }
  claim if was_sound and result {
    laws.turns_locks_with_their_keys(room, old self, action, self)
  }

  if not @allows(room, action) { return false }
  @perform(action)
  true
}

// Whether the action can be carried out now. The things that it names have to exist.
pub fn World.allows(self, room: Room, action: Action) -> Bool {
  // The ice takes hours, and he doesn't stay for it.
  if @melted is not none { return false }

  match action {
    :pick_up(tool) => room.things[tool].kind.role == :tool and @can_touch(room, @place(tool))
    :put(tool, place) => @holds(tool) and @can_put(room, tool, place)
    :unfasten(exit, fastening) => {
      needs_key = fastening == :lock and room.things[exit].has(:deadlock)
      @is_at(room, exit) and @things[exit].is_fastened(fastening) and not needs_key
    }
    :unlock(exit, key) => {
      is_ready = @place(key) == :at(:in_lock, exit) or @can_insert(room, key, exit)
      @is_at(room, exit) and @things[exit].is_locked and is_ready and room.key_fits(key, exit)
    }
    :open(exit) => @can_swing(room, exit) and not @things[exit].is_open and not @is_barricaded(exit)
    :open_outward(exit) =>
      @can_swing(room, exit) and not @things[exit].is_open and not room.things[exit].has(:inward)
    :shift(furniture, place) => @can_move(room, furniture) and @can_stand(room, furniture, place)
    :climb(step) =>
      @thief == :inside and room.things[step].bears_a_man() and @place(step).is_on_floor()
    :climb_down(step) => @thief == :perched(step)
    :shut(exit) => @can_swing(room, exit) and @things[exit].is_open
    :leave(exit) =>
      @is_at(room, exit) and @things[exit].is_open and room.things[exit].admits_a_man()
    :fasten(exit, fastening, means) => {
      @thief == :outside
        and @can_fasten(room, exit, fastening)
        and @works(room, exit, fastening, means)
    }
    :post(tool, hole) => @can_send_in(room, tool, hole)
    :fish(tool, rod, hole, place) => {
      tool != rod
        and @can_send_in(room, tool, hole)
        and @can_poke(room, rod, hole)
        and @is_exposed(room, place)
    }
    :thread(line) => @can_thread(room, line)
    :pull(line) => @has_hold_of(room, line) and @can_pull(room, line)
    :prop(prop) => @can_prop(room, prop)
    :melt(ice) => @can_melt(room, ice)
    :haul(tool, line) => {
      :ferry(place) = line.job else return false
      room.things[tool].kind.bulk == :flat
        and @has_hold_of(room, line)
        and @can_send_in(room, tool, line.hole)
        and @is_exposed(room, place)
    }
  }
}

// Carries out an action that `allows` has accepted.
pub fn World.perform(edit self, action: Action) {
  match action {
    :pick_up(tool) => @things[tool].place = :thief
    :put(id, place) | :shift(id, place) => @things[id].place = place
    :unfasten(exit, fastening) => @things[exit].set_fastened(fastening, false)
    :unlock(exit, _) => @things[exit].is_locked = false
    :open(exit) | :open_outward(exit) => @things[exit].is_open = true
    :climb(step) => @thief = :perched(step)
    :climb_down(_) => @thief = :inside
    :shut(exit) => @things[exit].is_open = false
    :leave(_) => @thief = :outside
    :fasten(exit, fastening, _) => @things[exit].set_fastened(fastening, true)
    :post(tool, hole) => @things[tool].place = :at(:beside, hole.exit)
    :fish(tool, _, _, place) => @things[tool].place = place
    :thread(line) => @thread(line)
    :pull(line) => @pull(line)
    :prop(prop) => @set_up(prop)
    :melt(ice) => @melt(ice)
    :haul(tool, line) => if line.job is :ferry(place) { @things[tool].place = place }
  }
}

pub fn World.place(self, id: Id) -> Place { @things[id].place }

pub fn World.holds(self, tool: Id) -> Bool { @place(tool) == :thief }

fn World.holds_a(self, room: Room, kind: Kind, tool: Id) -> Bool {
  room.things[tool].kind == kind and @holds(tool)
}

// Whether he is inside, with the exit in reach.
pub fn World.is_at(self, room: Room, exit: Id) -> Bool {
  room.things[exit].is_exit() and match @thief {
    :inside => not room.things[exit].has(:high)
    :perched(step) => room.things[exit].has(:high) and @place(step) == :at(:beside, exit)
    :outside => false
  }
}

fn World.can_touch(self, room: Room, place: Place) -> Bool {
  match place {
    :wall | :thief | :rigged => false
    :outside => @thief == :outside
    :at(:in_lock, exit) => @is_at(room, exit)
    :floor | :middle | :corner | :at(_, _) => @thief == :inside and not is_locked_away(room, place)
  }
}

fn World.can_put(self, room: Room, tool: Id, place: Place) -> Bool {
  has_space = match place {
    :at(:in_lock, exit) => @can_insert(room, tool, exit)
    else => @is_spot(room, place)
  }

  room.things[tool].kind.role == :tool and has_space and @can_touch(room, place)
}

// Whether something could rest at the place. Nothing is on or in an exit, and "by the chair" means
// by the chair where the writer put it. So does "by the lamp" that's on it.
fn World.is_spot(self, room: Room, place: Place) -> Bool {
  :at(relation, anchor) = place else return true
  if room.things[anchor].is_exit() { return relation == :beside }
  room.things[anchor].is_landmark() and match relation {
    :on | :inside => true
    :beside | :under | :behind => @is_unmoved(room, anchor)
    :against | :in_lock => false
  }
}

fn World.is_unmoved(self, room: Room, id: Id) -> Bool {
  claim if result { laws.is_unmoved(room, self, id) }

  room.carriers(id).all(each => @place(each) == room.things[each].found.place)
}

fn World.is_barricaded(self, exit: Id) -> Bool {
  @things.any(thing => thing.place == :at(:against, exit))
}

fn World.can_move(self, room: Room, furniture: Id) -> Bool {
  @thief == :inside
    and room.things[furniture].kind == :furniture
    and not room.things[furniture].has(:fixed)
    and @is_loose(room, furniture)
}

// Even furniture can be locked away, if its place is given by something that is.
fn World.is_loose(self, room: Room, furniture: Id) -> Bool {
  @place(furniture) != :rigged and not is_locked_away(room, @place(furniture))
}

fn World.can_stand(self, room: Room, furniture: Id, place: Place) -> Bool {
  if place is :at(:against, exit) {
    return room.things[exit].kind == :door and not @things[exit].is_open
  }

  if place is :at(_, anchor) and anchor == furniture { return false }
  place.is_on_floor() and @is_spot(room, place) and not is_locked_away(room, place)
}

fn World.has_key_in(self, exit: Id) -> Bool {
  @things.any(thing => thing.place == :at(:in_lock, exit))
}

fn World.can_turn_key(self, room: Room, exit: Id) -> Bool {
  @things.find_where(thing => thing.place == :at(:in_lock, exit)) is some(key)
    and room.key_fits(key, exit)
}

// A key on either side of a lock keeps any other out.
fn World.can_insert(self, room: Room, key: Id, exit: Id) -> Bool {
  @holds(key) and room.key_fits(key, exit) and not @has_key_in(exit)
}

fn World.can_swing(self, room: Room, exit: Id) -> Bool {
  room.things[exit].has_hinges()
    and not room.things[exit].has(:sealed)
    and not @things[exit].is_secured()
    and (@thief == :outside or @is_at(room, exit))
}

fn World.can_fasten(self, room: Room, exit: Id, fastening: Fastening) -> Bool {
  room.things[exit].has(fastening.fitting)
    and not @things[exit].is_open
    and not @things[exit].is_fastened(fastening)
}

fn World.works(self, room: Room, exit: Id, fastening: Fastening, means: Means) -> Bool {
  match means {
    :key(key) =>
      fastening == :lock and @can_insert(room, key, exit) and not room.things[exit].has(:no_keyhole)
    :spring => fastening == :lock and not room.things[exit].has(:deadlock)
    :jolt => fastening == :latch and not room.is_quiet
    :arm => room.things[exit].has(:letterbox) and (fastening != :lock or @can_turn_key(room, exit))
    :rod(rod, hole) => fastening != :lock and @can_poke(room, rod, hole)
    :magnet(magnet) =>
      fastening == :bolt and @holds_a(room, :magnet, magnet) and not room.things[exit].has(:brass)
    :tweezers(tweezers) => {
      fastening == :lock
        and @holds_a(room, :tweezers, tweezers)
        and room.things[exit].has(:keyhole)
        and @can_turn_key(room, exit)
    }
  }
}

pub fn World.is_clear(self, room: Room, hole: Hole) -> Bool {
  room.has_hole(hole) and match hole.aperture {
    :keyhole => not @has_key_in(hole.exit)
    :gap | :letterbox => true
    :whole => @things[hole.exit].is_open
  }
}

// Whether he is outside, holding a tool that will go through the hole.
fn World.can_send_in(self, room: Room, tool: Id, hole: Hole) -> Bool {
  fits = Int(room.things[tool].kind.bulk) <= Int(hole.aperture.width)
  @thief == :outside and @holds(tool) and fits and @is_clear(room, hole)
}

// Things can be dropped down a chimney, but nothing can be steered through one.
fn is_straight(room: Room, hole: Hole) -> Bool { room.things[hole.exit].kind != :chimney }

fn World.can_poke(self, room: Room, rod: Id, hole: Hole) -> Bool {
  @holds_a(room, :rod, rod) and @can_send_in(room, rod, hole) and is_straight(room, hole)
}

// Whether the place is in the open, so that something can be got to it from a distance.
fn World.is_exposed(self, room: Room, place: Place) -> Bool {
  :at(relation, _) = place else return place.is_on_floor()
  relation is :beside | :on | :under and @is_spot(room, place) and not is_shut_away(room, place)
}

// A tray on a shelf in a cupboard is in the cupboard. Such a chain names each thing at most once.
// She knows nothing of scenery's shape, so there may be no space under it.
fn is_shut_away(room: Room, place: Place) -> Bool {
  claim result == laws.is_hidden(room, place, room.things.size)
  claim result or not laws.is_locked_in(room, place, room.things.size)

  var support = place
  for passed in 0..room.things.size {
    invariant laws.is_hidden(room, place, room.things.size)
      == laws.is_hidden(room, support, room.things.size - passed)

    :at(relation, anchor) = support else return false
    if relation is :inside | :behind { return true }
    if relation == :under and room.things[anchor].kind == :scenery { return true }
    support = room.things[anchor].found.place
  }

  false
}

// What's in a locked cupboard, by such a chain, is out of reach of his hands as well.
fn is_locked_away(room: Room, place: Place) -> Bool {
  claim result == laws.is_locked_in(room, place, room.things.size)

  var support = place
  for passed in 0..room.things.size {
    invariant laws.is_locked_in(room, place, room.things.size)
      == laws.is_locked_in(room, support, room.things.size - passed)

    :at(relation, anchor) = support else return false
    thing = room.things[anchor]
    if not thing.is_landmark() { return false }
    if relation == :inside and thing.found.is_locked { return true }
    support = thing.found.place
  }

  false
}

fn World.can_thread(self, room: Room, line: Line) -> Bool {
  can_attach = match line.job {
    :work(exit, fastening) => fastening != :lock
      and room.things[exit].has(fastening.fitting)
      and @is_at(room, exit)
      and not @things[exit].is_fastened(fastening)
    :drag(furniture, _) => @can_move(room, furniture) and not room.things[furniture].has(:heavy)
    :turn(exit, pin) => @is_at(room, exit)
      and @has_key_in(exit)
      and not @things[exit].is_locked
      and @holds_a(room, :pin, pin)
    :ferry(place) => @thief == :inside
      and place is :at(_, anchor)
      and room.things[anchor].is_landmark()
      and not is_locked_away(room, place)
  }

  can_attach
    and @holds_a(room, :string, line.string)
    and @is_clear(room, line.hole)
    and is_straight(room, line.hole)
    and @can_get_up_to(room, line.hole.exit)
}

fn World.can_get_up_to(self, room: Room, exit: Id) -> Bool {
  claim result == (laws.has_step(room, self, exit) or not room.things[exit].has(:high))

  if not room.things[exit].has(:high) { return true }
  for step, thing in @things {
    if thing.place == :at(:beside, exit) and room.things[step].bears_a_man() { return true }
  }

  false
}

// What he has to get onto to thread the exit, if anything. He'd sooner trust furniture than ice.
pub fn World.footing(self, room: Room, exit: Id) -> Id? {
  if not room.things[exit].has(:high) or @is_at(room, exit) { return none }
  steps =
    room.ids_where(thing => thing.bears_a_man()).filter(id => @place(id) == :at(:beside, exit))
  steps.min_by(id => room.things[id].kind == :ice)
    else panic("the rules only let him thread a high hole from a step")
}

fn World.thread(edit self, line: Line) {
  @things[line.string].place = :rigged
  if line.job is :turn(_, pin) { @things[pin].place = :rigged }
  @lines.push(line)
}

fn World.has_hold_of(self, room: Room, line: Line) -> Bool {
  @thief == :outside and @lines.has(line) and @is_clear(room, line.hole)
}

fn World.can_pull(self, room: Room, line: Line) -> Bool {
  match line.job {
    :work(exit, fastening) => @can_fasten(room, exit, fastening)
    // The pin has to follow the string out.
    :turn(exit, _) => @can_fasten(room, exit, :lock)
      and @can_turn_key(room, exit)
      and line.hole.aperture != :keyhole
    :ferry(_) => true
    // Furniture only comes towards whoever is pulling.
    :drag(furniture, place) => place is :at(_, exit)
      and exit == line.hole.exit
      and @is_loose(room, furniture)
      and @can_stand(room, furniture, place)
  }
}

fn World.pull(edit self, line: Line) {
  match line.job {
    :work(exit, fastening) => @things[exit].set_fastened(fastening, true)
    :drag(furniture, place) => @things[furniture].place = place
    :turn(exit, pin) => {
      @things[exit].is_locked = true
      @things[pin].place = :thief
    }
    :ferry(_) => {}
  }

  @things[line.string].place = :thief
  @lines.retain(each => each != line)
}

fn World.can_prop(self, room: Room, prop: Prop) -> Bool {
  exit = prop.exit
  can_load = match prop.load {
    :latch => room.things[exit].has(:latch) and not @things[exit].is_latched
    :furniture(furniture) => @can_move(room, furniture) and @place(furniture) == :at(:beside, exit)
    :weight(weight, string) => {
      room.things[exit].has(:bolt)
        and not @things[exit].is_bolted
        and @holds_a(room, :weight, weight)
        and @holds_a(room, :string, string)
    }
  }

  can_load and @prop is none and @is_at(room, exit) and @holds_a(room, :ice, prop.ice)
}

fn World.set_up(edit self, prop: Prop) {
  @prop = prop
  @place_load(prop, :rigged, :rigged)
}

fn World.can_melt(self, room: Room, ice: Id) -> Bool {
  if @thief != :outside or room.things[ice].kind != :ice { return false }
  prop = @prop else return @place(ice).is_in_room()
  prop.ice == ice and match prop.load {
    :latch => @can_fasten(room, prop.exit, :latch)
    :furniture(furniture) => @can_stand(room, furniture, :at(:against, prop.exit))
    :weight(_, _) => @can_fasten(room, prop.exit, :bolt)
  }
}

fn World.melt(edit self, ice: Id) {
  @melted = ice
  prop = @prop.take() else return
  @place_load(prop, :at(:beside, prop.exit), :at(:against, prop.exit))
  match prop.load {
    :latch => @things[prop.exit].is_latched = true
    :weight(_, _) => @things[prop.exit].is_bolted = true
    :furniture(_) => {}
  }
}

fn World.place_load(edit self, prop: Prop, tools_place: Place, furniture_place: Place) {
  @things[prop.ice].place = tools_place
  match prop.load {
    :latch => {}
    :furniture(furniture) => @things[furniture].place = furniture_place
    :weight(weight, string) => {
      @things[weight].place = tools_place
      @things[string].place = tools_place
    }
  }
}
