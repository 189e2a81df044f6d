// A second rule book, for tests to compare the program with. It shares the program's data types,
// but calls none of its functions and reads none of its tables. Keep it that way.
import ./actions { Action, Line, Means, Prop }
import ./room { Fastening, Feature, Hole, Id, Kind, Place, Room, Status }
import ./world { World }

pub fn start(room: Room) -> World { World { things: room.things.map(thing => thing.found) } }

// The world after the action, or none if he can't do it.
pub fn after(room: Room, world: World, action: Action) -> World? {
  view = View { room, world }
  can_do = match world.thief {
    _ if world.melted is not none => false
    :inside => view.can_do_on_floor(action) or view.can_do_at_exit(action)
    :perched(step) => action == :climb_down(step) or view.can_do_at_exit(action)
    :outside => view.can_do_outside(action)
  }

  if can_do { changed(world, action) } else { none }
}

type View { room: read Room, world: read World }

fn View.can_do_on_floor(self, action: Action) -> Bool {
  match action {
    :pick_up(id) => @is_portable(id) and is_resting_place(@at(id)) and not @is_in_a_safe(@at(id))
    :put(id, place) => @carries(id) and is_resting_place(place) and @exists(place)
    :shift(id, place) => @can_shove(id) and @has_standing_room(id, place)
    :climb(id) => @is_sturdy(id) and is_floor(@at(id))
    :thread(line) => match line.job {
      :drag(id, _) => @can_shove(id) and not @has(id, :heavy) and @can_run(line)
      :ferry(place) => place is :at(_, id)
        and @kind(id) is :furniture | :scenery
        and not @is_in_a_safe(place)
        and @can_run(line)
      else => false
    }
    else => false
  }
}

fn View.can_do_at_exit(self, action: Action) -> Bool {
  match action {
    :pick_up(key) => @at(key) is :at(:in_lock, exit) and @reaches(exit)
    :put(key, :at(:in_lock, exit)) => @reaches(exit) and @can_use_key(key, exit)
    :unfasten(exit, :lock) if @has(exit, :deadlock) => false
    :unfasten(exit, fastening) => @reaches(exit) and @is_done_up(exit, fastening)
    :unlock(exit, key) => @reaches(exit)
      and @is_done_up(exit, :lock)
      and (@at(key) == :at(:in_lock, exit) or @can_use_key(key, exit))
    :open(exit) => @reaches(exit) and @is_free(exit) and not @has_any(:at(:against, exit))
    :open_outward(exit) => @reaches(exit) and @is_free(exit) and not @has(exit, :inward)
    :shut(exit) => @reaches(exit) and @is_ajar(exit)
    :leave(exit) => @reaches(exit)
      and @is_open(exit)
      and not (@kind(exit) == :ventilator or @has(exit, :narrow) or @has(exit, :barred))
    :thread(line) => @can_run(line) and match line.job {
      :work(_, :lock) | :drag(_, _) | :ferry(_) => false
      :work(exit, fastening) => @reaches(exit) and @is_undone(exit, fastening)
      :turn(exit, pin) =>
        @reaches(exit) and @wields(pin, :pin) and @has_key(exit) and @is_undone(exit, :lock)
    }
    :prop(Prop { ice, exit, load }) => @wields(ice, :ice) and @reaches(exit) and match load {
      :latch => @is_undone(exit, :latch)
      :furniture(id) => @world.thief == :inside and @can_shove(id) and @at(id) == :at(:beside, exit)
      :weight(weight, string) =>
        @is_undone(exit, :bolt) and @wields(weight, :weight) and @wields(string, :string)
    }
    else => false
  }
}

fn View.can_do_outside(self, action: Action) -> Bool {
  match action {
    :pick_up(id) => @at(id) == :outside
    :put(id, :outside) => @carries(id)
    :open(exit) => @is_free(exit) and not @has_any(:at(:against, exit))
    :open_outward(exit) => @is_free(exit) and not @has(exit, :inward)
    :shut(exit) => @is_ajar(exit)
    :fasten(exit, fastening, means) => @can_catch(exit, fastening) and @does(means, exit, fastening)
    :post(id, hole) => @passes(id, hole)
    :fish(id, rod, hole, place) =>
      id != rod and @passes(id, hole) and @pokes(rod, hole) and @is_in_sight(place)
    :haul(id, line) => line.job is :ferry(place)
      and @world.lines.has(line)
      and @kind(id) is :key | :pin | :tweezers
      and @passes(id, line.hole)
      and @is_in_sight(place)
    :pull(line) => @world.lines.has(line) and @is_clear(line.hole) and match line.job {
      :work(exit, fastening) => @can_catch(exit, fastening)
      :turn(exit, pin) => @can_catch(exit, :lock) and @has_key(exit) and @fits(pin, line.hole)
      :drag(id, place) => place is :at(_, exit)
        and exit == line.hole.exit
        and @can_shove(id)
        and @has_standing_room(id, place)
      :ferry(_) => true
    }
    :melt(ice) => @kind(ice) == :ice and match @world.prop {
      none => is_resting_place(@at(ice))
      some(Prop { exit, load: :latch, .. }) => @can_catch(exit, :latch)
      some(Prop { exit, load: :weight(_, _), .. }) => @can_catch(exit, :bolt)
      some(Prop { exit, load: :furniture(id), .. }) => @has_standing_room(id, :at(:against, exit))
    }
    else => false
  }
}

fn View.does(self, means: Means, exit: Id, fastening: Fastening) -> Bool {
  match (fastening, means) {
    (:lock, :key(key)) => @can_use_key(key, exit) and not @has(exit, :no_keyhole)
    (:lock, :spring) => not @has(exit, :deadlock)
    (:lock, :arm) => @has_key(exit) and @has(exit, :letterbox)
    (:lock, :tweezers(id)) => @has_key(exit) and @has(exit, :keyhole) and @wields(id, :tweezers)
    (:bolt | :latch, :arm) => @has(exit, :letterbox)
    (:bolt | :latch, :rod(rod, hole)) => @pokes(rod, hole)
    (:bolt, :magnet(id)) => @wields(id, :magnet) and not @has(exit, :brass)
    (:latch, :jolt) => not @room.is_quiet
    else => false
  }
}

fn changed(take world: World, action: Action) -> World {
  edit things = world.things
  match action {
    :pick_up(id) => things[id].place = :thief
    :put(id, place) | :shift(id, place) | :fish(id, _, _, place) => things[id].place = place
    :haul(id, line) => if line.job is :ferry(place) { things[id].place = place }
    :post(id, hole) => things[id].place = :at(:beside, hole.exit)
    :unfasten(exit, fastening) => set(edit things[exit], fastening, false)
    :unlock(exit, _) => set(edit things[exit], :lock, false)
    :fasten(exit, fastening, _) => set(edit things[exit], fastening, true)
    :open(exit) | :open_outward(exit) | :shut(exit) => things[exit].is_open = action is not :shut(_)
    :climb(id) => world.thief = :perched(id)
    :climb_down(_) => world.thief = :inside
    :leave(_) => world.thief = :outside
    :thread(line) => {
      for id in tackle(line) { things[id].place = :rigged }
      world.lines.push(line)
    }
    :pull(line) => {
      for id in tackle(line) { things[id].place = :thief }
      if line.job is :work(exit, fastening) { set(edit things[exit], fastening, true) }
      if line.job is :turn(exit, _) { set(edit things[exit], :lock, true) }
      if line.job is :drag(id, place) { things[id].place = place }
      world.lines = world.lines.filter(each => each.string != line.string)
    }
    :prop(prop) => {
      for id in parts(prop) { things[id].place = :rigged }
      world.prop = prop
    }
    :melt(ice) => {
      if world.prop is some(prop) {
        for id in parts(prop) { things[id].place = :at(:beside, prop.exit) }
        if prop.load is :furniture(id) { things[id].place = :at(:against, prop.exit) }
        if prop.load is :latch { set(edit things[prop.exit], :latch, true) }
        if prop.load is :weight(_, _) { set(edit things[prop.exit], :bolt, true) }
      }

      world.prop = none
      world.melted = ice
    }
  }

  world
}

fn set(edit status: Status, fastening: Fastening, is_done_up: Bool) {
  if fastening == :lock { status.is_locked = is_done_up }
  if fastening == :bolt { status.is_bolted = is_done_up }
  if fastening == :latch { status.is_latched = is_done_up }
}

fn tackle(line: Line) -> List<Id> {
  if line.job is :turn(_, pin) { [line.string, pin] } else { [line.string] }
}

fn parts(prop: Prop) -> List<Id> {
  match prop.load {
    :latch => [prop.ice]
    :furniture(id) => [prop.ice, id]
    :weight(weight, string) => [prop.ice, weight, string]
  }
}

// Things

fn View.kind(self, id: Id) -> Kind { @room.things[id].kind }
fn View.has(self, id: Id, feature: Feature) -> Bool { @room.things[id].features.has(feature) }
fn View.at(self, id: Id) -> Place { @world.things[id].place }
fn View.carries(self, id: Id) -> Bool { @at(id) is :thief }
fn View.wields(self, id: Id, kind: Kind) -> Bool { @carries(id) and @kind(id) == kind }
fn View.is_exit(self, id: Id) -> Bool { @at(id) is :wall }

fn View.is_portable(self, id: Id) -> Bool {
  not @is_exit(id) and @kind(id) is not (:furniture | :scenery)
}

fn View.is_sturdy(self, id: Id) -> Bool {
  @kind(id) is :furniture | :ice and not @has(id, :rickety)
}

fn View.can_shove(self, id: Id) -> Bool {
  @kind(id) == :furniture
    and not @has(id, :fixed)
    and @at(id) != :rigged
    and not @is_in_a_safe(@at(id))
}

// Places

fn is_floor(place: Place) -> Bool {
  place is :floor | :middle | :corner | :at(:beside | :under | :behind, _)
}

fn is_resting_place(place: Place) -> Bool { is_floor(place) or place is :at(:on | :inside, _) }

fn View.has_any(self, place: Place) -> Bool { @world.things.any(thing => thing.place == place) }

// This goes by where things are now, where the rules go by where they were found.
fn View.is_in_a_safe(self, place: Place) -> Bool {
  var within = place

  // He can stand two pieces of furniture by each other.
  for _ in @room.things {
    :at(relation, id) = within else break
    if relation == :inside and @world.things[id].is_locked and not @is_exit(id) { return true }
    within = @at(id)
  }

  false
}

// There's no "under the chair" while the chair is somewhere else, nor "by the lamp" that's on it.
fn View.exists(self, place: Place) -> Bool {
  :at(relation, id) = place else return true
  if @is_exit(id) { return relation == :beside }
  if @is_in_a_safe(place) { return false }
  not @is_portable(id) and (not is_floor(place) or @has_stayed(id))
}

fn View.has_stayed(self, id: Id) -> Bool {
  if @at(id) is :at(:on | :inside, below) { return @has_stayed(below) }
  @at(id) == @room.things[id].found.place
}

fn View.has_standing_room(self, furniture: Id, place: Place) -> Bool {
  match place {
    :at(_, id) if id == furniture => false
    :at(:against, id) => @kind(id) == :door and not @is_open(id)
    else => is_floor(place) and @exists(place)
  }
}

fn View.is_in_sight(self, place: Place) -> Bool {
  is_resting_place(place) and @exists(place) and not @is_screened(place)
}

fn View.is_screened(self, place: Place) -> Bool {
  :at(relation, id) = place else return false
  (relation, @kind(id)) is (:inside | :behind, _) | (:under, :scenery)
    or @is_screened(@room.things[id].found.place)
}

// Exits

fn View.reaches(self, exit: Id) -> Bool {
  if not @has(exit, :high) { return @world.thief == :inside and @is_exit(exit) }
  @world.thief is :perched(id) and @at(id) == :at(:beside, exit)
}

fn View.is_open(self, exit: Id) -> Bool { @world.things[exit].is_open }
fn View.is_ajar(self, exit: Id) -> Bool { @is_open(exit) and @kind(exit) is :door | :window }
fn View.has_key(self, exit: Id) -> Bool { @has_any(:at(:in_lock, exit)) }

// It's shut, and nothing fastens it.
fn View.is_free(self, exit: Id) -> Bool {
  @world.things[exit] == Status { place: :wall } and not @has(exit, :sealed)
}

fn View.is_done_up(self, exit: Id, fastening: Fastening) -> Bool {
  status = @world.things[exit]
  [status.is_locked, status.is_bolted, status.is_latched][Int(fastening)]
}

fn View.is_undone(self, exit: Id, fastening: Fastening) -> Bool {
  @has(exit, [Feature.lock, :bolt, :latch][Int(fastening)]) and not @is_done_up(exit, fastening)
}

fn View.can_catch(self, exit: Id, fastening: Fastening) -> Bool {
  not @is_open(exit) and @is_undone(exit, fastening)
}

fn View.can_use_key(self, key: Id, exit: Id) -> Bool {
  @wields(key, :key)
    and @has(exit, :lock)
    and not @has_key(exit)
    and not @room.things[key].misfits.has(exit)
}

// Holes

fn View.is_clear(self, hole: Hole) -> Bool {
  match hole.aperture {
    :keyhole => @has(hole.exit, :keyhole) and not @has_key(hole.exit)
    :gap => @has(hole.exit, :gap)
    :letterbox => @has(hole.exit, :letterbox)
    :whole => @is_open(hole.exit)
  }
}

fn View.fits(self, id: Id, hole: Hole) -> Bool {
  match hole.aperture {
    :keyhole => @kind(id) == :string
    :gap => @kind(id) is :string | :key | :pin | :tweezers
    :letterbox | :whole => @kind(id) != :ice
  }
}

fn View.passes(self, id: Id, hole: Hole) -> Bool {
  @carries(id) and @fits(id, hole) and @is_clear(hole)
}

fn View.pokes(self, rod: Id, hole: Hole) -> Bool {
  @kind(rod) == :rod and @passes(rod, hole) and @kind(hole.exit) != :chimney
}

fn View.can_run(self, line: Line) -> Bool {
  exit = line.hole.exit
  if not @wields(line.string, :string) or not @is_clear(line.hole) or @kind(exit) == :chimney {
    return false
  }

  for id in 0..@room.things.size {
    if @at(id) == :at(:beside, exit) and @is_sturdy(id) { return true }
  }

  not @has(exit, :high)
}
