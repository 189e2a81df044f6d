// Finds the dullest escape, by always going on from the dullest position that has been reached.
import ./actions { Action }
import ./ideas { Props }
import ./interest { Interest, Trick }
import ./positions { Code, Position }
import ./referee { Escape, Loose }
import ./room { Id, Room }
import ./world { World }

// Trying an idea costs one unit for each thing in the room, which bounds both time and memory.
pub const afternoon = 20_000_000

// Neither of the last two means that there is no escape.
pub type Finding =
  | escape(Escape)
  | out_of_ideas(Loose?)  // with her nearest miss, unless she never got him outside
  | out_of_time

// The ingenious method whose speech it earns, if any.
pub fn Finding.speech(self) -> Trick? {
  claim (result is not none)
    == (self is :escape(escape) and interest.has_a_marvel(escape.room, escape.steps))
  claim if result is some(trick) { trick.is_ingenious() }

  :escape(escape) = self else return none
  trick = try interest.chief_trick(escape.room, escape.steps)
  if trick.is_ingenious() { trick } else { none }
}

// A step, the tools that he must have collected for it, and the link for the step before.
type Link { previous: Size?, collected: List<Id>, action: Action }

// The heap moves leads about, so they're kept small.
type Lead {
  interest: Interest,
  way: Id,
  link: Size? = none,
  entry: Size? = none,  // where its position is in `dullest`
  position: Box<Position>,
}

type Search {
  patience: Int,
  start: World,
  leads: Heap<Lead> = Heap(),
  links: List<Link> = [],
  dullest: Map<Code, Interest> = Map(),
  code: Code = [],
  nearest_miss: Loose? = none,
}

type OutOfTime {}

pub fn dullest_escape(room: Room, patience: Int = afternoon) -> Finding {
  claim if result is :escape(escape) { escape.room == room }

  finding_and_cost(room, patience).0
}

// The same, with how much of her patience it took.
pub fn finding_and_cost(room: Room, patience: Int) -> (Finding, Int) {
  var search = Search { patience, start: World.start(room) }
  finding = search.conclude(room)
  (finding, patience - search.patience)
}

fn Search.conclude(edit self, room: Room) -> Finding {
  claim if result is :escape(escape) { escape.room == room }

  found = @run(room) catch _ { return :out_of_time }
  steps = found else return :out_of_ideas(@nearest_miss)
  :escape(Escape.of(room, steps) else panic("the search only takes steps that the rules allow"))
}

fn Search.run(edit self, room: Room) -> List<Action>? {
  for way in room.ids_where(thing => thing.admits_a_man()) {
    @spend(room)
    position = Box.of(Position { world: @start, way })
    @leads.push(Lead { interest: Interest {}, way, position }, is_duller)
  }

  props = Props.new(room)
  while @leads.pop(is_duller) is some(lead) {
    position = lead.position
    if lead.entry is some(entry) and @dullest.value_at(entry) < lead.interest { continue }
    if referee.is_the_scene(room, position.world) { return @steps_to(lead.link) }
    @note_miss(room, position.world)
    props.each_idea(position.world, position.way, action => @follow(room, lead, action))
  }

  none
}

// Ties go to what was mentioned or thought of first, so that a room always gets the same answer.
fn is_duller(a: Lead, b: Lead) -> Bool {
  (a.interest, a.way, a.link else 0) < (b.interest, b.way, b.link else 0)
}

fn Search.note_miss(edit self, room: Room, world: World) {
  if world.thief != :outside or not world.lines.is_empty() or world.prop is not none { return }
  loose = referee.loose_ends(room, world)
  if @nearest_miss is some(nearest) and distance(room, nearest) <= distance(room, loose) { return }
  @nearest_miss = loose
}

// A stray key is a nearer miss than an unlocked door, and more use for the writer to hear about.
fn distance(room: Room, loose: Loose) -> Int {
  loose.things.sum(id => if room.things[id].is_exit() { 3 } else { 2 })
    + if loose.has_puddle { 2 } else { 0 }
}

fn Search.spend(edit self, room: Room) {
  if @patience < room.things.size { fail OutOfTime {} }
  @patience -= room.things.size
}

fn Search.follow(edit self, room: Room, lead: Lead, action: Action) {
  @spend(room)
  var collected = action.tools_in_hand()
  collected.retain(tool => @is_lying_about(room, lead.position.value, tool))
  if collected.is_empty() and not lead.position.world.allows(room, action) { return }

  var position = copy lead.position.value, interest = lead.interest
  for tool in collected {
    position.world.perform(:pick_up(tool))
    interest.add(room, :pick_up(tool))
  }

  if not position.world.attempt(room, action) { return }
  interest.add(room, action)
  for id in things_used(room, position.world, action) {
    if room.things[id].kind.role == :tool { position.handled.push_unique(id) }
  }

  position.write_code(edit @code)
  entries = @dullest.size
  entry = @dullest.position_or_insert(@code, interest)
  if entry < entries and @dullest.value_at(entry) <= interest { return }
  @dullest.value_at(entry) = interest
  @links.push(Link { previous: lead.link, collected, action })
  next = Lead { interest, way: lead.way, link: @links.size - 1, entry, position: Box.of(position) }
  @leads.push(next, is_duller)
}

// A step that threads a high hole doesn't name what he stands on.
fn things_used(room: Room, world: World, action: Action) -> List<Id> {
  var used = action.things()
  if action is :thread(line) and world.footing(room, line.hole.exit) is some(id) { used.push(id) }
  used
}

// A tool that no step has touched could have been collected at the very start, if the rules allowed
// that. Deciding it only when it's wanted saves trying every pocketful. But a key that's in a lock
// makes a difference by being there.
fn Search.is_lying_about(self, room: Room, position: Position, tool: Id) -> Bool {
  not position.handled.has(tool)
    and position.world.place(tool) is not :at(:in_lock, _)
    and @start.allows(room, :pick_up(tool))
}

fn Search.steps_to(self, last: Size?) -> List<Action> {
  var steps = List<Action>(), collected = List<Id>(), next = last
  while next is some(at) {
    link = @links[at]
    steps.push(link.action)
    collected.extend(link.collected)
    next = link.previous
  }

  for tool in collected { steps.push(:pick_up(tool)) }
  steps.reversed()
}
