// How interesting the editor finds a method. She always sends the least interesting.
import ./actions { Action }
import ./room { Room }

// Anything that he does beyond picking things up and using a door in the ordinary way.
pub table Trick | wit: Size {
  window        | 1
  spring_lock   | 1
  outward       | 1
  step_up       | 2
  chimney       | 2
  jolt          | 2
  post          | 2
  arm           | 3
  rod           | 4
  magnet        | 5
  tweezers      | 5
  string        | 6
  drag          | 6
  key_lever     | 10
  ropeway       | 11
  ice_step      | 12
  ice_latch     | 13
  ice_barricade | 14
  ice_bolt      | 15
}

pub fn Trick.is_ingenious(self) -> Bool { @wit >= 10 }

// The six ingenious tricks, told by what he does and not by their wit: a pin that turns a key, a
// ropeway, ice that holds up any of three loads, and a step that melts.
spec fn is_marvel(room: Room, action: Action) -> Bool {
  match action {
    :thread(line) => line.job is :turn(_, _) | :ferry(_)
    :prop(_) => true
    :climb(step) =>
      room.things.get(step) is some(thing) and thing.kind == :ice and room.puddle is not none
    else => false
  }
}

pub spec fn has_a_marvel(room: Room, steps: [Action]) -> Bool {
  any step in steps { is_marvel(room, step) }
}

// Less is duller, and an earlier field outweighs all that follow it. So no heap of dull tricks
// ever adds up to an ingenious one.
pub data Interest { marvels: Size = 0, wit: Size = 0, steps: Size = 0 }

Interest is Ordered

pub fn trick_in(room: Room, action: Action) -> Trick? {
  claim (result is some(trick) and trick.is_ingenious()) == is_marvel(room, action)

  match action {
    :pick_up(_) | :put(_, _) | :unfasten(_, _) | :unlock(_, _) | :open(_) | :shut(_) => none
    :shift(_, _) | :climb_down(_) => none
    :open_outward(_) => :outward
    :climb(step) => if room.things[step].kind == :ice and room.puddle is not none {
      :ice_step
    } else {
      :step_up
    }
    :prop(prop) => match prop.load {
      :latch => :ice_latch
      :furniture(_) => :ice_barricade
      :weight(_, _) => :ice_bolt
    }
    :leave(exit) => match room.things[exit].kind {
      :door => none
      :chimney => :chimney
      else => :window
    }
    :fasten(_, _, means) => match means {
      :key(_) => none
      :spring => :spring_lock
      :jolt => :jolt
      :arm => :arm
      :rod(_, _) => :rod
      :magnet(_) => :magnet
      :tweezers(_) => :tweezers
    }
    :post(_, _) => :post
    :fish(_, _, _, _) => :rod
    :thread(line) => match line.job {
      :work(_, _) => :string
      :drag(_, _) => :drag
      :turn(_, _) => :key_lever
      :ferry(_) => :ropeway
    }
    :pull(_) | :haul(_, _) | :melt(_) => none
  }
}

pub fn Interest.add(edit self, room: Room, action: Action) {
  claim @marvels == old @marvels + if is_marvel(room, action) { 1 } else { 0 }

  // The search relies on this, to stop at the first escape that it comes to.
  claim old self < self

  @steps += 1
  trick = trick_in(room, action) else return
  @wit += trick.wit
  if trick.is_ingenious() { @marvels += 1 }
}

pub fn Interest.of(room: Room, steps: [Action]) -> Interest {
  claim (result.marvels > 0) == has_a_marvel(room, steps)

  var interest = Interest {}
  for step in steps { interest.add(room, step) }
  interest
}

// However long a dull method is, it ranks below every ingenious one.
pub proof fn dull_comes_first(dull: Interest, ingenious: Interest) {
  require dull.marvels == 0, ingenious.marvels > 0
  claim dull < ingenious
}

// The trick that the method will be remembered for.
pub fn chief_trick(room: Room, steps: [Action]) -> Trick? {
  claim (result is some(trick) and trick.is_ingenious()) == has_a_marvel(room, steps)

  tricks = steps.filter_map(step => trick_in(room, step))
  tricks.max_by(trick => trick.wit)
}
