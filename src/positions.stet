// Where the search has got to, and a short code for that. Looking up positions is most of the
// search's work, and a code is much quicker to look up.
import ./actions { Job, Load }
import ./room { Aperture, Fastening, Id, Place, Relation, Status }
import ./world { World }

pub data Position {
  world: World,
  way: Id,                 // the exit that he leaves by
  handled: List<Id> = [],  // the tools that some step has used, in any order
}

// Two positions in a room have the same code just when they're the same.
pub type Code = List<u32>

// It reuses the caller's list, to save making one for each idea.
pub fn Position.write_code(self, edit code: Code) {
  code.clear()
  for status in @world.things { code.push(u32(2 * status_number(status))) }
  for tool in @handled { code[tool] += 1 }

  thief = match @world.thief {
    :inside => 0
    :outside => 1
    :perched(step) => 2 + step
  }

  add(edit code, [@way, thief, @world.melted.map(ice => ice + 1) else 0, @world.lines.size])
  for line in @world.lines {
    add(edit code, [line.string, Aperture.all.size * line.hole.exit + Int(line.hole.aperture)])
    add(edit code, job_numbers(line.job))
  }

  if @world.prop is some(prop) {
    add(edit code, [prop.ice, prop.exit])
    add(edit code, load_numbers(prop.load))
  }
}

fn add(edit code: Code, numbers: [Int]) {
  for number in numbers { code.push(u32(number)) }
}

fn status_number(status: Status) -> Int {
  fastenings = Int(status.is_locked) + 2 * Int(status.is_bolted) + 4 * Int(status.is_latched)
  16 * place_number(status.place) + 8 * Int(status.is_open) + fastenings
}

fn place_number(place: Place) -> Int {
  match place {
    :wall => 0
    :floor => 1
    :middle => 2
    :corner => 3
    :outside => 4
    :thief => 5
    :rigged => 6
    :at(relation, anchor) => 7 + Relation.all.size * anchor + Int(relation)
  }
}

fn job_numbers(job: Job) -> [Int; 2] {
  match job {
    :work(exit, fastening) => [4 * exit, Int(fastening)]
    :drag(furniture, place) => [4 * furniture + 1, place_number(place)]
    :turn(exit, pin) => [4 * exit + 2, pin]
    :ferry(place) => [3, place_number(place)]
  }
}

fn load_numbers(load: Load) -> [Int; 2] {
  match load {
    :latch => [0, 0]
    :furniture(furniture) => [1, furniture]
    :weight(weight, string) => [2 + weight, string]
  }
}
