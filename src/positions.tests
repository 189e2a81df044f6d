import ./actions { Line, Prop }
import ./room { Hole }
import ./world { Thief }

const ids: List<Id> = [0, 1, 2]

fn places() -> List<Place> {
  plain: List<Place> = [:wall, :floor, :middle, :corner, :outside, :thief, :rigged]
  plain + ids.flat_map(id => Relation.all.map(relation => Place.at(relation, id)))
}

fn lines() -> List<Line> {
  var jobs = places().map(place => Job.ferry(place))
  for id in ids {
    jobs.append(Fastening.all.map(fastening => Job.work(id, fastening)))
    jobs.append(places().map(place => Job.drag(id, place)))
    jobs.append(ids.map(pin => Job.turn(id, pin)))
  }

  holes = ids.flat_map(exit => Aperture.all.map(aperture => Hole { exit, aperture }))
  jobs.flat_map(job => holes.flat_map(hole => ids.map(string => Line { string, hole, job })))
}

fn props() -> List<Prop> {
  var loads: List<Load> = [:latch]
  for id in ids {
    loads.push(:furniture(id))
    loads.append(ids.map(string => Load.weight(id, string)))
  }

  loads.flat_map(load => ids.flat_map(ice => ids.map(exit => Prop { ice, exit, load })))
}

// Each differs from the start in one part, and every value of each part is there.
fn worlds() -> List<World> {
  start = World { things: ids.map(_ => Status { place: :floor }) }
  var all = lines().map(line => World { ..start, lines: [line] })
  all.append(props().map(prop => World { ..start, prop }))
  all.push(World { ..start, thief: :outside })
  for id in ids {
    all.append([World { ..start, thief: :perched(id) }, World { ..start, melted: id }])
    for place in places() {
      for flags in 0..16 {
        var world = copy start
        world.things[id] = Status {
          place,
          is_open: flags % 2 == 1,
          is_locked: flags / 2 % 2 == 1,
          is_bolted: flags / 4 % 2 == 1,
          is_latched: flags / 8 == 1,
        }

        all.push(world)
      }
    }
  }

  all
}

fn code_of(position: Position) -> Code {
  var code: Code = [7]
  position.write_code(edit code)
  code
}

test "different positions have different codes" {
  pocketfuls: List<List<Id>> = [[], [0], [1], [0, 1]]
  var positions = Set<Position>(), codes = Set<Code>()
  for world in worlds() {
    for handled in pocketfuls {
      for way in 0..2 {
        positions.add(Position { world, way, handled })
        codes.add(code_of(Position { world, way, handled }))
      }
    }
  }

  expect codes.size == positions.size and codes.size > 10_000
}

test "the order in which he handled the tools makes no difference" {
  world = World { things: ids.map(_ => Status { place: :floor }) }
  expect code_of(Position { world, way: 0, handled: [1, 2] })
    == code_of(Position { world, way: 0, handled: [2, 1] })
}
