import ./helpers { random_manuscript, written }
import ./search

test "every room that earns a speech has the makings of it" {
  var earned = Set<Trick>()
  for seed in 0..2_000 {
    room = random_manuscript(seed).room
    :escape(escape) = search.dullest_escape(room) else continue
    if interest.chief_trick(room, escape.steps) is some(trick) and trick.is_ingenious() {
      expect are_there(room, trick)
      earned.add(trick)
    }
  }

  expect earned.size == 6
}

test "a room that lacks something hasn't" {
  (method, sentences) = each(
    (
      Trick.key_lever,
      "The door is locked. The key is in the door. There is a pin. There is a cord",
    ),
    (Trick.ropeway, "The key is on the table. There is a cord"),
    (Trick.ice_step, "There is a skylight. There is ice. There is a puddle"),
    (Trick.ice_latch, "The door is latched. There is ice. The puddle is by the door"),
    (Trick.ice_barricade, "The bed is against the door. There is ice. The puddle is under the bed"),
    (
      Trick.ice_bolt,
      "The door is bolted. There is ice. There is a puddle. There is a cord. There is a brick",
    ),
  )
  expect are_there(written(sentences).room, method)
  for sentence in sentences.split('.') {
    expect not are_there(written(sentences.replace(sentence, "")).room, method)
  }
}
