// Tries revisions on a copy of the manuscript, to see which speech each would earn.
import ./interest { Trick }
import ./makings
import ./manuscript { Manuscript }
import ./offers { revised }
import ./room { Room }
import ./search

// She sees a room of this many things through. With more, she gives up when her time is up.
const things_promised = 12
const time_allowed = 2 * search.afternoon

// Pruning a plot takes a search or two for each sentence, so she wants one that's quick to search.
const glance = search.afternoon / 500

// Writing a sentence takes about as long as this much searching.
const sentence_cost = 3_000

pub type OutOfTime {}

pub type Trials {
  time_taken: Int = 0,
  speeches: Map<Room, Trick?> = Map(),  // Different sentences often come to the same room.
}
  claim every room, trick in @speeches { trick == search.dullest_escape(room).speech() }

pub fn Trials.new() -> Trials { Trials {} }

// The sentences earn the speech for one of the aims, and with any one left out, the rest don't.
pub spec fn is_a_rewrite(manuscript: Manuscript, sentences: [Text], aims: [Trick]) -> Bool {
  would_earn(manuscript, sentences, aims)
    and every at in 0..sentences.size { not would_earn(manuscript, without(sentences, at), aims) }
}

// The search that `send` makes would come to one of the aims, once the sentences had been typed.
// That it can't without the makings is only tested.
spec fn would_earn(manuscript: Manuscript, sentences: [Text], aims: [Trick]) -> Bool {
  room = revised(manuscript, sentences).room
  aims.any(method => makings.are_there(room, method))
    and search.dullest_escape(room).speech() is some(trick)
    and aims.has(trick)
}

// The sentences without their idle ones, if they earn the speech for one of the aims.
pub fn Trials.pruned(
  edit self,
  manuscript: Manuscript,
  take sentences: List<Text>,
  aims: [Trick],
) -> List<Text>? {
  claim if succeeds {
    (result is not none) == would_earn(manuscript, old sentences, aims)
  }

  claim if succeeds and result is some(kept) { is_a_rewrite(manuscript, kept, aims) }

  if not @earns(manuscript, sentences, aims) { return none }

  // Leaving out one sentence can make another idle, so she goes round until each has been needed.
  var start = 0
  while @find_idler(manuscript, sentences, aims, start) is some(at) {
    sentences = without(sentences, at)
    start = at
  }

  sentences
}

// She looks backwards from the start, and then from the end.
fn Trials.find_idler(
  edit self,
  manuscript: Manuscript,
  sentences: [Text],
  aims: [Trick],
  start: Size,
) -> Size? {
  require start <= sentences.size
  claim if succeeds and result is some(at) {
    at < sentences.size and would_earn(manuscript, without(sentences, at), aims)
  }

  claim if succeeds and result is none {
    every at in 0..sentences.size { not would_earn(manuscript, without(sentences, at), aims) }
  }

  for at in reverse 0..start {
    invariant every done in at..start { not would_earn(manuscript, without(sentences, done), aims) }

    if @earns(manuscript, without(sentences, at), aims) { return at }
  }

  for at in reverse start..sentences.size {
    invariant every done in at..sentences.size {
      not would_earn(manuscript, without(sentences, done), aims)
    }

    if @earns(manuscript, without(sentences, at), aims) { return at }
  }

  none
}

fn Trials.earns(edit self, manuscript: Manuscript, sentences: [Text], aims: [Trick]) -> Bool {
  claim if succeeds { result == would_earn(manuscript, sentences, aims) }

  if manuscript.room.things.size > things_promised and @time_taken > time_allowed {
    fail OutOfTime {}
  }

  @time_taken += sentence_cost * sentences.size
  room = revised(manuscript, sentences).room
  if not aims.any(method => makings.are_there(room, method)) { return false }
  if not @speeches.has(room) {
    (finding, cost) = search.finding_and_cost(room, search.afternoon)
    @time_taken += cost
    @speeches[room] = finding.speech()
  }

  @speeches[room] is some(trick) and aims.has(trick)
}

// Whether a very short search shows that the sentences earn the method's speech.
pub fn soon_earns(manuscript: Manuscript, sentences: [Text], method: Trick) -> Bool {
  search.dullest_escape(revised(manuscript, sentences).room, glance).speech() == method
}

fn without(sentences: [Text], at: Size) -> List<Text> { sentences[..at] + sentences[at + 1..] }
