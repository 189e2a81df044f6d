// Tries revisions on a copy of the manuscript, to see which speech each would earn.
import ./interest { Trick }
import ./makings
import ./manuscript { Manuscript }
import ./room { Room }
import ./search { Finding }

// She sees a room of this many things through. With more, she gives up when her time is up.
const things_promised = 12
const time_allowed = 2 * search.afternoon

// Writing a sentence takes about as long as this much searching.
const sentence_cost = 3_000

pub type OutOfTime {}

pub type Trials {
  manuscript: Manuscript,
  time_taken: Int = 0,
  tricks: Map<Room, Trick?> = Map(),  // Different sentences often come to the same room.
}

pub fn Trials.new(take manuscript: Manuscript) -> Trials { Trials { manuscript } }

// Whether `send` would get the speech for one of the aims, once the sentences had been typed.
pub fn Trials.earns(edit self, sentences: [Text], aims: [Trick]) -> Bool {
  if @manuscript.room.things.size > things_promised and @time_taken > time_allowed {
    fail OutOfTime {}
  }

  @time_taken += sentence_cost * sentences.size
  room = revised(@manuscript, sentences)
  if not aims.any(method => makings.are_there(room, method)) { return false }
  if not @tricks.has(room) {
    (finding, cost) = search.finding_and_cost(room, search.afternoon)
    @time_taken += cost
    @tricks[room] = trick_in(finding)
  }

  @tricks[room] is some(trick) and aims.has(trick)
}

// The same, but only if the search is very short.
pub fn Trials.soon_earns(self, sentences: [Text], method: Trick) -> Bool {
  trick_in(search.dullest_escape(revised(@manuscript, sentences), search.afternoon / 500)) == method
}

// Leaving out one sentence can make another idle, so she goes round until each has been needed.
pub fn Trials.without_idlers(edit self, take sentences: List<Text>, aims: [Trick]) -> List<Text> {
  var start = 0
  while @find_idler(sentences, aims, start) is some(at) {
    sentences = without(sentences, at)
    start = at
  }

  sentences
}

// She looks backwards from the start, and then from the end.
fn Trials.find_idler(edit self, sentences: [Text], aims: [Trick], start: Size) -> Size? {
  for at in reverse 0..start {
    if @earns(without(sentences, at), aims) { return at }
  }

  for at in reverse start..sentences.size {
    if @earns(without(sentences, at), aims) { return at }
  }

  none
}

fn without(sentences: [Text], at: Size) -> List<Text> { sentences[..at] + sentences[at + 1..] }

fn trick_in(finding: Finding) -> Trick? {
  :escape(escape) = finding else return none
  interest.chief_trick(escape.room, escape.steps)
}

// A sentence that she refuses changes nothing, and so it's always idle.
fn revised(manuscript: Manuscript, sentences: [Text]) -> Room {
  var trial = copy manuscript
  for sentence in sentences {
    trial.write(sentence) catch _ {}
  }

  trial.room
}
