// Finds sentences that would earn a room the speech for one of the ingenious methods.
import parallel
import ./hints
import ./interest { Trick }
import ./makings
import ./manuscript { Manuscript }
import ./narrate
import ./plots
import ./room { Room }
import ./search

pub type Rewrite = needless | sentences(List<Text>) | unseen

// A rewrite for any one of the aims, which are ingenious methods.
pub fn rewrite(manuscript: Manuscript, aims: [Trick], discoveries: [Trick]) -> Rewrite {
  if search.dullest_escape(manuscript.room) is :escape(escape) {
    trick = interest.chief_trick(escape.room, escape.steps)
    if trick is some(earned) and aims.has(earned) { return :needless }

    // Only a rejection has a P.S.
    if trick?.is_ingenious() != true and narrate.remedy(escape) is some(remedy) {
      postscript: List<Text> = [remedy.trim_suffix(".")]
      if earns(revised(manuscript, postscript), aims) { return :sentences(postscript) }
    }
  }

  if hints.addition(manuscript, discoveries) is some(hint)
      and earns(revised(manuscript, hint), aims) {
    return :sentences(without_idlers(manuscript, hint, aims))
  }

  choices = parallel.map(aims, method => own_choice(manuscript, method).map(each => (method, each)))
  (method, shortest) =
    choices.filter_map(each => each).min_by(((_, each)) => length(each)) else return :unseen

  // What's needed for one method may be idle if another will do.
  others = aims.filter(each => each != method)
  if find_idler(manuscript, shortest, others, 0) is none { return :sentences(shortest) }
  :sentences(without_idlers(manuscript, shortest, aims))
}

fn length(sentences: [Text]) -> (Size, Int) {
  (sentences.size, sentences.sum(sentence => sentence.char_count()))
}

fn without(sentences: [Text], at: Size) -> List<Text> { sentences[..at] + sentences[at + 1..] }

fn own_choice(manuscript: Manuscript, method: Trick) -> List<Text>? {
  for plot in plots.gentle(manuscript, method) {
    if soon_earns(revised(manuscript, plot), method) {
      return without_idlers(manuscript, plot, [method])
    }
  }

  plot = try plots.drastic(manuscript, method)
  if not earns(revised(manuscript, plot), [method]) { return none }
  without_idlers(manuscript, plot, [method])
}

// Each sentence of a plot takes a search or two, so a slow start would be slow many times over.
fn soon_earns(room: Room, method: Trick) -> Bool {
  search.dullest_escape(room, search.afternoon / 500) is :escape(escape)
    and interest.chief_trick(room, escape.steps) == method
}

// Leaving out one sentence can make another idle, so she goes round until each has been needed.
fn without_idlers(manuscript: Manuscript, take sentences: List<Text>, aims: [Trick]) -> List<Text> {
  var start = 0
  while find_idler(manuscript, sentences, aims, start) is some(at) {
    sentences = without(sentences, at)
    start = at
  }

  sentences
}

// She looks backwards from the start, and then from the end.
fn find_idler(manuscript: Manuscript, sentences: [Text], aims: [Trick], start: Size) -> Size? {
  whole = revised(manuscript, sentences)
  for (low, high) in [(0, start), (start, sentences.size)] {
    for at in reverse low..high {
      room = revised(manuscript, without(sentences, at))
      if room == whole or earns(room, aims) { return at }
    }
  }

  none
}

// Whether `send` would get the speech for one of the aims.
fn earns(room: Room, aims: [Trick]) -> Bool {
  if not aims.any(method => makings.are_there(room, method)) { return false }
  :escape(escape) = search.dullest_escape(room) else return false
  interest.chief_trick(room, escape.steps) is some(trick) and aims.has(trick)
}

// A sentence that she refuses changes nothing, and so it's always idle.
fn revised(manuscript: Manuscript, sentences: [Text]) -> Room {
  var trial = copy manuscript
  for sentence in sentences {
    trial.write(sentence) catch _ {}
  }

  trial.room
}
