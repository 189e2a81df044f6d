// Finds sentences that would earn a room the speech for one of the ingenious methods.
import ./hints
import ./interest { Trick }
import ./makings
import ./manuscript { Manuscript }
import ./narrate
import ./plots
import ./room { Room }
import ./search

pub type Rewrite = needless | sentences(List<Text>) | unseen

// A rewrite for any one of the aims, which are ingenious methods.
pub fn rewrite(manuscript: Manuscript, aims: [Trick], discoveries: [Trick]) -> Rewrite {
  if search.dullest_escape(manuscript.room) is :escape(escape) {
    trick = interest.chief_trick(escape.room, escape.steps)
    if trick is some(earned) and aims.has(earned) { return :needless }

    // Only a rejection has a P.S.
    if trick?.is_ingenious() != true and narrate.remedy(escape) is some(remedy) {
      postscript: List<Text> = [remedy.trim_suffix(".")]
      if earns(manuscript, postscript, aims) { return :sentences(postscript) }
    }
  }

  if hints.addition(manuscript, discoveries) is some(hint) and earns(manuscript, hint, aims) {
    return :sentences(without_idlers(manuscript, hint, aims))
  }

  choices = aims.filter_map(method => own_choice(manuscript, method))
  shortest = choices.min_by(each => (each.size, each.sum(sentence => sentence.char_count())))
    else return :unseen

  // What's needed for one method may be idle if another will do.
  :sentences(without_idlers(manuscript, shortest, aims))
}

fn own_choice(manuscript: Manuscript, method: Trick) -> List<Text>? {
  for plot in plots.plots_for(manuscript, method) {
    if earns(manuscript, plot, [method]) { return without_idlers(manuscript, plot, [method]) }
  }

  none
}

// Leaving out one sentence can make another idle, so she goes round until each has been needed.
fn without_idlers(manuscript: Manuscript, take sentences: List<Text>, aims: [Trick]) -> List<Text> {
  var at = 0, needed = 0
  while needed < sentences.size {
    at %= sentences.size
    if earns(manuscript, sentences[..at] + sentences[at + 1..], aims) {
      _ = sentences.remove(at)
      needed = 0
    } else {
      at += 1
      needed += 1
    }
  }

  sentences
}

// Whether `send` would get the speech for one of the aims, once the sentences had been typed.
fn earns(manuscript: Manuscript, sentences: [Text], aims: [Trick]) -> Bool {
  room = revised(copy manuscript, sentences)
  if not aims.any(method => makings.are_there(room, method)) { return false }
  :escape(escape) = search.dullest_escape(room) else return false
  interest.chief_trick(room, escape.steps) is some(trick) and aims.has(trick)
}

// A sentence that she refuses changes nothing, and so it's always idle.
fn revised(take manuscript: Manuscript, sentences: [Text]) -> Room {
  for sentence in sentences {
    manuscript.write(sentence) catch _ {}
  }

  manuscript.room
}
