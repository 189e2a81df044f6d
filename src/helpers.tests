import ./manuscript { Manuscript }

pub fn written(text: Str) -> Manuscript {
  var manuscript = Manuscript.new()
  for sentence in text.split('.') {
    if not sentence.is_blank() { manuscript.write(sentence) }
  }

  manuscript
}
