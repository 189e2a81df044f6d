fn standard(sentence: Str) -> Text {
  all = finished(split(sentence, Room {}), Room {})
  all.map(word => word.text + if word.number == :one { "" } else { "({word.number})" }).join(" ")
}

test standard {
  "There’s an  OAK door, with a bolt" => "there is a oak door , with a bolt"
  "The windows aren't too, too small" => "the windows is(several) not , small"
  "The door had a bolt"               => "the door has(either) a bolt"
  "The doors do not have a bolt"      => "the doors has(several) no bolt"
  "The door does not have a bolt"     => "the door has no bolt"
  "The latch was down"                => "the latch is latched"
  "The latch were down"               => "the latch is(several) down"
}

test "she can't make out a word with a sign in it" {
  expect split(each("a key (brass)", "a key + a pin", "a key ?"), Room {}) fails Objection { .. }
}
