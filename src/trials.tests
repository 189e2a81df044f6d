import ./helpers { written }

test "she only gives up on a room of more than twelve things" {
  (room, is_given_up) = each(
    ("There are ten keys and two doors.", false),
    ("There are ten keys and three doors.", true),
  )
  var trials = Trials { time_taken: time_allowed }
  expect not trials.earns(written(room), ["There is ice"], [:ice_step])
  has_given_up = (trials.earns(written(room), [], [:ice_step]) catch _ { true })
  expect has_given_up == is_given_up
}
