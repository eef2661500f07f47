import ../fixtures { one_stop, open_road }

test "a rival walks to a stopped bus, makes the sale and goes home" {
  var market = one_stop(12, [0, 17, 0, 0]), mansa = new_rival(:mansa)
  expect play_out(edit mansa, edit market) == [4, 6, 10]
  expect market.purse(:mansa) == 9
  expect market.place(:mansa) == 17
}

test "a rival doesn't start a sale with no chance of a handover" {
  var market = open_road([0, 17, 0, 0]), mansa = new_rival(:mansa)
  expect play_out(edit mansa, edit market).is_empty()
}

test "a rival only notices a passenger within 16 paces" {
  place = each(24, 25)
  expect new_rival(:kofi).notices(one_stop(12, [0, 0, place, 0]), 0) == (place == 24)
}
