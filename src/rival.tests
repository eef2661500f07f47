import ./fixtures { one_stop, open_road }

fn play_out(edit rival: Rival, edit market: Market) -> List<Int> {
  var dealt_on = List<Int>()
  while not market.is_closed() {
    if rival.take_turn(edit market) is not none { dealt_on.push(market.turn) }
    market.end_turn()
  }

  dealt_on
}

test "a rival walks to a stopped bus, makes the sale and goes home" {
  var market = one_stop(12, [0, 17, 0, 0]), mansa = Rival(:mansa)
  expect play_out(edit mansa, edit market) == [4, 6, 10]
  expect market.purse(:mansa) == 9
  expect market.place(:mansa) == 17
}

test "a rival doesn't start a sale that can't be finished" {
  var market = open_road([0, 17, 0, 0]), mansa = Rival(:mansa)
  expect play_out(edit mansa, edit market).is_empty()
}
