import ./fixtures { drawn_market, open_road }

test "a seller has to meet the window for each step" {
  var market = open_road([9, 0, 0, 0])
  market.deal(:you, :offer, 0)
  for _ in 0..2 { market.end_turn() }
  expect market.deal(:you, :hand, 0) fails OutOfReach {}

  market.places[0] = 13
  market.deal(:you, :hand, 0)
  expect market.purse(:you) == -3

  for _ in 0..4 { market.end_turn() }
  market.places[0] = each(24, 28)
  expect market.deal(:you, :collect, 0) fails OutOfReach {}
  market.places[0] = 27
  market.deal(:you, :collect, 0)
  expect market.purse(:you) == 9
}

test "a walk covers two paces, and stops at the goal" {
  var market = open_road([9, 30, 0, 0])
  market.walk(:you, 70)
  market.walk(:mansa, 29)
  expect market.places == [11, 29, 0, 0]
}

test "every passenger gets hungry on the road" (seed: u32, window: Window) {
  market = drawn_market(seed)
  expect market.road.window_place(window, market.sales[window].passenger.hungry_at) is not none
}
