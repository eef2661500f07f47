import ./fixtures { drawn_market, one_stop, open_road, usual }

// The seller sells A1 or A2 a bag, from between them, and isn't paid yet.
fn Market.hand_over(edit self, seller: Seller, window: Window) {
  @deal(seller, :offer, window)
  for _ in 0..2 { @end_turn() }
  @deal(seller, :hand, window)
}

// These two let other modules' tests set a scene without playing up to it.
pub fn jump_to(edit market: Market, turn: Size, your_place: Place) {
  market.turn = turn
  market.places[0] = your_place
}

pub fn put_sale(edit market: Market, window: Window, sale: Sale) { market.sales[window] = sale }

test "a seller has to meet the window for each step" {
  var market = open_road([9, 0, 0, 0])
  market.deal(:you, :offer, 0)
  for _ in 0..2 { market.end_turn() }
  expect market.deal(:you, :hand, 0) fails OutOfReach {}

  market.places[0] = 13
  market.deal(:you, :hand, 0)
  expect market.purse(:you) == -3

  for _ in 0..4 { market.end_turn() }
  market.places[0] = each(24, 28)
  expect market.deal(:you, :collect, 0) fails OutOfReach {}
  market.places[0] = 27
  market.deal(:you, :collect, 0)
  expect market.purse(:you) == 9
}

test "a walk covers two paces, and stops at the goal" {
  var market = open_road([9, 30, 0, 0])
  market.walk(:you, 70)
  market.walk(:mansa, 29)
  expect market.places == [11, 29, 0, 0]
}

test "every passenger gets hungry on the road" (seed: u32, window: Window) {
  market = drawn_market(seed)
  expect market.road.window_place(window, market.sales[window].passenger.hungry_at) is not none
}

test "you only lead with a fuller purse than each rival's, whatever you're owed" {
  var market = one_stop(19, [9; 4], [usual, usual])
  expect not market.are_you_leading()

  market.hand_over(:you, 0)
  rival = each(Seller.mansa, :kofi, :tunde)
  market.hand_over(rival, 1)
  expect not market.are_you_leading()

  for _ in 0..4 { market.end_turn() }
  market.deal(:you, :collect, 0)
  expect market.are_you_leading()

  market.deal(rival, :collect, 1)
  expect market.purse(rival) == market.purse(:you) and not market.are_you_leading()
}

test "an empty purse leads if every rival is in debt" {
  var market = one_stop(19, [9, 9, 9, 11], [usual, usual, usual])
  market.hand_over(:mansa, 0)
  market.hand_over(:kofi, 1)
  expect not market.are_you_leading()

  market.hand_over(:tunde, 2)
  expect market.purse(:you) == 0 and market.are_you_leading()
}
