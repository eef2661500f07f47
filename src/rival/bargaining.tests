import ../fixtures { one_stop, usual }
import ../road { Place }
import ../sale { Passenger }

// On turn 2, you hand A1 a bag. It will have 12 for you on turn 6.
fn owing(last_turn: Int, kofi_at: Place) -> Market {
  var market = one_stop(last_turn, [9, 0, kofi_at, 0])
  market.deal(:you, :offer, 0)
  for _ in 0..2 { market.end_turn() }
  market.deal(:you, :hand, 0)
  market.end_turn()
  market
}

// You hand bags to A1 and A2, from between them.
fn both_owing(last_turn: Int, rider: Passenger = usual) -> Market {
  var market = one_stop(last_turn, [9, 61, 61, 61], [rider, rider])
  for step in [Step.offer, :hand] {
    for window in 0..2 {
      market.deal(:you, step, window)
      market.end_turn()
    }
  }

  market
}

fn Rival.asking(self, market: Market, window: Window) -> Int? {
  @quote(market, Job.for_bag(market, window, market.sales[window].bag_to_delegate(:you)))?.asking()
}

test "a rival who is ahead of the bus collects for the agreed cut" {
  var market = owing(9, 61), kofi = new_rival(:kofi)
  expect kofi.asking(market, 0) == 4
  kofi.consider_errand(edit market, :you, 0, 2)
  expect play_out(edit kofi, edit market) == [17]
  expect (market.purse(:you), market.purse(:kofi)) == (7, 2)
}

test "a rival who is behind the bus refuses any cut" {
  var market = owing(3, 0), kofi = new_rival(:kofi)
  expect kofi.consider_errand(edit market, :you, 0, each(1..=12)) fails :no_route
}

test "a rival bargains hard when you can't catch up" {
  var market = owing(3, 61), kofi = new_rival(:kofi)
  expect kofi.consider_errand(edit market, :you, 0, each(1..9)) fails :too_little(10, false)
}

test "a bid that's too low puts the price up, once" {
  var market = owing(9, 61), kofi = new_rival(:kofi)
  expect kofi.consider_errand(edit market, :you, 0, 1) fails :too_little(5, false)
  expect kofi.consider_errand(edit market, :you, 0, 4) fails :too_little(5, true)
  kofi.consider_errand(edit market, :you, 0, 5)
}

test "a low bid only offends a rival over that window" {
  var market = both_owing(12), kofi = new_rival(:kofi)
  insulted = each(0, 1)
  other = 1 - insulted
  expect kofi.consider_errand(edit market, :you, insulted, 1) fails :too_little(5, false)
  expect kofi.asking(market, other) == 4
  kofi.consider_errand(edit market, :you, other, 2)
}

test "a low bid of yours doesn't put the price up for a rival who sells there later" {
  var market = one_stop(19, [9, 9, 61, 0]), kofi = new_rival(:kofi)
  market.deal(:you, :offer, 0)
  expect kofi.consider_booking(edit market, 0, 1) fails :too_little(5, false)

  // Your offer lapses, and Mansa takes the sale.
  for _ in 0..9 { market.end_turn() }
  market.deal(:mansa, :offer, 0)
  for _ in 0..2 { market.end_turn() }
  market.deal(:mansa, :hand, 0)
  job = Job.for_bag(market, 0, market.sales[0].bag_to_delegate(:mansa))
  expect kofi.quote(market, job)?.asking() == 4
}

test "each rival has their own price for a seller who can't catch up" {
  market = both_owing(3, Passenger { ..usual, price: 20 })
  expect Character.all.map(character => new_rival(character).asking(market, 0) else 0)
    == [13, 15, 11]
}

test "an errand that's on the way costs less" {
  var market = both_owing(12), kofi = new_rival(:kofi)
  expect kofi.asking(market, 0) == 4

  // A1 comes by just after A2.
  kofi.consider_errand(edit market, :you, 1, 4)
  expect kofi.asking(market, 0) == 2
}

test "a rival's give differs from window to window, from 0 to 3 coins" {
  var market = both_owing(12), kofi = new_rival(:kofi)
  kofi.give[0] = 0
  expect kofi.consider_errand(edit market, :you, 0, 3) fails :too_little(5, false)
  kofi.consider_errand(edit market, :you, 1, 2)

  var rng = random.new(1)
  expect Set.of(Rival(:kofi, edit rng).give) == Set.of([0, 1, 2, 3])
}

test "a rival only charges you for the lead, whoever has it" {
  // The leader has been paid for A2, and the seller has just handed A1 a bag.
  leader = each(Seller.you, :mansa)
  seller = each(Seller.you, :mansa)
  var market = one_stop(19, [9, 9, 61, 0], [usual, usual])
  for (dealer, step, window) in [
    (leader, Step.offer, 1),
    (leader, Step.hand, 1),
    (seller, Step.offer, 0),
    (leader, Step.collect, 1),
    (seller, Step.hand, 0),
  ] {
    for _ in 0..2 { market.end_turn() }
    market.deal(dealer, step, window)
  }

  job = Job.for_bag(market, 0, market.sales[0].bag_to_delegate(seller))
  expect new_rival(:kofi).quote(market, job)?.asking()
    == if leader == :you and seller == :you { 7 } else { 4 }
}
