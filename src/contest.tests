import ./fixtures { all_windows, asleep, one_stop, usual }
import ./plan
import ./sale { Passenger }

// What a generated player tries.
type Try = stand | walk(Place) | pursue | deal(Step, Window) | hire(Seller, cut: u8) | accept

fn Contest.attempt(edit self, action: Try) {
  match action {
    :stand => @stand()
    :walk(goal) => @walk(goal)
    :deal(step, window) => @deal(step, window) catch _ {}
    :hire(runner, cut) => for window in 0..window_count {
      @hire(window, Errand { runner, cut: cut % 22 }) catch _ {}
    }
    :accept => for call in copy @calls { @accept(call.window) }
    :pursue => @pursue()
  }
}

// Spends a turn on the sale that's farthest along, or else on a new one.
fn Contest.pursue(edit self) {
  market = copy @market
  chances = all_windows.filter_map(window => {
    visit = market.sales[window].next_visit(:you, market.turn) catch _ { return none }
    some((window, visit.step, try plan.earliest_meeting(market, :you, window, visit)))
  })

  (window, step, spot) =
    chances.min_by(((_, step, spot)) => (-Int(step), spot.turn)) else return @stand()
  if spot.turn > market.turn { return @walk(spot.place) }
  @deal(step, window) catch _ { panic("this deal was said to be possible") }
}

// Checks one turn by the rules in NOTES.md, from the two states and nothing else.
fn check_turn(before: Contest, after: Contest) {
  was = before.market
  now = after.market
  var deals = [0; 4], gains = [0; 4]
  for window in 0..window_count {
    if was.sales[window].booking is some(booking) {
      if now.sales[window].bag() is some(bag) {
        expect was.turn <= booking.deadline and bag.errand == booking.errand
      } else if now.turn > booking.deadline {
        expect now.sales[window].booking is none
        gains[Int(Seller.you)] -= booking.errand.cut
        gains[Int(booking.errand.runner)] += booking.errand.cut
      } else {
        expect now.sales[window].booking == booking
      }
    }

    if now.sales[window].stage == was.sales[window].stage { continue }
    price = was.sales[window].passenger.price
    dealer = match (was.sales[window].stage, now.sales[window].stage) {
      (:open | :offered(_), :offered(offer)) => offer.seller
      (:offered(offer), :owing(_)) => {
        gains[Int(offer.seller)] -= 3
        offer.seller
      }
      (:owing(old_bag), :owing(bag)) => {
        expect old_bag.errand is none and bag.seller == old_bag.seller
        continue
      }
      (:owing(_), :paid(bag)) => {
        runner = bag.errand?.runner else bag.seller
        cut = bag.errand?.cut else 0
        gains[Int(bag.seller)] += price - cut
        gains[Int(runner)] += cut
        runner
      }
      else => panic("a sale skipped a step, or went back")
    }

    deals[Int(dealer)] += 1
    expect was.window_place(window) is some(at) and (at - was.place(dealer)).abs() <= 1
  }

  for index, seller in Seller.all {
    walked = (now.place(seller) - was.place(seller)).abs()
    expect walked + 2 * deals[index] <= 2 * (now.turn - was.turn)
    expect now.purse(seller) == was.purse(seller) + gains[index]
  }
}

test "everyone keeps to the rules for a whole contest" (seed: u32, actions: List<Try>) {
  set_time_limit(120s)
  var contest = Contest.draw(seed), count = 0
  while not contest.market.is_closed() {
    before = copy contest
    contest.attempt(
      if count % 3 == 0 and not actions.is_empty() {
        actions[count / 3 % actions.size]
      } else {
        :pursue
      }
    )
    check_turn(before, contest)
    count += 1
  }

  // No rival has broken a promise.
  for sale in contest.market.sales {
    expect sale.stage is :paid(_) or (sale.bag()?.errand?.runner else :you) == :you
  }
}

// Mansa can hand A1 a bag before its light changes, but can't wait for the money.
fn mansa_stranded(places: [Place; 4], characters: [Character]) -> Contest {
  var rng = random.new(1)
  var contest = Contest(one_stop(3, places), characters, edit rng)
  for _ in 0..3 { contest.stand() }
  expect contest.market.sales[0].stage is :owing(_)
  contest
}

test "a rival hires the cheapest runner" {
  var contest = mansa_stranded([0, 9, 61, 39], Character.all)
  while not contest.market.is_closed() { contest.stand() }
  expect Seller.all.map(seller => contest.market.purse(seller)) == [0, 3, 0, 6]
}

test "a rival calls you first, and turns to another if you don't answer" {
  var contest = mansa_stranded([30, 9, 61, 39], Character.all)
  expect contest.calls == [Call { seller: :mansa, window: 0, cut: 6 }]
  contest.stand()
  expect contest.accept(0) fails NoCall {}
  expect contest.market.sales[0].bag()?.errand == Errand { runner: :tunde, cut: 6 }
}

test "nobody calls you to a window that you can't reach" {
  expect mansa_stranded([0, 9, 61, 39], Character.all).calls.is_empty()
}

test "you accept just the window that you name, at the cut that was shouted for it" {
  var rng = random.new(1)
  market = one_stop(3, [30, 9, 0, 12], [Passenger { ..usual, price: 16 }, asleep, usual])
  var contest = Contest(market, [:mansa, :tunde], edit rng)
  for _ in 0..3 { contest.stand() }

  // Both rivals are behind the bus, so each offers half of the price.
  calls = [Call { seller: :mansa, window: 0, cut: 8 }, Call { seller: :tunde, window: 2, cut: 6 }]
  expect contest.calls == calls
  expect contest.accept(each(1, 3)) fails NoCall {}

  chosen = each(0, 1)
  call = calls[chosen]
  other = calls[1 - chosen]
  contest.accept(call.window)
  expect contest.market.sales[call.window].bag()?.errand == Errand { runner: :you, cut: call.cut }
  expect contest.market.sales[other.window].bag()?.errand is none
  expect contest.calls == [other]
  expect contest.accept(call.window) fails NoCall {}
}

test "a rival who finds no runner goes after the money" {
  // A1 is so slow that Mansa counts on a runner, but she has no other rival to hire.
  var rng = random.new(1)
  market = one_stop(15, [0, 9, 0, 0], [Passenger { ..usual, fumbling: 10 }])
  var contest = Contest(market, [:mansa], edit rng)
  for _ in 0..3 { contest.stand() }
  expect contest.market.sales[0].stage is :owing(_) and contest.rivals[0].plan.stops.is_empty()

  while not contest.market.is_closed() { contest.stand() }
  expect contest.news.last()
    == News { turn: 12, event: :collected(Bag { seller: :mansa, money_at: 12 }, 0) }
  expect contest.market.purse(:mansa) == 9
}

test "losing your own money doesn't stop the calls" {
  var contest = mansa_stranded([60, 9, 0, 0], [:mansa])
  contest.report(:lost(Bag { seller: :you, money_at: 0 }, 1))
  contest.stand()
  expect contest.calls == [Call { seller: :mansa, window: 0, cut: 6 }]
}

test "after you fail a rival, the calls stop" (seed: u32) {
  var contest = Contest.draw(seed), has_failed = false
  while not contest.market.is_closed() {
    for call in copy contest.calls {
      expect not has_failed
      contest.accept(call.window)
    }

    contest.walk(45)
    for window, sale in contest.market.sales {
      is_yours = sale.bag()?.errand?.runner == :you
      if is_yours and contest.market.window_place(window) is none { has_failed = true }
    }
  }
}
