// How a rival chooses sales, and walks and deals to make them.
part of rival

const sight = 16          // how many paces away a rival notices a hungry passenger
const turns_per_coin = 2  // how much time a rival thinks that a coin is worth

// The most turns that a rival will put off an offer, which is longer than any red light. Meeting a
// bus at once can be worse than letting it come to one.
const longest_delay = 16

// The percentage of a bag's price that a rival expects to keep after paying a runner. A hard price
// takes 55% to 75%, and a friendly one at most 40%. These are only guesses, since the runner isn't
// asked until the bag has been handed over.
const kept_after_hard_price = 40
const kept_after_friendly_price = 70

// Walks or deals, and returns the window if it dealt.
pub fn Rival.take_turn(edit self, edit market: Market) -> Window? {
  proved require @is_on_track(market, market.turn) and @plans_legally(market)
  claim @is_on_track(market, market.turn + 1) and @plans_legally(market)

  // The referee never refuses its deal.
  claim Market.deal never failed

  // It takes at most one step, which the sale allowed.
  claim every window in 0..window_count {
    earlier = (old market).sales[window]
    if result == window {
      any step: Step {
        earlier.allows(@seller(), step, market.turn)
          and market.sales[window].is_step_from(earlier, @seller(), step, market.turn)
      }
    } else {
      market.sales[window] == earlier
    }
  }

  // An appointment only leaves the plan by being kept.
  claim every stop in old @plan.stops {
    @plan.stops.has(stop) or (result == stop.window and stop.is_kept(old market, market))
  }

  claim if (old self).plans_every_errand(old market) { @plans_every_errand(market) }

  // It makes no errand, and changes none that's still to be run.
  claim every window in 0..window_count {
    if market.sales[window].stage is :owing(bag) and bag.errand is not none {
      (old market).sales[window].stage == :owing(bag)
    }
  }

  // It moves nobody else, and doesn't both walk and deal.
  claim market.turn == old market.turn and market.road == old market.road
  claim every other: Seller {
    if other != @seller() or result is not none { market.place(other) == (old market).place(other) }
  }

  claim market.is_move_by(old market, @seller())
  claim @character == old @character and @remembers_same(old self)

  if @best_prospect(market) is some(prospect) and prospect.plan.stops[0].step == :offer {
    offer = prospect.plan.stops[0].spot
    if offer.turn > market.turn {
      market.walk(@seller(), offer.place)
      return none
    }

    @plan = prospect.plan
  }

  next = @plan.stops.first() else {
    market.walk(@seller(), @character.home)
    return none
  }

  if next.spot.turn > market.turn {
    market.walk(@seller(), next.spot.place)
    return none
  }

  spec before = market
  spec planned = @plan
  market.deal(@seller(), next.step, next.window) catch _ {
    panic("a rival's plan follows the rules")
  }

  @plan.finish_first()

  // Without this, the search for a proof that the rest of the plan is legal is slow.
  proof stays_legal_after_deal(planned, @plan, before, market, @seller())
  next.window
}

// Returns the bag if it's this rival's, and nobody is going to collect for it.
pub fn Rival.loose_bag(self, market: Market, window: Window) -> Bag? {
  if market.window_place(window) is none or @plan.stops.any(stop => stop.window == window) {
    return none
  }

  market.sales[window].bag_to_delegate(@seller()) catch _ { none }
}

// A rival who can't find a runner goes after the money, if there's still time.
pub fn Rival.go_after(edit self, market: Market, window: Window, bag: Bag) {
  proved require @is_on_track(market, market.turn) and @loose_bag(market, window) == bag
  claim (old self).could_adopt(market, @plan)
  claim if (old self).has_time_for(market, window, bag.collection()) {
    @plan.has_stop(window, :collect, bag.money_at)
  }

  claim if (old self).plans_legally(market) { @plans_legally(market) }
  claim if (old self).plans_every_errand(market) { @plans_every_errand(market) }

  spec earlier = @plan
  collects_on = @plan.fit(market.road, spot_of(market, @seller()), window, bag.collection())

  // Without this, the search for a proof that the plan is still legal is slow.
  proof if collects_on is some(turn) and earlier.is_legal(market, @seller()) {
    stays_legal(earlier, @plan, market, @seller(), window, :collect, turn)
  }
}

// The rival's plan with one more sale in it.
data Prospect { plan: Plan, appeal: Int }

// The other plan is legal, and starts a sale at no more than one window.
spec fn Rival.could_start(self, market: Market, other: Plan) -> Bool {
  other.stops.size > 0
    and @could_adopt(market, other)
    and other.is_legal(market, @seller())
    and every a in other.stops {
      every b in other.stops {
        if a.step == :offer and b.step == :offer { a == b }
      }
    }
}

spec fn Rival.could_adopt(self, market: Market, other: Plan) -> Bool {
  other.builds_on(@plan) and other.is_walkable(market.road, market.turn, market.place(@seller()))
}

fn Rival.best_prospect(self, market: Market) -> Prospect? {
  proved require @is_on_track(market, market.turn) and @plans_legally(market)
  claim if result is some(best) { @could_start(market, best.plan) }

  var prospects = List<Prospect>()
  for window in 0..window_count {
    invariant every each in prospects { @could_start(market, each.plan) }

    if not @notices(market, window) { continue }

    for delay in 0..=longest_delay {
      invariant every each in prospects { @could_start(market, each.plan) }

      if @prospect(market, window, market.turn + delay) is some(found) { prospects.push(found) }
    }
  }

  prospects.max_by(prospect => prospect.appeal)
}

fn Rival.notices(self, market: Market, window: Window) -> Bool {
  visit = market.sales[window].next_visit(@seller(), market.turn) catch _ { return false }
  place = market.window_place(window) else return false
  visit.step == :offer and (place - market.place(@seller())).abs() <= sight
}

// Tries to fit a sale around the rival's commitments. The collection is left out of the plan if it
// looks better to pay a runner.
fn Rival.prospect(self, market: Market, window: Window, from: Int) -> Prospect? {
  proved require @is_on_track(market, market.turn)
    and @plans_legally(market)
    and not @plan.visits(window)
  proved require market.sales[window].allows(@seller(), :offer, from)
  claim if result is some(found) { @could_start(market, found.plan) }

  passenger = market.sales[window].passenger
  start = spot_of(market, @seller())
  var plan = @plan
  made_at = try plan.fit(market.road, start, window, Visit { step: :offer, from })
  proof stays_legal(@plan, plan, market, @seller(), window, :offer, made_at)
  spec offering = plan
  handover = Offer { seller: @seller(), made_at }.handover()
  handed_at = try plan.fit(market.road, start, window, handover)
  proof stays_legal(offering, plan, market, @seller(), window, :hand, handed_at)
  prove @could_start(market, plan)

  var whole = plan, options = List<Prospect>()
  done_at = whole.fit(market.road, start, window, passenger.collection(handed_at))
  if done_at is some(turn) {
    proof stays_legal(plan, whole, market, @seller(), window, :collect, turn)
    prove @could_start(market, whole)
    options.push(Prospect { plan: whole, appeal: appeal(passenger.price, turn - market.turn) })
  }

  // A rival who can't fit the collection in expects to be bargained with hard.
  percent = if done_at is none { kept_after_hard_price } else { kept_after_friendly_price }
  kept = passenger.price * percent / 100
  if kept > bag_cost and @expects_runner(market, window, handed_at) {
    options.push(Prospect { plan, appeal: appeal(kept, handed_at - market.turn) })
  }

  options.max_by(option => option.appeal)
}

// This is a guess, which can cost the rival a bag: it takes the others to be idle at home, and they
// may be busy by then. A bus outruns a seller, so only those who live farther down the road count.
fn Rival.expects_runner(self, market: Market, window: Window, handed_at: Size) -> Bool {
  proved require handed_at < market.road.closing_turn()

  collection = market.sales[window].passenger.collection(handed_at)
  Character.all.any(other => {
    post = Spot { turn: handed_at + 1, place: other.home }
    is_down_the_road = other.home > @character.home
    is_down_the_road and intercept(market.road, post, window, collection) is not none
  })
}

fn appeal(takings: Size, turns: Size) -> Int { (takings - bag_cost) * turns_per_coin - turns }
