// Plays the contest a turn at a time, and records what happens.
part contest/calls, contest/hiring

import random
import ./call { Call }
import ./job { Job }
import ./market { Market }
import ./news { Event, News, is_latest_shout }
import ./plan
import ./rival { Character, Declined, Quote, Rival }
import ./road { Place, Window, window_count }
import ./sale { BadErrand, Bag, Errand, Seller, Step }

pub type Contest {
  pub readonly market: Market,
  pub readonly rivals: List<Rival>,
  pub readonly calls: List<Call> = [],
  pub readonly news: List<News>,
}
  // Every rival can always keep every appointment in their plan.
  claim every rival in @rivals { rival.is_on_track(@market, @market.turn) }

  // The referee will allow every step that a rival has planned, whatever the others do.
  claim every rival in @rivals { rival.plans_legally(@market) }

  // A rival never holds an errand or a booking without an appointment to collect.
  claim every rival in @rivals { rival.plans_every_errand(@market) }

  // Every runner is you or a rival who's playing.
  claim every sale in @market.sales {
    if sale.bag()?.errand is some(errand) and errand.runner != :you {
      any rival in @rivals { rival.seller() == errand.runner }
    }
  }

  // Only a rival who's playing is ever booked.
  claim every sale in @market.sales {
    if sale.booking is some(booking) {
      any rival in @rivals { rival.seller() == booking.errand.runner }
    }
  }

  // No appointment is moved, none is dropped unless you miss its booking's deadline, and one to
  // collect ends with the bag paid for.
  claim every pub method { @keeps_appointments(old self) }

  // Each booking ends in just one way: as its bag's errand, or as one forfeit of its cut.
  claim every pub method { settles_bookings(old @market, @market) }

  // Whatever happens to the purses, a bag's runner and cut never change once they're agreed.
  claim every pub method { keeps_errands(old @market, @market) }

  // Everyone gets one move a turn, and nobody moves between turns.
  claim every pub method {
    every seller: Seller {
      if @market.turn == old @market.turn {
        @market.is_idle(old @market, seller)
      } else {
        @market.turn == old @market.turn + 1 and @market.is_one_move(old @market, seller)
      }
    }
  }

  // Nobody gives away a cut of yours, or signs you up as a runner.
  claim every pub method except [hire, accept] { adds_no_errand_of_yours(old @market, @market) }

  // A rival never forgets a price or takes offence, unless you ask or bid.
  claim every pub method except [ask, hire] { @rivals_remember_same(old self) }

  // You can answer any call that's open, and a window has at most one.
  claim every call in @calls { call.is_honest(@market) }
  claim every at, call in @calls {
    every other in 0..at { @calls[other].window != call.window }
  }

  // What you'd agree to by accepting is what was last shouted for that window.
  claim every call in @calls { is_latest_shout(call, @news) }

  // Nobody calls for a runner at a window that a rival plans to visit.
  claim every call in @calls {
    every rival in @rivals { not rival.plan.visits(call.window) }
  }

  // The news of a collection is true.
  claim every item in @news { item.event.agrees_with(@market) }

  // No two rivals are the same seller.
  claim every at, rival in @rivals {
    every other in 0..at { @rivals[other].character != rival.character }
  }

pub spec fn Contest.keeps_appointments(self, earlier: Contest) -> Bool {
  @rivals.size == earlier.rivals.size and every at, rival in earlier.rivals {
    @rivals[at].character == rival.character and every stop in rival.plan.stops {
      @rivals[at].plan.stops.has(stop)
        or stop.is_kept(earlier.market, @market)
        or is_missed(earlier.market, @market, stop.window)
    }
  }
}

// The window had a booking, and its deadline has since passed with no handover.
spec fn is_missed(earlier: Market, later: Market, window: Window) -> Bool {
  earlier.sales[window].booking is some(booking)
    and later.turn > booking.deadline
    and later.sales[window].bag() is none
}

// A booking that was missed is forfeited, and nothing else is. Any other still stands, or has
// become the errand of your bag.
spec fn settles_bookings(earlier: Market, later: Market) -> Bool {
  every window in 0..window_count {
    was = earlier.sales[window]
    now = later.sales[window]
    if is_missed(earlier, later, window) {
      now.is_forfeit_from(was)
    } else {
      now.forfeits == was.forfeits
        and if was.booking is some(booking) {
          now.booking == booking
            or (now.stage is :owing(bag) and bag.seller == :you and bag.errand == booking.errand)
        }
    }
  }
}

spec fn keeps_errands(earlier: Market, later: Market) -> Bool {
  every window in 0..window_count {
    if earlier.sales[window].bag() is some(bag) and bag.errand is not none {
      later.sales[window].bag() == bag
    }
  }
}

spec fn Contest.rivals_remember_same(self, earlier: Contest) -> Bool {
  @rivals.size == earlier.rivals.size
    and every at, rival in earlier.rivals { @rivals[at].remembers_same(rival) }
}

// Each errand in which you're the seller or the runner was already agreed or booked in the earlier
// market, and so was each booking.
spec fn adds_no_errand_of_yours(earlier: Market, later: Market) -> Bool {
  every window in 0..window_count {
    if later.sales[window].booking is some(booking) {
      earlier.sales[window].booking == booking
    } else if later.sales[window].bag() is some(bag)
        and bag.errand is some(errand)
        and (bag.seller == :you or errand.runner == :you) {
      earlier.sales[window].bag() == bag or earlier.sales[window].booking?.errand == errand
    }
  }
}

// A live offer of yours, a bag of yours that no runner could collect for yet and a finished sale
// are all as they were, but for a booking that you've missed.
spec fn leaves_your_sales(earlier: Market, later: Market) -> Bool {
  every window in 0..window_count {
    is_off_limits = match earlier.sales[window].stage {
      :open => false
      :offered(offer) => offer.seller == :you and earlier.turn <= offer.made_at + 8
      :owing(bag) => bag.seller == :you and (bag.errand is none or earlier.turn < bag.money_at)
      :paid(_) => true
    }

    if is_off_limits and not is_missed(earlier, later, window) {
      later.sales[window] == earlier.sales[window]
    }
  }
}

// No time has passed, nobody has moved, and every appointment still stands.
spec fn Contest.only_adds_to(self, earlier: Contest) -> Bool {
  @market.turn == earlier.market.turn
    and @market.road == earlier.market.road
    and (every seller: Seller { @market.is_idle(earlier.market, seller) })
    and @rivals.size == earlier.rivals.size
    and every at, rival in earlier.rivals {
      @rivals[at].character == rival.character
        and every stop in rival.plan.stops { @rivals[at].plan.stops.has(stop) }
    }
}

// A rival never lets your money, or anyone's, ride off. Until they've collected it, its window is
// still to be on the road, so by closing they've collected it all.
pub proof fn rivals_finish_errands(contest: Contest, window: Window) {
  spec market = contest.market
  spec sale = market.sales[window]

  require sale.bag()?.errand is some(errand) and errand.runner != :you

  claim sale.stage is :paid(_) or any turn: Int {
    turn >= market.turn and market.road.window_place(window, turn) is not none
  }

  claim if market.is_closed() { sale.stage is :paid(_) }
}

pub fn Contest.new(take market: Market, characters: [Character], edit rng: random.Rng) -> Contest {
  require every sale in market.sales { sale.stage == :open }

  var rivals = List<Rival>()
  for character in Character.all {
    if characters.has(character) { rivals.push(Rival(character, edit rng)) }
  }

  Contest { market, rivals, news: [] }
}

pub fn Contest.draw(seed: u32) -> Contest {
  var rng = random.new(seed)
  market = Market.draw(edit rng)
  Contest(market, Character.all, edit rng)
}

// These three are the ways in which you can spend a turn.
pub fn Contest.stand(edit self) {
  proved require not @market.is_closed()
  claim @market.turn == old @market.turn + 1 and @market.is_idle(old @market, :you)

  @calls.clear()
  @finish_turn()
}

pub fn Contest.walk(edit self, goal: Place) {
  proved require not @market.is_closed()
  spec start = (old @market).place(:you)
  claim @market.turn == old @market.turn + 1
  claim @market.place(:you) == start + min(max(goal - start, -2), 2)

  @calls.clear()
  @market.walk(:you, goal)
  @finish_turn()
}

// If the deal is refused, the turn doesn't pass.
pub fn Contest.deal(edit self, step: Step, window: Window) {
  proved require not @market.is_closed()
  spec earlier = old @market
  claim succeeds
    == (earlier.road.is_within_reach(earlier.place(:you), window, earlier.turn)
      and earlier.sales[window].allows(:you, step, earlier.turn))
  claim if succeeds { @market.turn == earlier.turn + 1 } else { identical(self, old self) }
  claim if succeeds {
    @market.sales[window].is_step_from(earlier.sales[window], :you, step, earlier.turn)
  }

  @market.deal(:you, step, window)
  @news.push(News.of_deal(@market, window))
  @calls.clear()
  @finish_turn()
}

// You have moved, so you win any tie for a window. Now the rivals move, and then the buses.
fn Contest.finish_turn(edit self) {
  proved require not @market.is_closed()
  proved require @calls.is_empty()
  claim @keeps_appointments(old self) and @rivals_remember_same(old self)
  claim settles_bookings(old @market, @market) and keeps_errands(old @market, @market)
  claim adds_no_errand_of_yours(old @market, @market) and leaves_your_sales(old @market, @market)
  claim @market.turn == old @market.turn + 1 and @market.road == old @market.road
  claim @market.is_idle(old @market, :you)
  claim every seller: Seller { @market.is_one_move(old @market, seller) }

  @find_runners()
  for index in 0..@rivals.size {
    invariant every at, rival in @rivals {
      rival.is_on_track(@market, if at < index { @market.turn + 1 } else { @market.turn })
    }

    invariant @keeps_appointments(old self) and adds_no_errand_of_yours(old @market, @market)
    invariant leaves_your_sales(old @market, @market) and @rivals_remember_same(old self)
    invariant @market.turn == old @market.turn and @market.road == old @market.road
    invariant settles_bookings(old @market, @market) and keeps_errands(old @market, @market)
    invariant every seller: Seller { @market.is_one_move(old @market, seller) }

    // Without this, the search for a proof that the next rival may move is slow.
    invariant every rival in @rivals { rival.plans_legally(@market) }

    // Only the rivals before this one have moved.
    invariant every seller: Seller {
      @market.is_idle(old @market, seller) or any at in 0..index { @rivals[at].seller() == seller }
    }

    if @rivals[index].take_turn(edit @market) is some(window) {
      @news.push(News.of_deal(@market, window))
    }
  }

  spec moved = @market
  @forfeit_bookings()
  @market.end_turn()

  // Without these, the search for a proof is slow.
  prove every seller: Seller { @market.is_idle(moved, seller) }
  prove every window in 0..window_count { @market.sales[window].stage == moved.sales[window].stage }

  @report_losses()
  @renew_calls()
}

// Everyone has moved, so a booking whose deadline is this turn has been missed. It's the first news
// of the next turn.
fn Contest.forfeit_bookings(edit self) {
  proved require @calls.is_empty()
  proved require every rival in @rivals { rival.is_on_track(@market, @market.turn + 1) }
  claim @calls.is_empty() and @has_forfeited(old self, window_count)

  for window in 0..window_count {
    invariant @calls.is_empty() and @has_forfeited(old self, window)

    booking = @market.sales[window].booking else continue
    if booking.deadline > @market.turn { continue }
    index = @rivals.find_where(rival => rival.seller() == booking.errand.runner)
      else panic("a booked runner is playing")
    @rivals[index].cancel_booking(edit @market, window)
    @news.push(News { turn: @market.turn + 1, event: :let_down(booking.errand, window) })
  }
}

// Before that window, each booking that ends on this turn has been forfeited. Nothing else has
// changed but the appointments for such bookings, and the rivals are ready for the next turn.
spec fn Contest.has_forfeited(self, earlier: Contest, until: Int) -> Bool {
  @market.turn == earlier.market.turn
    and @market.road == earlier.market.road
    and @market.places == earlier.market.places
    and @rivals_remember_same(earlier)
    and (every rival in @rivals { rival.is_on_track(@market, @market.turn + 1) })
    and (every window in 0..window_count {
      if window < until and earlier.market.sales[window].booking?.deadline == @market.turn {
        @market.sales[window].is_forfeit_from(earlier.market.sales[window])
      } else {
        @market.sales[window] == earlier.market.sales[window]
      }
    })
    and every at, rival in earlier.rivals {
      @rivals[at].character == rival.character and every stop in rival.plan.stops {
        @rivals[at].plan.stops.has(stop)
          or earlier.market.sales[stop.window].booking?.deadline == @market.turn
      }
    }
}

// Each rival with a loose bag hires the cheapest of the others, at their asking price.
fn Contest.find_runners(edit self) {
  proved require @calls.is_empty()
  claim @calls.is_empty() and @only_adds_to(old self) and @rivals_remember_same(old self)
  claim adds_no_errand_of_yours(old @market, @market) and leaves_your_sales(old @market, @market)
  claim settles_bookings(old @market, @market) and keeps_errands(old @market, @market)

  for index in 0..@rivals.size {
    for window in 0..window_count {
      invariant @calls.is_empty() and @only_adds_to(old self) and @rivals_remember_same(old self)
      invariant adds_no_errand_of_yours(old @market, @market)
      invariant settles_bookings(old @market, @market) and keeps_errands(old @market, @market)

      // Without this, the search for a proof is slow.
      invariant leaves_your_sales(old @market, @market)

      bag = @rivals[index].loose_bag(@market, window) else continue
      match @cheapest_errand(window, bag) {
        some(errand) => @bid_for_errand(bag.seller, window, errand) catch _ {
          panic("a rival honors a quote")
        }
        none => @rivals[index].go_after(@market, window, bag)
      }
    }
  }
}

fn Contest.report_losses(edit self) {
  for window in 0..window_count {
    :owing(bag) = @market.sales[window].stage else continue
    was_here = @market.road.window_place(window, @market.turn - 1) is not none
    if was_here and @market.window_place(window) is none { @report(:lost(bag, window)) }
  }
}

fn Contest.report(edit self, event: Event) {
  proved require event.agrees_with(@market)
  proved require if event is :called(call) {
    every open in @calls { open.window != call.window }
  }

  claim if event is :called(call) { is_latest_shout(call, @news) }

  @news.push(News { turn: @market.turn, event })
}
