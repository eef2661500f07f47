// Plays the contest a turn at a time, and records what happens.
import random
import ./call { Call }
import ./job { Job }
import ./market { Market }
import ./news { Event, News, is_latest_shout }
import ./plan
import ./rival { Character, Declined, Quote, Rival }
import ./road { Place, Window, window_count }
import ./sale { BadErrand, Bag, Errand, Seller, Step }

pub type Contest {
  pub readonly market: Market,
  pub readonly rivals: List<Rival>,
  pub readonly calls: List<Call> = [],
  pub readonly news: List<News>,
}
  // Every rival can always keep every appointment in their plan.
  claim every rival in @rivals { rival.is_on_track(@market, @market.turn) }

  // The referee will allow every step that a rival has planned, whatever the others do.
  claim every rival in @rivals { rival.plans_legally(@market) }

  // A rival never holds an errand or a booking without an appointment to collect.
  claim every rival in @rivals { rival.plans_every_errand(@market) }

  // Every runner is you or a rival who's playing.
  claim every sale in @market.sales {
    if sale.bag()?.errand is some(errand) and errand.runner != :you {
      any rival in @rivals { rival.seller() == errand.runner }
    }
  }

  // Only a rival who's playing is ever booked.
  claim every sale in @market.sales {
    if sale.booking is some(booking) {
      any rival in @rivals { rival.seller() == booking.errand.runner }
    }
  }

  // No appointment is moved, none is dropped unless you miss its booking's deadline, and one to
  // collect ends with the bag paid for.
  claim every pub method { @keeps_appointments(old self) }

  // Each booking ends in just one way: as its bag's errand, or as one forfeit of its cut.
  claim every pub method { settles_bookings(old @market, @market) }

  // Whatever happens to the purses, a bag's runner and cut never change once they're agreed.
  claim every pub method { keeps_errands(old @market, @market) }

  // Everyone gets one move a turn, and nobody moves between turns.
  claim every pub method {
    every seller: Seller {
      if @market.turn == old @market.turn {
        @market.is_idle(old @market, seller)
      } else {
        @market.turn == old @market.turn + 1 and @market.is_one_move(old @market, seller)
      }
    }
  }

  // Nobody gives away a cut of yours, or signs you up as a runner.
  claim every pub method except [hire, accept] { adds_no_errand_of_yours(old @market, @market) }

  // A rival never forgets a price or takes offence, unless you ask or bid.
  claim every pub method except [ask, hire] { @rivals_remember_same(old self) }

  // You can answer any call that's open, and a window has at most one.
  claim every call in @calls { call.is_honest(@market) }
  claim every at, call in @calls {
    every other in 0..at { @calls[other].window != call.window }
  }

  // What you'd agree to by accepting is what was last shouted for that window.
  claim every call in @calls { is_latest_shout(call, @news) }

  // Nobody calls for a runner at a window that a rival plans to visit.
  claim every call in @calls {
    every rival in @rivals { not rival.plan.visits(call.window) }
  }

  // The news of a collection is true.
  claim every item in @news { item.event.agrees_with(@market) }

  // No two rivals are the same seller.
  claim every at, rival in @rivals {
    every other in 0..at { @rivals[other].character != rival.character }
  }

pub spec fn Contest.keeps_appointments(self, earlier: Contest) -> Bool {
  @rivals.size == earlier.rivals.size and every at, rival in earlier.rivals {
    @rivals[at].character == rival.character and every stop in rival.plan.stops {
      @rivals[at].plan.stops.has(stop)
        or stop.is_kept(earlier.market, @market)
        or is_missed(earlier.market, @market, stop.window)
    }
  }
}

// The window had a booking, and its deadline has since passed with no handover.
spec fn is_missed(earlier: Market, later: Market, window: Window) -> Bool {
  earlier.sales[window].booking is some(booking)
    and later.turn > booking.deadline
    and later.sales[window].bag() is none
}

// A booking that was missed is forfeited, and nothing else is. Any other still stands, or has
// become the errand of your bag.
spec fn settles_bookings(earlier: Market, later: Market) -> Bool {
  every window in 0..window_count {
    was = earlier.sales[window]
    now = later.sales[window]
    if is_missed(earlier, later, window) {
      now.is_forfeit_from(was)
    } else {
      now.forfeits == was.forfeits
        and if was.booking is some(booking) {
          now.booking == booking
            or (now.stage is :owing(bag) and bag.seller == :you and bag.errand == booking.errand)
        }
    }
  }
}

spec fn keeps_errands(earlier: Market, later: Market) -> Bool {
  every window in 0..window_count {
    if earlier.sales[window].bag() is some(bag) and bag.errand is not none {
      later.sales[window].bag() == bag
    }
  }
}

spec fn Contest.rivals_remember_same(self, earlier: Contest) -> Bool {
  @rivals.size == earlier.rivals.size
    and every at, rival in earlier.rivals { @rivals[at].remembers_same(rival) }
}

// Each errand in which you're the seller or the runner was already agreed or booked in the earlier
// market, and so was each booking.
spec fn adds_no_errand_of_yours(earlier: Market, later: Market) -> Bool {
  every window in 0..window_count {
    if later.sales[window].booking is some(booking) {
      earlier.sales[window].booking == booking
    } else if later.sales[window].bag() is some(bag)
        and bag.errand is some(errand)
        and (bag.seller == :you or errand.runner == :you) {
      earlier.sales[window].bag() == bag or earlier.sales[window].booking?.errand == errand
    }
  }
}

// A live offer of yours, a bag of yours that no runner could collect for yet and a finished sale
// are all as they were, but for a booking that you've missed.
spec fn leaves_your_sales(earlier: Market, later: Market) -> Bool {
  every window in 0..window_count {
    is_off_limits = match earlier.sales[window].stage {
      :open => false
      :offered(offer) => offer.seller == :you and earlier.turn <= offer.made_at + 8
      :owing(bag) => bag.seller == :you and (bag.errand is none or earlier.turn < bag.money_at)
      :paid(_) => true
    }

    if is_off_limits and not is_missed(earlier, later, window) {
      later.sales[window] == earlier.sales[window]
    }
  }
}

// No time has passed, nobody has moved, and every appointment still stands.
spec fn Contest.only_adds_to(self, earlier: Contest) -> Bool {
  @market.turn == earlier.market.turn
    and @market.road == earlier.market.road
    and (every seller: Seller { @market.is_idle(earlier.market, seller) })
    and @rivals.size == earlier.rivals.size
    and every at, rival in earlier.rivals {
      @rivals[at].character == rival.character
        and every stop in rival.plan.stops { @rivals[at].plan.stops.has(stop) }
    }
}

// A rival never lets your money, or anyone's, ride off. Until they've collected it, its window is
// still to be on the road, so by closing they've collected it all.
pub proof fn rivals_finish_errands(contest: Contest, window: Window) {
  spec market = contest.market
  spec sale = market.sales[window]

  require sale.bag()?.errand is some(errand) and errand.runner != :you

  claim sale.stage is :paid(_) or any turn: Int {
    turn >= market.turn and market.road.window_place(window, turn) is not none
  }

  claim if market.is_closed() { sale.stage is :paid(_) }
}

pub fn Contest.new(take market: Market, characters: [Character], edit rng: random.Rng) -> Contest {
  require every sale in market.sales { sale.stage == :open }

  var rivals = List<Rival>()
  for character in Character.all {
    if characters.has(character) { rivals.push(Rival(character, edit rng)) }
  }

  Contest { market, rivals, news: [] }
}

pub fn Contest.draw(seed: u32) -> Contest {
  var rng = random.new(seed)
  market = Market.draw(edit rng)
  Contest(market, Character.all, edit rng)
}

// Has each rival name a price for collecting your money, if they can get there. It takes no time.
pub fn Contest.ask(edit self, window: Window) -> List<(Seller, Quote?)> {
  claim @market == old @market
  claim if fails { identical(self, old self) }

  // Each rival remembers just the price in their own answer, and nobody takes offence.
  claim if succeeds {
    result.size == @rivals.size and every at, rival in old @rivals {
      result[at].0 == rival.seller()
        and result[at].1 == rival.quote(@market, Job.yours(@market, window))
        and @rivals[at].has_named(rival, window, result[at].1?.asking())
        and identical(@rivals[at].offended_over, rival.offended_over)
    }
  }

  job = Job.yours(@market, window)
  var answers = List<(Seller, Quote?)>()
  for edit rival in @rivals {
    answers.push((rival.seller(), rival.name_price(@market, job)))
  }

  answers
}

// Has a rival consider your bid. It takes no time.
pub fn Contest.hire(edit self, window: Window, errand: Errand) {
  spec sale = (old @market).sales[window]
  claim if fails {
    @market == old @market
  } else if sale.bag() is not none {
    sale.allows_errand(:you, errand) and @market.is_errand_from(old @market, window, errand)
  } else {
    sale.allows_booking(errand, @market.turn)
      and @market.sales[window].booking is some(booking)
      and booking.errand == errand
      and @market.is_booking_from(old @market, window, booking)
  }

  // You're never booked into a deadline that you can't make.
  claim if succeeds and @market.sales[window].booking is some(booking) {
    plan.can_hand_by(old @market, window, booking.deadline)
  }

  // A booking has the deadline and the appointment that the rival would have quoted just then.
  claim if succeeds and sale.bag() is none {
    every at, rival in old @rivals {
      if rival.seller() == errand.runner {
        rival.quote(old @market, Job.yours(old @market, window)) is some(quote)
          and @market.sales[window].booking?.deadline == quote.deadline
          and @rivals[at].plan.adds_to(rival.plan, window, :collect, quote.collects_on)
      }
    }
  }

  // If the referee allows the bid, the runner answers it by the rules. Nobody else hears of it.
  spec declined = if fails Declined(reason) { reason } else { none }
  spec is_allowed =
    sale.allows_errand(:you, errand) or sale.allows_booking(errand, old @market.turn)
  claim every at, rival in old @rivals {
    if rival.seller() != errand.runner {
      @rivals[at].remembers_same(rival)
    } else if is_allowed and Job.yours(old @market, window) returns job {
      not fails BadErrand(_)
        and @rivals[at].answered_by_the_rules(rival, old @market, job, errand.cut, declined)
    } else {
      fails BadErrand(_) and @rivals[at].remembers_same(rival)
    }
  }

  if @market.sales[window].bag() is none { return @book(window, errand) }
  @bid(:you, window, errand)
}

// The seller may hire a runner at this window, and the runner is a rival who asks just this cut.
pub spec fn Contest.is_quoted(self, seller: Seller, window: Window, errand: Errand) -> Bool {
  @market.sales[window].allows_errand(seller, errand) and any rival in @rivals {
    rival.seller() == errand.runner and rival.asks(@market, window, errand.cut)
  }
}

fn Contest.bid(edit self, seller: Seller, window: Window, errand: Errand) {
  proved require seller == :you or @calls.is_empty()
  proved require every rival in @rivals {
    rival.seller() != seller or not rival.plan.visits(window)
  }

  claim @calls == old @calls and @only_adds_to(old self)
  claim if succeeds { (old @market).sales[window].allows_errand(seller, errand) }
  claim if succeeds {
    @market.is_errand_from(old @market, window, errand)
  } else {
    @market == old @market
  }

  // A rival honors their quote.
  claim if (old self).is_quoted(seller, window, errand) { succeeds }

  index = @rivals.find_where(rival => rival.seller() == errand.runner) else fail Declined.no_route
  @rivals[index].consider(edit @market, seller, window, errand.cut)
  @report(:hired(seller, errand, window))
}

fn Contest.book(edit self, window: Window, errand: Errand) {
  index = @rivals.find_where(rival => rival.seller() == errand.runner) else fail Declined.no_route
  booking = @rivals[index].consider_booking(edit @market, window, errand.cut)
  @report(:booked(booking, window))
}

pub type NoCall {}

pub fn Contest.accept(edit self, window: Window) {
  // It agrees exactly the window and the cut that were shouted, and closes just that call.
  claim succeeds == any call in old @calls { call.window == window }
  claim every call in old @calls {
    if call.window == window {
      @market.is_errand_from(old @market, window, call.errand())
    } else {
      @calls.has(call)
    }
  }

  claim if fails { identical(self, old self) }

  call = @calls.remove(@calls.find_where(each => each.window == window) else fail NoCall {})
  errand = Errand { runner: :you, cut: call.cut }
  @market.delegate(call.seller, window, errand) catch _ { panic("a call is for a loose bag") }
  @report(:hired(call.seller, errand, window))
}

// These three are the ways in which you can spend a turn.
pub fn Contest.stand(edit self) {
  proved require not @market.is_closed()
  claim @market.turn == old @market.turn + 1 and @market.is_idle(old @market, :you)

  @calls.clear()
  @finish_turn()
}

pub fn Contest.walk(edit self, goal: Place) {
  proved require not @market.is_closed()
  spec start = (old @market).place(:you)
  claim @market.turn == old @market.turn + 1
  claim @market.place(:you) == start + min(max(goal - start, -2), 2)

  @calls.clear()
  @market.walk(:you, goal)
  @finish_turn()
}

// If the deal is refused, the turn doesn't pass.
pub fn Contest.deal(edit self, step: Step, window: Window) {
  proved require not @market.is_closed()
  spec earlier = old @market
  claim succeeds
    == (earlier.road.is_within_reach(earlier.place(:you), window, earlier.turn)
      and earlier.sales[window].allows(:you, step, earlier.turn))
  claim if succeeds { @market.turn == earlier.turn + 1 } else { identical(self, old self) }
  claim if succeeds {
    @market.sales[window].is_step_from(earlier.sales[window], :you, step, earlier.turn)
  }

  @market.deal(:you, step, window)
  @news.push(News.of_deal(@market, window))
  @calls.clear()
  @finish_turn()
}

// You have moved, so you win any tie for a window. Now the rivals move, and then the buses.
fn Contest.finish_turn(edit self) {
  proved require not @market.is_closed()
  proved require @calls.is_empty()
  claim @keeps_appointments(old self) and @rivals_remember_same(old self)
  claim settles_bookings(old @market, @market) and keeps_errands(old @market, @market)
  claim adds_no_errand_of_yours(old @market, @market) and leaves_your_sales(old @market, @market)
  claim @market.turn == old @market.turn + 1 and @market.road == old @market.road
  claim @market.is_idle(old @market, :you)
  claim every seller: Seller { @market.is_one_move(old @market, seller) }

  @find_runners()
  for index in 0..@rivals.size {
    invariant every at, rival in @rivals {
      rival.is_on_track(@market, if at < index { @market.turn + 1 } else { @market.turn })
    }

    invariant @keeps_appointments(old self) and adds_no_errand_of_yours(old @market, @market)
    invariant leaves_your_sales(old @market, @market) and @rivals_remember_same(old self)
    invariant @market.turn == old @market.turn and @market.road == old @market.road
    invariant settles_bookings(old @market, @market) and keeps_errands(old @market, @market)
    invariant every seller: Seller { @market.is_one_move(old @market, seller) }

    // Without this, the search for a proof that the next rival may move is slow.
    invariant every rival in @rivals { rival.plans_legally(@market) }

    // Only the rivals before this one have moved.
    invariant every seller: Seller {
      @market.is_idle(old @market, seller) or any at in 0..index { @rivals[at].seller() == seller }
    }

    if @rivals[index].take_turn(edit @market) is some(window) {
      @news.push(News.of_deal(@market, window))
    }
  }

  spec moved = @market
  @forfeit_bookings()
  @market.end_turn()

  // Without these, the search for a proof is slow.
  prove every seller: Seller { @market.is_idle(moved, seller) }
  prove every window in 0..window_count { @market.sales[window].stage == moved.sales[window].stage }

  @report_losses()
  @renew_calls()
}

// Everyone has moved, so a booking whose deadline is this turn has been missed. It's the first news
// of the next turn.
fn Contest.forfeit_bookings(edit self) {
  proved require @calls.is_empty()
  proved require every rival in @rivals { rival.is_on_track(@market, @market.turn + 1) }
  claim @calls.is_empty() and @has_forfeited(old self, window_count)

  for window in 0..window_count {
    invariant @calls.is_empty() and @has_forfeited(old self, window)

    booking = @market.sales[window].booking else continue
    if booking.deadline > @market.turn { continue }
    index = @rivals.find_where(rival => rival.seller() == booking.errand.runner)
      else panic("a booked runner is playing")
    @rivals[index].cancel_booking(edit @market, window)
    @news.push(News { turn: @market.turn + 1, event: :let_down(booking.errand, window) })
  }
}

// Before that window, each booking that ends on this turn has been forfeited. Nothing else has
// changed but the appointments for such bookings, and the rivals are ready for the next turn.
spec fn Contest.has_forfeited(self, earlier: Contest, until: Int) -> Bool {
  @market.turn == earlier.market.turn
    and @market.road == earlier.market.road
    and @market.places == earlier.market.places
    and @rivals_remember_same(earlier)
    and (every rival in @rivals { rival.is_on_track(@market, @market.turn + 1) })
    and (every window in 0..window_count {
      if window < until and earlier.market.sales[window].booking?.deadline == @market.turn {
        @market.sales[window].is_forfeit_from(earlier.market.sales[window])
      } else {
        @market.sales[window] == earlier.market.sales[window]
      }
    })
    and every at, rival in earlier.rivals {
      @rivals[at].character == rival.character and every stop in rival.plan.stops {
        @rivals[at].plan.stops.has(stop)
          or earlier.market.sales[stop.window].booking?.deadline == @market.turn
      }
    }
}

// Each rival with a loose bag hires the cheapest of the others, at their asking price.
fn Contest.find_runners(edit self) {
  proved require @calls.is_empty()
  claim @calls.is_empty() and @only_adds_to(old self) and @rivals_remember_same(old self)
  claim adds_no_errand_of_yours(old @market, @market) and leaves_your_sales(old @market, @market)
  claim settles_bookings(old @market, @market) and keeps_errands(old @market, @market)

  for index in 0..@rivals.size {
    for window in 0..window_count {
      invariant @calls.is_empty() and @only_adds_to(old self) and @rivals_remember_same(old self)
      invariant adds_no_errand_of_yours(old @market, @market)
      invariant settles_bookings(old @market, @market) and keeps_errands(old @market, @market)

      // Without this, the search for a proof is slow.
      invariant leaves_your_sales(old @market, @market)

      bag = @rivals[index].loose_bag(@market, window) else continue
      match @cheapest_errand(window, bag) {
        some(errand) => @bid(bag.seller, window, errand) catch _ { panic("a rival honors a quote") }
        none => @rivals[index].go_after(@market, window, bag)
      }
    }
  }
}

// Rivals try you first, for what another rival would cost. If they have nobody else,
// they offer half the price.
fn Contest.renew_calls(edit self) {
  proved require @calls.is_empty()
  claim @market == old @market and identical(@rivals, old @rivals)

  if @have_you_failed() { return }
  for window in 0..window_count {
    invariant every call in @calls { call.window < window }

    bag = @rivals.filter_map(rival => rival.loose_bag(@market, window)).first() else continue
    if plan.chase(@market, :you, window, bag.collection()) is none { continue }
    cut = match @cheapest_errand(window, bag) {
      some(errand) => errand.cut
      none => @market.sales[window].passenger.price / 2
    }

    @open_call(Call { seller: bag.seller, window, cut })
  }
}

// A call that still stands isn't shouted again, unless its cut has changed.
fn Contest.open_call(edit self, call: Call) {
  proved require call.is_honest(@market) and every open in @calls { open.window != call.window }
  proved require every rival in @rivals { not rival.plan.visits(call.window) }
  claim @calls == old @calls + [call] and @market == old @market and identical(@rivals, old @rivals)

  if not @has_shouted(call) { @report(:called(call)) }
  @calls.push(call)
}

fn Contest.has_shouted(self, call: Call) -> Bool {
  claim result == is_latest_shout(call, @news)

  latest = @news.last_where(item => item.event is :called(other) and other.window == call.window)
  latest?.event == :called(call)
}

// Once you've let a rival's money ride off, none of them will trust you.
fn Contest.have_you_failed(self) -> Bool {
  @news.any(item => item.event is :lost(bag, _) and bag.errand?.runner == :you)
}

fn Contest.cheapest_errand(self, window: Window, bag: Bag) -> Errand? {
  proved require @market.sales[window].stage == :owing(bag) and bag.errand is none
  claim if result is some(errand) {
    @is_quoted(bag.seller, window, errand) and errand.cut < @market.sales[window].passenger.price
  }

  job = Job.for_bag(@market, window, bag)
  quotes = @rivals
    .filter(rival => rival.seller() != bag.seller)
    .filter_map(rival => rival.quote(@market, job))
  prove every quote in quotes {
    quote.runner != bag.seller
      and 1 <= quote.asking() < @market.sales[window].passenger.price
      and any rival in @rivals {
        rival.seller() == quote.runner and rival.asks(@market, window, quote.asking())
      }
  }

  cheapest = try quotes.min_by(quote => quote.asking())
  Errand { runner: cheapest.runner, cut: cheapest.asking() }
}

fn Contest.report_losses(edit self) {
  for window in 0..window_count {
    :owing(bag) = @market.sales[window].stage else continue
    was_here = @market.road.window_place(window, @market.turn - 1) is not none
    if was_here and @market.window_place(window) is none { @report(:lost(bag, window)) }
  }
}

fn Contest.report(edit self, event: Event) {
  proved require event.agrees_with(@market)
  proved require if event is :called(call) {
    every open in @calls { open.window != call.window }
  }

  claim if event is :called(call) { is_latest_shout(call, @news) }

  @news.push(News { turn: @market.turn, event })
}
