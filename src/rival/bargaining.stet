// How a rival prices an errand, answers a bid and takes the errand on.
part of rival

// A rival's answer to "what do you want for collecting this?"
pub type Quote {
  pub readonly runner: Seller,
  pub readonly collects_on: Int,
  pub readonly deadline: Int?,  // for a bag that's still to be handed over
  situation: Situation,
  plan: Plan,
}

pub fn Quote.asking(self) -> Int { bargain.terms(@situation).asking }

pub fn Quote.is_hard(self) -> Bool { @situation.is_stranded }

// The least that the rival would settle for.
spec fn Quote.floor(self) -> Int { bargain.terms(@situation).floor }

// Returns none if the rival can't reach the window without missing an appointment.
pub fn Rival.quote(self, market: Market, job: Job) -> Quote? {
  proved require @is_on_track(market, market.turn)

  claim if @has_time_for(market, job.window, job.collection()) { result is not none }

  // It bargains hard exactly when the seller has no way to reach the money.
  claim if result is some(quote) { quote.is_hard() == job.is_stranded }

  // It's this rival's price for this bag, and it leaves the seller something.
  claim if result is some(quote) {
    quote.runner == @seller()
      and 1 <= quote.asking() < market.sales[job.window].passenger.price
      and quote.situation.price == market.sales[job.window].passenger.price
      and quote.situation.greed == @character.greed
      and quote.situation.is_offended == @offended_over.has((job.seller, job.window))
  }

  // Only you pay for a lead, and only while you have it.
  claim if result is some(quote) {
    quote.situation.is_leading == (job.seller == :you and market.are_you_leading())
  }

  // The turn that it names is in the plan that it would take on.
  claim if result is some(quote) {
    quote.collects_on >= job.money_at
      and quote.plan.adds_to(@plan, job.window, :collect, quote.collects_on)
  }

  // The deadline is the last turn of the offer on which a handover has the money ready in time.
  claim if result is some(quote) {
    ready_in = market.sales[job.window].passenger.fumbling
    match (job.offer_ends, quote.deadline) {
      (none, none) => true
      (some(last), some(deadline)) => deadline <= last
        and deadline + ready_in <= quote.collects_on
        and (deadline == last or deadline + 1 + ready_in > quote.collects_on)
      else => false
    }
  }

  start = spot_of(market, @seller())
  var extended = @plan
  collects_on = try extended.fit(market.road, start, job.window, job.collection())
  situation = Situation {
    price: market.sales[job.window].passenger.price,
    detour: extended.paces(start.place) - @plan.paces(start.place),
    greed: @character.greed,
    give: @give[job.window],
    is_stranded: job.is_stranded,
    is_offended: @offended_over.has((job.seller, job.window)),
    is_leading: job.seller == :you and market.are_you_leading(),
  }

  fumbling = market.sales[job.window].passenger.fumbling
  deadline = job.offer_ends.map(last => min(collects_on - fumbling, last))
  Quote { runner: @seller(), collects_on, deadline, situation, plan: extended }
}

// The rival would name this price for collecting the money that's owed at the window.
pub spec fn Rival.asks(self, market: Market, window: Window, cut: Int) -> Bool {
  @is_on_track(market, market.turn)
    and market.sales[window].stage is :owing(bag)
    and @quote(market, Job.for_bag(market, window, bag)) is some(quote)
    and quote.asking() == cut
}

// Take two markets whose sales, and so whose purses, may differ in any way. For the same job, a
// rival names the same turns in both. The price and the least that they'd settle for are the same
// too, unless the job is yours and you lead in just one, where they're up to 3 coins higher.
pub proof fn only_your_lead_raises_a_price(rival: Rival, job: Job, market: Market, other: Market) {
  require market.road == other.road and market.turn == other.turn and market.places == other.places
  require market.sales[job.window].passenger == other.sales[job.window].passenger
  require rival.is_on_track(market, market.turn)
  require market.are_you_leading() or not other.are_you_leading()

  claim match (rival.quote(market, job), rival.quote(other, job)) {
    (none, none) => true
    (some(quote), some(usual)) => {
      is_dearer = job.seller == :you and market.are_you_leading() and not other.are_you_leading()
      rise = quote.asking() - usual.asking()
      quote.collects_on == usual.collects_on
        and quote.deadline == usual.deadline
        and quote.floor() == usual.floor() + rise
        and if is_dearer { 0 <= rise <= 3 } else { rise == 0 }
    }
    else => false
  }
}

// Gives you a quote, and remembers its price.
pub fn Rival.name_price(edit self, market: Market, job: Job) -> Quote? {
  proved require @is_on_track(market, market.turn)
  claim result == (old self).quote(market, job)
  claim @has_named(old self, job.window, result?.asking())

  quote = try @quote(market, job)
  @last_named[job.window] = quote.asking()
  quote
}

pub type Declined =
  | no_route
  | too_little(asking: Int, is_unchanged: Bool)  // the bid offends the rival
  | price_changed(asking: Int)  // the price has risen or fallen since it was last named

// Returns the rival's quote if the bid will do.
fn Rival.haggle(edit self, market: Market, job: Job, cut: Int) -> Quote {
  proved require @is_on_track(market, market.turn)
  claim @plan == old @plan and @character == old @character
  claim if succeeds { (old self).quote(market, job) == result }
  spec declined = if fails Declined(reason) { reason } else { none }
  claim @answered_by_the_rules(old self, market, job, cut, declined)

  quote = @quote(market, job) else fail Declined.no_route
  terms = bargain.terms(quote.situation)
  if @last_named.get(job.window) is some(named) {
    is_too_low_now = named <= cut < terms.floor
    is_too_high_now = terms.asking < named and terms.asking < cut
    if is_too_low_now or is_too_high_now {
      @last_named[job.window] = terms.asking
      fail Declined.price_changed(terms.asking)
    }
  }

  if cut >= terms.floor { return quote }
  raised = bargain.terms(Situation { ..quote.situation, is_offended: true }).asking
  is_unchanged = @last_named.get(job.window) == raised
  @offended_over.add((job.seller, job.window))
  @last_named[job.window] = raised
  fail Declined.too_little(raised, is_unchanged)
}

// Takes on the errand if the bid will do.
pub fn Rival.consider_errand(
  edit self,
  edit market: Market,
  seller: Seller,
  window: Window,
  cut: Int,
) {
  proved require @is_on_track(market, market.turn)

  spec earlier = old market
  spec agreed = Errand { runner: (old self).seller(), cut }
  spec declined = if fails Declined(reason) { reason } else { none }

  // The bid gets as far as the rival just when the referee allows the errand.
  claim if earlier.sales[window].allows_errand(seller, agreed)
      and earlier.sales[window].stage is :owing(bag) {
    job = Job.for_bag(earlier, window, bag)
    not fails BadErrand(_) and @answered_by_the_rules(old self, earlier, job, cut, declined)
  } else {
    fails BadErrand(_) and @remembers_same(old self)
  }

  // The errand is recorded at the cut that was bid, and its collection joins the plan.
  claim if succeeds {
    market.is_errand_from(earlier, window, agreed)
      and market.sales[window].stage is :owing(bag)
      and @plan.has_stop(window, :collect, bag.money_at)
  }

  // The appointment is for the turn that the rival quoted.
  claim if succeeds and earlier.sales[window].stage is :owing(bag) {
    (old self).quote(earlier, Job.for_bag(earlier, window, bag)) is some(quote)
      and @plan.adds_to(old @plan, window, :collect, quote.collects_on)
  }

  claim if fails { identical(market, old market) and @plan == old @plan }
  claim every other in 0..window_count {
    other == window or market.sales[other] == (old market).sales[other]
  }

  claim if (old self).plans_every_errand(old market) { @plans_every_errand(market) }
  claim @is_on_track(market, market.turn)
  claim every stop in old @plan.stops { @plan.stops.has(stop) }
  claim if (old self).plans_legally(old market) { @plans_legally(market) }
  claim every stop in @plan.stops { stop.window == window or (old @plan.stops).has(stop) }

  errand = Errand { runner: @seller(), cut }
  bag = market.sales[window].check_errand(seller, errand)
  quote = @haggle(market, Job.for_bag(market, window, bag), cut)
  market.delegate(seller, window, errand)
  prove if @plans_legally(old market) { quote.plan.is_legal(market, @seller()) } by {
    prove not @plan.visits(window)
    stays_legal(@plan, quote.plan, market, @seller(), window, :collect, quote.collects_on)
  }

  @plan = quote.plan
}

// Takes your booking if the bid will do.
pub fn Rival.consider_booking(edit self, edit market: Market, window: Window, cut: Int) -> Booking {
  proved require @is_on_track(market, market.turn) and market.sales[window].bag() is none
  proved require @plans_legally(market) and @plans_every_errand(market)
  claim @is_on_track(market, market.turn) and @plans_legally(market) and @plans_every_errand(market)

  spec earlier = old market
  spec agreed = Errand { runner: (old self).seller(), cut }
  spec declined = if fails Declined(reason) { reason } else { none }

  // The bid gets as far as the rival just when the referee allows the booking, and there's a job.
  claim if earlier.sales[window].allows_booking(agreed, market.turn)
      and Job.before_handover(earlier, window) returns job {
    not fails BadErrand(_) and @answered_by_the_rules(old self, earlier, job, cut, declined)
  } else {
    fails BadErrand(_) and @remembers_same(old self)
  }

  // The booking is recorded at the cut that was bid, and you can make its deadline.
  claim if succeeds {
    result.errand == agreed
      and market.is_booking_from(earlier, window, result)
      and plan.can_hand_by(earlier, window, result.deadline)
  } else {
    identical(market, earlier) and @plan == old @plan
  }

  // The deadline and the appointment are those that the rival would have quoted just then.
  claim if succeeds {
    (old self).quote(earlier, Job.before_handover(earlier, window)) is some(quote)
      and quote.deadline == result.deadline
      and @plan.adds_to(old @plan, window, :collect, quote.collects_on)
  }

  errand = Errand { runner: @seller(), cut }
  job = Job.before_handover(market, window)
  market.sales[window].check_booking(errand, market.turn)
  quote = @haggle(market, job, cut)
  booking = Booking { errand, deadline: quote.deadline else panic("an early quote has a deadline") }
  market.book(window, booking)
  prove not @plan.visits(window)
  proof stays_legal(@plan, quote.plan, market, @seller(), window, :collect, quote.collects_on)
  @plan = quote.plan
  booking
}

// You've missed the deadline, so the rival takes the cut and drops the appointment.
pub fn Rival.cancel_booking(edit self, edit market: Market, window: Window) {
  proved require market.sales[window].booking is some(booking)
    and booking.errand.runner == @seller()
    and booking.deadline == market.turn
  proved require @is_on_track(market, market.turn + 1)
    and @plans_legally(market)
    and @plans_every_errand(market)
  claim @is_on_track(market, market.turn + 1)
    and @plans_legally(market)
    and @plans_every_errand(market)

  // It drops that appointment, and no other.
  claim not @plan.visits(window)
  claim every stop in old @plan.stops { stop.window == window or @plan.stops.has(stop) }

  claim market.sales[window].is_forfeit_from((old market).sales[window])
  claim every other in 0..window_count {
    other == window or market.sales[other] == (old market).sales[other]
  }

  market.forfeit(window)
  @plan.cancel(window)
}
