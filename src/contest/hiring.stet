// Asking, bidding and accepting a call. None of them takes any time.
part of contest

// Has each rival name a price for collecting your money, if they can get there.
pub fn Contest.ask(edit self, window: Window) -> List<(Seller, Quote?)> {
  claim @market == old @market
  claim if fails { identical(self, old self) }

  // Each rival remembers just the price in their own answer, and nobody takes offence.
  claim if succeeds {
    result.size == @rivals.size and every at, rival in old @rivals {
      result[at].0 == rival.seller()
        and result[at].1 == rival.quote(@market, Job.yours(@market, window))
        and @rivals[at].has_named(rival, window, result[at].1?.asking())
        and identical(@rivals[at].offended_over, rival.offended_over)
    }
  }

  job = Job.yours(@market, window)
  var answers = List<(Seller, Quote?)>()
  for edit rival in @rivals {
    answers.push((rival.seller(), rival.name_price(@market, job)))
  }

  answers
}

// Has a rival consider your bid.
pub fn Contest.hire(edit self, window: Window, errand: Errand) {
  spec sale = (old @market).sales[window]
  claim if fails {
    @market == old @market
  } else if sale.bag() is not none {
    sale.allows_errand(:you, errand) and @market.is_errand_from(old @market, window, errand)
  } else {
    sale.allows_booking(errand, @market.turn)
      and @market.sales[window].booking is some(booking)
      and booking.errand == errand
      and @market.is_booking_from(old @market, window, booking)
  }

  // You're never booked into a deadline that you can't make.
  claim if succeeds and @market.sales[window].booking is some(booking) {
    plan.can_hand_by(old @market, window, booking.deadline)
  }

  // A booking has the deadline and the appointment that the rival would have quoted just then.
  claim if succeeds and sale.bag() is none {
    every at, rival in old @rivals {
      if rival.seller() == errand.runner {
        rival.quote(old @market, Job.yours(old @market, window)) is some(quote)
          and @market.sales[window].booking?.deadline == quote.deadline
          and @rivals[at].plan.adds_to(rival.plan, window, :collect, quote.collects_on)
      }
    }
  }

  // If the referee allows the bid, the runner answers it by the rules. Nobody else hears of it.
  spec declined = if fails Declined(reason) { reason } else { none }
  spec is_allowed =
    sale.allows_errand(:you, errand) or sale.allows_booking(errand, old @market.turn)
  claim every at, rival in old @rivals {
    if rival.seller() != errand.runner {
      @rivals[at].remembers_same(rival)
    } else if is_allowed and Job.yours(old @market, window) returns job {
      not fails BadErrand(_)
        and @rivals[at].answered_by_the_rules(rival, old @market, job, errand.cut, declined)
    } else {
      fails BadErrand(_) and @rivals[at].remembers_same(rival)
    }
  }

  if @market.sales[window].bag() is none { return @bid_for_booking(window, errand) }
  @bid_for_errand(:you, window, errand)
}

// The seller may hire a runner at this window, and the runner is a rival who asks just this cut.
pub spec fn Contest.is_quoted(self, seller: Seller, window: Window, errand: Errand) -> Bool {
  @market.sales[window].allows_errand(seller, errand) and any rival in @rivals {
    rival.seller() == errand.runner and rival.asks(@market, window, errand.cut)
  }
}

// For a bag that has been handed over.
fn Contest.bid_for_errand(edit self, seller: Seller, window: Window, errand: Errand) {
  proved require seller == :you or @calls.is_empty()
  proved require every rival in @rivals {
    rival.seller() != seller or not rival.plan.visits(window)
  }

  claim @calls == old @calls and @only_adds_to(old self)
  claim if succeeds { (old @market).sales[window].allows_errand(seller, errand) }
  claim if succeeds {
    @market.is_errand_from(old @market, window, errand)
  } else {
    @market == old @market
  }

  // A rival honors their quote.
  claim if (old self).is_quoted(seller, window, errand) { succeeds }

  index = @rivals.find_where(rival => rival.seller() == errand.runner) else fail Declined.no_route
  @rivals[index].consider_errand(edit @market, seller, window, errand.cut)
  @report(:hired(seller, errand, window))
}

// For a bag that you still hold.
fn Contest.bid_for_booking(edit self, window: Window, errand: Errand) {
  proved require @market.sales[window].bag() is none

  index = @rivals.find_where(rival => rival.seller() == errand.runner) else fail Declined.no_route
  booking = @rivals[index].consider_booking(edit @market, window, errand.cut)
  @report(:booked(booking, window))
}

pub type NoCall {}

pub fn Contest.accept(edit self, window: Window) {
  // It agrees exactly the window and the cut that were shouted, and closes just that call.
  claim succeeds == any call in old @calls { call.window == window }
  claim every call in old @calls {
    if call.window == window {
      @market.is_errand_from(old @market, window, call.errand())
    } else {
      @calls.has(call)
    }
  }

  claim if fails { identical(self, old self) }

  call = @calls.remove(@calls.find_where(each => each.window == window) else fail NoCall {})
  errand = Errand { runner: :you, cut: call.cut }
  @market.delegate(call.seller, window, errand) catch _ { panic("a call is for a loose bag") }
  @report(:hired(call.seller, errand, window))
}

fn Contest.cheapest_errand(self, window: Window, bag: Bag) -> Errand? {
  proved require @market.sales[window].stage == :owing(bag) and bag.errand is none
  claim if result is some(errand) {
    @is_quoted(bag.seller, window, errand) and errand.cut < @market.sales[window].passenger.price
  }

  job = Job.for_bag(@market, window, bag)
  quotes = @rivals
    .filter(rival => rival.seller() != bag.seller)
    .filter_map(rival => rival.quote(@market, job))
  prove every quote in quotes {
    quote.runner != bag.seller
      and 1 <= quote.asking() < @market.sales[window].passenger.price
      and any rival in @rivals {
        rival.seller() == quote.runner and rival.asks(@market, window, quote.asking())
      }
  }

  cheapest = try quotes.min_by(quote => quote.asking())
  Errand { runner: cheapest.runner, cut: cheapest.asking() }
}
