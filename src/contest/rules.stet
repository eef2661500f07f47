// The terms in which the contest's claims compare it with an earlier state.
part of contest

pub spec fn Contest.keeps_appointments(self, earlier: Contest) -> Bool {
  @rivals.size == earlier.rivals.size and every at, rival in earlier.rivals {
    @rivals[at].character == rival.character and every stop in rival.plan.stops {
      @rivals[at].plan.stops.has(stop)
        or stop.is_kept(earlier.market, @market)
        or is_missed(earlier.market, @market, stop.window)
    }
  }
}

// The window had a booking, and its deadline has since passed with no handover.
spec fn is_missed(earlier: Market, later: Market, window: Window) -> Bool {
  earlier.sales[window].booking is some(booking)
    and later.turn > booking.deadline
    and later.sales[window].bag() is none
}

// A booking that was missed is forfeited, and nothing else is. Any other still stands, or has
// become the errand of your bag.
spec fn settles_bookings(earlier: Market, later: Market) -> Bool {
  every window in 0..window_count {
    was = earlier.sales[window]
    now = later.sales[window]
    if is_missed(earlier, later, window) {
      now.is_forfeit_from(was)
    } else {
      now.forfeits == was.forfeits
        and if was.booking is some(booking) {
          now.booking == booking
            or (now.stage is :owing(bag) and bag.seller == :you and bag.errand == booking.errand)
        }
    }
  }
}

spec fn keeps_errands(earlier: Market, later: Market) -> Bool {
  every window in 0..window_count {
    if earlier.sales[window].bag() is some(bag) and bag.errand is not none {
      later.sales[window].bag() == bag
    }
  }
}

spec fn Contest.rivals_remember_same(self, earlier: Contest) -> Bool {
  @rivals.size == earlier.rivals.size
    and every at, rival in earlier.rivals { @rivals[at].remembers_same(rival) }
}

// Each errand in which you're the seller or the runner was already agreed or booked in the earlier
// market, and so was each booking.
spec fn adds_no_errand_of_yours(earlier: Market, later: Market) -> Bool {
  every window in 0..window_count {
    if later.sales[window].booking is some(booking) {
      earlier.sales[window].booking == booking
    } else if later.sales[window].bag() is some(bag)
        and bag.errand is some(errand)
        and (bag.seller == :you or errand.runner == :you) {
      earlier.sales[window].bag() == bag or earlier.sales[window].booking?.errand == errand
    }
  }
}

// A live offer of yours, a bag of yours that no runner could collect for yet and a finished sale
// are all as they were, but for a booking that you've missed.
spec fn leaves_your_sales(earlier: Market, later: Market) -> Bool {
  every window in 0..window_count {
    is_off_limits = match earlier.sales[window].stage {
      :open => false
      :offered(offer) => offer.seller == :you and earlier.turn <= offer.made_at + 8
      :owing(bag) => bag.seller == :you and (bag.errand is none or earlier.turn < bag.money_at)
      :paid(_) => true
    }

    if is_off_limits and not is_missed(earlier, later, window) {
      later.sales[window] == earlier.sales[window]
    }
  }
}

// All that the rivals' side of a turn has to leave alone: whatever has been agreed, your own sales,
// and what each rival remembers of your bids.
spec fn Contest.respects_agreements(self, earlier: Contest) -> Bool {
  settles_bookings(earlier.market, @market)
    and keeps_errands(earlier.market, @market)
    and adds_no_errand_of_yours(earlier.market, @market)
    and leaves_your_sales(earlier.market, @market)
    and @rivals_remember_same(earlier)
}

// No time has passed, nobody has moved, and every appointment still stands.
spec fn Contest.only_adds_to(self, earlier: Contest) -> Bool {
  @market.turn == earlier.market.turn
    and @market.road == earlier.market.road
    and (every seller: Seller { @market.is_idle(earlier.market, seller) })
    and @rivals.size == earlier.rivals.size
    and every at, rival in earlier.rivals {
      @rivals[at].character == rival.character
        and every stop in rival.plan.stops { @rivals[at].plan.stops.has(stop) }
    }
}

// The first `count` rivals have each had their one move, and are ready for the next turn. Nobody
// else has moved.
spec fn Contest.has_moved(self, earlier: Contest, count: Int) -> Bool {
  @market.turn == earlier.market.turn
    and @market.road == earlier.market.road
    and @keeps_appointments(earlier)
    and count <= @rivals.size
    and (every at, rival in @rivals {
      rival.is_on_track(@market, if at < count { @market.turn + 1 } else { @market.turn })
    })
    and every seller: Seller {
      @market.is_one_move(earlier.market, seller)
        and (@market.is_idle(earlier.market, seller)
          or any at in 0..count { @rivals[at].seller() == seller })
    }
}

// Before that window, each booking that ends on this turn has been forfeited. Nothing else has
// changed but the appointments for such bookings, and the rivals are ready for the next turn.
spec fn Contest.has_forfeited(self, earlier: Contest, until: Int) -> Bool {
  @market.turn == earlier.market.turn
    and @market.road == earlier.market.road
    and @market.places == earlier.market.places
    and @rivals_remember_same(earlier)
    and (every rival in @rivals { rival.is_on_track(@market, @market.turn + 1) })
    and (every window in 0..window_count {
      if window < until and earlier.market.sales[window].booking?.deadline == @market.turn {
        @market.sales[window].is_forfeit_from(earlier.market.sales[window])
      } else {
        @market.sales[window] == earlier.market.sales[window]
      }
    })
    and every at, rival in earlier.rivals {
      @rivals[at].character == rival.character and every stop in rival.plan.stops {
        @rivals[at].plan.stops.has(stop)
          or earlier.market.sales[stop.window].booking?.deadline == @market.turn
      }
    }
}
