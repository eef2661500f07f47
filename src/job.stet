// What a runner is wanted for.
import ./course
import ./market { Market }
import ./plan
import ./road { Window }
import ./sale { BadErrand, Bag, Offer, Seller, Visit }

pub data Job {
  seller: Seller,
  window: Window,
  money_at: Int,
  is_stranded: Bool,        // the seller can't catch up with the money
  offer_ends: Int? = none,  // while the seller still holds the bag, the last turn to hand it over
}

pub fn Job.collection(self) -> Visit { Visit { step: :collect, from: @money_at } }

// The job of collecting for a bag that's been handed over.
pub fn Job.for_bag(market: Market, window: Window, bag: Bag) -> Job {
  claim result.seller == bag.seller and result.window == window and result.money_at == bag.money_at
  claim result.offer_ends is none

  // The seller is stranded exactly when they have no way to reach the money.
  claim result.is_stranded == not plan.can_catch(market, bag.seller, window, bag.collection())

  is_stranded = plan.earliest_meeting(market, bag.seller, window, bag.collection()) is none
  Job { seller: bag.seller, window, money_at: bag.money_at, is_stranded }
}

// The job of collecting for a bag that you still hold, if you hand it over when the table says.
pub fn Job.before_handover(market: Market, window: Window) -> Job {
  proved require market.sales[window].bag() is none
  spec ready_in = market.sales[window].passenger.fumbling
  claim if succeeds {
    result.seller == :you
      and result.window == window
      and result.offer_ends is some(last)
      and market.turn <= result.money_at - ready_in <= last
  }

  // While your offer stands, the job goes by that offer, and by a handover that you can make.
  claim if succeeds
      and market.sales[window].stage is :offered(offer)
      and market.turn <= offer.made_at + 8 {
    result.offer_ends == offer.made_at + 8
      and plan.can_hand_by(market, window, result.money_at - ready_in)
  }

  // You're stranded exactly when no way of walking and waiting would get you the money.
  claim if succeeds {
    result.is_stranded
      == not course.can_finish(market, window, market.sales[window].next_visit(:you, market.turn))
  }

  sale = market.sales[window]
  if sale.booking is some(booking) { fail BadErrand.already_agreed(booking.errand) }
  if market.window_place(window) is none { fail BadErrand.no_sale_to_make }
  visit = sale.next_visit(:you, market.turn) catch _ { fail BadErrand.no_sale_to_make }
  spots = course.best(market, window, visit)
  (handover, rest) = if visit.step == :offer {
    offer = spots.first() else fail BadErrand.no_sale_to_make
    (Offer { seller: :you, made_at: offer.turn }.handover(), spots[1..])
  } else {
    (visit, spots[..])
  }

  handed = rest.first() else fail BadErrand.no_handover
  Job {
    seller: :you,
    window,
    money_at: sale.passenger.collection(handed.turn).from,
    is_stranded: rest.size == 1,
    offer_ends: handover.until,
  }
}

// The job that you can ask about at this window.
pub fn Job.yours(market: Market, window: Window) -> Job {
  sale = market.sales[window]
  if sale.bag() is none { return Job.before_handover(market, window) }
  Job.for_bag(market, window, sale.bag_to_delegate(:you))
}
