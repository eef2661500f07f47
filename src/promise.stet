// Works out whether you can keep two promises. A promise is a booking whose deadline you can still
// make, or an accepted call that you can still collect.
import ./market { Market }
import ./plan { Spot, intercept, spot_of }
import ./road { Window, reach, road_end, window_count }
import ./sale { Visit }

// The visit that would keep your word at the window.
data Promise { window: Window, visit: Visit }

// If you have a promise at this window, returns the first other window with one that you can't keep
// as well.
pub fn first_clash(market: Market, window: Window) -> Window? {
  promise = try promise_at(market, window)
  for other in 0..window_count {
    if other == window { continue }
    held = promise_at(market, other) else continue
    if not can_keep_in_order(market, promise, held)
        and not can_keep_in_order(market, held, promise) {
      return other
    }
  }

  none
}

fn promise_at(market: Market, window: Window) -> Promise? {
  sale = market.sales[window]
  visit = match sale.stage {
    :offered(offer) => Visit { ..offer.handover(), until: try sale.booking?.deadline }
    :owing(bag) if bag.errand?.runner == :you => bag.collection()
    else => return none
  }

  if plan.chase(market, :you, window, visit) is none { return none }
  Promise { window, visit }
}

// The earliest chance at the first window may be too far from the second, so this tries each chance
// at the second, and looks for one at the first on the way.
fn can_keep_in_order(market: Market, first: Promise, second: Promise) -> Bool {
  start = spot_of(market, :you)
  for turn in max(start.turn, second.visit.from)..market.road.closing_turn() {
    if turn > second.visit.until { break }
    at = market.road.window_place(second.window, turn) else continue
    for place in max(at - reach, 0)..min(at + reach, road_end) + 1 {
      next = Spot { turn, place }
      if intercept(market.road, start, first.window, first.visit, next) is not none { return true }
    }
  }

  false
}
