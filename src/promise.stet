// Works out whether you can keep two promises. A promise is a booking whose deadline you can still
// make, or an accepted call that you can still collect.
import ./market { Market }
import ./plan { Spot, can_walk, intercept, spot_of }
import ./road { Window, reach, road_end, window_count }
import ./sale { Visit }

// From this spot, the referee would let you hand over a booked bag in time, or collect for a rival.
spec fn keeps_word(market: Market, window: Window, spot: Spot) -> Bool {
  sale = market.sales[window]
  market.road.is_within_reach(spot.place, window, spot.turn)
    and if sale.booking is some(booking) {
      sale.allows(:you, :hand, spot.turn) and spot.turn <= booking.deadline
    } else {
      sale.allows(:you, :collect, spot.turn) and sale.bag()?.seller != :you
    }
}

spec fn has_promise(market: Market, window: Window) -> Bool {
  any spot: Spot {
    can_walk(market.turn, market.place(:you), spot) and keeps_word(market, window, spot)
  }
}

// You could keep your word at the window, which takes a turn, and still get to `next` in time.
spec fn can_keep_before(market: Market, window: Window, next: Spot) -> Bool {
  any spot: Spot {
    can_walk(market.turn, market.place(:you), spot)
      and keeps_word(market, window, spot)
      and can_walk(spot.turn + 1, spot.place, next)
  }
}

spec fn has_way(market: Market, first: Window, second: Window) -> Bool {
  any spot: Spot {
    keeps_word(market, second, spot) and can_keep_before(market, first, spot)
  }
}

// You could keep your word at either window, but not at both.
pub spec fn is_clash(market: Market, window: Window, other: Window) -> Bool {
  window != other
    and has_promise(market, window)
    and has_promise(market, other)
    and not has_way(market, window, other)
    and not has_way(market, other, window)
}

// The visit that would keep your word at the window.
data Promise { window: Window, visit: Visit }

spec fn Promise.is_exact(self, market: Market) -> Bool {
  every spot: Spot {
    keeps_word(market, @window, spot)
      == (@visit.from <= spot.turn <= @visit.until
        and market.road.is_within_reach(spot.place, @window, spot.turn))
  }
}

// If you have a promise at this window, returns the first other window with one that you can't keep
// as well.
pub fn first_clash(market: Market, window: Window) -> Window? {
  claim if result is some(held) { is_clash(market, window, held) }
  claim every other in 0..window_count {
    if is_clash(market, window, other) { result is some(held) and held <= other }
  }

  promise = try promise_at(market, window)
  for other in 0..window_count {
    if other == window { continue }
    held = promise_at(market, other) else continue
    if not can_keep_in_order(market, promise, held)
        and not can_keep_in_order(market, held, promise) {
      return other
    }
  }

  none
}

fn promise_at(market: Market, window: Window) -> Promise? {
  claim (result is not none) == has_promise(market, window)
  claim if result is some(promise) { promise.window == window and promise.is_exact(market) }

  sale = market.sales[window]
  visit = match sale.stage {
    :offered(_) => try sale.booked_handover()
    :owing(bag) if bag.errand?.runner == :you => bag.collection()
    else => return none
  }

  if plan.earliest_meeting(market, :you, window, visit) is none { return none }
  Promise { window, visit }
}

// The earliest chance at the first window may be too far from the second, so this tries each chance
// at the second, and looks for one at the first on the way.
fn can_keep_in_order(market: Market, first: Promise, second: Promise) -> Bool {
  proved require first.is_exact(market) and second.is_exact(market)
  claim result == has_way(market, first.window, second.window)

  start = spot_of(market, :you)
  for turn in max(start.turn, second.visit.from)..market.road.closing_turn() {
    invariant every two: Spot {
      if two.turn < turn and keeps_word(market, second.window, two) {
        not can_keep_before(market, first.window, two)
      }
    }

    if turn > second.visit.until { break }
    at = market.road.window_place(second.window, turn) else continue
    for place in max(at - reach, 0)..min(at + reach, road_end) + 1 {
      invariant every two: Spot {
        if two.turn == turn and two.place < place and keeps_word(market, second.window, two) {
          not can_keep_before(market, first.window, two)
        }
      }

      next = Spot { turn, place }
      if intercept(market.road, start, first.window, first.visit, next) is not none { return true }
    }
  }

  false
}
