// A slow model of the best way through a sale. It tries every turn and every place for each step.
import ./market { Market }
import ./plan { Spot }
import ./road { Window }

// Where and when you'd take each step that's left, up to the last one that you could take at all.
// While you can make a booking's deadline, that's just the earliest handover.
pub fn best_way(market: Market, window: Window) -> List<Spot> {
  var beside = List<Spot>()
  for turn in market.turn..market.road.closing_turn() {
    at = market.road.window_place(window, turn) else continue
    for place in max(at - 1, 0)..=min(at + 1, 70) { beside.push(Spot { turn, place }) }
  }

  sale = market.sales[window]
  fumbling = sale.passenger.fumbling
  here = Spot { turn: market.turn, place: market.place(:you) }
  match sale.stage {
    :owing(bag) => best_from(here, beside, bag.money_at, [(0, 1000)])
    :offered(offer) if market.turn <= offer.made_at + 8 => {
      if sale.booking is some(booking) {
        handover = best_from(here, beside, offer.made_at, [(2, 8)])
        if handover is [spot] and spot.turn <= booking.deadline { return handover }
      }

      best_from(here, beside, offer.made_at, [(2, 8), (fumbling, 1000)])
    }
    else => best_from(here, beside, market.turn, [(0, 1000), (2, 8), (fumbling, 1000)])
  }
}

// Each step has a gap: the fewest and the most turns after the step before it, or after `since`.
fn best_from(here: Spot, beside: [Spot], since: Int, gaps: [(Int, Int)]) -> List<Spot> {
  (fewest, most) = gaps.first() else return []
  var ways = List<List<Spot>>()
  for spot in beside {
    is_due = fewest <= spot.turn - since <= most
    if is_due and (spot.place - here.place).abs() <= 2 * (spot.turn - here.turn) {
      next = Spot { turn: spot.turn + 1, place: spot.place }
      ways.push([spot] + best_from(next, beside, spot.turn, gaps[1..]))
    }
  }

  ways.min_by(way => (-way.size, way.map(spot => spot.turn), way.map(spot => -spot.place))) else []
}
