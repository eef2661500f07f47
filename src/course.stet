// Works out how to get as far through a sale as you can, if you do nothing else and no rival gets
// in first. The table shows this course, and a chase follows it.
import ./market { Market }
import ./plan { Spot, intercept, spot_of }
import ./road { Window }
import ./sale { Offer, Visit }

// Returns a spot for this visit and each step after it, up to the last that you could take. Of the
// courses that get that far, it's the one with the earliest steps.
pub fn best(market: Market, window: Window, visit: Visit) -> List<Spot> {
  start = spot_of(market, :you)
  match visit.step {
    :offer => from_offer(market, start, window, visit)
    :hand => from_handover(market, start, window, visit)
    :collect => from_collection(market, start, window, visit)
  }
}

// A deal costs a turn's walk, so the first chance can leave you behind where a red light wouldn't.
fn from_offer(market: Market, start: Spot, window: Window, visit: Visit) -> List<Spot> {
  var longest = List<Spot>(), from = visit.from
  while intercept(market.road, start, window, Visit { ..visit, from }) is some(spot) {
    handover = Offer { seller: :you, made_at: spot.turn }.handover()
    spots = [spot] + from_handover(market, spot.after_deal(), window, handover)
    if spots.size == 3 { return spots }
    if spots.size > longest.size { longest = spots }
    from = spot.turn + 1
  }

  longest
}

fn from_handover(market: Market, start: Spot, window: Window, visit: Visit) -> List<Spot> {
  var longest = List<Spot>(), from = visit.from
  while intercept(market.road, start, window, Visit { ..visit, from }) is some(spot) {
    collection = market.sales[window].passenger.collection(spot.turn)
    spots = [spot] + from_collection(market, spot.after_deal(), window, collection)
    if spots.size == 2 { return spots }
    if spots.size > longest.size { longest = spots }
    from = spot.turn + 1
  }

  longest
}

fn from_collection(market: Market, start: Spot, window: Window, visit: Visit) -> List<Spot> {
  spot = intercept(market.road, start, window, visit) else return []
  [spot]
}
