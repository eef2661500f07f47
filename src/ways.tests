// Slow models of the best way through a sale, and of keeping your word. They try every turn and
// every place.
import ./fixtures { all_windows }
import ./market { Market }
import ./plan { Spot }
import ./road { Window }

// Where and when you'd take each step that's left, up to the last one that you could take at all.
// While you can make a booking's deadline, that's just the earliest handover.
pub fn best_way(market: Market, window: Window) -> List<Spot> {
  var beside = List<Spot>()
  for turn in market.turn..market.road.closing_turn() {
    at = market.road.window_place(window, turn) else continue
    for place in max(at - 1, 0)..=min(at + 1, 70) { beside.push(Spot { turn, place }) }
  }

  sale = market.sales[window]
  fumbling = sale.passenger.fumbling
  here = Spot { turn: market.turn, place: market.place(:you) }
  match sale.stage {
    :owing(bag) => best_from(here, beside, bag.money_at, [(0, 1000)])
    :offered(offer) if market.turn <= offer.made_at + 8 => {
      if sale.booking is some(booking) {
        handover = best_from(here, beside, offer.made_at, [(2, 8)])
        if handover is [spot] and spot.turn <= booking.deadline { return handover }
      }

      best_from(here, beside, offer.made_at, [(2, 8), (fumbling, 1000)])
    }
    else => best_from(here, beside, market.turn, [(0, 1000), (2, 8), (fumbling, 1000)])
  }
}

// Each step has a gap: the fewest and the most turns after the step before it, or after `since`.
fn best_from(here: Spot, beside: [Spot], since: Int, gaps: [(Int, Int)]) -> List<Spot> {
  (fewest, most) = gaps.first() else return []
  var ways = List<List<Spot>>()
  for spot in beside {
    is_due = fewest <= spot.turn - since <= most
    if is_due and (spot.place - here.place).abs() <= 2 * (spot.turn - here.turn) {
      next = Spot { turn: spot.turn + 1, place: spot.place }
      ways.push([spot] + best_from(next, beside, spot.turn, gaps[1..]))
    }
  }

  ways.min_by(way => (-way.size, way.map(spot => spot.turn), way.map(spot => -spot.place))) else []
}

// You've given your word to deal at the window, on one of these turns.
pub data Duty { window: Window, from: Int, until: Int = 1000 }

// Returns the windows, in the table's order, whose duty you could do alone but not with this one.
pub fn clashes(market: Market, added: Duty) -> List<Window> {
  all_windows
    .filter_map(window => duty_at(market, window))
    .filter(held => can_do(market, [held]) and not can_do(market, [held, added]))
    .map(held => held.window)
}

fn duty_at(market: Market, window: Window) -> Duty? {
  sale = market.sales[window]
  match sale.stage {
    :offered(offer) => Duty { window, from: offer.made_at + 2, until: try sale.booking?.deadline }
    :owing(bag) if bag.errand?.runner == :you => Duty { window, from: bag.money_at }
    else => none
  }
}

// Plays out every way of walking, waiting and dealing. A state is your place, and a bit for each
// duty that's left.
fn can_do(market: Market, duties: [Duty]) -> Bool {
  var states = Set.of([(Int(market.place(:you)), (1 << duties.size) - 1)])
  for turn in market.turn..market.road.closing_turn() {
    places = duties.map(duty => market.road.window_place(duty.window, turn))
    if places.all(at => at is none) or duties.all(duty => turn > duty.until) { break }
    var next = Set<(Int, Int)>()
    for (place, left) in states {
      for goal in max(place - 2, 0)..=min(place + 2, 70) { next.add((goal, left)) }
      for index, duty in duties {
        if duty.from <= turn <= duty.until
            and places[index] is some(at)
            and (at - place).abs() <= 1 {
          if left == 1 << index { return true }
          next.add((place, left & ~(1 << index)))
        }
      }
    }

    states = next
  }

  false
}
