// A computer seller. It knows what you know, and moves through the same referee.
import ./market { Market }
import ./plan { Plan, Spot, spot_of }
import ./road { Place, Window, window_count }
import ./sale { Offer, Seller, Visit, bag_cost }

// A rival with nothing to do goes back to `home`, beside one of the lights.
pub table Character | seller: Seller | home: Place {
  mansa             | :mansa         | 17
  kofi              | :kofi          | 61
  tunde             | :tunde         | 39
}

const sight = 16          // how many paces away a rival notices a hungry passenger
const turns_per_coin = 2  // how much time a rival thinks that a coin is worth

// The plan holds only what the rival is committed to. A sale joins it when its offer is made.
pub type Rival { pub readonly character: Character, pub readonly plan: Plan }

pub fn Rival.new(character: Character) -> Rival { Rival { character, plan: Plan() } }

pub fn Rival.seller(self) -> Seller { @character.seller }

// Walks or deals, and returns the window if it dealt.
pub fn Rival.take_turn(edit self, edit market: Market) -> Window? {
  var intended = @best_prospect(market)?.plan else @plan
  first = intended.stops.first() else {
    market.walk(@seller(), @character.home)
    return none
  }

  if first.spot.turn > market.turn {
    market.walk(@seller(), first.spot.place)
    return none
  }

  market.deal(@seller(), first.step, first.window) catch _ {
    panic("a rival's plan follows the rules")
  }

  window = first.window
  if first.step == :offer { @plan = intended }
  @plan.finish_first()
  window
}

// The rival's plan with one more sale in it.
data Prospect { plan: Plan, appeal: Int }

fn Rival.best_prospect(self, market: Market) -> Prospect? {
  var prospects = List<Prospect>()
  for window in 0..window_count {
    if not @notices(market, window) { continue }

    // Meeting a bus at once can be worse than letting it come to a red light.
    for delay in 0..=sight {
      if @prospect(market, window, market.turn + delay) is some(found) { prospects.push(found) }
    }
  }

  prospects.max_by(prospect => prospect.appeal)
}

fn Rival.notices(self, market: Market, window: Window) -> Bool {
  visit = market.sales[window].next_visit(@seller(), market.turn) catch _ { return false }
  place = market.window_place(window) else return false
  visit.step == :offer and (place - market.place(@seller())).abs() <= sight
}

// Tries to fit all three visits of a sale around the rival's commitments.
fn Rival.prospect(self, market: Market, window: Window, from: Int) -> Prospect? {
  passenger = market.sales[window].passenger
  start = spot_of(market, @seller())
  var plan = @plan
  made_at = try plan.fit(market.road, start, window, Visit { step: :offer, from })
  handed_at =
    try plan.fit(market.road, start, window, Offer { seller: @seller(), made_at }.handover())
  collection = Visit { step: :collect, from: handed_at + passenger.fumbling }
  done_at = try plan.fit(market.road, start, window, collection)
  appeal = (passenger.price - bag_cost) * turns_per_coin - (done_at - market.turn)
  Prospect { plan, appeal }
}
