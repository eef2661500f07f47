// A computer seller. It knows what you know, and moves through the same referee.
part rival/bargaining, rival/bid_rules, rival/selling

import random
import ./bargain { Give, Situation }
import ./character { Character }
import ./job { Job }
import ./market { Market }
import ./plan { Plan, Spot, intercept, spot_of, stays_legal, stays_legal_after_deal }
import ./road { Window, window_count }
import ./sale { BadErrand, Bag, Booking, Errand, Offer, Seller, Step, Visit, bag_cost }

// The plan holds only what the rival is committed to. A sale joins it when its offer is made.
pub type Rival {
  pub readonly character: Character,
  pub readonly plan: Plan,
  give: [Give; window_count],
  pub readonly offended_over: Set<(Seller, Window)>,  // who has bid too little, and where
  pub readonly last_named: Map<Window, Int>,  // the price that you last heard for each window
}

pub fn Rival.new(character: Character, edit rng: random.Rng) -> Rival {
  var give: [Give; window_count] = [0; window_count]
  for edit coins in give { coins = rng.between(0, 3) }
  Rival { character, plan: Plan(), give, offended_over: Set(), last_named: Map() }
}

pub fn Rival.seller(self) -> Seller { @character.seller }

// From where the rival stands, it can keep every appointment, starting on this turn.
pub spec fn Rival.is_on_track(self, market: Market, turn: Int) -> Bool {
  @plan.is_walkable(market.road, turn, market.place(@seller()))
}

// Each errand that the rival still has to run is in the plan, for a turn when the money is ready.
// So is each booking, for a turn when it's ready even after a handover on the deadline.
pub spec fn Rival.plans_every_errand(self, market: Market) -> Bool {
  every window in 0..window_count {
    sale = market.sales[window]
    if sale.booking is some(booking) and booking.errand.runner == @seller() {
      @plan.has_stop(window, :collect, booking.deadline + sale.passenger.fumbling)
    } else if sale.stage is :owing(bag)
        and bag.errand is some(errand)
        and errand.runner == @seller() {
      @plan.has_stop(window, :collect, bag.money_at)
    }
  }
}

// The referee will allow each planned step. No offer is among them, since anyone could get in
// first.
pub spec fn Rival.plans_legally(self, market: Market) -> Bool {
  @plan.is_legal(market, @seller()) and every stop in @plan.stops { stop.step != :offer }
}

// The rival is offended over the same windows as before, and has named no price since.
pub spec fn Rival.remembers_same(self, earlier: Rival) -> Bool {
  identical(@offended_over, earlier.offended_over) and identical(@last_named, earlier.last_named)
}

// The rival could make the visit without missing an appointment.
pub spec fn Rival.has_time_for(self, market: Market, window: Window, visit: Visit) -> Bool {
  @plan.has_room(market.road, spot_of(market, @seller()), window, visit)
}
