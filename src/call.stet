// A rival's call for you to collect at a window.
import ./market { Market }
import ./plan
import ./road { Window }
import ./sale { Errand, Seller }

// A call is open until you next spend a turn.
pub data Call { seller: Seller, window: Window, cut: Int }

pub spec fn Call.errand(self) -> Errand { Errand { runner: :you, cut: @cut } }

// The errand could be agreed now, it leaves the seller something, and you can get to the money.
pub spec fn Call.is_honest(self, market: Market) -> Bool {
  sale = market.sales[@window]
  sale.allows_errand(@seller, @errand())
    and @cut < sale.passenger.price
    and sale.stage is :owing(bag)
    and plan.can_catch(market, :you, @window, bag.collection())
}
