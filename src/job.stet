// What a runner is wanted for.
import ./market { Market }
import ./plan
import ./road { Window }
import ./sale { Bag, Seller, Step, Visit }

pub data Job {
  seller: Seller,
  window: Window,
  money_at: Int,
  is_stranded: Bool,  // the seller can't catch up with the money
}

pub fn Job.collection(self) -> Visit { Visit { step: :collect, from: @money_at } }

// The job of collecting for a bag that's been handed over.
pub fn Job.for_bag(market: Market, window: Window, bag: Bag) -> Job {
  claim result.seller == bag.seller and result.window == window and result.money_at == bag.money_at

  // The seller is stranded exactly when they have no way to reach the money.
  claim result.is_stranded == not plan.can_catch(market, bag.seller, window, bag.collection())

  is_stranded = plan.chase(market, bag.seller, window, bag.collection()) is none
  Job { seller: bag.seller, window, money_at: bag.money_at, is_stranded }
}
