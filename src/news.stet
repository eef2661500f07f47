// What has happened in a contest, for the player to be told.
import ./call { Call }
import ./market { Market }
import ./road { Window }
import ./sale { Bag, Booking, Errand, Seller }

pub type Event =
  | offered(Seller, Window)
  | handed(Bag, Window)
  | collected(Bag, Window)
  | called(Call)
  | hired(Seller, Errand, Window)
  | booked(Booking, Window)
  | let_down(Errand, Window)
  | lost(Bag, Window)

// If it tells of a collection, that's the bag which was paid for, with the same runner and cut.
pub spec fn Event.agrees_with(self, market: Market) -> Bool {
  if self is :collected(bag, window) { market.sales[window].stage == :paid(bag) }
}

pub data News { turn: Int, event: Event }

// The news has this very call, and no later one for its window.
pub spec fn is_latest_shout(call: Call, news: [News]) -> Bool {
  any at, item in news {
    item.event == :called(call) and every later in at + 1..news.size {
      not (news[later].event is :called(other) and other.window == call.window)
    }
  }
}

pub fn News.of_deal(market: Market, window: Window) -> News {
  proved require market.sales[window].stage != :open

  event: Event = match market.sales[window].stage {
    :open => panic("a deal leaves no sale open")
    :offered(offer) => :offered(offer.seller, window)
    :owing(bag) => :handed(bag, window)
    :paid(bag) => :collected(bag, window)
  }

  News { turn: market.turn, event }
}
