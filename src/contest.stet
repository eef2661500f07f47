// The state of a contest, and the rules that it always keeps. contest/turn.stet plays it.
part contest/calls, contest/hiring, contest/rules, contest/turn

import random
import ./call { Call }
import ./character { Character }
import ./job { Job }
import ./market { Market }
import ./news { Event, News, is_latest_shout }
import ./plan
import ./rival { Declined, Quote, Rival }
import ./road { Place, Window, window_count }
import ./sale { BadErrand, Bag, Errand, Seller, Step }

pub type Contest {
  pub readonly market: Market,
  pub readonly rivals: List<Rival>,
  pub readonly calls: List<Call> = [],
  pub readonly news: List<News>,
}
  // Every rival can always keep every appointment in their plan.
  claim every rival in @rivals { rival.is_on_track(@market, @market.turn) }

  // The referee will allow every step that a rival has planned, whatever the others do.
  claim every rival in @rivals { rival.plans_legally(@market) }

  // A rival never holds an errand or a booking without an appointment to collect.
  claim every rival in @rivals { rival.plans_every_errand(@market) }

  // Every runner is you or a rival who's playing.
  claim every sale in @market.sales {
    if sale.bag()?.errand is some(errand) and errand.runner != :you {
      any rival in @rivals { rival.seller() == errand.runner }
    }
  }

  // Only a rival who's playing is ever booked.
  claim every sale in @market.sales {
    if sale.booking is some(booking) {
      any rival in @rivals { rival.seller() == booking.errand.runner }
    }
  }

  // No appointment is moved, none is dropped unless you miss its booking's deadline, and one to
  // collect ends with the bag paid for.
  claim every pub method { @keeps_appointments(old self) }

  // Each booking ends in just one way: as its bag's errand, or as one forfeit of its cut.
  claim every pub method { settles_bookings(old @market, @market) }

  // Whatever happens to the purses, a bag's runner and cut never change once they're agreed.
  claim every pub method { keeps_errands(old @market, @market) }

  // Everyone gets one move a turn, and nobody moves between turns.
  claim every pub method {
    every seller: Seller {
      if @market.turn == old @market.turn {
        @market.is_idle(old @market, seller)
      } else {
        @market.turn == old @market.turn + 1 and @market.is_one_move(old @market, seller)
      }
    }
  }

  // Nobody gives away a cut of yours, or signs you up as a runner.
  claim every pub method except [hire, accept] { adds_no_errand_of_yours(old @market, @market) }

  // A rival never forgets a price or takes offence, unless you ask or bid.
  claim every pub method except [ask, hire] { @rivals_remember_same(old self) }

  // You can answer any call that's open, and a window has at most one.
  claim every call in @calls { call.is_honest(@market) }
  claim every at, call in @calls {
    every other in 0..at { @calls[other].window != call.window }
  }

  // What you'd agree to by accepting is what was last shouted for that window.
  claim every call in @calls { is_latest_shout(call, @news) }

  // Nobody calls for a runner at a window that a rival plans to visit.
  claim every call in @calls {
    every rival in @rivals { not rival.plan.visits(call.window) }
  }

  // The news of a collection is true.
  claim every item in @news { item.event.agrees_with(@market) }

  // No two rivals are the same seller.
  claim every at, rival in @rivals {
    every other in 0..at { @rivals[other].character != rival.character }
  }

// A rival never lets your money, or anyone's, ride off. Until they've collected it, its window is
// still to be on the road, so by closing they've collected it all.
pub proof fn rivals_finish_errands(contest: Contest, window: Window) {
  spec market = contest.market
  spec sale = market.sales[window]

  require sale.bag()?.errand is some(errand) and errand.runner != :you

  claim sale.stage is :paid(_) or any turn: Int {
    turn >= market.turn and market.road.window_place(window, turn) is not none
  }

  claim if market.is_closed() { sale.stage is :paid(_) }
}

pub fn Contest.new(take market: Market, characters: [Character], edit rng: random.Rng) -> Contest {
  require every sale in market.sales { sale.stage == :open }

  var rivals = List<Rival>()
  for character in Character.all {
    if characters.has(character) { rivals.push(Rival(character, edit rng)) }
  }

  Contest { market, rivals, news: [] }
}

pub fn Contest.draw(seed: u32) -> Contest {
  var rng = random.new(seed)
  market = Market.draw(edit rng)
  Contest(market, Character.all, edit rng)
}

fn Contest.report(edit self, event: Event) {
  proved require event.agrees_with(@market)
  proved require if event is :called(call) {
    every open in @calls { open.window != call.window }
  }

  claim if event is :called(call) { is_latest_shout(call, @news) }

  @news.push(News { turn: @market.turn, event })
}
