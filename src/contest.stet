// Plays the contest a turn at a time, and records what happens.
import random
import ./market { Market }
import ./plan
import ./rival { Character, Declined, Rival }
import ./road { Place, Window, window_count }
import ./sale { Bag, Errand, Seller, Step }

// A rival's call for you to collect at a window. It's open until you next spend a turn.
pub data Call { seller: Seller, window: Window, cut: Int }

pub type NoCall {}

pub type Event =
  | offered(Seller, Window)
  | handed(Bag, Window)
  | collected(Bag, Window)
  | called(Call)
  | hired(Seller, Errand, Window)
  | lost(Bag, Window)

pub data News { turn: Int, event: Event }

pub type Contest {
  pub readonly market: Market,
  pub readonly rivals: List<Rival>,
  pub readonly calls: List<Call> = [],
  pub readonly news: List<News>,
}
  // Every rival can always keep every appointment in their plan.
  claim every rival in @rivals { rival.is_on_track(@market, @market.turn) }

  // A rival never holds an errand without an appointment to collect.
  claim every rival in @rivals { rival.plans_every_errand(@market) }

  // No two rivals are the same seller.
  claim every at, rival in @rivals {
    every other in 0..at { @rivals[other].character != rival.character }
  }

pub fn Contest.new(take market: Market, characters: [Character], edit rng: random.Rng) -> Contest {
  require every sale in market.sales { sale.stage == :open }

  var rivals = List<Rival>()
  for character in Character.all {
    if characters.has(character) { rivals.push(Rival(character, edit rng)) }
  }

  Contest { market, rivals, news: [] }
}

pub fn Contest.draw(seed: u32) -> Contest {
  var rng = random.new(seed)
  market = Market.draw(edit rng)
  Contest(market, Character.all, edit rng)
}

// Has a rival consider a seller's bid. It takes no time.
pub fn Contest.hire(edit self, seller: Seller, window: Window, errand: Errand) {
  claim if succeeds {
    @market.is_errand_from(old @market, window, errand)
  } else {
    @market == old @market
  }

  // A rival honors their quote.
  claim every rival in old @rivals {
    if rival.seller() == errand.runner
        and rival.asks(old @market, window, errand.cut)
        and (old @market).sales[window].allows_errand(seller, errand) {
      succeeds
    }
  }

  index = @rivals.find_where(rival => rival.seller() == errand.runner) else fail Declined.no_route
  @rivals[index].consider(edit @market, seller, window, errand.cut)
  @report(:hired(seller, errand, window))
}

pub fn Contest.accept(edit self, window: Window) {
  call = @calls.remove(@calls.find_where(each => each.window == window) else fail NoCall {})
  errand = Errand { runner: :you, cut: call.cut }
  @market.delegate(call.seller, window, errand) catch _ { panic("a call is for a loose bag") }
  @report(:hired(call.seller, errand, window))
}

// These three are the ways in which you can spend a turn.
pub fn Contest.stand(edit self) { @finish_turn() }

pub fn Contest.walk(edit self, goal: Place) {
  @market.walk(:you, goal)
  @finish_turn()
}

// If the deal is refused, the turn doesn't pass.
pub fn Contest.deal(edit self, step: Step, window: Window) {
  @market.deal(:you, step, window)
  @news.push(news_of_deal(@market, window))
  @finish_turn()
}

// You have moved, so you win any tie for a window. Now the rivals move, and then the buses.
fn Contest.finish_turn(edit self) {
  @find_runners()
  for index in 0..@rivals.size {
    invariant every at, rival in @rivals {
      rival.is_on_track(@market, if at < index { @market.turn + 1 } else { @market.turn })
    }

    if @rivals[index].take_turn(edit @market) is some(window) {
      @news.push(news_of_deal(@market, window))
    }
  }

  @market.end_turn()
  @report_losses()
  @renew_calls()
}

// Each rival with a loose bag hires the cheapest of the others, at their asking price.
fn Contest.find_runners(edit self) {
  for index in 0..@rivals.size {
    for window in 0..window_count {
      bag = @rivals[index].loose_bag(@market, window) else continue
      match @cheapest_errand(window, bag) {
        some(errand) => @hire(bag.seller, window, errand) catch _ {
          panic("a rival honors a quote")
        }
        none => @rivals[index].go_after(@market, window, bag)
      }
    }
  }
}

// Rivals try you first, for what another rival would cost. If they have nobody else,
// they offer half the price.
fn Contest.renew_calls(edit self) {
  earlier = replace(edit @calls, [])
  if @have_you_failed() { return }
  for window in 0..window_count {
    bag = @rivals.filter_map(rival => rival.loose_bag(@market, window)).first() else continue
    if plan.chase(@market, :you, window, bag.collection()) is none { continue }
    cut = match @cheapest_errand(window, bag) {
      some(errand) => errand.cut
      none => @market.sales[window].passenger.price / 2
    }

    call = Call { seller: bag.seller, window, cut }
    @calls.push(call)
    if not earlier.any(each => each.window == window) { @report(:called(call)) }
  }
}

// Once you've let a rival's money ride off, none of them will trust you.
fn Contest.have_you_failed(self) -> Bool {
  @news.any(item => item.event is :lost(bag, _) and bag.errand?.runner == :you)
}

fn Contest.cheapest_errand(self, window: Window, bag: Bag) -> Errand? {
  @rivals
    .filter(rival => rival.seller() != bag.seller)
    .filter_map(rival => rival.quote(@market, window, bag))
    .map(quote => Errand { runner: quote.runner, cut: quote.asking() })
    .min_by(errand => errand.cut)
}

fn news_of_deal(market: Market, window: Window) -> News {
  event: Event = match market.sales[window].stage {
    :open => panic("a deal leaves no sale open")
    :offered(offer) => :offered(offer.seller, window)
    :owing(bag) => :handed(bag, window)
    :paid(bag) => :collected(bag, window)
  }

  News { turn: market.turn, event }
}

fn Contest.report_losses(edit self) {
  for window in 0..window_count {
    :owing(bag) = @market.sales[window].stage else continue
    was_here = @market.road.window_place(window, @market.turn - 1) is not none
    if was_here and @market.window_place(window) is none { @report(:lost(bag, window)) }
  }
}

fn Contest.report(edit self, event: Event) { @news.push(News { turn: @market.turn, event }) }
