// Plays the contest a turn at a time, and records what happens.
import random
import ./market { Market }
import ./road { Place, Window, window_count }
import ./sale { Bag, Seller, Step }

pub type Event =
  | offered(Seller, Window)
  | handed(Bag, Window)
  | collected(Bag, Window)
  | lost(Bag, Window)

pub data News { turn: Int, event: Event }

pub type Contest { pub readonly market: Market, pub readonly news: List<News> }

pub fn Contest.new(take market: Market) -> Contest { Contest { market, news: [] } }

pub fn Contest.draw(seed: u32) -> Contest {
  var rng = random.new(seed)
  Contest(Market.draw(edit rng))
}

// These three are the ways in which you can spend a turn.
pub fn Contest.stand(edit self) { @finish_turn() }

pub fn Contest.walk(edit self, goal: Place) {
  @market.walk(:you, goal)
  @finish_turn()
}

// If the deal is refused, the turn doesn't pass.
pub fn Contest.deal(edit self, step: Step, window: Window) {
  @deal_as(:you, step, window)
  @finish_turn()
}

fn Contest.finish_turn(edit self) {
  @market.end_turn()
  @report_losses()
}

fn Contest.deal_as(edit self, seller: Seller, step: Step, window: Window) {
  @market.deal(seller, step, window)
  @report(match @market.sales[window].stage {
    :open => panic("a deal leaves no sale open")
    :offered(_) => :offered(seller, window)
    :owing(bag) => :handed(bag, window)
    :paid(bag) => :collected(bag, window)
  })
}

fn Contest.report_losses(edit self) {
  for window in 0..window_count {
    :owing(bag) = @market.sales[window].stage else continue
    was_here = @market.road.window_place(window, @market.turn - 1) is not none
    if was_here and @market.window_place(window) is none { @report(:lost(bag, window)) }
  }
}

fn Contest.report(edit self, event: Event) { @news.push(News { turn: @market.turn, event }) }
