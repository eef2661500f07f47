// The referee. It knows where everyone stands and how far each sale has got, and it holds you and
// the rivals to the same rules.
import random
import ./road { Place, Road, Window, window_count }
import ./sale { Errand, Passenger, Sale, Seller, Step }

pub const pace = 2  // how far a seller walks in a turn

const seller_count = Seller.all.size

pub type OutOfReach {}

pub type Market {
  pub readonly road: Road,
  pub readonly turn: Int,
  pub readonly places: [Place; seller_count],
  pub readonly sales: [Sale; window_count],
}
  // Nothing reopens a sale that's paid for, or moves its money.
  claim every pub method {
    every window in 0..window_count {
      if (old @sales)[window].stage is :paid(_) { @sales[window] == (old @sales)[window] }
    }
  }

  // No purse changes except by a deal.
  claim every pub method except [deal] {
    every seller: Seller { @purse(seller) == (old self).purse(seller) }
  }

pub fn Market.new(
  take traffic: Road,
  passengers: [Passenger],
  places: [Place; seller_count],
) -> Market {
  require passengers.size == window_count

  var sales = [Sale(passengers[0]); window_count]
  for window, passenger in passengers { sales[window] = Sale(passenger) }
  Market { road: traffic, turn: 0, places, sales }
}

pub fn Market.draw(edit rng: random.Rng) -> Market {
  traffic = Road(edit rng)
  passengers = List.filled_by(window_count, window => draw_passenger(traffic, window, edit rng))
  Market(traffic, passengers, [12, 17, 54, 39])
}

// Passengers get hungry at different points of the road, so that there's trade at every light.
// Those who take longer to find their money tend to pay more.
fn draw_passenger(traffic: Road, window: Window, edit rng: random.Rng) -> Passenger {
  hungry_place = max(rng.between(-20, 45), 0)
  var hungry_at = 0
  while not (traffic.window_place(window, hungry_at) is some(at) and at >= hungry_place) {
    hungry_at += 1
  }

  fumbling = rng.between(2, 12)
  Passenger { price: 6 + fumbling + rng.between(0, 2), hungry_at, fumbling }
}

pub fn Market.place(self, seller: Seller) -> Place { @places[Int(seller)] }

pub fn Market.window_place(self, window: Window) -> Place? { @road.window_place(window, @turn) }

pub fn Market.is_closed(self) -> Bool { @turn >= @road.closing_turn() }

// Purses aren't stored, so they can't disagree with the sales.
pub fn Market.purse(self, seller: Seller) -> Int { @sales.sum(each => each.profit(seller)) }

// Takes one turn's walk toward the goal.
pub fn Market.walk(edit self, seller: Seller, goal: Place) {
  claim (@place(seller) - (old self).place(seller)).abs() <= 2

  from = @place(seller)
  @places[Int(seller)] = goal.clamp(from - pace, from + pace)
}

pub fn Market.deal(edit self, seller: Seller, step: Step, window: Window) {
  claim if succeeds { @road.is_within_reach(@place(seller), window, @turn) }
  claim if fails { identical(self, old self) }

  // A collection pays the runner exactly the cut, the seller exactly the rest, and nobody else.
  claim if succeeds and step == :collect {
    (old @sales)[window].stage is :owing(bag) and every other: Seller {
      @purse(other) - (old self).purse(other) == match bag.errand {
        some(errand) if other == errand.runner => errand.cut
        some(errand) if other == bag.seller => @sales[window].passenger.price - errand.cut
        none if other == bag.seller => @sales[window].passenger.price
        else => 0
      }
    }
  }

  // Otherwise the only money that moves is the cost of a bag.
  claim if succeeds and step != :collect {
    every other: Seller {
      @purse(other)
        == (old self).purse(other) - if step == :hand and other == seller { 3 } else { 0 }
    }
  }

  claim if succeeds and step == :collect { @sales[window].stage is :paid(_) }

  if not @road.is_within_reach(@place(seller), window, @turn) { fail OutOfReach {} }
  @sales[window].advance(seller, step, @turn)
}

// Sellers shout to each other, so agreeing an errand takes no time and works at any distance.
pub fn Market.delegate(edit self, seller: Seller, window: Window, errand: Errand) {
  @sales[window].delegate(seller, errand)
}

pub fn Market.end_turn(edit self) { @turn += 1 }
