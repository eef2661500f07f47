// The referee. It knows where everyone stands and how far each sale has got, and it holds you and
// the rivals to the same rules.
import random
import ./character { Character }
import ./road { Place, Road, Window, window_count }
import ./sale { Bag, Booking, Errand, Passenger, Sale, Seller, Step }

pub const pace = 2  // how far a seller walks in a turn

const seller_count = Seller.all.size
const your_start = 12  // just ahead of the first bus, so that its windows come to you first

pub type OutOfReach {}

pub type Market {
  pub readonly road: Road,
  pub readonly turn: Size,
  pub readonly places: [Place; seller_count],
  pub readonly sales: [Sale; window_count],
}
  claim @turn <= @road.closing_turn()

  // No booking outlives its deadline.
  claim every sale in @sales {
    if sale.booking is some(booking) { @turn <= booking.deadline }
  }

  // Nothing reopens a sale that's paid for, or moves its money.
  claim every pub method {
    every window in 0..window_count {
      if (old @sales)[window].stage is :paid(_) { @sales[window] == (old @sales)[window] }
    }
  }

  // Only a walk moves a seller, and only a deal, an errand or a booking changes a sale.
  claim every pub method except [walk] { @places == old @places }
  claim every pub method except [deal, delegate, book, forfeit] { @sales == old @sales }
  claim every pub method except [end_turn] { @turn == old @turn }
  claim every pub method { @road == old @road }

  // No purse changes except by a deal or a forfeit.
  claim every pub method except [deal, forfeit] {
    every seller: Seller { @purse(seller) == (old self).purse(seller) }
  }

pub fn Market.new(
  take traffic: Road,
  passengers: [Passenger],
  places: [Place; seller_count],
) -> Market {
  require passengers.size == window_count
  claim every sale in result.sales { sale.stage == :open }

  var sales = [Sale(passengers[0]); window_count]
  for window, passenger in passengers { sales[window] = Sale(passenger) }
  Market { road: traffic, turn: 0, places, sales }
}

pub fn Market.draw(edit rng: random.Rng) -> Market {
  claim every sale in result.sales { sale.stage == :open }

  traffic = Road(edit rng)
  passengers = List.filled_by(window_count, window => draw_passenger(traffic, window, edit rng))
  var places: [Place; seller_count] = [your_start; seller_count]
  for rival in Character.all { places[Int(rival.seller)] = rival.home }
  Market(traffic, passengers, places)
}

// Passengers get hungry at different points of the road, so that there's trade at every light.
// Those who take longer to find their money tend to pay more.
fn draw_passenger(traffic: Road, window: Window, edit rng: random.Rng) -> Passenger {
  // Every passenger gets hungry on the road.
  claim traffic.window_place(window, result.hungry_at) is not none

  hungry_place = max(rng.between(-20, 45), 0)
  var hungry_at = 0
  while not (traffic.window_place(window, hungry_at) is some(at) and at >= hungry_place) {
    invariant traffic.front(road.bus_of(window), hungry_at) is some(front) and front <= 55

    hungry_at += 1
  }

  fumbling = rng.between(2, 12)
  Passenger { price: 6 + fumbling + rng.between(0, 2), hungry_at, fumbling }
}

pub fn Market.place(self, seller: Seller) -> Place { @places[Int(seller)] }

pub fn Market.window_place(self, window: Window) -> Place? { @road.window_place(window, @turn) }

pub fn Market.is_closed(self) -> Bool { @turn >= @road.closing_turn() }

// Purses aren't stored, so they can't disagree with the sales.
pub fn Market.purse(self, seller: Seller) -> Int { @sales.sum(each => each.profit(seller)) }

pub fn Market.are_you_leading(self) -> Bool {
  claim result == (@purse(:you) > max(@purse(:mansa), max(@purse(:kofi), @purse(:tunde))))

  yours = @purse(:you)
  Seller.all.all(other => other == :you or @purse(other) < yours)
}

pub spec fn Market.has_dealt(self, earlier: Market, seller: Seller, window: Window) -> Bool {
  @sales[window].shows_new_step(earlier.sales[window], seller)
}

// Since the earlier market, the seller has neither walked nor dealt.
pub spec fn Market.is_idle(self, earlier: Market, seller: Seller) -> Bool {
  @place(seller) == earlier.place(seller)
    and every window in 0..window_count { not @has_dealt(earlier, seller, window) }
}

// Since the earlier market, the seller has at most walked two paces, or else stood still and dealt
// at one window that was within reach.
pub spec fn Market.is_one_move(self, earlier: Market, seller: Seller) -> Bool {
  (@place(seller) - earlier.place(seller)).abs() <= 2 and every window in 0..window_count {
    if @has_dealt(earlier, seller, window) {
      @place(seller) == earlier.place(seller)
        and earlier.road.is_within_reach(earlier.place(seller), window, earlier.turn)
        and every other in 0..window_count {
          other == window or not @has_dealt(earlier, seller, other)
        }
    }
  }
}

// Within one turn, this seller has made at most one move, and nobody else has made any.
pub spec fn Market.is_move_by(self, earlier: Market, seller: Seller) -> Bool {
  @road == earlier.road
    and @turn == earlier.turn
    and @is_one_move(earlier, seller)
    and every other: Seller { other == seller or @is_idle(earlier, other) }
}

// Takes one turn's walk toward the goal.
pub fn Market.walk(edit self, seller: Seller, goal: Place) {
  spec start = (old self).place(seller)
  claim (@place(seller) - start).abs() <= 2
  claim @place(seller) == start + min(max(goal - start, -2), 2)
  claim every other: Seller { other == seller or @place(other) == (old self).place(other) }

  from = @place(seller)
  @places[Int(seller)] = goal.clamp(from - pace, from + pace)
}

pub fn Market.deal(edit self, seller: Seller, step: Step, window: Window) {
  spec earlier = (old @sales)[window]
  claim succeeds
    == (@road.is_within_reach(@place(seller), window, @turn)
      and earlier.allows(seller, step, @turn))
  claim if succeeds { @sales[window].is_step_from(earlier, seller, step, @turn) }
  claim if fails { identical(self, old self) }
  claim @is_move_by(old self, seller)
  claim every other in 0..window_count { other == window or @sales[other] == (old @sales)[other] }

  // A collection pays the runner exactly the cut, the seller exactly the rest, and nobody else.
  claim if succeeds and step == :collect {
    (old @sales)[window].stage is :owing(bag) and every other: Seller {
      @purse(other) - (old self).purse(other) == match bag.errand {
        some(errand) if other == errand.runner => errand.cut
        some(errand) if other == bag.seller => @sales[window].passenger.price - errand.cut
        none if other == bag.seller => @sales[window].passenger.price
        else => 0
      }
    }
  }

  // Otherwise the only money that moves is the cost of a bag.
  claim if succeeds and step != :collect {
    every other: Seller {
      @purse(other)
        == (old self).purse(other) - if step == :hand and other == seller { 3 } else { 0 }
    }
  }

  claim if succeeds and step == :collect { @sales[window].stage is :paid(_) }

  if not @road.is_within_reach(@place(seller), window, @turn) { fail OutOfReach {} }
  @sales[window].advance(seller, step, @turn)
}

// This market is the earlier one, with that errand agreed and nothing else changed.
pub spec fn Market.is_errand_from(self, earlier: Market, window: Window, errand: Errand) -> Bool {
  @road == earlier.road
    and @turn == earlier.turn
    and @places == earlier.places
    and @sales[window].passenger == earlier.sales[window].passenger
    and earlier.sales[window].stage is :owing(bag)
    and @sales[window].stage == :owing(Bag { ..bag, errand })
    and every other in 0..window_count { other == window or @sales[other] == earlier.sales[other] }
}

// Sellers shout to each other, so agreeing an errand takes no time and works at any distance.
pub fn Market.delegate(edit self, seller: Seller, window: Window, errand: Errand) {
  claim succeeds == (old @sales)[window].allows_errand(seller, errand)
  claim if succeeds { @is_errand_from(old self, window, errand) } else { identical(self, old self) }

  @sales[window].delegate(seller, errand)
}

// This market is the earlier one, with that booking made and nothing else changed.
pub spec fn Market.is_booking_from(
  self,
  earlier: Market,
  window: Window,
  booking: Booking,
) -> Bool {
  @road == earlier.road
    and @turn == earlier.turn
    and @places == earlier.places
    and @sales[window].passenger == earlier.sales[window].passenger
    and @sales[window].stage == earlier.sales[window].stage
    and @sales[window].forfeits == earlier.sales[window].forfeits
    and @sales[window].booking == booking
    and every other in 0..window_count { other == window or @sales[other] == earlier.sales[other] }
}

pub fn Market.book(edit self, window: Window, booking: Booking) {
  proved require @turn <= booking.deadline
  proved require if @sales[window].stage is :offered(offer) {
    booking.deadline <= offer.made_at + 8
  }

  claim succeeds == (old @sales)[window].allows_booking(booking.errand, @turn)
  claim if succeeds {
    @is_booking_from(old self, window, booking)
  } else {
    identical(self, old self)
  }

  @sales[window].book(booking, @turn)
}

// Ends a booking on its last turn, and has you pay for it.
pub fn Market.forfeit(edit self, window: Window) {
  proved require @sales[window].booking?.deadline == @turn
  claim @sales[window].is_forfeit_from((old @sales)[window])
  claim every other in 0..window_count { other == window or @sales[other] == (old @sales)[other] }

  // The whole cut goes from your purse to the runner's, and no other money moves.
  claim (old @sales)[window].booking is some(booking) and every seller: Seller {
    @purse(seller) - (old self).purse(seller) == match seller {
      :you => -booking.errand.cut
      _ if seller == booking.errand.runner => booking.errand.cut
      else => 0
    }
  }

  @sales[window].forfeit()
}

pub fn Market.end_turn(edit self) {
  proved require not @is_closed()
  proved require every sale in @sales { sale.booking?.deadline != @turn }
  claim @turn == old @turn + 1

  @turn += 1
}
