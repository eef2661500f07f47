// Works out where and when a seller can meet a moving window.
import ./market { Market, pace }
import ./road { Place, Road, Window, reach, road_end, window_count }
import ./sale { Seller, Step, Visit }

// Being at a place when a turn begins.
pub data Spot { turn: Size, place: Place }

pub fn spot_of(market: Market, seller: Seller) -> Spot {
  claim result.turn == market.turn and result.place == market.places[Int(seller)]

  Spot { turn: market.turn, place: market.place(seller) }
}

// A deal takes the whole turn.
pub fn Spot.after_deal(self) -> Spot {
  proved require @turn < 1 << 56

  Spot { turn: @turn + 1, place: @place }
}

// A seller at `start` can walk to `spot`, make the visit there, and still get to `next` in time.
pub spec fn is_meeting(
  road: Road,
  start: Spot,
  window: Window,
  visit: Visit,
  next: Spot?,
  spot: Spot,
) -> Bool {
  visit.from <= spot.turn <= visit.until
    and road.is_within_reach(spot.place, window, spot.turn)
    and can_walk(start.turn, start.place, spot)
    and if next is some(then) { can_walk(spot.turn + 1, spot.place, then) }
}

// Returns the earliest meeting. Of the places that would do, it picks the one farthest down the
// road, which is a head start for the next visit.
pub fn intercept(
  road: Road,
  start: Spot,
  window: Window,
  visit: Visit,
  next: Spot? = none,
) -> Spot? {
  claim if result is some(spot) { is_meeting(road, start, window, visit, next, spot) }

  // It never overlooks a way to catch up.
  claim every other: Spot {
    if is_meeting(road, start, window, visit, next, other) {
      result is some(spot) and spot.turn <= other.turn
    }
  }

  // No place farther down the road would do on that turn.
  claim every other: Spot {
    if is_meeting(road, start, window, visit, next, other)
        and result is some(spot)
        and other.turn == spot.turn {
      other.place <= spot.place
    }
  }

  for turn in max(start.turn, visit.from)..road.closing_turn() {
    // No earlier turn had a meeting, so the first one that's found is the earliest.
    invariant every other: Spot {
      if is_meeting(road, start, window, visit, next, other) { other.turn >= turn }
    }

    if turn > visit.until { break }
    at = road.window_place(window, turn) else {
      if road.has_left(window, turn) { break }
      continue
    }

    stride = pace * (turn - start.turn)
    var low = max(max(at - reach, start.place - stride), 0)
    var high = min(min(at + reach, start.place + stride), road_end)
    if next is some(then) {
      onward = pace * (then.turn - turn - 1)
      low = max(low, then.place - onward)
      high = min(high, then.place + onward)
    }

    if low <= high { return Spot { turn, place: high } }
  }

  none
}

pub spec fn can_catch(market: Market, seller: Seller, window: Window, visit: Visit) -> Bool {
  any spot: Spot {
    is_meeting(market.road, spot_of(market, seller), window, visit, none, spot)
  }
}

// You could hand a bag over by that turn, if you dropped everything else.
pub spec fn can_hand_by(market: Market, window: Window, deadline: Int) -> Bool {
  any spot: Spot {
    spot.turn <= deadline
      and can_walk(market.turn, market.place(:you), spot)
      and market.road.is_within_reach(spot.place, window, spot.turn)
      and market.sales[window].allows(:you, :hand, spot.turn)
  }
}

// For a seller who drops everything else.
pub fn earliest_meeting(market: Market, seller: Seller, window: Window, visit: Visit) -> Spot? {
  claim (result is not none) == can_catch(market, seller, window, visit)

  intercept(market.road, spot_of(market, seller), window, visit)
}

// An appointment to take one step of a sale.
pub data Stop { spot: Spot, step: Step, window: Window }

// A seller's appointments, in order. New ones go in the gaps, so that none is ever moved.
pub type Plan { pub readonly stops: List<Stop> }
  claim every at, stop in @stops {
    every earlier in 0..at { @stops[earlier].spot.turn < stop.spot.turn }
  }

pub fn Plan.new() -> Plan { Plan { stops: [] } }

// A seller who is at `place` when `turn` begins can be at the spot in time.
pub spec fn can_walk(turn: Int, place: Int, spot: Spot) -> Bool {
  (spot.place - place).abs() <= 2 * (spot.turn - turn)
}

// Every stop is within reach of its window, and there's time to walk to it from the one before.
pub spec fn Plan.is_walkable(self, road: Road, turn: Int, place: Int) -> Bool {
  (every stop in @stops {
    road.is_within_reach(stop.spot.place, stop.window, stop.spot.turn)
  })
    and (@stops.is_empty() or can_walk(turn, place, @stops[0].spot))
    and every at in 1..@stops.size {
      can_walk(@stops[at - 1].spot.turn + 1, @stops[at - 1].spot.place, @stops[at].spot)
    }
}

// This plan has all of the other's stops, and heading for its first keeps the other's first in
// time.
pub spec fn Plan.builds_on(self, other: Plan) -> Bool {
  (every stop in other.stops { @stops.has(stop) })
    and (other.stops.is_empty()
      or (@stops.size > 0
        and can_walk(@stops[0].spot.turn, @stops[0].spot.place, other.stops[0].spot)))
}

pub spec fn Plan.has_stop(self, window: Window, step: Step, from: Int) -> Bool {
  any stop in @stops {
    stop.window == window and stop.step == step and stop.spot.turn >= from
  }
}

pub spec fn Plan.visits(self, window: Window) -> Bool {
  any stop in @stops { stop.window == window }
}

// The referee will allow the step on that turn, as the sale stands or as a stop will leave it,
// or else it's a booked collection, which will be allowed if the booking is kept.
pub spec fn Plan.prepares(
  self,
  market: Market,
  seller: Seller,
  window: Window,
  step: Step,
  turn: Int,
) -> Bool {
  sale = market.sales[window]
  sale.allows(seller, step, turn)
    or (step == :collect and sale.is_booked_for(seller, turn))
    or any stop in @stops {
      stop.window == window and match step {
        :offer => false
        :hand => stop.step == :offer and 2 <= turn - stop.spot.turn <= 8
        :collect => stop.step == :hand and turn - stop.spot.turn >= sale.passenger.fumbling
      }
    }
}

// Every step is planned just once, and for a turn when it will be allowed.
pub spec fn Plan.is_legal(self, market: Market, seller: Seller) -> Bool {
  every stop in @stops {
    @prepares(market, seller, stop.window, stop.step, stop.spot.turn) and every other in @stops {
      if other.window == stop.window and other.step == stop.step { other == stop }
    }
  }
}

pub spec fn Stop.is_for(self, window: Window, step: Step, turn: Int) -> Bool {
  @window == window and @step == step and @spot.turn == turn
}

// The stop fell on the earlier market's turn, and if it was a collection, the bag is now paid for.
pub spec fn Stop.is_kept(self, earlier: Market, later: Market) -> Bool {
  @spot.turn == earlier.turn and if @step == :collect { later.sales[@window].stage is :paid(_) }
}

// This plan is the earlier one with that one stop added.
pub spec fn Plan.adds_to(self, earlier: Plan, window: Window, step: Step, turn: Int) -> Bool {
  (every stop in earlier.stops { @stops.has(stop) }) and any added in @stops {
    added.is_for(window, step, turn)
      and every stop in @stops { stop == added or earlier.stops.has(stop) }
  }
}

// There's time to make the visit at this spot, just before the stop at `gap` or after the last.
pub spec fn Plan.has_gap(
  self,
  road: Road,
  start: Spot,
  window: Window,
  visit: Visit,
  gap: Int,
  spot: Spot,
) -> Bool {
  0 <= gap <= @stops.size
    and visit.from <= spot.turn <= visit.until
    and road.is_within_reach(spot.place, window, spot.turn)
    and (if @stops.get(gap - 1) is some(last) {
      can_walk(last.spot.turn + 1, last.spot.place, spot)
    } else {
      can_walk(start.turn, start.place, spot)
    })
    and if @stops.get(gap) is some(next) { can_walk(spot.turn + 1, spot.place, next.spot) }
}

pub spec fn Plan.has_room(self, road: Road, start: Spot, window: Window, visit: Visit) -> Bool {
  any gap in 0..=@stops.size {
    any spot: Spot { @has_gap(road, start, window, visit, gap, spot) }
  }
}

// Adds the visit in the first gap that has room for it, and returns its turn.
pub fn Plan.fit(edit self, road: Road, start: Spot, window: Window, visit: Visit) -> Size? {
  proved require @is_walkable(road, start.turn, start.place)
  claim @is_walkable(road, start.turn, start.place)
  claim if result is some(turn) { start.turn <= turn < road.closing_turn() }

  claim if (old self).has_room(road, start, window, visit) { result is not none }

  // A detour is never a shortcut.
  claim paces_along(@stops, start.place) >= paces_along(old @stops, start.place)

  claim if result is none { self == old self } else { @has_stop(window, visit.step, visit.from) }
  claim @builds_on(old self)
  claim if result is some(turn) {
    visit.from <= turn <= visit.until and @adds_to(old self, window, visit.step, turn)
  }

  for gap in 0..@stops.size + 1 {
    // No earlier gap had room, so the visit is only turned down if none has.
    invariant every tried in 0..gap {
      every other: Spot { not @has_gap(road, start, window, visit, tried, other) }
    }

    from = if gap == 0 { start } else { @stops[gap - 1].spot.after_deal() }
    spot = intercept(road, from, window, visit, @stops.get(gap)?.spot) else continue
    proof detour_adds_paces(@stops, start.place, gap, Stop { spot, step: visit.step, window })
    @stops.insert(gap, Stop { spot, step: visit.step, window })
    return spot.turn
  }

  none
}

pub fn Plan.finish_first(edit self) {
  proved require @stops.size > 0

  _ = @stops.remove(0)
}

// Drops the appointment to collect at this window.
pub fn Plan.cancel(edit self, window: Window) {
  proved require any stop in @stops { stop.window == window and stop.step == :collect }

  at = @stops.find_where(stop => stop.window == window and stop.step == :collect)
    else panic("only an appointment is canceled")
  _ = @stops.remove(at)
}

pub spec fn paces_along(stops: [Stop], start: Int) -> Int {
  first = stops.first() else return 0
  (first.spot.place - start).abs() + paces_along(stops[1..], first.spot.place)
}

proof fn detour_adds_paces(stops: [Stop], start: Int, gap: Int, stop: Stop) {
  require 0 <= gap <= stops.size

  spec longer = stops[..gap] + [stop] + stops[gap..]
  claim paces_along(longer, start) >= paces_along(stops, start)

  if gap > 0 {
    detour_adds_paces(stops[1..], stops[0].spot.place, gap - 1, stop)
  }
}

pub fn Plan.paces(self, start: Place) -> Size {
  claim result == paces_along(@stops, start)

  var total = 0, place = start
  for stop in @stops {
    total += (stop.spot.place - place).abs()
    place = stop.spot.place
  }

  total
}

// A legal plan stays legal when it gains a step that it prepares for.
pub proof fn stays_legal(
  earlier: Plan,
  later: Plan,
  market: Market,
  seller: Seller,
  window: Window,
  step: Step,
  turn: Int,
) {
  require earlier.is_legal(market, seller) and later.adds_to(earlier, window, step, turn)
  require earlier.prepares(market, seller, window, step, turn)
  require every stop in earlier.stops { stop.window != window or stop.step != step }
  claim later.is_legal(market, seller)
}

// Taking a legal plan's first step leaves the rest of it legal.
pub proof fn stays_legal_after_deal(
  earlier: Plan,
  later: Plan,
  was: Market,
  now: Market,
  seller: Seller,
) {
  require earlier.stops.size > 0
    and later.stops == earlier.stops[1..]
    and earlier.is_legal(was, seller)

  spec first = earlier.stops[0]

  require was.sales[first.window].allows(seller, first.step, first.spot.turn)
  require was.sales[first.window].booking is none
  require now.sales[first.window].is_step_from(
    was.sales[first.window],
    seller,
    first.step,
    first.spot.turn,
  )
  require every other in 0..window_count {
    other == first.window or now.sales[other] == was.sales[other]
  }

  require every stop in later.stops { stop.step != :offer }

  claim later.is_legal(now, seller)
}
