// Works out your way through a sale, if you do nothing else and no rival gets in first.
import ./market { Market }
import ./plan { Spot, can_walk, intercept, is_meeting, spot_of }
import ./road { Window, window_moves_on }
import ./sale { Booking, Offer, Step, Visit }

// The table shows this, and a chase follows it.
pub data Course {
  visit: Visit,              // the one that's due
  spots: List<Spot>,         // for that visit, and for each later step that you'd take
  booking: Booking? = none,  // the one whose deadline this course meets
}

// While you can make a booking's deadline, the runner collects, so this is just the earliest
// handover. Otherwise it gets as far through the sale as you can. It fails if you have no business
// at the window.
pub fn Course.choose(market: Market, window: Window) -> Course {
  spec start = spot_of(market, :you)
  claim if market.sales[window].next_visit(:you, market.turn) returns due {
    succeeds and result.visit == due
  }

  claim if succeeds {
    if market.sales[window].booking is some(booking)
        and plan.can_hand_by(market, window, booking.deadline) {
      on_time = Visit { ..result.visit, until: booking.deadline }
      result.booking == booking
        and result.spots is [spot]
        and is_meeting(market.road, start, window, on_time, none, spot)
        and every other: Spot {
          if is_meeting(market.road, start, window, on_time, none, other) {
            spot.turn <= other.turn
          }
        }
    } else {
      result.booking is none and is_best(market, start, window, result.visit, result.spots)
    }
  }

  sale = market.sales[window]
  visit = sale.next_visit(:you, market.turn)
  if sale.booked_handover() is some(handover)
      and plan.earliest_meeting(market, :you, window, handover) is some(spot) {
    return Course { visit, spots: [spot], booking: sale.booking }
  }

  Course { visit, spots: best(market, window, visit) }
}

// After taking the step at `last`, you could walk to `next` and take the following step there.
spec fn can_follow(market: Market, window: Window, step: Step, last: Spot, next: Spot) -> Bool {
  market.road.is_within_reach(next.place, window, next.turn)
    and can_walk(last.turn + 1, last.place, next)
    and match step {
      :offer => 2 <= next.turn - last.turn <= 8
      :hand => next.turn - last.turn >= market.sales[window].passenger.fumbling
      :collect => false
    }
}

// From `start`, you could make the visit at the first spot, and each later step at the next.
spec fn is_course(
  market: Market,
  start: Spot,
  window: Window,
  visit: Visit,
  spots: [Spot],
) -> Bool {
  spots.size <= 3 - Int(visit.step)
    and (spots.size < 1 or is_meeting(market.road, start, window, visit, none, spots[0]))
    and (spots.size < 2 or can_follow(market, window, visit.step, spots[0], spots[1]))
    and (spots.size < 3 or can_follow(market, window, :hand, spots[1], spots[2]))
}

// No other course gets farther, or as far with an earlier first step.
spec fn is_best(market: Market, start: Spot, window: Window, visit: Visit, spots: [Spot]) -> Bool {
  is_course(market, start, window, visit, spots) and every other: List<Spot> {
    if is_course(market, start, window, visit, other) {
      other.size <= spots.size
        and if other.size == spots.size and other.size > 0 { spots[0].turn <= other[0].turn }
    }
  }
}

// Some course makes this visit, and goes on to collect the money.
pub spec fn can_finish(market: Market, window: Window, visit: Visit) -> Bool {
  any spots: List<Spot> {
    is_course(market, spot_of(market, :you), window, visit, spots)
      and spots.size == 3 - Int(visit.step)
  }
}

spec fn ending_before(visit: Visit, turn: Int) -> Visit {
  Visit { ..visit, until: if turn > visit.until { visit.until } else { max(turn, 0) - 1 } }
}

// Returns a spot for this visit and each step after it, up to the last that you could take. Of the
// courses that get that far, it's the one with the earliest steps.
pub fn best(market: Market, window: Window, visit: Visit) -> List<Spot> {
  claim is_best(market, spot_of(market, :you), window, visit, result)
  claim (result.size == 3 - Int(visit.step)) == can_finish(market, window, visit)

  best_from(market, spot_of(market, :you), window, visit)
}

// A deal costs a turn's walk, so the first chance can leave you behind where a red light wouldn't.
fn best_from(market: Market, start: Spot, window: Window, visit: Visit) -> List<Spot> {
  claim is_best(market, start, window, visit, result)
  decreases 2 - Int(visit.step)

  steps_left = Step.all.size - Int(visit.step)
  var longest = List<Spot>(), from = visit.from
  while intercept(market.road, start, window, Visit { ..visit, from }) is some(spot) {
    invariant from >= visit.from and longest.size < steps_left
    invariant is_best(market, start, window, ending_before(visit, from), longest)

    next = match visit.step {
      :offer => Offer { seller: :you, made_at: spot.turn }.handover()
      :hand => market.sales[window].passenger.collection(spot.turn)
      :collect => return [spot]
    }

    rest = best_from(market, spot.after_deal(), window, next)
    proof one_place_is_enough(market, start, window, visit, spot, next, 1 + rest.size)
    if 1 + rest.size == steps_left { return [spot] + rest }
    if 1 + rest.size > longest.size { longest = [spot] + rest }
    from = spot.turn + 1
  }

  longest
}

// No course that begins on this spot's turn has more steps than the best one through the spot.
proof fn one_place_is_enough(
  market: Market,
  start: Spot,
  window: Window,
  visit: Visit,
  spot: Spot,
  next: Visit,
  steps: Int,
) {
  require market.road.is_within_reach(spot.place, window, spot.turn) and steps >= 1
  require every other: Spot {
    if is_meeting(market.road, start, window, visit, none, other) and other.turn == spot.turn {
      other.place <= spot.place
    }
  }

  require next
    == if visit.step == :offer {
      Offer { seller: :you, made_at: spot.turn }.handover()
    } else {
      market.sales[window].passenger.collection(spot.turn)
    }

  require every rest: List<Spot> {
    if is_course(market, spot.after_deal(), window, next, rest) { rest.size < steps }
  }

  claim every other: List<Spot> {
    if is_course(market, start, window, visit, other) and other.first()?.turn == spot.turn {
      other.size <= steps
    }
  } by {
    if is_course(market, start, window, visit, other)
        and other.size > 1
        and other[0].turn == spot.turn {
      spec second = keep_up(spot, other[1])
      head_start(market, window, visit.step, other[0], other[1], spot)
      prove is_course(market, spot.after_deal(), window, next, [second])
      if other.size == 3 {
        head_start(market, window, :hand, other[1], other[2], second)
        prove is_course(market, spot.after_deal(), window, next, [
          second,
          keep_up(second, other[2]),
        ])
      }
    }
  }
}

// The same meeting, for a seller who is at `ahead` and needn't walk back.
spec fn keep_up(ahead: Spot, meeting: Spot) -> Spot {
  Spot { turn: meeting.turn, place: max(ahead.place, meeting.place) }
}

// Dealing from farther down the road never loses the next step.
proof fn head_start(
  market: Market,
  window: Window,
  step: Step,
  last: Spot,
  next: Spot,
  ahead: Spot,
) {
  require can_follow(market, window, step, last, next)
  require ahead.turn == last.turn and ahead.place >= last.place
  require market.road.is_within_reach(ahead.place, window, ahead.turn)
  claim can_follow(market, window, step, ahead, keep_up(ahead, next))

  window_moves_on(market.road, window, ahead.turn, next.turn)
}
