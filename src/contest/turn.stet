// A turn: your move, then the rivals', and then the buses'.
part of contest

// These three are the ways in which you can spend a turn.
pub fn Contest.stand(edit self) {
  proved require not @market.is_closed()
  claim @market.turn == old @market.turn + 1 and @market.is_idle(old @market, :you)

  @calls.clear()
  @finish_turn()
}

pub fn Contest.walk(edit self, goal: Place) {
  proved require not @market.is_closed()
  spec start = (old @market).place(:you)
  claim @market.turn == old @market.turn + 1
  claim @market.place(:you) == start + min(max(goal - start, -2), 2)

  @calls.clear()
  @market.walk(:you, goal)
  @finish_turn()
}

// If the deal is refused, the turn doesn't pass.
pub fn Contest.deal(edit self, step: Step, window: Window) {
  proved require not @market.is_closed()
  spec earlier = old @market
  claim succeeds
    == (earlier.road.is_within_reach(earlier.place(:you), window, earlier.turn)
      and earlier.sales[window].allows(:you, step, earlier.turn))
  claim if succeeds { @market.turn == earlier.turn + 1 } else { identical(self, old self) }
  claim if succeeds {
    @market.sales[window].is_step_from(earlier.sales[window], :you, step, earlier.turn)
  }

  @market.deal(:you, step, window)
  @news.push(News.of_deal(@market, window))
  @calls.clear()
  @finish_turn()
}

// You have moved, so you win any tie for a window. Now the rivals move, and then the buses.
fn Contest.finish_turn(edit self) {
  proved require not @market.is_closed() and @calls.is_empty()
  claim @keeps_appointments(old self) and @respects_agreements(old self)
  claim @market.turn == old @market.turn + 1 and @market.road == old @market.road
  claim @market.is_idle(old @market, :you)
  claim every seller: Seller { @market.is_one_move(old @market, seller) }

  @find_runners()
  @move_rivals()
  @start_next_turn()
  @report_losses()
  @renew_calls()
}

// Each rival with a loose bag hires the cheapest of the others, at their asking price.
fn Contest.find_runners(edit self) {
  proved require @calls.is_empty()
  claim @calls.is_empty() and @only_adds_to(old self) and @respects_agreements(old self)

  for index in 0..@rivals.size {
    for window in 0..window_count {
      invariant @calls.is_empty() and @only_adds_to(old self) and @respects_agreements(old self)

      bag = @rivals[index].loose_bag(@market, window) else continue
      match @cheapest_errand(window, bag) {
        some(errand) => @bid_for_errand(bag.seller, window, errand) catch _ {
          panic("a rival honors a quote")
        }
        none => @rivals[index].go_after(@market, window, bag)
      }
    }
  }
}

fn Contest.move_rivals(edit self) {
  proved require @calls.is_empty()
  claim @calls.is_empty() and @has_moved(old self, @rivals.size) and @respects_agreements(old self)

  for index in 0..@rivals.size {
    invariant @has_moved(old self, index) and @respects_agreements(old self)

    // Without this, the search for a proof that the next rival may move is slow.
    invariant every rival in @rivals { rival.plans_legally(@market) }

    if @rivals[index].take_turn(edit @market) is some(window) {
      @news.push(News.of_deal(@market, window))
    }
  }
}

// The buses follow their timetable, so this also moves them.
fn Contest.start_next_turn(edit self) {
  proved require not @market.is_closed() and @calls.is_empty()
  proved require every rival in @rivals { rival.is_on_track(@market, @market.turn + 1) }
  claim @calls.is_empty() and @keeps_appointments(old self) and @respects_agreements(old self)
  claim @market.turn == old @market.turn + 1 and @market.road == old @market.road
  claim every seller: Seller { @market.is_idle(old @market, seller) }
  claim every window in 0..window_count {
    @market.sales[window].stage == (old @market).sales[window].stage
  }

  @forfeit_bookings()
  @market.end_turn()
}

// Everyone has moved, so a booking whose deadline is this turn has been missed. It's the first news
// of the next turn.
fn Contest.forfeit_bookings(edit self) {
  proved require @calls.is_empty()
  proved require every rival in @rivals { rival.is_on_track(@market, @market.turn + 1) }
  claim @calls.is_empty() and @has_forfeited(old self, window_count)

  for window in 0..window_count {
    invariant @calls.is_empty() and @has_forfeited(old self, window)

    booking = @market.sales[window].booking else continue
    if booking.deadline > @market.turn { continue }
    index = @rivals.find_where(rival => rival.seller() == booking.errand.runner)
      else panic("a booked runner is playing")
    @rivals[index].cancel_booking(edit @market, window)
    @news.push(News { turn: @market.turn + 1, event: :let_down(booking.errand, window) })
  }
}

fn Contest.report_losses(edit self) {
  for window in 0..window_count {
    :owing(bag) = @market.sales[window].stage else continue
    was_here = @market.road.window_place(window, @market.turn - 1) is not none
    if was_here and @market.window_place(window) is none { @report(:lost(bag, window)) }
  }
}
