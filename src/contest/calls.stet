// Works out which calls are open as a turn begins, and shouts those that are new.
part of contest

// Rivals try you first, for what another rival would cost. If they have nobody else,
// they offer half the price.
fn Contest.renew_calls(edit self) {
  proved require @calls.is_empty()
  claim @market == old @market and identical(@rivals, old @rivals)

  if @have_you_failed() { return }
  for window in 0..window_count {
    invariant every call in @calls { call.window < window }

    bag = @rivals.filter_map(rival => rival.loose_bag(@market, window)).first() else continue
    if plan.earliest_meeting(@market, :you, window, bag.collection()) is none { continue }
    cut = match @cheapest_errand(window, bag) {
      some(errand) => errand.cut
      none => @market.sales[window].passenger.price / 2
    }

    @open_call(Call { seller: bag.seller, window, cut })
  }
}

// A call that still stands isn't shouted again, unless its cut has changed.
fn Contest.open_call(edit self, call: Call) {
  proved require call.is_honest(@market) and every open in @calls { open.window != call.window }
  proved require every rival in @rivals { not rival.plan.visits(call.window) }
  claim @calls == old @calls + [call] and @market == old @market and identical(@rivals, old @rivals)

  if not @has_shouted(call) { @report(:called(call)) }
  @calls.push(call)
}

fn Contest.has_shouted(self, call: Call) -> Bool {
  claim result == is_latest_shout(call, @news)

  latest = @news.last_where(item => item.event is :called(other) and other.window == call.window)
  latest?.event == :called(call)
}

// Once you've let a rival's money ride off, none of them will trust you.
fn Contest.have_you_failed(self) -> Bool {
  @news.any(item => item.event is :lost(bag, _) and bag.errand?.runner == :you)
}
