// The rules for answering a bid. Each function that passes a bid on, from `Contest.hire` down to
// `Rival.haggle`, claims `answered_by_the_rules`, so a rule only has to be stated here.
part of rival

// A bid of `cut` for the job, with the rival as they were before it and after it.
spec data Bid { market: Market, job: Job, cut: Int, before: Rival, after: Rival }

// The earlier rival became this one by answering the bid. `declined` is none if they took it.
pub spec fn Rival.answered_by_the_rules(
  self,
  earlier: Rival,
  market: Market,
  job: Job,
  cut: Int,
  declined: Declined?,
) -> Bool {
  bid = Bid { market, job, cut, before: earlier, after: self }
  earlier.is_on_track(market, market.turn)
    and @is_on_track(market, market.turn)
    and bid.is_taken_at_the_right_price(declined)
    and bid.is_answered_truthfully(declined)
    and bid.offends_only_if_low(declined)
    and bid.updates_last_named(declined)
}

// A bid of the asking price or more is taken, unless it's above a price that has fallen. A seller
// who can't catch up can't haggle, and a rival who can't get there takes nothing.
spec fn Bid.is_taken_at_the_right_price(self, declined: Declined?) -> Bool {
  require @before.is_on_track(@market, @market.turn)

  quote = @before.quote(@market, @job) else return declined == :no_route
  if @before.is_overbid(@job.window, quote.asking(), @cut) {
    declined is some(:price_changed(_))
  } else if @cut >= quote.asking() {
    declined is none
  } else if quote.is_hard() {
    declined is not none
  }
}

// "Don't insult me" and "Things have changed" name the price that you'd now be asked. The first is
// only said to a bid below it, and the second only when the price has moved since it was named.
spec fn Bid.is_answered_truthfully(self, declined: Declined?) -> Bool {
  require @before.is_on_track(@market, @market.turn) and @after.is_on_track(@market, @market.turn)

  match declined {
    some(:too_little(asking, is_unchanged)) => @after.quote(@market, @job)?.asking() == asking
      and @cut < asking
      and is_unchanged == (@before.last_named.get(@job.window) == asking)
    some(:price_changed(asking)) => @after.quote(@market, @job)?.asking() == asking
      and @before.quote(@market, @job)?.asking() == asking
      and @before.is_stale_bid(@job.window, asking, @cut)
    some(:no_route) | none => true
  }
}

// Only "Don't insult me" comes with offence, which is at this seller and over this window. It's
// never said to a bid of at least the last price named.
spec fn Bid.offends_only_if_low(self, declined: Declined?) -> Bool {
  if declined is some(:too_little(_, _)) {
    not @before.is_met_by(@job.window, @cut) and every other: (Seller, Window) {
      other == (@job.seller, @job.window)
        or @after.offended_over.has(other) == @before.offended_over.has(other)
    }
  } else {
    identical(@after.offended_over, @before.offended_over)
  }
}

// The rival remembers the price that their answer names, and forgets no other.
spec fn Bid.updates_last_named(self, declined: Declined?) -> Bool {
  if declined is some(:too_little(asking, _) | :price_changed(asking)) {
    @after.has_named(@before, @job.window, asking)
  } else {
    identical(@after.last_named, @before.last_named)
  }
}

// Since the earlier rival, this one has named just this price for the window, or none at all.
pub spec fn Rival.has_named(self, earlier: Rival, window: Window, price: Int?) -> Bool {
  every other: Window {
    @last_named.get(other)
      == if other == window and price is not none { price } else { earlier.last_named.get(other) }
  }
}

// The bid is at least the price that the rival last named for the window.
spec fn Rival.is_met_by(self, window: Window, cut: Int) -> Bool {
  @last_named.get(window) is some(price) and cut >= price
}

// The rival now asks less than they last named for the window, and the bid is more than they ask.
spec fn Rival.is_overbid(self, window: Window, asking: Int, cut: Int) -> Bool {
  @last_named.get(window) is some(named) and asking < named and asking < cut
}

// The bid is above a price that has fallen, or below one that has risen from a price that it meets.
spec fn Rival.is_stale_bid(self, window: Window, asking: Int, cut: Int) -> Bool {
  @is_overbid(window, asking, cut) or (@is_met_by(window, cut) and cut < asking)
}
