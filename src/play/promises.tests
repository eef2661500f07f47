// The warning before a promise that you can't keep along with another.
import random
import ../contest { Contest }
import ../course
import ../fixtures { all_windows }
import ../road
import ../sale { Seller }
import ../session { Session }
import ../ways { Duty }
import ./checks { book_at_asking, can_bid, checked_promise, warning }
import ./player { after_two_bookings, after_typing, wait_until }
import ./screen { row }

// It's turn 4. A3's bag is booked for turn 5, which is also Mansa's deadline for A1.
fn before_clashing_booking() -> Session { after_typing(12, ["A3", "A1", "hire tunde A3 3"]) }

const mansa_booked_at_a1 =
  "Turn 4: Mansa agreed to collect at A1 for you, for a cut of 2, if you hand it over by turn 5."

// It's turn 13. You've agreed to collect at A2, and Tunde is calling you to A1.
fn before_clashing_call() -> Session { after_typing(45, ["walk 40", "accept A2", "walk 40"]) }

test "a booking that clashes with another gets a warning, and goes through if you mean it" {
  var session = before_clashing_booking()
  before = copy session.contest
  expect session.respond("hire mansa A1 2") == [warning("A3")]
  expect session.contest == before
  _ = session.respond("look")
  expect row(session, "A1")?.contains("Mansa") == false
  expect session.respond("hire mansa A1 2") == [warning("A3")]
  expect session.respond(each("hire mansa A1 2", " HIRE m a1  2")) == [mansa_booked_at_a1]
  expect session.respond("A3").has("Turn 6: You let Mansa down at A1, and paid the cut of 2.")
}

test "a booking that clashes with two others is warned of the first in the table" {
  var session = after_two_bookings()
  expect session.respond("hire mansa A3 6") == [warning("A1")]

  lines = session.respond("A1") + session.respond("A2") + wait_until(edit session, 12)
  expect lines.has("Turn 5: You handed a bag to A1.")
  expect lines.has("Turn 6: You handed a bag to A2.")
  expect not lines.any(line => line.contains("You let"))
}

test "after any other line, you're warned afresh" {
  var session = before_clashing_booking()
  _ = session.respond("hire mansa A1 2")
  _ = session.respond(each("help", "ask A1", "accept A1", "offer C1", "hire mansa A1 3", "dance"))
  expect session.respond("hire mansa A1 2") == [warning("A3")]
}

test "a booking that you can keep is agreed at once, even after a warning" {
  var session = before_clashing_booking()
  expect session.respond("hire mansa A1 2") == [warning("A3")]
  expect session.respond("hire kofi A1 3") == [
    "Turn 4: Kofi agreed to collect at A1 for you, for a cut of 3, if you hand it over by turn 10.",
  ]

  lines = session.respond("A3") + session.respond("A1") + wait_until(edit session, 12)
  expect lines.has("Turn 5: You handed a bag to A3.")
    and lines.has("Turn 7: You handed a bag to A1.")
  expect not lines.any(line => line.contains("You let"))
}

test "any other answer to a bid comes instead of the warning" {
  var session = after_typing(16, ["A3", "ask A2", "A2", "hire mansa A3 8"])
  (cut, answer) = each(
    (21, "A cut has to be from 1 to 20."),
    (1, `Mansa: "Don't insult me. It's still 4."`),
    (4, `Mansa: "Things have changed. Now it's 3."`),
  )

  expect session.respond("hire mansa A2 {cut}") == [answer]
}

test "being told of a new price doesn't count as the warning" {
  var session = after_typing(16, ["A3", "ask A2", "A2", "hire mansa A3 8", "hire mansa A2 4"])
  expect session.respond("hire mansa A2 4") == [warning("A3")]
  expect session.respond("hire mansa A2 4")[0].contains("Mansa agreed to collect at A2")
}

test "a call that clashes with one that you've accepted gets a warning" {
  var session = before_clashing_call()
  expect session.respond("accept A1") == [warning("A2")]
  reply = session.respond("A2")
  expect reply.has("Turn 13: You collected 15 from A2, kept 8 and gave Mansa 7.")
  expect reply.has("Turn 13: Kofi agreed to collect at A1 for Tunde, for a cut of 10.")
}

test "a call that clashes is accepted if you mean it" {
  var session = before_clashing_call()
  _ = session.respond("accept A1")
  expect session.respond("accept A1")
    == ["Turn 13: You agreed to collect at A1 for Tunde, for a cut of 10."]
  expect session.respond("accept A1") == ["Nobody is asking you to collect at A1."]
}

test "a booking can clash with a call" {
  var session = after_typing(66, ["wait 20", "accept A2", "B3"])
  expect session.respond("hire mansa B3 3") == [warning("A2")]
}

test "a call that fits with your booking is accepted at once" {
  var session = after_typing(208, ["A2", "hire kofi A2 3", "wait 8"])
  expect session.respond("accept A3")[0].contains("You agreed to collect at A3")
}

test "a call that you can no longer catch isn't a promise" {
  var session = after_typing(16, ["wait 20", "accept A3", "B2"])
  expect row(session, "A3")?.contains("can't catch") == true
  expect session.respond("hire mansa B2 3")[0].contains("Mansa agreed to collect at B2")
}

// The player accepts every call, books the tightest deadline for every offer, and often starts
// another sale before keeping their word.
test "you're warned just when a promise can't be kept along with one that you hold" (seed: u32) {
  set_time_limit(120s)
  var session = Session(Contest.draw(seed)), rng = random.stream(seed, 1)
  while not session.is_over() {
    market = copy session.contest.market
    for call in copy session.contest.calls {
      name = road.window_name(call.window)
      bag = market.sales[call.window].bag() else panic("a call is for a bag")
      duty = Duty { window: call.window, from: bag.money_at }
      expect checked_promise(edit session, "accept {name}", duty)[0]
        .contains("You agreed to collect")
    }

    for window in all_windows.filter(window => can_bid(session, window, 1)) {
      bookings = Seller.all[1..].filter_map(runner => {
        var trial = copy session
        book_at_asking(edit trial, window, runner)
      })

      tightest = bookings.min_by(booking => booking.deadline) else continue
      _ = book_at_asking(edit session, window, tightest.runner)
    }

    chances = all_windows.filter_map(window => {
      visit = market.sales[window].next_visit(:you, market.turn) catch _ { return none }
      if visit.step == :hand and rng.below(4) > 0 { return none }
      some((window, try course.best(market, window, visit).first()))
    })

    (window, _) = chances.min_by(((_, spot)) => spot.turn) else {
      _ = session.respond("wait")
      continue
    }

    _ = session.respond(road.window_name(window))
  }
}
