// Asking before the handover, booking a runner, and meeting or missing the deadline.
import random
import ../contest { Contest }
import ../fixtures { all_windows, one_stop, usual }
import ../road { Window }
import ../sale { Seller }
import ../session { Session }
import ./checks { QuotedBooking, book_at_asking, check_row, checked_ask, purses_by_news }
import ./player {
  after_two_bookings, after_typing, purse, purses, random_line, random_window, session_on,
  wait_until,
}
import ./screen { row }

// Leaves you on turn 13, with Tunde booked for B1.
fn after_booking() -> Session {
  var session = after_typing(2, ["wait 11", "B1"])
  expect session.respond("hire tunde B1 4") == [
    "Turn 13: Tunde agreed to collect at B1 for you, for a cut of 4, if you hand it over by turn 15.",
  ]

  session
}

// Checks the answers to `ask` against the table, at a window where you haven't handed over or
// booked.
fn Session.check_early_quotes(self, window: Window) {
  market = @contest.market
  name = road.window_name(window)
  var asker = copy self
  answers = checked_ask(edit asker, name)
  line = row(self, name) else {
    expect answers == ["{name} doesn't owe you for a bag of yours."]
    return
  }

  handed_at = screen.turn_in(line, :hand, market.turn) else {
    expect answers == ["You can't get a bag to {name}."]
    return
  }

  offer_ends = screen.turn_in(line, :offer, market.turn).map(turn => turn + 8)
    else line.cut_text("hand it by t").1?.to_int()
    else panic("a row says when your offer is made, or when it ends")
  fumbling = market.sales[window].passenger.fumbling
  var contest = copy asker.contest
  for at, (_, answer) in contest.ask(window) {
    quote = answer else continue
    deadline = List
        .filled_by(offer_ends + 1, turn => turn)
        .last_where(turn => turn + fumbling <= quote.collects_on)
      else panic("some handover has the money ready")
    expect deadline >= handed_at and answers[at].ends_with(" Hand it over by turn {deadline}.\"")
    expect answers[at].contains("never catch it") == line.contains("can't catch")
  }
}

// If the row shows a booked handover, a chase on a copy of the session makes it just then.
fn Session.check_booked_chase(self, window: Window) {
  name = road.window_name(window)
  line = row(self, name) else panic("a booked window has a row")
  if not line.contains("if handed by") { return }
  var chaser = copy self
  while chaser.contest.market.sales[window].booking is not none { _ = chaser.respond(name) }
  market = chaser.contest.market
  expect market.sales[window].bag()?.errand is not none
  expect screen.turn_in(line, :hand, @contest.market.turn) == market.turn - 1
  expect line.contains("NOW") or line.contains(" at {market.place(:you)} ")
}

test "you can ask before your offer, even if no rival can get there" {
  var session = after_typing(8, [])
  expect session.respond("ask A2") == [
    `Mansa: "I can't get to A2 in time."`,
    `Kofi: "I can't get to A2 in time."`,
    `Tunde: "I can't get to A2 in time."`,
  ]

  expect session.contest.market.turn == 0
}

test "there's nothing to agree where you can't hand a bag over" {
  // The row says that you can't catch the handover, both before your offer and after it.
  var session = after_typing(24, [each("look", "A2")])
  expect session.respond(each("ask A2", "hire kofi A2 5")) == ["You can't get a bag to A2."]
  expect session.respond(each("ask C1", "hire kofi C1 5"))
    == ["C1 doesn't owe you for a bag of yours."]
}

test "a quote before the handover has a deadline" {
  var session = after_typing(2, ["wait 11", "B1"])
  expect session.respond("ask B1") == [
    `Mansa: "I can be there on turn 21. Call it 3. Hand it over by turn 15."`,
    `Kofi: "I can be there on turn 24. Call it 4. Hand it over by turn 18."`,
    `Tunde: "I can be there on turn 21. Call it 4. Hand it over by turn 15."`,
  ]

  expect session.contest.market.turn == 13
}

test "rivals bargain hard if the table says that you can't catch the collection" {
  var session = after_typing(54, [])
  expect session.respond("ask A2") == [
    `Mansa: "You'll never catch it, my friend. 11, and not a coin less. Hand it over by turn 14."`,
    `Kofi: "You'll never catch it, my friend. 12, and not a coin less. Hand it over by turn 14."`,
    `Tunde: "You'll never catch it, my friend. 9, and not a coin less. Hand it over by turn 14."`,
  ]
}

test "a quote goes by the table's handover, even if you could hand over sooner" {
  var session = after_typing(46, ["A2"])
  expect session.respond("ask A2") == [
    `Mansa: "I can't get to A2 in time."`,
    `Kofi: "I can be there on turn 21. Call it 3. Hand it over by turn 10."`,
    `Tunde: "I can be there on turn 21. Call it 4. Hand it over by turn 10."`,
  ]
}

test "a booking needs your offer, and a bid before it doesn't offend" {
  var session = after_typing(54, [])
  expect session.respond("hire tunde A2 {each(0, 1, 9)}") == ["Make your offer at A2 first."]
  _ = session.respond("A2")
  expect session.respond("hire tunde A2 {each(0, 18)}") == ["A cut has to be from 1 to 17."]
  expect session.respond("hire tunde A2 9") == [
    "Turn 7: Tunde agreed to collect at A2 for you, for a cut of 9, if you hand it over by turn 14.",
  ]

  expect session.respond("A2").has("Turn 14: You handed a bag to A2.")
  expect wait_until(edit session, 25)
    .has("Turn 24: Tunde collected 17 from A2, kept 9 and gave you 8.")
}

test "a booking that you keep becomes an ordinary errand" {
  var session = after_booking()
  expect session.contest.market.turn == 13 and purse(session, :you) == 0
  expect session.respond(each("ask B1", "hire kofi B1 4", "hire tunde B1 0"))
    == ["Tunde has already agreed to collect there."]
  expect row(session, "B1") == "done         t14 at 14    Tunde will, for 4, if handed by t15"

  reply = session.respond("B1")
  expect reply.filter(line => line.starts_with("Turn 1") and line.contains("B1"))
    == ["Turn 14: You handed a bag to B1."]
  expect row(session, "B1") == "done         done         Tunde will, for 4"
  expect wait_until(edit session, 22)
    .has("Turn 21: Tunde collected 14 from B1, kept 4 and gave you 10.")
  expect purse(session, :you) == 7
}

test "a handover on the deadline itself lets nobody down" {
  var session = after_booking()
  lines = session.respond("wait") + session.respond("B1") + wait_until(edit session, 22)
  expect lines.has("Turn 15: You handed a bag to B1.")
  expect lines.has("Turn 21: Tunde collected 14 from B1, kept 4 and gave you 10.")
  expect not lines.any(line => line.contains("You let"))
}

test "with a booking, a chase hands over at once, and the runner still comes when agreed" {
  var session = after_typing(46, ["A2"])
  expect row(session, "A2") == "done         t10 at 29    t26 at 59    hand it by t11"
  _ = session.respond("hire kofi A2 3")
  expect row(session, "A2") == "done         t5 at 17     Kofi will, for 3, if handed by t10"
  expect session.respond("A2").has("Turn 5: You handed a bag to A2.")
  expect wait_until(edit session, 22)
    .has("Turn 21: Kofi collected 19 from A2, kept 3 and gave you 16.")
}

test "a missed deadline costs the whole cut, and then you can book afresh" {
  var session = after_booking()
  _ = session.respond("wait 2")
  expect purse(session, :you) == 0
  expect row(session, "B1")
    == "done         t16 at 14    can't catch  hand it by t20; too late for Tunde"
  expect session.respond("wait").has("Turn 16: You let Tunde down at B1, and paid the cut of 4.")
  expect (purse(session, :you), purse(session, :tunde)) == (-4, 10)
  expect row(session, "B1")?.ends_with("  hand it by t20") == true

  expect session.respond("hire tunde B1 7") == [
    "Turn 16: Tunde agreed to collect at B1 for you, for a cut of 7, if you hand it over by turn 17.",
  ]

  expect session.respond("B1").has("Turn 17: You handed a bag to B1.")
  expect wait_until(edit session, 24)
    .has("Turn 23: Tunde collected 14 from B1, kept 7 and gave you 7.")
  expect purse(session, :you) == 0
}

test "a let-down doesn't interrupt, and a late handover has no runner" {
  var session = after_booking()
  expect session.respond("wait 4").has("Turn 16: You let Tunde down at B1, and paid the cut of 4.")
  expect session.contest.market.turn == 17
  _ = session.respond("B1")
  expect wait_until(edit session, 40).any(line => line.ends_with("B1 rode off without paying you!"))
  expect purse(session, :you) == -7
}

test "a chase that's too late for its booking carries on through the let-down" {
  var session = after_booking()
  _ = session.respond("wait 2")
  reply = session.respond("B1")
  expect reply.has("Turn 16: You let Tunde down at B1, and paid the cut of 4.")
  expect reply.has("Turn 16: You handed a bag to B1.")
  expect row(session, "B1") == "done         done         can't catch"
}

test "you can hold two bookings, and missing one leaves the other" {
  var session = session_on(one_stop(12, [9, 70, 61, 70], [usual, usual]), [:kofi])
  for line in ["offer a1", "offer a2"] { _ = session.respond(line) }

  // A1 comes by just after A2, so Kofi only has time for both in this order.
  expect session.respond("hire kofi a2 5")[0].ends_with("if you hand it over by turn 9.")
  expect session.respond("hire kofi a1 4")[0].ends_with("if you hand it over by turn 8.")
  _ = session.respond("wait 6")
  expect session.respond("wait")[0] == "Turn 9: You let Kofi down at A1, and paid the cut of 4."
  expect session.contest.rivals[0].plan.stops.map(stop => stop.window) == [1]
  expect session.respond("hand a2")[0] == "Turn 9: You handed a bag to A2."
  expect session.respond("wait 1000")
    == ["Turn 18: Kofi collected 12 from A2, kept 5 and gave you 7."]
  expect purses(session) == [0, 0, 9, 0]
}

test "let-downs come in the order of their windows, not of their booking" {
  var session = after_two_bookings()
  for _ in 0..2 { _ = session.respond("hire mansa A3 6") }
  expect session.respond("wait 3").filter(line => line.contains("You let")) == [
    "Turn 7: You let Kofi down at A1, and paid the cut of 4.",
    "Turn 7: You let Tunde down at A2, and paid the cut of 2.",
    "Turn 7: You let Mansa down at A3, and paid the cut of 6.",
  ]
}

test "a booking that's open when you quit costs nothing" {
  var session = after_booking()
  for line in ["wait 2", "quit"] { _ = session.respond(line) }
  expect session.closing()[1].contains("You        0          0            0")
}

test "a quote before the handover goes by the table" (seed: u32) {
  set_time_limit(120s)
  var session = Session(Contest.draw(seed)), rng = random.stream(seed, 1)
  while not session.is_over() and session.contest.market.turn < 50 {
    market = copy session.contest.market
    window = random_window(market, edit rng)
    if market.sales[window].bag() is none and market.sales[window].booking is none {
      session.check_early_quotes(window)
    }

    _ = session.respond(random_line(market, edit rng))
  }
}

// The player makes offers and books runners, and then hands over, dawdles or starts another sale.
test "each booking is paid for once, and a runner comes when agreed" (seed: u32) {
  set_time_limit(120s)
  var session = Session(Contest.draw(seed)), rng = random.stream(seed, 1)
  var bookings = List<QuotedBooking>(), lines = List<Text>()
  while not session.is_over() {
    market = copy session.contest.market
    offers = all_windows.filter(window => {
      market.sales[window].stage is :offered(offer)
        and offer.seller == :you
        and market.turn <= offer.made_at + 8
    })

    for window in offers {
      runner = Seller.all[rng.between(1, 3)]
      if book_at_asking(edit session, window, runner) is some(booking) { bookings.push(booking) }
      if session.contest.market.sales[window].booking is not none {
        check_row(session, window)
        session.check_booked_chase(window)
      }
    }

    anywhere = random_window(market, edit rng)
    line = match rng.below(4) {
      0 | 1 => "wait"
      2 => road.window_name(anywhere)
      else => road.window_name(rng.choice(offers) else anywhere)
    }

    lines.append(session.respond(line))
  }

  market = session.contest.market
  var let_downs = 0
  for QuotedBooking { window, runner, cut, deadline, collects_on } in bookings {
    name = road.window_name(window)
    price = market.sales[window].passenger.price
    was_kept = session.contest.news.any(news => {
      news.event is :handed(bag, at)
        and at == window
        and bag.seller == :you
        and news.turn <= deadline
    })

    collected = "Turn {collects_on}: {runner.title} collected {price} from {name}, kept {cut} and gave you {price - cut}."
    let_down =
      "Turn {deadline + 1}: You let {runner.title} down at {name}, and paid the cut of {cut}."
    expect lines.count(line => line == if was_kept { collected } else { let_down }) == 1
    if not was_kept { let_downs += 1 }
  }

  expect lines.count(line => line.contains("You let")) == let_downs
  expect purses(session) == purses_by_news(session.contest)
}
