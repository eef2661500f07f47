// Checks that several topics share. They go by the screen, the news and the slow models.
import ../contest { Contest }
import ../road { Window }
import ../sale { Booking, Seller }
import ../session { Session }
import ../ways { Duty }
import ./screen { price_in, row }

// Compares the window's row, if it has one, with the slow model.
pub fn check_row(session: Session, window: Window) {
  market = session.contest.market
  sale = market.sales[window]
  line = row(session, road.window_name(window)) else return
  if sale.bag()?.errand is some(errand) and errand.runner != :you { return }
  way = ways.best_way(market, window)
  expected = screen.cells_for(line.count("done"), way, market.turn)
  if sale.booking is some(Booking { errand, deadline }) {
    if way.first() is some(handover) and handover.turn <= deadline {
      expect screen.cells(line)[..2] == expected[..2]
      expect screen.from_column(line, :collect)
        == "{errand.runner.title} will, for {errand.cut}, if handed by t{deadline}"
      return
    }

    expect line.ends_with("; too late for {errand.runner.title}")
  }

  expect screen.cells(line) == expected
}

pub fn purses_by_news(contest: Contest) -> List<Int> {
  var purses = List.filled(Seller.all.size, 0)
  for news in contest.news {
    match news.event {
      :handed(bag, _) => purses[Int(bag.seller)] -= 3
      :collected(bag, window) => {
        cut = bag.errand?.cut else 0
        purses[Int(bag.seller)] += contest.market.sales[window].passenger.price - cut
        purses[Int(bag.collector())] += cut
      }
      :let_down(errand, _) => {
        purses[Int(Seller.you)] -= errand.cut
        purses[Int(errand.runner)] += errand.cut
      }
      else => {}
    }
  }

  purses
}

pub const lead_line = "You're in the lead, and they know it."

// Asks, checks that the line about the lead comes just when it should, and returns the rest.
pub fn checked_ask(edit session: Session, name: Str) -> List<Text> {
  reply = session.respond("ask {name}")
  answers = reply.filter(line => line != lead_line)
  is_told = answers.any(answer => price_in(answer) is not none) and screen.shows_lead(session)
  expect reply == if is_told { [lead_line] + answers } else { answers }
  answers
}

// Asks on a copy of the session, so that the rivals don't know that they've named a price.
pub fn would_ask(session: Session, name: Str) -> List<Int?> {
  var asker = copy session
  checked_ask(edit asker, name).map(answer => price_in(answer))
}

// A bid of this cut would get as far as the rival.
pub fn can_bid(session: Session, window: Window, cut: Int) -> Bool {
  market = session.contest.market
  sale = market.sales[window]
  has_offer = sale.stage is :offered(offer) and market.turn <= offer.made_at + 8
  (has_offer or sale.bag() is not none)
    and 1 <= cut <= sale.passenger.price
    and would_ask(session, road.window_name(window)).size == 3
}

pub fn warning(name: Str) -> Text {
  "You can't do that and keep your word at {name}. Type it again if you mean it."
}

// Types a line that makes a promise. If the slow model finds a clash, that has to bring just a
// warning, and so it's typed again.
pub fn checked_promise(edit session: Session, line: Str, duty: Duty) -> List<Text> {
  if ways.clashes(session.contest.market, duty).first() is some(held) {
    before = copy session.contest
    expect session.respond(line) == [warning(road.window_name(held))]
    expect session.contest == before
  }

  session.respond(line)
}

pub data QuotedBooking { window: Window, runner: Seller, cut: Int, deadline: Int, collects_on: Int }

// Asks, and bids a rival's asking price, if they name one.
pub fn book_at_asking(edit session: Session, window: Window, runner: Seller) -> QuotedBooking? {
  name = road.window_name(window)
  var contest = copy session.contest
  answers = contest.ask(window) catch _ { return none }
  _ = session.respond("ask {name}")
  quote = try answers[Int(runner) - 1].1
  deadline = try quote.deadline
  cut = quote.asking()
  :offered(offer) = contest.market.sales[window].stage else panic("a booking needs an offer")
  duty = Duty { window, from: offer.made_at + 2, until: deadline }
  expect checked_promise(edit session, "hire {runner.name} {name} {cut}", duty) == [
    "Turn {contest.market.turn}: {runner.title} agreed to collect at {name} for you, for a cut of {cut}, if you hand it over by turn {deadline}.",
  ]

  QuotedBooking { window, runner, cut, deadline, collects_on: quote.collects_on }
}
