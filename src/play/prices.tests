// What rivals ask, which bids they take and which offend them.
import random
import ../contest { Contest }
import ../fixtures { all_windows }
import ../road { Window }
import ../sale { Seller }
import ../session { Session }
import ./checks { can_bid, checked_ask, would_ask }
import ./player { after_handover, after_typing, purses, random_window }
import ./screen { price_in }

// Mansa asks 2 for A3, and then takes an errand at A1 that puts her price up.
fn after_stale_quote() -> Session {
  var session = after_typing(1824, ["A3", "A3", "A1", "A1"])
  expect session.respond("ask A3")[0].ends_with(`Call it 2."`)
  _ = session.respond("hire mansa A1 2")
  session
}

// Mansa asked 9 for B2 while you led. Now it's turn 14, your offer stands, and she'd ask 4.
fn after_fallen_price() -> Session {
  var session = after_typing(68, ["A2", "A2", "A2"])
  expect checked_ask(edit session, "B2")[0].contains("Call it 9.")
  _ = session.respond("B2")
  session
}

fn mansa_booked_at_b2(cut: Int) -> Text {
  "Turn 14: Mansa agreed to collect at B2 for you, for a cut of {cut}, if you hand it over by turn 20."
}

// You lead, and A1 only pays 12, so Kofi's price of 11 has no room to rise.
fn at_a_cheap_bag() -> Session { after_typing(145, ["A2", "A2", "A2", "A1"]) }

// Types the line, and again if it gets a warning.
fn Session.insist(edit self, line: Str) -> List<Text> {
  reply = @respond(line)
  if reply[0].ends_with("Type it again if you mean it.") { @respond(line) } else { reply }
}

// Bids, and checks the answer against the price that this rival last named for the window.
fn Session.checked_bid(edit self, runner: Seller, name: Str, cut: Int, named: Int?) -> Text {
  market = copy @contest.market
  prices = would_ask(self, name)
  [answer] = @insist("hire {runner.name} {name} {cut}") else panic("a bid has one answer")
  asking = prices[Int(runner) - 1] else {
    expect answer == "{runner.title}: \"I can't get to {name} in time.\""
    return answer
  }

  is_overbid = named is some(price) and price > asking and cut > asking
  if answer.contains("agreed to collect") {
    expect not is_overbid
    return answer
  }

  expect (cut < asking or is_overbid) and @contest.market == market
  if is_overbid or (named is some(price) and cut >= price) {
    expect answer == "{runner.title}: \"Things have changed. Now it's {asking}.\""
    expect would_ask(self, name) == prices
  } else {
    raised = would_ask(self, name)[Int(runner) - 1] else panic("an insult changes no route")
    phrase = if named == raised { "It's still" } else { "Now it's" }
    expect answer == "{runner.title}: \"Don't insult me. {phrase} {raised}.\""
  }

  answer
}

// Asks and bids, and keeps the last price that each rival named for each window.
type Bidder { heard: Map<(Seller, Window), Int> = Map() }

fn Bidder.last_price(self, runner: Seller, window: Window) -> Int? { @heard.get((runner, window)) }

fn Bidder.hear(edit self, runner: Seller, window: Window, answer: Str) {
  if price_in(answer) is some(price) { @heard[(runner, window)] = price }
}

fn Bidder.ask(edit self, edit session: Session, window: Window) {
  for at, answer in checked_ask(edit session, road.window_name(window)) {
    @hear(Seller.all[at + 1], window, answer)
  }
}

fn Bidder.bid(edit self, edit session: Session, runner: Seller, window: Window, cut: Int) {
  answer = session.checked_bid(runner, road.window_name(window), cut, @last_price(runner, window))
  @hear(runner, window, answer)
}

test "a seller who could still catch up gets a fair price" {
  var session = after_handover(9, [70, 61, 39], [:tunde])
  expect session.respond("ask a1") == [`Tunde: "I can be there on turn 13. Call it 3."`]
  expect session.respond("ask a2") == ["A2 doesn't owe you for a bag of yours."]
}

test "a stranded seller pays dearly, and gets exactly the rest" {
  var session = after_handover(3, [70, 61, 39], [:kofi, :tunde])
  expect session.respond("ask a1") == [
    `Kofi: "You'll never catch it, my friend. 9, and not a coin less."`,
    `Tunde: "You'll never catch it, my friend. 6, and not a coin less."`,
  ]

  expect session.respond("hire tunde a1 {each(0, 13)}") == ["A cut has to be from 1 to 12."]
  expect session.respond("hire kofi a1 8") == [`Kofi: "Don't insult me. Now it's 10."`]
  expect session.respond("hire tunde a1 7")
    == ["Turn 3: Tunde agreed to collect at A1 for you, for a cut of 7."]
  expect session.respond("hire kofi a1 11") == ["Tunde has already agreed to collect there."]
  expect session.respond("look")
    .has("  A1    12        4  done         done         Tunde will, for 7")
  expect session.respond("wait 1000")
    == ["Turn 9: Tunde collected 12 from A1, kept 7 and gave you 5."]
  expect purses(session) == [2, 0, 0, 7]
}

test "a low bid offends if you never asked" {
  var session = after_typing(2, ["wait 11", "B1", "B1", "wait 3"])
  expect session.respond("hire tunde B1 4") == [`Tunde: "Don't insult me. Now it's 8."`]
}

test "an insult that leaves the price at the last one named doesn't announce a rise" {
  var session = at_a_cheap_bag()
  _ = session.respond("ask A1")
  expect session.respond("hire kofi A1 1") == [`Kofi: "Don't insult me. It's still 11."`]
  expect session.contest.rivals[1].offended_over.has((:you, 0))
  expect session.respond("hire tunde A1 1") == [`Tunde: "Don't insult me. Now it's 10."`]
  expect session.respond("hire tunde A1 1") == [`Tunde: "Don't insult me. It's still 10."`]
}

test "a price that was never named is news, even if the insult didn't raise it" {
  var session = at_a_cheap_bag()
  expect session.respond("hire kofi A1 1") == [`Kofi: "Don't insult me. Now it's 11."`]
}

test "offence carries over past the handover" {
  var session = after_typing(54, ["A2"])
  expect session.respond("hire kofi A2 11") == [`Kofi: "Don't insult me. Now it's 13."`]
  _ = session.respond("A2")
  expect session.contest.market.turn == 15
  expect session.respond("ask A2") == [
    `Mansa: "I can't get to A2 in time."`,
    `Kofi: "You'll never catch it, my friend. 13, and not a coin less."`,
    `Tunde: "I can't get to A2 in time."`,
  ]
}

test "offence outlasts a let-down" {
  var session = after_typing(2, ["wait 11", "B1"])
  (is_insulted, asking) = each((true, 8), (false, 7))
  if is_insulted {
    expect session.respond("hire tunde B1 1") == [`Tunde: "Don't insult me. Now it's 5."`]
  }

  _ = session.respond("hire tunde B1 5")
  expect session.respond("wait 3").has("Turn 16: You let Tunde down at B1, and paid the cut of 5.")
  expect session.respond("ask B1").last()
    == "Tunde: \"You'll never catch it, my friend. {asking}, and not a coin less. Hand it over by turn 17.\""
}

test "bidding a price that has since gone up doesn't offend, so you can still haggle" {
  var session = after_stale_quote()
  expect session.respond("hire mansa A3 2") == [`Mansa: "Things have changed. Now it's 4."`]
  expect session.respond("hire mansa A3 3")
    == ["Turn 9: Mansa agreed to collect at A3 for you, for a cut of 3."]
}

test "bidding the old price again, after hearing the new one, offends" {
  var session = after_stale_quote()
  expect session.respond("hire mansa A3 2") == [`Mansa: "Things have changed. Now it's 4."`]
  expect session.respond("hire mansa A3 2") == [`Mansa: "Don't insult me. Now it's 5."`]
}

test "a price that was named on an earlier turn doesn't offend" {
  var session = after_typing(2, ["wait 11", "B1", "B1", "ask B1", "wait 3"])
  expect session.respond("hire tunde B1 4") == [`Tunde: "Things have changed. Now it's 7."`]
  expect session.respond("hire tunde B1 7")
    == ["Turn 18: Tunde agreed to collect at B1 for you, for a cut of 7."]
}

test "a price that was named before your offer doesn't offend after the handover" {
  var session = after_typing(2, ["wait 11"])
  expect session.respond("ask B1")[2].contains("Call it 4.")
  for line in ["B1", "B1", "wait 3"] { _ = session.respond(line) }
  expect session.respond("hire tunde B1 4") == [`Tunde: "Things have changed. Now it's 7."`]
}

test "a price that was named for one window doesn't excuse a bid for another" {
  var session = after_typing(1824, ["A3", "A3", "A1", "A1", "ask A1", "hire mansa A1 2"])
  expect session.respond("hire mansa A3 2") == [`Mansa: "Don't insult me. Now it's 5."`]
}

test "a bid above a price that has fallen gets the new price, and then you may bid what you like" {
  var session = after_fallen_price()
  expect session.respond("hire mansa B2 {each(5, 6, 9, 10)}")
    == [`Mansa: "Things have changed. Now it's 4."`]

  cut = each(4, 9)
  expect session.respond("hire mansa B2 {cut}") == [mansa_booked_at_b2(cut)]
}

test "a bid of no more than a fallen price is judged as usual" {
  var session = after_fallen_price()
  (cut, answer) =
    each((4, mansa_booked_at_b2(4)), (3, Text(`Mansa: "Don't insult me. Now it's 5."`)))
  expect session.respond("hire mansa B2 {cut}") == [answer]
}

test "a rival takes a high bid if you never asked" {
  var session = after_typing(68, ["A2", "A2", "A2", "B2"])
  expect session.respond("hire mansa B2 9") == [mansa_booked_at_b2(9)]
}

test "you're told of a fallen price after the handover too" {
  var session = after_typing(43, ["A1"])
  expect checked_ask(edit session, "A1").map(answer => price_in(answer))[0] == 5
  _ = session.respond("A1")
  expect session.respond("hire mansa A1 5") == [`Mansa: "Things have changed. Now it's 3."`]
  expect session.respond("hire mansa A1 3")
    == ["Turn 14: Mansa agreed to collect at A1 for you, for a cut of 3."]
}

// The player hands over bags, and then asks, waits and bids close to the last price.
test "a low bid offends unless it's at least the last price that you were told" (seed: u32) {
  set_time_limit(120s)
  var session = Session(Contest.draw(seed)), rng = random.stream(seed, 1)
  var bidder = Bidder {}
  while not session.is_over() {
    market = copy session.contest.market
    loose = all_windows.filter(window => {
      market.window_place(window) is not none
        and market.sales[window].stage is :owing(bag)
        and bag.seller == :you
        and bag.errand is none
    })

    window = rng.choice(loose) else 0
    runner = Seller.all[rng.between(1, 3)]
    if rng.below(3) == 0 {
      _ = session.respond("wait")
    } else if loose.is_empty() or rng.below(8) == 0 {
      buyer = road.window_name(random_window(market, edit rng))
      for _ in 0..2 {
        if not session.is_over() { _ = session.respond(buyer) }
      }
    } else if rng.below(2) == 0 {
      bidder.ask(edit session, window)
    } else {
      cut = max((bidder.last_price(runner, window) else 2) + rng.between(-1, 1), 1)
      bidder.bid(edit session, runner, window, cut)
    }
  }
}

// The player asks before each step of a sale, and bids after it, when the price may have moved.
test "a bid goes by the present price and the last one that you were told" (seed: u32) {
  set_time_limit(120s)
  var session = Session(Contest.draw(seed)), rng = random.stream(seed, 1)
  var bidder = Bidder {}
  while not session.is_over() {
    window = random_window(session.contest.market, edit rng)
    name = road.window_name(window)
    for line in [name, name, "wait"] {
      bidder.ask(edit session, window)
      _ = session.respond(line)
      if session.is_over() { return }
      runner = Seller.all[rng.between(1, 3)]
      for _ in 0..rng.below(4) {
        cut = (bidder.last_price(runner, window) else 2) + rng.between(-3, 1)
        if can_bid(session, window, cut) { bidder.bid(edit session, runner, window, cut) }
      }
    }
  }
}
