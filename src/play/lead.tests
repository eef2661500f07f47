// What it costs you to be in the lead.
import random
import ../contest { Contest }
import ../road
import ../session { Session }
import ./checks { checked_ask, lead_line, would_ask }
import ./player { after_typing, purse, purses, random_window, wait_until }
import ./screen { price_in, row }

// Leaves you on turn 12, with 7 coins to the others' 0, and an offer standing at B3.
fn in_the_lead() -> Session {
  var session = after_typing(47, ["A2", "A2", "A2", "B3"])
  expect session.contest.market.turn == 12
  expect purses(session) == [7, 0, 0, 0]
  session
}

test "the rivals know that you lead, but shout what they always did" {
  var session = in_the_lead()
  expect session.respond("ask B3") == [
    lead_line,
    `Mansa: "I can be there on turn 28. Call it 7. Hand it over by turn 17."`,
    `Kofi: "I can be there on turn 28. Call it 6. Hand it over by turn 17."`,
    `Tunde: "I can be there on turn 28. Call it 7. Hand it over by turn 17."`,
  ]

  for line in ["hire kofi B3 6", "B3"] { _ = session.respond(line) }
  expect session.respond("wait 11")
    .has(`Turn 20: Tunde shouts: "2 coins if you'll collect at B2 for me!"`)
  expect session.contest.market.turn == 20
  expect wait_until(edit session, 29)
    .has("Turn 28: Kofi collected 19 from B3, kept 6 and gave you 13.")
}

test "while you lead, the least that a rival settles for is 3 coins more" {
  var session = in_the_lead()
  (line, answer) = each(
    (
      "hire kofi B3 5",
      "Turn 12: Kofi agreed to collect at B3 for you, for a cut of 5, if you hand it over by turn 17.",
    ),
    ("hire kofi B3 4", `Kofi: "Don't insult me. Now it's 7."`),
    (
      "hire tunde B3 4",
      "Turn 12: Tunde agreed to collect at B3 for you, for a cut of 4, if you hand it over by turn 17.",
    ),
    ("hire tunde B3 3", `Tunde: "Don't insult me. Now it's 8."`),
  )

  expect session.respond(line) == [answer]
}

test "a hard price goes up too while you lead" {
  var session = after_typing(28, ["A3", "A3", "A3", "B2"])
  expect session.respond("ask B2") == [
    lead_line,
    `Mansa: "You'll never catch it, my friend. 16, and not a coin less. Hand it over by turn 19."`,
    `Kofi: "You'll never catch it, my friend. 18, and not a coin less. Hand it over by turn 19."`,
    `Tunde: "You'll never catch it, my friend. 14, and not a coin less. Hand it over by turn 19."`,
  ]

  expect session.respond("hire tunde B2 13") == [`Tunde: "Don't insult me. Now it's 15."`]
}

test "a lead counts after the handover too" {
  var session = after_typing(110, ["A3", "A3", "A3", "A1", "A1"])
  expect session.respond("ask A1") == [
    lead_line,
    `Mansa: "I can't get to A1 in time."`,
    `Kofi: "I can be there on turn 26. Call it 6."`,
    `Tunde: "I can be there on turn 26. Call it 7."`,
  ]
}

test "even a leader is never asked for the whole price" {
  // A1 pays 12, and Kofi would ask anyone else for 9.
  var session = after_typing(145, ["A2", "A2", "A2"])
  expect session.respond("ask A1").map(line => price_in(line)) == [none, none, 11, 9]
}

test "a tie isn't a lead, and nobody holds a past lead against you" {
  var session = after_typing(68, ["A2", "A2", "A2"])
  expect session.respond("ask B2").map(line => price_in(line)) == [none, 9, 6, 7]
  _ = session.respond("B2")
  expect session.contest.market.turn == 14
  expect (purse(session, :you), purse(session, :tunde)) == (7, 7)
  expect session.respond("ask B2").map(line => price_in(line)) == [4, 3, 4]
}

test "a price that was named before you took the lead doesn't offend" {
  var session = after_typing(47, ["A2", "A2"])
  expect session.contest.market.turn == 5 and purse(session, :you) == -3
  expect would_ask(session, "B3") == [6, 3, 4]
  for line in ["ask B3", "A2", "B3"] { _ = session.respond(line) }
  expect session.respond("hire kofi B3 3") == [`Kofi: "Things have changed. Now it's 6."`]
  expect session.respond("hire kofi B3 5") == [
    "Turn 12: Kofi agreed to collect at B3 for you, for a cut of 5, if you hand it over by turn 17.",
  ]
}

test "losing the lead doesn't change a cut that's agreed" {
  var session = after_typing(66, ["A3", "A3", "A3", "C1"])
  expect (purse(session, :you), purse(session, :mansa)) == (16, 13)
  expect session.respond("ask C1").map(line => price_in(line)) == [none, 6, 8, 6]
  for line in ["hire tunde C1 6", "C1"] { _ = session.respond(line) }
  expect purse(session, :you) == purse(session, :mansa)
  expect row(session, "C1") == "done         done         Tunde will, for 6"
  expect wait_until(edit session, 35)
    .has("Turn 34: Tunde collected 17 from C1, kept 6 and gave you 11.")
}

test "nothing is said of your lead unless a price is named" {
  var session = after_typing(13, ["A1", "A1", "A1"])
  expect screen.shows_lead(session)
  expect session.respond("ask A1") == ["A1 doesn't owe you for a bag of yours."]
  expect session.respond("ask B2") == [
    `Mansa: "I can't get to B2 in time."`,
    `Kofi: "I can't get to B2 in time."`,
    `Tunde: "I can't get to B2 in time."`,
  ]
}

// The player sees each sale through, and so is often in the lead.
test "you're told of your lead just when the board shows it and a price is named" (seed: u32) {
  set_time_limit(120s)
  var session = Session(Contest.draw(seed)), rng = random.stream(seed, 1)
  while not session.is_over() {
    buyer = road.window_name(random_window(session.contest.market, edit rng))
    for line in [buyer, buyer, buyer, "wait"] {
      if session.is_over() { break }
      _ = checked_ask(
        edit session,
        road.window_name(random_window(session.contest.market, edit rng)),
      )
      _ = session.respond(line)
    }
  }
}
