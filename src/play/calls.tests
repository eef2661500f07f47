// Rivals' calls for you to collect for them.
import ../character { Character }
import ../fixtures { asleep, one_stop, usual }
import ../sale { Passenger }
import ./player { purses, session_on }

test "a call interrupts a wait, and you earn exactly what was shouted" {
  var session = session_on(one_stop(3, [30, 9, 61, 39]), [:mansa, :tunde])
  expect session.respond("accept a1") == ["Nobody is asking you to collect at A1."]
  reply = session.respond("wait 1000")
  expect reply.has(`Turn 3: Mansa shouts: "6 coins if you'll collect at A1 for me!"`)
  expect reply.last() == "Type accept A1 to earn 6 from Mansa. You could collect on turn 8, at 24."
  expect session.respond("accept a1")
    == ["Turn 3: You agreed to collect at A1 for Mansa, for a cut of 6."]
  expect session.respond("look").last()
    == "  A1    12        4  done         done         t8 at 24     your cut is 6"
  expect session.respond("hire tunde a1 5") == ["A1 doesn't owe you for a bag of yours."]
  expect session.respond("a1")[0] == "Turn 8: You collected 12 from A1, kept 6 and gave Mansa 6."
  expect purses(session) == [6, 3, 0, 0]
}

test "an errand that you fail pays nobody" {
  var session = session_on(one_stop(3, [30, 9, 61, 39]), [:mansa, :tunde])
  for line in ["wait 3", "accept a1"] { _ = session.respond(line) }
  expect session.respond("wait 1000")
    == ["Turn 24: A1 rode off with Mansa's money. Nobody will hire you now."]
  expect purses(session) == [0, -3, 0, 0]
}

test "a call interrupts a walk" {
  var session = session_on(one_stop(3, [30, 9, 61, 39]), [:mansa, :tunde])
  expect session.respond("walk 60")
    .has(`Turn 3: Mansa shouts: "6 coins if you'll collect at A1 for me!"`)
  expect (session.contest.market.turn, session.contest.market.place(:you)) == (3, 36)
}

test "a call interrupts a chase" {
  // Mansa doesn't start on A3, which isn't hungry until she has made her offer to A1.
  riders = [usual, asleep, Passenger { ..usual, hungry_at: 1 }]
  var session = session_on(one_stop(3, [30, 9, 61, 39], riders), [:mansa])
  _ = session.respond("wait")
  expect session.respond("a3")
    .has(`Turn 3: Mansa shouts: "6 coins if you'll collect at A1 for me!"`)
  expect session.contest.market.turn == 3
  expect session.contest.market.sales[2].stage == :open
}

test "a call that's only repeated doesn't interrupt" {
  var session = session_on(one_stop(3, [60, 9, 0, 0]), [:mansa])
  _ = session.respond("wait 3")
  _ = session.respond("wait 5")
  expect session.contest.market.turn == 8 and session.contest.calls.size == 1
}

test "a call whose cut has changed is shouted again, and interrupts" {
  // Mansa and Tunde both count on Kofi, who only has time for one of them.
  slow = Passenger { ..usual, fumbling: 20 }
  var session = session_on(one_stop(3, [40, 9, 61, 11], [slow, slow]), Character.all)
  expect session.respond("wait 3")
    .has(`Turn 3: Tunde shouts: "9 coins if you'll collect at A2 for me!"`)
  expect session.respond("wait 3")[..2] == [
    "Turn 3: Kofi agreed to collect at A1 for Mansa, for a cut of 9.",
    `Turn 4: Tunde shouts: "6 coins if you'll collect at A2 for me!"`,
  ]

  expect session.respond("accept a2")
    == ["Turn 4: You agreed to collect at A2 for Tunde, for a cut of 6."]
}
