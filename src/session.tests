// Refused commands, whole contests and their results. The other topics are in play/.
import random
import ./fixtures { open_road }
import ./play/checks { purses_by_news }
import ./play/player { after_handover, after_typing, purse, purses, random_line, session_on }

test "a refused command takes no time, and says why" {
  var session = session_on(open_road([11, 0, 0, 0]))
  expect session.respond("offer a1") == ["A1 is out of reach: it's at 8, and you're at 11."]
  expect session.respond("offer a2") == ["A2 isn't hungry yet."]
  expect session.respond("offer b1") == ["B1 isn't on the road."]
  expect session.respond("walk 11") == ["You're already there."]
  expect session.respond("dance") == ["That isn't a command. Type help for the list."]
  expect session.respond("help") == [words.help]
  expect session.contest.market.turn == 0
}

test "a step that isn't due is answered with the one that is" {
  var session = after_typing(2, ["wait 11"])
  expect session.respond(each("hand B3", "collect B3")) == ["The next step there is: offer B3."]
  expect session.contest.market.turn == 11
}

test "a mistyped command gets one line, and takes no time" (seed: u32) {
  var session = after_typing(seed, [])
  before = copy session.contest
  for (line, answer) in [
    ("hand J1", "A window is a bus from A to I and a number from 1 to 3, such as B2."),
    ("walk 71", "A place is a number from 0 to 70."),
    ("wait 0", "Wait for a whole number of turns, from 1 up."),
    ("hire you A1 4", "You can hire Mansa, Kofi or Tunde."),
    ("hire kofi A1", "Name a rival, a window and a number of coins, as in: hire kofi B2 4"),
  ] {
    expect session.respond(line) == [answer] and session.contest == before
  }
}

test "a question mark asks for the help" {
  var session = after_typing(2, ["wait 11"])
  help = session.respond("help")
  expect session.respond("?") == help and session.contest.market.turn == 11
}

test "the first sale in README.md runs as shown" {
  var session = after_typing(2, ["wait 11"])
  expect session.respond("look").has("  B1    14        6  t12 at 12    t14 at 14    t20 at 21")
  for (line, answer) in [
    ("B1", "Turn 12: You offered chips to B1."),
    ("B1", "Turn 14: You handed a bag to B1."),
    ("ask B1", `Tunde: "I can be there on turn 22. Call it 4."`),
    ("hire tunde B1 4", "Turn 15: Tunde agreed to collect at B1 for you, for a cut of 4."),
    ("wait 8", "Turn 22: Tunde collected 14 from B1, kept 4 and gave you 10."),
  ] {
    expect session.respond(line).has(answer)
  }

  expect purse(session, :you) == 7
}

test "a whole sale at a long red light wins the contest" {
  var session = after_handover(9, [70, 70, 70])
  expect session.respond("collect a1") == ["A1 won't be ready until turn 6."]
  _ = session.respond("wait 3")
  expect session.respond("collect a1")[0] == "Turn 6: You collected 12 from A1."
  expect session.respond("collect a1") == ["A1 has already paid."]
  _ = session.respond("wait 1000")
  expect purse(session, :you) == 9
  expect session.closing().last() == "The last bus has gone. You win!"
}

test "a bag that rides off unpaid is a loss" {
  var session = after_handover(3, [70, 70, 70])
  expect session.respond("wait 1000") == ["Turn 24: A1 rode off without paying you!"]
  expect purse(session, :you) == -3
  expect session.closing().last()
    == "The last bus has gone. It's a tie between Mansa, Kofi and Tunde."
}

test "the board and the standings show each seller's purse" {
  var session = after_handover(3, [70, 61, 39], [:tunde])
  _ = session.respond("hire tunde a1 7")
  expect session.respond("look")[1].ends_with("You -3   Mansa 0   Kofi 0   Tunde 0")
  expect session.closing()[1].ends_with("You       -3          0            1")

  _ = session.respond("wait 1000")
  expect session.closing().join("\n") == """

           Coins  Bags sold  Bags unpaid
    Tunde      7          0            0
    You        2          1            0
    Mansa      0          0            0
    Kofi       0          0            0
    The last bus has gone. Tunde wins.
    """
}

test "equal purses tie, however many bags each sold" {
  expect after_typing(27, ["wait 200"]).closing().join("\n") == """

           Coins  Bags sold  Bags unpaid
    Mansa     43          5            0
    Tunde     43          3            0
    Kofi      33          3            0
    You        0          0            0
    The last bus has gone. It's a tie between Mansa and Tunde.
    """
}

test "whatever you type, the purses add up and rivals keep their word" (seed: u32) {
  set_time_limit(120s)
  var session = Session(Contest.draw(seed)), rng = random.stream(seed, 1)
  while not session.is_over() {
    _ = session.respond(random_line(session.contest.market, edit rng))
  }

  expect purses(session) == purses_by_news(session.contest)

  var paid = Set<Window>()
  for news in session.contest.news {
    :collected(_, window) = news.event else continue
    expect not paid.has(window)
    paid.add(window)
  }

  for news in session.contest.news {
    if news.event is :hired(_, errand, window) { expect errand.runner == :you or paid.has(window) }
  }
}
