// The table, and the chase that has to do what it says.
import random
import ../contest { Contest }
import ../fixtures { drawn_market, one_stop, open_road }
import ../plan { Spot }
import ../session { Session }
import ./checks { check_row }
import ./player { after_handover, after_typing, random_line, random_window, session_on }
import ./screen { row }

// Chases the window on a copy of the session, and says when and where each step was taken.
fn chased_way(take session: Session, name: Str, steps_left: Int) -> List<Spot> {
  var chaser = session, way = List<Spot>()
  while way.size < steps_left and chaser.respond(name) != ["You can't catch up with {name}."] {
    market = chaser.contest.market
    way.push(Spot { turn: market.turn - 1, place: market.place(:you) })
  }

  way
}

test "the board says when a bus won't stop again" {
  var session = after_typing(19, ["wait 10"])
  expect session.respond("look").join("\n") == """

    Turn 10 of 96      You 0   Mansa 8   Kofi 0   Tunde 0
                      green 4                RED 5                 RED 9
           [B 1 . 3> [A 1 2 .>                |                     |
    ____________@____M_____________________T______________K________________
    0    '    10   '    20   '    30   '    40   '    50   '    60   '    70
          Pays  Fumbles  Offer        Hand         Collect
    Bus B won't stop again; gone by t31
      B1     9        3  t11 at 14    can't catch
    """
}

test "the table says when your offer will lapse" {
  var session = session_on(one_stop(12, [9, 70, 70, 70]))
  expect session.respond("offer a1").last()
    == "  A1    12        4  done         t2 at 9      t6 at 9      hand it by t8"
}

test "a handover that you can't make leaves the Collect column empty" {
  var session = session_on(open_road([9, 70, 70, 70]))
  expect session.respond("offer a1").last()
    == "  A1    12        4  done         can't catch               hand it by t8"
}

test "the table warns of a sale that you couldn't finish alone" {
  var session = session_on(one_stop(3, [9, 70, 70, 70]))
  expect session.respond("look").last()
    == "  A1    12        4  NOW          t2 at 9      can't catch"
}

test "a chase takes each step at the first chance, if that finishes the sale" {
  var session = session_on(one_stop(12, [1, 70, 70, 70]))
  expect session.respond("look").last_items(2) == [
    "Bus A stops at 8-12 (t0-12); gone by t33",
    "  A1    12        4  t3 at 7      t5 at 9      t9 at 9",
  ]

  expect session.respond("a1")[0] == "Turn 3: You offered chips to A1."
  expect session.respond("a1")[0] == "Turn 5: You handed a bag to A1."
  expect session.respond("a1")[0] == "Turn 9: You collected 12 from A1."
}

test "a hopeless chase isn't started" {
  var session = after_handover(3, [70, 70, 70])
  expect session.respond("look").has("  A1    12        4  done         done         can't catch")
  expect session.respond("a1") == ["You can't catch up with A1."]
}

test "a chase holds back an offer until the sale can be finished" {
  var session = after_typing(42, [])
  expect row(session, "A2") == "t6 at 24     t14 at 38    t26 at 60"
  expect row(session, "A3") == "t14 at 40    t16 at 41    t27 at 61"
  expect session.respond("A3").has("Turn 14: You offered chips to A3.")
  expect session.respond("A3").has("Turn 16: You handed a bag to A3.")
  expect session.respond("A3").has("Turn 27: You collected 14 from A3.")
}

test "a chase holds back a handover until the money can be collected" {
  var session = after_typing(46, [])
  expect row(session, "A1") == "t2 at 12     t4 at 14     t7 at 18"
  expect row(session, "A2") == "t3 at 17     t10 at 29    t26 at 59"
  _ = session.respond("A2")
  expect session.contest.market.turn == 4
  expect row(session, "A2") == "done         t10 at 29    t26 at 59    hand it by t11"
  expect session.respond("A2").has("Turn 10: You handed a bag to A2.")
  expect session.respond("A2").any(line => line.starts_with("Turn 25:") and line.contains("shouts"))
  expect session.contest.market.turn == 25
  expect session.respond("A2").has("Turn 26: You collected 19 from A2.")
}

test "a sale that can't be finished is taken as far as it can go" {
  expect row(after_typing(54, []), "A2") == "t6 at 24     t14 at 38    can't catch"

  var session = after_typing(24, [])
  expect row(session, "A2") == "t1 at 11     can't catch"
  expect session.respond("A2").has("Turn 1: You offered chips to A2.")
}

test "a chase that's holding back stops when a rival gets in first" {
  var session = after_typing(31, [])
  expect row(session, "A3") == "t14 at 40    t16 at 41    t27 at 61"
  reply = session.respond("A3")
  expect reply.has("Turn 7: Mansa offered chips to A3.") and reply.has("A3 is dealing with Mansa.")
  expect session.contest.market.turn == 8
}

test "an offer is made at once, even if it leads nowhere" {
  var session = after_typing(42, ["wait"])
  expect session.respond("offer A3").has("Turn 1: You offered chips to A3.")
  expect row(session, "A3") == "done         can't catch               hand it by t9"
}

test "the help says that a sale you can't catch may be made with another offer" {
  var session = after_typing(1, ["wait 21", "offer C2"])
  expect row(session, "C2") == "done         can't catch               hand it by t29"
  expect session.respond("C2") == ["You can't catch up with C2."]
  for line in ["walk 28", "C2", "C2"] { _ = session.respond(line) }
  expect session.respond("C2").has("Turn 39: You collected 8 from C2.")

  help = session.respond("help")[0].replace("\n", " ")
  expect help.contains("While your offer stands, the table and a chase go by that offer.")
  expect help.contains("you can let the offer lapse and make another")
}

test "under each heading, the table has just what a chase then does" (seed: u32) {
  set_time_limit(120s)

  // There are no rivals, so nobody gets in first.
  var session = session_on(drawn_market(seed)), rng = random.stream(seed, 1)
  while not session.is_over() and session.contest.market.turn < 30 {
    for (name, line) in screen.table_in(session.respond("look")) {
      done = line.count("done")
      way = chased_way(session, name, 3 - done)
      expect screen.cells(line) == screen.cells_for(done, way, session.contest.market.turn)
    }

    _ = session.respond(random_line(session.contest.market, edit rng))
  }
}

test "the table shows the best of all the ways through a sale" (seed: u32) {
  set_time_limit(120s)
  var session = Session(Contest.draw(seed)), rng = random.stream(seed, 1)
  while not session.is_over() {
    market = copy session.contest.market
    window = random_window(market, edit rng)
    check_row(session, window)
    _ = session.respond(random_line(market, edit rng))
  }
}
