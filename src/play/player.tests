// Starts sessions and types at them. Each topic in this folder has a file of tests, and they share
// the helpers here, in screen.tests and in checks.tests.
import random
import ../character { Character }
import ../contest { Contest }
import ../fixtures { all_windows, one_stop }
import ../market { Market }
import ../road { Window }
import ../sale { Seller, Step }
import ../session { Session }

pub fn session_on(market: Market, rivals: [Character] = []) -> Session {
  var rng = random.new(1)
  Session(Contest(market, rivals, edit rng))
}

// Leaves you on turn 3, with A1 owing you 12 from turn 6.
pub fn after_handover(last_turn: Int, places: [Int; 3], rivals: [Character] = []) -> Session {
  var session = session_on(one_stop(last_turn, [9, places[0], places[1], places[2]]), rivals)
  expect session.respond("offer a1")[0] == "Turn 0: You offered chips to A1."
  _ = session.respond("wait")
  expect session.respond("hand a1")[0] == "Turn 2: You handed a bag to A1."
  session
}

pub fn after_typing(seed: u32, lines: [Str]) -> Session {
  var session = Session(Contest.draw(seed))
  for line in lines { _ = session.respond(line) }
  session
}

// Waits until that turn, through any calls, and returns all that was printed.
pub fn wait_until(edit session: Session, turn: Int) -> List<Text> {
  var lines = List<Text>()
  while session.contest.market.turn < turn {
    lines.append(session.respond("wait {turn - session.contest.market.turn}"))
  }

  lines
}

pub fn random_window(market: Market, edit rng: random.Rng) -> Window {
  rng.choice(all_windows.filter(window => market.window_place(window) is not none)) else 0
}

// Picks a command about a window on the road, so that most of them do something.
pub fn random_line(market: Market, edit rng: random.Rng) -> Text {
  name = road.window_name(random_window(market, edit rng))
  match rng.below(12) {
    0 => "wait"
    1 => "walk {(market.place(:you) + rng.between(-6, 6)).clamp(0, 70)}"
    2 => "{Step.all[rng.below(3)].name} {name}"
    3 => "ask {name}"
    4..=6 => "hire {Seller.all[rng.between(1, 3)].name} {name} {rng.between(0, 21)}"
    7..=8 => "accept {name}"
    else => name
  }
}

pub fn purse(session: Session, seller: Seller) -> Int { session.contest.market.purse(seller) }

// Yours, Mansa's, Kofi's and Tunde's.
pub fn purses(session: Session) -> List<Int> { Seller.all.map(seller => purse(session, seller)) }

// It's turn 4, and both A2 and A1 are booked, in that order, to be handed over by turn 6.
pub fn after_two_bookings() -> Session {
  var session = after_typing(600, ["A3", "A2", "A1"])
  expect session.respond("hire tunde A2 2") == [
    "Turn 4: Tunde agreed to collect at A2 for you, for a cut of 2, if you hand it over by turn 6.",
  ]

  expect session.respond("hire kofi A1 4") == [
    "Turn 4: Kofi agreed to collect at A1 for you, for a cut of 4, if you hand it over by turn 6.",
  ]

  session
}
