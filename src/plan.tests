import ./fixtures { drawn_market, one_stop, open_road }

fn collection(from: Int) -> Visit { Visit { step: :collect, from } }

test "a moving bus can be met from ahead, but not caught from behind" {
  market = open_road([6, 30, 70, 0])
  expect earliest_meeting(market, :you, 0, collection(0)) is none
  expect earliest_meeting(market, :mansa, 0, collection(0)) == Spot { turn: 5, place: 24 }
  expect earliest_meeting(market, :kofi, 0, collection(20)) == Spot { turn: 20, place: 69 }
  expect earliest_meeting(market, :kofi, 0, collection(21)) is none
}

test "a red light lets you catch up" {
  expect earliest_meeting(one_stop(4, [0, 0, 0, 0]), :you, 0, collection(0))
    == Spot { turn: 4, place: 8 }
  expect earliest_meeting(one_stop(3, [0, 0, 0, 0]), :you, 0, collection(0)) is none
}

test "a plan stays walkable, and keeps its stops, as visits are added" (
  seed: u32,
  start: Place,
  wishes: List<(Window, u8)>,
) {
  road = drawn_market(seed).road
  var plan = Plan()
  for (window, from) in wishes {
    before = copy plan.stops
    turn = plan.fit(road, Spot { turn: 0, place: start }, window, collection(from))
    expect plan.stops.size == before.size + if turn is none { 0 } else { 1 }
    expect before.all(stop => plan.stops.has(stop))
  }

  var free_at = 0, place = start
  for stop in plan.stops {
    expect (stop.spot.place - place).abs() <= 2 * (stop.spot.turn - free_at)
    expect road.is_within_reach(stop.spot.place, stop.window, stop.spot.turn)
    free_at = stop.spot.turn + 1
    place = stop.spot.place
  }
}
