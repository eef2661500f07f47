import ./fixtures { one_stop, open_road }

fn collection(from: Int) -> Visit { Visit { step: :collect, from } }

test "a moving bus can be met from ahead, but not caught from behind" {
  market = open_road([6, 30, 70, 0])
  expect chase(market, :you, 0, collection(0)) is none
  expect chase(market, :mansa, 0, collection(0)) == Spot { turn: 5, place: 24 }
  expect chase(market, :kofi, 0, collection(20)) == Spot { turn: 20, place: 69 }
  expect chase(market, :kofi, 0, collection(21)) is none
}

test "a red light lets you catch up" {
  expect chase(one_stop(4, [0, 0, 0, 0]), :you, 0, collection(0)) == Spot { turn: 4, place: 8 }
  expect chase(one_stop(3, [0, 0, 0, 0]), :you, 0, collection(0)) is none
}
