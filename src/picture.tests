import ./fixtures { drawn_market, open_road }

test "the picture shows whose window it is, and hides nobody" {
  var market = open_road([8, 8, 70, 0])
  expect draw(market)[1..4] == [
    "     [A 1 . .>",
    "T_______@_____________________________________________________________K",
    "        M",
  ]

  market.deal(:mansa, :offer, 0)
  expect draw(market)[1] == "     [A m . .>"
}

test "the picture fits a narrow terminal all day" (seed: u32) {
  var market = drawn_market(seed)
  while not market.is_closed() {
    expect draw(market).all(line => line.size < 80)
    market.end_turn()
  }
}
