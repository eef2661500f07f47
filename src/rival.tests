// Helpers for the tests of each part, in rival/.

fn new_rival(character: Character) -> Rival {
  Rival {
    character,
    plan: Plan(),
    give: [2; window_count],
    offended_over: Set(),
    last_named: Map(),
  }
}

fn play_out(edit rival: Rival, edit market: Market) -> List<Int> {
  var dealt_on = List<Int>()
  while not market.is_closed() {
    if rival.take_turn(edit market) is not none { dealt_on.push(market.turn) }
    market.end_turn()
  }

  dealt_on
}
