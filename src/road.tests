fn road_for(seed: u32) -> Road {
  var rng = random.new(seed)
  Road(edit rng)
}

test "buses creep forward, keep apart and never run a red light" (seed: u32) {
  road = road_for(seed)
  for turn in 1..road.closing_turn() {
    before = road.timetable[turn - 1]
    after = road.timetable[turn]
    for bus in 0..bus_count {
      expect 0 <= after[bus] - before[bus] <= 3
      if bus > 0 { expect after[bus - 1] - after[bus] > bus_length }
      for light in road.lights {
        if before[bus] < light.place <= after[bus] { expect not light.is_red(turn - 1) }
      }
    }
  }
}

test "every window comes by, and has gone before closing" (seed: u32, window: Window) {
  road = road_for(seed)
  places = List.filled_by(road.closing_turn(), turn => road.window_place(window, turn))
  expect places.any(place => place is not none)
  expect road.window_place(window, road.closing_turn()) is none
}

test "a light counts down to its next change" (light: Light, turn: u8) {
  wait = light.turns_until_change(turn)
  for later in 0..wait { expect light.is_red(Int(turn) + later) == light.is_red(turn) }
  expect light.is_red(Int(turn) + wait) != light.is_red(turn)
}

test "a window is within reach from one pace away, and only while it's there" {
  road = road_for(1)
  expect road.window_place(0, 0) == 5
  place = each(0..=road_end)
  expect road.is_within_reach(place, 0, 0) == (4 <= place <= 6)
  expect not road.is_within_reach(5, 0, 1)
}
