// The road, its lights and its buses. Sellers can't affect the traffic, so the whole day's
// timetable is worked out at the start, and every forecast that's made from it is exact.
import random

pub const road_end = 70
pub const bus_count = 9
pub const windows_per_bus = 3
pub const window_count = bus_count * windows_per_bus
pub const bus_length = 9
pub const bus_speed = 3  // paces in a turn
pub const reach = 1      // paces between a seller and a window

const light_places = [20, 42, 64]

// Paces from the start of the road.
pub type Place = Int where 0 <= it <= road_end
pub type Bus = Int where 0 <= it < bus_count

// Windows are numbered bus by bus, and from the back of each, which is left to right on the screen.
pub type Window = Int where 0 <= it < window_count

type Phase = Int where 1 <= it <= 20

// A light is red for `red` turns and then green for `green`. Buses stop just before its place.
pub data Light { place: Place, red: Phase, green: Phase, head_start: Phase }

spec fn Light.shows_red(self, turn: Int) -> Bool { (turn + @head_start) % (@red + @green) < @red }

pub fn Light.is_red(self, turn: Size) -> Bool {
  claim result == @shows_red(turn)

  (turn + @head_start).floor_mod(@red + @green) < @red
}

pub fn Light.turns_until_change(self, turn: Size) -> Int {
  elapsed = (turn + @head_start).floor_mod(@red + @green)
  if elapsed < @red { @red - elapsed } else { @red + @green - elapsed }
}

// Where the front of each bus is. It's negative for a bus that hasn't reached the road.
type Fronts = [Int; bus_count]

pub type Road { pub readonly lights: List<Light>, timetable: List<Fronts> }
  claim every turn, fronts in @timetable { are_apart(fronts) and are_bounded(fronts, turn) }
  claim every turn in 1..@timetable.size {
    is_fair_drive(@timetable[turn - 1], @timetable[turn], @lights, turn - 1)
  }

  // The day doesn't end until the last bus is leaving.
  claim @timetable.last() is some(fronts) and fronts[bus_count - 1] >= 76

// The buses are in order, with at least a pace between one's back and the next one's front.
spec fn are_apart(fronts: Fronts) -> Bool {
  every bus in 1..bus_count { fronts[bus - 1] - fronts[bus] >= 10 }
}

// Buses start short of the first light, and not so far back that a position could overflow.
spec fn are_bounded(fronts: Fronts, turn: Int) -> Bool {
  every bus in 0..bus_count { -1000 <= fronts[bus] < 20 + 3 * turn }
}

// No bus goes backward, drives more than 3 paces, or reaches a light that's red.
spec fn is_fair_drive(was: Fronts, now: Fronts, lights: [Light], turn: Int) -> Bool {
  every bus in 0..bus_count {
    0 <= now[bus] - was[bus] <= 3 and every light in lights {
      if was[bus] < light.place <= now[bus] { not light.shows_red(turn) }
    }
  }
}

pub fn Road.new(edit rng: random.Rng) -> Road {
  var lights = List<Light>()
  for place in light_places {
    red = rng.between(7, 12)
    green = rng.between(5, 8)
    lights.push(Light { place, red, green, head_start: rng.between(1, red + green) })
  }

  var fronts: Fronts = [0; bus_count], front = bus_length + 1
  for bus in 0..bus_count {
    fronts[bus] = front
    front -= rng.between(bus_length + 1, 4 * bus_length)
  }

  Road.with_traffic(lights, fronts)
}

// Drives the buses from where they start until the last one has left.
pub fn Road.with_traffic(take lights: List<Light>, start: Fronts) -> Road {
  proved require are_apart(start) and are_bounded(start, 0)

  var timetable = List<Fronts>(), fronts = start
  while fronts[bus_count - 1] - bus_length < road_end {
    invariant if timetable.last() is some(last) {
      is_fair_drive(last, fronts, lights, timetable.size - 1)
    }

    next = creep(fronts, lights, timetable.size)
    timetable.push(fronts)
    fronts = next
  }

  Road { lights, timetable }
}

// Moves each bus as far as its speed, the bus ahead and the red lights allow.
fn creep(fronts: Fronts, lights: [Light], turn: Size) -> Fronts {
  proved require are_apart(fronts) and are_bounded(fronts, turn)
  claim are_apart(result) and is_fair_drive(fronts, result, lights, turn)

  var next = fronts
  for bus, front in fronts {
    var limit = front + bus_speed
    if bus > 0 { limit = min(limit, next[bus - 1] - bus_length - 1) }
    for light in lights {
      if front < light.place and light.is_red(turn) { limit = min(limit, light.place - 1) }
    }

    next[bus] = limit
  }

  next
}

// Turns count from 0, and on this one every bus has gone.
pub fn Road.closing_turn(self) -> Size { @timetable.size }

pub fn Road.front(self, bus: Bus, turn: Int) -> Int? {
  claim if result is some(front) { -1000 <= front <= 1 << 50 }

  (try @timetable.get(turn))[bus]
}

pub fn bus_of(window: Window) -> Bus { window / windows_per_bus }

pub fn bus_name(bus: Bus) -> Char { Char(u8('A' + bus)) }

pub fn seat_number(window: Window) -> Int { window % windows_per_bus + 1 }

// Such as "B2".
pub fn window_name(window: Window) -> Text { "{bus_name(bus_of(window))}{seat_number(window)}" }

pub fn paces_behind_front(window: Window) -> Int { 5 - 2 * (window % windows_per_bus) }

// Returns none if the window hasn't reached the road by that turn, or has left it.
pub fn Road.window_place(self, window: Window, turn: Int) -> Place? {
  // A bus's three windows are 5, 3 and 1 paces behind its front.
  claim if @timetable.get(turn) is some(fronts) {
    at = fronts[window / 3] - [5, 3, 1][window % 3]
    if 0 <= at <= 70 { result is some(place) and place == at } else { result is none }
  } else {
    result is none
  }

  Place.of((try @front(bus_of(window), turn)) - paces_behind_front(window))
}

// The window has passed the end of the road, so it's gone for good.
pub fn Road.has_left(self, window: Window, turn: Int) -> Bool {
  claim every later: Int {
    if result and later >= turn { @window_place(window, later) is none }
  } by {
    if 0 <= turn <= later < @timetable.size { bus_moves_on(self, bus_of(window), turn, later) }
  }

  @front(bus_of(window), turn) is some(front) and front - paces_behind_front(window) > road_end
}

pub fn Road.is_within_reach(self, place: Place, window: Window, turn: Int) -> Bool {
  claim result == (@window_place(window, turn) is some(at) and at - 1 <= place <= at + 1)

  @window_place(window, turn) is some(at) and (at - place).abs() <= reach
}

// A window never moves back up the road.
pub proof fn window_moves_on(road: Road, window: Window, earlier: Int, later: Int) {
  require earlier <= later
  claim if road.window_place(window, earlier) is some(was)
      and road.window_place(window, later) is some(now) {
    was <= now
  }

  if 0 <= earlier and later < road.timetable.size {
    bus_moves_on(road, bus_of(window), earlier, later)
  }
}

proof fn bus_moves_on(road: Road, bus: Bus, earlier: Int, later: Int) {
  require 0 <= earlier <= later < road.timetable.size
  claim road.timetable[earlier][bus] <= road.timetable[later][bus]
  decreases later - earlier

  if earlier < later { bus_moves_on(road, bus, earlier, later - 1) }
}
