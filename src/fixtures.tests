import random
import ./market { Market }
import ./road { Light, Place, Road, Window, window_count }
import ./sale { Passenger }

pub fn drawn_market(seed: u32) -> Market {
  var rng = random.new(seed)
  Market.draw(edit rng)
}

pub const all_windows = List.filled_by(window_count, window => Window(window))

pub const usual = Passenger { price: 12, hungry_at: 0, fumbling: 4 }
pub const asleep = Passenger { ..usual, hungry_at: 1000 }

// The riders sit at A1, A2 and A3, and nobody else gets hungry.
fn one_bus(lights: List<Light>, places: [Place; 4], riders: [Passenger]) -> Market {
  traffic = Road.with_traffic(lights, [13, -100, -110, -120, -130, -140, -150, -160, -170])
  var passengers = [asleep; window_count]
  for window, rider in riders { passengers[window] = rider }
  Market(traffic, passengers, places)
}

// A1 is at 8 + 3 * turn, until it leaves after turn 20.
pub fn open_road(places: [Place; 4]) -> Market { one_bus([], places, [usual]) }

// A1 stands at 8 until `last_turn`, and then drives off for good.
pub fn one_stop(last_turn: Int, places: [Place; 4], riders: [Passenger] = [usual]) -> Market {
  one_bus([Light { place: 14, red: last_turn + 1, green: 20, head_start: 1 }], places, riders)
}
