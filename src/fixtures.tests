import random
import ./market { Market }
import ./road { Light, Place, Road, window_count }
import ./sale { Passenger }

pub fn drawn_market(seed: u32) -> Market {
  var rng = random.new(seed)
  Market.draw(edit rng)
}

// The passenger at A1 pays 12 and fumbles for 4 turns, and nobody else gets hungry.
fn one_passenger(lights: List<Light>, places: [Place; 4]) -> Market {
  traffic = Road.with_traffic(lights, [13, -100, -110, -120, -130, -140, -150, -160, -170])
  var passengers = [Passenger { price: 12, hungry_at: 1000, fumbling: 4 }; window_count]
  passengers[0].hungry_at = 0
  Market(traffic, passengers, places)
}

// A1 is at 8 + 3 * turn, until it leaves after turn 20.
pub fn open_road(places: [Place; 4]) -> Market { one_passenger([], places) }

// A1 stands at 8 until `last_turn`, and then drives off for good.
pub fn one_stop(last_turn: Int, places: [Place; 4]) -> Market {
  one_passenger([Light { place: 14, red: last_turn + 1, green: 20, head_start: 1 }], places)
}
