import random
import ./market { Market }
import ./road { Place, Road, window_count }
import ./sale { Passenger }

pub fn drawn_market(seed: u32) -> Market {
  var rng = random.new(seed)
  Market.draw(edit rng)
}

// A road with no lights, so window 0 is at 8 + 3 * turn until it leaves after turn 20. Its
// passenger pays 12 and fumbles for 4 turns, and nobody else gets hungry.
pub fn open_road(places: [Place; 4]) -> Market {
  traffic = Road.with_traffic([], [13, -100, -110, -120, -130, -140, -150, -160, -170])
  var passengers = [Passenger { price: 12, hungry_at: 1000, fumbling: 4 }; window_count]
  passengers[0].hungry_at = 0
  Market(traffic, passengers, places)
}
