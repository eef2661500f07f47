// Draws the road, with one column for each pace.
import ./market { Market }
import ./road { Bus, Window, bus_count, bus_length, road_end, window_count }
import ./sale { Seller }

// One line of the picture. Whatever is drawn beyond the ends of the road is out of sight.
type Strip { cells: [Char; road_end + 1] }

fn Strip.new(fill: Char) -> Strip { Strip { cells: [fill; road_end + 1] } }

fn Strip.draw(edit self, from: Int, text: Str) {
  proved require from <= 1 << 50

  for offset, char in text.char_list() {
    if 0 <= from + offset <= road_end { @cells[from + offset] = char }
  }
}

fn Strip.line(self) -> Text {
  var line = ""
  for char in @cells { line.push_char(char) }
  line.trim_end()
}

pub fn draw(market: Market) -> List<Text> {
  [signals(market), traffic(market)] + curb(market) + [ruler]
}

const ruler = "0    '    10   '    20   '    30   '    40   '    50   '    60   '    70"

fn signals(market: Market) -> Text {
  var strip = Strip(' ')
  for light in market.road.lights {
    color = if light.is_red(market.turn) { "RED" } else { "green" }
    strip.draw(light.place - color.size / 2, "{color} {light.turns_until_change(market.turn)}")
  }

  strip.line()
}

fn traffic(market: Market) -> Text {
  var strip = Strip(' ')
  for light in market.road.lights {
    strip.draw(light.place, if light.is_red(market.turn) { "|" } else { ":" })
  }

  for bus in 0..bus_count {
    if market.road.front(bus, market.turn) is some(front) {
      strip.draw(front - bus_length + 1, "[{road.bus_name(bus)}      >")
    }
  }

  for window in 0..window_count {
    if market.road.window_place(window, market.turn) is some(place) {
      strip.draw(place, window_mark(market, window))
    }
  }

  strip.line()
}

// A window shows its number if you have business there, and a rival's initial if they do.
fn window_mark(market: Market, window: Window) -> Text {
  _ = market.sales[window].next_visit(:you, market.turn) catch refusal {
    return if refusal is :taken(rival) { "{rival.mark.lower_ascii()}" } else { "." }
  }

  "{road.seat_number(window)}"
}

// Sellers who stand in the same place get a line each, so that nobody is hidden.
fn curb(market: Market) -> List<Text> {
  var strips: List<Strip> = [Strip('_')]
  for index, seller in Seller.all {
    place = market.place(seller)
    row = market.places[..index].count(other => other == place)
    if row == strips.size { strips.push(Strip(' ')) }
    strips[row].draw(place, "{seller.mark}")
  }

  strips.map(strip => strip.line())
}
