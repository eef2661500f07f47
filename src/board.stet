// What you see before each move: the purses, the road, and what you could do at each window.
import ./call { Call }
import ./contest { Contest }
import ./course { Course }
import ./market { Market }
import ./picture
import ./plan { Spot }
import ./road { Bus, Window, bus_count, road_end, window_name, windows_per_bus }
import ./sale { Booking, Errand, Sale, Seller, Step }

pub fn draw(contest: Contest) -> List<Text> {
  market = contest.market
  purses = Seller.all.map(seller => "{seller.title} {market.purse(seller)}").join("   ")
  var lines: List<Text> = ["", "Turn {market.turn} of {market.road.closing_turn()}      {purses}"]
  lines.append(picture.draw(market))
  var table = List<Text>()
  for bus in 0..bus_count {
    rows = List
      .filled_by(windows_per_bus, seat => bus * windows_per_bus + seat)
      .filter_map(window => window_row(market, window))
    if not rows.is_empty() { table.append([forecast(market, bus)] + rows) }
  }

  if not table.is_empty() { lines.append([heading] + table) }
  lines + contest.calls.map(call => call_row(market, call))
}

fn call_row(market: Market, call: Call) -> Text {
  proved require call.is_honest(market)

  name = window_name(call.window)
  bag = market.sales[call.window].bag() else panic("a call is for a bag")
  meeting = plan.earliest_meeting(market, :you, call.window, bag.collection())
    else panic("you're only called if you can catch up")
  "Type accept {name} to earn {call.cut} from {call.seller.title}. You could collect on turn {meeting.turn}, at {meeting.place}."
}

// Says where and when a bus's windows will stand still, and when the last of them will have gone.
fn forecast(market: Market, bus: Bus) -> Text {
  fronts = List.filled_by(market.road.closing_turn() - market.turn, ahead => {
    market.road.front(bus, market.turn + ahead) else panic("the timetable runs until closing")
  })

  var stops = List<Text>(), turn = market.turn
  runs = fronts.chunks_by(front => front)
  for at, run in runs {
    invariant turn == market.turn + runs[..at].sum(each => each.size)

    rear = run[0] - road.paces_behind_front(0)
    if rear > road_end { break }
    if run.size > 1 {
      foremost = run[0] - road.paces_behind_front(windows_per_bus - 1)
      stops.push("{max(rear, 0)}-{foremost} (t{turn}-{turn + run.size - 1})")
    }

    turn += run.size
  }

  stopping = if stops.is_empty() { "won't stop again" } else { "stops at {stops.join(", ")}" }
  "Bus {road.bus_name(bus)} {stopping}; gone by t{turn}"
}

const heading = "      Pays  Fumbles  Offer        Hand         Collect"

// A window gets a row if you have a sale there, or can get there to start one.
fn window_row(market: Market, window: Window) -> Text? {
  _ = try market.window_place(window)
  sale = market.sales[window]
  cells = try step_cells(market, window)
  price = "{sale.passenger.price}".pad_start(4)
  fumbling = "{sale.passenger.fumbling}".pad_start(7)
  "  {window_name(window)}  {price}  {fumbling}  {cells.map(cell => cell.pad_end(13)).join("").trim_end()}"
}

// The row from the Offer column on. Once a runner has your errand, you have no course there.
fn step_cells(market: Market, window: Window) -> List<Text>? {
  sale = market.sales[window]
  if sale.stage is :owing(bag) and bag.seller == :you and bag.errand is some(errand) {
    return ["done", "done", runner_cell(errand)]
  }

  route = Course.choose(market, window) catch _ { return none }
  if route.visit.step == :offer and route.spots.is_empty() { return none }
  var cells = course_cells(market, route)
  if note(sale, route) is some(text) { cells.push(text) }
  cells
}

// A cell for each of the three steps.
fn course_cells(market: Market, route: Course) -> List<Text> {
  var cells = List<Text>()
  cells.reserve(Step.all.size + 1)  // The row may get a note too.
  cells.grow_to(Int(route.visit.step), "done")
  for spot in route.spots { cells.push(spot_cell(market, spot)) }
  if cells.size < Step.all.size {
    cells.push(route.booking.map(booking_cell) else "can't catch")
  }

  cells.grow_to(Step.all.size, "")
  cells
}

// What goes after the last column. A booking that you can keep has its own deadline, so it needs
// none.
fn note(sale: Sale, route: Course) -> Text? {
  match route.visit.step {
    :offer => none
    :hand if route.booking is not none => none
    :hand => {
      missed = sale.booking.map(booking => "; too late for {booking.errand.runner.title}") else ""
      "hand it by t{route.visit.until}{missed}"
    }
    :collect => "your cut is {try sale.bag()?.errand?.cut}"
  }
}

fn spot_cell(market: Market, spot: Spot) -> Text {
  if spot.turn == market.turn { "NOW" } else { "t{spot.turn} at {spot.place}" }
}

fn runner_cell(errand: Errand) -> Text { "{errand.runner.title} will, for {errand.cut}" }

fn booking_cell(booking: Booking) -> Text {
  "{runner_cell(booking.errand)}, if handed by t{booking.deadline}"
}
