import ./fixtures { one_stop, usual }
import ./sale { Booking, Errand }

// It's turn 4, and you're at 11, a turn's walk from A1. A3 won't take its bag until turn 5.
fn three_bookings(deadlines: [Int]) -> Market {
  var market = one_stop(12, [9, 70, 70, 70], [usual, usual, usual])
  for window in 0..2 {
    market.deal(:you, :offer, window)
    market.end_turn()
  }

  market.walk(:you, 11)
  market.end_turn()
  market.deal(:you, :offer, 2)
  market.end_turn()
  for window, deadline in deadlines {
    market.book(window, Booking { errand: Errand { runner: :kofi, cut: 4 }, deadline })
  }

  market
}

test "of the promises that clash, the first in the table is named" {
  expect first_clash(three_bookings([5, 5, 5]), 0) == 1
  expect first_clash(three_bookings([6, 5, 5]), 0) == 2
  expect first_clash(three_bookings([7, 5, 5]), 0) is none
}

test "a booking that you're already too late for clashes with nothing" {
  expect first_clash(three_bookings([4, 5, 5]), each(0..3)) is none
}

test "only pairs are checked, so three promises may be too many" {
  expect first_clash(three_bookings([6, 5, 7]), each(0..3)) is none
}
