fn new_sale() -> Sale { Sale(Passenger { price: 12, hungry_at: 5, fumbling: 4 }) }

test "a sale is an offer, a handover and a collection" {
  var sale = new_sale()
  expect sale.advance(:you, :offer, 4) fails :not_hungry
  expect sale.advance(:you, :hand, 5) fails :wrong_step(:offer)
  sale.advance(:you, :offer, 5)

  expect sale.advance(:you, :hand, 6) fails :too_early(7)
  expect sale.advance(:you, :collect, 7) fails :wrong_step(:hand)
  sale.advance(:you, :hand, 7)
  expect sale.profit(:you) == -3

  expect sale.advance(:you, :collect, 10) fails :too_early(11)
  expect sale.advance(:kofi, :collect, 11) fails :taken(:you)
  sale.advance(:you, :collect, 11)
  expect sale.advance(:you, each(Step.all), 12) fails :already_paid
  expect Seller.all.map(seller => sale.profit(seller)) == [9, 0, 0, 0]
}

test "an offer keeps others away for eight turns, and then lapses" {
  var sale = new_sale()
  sale.advance(:you, :offer, 5)
  expect sale.advance(:kofi, each(Step.all), 13) fails :taken(:you)
  expect sale.next_visit(:you, 13).step == :hand
  expect sale.advance(:you, :hand, 14) fails :wrong_step(:offer)
  sale.advance(:kofi, :offer, 14)
}

test "only the runner can collect, and is paid only then" {
  var sale = new_sale()
  errand = Errand { runner: :kofi, cut: 5 }
  sale.advance(:you, :offer, 5)
  expect sale.delegate(:you, errand) fails :not_your_bag
  sale.advance(:you, :hand, 7)

  expect sale.delegate(:tunde, errand) fails :not_your_bag
  expect sale.delegate(:you, Errand { runner: :you, cut: 5 }) fails :own_runner
  expect sale.delegate(:you, Errand { runner: :kofi, cut: each(-1, 0, 13) }) fails :bad_cut
  sale.delegate(:you, errand)
  expect sale.delegate(:you, Errand { runner: :tunde, cut: 1 }) fails :already_agreed(_)
  expect sale.delegate(:kofi, Errand { runner: :tunde, cut: 1 }) fails :not_your_bag
  expect Seller.all.map(seller => sale.profit(seller)) == [-3, 0, 0, 0]

  expect sale.advance(:you, :collect, 11) fails :taken(:kofi)
  sale.advance(:kofi, :collect, 11)
  expect Seller.all.map(seller => sale.profit(seller)) == [4, 0, 5, 0]
}

const kofi_by_9 = Booking { errand: Errand { runner: :kofi, cut: 5 }, deadline: 9 }

fn booked_sale() -> Sale {
  var sale = new_sale()
  sale.advance(:you, :offer, 5)
  sale.book(kofi_by_9, 6)
  sale
}

fn Sale.profits(self) -> List<Int> { Seller.all.map(seller => Int(@profit(seller))) }

test "a booking needs a standing offer of yours, and a window has one at a time" {
  var sale = new_sale()
  expect sale.book(kofi_by_9, 5) fails :no_offer
  sale.advance(:tunde, :offer, 5)
  expect sale.book(kofi_by_9, 6) fails :no_offer

  sale.advance(:you, :offer, 14)
  sale.check_booking(kofi_by_9.errand, 22)
  expect sale.check_booking(kofi_by_9.errand, 23) fails :no_offer
  expect sale.check_booking(Errand { runner: :you, cut: 5 }, 15) fails :own_runner
  expect sale.check_booking(Errand { runner: :kofi, cut: each(-1, 0, 13) }, 15) fails :bad_cut
  expect booked_sale().check_booking(kofi_by_9.errand, 6) fails :already_agreed(_)
}

test "a handover turns a booking into an errand" {
  var sale = booked_sale()
  expect sale.profits() == [0, 0, 0, 0]
  expect sale.advance(:you, :hand, 6) fails :too_early(7)
  sale.advance(:you, :hand, each(7..=9))
  expect sale.booking is none and sale.profits() == [-3, 0, 0, 0]

  expect sale.advance(:you, :collect, 13) fails :taken(:kofi)
  sale.advance(:kofi, :collect, 13)
  expect sale.profits() == [4, 0, 5, 0]
}

test "a forfeit stays paid, whoever sells there afterward" {
  var sale = booked_sale()
  sale.forfeit()
  expect sale.booking is none and sale.profits() == [-5, 0, 5, 0]

  sale.book(Booking { errand: Errand { runner: :kofi, cut: 12 }, deadline: 13 }, 10)
  sale.forfeit()
  sale.advance(:tunde, :offer, 14)
  sale.advance(:tunde, :hand, 16)
  sale.advance(:tunde, :collect, 20)
  expect sale.profits() == [-17, 0, 17, 9]
}
