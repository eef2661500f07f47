fn new_sale() -> Sale { Sale(Passenger { price: 12, hungry_at: 5, fumbling: 4 }) }

test "a sale is an offer, a handover and a collection" {
  var sale = new_sale()
  expect sale.advance(:you, :offer, 4) fails :not_hungry
  expect sale.advance(:you, :hand, 5) fails :wrong_step(:offer)
  sale.advance(:you, :offer, 5)

  expect sale.advance(:you, :hand, 6) fails :too_early(7)
  expect sale.advance(:you, :collect, 7) fails :wrong_step(:hand)
  sale.advance(:you, :hand, 7)
  expect sale.profit(:you) == -3

  expect sale.advance(:you, :collect, 10) fails :too_early(11)
  expect sale.advance(:kofi, :collect, 11) fails :taken(:you)
  sale.advance(:you, :collect, 11)
  expect sale.advance(:you, each(Step.all), 12) fails :already_paid
  expect Seller.all.map(seller => sale.profit(seller)) == [9, 0, 0, 0]
}

test "an offer keeps others away for eight turns, and then lapses" {
  var sale = new_sale()
  sale.advance(:you, :offer, 5)
  expect sale.advance(:kofi, each(Step.all), 13) fails :taken(:you)
  expect sale.next_visit(:you, 13).step == :hand
  expect sale.advance(:you, :hand, 14) fails :wrong_step(:offer)
  sale.advance(:kofi, :offer, 14)
}

test "only the runner can collect, and is paid only then" {
  var sale = new_sale()
  errand = Errand { runner: :kofi, cut: 5 }
  sale.advance(:you, :offer, 5)
  expect sale.delegate(:you, errand) fails :not_your_bag
  sale.advance(:you, :hand, 7)

  expect sale.delegate(:tunde, errand) fails :not_your_bag
  expect sale.delegate(:you, Errand { runner: :you, cut: 5 }) fails :own_runner
  expect sale.delegate(:you, Errand { runner: :kofi, cut: each(-1, 0, 13) }) fails :bad_cut
  sale.delegate(:you, errand)
  expect sale.delegate(:you, Errand { runner: :tunde, cut: 1 }) fails :already_agreed(_)
  expect sale.delegate(:kofi, Errand { runner: :tunde, cut: 1 }) fails :not_your_bag
  expect Seller.all.map(seller => sale.profit(seller)) == [-3, 0, 0, 0]

  expect sale.advance(:you, :collect, 11) fails :taken(:kofi)
  sale.advance(:kofi, :collect, 11)
  expect Seller.all.map(seller => sale.profit(seller)) == [4, 0, 5, 0]
}
