fn new_sale() -> Sale { Sale(Passenger { price: 12, hungry_at: 5, fumbling: 4 }) }

test "a sale is an offer, a handover and a collection" {
  var sale = new_sale()
  expect sale.advance(:you, :offer, 4) fails :not_hungry
  expect sale.advance(:you, :hand, 5) fails :wrong_step(:offer)
  sale.advance(:you, :offer, 5)

  expect sale.advance(:you, :hand, 6) fails :too_early(7)
  expect sale.advance(:you, :collect, 7) fails :wrong_step(:hand)
  sale.advance(:you, :hand, 7)
  expect sale.profit(:you) == -3

  expect sale.advance(:you, :collect, 10) fails :too_early(11)
  expect sale.advance(:kofi, :collect, 11) fails :taken(:you)
  sale.advance(:you, :collect, 11)
  expect sale.advance(:you, each(Step.all), 12) fails :already_paid
  expect Seller.all.map(seller => sale.profit(seller)) == [9, 0, 0, 0]
}

test "an offer keeps others away for eight turns, and then lapses" {
  var sale = new_sale()
  sale.advance(:you, :offer, 5)
  expect sale.advance(:kofi, each(Step.all), 13) fails :taken(:you)
  expect sale.next_visit(:you, 13).step == :hand
  expect sale.advance(:you, :hand, 14) fails :wrong_step(:offer)
  sale.advance(:kofi, :offer, 14)
}
