import random
import ./fixtures { drawn_market, usual }
import ./market { jump_to, put_sale }
import ./road { window_count }
import ./sale { Sale, Step }

fn job_at(market: Market, window: Window) -> Job? {
  Job.yours(market, window) catch _ { none }
}

test "the job that a rival quotes for doesn't depend on anyone's purse" (seed: u32) {
  var market = drawn_market(seed), rng = random.stream(seed, 1)
  jump_to(edit market, rng.below(market.road.closing_turn()), rng.between(0, 70))

  // Someone has been paid for a bag at the last window.
  var richer = copy market, paid = Sale(usual)
  seller = each(Seller.all)
  for at, step in Step.all { paid.advance(seller, step, at * 4) }
  put_sale(edit richer, window_count - 1, paid)
  expect richer.purse(seller) == 9

  for window in 0..window_count - 1 { expect job_at(richer, window) == job_at(market, window) }
}
