const leader = Situation {
  price: 20,
  detour: 12,
  greed: 75,
  give: 1,
  is_stranded: false,
  is_offended: false,
  is_leading: true,
}

test "the terms for a bag that pays 12" {
  easy = Situation {
    price: 12,
    detour: 12,
    greed: 75,
    give: 1,
    is_stranded: false,
    is_offended: false,
    is_leading: false,
  }

  expect terms(easy) == Terms { asking: 3, floor: 2 }
  expect terms(Situation { ..easy, detour: 100 }) == Terms { asking: 4, floor: 3 }
  expect terms(Situation { ..easy, is_offended: true }) == Terms { asking: 4, floor: 4 }
  expect terms(Situation { ..easy, is_stranded: true }) == Terms { asking: 9, floor: 9 }
}

test "a leader is asked for 3 coins more, and offence still adds its coin" {
  expect terms(Situation { ..leader, is_leading: false }) == Terms { asking: 4, floor: 3 }
  expect terms(leader) == Terms { asking: 7, floor: 6 }
  expect terms(Situation { ..leader, is_offended: true }) == Terms { asking: 8, floor: 8 }

  hard = Situation { ..leader, is_stranded: true }
  expect terms(hard) == Terms { asking: 18, floor: 18 }
  expect terms(Situation { ..hard, is_offended: true }) == Terms { asking: 19, floor: 19 }
}

test "a rival who would have settled for 1 coin wants 4 from a leader" {
  expect terms(Situation { ..leader, price: 8, detour: 0, give: 3 })
    == Terms { asking: 5, floor: 4 }
}

test "a leader's hard price stops short of the whole price" {
  hard = Situation { ..leader, price: 12, is_stranded: true, is_offended: each(false, true) }
  expect terms(hard) == Terms { asking: 11, floor: 11 }
}

test "a leader's friendly price stops short of the hard one" {
  cheap = Situation { ..leader, price: 8 }
  expect terms(cheap) == Terms { asking: 6, floor: 5 }

  offended = Situation { ..cheap, is_offended: true }
  expect terms(offended) == Terms { asking: 6, floor: 6 }
  expect terms(Situation { ..offended, is_stranded: true }) == Terms { asking: 7, floor: 7 }
}
