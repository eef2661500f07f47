test "commands ignore case and spacing" {
  expect parse("  OFFER   b2 ") == :deal(:offer, 4)
  expect parse("collect I3") == :deal(:collect, 26)
  expect parse(each("chase b2", "B2")) == :chase(4)
  expect parse("hire {each("Kofi", "k")} a1 4") == :hire(:kofi, 0, 4)
  expect parse("walk 70") == :walk(70)
  expect parse("wait 5") == :wait(5)
  expect parse(each("", " ", "wait")) == :wait(1)
}

test "each mistake is named" {
  expect parse("hand {each("j1", "a0", "a4", "a", "a11", "é1")}") fails :bad_window
  expect parse("walk {each("-1", "71", "x", "99999999999999999999")}") fails :bad_place
  expect parse("wait {each("0", "-1", "x")}") fails :bad_turns
  expect parse("hire you a1 4") fails :bad_rival
  expect parse(each("hire", "hire kofi a1", "hire kofi a1 x")) fails :bad_hire
  expect parse(each("dance", "walk", "offer a1 a2")) fails :unknown
}
