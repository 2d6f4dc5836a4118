test "the fifth measure seals a dish, and can decide it either way" {
  even = Pool { ink: 2, water: 2 }
  expect not even.is_sealed() and even.leader() is none
  for side in Side.all {
    expect even.poured(side).is_sealed() and even.poured(side).leader() == side
  }
}

test "a mix is weighed by volume, and isn't the average of two shades" {
  mixed = Pool { ink: 1, water: 0 }.mixed(Pool { ink: 1, water: 3 })
  expect mixed.shade().written() == "2/5" and mixed.leader() == Side.clear
  expect mixed.room() == 5
}

test "one measure in ninety-five decides a pool" {
  expect Pool { ink: 48, water: 47, dishes: 19 }.leader() == Side.black
  expect Pool { ink: 47, water: 48, dishes: 19 }.leader() == Side.clear
  expect Pool { ink: 45, water: 45, dishes: 18 }.leader() is none
}
