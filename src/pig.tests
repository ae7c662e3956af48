fn stalls_at(rise: slope.Rise, flow: Velocity) -> Bool {
  Pig { launch: 0, drive: 500 }.stalls(Slope { rise, run: 100_000, climbs: rise > 0 }, flow)
}

test "a pig moves at the flow less its slip" {
  expect Pig { launch: 0, slip: 500 }.speed(2000) == 1900
  expect Pig { launch: 0, slip: 0 }.speed(2000) == 2000
  expect Pig { launch: 0, slip: 9999 }.speed(1) == 1
}

test "a drive of 5% climbs 5% at 1 m/s, and 20% at 2 m/s" {
  expect not stalls_at(5000, 1000) and stalls_at(5001, 1000)
  expect not stalls_at(20_000, 2000) and stalls_at(20_001, 2000)
}

test "reverse flow gives no push" { expect stalls_at(1, each(0, -5000)) }
