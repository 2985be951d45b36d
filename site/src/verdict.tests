import ./helpers { sold, two_days }

test "a rise names its gains first" {
  bridge = Bridge([sold(0, :house, 10, 100), sold(1, :house, 20, 90)], two_days)
  expect headline(bridge) == "Revenue rose $8.00" and percent_change(bridge) == "+80.0%"
  expect reasons(bridge) == "We gained $10.00 from more units. We lost $2.00 to lower prices."
}

test "causes that cancel out are still named" {
  bridge = Bridge([sold(0, :house, 1, 100), sold(1, :chai, 1, 100)], two_days)
  expect headline(bridge) == "Revenue didn't change"
  expect reasons(bridge)
    == "We lost $1.00 to dropped products. We gained $1.00 from added products."
}

expect percent_change(Bridge([sold(1, :chai, 1, 100)], two_days)) is none
expect headline(Bridge([], two_days)) == "No orders in either period"
