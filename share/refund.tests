import ./sample_prices { usual_prices }

test "a 10-pack's refund after each session" {
  expected: [Money] = [480, 420, 360, 300, 240, 210, 150, 90, 30, 0, 0]
  used = each(0..=10)
  expect due(usual_prices(), 480, used) == expected[used]
}

test "a pack that was sold below its price runs out sooner, and stops at zero" {
  expect due(usual_prices(), 399.50, 7) == 9.50
  expect due(usual_prices(), 399.50, each(8, 9, 10)) == 0
  expect due(usual_prices(), 0, each(0, 3)) == 0
}
