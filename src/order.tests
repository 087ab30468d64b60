import ./model { Step }
import ./samples { order_of, over, tie }

test "conclusions follow through chains and ties" {
  order = order_of(6, [over(0, 1), over(3, 4), tie(1, 2), tie(3, 2)])
  expect order.relation(0, 4) == :above and order.relation(4, 1) == :below
  expect order.relation(1, 3) == :equal and order.relation(0, 5) == :open
}

test "a withdrawal removes the conclusions that had no other support" {
  var order = order_of(4, [over(0, 1), over(0, 2), over(1, 3), over(2, 3)])
  order.withdraw(0)
  expect order.relation(0, 1) == :open and order.relation(0, 3) == :above
  order.withdraw(0)
  expect order.relation(0, 3) == :open and order.relation(1, 3) == :above
}

test "a withdrawn answer still holds if later answers imply it" {
  var order = order_of(3, [over(0, 2), over(0, 1), over(1, 2)])
  order.withdraw(0)
  expect order.relation(0, 2) == :above
}

test "the conclusions are what every ranking that fits the answers agrees on" (steps: List<Step>) {
  order = model.order_after(steps)
  rankings = model.rankings(order.count(), order.answers)
  expect not rankings.is_empty()
  for a in 0..order.count() {
    for b in 0..order.count() {
      expect order.relation(a, b) == model.relation(rankings, a, b)
    }
  }
}
