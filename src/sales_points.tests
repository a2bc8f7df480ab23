import ./samples { sell }

test "all is the lesser of the total and the balance, and never below 0" {
  (balance, redeemed) = each((-5, 0), (0, 0), (149, 149), (150, 150), (151, 150))
  var sale = sell("tuna")
  sale.redeem(:exactly(7), 7)
  sale.redeem(:all, balance)
  expect sale.redeemed == redeemed and sale.due() == 150 - redeemed
}

test "points have to fit the total and then the balance, but none always do" {
  var sale = sell("tuna")
  sale.redeem(:exactly(100), 100)
  expect sale.redeem(:exactly(151), each(0, 1_000)) fails Refusal.over_total
  expect sale.redeem(:exactly(150), 149) fails Refusal.not_enough_points
  expect sale.redeem(:exactly(1), -5) fails Refusal.not_enough_points
  expect sale.redeemed == 100

  sale.redeem(:exactly(0), -5)
  expect sale == sell("tuna")
}
