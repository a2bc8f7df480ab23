import ./names { Sku }
import ./offers { Price }

fn shares(saving: Yen, prices: [Price]) -> List<Int> {
  items = prices.map(price => Item { sku: Sku("item"), price, tags: [] })
  spread(saving, items).map(line => line.discount)
}

expect shares(80, [180, 150, 140]) == [30, 26, 24]
expect shares(100, [150, 150, 150]) == [33, 33, 34]
expect shares(1, [100, 0, 100, 0]) == [0, 0, 1, 0]
expect shares(330, [180, 150]) == [180, 150]
expect shares(19_999_999, [10_000_000, 10_000_000]) == [9_999_999, 10_000_000]

test "a reward saves no more than the items cost, and nothing if they're cheaper without it" {
  expect offers.Reward.price(390).saving(470) == 80
  expect offers.Reward.price(390).saving(370) == 0
  expect offers.Reward.off(50).saving(220) == 50
  expect offers.Reward.off(50).saving(3) == 3
}
