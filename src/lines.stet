// Spreads a bundle's saving over its items.
import ./offers { Item, shelf_total, Yen }

pub data Line { item: Item, discount: Yen } where discount <= item.price

pub fn Line.net(self) -> Yen { @item.price - @discount }

// Each item's share is in proportion to its price. The fraction of a yen that one line can't take
// is carried to the next, so that the shares add up exactly.
pub fn spread(saving: Yen, items: [Item]) -> List<Line> {
  proved require 0 < saving <= items.sum(item => item.price)
  claim result.map(line => line.item) == items
  claim result.sum(line => line.discount) == saving

  // Every share is less than a yen away from its exact proportion.
  claim every line in result {
    is_fair_share(line.discount, saving, line.item.price, items.sum(item => item.price))
  }

  shelf = shelf_total(items)
  var lines = List<Line>(), carry = 0
  for at, item in items {
    invariant 0 <= carry < shelf
    invariant lines.sum(line => line.discount) * shelf + carry
      == saving * items[..at].sum(each => each.price)

    due = saving * item.price + carry
    lines.push(Line { item, discount: due / shelf })
    carry = due % shelf
  }

  lines
}

pub spec fn is_fair_share(share: Int, saving: Int, price: Int, shelf: Int) -> Bool {
  (share - 1) * shelf < saving * price < (share + 1) * shelf
}
