// The store's check that nothing about a sale is ever undone.
part of sales

// Whether this is the same sale as `earlier`, with nothing undone. The store asks this of every
// change to a sale.
pub fn Sale.carries_on(self, earlier: Sale) -> Bool {
  if @refunds.first_items(earlier.refunds.size) != earlier.refunds { return false }
  added = @refunds[earlier.refunds.size..]

  @bill == earlier.bill
    and @redeemed == earlier.redeemed
    and @member == earlier.member
    and @yen_per_point == earlier.yen_per_point
    and added.all(new => @refunds.count(refund => refund.id == new.id) == 1)
    and is_part_of(@kept, earlier.kept)
    and @kept.size + added.sum(refund => refund.returned.size) == earlier.kept.size
    and @deals == deals_with(earlier.deals, @coupons())
}

// This is kept apart from `without_unused_coupons`, whose work it checks.
fn deals_with(deals: [Deal], coupons: [Code]) -> List<Deal> {
  claim result == deals.filter(deal => deal.coupon is not some(code) or coupons.has(code))

  codes = Set.of(coupons)
  deals.filter(deal => deal.coupon is not some(code) or codes.has(code))
}

fn is_part_of(part: [Item], whole: [Item]) -> Bool {
  claim result == every item in part { pricing.copies(part, item) <= pricing.copies(whole, item) }

  var spare = Map<Item, Int>()
  for done, item in whole {
    invariant every each: Item {
      (spare.get(each) else 0) == pricing.copies(whole[..done], each)
    }

    spare.get_or_insert(item, 0) += 1
  }

  for done, item in part {
    invariant every each: Item {
      (spare.get(each) else 0) == pricing.copies(whole, each) - pricing.copies(part[..done], each)
    }

    spare.get_or_insert(item, 0) -= 1
  }

  part.all(item => (spare.get(item) else 0) >= 0)
}
