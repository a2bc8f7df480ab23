// What a return is worth, and which coupons it gives back. README.md has the rules.
part of sales

pub data Repricing { kept: Bill, refund: Refund }

// Takes back one item for each product code, and refunds whatever the customer has paid beyond the
// price of the rest. Faulty items get what the receipt shows for them, if that's more, and a later
// return doesn't take that back. The refund goes back as points first, and then as money.
pub fn Sale.take_back(
  edit self,
  id: TransactionId,
  returned: [Sku],
  reason: Reason = :ordinary,
) -> Repricing {
  spec price_before = lowest.bill(old @kept, old @deals).total

  // **The record.** The sale gains this one refund, in a change that the store accepts.
  claim if fails { identical(self, old self) }
  claim if succeeds {
    @was_sold_as(old self)
      and @refunds == old @refunds + [result.refund]
      and result.refund.id == id
      and result.refund.returned == returned
      and result.refund.reason == reason
  }

  claim if succeeds and not (old @refunds).any(earlier => earlier.id == id) {
    @carries_on(old self)
  }

  // **The items.** Just the returned ones leave, and none comes back more often than it was bought.
  claim succeeds == are_among(returned, old @kept)
  claim if succeeds {
    without_items(old @kept, returned) returns rest and @kept == rest
  }

  claim if succeeds { are_left(@kept, old @kept, returned) }

  // **Their price.** What's kept gets the lowest bill, which follows the stated order.
  claim if succeeds { result.kept == lowest.bill(@kept, old @deals) }
  claim if succeeds and (old self).has_slots_apart() {
    @has_slots_apart() and any mix: Mix {
      result.kept == pricing.price(@kept, mix.deals(old @deals))
        and pricing.follows_order(mix.deals(old @deals), result.kept.bundles, result.kept.singles)
    }
  }

  // **The value** is as README.md states it, and goes back as points first. The customer never ends
  // up having paid more than the shelf prices of what they keep.
  claim if succeeds {
    result.refund.yen + result.refund.restored
      == (old self).stated_value(returned, reason, result.kept.total, price_before)
  }

  claim if succeeds {
    result.refund.yen == 0 or result.refund.restored == old @points_spent()
  }

  claim if succeeds { @still_paid() <= @kept.sum(item => item.price) }

  // **The coupons** come back as README.md states, and the sale holds on to its other deals.
  claim if succeeds {
    every code: Code {
      result.refund.coupons.has(code) == (old self).owes_back(code, result.kept, price_before)
        and @holds(code) == ((old self).holds(code) and not result.refund.coupons.has(code))
    }
  }

  claim if succeeds {
    @deals == (old @deals).filter(deal => deal.coupon is not some(code) or @holds(code))
  }

  // Nobody has one back while it still discounts an item, or loses one by returning everything.
  claim if succeeds {
    every code: Code { @holds(code) or not has_coupon(result.kept, code) }
  }

  claim if succeeds and @kept.is_empty() {
    every code: Code { not @holds(code) }
  }

  kept = without_items(@kept, returned)
  prove if @has_slots_apart() {
    every deal in @deals { pricing.fits_one_slot_each(kept, deal.offer.slots) }
  }

  bill = lowest.bill(kept, @deals)
  standing = @standing()
  value = @return_value(returned, reason, bill.total, standing)
  deals = @deals_left(bill, @frees_coupons(bill.total, standing))
  refund = @refund_of(id, returned, reason, value, deals)

  @kept = kept
  @deals = deals
  @refunds.push(refund)
  prove @refunds.first_items(old @refunds.size) == old @refunds
    and @refunds[old @refunds.size..] == [refund]
  prove @deals == (old @deals).filter(deal => deal.coupon is not some(code) or @holds(code))
  prove @deals == deals_with(old @deals, @coupons())
  prove is_part_of(@kept, old @kept)
  Repricing { kept: bill, refund }
}

// Once a sale has a faulty return, later ones are also judged against the price of what was kept
// before them, so that they don't take back what the fault gave.
type Standing = no_fault | after_fault(price_before: Yen)

fn Sale.standing(self) -> Standing {
  if not @refunds.any(refund => refund.reason is :faulty) { return :no_fault }
  :after_fault(lowest.bill(@kept, @deals).total)
}

// What a return is worth, in money and points together, if the rest then cost `kept_price`.
fn Sale.return_value(
  self,
  returned: [Sku],
  reason: Reason,
  kept_price: Yen,
  standing: Standing,
) -> Yen {
  still_paid = @still_paid()
  overpaid = max(still_paid - kept_price, 0)

  // An earlier return may have been worth more than its own lines, and so have refunded part of
  // these. Stopping at what's still paid keeps that part from being refunded twice.
  match (reason, standing) {
    (:ordinary, :no_fault) => overpaid
    (:ordinary, :after_fault(price_before)) => {
      least_of_three = min(min(price_before - kept_price, @receipt_value(returned)), still_paid)
      max(least_of_three, overpaid)
    }
    (:faulty, _) => max(min(@receipt_value(returned), still_paid), overpaid)
  }
}

// The nets of these items' lines, added up. Each item that comes back, for whatever reason, uses up
// its product's highest line that's left.
fn Sale.receipt_value(self, returned: [Sku]) -> Yen {
  claim result == @shown_for(returned)

  var back = @refunds.flat_map(refund => refund.returned), value = 0
  for done, sku in returned {
    invariant value == @shown_for(returned[..done])
    invariant every each: Sku {
      back.count(it => it == each) == @times_back(each) + returned[..done].count(it => it == each)
    }

    value += @bill.nets(sku)[back.count(it => it == sku)]
    back.push(sku)
  }

  value
}

// Whether a return gives back the coupons that the rest don't use. Breaking up a bundle can make
// fewer items cost more. The customer isn't charged for that, but then hasn't paid the price
// without the coupons either, so doesn't get those back.
fn Sale.frees_coupons(self, kept_price: Yen, standing: Standing) -> Bool {
  match standing {
    :no_fault => kept_price <= @still_paid()
    :after_fault(price_before) => kept_price <= max(price_before, @still_paid())
  }
}

// The deals that the sale goes on holding, once the rest have this bill.
fn Sale.deals_left(self, kept: Bill, frees_coupons: Bool) -> List<Deal> {
  claim result == @deals.filter(deal => deal.coupon is not some(code) or is_held(result, code))
  claim every code: Code {
    is_held(result, code) == (@holds(code) and (has_coupon(kept, code) or not frees_coupons))
  }

  if frees_coupons { without_unused_coupons(@deals, kept) } else { @deals }
}

// Pays out a return's value, as points first, along with the coupons whose deals aren't left.
fn Sale.refund_of(
  self,
  id: TransactionId,
  returned: [Sku],
  reason: Reason,
  value: Yen,
  deals_left: [Deal],
) -> Refund {
  claim every code: Code {
    result.coupons.has(code) == (@holds(code) and not is_held(deals_left, code))
  }

  still_spent = Set.of(deals_left.filter_map(deal => deal.coupon))
  restored = min(value, @points_spent())
  yen = value - restored
  Refund {
    id,
    returned,
    yen,
    points: @points_earned() - @points_earned_on(@out_of_pocket() - yen),
    restored,
    coupons: @coupons().filter(code => not still_spent.has(code)),
    reason,
  }
}

fn without_items(items: [Item], skus: [Sku]) -> List<Item> {
  claim succeeds == are_among(skus, items)
  claim if succeeds { are_left(result, items, skus) }
  claim if succeeds {
    result.size + skus.size == items.size
      and every item: Item { pricing.copies(result, item) <= pricing.copies(items, item) }
  }

  var rest = copy items
  for done, sku in skus {
    invariant every each: Sku {
      units(rest, each) == units(items, each) - skus[..done].count(it => it == each)
    }

    at = rest.find_where(item => item.sku == sku) else fail Refusal.not_returnable
    _ = rest.remove(at)
  }

  rest
}
