// What a return is worth, and which coupons it gives back. README.md has the rules.
part of sales

pub data Repricing { kept: Bill, refund: Refund }

// Takes back one item for each product code, and refunds whatever the customer has paid beyond the
// price of the rest. Faulty items get what the receipt shows for them, if that's more, and a later
// return doesn't take that back. The refund goes back as points first, and then as money.
pub fn Sale.take_back(
  edit self,
  id: TransactionId,
  returned: [Sku],
  reason: Reason = :ordinary,
) -> Repricing {
  claim if fails { identical(self, old self) }
  claim if succeeds {
    @bill == old @bill
      and @redeemed == old @redeemed
      and @member == old @member
      and @yen_per_point == old @yen_per_point
      and result.refund.id == id
      and result.refund.returned == returned
      and result.refund.reason == reason
      and @refunds == old @refunds + [result.refund]
      and result.kept == lowest.bill(@kept, old @deals)
      and (result.refund.yen == 0 or result.refund.restored == old @points_spent())
  }

  spec follows_fault = any earlier in old @refunds { earlier.reason is :faulty }
  spec price_before = lowest.bill(old @kept, old @deals).total

  // **What a return is worth,** in money and points together.
  claim if succeeds {
    shown = (old self).shown_for(returned)
    overpaid = max(old @still_paid() - result.kept.total, 0)
    ordinary = if follows_fault {
      max(min(min(price_before - result.kept.total, shown), old @still_paid()), overpaid)
    } else {
      overpaid
    }

    result.refund.yen + result.refund.restored == match reason {
      :ordinary => ordinary
      :faulty => min(max(shown, ordinary), old @still_paid())
    }
  }

  // What's kept is repriced in the stated order too, through the deals that its bill is made from.
  claim if succeeds and (old self).has_slots_apart() {
    @has_slots_apart() and any mix: Mix {
      result.kept == pricing.price(@kept, mix.deals(old @deals))
        and pricing.follows_order(mix.deals(old @deals), result.kept.bundles, result.kept.singles)
    }
  }

  // Just the returned items leave, and nothing can come back more often than it was bought.
  claim if succeeds {
    without_items(old @kept, returned) returns rest and @kept == rest
  }

  claim succeeds
    == every sku in returned { returned.count(it => it == sku) <= units(old @kept, sku) }
  claim if succeeds {
    every sku: Sku {
      units(@kept, sku) == units(old @kept, sku) - returned.count(it => it == sku)
    }
  }

  // Under a new number, it's a change that the store accepts.
  claim if succeeds and not (old @refunds).any(earlier => earlier.id == id) {
    @carries_on(old self)
  }

  // The customer never ends up having paid more than the shelf prices of what they keep.
  claim if succeeds { @still_paid() <= @kept.sum(item => item.price) }

  // **A coupon comes back** just when no kept item uses it, and the payment covers the kept items.
  // After a faulty return, it's enough that their price hasn't risen.
  claim if succeeds {
    every code: Code {
      result.refund.coupons.has(code)
        == ((old self).holds(code)
          and not has_coupon(result.kept, code)
          and (result.kept.total <= old @still_paid()
            or (follows_fault and result.kept.total <= price_before)))
    }
  }

  // The sale holds on to the rest, and to every other deal, in the same order.
  claim if succeeds {
    every code: Code {
      @holds(code) == ((old self).holds(code) and not result.refund.coupons.has(code))
    }
  }

  claim if succeeds {
    @deals == (old @deals).filter(deal => deal.coupon is not some(code) or @holds(code))
  }

  // Nobody has a coupon back while it still discounts an item, or loses one by returning
  // everything.
  claim if succeeds {
    every code: Code {
      if has_coupon(result.kept, code) { @holds(code) }
    }
  }

  claim if succeeds and @kept.is_empty() {
    every code: Code { not @holds(code) }
  }

  kept = without_items(@kept, returned)
  prove if @has_slots_apart() {
    every deal in @deals { pricing.fits_one_slot_each(kept, deal.offer.slots) }
  }

  bill = lowest.bill(kept, @deals)
  standing = @standing()
  value = @return_value(returned, reason, bill.total, standing)
  deals = if @frees_coupons(bill.total, standing) {
    without_unused_coupons(@deals, bill)
  } else {
    @deals
  }

  // Showing this here, before the sale changes, keeps the proof quick.
  prove deals == @deals.filter(
    deal => deal.coupon is not some(code) or any held in deals { held.coupon == code }
  )

  still_spent = Set.of(deals.filter_map(deal => deal.coupon))
  restored = min(value, @points_spent())
  yen = value - restored
  refund = Refund {
    id,
    returned,
    yen,
    points: @points_earned() - @points_earned_on(@out_of_pocket() - yen),
    restored,
    coupons: @coupons().filter(code => not still_spent.has(code)),
    reason,
  }

  @kept = kept
  @deals = deals
  @refunds.push(refund)
  prove @refunds.first_items(old @refunds.size) == old @refunds
    and @refunds[old @refunds.size..] == [refund]
  prove @deals == (old @deals).filter(deal => deal.coupon is not some(code) or @holds(code))
  prove @deals == deals_with(old @deals, @coupons())
  prove is_part_of(@kept, old @kept)
  Repricing { kept: bill, refund }
}

// Once a sale has a faulty return, later ones are also judged against the price of what was kept
// before them, so that they don't take back what the fault gave.
type Standing = no_fault | after_fault(price_before: Yen)

fn Sale.standing(self) -> Standing {
  if not @refunds.any(refund => refund.reason is :faulty) { return :no_fault }
  :after_fault(lowest.bill(@kept, @deals).total)
}

// What a return is worth, in money and points together, if the rest then cost `kept_price`.
fn Sale.return_value(
  self,
  returned: [Sku],
  reason: Reason,
  kept_price: Yen,
  standing: Standing,
) -> Yen {
  still_paid = @still_paid()
  overpaid = max(still_paid - kept_price, 0)

  // An earlier return may have been worth more than its own lines, and so have refunded part of
  // these. Stopping at what's still paid keeps that part from being refunded twice.
  match (reason, standing) {
    (:ordinary, :no_fault) => overpaid
    (:ordinary, :after_fault(price_before)) => {
      least_of_three = min(min(price_before - kept_price, @receipt_value(returned)), still_paid)
      max(least_of_three, overpaid)
    }
    (:faulty, _) => max(min(@receipt_value(returned), still_paid), overpaid)
  }
}

// Whether a return gives back the coupons that the rest don't use. Breaking up a bundle can make
// fewer items cost more. The customer isn't charged for that, but then hasn't paid the price
// without the coupons either, so doesn't get those back.
fn Sale.frees_coupons(self, kept_price: Yen, standing: Standing) -> Bool {
  match standing {
    :no_fault => kept_price <= @still_paid()
    :after_fault(price_before) => kept_price <= max(price_before, @still_paid())
  }
}

// The nets of these items' lines, added up. Each item that comes back, for whatever reason, uses up
// its product's highest line that's left.
fn Sale.receipt_value(self, returned: [Sku]) -> Yen {
  claim result == @shown_for(returned)

  var back = @refunds.flat_map(refund => refund.returned), value = 0
  for done, sku in returned {
    invariant value == @shown_for(returned[..done])
    invariant every each: Sku {
      back.count(it => it == each) == @times_back(each) + returned[..done].count(it => it == each)
    }

    value += @bill.nets(sku)[back.count(it => it == sku)]
    back.push(sku)
  }

  value
}

fn without_items(items: [Item], skus: [Sku]) -> List<Item> {
  claim succeeds == every sku in skus { skus.count(it => it == sku) <= units(items, sku) }
  claim if succeeds {
    every sku: Sku {
      units(result, sku) == units(items, sku) - skus.count(it => it == sku)
    }
  }

  claim if succeeds {
    result.size + skus.size == items.size
      and every item: Item { pricing.copies(result, item) <= pricing.copies(items, item) }
  }

  var rest = copy items
  for done, sku in skus {
    invariant every each: Sku {
      units(rest, each) == units(items, each) - skus[..done].count(it => it == each)
    }

    at = rest.find_where(item => item.sku == sku) else fail Refusal.not_returnable
    _ = rest.remove(at)
  }

  rest
}
