// The terms that a sale's claims are stated in. None of this runs.
part of sales

// Whether the two have the same bill, member, payment and points rate.
spec fn Sale.was_sold_as(self, other: Sale) -> Bool {
  @bill == other.bill
    and @redeemed == other.redeemed
    and @member == other.member
    and @yen_per_point == other.yen_per_point
}

pub spec fn Sale.differs_only_in_redeemed(self, other: Sale) -> Bool {
  @member == other.member
    and @bill == other.bill
    and @kept == other.kept
    and @refunds == other.refunds
    and @deals == other.deals
    and @yen_per_point == other.yen_per_point
}

// No kept item fits two slots of one deal. A sale starts that way, and its returns leave it so.
pub spec fn Sale.has_slots_apart(self) -> Bool {
  every deal in @deals { pricing.fits_one_slot_each(@kept, deal.offer.slots) }
}

// ## Points

// What the sale adds to this member's balance: a point for each whole `yen_per_point` that they're
// still out of pocket.
pub spec fn Sale.credit_to(self, card: Card) -> Int {
  if @member != card { return 0 }
  (@bill.total - @redeemed - @refunds.sum(refund => refund.yen)) / @yen_per_point
}

// What it takes from their balance: the points that they redeemed on it, and haven't had back.
pub spec fn Sale.debit_to(self, card: Card) -> Int {
  if @member != card { return 0 }
  @redeemed - @refunds.sum(refund => refund.restored)
}

// ## Items

pub spec fn units(items: [Item], sku: Sku) -> Int { items.count(item => item.sku == sku) }

// Whether there's an item for each of these product codes.
spec fn are_among(skus: [Sku], items: [Item]) -> Bool {
  every sku in skus { skus.count(it => it == sku) <= units(items, sku) }
}

// Whether `rest` has as many of each product as `items` has, less those that were `taken`.
spec fn are_left(rest: [Item], items: [Item], taken: [Sku]) -> Bool {
  every sku: Sku {
    units(rest, sku) == units(items, sku) - taken.count(it => it == sku)
  }
}

// ## A return's value

spec fn Sale.has_faulty_return(self) -> Bool {
  any refund in @refunds { refund.reason is :faulty }
}

// What a return is worth, in money and points together, if it takes the price of what's kept from
// `price_before` to `kept_price`.
spec fn Sale.stated_value(
  self,
  returned: [Sku],
  reason: Reason,
  kept_price: Int,
  price_before: Int,
) -> Int {
  shown = @shown_for(returned)
  overpaid = max(@unrefunded() - kept_price, 0)
  ordinary = if @has_faulty_return() {
    max(min(min(price_before - kept_price, shown), @unrefunded()), overpaid)
  } else {
    overpaid
  }

  match reason {
    :ordinary => ordinary
    :faulty => min(max(shown, ordinary), @unrefunded())
  }
}

// The total, less all the money and points that have gone back.
spec fn Sale.unrefunded(self) -> Int {
  @bill.total - @refunds.sum(refund => refund.yen) - @refunds.sum(refund => refund.restored)
}

spec fn Sale.times_back(self, sku: Sku) -> Int {
  @refunds.sum(refund => refund.returned.count(it => it == sku))
}

// The nth of a product to come back, over all of a sale's returns, has its nth highest line.
spec fn Sale.shown_for(self, returned: [Sku]) -> Int {
  sku = returned.last() else return 0
  others = returned[..returned.size - 1]
  place = @times_back(sku) + others.count(it => it == sku)
  @shown_for(others) + (@bill.nets(sku).get(place) else 0)
}

// ## Coupons

pub spec fn Sale.holds(self, code: Code) -> Bool { is_held(@deals, code) }

spec fn is_held(deals: [Deal], code: Code) -> Bool {
  any deal in deals { deal.coupon == code }
}

spec fn has_coupon(bill: Bill, code: Code) -> Bool {
  any bundle in bill.bundles { bundle.coupon == code }
}

// A coupon comes back just when no kept item uses it, and the payment covers the kept items. After
// a faulty return, it's enough that their price hasn't risen.
spec fn Sale.owes_back(self, code: Code, kept: Bill, price_before: Int) -> Bool {
  @holds(code)
    and not has_coupon(kept, code)
    and (kept.total <= @unrefunded() or (@has_faulty_return() and kept.total <= price_before))
}
