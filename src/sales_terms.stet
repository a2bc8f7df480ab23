// The terms that a sale's claims are stated in. None of this runs.
part of sales

pub spec fn units(items: [Item], sku: Sku) -> Int { items.count(item => item.sku == sku) }

spec fn Sale.times_back(self, sku: Sku) -> Int {
  @refunds.sum(refund => refund.returned.count(it => it == sku))
}

// The nth of a product to come back, over all of a sale's returns, has its nth highest line.
spec fn Sale.shown_for(self, returned: [Sku]) -> Int {
  sku = returned.last() else return 0
  others = returned[..returned.size - 1]
  place = @times_back(sku) + others.count(it => it == sku)
  @shown_for(others) + (@bill.nets(sku).get(place) else 0)
}

pub spec fn Sale.holds(self, code: Code) -> Bool {
  any deal in @deals { deal.coupon == code }
}

spec fn has_coupon(bill: Bill, code: Code) -> Bool {
  any bundle in bill.bundles { bundle.coupon == code }
}

// What the sale adds to this member's balance: a point for each whole `yen_per_point` that they're
// still out of pocket.
pub spec fn Sale.credit_to(self, card: Card) -> Int {
  if @member != card { return 0 }
  (@bill.total - @redeemed - @refunds.sum(refund => refund.yen)) / @yen_per_point
}

// What it takes from their balance: the points that they redeemed on it, and haven't had back.
pub spec fn Sale.debit_to(self, card: Card) -> Int {
  if @member != card { return 0 }
  @redeemed - @refunds.sum(refund => refund.restored)
}

pub spec fn Sale.differs_only_in_redeemed(self, other: Sale) -> Bool {
  @member == other.member
    and @bill == other.bill
    and @kept == other.kept
    and @refunds == other.refunds
    and @deals == other.deals
    and @yen_per_point == other.yen_per_point
}

// No kept item fits two slots of one deal. A sale starts that way, and its returns leave it so.
pub spec fn Sale.has_slots_apart(self) -> Bool {
  every deal in @deals { pricing.fits_one_slot_each(@kept, deal.offer.slots) }
}
