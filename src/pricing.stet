// Prices a basket. Sales and returns both come here, so they can't disagree.
import ./lines { Line, spread }
import ./names { Code, OfferId, Tag }
import ./offers { Item, Offer, shelf_total, Slot, Yen }

// An offer that this customer may have. A coupon's deal makes one bundle, and any other repeats.
pub data Deal { offer: Offer, coupon: Code? = none }

pub data Bundle { offer: OfferId, coupon: Code?, lines: List<Line> }

pub fn Bundle.saving(self) -> Yen { @lines.sum(line => line.discount) }

pub type Bill {
  pub readonly bundles: List<Bundle>,
  pub readonly singles: List<Item>,  // The items that are in no bundle, at their shelf prices.
  pub readonly total: Yen,
}

pub fn Bill.items(self) -> List<Item> {
  @bundles.flat_map(bundle => bundle.lines.map(line => line.item)) + @singles
}

pub fn Bill.coupons(self) -> List<Code> { @bundles.filter_map(bundle => bundle.coupon) }

// Applies the deals in order, each to the items that the ones before it have left.
pub fn price(items: [Item], deals: [Deal]) -> Bill {
  var pool = copy items, bundles = List<Bundle>(), total = shelf_total(items)
  for deal in deals {
    while take_bundle(edit pool, deal) is some(bundle) {
      total -= bundle.saving()
      bundles.push(bundle)
      if deal.coupon is not none { break }
    }
  }

  pool.sort_by(item => item.sku)
  Bill { bundles, singles: pool, total }
}

// Moves one bundle's items out of the pool. If the pool can't fill the bundle, or it would save
// nothing, the items stay for later deals.
fn take_bundle(edit pool: List<Item>, deal: Deal) -> Bundle? {
  var picked = List<Item>()
  if fill_slots(edit pool, edit picked, deal.offer.slots) {
    saving = deal.offer.reward.saving(shelf_total(picked))
    if saving > 0 {
      return Bundle { offer: deal.offer.id, coupon: deal.coupon, lines: spread(saving, picked) }
    }
  }

  pool.append(picked)
  none
}

// Returns false if the pool runs out partway.
fn fill_slots(edit pool: List<Item>, edit picked: List<Item>, slots: [Slot]) -> Bool {
  for slot in slots {
    for _ in 0..slot.count {
      at = find_dearest(pool, slot.tag) else return false
      picked.push(pool.remove(at))
    }
  }

  true
}

// The dearest items save the customer most. Ties go by product code, so that the order of scanning
// never matters.
fn find_dearest(pool: [Item], tag: Tag) -> Size? {
  at = try pool.find_min_by(item => (not item.tags.has(tag), -item.price, item.sku))
  if pool[at].tags.has(tag) { at } else { none }
}
