// Prices a basket. Sales and returns both come here, so they can't disagree.
import server/store
import ./lines { is_fair_share, Line, spread }
import ./names { Code, OfferId, Tag }
import ./offers { Item, Offer, shelf_total, Slot, Yen }

// An offer that this customer may have. A coupon's deal makes one bundle, and any other repeats.
pub data Deal { offer: Offer, coupon: Code? = none }

pub data Bundle { offer: OfferId, coupon: Code?, lines: List<Line> }

pub fn Bundle.saving(self) -> Yen { @lines.sum(line => line.discount) }

pub type Bill {
  pub readonly bundles: List<Bundle>,
  pub readonly singles: List<Item>,  // The items that are in no bundle, at their shelf prices.
  pub readonly total: Yen,
}
  // **Lines add up.** The total is exactly the sum of the lines.
  claim @total
    == @bundles.sum(bundle => bundle.lines.sum(line => line.item.price - line.discount))
      + @singles.sum(item => item.price)

pub Bill is store.Row

pub fn Bill.coupons(self) -> List<Code> { @bundles.filter_map(bundle => bundle.coupon) }

// Applies the deals in order, each to the items that the ones before it have left.
pub fn price(items: [Item], deals: [Deal]) -> Bill {
  // **No item counts twice.** Each item is on just one line, in one bundle or by itself.
  claim every item: Item {
    result.bundles.sum(bundle => copies_in_bundle(bundle, item)) + copies(result.singles, item)
      == copies(items, item)
  }

  // Every bundle fills the slots of one of the deals, and has that deal's saving.
  claim every bundle in result.bundles {
    any deal in deals { is_earned(bundle, deal) }
  }

  // **A coupon makes one bundle at most.**
  claim every code: Code {
    result.bundles.count(bundle => bundle.coupon == code)
      <= deals.count(deal => deal.coupon == code)
  }

  claim result.total <= items.sum(item => item.price)

  var pool = copy items, bundles = List<Bundle>(), total = shelf_total(items)
  for turn, deal in deals {
    invariant every code: Code {
      bundles.count(made => made.coupon == code) <= deals[..turn].count(each => each.coupon == code)
    }

    invariant is_accounted_for(items, bundles, pool, total)
    invariant every made in bundles {
      any each in deals { is_earned(made, each) }
    }

    loop {
      invariant every code: Code {
        bundles.count(made => made.coupon == code)
          <= deals[..turn].count(each => each.coupon == code)
      }

      invariant is_accounted_for(items, bundles, pool, total)
      invariant every made in bundles {
        any each in deals { is_earned(made, each) }
      }

      bundle = take_bundle(edit pool, deal) else break
      total -= bundle.saving()
      bundles.push(bundle)
      if deal.coupon is not none { break }
    }
  }

  pool.sort_by(item => item.sku)
  Bill { bundles, singles: pool, total }
}

// Moves one bundle's items out of the pool. If the pool can't fill the bundle, or it would save
// nothing, the items stay for later deals.
fn take_bundle(edit pool: List<Item>, deal: Deal) -> Bundle? {
  claim if result is some(bundle) {
    is_earned(bundle, deal)
      and value(pool) + bundle.lines.sum(line => line.item.price) == value(old pool)
      and every item: Item {
        copies(pool, item) + copies_in_bundle(bundle, item) == copies(old pool, item)
      }
  } else {
    is_permutation(pool, old pool)
  }

  var picked = List<Item>()
  if fill_slots(edit pool, edit picked, deal.offer.slots) {
    saving = deal.offer.reward.saving(shelf_total(picked))
    if saving > 0 {
      return Bundle { offer: deal.offer.id, coupon: deal.coupon, lines: spread(saving, picked) }
    }
  }

  pool.append(picked)
  none
}

// Returns false if the pool runs out partway.
fn fill_slots(edit pool: List<Item>, edit picked: List<Item>, slots: [Slot]) -> Bool {
  claim is_permutation(pool + picked, old pool + old picked)
  claim if result {
    picked.size == old picked.size + slots.sum(slot => slot.count)
      and every slot in slots { picked.count(item => item.tags.has(slot.tag)) >= slot.count }
  }

  claim if old picked.is_empty() {
    every item in picked { fits_a_slot(item, slots) }
  }

  for slot in slots {
    for _ in 0..slot.count {
      at = find_dearest(pool, slot.tag) else return false
      picked.push(pool.remove(at))
    }
  }

  true
}

// The dearest items save the customer most. Ties go by product code, so that the order of scanning
// never matters.
fn find_dearest(pool: [Item], tag: Tag) -> Size? {
  at = try pool.find_min_by(item => (not item.tags.has(tag), -item.price, item.sku))
  if pool[at].tags.has(tag) { at } else { none }
}

// ## Terms for the claims

spec fn value(items: [Item]) -> Int { items.sum(item => item.price) }

pub spec fn copies(items: [Item], wanted: Item) -> Int { items.count(item => item == wanted) }

pub spec fn copies_in_bundle(bundle: Bundle, wanted: Item) -> Int {
  bundle.lines.count(line => line.item == wanted)
}

spec fn fits_a_slot(item: Item, slots: [Slot]) -> Bool {
  any slot in slots { item.tags.has(slot.tag) }
}

pub spec fn is_earned(bundle: Bundle, deal: Deal) -> Bool {
  shelf = bundle.lines.sum(line => line.item.price)
  saving = bundle.lines.sum(line => line.discount)
  gives_reward = match deal.offer.reward {
    :price(together) => shelf - saving == together
    :off(amount) => saving == min(amount, shelf)
  }

  bundle.offer == deal.offer.id
    and bundle.coupon == deal.coupon
    and bundle.lines.size == deal.offer.slots.sum(slot => slot.count)
    and every line in bundle.lines { fits_a_slot(line.item, deal.offer.slots) }
    and every slot in deal.offer.slots {
      bundle.lines.count(line => line.item.tags.has(slot.tag)) >= slot.count
    }
    and every line in bundle.lines { is_fair_share(line.discount, saving, line.item.price, shelf) }
    and saving > 0
    and gives_reward
}

spec fn is_accounted_for(items: [Item], bundles: [Bundle], pool: [Item], total: Int) -> Bool {
  total <= value(items)
    and total
      == bundles.sum(bundle => bundle.lines.sum(line => line.item.price - line.discount))
        + value(pool)
    and every item: Item {
      bundles.sum(bundle => copies_in_bundle(bundle, item)) + copies(pool, item)
        == copies(items, item)
    }
}
