// Prices a basket. Sales and returns both come here, so they can't disagree.
part pricing_terms, proofs/pricing

import server/store
import ./lines { is_fair_share, Line, spread }
import ./names { Code, OfferId, Sku, Tag }
import ./offers { Item, Offer, shelf_total, Slot, Yen }

// An offer that this customer may have. A coupon's deal makes one bundle, and any other repeats.
pub data Deal { offer: Offer, coupon: Code? = none }

pub data Bundle { offer: OfferId, coupon: Code?, lines: List<Line> }

pub fn Bundle.saving(self) -> Yen { @lines.sum(line => line.discount) }

pub type Bill {
  pub readonly bundles: List<Bundle>,
  pub readonly singles: List<Item>,  // The items that are in no bundle, at their shelf prices.
  pub readonly total: Yen,
}
  // **Lines add up.** The total is exactly the sum of the lines.
  claim @total
    == @bundles.sum(bundle => bundle.lines.sum(line => line.item.price - line.discount))
      + @singles.sum(item => item.price)

pub Bill is store.Row

pub fn Bill.coupons(self) -> List<Code> { @bundles.filter_map(bundle => bundle.coupon) }

// The net of each of this product's lines, highest first.
pub fn Bill.nets(self, sku: Sku) -> List<Yen> {
  claim every net: Int { result.count(it => it == net) == @lines_showing(sku, net) }
  claim every at in 1..result.size { result[at - 1] >= result[at] }

  var nets = List<Yen>()
  for done, bundle in @bundles {
    invariant every net: Int {
      nets.count(it => it == net) == @bundles[..done].sum(each => showing(each.lines, sku, net))
    }

    spec before = nets
    for at, line in bundle.lines {
      invariant every net: Int {
        nets.count(it => it == net)
          == before.count(it => it == net) + showing(bundle.lines[..at], sku, net)
      }

      if line.item.sku == sku { nets.push(line.net()) }
    }
  }

  spec bundled = nets
  for done, item in @singles {
    invariant every net: Int {
      nets.count(it => it == net)
        == bundled.count(it => it == net)
          + @singles[..done].count(each => each.sku == sku and each.price == net)
    }

    if item.sku == sku { nets.push(item.price) }
  }

  nets.sort_by(net => -net)
  nets
}

// Applies the deals in order, each to the items that the ones before it have left.
pub fn price(items: [Item], deals: [Deal]) -> Bill {
  // **No item counts twice.** Each item is on just one line, in one bundle or by itself.
  claim every item: Item {
    result.bundles.sum(bundle => copies_in_bundle(bundle, item)) + copies(result.singles, item)
      == copies(items, item)
  }

  // Every bundle fills the slots of one of the deals, and has that deal's saving.
  claim every bundle in result.bundles {
    any deal in deals { is_earned(bundle, deal) }
  }

  // **Deals apply in the stated order,** each for as long as it can save something.
  spec slots_are_apart = every deal in deals { fits_one_slot_each(items, deal.offer.slots) }
  claim if slots_are_apart { follows_order(deals, result.bundles, result.singles) }

  // Nobody pays shelf prices for items that one of their repeating deals would make cheaper.
  claim if slots_are_apart { misses_no_bundle(deals, result.singles) }

  // **A coupon makes one bundle at most.**
  claim uses_coupons_once(deals, result.bundles)

  claim result.total <= items.sum(item => item.price)
  claim if items.is_empty() { result.bundles.is_empty() }

  var pool = copy items, bundles = List<Bundle>(), total = shelf_total(items)
  var exhausted: Offer? = none  // The last turn's offer, if it could make no more bundles.
  for turn, deal in deals {
    invariant is_accounted_for(items, bundles, pool, total)
    invariant every made in bundles {
      any each in deals { is_earned(made, each) }
    }

    invariant uses_coupons_once(deals[..turn], bundles)
    invariant if slots_are_apart { is_in_order_so_far(deals, turn, bundles, pool) }
    invariant if slots_are_apart and exhausted is some(offer) { not can_save(offer, pool) }

    // An offer's coupons are next to each other. Once one is of no use, the rest would each search
    // the same items in vain, while every other register waits.
    if exhausted == deal.offer {
      proof if slots_are_apart { turn_ends(deals, turn, bundles, pool, pool) }
      continue
    }

    exhausted = none
    loop {
      invariant exhausted is none
      invariant is_accounted_for(items, bundles, pool, total)
      invariant every made in bundles {
        any each in deals { is_earned(made, each) }
      }

      invariant uses_coupons_once(deals[..turn], bundles)
      invariant if slots_are_apart { is_in_order_so_far(deals, turn, bundles, pool) }

      spec before = pool
      proof if slots_are_apart { part_fits_too(items, pool, deal.offer.slots) }
      bundle = take_bundle(edit pool, deal) else {
        proof if slots_are_apart { turn_ends(deals, turn, bundles, before, pool) }
        proof { can_save_ignores_order(deal.offer, pool, before) }
        exhausted = deal.offer
        break
      }

      proof if slots_are_apart { bundle_is_next(deals, turn, bundles, bundle, before, pool) }
      total -= bundle.saving()
      bundles.push(bundle)
      if deal.coupon is not none { break }
    }
  }

  spec unsorted = pool
  pool.sort_by(item => item.sku)
  proof if slots_are_apart { all_turns_ended(deals, bundles, unsorted, pool) }

  // Every bundle has an item, so an empty basket has no bundles.
  prove if bundles.first() is some(first) {
    first.lines.size > 0 and copies_in_bundle(first, first.lines[0].item) > 0
  }

  Bill { bundles, singles: pool, total }
}

// Moves one bundle's items out of the pool. If the pool can't fill the bundle, or it would save
// nothing, the items stay for later deals.
fn take_bundle(edit pool: List<Item>, deal: Deal) -> Bundle? {
  claim if result is some(bundle) {
    is_earned(bundle, deal)
      and value(pool) + bundle.lines.sum(line => line.item.price) == value(old pool)
      and every item: Item {
        copies(pool, item) + copies_in_bundle(bundle, item) == copies(old pool, item)
      }
  } else {
    is_permutation(pool, old pool)
  }

  claim if result is some(bundle) { is_permutation(bundle.items() + pool, old pool) }

  // It makes a bundle just when one would save something, and makes it of the dearest items.
  claim if fits_one_slot_each(old pool, deal.offer.slots) {
    (result is not none) == can_save(deal.offer, old pool)
      and if result is some(bundle) { are_dearest(bundle.items(), pool, deal.offer.slots) }
  }

  var picked = List<Item>()
  if fill_slots(edit pool, edit picked, deal.offer.slots) {
    saving = deal.offer.reward.saving(shelf_total(picked))
    prove every item: Item {
      copies(pool, item) + copies(picked, item) == copies(old pool, item)
    }

    if saving > 0 {
      return Bundle { offer: deal.offer.id, coupon: deal.coupon, lines: spread(saving, picked) }
    }
  }

  pool.append(picked)
  none
}

// Returns false if the pool runs out partway.
fn fill_slots(edit pool: List<Item>, edit picked: List<Item>, slots: [Slot]) -> Bool {
  claim is_permutation(pool + picked, old pool + old picked)
  claim if result {
    picked.size == old picked.size + slots.sum(slot => slot.count) and can_fill(slots, picked)
  }

  claim if old picked.is_empty() {
    every item in picked { fits_a_slot(item, slots) }
  }

  spec slots_are_apart = old picked.is_empty() and fits_one_slot_each(old pool, slots)
  claim if slots_are_apart { result == can_fill(slots, old pool) }
  claim if slots_are_apart and result {
    value(picked) == slots.sum(slot => best_value(old pool, slot.tag, slot.count))
      and are_dearest(picked, pool, slots)
  }

  for done, slot in slots {
    invariant is_permutation(pool + picked, old pool + old picked)
    invariant can_fill(slots[..done], picked)
    invariant if slots_are_apart {
      every item in picked { fits_a_slot(item, slots[..done]) }
    }

    invariant if slots_are_apart {
      every item in picked {
        every later in done..slots.size { not item.tags.has(slots[later].tag) }
      }
    }

    invariant if slots_are_apart { can_fill(slots[..done], old pool) }
    invariant if slots_are_apart {
      value(picked) == slots[..done].sum(each => best_value(old pool, each.tag, each.count))
    }

    invariant if slots_are_apart { are_dearest(picked, pool, slots) }

    taken = take_dearest(edit pool, slot)
    prove if slots_are_apart and taken.size == slot.count {
      value(taken) == best_value(old pool, slot.tag, slot.count)
    } by {
      value_of_dearest(old pool, taken, pool + picked, slot)
    }

    is_filled = taken.size == slot.count
    picked.append(taken)
    if not is_filled { return false }
  }

  true
}

// Takes as many items as the slot asks for, or all that fit if there are fewer.
fn take_dearest(edit pool: List<Item>, slot: Slot) -> List<Item> {
  claim is_permutation(pool + result, old pool)
  claim result.size == min(slot.count, (old pool).count(item => item.tags.has(slot.tag)))
  claim every item in result { item.tags.has(slot.tag) }
  claim every item in result {
    every other in pool {
      if other.tags.has(slot.tag) { ranks_first(item, other) }
    }
  }

  var taken = List<Item>()
  for done in 0..slot.count {
    invariant taken.size == done and is_permutation(pool + taken, old pool)
    invariant pool.count(item => item.tags.has(slot.tag)) + done
      == (old pool).count(item => item.tags.has(slot.tag))

    at = find_dearest(pool, slot.tag) else break
    taken.push(pool.remove(at))
  }

  taken
}

// The dearest items save the customer most. Ties go by product code, so that the order of scanning
// never matters.
fn find_dearest(pool: [Item], tag: Tag) -> Size? {
  at = try pool.find_min_by(item => (not item.tags.has(tag), -item.price, item.sku))
  if pool[at].tags.has(tag) { at } else { none }
}
