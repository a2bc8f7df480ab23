// The terms that pricing's claims are stated in. None of this runs, and it calls none of the code.
part of pricing

spec fn value(items: [Item]) -> Int { items.sum(item => item.price) }

pub spec fn copies(items: [Item], wanted: Item) -> Int { items.count(item => item == wanted) }

pub spec fn copies_in_bundle(bundle: Bundle, wanted: Item) -> Int {
  bundle.lines.count(line => line.item == wanted)
}

// How many of a bill's lines are for this product, and have this net.
pub spec fn Bill.lines_showing(self, sku: Sku, net: Int) -> Int {
  @bundles.sum(bundle => showing(bundle.lines, sku, net))
    + @singles.count(item => item.sku == sku and item.price == net)
}

spec fn showing(lines: [Line], sku: Sku, net: Int) -> Int {
  lines.count(line => line.item.sku == sku and line.item.price - line.discount == net)
}

spec fn fits_a_slot(item: Item, slots: [Slot]) -> Bool {
  any slot in slots { item.tags.has(slot.tag) }
}

pub spec fn is_earned(bundle: Bundle, deal: Deal) -> Bool {
  opaque
  shelf = bundle.lines.sum(line => line.item.price)
  saving = bundle.lines.sum(line => line.discount)
  gives_reward = match deal.offer.reward {
    :price(together) => shelf - saving == together
    :off(amount) => saving == min(amount, shelf)
  }

  bundle.offer == deal.offer.id
    and bundle.coupon == deal.coupon
    and bundle.lines.size == deal.offer.slots.sum(slot => slot.count)
    and every line in bundle.lines { fits_a_slot(line.item, deal.offer.slots) }
    and every slot in deal.offer.slots {
      bundle.lines.count(line => line.item.tags.has(slot.tag)) >= slot.count
    }
    and every line in bundle.lines { is_fair_share(line.discount, saving, line.item.price, shelf) }
    and saving > 0
    and gives_reward
}

spec fn is_accounted_for(items: [Item], bundles: [Bundle], pool: [Item], total: Int) -> Bool {
  total <= value(items)
    and total
      == bundles.sum(bundle => bundle.lines.sum(line => line.item.price - line.discount))
        + value(pool)
    and every item: Item {
      bundles.sum(bundle => copies_in_bundle(bundle, item)) + copies(pool, item)
        == copies(items, item)
    }
}

// ## The stated order

spec fn Bundle.items(self) -> [Item] { @lines.map(line => line.item) }

// The catalog refuses an offer for which this is false.
pub spec fn fits_one_slot_each(items: [Item], slots: [Slot]) -> Bool {
  every item in items { fits_one_slot(item.tags, slots) }
}

pub spec fn fits_one_slot(tags: [Tag], slots: [Slot]) -> Bool {
  every second in 0..slots.size {
    every first in 0..second {
      not (tags.has(slots[first].tag) and tags.has(slots[second].tag))
    }
  }
}

spec fn ranks_first(item: Item, other: Item) -> Bool {
  item.price > other.price or (item.price == other.price and item.sku <= other.sku)
}

// No item that was passed over should have had the place of one that was picked.
spec fn are_dearest(picked: [Item], others: [Item], slots: [Slot]) -> Bool {
  every slot in slots {
    every item in picked {
      every other in others {
        if item.tags.has(slot.tag) and other.tags.has(slot.tag) { ranks_first(item, other) }
      }
    }
  }
}

spec fn can_fill(slots: [Slot], items: [Item]) -> Bool {
  every slot in slots { items.count(item => item.tags.has(slot.tag)) >= slot.count }
}

// The most that any `count` of the items with this tag are worth. It tries every choice, so it
// doesn't share the code's idea of how to find them.
spec fn best_value(items: [Item], tag: Tag, count: Int) -> Int {
  if count <= 0 { return 0 }
  last = items.last() else return 0
  rest = items[..items.size - 1]
  if not last.tags.has(tag) { return best_value(rest, tag, count) }
  max(best_value(rest, tag, count), last.price + best_value(rest, tag, count - 1))
}

// Whether a bundle of this offer can be made from these items, and would save something.
spec fn can_save(offer: Offer, items: [Item]) -> Bool {
  opaque
  shelf = offer.slots.sum(slot => best_value(items, slot.tag, slot.count))
  saves = match offer.reward {
    :price(together) => together < shelf
    :off(amount) => amount > 0 and shelf > 0
  }

  can_fill(offer.slots, items) and saves
}

spec fn items_on(bundles: [Bundle], singles: [Item]) -> [Item] {
  bundles.flat_map(bundle => bundle.items()) + singles
}

// Reads a bill from the top. If the first deal can save anything on its items, the first bundle has
// to be that deal's. Only when it can't, or its coupon has been used, does the next deal get a
// turn.
pub spec fn follows_order(deals: [Deal], bundles: [Bundle], singles: [Item]) -> Bool {
  decreases deals.size + bundles.size

  deal = deals.first() else return bundles.is_empty()
  if not can_save(deal.offer, items_on(bundles, singles)) {
    return follows_order(deals[1..], bundles, singles)
  }

  bundle = bundles.first() else return false
  is_earned(bundle, deal)
    and are_dearest(bundle.items(), items_on(bundles[1..], singles), deal.offer.slots)
    and follows_order(if deal.coupon is none { deals } else { deals[1..] }, bundles[1..], singles)
}

pub spec fn misses_no_bundle(deals: [Deal], singles: [Item]) -> Bool {
  every deal in deals { deal.coupon is not none or not can_save(deal.offer, singles) }
}

pub spec fn uses_coupons_once(deals: [Deal], bundles: [Bundle]) -> Bool {
  every code: Code {
    bundles.count(bundle => bundle.coupon == code) <= deals.count(deal => deal.coupon == code)
  }
}
