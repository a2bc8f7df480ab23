// Lemmas for the proofs of pricing.
part of pricing

// ## The order of the deals

// The part of a bill that's still to be made.
spec data Rest { bundles: List<Bundle>, singles: List<Item> }

// However the pool is billed, if that follows the deals from `turn` on, the whole bill is in order.
spec fn is_in_order_so_far(deals: [Deal], turn: Int, made: [Bundle], pool: [Item]) -> Bool {
  opaque
  0 <= turn <= deals.size and every rest: Rest {
    if is_permutation(items_on(rest.bundles, rest.singles), pool)
        and follows_order(deals[turn..], rest.bundles, rest.singles) {
      follows_order(deals, made + rest.bundles, rest.singles)
    }
  }
}

spec fn next_turn(deal: Deal, turn: Int) -> Int {
  if deal.coupon is none { turn } else { turn + 1 }
}

proof fn carry_on(deals: [Deal], turn: Int, made: [Bundle], pool: [Item], rest: Rest) {
  require is_in_order_so_far(deals, turn, made, pool), 0 <= turn <= deals.size
  require is_permutation(items_on(rest.bundles, rest.singles), pool)
  require follows_order(deals[turn..], rest.bundles, rest.singles)
  claim follows_order(deals, made + rest.bundles, rest.singles)
}

proof fn turn_ends(deals: [Deal], turn: Int, made: [Bundle], before: [Item], pool: [Item]) {
  require 0 <= turn < deals.size, is_in_order_so_far(deals, turn, made, before)
  require is_permutation(pool, before), not can_save(deals[turn].offer, before)
  claim is_in_order_so_far(deals, turn + 1, made, pool)

  prove every rest: Rest {
    if is_permutation(items_on(rest.bundles, rest.singles), pool)
        and follows_order(deals[turn + 1..], rest.bundles, rest.singles) {
      follows_order(deals, made + rest.bundles, rest.singles)
    }
  } by {
    can_save_ignores_order(deals[turn].offer, items_on(rest.bundles, rest.singles), before)
  }
}

proof fn bundle_is_next(
  deals: [Deal],
  turn: Int,
  made: [Bundle],
  bundle: Bundle,
  before: [Item],
  pool: [Item],
) {
  require 0 <= turn < deals.size, is_in_order_so_far(deals, turn, made, before)
  require is_permutation(bundle.items() + pool, before), can_save(deals[turn].offer, before)
  require is_earned(bundle, deals[turn]), are_dearest(bundle.items(), pool, deals[turn].offer.slots)
  claim is_in_order_so_far(deals, next_turn(deals[turn], turn), made + [bundle], pool)

  deal = deals[turn]
  prove every rest: Rest {
    if is_permutation(items_on(rest.bundles, rest.singles), pool)
        and follows_order(deals[next_turn(deal, turn)..], rest.bundles, rest.singles) {
      follows_order(deals, made + [bundle] + rest.bundles, rest.singles)
    }
  } by {
    bundles = [bundle] + rest.bundles
    can_save_ignores_order(deal.offer, items_on(bundles, rest.singles), before)
    prove are_dearest(bundle.items(), items_on(rest.bundles, rest.singles), deal.offer.slots)
  }
}

proof fn all_turns_ended(deals: [Deal], made: [Bundle], pool: [Item], singles: [Item]) {
  require is_in_order_so_far(deals, deals.size, made, pool), is_permutation(singles, pool)
  claim follows_order(deals, made, singles) and misses_no_bundle(deals, singles)

  carry_on(deals, deals.size, made, pool, Rest { bundles: [], singles })
  order_misses_nothing(deals, made, singles)
}

proof fn order_misses_nothing(deals: [Deal], bundles: [Bundle], singles: [Item]) {
  require follows_order(deals, bundles, singles)
  claim misses_no_bundle(deals, singles)
  decreases deals.size + bundles.size

  if deals.first() is some(deal) {
    if can_save(deal.offer, items_on(bundles, singles)) {
      order_misses_nothing(
        if deal.coupon is none { deals } else { deals[1..] },
        bundles[1..],
        singles,
      )
    } else {
      more_items_save_too(deal.offer, bundles.flat_map(bundle => bundle.items()), singles)
      order_misses_nothing(deals[1..], bundles, singles)
    }
  }
}

proof fn more_items_save_too(offer: Offer, more: [Item], items: [Item]) {
  claim if can_save(offer, items) { can_save(offer, more + items) }

  prove every slot in offer.slots {
    best_value(items, slot.tag, slot.count) <= best_value(more + items, slot.tag, slot.count)
  } by {
    more_items_are_worth_more(more, items, slot.tag, slot.count)
  }
}

proof fn more_items_are_worth_more(more: [Item], items: [Item], tag: Tag, count: Int) {
  claim best_value(items, tag, count) <= best_value(more + items, tag, count)

  if more.size > 0 {
    best_value_without(more + items, 0, tag, count)
    more_items_are_worth_more(more[1..], items, tag, count)
  }
}

proof fn can_save_ignores_order(offer: Offer, a: [Item], b: [Item]) {
  require is_permutation(a, b)
  claim can_save(offer, a) == can_save(offer, b)

  prove every slot in offer.slots {
    best_value(a, slot.tag, slot.count) == best_value(b, slot.tag, slot.count)
  } by {
    best_value_ignores_order(a, b, slot.tag, slot.count)
  }
}

pub proof fn part_fits_too(whole: [Item], part: [Item], slots: [Slot]) {
  require fits_one_slot_each(whole, slots)
  require every item: Item { copies(part, item) <= copies(whole, item) }
  claim fits_one_slot_each(part, slots)
}

// ## The dearest items

// Taking the dearest items gets a slot its best value.
proof fn value_of_dearest(items: [Item], taken: [Item], others: [Item], slot: Slot) {
  require is_permutation(items, others + taken), taken.size == slot.count
  require are_dearer(taken, others, slot.tag)
  claim best_value(items, slot.tag, slot.count) == value(taken)

  best_value_ignores_order(items, others + taken, slot.tag, slot.count)
  dearest_come_first(taken, others, slot.tag, slot.count)
}

spec fn are_dearer(taken: [Item], others: [Item], tag: Tag) -> Bool {
  every item in taken {
    item.tags.has(tag) and every other in others {
      if other.tags.has(tag) { other.price <= item.price }
    }
  }
}

proof fn dearest_come_first(taken: [Item], others: [Item], tag: Tag, count: Int) {
  require are_dearer(taken, others, tag), count >= taken.size
  claim best_value(others + taken, tag, count)
    == value(taken) + best_value(others, tag, count - taken.size)

  if taken.last() is some(last) {
    rest = taken[..taken.size - 1]
    dearest_come_first(rest, others, tag, count)
    dearest_come_first(rest, others, tag, count - 1)
    one_more_adds_little(others, tag, count - taken.size, last.price)
  }
}

proof fn one_more_adds_little(items: [Item], tag: Tag, count: Int, limit: Int) {
  require limit >= 0,
    every item in items {
      if item.tags.has(tag) { item.price <= limit }
    }

  claim best_value(items, tag, count + 1) <= best_value(items, tag, count) + limit

  if items.size > 0 {
    one_more_adds_little(items[..items.size - 1], tag, count, limit)
    one_more_adds_little(items[..items.size - 1], tag, count - 1, limit)
  }
}

// Any item can be decided on first, and not just the last.
proof fn best_value_without(items: [Item], at: Int, tag: Tag, count: Int) {
  require 0 <= at < items.size
  claim best_value(items, tag, count)
    == if count > 0 and items[at].tags.has(tag) {
      max(
        best_value(items.without(at), tag, count),
        items[at].price + best_value(items.without(at), tag, count - 1),
      )
    } else {
      best_value(items.without(at), tag, count)
    }

  rest = items[..items.size - 1]
  if at < rest.size {
    best_value_without(rest, at, tag, count)
    best_value_without(rest, at, tag, count - 1)
  }
}

proof fn best_value_ignores_order(a: [Item], b: [Item], tag: Tag, count: Int) {
  require is_permutation(a, b)
  claim best_value(a, tag, count) == best_value(b, tag, count)

  if a.last() is some(last) and b.find_where(item => item == last) is some(at) {
    best_value_without(b, at, tag, count)
    best_value_ignores_order(a[..a.size - 1], b.without(at), tag, count)
    best_value_ignores_order(a[..a.size - 1], b.without(at), tag, count - 1)
  }
}
