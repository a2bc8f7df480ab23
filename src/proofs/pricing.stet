// Lemmas for the proofs of pricing.
part of pricing

// Taking the dearest items gets a slot its best value.
proof fn value_of_dearest(items: [Item], taken: [Item], others: [Item], slot: Slot) {
  require is_permutation(items, others + taken), taken.size == slot.count
  require are_dearer(taken, others, slot.tag)
  claim best_value(items, slot.tag, slot.count) == value(taken)

  best_value_ignores_order(items, others + taken, slot.tag, slot.count)
  dearest_come_first(taken, others, slot.tag, slot.count)
}

spec fn are_dearer(taken: [Item], others: [Item], tag: Tag) -> Bool {
  every item in taken {
    item.tags.has(tag) and every other in others {
      if other.tags.has(tag) { other.price <= item.price }
    }
  }
}

proof fn dearest_come_first(taken: [Item], others: [Item], tag: Tag, count: Int) {
  require are_dearer(taken, others, tag), count >= taken.size
  claim best_value(others + taken, tag, count)
    == value(taken) + best_value(others, tag, count - taken.size)

  if taken.last() is some(last) {
    rest = taken[..taken.size - 1]
    dearest_come_first(rest, others, tag, count)
    dearest_come_first(rest, others, tag, count - 1)
    one_more_adds_little(others, tag, count - taken.size, last.price)
    best_value_without(others + taken, others.size + rest.size, tag, count)
    prove (others + taken).without(others.size + rest.size) == others + rest
  }
}

proof fn one_more_adds_little(items: [Item], tag: Tag, count: Int, limit: Int) {
  require limit >= 0,
    every item in items {
      if item.tags.has(tag) { item.price <= limit }
    }

  claim best_value(items, tag, count + 1) <= best_value(items, tag, count) + limit

  if items.size > 0 {
    one_more_adds_little(items[..items.size - 1], tag, count, limit)
    one_more_adds_little(items[..items.size - 1], tag, count - 1, limit)
  }
}

// Any item can be decided on first, and not just the last.
proof fn best_value_without(items: [Item], at: Int, tag: Tag, count: Int) {
  require 0 <= at < items.size
  claim best_value(items, tag, count)
    == if count > 0 and items[at].tags.has(tag) {
      max(
        best_value(items.without(at), tag, count),
        items[at].price + best_value(items.without(at), tag, count - 1),
      )
    } else {
      best_value(items.without(at), tag, count)
    }

  rest = items[..items.size - 1]
  if at < rest.size {
    best_value_without(rest, at, tag, count)
    best_value_without(rest, at, tag, count - 1)
    prove items.without(at)[..rest.size - 1] == rest.without(at)
  } else {
    prove items.without(at) == rest
  }
}

proof fn best_value_ignores_order(a: [Item], b: [Item], tag: Tag, count: Int) {
  require is_permutation(a, b)
  claim best_value(a, tag, count) == best_value(b, tag, count)

  permutation_has_same_items(a, b)
  if a.last() is some(last) and b.find_where(item => item == last) is some(at) {
    best_value_without(b, at, tag, count)
    best_value_ignores_order(a[..a.size - 1], b.without(at), tag, count)
    best_value_ignores_order(a[..a.size - 1], b.without(at), tag, count - 1)
  }
}
