// These tests break each of the store's rules on purpose, which the commands never do. The last one
// checks that the rules refuse nothing that the commands do.
import ./names { Sku }
import ./sales { Reason, Redemption }
import ./samples { dessert_coupons, id_of, items_of, member_deals, sample_catalog, sell }

// Returns whether the rules allow this edit, after sale 1 has spent the coupon a but not b.
fn is_allowed<E>(make_edit: fn(edit State) fails E) -> Bool {
  var before = State {}
  for card in ["hana", "ken"] { before.enroll(Card(card)) }
  for coupon in dessert_coupons("a b") { before.issue(coupon.code, Card("hana"), coupon.offer) }

  before.record_sale(id_of("1"), sell("pudding", coupons: "a"))

  var after = copy before, tx = saved_state.fake_tx("", Moment.epoch())
  make_edit(edit after)
  saved_state.run_rules(before, after, edit tx)
  tx.broken_rule is none
}

test "a coupon can't be spent without a sale, or freed while its sale uses it" {
  expect is_allowed(state => state.record_sale(id_of("2"), sell("pudding", coupons: "b")))
  expect not is_allowed(state => state.set_spent_on([Code("b")], id_of("1")))
  expect not is_allowed(state => state.set_spent_on([Code("b")], id_of("2")))
  expect not is_allowed(state => state.set_spent_on([Code("a")], none))
}

test "a second sale can't use a spent coupon" {
  takes_it_over = each(false, true)
  expect not is_allowed(state => {
    state.sales.insert(id_of("2"), sell("pudding", coupons: "a"))
    state.adjust_balance(Card("hana"), 1)
    if takes_it_over { state.set_spent_on([Code("a")], id_of("2")) }
  })
}

test "a sale can't spend a coupon that isn't its member's" {
  buyer = each("hana", "ken", "")
  member = Card.of(buyer)
  items = items_of("pudding")
  sale = Sale(items, member_deals(items, "b"), member, 1_000)
  is_sale_allowed = is_allowed(state => {
    state.sales.insert(id_of("2"), sale)
    state.set_spent_on([Code("b")], id_of("2"))
  })

  expect is_sale_allowed == (buyer == "hana")
}

test "a return can't leave a coupon spent that it gave back" {
  frees_it = each(false, true)
  is_return_allowed = is_allowed(state => {
    var sale = state.sale(id_of("1"))
    _ = sale.take_back(id_of("2"), [Sku("pudding")])
    state.sales.put(id_of("1"), sale)
    state.adjust_balance(Card("hana"), -1)
    if frees_it { state.set_spent_on([Code("a")], none) }
  })

  expect is_return_allowed == frees_it
}

test "a coupon can't change its owner or its offer, and neither it nor a member can be removed" {
  b = IssuedCoupon { owner: Card("hana"), offer: OfferId("dessert-coupon") }
  expect is_allowed(state => state.coupons.put(Code("b"), b))
  expect not is_allowed(state => state.coupons.put(Code("b"), IssuedCoupon {
    ..b,
    owner: Card("ken"),
  }))

  expect not is_allowed(state => state.coupons.put(Code("b"), IssuedCoupon {
    ..b,
    offer: OfferId("other"),
  }))

  expect not is_allowed(state => state.coupons.remove(Code("b")))
  expect not is_allowed(state => state.members.remove(Card("ken")))
}

test "points can't move without a sale" {
  expect not is_allowed(state => state.adjust_balance(Card("hana"), 1))
}

test "points can't go to the wrong member, or pass from one to another" {
  earner = each("hana", "ken")
  is_sale_allowed = is_allowed(state => {
    state.sales.insert(id_of("2"), sell("pudding"))
    state.adjust_balance(Card(earner), 2)
  })

  expect is_sale_allowed == (earner == "hana")

  expect not is_allowed(state => {
    state.adjust_balance(Card("hana"), -1)
    state.adjust_balance(Card("ken"), 1)
  })
}

// Hana has 1 point. This sale earns her 2 more, which can't pay for it.
fn pudding_sale_for_points(points: Size) -> Sale {
  var sale = sell("pudding")
  sale.redeem(:exactly(points), points)
  sale
}

test "a sale can't redeem points that its member didn't have" {
  points = each(1, 2)
  is_sale_allowed = is_allowed(state => {
    state.sales.insert(id_of("2"), pudding_sale_for_points(points))
    state.adjust_balance(Card("hana"), 2 - points)
  })

  expect is_sale_allowed == (points == 1)
}

test "a sale can't redeem points without taking them" {
  expect not is_allowed(state => {
    state.sales.insert(id_of("2"), pudding_sale_for_points(1))
    state.adjust_balance(Card("hana"), 2)
  })
}

test "a sale can't be replaced" {
  expect not is_allowed(state => {
    state.sales.put(id_of("1"), sell("pudding"))
    state.set_spent_on([Code("a")], none)
    state.adjust_balance(Card("hana"), 1)
  })
}

test "a sale can't be removed, even with its coupon and points" {
  expect not is_allowed(state => {
    state.sales.remove(id_of("1"))
    state.set_spent_on([Code("a")], none)
    state.adjust_balance(Card("hana"), -1)
  })
}

test "a refund can't be forgotten" {
  var refunded = State {}, forgotten = State {}, sale = sell("pudding")
  forgotten.sales.insert(id_of("1"), sale)
  _ = sale.take_back(id_of("2"), [Sku("pudding")])
  refunded.sales.insert(id_of("1"), sale)

  expect keeps_history(forgotten, refunded)
  expect not keeps_history(refunded, forgotten)
}

// ## Fair changes

type Few = Int where 0 <= it < 3  // With few names, sales often share a member or a coupon.

type Visit =
  | buy(member: Few?, products: List<Few>, coupons: List<Few>, points: Redemption)
  | bring_back(receipt: Size, places: List<Size>, reason: Reason)

// A member can have the card that the rule on points counts guests' sales under.
fn card_of(member: Few) -> Card { Card(["hana", "ken", "guest"][member]) }

fn code_of(card: Card, number: Few) -> Code { Code("{card}-{number}") }

fn State.buy(
  edit self,
  id: TransactionId,
  member: Card?,
  products: [Few],
  coupons: [Few],
  points: Redemption,
) {
  var shown = List<Coupon>()
  if member is some(card) {
    for number in coupons {
      coupon = @usable_coupon(code_of(card, number), card) catch :coupon_spent { continue }
      shown.push_unique(coupon)
    }
  }

  items = products.flat_map(product => items_of(["salmon", "green-tea", "pudding"][product]))
  deals = sample_catalog().deals(items, member is not none, shown)
  var sale = Sale(items, deals, member, 170)
  if member is some(card) {
    sale.redeem(points, @balance(card)) catch :over_total | :not_enough_points {}
  }

  @record_sale(id, sale)
}

fn State.bring_back(
  edit self,
  id: TransactionId,
  receipt: TransactionId,
  places: [Size],
  reason: Reason,
) {
  sale = @sale(receipt)
  var request = Return(id, receipt, sale, reason), kept = copy sale.kept
  for place in places.first_items(kept.size) { _ = request.add(kept.remove(place % kept.size).sku) }

  _ = @record_return(request)
}

test "the rules allow any series of sales and returns" (visits: List<Visit>) {
  var state = State {}, receipts = List<TransactionId>()
  for member in 0..3 {
    card = card_of(member)
    state.enroll(card)
    for number in 0..3 {
      state.issue(code_of(card, number), card, OfferId("dessert-coupon"))
    }
  }

  for number, visit in visits {
    id = id_of("{number}")
    before = copy state
    match visit {
      :buy(member, products, coupons, points) => {
        state.buy(id, member.map(it => card_of(it)), products, coupons, points)
        receipts.push(id)
      }
      :bring_back(receipt, places, reason) => if not receipts.is_empty() {
        state.bring_back(id, receipts[receipt % receipts.size], places, reason)
      }
    }

    var tx = saved_state.fake_tx("", Moment.epoch())
    saved_state.run_rules(before, state, edit tx)
    expect tx.broken_rule is none
  }
}
