import ./reply
import ./samples { hanas_sale, id_of, items_of, member_deals, sell }

// Three salmon, and a pudding that the coupon a makes free.
fn sell_salmon_and_free_pudding() -> Sale {
  var items = items_of("salmon salmon salmon pudding")
  items[3].price = 50
  hanas_sale(items, member_deals(items, "a"))
}

test "breaking up a bundle takes its saving out of the refund" {
  var sale = sell("salmon tuna green-tea")
  expect sale.bill.total == 390
  expect give_back(edit sale, "green-tea") is Refund { yen: 60, points: 0, .. }
  expect give_back(edit sale, "salmon") is Refund { yen: 180, points: 2, .. }
  expect give_back(edit sale, "tuna") is Refund { yen: 150, points: 1, .. }
}

test "the items that are kept can make a new bundle" {
  var sale = sell("salmon tuna green-tea pudding")
  expect sale.bill.total == 610
  expect give_back(edit sale, "salmon").yen == 130  // The tea and the pudding now save 30.
}

test "a customer whose kept items cost more than was paid gets nothing, and owes nothing" {
  var sale = sell("salmon salmon salmon")
  expect sale.bill.total == 350
  expect give_back(edit sale, "salmon").yen == 0  // Two cost 360.
  expect give_back(edit sale, "salmon").yen == 170
  expect give_back(edit sale, "salmon").yen == 180
}

test "an item can't come back unless it was bought and is still kept" {
  var sale = sell("tuna plum")
  _ = give_back(edit sale, "tuna")
  before = copy sale
  expect give_back(edit sale, each("tuna", "bag", "plum plum")) fails Refusal.not_returnable
  expect sale == before
}

test "a coupon moves to a kept item if it can, and otherwise goes back to the member" {
  var sale = sell("pudding daifuku bag", coupons: "a")
  expect give_back(edit sale, "pudding") is Refund { yen: 220, coupons: [], .. }

  refund = give_back(edit sale, "daifuku")
  expect refund.yen == 110 and refund.coupons == [Code("a")]
  expect sale.coupons().is_empty()
}

test "of several coupons for one offer, those shown first are spent first and given back last" {
  var sale = sell("pudding daifuku", coupons: "c a b")
  expect sale.coupons() == [Code("c"), Code("a")]
  expect give_back(edit sale, "pudding").coupons == [Code("a")]
  expect give_back(edit sale, "daifuku").coupons == [Code("c")]
}

test "a coupon stays spent while the customer keeps more than they've paid for" {
  var sale = sell_salmon_and_free_pudding()
  expect give_back(edit sale, "salmon pudding") is Refund { yen: 0, coupons: [], .. }
  expect give_back(edit sale, "salmon").coupons == [Code("a")]
}

test "a coupon that the sale didn't spend has no part in its returns" {
  // The lunch set takes the tea, and saves as much as this coupon for it would.
  items = items_of("salmon tuna green-tea")
  tea_offer = offers.Offer {
    id: names.OfferId("tea-coupon"),
    audience: :coupon,
    slots: [offers.Slot { tag: names.Tag("tea") }],
    reward: :off(80),
  }

  deals = member_deals(items) + [Deal { offer: tea_offer, coupon: Code("a") }]
  var sale = hanas_sale(items, deals)
  expect sale.coupons().is_empty()
  expect give_back(edit sale, "salmon").yen == 100  // The tuna and the tea cost 290.
}

test "a return that's worth nothing restores no points, and a later one restores them first" {
  var sale = sell("salmon salmon salmon")
  sale.redeem(:exactly(200), 200)
  expect give_back(edit sale, "salmon") is Refund { yen: 0, points: 0, restored: 0, .. }
  expect give_back(edit sale, "salmon") is Refund { yen: 0, points: 0, restored: 170, .. }
  expect give_back(edit sale, "salmon") is Refund { yen: 150, points: 1, restored: 30, .. }
}

test "points count as payment for the kept items, so a coupon comes back though no money does" {
  var sale = sell("pudding tuna", coupons: "a")
  sale.redeem(:all, 1_000)
  refund = give_back(edit sale, "pudding")
  expect refund.yen == 0 and refund.restored == 170 and refund.coupons == [Code("a")]
}

test "a faulty item gets its product's highest line that's left" {
  var sale = sell("salmon salmon salmon salmon")  // The lines are 117, 117, 116 and 180.
  expect give_back(edit sale, "salmon", each(Reason.all)).yen == 180
  expect give_back(edit sale, "salmon", :faulty).yen == 117
  expect give_back(edit sale, "salmon", :faulty).yen == 117
  expect give_back(edit sale, "salmon", :faulty).yen == 116
}

test "an ordinary return uses up a line even if it's worth nothing" {
  var sale = sell("salmon ".repeat(6))  // Four lines are 117, and two are 116.
  expect give_back(edit sale, "salmon").yen == 0
  expect give_back(edit sale, "salmon salmon", :faulty).yen == 350  // As an ordinary one would be.
  expect give_back(edit sale, "salmon", :faulty).yen == 117
  expect give_back(edit sale, "salmon", :faulty).yen == 116
}

test "a faulty item never gets more than is still paid, in money or in points" {
  (others, left) = each(("", 110), ("bag", 113))
  redeemed = each(0, 300)
  var sale = sell("pudding daifuku {others}", coupons: "a")
  sale.redeem(:exactly(redeemed), redeemed)
  first = give_back(edit sale, "pudding", each(Reason.all))
  expect first.yen + first.restored == 220

  second = give_back(edit sale, "daifuku", :faulty)  // Its line shows 160.
  expect second.yen + second.restored == left
  expect sale.refunded() == sale.due() and sale.restored() == redeemed
}

test "a faulty return gives a coupon back if the kept items were paid for before it" {
  var sale = sell("salmon salmon salmon pudding", coupons: "a")
  expect give_back(edit sale, "salmon pudding", :faulty) is Refund { yen: 287, coupons: [_], .. }
  expect sale.still_paid() == 233  // The two salmon cost 360.
}

test "a faulty return gives no coupon back while the kept items cost more than was paid" {
  var sale = sell_salmon_and_free_pudding()
  expect give_back(edit sale, "salmon pudding", :faulty) is Refund { yen: 117, coupons: [], .. }
  expect give_back(edit sale, "salmon", :faulty) is Refund { yen: 117, coupons: [_], .. }
}

test "a faulty item can't come back unless it was bought" {
  var sale = sell("tuna plum")
  expect give_back(edit sale, each("bag", "tuna tuna"), :faulty) fails Refusal.not_returnable
}

type Food = Int where 0 <= it < 7
type Visits = List<(Food, Reason)> where it.size <= 16  // Each one reprices the whole basket.

fn foods(chosen: [Food]) -> Text {
  skus = ["salmon", "tuna", "plum", "green-tea", "barley-tea", "pudding", "daifuku"]
  chosen.map(food => skus[food]).join(" ")
}

// No offer takes a bag, and no dessert lowers the price of the rest.
test "whatever a fault gave, a bag still gets its price, and a coupon comes back with the desserts" (
  faulty: List<Food>,
  later: Visits,
  kept: List<Food>,
) {
  spoiled = "salmon {foods(faulty)}"
  others = foods(later.map(it => it.0) + kept)
  var sale = sell("{spoiled} {others} daifuku bag", coupons: "a b")
  _ = give_back(edit sale, spoiled, :faulty)
  for (food, reason) in later { _ = give_back(edit sale, foods([food]), reason) }

  still_paid = sale.out_of_pocket()
  expect give_back(edit sale, "bag").yen >= min(3, still_paid)

  desserts = foods(kept).words().filter(sku => sku is "pudding" | "daifuku")
  _ = give_back(edit sale, "daifuku {desserts.join(" ")}", each(Reason.all))
  expect sale.coupons().is_empty()
}

test "an older sale keeps its bill, and its returns get the lowest" {
  items = items_of("salmon salmon salmon barley-tea bag")
  var sale = older_sale(items, member_deals(items), Card("hana"), 100)
  receipt = reply.receipt(sale)
  expect receipt.rows[0] == "BUNDLE 1 offer=lunch-set saving=80"
  expect receipt.fields == ["total=573", "refunded=0", "points=5"]

  sold = copy sale
  expect reply.quote(sold, sale.take_back(id_of("2"), [Sku("bag")])).fields
    == ["kept=460", "refund=113", "points=-1"]
  expect sale.bill == sold.bill and sale.carries_on(sold)
}
