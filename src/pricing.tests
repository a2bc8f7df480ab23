import ./samples { dessert_coupons, items_of, sample_catalog }

// Shows a bill as its bundles with each line's net price, then its single items, and its total.
fn priced(skus: Str, is_member: Bool = true, coupons: Str = "") -> Text {
  items = items_of(skus)
  bill = price(items, sample_catalog().deals(items, is_member, dessert_coupons(coupons)))
  bundles = bill.bundles.map(bundle => {
    nets = bundle.lines.map(line => "{line.item.sku}:{line.net()}").join(" ")
    "{bundle.offer}({nets})"
  })

  (bundles + bill.singles.map(item => "{item.sku}") + ["= {bill.total}"]).join(" ")
}

expect priced("") == "= 0"

test "an earlier offer gets an item that a later one could also use" {
  expect priced("pudding green-tea tuna salmon")
    == "lunch-set(salmon:150 tuna:124 green-tea:116) pudding = 610"
}

test "a member's offer is skipped for a guest" {
  expect priced("pudding green-tea tuna salmon", is_member: false)
    == "tea-time(green-tea:129 pudding:201) salmon tuna = 660"
}

test "an offer repeats, and takes the dearest items first" {
  expect priced("plum tuna salmon plum tuna salmon salmon")
    == "three-rice-balls(salmon:117 salmon:117 salmon:116) "
      + "three-rice-balls(tuna:123 tuna:122 plum:105) plum = 830"
}

test "a bundle that would save nothing leaves its items for a later one" {
  expect priced("plum plum barley-tea daifuku")
    == "tea-time(barley-tea:98 daifuku:142) plum plum = 500"
}

test "a bundle that's only partly filled leaves its items for a later one" {
  expect priced("salmon green-tea pudding") == "tea-time(green-tea:129 pudding:201) salmon = 510"
}

test "each coupon makes one bundle, whose items get no other offer" {
  expect priced("pudding daifuku green-tea", coupons: "a")
    == "dessert-coupon(pudding:170) tea-time(green-tea:126 daifuku:144) = 440"
  expect priced("pudding daifuku green-tea", coupons: "a b c")
    == "dessert-coupon(pudding:170) dessert-coupon(daifuku:110) green-tea = 420"
}

test "of two items at one price, the first by product code goes in the bundle" {
  var items = items_of("tuna salmon plum plum")
  for edit item in items { item.price = 150 }

  if each(false, true) { items.reverse() }
  bill = price(items, sample_catalog().deals(items, false, []))
  expect bill.singles.map(item => "{item.sku}") == ["tuna"]
}
