import ./offers { Price }
import ./samples { dessert_coupons, items_of, sample_catalog_with }

// Shows a member's bill as the offers of its bundles, and its total.
fn chosen(skus: Str, coupons: Str = "", coupon_off: Price = 50) -> Text {
  items = items_of(skus)
  won = bill(items, sample_catalog_with(coupon_off).deals(items, true, dessert_coupons(coupons)))
  (won.bundles.map(bundle => "{bundle.offer}") + ["= {won.total}"]).join(" ")
}

expect chosen("", coupons: "c1") == "= 0"

test "each of the four bills wins when it's the lowest" {
  expect chosen("salmon salmon salmon salmon green-tea green-tea") == "lunch-set lunch-set = 780"
  expect chosen("salmon salmon salmon barley-tea") == "three-rice-balls = 460"
  expect chosen("salmon tuna green-tea pudding", coupons: "c1") == "lunch-set dessert-coupon = 560"
  expect chosen("salmon salmon salmon barley-tea pudding", coupons: "c1")
    == "dessert-coupon three-rice-balls = 630"
}

test "a tie with a guest's bill goes to the members' offers" {
  expect chosen("salmon plum barley-tea pudding") == "lunch-set = 610"
}

test "a tie between the two bills with coupons goes to the members' offers" {
  expect chosen("salmon plum barley-tea pudding daifuku", coupons: "c1")
    == "lunch-set dessert-coupon = 720"
}

test "a coupon is on the bill only if it lowers the total" {
  expect chosen("green-tea pudding", coupons: "c1", coupon_off: each(29, 30)) == "tea-time = 330"
  expect chosen("green-tea pudding", coupons: "c1", coupon_off: 31) == "dessert-coupon = 329"
}

test "a guest's bill wins a tie with the same bill with a coupon" {
  expect chosen("salmon salmon salmon barley-tea pudding", coupons: "c1", coupon_off: 30)
    == "tea-time three-rice-balls = 650"
}

test "the coupons that are shown count all together or not at all" {
  // One coupon and tea time would come to 470, but the second coupon takes tea time's dessert.
  expect chosen("green-tea pudding daifuku", coupons: "c1 c2", coupon_off: 20)
    == "dessert-coupon dessert-coupon = 480"
}
