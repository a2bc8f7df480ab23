// Scanning a basket, and which of the four bills it gets.
import server/scenarios
import ../main { with_server }
import ../offers { Price }
import ../samples
import ./registers { last_line, reconnect_all, restart_with_catalog, send, send_all }
import ./shop { expect_balance, is_coupon_spent, scans, total_for_hana, with_coupon }

with scenarios

// ## Scanning

test "a scan with no basket open is a price check" {
  with_server(() => {
    expect send("east", "SCAN green-tea") == "OK ready price=140 name=緑茶 600ml"
    expect send("east", "SCAN whale") == "ERR ready unknown_product"
  })
}

test "a total lists each bundle and line, and freezes scanning" {
  with_server(() => {
    expect send("east", "OPEN 1") == "OK scanning"
    expect send("east", "SCAN bag") == "OK scanning price=3 name=レジ袋"
    expect send_all("east", "SCAN pudding, SCAN green-tea, TOTAL") == """
      BUNDLE 1 offer=tea-time saving=30
      LINE green-tea price=140 discount=11 net=129 bundle=1
      LINE pudding price=220 discount=19 net=201 bundle=1
      LINE bag price=3 discount=0 net=3
      OK paying total=333 points=0
      """

    for request in ["SCAN tuna", "VOID bag", "OPEN 2", "TOTAL"] {
      expect send("east", request) == "ERR paying out_of_turn"
    }

    expect send("east", "CANCEL") == "OK ready"
  })
}

test "a void takes out one item, and a refused request leaves the basket as it was" {
  with_server(() => {
    expect send_all("east", "OPEN 1, TOTAL") == "ERR scanning nothing_scanned"
    expect send_all("east", "SCAN tuna, SCAN tuna, VOID tuna") == "OK scanning"
    expect send("east", "VOID plum") == "ERR scanning not_scanned"
    expect send("east", "SCAN whale") == "ERR scanning unknown_product"
    expect send("east", "SCAN tuna tuna") == "ERR scanning bad_arguments"
    expect send("east", "OPEN 2") == "ERR scanning out_of_turn"
    expect last_line(send("east", "TOTAL")) == "OK paying total=150 points=0"
  })
}

test "a void takes the named product out of a basket, wherever it was scanned" {
  (voided, total) = each(("salmon", 153), ("tuna", 183), ("bag", 330))
  with_server(() => {
    reply = send_all("east", "OPEN 1, SCAN salmon, SCAN tuna, SCAN bag, VOID {voided}, TOTAL")
    expect last_line(reply) == "OK paying total={total} points=0"
  })
}

// ## The lowest of four bills

fn pay_and_quote_return(skus: Str) -> Text {
  send_all("east", "PAY 1000, RETURN 2 east/1, {scans(skus)}, TOTAL")
}

// A reply without its LINE rows.
fn outline(reply: Str) -> Text {
  reply.lines().filter(it => not it.starts_with("LINE")).join("\n")
}

fn with_coupon_for(yen: Price, scenario: fn()) {
  with_coupon(() => {
    restart_with_catalog(samples.catalog_json_with(yen))
    reconnect_all()
    scenario()
  })
}

test "a member gets a guest's bill if it's lower, and earns points on it" {
  with_coupon(() => {
    expect total_for_hana("salmon salmon salmon barley-tea") == """
      BUNDLE 1 offer=three-rice-balls saving=190
      LINE salmon price=180 discount=63 net=117 bundle=1
      LINE salmon price=180 discount=63 net=117 bundle=1
      LINE salmon price=180 discount=64 net=116 bundle=1
      LINE barley-tea price=110 discount=0 net=110
      OK paying total=460 points=4
      """
    expect last_line(pay_and_quote_return("barley-tea"))
      == "OK refunding kept=350 refund=110 points=-1"
    expect_balance(4)
    expect send_all("east", "REFUND, POINTS hana") == "OK ready balance=3"
  })
}

test "a member who got a guest's bill still has the members' offers for what she keeps" {
  with_coupon(() => {
    expect outline(total_for_hana("salmon salmon salmon green-tea pudding")) == """
      BUNDLE 1 offer=tea-time saving=30
      BUNDLE 2 offer=three-rice-balls saving=190
      OK paying total=680 points=6
      """
    expect pay_and_quote_return("salmon") == """
      BUNDLE 1 offer=lunch-set saving=110
      LINE salmon price=180 discount=39 net=141 bundle=1
      LINE salmon price=180 discount=40 net=140 bundle=1
      LINE green-tea price=140 discount=31 net=109 bundle=1
      LINE pudding price=220 discount=0 net=220
      OK refunding kept=610 refund=70 points=0
      """
  })
}

test "a member can have her coupon without the members' offers" {
  with_coupon(() => {
    expect outline(total_for_hana("salmon salmon salmon barley-tea pudding", ["c1"])) == """
      BUNDLE 1 offer=dessert-coupon saving=50 coupon=c1
      BUNDLE 2 offer=three-rice-balls saving=190
      OK paying total=630 points=6
      """
    expect last_line(pay_and_quote_return("pudding"))
      == "OK refunding kept=460 refund=170 points=-2 coupons=c1"
    expect is_coupon_spent()
    expect send("east", "REFUND") == "OK ready refund=170 points=-2 coupons=c1"
    expect not is_coupon_spent()
  })
}

test "a member who got the members' offers can get a guest's bill for what she keeps" {
  with_coupon(() => {
    expect outline(total_for_hana("salmon salmon salmon salmon green-tea green-tea")) == """
      BUNDLE 1 offer=lunch-set saving=110
      BUNDLE 2 offer=lunch-set saving=110
      OK paying total=780 points=7
      """
    expect pay_and_quote_return("salmon green-tea") == """
      BUNDLE 1 offer=three-rice-balls saving=190
      LINE salmon price=180 discount=63 net=117 bundle=1
      LINE salmon price=180 discount=63 net=117 bundle=1
      LINE salmon price=180 discount=64 net=116 bundle=1
      LINE green-tea price=140 discount=0 net=140
      OK refunding kept=490 refund=290 points=-3
      """
  })
}

test "if a guest's bill comes to the same, a member is shown her own" {
  with_coupon(() => {
    expect outline(total_for_hana("salmon plum barley-tea pudding")) == """
      BUNDLE 1 offer=lunch-set saving=30
      OK paying total=610 points=6
      """
  })
}

test "a coupon is spent only if it lowers the total" {
  (yen, shown) = each(
    (30, "BUNDLE 1 offer=tea-time saving=30\nOK paying total=330 points=3"),
    (31, "BUNDLE 1 offer=dessert-coupon saving=31 coupon=c1\nOK paying total=329 points=3"),
  )
  with_coupon_for(yen, () => {
    expect outline(total_for_hana("green-tea pudding", ["c1"])) == shown
    expect send("east", "PAY 330").starts_with("OK ready")
    expect is_coupon_spent() == (yen == 31)
  })
}

test "a coupon comes back once the kept items are cheaper without it, though one still fits it" {
  with_coupon_for(20, () => {
    expect last_line(total_for_hana("green-tea pudding daifuku", ["c1"]))
      == "OK paying total=470 points=4"
    expect outline(pay_and_quote_return("daifuku")) == """
      BUNDLE 1 offer=tea-time saving=30
      OK refunding kept=330 refund=140 points=-1 coupons=c1
      """
    expect is_coupon_spent()
    expect send("east", "REFUND") == "OK ready refund=140 points=-1 coupons=c1"
    expect not is_coupon_spent()
  })
}
