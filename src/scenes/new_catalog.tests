// What a restart with another catalog changes, and what it doesn't.
import server/scenarios
import ../samples
import ./registers { reconnect, restart_with_catalog, send, send_all }
import ./shop { expect_return, is_coupon_spent, total_for_hana, with_coupon, with_sale }

with scenarios

test "a return uses the prices, offers and points rate of the sale, whatever the catalog says now" {
  with_sale(() => {
    expect send("office", "ISSUE c2 hana dessert-coupon") == "OK office"
    restart_with_catalog(`{ "yen_per_point": 1, "products": [], "offers": [] }`)
    reconnect("east")

    expect send_all("east", "RETURN 2 east/1, SCAN salmon, TOTAL, REFUND")
      == "OK ready refund=100 points=-1"
    expect send_all("east", "OPEN 3, MEMBER hana, COUPON c2") == "ERR scanning unknown_offer"
  })
}

test "a coupon whose offer has gone still counts in its sale's returns, and works once it's back" {
  with_coupon(() => {
    _ = total_for_hana("pudding daifuku", ["c1"])
    expect send("east", "PAY 330") == "OK ready receipt=east/1 change=0"
    restart_with_catalog(samples.catalog_json.replace("dessert-coupon", "new-coupon"))
    reconnect("west")

    expect_return("2 east/1", "pudding", kept: 110, refund: "refund=220 points=-2")
    expect_return("3 east/1", "daifuku", kept: 0, refund: "refund=110 points=-1 coupons=c1")
    expect send_all("west", "OPEN 4, MEMBER hana, COUPON c1") == "ERR scanning unknown_offer"

    restart_with_catalog(samples.catalog_json)
    reconnect("west")
    expect not is_coupon_spent()
  })
}

test "a new sale earns points at the new catalog's rate" {
  with_sale(() => {
    rate = `"yen_per_point"`
    restart_with_catalog(samples.catalog_json.replace("{rate}: 100", "{rate}: 7"))
    reconnect("east")

    expect send_all("east", "OPEN 2, MEMBER hana, SCAN tuna, TOTAL, PAY 150, POINTS hana")
      == "OK ready balance={5 + 21}"
  })
}
