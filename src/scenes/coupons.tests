// Who can use a coupon, and when it's spent or given back.
import tasks
import server/scenarios
import ../samples
import ./registers { reconnect, restart_with_catalog, send, send_all }
import ./shop {
  abandon, Abandonment, expect_balance, is_coupon_spent, pudding_with_coupon, with_coupon,
  with_sale,
}

with scenarios

test "a coupon is taken from its owner only, and once in a basket" {
  with_coupon(() => {
    expect send("office", "ENROLL ken") == "OK office"
    expect send_all("east", "OPEN 1, COUPON c1") == "ERR scanning needs_member"
    expect send_all("east", "MEMBER ken, COUPON c1") == "ERR scanning unknown_coupon"
    expect send_all("west", "OPEN 1, MEMBER hana, COUPON c2") == "ERR scanning unknown_coupon"
    expect send_all("west", "COUPON c1, COUPON c1") == "ERR scanning duplicate"
  })
}

type CouponFate = unspent | spent | given_back | withdrawn

test "whatever has become of another member's coupon, it looks like one that was never issued" {
  fate = each(CouponFate.all)
  with_coupon(() => {
    expect send("office", "ENROLL ken") == "OK office"
    sale = "OPEN 1, {pudding_with_coupon}, PAY 170"
    match fate {
      :unspent => {}
      :spent => expect send_all("east", sale).starts_with("OK ready")
      :given_back => {
        refund = send_all("east", "{sale}, RETURN 2 east/1, SCAN pudding, TOTAL, REFUND")
        expect refund.ends_with("coupons=c1")
      }
      :withdrawn => {
        restart_with_catalog(samples.catalog_json.replace("dessert-coupon", "new-coupon"))
        reconnect("west")
      }
    }

    expect send("west", "OPEN 1") == "OK scanning"
    for code in ["c1", "never-issued"] {
      expect send("west", "COUPON {code}") == "ERR scanning needs_member"
    }

    expect send("west", "MEMBER ken") == "OK scanning balance=0"
    for code in ["c1", "never-issued"] {
      expect send("west", "COUPON {code}") == "ERR scanning unknown_coupon"
    }
  })
}

test "a payment spends the coupons that gave a discount, and no others" {
  with_coupon(() => {
    expect send_all("east", "OPEN 1, MEMBER hana, COUPON c1, SCAN bag, TOTAL, PAY 3")
      == "OK ready receipt=east/1 change=0"
    expect not is_coupon_spent()

    expect send_all("east", "OPEN 2, {pudding_with_coupon}") == """
      BUNDLE 1 offer=dessert-coupon saving=50 coupon=c1
      LINE pudding price=220 discount=50 net=170 bundle=1
      OK paying total=170 points=1
      """
    expect send("east", "PAY 170") == "OK ready receipt=east/2 change=0"
    expect is_coupon_spent()
  })
}

test "an abandoned basket uses up no coupon, and earns no points" {
  how = each(Abandonment.all)
  with_coupon(() => {
    expect send_all("east", "OPEN 1, {pudding_with_coupon}").contains("coupon=c1")
    abandon(how, due: 170)
    expect not is_coupon_spent()
    expect_balance(0, client: "west")
  })
}

test "when two registers take one coupon at once, only one sale goes through" {
  with_coupon(() => {
    for client in ["east", "west"] { _ = send_all(client, "OPEN 1, {pudding_with_coupon}") }

    replies = simulate(only: [], () => tasks.map(["east", "west"], it => send(it, "PAY 170")))
    expect replies.count(reply => reply.starts_with("OK ready")) == 1
    expect replies.has("ERR paying coupon_spent")
    expect_balance(1)
  })
}

test "a coupon that was given back can be spent again, and the first sale has no hold on it" {
  with_sale(() => {
    expect send_all("east", "RETURN 2 east/1, SCAN pudding, TOTAL, REFUND")
      == "OK ready refund=170 points=-2 coupons=c1"
    expect send_all("east", "OPEN 3, {pudding_with_coupon}, PAY 170")
      == "OK ready receipt=east/3 change=0"

    expect send_all(
      "east",
      "RETURN 4 east/1, SCAN salmon, SCAN tuna, SCAN green-tea, TOTAL, REFUND",
    ) == "OK ready refund=390 points=-3"
    expect is_coupon_spent()
  })
}
