// Ordinary returns.
import tasks
import server/scenarios
import ../main { with_server }
import ./registers { last_line, send, send_all }
import ./shop { expect_balance, is_coupon_spent, sell_to_guest, with_sale }

with scenarios

test "a return at any register reprices what's kept, and adjusts points and coupons" {
  with_sale(() => {
    expect send("west", "RETURN 7 east/1") == "OK returning"
    expect send("west", "SCAN salmon") == "OK returning price=180"
    expect send("west", "TOTAL") == """
      BUNDLE 1 offer=dessert-coupon saving=50 coupon=c1
      LINE pudding price=220 discount=50 net=170 bundle=1
      LINE green-tea price=140 discount=0 net=140
      LINE tuna price=150 discount=0 net=150
      OK refunding kept=460 refund=100 points=-1
      """
    expect send("west", "SCAN tuna") == "ERR refunding out_of_turn"
    expect send("west", "REFUND") == "OK ready refund=100 points=-1"
    expect_balance(4, client: "west")
    expect is_coupon_spent()

    expect send_all("east", "RETURN 2 east/1, SCAN pudding, SCAN tuna, TOTAL, REFUND")
      == "OK ready refund=320 points=-3 coupons=c1"
    expect not is_coupon_spent()
    expect send("office", "RECEIPT east/1").lines().last_items(3) == [
      "REFUND west/7 items=salmon refund=100 points=-1",
      "REFUND east/2 items=pudding,tuna refund=320 points=-3 coupons=c1",
      "OK office total=560 refunded=420 points=1",
    ]
  })
}

test "a return takes only what's still kept, and does nothing until it's refunded" {
  with_sale(() => {
    expect send("west", "RETURN 7 east/2") == "ERR ready unknown_receipt"
    expect send("west", "RETURN 7 east") == "ERR ready bad_arguments"
    expect send_all("west", "RETURN 7 east/1, TOTAL") == "ERR returning nothing_scanned"
    expect send("west", "SCAN bag") == "ERR returning not_returnable"
    expect send_all("west", "SCAN tuna, SCAN tuna") == "ERR returning not_returnable"
    expect send_all("west", "VOID tuna, VOID tuna") == "ERR returning not_scanned"
    expect send_all("west", "SCAN tuna, REFUND") == "ERR returning out_of_turn"
    expect send_all("west", "TOTAL, CANCEL, POINTS hana") == "OK ready balance=5"
    expect send_all("west", "RETURN 7 east/1, SCAN tuna, CANCEL") == "OK ready"

    expect send_all("west", "RETURN 7 east/1, SCAN tuna, TOTAL, REFUND").starts_with("OK ready")
    expect send("west", "RETURN 7 east/1") == "ERR ready duplicate"
    expect send_all("west", "RETURN 8 east/1, SCAN tuna") == "ERR returning not_returnable"
  })
}

test "a void takes the named product out of a return, wherever it was scanned" {
  (voided, refund) = each(
    ("salmon", "items=tuna,pudding refund=240 points=-2 coupons=c1"),
    ("tuna", "items=salmon,pudding refund=270 points=-3 coupons=c1"),
    ("pudding", "items=salmon,tuna refund=250 points=-2"),
  )
  with_sale(() => {
    _ = send_all("west", "RETURN 7 east/1, SCAN salmon, SCAN tuna, SCAN pudding")
    expect send("west", "VOID green-tea") == "ERR returning not_scanned"

    receipt = send_all("west", "VOID {voided}, TOTAL, REFUND, RECEIPT east/1")
    expect receipt.lines().has("REFUND west/7 {refund}")
  })
}

test "when two registers refund one sale at once, only one quote is paid out" {
  with_sale(() => {
    for client in ["east", "west"] { _ = send_all(client, "RETURN 7 east/1, SCAN tuna, TOTAL") }

    replies = simulate(only: [], () => tasks.map(["east", "west"], it => send(it, "REFUND")))
    expect replies.sorted() == ["ERR refunding stale", "OK ready refund=70 points=-1"]
  })
}

test "a quote is stale even if the return that got in first refunded nothing" {
  with_server(() => {
    sell_to_guest("salmon salmon salmon", total: 350)
    for client in ["east", "west"] {
      expect last_line(send_all(client, "RETURN 7 east/1, SCAN salmon, TOTAL"))
        == "OK refunding kept=360 refund=0 points=0"
    }

    expect send("east", "REFUND") == "OK ready refund=0 points=0"
    expect send("west", "REFUND") == "ERR refunding stale"  // It would now come to 170.
    expect send_all("west", "CANCEL, RETURN 7 east/1, SCAN salmon, TOTAL, REFUND")
      == "OK ready refund=170 points=0"
  })
}
