// Faulty returns, and the returns that follow one.
import tasks
import server/scenarios { start }
import ../main { with_server }
import ./registers { last_line, reconnect, send, send_all }
import ./shop {
  expect_balance, expect_return, is_coupon_spent, pudding_with_coupon, sell_to_guest,
  total_for_hana, with_coupon, with_points, with_sale,
}

with scenarios

test "a faulty item gets its line's net, and the receipt says why after a kill" {
  with_sale(() => {
    ordinary = send_all("west", "RETURN 2 east/1, SCAN green-tea, TOTAL")
    expect last_line(ordinary) == "OK refunding kept=500 refund=60 points=0"
    expect send_all("west", "CANCEL, RETURN 2 east/1 faulty") == "OK returning"
    expect send("west", "SCAN green-tea") == "OK returning price=140"
    expect send("west", "TOTAL") == ordinary.replace("refund=60 points=0", "refund=116 points=-1")
    expect send("west", "REFUND") == "OK ready refund=116 points=-1"
    expect_balance(4)

    scenarios.kill()
    start([])
    reconnect("office")
    expect send("office", "RECEIPT east/1").lines().last_items(2) == [
      "REFUND west/2 items=green-tea refund=116 points=-1 reason=faulty",
      "OK office total=560 refunded=116 points=4",
    ]
  })
}

test "an ordinary return after a faulty one needs a new number, and gets its line's net" {
  with_sale(() => {
    expect_return("2 east/1 faulty", "green-tea", kept: 500, refund: "refund=116 points=-1")
    for mark in ["", "faulty"] {
      expect send("west", "RETURN 2 east/1 {mark}") == "ERR ready duplicate"
    }

    for mark in ["broken", "ordinary", "FAULTY", "faulty faulty"] {
      expect send("west", "RETURN 3 east/1 {mark}") == "ERR ready bad_arguments"
    }

    expect_return("3 east/1", "tuna", kept: 350, refund: "refund=124 points=-1")
    expect send("west", "RETURN 3 east/1 faulty") == "ERR ready duplicate"
    expect send("office", "RECEIPT east/1").lines().last_items(2) == [
      "REFUND west/3 items=tuna refund=124 points=-1",
      "OK office total=560 refunded=240 points=3",
    ]
  })
}

test "faulty items of one product get its lines, from the highest down" {
  with_server(() => {
    sell_to_guest("salmon salmon salmon", total: 350)
    expect last_line(send_all("east", "RETURN 2 east/1 faulty, SCAN salmon, SCAN salmon, TOTAL"))
      == "OK refunding kept=180 refund=234 points=0"

    expect_return("2 east/1 faulty", "salmon", kept: 360, refund: "refund=117 points=0")
    expect_return("3 east/1 faulty", "salmon", kept: 180, refund: "refund=117 points=0")
    expect_return("4 east/1 faulty", "salmon", kept: 0, refund: "refund=116 points=0")
  })
}

test "an ordinary return uses up the highest line too" {
  with_server(() => {
    sell_to_guest("salmon salmon salmon salmon", total: 530)
    expect_return("2 east/1", "salmon", kept: 350, refund: "refund=180 points=0")
    expect_return("3 east/1 faulty", "salmon", kept: 360, refund: "refund=117 points=0")
  })
}

test "a faulty item gets an ordinary refund if that's more, and the next gets only what's left" {
  with_coupon(() => {
    expect total_for_hana("pudding daifuku", ["c1"])
      .contains("pudding price=220 discount=50 net=170")
    expect send("east", "PAY 330") == "OK ready receipt=east/1 change=0"
    expect_return("2 east/1 faulty", "pudding", kept: 110, refund: "refund=220 points=-2")
    expect is_coupon_spent()

    // Its line shows 160, but that would bring the refunds to more than she paid.
    expect_return("3 east/1 faulty", "daifuku", kept: 0, refund: "refund=110 points=-1 coupons=c1")
  })
}

test "a faulty item gets its line and its coupon, though an earlier refund had the coupon's saving" {
  with_coupon(() => {
    _ = total_for_hana("pudding daifuku salmon", ["c1"])
    expect send("east", "PAY 510") == "OK ready receipt=east/1 change=0"
    expect_return("2 east/1", "pudding", kept: 290, refund: "refund=220 points=-3")

    refund = "refund=160 points=-1 coupons=c1"
    expect_return("3 east/1 faulty", "daifuku", kept: 180, refund: refund)
    expect_balance(1)
  })
}

test "a faulty return adds up its lines, and gives back the coupons that an ordinary one would" {
  with_sale(() => {
    refund = "refund=286 points=-3 coupons=c1"
    expect_return("2 east/1 faulty", "green-tea pudding", kept: 330, refund: refund)
    expect not is_coupon_spent()
    expect send("office", "RECEIPT east/1")
      .lines()
      .has("REFUND west/2 items=green-tea,pudding {refund} reason=faulty")
  })
}

test "a faulty return gives back the redeemed points first" {
  with_points(() => {
    _ = total_for_hana("salmon tuna green-tea pudding", ["c1"])
    expect send_all("east", "REDEEM 100, PAY 460").starts_with("OK ready")

    refund = "refund=16 points=0 restored=100"
    expect_return("2 east/1 faulty", "green-tea", kept: 500, refund: refund)
    expect_balance(224)
    expect send("office", "RECEIPT east/1")
      .lines()
      .has("REFUND west/2 items=green-tea {refund} reason=faulty")
  })
}

test "the mark lasts through a void, and ends with its return" {
  with_sale(() => {
    quote = send_all("west", "RETURN 2 east/1 faulty, SCAN tuna, VOID tuna, SCAN green-tea, TOTAL")
    expect last_line(quote) == "OK refunding kept=500 refund=116 points=-1"
    expect send("west", "CANCEL") == "OK ready"
    expect_return("2 east/1", "green-tea", kept: 500, refund: "refund=60 points=0")
  })
}

test "when two registers refund a faulty item at once, its line is paid out once" {
  with_server(() => {
    sell_to_guest("salmon salmon salmon salmon", total: 530)
    _ = send_all("east", "RETURN 2 east/1 faulty, SCAN salmon, TOTAL")
    _ = send_all("west", "RETURN 2 east/1 {each("", "faulty")}, SCAN salmon, TOTAL")

    replies = simulate(only: [], () => tasks.map(["east", "west"], it => send(it, "REFUND")))
    expect replies.sorted() == ["ERR refunding stale", "OK ready refund=180 points=0"]
  })
}

// ## Returns after a faulty one

test "a later return doesn't take back what a fault gave" {
  with_server(() => {
    sell_to_guest("salmon salmon salmon barley-tea", total: 460)
    expect_return("2 east/1 faulty", "salmon", kept: 470, refund: "refund=117 points=0")
    expect_return("3 east/1", "barley-tea", kept: 360, refund: "refund=110 points=0")
    expect_return("4 east/1", "salmon", kept: 180, refund: "refund=117 points=0")
    expect_return("5 east/1", "salmon", kept: 0, refund: "refund=116 points=0")
  })
}

test "with no faulty return, a later one first makes up for a broken bundle" {
  with_server(() => {
    sell_to_guest("salmon salmon salmon barley-tea", total: 460)
    expect_return("2 east/1", "salmon", kept: 470, refund: "refund=0 points=0")
    expect_return("3 east/1", "barley-tea", kept: 360, refund: "refund=100 points=0")
  })
}

test "after a faulty return, a coupon comes back with its dessert" {
  mark = each("", "faulty")
  with_coupon(() => {
    _ = total_for_hana("salmon salmon salmon daifuku", ["c1"])
    expect send("east", "PAY 460") == "OK ready receipt=east/1 change=0"
    expect_return("2 east/1 faulty", "salmon", kept: 470, refund: "refund=117 points=-1")

    refund = "refund=110 points=-1 coupons=c1"
    expect_return("3 east/1 {mark}", "daifuku", kept: 360, refund: refund)
    expect send_all("east", "OPEN 4, {pudding_with_coupon}, PAY 170")
      == "OK ready receipt=east/4 change=0"
  })
}

test "after a faulty return, an ordinary one gets no more than it takes off the kept items' price" {
  with_coupon(() => {
    _ = total_for_hana("pudding daifuku salmon", ["c1"])
    expect send("east", "PAY 510") == "OK ready receipt=east/1 change=0"
    expect_return("2 east/1 faulty", "pudding", kept: 290, refund: "refund=220 points=-3")

    // Its line shows 160, but the coupon has moved to it.
    expect_return("3 east/1", "daifuku", kept: 180, refund: "refund=110 points=-1 coupons=c1")
  })
}

test "after a faulty return, an ordinary one gets only what it takes off the price, in points too" {
  with_points(() => {
    bill = total_for_hana("salmon salmon salmon barley-tea")
    expect last_line(bill) == "OK paying total=460 points=4"
    expect send_all("east", "REDEEM 200, PAY 260")
      == "OK ready receipt=east/1 change=0 redeemed=200"
    expect_balance(22)

    expect_return("2 east/1 faulty", "salmon", kept: 390, refund: "refund=0 points=0 restored=117")
    expect_return("3 east/1", "barley-tea", kept: 360, refund: "refund=0 points=0 restored=30")
    expect_balance(169)
  })
}

test "a pudding and a faulty tea get their lines' nets in either order" {
  is_ordinary_first = each(true, false)
  with_sale(() => {
    if is_ordinary_first {
      expect_return("2 east/1", "pudding", kept: 390, refund: "refund=170 points=-2 coupons=c1")
      expect_return("3 east/1 faulty", "green-tea", kept: 330, refund: "refund=116 points=-1")
    } else {
      expect_return("2 east/1 faulty", "green-tea", kept: 500, refund: "refund=116 points=-1")
      expect_return("3 east/1", "pudding", kept: 330, refund: "refund=170 points=-2 coupons=c1")
    }
  })
}
