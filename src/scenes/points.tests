// The points that a member earns, pays with and gets back.
import tasks
import server/scenarios { start }
import ../main { with_server }
import ./registers { connect_as_east, cut_the_power, last_line, reconnect, send, send_all }
import ./shop {
  abandon, Abandonment, expect_balance, expect_return, is_coupon_spent, total_for_hana,
  tuna_for_points, with_points, with_sale,
}

with scenarios

// ## Earning

test "a member gets member offers, and points once the sale is paid" {
  with_server(() => {
    expect send("office", "ENROLL hana") == "OK office"
    expect send_all("east", "OPEN 1, SCAN salmon, MEMBER ken") == "ERR scanning unknown_member"
    expect send("east", "MEMBER hana") == "OK scanning balance=0"
    expect send("east", "MEMBER hana") == "ERR scanning has_member"
    expect last_line(send_all("east", "SCAN tuna, SCAN green-tea, TOTAL"))
      == "OK paying total=390 points=3"
    expect_balance(0)

    expect send_all("east", "PAY 390, POINTS hana") == "OK ready balance=3"
    expect send("east", "POINTS ken") == "ERR ready unknown_member"
  })
}

test "each member has the points of their own sales, and a guest's sale earns nobody any" {
  with_server(() => {
    expect send_all("office", "ENROLL hana, ENROLL ken, ENROLL guest") == "OK office"
    for request in [
      "OPEN 1, MEMBER hana, SCAN pudding, SCAN tuna, TOTAL, PAY 370",
      "OPEN 2, MEMBER ken, SCAN salmon, TOTAL, PAY 180",
      "OPEN 3, SCAN pudding, SCAN plum, TOTAL, PAY 350",
      "OPEN 4, MEMBER hana, SCAN pudding, TOTAL, PAY 220",
      "RETURN 5 east/1, SCAN tuna, TOTAL, REFUND",
      "RETURN 6 east/3, SCAN pudding, TOTAL, REFUND",
    ] {
      expect send_all("east", request).starts_with("OK ready")
    }

    for (card, balance) in [("hana", 4), ("ken", 1), ("guest", 0)] {
      expect send("office", "POINTS {card}") == "OK office balance={balance}"
    }
  })
}

// ## Redeeming

test "points pay for part of a total, and only the money earns more" {
  with_points(() => {
    bill = total_for_hana("salmon tuna green-tea pudding", ["c1"])
    expect last_line(bill) == "OK paying total=560 points=5"
    expect send("east", "REDEEM 100") == "OK paying redeemed=100 due=460 points=4"
    expect send("east", "PAY 459") == "ERR paying not_enough"
    expect_balance(220)

    expect send("east", "PAY 500") == "OK ready receipt=east/1 change=40 redeemed=100"
    expect_balance(124)
    expect is_coupon_spent()
    expect send("east", "RECEIPT east/1").lines().first_items(6) == bill.lines().first_items(6)
  })
}

test "points can pay for a whole sale, which survives a kill" {
  with_points(() => {
    expect send_all("east", "OPEN 1, {tuna_for_points}") == "OK paying redeemed=150 due=0 points=0"
    expect send("east", "PAY 0") == "OK ready receipt=east/1 change=0 redeemed=150"
    expect_balance(70)

    scenarios.kill()
    start([])
    reconnect("office")
    expect_balance(70)
  })
}

test "a refused REDEEM leaves the earlier choice standing" {
  with_points(() => {
    expect send_all("east", "OPEN 1, MEMBER hana, SCAN pudding, SCAN pudding, REDEEM 5")
      == "ERR scanning out_of_turn"
    expect send_all("east", "TOTAL, REDEEM 41") == "OK paying redeemed=41 due=399 points=3"
    for points in ["-1", "+1", "1.0", "ALL", "", "1 2", "all 1", "9000000000000000000"] {
      expect send("east", "REDEEM {points}") == "ERR paying bad_arguments"
    }

    expect send("east", "REDEEM 441") == "ERR paying over_total"
    expect send("east", "REDEEM 221") == "ERR paying not_enough_points"
    expect send("east", "SCAN tuna") == "ERR paying out_of_turn"
    expect send("east", "PAY 400") == "OK ready receipt=east/1 change=1 redeemed=41"
    expect_balance(182)
  })
}

test "only a member's total takes REDEEM" {
  with_sale(() => {
    _ = send_all("east", "OPEN 2, SCAN tuna, TOTAL")
    expect send("east", "REDEEM -1") == "ERR paying bad_arguments"
    for points in ["0", "all", "151"] {
      expect send("east", "REDEEM {points}") == "ERR paying needs_member"
    }

    expect send("office", "REDEEM 1") == "ERR office out_of_turn"
    expect send("west", "REDEEM 1") == "ERR ready out_of_turn"
    expect send_all("west", "RETURN 7 east/1, SCAN tuna, REDEEM 1") == "ERR returning out_of_turn"
    expect send_all("west", "TOTAL, REDEEM 1") == "ERR refunding out_of_turn"
  })
}

test "an abandoned basket takes no points, and REDEEM 0 undoes a choice" {
  how = each(Abandonment.all)
  with_points(() => {
    expect send_all("east", "OPEN 1, {tuna_for_points}").contains("redeemed=150")
    if how is :too_little { expect send("east", "REDEEM 149").contains("due=1") }
    abandon(how, due: 1)
    expect_balance(220, client: "west")

    expect send_all("west", "OPEN 1, {tuna_for_points}, REDEEM 0")
      == "OK paying redeemed=0 due=150 points=1"
    expect send("west", "PAY 150") == "OK ready receipt=west/1 change=0"
    expect_balance(221, client: "west")
  })
}

test "a register whose points have gone can choose again, and pay" {
  with_points(() => {
    for client in ["east", "west"] {
      expect send_all(client, "OPEN 1, {tuna_for_points}")
        == "OK paying redeemed=150 due=0 points=0"
    }

    expect send("east", "PAY 0").starts_with("OK ready")
    expect send("west", "PAY 0") == "ERR paying not_enough_points"
    expect send("west", "REDEEM all") == "OK paying redeemed=70 due=80 points=0"
    expect send("west", "PAY 80") == "OK ready receipt=west/1 change=0 redeemed=70"
    expect_balance(0)
  })
}

test "PAY takes the points that were chosen, if the balance still covers them without its own" {
  with_points(() => {
    _ = total_for_hana("pudding ".repeat(10))
    expect send("east", "REDEEM all") == "OK paying redeemed=220 due=1980 points=19"
    expect_return("2 east/100", "pudding", kept: 21780, refund: "refund=220 points=-3")
    expect send("east", "PAY 1980") == "ERR paying not_enough_points"

    expect send_all("west", "OPEN 3, MEMBER hana, SCAN pudding, SCAN pudding, TOTAL, PAY 440")
      .starts_with("OK ready")
    expect_balance(221)
    expect send("east", "PAY 1980") == "OK ready receipt=east/1 change=0 redeemed=220"
    expect_balance(20)
  })
}

test "when two registers pay with the same points at once, only one sale takes them" {
  (other, refusal) = each(("west", "not_enough_points"), ("east-again", "duplicate"))
  with_points(() => {
    connect_as_east("east-again")
    both = ["east", other]
    for client in both { _ = send_all(client, "OPEN 1, {tuna_for_points}") }

    replies = simulate(only: [], () => tasks.map(both, it => send(it, "PAY 0")))
    expect replies.count(reply => reply.starts_with("OK ready")) == 1
    expect replies.has("ERR paying {refusal}")
    expect_balance(70)
  })
}

// ## Returns

test "returns give back the redeemed points first, and then the money" {
  with_points(() => {
    _ = total_for_hana("salmon tuna green-tea pudding", ["c1"])
    expect last_line(send_all("east", "REDEEM 100, PAY 500, RECEIPT east/1"))
      == "OK ready total=560 refunded=0 points=4 redeemed=100 restored=0"

    expect_return("2 east/1", "green-tea", kept: 500, refund: "refund=0 points=0 restored=60")
    expect_balance(184)

    refund = "refund=130 points=-1 restored=40 coupons=c1"
    expect_return("3 east/1", "pudding", kept: 330, refund: refund)
    expect_balance(223)
    expect send("office", "RECEIPT east/1").lines().last_items(3) == [
      "REFUND west/2 items=green-tea refund=0 points=0 restored=60",
      "REFUND west/3 items=pudding {refund}",
      "OK office total=560 refunded=130 points=3 redeemed=100 restored=100",
    ]

    expect_return("4 east/1", "salmon tuna", kept: 0, refund: "refund=330 points=-3 restored=0")
    expect_balance(220)
  })
}

test "a sale that was all points gives back no money, even after a restart" {
  with_points(() => {
    expect send_all("east", "OPEN 1, {tuna_for_points}, PAY 0").starts_with("OK ready")
    cut_the_power()

    expect_return("2 east/1", "tuna", kept: 0, refund: "refund=0 points=0 restored=150")
    expect_balance(220)
  })
}

test "a sale whose REDEEM was undone shows no redeemed or restored on its returns or its receipt" {
  with_points(() => {
    _ = send_all("east", "OPEN 1, {tuna_for_points}, REDEEM 0, PAY 150")
    expect_return("2 east/1", "tuna", kept: 0, refund: "refund=150 points=-1")
    expect send("east", "RECEIPT east/1").lines().last_items(2) == [
      "REFUND west/2 items=tuna refund=150 points=-1",
      "OK ready total=150 refunded=150 points=0",
    ]
  })
}

test "a member who returns goods after spending their points owes them, and can still shop" {
  with_points(() => {
    expect send_all("east", "OPEN 1, MEMBER hana, SCAN pudding, TOTAL, REDEEM all, PAY 0")
      == "OK ready receipt=east/1 change=0 redeemed=220"
    expect_return("2 east/100", "pudding ".repeat(5), kept: 20900, refund: "refund=1100 points=-11")
    cut_the_power()
    expect_balance(-11)

    expect send_all("east", "OPEN 3, MEMBER hana") == "OK scanning balance=-11"
    expect send_all("east", "SCAN pudding, SCAN pudding, TOTAL, REDEEM 1")
      == "ERR paying not_enough_points"
    for points in ["0", "all"] {
      expect send("east", "REDEEM {points}") == "OK paying redeemed=0 due=440 points=4"
    }

    expect send("east", "PAY 440") == "OK ready receipt=east/3 change=0"
    expect_balance(-7)

    expect_return("4 east/1", "pudding", kept: 0, refund: "refund=0 points=0 restored=220")
    expect_balance(213)
  })
}

test "when a return races a payment for the same points, only the return can leave her owing" {
  with_points(() => {
    _ = send_all("east", "OPEN 1, MEMBER hana, SCAN pudding, TOTAL, REDEEM all")
    _ = send_all("west", "RETURN 2 east/100, SCAN pudding, TOTAL")

    requests = if each(false, true) {
      [("east", "PAY 0"), ("west", "REFUND")]
    } else {
      [("west", "REFUND"), ("east", "PAY 0")]
    }

    replies = simulate(only: [], () => tasks.map(requests, it => send(it.0, it.1)))
    expect replies.has("OK ready refund=220 points=-3")
    was_paid = replies.has("OK ready receipt=east/1 change=0 redeemed=220")
    expect was_paid or replies.has("ERR paying not_enough_points")
    expect_balance(if was_paid { -3 } else { 217 })
  })
}
