// A sale or a return is recorded once, however often its number is sent.
import tasks
import server/scenarios { set_disk_fault, wait }
import ../main { with_server }
import ./registers {
  connect_as_east, cut_the_power, hang_up_while_saving, last_line, reconnect, reconnect_all, send,
  send_all,
}
import ./shop {
  expect_balance, is_coupon_spent, pudding_with_coupon, tuna_for_points, with_coupon, with_points,
  with_sale,
}

with scenarios

// ## Payments

test "a register's number is used up by a payment, and by nothing else" {
  with_server(() => {
    expect send_all("east", "OPEN 1, SCAN tuna, TOTAL, CANCEL") == "OK ready"
    expect send_all("east", "OPEN 1, SCAN bag, TOTAL, PAY 3").starts_with("OK ready")
    expect send("east", "OPEN 1") == "ERR ready duplicate"
    expect send("west", "OPEN 1") == "OK scanning"
  })
}

test "when a register pays for one sale on two connections at once, it's recorded once" {
  with_server(() => {
    connect_as_east("east-again")
    for client in ["east", "east-again"] { _ = send_all(client, "OPEN 1, SCAN bag, TOTAL") }

    replies = simulate(only: [], () => tasks.map(["east", "east-again"], it => send(it, "PAY 3")))
    expect replies.sorted() == ["ERR paying duplicate", "OK ready receipt=east/1 change=0"]
  })
}

// A register takes `duplicate` to mean that its first try was saved.
test "whatever fails, a payment is only called a duplicate once the first try is safe" {
  with_server(() => {
    connect_as_east("east-again")
    both = ["east", "east-again"]
    for client in both { _ = send_all(client, "OPEN 1, SCAN bag, TOTAL") }

    replies = simulate(() => tasks.map(both, it => send(it, "PAY 3")))
    cut_the_power()

    was_saved = send("west", "RECEIPT east/1") != "ERR ready unknown_receipt"
    expect was_saved or not replies.any(it => it.starts_with("OK") or it.ends_with("duplicate"))
    expect replies.count(reply => reply.starts_with("OK")) <= 1
  })
}

test "once a sale is saved, every other basket with its number is called a duplicate" {
  with_coupon(() => {
    for client in ["first", "second", "third", "fourth"] {
      connect_as_east(client)
      _ = send_all(client, "OPEN 1, SCAN pudding, MEMBER hana")
    }

    expect last_line(send_all("first", "COUPON c1, TOTAL")) == "OK paying total=170 points=1"
    for client in ["second", "third"] {
      expect last_line(send(client, "TOTAL")) == "OK paying total=220 points=2"
    }

    expect send("first", "PAY 170") == "OK ready receipt=east/1 change=0"
    for yen in [170, 99_999] { expect send("second", "PAY {yen}") == "ERR paying duplicate" }
    for points in ["all", "500"] {
      expect send("third", "REDEEM {points}") == "ERR paying duplicate"
    }

    expect send("fourth", "COUPON c1") == "ERR scanning coupon_spent"
    expect send("fourth", "TOTAL") == "ERR scanning duplicate"
    expect_balance(1)
  })
}

test "only bad_arguments and out_of_turn come before duplicate" {
  with_server(() => {
    for client in ["empty", "guest"] { connect_as_east(client) }
    expect send("empty", "OPEN 1") == "OK scanning"
    _ = send_all("guest", "OPEN 1, SCAN tuna, TOTAL")
    expect send_all("east", "OPEN 1, SCAN bag, TOTAL, PAY 3").starts_with("OK ready")

    for (client, request, reply) in [
      ("empty", "TOTAL", "ERR scanning duplicate"),
      ("empty", "TOTAL now", "ERR scanning bad_arguments"),
      ("empty", "REDEEM 0", "ERR scanning out_of_turn"),
      ("empty", "PAY 3", "ERR scanning out_of_turn"),
      ("empty", "CANCEL", "OK ready"),
      ("guest", "REDEEM 0", "ERR paying duplicate"),
      ("guest", "REDEEM -1", "ERR paying bad_arguments"),
      ("guest", "PAY -1", "ERR paying bad_arguments"),
      ("guest", "TOTAL", "ERR paying out_of_turn"),
      ("guest", "CANCEL", "OK ready"),
    ] {
      expect send(client, request) == reply
    }
  })
}

test "a repeat whose coupon went to its own first try is a duplicate at TOTAL" {
  with_coupon(() => {
    _ = send_all("east", "OPEN 1, {pudding_with_coupon}")
    hang_up_while_saving("east", "PAY 170")
    expect send("east", "RECEIPT east/1") == "ERR ready unknown_receipt"
    expect send("east", "OPEN 1") == "OK scanning"

    wait(5s)
    expect send_all("east", "MEMBER hana, COUPON c1") == "ERR scanning coupon_spent"
    expect send_all("east", "SCAN pudding, TOTAL") == "ERR scanning duplicate"
    expect last_line(send("west", "RECEIPT east/1")) == "OK ready total=170 refunded=0 points=1"
  })
}

test "a repeat whose points went to its own first try is a duplicate at REDEEM and PAY" {
  with_points(() => {
    _ = send_all("east", "OPEN 1, {tuna_for_points}")
    hang_up_while_saving("east", "PAY 0")
    _ = send_all("east", "OPEN 1, MEMBER hana, SCAN tuna, TOTAL")

    wait(5s)
    for request in ["REDEEM 150", "REDEEM all", "PAY 0"] {
      expect send("east", request) == "ERR paying duplicate"
    }

    expect send_all("east", "CANCEL, OPEN 1") == "ERR ready duplicate"
    expect last_line(send("east", "RECEIPT east/1")).ends_with("redeemed=150 restored=0")
    expect_balance(70)
  })
}

test "a repeat's PAY waits for a first try that's being saved, even if it's too little" {
  yen = each(170, 169)
  with_coupon(() => {
    _ = send_all("east", "OPEN 1, {pudding_with_coupon}")
    hang_up_while_saving("east", "PAY 170")
    expect send_all("east", "OPEN 1, {pudding_with_coupon}, PAY {yen}") == "ERR paying duplicate"
    expect_balance(1)
  })
}

// Hana's dialogue for a pudding, up to its PAY.
fn any_dialogue() -> List<Text> {
  coupon = each("", "COUPON c1, ")
  points = each("", ", REDEEM 150", ", REDEEM all")
  "OPEN 1, MEMBER hana, {coupon}SCAN pudding, TOTAL{points}".split_text(", ").map(it => "{it}")
}

fn names_an_amount(request: Str) -> Bool { request.words().first() is "TOTAL" | "REDEEM" | "PAY" }

test "wherever a first try lands in its repeat, the repeat gets the same amounts and then duplicate" {
  requests = any_dialogue()
  landing = each(1..=requests.size)
  with_points(() => {
    connect_as_east("repeat")
    first_replies = requests.map(request => send("east", request))
    for at in 0..landing { expect send("repeat", requests[at]) == first_replies[at] }
    expect send("east", "PAY 220").starts_with("OK ready")

    for request in requests[landing..] + ["PAY {each(0, 220, 99_999)}"] {
      reply = send("repeat", request)
      if not names_an_amount(request) { continue }
      expect reply == "ERR {if request == "TOTAL" { "scanning" } else { "paying" }} duplicate"
      break
    }
  })
}

test "when a first try races its repeat, the repeat is shown no new amount" {
  requests = any_dialogue()
  with_points(() => {
    connect_as_east("repeat")
    first_replies = requests.map(request => send("east", request))
    expect send("repeat", requests[0]) == "OK scanning"

    race = [("east", "PAY 220"), ("repeat", requests[1..].join("\n")[..])]
    replies = simulate(only: [], () => tasks.map(race, it => send(it.0, it.1)))
    expect replies[0].starts_with("OK ready")
    for line in replies[1].lines() {
      if line.starts_with("OK paying") { expect first_replies.any(it => last_line(it) == line) }
      expect not line.ends_with("not_enough_points")
    }
  })
}

test "a full disk doesn't change how a repeat or a short payment is refused" {
  with_server(() => {
    for client in ["repeat", "short"] { connect_as_east(client) }
    _ = send_all("repeat", "OPEN 1, SCAN bag, TOTAL")
    _ = send_all("short", "OPEN 2, SCAN bag, TOTAL")
    expect send_all("east", "OPEN 1, SCAN bag, TOTAL, PAY 3").starts_with("OK ready")

    set_disk_fault(:full)
    expect send_all("west", "OPEN 1, SCAN bag, TOTAL, PAY 3") == "BYE store_failed"
    expect send("short", "PAY 2") == "ERR paying not_enough"
    expect send("repeat", "PAY 2") == "ERR paying duplicate"
  })
}

// ## Returns

test "a return's number only has to be new for its receipt" {
  with_coupon(() => {
    for (number, sku, yen) in [(1, "tuna", 150), (2, "plum", 130)] {
      expect send_all("east", "OPEN {number}, SCAN {sku}, TOTAL, PAY {yen}")
        == "OK ready receipt=east/{number} change=0"
    }

    expect send_all("east", "RETURN 1 east/1, SCAN tuna, TOTAL, REFUND")
      == "OK ready refund=150 points=0"
    expect send_all("east", "RETURN 1 east/2, SCAN plum, TOTAL, REFUND")
      == "OK ready refund=130 points=0"
    expect send("east", "RETURN 1 east/2") == "ERR ready duplicate"
  })
}

test "when a register refunds one return on two connections at once, it's recorded once" {
  with_sale(() => {
    connect_as_east("east-again")
    both = ["east", "east-again"]
    for client in both { _ = send_all(client, "RETURN 7 east/1, SCAN tuna, TOTAL") }

    replies = simulate(only: [], () => tasks.map(both, it => send(it, "REFUND")))
    expect replies.sorted() == ["ERR refunding duplicate", "OK ready refund=70 points=-1"]
  })
}

test "whatever fails, a return that's sent again is refunded just once" {
  with_sale(() => {
    _ = send_all("west", "RETURN 7 east/1, SCAN pudding, TOTAL")
    reply = simulate(() => send("west", "REFUND"))

    reconnect_all()

    if send("west", "RETURN 7 east/1") != "ERR ready duplicate" {
      expect not reply.starts_with("OK")

      // It's a duplicate if the first try was still being saved when this one began.
      retried = send_all("west", "SCAN pudding, TOTAL, REFUND")
      expect retried is "OK ready refund=170 points=-2 coupons=c1" | "ERR refunding duplicate"
      reconnect("west")  // A refused return is still open.
    }

    expect last_line(send("west", "RECEIPT east/1")) == "OK ready total=560 refunded=170 points=3"
    expect_balance(3, client: "west")
    expect not is_coupon_spent()
  })
}

test "a return that's sent again while its first try is being saved is a duplicate at REFUND" {
  with_sale(() => {
    request = "RETURN 7 east/1, SCAN pudding, TOTAL"
    _ = send_all("west", request)
    hang_up_while_saving("west", "REFUND")

    expect send_all("west", "{request}, REFUND") == "ERR refunding duplicate"
    expect last_line(send("east", "RECEIPT east/1")) == "OK ready total=560 refunded=170 points=3"
  })
}
