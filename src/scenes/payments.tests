// Paying for a basket, and what happens if the disk fails.
import server/scenarios { set_disk_fault, wait }
import ../main { with_server }
import ./registers {
  connect_as_east, cut_the_power, last_line, reconnect, reconnect_all, send, send_all,
}
import ./shop { expect_balance, is_coupon_spent, pudding_with_coupon, with_coupon, with_points }

with scenarios

test "a payment gives change, and its receipt survives a power failure" {
  with_server(() => {
    expect send_all("east", "OPEN 1, SCAN tuna, PAY 150") == "ERR scanning out_of_turn"
    expect send_all("east", "TOTAL, PAY 149") == "ERR paying not_enough"
    for amount in ["-150", "150.0", "9000000000000000000", "99999999999999999999"] {
      expect send("east", "PAY {amount}") == "ERR paying bad_arguments"
    }

    expect send("west", "RECEIPT east/1") == "ERR ready unknown_receipt"
    expect send("east", "PAY 1000") == "OK ready receipt=east/1 change=850"

    cut_the_power()
    expect send("west", "RECEIPT east/1") == """
      LINE tuna price=150 discount=0 net=150
      OK ready total=150 refunded=0 points=0
      """
  })
}

test "a barcode isn't taken as money, and the most change is 10,000 yen" {
  with_server(() => {
    expect last_line(send_all("east", "OPEN 1, SCAN tuna, TOTAL")) == "OK paying total=150 points=0"
    for yen in [4901234567894, 10151] { expect send("east", "PAY {yen}") == "ERR paying too_much" }

    expect send("west", "RECEIPT east/1") == "ERR ready unknown_receipt"
    expect send("east", "PAY 10150") == "OK ready receipt=east/1 change=10000"
  })
}

test "the limit on change counts from what's due after points" {
  with_points(() => {
    expect send_all("east", "OPEN 1, MEMBER hana, SCAN tuna, TOTAL, REDEEM 100, PAY 10051")
      == "ERR paying too_much"
    expect_balance(220)
    expect send("east", "PAY 10050") == "OK ready receipt=east/1 change=10000 redeemed=100"
  })
}

test "PAY's other refusals come before not_enough_points" {
  with_points(() => {
    connect_as_east("east-again")
    for client in ["east", "east-again", "west"] {
      _ = send_all(client, "OPEN 1, {pudding_with_coupon}, REDEEM 150")
    }

    expect send("east", "PAY 20").starts_with("OK ready")
    for yen in [19, 20, 10_021] {
      expect send("east-again", "PAY {yen}") == "ERR paying duplicate"
    }

    expect send("west", "PAY 19") == "ERR paying not_enough"
    expect send("west", "PAY 10021") == "ERR paying too_much"
    expect send("west", "PAY 20") == "ERR paying coupon_spent"
    expect_balance(70)
  })
}

// ## Disk faults

test "a payment that can't be saved isn't confirmed" {
  with_server(() => {
    _ = send_all("east", "OPEN 1, SCAN bag, TOTAL")
    set_disk_fault(:full)
    expect send("east", "PAY 3") == "BYE store_failed"
    expect send("west", "RECEIPT east/1") == "ERR ready unknown_receipt"
  })
}

test "a payment that a full disk refused goes through once there's room" {
  with_server(() => {
    sale = "OPEN 1, SCAN bag, TOTAL, PAY 3"
    set_disk_fault(:full)
    expect send_all("east", sale) == "BYE store_failed"

    set_disk_fault(:ok)
    wait(30s)
    reconnect("east")
    expect send_all("east", sale) == "OK ready receipt=east/1 change=0"
  })
}

// This runs many times, with a crash, a power loss, a full disk or a failed sync at each step.
test "whatever fails, a sale is saved with its coupon and points or not at all" {
  with_coupon(() => {
    _ = send_all("east", "OPEN 1, {pudding_with_coupon}")
    reply = simulate(() => send("east", "PAY 170"))

    wait(5s)  // Otherwise a slow save could finish between two of the questions below.
    reconnect_all()

    was_saved =
      last_line(send("west", "RECEIPT east/1")) == "OK ready total=170 refunded=0 points=1"
    expect was_saved or not reply.starts_with("OK")
    expect is_coupon_spent() == was_saved
    expect_balance(if was_saved { 1 } else { 0 }, client: "west")
    expect send("east", "OPEN 1") == if was_saved { "ERR ready duplicate" } else { "OK scanning" }
  })
}

test "whatever fails, a sale is saved with its redeemed and earned points or not at all" {
  with_points(() => {
    _ = send_all("east", "OPEN 1, {pudding_with_coupon}, REDEEM 50")
    reply = simulate(() => send("east", "PAY 120"))

    wait(5s)  // Otherwise a slow save could finish between two of the questions below.
    reconnect_all()

    was_saved = last_line(send("west", "RECEIPT east/1"))
      == "OK ready total=170 refunded=0 points=1 redeemed=50 restored=0"
    expect was_saved or not reply.starts_with("OK")
    expect is_coupon_spent() == was_saved
    expect_balance(if was_saved { 171 } else { 220 })
  })
}
