// Helpers that set up hana's coupon, sales and points, and check what becomes of them.
import server/scenarios { wait, write_bytes }
import ../main { with_server }
import ./registers { cut_the_power, first_stage_of, last_line, reconnect, send, send_all }

// ## Where a scene begins

// The member hana has a coupon, c1, for 50 yen off a dessert.
pub fn with_coupon(scenario: fn()) {
  with_server(() => {
    expect send_all("office", "ENROLL hana, ISSUE c1 hana dessert-coupon") == "OK office"
    scenario()
  })
}

// Hana has paid 560 yen on the receipt east/1, for a lunch set and a pudding with her coupon.
pub fn with_sale(scenario: fn()) {
  with_coupon(() => {
    lunch = "SCAN salmon, SCAN tuna, SCAN green-tea"
    expect send_all("east", "OPEN 1, {lunch}, {pudding_with_coupon}, PAY 560")
      == "OK ready receipt=east/1 change=0"
    scenario()
  })
}

// Hana has the coupon c1, and 220 points from the receipt east/100, for 100 puddings.
pub fn with_points(scenario: fn()) {
  with_coupon(() => {
    puddings = scans("pudding ".repeat(100))
    expect send_all("east", "OPEN 100, MEMBER hana, {puddings}, TOTAL, PAY 22000, POINTS hana")
      == "OK ready balance=220"
    scenario()
  })
}

// ## Steps and checks

pub const pudding_with_coupon = "MEMBER hana, COUPON c1, SCAN pudding, TOTAL"

pub const tuna_for_points = "MEMBER hana, SCAN tuna, TOTAL, REDEEM all"

// The requests that scan these product codes, which are separated by spaces.
pub fn scans(skus: Str) -> Text { skus.words().map(sku => "SCAN {sku}").join(", ") }

// Totals these products for hana, as the sale east/1.
pub fn total_for_hana(skus: Str, coupons: [Str] = []) -> Text {
  shown = coupons.map(code => "COUPON {code}, ").join("")
  send_all("east", "OPEN 1, MEMBER hana, {shown}{scans(skus)}, TOTAL")
}

// Sells these products to a guest, as the sale east/1.
pub fn sell_to_guest(skus: Str, total: Int) {
  expect send_all("east", "OPEN 1, {scans(skus)}, TOTAL, PAY {total}")
    == "OK ready receipt=east/1 change=0"
}

// Returns these products at west, and checks that REFUND gives what TOTAL quoted.
pub fn expect_return(numbers: Str, skus: Str, kept: Int, refund: Str) {
  expect last_line(send_all("west", "RETURN {numbers}, {scans(skus)}, TOTAL"))
    == "OK refunding kept={kept} {refund}"
  expect send("west", "REFUND") == "OK ready {refund}"
}

pub type Abandonment = cancel | too_little | hang_up | go_silent | power_failure

// Leaves east's total unpaid.
pub fn abandon(how: Abandonment, due: Int) {
  match how {
    :cancel => expect send("east", "CANCEL") == "OK ready"
    :too_little => expect send("east", "PAY {due - 1}") == "ERR paying not_enough"
    :hang_up => reconnect("east")
    :go_silent => {
      wait(16m, jumps: 4)
      expect write_bytes("east", "", 1s).bytes() == "BYE idle\n"
      reconnect("west")
    }
    :power_failure => cut_the_power()
  }
}

pub fn expect_balance(points: Int, client: Str = "office") {
  expect send(client, "POINTS hana") == "OK {first_stage_of(client)} balance={points}"
}

pub fn is_coupon_spent() -> Bool {
  reply = send_all("west", "OPEN probe, MEMBER hana, COUPON c1")
  expect reply is "OK scanning offer=dessert-coupon" | "ERR scanning coupon_spent"
  expect send("west", "CANCEL") == "OK ready"
  reply.starts_with("ERR")
}
