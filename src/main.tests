// These tests run the real main on a simulated network, disk and clock.
import json
import tasks
import server/scenarios {
  checkpoint, power_loss, send_sigterm, set_disk_fault, start, wait, write_bytes,
}
import ./offers { Price }
import ./samples

with scenarios

const clients = ["office", "east", "west"]

fn token_of(client: Str) -> Text { "secret-token-of-{client}" }

// Starts the server, and signs in the office and the registers east and west.
fn with_server(scenario: fn()) {
  settings: List<Text> = [
    "--listen",
    "127.0.0.1:8090",
    "--catalog",
    "catalog.json",
    "REGISTER_TOKENS=east:{token_of("east")},west:{token_of("west")}",
    "OFFICE_TOKENS=office:{token_of("office")}",
  ]
  scenarios.run(
    main,
    settings: settings.map(it => it[..]),
    files: [("catalog.json", samples.catalog_json)],
    () => {
      for client in clients { connect(client) }
      scenario()
    },
  )
}

fn first_stage_of(client: Str) -> Str {
  if client == "office" { "office" } else { "ready" }
}

fn connect(client: Str) {
  expect send(client, "HELLO {token_of(client)}") == "OK {first_stage_of(client)}"
}

fn connect_as_east(client: Str) {
  expect send(client, "HELLO {token_of("east")}") == "OK ready"
}

fn reconnect(client: Str) {
  scenarios.close(client)
  connect(client)
}

fn reconnect_all() {
  for client in clients { reconnect(client) }
}

fn cut_the_power() {
  power_loss()
  start([])
  reconnect_all()
}

fn restart_with_catalog(contents: [u8]) {
  send_sigterm()
  scenarios.write_file("catalog.json", contents)
  start([])
}

// Sends a request on the client's connection. Returns the reply, which is empty if there wasn't
// one.
fn send(client: Str, request: Str) -> Text {
  write_bytes(client, "{request}\n", 10s).bytes().utf8_lossy().trim_end()
}

// Sends requests that are separated by commas, and returns the last one's reply. The others have to
// be accepted.
fn send_all(client: Str, requests: Str) -> Text {
  var reply = "OK"
  for request in requests.split_text(", ") {
    expect last_line(reply).starts_with("OK")
    reply = send(client, request)
  }

  reply
}

fn last_line(reply: Str) -> Text { reply.lines().last() else "" }

// Sends a request that takes the disk a while to save, and connects again without its reply.
fn hang_up_while_saving(client: Str, request: Str) {
  set_disk_fault(:slow(2s))
  expect write_bytes(client, "{request}\n", 100ms).bytes().is_empty()
  reconnect(client)
}

// ## Where a scene begins

// The member hana has a coupon, c1, for 50 yen off a dessert.
fn with_coupon(scenario: fn()) {
  with_server(() => {
    expect send_all("office", "ENROLL hana, ISSUE c1 hana dessert-coupon") == "OK office"
    scenario()
  })
}

// Hana has paid 560 yen on the receipt east/1, for a lunch set and a pudding with her coupon.
fn with_sale(scenario: fn()) {
  with_coupon(() => {
    lunch = "SCAN salmon, SCAN tuna, SCAN green-tea"
    expect send_all("east", "OPEN 1, {lunch}, {pudding_with_coupon}, PAY 560")
      == "OK ready receipt=east/1 change=0"
    scenario()
  })
}

// Hana has the coupon c1, and 220 points from the receipt east/100, for 100 puddings.
fn with_points(scenario: fn()) {
  with_coupon(() => {
    puddings = scans("pudding ".repeat(100))
    expect send_all("east", "OPEN 100, MEMBER hana, {puddings}, TOTAL, PAY 22000, POINTS hana")
      == "OK ready balance=220"
    scenario()
  })
}

// ## Steps and checks

const pudding_with_coupon = "MEMBER hana, COUPON c1, SCAN pudding, TOTAL"

const tuna_for_points = "MEMBER hana, SCAN tuna, TOTAL, REDEEM all"

// The requests that scan these product codes, which are separated by spaces.
fn scans(skus: Str) -> Text { skus.words().map(sku => "SCAN {sku}").join(", ") }

// Totals these products for hana, as the sale east/1.
fn total_for_hana(skus: Str, coupons: [Str] = []) -> Text {
  shown = coupons.map(code => "COUPON {code}, ").join("")
  send_all("east", "OPEN 1, MEMBER hana, {shown}{scans(skus)}, TOTAL")
}

// Sells these products to a guest, as the sale east/1.
fn sell_to_guest(skus: Str, total: Int) {
  expect send_all("east", "OPEN 1, {scans(skus)}, TOTAL, PAY {total}")
    == "OK ready receipt=east/1 change=0"
}

// Returns these products at west, and checks that REFUND gives what TOTAL quoted.
fn expect_return(numbers: Str, skus: Str, kept: Int, refund: Str) {
  expect last_line(send_all("west", "RETURN {numbers}, {scans(skus)}, TOTAL"))
    == "OK refunding kept={kept} {refund}"
  expect send("west", "REFUND") == "OK ready {refund}"
}

type Abandonment = cancel | too_little | hang_up | go_silent | power_failure

// Leaves east's total unpaid.
fn abandon(how: Abandonment, due: Int) {
  match how {
    :cancel => expect send("east", "CANCEL") == "OK ready"
    :too_little => expect send("east", "PAY {due - 1}") == "ERR paying not_enough"
    :hang_up => reconnect("east")
    :go_silent => {
      wait(16m, jumps: 4)
      expect write_bytes("east", "", 1s).bytes() == "BYE idle\n"
      reconnect("west")
    }
    :power_failure => cut_the_power()
  }
}

fn expect_balance(points: Int, client: Str = "office") {
  expect send(client, "POINTS hana") == "OK {first_stage_of(client)} balance={points}"
}

fn is_coupon_spent() -> Bool {
  reply = send_all("west", "OPEN probe, MEMBER hana, COUPON c1")
  expect reply is "OK scanning offer=dessert-coupon" | "ERR scanning coupon_spent"
  expect send("west", "CANCEL") == "OK ready"
  reply.starts_with("ERR")
}

// ## Connections

test "nothing is run for a client that hasn't signed in" {
  with_server(() => {
    for first_line in ["ENROLL hana", "HELLO", "HELLO secret-token-of-nobody", "", " \t"] {
      reply = write_bytes("sends {first_line}", "{first_line}\nENROLL hana\n", 1s)
      expect reply.bytes() == "BYE not_signed_in\n"
      expect reply.is_closed()
    }

    expect send("office", "ENROLL hana") == "OK office"
  })
}

test "the server doesn't start with a token for both roles, or a register that it can't name" {
  (registers, complaint) = each(
    ("east:{token_of("office")}", "share a token"),
    ("east.1:{token_of("east")}", "isn't 1 to 64 letters"),
  )
  with_server(() => {
    since = checkpoint()
    send_sigterm()
    start(["REGISTER_TOKENS={registers}"])
    expect since.exit_codes() == [0, 2]
    expect since.was_logged(complaint)
  })
}

test "a register signs in with a passphrase, or with a token that's longer than a request" {
  token = each("a long pass phrase for east", "x".repeat(16_384))
  with_server(() => {
    send_sigterm()
    start(["REGISTER_TOKENS=east:{token}"])
    expect send("newcomer", "HELLO {token}") == "OK ready"
  })
}

test "two tokens with one register's name share its numbers" {
  with_coupon(() => {
    send_sigterm()
    start(["REGISTER_TOKENS=east:{token_of("first")},east:{token_of("second")}"])
    for client in ["first", "second"] { connect(client) }

    expect send_all("first", "OPEN 1, SCAN bag, TOTAL, PAY 3") == "OK ready receipt=east/1 change=0"
    expect send("second", "OPEN 1") == "ERR ready duplicate"
    expect send_all("second", "OPEN 2, SCAN bag, TOTAL, PAY 3")
      == "OK ready receipt=east/2 change=0"
  })
}

type PaddingSize = Int where 0 <= it <= 20_000  // The largest are refused at startup.

test "any token that the server starts with signs in, and only in full" (
  part: Text,
  padding: PaddingSize,
) {
  token = "secret-token-{part}-{"x".repeat(padding)}-end"
  quoted = json.encode(token).replace("}", `\u007d`)
  with_server(() => {
    send_sigterm()
    since = checkpoint()
    start(["REGISTER_TOKENS=\{{quoted}:\"east\"}"])
    if since.exit_codes() == [2] { return }

    expect send("whole", "HELLO {token}") == "OK ready"
    expect send("shorter", "HELLO {token.trim_suffix("d")}") == "BYE not_signed_in"
    expect send("longer", "HELLO {token} more") == "BYE not_signed_in"
  })
}

test "a line that isn't a command closes the connection, and the lines after it aren't run" {
  with_server(() => {
    reply = write_bytes("office", "EHLO\nENROLL hana\n", 1s)
    expect reply.bytes() == "BYE unknown_command\n"
    expect reply.is_closed()

    reconnect("office")
    expect send("office", "ENROLL hana") == "OK office"
    expect send("office", "ENROLL {"x".repeat(2_000)}") == "BYE line_too_long"
  })
}

test "an open basket or return takes only its own commands, and nobody signs in twice" {
  with_sale(() => {
    expect send("east", "OPEN 2") == "OK scanning"
    for request in ["POINTS hana", "RECEIPT east/1"] {
      expect send("east", request) == "ERR scanning out_of_turn"
    }

    expect send_all("east", "CANCEL, RETURN 2 east/1") == "OK returning"
    for request in ["MEMBER hana", "COUPON c1"] {
      expect send("east", request) == "ERR returning out_of_turn"
    }

    for client in clients {
      expect send(client, "HELLO {token_of(client)}") == "BYE unknown_command"
    }
  })
}

test "a spare line ending doesn't drop the basket" {
  with_server(() => {
    _ = send_all("east", "OPEN 5, SCAN tuna")
    for blank in ["", "\r", "  \t"] { expect send("east", blank) == "" }

    expect send("east", "TOTAL") == """
      LINE tuna price=150 discount=0 net=150
      OK paying total=150 points=0
      """
  })
}

data BlankLine { tabs: List<Bool>, has_cr: Bool }

fn BlankLine.text(self) -> Text {
  blanks = @tabs.map(is_tab => if is_tab { "\t" } else { " " }).join("")
  if @has_cr { "{blanks}\r\n" } else { "{blanks}\n" }
}

test "blank lines change no reply, at any stage" (blanks: List<BlankLine>) {
  spare = blanks.map(blank => blank.text()).join("")
  with_server(() => {
    for (client, request, reply) in [
      ("office", "ENROLL hana", "OK office"),
      ("east", "OPEN 1", "OK scanning"),
      ("east", "SCAN bag", "OK scanning price=3 name=レジ袋"),
      ("east", "TOTAL", "LINE bag price=3 discount=0 net=3\nOK paying total=3 points=0"),
      ("east", "PAY 3", "OK ready receipt=east/1 change=0"),
      ("east", "RETURN 2 east/1", "OK returning"),
      ("east", "SCAN bag", "OK returning price=3"),
      ("east", "TOTAL", "OK refunding kept=0 refund=3 points=0"),
      ("east", "REFUND", "OK ready refund=3 points=0"),
    ] {
      expect write_bytes(client, "{spare}{request}\n{spare}", 1s).bytes() == "{reply}\n"
    }
  })
}

test "a line with anything but spaces and tabs isn't blank, and nor is one that's too long" {
  (line, goodbye) = each(
    ("\u{c}", "unknown_command"),
    ("\r\r", "unknown_command"),
    ("\u{3000}", "unknown_command"),
    (" \t.", "unknown_command"),
    (" ".repeat(1_025), "line_too_long"),
  )
  with_server(() => expect send("east", line) == "BYE {goodbye}")
}

test "a shutdown doesn't wait for an idle client" {
  with_server(() => {
    expect send("east", "") == ""
    since = checkpoint()
    send_sigterm()
    expect since.exit_codes() == [0]
    expect checkpoint().at - since.at < 1000
  })
}

test "a shutdown abandons a total, and leaves its number, coupon and points as they were" {
  with_coupon(() => {
    _ = send_all("east", "OPEN 1, {pudding_with_coupon}")
    since = checkpoint()
    send_sigterm()
    expect write_bytes("east", "", 1s).bytes() == "BYE shutting_down\n"
    expect since.exit_codes() == [0]

    start([])
    reconnect("east")
    expect send_all("east", "OPEN 1, MEMBER hana") == "OK scanning balance=0"
    expect send("east", "COUPON c1") == "OK scanning offer=dessert-coupon"
  })
}

// ## Members

test "only the office enrolls a member, who stays one through a power failure" {
  with_server(() => {
    expect send("east", "ENROLL hana") == "ERR ready out_of_turn"
    expect send("office", "ENROLL hana") == "OK office"
    expect send("office", "ENROLL ha/na") == "ERR office bad_arguments"

    cut_the_power()
    expect send("office", "ENROLL hana") == "ERR office duplicate"
  })
}

// ## Scanning

test "a scan with no basket open is a price check" {
  with_server(() => {
    expect send("east", "SCAN green-tea") == "OK ready price=140 name=緑茶 600ml"
    expect send("east", "SCAN whale") == "ERR ready unknown_product"
  })
}

test "a total lists each bundle and line, and freezes scanning" {
  with_server(() => {
    expect send("east", "OPEN 1") == "OK scanning"
    expect send("east", "SCAN bag") == "OK scanning price=3 name=レジ袋"
    expect send_all("east", "SCAN pudding, SCAN green-tea, TOTAL") == """
      BUNDLE 1 offer=tea-time saving=30
      LINE green-tea price=140 discount=11 net=129 bundle=1
      LINE pudding price=220 discount=19 net=201 bundle=1
      LINE bag price=3 discount=0 net=3
      OK paying total=333 points=0
      """

    for request in ["SCAN tuna", "VOID bag", "OPEN 2", "TOTAL"] {
      expect send("east", request) == "ERR paying out_of_turn"
    }

    expect send("east", "CANCEL") == "OK ready"
  })
}

test "a void takes out one item, and a refused request leaves the basket as it was" {
  with_server(() => {
    expect send_all("east", "OPEN 1, TOTAL") == "ERR scanning nothing_scanned"
    expect send_all("east", "SCAN tuna, SCAN tuna, VOID tuna") == "OK scanning"
    expect send("east", "VOID plum") == "ERR scanning not_scanned"
    expect send("east", "SCAN whale") == "ERR scanning unknown_product"
    expect send("east", "SCAN tuna tuna") == "ERR scanning bad_arguments"
    expect send("east", "OPEN 2") == "ERR scanning out_of_turn"
    expect last_line(send("east", "TOTAL")) == "OK paying total=150 points=0"
  })
}

test "a void takes the named product out of a basket, wherever it was scanned" {
  (voided, total) = each(("salmon", 153), ("tuna", 183), ("bag", 330))
  with_server(() => {
    reply = send_all("east", "OPEN 1, SCAN salmon, SCAN tuna, SCAN bag, VOID {voided}, TOTAL")
    expect last_line(reply) == "OK paying total={total} points=0"
  })
}

// ## Paying

test "a payment gives change, and its receipt survives a power failure" {
  with_server(() => {
    expect send_all("east", "OPEN 1, SCAN tuna, PAY 150") == "ERR scanning out_of_turn"
    expect send_all("east", "TOTAL, PAY 149") == "ERR paying not_enough"
    for amount in ["-150", "150.0", "9000000000000000000", "99999999999999999999"] {
      expect send("east", "PAY {amount}") == "ERR paying bad_arguments"
    }

    expect send("west", "RECEIPT east/1") == "ERR ready unknown_receipt"
    expect send("east", "PAY 1000") == "OK ready receipt=east/1 change=850"

    cut_the_power()
    expect send("west", "RECEIPT east/1") == """
      LINE tuna price=150 discount=0 net=150
      OK ready total=150 refunded=0 points=0
      """
  })
}

test "a barcode isn't taken as money, and the most change is 10,000 yen" {
  with_server(() => {
    expect last_line(send_all("east", "OPEN 1, SCAN tuna, TOTAL")) == "OK paying total=150 points=0"
    for yen in [4901234567894, 10151] { expect send("east", "PAY {yen}") == "ERR paying too_much" }

    expect send("west", "RECEIPT east/1") == "ERR ready unknown_receipt"
    expect send("east", "PAY 10150") == "OK ready receipt=east/1 change=10000"
  })
}

test "a register's number is used up by a payment, and by nothing else" {
  with_server(() => {
    expect send_all("east", "OPEN 1, SCAN tuna, TOTAL, CANCEL") == "OK ready"
    expect send_all("east", "OPEN 1, SCAN bag, TOTAL, PAY 3").starts_with("OK ready")
    expect send("east", "OPEN 1") == "ERR ready duplicate"
    expect send("west", "OPEN 1") == "OK scanning"
  })
}

test "when a register pays for one sale on two connections at once, it's recorded once" {
  with_server(() => {
    connect_as_east("east-again")
    for client in ["east", "east-again"] { _ = send_all(client, "OPEN 1, SCAN bag, TOTAL") }

    replies = simulate(only: [], () => tasks.map(["east", "east-again"], it => send(it, "PAY 3")))
    expect replies.sorted() == ["ERR paying duplicate", "OK ready receipt=east/1 change=0"]
  })
}

// A register takes `duplicate` to mean that its first try was saved.
test "whatever fails, a payment is only called a duplicate once the first try is safe" {
  with_server(() => {
    connect_as_east("east-again")
    both = ["east", "east-again"]
    for client in both { _ = send_all(client, "OPEN 1, SCAN bag, TOTAL") }

    replies = simulate(() => tasks.map(both, it => send(it, "PAY 3")))
    cut_the_power()

    was_saved = send("west", "RECEIPT east/1") != "ERR ready unknown_receipt"
    expect was_saved or not replies.any(it => it.starts_with("OK") or it.ends_with("duplicate"))
    expect replies.count(reply => reply.starts_with("OK")) <= 1
  })
}

test "a payment that can't be saved isn't confirmed" {
  with_server(() => {
    _ = send_all("east", "OPEN 1, SCAN bag, TOTAL")
    set_disk_fault(:full)
    expect send("east", "PAY 3") == "BYE store_failed"
    expect send("west", "RECEIPT east/1") == "ERR ready unknown_receipt"
  })
}

test "a payment that a full disk refused goes through once there's room" {
  with_server(() => {
    sale = "OPEN 1, SCAN bag, TOTAL, PAY 3"
    set_disk_fault(:full)
    expect send_all("east", sale) == "BYE store_failed"

    set_disk_fault(:ok)
    wait(30s)
    reconnect("east")
    expect send_all("east", sale) == "OK ready receipt=east/1 change=0"
  })
}

// ## Points

test "a member gets member offers, and points once the sale is paid" {
  with_server(() => {
    expect send("office", "ENROLL hana") == "OK office"
    expect send_all("east", "OPEN 1, SCAN salmon, MEMBER ken") == "ERR scanning unknown_member"
    expect send("east", "MEMBER hana") == "OK scanning balance=0"
    expect send("east", "MEMBER hana") == "ERR scanning has_member"
    expect last_line(send_all("east", "SCAN tuna, SCAN green-tea, TOTAL"))
      == "OK paying total=390 points=3"
    expect_balance(0)

    expect send_all("east", "PAY 390, POINTS hana") == "OK ready balance=3"
    expect send("east", "POINTS ken") == "ERR ready unknown_member"
  })
}

test "each member has the points of their own sales, and a guest's sale earns nobody any" {
  with_server(() => {
    expect send_all("office", "ENROLL hana, ENROLL ken, ENROLL guest") == "OK office"
    for request in [
      "OPEN 1, MEMBER hana, SCAN pudding, SCAN tuna, TOTAL, PAY 370",
      "OPEN 2, MEMBER ken, SCAN salmon, TOTAL, PAY 180",
      "OPEN 3, SCAN pudding, SCAN plum, TOTAL, PAY 350",
      "OPEN 4, MEMBER hana, SCAN pudding, TOTAL, PAY 220",
      "RETURN 5 east/1, SCAN tuna, TOTAL, REFUND",
      "RETURN 6 east/3, SCAN pudding, TOTAL, REFUND",
    ] {
      expect send_all("east", request).starts_with("OK ready")
    }

    for (card, balance) in [("hana", 4), ("ken", 1), ("guest", 0)] {
      expect send("office", "POINTS {card}") == "OK office balance={balance}"
    }
  })
}

// ## Coupons

test "only the office issues a coupon, once, to a member, for a coupon's offer" {
  with_coupon(() => {
    expect send("east", "ISSUE c2 hana dessert-coupon") == "ERR ready out_of_turn"
    expect send("office", "ISSUE c1 hana dessert-coupon") == "ERR office duplicate"
    expect send("office", "ISSUE c2 ken dessert-coupon") == "ERR office unknown_member"
    expect send("office", "ISSUE c2 hana tea-time") == "ERR office unknown_offer"
  })
}

test "a coupon is taken from its owner only, and once in a basket" {
  with_coupon(() => {
    expect send("office", "ENROLL ken") == "OK office"
    expect send_all("east", "OPEN 1, COUPON c1") == "ERR scanning needs_member"
    expect send_all("east", "MEMBER ken, COUPON c1") == "ERR scanning unknown_coupon"
    expect send_all("west", "OPEN 1, MEMBER hana, COUPON c2") == "ERR scanning unknown_coupon"
    expect send_all("west", "COUPON c1, COUPON c1") == "ERR scanning duplicate"
  })
}

type CouponFate = unspent | spent | given_back | withdrawn

test "whatever has become of another member's coupon, it looks like one that was never issued" {
  fate = each(CouponFate.all)
  with_coupon(() => {
    expect send("office", "ENROLL ken") == "OK office"
    sale = "OPEN 1, {pudding_with_coupon}, PAY 170"
    match fate {
      :unspent => {}
      :spent => expect send_all("east", sale).starts_with("OK ready")
      :given_back => {
        refund = send_all("east", "{sale}, RETURN 2 east/1, SCAN pudding, TOTAL, REFUND")
        expect refund.ends_with("coupons=c1")
      }
      :withdrawn => {
        restart_with_catalog(samples.catalog_json.replace("dessert-coupon", "new-coupon"))
        reconnect("west")
      }
    }

    expect send("west", "OPEN 1") == "OK scanning"
    for code in ["c1", "never-issued"] {
      expect send("west", "COUPON {code}") == "ERR scanning needs_member"
    }

    expect send("west", "MEMBER ken") == "OK scanning balance=0"
    for code in ["c1", "never-issued"] {
      expect send("west", "COUPON {code}") == "ERR scanning unknown_coupon"
    }
  })
}

test "a payment spends the coupons that gave a discount, and no others" {
  with_coupon(() => {
    expect send_all("east", "OPEN 1, MEMBER hana, COUPON c1, SCAN bag, TOTAL, PAY 3")
      == "OK ready receipt=east/1 change=0"
    expect not is_coupon_spent()

    expect send_all("east", "OPEN 2, {pudding_with_coupon}") == """
      BUNDLE 1 offer=dessert-coupon saving=50 coupon=c1
      LINE pudding price=220 discount=50 net=170 bundle=1
      OK paying total=170 points=1
      """
    expect send("east", "PAY 170") == "OK ready receipt=east/2 change=0"
    expect is_coupon_spent()
  })
}

test "an abandoned basket uses up no coupon, and earns no points" {
  how = each(Abandonment.all)
  with_coupon(() => {
    expect send_all("east", "OPEN 1, {pudding_with_coupon}").contains("coupon=c1")
    abandon(how, due: 170)
    expect not is_coupon_spent()
    expect_balance(0, client: "west")
  })
}

test "when two registers take one coupon at once, only one sale goes through" {
  with_coupon(() => {
    for client in ["east", "west"] { _ = send_all(client, "OPEN 1, {pudding_with_coupon}") }

    replies = simulate(only: [], () => tasks.map(["east", "west"], it => send(it, "PAY 170")))
    expect replies.count(reply => reply.starts_with("OK ready")) == 1
    expect replies.has("ERR paying coupon_spent")
    expect_balance(1)
  })
}

// This runs many times, with a crash, a power loss, a full disk or a failed sync at each step.
test "whatever fails, a sale is saved with its coupon and points or not at all" {
  with_coupon(() => {
    _ = send_all("east", "OPEN 1, {pudding_with_coupon}")
    reply = simulate(() => send("east", "PAY 170"))

    wait(5s)  // Otherwise a slow save could finish between two of the questions below.
    reconnect_all()

    was_saved =
      last_line(send("west", "RECEIPT east/1")) == "OK ready total=170 refunded=0 points=1"
    expect was_saved or not reply.starts_with("OK")
    expect is_coupon_spent() == was_saved
    expect_balance(if was_saved { 1 } else { 0 }, client: "west")
    expect send("east", "OPEN 1") == if was_saved { "ERR ready duplicate" } else { "OK scanning" }
  })
}

// ## Returns

test "a return at any register reprices what's kept, and adjusts points and coupons" {
  with_sale(() => {
    expect send("west", "RETURN 7 east/1") == "OK returning"
    expect send("west", "SCAN salmon") == "OK returning price=180"
    expect send("west", "TOTAL") == """
      BUNDLE 1 offer=dessert-coupon saving=50 coupon=c1
      LINE pudding price=220 discount=50 net=170 bundle=1
      LINE green-tea price=140 discount=0 net=140
      LINE tuna price=150 discount=0 net=150
      OK refunding kept=460 refund=100 points=-1
      """
    expect send("west", "SCAN tuna") == "ERR refunding out_of_turn"
    expect send("west", "REFUND") == "OK ready refund=100 points=-1"
    expect_balance(4, client: "west")
    expect is_coupon_spent()

    expect send_all("east", "RETURN 2 east/1, SCAN pudding, SCAN tuna, TOTAL, REFUND")
      == "OK ready refund=320 points=-3 coupons=c1"
    expect not is_coupon_spent()
    expect send("office", "RECEIPT east/1").lines().last_items(3) == [
      "REFUND west/7 items=salmon refund=100 points=-1",
      "REFUND east/2 items=pudding,tuna refund=320 points=-3 coupons=c1",
      "OK office total=560 refunded=420 points=1",
    ]
  })
}

test "a coupon that was given back can be spent again, and the first sale has no hold on it" {
  with_sale(() => {
    expect send_all("east", "RETURN 2 east/1, SCAN pudding, TOTAL, REFUND")
      == "OK ready refund=170 points=-2 coupons=c1"
    expect send_all("east", "OPEN 3, {pudding_with_coupon}, PAY 170")
      == "OK ready receipt=east/3 change=0"

    expect send_all(
      "east",
      "RETURN 4 east/1, SCAN salmon, SCAN tuna, SCAN green-tea, TOTAL, REFUND",
    ) == "OK ready refund=390 points=-3"
    expect is_coupon_spent()
  })
}

test "the office can't sell or take a return" {
  with_sale(() => {
    for request in ["OPEN 2", "RETURN 2 east/1", "PAY 560", "REFUND"] {
      expect send("office", request) == "ERR office out_of_turn"
    }
  })
}

test "a return takes only what's still kept, and does nothing until it's refunded" {
  with_sale(() => {
    expect send("west", "RETURN 7 east/2") == "ERR ready unknown_receipt"
    expect send("west", "RETURN 7 east") == "ERR ready bad_arguments"
    expect send_all("west", "RETURN 7 east/1, TOTAL") == "ERR returning nothing_scanned"
    expect send("west", "SCAN bag") == "ERR returning not_returnable"
    expect send_all("west", "SCAN tuna, SCAN tuna") == "ERR returning not_returnable"
    expect send_all("west", "VOID tuna, VOID tuna") == "ERR returning not_scanned"
    expect send_all("west", "SCAN tuna, REFUND") == "ERR returning out_of_turn"
    expect send_all("west", "TOTAL, CANCEL, POINTS hana") == "OK ready balance=5"
    expect send_all("west", "RETURN 7 east/1, SCAN tuna, CANCEL") == "OK ready"

    expect send_all("west", "RETURN 7 east/1, SCAN tuna, TOTAL, REFUND").starts_with("OK ready")
    expect send("west", "RETURN 7 east/1") == "ERR ready duplicate"
    expect send_all("west", "RETURN 8 east/1, SCAN tuna") == "ERR returning not_returnable"
  })
}

test "a return's number only has to be new for its receipt" {
  with_coupon(() => {
    for (number, sku, yen) in [(1, "tuna", 150), (2, "plum", 130)] {
      expect send_all("east", "OPEN {number}, SCAN {sku}, TOTAL, PAY {yen}")
        == "OK ready receipt=east/{number} change=0"
    }

    expect send_all("east", "RETURN 1 east/1, SCAN tuna, TOTAL, REFUND")
      == "OK ready refund=150 points=0"
    expect send_all("east", "RETURN 1 east/2, SCAN plum, TOTAL, REFUND")
      == "OK ready refund=130 points=0"
    expect send("east", "RETURN 1 east/2") == "ERR ready duplicate"
  })
}

test "a void takes the named product out of a return, wherever it was scanned" {
  (voided, refund) = each(
    ("salmon", "items=tuna,pudding refund=240 points=-2 coupons=c1"),
    ("tuna", "items=salmon,pudding refund=270 points=-3 coupons=c1"),
    ("pudding", "items=salmon,tuna refund=250 points=-2"),
  )
  with_sale(() => {
    _ = send_all("west", "RETURN 7 east/1, SCAN salmon, SCAN tuna, SCAN pudding")
    expect send("west", "VOID green-tea") == "ERR returning not_scanned"

    receipt = send_all("west", "VOID {voided}, TOTAL, REFUND, RECEIPT east/1")
    expect receipt.lines().has("REFUND west/7 {refund}")
  })
}

test "when two registers refund one sale at once, only one quote is paid out" {
  with_sale(() => {
    for client in ["east", "west"] { _ = send_all(client, "RETURN 7 east/1, SCAN tuna, TOTAL") }

    replies = simulate(only: [], () => tasks.map(["east", "west"], it => send(it, "REFUND")))
    expect replies.sorted() == ["ERR refunding stale", "OK ready refund=70 points=-1"]
  })
}

test "a quote is stale even if the return that got in first refunded nothing" {
  with_server(() => {
    sell_to_guest("salmon salmon salmon", total: 350)
    for client in ["east", "west"] {
      expect last_line(send_all(client, "RETURN 7 east/1, SCAN salmon, TOTAL"))
        == "OK refunding kept=360 refund=0 points=0"
    }

    expect send("east", "REFUND") == "OK ready refund=0 points=0"
    expect send("west", "REFUND") == "ERR refunding stale"  // It would now come to 170.
    expect send_all("west", "CANCEL, RETURN 7 east/1, SCAN salmon, TOTAL, REFUND")
      == "OK ready refund=170 points=0"
  })
}

test "when a register refunds one return on two connections at once, it's recorded once" {
  with_sale(() => {
    connect_as_east("east-again")
    both = ["east", "east-again"]
    for client in both { _ = send_all(client, "RETURN 7 east/1, SCAN tuna, TOTAL") }

    replies = simulate(only: [], () => tasks.map(both, it => send(it, "REFUND")))
    expect replies.sorted() == ["ERR refunding duplicate", "OK ready refund=70 points=-1"]
  })
}

test "whatever fails, a return that's sent again is refunded just once" {
  with_sale(() => {
    _ = send_all("west", "RETURN 7 east/1, SCAN pudding, TOTAL")
    reply = simulate(() => send("west", "REFUND"))

    reconnect_all()

    if send("west", "RETURN 7 east/1") != "ERR ready duplicate" {
      expect not reply.starts_with("OK")

      // It's a duplicate if the first try was still being saved when this one began.
      retried = send_all("west", "SCAN pudding, TOTAL, REFUND")
      expect retried is "OK ready refund=170 points=-2 coupons=c1" | "ERR refunding duplicate"
      reconnect("west")  // A refused return is still open.
    }

    expect last_line(send("west", "RECEIPT east/1")) == "OK ready total=560 refunded=170 points=3"
    expect_balance(3, client: "west")
    expect not is_coupon_spent()
  })
}

test "a return that's sent again while its first try is being saved is a duplicate at REFUND" {
  with_sale(() => {
    request = "RETURN 7 east/1, SCAN pudding, TOTAL"
    _ = send_all("west", request)
    hang_up_while_saving("west", "REFUND")

    expect send_all("west", "{request}, REFUND") == "ERR refunding duplicate"
    expect last_line(send("east", "RECEIPT east/1")) == "OK ready total=560 refunded=170 points=3"
  })
}

// ## The lowest of four bills

fn pay_and_quote_return(skus: Str) -> Text {
  send_all("east", "PAY 1000, RETURN 2 east/1, {scans(skus)}, TOTAL")
}

// A reply without its LINE rows.
fn outline(reply: Str) -> Text {
  reply.lines().filter(it => not it.starts_with("LINE")).join("\n")
}

fn with_coupon_for(yen: Price, scenario: fn()) {
  with_coupon(() => {
    restart_with_catalog(samples.catalog_json_with(yen))
    reconnect_all()
    scenario()
  })
}

test "a member gets a guest's bill if it's lower, and earns points on it" {
  with_coupon(() => {
    expect total_for_hana("salmon salmon salmon barley-tea") == """
      BUNDLE 1 offer=three-rice-balls saving=190
      LINE salmon price=180 discount=63 net=117 bundle=1
      LINE salmon price=180 discount=63 net=117 bundle=1
      LINE salmon price=180 discount=64 net=116 bundle=1
      LINE barley-tea price=110 discount=0 net=110
      OK paying total=460 points=4
      """
    expect last_line(pay_and_quote_return("barley-tea"))
      == "OK refunding kept=350 refund=110 points=-1"
    expect_balance(4)
    expect send_all("east", "REFUND, POINTS hana") == "OK ready balance=3"
  })
}

test "a member who got a guest's bill still has the members' offers for what she keeps" {
  with_coupon(() => {
    expect outline(total_for_hana("salmon salmon salmon green-tea pudding")) == """
      BUNDLE 1 offer=tea-time saving=30
      BUNDLE 2 offer=three-rice-balls saving=190
      OK paying total=680 points=6
      """
    expect pay_and_quote_return("salmon") == """
      BUNDLE 1 offer=lunch-set saving=110
      LINE salmon price=180 discount=39 net=141 bundle=1
      LINE salmon price=180 discount=40 net=140 bundle=1
      LINE green-tea price=140 discount=31 net=109 bundle=1
      LINE pudding price=220 discount=0 net=220
      OK refunding kept=610 refund=70 points=0
      """
  })
}

test "a member can have her coupon without the members' offers" {
  with_coupon(() => {
    expect outline(total_for_hana("salmon salmon salmon barley-tea pudding", ["c1"])) == """
      BUNDLE 1 offer=dessert-coupon saving=50 coupon=c1
      BUNDLE 2 offer=three-rice-balls saving=190
      OK paying total=630 points=6
      """
    expect last_line(pay_and_quote_return("pudding"))
      == "OK refunding kept=460 refund=170 points=-2 coupons=c1"
    expect is_coupon_spent()
    expect send("east", "REFUND") == "OK ready refund=170 points=-2 coupons=c1"
    expect not is_coupon_spent()
  })
}

test "a member who got the members' offers can get a guest's bill for what she keeps" {
  with_coupon(() => {
    expect outline(total_for_hana("salmon salmon salmon salmon green-tea green-tea")) == """
      BUNDLE 1 offer=lunch-set saving=110
      BUNDLE 2 offer=lunch-set saving=110
      OK paying total=780 points=7
      """
    expect pay_and_quote_return("salmon green-tea") == """
      BUNDLE 1 offer=three-rice-balls saving=190
      LINE salmon price=180 discount=63 net=117 bundle=1
      LINE salmon price=180 discount=63 net=117 bundle=1
      LINE salmon price=180 discount=64 net=116 bundle=1
      LINE green-tea price=140 discount=0 net=140
      OK refunding kept=490 refund=290 points=-3
      """
  })
}

test "if a guest's bill comes to the same, a member is shown her own" {
  with_coupon(() => {
    expect outline(total_for_hana("salmon plum barley-tea pudding")) == """
      BUNDLE 1 offer=lunch-set saving=30
      OK paying total=610 points=6
      """
  })
}

test "a coupon is spent only if it lowers the total" {
  (yen, shown) = each(
    (30, "BUNDLE 1 offer=tea-time saving=30\nOK paying total=330 points=3"),
    (31, "BUNDLE 1 offer=dessert-coupon saving=31 coupon=c1\nOK paying total=329 points=3"),
  )
  with_coupon_for(yen, () => {
    expect outline(total_for_hana("green-tea pudding", ["c1"])) == shown
    expect send("east", "PAY 330").starts_with("OK ready")
    expect is_coupon_spent() == (yen == 31)
  })
}

test "a coupon comes back once the kept items are cheaper without it, though one still fits it" {
  with_coupon_for(20, () => {
    expect last_line(total_for_hana("green-tea pudding daifuku", ["c1"]))
      == "OK paying total=470 points=4"
    expect outline(pay_and_quote_return("daifuku")) == """
      BUNDLE 1 offer=tea-time saving=30
      OK refunding kept=330 refund=140 points=-1 coupons=c1
      """
    expect is_coupon_spent()
    expect send("east", "REFUND") == "OK ready refund=140 points=-1 coupons=c1"
    expect not is_coupon_spent()
  })
}

// ## Paying with points

test "points pay for part of a total, and only the money earns more" {
  with_points(() => {
    bill = total_for_hana("salmon tuna green-tea pudding", ["c1"])
    expect last_line(bill) == "OK paying total=560 points=5"
    expect send("east", "REDEEM 100") == "OK paying redeemed=100 due=460 points=4"
    expect send("east", "PAY 459") == "ERR paying not_enough"
    expect_balance(220)

    expect send("east", "PAY 500") == "OK ready receipt=east/1 change=40 redeemed=100"
    expect_balance(124)
    expect is_coupon_spent()
    expect send("east", "RECEIPT east/1").lines().first_items(6) == bill.lines().first_items(6)
  })
}

test "points can pay for a whole sale, which survives a kill" {
  with_points(() => {
    expect send_all("east", "OPEN 1, {tuna_for_points}") == "OK paying redeemed=150 due=0 points=0"
    expect send("east", "PAY 0") == "OK ready receipt=east/1 change=0 redeemed=150"
    expect_balance(70)

    scenarios.kill()
    start([])
    reconnect("office")
    expect_balance(70)
  })
}

test "the limit on change counts from what's due after points" {
  with_points(() => {
    expect send_all("east", "OPEN 1, MEMBER hana, SCAN tuna, TOTAL, REDEEM 100, PAY 10051")
      == "ERR paying too_much"
    expect_balance(220)
    expect send("east", "PAY 10050") == "OK ready receipt=east/1 change=10000 redeemed=100"
  })
}

test "a refused REDEEM leaves the earlier choice standing" {
  with_points(() => {
    expect send_all("east", "OPEN 1, MEMBER hana, SCAN pudding, SCAN pudding, REDEEM 5")
      == "ERR scanning out_of_turn"
    expect send_all("east", "TOTAL, REDEEM 41") == "OK paying redeemed=41 due=399 points=3"
    for points in ["-1", "+1", "1.0", "ALL", "", "1 2", "all 1", "9000000000000000000"] {
      expect send("east", "REDEEM {points}") == "ERR paying bad_arguments"
    }

    expect send("east", "REDEEM 441") == "ERR paying over_total"
    expect send("east", "REDEEM 221") == "ERR paying not_enough_points"
    expect send("east", "SCAN tuna") == "ERR paying out_of_turn"
    expect send("east", "PAY 400") == "OK ready receipt=east/1 change=1 redeemed=41"
    expect_balance(182)
  })
}

test "only a member's total takes REDEEM" {
  with_sale(() => {
    _ = send_all("east", "OPEN 2, SCAN tuna, TOTAL")
    expect send("east", "REDEEM -1") == "ERR paying bad_arguments"
    for points in ["0", "all", "151"] {
      expect send("east", "REDEEM {points}") == "ERR paying needs_member"
    }

    expect send("office", "REDEEM 1") == "ERR office out_of_turn"
    expect send("west", "REDEEM 1") == "ERR ready out_of_turn"
    expect send_all("west", "RETURN 7 east/1, SCAN tuna, REDEEM 1") == "ERR returning out_of_turn"
    expect send_all("west", "TOTAL, REDEEM 1") == "ERR refunding out_of_turn"
  })
}

test "an abandoned basket takes no points, and REDEEM 0 undoes a choice" {
  how = each(Abandonment.all)
  with_points(() => {
    expect send_all("east", "OPEN 1, {tuna_for_points}").contains("redeemed=150")
    if how is :too_little { expect send("east", "REDEEM 149").contains("due=1") }
    abandon(how, due: 1)
    expect_balance(220, client: "west")

    expect send_all("west", "OPEN 1, {tuna_for_points}, REDEEM 0")
      == "OK paying redeemed=0 due=150 points=1"
    expect send("west", "PAY 150") == "OK ready receipt=west/1 change=0"
    expect_balance(221, client: "west")
  })
}

test "a register whose points have gone can choose again, and pay" {
  with_points(() => {
    for client in ["east", "west"] {
      expect send_all(client, "OPEN 1, {tuna_for_points}")
        == "OK paying redeemed=150 due=0 points=0"
    }

    expect send("east", "PAY 0").starts_with("OK ready")
    expect send("west", "PAY 0") == "ERR paying not_enough_points"
    expect send("west", "REDEEM all") == "OK paying redeemed=70 due=80 points=0"
    expect send("west", "PAY 80") == "OK ready receipt=west/1 change=0 redeemed=70"
    expect_balance(0)
  })
}

test "PAY's other refusals come before not_enough_points" {
  with_points(() => {
    connect_as_east("east-again")
    for client in ["east", "east-again", "west"] {
      _ = send_all(client, "OPEN 1, {pudding_with_coupon}, REDEEM 150")
    }

    expect send("east", "PAY 20").starts_with("OK ready")
    for yen in [19, 20, 10_021] {
      expect send("east-again", "PAY {yen}") == "ERR paying duplicate"
    }

    expect send("west", "PAY 19") == "ERR paying not_enough"
    expect send("west", "PAY 10021") == "ERR paying too_much"
    expect send("west", "PAY 20") == "ERR paying coupon_spent"
    expect_balance(70)
  })
}

test "returns give back the redeemed points first, and then the money" {
  with_points(() => {
    _ = total_for_hana("salmon tuna green-tea pudding", ["c1"])
    expect last_line(send_all("east", "REDEEM 100, PAY 500, RECEIPT east/1"))
      == "OK ready total=560 refunded=0 points=4 redeemed=100 restored=0"

    expect_return("2 east/1", "green-tea", kept: 500, refund: "refund=0 points=0 restored=60")
    expect_balance(184)

    refund = "refund=130 points=-1 restored=40 coupons=c1"
    expect_return("3 east/1", "pudding", kept: 330, refund: refund)
    expect_balance(223)
    expect send("office", "RECEIPT east/1").lines().last_items(3) == [
      "REFUND west/2 items=green-tea refund=0 points=0 restored=60",
      "REFUND west/3 items=pudding {refund}",
      "OK office total=560 refunded=130 points=3 redeemed=100 restored=100",
    ]

    expect_return("4 east/1", "salmon tuna", kept: 0, refund: "refund=330 points=-3 restored=0")
    expect_balance(220)
  })
}

test "a sale that was all points gives back no money, even after a restart" {
  with_points(() => {
    expect send_all("east", "OPEN 1, {tuna_for_points}, PAY 0").starts_with("OK ready")
    cut_the_power()

    expect_return("2 east/1", "tuna", kept: 0, refund: "refund=0 points=0 restored=150")
    expect_balance(220)
  })
}

test "a sale whose REDEEM was undone shows no redeemed or restored on its returns or its receipt" {
  with_points(() => {
    _ = send_all("east", "OPEN 1, {tuna_for_points}, REDEEM 0, PAY 150")
    expect_return("2 east/1", "tuna", kept: 0, refund: "refund=150 points=-1")
    expect send("east", "RECEIPT east/1").lines().last_items(2) == [
      "REFUND west/2 items=tuna refund=150 points=-1",
      "OK ready total=150 refunded=150 points=0",
    ]
  })
}

test "a member who returns goods after spending their points owes them, and can still shop" {
  with_points(() => {
    expect send_all("east", "OPEN 1, MEMBER hana, SCAN pudding, TOTAL, REDEEM all, PAY 0")
      == "OK ready receipt=east/1 change=0 redeemed=220"
    expect_return("2 east/100", "pudding ".repeat(5), kept: 20900, refund: "refund=1100 points=-11")
    cut_the_power()
    expect_balance(-11)

    expect send_all("east", "OPEN 3, MEMBER hana") == "OK scanning balance=-11"
    expect send_all("east", "SCAN pudding, SCAN pudding, TOTAL, REDEEM 1")
      == "ERR paying not_enough_points"
    for points in ["0", "all"] {
      expect send("east", "REDEEM {points}") == "OK paying redeemed=0 due=440 points=4"
    }

    expect send("east", "PAY 440") == "OK ready receipt=east/3 change=0"
    expect_balance(-7)

    expect_return("4 east/1", "pudding", kept: 0, refund: "refund=0 points=0 restored=220")
    expect_balance(213)
  })
}

test "PAY takes the points that were chosen, if the balance still covers them without its own" {
  with_points(() => {
    _ = total_for_hana("pudding ".repeat(10))
    expect send("east", "REDEEM all") == "OK paying redeemed=220 due=1980 points=19"
    expect_return("2 east/100", "pudding", kept: 21780, refund: "refund=220 points=-3")
    expect send("east", "PAY 1980") == "ERR paying not_enough_points"

    expect send_all("west", "OPEN 3, MEMBER hana, SCAN pudding, SCAN pudding, TOTAL, PAY 440")
      .starts_with("OK ready")
    expect_balance(221)
    expect send("east", "PAY 1980") == "OK ready receipt=east/1 change=0 redeemed=220"
    expect_balance(20)
  })
}

test "when two registers pay with the same points at once, only one sale takes them" {
  (other, refusal) = each(("west", "not_enough_points"), ("east-again", "duplicate"))
  with_points(() => {
    connect_as_east("east-again")
    both = ["east", other]
    for client in both { _ = send_all(client, "OPEN 1, {tuna_for_points}") }

    replies = simulate(only: [], () => tasks.map(both, it => send(it, "PAY 0")))
    expect replies.count(reply => reply.starts_with("OK ready")) == 1
    expect replies.has("ERR paying {refusal}")
    expect_balance(70)
  })
}

test "when a return races a payment for the same points, only the return can leave her owing" {
  with_points(() => {
    _ = send_all("east", "OPEN 1, MEMBER hana, SCAN pudding, TOTAL, REDEEM all")
    _ = send_all("west", "RETURN 2 east/100, SCAN pudding, TOTAL")

    requests = if each(false, true) {
      [("east", "PAY 0"), ("west", "REFUND")]
    } else {
      [("west", "REFUND"), ("east", "PAY 0")]
    }

    replies = simulate(only: [], () => tasks.map(requests, it => send(it.0, it.1)))
    expect replies.has("OK ready refund=220 points=-3")
    was_paid = replies.has("OK ready receipt=east/1 change=0 redeemed=220")
    expect was_paid or replies.has("ERR paying not_enough_points")
    expect_balance(if was_paid { -3 } else { 217 })
  })
}

test "whatever fails, a sale is saved with its redeemed and earned points or not at all" {
  with_points(() => {
    _ = send_all("east", "OPEN 1, {pudding_with_coupon}, REDEEM 50")
    reply = simulate(() => send("east", "PAY 120"))

    wait(5s)  // Otherwise a slow save could finish between two of the questions below.
    reconnect_all()

    was_saved = last_line(send("west", "RECEIPT east/1"))
      == "OK ready total=170 refunded=0 points=1 redeemed=50 restored=0"
    expect was_saved or not reply.starts_with("OK")
    expect is_coupon_spent() == was_saved
    expect_balance(if was_saved { 171 } else { 220 })
  })
}

// ## Repeating a payment

test "once a sale is saved, every other basket with its number is called a duplicate" {
  with_coupon(() => {
    for client in ["first", "second", "third", "fourth"] {
      connect_as_east(client)
      _ = send_all(client, "OPEN 1, SCAN pudding, MEMBER hana")
    }

    expect last_line(send_all("first", "COUPON c1, TOTAL")) == "OK paying total=170 points=1"
    for client in ["second", "third"] {
      expect last_line(send(client, "TOTAL")) == "OK paying total=220 points=2"
    }

    expect send("first", "PAY 170") == "OK ready receipt=east/1 change=0"
    for yen in [170, 99_999] { expect send("second", "PAY {yen}") == "ERR paying duplicate" }
    for points in ["all", "500"] {
      expect send("third", "REDEEM {points}") == "ERR paying duplicate"
    }

    expect send("fourth", "COUPON c1") == "ERR scanning coupon_spent"
    expect send("fourth", "TOTAL") == "ERR scanning duplicate"
    expect_balance(1)
  })
}

test "only bad_arguments and out_of_turn come before duplicate" {
  with_server(() => {
    for client in ["empty", "guest"] { connect_as_east(client) }
    expect send("empty", "OPEN 1") == "OK scanning"
    _ = send_all("guest", "OPEN 1, SCAN tuna, TOTAL")
    expect send_all("east", "OPEN 1, SCAN bag, TOTAL, PAY 3").starts_with("OK ready")

    for (client, request, reply) in [
      ("empty", "TOTAL", "ERR scanning duplicate"),
      ("empty", "TOTAL now", "ERR scanning bad_arguments"),
      ("empty", "REDEEM 0", "ERR scanning out_of_turn"),
      ("empty", "PAY 3", "ERR scanning out_of_turn"),
      ("empty", "CANCEL", "OK ready"),
      ("guest", "REDEEM 0", "ERR paying duplicate"),
      ("guest", "REDEEM -1", "ERR paying bad_arguments"),
      ("guest", "PAY -1", "ERR paying bad_arguments"),
      ("guest", "TOTAL", "ERR paying out_of_turn"),
      ("guest", "CANCEL", "OK ready"),
    ] {
      expect send(client, request) == reply
    }
  })
}

test "a repeat whose coupon went to its own first try is a duplicate at TOTAL" {
  with_coupon(() => {
    _ = send_all("east", "OPEN 1, {pudding_with_coupon}")
    hang_up_while_saving("east", "PAY 170")
    expect send("east", "RECEIPT east/1") == "ERR ready unknown_receipt"
    expect send("east", "OPEN 1") == "OK scanning"

    wait(5s)
    expect send_all("east", "MEMBER hana, COUPON c1") == "ERR scanning coupon_spent"
    expect send_all("east", "SCAN pudding, TOTAL") == "ERR scanning duplicate"
    expect last_line(send("west", "RECEIPT east/1")) == "OK ready total=170 refunded=0 points=1"
  })
}

test "a repeat whose points went to its own first try is a duplicate at REDEEM and PAY" {
  with_points(() => {
    _ = send_all("east", "OPEN 1, {tuna_for_points}")
    hang_up_while_saving("east", "PAY 0")
    _ = send_all("east", "OPEN 1, MEMBER hana, SCAN tuna, TOTAL")

    wait(5s)
    for request in ["REDEEM 150", "REDEEM all", "PAY 0"] {
      expect send("east", request) == "ERR paying duplicate"
    }

    expect send_all("east", "CANCEL, OPEN 1") == "ERR ready duplicate"
    expect last_line(send("east", "RECEIPT east/1")).ends_with("redeemed=150 restored=0")
    expect_balance(70)
  })
}

test "a repeat's PAY waits for a first try that's being saved, even if it's too little" {
  yen = each(170, 169)
  with_coupon(() => {
    _ = send_all("east", "OPEN 1, {pudding_with_coupon}")
    hang_up_while_saving("east", "PAY 170")
    expect send_all("east", "OPEN 1, {pudding_with_coupon}, PAY {yen}") == "ERR paying duplicate"
    expect_balance(1)
  })
}

// Hana's dialogue for a pudding, up to its PAY.
fn any_dialogue() -> List<Text> {
  coupon = each("", "COUPON c1, ")
  points = each("", ", REDEEM 150", ", REDEEM all")
  "OPEN 1, MEMBER hana, {coupon}SCAN pudding, TOTAL{points}".split_text(", ").map(it => "{it}")
}

fn names_an_amount(request: Str) -> Bool { request.words().first() is "TOTAL" | "REDEEM" | "PAY" }

test "wherever a first try lands in its repeat, the repeat gets the same amounts and then duplicate" {
  requests = any_dialogue()
  landing = each(1..=requests.size)
  with_points(() => {
    connect_as_east("repeat")
    first_replies = requests.map(request => send("east", request))
    for at in 0..landing { expect send("repeat", requests[at]) == first_replies[at] }
    expect send("east", "PAY 220").starts_with("OK ready")

    for request in requests[landing..] + ["PAY {each(0, 220, 99_999)}"] {
      reply = send("repeat", request)
      if not names_an_amount(request) { continue }
      expect reply == "ERR {if request == "TOTAL" { "scanning" } else { "paying" }} duplicate"
      break
    }
  })
}

test "when a first try races its repeat, the repeat is shown no new amount" {
  requests = any_dialogue()
  with_points(() => {
    connect_as_east("repeat")
    first_replies = requests.map(request => send("east", request))
    expect send("repeat", requests[0]) == "OK scanning"

    race = [("east", "PAY 220"), ("repeat", requests[1..].join("\n")[..])]
    replies = simulate(only: [], () => tasks.map(race, it => send(it.0, it.1)))
    expect replies[0].starts_with("OK ready")
    for line in replies[1].lines() {
      if line.starts_with("OK paying") { expect first_replies.any(it => last_line(it) == line) }
      expect not line.ends_with("not_enough_points")
    }
  })
}

test "a full disk doesn't change how a repeat or a short payment is refused" {
  with_server(() => {
    for client in ["repeat", "short"] { connect_as_east(client) }
    _ = send_all("repeat", "OPEN 1, SCAN bag, TOTAL")
    _ = send_all("short", "OPEN 2, SCAN bag, TOTAL")
    expect send_all("east", "OPEN 1, SCAN bag, TOTAL, PAY 3").starts_with("OK ready")

    set_disk_fault(:full)
    expect send_all("west", "OPEN 1, SCAN bag, TOTAL, PAY 3") == "BYE store_failed"
    expect send("short", "PAY 2") == "ERR paying not_enough"
    expect send("repeat", "PAY 2") == "ERR paying duplicate"
  })
}

// ## Faulty items

test "a faulty item gets its line's net, and the receipt says why after a kill" {
  with_sale(() => {
    ordinary = send_all("west", "RETURN 2 east/1, SCAN green-tea, TOTAL")
    expect last_line(ordinary) == "OK refunding kept=500 refund=60 points=0"
    expect send_all("west", "CANCEL, RETURN 2 east/1 faulty") == "OK returning"
    expect send("west", "SCAN green-tea") == "OK returning price=140"
    expect send("west", "TOTAL") == ordinary.replace("refund=60 points=0", "refund=116 points=-1")
    expect send("west", "REFUND") == "OK ready refund=116 points=-1"
    expect_balance(4)

    scenarios.kill()
    start([])
    reconnect("office")
    expect send("office", "RECEIPT east/1").lines().last_items(2) == [
      "REFUND west/2 items=green-tea refund=116 points=-1 reason=faulty",
      "OK office total=560 refunded=116 points=4",
    ]
  })
}

test "an ordinary return after a faulty one needs a new number, and gets its line's net" {
  with_sale(() => {
    expect_return("2 east/1 faulty", "green-tea", kept: 500, refund: "refund=116 points=-1")
    for mark in ["", "faulty"] {
      expect send("west", "RETURN 2 east/1 {mark}") == "ERR ready duplicate"
    }

    for mark in ["broken", "ordinary", "FAULTY", "faulty faulty"] {
      expect send("west", "RETURN 3 east/1 {mark}") == "ERR ready bad_arguments"
    }

    expect_return("3 east/1", "tuna", kept: 350, refund: "refund=124 points=-1")
    expect send("west", "RETURN 3 east/1 faulty") == "ERR ready duplicate"
    expect send("office", "RECEIPT east/1").lines().last_items(2) == [
      "REFUND west/3 items=tuna refund=124 points=-1",
      "OK office total=560 refunded=240 points=3",
    ]
  })
}

test "faulty items of one product get its lines, from the highest down" {
  with_server(() => {
    sell_to_guest("salmon salmon salmon", total: 350)
    expect last_line(send_all("east", "RETURN 2 east/1 faulty, SCAN salmon, SCAN salmon, TOTAL"))
      == "OK refunding kept=180 refund=234 points=0"

    expect_return("2 east/1 faulty", "salmon", kept: 360, refund: "refund=117 points=0")
    expect_return("3 east/1 faulty", "salmon", kept: 180, refund: "refund=117 points=0")
    expect_return("4 east/1 faulty", "salmon", kept: 0, refund: "refund=116 points=0")
  })
}

test "an ordinary return uses up the highest line too" {
  with_server(() => {
    sell_to_guest("salmon salmon salmon salmon", total: 530)
    expect_return("2 east/1", "salmon", kept: 350, refund: "refund=180 points=0")
    expect_return("3 east/1 faulty", "salmon", kept: 360, refund: "refund=117 points=0")
  })
}

test "a faulty item gets an ordinary refund if that's more, and the next gets only what's left" {
  with_coupon(() => {
    expect total_for_hana("pudding daifuku", ["c1"])
      .contains("pudding price=220 discount=50 net=170")
    expect send("east", "PAY 330") == "OK ready receipt=east/1 change=0"
    expect_return("2 east/1 faulty", "pudding", kept: 110, refund: "refund=220 points=-2")
    expect is_coupon_spent()

    // Its line shows 160, but that would bring the refunds to more than she paid.
    expect_return("3 east/1 faulty", "daifuku", kept: 0, refund: "refund=110 points=-1 coupons=c1")
  })
}

test "a faulty item gets its line and its coupon, though an earlier refund had the coupon's saving" {
  with_coupon(() => {
    _ = total_for_hana("pudding daifuku salmon", ["c1"])
    expect send("east", "PAY 510") == "OK ready receipt=east/1 change=0"
    expect_return("2 east/1", "pudding", kept: 290, refund: "refund=220 points=-3")

    refund = "refund=160 points=-1 coupons=c1"
    expect_return("3 east/1 faulty", "daifuku", kept: 180, refund: refund)
    expect_balance(1)
  })
}

test "a faulty return adds up its lines, and gives back the coupons that an ordinary one would" {
  with_sale(() => {
    refund = "refund=286 points=-3 coupons=c1"
    expect_return("2 east/1 faulty", "green-tea pudding", kept: 330, refund: refund)
    expect not is_coupon_spent()
    expect send("office", "RECEIPT east/1")
      .lines()
      .has("REFUND west/2 items=green-tea,pudding {refund} reason=faulty")
  })
}

test "a faulty return gives back the redeemed points first" {
  with_points(() => {
    _ = total_for_hana("salmon tuna green-tea pudding", ["c1"])
    expect send_all("east", "REDEEM 100, PAY 460").starts_with("OK ready")

    refund = "refund=16 points=0 restored=100"
    expect_return("2 east/1 faulty", "green-tea", kept: 500, refund: refund)
    expect_balance(224)
    expect send("office", "RECEIPT east/1")
      .lines()
      .has("REFUND west/2 items=green-tea {refund} reason=faulty")
  })
}

test "the mark lasts through a void, and ends with its return" {
  with_sale(() => {
    quote = send_all("west", "RETURN 2 east/1 faulty, SCAN tuna, VOID tuna, SCAN green-tea, TOTAL")
    expect last_line(quote) == "OK refunding kept=500 refund=116 points=-1"
    expect send("west", "CANCEL") == "OK ready"
    expect_return("2 east/1", "green-tea", kept: 500, refund: "refund=60 points=0")
  })
}

test "when two registers refund a faulty item at once, its line is paid out once" {
  with_server(() => {
    sell_to_guest("salmon salmon salmon salmon", total: 530)
    _ = send_all("east", "RETURN 2 east/1 faulty, SCAN salmon, TOTAL")
    _ = send_all("west", "RETURN 2 east/1 {each("", "faulty")}, SCAN salmon, TOTAL")

    replies = simulate(only: [], () => tasks.map(["east", "west"], it => send(it, "REFUND")))
    expect replies.sorted() == ["ERR refunding stale", "OK ready refund=180 points=0"]
  })
}

// ## Returns after a faulty one

test "a later return doesn't take back what a fault gave" {
  with_server(() => {
    sell_to_guest("salmon salmon salmon barley-tea", total: 460)
    expect_return("2 east/1 faulty", "salmon", kept: 470, refund: "refund=117 points=0")
    expect_return("3 east/1", "barley-tea", kept: 360, refund: "refund=110 points=0")
    expect_return("4 east/1", "salmon", kept: 180, refund: "refund=117 points=0")
    expect_return("5 east/1", "salmon", kept: 0, refund: "refund=116 points=0")
  })
}

test "with no faulty return, a later one first makes up for a broken bundle" {
  with_server(() => {
    sell_to_guest("salmon salmon salmon barley-tea", total: 460)
    expect_return("2 east/1", "salmon", kept: 470, refund: "refund=0 points=0")
    expect_return("3 east/1", "barley-tea", kept: 360, refund: "refund=100 points=0")
  })
}

test "after a faulty return, a coupon comes back with its dessert" {
  mark = each("", "faulty")
  with_coupon(() => {
    _ = total_for_hana("salmon salmon salmon daifuku", ["c1"])
    expect send("east", "PAY 460") == "OK ready receipt=east/1 change=0"
    expect_return("2 east/1 faulty", "salmon", kept: 470, refund: "refund=117 points=-1")

    refund = "refund=110 points=-1 coupons=c1"
    expect_return("3 east/1 {mark}", "daifuku", kept: 360, refund: refund)
    expect send_all("east", "OPEN 4, {pudding_with_coupon}, PAY 170")
      == "OK ready receipt=east/4 change=0"
  })
}

test "after a faulty return, an ordinary one gets no more than it takes off the kept items' price" {
  with_coupon(() => {
    _ = total_for_hana("pudding daifuku salmon", ["c1"])
    expect send("east", "PAY 510") == "OK ready receipt=east/1 change=0"
    expect_return("2 east/1 faulty", "pudding", kept: 290, refund: "refund=220 points=-3")

    // Its line shows 160, but the coupon has moved to it.
    expect_return("3 east/1", "daifuku", kept: 180, refund: "refund=110 points=-1 coupons=c1")
  })
}

test "after a faulty return, an ordinary one gets only what it takes off the price, in points too" {
  with_points(() => {
    bill = total_for_hana("salmon salmon salmon barley-tea")
    expect last_line(bill) == "OK paying total=460 points=4"
    expect send_all("east", "REDEEM 200, PAY 260")
      == "OK ready receipt=east/1 change=0 redeemed=200"
    expect_balance(22)

    expect_return("2 east/1 faulty", "salmon", kept: 390, refund: "refund=0 points=0 restored=117")
    expect_return("3 east/1", "barley-tea", kept: 360, refund: "refund=0 points=0 restored=30")
    expect_balance(169)
  })
}

test "a pudding and a faulty tea get their lines' nets in either order" {
  is_ordinary_first = each(true, false)
  with_sale(() => {
    if is_ordinary_first {
      expect_return("2 east/1", "pudding", kept: 390, refund: "refund=170 points=-2 coupons=c1")
      expect_return("3 east/1 faulty", "green-tea", kept: 330, refund: "refund=116 points=-1")
    } else {
      expect_return("2 east/1 faulty", "green-tea", kept: 500, refund: "refund=116 points=-1")
      expect_return("3 east/1", "pudding", kept: 330, refund: "refund=170 points=-2 coupons=c1")
    }
  })
}

// ## A new catalog

test "a return uses the prices, offers and points rate of the sale, whatever the catalog says now" {
  with_sale(() => {
    expect send("office", "ISSUE c2 hana dessert-coupon") == "OK office"
    restart_with_catalog(`{ "yen_per_point": 1, "products": [], "offers": [] }`)
    reconnect("east")

    expect send_all("east", "RETURN 2 east/1, SCAN salmon, TOTAL, REFUND")
      == "OK ready refund=100 points=-1"
    expect send_all("east", "OPEN 3, MEMBER hana, COUPON c2") == "ERR scanning unknown_offer"
  })
}

test "a coupon whose offer has gone still counts in its sale's returns, and works once it's back" {
  with_coupon(() => {
    _ = total_for_hana("pudding daifuku", ["c1"])
    expect send("east", "PAY 330") == "OK ready receipt=east/1 change=0"
    restart_with_catalog(samples.catalog_json.replace("dessert-coupon", "new-coupon"))
    reconnect("west")

    expect_return("2 east/1", "pudding", kept: 110, refund: "refund=220 points=-2")
    expect_return("3 east/1", "daifuku", kept: 0, refund: "refund=110 points=-1 coupons=c1")
    expect send_all("west", "OPEN 4, MEMBER hana, COUPON c1") == "ERR scanning unknown_offer"

    restart_with_catalog(samples.catalog_json)
    reconnect("west")
    expect not is_coupon_spent()
  })
}

test "a new sale earns points at the new catalog's rate" {
  with_sale(() => {
    rate = `"yen_per_point"`
    restart_with_catalog(samples.catalog_json.replace("{rate}: 100", "{rate}: 7"))
    reconnect("east")

    expect send_all("east", "OPEN 2, MEMBER hana, SCAN tuna, TOTAL, PAY 150, POINTS hana")
      == "OK ready balance={5 + 21}"
  })
}

test "the server doesn't start with a catalog that has a mistake" {
  with_server(() => {
    since = checkpoint()
    restart_with_catalog(samples.catalog_json.replace(`"plum"`, `"tuna"`))
    expect since.exit_codes() == [0, 2]
    expect since.was_logged("is listed twice")
  })
}
