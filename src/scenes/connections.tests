// Signing in, who may send what, and how lines are read.
import json
import server/scenarios { checkpoint, send_sigterm, start, write_bytes }
import ../main { with_server }
import ./registers { clients, connect, cut_the_power, reconnect, send, send_all, token_of }
import ./shop { with_coupon, with_sale }

with scenarios

// ## Signing in

test "nothing is run for a client that hasn't signed in" {
  with_server(() => {
    for first_line in ["ENROLL hana", "HELLO", "HELLO secret-token-of-nobody", "", " \t"] {
      reply = write_bytes("sends {first_line}", "{first_line}\nENROLL hana\n", 1s)
      expect reply.bytes() == "BYE not_signed_in\n"
      expect reply.is_closed()
    }

    expect send("office", "ENROLL hana") == "OK office"
  })
}

test "a register signs in with a passphrase, or with a token that's longer than a request" {
  token = each("a long pass phrase for east", "x".repeat(16_384))
  with_server(() => {
    send_sigterm()
    start(["REGISTER_TOKENS=east:{token}"])
    expect send("newcomer", "HELLO {token}") == "OK ready"
  })
}

type PaddingSize = Int where 0 <= it <= 20_000  // The largest are refused at startup.

test "any token that the server starts with signs in, and only in full" (
  part: Text,
  padding: PaddingSize,
) {
  token = "secret-token-{part}-{"x".repeat(padding)}-end"
  quoted = json.encode(token).replace("}", `\u007d`)
  with_server(() => {
    send_sigterm()
    since = checkpoint()
    start(["REGISTER_TOKENS=\{{quoted}:\"east\"}"])
    if since.exit_codes() == [2] { return }

    expect send("whole", "HELLO {token}") == "OK ready"
    expect send("shorter", "HELLO {token.trim_suffix("d")}") == "BYE not_signed_in"
    expect send("longer", "HELLO {token} more") == "BYE not_signed_in"
  })
}

test "two tokens with one register's name share its numbers" {
  with_coupon(() => {
    send_sigterm()
    start(["REGISTER_TOKENS=east:{token_of("first")},east:{token_of("second")}"])
    for client in ["first", "second"] { connect(client) }

    expect send_all("first", "OPEN 1, SCAN bag, TOTAL, PAY 3") == "OK ready receipt=east/1 change=0"
    expect send("second", "OPEN 1") == "ERR ready duplicate"
    expect send_all("second", "OPEN 2, SCAN bag, TOTAL, PAY 3")
      == "OK ready receipt=east/2 change=0"
  })
}

// ## Who may send what

test "only the office enrolls a member, who stays one through a power failure" {
  with_server(() => {
    expect send("east", "ENROLL hana") == "ERR ready out_of_turn"
    expect send("office", "ENROLL hana") == "OK office"
    expect send("office", "ENROLL ha/na") == "ERR office bad_arguments"

    cut_the_power()
    expect send("office", "ENROLL hana") == "ERR office duplicate"
  })
}

test "only the office issues a coupon, once, to a member, for a coupon's offer" {
  with_coupon(() => {
    expect send("east", "ISSUE c2 hana dessert-coupon") == "ERR ready out_of_turn"
    expect send("office", "ISSUE c1 hana dessert-coupon") == "ERR office duplicate"
    expect send("office", "ISSUE c2 ken dessert-coupon") == "ERR office unknown_member"
    expect send("office", "ISSUE c2 hana tea-time") == "ERR office unknown_offer"
  })
}

test "the office can't sell or take a return" {
  with_sale(() => {
    for request in ["OPEN 2", "RETURN 2 east/1", "PAY 560", "REFUND"] {
      expect send("office", request) == "ERR office out_of_turn"
    }
  })
}

test "an open basket or return takes only its own commands, and nobody signs in twice" {
  with_sale(() => {
    expect send("east", "OPEN 2") == "OK scanning"
    for request in ["POINTS hana", "RECEIPT east/1"] {
      expect send("east", request) == "ERR scanning out_of_turn"
    }

    expect send_all("east", "CANCEL, RETURN 2 east/1") == "OK returning"
    for request in ["MEMBER hana", "COUPON c1"] {
      expect send("east", request) == "ERR returning out_of_turn"
    }

    for client in clients {
      expect send(client, "HELLO {token_of(client)}") == "BYE unknown_command"
    }
  })
}

// ## Lines

test "a line that isn't a command closes the connection, and the lines after it aren't run" {
  with_server(() => {
    reply = write_bytes("office", "EHLO\nENROLL hana\n", 1s)
    expect reply.bytes() == "BYE unknown_command\n"
    expect reply.is_closed()

    reconnect("office")
    expect send("office", "ENROLL hana") == "OK office"
    expect send("office", "ENROLL {"x".repeat(2_000)}") == "BYE line_too_long"
  })
}

test "a spare line ending doesn't drop the basket" {
  with_server(() => {
    _ = send_all("east", "OPEN 5, SCAN tuna")
    for blank in ["", "\r", "  \t"] { expect send("east", blank) == "" }

    expect send("east", "TOTAL") == """
      LINE tuna price=150 discount=0 net=150
      OK paying total=150 points=0
      """
  })
}

data BlankLine { tabs: List<Bool>, has_cr: Bool }

fn BlankLine.text(self) -> Text {
  blanks = @tabs.map(is_tab => if is_tab { "\t" } else { " " }).join("")
  if @has_cr { "{blanks}\r\n" } else { "{blanks}\n" }
}

test "blank lines change no reply, at any stage" (blanks: List<BlankLine>) {
  spare = blanks.map(blank => blank.text()).join("")
  with_server(() => {
    for (client, request, reply) in [
      ("office", "ENROLL hana", "OK office"),
      ("east", "OPEN 1", "OK scanning"),
      ("east", "SCAN bag", "OK scanning price=3 name=レジ袋"),
      ("east", "TOTAL", "LINE bag price=3 discount=0 net=3\nOK paying total=3 points=0"),
      ("east", "PAY 3", "OK ready receipt=east/1 change=0"),
      ("east", "RETURN 2 east/1", "OK returning"),
      ("east", "SCAN bag", "OK returning price=3"),
      ("east", "TOTAL", "OK refunding kept=0 refund=3 points=0"),
      ("east", "REFUND", "OK ready refund=3 points=0"),
    ] {
      expect write_bytes(client, "{spare}{request}\n{spare}", 1s).bytes() == "{reply}\n"
    }
  })
}

test "a line with anything but spaces and tabs isn't blank, and nor is one that's too long" {
  (line, goodbye) = each(
    ("\u{c}", "unknown_command"),
    ("\r\r", "unknown_command"),
    ("\u{3000}", "unknown_command"),
    (" \t.", "unknown_command"),
    (" ".repeat(1_025), "line_too_long"),
  )
  with_server(() => expect send("east", line) == "BYE {goodbye}")
}
