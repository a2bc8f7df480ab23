// What the server refuses to start with, and how it stops.
import server/scenarios { checkpoint, send_sigterm, start, write_bytes }
import ../main { with_server }
import ../samples
import ./registers { reconnect, restart_with_catalog, send, send_all, token_of }
import ./shop { pudding_with_coupon, with_coupon }

with scenarios

test "the server doesn't start with a token for both roles, or a register that it can't name" {
  (registers, complaint) = each(
    ("east:{token_of("office")}", "share a token"),
    ("east.1:{token_of("east")}", "isn't 1 to 64 letters"),
  )
  with_server(() => {
    since = checkpoint()
    send_sigterm()
    start(["REGISTER_TOKENS={registers}"])
    expect since.exit_codes() == [0, 2]
    expect since.was_logged(complaint)
  })
}

test "the server doesn't start with a catalog that has a mistake" {
  with_server(() => {
    since = checkpoint()
    restart_with_catalog(samples.catalog_json.replace(`"plum"`, `"tuna"`))
    expect since.exit_codes() == [0, 2]
    expect since.was_logged("is listed twice")
  })
}

test "a shutdown doesn't wait for an idle client" {
  with_server(() => {
    expect send("east", "") == ""
    since = checkpoint()
    send_sigterm()
    expect since.exit_codes() == [0]
    expect checkpoint().at - since.at < 1000
  })
}

test "a shutdown abandons a total, and leaves its number, coupon and points as they were" {
  with_coupon(() => {
    _ = send_all("east", "OPEN 1, {pudding_with_coupon}")
    since = checkpoint()
    send_sigterm()
    expect write_bytes("east", "", 1s).bytes() == "BYE shutting_down\n"
    expect since.exit_codes() == [0]

    start([])
    reconnect("east")
    expect send_all("east", "OPEN 1, MEMBER hana") == "OK scanning balance=0"
    expect send("east", "COUPON c1") == "OK scanning offer=dessert-coupon"
  })
}
