// These tests run the real main on a simulated network, disk and clock.
import server/scenarios { checkpoint, power_loss, send_sigterm, start, write_bytes }

with scenarios

fn with_server(scenario: fn()) {
  scenarios.run(main, settings: ["--listen", "127.0.0.1:8090"], scenario)
}

// Sends a request on the named connection, which stays open. Returns the reply, which is empty if
// there wasn't one.
fn send(connection: Str, request: Str) -> Text {
  write_bytes(connection, "{request}\n", 10s).bytes().utf8_lossy().trim_end()
}

test "a member is enrolled once, and stays so through a power failure" {
  with_server(() => {
    expect send("office", "ENROLL hana") == "OK"
    expect send("office", "ENROLL ha/na") == "ERR bad_arguments"

    power_loss()
    start([])
    expect send("office-again", "ENROLL hana") == "ERR duplicate"
  })
}

test "a line that isn't a command closes the connection, and the lines after it aren't run" {
  with_server(() => {
    reply = write_bytes("stranger", "EHLO\nENROLL hana\n", 1s)
    expect reply.bytes() == "BYE unknown_command\n"
    expect reply.is_closed()
    expect send("office", "ENROLL hana") == "OK"
  })
}

test "a shutdown doesn't wait for an idle client" {
  with_server(() => {
    expect send("office", "ENROLL hana") == "OK"
    since = checkpoint()
    send_sigterm()
    expect since.exit_codes() == [0]
    expect checkpoint().at - since.at < 1000
  })
}
