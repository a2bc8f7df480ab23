// Helpers that connect to the server, send it requests and restart it.
import server/scenarios { power_loss, send_sigterm, set_disk_fault, start, write_bytes }

pub const clients = ["office", "east", "west"]

pub fn token_of(client: Str) -> Text { "secret-token-of-{client}" }

pub fn first_stage_of(client: Str) -> Str {
  if client == "office" { "office" } else { "ready" }
}

pub fn connect(client: Str) {
  expect send(client, "HELLO {token_of(client)}") == "OK {first_stage_of(client)}"
}

pub fn connect_as_east(client: Str) {
  expect send(client, "HELLO {token_of("east")}") == "OK ready"
}

pub fn reconnect(client: Str) {
  scenarios.close(client)
  connect(client)
}

pub fn reconnect_all() {
  for client in clients { reconnect(client) }
}

// Sends a request on the client's connection. Returns the reply, which is empty if there wasn't
// one.
pub fn send(client: Str, request: Str) -> Text {
  write_bytes(client, "{request}\n", 10s).bytes().utf8_lossy().trim_end()
}

// Sends requests that are separated by commas, and returns the last one's reply. The others have to
// be accepted.
pub fn send_all(client: Str, requests: Str) -> Text {
  var reply = "OK"
  for request in requests.split_text(", ") {
    expect last_line(reply).starts_with("OK")
    reply = send(client, request)
  }

  reply
}

pub fn last_line(reply: Str) -> Text { reply.lines().last() else "" }

pub fn cut_the_power() {
  power_loss()
  start([])
  reconnect_all()
}

pub fn restart_with_catalog(contents: [u8]) {
  send_sigterm()
  scenarios.write_file("catalog.json", contents)
  start([])
}

// Sends a request that takes the disk a while to save, and connects again without its reply.
pub fn hang_up_while_saving(client: Str, request: Str) {
  set_disk_fault(:slow(2s))
  expect write_bytes(client, "{request}\n", 100ms).bytes().is_empty()
  reconnect(client)
}
