// Handles one connection: it reads each line, has it carried out, and sends the reply.
import error
import net
import server/listener
import ./access { Access }
import ./catalog { Catalog }
import ./dialogue { Stage }
import ./protocol
import ./refusal { Refusal }

const max_line_size = 1_024
const max_token_size = 16_384  // The longest that `config.tokens_from_env` accepts.

pub const options: listener.Options = listener.Options {
  idle_timeout: 15m,
  request_read_timeout: 30s,
  shutdown_timeout: 4s,

  // This allows for a basket of some sixty items. The largest takes about 1 MB, but only a register
  // that has signed in can make one.
  memory_per_connection: 64 << 10,
}

// Why the server is closing a connection. README.md lists these, and those in `send_goodbye`.
type Goodbye =
  | not_signed_in    // The first line wasn't HELLO with a valid token.
  | unknown_command  // The client may be speaking another protocol, so its later lines mustn't run.
  | store_failed     // The request may or may not have been saved.

pub fn handle_connection(edit connection: listener.Connection, access: Access, catalog: Catalog) {
  converse(edit connection, access, catalog) catch Goodbye(goodbye) {
    connection.send("BYE {goodbye.name}\n")
  }
}

fn converse(edit connection: listener.Connection, access: Access, catalog: Catalog) {
  hello = next_line(edit connection, max_line_size + max_token_size)
  token = protocol.parse_hello(hello) else fail Goodbye.not_signed_in
  caller = access.sign_in(connection.socket, token) else fail Goodbye.not_signed_in
  var stage = dialogue.first_stage(caller)
  connection.send("OK {stage.word()}\n")
  loop {
    // This holds because a connection keeps one catalog. A reload would have to see to its basket.
    invariant stage.is_from(catalog)

    line = next_line(edit connection, max_line_size)
    if protocol.is_blank(line) { continue }

    reply = respond(edit stage, catalog, line)
    connection.send("{reply}\n")
  }
}

fn next_line(edit connection: listener.Connection, max_size: Size) -> List<u8> {
  connection.mark_idle()  // A shutdown doesn't wait for a connection that is between requests.
  connection.read_line(max_size)
}

fn respond(edit stage: Stage, catalog: Catalog, line: [u8]) -> Text fails Goodbye {
  proved require stage.is_from(catalog)
  claim stage.is_from(catalog)

  reply = {
    command = protocol.parse(line) else fail Goodbye.unknown_command
    dialogue.run(edit stage, catalog, command)
  } catch e {
    match e {
      Refusal(reason) => return "ERR {stage.word()} {reason.name}"
      Goodbye(goodbye) => fail goodbye
      error.Error(failure) => {
        Log.line("the store failed: {failure}")
        fail Goodbye.store_failed
      }
    }
  }

  reply.text(stage.word())
}

pub fn send_goodbye(socket: net.Conn, reason: listener.EndReason) {
  match reason {
    :full => _ = Net.write(socket, "BYE busy\n")
    :idle => _ = Net.write(socket, "BYE idle\n")
    :too_long => _ = Net.write(socket, "BYE line_too_long\n")
    :draining => _ = Net.write(socket, "BYE shutting_down\n")
    :stopped(_) | :closed | :aborted => {}
  }
}
