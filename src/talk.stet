// Handles one connection: it reads each line, has it carried out, and sends the reply.
import error
import net
import server/listener
import ./protocol
import ./refusal { Refusal }
import ./state

const max_line_size = 1_024

pub const options: listener.Options = listener.Options {
  idle_timeout: 15m,
  request_read_timeout: 30s,
  shutdown_timeout: 4s,
}

pub fn handle_connection(edit connection: listener.Connection) {
  loop {
    connection.mark_idle()  // A shutdown doesn't wait for a connection that is between requests.
    line = connection.read_line(max_line_size)
    reply = respond(line) catch goodbye { return connection.send("BYE {goodbye.name}\n") }
    connection.send("{reply}\n")
  }
}

// Why the server is closing a connection.
type Goodbye =
  | unknown_command  // The client may be speaking another protocol, so its later lines mustn't run.
  | store_failed     // The request may or may not have been saved.

fn respond(line: [u8]) -> Text fails Goodbye {
  {
    :enroll(card) = protocol.parse(line) else fail Goodbye.unknown_command
    state.change(saved => saved.enroll(card))
    "OK"
  } catch e {
    match e {
      Refusal(reason) => "ERR {reason.name}"
      Goodbye(goodbye) => fail goodbye
      error.Error(failure) => {
        Log.line("the store failed: {failure}")
        fail Goodbye.store_failed
      }
    }
  }
}

pub fn send_goodbye(socket: net.Conn, reason: listener.EndReason) {
  match reason {
    :full => _ = Net.write(socket, "BYE busy\n")
    :idle => _ = Net.write(socket, "BYE idle\n")
    :too_long => _ = Net.write(socket, "BYE line_too_long\n")
    :draining => _ = Net.write(socket, "BYE shutting_down\n")
    :stopped(_) | :closed | :aborted => {}
  }
}
