// Handles one connection. Nothing is sent until the change behind it is safely on disk.
import codec
import net
import server/listener
import server/rules
import ./protocol { Request }
import ./state { database }

const max_line_size = 256

pub const options: listener.Options = listener.Options {
  request_read_timeout: 30s,
  shutdown_timeout: 4s,
}

pub fn handle_connection(edit connection: listener.Connection) {
  loop {
    connection.mark_idle()  // A shutdown doesn't wait for a connection that is between requests.
    line = connection.read_line(max_line_size)

    // A bad line closes the connection, since the client may be speaking some other protocol.
    request = protocol.parse(line) else return connection.send("ERR syntax\n")
    response = respond(request) catch e {
      Log.line("can't save a change: {e}")
      return connection.send("ERR busy\n")
    }

    connection.send("{response}\n")
  }
}

fn respond(request: Request) -> Text {
  match request {
    :join => {
      key = codec.hex(Random.bytes(16))
      database.change(rules.no_caller(), (state, tx) => state.join(key, tx.now))
      "KEY {key}"
    }
  }
}

// The listener calls this whenever a connection ends, unless handle_connection returned normally.
pub fn send_goodbye(socket: net.Conn, reason: listener.EndReason) {
  match reason {
    :full => _ = Net.write(socket, "ERR busy\n")
    :too_long => _ = Net.write(socket, "ERR syntax\n")
    :draining | :idle | :stopped(_) | :closed | :aborted => {}
  }
}
