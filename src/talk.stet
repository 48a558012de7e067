// Signs a connection in, and hands it to the session for its kind of caller.
import net
import server/listener
import ./bench_session
import ./editor_session
import ./people { Roster }

pub const options: listener.Options = listener.Options {
  idle_timeout: 30s,  // This is the time to sign in. Each session then sets its own.
  request_read_timeout: 30s,
  shutdown_timeout: 4s,
  files_per_connection: 0,
  memory_per_connection: 256 << 10,
}

pub fn handle_connection(edit connection: listener.Connection, roster: Roster) {
  connection.mark_idle()
  greeting = connection.read_line(people.max_greeting_size)
  caller = roster.sign_in(connection.socket, greeting) catch refusal {
    return connection.send("{refusal.reply()}\n")
  }

  match caller {
    :engineer(name) => editor_session.serve(edit connection, roster, name)
    :bench(name) => bench_session.serve(edit connection, name)
  }
}

// The listener calls this whenever a connection ends, unless handle_connection returned normally.
pub fn send_goodbye(socket: net.Conn, reason: listener.EndReason) {
  match reason {
    :full => _ = Net.write(socket, "ERR full the server has no room for this connection\n")
    :too_long => _ = Net.write(socket, "ERR bad the line is too long\n")
    :draining | :idle | :stopped(_) | :closed | :aborted => {}
  }
}
