// Handles one connection. A write gets its reply only once it's on disk, and a read sees only
// what's on disk.
import error
import net
import server/listener
import server/rules
import ./commands
import ./people { Roster }
import ./protocol
import ./queries
import ./rejection { Rejection }
import ./state { database }
import ./words { Name }

pub const options: listener.Options = listener.Options {
  idle_timeout: 30m,
  request_read_timeout: 30s,
  shutdown_timeout: 4s,
  files_per_connection: 0,
}

pub fn handle_connection(edit connection: listener.Connection, roster: Roster) {
  connection.idle_timeout = 30s
  connection.mark_idle()
  greeting = connection.read_line(people.max_greeting_size)
  caller = roster.sign_in(connection.socket, greeting) catch refusal {
    return connection.send("{refusal.reply()}\n")
  }

  connection.idle_timeout = options.idle_timeout
  match caller {
    :engineer(name) => serve_engineer(edit connection, name)
  }
}

fn serve_engineer(edit connection: listener.Connection, engineer: Name) {
  connection.send("OK {engineer}\n")
  loop {
    connection.mark_idle()  // A shutdown doesn't wait for a connection that is between requests.
    line = connection.read_line(words.max_line_size)
    reply = respond(line) catch e {
      match e {
        // The client may be speaking another protocol, so its later lines mustn't run as commands.
        Rejection(refusal) if refusal.reason is :unknown =>
          return connection.send("{refusal.reply()}\n")
        Rejection(refusal) => refusal.reply()
        error.Error(failure) => {
          Log.line("can't save a change: {failure}")
          if failure.had_no_effect() {
            "ERR down nothing was saved"
          } else {
            "ERR unsure it may have been saved"
          }
        }
      }
    }

    connection.send("{reply}\n")
  }
}

fn respond(line: [u8]) -> Text {
  match protocol.parse(line) {
    :query(query) => queries.run(database.state(), query)
    :command(command) => {
      revision = database.change(rules.no_caller(), (state, _) => commands.run(edit state, command))
      "OK {revision}"
    }
  }
}

// The listener calls this whenever a connection ends, unless handle_connection returned normally.
pub fn send_goodbye(socket: net.Conn, reason: listener.EndReason) {
  match reason {
    :full => _ = Net.write(socket, "ERR full the server has no room for this connection\n")
    :too_long => _ = Net.write(socket, "ERR bad the line is too long\n")
    :draining | :idle | :stopped(_) | :closed | :aborted => {}
  }
}
