// Serves one bench. It only listens, and is sent its whole set when it connects and after each
// switch. One that's slow skips ahead to its latest set.
import server/listener
import ./delivery
import ./output
import ./rejection { Rejection }
import ./sets { SetId }
import ./state { database }
import ./words { Name }

// A bench that hears nothing for much longer than this knows that it has lost the server.
pub const heartbeat_interval = 10s

pub fn serve(edit connection: listener.Connection, bench: Name) {
  // What's written out for a bench is just what `set_for` gave for that bench.
  claim before delivery.lines_of(id, tables) {
    last sets.Sets.set_for(_, bench) returned some((found, all)) and found == id and all == tables
  }

  connection.send("OK {bench}\n")
  var sent: SetId? = none

  // Any engineer's change ends the wait below, so it can't start the interval afresh each time.
  var next_heartbeat = Clock.monotonic() + heartbeat_interval
  loop {
    if database.state().sets.benches.get(bench) != sent {
      // One read gives the id and the tables, so a switch can't come between them.
      (id, tables) = database.state().sets.set_for(bench) else panic("a bench always keeps a set")
      output.write(delivery.lines_of(id, tables), (piece, _) => connection.send(piece))
      sent = id
    }

    news = database.watch(state => state.sets.benches.get(bench) != sent) catch _ {
      fail listener.EndReason.aborted
    }

    connection.mark_idle()
    time_left = next_heartbeat - Clock.monotonic()
    if time_left <= 0s {
      connection.send(delivery.heartbeat)
      next_heartbeat = Clock.monotonic() + heartbeat_interval
    } else if connection.wait_for_input_or(news.key, time_left, () => news.is_due()) is :input {
      return connection.send("{Rejection(:denied, "a bench only listens").reply()}\n")
    }
  }
}
