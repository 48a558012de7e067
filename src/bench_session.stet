// Serves one bench. It only listens, and is sent its whole set when it connects and after each
// switch. One that's slow skips ahead to its latest set.
import server/listener
import ./delivery
import ./facts
import ./rejection { Rejection }
import ./sets { SetId }
import ./state { database }
import ./words { Name }

// A bench that hears nothing for much longer than this knows that it has lost the server.
pub const heartbeat_interval = 10s

pub fn serve(edit connection: listener.Connection, bench: Name) {
  connection.send("OK {bench}\n")
  var sent: SetId? = none
  loop {
    if database.state().sets.benches.get(bench) != sent {
      connection.reserve_memory(facts.listing_memory)

      // One read gives the id and the tables, so a switch can't come between them.
      (id, contents) = database.state().sets.set_for(bench) else panic("a bench always keeps a set")
      connection.send(delivery.text(id, contents))
      sent = id
    }

    news = database.watch(state => state.sets.benches.get(bench) != sent) catch _ {
      fail listener.EndReason.aborted
    }

    connection.mark_idle()
    match connection.wait_for_input_or(news.key, heartbeat_interval, () => news.is_due()) {
      :condition_met => {}
      :timed_out => connection.send(delivery.heartbeat)
      :input => return connection.send("{Rejection(:denied, "a bench only listens").reply()}\n")
    }
  }
}
