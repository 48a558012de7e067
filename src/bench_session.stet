// Serves one bench. It only listens, and is sent its whole set when it connects and after each
// switch. One that's slow skips ahead to its latest set.
import server/listener
import ./facts
import ./rejection { Rejection }
import ./sets { Contents, SetId }
import ./state { database }
import ./words { Name }

// A bench that hears nothing for much longer than this knows that it has lost the server.
pub const heartbeat_interval = 10s

pub fn serve(edit connection: listener.Connection, bench: Name) {
  connection.send("OK {bench}\n")
  var sent: SetId? = none
  loop {
    if database.state().sets.benches.get(bench) != sent {
      connection.reserve_memory(facts.listing_memory)

      // One read gives the id and the tables, so a switch can't come between them.
      (id, contents) = database.state().sets.set_for(bench) else panic("a bench always keeps a set")
      connection.send(delivery(id, contents))
      sent = id
    }

    news = database.watch(state => state.sets.benches.get(bench) != sent) catch _ {
      fail listener.EndReason.aborted
    }

    connection.mark_idle()
    match connection.wait_for_input_or(news.key, heartbeat_interval, () => news.is_due()) {
      :condition_met => {}
      :timed_out => connection.send("IDLE\n")
      :input => return connection.send("{Rejection(:denied, "a bench only listens").reply()}\n")
    }
  }
}

// Every line names its set, so a bench can check for itself that it mixes none.
fn delivery(id: SetId, contents: Contents) -> Text {
  var text = "BEGIN {id} {contents.tables.size}\n"
  for (name, table) in contents.tables {
    text.add("LOAD {id} {name} {words.grid_text(table.grid)}\n")
  }

  text.add("END {id}\n")
  text
}
