// Sends the feed to a watching editor, between its requests. It shows only what's on disk.
import server/listener
import ./feed
import ./rejection { Rejection }
import ./short_memory
import ./state { database, Revision }
import ./words

// What the editor has been sent of the feed.
pub type Mirror = empty | at(Revision)

// An editor that names no revision begins with a snapshot.
pub fn start(after: Revision?) -> Mirror {
  seen = after else return :empty
  if seen > database.state().revision { fail Rejection(:missing, "there's no revision {seen} yet") }
  :at(seen)
}

// Returns the request's line.
pub fn send_until_request(edit connection: listener.Connection, edit mirror: Mirror) -> List<u8> {
  connection.idle_timeout = forever  // An editor may only listen. TCP keepalive drops a dead one.
  loop {
    sent = send_update(edit connection, mirror)
    mirror = :at(sent)
    news = database.watch(state => state.revision > sent) catch _ {
      fail listener.EndReason.aborted
    }

    connection.mark_idle()
    line = connection.read_line_or(
      words.max_line_size,
      news.key,
      () => news.is_due(),
    ) catch :closed {
      finish_feed(edit connection, sent)
      fail listener.EndReason.closed
    }

    return line else continue
  }
}

// An editor that has closed its sending side may still be reading, so it's brought up to date.
fn finish_feed(edit connection: listener.Connection, seen: Revision) {
  latest = database.state().revision
  var sent = seen
  while sent < latest { sent = send_update(edit connection, :at(sent)) }
  connection.flush()
  connection.mark_idle()
}

// Returns the revision that the editor has been brought up to.
fn send_update(edit connection: listener.Connection, mirror: Mirror) -> Revision {
  changes = if mirror is :at(seen) { feed.changes_after(database.state(), seen) } else { none }
  update = changes else {
    snapshot = feed.snapshot(database.state())
    short_memory.send_lines(edit connection, snapshot.lines)
    return snapshot.revision
  }

  if update.rest.is_empty() {
    connection.send(update.text)
  } else {
    short_memory.send_large_batch(edit connection, update)
  }

  update.revision
}
