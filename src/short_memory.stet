// Keeps engineers' connections from using up the memory. A slow reader is cut off if there's no
// room for what it's holding on to, and a preview waits until there's room for it.
import net
import tasks
import server/config
import server/listener
import ./feed
import ./output { Line }
import ./state { database, Revision }

// A reader has paused once it has read nothing for this long.
const pause_length = 2s

const batch_check_interval = 100ms

// This is room for the writes that may be made between two of those checks.
const batch_headroom = 64 << 20

const max_reservation_wait = 30s
const reservation_retry_interval = 20ms

// ## Slow readers
// A reader holds on to what it's being sent, even once the store has let go of that. Enough of them
// would fill the server.

// Sends a reply or a snapshot. The reader is only at risk while it has paused.
pub fn send_lines(edit connection: listener.Connection, lines: [Line]) {
  (socket, revision) = (connection.socket, database.state().revision)
  output.write(lines, (piece, is_last) => {
    // Most replies are one piece. Those need no watching, and a burst's can go out together.
    if is_last { return connection.send(piece) }

    send_or_cut_off(
      send: () => {
        connection.send(piece)
        connection.flush()  // In a burst, the pieces would pile up otherwise.
      },
      wait_for_check: () => wait_for_pause(socket),
      may_go_on: () => can_hold_tables(revision),
    )
  })
}

// They cost nothing until there's a write, since they're shared with the store.
fn can_hold_tables(revision: Revision) -> Bool {
  database.state().revision == revision or config.has_memory_for_growth()
}

// Sends an update that ends with a large batch. The reader is at risk even if it keeps reading.
pub fn send_large_batch(edit connection: listener.Connection, update: feed.Update) {
  send_or_cut_off(
    send: () => {
      connection.send(update.text)
      for fact in update.rest { connection.send("{fact.value}\n") }
    },
    wait_for_check: () => tasks.sleep(batch_check_interval) is :woke,
    may_go_on: () => can_hold_batch(update.revision),
  )
}

// It costs nothing until the feed drops it.
fn can_hold_batch(revision: Revision) -> Bool {
  database.state().changes.has(revision) or config.has_memory_for_growth(batch_headroom)
}

// Runs `send`, and asks `may_go_on` each time that `wait_for_check` returns true. If the answer is
// no, `send` is canceled, which ends the connection. The wait returns false if it's canceled
// itself.
fn send_or_cut_off(
  send: fn() fails listener.EndReason,
  wait_for_check: concurrent fn() -> Bool,
  may_go_on: concurrent fn() -> Bool,
) {
  tasks.cancel_when(send, () => {
    while wait_for_check() {
      if not may_go_on() { return }
    }
  })
}

fn wait_for_pause(socket: net.Conn) -> Bool {
  loop {
    before = bytes_read_by(socket)
    if tasks.sleep(pause_length) is not :woke { return false }
    if bytes_read_by(socket) == before { return true }
  }
}

fn bytes_read_by(socket: net.Conn) -> Int { Net.bytes_written(socket) - Net.unacked_bytes(socket) }

// ## Previews

// `reserve_memory` would stop waiting once the client closed its sending side. So it's never
// allowed to wait, and all clients have the same chance.
pub fn wait_and_reserve(edit connection: listener.Connection, bytes: Size) {
  deadline = Clock.monotonic() + max_reservation_wait
  loop {
    return tasks.limit_waits(0s, () => connection.reserve_memory(bytes)) catch reason {
      if reason is not :idle | :full { fail reason }
      if Clock.monotonic() >= deadline { fail listener.EndReason.full }
      if tasks.sleep(reservation_retry_interval) is not :woke { fail listener.EndReason.aborted }
      continue
    }
  }
}
