// Answers one engineer's requests. A write gets its reply only once it's on disk, and a read shows
// only what's on disk.
import cores
import error
import tasks
import server/listener
import server/rules
import ./commands
import ./editor_feed { Mirror }
import ./output { Line }
import ./people { Roster }
import ./protocol { Command, Step }
import ./queries
import ./rejection { Rejection }
import ./short_memory
import ./state { database, Revision, State }
import ./words { Name }

pub fn serve(edit connection: listener.Connection, roster: Roster, engineer: Name) {
  connection.idle_timeout = 30m
  connection.send("OK {engineer}\n")
  var mirror: Mirror? = none  // The feed is off until a WATCH.
  loop {
    line = next_line(edit connection, edit mirror)
    reply = respond(edit connection, edit mirror, roster, engineer, line) catch e {
      one_line(match e {
        // The client has lost its way, so its later lines mustn't run as commands.
        Rejection(refusal) if refusal.reason is :unknown =>
          return connection.send("{refusal.reply()}\n")
        Rejection(refusal) => refusal.reply()
        error.Error(failure) => {
          Log.line("can't save a change: {failure}")
          unsaved_reply(failure.had_no_effect())
        }
        tasks.StopReport(stop) if stop.reason is :memory => unsaved_reply(not stop.had_side_effect)
        tasks.StopReport(stop) => fail listener.EndReason.stopped(stop.reason)
        listener.EndReason(reason) => fail reason
      })
    }

    short_memory.send_lines(edit connection, reply)
  }
}

fn next_line(edit connection: listener.Connection, edit mirror: Mirror?) -> List<u8> {
  if edit mirror is some(watching) {
    return editor_feed.send_until_request(edit connection, edit watching)
  }

  connection.mark_idle()  // A shutdown doesn't wait for a connection that is between requests.
  connection.read_line(words.max_line_size)
}

fn respond(
  edit connection: listener.Connection,
  edit mirror: Mirror?,
  roster: Roster,
  engineer: Name,
  line: [u8],
) -> List<Line> {
  request = protocol.parse(line)

  // In a burst, `send` holds earlier output back. All but a LOOKUP may wait for the disk or memory.
  if request is not :query(:lookup(_, _, _)) { connection.flush() }

  match request {
    :query(query) => queries.run(database.state(), query)
    :preview(steps) => preview(edit connection, steps)
    :command(command) => {
      check_benches(command, roster)
      save(state => commands.run(edit state, engineer, command))
    }
    :once(ticket, command) => {
      check_benches(command, roster)
      save(state => commands.run_once(edit state, engineer, ticket, command))
    }
    :watch(after) => {
      mirror = editor_feed.start(after)
      one_line("OK")
    }
  }
}

// A preview takes as long as a batch, so others are served meanwhile. Like a batch, it can run out
// of memory.
fn preview(edit connection: listener.Connection, steps: [Step]) -> List<Line> {
  bytes = queries.preview_memory(database.state(), steps)
  short_memory.wait_and_reserve(edit connection, bytes)
  state = database.state()
  tasks.isolated(() => cores.compute(() => queries.preview(state, steps)))
    else fail listener.EndReason.aborted
}

// A misspelled name would leave the real bench on its old set. A bench that has lost its token can
// still be switched, or its last set could never be discarded.
fn check_benches(command: Command, roster: Roster) {
  :switch(_, benches) = command else return
  for bench in benches {
    if not roster.benches.has(bench) and not database.state().sets.benches.has(bench) {
      fail Rejection(:missing, "there's no bench {bench}")
    }
  }
}

// Runs `change` on a draft of the State, and returns the reply once its edits are on disk.
fn save(change: pure fn(edit State) -> Revision fails Rejection uses nothing) -> List<Line> {
  // A change can run out of memory partway, which would otherwise end the connection.
  revision =
    tasks.isolated(() => database.change(rules.no_caller(), (state, _) => change(edit state)))
  one_line("OK {revision}")
}

fn unsaved_reply(had_no_effect: Bool) -> Text {
  if had_no_effect { "ERR down nothing was saved" } else { "ERR unsure it may have been saved" }
}

fn one_line(take text: Text) -> List<Line> { [Line { start: text }] }
