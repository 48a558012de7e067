// What the tests of several modules share.
import ./commands
import ./output { Line }
import ./protocol
import ./queries
import ./state { State }
import ./words { Name }

pub const create_fan = "CREATE fan 60,80,100 0,100 0,40,100/0,20,60"
pub const create_one_row_fan = "CREATE fan 60,80,100 0 0,40,100"

// Gives the lines as a client would read them, without the last newline.
pub fn text_of(lines: [Line]) -> Text {
  var sent = ""
  output.write(lines, (piece, _) => sent.add(piece))
  sent.strip_suffix("\n") else panic("every line ends with a newline")
}

// Handles a request as editor_session.stet does, but with no disk, and no roster to look a bench up
// in. A refused request's draft is discarded.
pub fn send(edit state: State, line: Str, author: Name = "ann") -> Text {
  var draft = copy state
  reply = respond(edit draft, line, author) catch refusal { return refusal.reply() }
  state = draft
  reply
}

fn respond(edit state: State, line: Str, author: Name) -> Text {
  match protocol.parse(line) {
    :query(query) => text_of(queries.run(state, query))
    :preview(steps) => text_of(queries.preview(state, steps))
    :command(command) => "OK {commands.run(edit state, author, command)}"
    :once(ticket, command) => "OK {commands.run_once(edit state, author, ticket, command)}"
    :watch(_) => panic("WATCH needs a connection")
  }
}

// Sends the request to a copy of the State.
pub fn reply_to(state: State, line: Str) -> Text {
  var draft = copy state
  send(edit draft, line)
}

pub fn expect_accepted(edit state: State, line: Str) {
  expect send(edit state, line) == "OK {state.revision}"
}

pub fn state_after(lines: [Str]) -> State {
  var state = State.new()
  for line in lines { expect_accepted(edit state, line) }
  state
}
