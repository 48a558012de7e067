// Who may connect. A connection's first line says who it is.
import net
import settings
import server/auth_throttle
import server/config
import ./rejection { Rejection }
import ./words { Name }

pub const max_greeting_size = 512

pub data Roster { engineers: config.Tokens, benches: config.Tokens }

pub fn read_roster() -> Roster {
  engineers = config.tokens_from_env("ENGINEERS")
  benches = if settings.has("BENCHES") {
    config.tokens_from_env("BENCHES")
  } else {
    config.empty_tokens()
  }

  if engineers.overlaps(benches) { fail config.exit_error(2, "a bench has an engineer's token") }

  // Names are written in lines that others parse.
  if (engineers.names() + benches.names()).any(name => Name.of(name) is none) {
    fail config.exit_error(2, "a name in ENGINEERS or BENCHES isn't 1 to 32 of a-z, 0-9, - and _")
  }

  Roster { engineers, benches }
}

pub type Caller = engineer(Name) | bench(Name)

pub fn Roster.sign_in(self, socket: net.Conn, greeting: [u8]) -> Caller {
  match greeting.utf8_lossy().words().list()[..] {
    ["ENGINEER", token] => :engineer(owner_of(socket, token, @engineers))
    ["BENCH", token] => :bench(owner_of(socket, token, @benches))
    else => fail Rejection(:denied, "begin with ENGINEER token or BENCH token")
  }
}

fn owner_of(socket: net.Conn, token: Str, tokens: config.Tokens) -> Name {
  match auth_throttle.verify_token_text(socket, token, tokens) {
    :valid(name) => Name.of(name) else panic("the names were checked at startup")
    :invalid => fail Rejection(:denied, "that token is wrong")
    :try_later => fail Rejection(:later, "there have been too many wrong tokens")
  }
}
