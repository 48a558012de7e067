// Who may connect. A connection's first line says who it is.
import json
import net
import settings
import server/auth_throttle
import server/config
import ./rejection { Rejection }
import ./words { Name }

pub const max_greeting_size = 512

// This leaves room for the greeting's first word.
const max_token_size = 500

pub data Roster { engineers: config.Tokens, benches: config.Tokens }

pub fn read_roster() -> Roster {
  engineers = read_tokens("ENGINEERS")
  benches = if settings.has("BENCHES") { read_tokens("BENCHES") } else { config.empty_tokens() }

  if engineers.overlaps(benches) { fail config.exit_error(2, "a bench has an engineer's token") }

  // Names are written in lines that others parse.
  if (engineers.names() + benches.names()).any(name => Name.of(name) is none) {
    fail config.exit_error(2, "a name in ENGINEERS or BENCHES isn't 1 to 32 of a-z, 0-9, - and _")
  }

  Roster { engineers, benches }
}

// `config` allows tokens that don't fit in a greeting, and keeps only their hashes, so they're
// checked here first.
fn read_tokens(setting: Literal) -> config.Tokens {
  if settings.secret(setting) is some(value)
      and not listed_tokens(value.expose().exact_bytes()).all(token => fits_greeting(token)) {
    fail config.invalid(setting, "a token has to be one word of up to {max_token_size} bytes")
  }

  config.tokens_from_env(setting)
}

// A setting is `name:token` pairs, or a JSON object from tokens to names. This skips what's
// malformed, which `config` refuses.
fn listed_tokens(value: [u8]) -> List<List<u8>> {
  if not value.trim_start().starts_with("\{") {
    return value.split(',').filter_map(pair => copy try pair.cut(':').1)
  }

  object = json.parse(value) catch _ { return [] }
  members = object.root().as_object() else panic("it begins with a brace")
  members.map(member => copy member.name.bytes)
}

fn fits_greeting(token: [u8]) -> Bool {
  token.size <= max_token_size and token.words().first() == token
}

pub type Caller = engineer(Name) | bench(Name)

pub fn Roster.sign_in(self, socket: net.Conn, greeting: [u8]) -> Caller {
  match greeting.utf8_lossy().words().list()[..] {
    ["ENGINEER", token] => :engineer(owner_of(socket, token, @engineers))
    ["BENCH", token] => :bench(owner_of(socket, token, @benches))
    else => fail Rejection(:denied, "begin with ENGINEER token or BENCH token")
  }
}

fn owner_of(socket: net.Conn, token: Str, tokens: config.Tokens) -> Name {
  match auth_throttle.verify_token_text(socket, token, tokens) {
    :valid(name) => Name.of(name) else panic("the names were checked at startup")
    :invalid => fail Rejection(:denied, "that token is wrong")
    :try_later => fail Rejection(:later, "there have been too many wrong tokens")
  }
}
