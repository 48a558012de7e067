// A simulated test bench. Each line of its input is a temperature and a speed, and it prints every
// table's output there. Meanwhile it follows the server, and keeps running its set if that's lost.
import backoff
import error
import io
import net
import settings
import tasks
import server/config
import server/listener
import ./bench_session
import ./delivery { Arrival, WholeSet }
import ./fixed { Fixed }
import ./people
import ./rejection { Rejection }
import ./surface
import ./words

const first_set_loaded = tasks.Notify.new()

// One call replaces the whole set, and one call reads all the outputs, so no reading spans a
// switch.
shared port Rig = Controller { install, has_set, reading }

type Controller { running: WholeSet? = none }

fn Controller.install(edit self, take set: WholeSet) { @running = set }

fn Controller.has_set(self) -> Bool { @running is not none }

fn Controller.reading(self, temperature: Fixed, speed: Fixed) -> Text {
  set = @running else panic("readings begin after the first set")
  outputs =
    set.parts.map(part => "{part.name}={fixed.text(surface.output(part.grid, temperature, speed))}")
  "set {set.id}: {outputs.join(" ")}"
}

pub fn run(server: settings.Peer) {
  token = settings.secret("BENCH_TOKEN") else fail config.exit_error(2, "BENCH_TOKEN isn't set")
  if greeting(token).has('\n') or greeting(token).size > people.max_greeting_size {
    fail config.exit_error(2, "BENCH_TOKEN is too long, or has more than one line")
  }

  with Rig = Controller {} {
    tasks.cancel_when(take_readings, () => follow(server, token))
  }
}

// A token that came from a file may end with a newline.
fn greeting(token: settings.Secret) -> Text { "BENCH {token.expose().trim()}" }

fn take_readings() {
  _ = first_set_loaded.wait_until(forever, () => Rig.has_set())
  if not Rig.has_set() { fail error.other("the bench has no set to run") }

  io.each_stdin_line(line => {
    if line.utf8_lossy().words().list()[..] is [first, second]
        and fixed.read(first) is some(temperature)
        and fixed.read(second) is some(speed) {
      Console.print(Rig.reading(temperature, speed))
    } else {
      fail error.other("a line of input has to be a temperature and a speed")
    }
  })
}

// Reconnects for as long as the bench runs, unless the server refuses its token.
fn follow(server: settings.Peer, token: settings.Secret) {
  loop {
    receive_sets(server, token) catch e {
      if tasks.is_canceled() { return }
      match e {
        Rejection(refusal) if refusal.reason is :denied => {
          Log.line("the server refused BENCH_TOKEN")
          tasks.quit(2)
        }
        Rejection(refusal) => Log.line("can't use what the server sent: {refusal.detail}")
        listener.EndReason(reason) => Log.line("lost the server: {reason}")
        error.Error(failure) => Log.line("can't reach the server: {failure}")
      }
    }

    if tasks.sleep(backoff.with_jitter(2s, Random.below(1 << 30))) is not :woke { return }
  }
}

fn receive_sets(server: settings.Peer, token: settings.Secret) {
  socket = net.connect(server.host, server.port)
  var connection = listener.wrap_outgoing(socket.id(), bench_session.heartbeat_interval * 3)
  connection.send("{greeting(token)}\n")
  welcome = connection.read_line(words.max_line_size)
  if welcome.starts_with("ERR denied") { fail Rejection(:denied, "the token is wrong") }
  if not welcome.starts_with("OK ") { fail Rejection(:unknown, welcome.utf8_lossy()) }

  var arrival: Arrival? = none
  loop {
    message = delivery.parse(connection.read_line(words.max_line_size))
    set = delivery.receive(edit arrival, message) else continue
    Log.line("running set {Int(set.id)}")
    Rig.install(set)
    first_set_loaded.wake_all()
  }
}
