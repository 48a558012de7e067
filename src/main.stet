// calibration serve --listen HOST:PORT [--data DIR]
// calibration bench --server HOST:PORT
//
// A server where engineers tune shared lookup tables together. README.md lists the commands.
// ENGINEERS and BENCHES hold `name:token` pairs, with commas between them.
import cli
import net
import settings
import system
import tasks
import server/listener
import server/saved_state
import ./bench
import ./people { Roster }
import ./state { database }
import ./talk

type Command =
  | serve(ServeOptions)  // run the server
  | bench(BenchOptions)  // run a simulated bench, which signs in with BENCH_TOKEN

Command is cli.Cli

data BenchOptions {
  server: settings.Peer,  // where the server listens
}

data ServeOptions {
  listen: net.Address,  // where clients connect
  data: cli.File?,      // the folder that holds the tables (data by default)
}

fn listen(address: net.Address, roster: Roster) {
  has_listened = listener.serve(
    address.host,
    address.port,
    talk.options,
    port => Console.line("listening on {address.line_with_port(port)}"),
    connection => talk.handle_connection(edit connection, roster),
    talk.send_goodbye,
  )
  if not has_listened { tasks.quit(1) }
}

fn serve(options: ServeOptions) {
  system.private_file_modes()  // so that this machine's other users can't read what it saves
  roster = people.read_roster()
  data: Path = options.data?.path() else "data"
  with saved_state.Store = database.open_in(data) {
    database.upkeep().run(() => listen(options.listen, roster))
  }
}

// The exit code is 2 for a bad setting, 3 if the data is in use, 4 if it's damaged, and 1 for any
// other failure.
fn main() {
  match cli.read<Command>("calibration") {
    :serve(options) => serve(options)
    :bench(options) => bench.run(options.server)
  }
}
