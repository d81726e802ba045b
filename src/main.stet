// reefers --port N [--data DIR] [--speed N]
//
// A UDP server that simulates refrigerated containers of cherries. README.md has the protocol.
//
// It listens only on this machine, since it has no sign-in, and its replies are large enough to
// flood a forged sender.
import cli
import net
import serving
import system
import tasks
import server/config
import server/saved_state
import server/saved_state_disk
import ./talk
import ./yard { database }
import ./yard_clock { Speed }

// Simulates refrigerated containers of cherries.
data Options is cli.Cli {
  port: net.Port,    // the UDP port to listen at, on this machine
  data: cli.File?,   // the folder that holds the yard (data by default)
  speed: Speed = 1,  // simulated minutes for each real one, or 0 to leave time to ADVANCE
}

fn run_server(port: net.Port, speed: Speed) {
  _serving = serving.begin()
  socket = net.listen_udp("127.0.0.1", port)
  Console.line("ready")
  was_told_to_stop = tasks.cancel_when(
    () => {
      tasks.cancel_when(() => talk.serve(socket), () => yard_clock.run(speed))
      tasks.is_canceled()
    },
    () => { _ = Signal.wait_for_term() },
  )
  if not was_told_to_stop { fail config.exit_error(1, "the socket failed") }
}

// The exit code is 2 for a bad option, 3 if the data is in use, 4 if it's damaged, and 1 for any
// other failure.
fn main() {
  system.private_file_modes()
  options = cli.read<Options>("reefers")
  data: Path = options.data?.path() else "data"
  with saved_state.Store = saved_state_disk.open_in(database, data) {
    database.upkeep().run(() => run_server(options.port, options.speed))
  }
}
