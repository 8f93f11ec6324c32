// A simulated pipe organ that consoles play over UDP. README.md describes it.
import cli
import net
import serving
import settings
import shared_state
import tasks
import server/config
import ./organ { Organ }
import ./organ_file { OrganFile }
import ./server { Instrument }

data Options is cli.Cli {
  listen: net.Address,     // where consoles send their datagrams
  organ: cli.File,         // the JSON file that describes the organ
  timeout: Duration = 3s,  // how long a console may be silent before its keys come up
}

// The exit code is 2 for a bad option or organ file, and 1 for any other failure.
fn main() {
  Options { listen: address, organ: file, timeout } = cli.read<Options>("organ")
  if timeout <= 0s { fail cli.invalid("organ", "--timeout must be more than 0s") }
  layout = settings.json_file<OrganFile>(file.path()).layout() catch organ_file.Mistake(mistake) {
    fail config.exit_error(2, "{file}: {mistake}")
  }

  _serving = serving.begin()
  socket = net.listen_udp(address.host, address.port)
  Console.line("listening on {address}")
  with Instrument = shared_state.new(Organ(layout, timeout, Clock.monotonic())) {
    was_told_to_stop = tasks.cancel_when(
      () => {
        server.serve(socket)
        tasks.is_canceled()
      },
      () => { _ = Signal.wait_for_term() },
    )
    if not was_told_to_stop { fail config.exit_error(1, "the socket failed") }
  }
}
