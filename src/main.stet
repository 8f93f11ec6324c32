// A simulated pipe organ that consoles play over UDP. README.md describes it.
import cli
import cores
import net
import serving
import settings
import shared_state
import tasks
import server/config
import server/mailbox
import server/saved_state
import ./disk
import ./organ { Organ }
import ./organ_file { OrganFile }
import ./pistons { database }
import ./server { Instrument }

data Options is cli.Cli {
  listen: net.Address,     // where consoles send their datagrams
  organ: cli.File,         // the JSON file that describes the organ
  data: cli.File?,         // the folder that holds the combinations (data by default)
  timeout: Duration = 3s,  // how long a console may be silent before its keys come up
}

// README.md lists the exit codes. Those for data that's in use or damaged come from `open_in`.
fn main() {
  Options { listen: address, organ: file, data, timeout } = cli.read<Options>("organ")
  if timeout <= 0s { fail cli.invalid("organ", "--timeout must be more than 0s") }
  layout = settings.json_file<OrganFile>(file.path()).layout() catch organ_file.Mistake(mistake) {
    fail config.exit_error(2, "{file}: {mistake}")
  }

  data_folder: Path = data?.path() else "data"
  with saved_state.Store = database.open_in(data_folder),
      disk.Saves = mailbox.new(),
      disk.Lines = disk.new_lines(),
      disk.Shelf = disk.Synced { pistons: database.state() },
      Instrument = shared_state.new(Organ(layout, timeout, Clock.monotonic()), Organ.visit_tables) {
    database.upkeep().run(() => serve_until_stopped(address))
  }
}

fn serve_until_stopped(address: net.Address) {
  _serving = serving.begin()

  // The store's upkeep runs on main's core, which is the first, so that one is the disk's.
  tasks.cancel_when(
    () => cores.each(2, core => if core == 0 { disk.serve() } else { play(address) }),
    () => { _ = Signal.wait_for_term() },
  )
  disk.finish_log()
}

fn play(address: net.Address) {
  socket = net.listen_udp(address.host, address.port)
  Console.line("listening on {address}")
  server.serve(socket)
  if not tasks.is_canceled() { fail config.exit_error(1, "the socket failed") }
}
