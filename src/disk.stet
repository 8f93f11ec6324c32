// A call on a file can hold up its whole core. So the store and the log are written on a core of
// their own, and the organ's core reaches them only through these ports, which no disk holds up.
import error
import queue
import tasks
import server/mailbox
import ./organ { Save }
import ./pistons { Pistons }
import ./protocol { Piston, Reply }
import ./registration { Combination }

const max_unwritten_lines = 4096  // so that a log that's stuck can't use up the memory

// The reply is the save's failure, if it had one.
pub locked port Saves = mailbox.Mailbox<Save, error.Error?>
pub locked port Lines = queue.Queue<LogLine> { handle }

// The store is locked while it writes, so recalls read this copy, which shares its rows.
pub locked port Shelf = Synced { get, set }

pub data Synced { pistons: Frozen<Pistons> }

fn Synced.get(self, piston: Piston) -> Combination? { @pistons.stored_on(piston) }

fn Synced.set(edit self, take synced: Frozen<Pistons>) { @pistons = synced }

pub fn new_lines() -> queue.Queue<LogLine> { queue.Queue.new(max_unwritten_lines) }

fn lines(take request: queue.Request<LogLine>) -> queue.Response<LogLine> { Lines.handle(request) }

// ## On the organ's core

pub fn stored_on(piston: Piston) -> Combination? { Shelf.get(piston) }

// Hands a combination to the disk's core, and waits. It returns the store's reply even if the save
// panics or is stopped, so that the piston is freed. After `ok`, `stored_on` gives the combination.
pub fn ask_to_save(wanted: Save) -> Reply {
  // It says `ok` only once the disk's core has reported no failure for this save.
  claim if result is :ok(_) {
    any mailbox.call<Save, error.Error?>(request: sent) returned none { sent == wanted }
  }

  outcome = mailbox.call(Saves, wanted) catch unanswered { unanswered }
  failure = outcome else return :ok("")
  log("couldn't save piston {wanted.piston}: {failure}")
  :refused(if failure.had_no_effect() { :not_saved } else { :maybe_saved })
}

// The line is dropped if the log is too far behind, as Stet drops those that nobody reads.
pub fn log(take line: LogLine) { _ = queue.try_put(lines, line) }

// ## On the disk's core

// Runs until it's canceled.
pub fn serve() {
  _ = tasks.all(
    () => mailbox.serve_each(Saves, wanted => handle_save(wanted)),
    () => {
      while queue.pop(lines) is :ok(line) { Log.line(line) }
    },
  )
}

// Writes the lines that `serve` left.
pub fn finish_log() {
  for line in queue.drain(lines) { Log.line(line) }
}

// The other end of `ask_to_save`.
fn handle_save(wanted: Save) -> error.Error? {
  // There's no failure only once the store has taken this combination for this piston.
  claim if result is none {
    any pistons.save(piston, combination) returned _ {
      piston == wanted.piston and combination == wanted.combination
    }
  }

  pistons.save(wanted.piston, wanted.combination) catch e { return e }
  Shelf.set(pistons.database.state())
  none
}
