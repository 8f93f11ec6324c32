// What happens when memory is short. The organ must never stay running while it can't take a key,
// since its notes would be stuck and nobody would know to restart it. So there are three checks:
//
// 1. From 70% of the limit, a store that would add to the combinations is refused.
// 2. Past 75%, the organ exits.
// 3. At any level, it exits if a datagram or a tick couldn't be handled for lack of memory.
//
// The percentages count only the memory that's kept from one request to the next.
import error
import runtime
import serving
import tasks
import server/config
import ./organ { tick }
import ./registration { Combination }

// Past this share of the limit, shared_state adds no row to a table. The history is such a table,
// and no key moves without an entry.
const exit_percent = 75

// Every Error has an HTTP status. This one says that nothing was done, so the reply is `not-saved`.
const insufficient_storage = 507

// The first check. Combinations are read back at each start, so if they took the organ to 75% it
// would exit again at every restart. The 70% is the library's, in `has_memory_for_growth`.
pub fn check_room_to_store(combination: Combination, replaced: Combination?) {
  is_growing = replaced is not some(was) or was.drawn.size < combination.drawn.size
  if is_growing and not config.has_memory_for_growth() {
    fail error.new(insufficient_storage, "it would leave the organ too little memory")
  }
}

// The second check, which runs until it's canceled. The third isn't enough: with still less room,
// as after a restart under a lower limit, the runtime stops each worker before it has anything to
// handle. This has to run outside the workers, where no limit stops it.
pub fn watch() {
  while tasks.sleep(tick) is :woke {
    if serving.lasts_past(exit_percent, pages: 0) { exit() }
  }
}

// The third check, for the place where a `tasks.isolated` call's stop is caught. A long reply or a
// large entry can be too much even below 75%. The console would repeat its request, which would be
// stopped again, and all of its later ones would wait behind that.
pub fn exit_if_to_blame(stop: tasks.StopReport) {
  // When shared_state has no room for a change, it panics. Only the wording tells that from a bug.
  is_change_too_large = runtime.last_stop() is some(last) and last.message.contains("memory limit")
  if stop.reason is :memory or is_change_too_large { exit() }
}

// It doesn't wait for the disk, which may be stalled. To the store this is like a crash, so every
// combination that got `ok` survives.
pub fn exit() {
  Log.line("exiting, because memory is short. README.md says how much the organ needs")
  tasks.quit(1)
}
