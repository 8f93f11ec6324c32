// The combination that's stored on each piston. This is all that's kept on disk.
import error
import server/config
import server/rules
import server/saved_state
import server/store
import ./protocol { Piston }
import ./registration { Combination }

pub type Pistons { combinations: store.Table<Piston, Combination> = store.Table() }
pub Pistons is store.Tables

pub Pistons is saved_state.Stored {
  fn rules(_before: Pistons, _after: Pistons, edit _tx: saved_state.Tx) {}
}

pub const database = saved_state.Database<Pistons>.new()

pub fn Pistons.stored_on(self, piston: Piston) -> Combination? { @combinations.get(piston) }

// Returns once it's on disk.
pub fn save(piston: Piston, combination: Combination) {
  // The store would go on until the organ had no room to take a key, even after a restart.
  was = database.state().stored_on(piston)
  is_growing = was is not some(replaced) or replaced.drawn.size < combination.drawn.size
  if is_growing and not config.has_memory_for_growth() {
    fail error.new(507, "it would leave the organ too little memory")
  }

  database.change(rules.no_caller(), (pistons, _) => pistons.combinations.put(piston, combination))
}
