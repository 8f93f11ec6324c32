// The combination that's stored on each piston. This is all that's kept on disk.
import server/rules
import server/saved_state
import server/store
import ./memory
import ./protocol { Piston }
import ./registration { Combination }

pub type Pistons { combinations: store.Table<Piston, Combination> = store.Table() }
pub Pistons is store.Tables

pub Pistons is saved_state.Stored {
  fn rules(_before: Pistons, _after: Pistons, edit _tx: saved_state.Tx) {}
}

pub const database = saved_state.Database<Pistons>.new()

pub fn Pistons.stored_on(self, piston: Piston) -> Combination? { @combinations.get(piston) }

// Returns once it's on disk.
pub fn save(piston: Piston, combination: Combination) {
  memory.check_room_to_store(combination, database.state().stored_on(piston))
  database.change(rules.no_caller(), (pistons, _) => pistons.combinations.put(piston, combination))
}
