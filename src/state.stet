// The saved game, and the changes that can be made to it.
import server/rules
import server/saved_state
import server/store
import ./yard { Yard }

pub type State { pub readonly yard: Yard = Yard.new() }

pub State is store.Tables

pub const database = saved_state.Database<State>.new()

pub State is saved_state.Stored {
  fn rules(before: State, after: State, edit tx: saved_state.Tx) {
    tx.guard_rule("the clock never goes back", after.yard.hour >= before.yard.hour)
  }
}

pub fn pass_hour() {
  database.change(rules.no_caller(), (state, _) => state.yard.pass_hour())
}
