// The stored data, and the rules that every change to it has to pass.
import error
import server/saved_state { Tx }
import server/store
import ./access { Role }
import ./names { Name }

// The holder is a person, or for the role `buoy`, the buoy itself.
pub data ApiKey { holder: Name, role: Role }

pub type State {
  pub keys: store.Table<Text, ApiKey> = store.Table(),  // by the key's hash, in hex
}

pub State is store.Tables

pub const database = saved_state.Database<State>.new()

pub State is saved_state.Stored {
  // A key may be revoked while a request that used it is still running.
  fn check_caller(self, user: saved_state.AppUser, _now: Moment) {
    hash = user.key_hash else return
    if not @keys.has(hash) { fail error.new(401, code: "key_revoked") }
  }

  fn rules(before: State, after: State, edit tx: Tx) {
    State { keys } = after  // A new table won't compile until it's listed here.

    by_admin = keys.all_changes(before.keys, (_, _, _) => tx.role == Role.admin.code)
    tx.guard_rule("only an admin changes keys", by_admin)
  }
}
