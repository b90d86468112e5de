// The stored data, and the rules that every change to it has to pass.
import error
import server/saved_state { Tx }
import server/store
import ./access { Role }
import ./names { Name }
import ./recipes { Recipe }

// The holder is a person, or for the role `buoy`, the buoy itself.
pub data ApiKey { holder: Name, role: Role }

// `neighbor` is the sensor, of the same type, that this one's neighbor checks compare it with.
pub data Sensor { sensor_type: Name, buoy: Name, neighbor: Name? }

pub type State {
  // By the key's hash, in hex.
  pub keys: store.Table<Text, ApiKey> = store.Table(),
  // By sensor type and version, which counts from 1.
  pub recipes: store.Table<(Text, Int), Recipe> = store.Table(),
  // By name.
  pub sensors: store.Table<Text, Sensor> = store.Table(),
}

pub State is store.Tables

pub const database = saved_state.Database<State>.new()

// A sensor type's latest version, and its recipe.
pub fn State.current_recipe(self, sensor_type: Str) -> (Int, Recipe)? {
  row = try @recipes.all().under(sensor_type).reversed().first()
  (row.key().1, row.value())
}

pub State is saved_state.Stored {
  // A key may be revoked while a request that used it is still running.
  fn check_caller(self, user: saved_state.AppUser, _now: Moment) {
    hash = user.key_hash else return
    if not @keys.has(hash) { fail error.new(401, code: "key_revoked") }
  }

  fn rules(before: State, after: State, edit tx: Tx) {
    State { keys, recipes, sensors } = after  // A new table won't compile until it's listed here.

    by_admin = keys.all_changes(before.keys, (_, _, _) => tx.role == Role.admin.code)
    tx.guard_rule("only an admin changes keys", by_admin)

    by_manager = recipes.all_changes(before.recipes, (_, _, _) => tx.role == Role.manager.code)
      and sensors.all_changes(before.sensors, (_, _, _) => tx.role == Role.manager.code)

    tx.guard_rule("only a manager changes recipes and sensors", by_manager)

    versions_stay = recipes.all_old_rows(before.recipes, _ => false)
    kept_versions = tx.keeps_rule("a recipe's version is never altered", versions_stay)
    proved require kept_versions

    types_stay = sensors.all_changes(before.sensors, (_, was, now) => {
      was is none or was?.sensor_type == now?.sensor_type
    })

    kept_types = tx.keeps_rule("a sensor keeps its type", types_stay)
    proved require kept_types
  }
}
