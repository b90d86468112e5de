// The rules that every change to the tables has to pass.
part of state

pub State is saved_state.Stored {
  // A key may be revoked while a request that used it is still running.
  fn check_caller(self, user: saved_state.AppUser, _now: Moment) {
    hash = user.key_hash else return
    if not @keys.has(hash) { fail error.new(401, code: "key_revoked") }
  }

  fn rules(before: State, after: State, edit tx: Tx) {
    // A new table won't compile until it's listed here.
    State { keys: _, recipes: _, sensors: _, readings: _, rulings: _, advisories: _ } = after

    guard_roles(before, after, edit tx)

    // A `proved require` is only proved of the routes if it's written here, and not in a helper.
    kept_versions =
      tx.keeps_rule("a recipe's version is never altered", versions_stay(before, after))
    proved require kept_versions
    kept_meanings =
      tx.keeps_rule("a new version keeps what each name meant", meanings_stay(before, after))
    proved require kept_meanings
    kept_marks =
      tx.keeps_rule("a new version renames nothing that's marked down", marks_stay(before, after))
    proved require kept_marks

    kept_types = tx.keeps_rule("a sensor keeps its type", types_stay(before, after))
    proved require kept_types
    kept_neighbors =
      tx.keeps_rule("a neighbor is another sensor of that type", neighbors_match(before, after))
    proved require kept_neighbors

    kept_to_own = tx.keeps_rule(
      "a buoy posts only for its own sensors",
      is_by_its_buoy(before, after, tx.user_id),
    )
    proved require kept_to_own
    kept_readings = tx.keeps_rule("a raw reading is never altered", readings_stay(before, after))
    proved require kept_readings

    kept_rulings = tx.keeps_rule("a ruling is never altered", rulings_stay(before, after))
    proved require kept_rulings
    kept_choices =
      tx.keeps_rule("a bad ruling takes away no value but its own", choices_stay(before, after))
    proved require kept_choices

    kept_revisions =
      tx.keeps_rule("an advisory's revision is never altered", revisions_stay(before, after))
    proved require kept_revisions
    kept_order = tx.keeps_rule(
      "a revision follows a standing one, on its series",
      revisions_follow(before, after),
    )
    proved require kept_order
  }
}

// Each table is written only by its own role. These rules are checked, but not proved.
fn guard_roles(before: State, after: State, edit tx: Tx) {
  by_admin = after.keys.all_changes(before.keys, (_, _, _) => tx.role == Role.admin.code)
  tx.guard_rule("only an admin changes keys", by_admin)

  by_manager = after.recipes.all_changes(before.recipes, (_, _, _) => tx.role == Role.manager.code)
    and after.sensors.all_changes(before.sensors, (_, _, _) => tx.role == Role.manager.code)

  tx.guard_rule("only a manager changes recipes and sensors", by_manager)

  by_buoy = after.readings.all_changes(before.readings, (_, _, _) => tx.role == Role.buoy.code)
  tx.guard_rule("only a buoy adds readings", by_buoy)

  by_technician =
    after.rulings.all_changes(before.rulings, (_, _, _) => tx.role == Role.technician.code)
  tx.guard_rule("only a technician rules", by_technician)

  advised_by_technician =
    after.advisories.all_changes(before.advisories, (_, _, _) => tx.role == Role.technician.code)
  tx.guard_rule("only a technician issues and revises advisories", advised_by_technician)
}

fn versions_stay(before: State, after: State) -> Bool {
  after.recipes.all_old_rows(before.recipes, _ => false)
}

fn meanings_stay(before: State, after: State) -> Bool {
  after.recipes.all_changes(before.recipes, ((sensor_type, _), _, now) => {
    now is some(recipe) and before.accepts_version(sensor_type, recipe)
  })
}

fn marks_stay(before: State, after: State) -> Bool {
  after.recipes.all_changes(before.recipes, ((sensor_type, _), _, now) => {
    now is some(recipe) and before.obstacle_to_rename(sensor_type, recipe) is none
  })
}

fn types_stay(before: State, after: State) -> Bool {
  after.sensors.all_changes(before.sensors, (_, was, now) => {
    was is none or was?.sensor_type == now?.sensor_type
  })
}

fn neighbors_match(before: State, after: State) -> Bool {
  after.sensors.all_changes(before.sensors, (name, _, now) => {
    neighbor = now?.neighbor else return true
    neighbor != name and after.sensors.get(neighbor)?.sensor_type == now?.sensor_type
  })
}

fn is_by_its_buoy(before: State, after: State, user_id: Str) -> Bool {
  after.readings.all_changes(before.readings, ((name, _, _, _), _, _) => {
    after.sensors.get(name) is some(sensor) and user_id == Role.buoy.caller_id(sensor.buoy)
  })
}

fn readings_stay(before: State, after: State) -> Bool {
  after.readings.all_old_rows(before.readings, _ => false)
}

fn rulings_stay(before: State, after: State) -> Bool {
  after.rulings.all_old_rows(before.rulings, _ => false)
}

fn choices_stay(before: State, after: State) -> Bool {
  after.rulings.all_changes(before.rulings, ((name, series, time, _), _, now) => {
    if now?.verdict is not some(:bad) { return true }
    before.protected_value(name, series, time) is not some(value) or now?.value == value
  })
}

// What `choices_stay` protects from a bad ruling on another value: a channel's value under the
// latest recipe. In a conflict, it's the one that a technician chose.
fn State.protected_value(self, sensor: Str, channel: Str, time: Moment) -> Value? {
  claim if result is some(value) {
    @sensors.get(sensor) is some(its)
      and @current_recipe(its.sensor_type) is some((_, recipe))
      and History { records: @records(), recipe, sensor }.value(channel, time) == value
  }

  (_, latest) = try @current_recipe((try @sensors.get(sensor)).sensor_type)
  fill = (try latest.channels.first_where(each => each.name == channel)).fill
  var work = 0  // Only a page has a budget.
  @first_sample(sensor, channel, fill, Span { start: time, end: time }, edit work)?.value
}

fn revisions_stay(before: State, after: State) -> Bool {
  after.advisories.all_old_rows(before.advisories, _ => false)
}

fn revisions_follow(before: State, after: State) -> Bool {
  after.advisories.all_changes(before.advisories, ((name, id, revision), _, now) => {
    previous = before.advisories.get((name, id, revision - 1)) else return revision == 1
    previous.verdict is not :withdrawn and now is some(next) and next.series == previous.series
  })
}
