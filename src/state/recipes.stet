// Looks up the versions of a sensor type's recipe.
part of state

// A sensor type's latest version, and its recipe.
pub fn State.current_recipe(self, sensor_type: Str) -> (Int, Recipe)? {
  claim if result is some((version, latest)) { @has_version(sensor_type, version, latest) }
  claim every key: (Text, Int) {
    if key.0 == sensor_type and @recipes.row(key) is some(recipe) {
      result is some((version, latest))
        and (key.1 < version or (key.1 == version and identical(recipe, latest)))
    }
  }

  row = try @recipes.all().under(sensor_type).reversed().first()
  (row.key().1, row.value())
}

pub spec fn State.has_version(self, sensor_type: Str, version: Int, recipe: Recipe) -> Bool {
  any key: (Text, Int) {
    key.0 == sensor_type and key.1 == version and identical(@recipes.row(key), some(recipe))
  }
}

fn State.accepts_version(self, sensor_type: Str, recipe: Recipe) -> Bool {
  claim result == @keeps_all_meanings(sensor_type, recipe)

  @recipes.all().under(sensor_type).all(row => recipe.keeps_meaning_of(row.value()))
}

pub spec fn State.keeps_all_meanings(self, sensor_type: Str, recipe: Recipe) -> Bool {
  every key: (Text, Int) {
    if key.0 == sensor_type and @recipes.row(key) is some(earlier) {
      recipe.keeps_meaning_of(earlier)
    }
  }
}
