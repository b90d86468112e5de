// Searches for what's marked down, since a version that renamed it would leave its marks behind.
part of state

// If this version adds a derived value and drops one that's marked down, it gives the dropped one's
// name, and a sensor on which it's marked down.
pub fn State.obstacle_to_rename(self, sensor_type: Str, recipe: Recipe) -> (Text, Text)? {
  claim (result is not none) == @renames_marked_down(sensor_type, recipe)

  (_, latest) = try @current_recipe(sensor_type)
  if recipe.derived.all(now => latest.has_derived(now.name)) { return none }
  dropped = latest.derived.filter(was => not recipe.has_derived(was.name))
  for row in @sensors.all() {
    if row.value().sensor_type != sensor_type { continue }
    sensor = row.key()
    if @first_marked_down(sensor, dropped) is some(series) { return (series, sensor) }
  }

  none
}

fn State.first_marked_down(self, sensor: Str, values: [Derived]) -> Text? {
  claim (result is not none) == any derived in values { @is_marked_down(sensor, derived.name) }

  notices = @notices(sensor)
  for derived in values {
    is_advised = notices.any(notice => notice.series == derived.name)
    if is_advised or @has_point_ruled_down(sensor, derived.name) { return derived.name }
  }

  none
}

fn State.has_point_ruled_down(self, sensor: Str, series: Str) -> Bool {
  claim result == any time: Moment { @is_ruled_down(sensor, series, time) }

  for row in @rulings.all().under((sensor, series)) {
    if @standing_ruling(sensor, series, row.key().2)?.verdict is some(:suspect | :bad) {
      return true
    }
  }

  false
}

pub spec fn State.renames_marked_down(self, sensor_type: Str, recipe: Recipe) -> Bool {
  @current_recipe(sensor_type) is some((_, latest))
    and recipe.derived.any(now => latest.derived.all(was => was.name != now.name))
    and any was in latest.derived {
      recipe.derived.all(now => now.name != was.name) and any sensor: Text {
        @sensors.row(sensor)?.sensor_type == sensor_type and @is_marked_down(sensor, was.name)
      }
    }
}

spec fn State.is_marked_down(self, sensor: Str, series: Str) -> Bool {
  standing_advisories(@advisories, sensor).any(notice => notice.series == series)
    or any time: Moment { @is_ruled_down(sensor, series, time) }
}

spec fn State.is_ruled_down(self, sensor: Str, series: Str, time: Moment) -> Bool {
  @records().standing_ruling(sensor, series, time)?.verdict is some(:suspect | :bad)
}
