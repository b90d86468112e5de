fn recipe(text: Str) -> Recipe { json.decode_strict<Recipe>(text) }

fn measuring(channels: [(SeriesName, Unit)]) -> Recipe {
  Recipe { channels: channels.map(((name, unit)) => Channel { name, unit }) }
}

test "a recipe has channels, each with its own name" {
  measuring([("temp", "C"), ("depth", "m")]).validate()
  expect recipe(`{"channels":[]}`) fails json.Error { path: "channels", .. }
  expect measuring([("temp", "C"), ("temp", "F")]).validate() fails Mistake {
    field: "channels[1].name",
    ..,
  }
}

test "a later version may add a channel, but not drop one or change its unit" {
  first = measuring([("temp", "C")])
  measuring([("depth", "m"), ("temp", "C")]).validate_after(first)
  expect measuring([("depth", "m")]).validate_after(first) fails Mistake { .. }
  expect measuring([("temp", "F")]).validate_after(first) fails Mistake { .. }
}

fn checked_by(all: [Str]) -> Recipe {
  recipe(`{"channels":[{"name":"temp","unit":"C","checks":[` + all.join(",") + "]}]}")
}

fn range_of(seasons: [Str]) -> Text {
  `{"name":"season","rule":{"kind":"range","seasons":[` + seasons.join(",") + "]}}"
}

test "checks have their own names, and a month has one range at most" {
  winter = `{"months":[12,1,2],"min":0,"max":8}`
  checked_by([range_of([winter, `{"months":[3],"min":5,"max":5}`])]).validate()
  expect checked_by([range_of([winter]), range_of([winter])]).validate() fails Mistake {
    field: "channels[0].checks[1].name",
    ..,
  }

  expect checked_by([range_of([winter, `{"months":[2,3],"min":0,"max":9}`])])
    .validate() fails Mistake { field: "channels[0].checks[0].rule.seasons[1].months", .. }
  expect checked_by([range_of([`{"months":[3],"min":9,"max":0}`])]).validate() fails Mistake {
    field: "channels[0].checks[0].rule.seasons[0].max",
    ..,
  }
}
