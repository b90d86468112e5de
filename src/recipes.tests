fn recipe(text: Str) -> Recipe { json.decode_strict<Recipe>(text) }

fn measuring(channels: [(SeriesName, Unit)]) -> Recipe {
  Recipe { channels: channels.map(((name, unit)) => Channel { name, unit }) }
}

test "a recipe has channels, each with its own name" {
  measuring([("temp", "C"), ("depth", "m")]).validate()
  expect recipe(`{"channels":[]}`) fails json.Error { path: "channels", .. }
  expect measuring([("temp", "C"), ("temp", "F")]).validate() fails Mistake {
    field: "channels[1].name",
    ..,
  }
}

test "a later version may add a channel, but not drop one or change its unit" {
  first = measuring([("temp", "C")])
  measuring([("depth", "m"), ("temp", "C")]).validate_after(first)
  expect measuring([("depth", "m")]).validate_after(first) fails Mistake { .. }
  expect measuring([("temp", "F")]).validate_after(first) fails Mistake { .. }
}

fn checked_by(all: [Str]) -> Recipe {
  recipe(`{"channels":[{"name":"temp","unit":"C","checks":[` + all.join(",") + "]}]}")
}

fn range_of(seasons: [Str]) -> Text {
  `{"name":"season","rule":{"kind":"range","seasons":[` + seasons.join(",") + "]}}"
}

test "checks have their own names, and a month has one range at most" {
  winter = `{"months":[12,1,2],"min":0,"max":8}`
  checked_by([range_of([winter, `{"months":[3],"min":5,"max":5}`])]).validate()
  expect checked_by([range_of([winter]), range_of([winter])]).validate() fails Mistake {
    field: "channels[0].checks[1].name",
    ..,
  }

  expect checked_by([range_of([winter, `{"months":[2,3],"min":0,"max":9}`])])
    .validate() fails Mistake { field: "channels[0].checks[0].rule.seasons[1].months", .. }
  expect checked_by([range_of([`{"months":[3],"min":9,"max":0}`])]).validate() fails Mistake {
    field: "channels[0].checks[0].rule.seasons[0].max",
    ..,
  }
}

fn deriving(named: [(SeriesName, FormulaText)]) -> Recipe {
  derived = named.map(((name, formula)) => Derived { name, unit: "", formula })
  Recipe { ..measuring([("temp", "C"), ("depth", "m"), ("wind", "m/s")]), derived }
}

test "a formula uses at least one name, and only those before it" {
  wrong = deriving([("x", each("x + 1", "y", "salt", "5", "temp +")), ("y", "temp")])
  expect wrong.validate() fails Mistake { field: "derived[0].formula", .. }
  expect deriving([("temp", "depth")]).validate() fails Mistake { field: "derived[0].name", .. }
}

test "a derived value may be dropped, but can't become a channel" {
  first = deriving([("x", "temp")])
  deriving([]).validate_after(first)
  later = measuring([("temp", "C"), ("depth", "m"), ("wind", "m/s"), ("x", "")])
  expect later.validate_after(first) fails Mistake { .. }
}

test "a lineage has each ancestor once, and nothing else" {
  diamond = deriving([("x", "depth * temp"), ("y", "temp + 1"), ("z", "y - x")])
  diamond.validate()
  lineage = diamond.lineage("z") else panic("z is defined")
  expect lineage.map(series => "{series.name}{series.inputs}")
    == ["temp[]", "y[0]", "depth[]", "x[2, 0]", "z[1, 3]"]
  expect diamond.lineage("salt") is none
}
