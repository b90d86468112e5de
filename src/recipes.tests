fn recipe(text: Str) -> Recipe { json.decode_strict<Recipe>(text) }

fn measuring(channels: [(SeriesName, Unit)]) -> Recipe {
  Recipe { channels: channels.map(((name, unit)) => Channel { name, unit }) }
}

test "a recipe has channels, each with its own name" {
  measuring([("temp", "C"), ("depth", "m")]).validate()
  expect recipe(`{"channels":[]}`) fails json.Error { path: "channels", .. }
  expect measuring([("temp", "C"), ("temp", "F")]).validate() fails Mistake {
    field: "channels[1].name",
    ..,
  }
}

test "a later version may add a channel, but not drop one or change its unit" {
  first = measuring([("temp", "C")])
  measuring([("depth", "m"), ("temp", "C")]).validate_after(first)
  expect measuring([("depth", "m")]).validate_after(first) fails Mistake { .. }
  expect measuring([("temp", "F")]).validate_after(first) fails Mistake { .. }
}
