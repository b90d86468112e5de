// Sensor types, each of which is a name and the versions of its recipe.
import error
import json { Json }
import server/http { Request, Response }
import server/verbs { Verbs }
import ../access { Manager, Person }
import ../names { Name }
import ../recipes { Mistake, Recipe }
import ../state { State, database }
import ./wire { Listing, Paging }

// The longest recipe takes about 1.5 MB, and three times that if its JSON is indented.
const max_recipe_bytes = 8 << 20

pub fn add_routes(edit router: http.Router<Text>) {
  // allow(mass-assignment): a manager writes the whole recipe.
  router.with(
    http.Options { max_body: max_recipe_bytes, cpu: 5s },
    group => group.write("PUT /types/:name", define),
  )
  router.read("GET /types/:name", show)
  router.read("GET /types", list)
}

data TypeView is Json { name: Text, version: Int, recipe: Recipe }

fn define(manager: Manager, request: Request, name: Name, recipe: Recipe) -> Response {
  recipe.validate() catch Mistake(mistake) { fail wire.invalid(mistake.field, mistake.reason) }
  database.write(request, manager.caller, (state, _) => {
    if state.current_recipe(name) is some((version, current)) and current == recipe {
      return http.json_of(200, TypeView { name, version, recipe })
    }

    check_against_earlier(state, name, recipe)
    check_rename(state, name, recipe)
    version = state.recipes.count_under(name) + 1
    state.recipes.insert((name, version), recipe)
    http.json_of(if version == 1 { 201 } else { 200 }, TypeView { name, version, recipe })
  })
}

fn check_against_earlier(state: State, name: Str, recipe: Recipe) {
  claim succeeds == state.keeps_all_meanings(name, recipe)

  for earlier in state.recipes.all().under(name) {
    recipe.validate_after(earlier.value()) catch Mistake(mistake) {
      fail error.with_field(error.conflict(mistake.reason), mistake.field)
    }
  }
}

// Rulings and advisories stay with the old name, so the new one would serve their points as good.
fn check_rename(state: State, name: Str, recipe: Recipe) {
  claim fails == state.renames_marked_down(name, recipe)

  (series, sensor) = state.obstacle_to_rename(name, recipe) else return
  reason = error.any_text(
    "can't both add one value and drop {series}, which is marked down on sensor {sensor}"
  )

  fail error.with_field(error.conflict(reason), "derived")
}

// The version that a client asked for, or else the latest. Fails with 404 if there's none.
pub fn find(state: State, name: Str, wanted: Int?) -> (Int, Recipe) {
  version = wanted else return error.found(state.current_recipe(name))
  (version, error.found(state.recipes.get((name, version))))
}

data Wanted is http.Query { version: Int? }

fn show(_: Person, request: Request, name: Name, wanted: Wanted) -> TypeView {
  wire.refuse_unknown_names(request, wanted)
  (version, recipe) = database.read(request, state => find(state, name, wanted.version))
  TypeView { name, version, recipe }
}

data TypeSummary is Json { name: Text, version: Int }

fn list(_: Person, request: Request, paging: Paging) -> Listing<TypeSummary> {
  wire.refuse_unknown_names(request, paging)
  database.read(request, state => {
    wire.page(request, state.recipes.all(), paging, ((name, version), _) => {
      if version == state.recipes.count_under(name) { TypeSummary { name, version } } else { none }
    })
  })
}
