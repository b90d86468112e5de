# Buoy Sensor Check Recipes

This is an HTTP service that keeps a buoy network's readings and tells scientists which of them to trust. A data manager writes a *recipe* for each type of sensor, which gives its channels, the values that are derived from them, and the checks on each. Buoys post readings in any order. A technician can overrule one point's flag with a *ruling*, or mark down a whole period with an *advisory*. Scientists fetch a series at the quality that they want, and see why each point has its flag.

It stores recipes, raw readings, rulings and advisories, but no flags. A series is rated as it's read, so a late reading or a new recipe counts at once, for the whole history.

## Run it

These commands build the server, start it with an admin's token, and wait until it answers.

```sh
stet build
export ADMIN=$(python3 -c 'import secrets; print(secrets.token_hex())')
ADMIN_TOKENS=root:$ADMIN tmp/main & SERVER=$!
curl -s --retry 5 --retry-connrefused 127.0.0.1:8080/healthz
```

It listens on `HOST` (127.0.0.1) and `PORT` (8080), and keeps its data in `DATA` (data/). Set `HOSTS` to the names that it's reached by.

In the same shell, this example issues a key for each role, defines a sensor with a spike check, posts three readings, and fetches the one at 10:10 in kelvin.

```sh
api() { curl -s -w '\n' -H "Authorization: Bearer $1" -X "$2" "127.0.0.1:8080$3" ${4:+--json "$4"}; }
key() { api $ADMIN POST /keys "{\"holder\":\"$1\",\"role\":\"$2\"}" | sed 's/.*"key":"\([^"]*\)".*/\1/'; }
MIA=$(key mia manager) TOM=$(key tom technician) SAM=$(key sam scientist) NORTH=$(key north buoy)

api $MIA PUT /types/ctd '{
  "channels": [{"name": "temp", "unit": "C", "fill": -999, "checks": [
    {"name": "jump", "rule": {"kind": "spike", "threshold": 2, "max_gap_seconds": 900}}]}],
  "derived": [{"name": "kelvin", "unit": "K", "formula": "temp + 273.15"}]}'
api $MIA PUT /sensors/north-ctd '{"type": "ctd", "buoy": "north"}'

api $NORTH POST /sensors/north-ctd/readings '{"readings": [
  {"time": "2027-01-07T10:20:00Z", "values": {"temp": 6.2}},
  {"time": "2027-01-07T10:00:00Z", "values": {"temp": 6.1}},
  {"time": "2027-01-07T10:10:00Z", "values": {"temp": 9.5}}]}'

api $SAM GET '/sensors/north-ctd/series/kelvin?from=2027-01-07T10:10:00Z&to=2027-01-07T10:20:00Z'
```

The last reply is this, with line breaks added. The point is `suspect`, and `marked_by` says why: `temp`, which it's derived from, failed the check `jump`. Its `checks` are empty because `kelvin` has none of its own.

```json
{"unit":"K","version":1,"items":[
  {"time":"2027-01-07T10:10:00.000Z","value":282.650000,"flag":"suspect",
   "marked_by":[{"series":"temp","cause":"failed","check":"jump","flag":"suspect"}],
   "checks":{},"ruling":null}
],"next":null}
```

The points at 10:00 and 10:20 are `unchecked`, since a spike check needs a reading on each side. A technician can change these flags:

```sh
# After this ruling, 10:10 is the one good point.
api $TOM POST /sensors/north-ctd/rulings '{"series": "temp", "time": "2027-01-07T10:10:00Z",
  "verdict": "good", "reason": "A ship measured the same."}'
api $SAM GET '/sensors/north-ctd/series/kelvin?quality=good'

# This advisory makes every point from 10:10 on bad, despite the ruling, until it's withdrawn.
api $TOM POST /sensors/north-ctd/advisories '{"from": "2027-01-07T10:10:00Z",
  "verdict": "bad", "reason": "The housing is flooded."}'
api $SAM GET /sensors/north-ctd/series/kelvin
api $TOM POST /sensors/north-ctd/advisories/1 '{"verdict": "withdrawn", "reason": "Wrong sensor."}'
```

## Back up and restore

All of the data is in the `DATA` folder. To back it up, stop the server, wait for it to exit, and copy the whole folder. Don't copy it while the server runs, since its files change.

```sh
kill $SERVER; wait $SERVER
cp -a data ../buoy-backup
ADMIN_TOKENS=root:$ADMIN tmp/main & SERVER=$!
```

To restore it, stop the server, and put a copy of the backup in the folder's place. With `DATA_THERE=1`, the server refuses to start if the folder is missing, where it would otherwise start empty.

```sh
kill $SERVER; wait $SERVER
mv data ../buoy-replaced
cp -a ../buoy-backup data
DATA_THERE=1 ADMIN_TOKENS=root:$ADMIN tmp/main & SERVER=$!
```

Use a new name for each copy, and keep backups on another machine. A restore loses all that was saved after the backup, so buoys have to post those readings again, and any key that was revoked since then works until you revoke it again. At startup the log suggests `stet deploy backup`, a tool that copies a running store. That hasn't been tried with this service.

## Routes

"People" are scientists, technicians, managers and admins.

| Route | Who | What |
|-|-|-|
| `POST /keys` | admin | Issues a key for `{holder, role}`, and shows it once. A buoy's holder is the buoy's name |
| `GET /keys`, `DELETE /keys/:id` | admin | Lists and revokes keys |
| `PUT /types/:name` | manager | Saves a recipe as the type's next version |
| `GET /types`, `GET /types/:name?version=` | people | Lists types, and shows a recipe |
| `PUT /sensors/:name` | manager | Saves `{type, buoy, neighbor?}` |
| `GET /sensors`, `GET /sensors/:name` | people | Lists and shows sensors |
| `POST /sensors/:name/readings` | its buoy | Saves up to 10,000 values, all or none. Repeating it is harmless |
| `GET /sensors/:name/readings/:channel?from=&to=` | people | Lists raw readings |
| `GET /sensors/:name/series/:series?quality=&from=&to=&version=` | people | Rates a channel or a derived value. `quality` is the worst flag wanted, by default `bad`. `version` picks an older recipe |
| `POST /sensors/:name/rulings` | technician | Saves `{series, time, verdict, reason, value?}`. A verdict is `good`, `suspect`, `bad` or `withdrawn` |
| `GET /sensors/:name/rulings` | people | Lists every ruling ever made |
| `POST /sensors/:name/advisories` | technician | Issues `{series?, from, to?, verdict, reason}`. A verdict is `suspect` or `bad` |
| `POST /sensors/:name/advisories/:id` | technician | Adds a revision: `{from, to?, verdict, reason}`, or `{verdict: "withdrawn", reason}` |
| `GET /sensors/:name/advisories?standing=` | people | Lists every revision, by id and then revision, or with `standing=true` just those that stand |
| `GET /sensors/:name/advisories/:id` | people | Shows the latest revision |
| `GET /healthz` | anyone | Says that the server is up. It doesn't show that writes work |

A period includes `from` but not `to`. Lists are `{items, next}`, with at most `limit` (1,000) items. Send `next` back as `cursor` until it's null: a page of a series can be short, or even empty, and still have a `next`. With a series' cursor, also send the first page's `version`, or one download can mix two recipes.

A write replaces the whole recipe, sensor or advisory period. So a `neighbor` or a `to` that's left out is cleared.

A *bunch* is the readings in one post, and may be at most 2 MiB. Each value has at most six decimal places, and lies within ±10^12. One value that doesn't, one null or one unknown channel refuses the whole bunch, since rounding or skipping it would alter what was sent. So a buoy leaves out a channel that it has no value for.

Send an `Idempotency-Key` header with each ruling and advisory, and send the same key if you retry. For a day, a retry then gets the first reply and saves nothing. Without it, a retried advisory is issued twice, and a retried ruling can undo a colleague's.

Errors are `{error, message, field?}`. Each GET route but `/healthz` refuses a query name that it doesn't take, with 400 and that name as `field`. A list refuses a cursor that it can't read as one of its own, with 400 and `cursor` as `field`. An empty cursor means the start.

## Recipes

A recipe has up to 64 `channels` and 32 `derived` values, each with up to 16 `checks`. A check has a `name`, the `flag` that a failure gives (`suspect`, the default, or `bad`), and a `rule`:

| `kind` | Its fields | A value fails if | There's not enough data if |
|-|-|-|-|
| `range` | `seasons: [{months: [12, 1, 2], min, max}]` | it's outside its month's range, in UTC | no season has its month |
| `spike` | `threshold`, `max_gap_seconds` | it's more than `threshold` above both the value before and the value after, or below both | either is missing, or further away than the gap |
| `stuck` | `count` (2 to 500), `tolerance` (0), `max_gap_seconds` | it's the last of `count` values that are all within `tolerance` of each other | there are fewer, or a longer gap comes between two |
| `neighbor` | `max_difference`, `max_gap_seconds` | it differs by more than that from the neighbor's value that's nearest in time | there's no neighbor, it has nothing within the gap, or its nearest point is condemned |

A check also lacks data if its own point, or one that it needs, has no value, as in a conflict. It doesn't skip to the next point.

A neighbor's point is *condemned* if it, or anything that it's derived from, has a standing `bad` ruling at that point's time, on any value, or is under a standing `bad` advisory then. The check doesn't skip to the next point. A `suspect` ruling or advisory, or a flag that only checks gave, has no such effect. Spike and stuck checks use values that were ruled bad or are under an advisory, so that confirming one spike doesn't cost the points around it.

The checks have blind spots:
- Bearings are checked as plain numbers, so 359 and 1 are 358 apart.
- A spike that's two points wide passes, as both 50s do in 6, 50, 50, 6.
- The start of a flat run passes. A stuck check looks only backward, so it doesn't fail the run's first `count - 1` values.

A gap is at most 31 days. A `formula`, of up to 1,000 characters, may use channels, earlier derived values, numbers, `+ - * / ^ ( )`, the functions `abs sqrt exp ln log10 sin cos radians degrees` and, with two arguments, `min max mod pow atan2`. It may also call the operators by name, as `negate`, `add`, `subtract`, `multiply` and `divide`.

**Formulas run in floating point,** and only the result is rounded to six places. So one can differ from its answer on paper: `sqrt(x - y^2)` has no value for 1.21 and 1.1, where on paper it's 0. `mod` has its divisor's sign. Wherever it is in a formula, it gives 0 if its remainder, rounded to six places, would be at least as far from zero as its divisor.

### Renaming a derived value

Rulings and advisories never move to another name. So a version gets 409 if it both adds a derived name that the latest version lacks, and drops a derived value that's *marked down*: some sensor of the type has a standing `suspect` or `bad` ruling on it, or a standing advisory that names it. The message names the value and one such sensor.

You may still add in one version and drop in another. The new name then has none of the old one's rulings or advisories, until a technician makes them again.

### Fill values

Many instruments send a fixed number when they have no measurement. Give it as the channel's `fill`, as in `{"name": "temp", "unit": "C", "fill": -999}`. It's one number, under the same limits as a reading's value, and null is the same as leaving it out. A derived value can't have one.

Under a version with a fill, each value that exactly equals it is dropped from that channel, even if it was sent earlier:
- Where the channel has only its fill, it has no point, and nor has anything derived from it.
- A fill never conflicts with a real value, and no ruling can choose it.
- Spike, stuck and neighbor checks use the nearest real points, within their usual gaps.
- The same number on another channel, or as a formula's result, is an ordinary value.

Fills are still stored, and listed among the raw readings. Each version drops just its own fill, so changing or removing a fill brings the old one back as data, which can conflict like any other value.

## Flags

From best to worst they're `good`, `unchecked`, `suspect` and `bad`. Each point shows the outcome of its own `checks`, any `ruling`, and `marked_by`: every reason for its flag, including those that it inherits. Its flag is the worst of those marks, or `good` if it has none.

| A mark's `cause` | Its flag |
|-|-|
| `failed` | The check's |
| `not_enough_data`, or `no_checks` for a channel that has none | `unchecked` |
| `conflict`: the buoy sent different values for one time | `bad`, with a null value |
| `undefined`: a formula has no answer in range, or an input has no value | `bad`, with a null value |
| `ruling` | The technician's |
| `advisory`, with its id as `advisory` | The advisory's verdict |

A ruling's mark takes the place of the marks of that series' own checks only while the point has exactly the value that was ruled on, under the version that's being read. While it has another value, its checks mark it as usual. A `good` ruling then adds no mark, and a `suspect` or `bad` one adds its mark beside theirs. Either way the ruling is shown with the point, and can be replaced or withdrawn. A point with no value gets no mark from its own ruling or checks.

A `good` or `suspect` ruling that names one of a conflict's values settles it. While it does so under the latest recipe, a `bad` ruling that names one of the other values gets 409, whose message gives the value that stands. A `bad` ruling that names the chosen value, or none, makes the point null and bad again.

## Advisories

An advisory marks down a period in one call, including readings that haven't arrived yet. Its `series` is a channel or a derived value of the latest recipe. Without one it's on every channel, including those added later, and without `to` it has no end. The reply is `{id, revision, series, from, to, verdict, reason, technician, made_at}`, with null for what was left out. Ids count from 1 on each sensor, and revisions from 1 on each advisory.

Only the latest revision stands. Any technician may add one, which replaces the period, the verdict and the reason, but not the series. A withdrawal takes no times, and records the previous ones. Any revision after it gets 409.

Each standing advisory adds a mark to every point that it covers, even one with no value, as in `{"series": "temp", "cause": "advisory", "advisory": 1, "flag": "bad"}`. One on every channel marks each under that channel's name, and derived values inherit these marks. No ruling lifts one, so to clear a point, revise or withdraw the advisory.

Advisories apply under every `version`. One on a derived value that's been dropped is still listed, can be revised, and applies again if the value comes back.

## Limits

- A new recipe or neighbor applies to the whole history.
- A second value for one time, other than the fill, is a conflict, and never a correction. Letting the first or the last win would make flags depend on the order of arrival.
- Only a sensor's present buoy posts for it. If an instrument moves while its old buoy still has readings to send, register it as a new sensor.
- A buoy has no quota, and a check looks through its whole gap, on the sensor or its neighbor. Millions of readings within one gap, even fills, can time a page out. An admin stops a runaway buoy by revoking its key.
- Where a derived value's channels are out of step, each page goes again through all the readings that its checks reach. That takes about 0.3 s for each million, so use a large `limit`.
- At most 16 standing advisories of a sensor may cover one time, whatever their series. Issuing or revising beyond that gets 409.
- A sensor may have any number of advisories in all, but each page of its series, and each new advisory or revision, looks through them. That takes about a millisecond for each thousand.
- A new version is compared with every earlier one, so a type with hundreds of versions near the size limit may be refused another, with 422.

## What's proved, and what's tested

SPEC.md makes three promises, and each is proved:
1. **The order of arrival doesn't matter.** The same readings, accepted in any order, in any bunches and with any repeats, give the same points, flags and marks, under the same recipe, neighbor, rulings and advisories.
2. **Doubt is passed on, and never hidden.** A derived value is never rated better than any of its inputs, whatever a technician has ruled, and it shows all of their marks. If a point is good, every check of it and of all that it's derived from had enough data and passed, except the checks of a value that a technician ruled good.
3. **The record stays.** No route changes or removes a raw reading or a ruling, so nor does changing a recipe.

The proofs take the store library's word for how tables work, and are about requests that finish. They don't rule out a panic or a timeout. Reading a request's JSON and query, and writing the reply's JSON, are only tested. So are reading a formula and working it out, and what's proved holds for the inputs and results that the program finds for it.

### Proved of every series that's served

src/records.stet, src/history.stet, src/facts.stet and src/expected.stet define what each point should be. The code that searches, caches and rates is proved to give just that, and src/promises.stet draws most of the following from it. That the route hands its request to that code, and sends back its answer, is only tested.

**Checks and marks.** Each check passes, fails or lacks data as the table under Recipes says, on the nearest points within its gap. It also lacks data if its own point, or one that it needs, has no value. No neighbor check passes or fails against a condemned point. A point has just the marks that Flags describes. Its flag is the worst of them, so one that isn't good names what marked it.

**Rulings.** Under any recipe, a point is no better than a standing `suspect` or `bad` ruling on it or on anything that it's derived from. A point whose ruling was made on another value keeps every mark that its checks give, and is no better than they make it.

**Advisories.** Whatever the rulings and the recipe, a point is no better than a standing advisory that covers it or anything that it's derived from, and it names that advisory. An advisory changes no value. It takes no mark from its own sensor's points, and adds none to them but its own. Once it's withdrawn, every series has the points, values, flags and marks that it would have had without it.

**Fills.** Under a recipe that gives a channel a fill, no point of that channel has that value, whatever a technician has ruled, and no check or formula is given it for that channel. Every series then has the points, values, flags and marks that it would have had if no fill had been sent. But rulings and advisories stay, so one that marked a fill down also marks a real value at that time.

**Pages.** A page has every point of the wanted quality, and no others, from the later of `from` and `cursor` up to `next`, or on the last page to the period's end. They're in order, each once, and at most `limit`. `next` always moves forward, to the time of one of the sensor's readings, so paging ends. A page uses its sensor's neighbor, and the version of its recipe that was asked for, or else the latest.

### Proved of every route

**Recipes and sensors.** No route changes or removes a recipe's version, or changes a sensor's type. A new version keeps the channels and units of every earlier one, and makes none of their derived values a channel. No one new version both drops a derived value that's marked down and adds another. A sensor's neighbor is another sensor of its type.

**Readings, rulings and advisories.** Only a sensor's own buoy adds readings to it, though that a key signs in the right buoy is only tested. Under the latest recipe, a `bad` ruling on one value never takes away a different value that a technician chose. An advisory's revisions are never changed or removed. They count from 1 with no gap and keep its series, and none follows a withdrawal.

**Queries.** Each GET route but `/healthz` succeeds only after checking its query's names. That the check refuses just the unknown names is only tested.

### Proved of steps within the routes that write

That each route takes its steps is only tested.
- A bunch becomes just the readings that were sent, and saving them adds those and no others.
- A new ruling becomes its point's latest, and changes no other point's. It records any value that the technician named.
- A withdrawal undoes a standing ruling, and records that ruling's value. Any other ruling is about a point that exists under the latest recipe, and records that point's value or one of its readings, but never that recipe's fill.
- An advisory or a revision is refused for the limit just when 16 other standing advisories of its sensor all cover one time in its period. A withdrawal never is.
- In a recipe that passes validation, each formula parses and uses only the names before its own.

### Checked or only tested

The store checks on every change that each kind of data is written only by its own role, and not with a key that has been revoked.

Besides what's named above, these are only tested:
- Recipes, sensors, advisories, and a ruling's verdict and reason are saved as they were sent. A recipe gets the next version, and an advisory the next id. A retry with an `Idempotency-Key` saves nothing twice.
- A reply shows a series' `unit`, and a point's `checks` and `ruling`, as they should be.
- Valid requests are accepted, and the other invalid ones are refused.
- The other lists, with their paging and cursors, are right. The number of pages in a series grows only with the readings, and checks that look far don't make a read much slower when channels are out of step.
- Only people may read, keys stay off the disk and out of the log, and a buoy can't tell what another has posted.
- What was accepted survives crashes, disk faults and races.

Ratings and marks are also compared with a plain model (src/model.tests), on shuffled readings and varied checks and fills. test/run.py gives the built server a year of readings, the recipe that's costliest to rate, two months of fills on all its channels, the most advisories' marks, and the longest recipe, bunch and ruling. It also tests that 1,000 short advisories at most double the time to read a year.

`stet prove --thorough` runs the proofs, and `stet test --thorough --scripts` runs the tests. That leaves out slow/out_of_step.py, which times 90 days beside a neighbor that's out of step, and a year of channels that drift.
