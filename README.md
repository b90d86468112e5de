# Buoy Sensor Check Recipes

An HTTP service that keeps a buoy network's readings and rates their quality. Data managers write a *recipe* for each type of sensor, buoys post readings in any order, technicians overrule flags, and scientists fetch series at the quality they want.

It stores recipes, raw readings and rulings, but no flags. A series is rated as it's read, so a late reading or a new recipe counts at once, for the whole history.

## Run it

    stet build
    export ADMIN=$(python3 -c 'import secrets; print(secrets.token_hex())')
    ADMIN_TOKENS=root:$ADMIN tmp/main &

It listens on `HOST` (127.0.0.1) and `PORT` (8080), and keeps its data in `DATA` (data/). Set `HOSTS` to the names that it's reached by.

```sh
api() { curl -s -w '\n' -H "Authorization: Bearer $1" -X "$2" "127.0.0.1:8080$3" ${4:+--json "$4"}; }
key() { api $ADMIN POST /keys "{\"holder\":\"$1\",\"role\":\"$2\"}" | sed 's/.*"key":"\([^"]*\)".*/\1/'; }
MIA=$(key mia manager) TOM=$(key tom technician) SAM=$(key sam scientist) NORTH=$(key north buoy)

api $MIA PUT /types/ctd '{
  "channels": [{"name": "temp", "unit": "C", "checks": [
    {"name": "jump", "rule": {"kind": "spike", "threshold": 2, "max_gap_seconds": 900}}]}],
  "derived": [{"name": "kelvin", "unit": "K", "formula": "temp + 273.15"}]}'
api $MIA PUT /sensors/north-ctd '{"type": "ctd", "buoy": "north"}'

api $NORTH POST /sensors/north-ctd/readings '{"readings": [
  {"time": "2027-01-07T10:20:00Z", "values": {"temp": 6.2}},
  {"time": "2027-01-07T10:00:00Z", "values": {"temp": 6.1}},
  {"time": "2027-01-07T10:10:00Z", "values": {"temp": 9.5}}]}'

# At 10:10, kelvin is suspect, marked by temp's check "jump". The two ends are unchecked.
api $SAM GET /sensors/north-ctd/series/kelvin

# After this ruling, it's the one good point.
api $TOM POST /sensors/north-ctd/rulings '{"series": "temp", "time": "2027-01-07T10:10:00Z",
  "verdict": "good", "reason": "A ship measured the same."}'
api $SAM GET '/sensors/north-ctd/series/kelvin?quality=good'
```

## Routes

"People" are scientists, technicians, managers and admins.

| Route | Who | What |
|-|-|-|
| `POST /keys` | admin | Issues a key for `{holder, role}`, and shows it once. A buoy's holder is the buoy's name |
| `GET /keys`, `DELETE /keys/:id` | admin | Lists and revokes keys |
| `PUT /types/:name` | manager | Saves a recipe as the type's next version |
| `GET /types`, `GET /types/:name?version=` | people | Lists types, and shows a recipe |
| `PUT /sensors/:name` | manager | Saves `{type, buoy, neighbor?}` |
| `GET /sensors`, `GET /sensors/:name` | people | Lists and shows sensors |
| `POST /sensors/:name/readings` | its buoy | Saves up to 10,000 values, all or none. Repeating it is harmless |
| `GET /sensors/:name/readings/:channel?from=&to=` | people | Lists raw readings |
| `GET /sensors/:name/series/:series?quality=&from=&to=&version=` | people | Rates a channel or a derived value. `quality` is the worst flag wanted, by default `bad`. `version` picks an older recipe |
| `POST /sensors/:name/rulings` | technician | Saves `{series, time, verdict, reason, value?}`. A verdict is `good`, `suspect`, `bad` or `withdrawn` |
| `GET /sensors/:name/rulings` | people | Lists every ruling ever made |
| `GET /healthz` | anyone | Says that it's up |

A period includes `from` but not `to`. Lists are `{items, next}`, with at most `limit` (1,000) items. Send `next` back as `cursor` until it's null: a page of a series can be short, or even empty, and still have a `next`. Errors are `{error, message, field?}`.

## Recipes

A recipe has up to 64 `channels` and 32 `derived` values, each with up to 16 `checks`. A check has a `name`, the `flag` that a failure gives (`suspect`, the default, or `bad`), and a `rule`:

| `kind` | Its fields | A value fails if | There's not enough data if |
|-|-|-|-|
| `range` | `seasons: [{months: [12, 1, 2], min, max}]` | it's outside its month's range, in UTC | no season has its month |
| `spike` | `threshold`, `max_gap_seconds` | it's more than `threshold` above both the value before and the value after, or below both | either is missing, or further away than the gap |
| `stuck` | `count` (2 to 500), `tolerance` (0), `max_gap_seconds` | it's the last of `count` values that are all within `tolerance` of each other | there are fewer, or a longer gap comes between two |
| `neighbor` | `max_difference`, `max_gap_seconds` | it differs by more than that from the neighbor's value that's nearest in time | there's no neighbor, or it has nothing within the gap |

A gap is at most 31 days. A `formula`, of up to 1,000 characters, may use channels, earlier derived values, numbers, `+ - * / ^ ( )`, the functions `abs sqrt exp ln log10 sin cos radians degrees` and, with two arguments, `min max mod pow atan2`.

## Flags

From best to worst they're `good`, `unchecked`, `suspect` and `bad`. Each point shows the outcome of its own `checks`, any `ruling`, and `marked_by`: every reason for its flag, including those that it inherits. Its flag is the worst of those marks, or `good` if it has none.

| A mark's `cause` | Its flag |
|-|-|
| `failed` | The check's |
| `not_enough_data`, or `no_checks` for a channel that has none | `unchecked` |
| `conflict`: the buoy sent different values for one time | `bad`, with a null value |
| `undefined`: a formula has no answer in range, or an input has no value | `bad`, with a null value |
| `ruling`, in place of the marks of that series' own checks | The technician's |

## What's proved, and what's tested

Proved, taking the store library's word for how tables work:
- No route changes or removes a raw reading, a ruling or a recipe's version, or changes a sensor's type.
- Saving a bunch leaves exactly the readings that were there and those in the bunch, so what's stored doesn't depend on the order of arrival. That the flags then come out the same is tested.
- A point's flag is the worst of its own and those of the inputs that were found for it, whatever a technician has ruled. Finding a formula's inputs is only tested.
- Each check says "not enough data" exactly when the samples that it's given fall short, as in the table above. Finding those samples, and telling a pass from a failure, is only tested.
- Before its inputs are counted, a point with no value is bad, and a ruled point has its ruling's flag. Any other is good exactly when all its checks passed and, if it's a channel, it has some.
- A page has no point that's worse than the quality asked for. That it leaves out no others is only tested.

Checked on every change: each kind of data is written only by its own role.

Only tested: formulas, marks, paging, JSON, who may read, that a buoy posts only for its own sensors, and what survives crashes, disk faults and races. Ratings are compared with a plain model (src/model.tests) on shuffled readings. test/run.py gives the built server a year of readings, and the largest recipe and bunch.
