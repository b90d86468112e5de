# Notes

## Open questions
None.

## Rules that must always hold
1. My flags come out the same whatever order, and in whatever bunches, the readings arrived.
2. A derived value is never rated better than its worst input, even by a technician.
3. A check that didn't have enough data never counts as passed.
4. A raw reading that was accepted, a ruling and an advisory's revision are never changed or lost, by a new recipe or by anything else. A ruling stands until a technician replaces it.
5. I get just the points of the quality that I asked for, and each that isn't good says what marked it.
6. Only data managers define recipes, only technicians rule and issue or revise advisories, and a buoy posts only for its own sensors.
7. A point that stands ruled suspect or bad, or that a standing advisory covers, is never served as better than that verdict, whatever happens to the recipe. Nor is one that's derived from it. Both name such an advisory, and no ruling lifts it.
8. A ruling made on one value never makes another value's own flag better than its checks would. Under the latest recipe, a `bad` one never takes away a different value that a technician chose.
9. No neighbor check passes or fails against a point that stands ruled bad or is under a standing `bad` advisory, or is derived from one.
10. An advisory changes no value and takes no mark from its own sensor's points. Once it's withdrawn, every series is as if it had never been issued.
11. Under a recipe that gives a channel a fill, no point of that channel has that value, and no check or formula uses it.
12. No one new version both drops a derived value that's marked down and adds another.

## Other rules
These are the rules that neither SPEC.md nor README.md gives.

### Readings and sensors
- Times are kept to the microsecond, in the years 0 to 9999. Further digits are dropped, and a leap second counts as the second after it, so two such readings can conflict.
- A sensor's present buoy may post for any time, however late or far in the future. Its old buoy gets 403, even for readings from before the move.
- A fill counts in a bunch's `accepted`, and toward its 10,000 values.
- A sensor's neighbor needn't name it in return. Sensors and types are never deleted.

### Recipes and series
- Saving an unchanged recipe adds no version.
- A `fill` may be a number in quotes, as a reading's value may. A derived value refuses even a null `fill`.
- A dropped derived value's rulings are still listed, and apply again if it comes back.
- For rule 12, bringing back a dropped value counts as adding one, and a ruling or an advisory marks a value down even if it now covers no point. That 409 has `derived` as its `field`, and comes after any other refusal.
- A derived value has a point only where all its inputs have one at exactly the same time.
- Of two neighbor's points that are equally near, the earlier counts.
- `?version=` rates by an older recipe, but with today's readings, rulings and neighbor.
- Among a point's marks, each series' advisories come after its other marks, in order of id.

### Rulings
- A ruling's `value` has to be the point's value or one of its readings, and a withdrawal's has to be that of the ruling that it withdraws. A new ruling that names the fill gets 409, even if it's `bad`, or 404 where there's no point.
- A `good` or `suspect` ruling on a conflict has to name one of its values. Such a ruling on any point also holds its value against a conflicting one that arrives later. A `bad` ruling chooses no value.
- A ruling can make a point good though a check lacked data. That check still shows `not_enough_data`.
- A ruling that was made on a number before it became the fill is still listed and can be withdrawn, but settles no conflict. If the point has a real value, it's a ruling on another value.

### Advisories
- A null `series` or time is the same as leaving it out, so a withdrawal may send null times. But a revision refuses any `series`, even null or the one that it has.
- A request about an advisory gets 400 for a bad field before 404, and 404 before 409. A revision that changes nothing is still saved.
- `standing` also takes other usual spellings, such as `1`, `on` and `TRUE`. An empty one gets 400.

### Queries
- A query's names are case-sensitive, and an unknown one is refused even with no value. So is an empty name, as in `?=1`, whose 400 has no `field`.
- A cursor for keys, types, sensors, raw readings, rulings or advisories works only on the path that gave it, with any `from`, `to`, `standing` and `limit`, and even if its last item has gone. A series' cursor is a time, and any time will do.
