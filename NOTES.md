# Notes

## Open questions
None.

## Rules that must always hold
1. My flags come out the same whatever order, and in whatever bunches, the readings arrived.
2. A derived value is never rated better than its worst input, even by a technician.
3. A check that didn't have enough data never counts as passed.
4. A raw reading that was accepted is never changed or lost, by a new recipe or by anything else.
5. A technician's ruling is never changed or lost, and stands until a technician replaces it.
6. I get just the points of the quality that I asked for, and each that isn't good says what marked it.
7. Only data managers define recipes, only technicians rule, and a buoy posts only for its own sensors.
8. A ruling made on one value never makes another value's own flag better than its checks would.
9. A point that stands ruled suspect or bad is never served as better than that, whatever happens to the recipe.
10. No neighbor check passes or fails against a point that stands ruled bad or is under a standing `bad` advisory, or is derived from one.
11. A point that a standing advisory covers, or one derived from it, is never served as better than that verdict, and names that advisory, whatever the rulings, the recipe or the order of arrival.
12. An advisory changes no value and takes no mark from its own sensor's points. Once it's withdrawn, every series is as if it had never been issued.
13. Only technicians issue and revise advisories, and no revision is ever changed or lost.
14. Under a recipe that gives a channel a fill, no point of that channel has that value, and no check or formula uses it.
15. No one new version both drops a derived value that's marked down and adds another.
16. Under the latest recipe, a `bad` ruling that names one value never takes away a different value that a technician chose.

## Other rules
- A value has at most 6 decimal places and lies within ±10^12. Any other refuses its bunch, since rounding would alter a raw reading. So does a null or an unknown channel. A buoy leaves out a channel that it has no value for.
- Times are kept to the microsecond, in the years 0 to 9999. Further digits are dropped, and a leap second counts as the second after it, so two such readings can conflict. No reading is refused for being late or in the future.
- A derived value has a point only where all its inputs have one at exactly the same time. Its formula runs in floating point, and the result is rounded to 6 places.
- A check that needs a point with no value doesn't have enough data. It doesn't skip to the next point.
- A stuck check looks only backward, so it doesn't fail the first `count - 1` values of a flat run.
- Of two neighbor's points that are equally near, the earlier counts.
- A neighbor is another sensor of the same type, and needn't name this one in return. A sensor's buoy and neighbor can change, but not its type. Sensors and types are never deleted.
- A new version of a recipe keeps every channel and its unit. It may drop a derived value, whose rulings are still listed and apply again if it comes back. A derived value's name can't become a channel's. Saving an unchanged recipe adds no version.
- Bringing back a dropped derived value counts as adding one (rule 15), and a ruling or an advisory marks a value down even if it now covers no point. That 409 has `derived` as its `field`, and comes after any other refusal.
- A ruling is about one point that exists. If it sends a `value`, the point has to have that value. A withdrawal's `value` has to be that of the ruling that it withdraws.
- Ruling a conflict `good` or `suspect` takes one of its values, which the point then has. Such a ruling also holds its value against a conflicting one that arrives later. A `bad` ruling chooses no value.
- A ruling can make a point good though a check lacked data. That check still shows `not_enough_data`.
- A new recipe or neighbor applies to the whole history. `?version=` rates by an older recipe, with today's readings, rulings and neighbor.
- A second value for one time, other than the channel's fill, is a conflict, and never a correction, because letting the first or the last win would make flags depend on the order of arrival.
- Only a sensor's present buoy posts for it, and may do so for any time. Its old buoy gets 403, even for readings from before the move.
- A buoy has no quota. A check looks through its whole gap, however many readings that holds, on the sensor or its neighbor.
- A new version is compared with every earlier one, so a type with hundreds of versions near the size limit may be refused another, with 422.
- A query's names are case-sensitive, and an unknown one is refused even with no value. So is an empty name, as in `?=1`, whose 400 has no `field`.
- A cursor for keys, types, sensors, raw readings, rulings or advisories works only on the path that gave it, with any `from`, `to`, `standing` and `limit`, and even if its last item has gone. A series' cursor is a time, and any time will do.
- In an advisory, a null `series` or time is the same as leaving it out, so a withdrawal may send null times. A revision refuses any `series`, even null or the one that it has.
- A request about an advisory gets 400 for a bad field before 404, and 404 before 409. A revision that changes nothing is still saved.
- Among a point's marks, each series' advisories come after its other marks, in order of id.
- `standing` also takes other usual spellings, such as `1`, `on` and `TRUE`. An empty one gets 400.
- A fill is dropped from series, but it's still a raw reading (rule 4). So it's stored and listed, and counts in a bunch's `accepted` and toward its 10,000 values.
- Each version drops just its own fill. Once a fill is changed or removed, the old number is an ordinary value again, and can conflict.
- A ruling that was made on a number before it became the fill still stands, is listed and can be withdrawn, but settles no conflict. If the point has a real value, it's a ruling on another value, so a `suspect` or `bad` one still marks it (rule 9).
- A new ruling that names the fill as its `value` gets 409, even a `bad` one, or 404 where there's no point.
- A `fill` may be a number in quotes, as a reading's value may. A derived value refuses any `fill`, even null.
