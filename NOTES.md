# Notes

## Rules that must always hold
1. My flags come out the same whatever order, and in whatever bunches, the readings arrived.
2. A derived value is never rated better than its worst input, even by a technician.
3. A check that didn't have enough data never counts as passed.
4. A raw reading that was accepted is never changed or lost, by a new recipe or by anything else.
5. A technician's ruling is never changed or lost, and stands until a technician replaces it.
6. I get just the points of the quality that I asked for, and each that isn't good says what marked it.
7. Only data managers define recipes, only technicians rule, and a buoy posts only for its own sensors.
