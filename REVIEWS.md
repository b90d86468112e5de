# Reviews

## 2027-01-08, at 5c7b549

I found one slow case, and no wrong flag, lost data, panic or way round a role.

### Bug

**1. A series takes minutes to read if it has a long neighbor gap, and the neighbor's channels are out of step.**
- **Input.** A type has channels `x` and `y`, with no checks. It derives `d = x + y`, with one neighbor check (`max_difference` 1, `max_gap_seconds` 2678400, which is 31 days). Sensor `a` has x = 1 and y = 1 every minute for 90 days. So has its neighbor `b`, but it stamps each `y` one second after its `x`. Fetch `/sensors/a/series/d`, and follow `next` to the end.
- **Right answer.** 129,600 points, in seconds. They take 9 s if `b`'s times coincide, and one page looks through two of `b`'s three months in 1.4 s. README.md warns of millions of readings within one gap, and this has 89,280.
- **What it did.** It gave the 129,600 points in 136 s, at about a second for each of 130 pages. A gap of a week took 38 s, a day 12 s, and an hour 7 s.
- **Denser readings are worse.** With 30 days of ten-second readings, and `b`'s `x` and `y` taking turns to be the fill, the first 10 of 260 pages took 42 s. That would be about 18 minutes in all, against 14 s with a healthy neighbor. With 864,000 readings on `b`, `x` and `y` in turn, a page took 8 s, and 3 of 12 callers who asked for one point at once got 504.

### For the owner to decide

I saw each of these. None breaks a written rule, but each could hurt a user.
1. **Changing a fill brings the old one back as data.** A channel sends -999 three times, and after a firmware change -9999 three times. With just a spike check, `fill` -999 serves a -9999 as good, and `fill` -9999 serves a -999 as good. No version can drop both.
2. **A ruling on a fill condemns the real value.** Rule -999 bad, add `fill` -999, and post the real 10 for that time. The 10 is bad, and a sensor that has this one as its neighbor is unchecked there, until the ruling is withdrawn. That's one call for each point.
3. **One odd value refuses a whole bunch.** A null, 6.099999904632568 (a 32-bit float's 6.1), and the common fills 9.96921e36 and -9.99e-29 each get 400, and the last two can't be a `fill`. A buoy that only retries never delivers that bunch's good values.
4. **Some faulty values are served as good.** With a stuck `count` of 4, the first three 7s of 1, 2, 3, 7, 7, 7, 7 are good. With a spike `threshold` of 2, both 50s of 6, 50, 50, 6 are good, and the second stays so after the first is ruled bad.
5. **A buoy can blank its sensor's history.** A second value for an old time makes that point null and bad, even from before the sensor moved to that buoy. Revoking the key doesn't undo it, so after a stolen key or a reset clock each point needs a ruling. The old buoy's real late readings get 403.
6. **Ruling the wrong one of two values bad loses the right one.** Settle a conflict of 10 and 12 by ruling 10 good, and then rule 12 bad. Both get 201, and the point is null and bad again.
7. **A new neighbor erases old findings.** A point that was suspect against the old neighbor is just unchecked once the sensor has a newly deployed one.
8. **A retried advisory is issued twice,** so withdrawing one leaves the other. An `Idempotency-Key` header prevents that, but README.md doesn't mention it.
9. **A bunch may be at most 2 MiB,** which README.md doesn't say. 10,000 values of a channel with a 64-character name got 413 when their JSON was indented by four.

### What I tried

All of it was on the built server.
- **Ratings.** 2,852 random histories of fills, conflicts, rulings, advisories and changing recipes, against a separate model, under every version and with varied quality and page size. All 182,135 points agreed, with their `checks` and `ruling`, and so did every ruling's status.
- **Input.** 4,000 spellings of numbers, times at the edges of the calendar, odd formulas, repeated and misspelled fields and query names, and forged cursors.
- **Callers.** Strangers, each role and another buoy on the routes, repeats, and a key revoked in mid-request. Forty callers at once issued advisories, withdrew one, and saved recipes.
- **Storage.** Ten kills under load lost nothing that was accepted, and saved no half bunch. With each data file cut in half, it either refused to start or had all its readings and rulings. With 30 million readings stored, a bunch still took under 0.1 s.
- **Size.** Month-long runs of fills on a sensor and on its neighbor, three weeks of one fill a second, and 200 versions of a wide recipe.
