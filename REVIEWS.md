# Reviews

## 2027-01-08, at 5c7b549

I found one slow case, and no wrong flag, lost data, panic or way round a role.

### Bug

**1. A series takes minutes to read if it has a long neighbor gap, and the neighbor's channels are out of step.**
- **Input.** A type has channels `x` and `y`, with no checks. It derives `d = x + y`, with one neighbor check (`max_difference` 1, `max_gap_seconds` 2678400, which is 31 days). Sensor `a` has x = 1 and y = 1 every minute for 90 days. So has its neighbor `b`, but it stamps each `y` one second after its `x`. Fetch `/sensors/a/series/d`, and follow `next` to the end.
- **Right answer.** 129,600 points, in seconds. They take 9 s if `b`'s times coincide, and one page looks through two of `b`'s three months in 1.4 s. README.md warns of millions of readings within one gap, and this has 89,280.
- **What it did.** It gave the 129,600 points in 136 s, at about a second for each of 130 pages. A gap of a week took 38 s, a day 12 s, and an hour 7 s.
- **Denser readings are worse.** With 30 days of ten-second readings, and `b`'s `x` and `y` taking turns to be the fill, the first 10 of 260 pages took 42 s. That would be about 18 minutes in all, against 14 s with a healthy neighbor. With 864,000 readings on `b`, `x` and `y` in turn, a page took 8 s, and 3 of 12 callers who asked for one point at once got 504.

### For the owner to decide

I saw each of these. None breaks a written rule, but each could hurt a user.
1. **Changing a fill brings the old one back as data.** A channel sends -999 three times, and after a firmware change -9999 three times. With just a spike check, `fill` -999 serves a -9999 as good, and `fill` -9999 serves a -999 as good. No version can drop both.
2. **A ruling on a fill condemns the real value.** Rule -999 bad, add `fill` -999, and post the real 10 for that time. The 10 is bad, and a sensor that has this one as its neighbor is unchecked there, until the ruling is withdrawn. That's one call for each point.
3. **One odd value refuses a whole bunch.** A null, 6.099999904632568 (a 32-bit float's 6.1), and the common fills 9.96921e36 and -9.99e-29 each get 400, and the last two can't be a `fill`. A buoy that only retries never delivers that bunch's good values.
4. **Some faulty values are served as good.** With a stuck `count` of 4, the first three 7s of 1, 2, 3, 7, 7, 7, 7 are good. With a spike `threshold` of 2, both 50s of 6, 50, 50, 6 are good, and the second stays so after the first is ruled bad.
5. **A buoy can blank its sensor's history.** A second value for an old time makes that point null and bad, even from before the sensor moved to that buoy. Revoking the key doesn't undo it, so after a stolen key or a reset clock each point needs a ruling. The old buoy's real late readings get 403.
6. **Ruling the wrong one of two values bad loses the right one.** Settle a conflict of 10 and 12 by ruling 10 good, and then rule 12 bad. Both get 201, and the point is null and bad again.
7. **A new neighbor erases old findings.** A point that was suspect against the old neighbor is just unchecked once the sensor has a newly deployed one.
8. **A retried advisory is issued twice,** so withdrawing one leaves the other. An `Idempotency-Key` header prevents that, but README.md doesn't mention it.
9. **A bunch may be at most 2 MiB,** which README.md doesn't say. 10,000 values of a channel with a 64-character name got 413 when their JSON was indented by four.

### What I tried

All of it was on the built server.
- **Ratings.** 2,852 random histories of fills, conflicts, rulings, advisories and changing recipes, against a separate model, under every version and with varied quality and page size. All 182,135 points agreed, with their `checks` and `ruling`, and so did every ruling's status.
- **Input.** 4,000 spellings of numbers, times at the edges of the calendar, odd formulas, repeated and misspelled fields and query names, and forged cursors.
- **Callers.** Strangers, each role and another buoy on the routes, repeats, and a key revoked in mid-request. Forty callers at once issued advisories, withdrew one, and saved recipes.
- **Storage.** Ten kills under load lost nothing that was accepted, and saved no half bunch. With each data file cut in half, it either refused to start or had all its readings and rulings. With 30 million readings stored, a bunch still took under 0.1 s.
- **Size.** Month-long runs of fills on a sensor and on its neighbor, three weeks of one fill a second, and 200 versions of a wide recipe.

## 2027-01-08, at d2f6916

This is a second review of the same code, which looks where the first didn't. I found one more slow case, on unusual input, and no wrong flag, lost data or panic.

### Bug

**1. A derived value with a stuck check takes minutes to read, if the sensor's own channels seldom coincide.** Unlike the bug above, it needs no neighbor and no long gap.
- **Input.** A type has channels `x` and `y`, with no checks. It derives `d = x + y`, with one stuck check (`count` 500, `max_gap_seconds` 43200). For 365 days from one instant, a sensor has an `x` every 60 s and a `y` every 60.1 s, so `d` has a point about every ten hours. Fetch the series `d`, and follow `next` to the end.
- **Right answer.** 875 points, in seconds. Without the check they take 9 s, and the check needs no points but those 875. README.md warns of millions of readings within one gap, and this has about 1,440.
- **What it did.** It gave the 875 points in 337 s, on 103 pages. With a `count` of 12 they took 30 s.
- **Other rates.** With `y` every 61 s and a gap of two hours, 8,617 points took 44 s, against 7 s. With 180 days of `x` every 10 s and `y` every 10.004 s, and a gap of eight hours, the last point alone took 17 s.

### For the owner to decide

I saw each of these. None breaks a written rule, but each could hurt a user.
1. **Renaming a derived value clears what technicians marked on it.** One point of `sal` is ruled bad, and another is under a `bad` advisory on `sal`. A manager renames it `salinity`, with the same formula. Both points are then good, with no marks, and nobody is warned.
2. **A retried ruling undoes a colleague's.** One technician rules an out-of-range 500 good, and another rules it bad. The first request is sent again, and gets 201, and the 500 is good.
3. **A ruling hides a conflict that comes later.** Rule 500 good, and then post 10 for that time. The point is 500 and good, and only the raw readings show the 10. A `suspect` ruling also keeps the 500.
4. **Directions are checked as plain numbers.** With a spike `threshold` of 30, the bearings 359, 1, 359, 180, 1 have their 180 served as good, and the 1 and 359 before it as suspect. A neighbor check fails 359 against 1. README.md doesn't warn of it.
5. **Sending readings again with rounded times hides spikes.** In 6, 6.1, 50, 6.2, 6, each stamped at .25 s, the 50 is suspect. Post them again in whole seconds, and every point is doubled, and both 50s are good.
6. **One download can mix two recipes.** A new version between two pages gave 283.15 K on the first, and 50 F on the second. Each page has its `unit` and `version`, but README.md doesn't say to send `version` along with a cursor.
7. **A write replaces all that was there, without warning.** A recipe or a sensor is overwritten despite `If-Match` or `If-None-Match`, so one manager can undo another's edit. Moving a sensor without sending its `neighbor` clears that, and no route shows what it was. Revising an advisory without its `to` makes it endless.
8. **Floating point shows at a formula's edges.** `sqrt(x - y^2)` is null and bad for 1.21 and 1.1, where on paper it's 0. `mod(y, 0.1)` is 0.1 and good for 0.3.
9. **`/healthz` says `ok` while no reading can be saved,** as when files can't grow (507) or the data folder has been moved (503).
10. **README.md says nothing of backups.** With one bit flipped in a data file, the server started, and a list of 400,000 raw readings stopped with 500 `damaged` after 118,000.

### What I tried

All of it was on the built server.
- **Upgrades.** Data from the builds of 12ecdf6 and 8f75a6d, stopped or killed, gave the same answers under this one. Once a recipe had a fill, both older builds refused the data and left it usable.
- **Storage.** Flipped bits, missing files, a linked folder, a second server on one folder, a folder replaced or deleted while in use, and failing writes. It either answered rightly or refused, except that it starts empty, as a new server would, once its whole folder is gone.
- **Formulas.** Every function in README.md against Python's, on 5,000 inputs each. They agreed, but for 24 results of `degrees`, where those that I looked at were over 10^9 and differed in the sixth place. Also chains of 32 very long or deep formulas.
- **Input.** 100,000 mutated bodies on the routes that take one, with no 5xx. Control characters, lone surrogates and bad UTF-8 in reasons, units and formulas, numbers of two million digits, gzip, and idempotency keys.
- **Load.** 200 buoys each posted 10,000 values at once, beside 60 readers, and all were answered within 9 s. With 256 MB of memory many were turned away, and after a kill the counts of readings matched the bunches that got 200.
- **Size.** 20,000 advisories on a sensor, a neighbor with only fills, channels at mixed rates, and a year of wide recipes. A sum of 8 channels, each with all four checks, took 14 s. One of 64, with stuck counts of 500, gave 8,150 of its 52,560 points in 45 s.
