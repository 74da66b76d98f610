# Reviews

Nothing below is still open. The slow catalog and cases 1, 8 and 11 are fixed, and the owner has settled the other cases as built.

## 2027-01-09, at cddc7f6
**No bug found.** I tried these on the built command:
- 5,000 random archives against a model written for this review, with close earthquakes, ties, lost deliveries, missing onsets and blind zones. It agreed on every city's row in `report`, the outcomes in `explain`, the changes and outcome totals in `what-if`, and every table in `verdict`.
- 185 odd files: line endings, encodings, stray quotes, short rows, repeated rows and headings, odd names, and numbers and dates at their limits. Each was read rightly or refused. A `blind_zone_seconds` of -0.0000001 is read as 0, which does no harm.
- Links, one archive inside another, a full disk and files cut short. A file that's cut after a row, or inside its last number, is read as if it were whole.
- 200,000 earthquakes, 10,000 unmatched alerts, and 2,000 earthquakes in 2,500 cities. No command took over 6 seconds. README.md's library example also compiles and runs.

### For the owner to decide
Each of these follows a rule in README.md or NOTES.md, but could mislead someone. The worst is first. They use the example's criteria and one city, with times in seconds from the first origin.

1. **A doubtful match can decide the verdict, and `verdict` doesn't say so.** A foreshock at 0 shakes the city weakly. The main shock at 10, 22 km away, shakes it strongly from 22. A/1 describes the foreshock exactly, and arrives at 12. A/2 describes the main shock, and is issued at 24, after the shaking began. Both count for the main shock, so the verdict is `met`, with 100.0% in time at both ends of the range. Give A/2 an alert of its own, and it's `failed`, with 0.0%. Only `report` and `explain` print the "Check". Should `verdict` mention such revisions?
2. **A silent station can leave a certain false alarm.** A warned city has one station at 3, and another listed with an empty intensity. It's `unnecessary` with no "Check", and false alarms are `failed`, from 100.0% to 100.0%. Should the range allow for a station that's listed as silent?
3. **Alerts for no earthquake can lift a `failed`.** A city that's missed in the only earthquake gives `failed`. Add four unmatched alerts that reach it, and the highest share in time is 80.0%, so the verdict is `undecided`. Should they count toward that share?
4. **One lost warning makes `what-if` sure that no earlier one would have arrived.** A/1 forecasts 4.2 at 6, and isn't sent. Strong shaking begins at 30. A/2 forecasts 6 at 60, and is lost. `what-if 4` prints "No outcome changes", with nothing marked as estimated, though A/1 would have been timely had it arrived. Should that be marked?
5. **With any blind zone, a missing onset can lift a `failed`.** This is the open question in NOTES.md. A city shakes at 7, with no onset and no alert. A zone of 0 gives `failed`, and a zone of 0.001 gives `undecided`. A zone of 11 gives `undecided` even if another of its stations has an onset of 80.
6. **A verdict can wait for an onset that can't change it.** With a zone of 15, a warning arrives at 7. One strong station's onset is 13, and another has none. The lowest share in time is 0.0%, and the verdict is `undecided`. Yet any onset would leave the city timely or excused, and give `met`. Should the lowest share leave it out?
7. **A weak station's onset isn't always ignored.** A row with an intensity of 3 and an onset of -1 has the whole folder refused, with "strong shaking began before the earthquake did". NOTES.md says that a weaker row's onset is ignored, and README.md that no city shakes before its earthquake. Which should win?

## 2027-01-09, at d248a01
**One bug, of speed. No wrong answer found.** I looked where the review above didn't:
- 6,000 random archives against a new model of what that one left out: all of `explain`, the "Check" lines, the unmatched revisions, and `what-if`'s row of unmatched alerts. It agreed on each. Half of the archives lie around the date line.
- The same archives with rows and columns shuffled, shaking and deliveries repeated, mixed time zones and respelled cities. No command's output changed.
- More data and a wider blind zone on `verdict`'s rows for cities and thresholds, which aren't proved. More data overturned no `met` or `failed`, and a wider zone made no row worse.
- Odd arguments and folder names, extreme criteria, leap seconds, the years 0 and 9999, a named pipe, a report fed back in, and a library caller that carries on after a refused row. Nothing panicked.
- Archives that are large in two ways at once, which found the bug and case 13.

### The bug: a long catalog with many revisions takes minutes
**Input.** The example's criteria, and three cities. The catalog has 300,000 earthquakes, 1,000 seconds apart at one place, which is like ten years of a national catalog that includes the small ones. Every 30th has an alert of 20 revisions, issued 6 to 25 seconds after the origin, each with the exact origin and place. One city has a forecast from each revision, a delivery of the first, and shaking at 30 seconds. That's 200,000 revisions, and 28 MB in all.

**Right answer.** The same output in a few seconds. No revision is near more than one earthquake, and README.md sets no limit on the catalog. `verdict` takes 0.4 seconds on this catalog with no alerts, and 2.9 on these alerts with only their own 10,000 earthquakes.

**What it did.** `verdict` took 124 seconds, and `explain` for one city 127. With 100,000 earthquakes and as many revisions as before, each of the four commands took over 36. It takes an archive far larger than the 5,000-line year that the owner has described: 30,000 earthquakes with 30,000 revisions take under 2 seconds.

### For the owner to decide
These carry on from the seven above, and none breaks a written rule. The worst is first. Unless it says otherwise, each starts from the example's criteria and one city, with a warning that's issued at 6 and arrives at 8, and strong shaking at 30. That gives `met`.

8. **Ditto marks in an extra column drop rows without a word.** Add a second city like the first, and a column of notes to deliveries.csv, with a lone `"` in both rows. That's valid CSV for one cell of two lines, so the second delivery is lost. Its city is `missed`, as "not delivered". In shaking.csv, the rows after one such mark are lost up to the next. Should a cell with a line break be refused?
9. **A late city's blame can rest on a missing onset, with no "Check".** The warning arrives at 28, and a second strong station has no onset. The cause is "slow delivery". Supply that onset as 9, and it's "slow detection". The owner asked that only timely cities get a "Check". Should one whose cause could change get one too?
10. **An earthquake that's listed under two ids counts twice,** as when two catalogs are merged. With its shaking under both, the city is timely for one and missed for the other, as "no forecast". The verdict is `failed`, at 50.0%, and doesn't show the report's "Check". Should two earthquakes with the same origin and place be refused?
11. **An archive with no earthquakes and no alerts gets `Verdict: met`.** Every share is out of nobody, so an export that has only its cities and the other files' headers passes. Should the first line say that there was nothing to judge?
12. **An earthquake that nobody felt can hold back a `met`.** List one a day later and 2,400 km away, with no alert and no shaking. The city is unverified for it, so the lowest share in time is 50.0%, and the verdict is `undecided`. Should README.md say which earthquakes belong in the catalog?
13. **`verdict` needs far more memory than `what-if`.** With 2,500 cities and 30,000 earthquakes, of which 100 have any alert or shaking, `verdict` with one threshold took 8.5 GB and 24 seconds. `what-if` took 186 MB and 5 seconds. Is an archive of that size to be supported?
