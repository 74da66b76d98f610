# Notes

## Open questions
None.

## Rules that must always hold
1. A revision issued after strong shaking began never counts as timely. A city that got an adequate warning in time is graded timely, by the first one that it received.
2. Each city has exactly one outcome per earthquake, so its population is counted once. Spacing or invisible characters never make one city two.
3. A city without shaking data is marked unverified, and never scored as a false alarm.
4. A revision counts for at most one earthquake, and never for one that hadn't begun. One that fits nothing counts for an earthquake exactly when one of its alert's revisions that fits is filed there, and is the nearest in time of issue of those within 120 seconds whose earthquake had begun. A tie goes to the lower number.
5. Detection and delivery delays add up to the city's whole wait, and neither is blamed for the other. So delivery is never blamed alone when even instant delivery would have been too late.
6. Trying the threshold that was really used changes nothing, in `what-if` or in `verdict`, and a lower one never takes a timely warning away.
7. The commands agree. `explain` gives a city the report's outcome and doubts. `verdict`'s totals are the sums of the report's, with every late or missed city under exactly one cause, and it counts exactly the revisions that the report doubts.
8. Supplying shaking for a city that had none, or a strong station's missing onset, never overturns a `met` or a `failed`, and never widens the range from lowest to highest.
9. A blind zone only excuses. It changes no outcome, cause or share of false alarms, and a wider one never makes a share in time worse. Without one, nobody is excused and there's no "Excused" table.
10. Every row of an accepted file is read.
11. No verdict is given when its totals count no city.

## Other rules
These are the ones that neither SPEC.md nor README.md gives.

### Grading
- A warning that arrives just as strong shaking begins is late, even if the criteria ask for no lead.
- Of two adequate warnings that arrive together, the one issued first gets the credit.
- A later, lower revision doesn't take a warning back, since the sirens have sounded. There are no cancellations.
- A warning counts only for its own earthquake, so a second one can be missed though people had already taken cover.
- Where a strong station has no onset, the city's outcome and cause go by the onsets that are known. If none is, a city that received no adequate warning is still missed, and a lost warning's cause is just "not delivered".

### Matching
- A revision fits an earthquake that had begun when it was issued, and is within both match limits. The best fit has the least sum of the two errors, each as a share of its limit. A tie goes to the earlier earthquake, and then to the first by id.
- An alert is about the best fit of its highest-numbered revision that fits any earthquake. Another revision goes to its own best fit only if it doesn't fit that one. So one that describes a foreshock exactly can count for the main shock, with its "Check".
- An alert that matches no earthquake isn't a false alarm. The report lists its revisions apart.
- An earthquake that's listed under two ids counts twice.

### `report` and `explain`
- Earthquakes are listed by origin and then id. Revisions, matched or not, are listed by time of issue, then alert, then number.
- An earthquake's "Check" lines are for its revisions first, and then for its cities, in the order of cities.csv.
- `explain` judges each revision alone, so its cause goes by its own time of issue. It lists an unmatched one even if its forecast for the city is below the threshold, or it never arrived.

### Other thresholds
- Under a lower threshold, a warning that was never sent takes the city's usual delivery delay. That is the median of its recorded ones, including those of unmatched revisions, or the slower of the middle two. A warning that was lost stays lost.
- `what-if` marks an outcome as estimated if it would differ had the unsent warnings arrived sooner, later or never. The row of unmatched alerts is marked if it counts an assumed delivery.
- A threshold that's given to `verdict` twice gets two rows.

### `verdict`
- A city in which a strong station has no onset still has shaking data. If it's timely, it counts against the lowest share in time, even if its known onset is inside the blind zone. So does one that would be timely under another threshold, though the report has no "Check" for it.
- The line that counts the doubtful revisions is left out if there are none. It counts neither unmatched revisions nor cities' "Check" lines.
- A quiet city, a city of no people, or one that only an unmatched alert warned, is something to judge, so an archive in which every city is quiet is `met`. A city that only a lower threshold would have warned isn't.
- A missing target is reported ahead of there being nothing to judge. If both targets are missing, both are named.

### The input
- Every CSV file is UTF-8 and needs its header. Extra columns are ignored, but a repeated heading or an unknown criterion is refused. So is a link to a file outside the folder.
- A row of shaking with an empty intensity is no data. A weak station's onset is ignored, except that one before the origin is refused.
- Only shaking and deliveries may be repeated. Any other repeated row is refused.
- The invisible characters are Unicode's default-ignorable ones. They aren't spaces, so two words with only one of those between them are one word. A city is printed as it's listed.
- A name with nothing but white space and invisible characters is refused as blank, or by `explain` as a city that isn't listed.
- A line break in a cell is a CR or an LF. Unicode's other line separators end no row, and are allowed. A line break is reported ahead of any bad value in the same file.
- An optional criterion that's `null` is missing. A target or `max_underestimate` may be in quotes or end in zeros.
- An intensity has at most nine decimal places, and a city at most 4,294,967,295 people. Times are cut to the microsecond.
