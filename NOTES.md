# Notes

## Open questions
None.

## Rules that must always hold
1. A revision issued after strong shaking began never counts as timely.
2. Each city has exactly one outcome per earthquake, so its population is counted once.
3. A city without shaking data is marked unverified, and never scored as a false alarm.
4. A city that got an adequate warning in time is graded timely, by the first one that it received.
5. A revision counts for at most one earthquake, and never for one that hadn't begun.
6. Detection and delivery delays add up to the city's whole wait, and neither is blamed for the other.
7. Trying the threshold that was really used changes nothing, and a lower one never takes a timely warning away.
8. A revision that fits nothing counts for an earthquake exactly when one of its alert's revisions that fits is filed there, and is the nearest in time of issue of those within 120 seconds whose earthquake had begun. A tie goes to the lower number.
9. Delivery is never blamed alone when even instant delivery would have been too late.
10. `report` and `explain` agree on a city's outcome and on its doubts.
11. Supplying shaking for a city that had none, or a strong station's missing onset, never overturns a `met` or a `failed`, and never widens the range from lowest to highest.
12. `verdict`'s totals are the sums of the report's, and every late or missed city is under exactly one cause.
13. In `verdict`, the real threshold's row repeats the network's recorded shares and verdict.
14. Without `blind_zone_seconds`, nobody is excused, and there's no "Excused" table.
15. The blind zone changes no outcome, no cause and no share of false alarms.
16. A wider blind zone never makes a share in time worse.
17. `verdict` counts exactly the revisions that the report doubts.
18. Every row of an accepted file is read.
19. Spacing or invisible characters never make one city two.
20. No verdict is given when its totals count no city.

## Other rules
- A warning is adequate if its forecast for the city reaches the alert threshold, and understates strong shaking by no more than the criteria allow.
- A city that needed no warning and got none is `quiet`, so that every city has an outcome.
- A later, lower revision doesn't take a warning back, since the sirens have sounded. There are no cancellations.
- A warning counts only for its own earthquake, so a second one can be missed though people had already taken cover.
- An alert that matches no earthquake isn't a false alarm. It's listed apart, and the cities that it warned are unverified.
- A warning that arrives just as strong shaking begins is late, even if the criteria ask for no lead.
- A forecast below the threshold is no warning, even if it was delivered.
- A city that shook strongly and received no adequate warning is missed, even if its onset is unknown.
- Of two adequate warnings that arrive together, the one issued first gets the credit.
- If a missed city's onset is unknown, a lost warning's cause is just "not delivered". In `explain`, each revision's cause goes by its own time of issue.
- When a warning is lost and a later one arrives, the wait between them counts as delivery.
- A revision fits an earthquake that had begun when it was issued, and is within both match limits. The best fit has the least sum of the two errors, each as a share of its limit. A tie goes to the earlier earthquake, and then to the first by id.
- An alert is about the best fit of its highest-numbered revision that fits any earthquake. Another revision goes to its own best fit only if it doesn't fit that one. So one that describes a foreshock exactly can count for the main shock, with its "Check".
- An earthquake's "Check" lines are for its revisions first, and then for its cities, in the order of cities.csv. Only a timely city gets one, and never for a weak station or a row with no intensity.
- A late city's cause goes by the known onsets, with no "Check" if one is missing.
- Every earthquake in the catalog counts, however distant, so a city with no shaking data for it is unverified. One that's listed under two ids counts twice.
- Earthquakes are listed by origin and then id. Revisions, matched or not, are listed by time of issue, then alert, then number.
- `explain` lists an unmatched revision if it has any forecast for the city, even one below the threshold or one that never arrived.
- Under a lower threshold, a warning that was never sent takes the city's usual delivery delay. That is the median of its recorded ones, including those of unmatched revisions, or the slower of the middle two.
- Under another threshold, a lost warning stays lost. If a city was due a warning for an earthquake and nothing reached it, no delivery is assumed.
- `what-if` marks an outcome as estimated if it would differ had the unsent warnings arrived sooner, later or never, and then lists it even if it's unchanged. The row of unmatched alerts is marked if it counts an assumed delivery.
- In `verdict`, a city is warned if any forecast at or above the threshold reached it. So one that's missed for an inadequate warning is still warned, and one that shook strongly with no onset has shaking data.
- A share out of nobody satisfies its target, so in a range it stands for 100% in time, or for no false alarms.
- Under another threshold, a city that would be timely is left out of the lowest share in time if a strong station has no onset, even if the report has no "Check" for it.
- A timely city with a missing onset counts against the lowest share in time, even if its known onset is inside the blind zone.
- A missing onset may hold back a `failed`, when the blind zone is above 0. Only the highest share in time leaves that city out: the recorded and lowest shares count it, and the "Excused" table doesn't.
- A `blind_zone_seconds` of `null` is missing, as any optional criterion's is.
- `verdict` marks every threshold below the real one as estimated, even if no delivery was assumed. A threshold that's given twice gets two rows.
- A target is read as `max_underestimate` is, so it may be in quotes or end in zeros, and `null` is missing. If both are missing, `verdict` names both.
- A city of no people, or one that only an unmatched alert warned, is something to judge. One that only a lower threshold would have warned isn't. A missing target is reported first.
- Several rows of shaking for a city give their highest intensity, and the earliest onset of those that shook strongly. A weaker row's onset is otherwise ignored, but an onset before the origin is refused, even for a weak station. Several deliveries of a revision give the earliest. Any other repeated row is refused.
- A row of shaking with an empty intensity is no data.
- A row with an empty intensity or delivery time still needs its city, and its earthquake or revision, to be listed.
- An invisible character isn't a space, so two words with only one of those between them are one word. A blank name for `explain` is refused as a city that isn't listed.
- Every CSV file is UTF-8 and needs its header. Extra columns are ignored, but a repeated heading or an unknown criterion is refused. So is a link to a file outside the folder.
- A line break in a cell is a CR or an LF. Unicode's other line separators end no row, and are allowed. A line break is reported ahead of any bad value in the same file.
- An intensity has at most nine decimal places, and a city at most 4,294,967,295 people. Times are cut to the microsecond.
