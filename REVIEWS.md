# Reviews

## 2027-01-09, at cddc7f6
**No bug found.** I tried these on the built command:
- 5,000 random archives against a model written for this review, with close earthquakes, ties, lost deliveries, missing onsets and blind zones. It agreed on every city's row in `report`, the outcomes in `explain`, the changes and outcome totals in `what-if`, and every table in `verdict`.
- 185 odd files: line endings, encodings, stray quotes, short rows, repeated rows and headings, odd names, and numbers and dates at their limits. Each was read rightly or refused. A `blind_zone_seconds` of -0.0000001 is read as 0, which does no harm.
- Links, one archive inside another, a full disk and files cut short. A file that's cut after a row, or inside its last number, is read as if it were whole.
- 200,000 earthquakes, 10,000 unmatched alerts, and 2,000 earthquakes in 2,500 cities. No command took over 6 seconds. README.md's library example also compiles and runs.

### For the owner to decide
Each of these follows a rule in README.md or NOTES.md, but could mislead someone. The worst is first. They use the example's criteria and one city, with times in seconds from the first origin.

1. **A doubtful match can decide the verdict, and `verdict` doesn't say so.** A foreshock at 0 shakes the city weakly. The main shock at 10, 22 km away, shakes it strongly from 22. A/1 describes the foreshock exactly, and arrives at 12. A/2 describes the main shock, and is issued at 24, after the shaking began. Both count for the main shock, so the verdict is `met`, with 100.0% in time at both ends of the range. Give A/2 an alert of its own, and it's `failed`, with 0.0%. Only `report` and `explain` print the "Check". Should `verdict` mention such revisions?
2. **A silent station can leave a certain false alarm.** A warned city has one station at 3, and another listed with an empty intensity. It's `unnecessary` with no "Check", and false alarms are `failed`, from 100.0% to 100.0%. Should the range allow for a station that's listed as silent?
3. **Alerts for no earthquake can lift a `failed`.** A city that's missed in the only earthquake gives `failed`. Add four unmatched alerts that reach it, and the highest share in time is 80.0%, so the verdict is `undecided`. Should they count toward that share?
4. **One lost warning makes `what-if` sure that no earlier one would have arrived.** A/1 forecasts 4.2 at 6, and isn't sent. Strong shaking begins at 30. A/2 forecasts 6 at 60, and is lost. `what-if 4` prints "No outcome changes", with nothing marked as estimated, though A/1 would have been timely had it arrived. Should that be marked?
5. **With any blind zone, a missing onset can lift a `failed`.** This is the open question in NOTES.md. A city shakes at 7, with no onset and no alert. A zone of 0 gives `failed`, and a zone of 0.001 gives `undecided`. A zone of 11 gives `undecided` even if another of its stations has an onset of 80.
6. **A verdict can wait for an onset that can't change it.** With a zone of 15, a warning arrives at 7. One strong station's onset is 13, and another has none. The lowest share in time is 0.0%, and the verdict is `undecided`. Yet any onset would leave the city timely or excused, and give `met`. Should the lowest share leave it out?
7. **A weak station's onset isn't always ignored.** A row with an intensity of 3 and an onset of -1 has the whole folder refused, with "strong shaking began before the earthquake did". NOTES.md says that a weaker row's onset is ignored, and README.md that no city shakes before its earthquake. Which should win?
