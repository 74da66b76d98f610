# Notes

## Open questions
- **What is a city that needed no warning and got none?** The spec's outcomes don't cover it, yet every city must have one. It gets a sixth, `quiet`.
- **What makes a warning adequate?** Here, its forecast for the city reaches the alert threshold. The criteria may also limit how far it understates strong shaking.
- **Does a later, lower revision take a warning back?** Here it doesn't, since the sirens have sounded. There are no cancellations.
- **Does a warning for one earthquake count for another, seconds later?** Here it doesn't, so the second can be missed though people had already taken cover.
- **Is an alert that matches no earthquake a false alarm?** It has no shaking data, so it's listed apart, and the cities that it warned are unverified.
- **When would a warning that was never sent have arrived?** A lower threshold needs an answer. Here it takes the city's usual delivery delay, and the result is marked as an estimate.

## Rules that must always hold
1. A revision issued after strong shaking began never counts as timely.
2. Each city has exactly one outcome per earthquake, so its population is counted once.
3. A city without shaking data is marked unverified, and never scored as a false alarm.
4. A city that got an adequate warning in time is graded timely, by the first one that it received.
5. A revision counts for at most one earthquake, and never for one that hadn't begun.
6. Detection and delivery delays add up to the city's whole wait, and neither is blamed for the other.
7. Trying the threshold that was really used changes nothing, and a lower one never takes a timely warning away.
