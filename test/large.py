#!/usr/bin/env python3
# Runs each command on a national archive: 2,500 municipalities, and 100 earthquakes that come in
# pairs 10 s apart. Each alert has 4 revisions, so there are a million forecasts.
import json
import os
import shutil
import subprocess
from datetime import datetime, timedelta, timezone
from pathlib import Path

CITIES, QUAKES, REVISIONS = range(2500), range(100), range(4)
START = datetime(2026, 1, 1, tzinfo=timezone.utc)


def at(quake, seconds):
    return (START + timedelta(days=quake // 2, seconds=quake % 2 * 10 + seconds)).isoformat()


def write(name, header, rows):
    Path(f"{name}.csv").write_text("\n".join([header, *rows]))


def run(*arguments):
    output = subprocess.check_output([os.environ["PROGRAM"], *arguments], text=True)
    return [" ".join(line.split()) for line in output.splitlines()]


# Revision 2 is the first warning, and arrives at 14 s. Odd cities shake at 60 s, even ones at 0 s.
shutil.copy(Path(__file__).parent / "../example/criteria.json", ".")
write("cities", "city,population", (f"c{c},1000" for c in CITIES))
write("earthquakes", "earthquake,origin,latitude,longitude",
      (f"e{q},{at(q, 0)},16,-99" for q in QUAKES))
write("revisions", "alert,revision,issued,origin,latitude,longitude",
      (f"a{q},{r},{at(q, 11 + r)},{at(q, 1)},16,-99" for q in QUAKES for r in REVISIONS))
write("forecasts", "alert,revision,city,intensity",
      (f"a{q},{r},c{c},{3 + r}" for q in QUAKES for r in REVISIONS for c in CITIES))
write("deliveries", "alert,revision,city,delivered",
      (f"a{q},{r},c{c},{at(q, 12 + r)}" for q in QUAKES for r in REVISIONS[2:] for c in CITIES))
write("shaking", "earthquake,city,intensity,onset",
      (f"e{q},c{c},6,{at(q, c % 2 * 60)}" for q in QUAKES for c in CITIES))

report = run("report", ".")
assert report.count("timely 1,250 1,250,000") == 100
assert report.count("late 1,250 1,250,000") == 100
assert sum(line.startswith("Outcome: timely.") for line in run("explain", ".", "c1")) == 100
assert "missed 0 250,000 0 250,000,000" in run("what-if", ".", "7")

verdict = run("verdict", ".", "7")
assert "in time at least 80.0% 50.0% 50.0% 50.0% failed" in verdict
assert "slow detection 125,000 125,000,000" in verdict
assert "c2499 100 0 0 0 0 0 0 100.0% 0.0% met" in verdict
assert verdict[-1] == "7 0.0% - failed"

# A blind zone excuses the even cities, whether they're late or, under a threshold of 7, missed.
criteria = json.loads(Path("criteria.json").read_text())
Path("criteria.json").write_text(json.dumps({**criteria, "blind_zone_seconds": 11}))
verdict = run("verdict", ".", "7")
assert "in time at least 80.0% 100.0% 100.0% 100.0% met" in verdict
assert "slow detection 125,000 125,000,000" in verdict
assert "blind zone 125,000 125,000,000" in verdict
assert "c2498 0 100 0 0 0 0 0 - 0.0% met" in verdict
assert verdict[-1] == "7 0.0% - failed"

# One alert has 200,000 revisions in 200 s, and every other one fits nothing and has to follow.
write("revisions", "alert,revision,issued,origin,latitude,longitude",
      (f"a,{r},{at(0, r / 1000)},{at(0, 0)},{16 + r % 2 * 9},-99" for r in range(200_000)))
write("forecasts", "alert,revision,city,intensity", [])
write("deliveries", "alert,revision,city,delivered", [])
report = run("report", ".")
assert sum(line.endswith("follows its alert.") for line in report) == 100_000

# The others fit both of the first two earthquakes, once the second has begun.
assert sum(line.endswith("its estimate fits e0 and e1.") for line in report) == 95_000
assert run("verdict", ".")[1].startswith("Check the report: 195,000 revisions may be")
