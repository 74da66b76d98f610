#!/usr/bin/env python3
# Runs the commands on a long catalog, of earthquakes at one place that are 1,000 s apart.
import os
import shutil
import subprocess
from datetime import datetime, timedelta, timezone
from pathlib import Path

START = datetime(2026, 1, 1, tzinfo=timezone.utc)


def at(quake, seconds):
    return (START + timedelta(seconds=quake * 1000 + seconds)).isoformat()


def write(name, header, rows):
    Path(f"{name}.csv").write_text("\n".join([header, *rows]))


def write_catalog(quakes):
    write("earthquakes", "earthquake,origin,latitude,longitude",
          (f"e{q},{at(q, 0)},16,-99" for q in quakes))


def write_revisions(rows):
    write("revisions", "alert,revision,issued,origin,latitude,longitude", rows)


def run(*arguments):
    return subprocess.check_output([os.environ["PROGRAM"], *arguments], text=True, timeout=30)


shutil.copy(Path(__file__).parent / "../example/criteria.json", ".")
write("cities", "city,population", ["a,1000", "b,1000", "c,1000"])

# Of 300,000 earthquakes, every 30th has an alert of 20 revisions.
alerted = range(0, 300_000, 30)
write_catalog(range(300_000))
write_revisions(f"a{q},{r},{at(q, 6 + r)},{at(q, 0)},16,-99" for q in alerted for r in range(20))
write("forecasts", "alert,revision,city,intensity",
      (f"a{q},{r},a,6" for q in alerted for r in range(20)))
write("deliveries", "alert,revision,city,delivered", (f"a{q},0,a,{at(q, 8)}" for q in alerted))
write("shaking", "earthquake,city,intensity,onset", (f"e{q},a,6,{at(q, 30)}" for q in alerted))

verdict = [" ".join(line.split()) for line in run("verdict", ".").splitlines()]
assert verdict[:2] == ["Verdict: undecided", ""]
assert "timely 10,000 10,000,000" in verdict
assert "unverified 890,000 890,000,000" in verdict
assert run("report", ".").count("timely      a") == 10_000
assert run("explain", ".", "a").count("Outcome: timely.") == 10_000
assert run("what-if", ".", "7").count("timely  missed") == 10_000


def cpu_seconds(command):
    before = os.times().children_user
    run(*command)
    return os.times().children_user - before


# However revisions are filed, a catalog's length adds to their time, and doesn't multiply it.
# These come from all over the catalog, 50,000 of each kind.
spread = range(0, 300_000, 6)
revisions = [
    *(f"fits{q},0,{at(q, 6)},{at(q, 0)},16,-99" for q in spread),
    *(f"fits{q},1,{at(q, 7)},{at(q, 0)},25,-99" for q in spread),  # This has to follow.
    *(f"unmatched{q},0,{at(q, 506)},{at(q, 500)},16,-99" for q in spread),
    *(f"endless,{q},{at(q, 6)},{at(q, 0)},16,-99" for q in spread),
]
write("forecasts", "alert,revision,city,intensity", [])
write("deliveries", "alert,revision,city,delivered", [])
write("shaking", "earthquake,city,intensity,onset", [])


def time_commands(quakes, revisions):
    write_catalog(quakes)
    write_revisions(revisions)
    commands = [("verdict", "."), ("report", "."), ("explain", ".", "a"), ("what-if", ".", "4")]
    return {command: cpu_seconds(command) for command in commands}


latest_first = range(300_000)[::-1]
catalog_alone = time_commands(latest_first, [])
revisions_alone = time_commands([0], revisions)
for command, together in time_commands(latest_first, revisions).items():
    apart = catalog_alone[command] + revisions_alone[command]
    assert together < 2 * apart + 2, f"{command} took {together:.1f} s, and {apart:.1f} s apart"
