#!/usr/bin/env python3
# Runs the commands on a long catalog, of earthquakes at one place that are 1,000 s apart.
import os

from archives import Archive, at, single_spaced

CITIES = ["a,1000", "b,1000", "c,1000"]
QUAKES = range(300_000)


def after(quake, seconds):
    return at(quake * 1000 + seconds)


def catalog(quakes):
    return [f"e{q},{after(q, 0)},16,-99" for q in quakes]


def run_in_time(archive, *command):
    return archive.run(*command, timeout=30)


# Every 30th earthquake has an alert of 20 revisions.
def every_command_finds_each_alerts_earthquake():
    alerted = QUAKES[::30]
    archive = Archive(
        "alerted",
        cities=CITIES,
        earthquakes=catalog(QUAKES),
        revisions=(f"a{q},{r},{after(q, 6 + r)},{after(q, 0)},16,-99"
                   for q in alerted for r in range(20)),
        forecasts=(f"a{q},{r},a,6" for q in alerted for r in range(20)),
        deliveries=(f"a{q},0,a,{after(q, 8)}" for q in alerted),
        shaking=(f"e{q},a,6,{after(q, 30)}" for q in alerted),
    )

    verdict = single_spaced(run_in_time(archive, "verdict"))
    assert verdict[:2] == ["Verdict: undecided", ""]
    assert "timely 10,000 10,000,000" in verdict
    assert "unverified 890,000 890,000,000" in verdict
    assert run_in_time(archive, "report").count("timely      a") == 10_000
    assert run_in_time(archive, "explain", "a").count("Outcome: timely.") == 10_000
    assert run_in_time(archive, "what-if", "7").count("timely  missed") == 10_000


def cpu_seconds(archive, command):
    before = os.times().children_user
    run_in_time(archive, *command)
    return os.times().children_user - before


# However revisions are filed, a catalog's length adds to their time, and doesn't multiply it.
def a_long_catalog_only_adds_to_the_time():
    # These come from all over the catalog, 50,000 of each kind.
    spread = QUAKES[::6]
    revisions = [
        *(f"fits{q},0,{after(q, 6)},{after(q, 0)},16,-99" for q in spread),
        *(f"fits{q},1,{after(q, 7)},{after(q, 0)},25,-99" for q in spread),  # This has to follow.
        *(f"unmatched{q},0,{after(q, 506)},{after(q, 500)},16,-99" for q in spread),
        *(f"endless,{q},{after(q, 6)},{after(q, 0)},16,-99" for q in spread),
    ]
    latest_first = catalog(reversed(QUAKES))
    catalog_alone = Archive("catalog_alone", cities=CITIES, earthquakes=latest_first)
    both = Archive("both", like=catalog_alone, revisions=revisions)
    revisions_alone = Archive("revisions_alone", like=both, earthquakes=catalog([0]))

    for command in [("verdict",), ("report",), ("explain", "a"), ("what-if", "4")]:
        apart = cpu_seconds(catalog_alone, command) + cpu_seconds(revisions_alone, command)
        together = cpu_seconds(both, command)
        assert together < 2 * apart + 2, f"{command} took {together:.1f} s, and {apart:.1f} s apart"


every_command_finds_each_alerts_earthquake()
a_long_catalog_only_adds_to_the_time()
