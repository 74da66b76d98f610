#!/usr/bin/env python3
# Runs each command on a national archive: 2,500 municipalities, and 100 earthquakes that come in
# pairs 10 s apart. Each alert has 4 revisions, so there are a million forecasts.
from archives import Archive, at, single_spaced

CITIES, QUAKES, REVISIONS = range(2500), range(100), range(4)
DAY = 24 * 60 * 60


def after(quake, seconds):
    return at(quake // 2 * DAY + quake % 2 * 10 + seconds)


# Revision 2 is the first warning, and arrives at 14 s. Odd cities shake at 60 s, even ones at 0 s.
def national_archive():
    return Archive(
        "national",
        cities=(f"c{c},1000" for c in CITIES),
        earthquakes=(f"e{q},{after(q, 0)},16,-99" for q in QUAKES),
        revisions=(f"a{q},{r},{after(q, 11 + r)},{after(q, 1)},16,-99"
                   for q in QUAKES for r in REVISIONS),
        forecasts=(f"a{q},{r},c{c},{3 + r}" for q in QUAKES for r in REVISIONS for c in CITIES),
        deliveries=(f"a{q},{r},c{c},{after(q, 12 + r)}"
                    for q in QUAKES for r in REVISIONS[2:] for c in CITIES),
        shaking=(f"e{q},c{c},6,{after(q, c % 2 * 60)}" for q in QUAKES for c in CITIES),
    )


def every_command_counts_every_city(national):
    report = single_spaced(national.run("report"))
    assert report.count("timely 1,250 1,250,000") == 100
    assert report.count("late 1,250 1,250,000") == 100

    explanation = single_spaced(national.run("explain", "c1"))
    assert sum(line.startswith("Outcome: timely.") for line in explanation) == 100
    assert "missed 0 250,000 0 250,000,000" in single_spaced(national.run("what-if", "7"))

    verdict = single_spaced(national.run("verdict", "7"))
    assert "in time at least 80.0% 50.0% 50.0% 50.0% failed" in verdict
    assert "slow detection 125,000 125,000,000" in verdict
    assert "c2499 100 0 0 0 0 0 0 100.0% 0.0% met" in verdict
    assert verdict[-1] == "7 0.0% - failed"


# They're excused whether they're late or, under a threshold of 7, missed.
def a_blind_zone_excuses_the_even_cities(national):
    archive = Archive("blind_zone", like=national, criteria={"blind_zone_seconds": 11})
    verdict = single_spaced(archive.run("verdict", "7"))
    assert "in time at least 80.0% 100.0% 100.0% 100.0% met" in verdict
    assert "slow detection 125,000 125,000,000" in verdict
    assert "blind zone 125,000 125,000,000" in verdict
    assert "c2498 0 100 0 0 0 0 0 - 0.0% met" in verdict
    assert verdict[-1] == "7 0.0% - failed"


# One alert has 200,000 revisions in 200 s, and every other one fits nothing and has to follow.
def a_long_alert_has_all_its_doubts_counted(national):
    archive = Archive(
        "long_alert",
        like=national,
        criteria={"blind_zone_seconds": 11},
        revisions=(f"a,{r},{after(0, r / 1000)},{after(0, 0)},{16 + r % 2 * 9},-99"
                   for r in range(200_000)),
        forecasts=[],
        deliveries=[],
    )
    report = single_spaced(archive.run("report"))
    assert sum(line.endswith("follows its alert.") for line in report) == 100_000

    # The others fit both of the first two earthquakes, once the second has begun.
    assert sum(line.endswith("its estimate fits e0 and e1.") for line in report) == 95_000
    verdict = single_spaced(archive.run("verdict"))
    assert verdict[1].startswith("Check the report: 195,000 revisions may be")


national = national_archive()
every_command_counts_every_city(national)
a_blind_zone_excuses_the_even_cities(national)
a_long_alert_has_all_its_doubts_counted(national)
