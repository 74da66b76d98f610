# Writes archives and runs the built program on them, for the scripts beside this file.
import json
import os
import shutil
import subprocess
from datetime import datetime, timedelta, timezone
from pathlib import Path

START = datetime(2026, 1, 1, tzinfo=timezone.utc)
EXAMPLE_CRITERIA = Path(__file__).parent / "../example/criteria.json"
HEADERS = {
    "cities": "city,population",
    "earthquakes": "earthquake,origin,latitude,longitude",
    "revisions": "alert,revision,issued,origin,latitude,longitude",
    "forecasts": "alert,revision,city,intensity",
    "deliveries": "alert,revision,city,delivered",
    "shaking": "earthquake,city,intensity,onset",
}


def at(seconds):
    """Returns the time that's this long after the archive's start."""
    return (START + timedelta(seconds=seconds)).isoformat()


class Archive:
    """A new folder of records, with the given rows in each sheet that's named.

    The rest is copied from `like`. Without that, the other sheets are empty, and the criteria are
    the example's. `criteria` adds to them.
    """

    def __init__(self, folder, like=None, criteria=None, **sheets):
        self.folder = Path(folder)
        if like:
            shutil.copytree(like.folder, self.folder)
        else:
            self.folder.mkdir()
            shutil.copyfile(EXAMPLE_CRITERIA, self.folder / "criteria.json")
            sheets = {name: [] for name in HEADERS} | sheets

        for name, rows in sheets.items():
            (self.folder / f"{name}.csv").write_text("\n".join([HEADERS[name], *rows]))

        if criteria:
            path = self.folder / "criteria.json"
            path.write_text(json.dumps(json.loads(path.read_text()) | criteria))

    def run(self, command, *arguments, timeout=None):
        line = [os.environ["PROGRAM"], command, self.folder, *arguments]
        return subprocess.check_output(line, text=True, timeout=timeout)


def single_spaced(output):
    """Returns the output's lines, without the padding between their columns."""
    return [" ".join(line.split()) for line in output.splitlines()]
