#!/usr/bin/env python3
"""Plants one slip at a time in a copy of the project, and expects a named check to catch it.

Run it from the project's top. With arguments, it plants only the slips whose titles contain one.
"""
import shutil
import subprocess
import sys
import tempfile
from pathlib import Path

PROVE = "prove"

# A title, a file in site/src, its right text, the slip, and PROVE or the tests that catch it.
SLIPS = [
    # These six got past the first tests.
    ("the last late arrival isn't tried", "rules/door.stet",
     "for total in 1..=", "for total in 1..", "rules/door.tests"),
    ("the call for a quorum counts everyone present", "words/verdict.stet",
     "members(quorum.needed - quorum.count)", "members(quorum.needed - tally.present())",
     "views/bylaws_form.tests"),
    ("every chair has one color", "views/chair.stet",
     "plain chair status-{seat.status.name}", "plain chair status-yes", "views/boardroom.tests"),
    ("each chair is at its neighbor's segment", "views/chair.stet",
     "direction(index, seats)", "direction(index + 1, seats)", "views/boardroom.tests"),
    ("a no has the icon of a yes", "views/chair.stet",
     "=> icons.x", "=> icons.check", "views/chair.tests"),
    ("the map's no axis is numbered downward", "views/endings_map.stet",
     "{waiting + 1 - number}", "{number + 1}", "views/endings_map.tests"),
]


def run(check, folder):
    arguments = ["prove", "--time-limit", "120"] if check == PROVE else ["test", f"site/src/{check}"]
    return subprocess.run(["stet", *arguments], cwd=folder, capture_output=True).returncode


def plant(folder, file, right, slip, check):
    path = folder / "site/src" / file
    source = path.read_text()
    if source.count(right) != 1:
        return "NOT PLANTED, since the code has changed"
    if run(check, folder) != 0:
        return "NOT PLANTED, since the check fails without it"

    path.write_text(source.replace(right, slip))
    try:
        if subprocess.run(["stet", "check"], cwd=folder, capture_output=True).returncode != 0:
            return "NOT PLANTED, since it doesn't compile"
        return "MISSED" if run(check, folder) == 0 else "caught"
    finally:
        path.write_text(source)


def main():
    words = sys.argv[1:] or [""]
    results = []
    with tempfile.TemporaryDirectory() as scratch:
        folder = Path(scratch) / "project"
        shutil.copytree(".", folder, ignore=shutil.ignore_patterns(".git", "tmp", "dist"))
        for title, *details in SLIPS:
            if any(word in title for word in words):
                results.append(plant(folder, *details))
                print(f"{title}: {results[-1]}", flush=True)

    return 0 if set(results) == {"caught"} else 1


sys.exit(main())
