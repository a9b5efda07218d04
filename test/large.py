#!/usr/bin/env python3
# Runs every command of the built program, $PROGRAM, on a large archive. An argument sets how many
# works it has. Each work has an original, a crop and an uncataloged copy, and ten share a poster.
import os
import subprocess
import sys
import time
from pathlib import Path

WORKS = int(sys.argv[1]) if len(sys.argv) > 1 else 10_000
REQUESTS = 40
SHARED = Path("center/shared")
REGISTER = Path("center/private/requests.json")


def run(*arguments, code=0):
    started = time.monotonic()
    command = [os.environ["PROGRAM"], "center", *arguments]
    result = subprocess.run(command, stdout=subprocess.PIPE, text=True)
    assert result.returncode == code, (arguments[0], result.returncode)
    if arguments[0] not in ("record", "notice", "lift"):
        print(f"{arguments[0]}: {time.monotonic() - started:.1f} s")
    return result.stdout


def apply_preview():
    return run("apply", run("preview").split()[-1])


def write(path, contents):
    (SHARED / path).parent.mkdir(parents=True, exist_ok=True)
    (SHARED / path).write_text(contents)
    return path


def artist(work):
    return "Artist Name" + "".join("abcdefghij"[int(digit)] for digit in f"{work // 5:06}")


def shared_files():
    return {path: path.read_text() for path in SHARED.rglob("*") if path.is_file()}


run("init")
rows = ["id,title,artist,shows,crop_of,contains,files"]
for work in range(WORKS):
    original = write(f"members/works/{work // 100}/{work}.tif", f"work {work}")
    crop = write(f"public/crops/{work // 100}/{work}.jpg", f"crop {work}")
    write(f"public/uploads/IMG_{work}.tif", f"work {work}")
    rows.append(f"W{work},Untitled painting,{artist(work)},,,,{original}")
    rows.append(f"C{work},Detail,,,W{work},,{crop}")
for first in range(0, WORKS, 10):
    poster = write(f"public/posters/{first}.pdf", f"poster {first}")
    parts = ";".join(f"C{work}" for work in range(first, first + 10))
    rows.append(f"P{first},Poster,,,,{parts},{poster}")

# Each work also has a page that names its artist, and one picture is all on one line.
for work in range(WORKS):
    story = "<p>The painting shows the country where the family was born.</p>\n" * 20
    write(f"public/pages/{work // 100}/page{work}.html", f"{story}<p>{work}, by {artist(work)}</p>\n")
write("public/map.svg", f"Artist {'iVBORw0KGgo+' * WORKS * 100} {artist(0).split()[1]}")
Path("center/catalog.csv").write_text("\n".join(rows) + "\n")
before = shared_files()
first_backup = REGISTER.read_text()

# An artist has five works, so a request covers fifteen files and a poster.
for request in range(REQUESTS):
    run("record", "--name", artist(request * 10), "--everyone", "--lifter", "Ruby Lane")
preview = run("preview", code=3)
assert run("apply", preview.split()[-1]) == f"Withdrew {REQUESTS * 16:,} files, and returned 0.\n"
assert f"Withdrawn from members: {REQUESTS * 5} files" in run("report")
assert "Name" not in run("requests")
assert run("requests", "--name", artist(10)).startswith("Request 2: in force\n")

assert run("suspects", code=3).count(": name in its text)") == REQUESTS * 5 + 1
assert run("clear", "1", "public/map.svg") == "Cleared 1 file for request 1.\n"
assert run("include", "1", "public").startswith("Included 5 files in request 1.")
preview = run("preview", code=3)
assert preview.count("has 5 suspects") == REQUESTS - 1 and "request 1 has" not in preview
assert run("apply", preview.split()[-1]) == "Withdrew 5 files, and returned 0.\n"

# Every request has a copy in public/uploads, and each notice is as long as it can be.
for request in range(REQUESTS):
    run("notice", str(request + 1), f"{request}: ask {artist(request * 10)} ".ljust(300, "ŋ"))
assert run("apply", run("preview", code=3).split()[-1]) == "Withdrew 0 files, and returned 0.\n"
notices = (SHARED / "public/uploads/WITHHELD.txt").read_text().splitlines()[1:]
assert [line.rstrip("ŋ") for line in notices] == [f"{n}: ask *** *** " for n in range(REQUESTS)]

# That placeholder is copied into every folder of crops, over any that's there.
for folder in (SHARED / "public/crops").iterdir():
    (folder / "WITHHELD.txt").write_text((SHARED / "public/uploads/WITHHELD.txt").read_text())
assert run("apply", run("preview", code=3).split()[-1]) == "Withdrew 0 files, and returned 0.\n"

last_backup = REGISTER.read_text()
REGISTER.write_text(first_backup)
assert run("preview", code=1) == ""
REGISTER.write_text(last_backup)

for request in range(REQUESTS):
    run("lift", str(request + 1), "--by", "Ruby Lane")
assert apply_preview() == f"Withdrew 0 files, and returned {REQUESTS * 16 + 5:,}.\n"
assert shared_files() == before
