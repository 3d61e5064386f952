#!/usr/bin/env python3
"""Runs README.md's photo day as it's written, on several cards."""
import os
import random
import re
import shutil
import string
import subprocess
import sys
import tempfile
from datetime import datetime, timedelta, timezone
from pathlib import Path

from built_server import JPEG, Server, all_photos, call

README = (Path(__file__).parent.parent / "README.md").read_text()
COMMANDS = README.split("```sh\n")[1].split("```")[0].replace(":8080", ":" + os.environ["PORT"])

MIXED_NAMES = [
    *("IMG_0001.JPG", "IMG_0002.JPG", "IMG_0003.JPG", "IMG_0004 (1).JPG"),
    *("IMG_0005.jpg", "IMG_0006.jpeg", "a+b.JPG", "Rex&Bo.JPG"),
]


def new_card(names):
    """Makes card/ in a new folder, with a different picture under each name, 30 s apart."""
    card = Path(tempfile.mkdtemp(dir=".")) / "card"
    card.mkdir()
    for n, name in enumerate(names, 1):
        (card / name).write_bytes(JPEG + str(n).encode())
        os.utime(card / name, (10**9 + 30 * n,) * 2)
    return card


def run_commands(card):
    """Returns the day that they made, and what they printed on standard error."""
    run = subprocess.run(["sh", "-c", COMMANDS], cwd=card.parent, capture_output=True, timeout=120)
    newest = call("GET", "/days")["days"][0]
    return call("GET", f"/days/{newest['id']}"), os.fsdecode(run.stderr)


def filenames(day):
    return [photo["filename"] for photo in all_photos(day["id"])]


def a_card_that_needs_several_pages():
    card = new_card([f"IMG_{n:04}.JPG" for n in range(1, 451)])
    day, _ = run_commands(card)
    assert day["photos"] == {"identified": 2, "reviewed": 447, "automatic": 1, "doubtful": 0}, day
    assert day["is_published"]
    assert (card.parent / "rex.jpg").read_bytes() == JPEG + b"1"


def a_card_with_mixed_names():
    day, errors = run_commands(new_card(MIXED_NAMES))
    assert filenames(day) == MIXED_NAMES, filenames(day)
    assert day["is_published"] and not errors, errors


def a_card_with_a_refused_file(name, contents):
    card = new_card(MIXED_NAMES)
    (card / name).write_bytes(contents)
    day, errors = run_commands(card)
    assert name in errors, errors
    assert filenames(day) == MIXED_NAMES, filenames(day)
    assert day["photos"]["reviewed"] == 0 and not day["is_published"], day


# Each of these makes an entry in card/ that can't be stored.
UNSTORABLE = [
    lambda path: path.write_text("only text"),
    lambda path: path.touch(),
    lambda path: path.write_bytes(JPEG + bytes(64 << 20)),
    lambda path: shutil.copytree(new_card(["IMG_0004.JPG"]), path),
    lambda path: path.symlink_to("nowhere"),
    os.mkfifo,
]


def drawn_names(rng, count):
    """Returns names that aren't hidden, with whatever a shell, a URL or a pattern could misread."""
    pieces = [*string.punctuation.replace("/", ""), *" \t\né犬", "%41", "\\n", "IMG_0001", "0003", ".JPG", ".png"]
    names = ("".join(rng.choices(pieces, k=rng.randint(1, 6))) for _ in range(count))
    return list(dict.fromkeys(name for name in names if name.strip() and not name.startswith(".")))


def any_card(rng, unstorable):
    """Each entry is stored under its own name, or else it's named and the day goes no further."""
    drawn = drawn_names(rng, 40)
    refused, pictures = drawn[: len(unstorable)], MIXED_NAMES[:3] + drawn[len(unstorable) :]
    card = new_card(pictures)
    (card / ".DS_Store").write_text("hidden")
    for name, make in zip(refused, unstorable):
        make(card / name)

    day, errors = run_commands(card)
    photos = list(all_photos(day["id"]))
    stored = [(photo["filename"], call("GET", f"/photos/{photo['id']}/file")) for photo in photos]
    assert stored == [(name, (card / name).read_bytes()) for name in pictures], (stored, pictures)
    assert all(f"card/{name}\n" in errors for name in refused), (refused, errors)
    if refused:
        assert day["photos"]["reviewed"] == 0 and not day["is_published"], day
    else:
        assert day["is_published"] and not errors, errors
        assert [photo["filename"] for photo in photos if "identified_as" in photo] == ["IMG_0001.JPG", "IMG_0003.JPG"]


def an_empty_card():
    day, errors = run_commands(new_card([]))
    assert errors and not day["is_published"], day


def a_card_that_is_copied_as_shown():
    """Each picture is stored with its original's time, and not that of the copying."""
    first = datetime.now(timezone.utc).replace(microsecond=0) - timedelta(days=365)
    times = {f"IMG_{n + 1:04}.JPG": first + timedelta(seconds=2 * n) for n in range(900)}
    original = new_card(times).resolve()
    for name, taken in times.items():
        os.utime(original / name, (taken.timestamp(),) * 2)

    shown = re.search(r"^    (.*\bcp .*)$", README.split("```sh")[0], re.MULTILINE)
    assert shown, "README.md doesn't show how to copy a card"
    folder = Path(tempfile.mkdtemp(dir="."))
    subprocess.run(["sh", "-c", shown[1].replace("/media/CARD/DCIM/100CANON", '"$0"'), original], cwd=folder, check=True)

    day, _ = run_commands(folder / "card")
    stored = {photo["filename"]: datetime.fromisoformat(photo["taken_at"] + "+00:00") for photo in all_photos(day["id"])}
    assert stored == times


def main():
    if not (shutil.which("curl") and shutil.which("jq")):
        Path(os.environ["SKIP_FILE"]).write_text("README.md's example needs curl and jq")
        sys.exit(0)

    with Server():
        a_card_that_needs_several_pages()
        a_card_with_mixed_names()
        a_card_with_a_refused_file("IMG_0009.JPG", b"only text")
        a_card_with_a_refused_file("the first picture with another time.JPG", JPEG + b"1")
        a_card_that_is_copied_as_shown()
        an_empty_card()
        rng = random.Random(1)
        for unstorable in [], [], [], UNSTORABLE, *([one] for one in UNSTORABLE):
            any_card(rng, unstorable)


main()
