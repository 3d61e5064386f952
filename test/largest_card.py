#!/usr/bin/env python3
"""Leaves out a card that fills the rest of a day's quota, in one request."""
from built_server import JPEG, Server, call, create, each, timed, upload

CARD = 9_991
FILENAME = "n" * 251 + ".JPG"  # The longest, since each review saves its picture's whole row.
VISITS = {"Rex": ("10:00", "10:10"), "Bo": ("10:10", "10:20"), "Cy": ("10:20", "10:30")}
TIMES = "10:00:00 10:05:00 10:09:50 10:10:20 10:15:00 10:20:00 10:25:00 10:30:30 10:35:00".split()


def take_picture(camera, taken, contents):
    return upload(camera, f"2027-03-01T{taken}", JPEG + contents.encode(), FILENAME)


def half_hour():
    """Returns the day of `with_rough_log` in src/half_hour.tests, with four of its nine pictures doubtful."""
    day = create("/days", {"name": "Spring"})
    call("PUT", f"/days/{day}/margin", {"margin_ms": 30_000})
    animals = {name: create("/animals", {"name": name}) for name in VISITS}
    for name, (entered, left) in VISITS.items():
        times = {"entered_at": f"2027-03-01T{entered}:00Z", "left_at": f"2027-03-01T{left}:00Z"}
        create(f"/days/{day}/visits", {"animal": animals[name], **times})

    canon = create(f"/days/{day}/cameras", {"name": "Canon"})
    photos = [take_picture(canon, taken, taken) for taken in TIMES]
    for photo in photos[0], photos[3]:
        call("PUT", f"/photos/{photo}/identification", {"animals": [animals["Rex"]]})
    return day


def main():
    with Server() as server:
        day = half_hour()
        nikon = create(f"/days/{day}/cameras", {"name": "Nikon"})
        each(lambda i: take_picture(nikon, "10:00:00", str(i)), range(CARD))

        tally = {"identified": 2, "reviewed": CARD, "automatic": 3, "doubtful": 4}
        assert timed("leaving out", "POST", f"/days/{day}/leave-out", {"doubts": ["no_evidence"]}) == {"left_out": CARD}
        assert call("GET", f"/days/{day}")["photos"] == tally

        server.restart()
        assert call("GET", f"/days/{day}")["photos"] == tally


main()
