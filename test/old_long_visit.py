#!/usr/bin/env python3
"""Opens data with a visit of 45 years, which was saved before long visits were refused.

old_long_visit.tar.gz is the data folder as the build of commit e0b3015 left it, with the day of
src/half_hour.tests. Rex's exit was put in 2072. Pictures 1 and 9 were identified as Rex, and 25 as Cy.
"""
import shutil
from pathlib import Path

from built_server import JPEG, Server, call, sorted_as, upload

# Each picture's status and animals, as that build showed them.
SORTED = {
    "1.jpg": ("identified", ["Rex"]),
    "5.jpg": ("automatic", ["Rex"]),
    "9.jpg": ("identified", ["Rex"]),
    "15.jpg": ("automatic", ["Rex", "Bo"]),
    "25.jpg": ("identified", ["Cy"]),
}


def correct(visit, left_at, status=200):
    form = {"animal": visit["animal"], "entered_at": visit["entered_at"], "left_at": left_at}
    return call("PUT", f"/visits/{visit['id']}", form, status)


def work_on_the_day(day, rex, bo):
    [camera] = call("GET", f"/days/{day}/cameras")["cameras"]
    photo = upload(camera["id"], "2027-03-01T10:06:00", JPEG + b"6", "6.jpg")
    call("PUT", f"/photos/{photo}/review", {"animals": []}, 204)
    correct(bo, "2027-03-01T10:19:00Z")

    assert correct(rex, "2028-03-01T10:10:00Z", 400)["error"] == "long_visit"
    correct(rex, "2027-03-01T10:10:00Z")
    assert sorted_as(day) == {**SORTED, "6.jpg": ("reviewed", []), "15.jpg": ("automatic", ["Bo"])}


def delete_the_long_visit(day, rex, _bo):
    call("DELETE", f"/visits/{rex['id']}", status=204)
    assert len(call("GET", f"/days/{day}/visits")["visits"]) == 2


def main():
    for work in work_on_the_day, delete_the_long_visit:
        shutil.unpack_archive(Path(__file__).parent / "old_long_visit.tar.gz")
        with Server():
            [day] = call("GET", "/days")["days"]
            rex, bo, _ = call("GET", f"/days/{day['id']}/visits")["visits"]
            assert rex["left_at"] == "2072-03-01T10:10:00.000Z" and sorted_as(day["id"]) == SORTED
            work(day["id"], rex, bo)
        shutil.rmtree("data")


main()
