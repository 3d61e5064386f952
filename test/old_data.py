#!/usr/bin/env python3
"""Opens data that was saved before there were margins, owners, or reviews that keep an identification.

old_data.tar.gz is the data folder as the build of commit 7de6733 left it, with the day of
src/half_hour.tests. Pictures 1, 5 and 9 were identified as Rex. Then 1 was reviewed as Rex and 9
with no animals, which in that build withdrew their evidence. Its ADMIN_NAME was admin.
"""
import shutil
from pathlib import Path

from built_server import OWNER, Server, all_photos, call, log_in, sorted_as

FIRST = {"name": "admin", "password": "a long password"}

# Each picture's status and animals, as that build showed them.
SORTED = {
    "1.jpg": ("reviewed", ["Rex"]),
    "5.jpg": ("identified", ["Rex"]),
    "9.jpg": ("reviewed", []),
    "11.jpg": ("doubtful", []),
    "15.jpg": ("automatic", ["Bo"]),
    "19.jpg": ("doubtful", []),
    "25.jpg": ("automatic", ["Cy"]),
}


def check_the_day():
    """Returns the one picture that has an identification."""
    [day] = call("GET", "/days")["days"]
    visits = call("GET", f"/days/{day['id']}/visits")["visits"]
    assert day["margin_ms"] == 0 and len(visits) == 3 and not any("margin_ms" in visit for visit in visits)

    [camera] = call("GET", f"/days/{day['id']}/cameras")["cameras"]
    assert camera["offsets"] == [{"min_ms": -300_000, "max_ms": 299_999}], camera

    found = sorted_as(day["id"])
    assert found == SORTED, found
    [identified] = [photo for photo in all_photos(day["id"]) if "identified_as" in photo]
    return identified


def main():
    shutil.unpack_archive(Path(__file__).parent / "old_data.tar.gz")
    with Server(FIRST) as server:
        first = server.account
        assert first["role"] == "admin"
        identified = check_the_day()

        server.restart(OWNER)
        assert log_in(OWNER)["role"] == "owner"
        call("DELETE", f"/accounts/{first['id']}", status=204)
        assert check_the_day() == identified

        # An old identification outlasts a new review.
        call("PUT", f"/photos/{identified['id']}/review", {"animals": []}, 204)
        assert call("GET", f"/photos/{identified['id']}")["identified_as"] == identified["animals"]

        # The old settings don't bring the removed admin back.
        server.restart(FIRST)
        assert [account["name"] for account in call("GET", "/accounts")["accounts"]] == [OWNER["name"]]
        call("POST", "/login", FIRST, 401)


main()
