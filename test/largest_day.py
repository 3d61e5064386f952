#!/usr/bin/env python3
"""Takes the largest day that the quotas allow through the built server, from log to gallery."""
import hashlib
import random
from pathlib import Path

from built_server import JPEG, Server, all_photos, call, stamp, timed
from large_day import CAMERAS, PHOTOS, VISIT_SECONDS, VISITS, LargeDay

IDENTIFIED, FILE_BYTES = 200, 64 << 20


def the_log_is_full(day):
    entered, left = (stamp(n * VISIT_SECONDS) + "Z" for n in (VISITS, VISITS + 1))
    call("POST", f"{day.path}/visits", {"animal": day.animals[0], "entered_at": entered, "left_at": left}, 409)


def most_pictures_are_sorted(day):
    """Returns the doubtful ones."""
    doubtful = day.check_pictures()
    print(f"{len(doubtful)} of {PHOTOS} pictures are doubtful")
    assert 0 < len(doubtful) < PHOTOS // 10
    assert day.tally()["doubtful"] == len(doubtful)
    assert len(timed("the log", "GET", f"{day.path}/visits")["visits"]) == VISITS
    day.check_clocks()
    return doubtful


def confirming_changes_no_clock_and_frees_no_quota(day, by_hand):
    reports, doubtful = day.reports(), day.tally()["doubtful"]
    day.review(by_hand)
    assert day.reports() == reports and day.tally()["doubtful"] == doubtful
    assert {photo["id"] for photo in all_photos(day.id) if "identified_as" in photo} == set(by_hand)
    call("PUT", f"/photos/{day.photos[-IDENTIFIED]}/identification", {"animals": [day.animals[0]]}, 409)


def it_is_published_once_reviewed(day, doubtful):
    call("PUT", f"{day.path}/publication", status=409)
    day.review(doubtful)
    assert timed("the empty queue", "GET", f"{day.path}/photos?status=doubtful")["photos"] == []
    timed("publishing", "PUT", f"{day.path}/publication")


def a_gallery_has_its_files(day, animal):
    gallery = timed("a gallery", "GET", f"/animals/{animal}/gallery")["photos"]
    assert {photo["id"] for photo in gallery} == {photo for photo in day.photos if day.truth[photo] == animal}
    for photo in gallery:
        assert hashlib.sha256(call("GET", photo["url"])).hexdigest() == photo["sha256"]
    assert timed("the largest file", "GET", f"/animals/{animal}/gallery/{day.photos[0]}") == day.first_file


def sending_every_card_again_restores_a_lost_file(day, animal):
    """The day already has as many pictures as it may."""
    gallery = call("GET", f"/animals/{animal}/gallery")["photos"]
    max(Path("data/blobs").iterdir(), key=lambda file: file.stat().st_size).unlink()
    call("GET", f"/photos/{day.photos[0]}/file", status=503)
    assert day.upload_all(200) == day.photos
    assert call("GET", f"/animals/{animal}/gallery")["photos"] == gallery
    assert call("GET", f"/photos/{day.photos[0]}/file") == day.first_file


def main():
    rng = random.Random(1)
    with Server() as server:
        day = LargeDay(rng)
        the_log_is_full(day)

        # Each camera takes 100 pictures. The first takes all the rest too, and fills its quota of identifications.
        largest = JPEG + rng.randbytes(FILE_BYTES - len(JPEG))
        day.take_pictures(lambda i: i % CAMERAS if i < 100 * CAMERAS else 0, first_file=largest)
        by_hand = day.photos[: 10 * CAMERAS] + day.photos[10 - IDENTIFIED :]
        day.identify(by_hand)
        server.restart()  # All of that is really on the disk.

        doubtful = most_pictures_are_sorted(day)
        confirming_changes_no_clock_and_frees_no_quota(day, by_hand)
        it_is_published_once_reviewed(day, doubtful)
        animal = day.truth[day.photos[0]]
        a_gallery_has_its_files(day, animal)
        sending_every_card_again_restores_a_lost_file(day, animal)
        server.shut_down()


main()
