#!/usr/bin/env python3
"""Takes the largest day that the quotas allow through the built server, from log to gallery.

The script knows each camera's real error, so it checks every assignment against the truth.
"""
import hashlib
import random
from pathlib import Path

from built_server import JPEG, Server, all_photos, call, create, each, stamp, timed

ANIMALS, VISITS, CAMERAS, PHOTOS, IDENTIFIED, FILE_BYTES = 500, 2_000, 50, 10_000, 200, 64 << 20
VISIT_SECONDS = 20


def visit(animal, index):
    times = {"entered_at": index * VISIT_SECONDS, "left_at": (index + 1) * VISIT_SECONDS}
    return {"animal": animal, **{name: stamp(at) + "Z" for name, at in times.items()}}


def main():
    rng = random.Random(1)
    with Server() as server:
        day = create("/days", {"name": "The big one"})
        animals = each(lambda i: create("/animals", {"name": f"Pet {i}"}), range(ANIMALS))
        order = rng.sample(animals * (VISITS // ANIMALS), VISITS)
        each(lambda i: create(f"/days/{day}/visits", visit(order[i], i)), range(VISITS))
        call("POST", f"/days/{day}/visits", visit(animals[0], VISITS), 409)
        cameras = [create(f"/days/{day}/cameras", {"name": f"Camera {i}"}) for i in range(CAMERAS)]
        errors = [rng.randint(-10**8, 10**8) for _ in cameras]

        # Each camera takes 100 pictures, and the first takes all the rest too.
        shots = [(i % CAMERAS if i < 100 * CAMERAS else 0, rng.randrange(VISITS * VISIT_SECONDS)) for i in range(PHOTOS)]
        largest = JPEG + rng.randbytes(FILE_BYTES - len(JPEG))

        def upload(i, status=201):
            camera, at = shots[i]
            path = f"/cameras/{cameras[camera]}/photos?filename=IMG.JPG&taken_at={stamp(at + errors[camera])}"
            return call("POST", path, largest if i == 0 else JPEG + str(i).encode(), status)["id"]

        photos = each(upload, range(PHOTOS))
        truth = {photo: order[at // VISIT_SECONDS] for photo, (_, at) in zip(photos, shots)}

        def choose(kind, photo):
            call("PUT", f"/photos/{photo}/{kind}", {"animals": [truth[photo]]}, 200 if kind == "identification" else 204)

        by_hand = photos[: 10 * CAMERAS] + photos[10 - IDENTIFIED :]
        each(lambda photo: choose("identification", photo), by_hand)

        # All of that is really on the disk.
        server.restart()

        found = list(all_photos(day))
        doubtful = [photo["id"] for photo in found if photo["status"] == "doubtful"]
        print(f"{len(doubtful)} of {len(found)} pictures are doubtful")
        assert len(found) == PHOTOS and 0 < len(doubtful) < PHOTOS // 10
        for photo in found:
            if photo["status"] == "doubtful":
                assert truth[photo["id"]] in photo["candidates"], photo
            else:
                assert photo["animals"] == [truth[photo["id"]]], photo

        reports = timed("the cameras", "GET", f"/days/{day}/cameras")["cameras"]
        for report, error in zip(reports, errors, strict=True):
            assert any(span["min_ms"] <= -1000 * error <= span["max_ms"] for span in report["offsets"])

        # Confirming the identified pictures changes no clock, and frees none of the first camera's quota.
        each(lambda photo: choose("review", photo), by_hand)
        assert call("GET", f"/days/{day}/cameras")["cameras"] == reports
        assert {photo["id"] for photo in all_photos(day) if "identified_as" in photo} == set(by_hand)
        call("PUT", f"/photos/{photos[-IDENTIFIED]}/identification", {"animals": [animals[0]]}, 409)

        assert len(timed("the log", "GET", f"/days/{day}/visits")["visits"]) == VISITS
        assert timed("the tally", "GET", f"/days/{day}")["photos"]["doubtful"] == len(doubtful)
        call("PUT", f"/days/{day}/publication", status=409)
        each(lambda photo: choose("review", photo), doubtful)
        assert timed("the empty queue", "GET", f"/days/{day}/photos?status=doubtful")["photos"] == []
        timed("publishing", "PUT", f"/days/{day}/publication")

        animal = truth[photos[0]]
        gallery = timed("a gallery", "GET", f"/animals/{animal}/gallery")["photos"]
        assert {photo["id"] for photo in gallery} == {photo for photo in photos if truth[photo] == animal}
        for photo in gallery:
            assert hashlib.sha256(call("GET", photo["url"])).hexdigest() == photo["sha256"]
        assert timed("the largest file", "GET", f"/animals/{animal}/gallery/{photos[0]}") == largest

        # With the day's quota full, sending every card again restores a file that's lost.
        max(Path("data/blobs").iterdir(), key=lambda file: file.stat().st_size).unlink()
        call("GET", f"/photos/{photos[0]}/file", status=503)
        assert each(lambda i: upload(i, 200), range(PHOTOS)) == photos
        assert call("GET", f"/animals/{animal}/gallery")["photos"] == gallery
        assert call("GET", f"/photos/{photos[0]}/file") == largest

        server.shut_down()


main()
