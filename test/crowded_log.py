#!/usr/bin/env python3
"""Gives an unpublished day the costliest evidence that a volunteer can, within the quotas.

Twenty animals are in the yard all along, but each steps out for a millisecond a hundred times. So
each identification of them all rules out 2,000 offsets, and a camera's leave some 400,000 ranges.
"""
import time

from built_server import JPEG, Server, call, create, each, stamp, upload

ANIMALS, ROUNDS, CAMERAS, IDENTIFIED = 20, 100, 50, 200
ROUND_MS, STAGGER_MS, SHUTTER_MS = 20_000, 700, 3

# When each visit begins. It ends a millisecond before the animal's next.
ENTRIES = [(animal, n * ROUND_MS + animal * STAGGER_MS) for animal in range(ANIMALS) for n in range(ROUNDS)]


def within(seconds, method, path, *args, **options):
    began = time.monotonic()
    reply = call(method, path, *args, **options)
    took = time.monotonic() - began
    print(f"{method} {path}: {took:.3f} s")
    assert took < seconds, (method, path, took)
    return reply


def take_picture(camera, i):
    return upload(camera, stamp(i * SHUTTER_MS / 1000), JPEG + f"{camera} {i}".encode())


def crowded_day(animals):
    """Returns the day, one of its cameras, and that camera's pictures."""
    day = create("/days", {"name": "Crowded"})
    cameras = [create(f"/days/{day}/cameras", {"name": f"Camera {i}"}) for i in range(CAMERAS)]
    photos = each(lambda i: take_picture(cameras[i // IDENTIFIED], i % IDENTIFIED), range(CAMERAS * IDENTIFIED))

    # These are cheap while the log is empty.
    each(lambda photo: call("PUT", f"/photos/{photo}/identification", {"animals": animals}), photos)

    def log(entry):
        animal, at = entry
        times = {"entered_at": stamp(at / 1000) + "Z", "left_at": stamp((at + ROUND_MS - 1) / 1000) + "Z"}
        create(f"/days/{day}/visits", {"animal": animals[animal], **times})

    each(log, ENTRIES)
    return day, cameras[0], photos[:IDENTIFIED]


def publish_a_picture_of(animal):
    day = create("/days", {"name": "Quiet"})
    photo = take_picture(create(f"/days/{day}/cameras", {"name": "Canon"}), 0)
    call("PUT", f"/photos/{photo}/review", {"animals": [animal]}, 204)
    call("PUT", f"/days/{day}/publication")
    return photo


def main():
    with Server():
        animals = [create("/animals", {"name": f"Pet {i}"}) for i in range(ANIMALS)]
        published = publish_a_picture_of(animals[0])
        day, camera, photos = crowded_day(animals)

        # The adoption site doesn't notice.
        gallery = within(5, "GET", f"/animals/{animals[0]}/gallery")
        assert [photo["id"] for photo in gallery["photos"]] == [published]
        within(5, "GET", f"/animals/{animals[0]}/gallery/{photos[0]}", status=404)

        # The report has a range on each side of every offset that's ruled out.
        first, last = max(at for _, at in ENTRIES[::ROUNDS]), ROUNDS * ROUND_MS - 2 - (IDENTIFIED - 1) * SHUTTER_MS
        absences = [at + ROUND_MS - 1 - i * SHUTTER_MS for _, at in ENTRIES for i in range(IDENTIFIED)]
        ruled_out = sorted(offset for offset in absences if first <= offset <= last)
        ranges = [{"min_ms": a + 1, "max_ms": b - 1} for a, b in zip([first - 1, *ruled_out], [*ruled_out, last + 1])]
        assert within(4, "GET", f"/cameras/{camera}")["offsets"] == ranges

        # A review does no sorting, and one that leaves the picture out keeps all of its evidence.
        within(5, "PUT", f"/photos/{photos[0]}/review", {"animals": []}, 204)
        assert call("GET", f"/cameras/{camera}")["offsets"] == ranges

        # However long the clock's report takes, a person's choice is saved.
        report = call("PUT", f"/photos/{photos[0]}/identification", {"animals": animals[:-1]})
        assert report["clock"] == "narrowed"

        # With margins of their own, these visits stay as crowded at each margin that's tried for the day.
        visits = {visit.pop("id"): visit for visit in call("GET", f"/days/{day}/visits")["visits"]}
        each(lambda id: call("PUT", f"/visits/{id}", {**visits[id], "margin_ms": 0}), visits)

        # The first becomes that of a latecomer, whom only the day's margin can bring within reach.
        late, entered = create("/animals", {"name": "Late"}), last + 400_000
        call("PUT", f"/visits/{next(iter(visits))}", {"animal": late, "entered_at": stamp(entered / 1000) + "Z"})
        report = within(20, "PUT", f"/photos/{photos[0]}/identification", {"animals": [late]})
        assert report["margin_needed_ms"] == entered - last, report


main()
