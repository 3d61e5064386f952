#!/usr/bin/env python3
"""Sorts the largest day that the quotas allow, from a log whose times are up to 3 s off.

The script knows what really happened, so it checks every clock and assignment against the truth.
"""
import random

from built_server import JPEG, Server, all_photos, call, create, each, stamp, timed

ANIMALS, VISITS, CAMERAS, PHOTOS, IDENTIFIED = 500, 2_000, 50, 10_000, 180
VISIT_SECONDS, ROUGH_MS = 20, 3_000


def main():
    rng = random.Random(1)
    with Server():
        day = create("/days", {"name": "A leash in one hand"})
        animals = each(lambda i: create("/animals", {"name": f"Pet {i}"}), range(ANIMALS))
        order = rng.sample(animals * (VISITS // ANIMALS), VISITS)
        logged = [stamp(i * VISIT_SECONDS + rng.randint(-ROUGH_MS, ROUGH_MS) / 1000) + "Z" for i in range(VISITS + 1)]
        visits = [{"animal": order[i], "entered_at": logged[i], "left_at": logged[i + 1]} for i in range(VISITS)]
        each(lambda visit: create(f"/days/{day}/visits", visit), rng.sample(visits, VISITS))

        cameras = [create(f"/days/{day}/cameras", {"name": f"Camera {i}"}) for i in range(CAMERAS)]
        errors = [rng.randint(-10**8, 10**8) for _ in cameras]
        shots = [rng.randrange(VISITS * VISIT_SECONDS) for _ in range(PHOTOS)]

        def upload(i):
            taken = stamp(shots[i] + errors[i % CAMERAS])
            return create(f"/cameras/{cameras[i % CAMERAS]}/photos?filename=IMG.JPG&taken_at={taken}", JPEG + b"%d" % i)

        photos = each(upload, range(PHOTOS))
        truth = {photo: order[at // VISIT_SECONDS] for photo, at in zip(photos, shots)}
        by_hand = photos[: CAMERAS * IDENTIFIED]
        each(lambda photo: call("PUT", f"/photos/{photo}/identification", {"animals": [truth[photo]]}), by_hand)

        def set_margin(margin):
            assert call("PUT", f"/days/{day}/margin", {"margin_ms": margin})["margin_ms"] == margin

        # Taken as exact, the log contradicts every camera, until it has just the margin that's reported.
        for report in timed("the contradictory cameras", "GET", f"/days/{day}/cameras")["cameras"]:
            assert report["clock"] == "contradictory", report
            needed = report["margin_needed_ms"]
            assert 0 < needed <= ROUGH_MS
            for margin, clock in (needed - 1, "contradictory"), (needed, "narrowed"):
                set_margin(margin)
                assert call("GET", f"/cameras/{report['id']}")["clock"] == clock

        automatic = []
        for margin in ROUGH_MS, ROUGH_MS + 1_000, 600_000:
            set_margin(margin)
            for report, error in zip(timed("the cameras", "GET", f"/days/{day}/cameras")["cameras"], errors, strict=True):
                assert any(span["min_ms"] <= -1000 * error <= span["max_ms"] for span in report["offsets"])
            for photo in all_photos(day):
                if photo["status"] == "doubtful":
                    assert truth[photo["id"]] in photo["candidates"], photo
                else:
                    assert photo["animals"] == [truth[photo["id"]]], photo
            timed("one picture", "GET", f"/photos/{photos[-1]}")
            automatic.append(timed("the tally", "GET", f"/days/{day}")["photos"]["automatic"])

        # A wider margin leaves more to review.
        assert automatic[0] > automatic[1] > automatic[2] == 0, automatic

        # One request leaves all of that out, and changes no clock.
        reports, doubts = call("GET", f"/days/{day}/cameras"), ["ambiguous", "near_changeover"]
        reply = timed("leaving out", "POST", f"/days/{day}/leave-out", {"doubts": doubts})
        assert reply == {"left_out": PHOTOS - len(by_hand)}
        assert call("GET", f"/days/{day}/cameras") == reports

        # Nothing is doubtful now, so only the clocks can hold the day back.
        set_margin(0)
        assert timed("refusing to publish", "PUT", f"/days/{day}/publication", status=409)["error"] == "contradictory_clock"
        set_margin(ROUGH_MS)
        timed("publishing", "PUT", f"/days/{day}/publication")


main()
