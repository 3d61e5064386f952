#!/usr/bin/env python3
"""Sorts the largest day that the quotas allow, from a log whose times are up to 3 s off."""
import random

from built_server import Server, call, timed
from large_day import CAMERAS, PHOTOS, LargeDay

IDENTIFIED, ROUGH_MS = 180, 3_000


def set_margin(day, margin):
    assert call("PUT", f"{day.path}/margin", {"margin_ms": margin})["margin_ms"] == margin


def each_camera_needs_just_the_margin_reported(day):
    """Taken as exact, the log contradicts every camera."""
    for report in day.reports():
        assert report["clock"] == "contradictory", report
        needed = report["margin_needed_ms"]
        assert 0 < needed <= ROUGH_MS
        for margin, clock in (needed - 1, "contradictory"), (needed, "narrowed"):
            set_margin(day, margin)
            assert call("GET", f"/cameras/{report['id']}")["clock"] == clock


def wider_margins_stay_true_and_leave_more_to_review(day):
    automatic = []
    for margin in ROUGH_MS, ROUGH_MS + 1_000, 600_000:
        set_margin(day, margin)
        day.check_clocks()
        day.check_pictures()
        timed("one picture", "GET", f"/photos/{day.photos[-1]}")
        automatic.append(day.tally()["automatic"])
    assert automatic[0] > automatic[1] > automatic[2] == 0, automatic


def leaving_the_rest_out_changes_no_clock(day):
    reports, doubts = day.reports(), ["ambiguous", "near_changeover"]
    reply = timed("leaving out", "POST", f"{day.path}/leave-out", {"doubts": doubts})
    assert reply == {"left_out": PHOTOS - CAMERAS * IDENTIFIED}
    assert day.reports() == reports


def only_the_clocks_then_hold_the_day_back(day):
    set_margin(day, 0)
    refusal = timed("refusing to publish", "PUT", f"{day.path}/publication", status=409)
    assert refusal["error"] == "contradictory_clock"
    set_margin(day, ROUGH_MS)
    timed("publishing", "PUT", f"{day.path}/publication")


def main():
    with Server():
        day = LargeDay(random.Random(1), log_error_ms=ROUGH_MS)
        day.take_pictures(lambda i: i % CAMERAS)
        day.identify(day.photos[: CAMERAS * IDENTIFIED])

        each_camera_needs_just_the_margin_reported(day)
        wider_margins_stay_true_and_leave_more_to_review(day)
        leaving_the_rest_out_changes_no_clock(day)
        only_the_clocks_then_hold_the_day_back(day)


main()
