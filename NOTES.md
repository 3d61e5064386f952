# Notes

## Open questions
- May an upload ignore its `idempotency-key`? It does, since replaying the first receipt would acknowledge
  a picture that's since been damaged or removed (rule 6). So a retry gets 200 and not the first 201, and
  another upload under a used key is judged by itself, and never gets 409 `key_reused`.

## Rules that must always hold
1. A picture is assigned automatically only if every clock offset that fits all its camera's
   identifications, reviewed or not, gives the same animals, and none puts it near a logged time of
   its day. If no offset fits, nothing from that camera is assigned automatically.
2. When identifications contradict each other, we're shown which, and those really do conflict.
3. Correcting the log changes the automatic assignments at once, and never changes a person's choice.
   Changing a margin is such a correction, so it never changes an identification or a review.
4. The adoption site never gets a doubtful picture, another animal's picture, or a picture from a
   day that staff haven't published. A day can't be published while any of its pictures is doubtful.
5. Only staff can overrule someone else's choice, or change a published day.
6. When an upload is acknowledged, first or repeated, its picture can be downloaded with exactly those
   bytes. It isn't lost, and sending it again doesn't make a second picture. No request changes its bytes,
   day, camera or timestamp, and only staff can remove it.
7. The adoption site never waits for an unpublished day to be sorted, and other writers wait for no
   sorting but the check before publishing.
8. Reviewing a picture with no animals, or with all those it was identified as, never changes its
   camera's clock report or another picture's assignment.
9. An account is removed only by someone of a higher role, and loses its access at once. No request
   can give the role `owner`. No owner is ever removed or demoted, even if the login is stolen.
10. If every logged time is within its margin of the truth, and a camera's identifications are true and
    its error is constant, it's never called contradictory, and its automatic pictures go to exactly
    the animals that were really in the yard.
11. Where every margin is 0, pictures are sorted by the times as written alone.
12. Leaving out a day's doubtful pictures never replaces an identification or a review, and never changes
    a clock's report.
13. All of such a request's reviews are saved, or none is.
14. No request adds or corrects a visit so that it's closed and lasts 12 hours or more, by its times as
    written.
15. Nobody can publish a day while a contradictory camera has an identified picture that staff haven't
    reviewed.

## Other rules
- A clock's report names a picture that's impossible by itself, else a conflicting pair whenever there
  is one, else a group in which each picture is needed for the contradiction.
- An identification says that its animals were in the yard, and needn't name everyone who was. An
  automatic assignment names every animal in the yard.
- Staff publish a whole day. A picture that becomes doubtful later leaves the galleries, until it's
  reviewed or the evidence settles it.
- The uploader sends a picture's timestamp. The service doesn't read EXIF data.
- A camera has one offset for the day. One whose clock is set midway is added as a second camera.
- Each of a visit's times may be off by its margin, either way. That's the visit's own if it has one,
  larger or smaller, and otherwise its day's. A margin is 0 to 600,000 whole milliseconds. A day's
  starts at 0, and only staff set it. Timestamps are taken as exact.
- A visit that's added or corrected without a margin follows the day's. As with `left_at`, a null is
  the same as leaving it out. A day's margin can't be null.
- A moment is near a logged time from the margin before it, included, to the margin after it, not
  included. An animal may have been in the yard during its visit as written, and near either of its
  times. That decides which offsets fit, and a doubtful picture's candidates.
- A picture is judged first by the times as written. One that would be automatic or `empty_yard` is
  `near_changeover` instead if an offset that fits puts it near any logged time of its day.
- Identifications narrow the clock alone, and never a logged time.
- A contradictory clock's report gives the least margin for the day at which some offset would fit,
  with the visits' own left as they are, unless none up to 600,000 would do.
- Files go to the site as they were uploaded, with any location in them.
- There's no limit on one animal's visits, or on a clock's ranges, but the day's quotas. A log that's
  crowded on purpose may make its own day's lists, reports, leaving out and publishing fail until visits
  are removed.
- A visit includes the moment of entering, and not that of leaving. Times are kept to the millisecond.
- One animal's visits on a day can't overlap as written, whatever their margins, so an open visit has to
  be closed before its next one.
- As evidence, an open visit lasts indefinitely.
- A saved visit of 12 hours or more counts like any other. It can be deleted, or corrected to one that's
  shorter or open.
- An identification that contradicts others is still saved, and its picture keeps those animals.
- The report in an identification's reply is made after it's saved, so a request that repeats an
  `idempotency-key` gets the report as it is by then. If the report fails, the choice is still saved.
- A picture's review alone decides which galleries get it, and never adds evidence. A review with no
  animals leaves the identification as it was. One that names animals cuts it down to those that both
  name, and withdraws it if none is left. A later review doesn't bring back what was cut.
- What a review leaves of an identification narrows the clock, can be named in a conflict, and counts
  toward the camera's 200.
- Withdrawing a picture's choice, or removing the picture, takes away both its identification and its
  review. Identifying it again replaces both. Once it's reviewed, only staff can do those.
- Staff can leave out all of a day's pictures that have one of the doubts they name, published or not.
  Each gets an ordinary review with no animals, as the caller's choice. At least one doubt is named.
- Those pictures are picked by their doubts when the request is made, and saved afterward, so that no
  writer waits for the sorting (rule 7). One that's identified, reviewed or removed in between is skipped,
  and isn't counted. One whose doubt ends in between is still left out, and one that gains a doubt isn't.
- A file is known by its bytes within a day. Sending it again returns the first picture with 200, or
  409 if the camera or the timestamp differs. To correct those, staff remove it first.
- A repeat that gets 200 always replaces the stored copy, damaged or not, which gives its downloads a new
  ETag. The picture counts once toward the quotas.
- What staff change in a published day shows in the galleries at once, without publishing again.
- A picture that staff removed comes back if its card is uploaded again. To keep one out, review it
  with no animals.
- Staff can give a role up to their own, apart from `owner`. A removed person's choices stay, and so
  do any accounts that they added. Someone who forgets their password needs a new account.
- Animals, days and cameras can't be removed.
- A day has at most 2,000 visits, 50 cameras, 10,000 pictures and 200 GiB of files. A file has at most
  64 MiB, a camera 200 identified pictures, and a choice 20 animals. The shelter has at most 100,000
  animals, 10,000 days and 5,000 accounts.
