# Notes

## Open questions
There are none.

## Rules that must always hold
1. A picture is assigned automatically only if every clock offset that fits all its camera's
   identifications, reviewed or not, gives the same animals, and none puts it near a logged time of
   its day. If no offset fits, nothing from that camera is assigned automatically.
2. When identifications contradict each other, we're shown which, and those really do conflict.
3. Correcting the log changes the automatic assignments at once, and never changes a person's choice.
   Changing a margin is such a correction.
4. The adoption site never gets a doubtful picture, another animal's picture, or a picture from a
   day that staff haven't published. Nobody can publish a day while any of its pictures is doubtful, or
   while a contradictory camera has an identified picture that staff haven't reviewed.
5. Only staff can overrule someone else's choice, or change a published day.
6. When an upload is acknowledged, first or repeated, its picture can be downloaded with exactly those
   bytes. It isn't lost, and sending it again doesn't make a second picture. No request changes its bytes,
   day, camera or timestamp, and only staff can remove it.
7. The adoption site never waits for an unpublished day to be sorted, and other writers wait for no
   sorting but the check before publishing.
8. A review never adds evidence. One with no animals, or with all those that the picture was identified
   as, never changes its camera's clock report or another picture's assignment.
9. An account is removed only by someone of a higher role, and loses its access at once. No request
   can give the role `owner`. No owner is ever removed or demoted, even if the login is stolen.
10. Suppose that every visit is in the log, under the right animal, and each time is within its margin of
    the truth. If a camera's identifications are true and its error is constant, it's never called
    contradictory, and its automatic pictures go to exactly the animals that were really in the yard.
11. Leaving out a day's doubtful pictures saves all of its reviews or none. It never replaces an
    identification or a review, and never changes a clock's report.
12. No request adds or corrects a visit so that it's closed and lasts 12 hours or more, by its times as
    written.

## Other rules
- A visit includes the moment of entering, and not that of leaving. As evidence, an open one lasts
  indefinitely. Times are kept to the millisecond, and no margin applies to a camera's timestamps.
- One animal's visits on a day can't overlap as written, whatever their margins, so an open visit has to
  be closed before its next one.
- A null for a visit's `left_at` or `margin_ms` is the same as leaving it out. A day's margin can't be null.
- An identification that contradicts others is still saved, and its picture keeps those animals.
- If one picture is impossible by itself, a clock's report names that one, and not a pair.
- The report in an identification's reply is made after it's saved, so a request that repeats an
  `idempotency-key` gets the report as it is by then. If the report fails, the choice is still saved.
- `leave-out` picks its pictures first, and saves afterward (rule 7). One that's identified, reviewed or
  removed in between is skipped, and isn't counted. One that gains a doubt in between isn't left out.
- A file is known by its bytes within a day. Sending it again gets 409 if the camera or the timestamp
  differs. To correct those, staff remove the picture first.
- A repeat that gets 200 always replaces the stored copy, damaged or not, which gives its downloads a new
  ETag. The picture counts once toward the quotas.
- An upload ignores its `idempotency-key`, since the first receipt may no longer be true (rule 6). So a
  retry gets 200 and not the first 201, and another file under a used key is judged by itself.
- A picture that staff removed comes back, with a new id and no choice, if its card is uploaded again. To
  keep one out, review it with no animals.
- What staff change in a published day shows in the galleries at once, without publishing again.
- A removed person's choices stay, and so do any accounts that they added. Someone who forgets their
  password needs a new account.
- Animals, days and cameras can't be removed.
- A day has at most 2,000 visits, 50 cameras, 10,000 pictures and 200 GiB of files. A file has at most
  64 MiB, a camera 200 pictures with an identification, reviewed or not, and a choice 20 animals. The
  shelter has at most 100,000 animals, 10,000 days and 5,000 accounts. A page has 1 to 1,000 items, and
  `limit` is 200 unless it's sent.
