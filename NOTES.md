# Notes

## Open questions
- **What if a contradiction has no conflicting pair?** The spec promises one, but it needn't exist.
  An identification can be impossible alone, as when the animal isn't in the log. And once an animal
  visits the yard twice, three identifications can contradict each other though any two agree. The
  service reports an impossible one alone, else a pair whenever there is one, else a group in which
  every picture is needed for the contradiction.
- **Does an identification name every animal in the yard?** Taken as no: it says that the named
  animals were there, and another may have been out of frame. That assigns fewer pictures, and none
  on a guess. An automatic assignment names every animal in the yard.
- **Does review hold back a whole gallery, or only its doubtful pictures?** Both. Staff publish a
  day, which is refused while any of its pictures is doubtful. A picture that becomes doubtful
  afterward leaves the galleries until it's reviewed.
- **Where does a camera's timestamp come from?** The uploader sends it beside the file. The service
  doesn't read EXIF data.
- **Can a clock drift?** Taken as no: a camera has one offset for the whole day. If its clock is set
  during the day, add it as a second camera. If nobody does, its later pictures can go to the wrong
  animal with no warning.
- **How exact is the log?** Taken as exact, and so are the timestamps. If a handler logs a changeover
  40 s early, pictures near other changeovers can go to the wrong animal. A margin around each entry
  and exit would send those for review, at the cost of a longer queue.
- **Should a gallery's files lose their location?** They're sent as they were uploaded, with any
  location that the camera put in them. That could be a foster home's. Stripping it would change the
  files, and their hashes.
- **Should there be a limit on one animal's visits, or on a clock's ranges?** There's none but the
  day's. A volunteer who fills the quotas with overlapping visits can make that day's lists and
  reports run out of memory, and publishing it fail, until visits are removed. Galleries and other days
  keep working, but each such request can take 256 MiB. A limit could refuse a real log.

## Rules that must always hold
1. A picture is assigned automatically only if every clock offset that fits all its camera's
   identifications, reviewed or not, gives the same animals. If no offset fits, nothing from that
   camera is assigned automatically.
2. When identifications contradict each other, we're shown which, and those really do conflict.
3. Correcting the log changes the automatic assignments at once, and never changes a person's choice.
4. The adoption site never gets a doubtful picture, another animal's picture, or a picture from a
   day that staff haven't published. A day can't be published while any of its pictures is doubtful.
5. Only staff can overrule someone else's choice, or change a published day.
6. An upload that was acknowledged isn't lost, and sending it again doesn't make a second picture.
   Its file, day, camera and timestamp never change, and only staff can remove it.
7. The adoption site never waits for an unpublished day to be sorted, and other writers wait for no
   sorting but the check before publishing.
8. Reviewing a picture with no animals, or with all those it was identified as, never changes its
   camera's clock report or another picture's assignment.
9. An account is removed only by someone of a higher role, and loses its access at once. No request
   can give the role `owner`, or remove an owner.

## Other rules
- A visit includes the moment of entering, and not that of leaving. Times are kept to the millisecond.
- One animal's visits on a day can't overlap, so an open visit has to be closed before its next one.
- As evidence, an open visit lasts indefinitely.
- An identification that contradicts others is still saved, and its picture keeps those animals.
- The report in an identification's reply is made after it's saved, so a request that repeats an
  `idempotency-key` gets the report as it is by then. If the report fails, the choice is still saved.
- A picture's review alone decides which galleries get it, and never adds evidence. A review with no
  animals leaves the identification as it was. One that names animals cuts it down to those that both
  name, and withdraws it if none is left. A later review doesn't bring back what was cut.
- What a review leaves of an identification narrows the clock, can be named in a conflict, and counts
  toward the camera's 200.
- Withdrawing a picture's choice, or removing the picture, takes away both its identification and its
  review. Identifying it again replaces both. Once it's reviewed, only staff can do those.
- A file is known by its bytes within a day. Sending it again returns the first picture with 200, or
  409 if the camera or the timestamp differs. To correct those, staff remove it first.
- What staff change in a published day shows in the galleries at once, without publishing again.
- A picture that staff removed comes back if its card is uploaded again. To keep one out, review it
  with no animals.
- Staff can give a role up to their own, apart from `owner`. A removed person's choices stay, and so
  do any accounts that they added. Someone who forgets their password needs a new account.
- Animals, days and cameras can't be removed.
- A day has at most 2,000 visits, 50 cameras, 10,000 pictures and 200 GiB of files. A file has at most
  64 MiB, a camera 200 identified pictures, and a choice 20 animals. The shelter has at most 100,000
  animals, 10,000 days and 5,000 accounts.
