# Reviews

## 2027-01-07, of 49142e6

I found no bug in the server, and one in README.md's commands.

### Bug: README.md's photo day silently skips a picture whose filename has a space
- **Input:** the commands under "A photo day", as written, with curl 7.88.1. card/ has eight different
  JPEGs: `IMG_0001.JPG` to `IMG_0003.JPG`, `IMG_0004 (1).JPG`, `IMG_0005 2.JPG`, `a+b.JPG`, `Rex&Bo.JPG`
  and `é.JPG`. Copying two cards into one folder gives names like the fourth and fifth.
- **Right answer:** eight pictures under their own names, or an error for each that wasn't uploaded.
  README.md asks only for "a folder card/ of JPEG files", and the server accepts such names.
- **What happened:** the day had six pictures, and was published. Nothing was printed for the two with
  a space, and the commands exited with 0. Two others were saved as `a b.JPG` and `Rex`.

### For the owner to decide
I saw each of these in the built server. README.md doesn't warn of the first five.
1. **Sending a picture again doesn't mend its damaged file, but says that it's stored.** I cut a stored
   file short, and later deleted it. Downloads got 503. Uploading the original got 200, with the right
   hash, and downloads still got 503, so a photographer might then wipe the only good copy. Removing
   the picture and then uploading it works, but removing one also takes away its choice.
2. **A visit that's missing from the log can send pictures to the wrong animal.** Log Rex from 10:00 to
   10:10, Bo from 10:10 to 10:20, and Cy from 10:30 to 10:40. Rex comes back at 10:20, unlogged. With a
   right clock, truly identify 10:21 and 10:29 as Rex. The clock is `narrowed`, and Cy's picture from
   10:35 is published in Bo's gallery. No program could tell, but rule 10 in NOTES.md promises too much:
   it also needs every visit to be logged.
3. **`leave-out` can still drop nearly a whole card,** and undoing that takes a request for each picture.
   With three ten-minute visits, 900 pictures and one identification, README.md's three doubts left out
   897. With a well-narrowed clock and the first exit unlogged, `open_visit` left out 898. README.md
   warns only of `no_evidence` and `contradiction`.
4. **A crowded day can take down galleries once it's published.** I published the day of
   test/crowded_log.py at a margin of 1000, and set that to 0. One of its animals' gallery got 507, which
   hid a picture from another day too, until I unpublished the crowded one.
5. **A file that was cut short before it was sent is accepted,** as a picture beside the whole one.
6. A correction that lands while `leave-out` runs doesn't save the pictures that it settles. Closing a
   visit was answered 30 ms before the `leave-out`, which still left out that visit's 3,000 pictures.
7. A crowded day's counts, pictures and cameras get 507, publishing 413, and `leave-out` 500 `unsure`.
8. Pictures can go to the wrong animal with no warning if the margin is too narrow, or a clock is set
   midway. A review that disagrees with the clock gives no warning either. An animal that's out of
   frame gets the picture too.
9. An account that staff added outlives them. A removed person's second staff account deleted a picture
   from a published day. A stolen owner's account can't be removed at all.
10. A removed picture is back in its published gallery as soon as staff upload it again. The site gets
    each file's exact bytes, with any location in them.

### What I tried, and found right
- 500 random days against a brute-force model of my own, with times a millisecond apart, margins, and
  open and repeated visits: reports, doubts, candidates, paging, publishing, galleries, and three
  `leave-out` requests at once.
- Strangers, the site and volunteers on routes above their roles. A removed account's name used again.
  An account removed, and a day published, during an upload. An old link and another day's cursor.
- Odd timestamps, filenames, account names and `doubts`, repeated idempotency keys, uploads cut off
  midway, one file sent 32 times by 16 callers, and one file in two days.
- Killing the server during a `leave-out` of 10,000 pictures, which saved all or none. A journal cut
  short and a second server were refused, a changed file wasn't sent whole, and data behind a link opened.
- Files of 64 MiB and a byte more, 1,100 accounts, and five shapes of day with 2,000 visits and 10,000
  pictures, whose counts, lists, `leave-out` and publishing each took under 0.7 s. A gallery over 100
  days of 900 pictures took 0.05 s.

## 2027-01-07, of e89fca4

A second review of the same code, which looked where the first didn't. I found no bug in the server, and
one more in README.md's commands. The first review's bug is still there.

### Bug: README.md's photo day silently skips a JPEG whose name doesn't end in `.JPG`
- **Input:** the commands under "A photo day", as written. card/ has six different JPEGs: `IMG_0001.JPG`
  to `IMG_0003.JPG`, `IMG_0004.jpg`, `IMG_0005.jpeg` and `IMG_0006.JPEG`. Phones and editors write such
  names.
- **Right answer:** six pictures, or a word about each that wasn't uploaded. README.md asks only for
  "a folder card/ of JPEG files", and the server accepts such names.
- **What happened:** the day had three pictures, and was published. No error was printed, and the
  commands exited with 0.

### For the owner to decide
I saw each of these in the built server. Unless an item says otherwise, the log has Rex from 10:00 to
10:10, Bo to 10:20 and Cy to 10:30, and the clock is right.
1. **A card that's copied with plain `cp` can all go to one animal.** The copies get the time of copying,
   which README.md's commands send as `taken_at`. With its own log, 900 pictures taken over half an hour
   all had the same second. 898 were `automatic`, none was doubtful, and all were published as Rex's.
   README.md does ask for the camera's times, but doesn't say how easily they're lost, or what follows.
2. **A day can be published while a clock is `contradictory`, with the wrong picture in a gallery.** A
   volunteer identified 10:00:10, 10:09:50 and Cy's picture from 10:25 as Rex. After a `leave-out` of
   `contradiction`, publishing got 200, and Rex's gallery had Cy's picture. The day's counts showed 0
   doubtful, and neither they nor the reply to publishing mention the conflict.
3. **Leaving out a wrongly identified picture leaves its harm.** Two of Bo's pictures were identified as
   Rex, and staff reviewed both with no animals. A third of Bo's was still published as Rex's. That's
   rule 8, but README.md warns of it only where there's a conflict, and here there was none.
4. **A mistyped exit puts an animal in every later picture.** With Rex's `left_at` in 2072, Bo's and Cy's
   automatic pictures were published in his gallery too, with no warning. A missing exit is caught, as
   `open_visit`, but a visit of 45 years isn't.
5. **One correction of the log silently undoes another.** Staff moved an exit to 10:08 and gave the visit
   a margin. A volunteer then corrected its entry from an older copy, which put back 10:10 and dropped the
   margin. `If-Match` is ignored. A volunteer can also delete a visit that someone else logged.
6. **Removing one identified picture can empty a published day's galleries.** Staff removed one of two,
   and got a plain 204. The three galleries went from 3, 1 and 1 pictures to 1, 0 and 0.
7. **README.md says to use a proxy, but not to set `STET_BEHIND_PROXY`.** Without that, all callers count
   as one address. While a stranger guessed at the owner's password, four of the owner's six logins got
   429. With it set, all nine got 200. I sent `X-Forwarded-For` myself, and ran no proxy.
8. **README.md doesn't say when a token stops working,** which the adoption site needs to know. An
   account's 21st session ends its least recently used, and the server's log says that each ends after 30
   days. `PUT /me/password` ends the caller's own too, not just the "other" ones, and returns a new `token`.
9. Each gallery sorts its days afresh. On a day of 2,000 animals and 10,000 pictures, one took 0.07 s, so
   fetching them all in turn would take over two minutes. With 60 animals and 900 pictures, all 60 took
   under 0.1 s.

### What I tried, and found right
- Ten stops by SIGKILL or SIGTERM under 24 uploaders. All 2,666 acknowledged files came back whole, and
  none was left without a picture. Also a limit on file size in place of a full disk, 128 file
  descriptors, and thirty 30 MiB uploads at once in 256 MiB of memory.
- Starting with an older journal, with none, and without the files' folder. No file was deleted in the
  five seconds that I waited after the first two, and putting back the newer journal, or the folder,
  restored every picture.
- A picture removed and uploaded again during its download, and 2,000 uploads of four files racing with
  their removal. Publishing racing a volunteer's upload, deleted visit or withdrawal, 200 times. Two
  volunteers racing for 260 pictures and the quota of 200, and 32 overlapping visits at once.
- HEAD, `Range` and `If-None-Match` on a gallery's file, before and after unpublishing. PNG, WebP, HEIC,
  empty, chunked, gzipped and partial uploads. One idempotency key for different files or identifications.
- Visits with zones, a change to summer time, a leap second and the years 0 and 9999. Odd JSON for a
  margin or a review, and ids and cursors of 31,000 bytes.
- Paging through 900 pictures with three timestamps among them, while removing and reviewing each page.
  10,000 days and 100,000 animals, paged after a restart. One more of either gets 507.
- 200 callers at once on the galleries of the largest day, and publishing it under load. Four shapes of
  day with 50 cameras and 10,000 identifications, some wrong, whose reports together took under 1 s.
