# Reviews

## 2027-01-07, of 49142e6

I found no bug in the server, and one in README.md's commands.

### Bug: README.md's photo day silently skips a picture whose filename has a space
- **Input:** the commands under "A photo day", as written, with curl 7.88.1. card/ has eight different
  JPEGs: `IMG_0001.JPG` to `IMG_0003.JPG`, `IMG_0004 (1).JPG`, `IMG_0005 2.JPG`, `a+b.JPG`, `Rex&Bo.JPG`
  and `é.JPG`. Copying two cards into one folder gives names like the fourth and fifth.
- **Right answer:** eight pictures under their own names, or an error for each that wasn't uploaded.
  README.md asks only for "a folder card/ of JPEG files", and the server accepts such names.
- **What happened:** the day had six pictures, and was published. Nothing was printed for the two with
  a space, and the commands exited with 0. Two others were saved as `a b.JPG` and `Rex`.

### For the owner to decide
I saw each of these in the built server. README.md doesn't warn of the first five.
1. **Sending a picture again doesn't mend its damaged file, but says that it's stored.** I cut a stored
   file short, and later deleted it. Downloads got 503. Uploading the original got 200, with the right
   hash, and downloads still got 503, so a photographer might then wipe the only good copy. Removing
   the picture and then uploading it works, but removing one also takes away its choice.
2. **A visit that's missing from the log can send pictures to the wrong animal.** Log Rex from 10:00 to
   10:10, Bo from 10:10 to 10:20, and Cy from 10:30 to 10:40. Rex comes back at 10:20, unlogged. With a
   right clock, truly identify 10:21 and 10:29 as Rex. The clock is `narrowed`, and Cy's picture from
   10:35 is published in Bo's gallery. No program could tell, but rule 10 in NOTES.md promises too much:
   it also needs every visit to be logged.
3. **`leave-out` can still drop nearly a whole card,** and undoing that takes a request for each picture.
   With three ten-minute visits, 900 pictures and one identification, README.md's three doubts left out
   897. With a well-narrowed clock and the first exit unlogged, `open_visit` left out 898. README.md
   warns only of `no_evidence` and `contradiction`.
4. **A crowded day can take down galleries once it's published.** I published the day of
   test/crowded_log.py at a margin of 1000, and set that to 0. One of its animals' gallery got 507, which
   hid a picture from another day too, until I unpublished the crowded one.
5. **A file that was cut short before it was sent is accepted,** as a picture beside the whole one.
6. A correction that lands while `leave-out` runs doesn't save the pictures that it settles. Closing a
   visit was answered 30 ms before the `leave-out`, which still left out that visit's 3,000 pictures.
7. A crowded day's counts, pictures and cameras get 507, publishing 413, and `leave-out` 500 `unsure`.
8. Pictures can go to the wrong animal with no warning if the margin is too narrow, or a clock is set
   midway. A review that disagrees with the clock gives no warning either. An animal that's out of
   frame gets the picture too.
9. An account that staff added outlives them. A removed person's second staff account deleted a picture
   from a published day. A stolen owner's account can't be removed at all.
10. A removed picture is back in its published gallery as soon as staff upload it again. The site gets
    each file's exact bytes, with any location in them.

### What I tried, and found right
- 500 random days against a brute-force model of my own, with times a millisecond apart, margins, and
  open and repeated visits: reports, doubts, candidates, paging, publishing, galleries, and three
  `leave-out` requests at once.
- Strangers, the site and volunteers on routes above their roles. A removed account's name used again.
  An account removed, and a day published, during an upload. An old link and another day's cursor.
- Odd timestamps, filenames, account names and `doubts`, repeated idempotency keys, uploads cut off
  midway, one file sent 32 times by 16 callers, and one file in two days.
- Killing the server during a `leave-out` of 10,000 pictures, which saved all or none. A journal cut
  short and a second server were refused, a changed file wasn't sent whole, and data behind a link opened.
- Files of 64 MiB and a byte more, 1,100 accounts, and five shapes of day with 2,000 visits and 10,000
  pictures, whose counts, lists, `leave-out` and publishing each took under 0.7 s. A gallery over 100
  days of 900 pictures took 0.05 s.
