# Shelter Photo Day Sorter

An HTTP service that sorts a photo day's pictures by animal. Handlers log who is in the yard, and
photographers upload files with their cameras' timestamps. A few pictures are identified by hand,
which narrows down each camera's clock error. A picture is then assigned automatically if every
offset that still fits gives the same animals, allowing for how far off the log may be. Staff review
the rest and publish the day, and the adoption site downloads each animal's gallery.

## Running it

    stet build
    ADMIN_NAME=shelter ADMIN_PASSWORD='a long password' tmp/main

It listens on 127.0.0.1:8080, and saves in data/. `HOST`, `PORT` and `DATA` change those, and `HOSTS`
lists the names that it answers to. Put a proxy with TLS in front of it.

`ADMIN_NAME` makes an account with the role `owner`, the only one that can remove an admin. No request
can give that role or remove an owner, so **the owner's login belongs to the shelter, and not to one
person.** Give each person an account of their own. When someone who knew the owner's password leaves,
change it by `PUT /me/password`, which ends its other sessions too.

Saved accounts keep their roles, so a shelter that's already running gets an owner by starting with a
new `ADMIN_NAME`, which no account has or was made from. Starting with an old name changes nothing.

## A photo day

The commands below send each file's modification time as the camera's, so **copy the card in a way that
keeps those times,** as `-p` does here. Put your card's folder of pictures in place of this one:

    mkdir card && cp -pR /media/CARD/DCIM/100CANON/. card

**An ordinary `cp` loses them,** and so may a download or an editor. Every picture then has the time of
copying, so they all seem to be from the same few seconds. The service can't tell, and the whole card can
be published as one animal's, with nothing doubtful. As a check, identify a picture of the day's first
animal and one of its last. If the times were lost, those should conflict, and the clock is then reported
as `contradictory`. A stored picture's timestamp never changes, so leave that day unpublished, copy
the card again, and start a new day.

The commands need curl 7.87 or later, and jq. They try everything in card/ that isn't hidden. They name
on standard error whatever isn't stored, such as a video or a folder, and then neither leave out pictures
nor publish. Say that IMG_0001.JPG and IMG_0003.JPG show Rex. IMG_0002.JPG is then assigned to him
automatically.

```sh
url=http://127.0.0.1:8080
token=$(curl -s $url/login --json '{"name":"shelter","password":"a long password"}' | jq -r .token)
api() { route=$1; shift; curl -s -H "Authorization: Bearer $token" "$url$route" "$@"; }

rex=$(api /animals --json '{"name":"Rex"}' | jq -r .id)
day=$(api /days --json '{"name":"Spring photo day"}' | jq -r .id)
camera=$(api /days/$day/cameras --json '{"name":"Canon"}' | jq -r .id)
api /days/$day/visits --json '{"animal":"'$rex'",
  "entered_at":"2027-03-01T10:00:00Z","left_at":"2027-03-01T10:10:00Z"}'

upload_card() {
  failed=0
  for file in card/*; do
    [ -f "$file" ] && api /cameras/$camera/photos --fail-with-body --data-binary "@$file" \
      --url-query "filename=${file#card/}" --url-query "taken_at=$(date -ur "$file" +%FT%T)" ||
      { printf 'Not stored: %s\n' "$file" >&2; failed=1; }
  done
  return $failed
}

# If this is interrupted, or something isn't stored, run the commands again from here.
all_stored=false
upload_card && all_stored=true

# Lists the day's pictures, a page at a time.
photos() {
  from=
  while page=$(api "/days/$day/photos?from=$from"); do
    printf %s "$page" | jq '.photos[]'
    from=$(printf %s "$page" | jq -er .next) || break
  done
}

for id in $(photos | jq -r 'select(.filename | IN("IMG_0001.JPG", "IMG_0003.JPG")) | .id'); do
  api /photos/$id/identification -X PUT --json '{"animals":["'$rex'"]}'
done

if [ "$all_stored" = true ]; then
  # Once any that are worth keeping are reviewed, leave out the rest of the doubtful pictures.
  api /days/$day/leave-out --json '{"doubts":["ambiguous","near_changeover","empty_yard"]}'

  api /days/$day/publication -X PUT
  api "$(api /animals/$rex/gallery | jq -r '.photos[0].url')" -o rex.jpg
fi
```

One identification settles little, since it could be from any moment of the visit. The most useful
ones are the last picture of one animal and the first of the next.

## Choosing a margin

Handlers log a changeover late, or only to the minute. A margin says how far each logged time may be
from the truth, either way, in whole milliseconds from 0 to 600000. A day's starts at 0, which takes the
log as exact. Ask the handlers how far off they could have been at worst, and set at least that. For
times that are written to the minute, and up to half a minute late:

    api /days/$day/margin -X PUT --json '{"margin_ms":90000}'
    api /days/$day | jq .photos.doubtful

**A wider margin leaves more to review,** since more offsets fit, and a picture is doubtful if any of
them puts it near a logged time. Say that visits last ten minutes, and two pictures from the very ends
of one are identified. At 30 s, eight minutes of each visit are sorted automatically, and at 90 s
only four. So if just one visit was filled in from memory, send a wide `margin_ms` with that visit, and
leave the day's narrow. A visit's own margin replaces the day's, whether it's larger or smaller. Send it
with each correction too, or the visit goes back to following the day's.

A contradictory clock's `margin_needed_ms` helps to tell a rough log from a wrong identification. Ten
seconds suggests a late handler, and eight minutes a wrong identification. **It's only a floor.** The
log may be further off than that, and with the margin set to it, pictures can then go to the wrong animal.

A new margin takes effect at once, in a published day too, and changes nobody's choice.

## Routes

The roles are `site`, `volunteer`, `staff`, `admin` and `owner`, and each may do what those before it
may.

| Route | Least role | Input, or what it returns |
|-|-|-|
| `POST /login` | anyone | `{name, password}`. Returns a bearer `token` |
| `GET /healthz` | anyone | |
| `POST /logout` | site | |
| `PUT /me/password` | site | `{old_password, new_password}` |
| `GET /accounts`, `POST /accounts`, `DELETE /accounts/:id` | staff | `{name, password, role}`. Gives a role up to the caller's, but never `owner`. Removes only a lower role |
| `GET /animals` | site | Paged |
| `POST /animals`, `PUT /animals/:id` | staff | `{name}` |
| `POST /days` | staff | `{name}` |
| `GET /days`, `GET /days/:id` | volunteer | The list is paged. One day has a count for each status |
| `PUT /days/:id/margin` | staff | `{margin_ms}`. Returns the day, which shows its `margin_ms` wherever it appears |
| `GET /days/:id/visits`, `POST /days/:id/visits` | volunteer | `{animal, entered_at, left_at, margin_ms}`, with times in RFC 3339. `left_at` may come later, and `margin_ms` is optional. 400 `long_visit` if it lasts 12 hours or more |
| `PUT /visits/:id`, `DELETE /visits/:id` | volunteer | The same, to close or correct a visit |
| `POST /days/:id/cameras` | volunteer | `{name}` |
| `GET /days/:id/cameras`, `GET /cameras/:id` | volunteer | The clock's report |
| `POST /cameras/:id/photos?filename=&taken_at=` | volunteer | A JPEG, PNG or WebP file. `taken_at` has no zone, as in `2027-03-01T10:00:00` or `2027:03:01+10:00:00` |
| `GET /days/:id/photos` | volunteer | Paged. `?status=doubtful` is the queue for review |
| `GET /photos/:id`, `GET /photos/:id/file` | volunteer | How it's sorted, and the picture itself |
| `PUT /photos/:id/identification` | volunteer | `{animals}`, as evidence about the clock. Replaces any identification and review. Returns the clock's report |
| `PUT /photos/:id/review` | staff | `{animals}`, which adds no evidence. An empty list leaves the picture out |
| `POST /days/:id/leave-out` | staff | `{doubts}`, a list of one or more of the doubts below. Returns `{left_out}`, the number of pictures that it reviewed |
| `DELETE /photos/:id/choice` | volunteer | Withdraws both its identification and its review |
| `DELETE /photos/:id` | staff | |
| `PUT /days/:id/publication`, `DELETE /days/:id/publication` | staff | Publishing gets 409 `needs_review` while a picture is doubtful, and otherwise 409 `contradictory_clock` as below |
| `GET /animals/:id/gallery` | site | Each picture's `url`, size and SHA-256 |
| `GET /animals/:id/gallery/:photo_id` | site | The picture |

A paged list takes `limit`, and `from`, which is the previous page's `next`. A page may be shorter than
`limit`, so go on until there's no `next`. An error is `{error, message}`.

**Sending a picture again restores its file,** if that was changed, cut short or deleted on the disk. Send
it with the same camera and timestamp. It gets 200, and keeps its id, filename, identification and review.
On a published day, only staff can do that.

**A clock's report** has `clock`, which is `unknown`, `narrowed` or `contradictory`. If it's narrowed,
`offsets` has the ranges of milliseconds that can be added to the camera's time to get the handlers'.
If it's contradictory, `conflict` has the identifications that can't all be right, and
`margin_needed_ms` is the least margin for the day at which some offset would fit, with the visits' own
margins left as they are. That field is absent if no margin up to 600000 would do.

An offset fits an identification if each of its animals may have been in the yard then: during its visit
as written, or near either of its times. A moment is *near* a logged time from the margin before it,
included, to the margin after it, not included.

**A picture's `status`** is `identified`, `reviewed`, `automatic` or `doubtful`. A doubtful one has the
`candidates` who may have been in the yard, and a `doubt`. It's judged first by the times as written:

| `doubt` | Why |
|-|-|
| `no_evidence` | None of its camera's pictures is identified |
| `contradiction` | No offset fits its camera's identifications |
| `open_visit` | It may be from after an animal entered whose leaving isn't logged |
| `ambiguous` | Two offsets that fit give different animals |
| `empty_yard` | Every offset that fits gives nobody |
| `near_changeover` | It would be automatic or `empty_yard`, but an offset that fits puts it near a logged time of its day |

**A picture's identification is kept apart from its review.** The review alone decides which galleries
get the picture, and gives it its `status`, `animals` and `chosen_by`. A review with no animals leaves
the identification as it was. One that names animals cuts it down to those that both name, and a later
review doesn't bring the others back. What's left is still evidence, and the picture shows it as
`identified_as`. A picture with no identification doesn't have that field. So to end a conflict, review
the wrong picture with its real animals, identify it again or withdraw its choice. Leaving it out won't.

**`leave-out` reviews each of a day's pictures that has one of the `doubts`,** with no animals, as the
caller's choice. Those are ordinary reviews, so each can be replaced or withdrawn, and the files stay. It
works on a published day too, and doesn't publish or unpublish one. Take care with `no_evidence` and
`contradiction`, which cover all of a camera's pictures that nobody has chosen for.

**A contradictory camera holds its day back** while it has a picture whose status is `identified`.
Publishing then gets 409 `contradictory_clock`, whose message has the name and id of one such camera. Either
end the conflict, or review each of that camera's identified pictures.

## Limits

- **A contradiction needn't have a pair.** `conflict` may be one picture that's impossible by itself, as
  when its animal isn't in the log, or a group of three or more in which each is needed.
- **An identification needn't name everyone in the yard,** so it never shows that an animal was absent.
  An automatic picture goes to every animal in the yard, even one that's out of frame.
- **A review adds no evidence.** Reviewing a picture as Cy where the clock says Rex gives no warning, and
  leaves its neighbors as Rex's. If you doubt the clock, identify the picture instead.
- **A day is published whole,** once none of its pictures is doubtful. One that becomes doubtful later
  leaves the galleries, and shows in the day's queue for review.
- **A contradiction doesn't unpublish a day.** If a camera becomes contradictory afterward, its identified
  pictures stay in the galleries, right or wrong, even though publishing the day again is refused.
- **`leave-out` goes by the doubts when it's asked.** A picture stays out even if its doubt then ends, as
  when the log is corrected while the request runs. Bringing pictures back takes a request for each.
- **The uploader sends the timestamp.** The service doesn't read it from the file, or check it.
- **A camera has one offset for the day.** If its clock is set midway, add it as a second camera.
  Otherwise its pictures can go to the wrong animal with no warning.
- **The log is trusted to within its margins.** A changeover that's logged 40 s early, with a margin of
  30 s, can send pictures near it or near other changeovers to the wrong animal, with no warning.
- **A visit of 12 hours or more is refused, but a smaller slip isn't caught.** With an exit at 11:10 for
  10:10, the animal gets all the automatic pictures in between, with no warning.
- **Identifications narrow the clock alone,** and never a logged time. So a picture near a changeover
  stays doubtful even if those on both sides of it are identified.
- **Files go to the site as uploaded,** with any location in them, which could be a foster home's. Strip
  that before you upload.
- **A log can be crowded on purpose.** Many overlapping visits can make that day's lists, reports,
  `leave-out` and publishing fail until visits are removed, and each such request can take 256 MiB.
  NOTES.md has the quotas, and there's no other limit on visits or on a clock's ranges. A `leave-out`
  that runs out of memory as it sorts gets 500 `unsure`, though it has saved nothing.
- **No owner is ever removed or demoted, even if the login is stolen.** Changing its password shuts a
  thief out, unless they change it first. A new `ADMIN_NAME` then adds a second owner, but the thief
  keeps the first, with all of its access.
- **A visit of 12 hours or more that an earlier build saved counts like any other.** It can be deleted,
  or corrected to one that's shorter or open.
- **A review that was saved before there was an `identified_as` kept no identification.** To make such a
  picture evidence, identify it again.

## What's proved, and what's tested

The numbers are those of the rules in NOTES.md, and src/facts.stet defines the terms that the claims use.
The proofs trust the server library, with its store and indexes. They don't promise that a request gets
an answer: it may still panic, or run out of time or memory.

Proved about sorting, for any stored data:
- (1, 3) A picture is assigned automatically only if some offset fits all of its camera's
  identifications, reviewed or not. Every offset that fits gives exactly those animals in its day's log,
  and none puts the picture near a logged time.
- (10) Suppose that **every visit is in the log,** under the right animal, and each time is within its
  margin of the truth. If a camera's identifications are true and its error is constant, it's never called
  `contradictory`, and its automatic pictures go to exactly the animals that were really in the yard. With
  a visit missing, they can go to the wrong animal with no warning.
- If all of a day's margins are 0, its pictures are sorted by the times as written alone.
- (3) A person's choice decides a picture's animals, whatever the log says.
- A picture is doubtful only if nobody has chosen for it and one of the six doubts above applies. It gets
  the first of them in that table, except that `near_changeover` comes before `empty_yard`.
- (2) A clock's report says `contradictory` exactly when no offset fits. It then names identifications
  from that camera which really do conflict, and each is needed for the conflict. If any two conflict,
  it names no more than two.
- A `narrowed` report's ranges have just the offsets that fit, for any error that a clock can have.
- `margin_needed_ms` is the least margin for the day at which some offset would fit. It's absent just
  when no margin up to 600000 would do, or the clock isn't contradictory.

Proved about the galleries:
- (4) A gallery lists exactly the pictures from published days that are that animal's, by a person's
  choice or automatically. A download sends only the file that was asked for, and only if it's one of those.
- No other route can reach the files, apart from uploading and `GET /photos/:id/file`.
- (7) Neither gallery route sorts an unpublished day.

Proved about the steps that change a day. That a route takes its step, and changes nothing else, is only
tested:
- (6) An upload's receipt names a stored picture that has the very file that just arrived, with its camera
  and timestamp. Saving a file that the day already has replaces that picture's copy and changes nothing
  else. It's refused only if the camera or the timestamp differs. A repeat can still be refused before that
  step, as a volunteer's is on a published day.
- (8) A review with no animals, or with all those that the picture was identified as, doesn't change
  which offsets fit any clock. Nor does it change another picture's animals, or whether that's doubtful.
- `leave-out` picks exactly the day's pictures that have one of the named doubts when it reads the day.
  So it picks none that was assigned to an animal then. It picks from a camera with no identification
  only if `no_evidence` is named.
- (11) It then reviews each of those with no animals, in the caller's name, unless the picture has been
  removed or has a choice by now. That step edits nothing else. So it replaces no identification or
  review, doesn't publish or unpublish a day, and doesn't change which offsets fit any clock.
- (4) The check before publishing lets staff publish a day exactly when it has no doubtful picture,
  and no identified picture from a contradictory camera. That goes for publishing it again too.

Proved of every route, including any that's added later:
- (4) Nobody can publish an unpublished day while any of its pictures is doubtful, or while a
  contradictory camera has an identified picture that isn't reviewed.
- (7) Only publishing sorts a day while other writers wait.
- (8) A review never adds evidence. With no animals it leaves the identification as it was, and
  otherwise it leaves just the animals that both name.
- (9) No request gives the role `owner`, and only staff can remove an account.

Proved of every route, and checked again at each change:
- (3) Correcting the log, or changing a day's or a visit's margin, never changes a person's choice.
- (5) Only staff can overrule someone else's choice, publish a day, or change one that's published.
- (6) A picture's SHA-256, day, camera and timestamp never change. Only staff can remove one, and not in a
  change that also edits an animal, a day, a visit, a camera or another picture.
- (1) A picture's camera is one of its day's, and no camera is removed or moved to another day.
- (12) No visit is added or corrected so that it's closed and lasts 12 hours or more.

Only tested:
- Signing in, each route's role, reading and writing timestamps, a gallery's links, and the JSON.
- (9) That only a higher role removes an account, and that it loses its access at once.
- (8, 11) That a conflict names the same pictures after a review that confirms one or leaves it out.
- That a route saves the visit, the margin or the choice that it was sent, and that one animal's visits
  don't overlap. That a visit of just under 12 hours is accepted.
- Which pictures `GET /photos/:id` and a day's list return, their `chosen_by` and `candidates`, and
  whether a choice is shown as `identified` or `reviewed`.
- Which refusal publishing gives, and the camera in its message.
- A day's counts, `left_out`, the order of lists, and the report in the reply to an identification.
- (11) That a `leave-out` saves all of its reviews or none, through crashes and disk faults.
- (6) That an acknowledged upload can be downloaded with exactly its bytes, whatever happened to an earlier
  copy, and while it's being sent again. That it survives crashes, and disk faults as it's saved.
- That the site's replies don't show that an unpublished or a doubtful picture exists.
- How long sorting takes.

src/model.tests compares the running server with a plain model of a day, through random work.
test/largest_day.py takes a day of 10,000 pictures through the built server, where sorting them all
takes under 0.2 s. test/largest_rough_log.py checks as large a day against the truth, with a log that's seconds
off. test/largest_card.py leaves out 9,991 pictures in one request, which takes about 0.1 s.
test/crowded_log.py tries a log that's made to be slow to sort, and test/old_data.py and
test/old_long_visit.py open data that earlier builds saved. test/readme_day.py runs the commands under
"A photo day", on a card that's copied as shown there, and on cards with odd names and with files that
can't be stored.

Checked at run time: the quotas in NOTES.md, that no route gives a day the same file twice, and that
each picture in a day's list is from that day.
