# Shelter Photo Day Sorter

This HTTP service sorts a shelter's photo day by animal. Handlers log each animal's visit to the yard, and
photographers upload their pictures with their cameras' timestamps. The service works out who is in each
picture, staff check the doubtful ones and publish the day, and the adoption site downloads each animal's
gallery.

A camera's clock is usually wrong. Its **offset** is the time to add to its timestamps to get the handlers'
time. An **identification** is a person's word that certain animals are in a picture. They must have been in
the yard then, so each one narrows down the offsets that fit. Any other picture is assigned automatically if
every offset that fits gives the same animals, and is otherwise **doubtful**. In a **review**, staff decide
whose galleries get a picture, or leave it out by naming no animals. A review adds no evidence about the
clock. Identifications and reviews are both called **choices**.

## A photo day

Start the service, which listens on 127.0.0.1:8080 and saves in data/. Then go on in another terminal.

    stet build
    ADMIN_NAME=shelter ADMIN_PASSWORD='a long password' tmp/main

The commands below send each file's modification time as the camera's, so **copy the card in a way that
keeps those times,** as `-p` does here. Put your card's folder of pictures in place of this one:

    mkdir card && cp -pR /media/CARD/DCIM/100CANON/. card

**An ordinary `cp` loses them,** and so may a download or an editor. The service can't tell, and the whole
card can then be published as one animal's, with nothing doubtful. As a check, identify a picture of the
day's first animal and one of its last. If the times were lost, the clock should be reported as
`contradictory`. In that case leave the day unpublished, copy the card again, and start a new day.

The commands need jq, and curl 7.87 or later. They log a visit by Rex, upload everything in card/ that isn't
hidden, and identify IMG_0001.JPG and IMG_0003.JPG as his, which makes IMG_0002.JPG his too. Then they leave
out the doubtful pictures, publish the day, and save his first picture as rex.jpg. If something can't be
stored, such as a video, they name it on standard error, and neither leave out pictures nor publish.

```sh
url=http://127.0.0.1:8080
token=$(curl -s $url/login --json '{"name":"shelter","password":"a long password"}' | jq -r .token)
api() { route=$1; shift; curl -s -H "Authorization: Bearer $token" "$url$route" "$@"; }

rex=$(api /animals --json '{"name":"Rex"}' | jq -r .id)
day=$(api /days --json '{"name":"Spring photo day"}' | jq -r .id)
camera=$(api /days/$day/cameras --json '{"name":"Canon"}' | jq -r .id)
api /days/$day/visits --json '{"animal":"'$rex'",
  "entered_at":"2027-03-01T10:00:00Z","left_at":"2027-03-01T10:10:00Z"}'

upload_card() {
  failed=0
  for file in card/*; do
    [ -f "$file" ] && api /cameras/$camera/photos --fail-with-body --data-binary "@$file" \
      --url-query "filename=${file#card/}" --url-query "taken_at=$(date -ur "$file" +%FT%T)" ||
      { printf 'Not stored: %s\n' "$file" >&2; failed=1; }
  done
  return $failed
}

# If this is interrupted, or something isn't stored, run the commands again from here.
all_stored=false
upload_card && all_stored=true

# Lists the day's pictures, a page at a time.
photos() {
  from=
  while page=$(api "/days/$day/photos?from=$from"); do
    printf %s "$page" | jq '.photos[]'
    from=$(printf %s "$page" | jq -er .next) || break
  done
}

for id in $(photos | jq -r 'select(.filename | IN("IMG_0001.JPG", "IMG_0003.JPG")) | .id'); do
  api /photos/$id/identification -X PUT --json '{"animals":["'$rex'"]}'
done

if [ "$all_stored" = true ]; then
  # Once any that are worth keeping are reviewed, leave out the rest of the doubtful pictures.
  api /days/$day/leave-out --json '{"doubts":["ambiguous","near_changeover","empty_yard"]}'

  api /days/$day/publication -X PUT
  api "$(api /animals/$rex/gallery | jq -r '.photos[0].url')" -o rex.jpg
fi
```

One identification settles little, since it could be from any moment of the visit. The most useful ones are
the last picture of one animal and the first of the next.

## Reviewing and publishing

A picture's `status` is `identified`, `reviewed`, `automatic` or `doubtful`. A doubtful one has the
`candidates` who may have been in the yard, and the first of these that applies as its `doubt`:

| `doubt` | Why |
|-|-|
| `no_evidence` | None of its camera's pictures is identified |
| `contradiction` | No offset fits its camera's identifications |
| `open_visit` | It may be from after an animal entered whose leaving isn't logged |
| `ambiguous` | Two offsets that fit give different animals, by the times as written |
| `near_changeover` | An offset that fits puts it within a margin of a logged time (see below) |
| `empty_yard` | Every offset that fits gives nobody |

**A clock's report** has `clock`, which is `unknown`, `narrowed` or `contradictory`. If it's narrowed,
`offsets` has the ranges that fit, in milliseconds. If it's contradictory, `conflict` has the identifications
that can't all be right. That's usually a pair, but may be one picture, or a larger group.

**A review doesn't always undo an identification.** One with no animals leaves it as it was. One that names
animals cuts it down to those that both name, and a later review doesn't bring the others back. What's left
is still evidence, and is shown as `identified_as`. So **a wrong identification still counts once its
picture is left out,** and can send other pictures to the wrong animal even with no conflict. To undo one,
review the picture with its real animals, identify it again, or withdraw its choice.

**`leave-out` reviews many pictures at once,** with no animals and in the caller's name. It takes all that
have one of the named doubts, and they stay out even if the doubt then ends. The files stay too, but bringing
the pictures back takes a request for each. Take care with `no_evidence` and `contradiction`, which can
cover nearly a whole card.

**A day is published whole.** That gets 409 `needs_review` while a picture is doubtful. It then gets 409
`contradictory_clock`, with a camera's name and id, while a contradictory camera has a picture whose status
is `identified`. Either end the conflict, or review each of those pictures.

Staff can still change a published day, by `leave-out` too, and that doesn't unpublish it. A picture that
becomes doubtful leaves the galleries, so **removing an identified picture can empty them,** as its evidence
goes with it. If a camera becomes contradictory, its identified pictures stay in the galleries, right or wrong.

## Choosing a margin

Handlers log a changeover late, or only to the minute. A day's **margin** says how far each logged time may
be from the truth, either way, in whole milliseconds from 0 to 600000. It starts at 0, which takes the log as
exact. Set it to at least the worst that the handlers could have been off. This allows a minute and a half:

    api /days/$day/margin -X PUT --json '{"margin_ms":90000}'

A moment is *near* a logged time from the margin before it, included, to the margin after it, not included.
An animal may have been in the yard during its visit, or near either of its times. So a wider margin lets
more offsets fit, and **leaves more to review.** If just one visit is rough, send a `margin_ms` with that
visit, which replaces the day's. Send it with each correction too, or the visit follows the day's again.

A contradictory report's `margin_needed_ms` is the least margin for the day at which some offset would fit,
with the visits' own left as they are. Ten seconds suggests a late handler, and eight minutes a wrong
identification. **It's only a floor,** since the log may be further off than that.

## Routes

The roles are `site`, `volunteer`, `staff`, `admin` and `owner`, and each may do what those before it may.

| Route | Least role | Input, or what it returns |
|-|-|-|
| `POST /login` | anyone | `{name, password}`. Returns a bearer `token` |
| `GET /healthz` | anyone | |
| `POST /logout` | site | |
| `PUT /me/password` | site | `{old_password, new_password}`. Returns a new `token` |
| `GET /accounts`, `POST /accounts`, `DELETE /accounts/:id` | staff | `{name, password, role}`. Gives a role up to the caller's, but never `owner`. Removes only a lower role |
| `GET /animals` | site | Paged |
| `POST /animals`, `PUT /animals/:id` | staff | `{name}` |
| `POST /days` | staff | `{name}` |
| `GET /days`, `GET /days/:id` | volunteer | The list is paged. One day has a count for each status |
| `PUT /days/:id/margin` | staff | `{margin_ms}`. Returns the day |
| `GET /days/:id/visits`, `POST /days/:id/visits` | volunteer | `{animal, entered_at, left_at, margin_ms}`, with times in RFC 3339. The last two are optional. 400 `long_visit` for 12 hours or more |
| `PUT /visits/:id`, `DELETE /visits/:id` | volunteer | The same, to close or correct a visit |
| `POST /days/:id/cameras` | volunteer | `{name}` |
| `GET /days/:id/cameras`, `GET /cameras/:id` | volunteer | The clock's report |
| `POST /cameras/:id/photos?filename=&taken_at=` | volunteer | A JPEG, PNG or WebP file. `taken_at` has no zone, as in `2027-03-01T10:00:00` or `2027:03:01+10:00:00` |
| `GET /days/:id/photos` | volunteer | Paged. `?status=doubtful` is the queue for review |
| `GET /photos/:id`, `GET /photos/:id/file` | volunteer | How it's sorted, and the picture itself |
| `PUT /photos/:id/identification` | volunteer | `{animals}`. Replaces any choice, and returns the clock's report |
| `PUT /photos/:id/review` | staff | `{animals}` |
| `POST /days/:id/leave-out` | staff | `{doubts}`, with at least one. Returns the count as `{left_out}` |
| `DELETE /photos/:id/choice` | volunteer | Withdraws both its identification and its review |
| `DELETE /photos/:id` | staff | |
| `PUT /days/:id/publication`, `DELETE /days/:id/publication` | staff | |
| `GET /animals/:id/gallery` | site | Each picture's `url`, size and SHA-256 |
| `GET /animals/:id/gallery/:photo_id` | site | The picture |

A paged list takes `limit`, and `from`, which is the previous page's `next`. Go on until there's no `next`,
even after a short page. An error is `{error, message}`.

Sending a picture again, with the same camera and timestamp, restores its file if that was damaged or lost.
It gets 200, and keeps its id, filename and choice.

**A token stops working** 30 days after its login, when it logs out, or when its account is removed. An
account has at most 20, so a further login ends the one that was used least recently. Changing the password
ends them all, including the caller's own, and returns a new one. The adoption site should log in again when
it gets 401.

## Running it for a shelter

`HOST`, `PORT` and `DATA` say where the service listens and saves, and `HOSTS` lists the names that it
answers to. Put a proxy with TLS in front of it, and **set `STET_BEHIND_PROXY=https`.** Without that, all
callers count as one address, and a stranger's guesses can get the owner's logins refused with 429.

`ADMIN_NAME` makes an account with the role `owner`, which alone can remove an admin, and can never be
removed. So **the owner's login belongs to the shelter,** and each person should have an account of their own.
Change its password when someone who knew it leaves. A thief who changes it first keeps it for good.

Data from earlier builds still opens, and its accounts keep their roles. To add an owner, start with an
`ADMIN_NAME` that no account has or was made from, since an old name changes nothing. A saved visit of 12
hours or more counts like any other until it's corrected or deleted. A picture that was reviewed before there
was an `identified_as` is no evidence until it's identified again.

## Limits

- **The log is trusted to within its margins.** A visit that's missing, or a time that's further off, can
  send pictures to the wrong animal with no warning.
- **The last correction of a visit wins,** with no warning, even if it undoes someone else's.
- **The uploader sends the timestamp.** The service doesn't read it from the file, or check it.
- **A camera has one offset for the day.** If its clock is set midway, add it as a second camera, or its
  pictures can go to the wrong animal with no warning.
- **An identification never shows that an animal was absent.** An automatic picture goes to every animal in
  the yard, even one that's out of frame.
- **Identifications never narrow a logged time.** A picture near a changeover stays doubtful even if those
  on both sides of it are identified.
- **A review that disagrees with the clock gives no warning.** If you doubt the clock, identify the picture.
- **Files go to the site as uploaded,** with any location in them, which could be a foster home's. Strip that
  before you upload.
- **A log can be crowded on purpose,** even within the quotas in NOTES.md. Many overlapping visits can make
  that day's lists, reports, `leave-out` and publishing take 256 MiB each and fail, until visits are removed.
  Such a `leave-out` gets 500 `unsure`, though it has saved nothing. If the day is published, its animals'
  galleries can fail with 507 too.

## What's proved, and what's only tested

The numbers are those of the rules in NOTES.md, and the files are in src/, where facts.stet defines the
claims' terms. The proofs trust the server library and its store. They don't promise that a request gets an
answer, since it may still panic, or run out of time or memory.

These are proved about sorting, for any stored data (sorting.stet, clock_reports.stet):
- (1) A picture is assigned automatically only if some offset fits all of its camera's identifications,
  reviewed or not. Every offset that fits gives exactly those animals, and none puts it near a logged time.
- (10) Suppose that **every visit is in the log,** under the right animal, and each time is within its margin
  of the truth. If a camera's identifications are true and its error is constant, it's never called
  `contradictory`, and its automatic pictures go to exactly the animals that were really in the yard.
- (3) A person's choice decides a picture's animals, whatever the log says. Any other picture is doubtful
  only if one of the six doubts applies, and gets the first that does.
- If all of a day's margins are 0, its pictures are sorted by the times as written alone (facts.stet).
- (2) A report says `contradictory` exactly when no offset fits. It then names identifications from that
  camera which really do conflict, and each is needed. If any two conflict, it names no more than two.
- A `narrowed` report has just the offsets that fit, for any error that a clock can have. `margin_needed_ms`
  is as described above, and is absent just when no margin would do or the clock isn't contradictory.

These are proved about the galleries (galleries.stet):
- (4) A gallery lists exactly that animal's pictures from published days. A download sends only the file that
  was asked for, and only if it's one of those.
- (7) Neither route sorts an unpublished day.

These are proved about single steps. That a route takes its step, and changes nothing else, is only tested.
- (6) An upload's receipt names a stored picture with the very file that just arrived, and its camera and
  timestamp. Saving a repeat replaces that picture's copy and nothing else, and that step refuses it only if
  the camera or the timestamp differs (uploads.stet).
- (8) A review with no animals, or with all those that were identified, doesn't change which offsets fit, or
  how another picture is sorted (choices.stet).
- (11) `leave-out` picks exactly the day's pictures that have a named doubt when it reads the day. It then
  reviews each with no animals, in the caller's name, unless it's gone or has a choice by now. That edits
  nothing else, and doesn't change which offsets fit (leaving_out.stet).
- (4) Staff can publish a day, even again, exactly when it has no doubtful picture and no identified one from
  a contradictory camera (publishing.stet).

These are proved of every route, including any that's added later (main.stet, store_rules.stet):
- (4) Nobody can publish an unpublished day that has a doubtful picture, or an identified one from a
  contradictory camera.
- Only uploading, a gallery's download and `GET /photos/:id/file` can reach the files.
- (7) Only publishing sorts a day while other writers wait.
- (8) A review never adds evidence, and cuts an identification only as described above.
- (9) No request gives the role `owner`, and only staff can remove an account.

So are these, which are also checked again at each change (store_rules.stet):
- (1) A picture's camera is one of its day's, and no camera is removed or moved to another day.
- (3) Correcting the log or a margin never changes a choice.
- (5) Only staff can overrule someone else's choice, publish a day, or change one that's published.
- (6) A picture's SHA-256, day, camera and timestamp never change. Only staff can remove one, and not in a
  change that also edits an animal, a day, a visit, a camera or another picture.
- (12) No visit is added or corrected so that it's closed and lasts 12 hours or more.

These are only tested:
- Signing in, when a token ends, each route's role, timestamps, a gallery's links, and the JSON.
- That a route saves the visit, margin or choice that it was sent, that one animal's visits don't overlap, and
  that one of just under 12 hours is accepted.
- Which pictures a list or `GET /photos/:id` returns, their order, `chosen_by` and `candidates`, and whether a
  choice is shown as `identified` or `reviewed`.
- A day's counts, `left_out`, the report in an identification's reply, and which refusal publishing gives.
- (4) That the site's replies don't show that an unpublished or a doubtful picture exists.
- (6) That an acknowledged upload can be downloaded with exactly its bytes, despite crashes, disk faults, a
  damaged earlier copy or a repeat under way.
- (8, 11) That a conflict names the same pictures after one is confirmed or left out.
- (9) That only a higher role removes an account, which loses its access at once.
- (11) That a `leave-out` saves all of its reviews or none.

The quotas are checked at run time. So are the rules that a day has each file once, and that its list has only
its own pictures. That a repeat is accepted when the day's quota of bytes is full was checked only by hand.

src/model.tests compares the server with a plain model of a day, through random work. The scripts in test/ run
the built server on old data, a crowded log, the commands above, and days of 10,000 pictures. Sorting that many
takes under 0.2 s, which is measured and not proved.
