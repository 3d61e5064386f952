// Shows how each picture is sorted. A day's doubtful pictures are the queue for review.
import error
import format { Flat }
import json { Json }
import server/http { Request }
import server/verbs { Verbs }
import ./access { Volunteer }
import ./camera_time
import ./facts
import ./paging { Paging }
import ./sorting { Sorter, Status }
import ./state { database, Photo, State }
import ./verdicts { Doubt }

pub fn add_routes(edit router: http.Router<Text>) {
  router.read("GET /photos/:id", show)
  router.read("GET /days/:id/photos", list)
}

data PhotoView is Json {
  id: Text,
  camera: Text,
  filename: Text,
  taken_at: Text,
  status: Status,
  animals: List<Text>,
  chosen_by: Text?,
  identified_as: List<Text>?,
  doubt: Doubt?,
  candidates: List<Text>?,
}

// Whether it shows the picture as the stored log and choices have it.
spec fn is_true_view(shown: PhotoView, state: State, photo: Photo) -> Bool {
  (shown.status is :doubtful) == facts.is_doubtful(state, photo)
    and shown.doubt == facts.doubt_of(state, photo)
    and (shown.status is :identified | :reviewed) == (photo.choice is not none)
    and every animal: Text {
      shown.animals.has(animal) == facts.is_picture_of(state, photo, animal)
    }
    and match shown.identified_as {
      some(animals) => not animals.is_empty() and animals == facts.identified_as(photo)
      none => facts.identified_as(photo).is_empty()
    }
}

fn view(id: Str, photo: Photo, sorter: Sorter) -> PhotoView {
  proved require photo.day == sorter.day
  claim result.id == id and is_true_view(result, sorter.state, photo)

  (assignment, identified_as) = (sorter.assign(photo), photo.identified_as())
  PhotoView {
    id,
    camera: photo.camera,
    filename: photo.filename,
    taken_at: camera_time.format(photo.taken),
    status: assignment.status,
    animals: assignment.animals.sorted(),
    chosen_by: photo.choice?.by,
    identified_as: if identified_as.is_empty() { none } else { identified_as },
    doubt: assignment.doubt,
    candidates: assignment.doubt.map(
      _ => sorter.evidence(photo.camera).candidates(photo.taken).sorted()
    ),
  }
}

fn show(_: Volunteer, request: Request, id: Str) -> PhotoView {
  claim if succeeds {
    any view(photo_id, _, _) returned made { photo_id == id and result == made }
  }

  database.read(request, state => {
    photo = error.found(state.photos.get(id))
    view(id, photo, Sorter.for_cameras(state, photo.day, [photo.camera]))
  })
}

data Wanted is http.Query { status: Status?, paging: Flat<Paging> }
data PhotoList is Json { photos: List<PhotoView>, next: Text? }

// The pictures come a camera at a time, in the order they were taken.
fn list(_: Volunteer, request: Request, id: Str, wanted: Wanted) -> PhotoList {
  database.read(request, state => {
    _ = error.found(state.days.get(id))
    sorter = Sorter(state, id)
    Paging { from, limit } = wanted.paging.value
    rows = state.photos.all_by(it => it.order).under(id)
    page = rows.page(from, limit, (photo_id, photo) => {
      if photo.day != id { panic("the index has a picture under its own day") }
      if wanted.status is some(status) and sorter.assign(photo).status != status { return none }
      view(photo_id, photo, sorter)
    })

    PhotoList { photos: page.items, next: page.next }
  })
}
