// Each animal's gallery, which is all of the pictures that the adoption site can get.
import error
import json { Json }
import server/attachments
import server/http { Request, SignedIn }
import server/verbs { Verbs }
import ./facts
import ./sorting { Sorter }
import ./state { database, Photo, State }

pub fn add_routes(edit router: http.Router<Text>) {
  router.read("GET /animals/:id/gallery", list)
  router.stream("GET /animals/:id/gallery/:photo_id", download)
}

// Both routes ask this, so an old link stops working when its picture leaves the gallery.
fn is_in_gallery(state: State, animal: Str, photo: Photo, sorter: Sorter) -> Bool {
  proved require identical(sorter.state, state) and sorter.day == photo.day
  claim result
    == (state.days.row(photo.day)?.is_published == true
      and facts.is_picture_of(state, photo, animal))

  state.is_published(photo.day) and sorter.assign(photo).animals.has(animal)
}

// The days on which the animal is in the log or in someone's choice, oldest first.
fn days_of(state: State, animal: Str) -> List<Text> {
  var days = Set<Text>()
  for row in state.visits.all_with_key(it => it.animal, animal) { days.add(row.value().day) }
  for row in state.photos.all_with_key(it => it.chosen, animal) { days.add(row.value().day) }
  days.keys().sorted()
}

// The gallery's pictures from one day, a camera at a time, in the order they were taken.
fn photos_on(state: State, day: Str, animal: Str) -> List<(Text, Photo)> {
  sorter = Sorter(state, day)
  var found = List<(Text, Photo)>()
  for row in state.photos.all_with_key(it => it.day, day) {
    photo = row.value()
    if is_in_gallery(state, animal, photo, sorter) { found.push((row.key(), photo)) }
  }

  found.sort_by(((_, photo)) => (photo.camera[..], photo.taken))
  found
}

data Picture { id: Text, day: Text, url: Text, media_type: Text, bytes: Int, sha256: Text }
data Gallery is Json { id: Text, name: Text, photos: List<Picture> }

fn picture(animal: Str, id: Str, photo: Photo) -> Picture {
  Picture {
    id,
    day: photo.day,
    url: "/animals/{animal}/gallery/{id}",
    media_type: photo.media_type,
    bytes: photo.file.blob.size,
    sha256: photo.file.sha256,
  }
}

fn list(_: SignedIn<Text>, request: Request, id: Str) -> Gallery {
  database.read(request, state => {
    animal = error.found(state.animals.get(id))
    var photos = List<Picture>()
    for day in days_of(state, id) {
      for (photo_id, photo) in photos_on(state, day, id) {
        photos.push(picture(id, photo_id, photo))
      }
    }

    Gallery { id, name: animal.name, photos }
  })
}

fn download(_: SignedIn<Text>, edit out: http.Stream, request: Request, id: Str, photo_id: Str) {
  photo = database.read(request, state => {
    found = error.found(state.photos.get(photo_id))
    sorter = Sorter.for_cameras(state, found.day, [found.camera])
    if not is_in_gallery(state, id, found, sorter) { fail error.not_found() }
    found
  })

  attachments.show(request, database.upload_folder(), photo.file, photo.media_type, edit out)
}
