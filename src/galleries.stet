// Each animal's gallery, which is all of the pictures that the adoption site can get.
import error
import json { Json }
import server/attachments
import server/http { Request, SignedIn }
import server/verbs { Verbs }
import ./downloads
import ./facts
import ./sorting { Sorter }
import ./state { database, Photo, State }

pub fn add_routes(edit router: http.Router<Text>) {
  // Volunteers can make an unpublished day slow to sort, and the site must never wait for that.
  claim before Sorter.for_cameras(state, day, _) { facts.is_published(state, day) }

  router.read("GET /animals/:id/gallery", list)
  router.stream("GET /animals/:id/gallery/:photo_id", download)
}

// Whether the adoption site may have the picture as one of this animal's.
spec fn belongs(state: State, animal: Str, photo: Photo) -> Bool {
  facts.is_published(state, photo.day) and facts.is_picture_of(state, photo, animal)
}

// The days on which the animal is in the log or in someone's choice, oldest first.
fn days_of(state: State, animal: Str) -> List<Text> {
  claim every id: Text {
    if state.photos.row(id) is some(photo) and facts.is_picture_of(state, photo, animal) {
      result.has(photo.day)
    }
  }

  var days = Set<Text>()
  for row in state.visits.all_with_key(it => it.animal, animal) {
    invariant every id: Text {
      if state.visits.row(id) is some(visit) and visit.stay.animal == animal {
        days.has(visit.day) or _rest.rows_left().has(id)
      }
    }

    days.add(row.value().day)
  }

  spec logged = days
  for row in state.photos.all_with_key(it => it.chosen, animal) {
    invariant every day in logged { days.has(day) }
    invariant every id: Text {
      if state.photos.row(id) is some(photo)
          and photo.choice is some(choice)
          and choice.animals.has(animal) {
        days.has(photo.day) or _rest.rows_left().has(id)
      }
    }

    days.add(row.value().day)
  }

  prove every id: Text {
    if state.photos.row(id) is some(photo) and facts.is_picture_of(state, photo, animal) {
      days.has(photo.day)
    }
  }

  days.keys().sorted()
}

// The gallery's pictures from one day, a camera at a time, in the order they were taken.
fn photos_on(state: State, day: Str, animal: Str) -> List<(Text, Photo)> {
  claim every (id, photo) in result {
    state.photos.row(id) == photo and belongs(state, animal, photo)
  }

  claim every id: Text {
    if state.photos.row(id) is some(photo) and photo.day == day and belongs(state, animal, photo) {
      result.has((id, photo))
    }
  }

  if not state.is_published(day) { return [] }
  sorter = Sorter(state, day)
  var found = List<(Text, Photo)>()
  for row in state.photos.all_with_key(it => it.day, day) {
    invariant every id: Text {
      if state.photos.row(id) is some(seen) and seen.day == day and belongs(state, animal, seen) {
        found.has((id, seen)) or _rest.rows_left().has(id)
      }
    }

    photo = row.value()
    if sorter.assign(photo).animals.has(animal) { found.push((row.key(), photo)) }
  }

  found.sort_by(((_, photo)) => (photo.camera[..], photo.taken))
  found
}

data Picture { id: Text, day: Text, url: Text, media_type: Text, bytes: Int, sha256: Text }
data Gallery is Json { id: Text, name: Text, photos: List<Picture> }

fn picture(animal: Str, id: Str, photo: Photo) -> Picture {
  Picture {
    id,
    day: photo.day,
    url: "/animals/{animal}/gallery/{id}",
    media_type: photo.media_type,
    bytes: photo.file.blob.size,
    sha256: photo.file.sha256,
  }
}

// Whether it lists every picture that belongs in the animal's gallery, and no other.
spec fn is_gallery_of(gallery: Gallery, state: State, animal: Str) -> Bool {
  every shown in gallery.photos {
    state.photos.row(shown.id) is some(photo)
      and belongs(state, animal, photo)
      and shown.sha256 == photo.file.sha256
  }
    and every id: Text {
      if state.photos.row(id) is some(photo) and belongs(state, animal, photo) {
        any shown in gallery.photos { shown.id == id }
      }
    }
}

fn gallery_of(state: State, id: Str) -> Gallery {
  claim succeeds == (state.animals.row(id) is not none)
  claim if succeeds { is_gallery_of(result, state, id) }

  animal = error.found(state.animals.get(id))
  rows = days_of(state, id).flat_map(day => photos_on(state, day, id))
  Gallery {
    id,
    name: animal.name,
    photos: rows.map(((photo_id, photo)) => picture(id, photo_id, photo)),
  }
}

fn list(_: SignedIn<Text>, request: Request, id: Str) -> Gallery {
  claim if succeeds {
    any gallery_of(_, animal) returned gallery { animal == id and result == gallery }
  }

  database.read(request, state => gallery_of(state, id))
}

// An old link stops working when its picture leaves the gallery.
fn photo_in_gallery(state: State, animal: Str, id: Str) -> Photo {
  claim succeeds == (state.photos.row(id) is some(photo) and belongs(state, animal, photo))
  claim if succeeds { state.photos.row(id) == result }

  photo = error.found(state.photos.get(id))
  if not state.is_published(photo.day) { fail error.not_found() }
  sorter = Sorter.for_cameras(state, photo.day, [photo.camera])
  if not sorter.assign(photo).animals.has(animal) { fail error.not_found() }
  photo
}

fn download(_: SignedIn<Text>, edit out: http.Stream, request: Request, id: Str, photo_id: Str) {
  claim before attachments.show(_, _, file, _, _) {
    any photo_in_gallery(_, animal, asked) returned photo {
      animal == id and asked == photo_id and photo.file == file
    }
  }

  claim never uses files except [attachments.show]

  downloads.send_file(edit out, request, () => {
    database.read(request, state => photo_in_gallery(state, id, photo_id))
  })
}
