// The stored data, and the list of the rules that every change to it follows.
import error
import server/attachments
import server/saved_state { Tx }
import server/store
import ./facts
import ./store_rules
import ./yard { Instant, Margin, Stay }

pub type Name = Text where not it.is_blank() and it.size <= 255, "must be 1 to 255 bytes of text"

pub data Animal { name: Name }
pub data Day { name: Name, is_published: Bool = false, margin: Margin = 0 }
pub data Visit { day: Text, stay: Stay }
pub data Camera { day: Text, name: Name }

pub type AnimalIds = List<Text> where it.size <= 20, "can't have more than 20 animals"
pub type ChoiceKind = identification | review

pub data Choice {
  kind: ChoiceKind,
  animals: AnimalIds,    // whose galleries get the picture
  by: Text,              // the id of the account that chose
  kept: AnimalIds = [],  // what a review has left of the picture's identification
} where kind is :review or (not animals.is_empty() and kept.is_empty())

// Only a person's choice is stored. An automatic assignment is worked out whenever it's needed, so
// it can't be out of date, and has no way to overwrite a choice.
pub data Photo {
  day: Text,
  camera: Text,
  filename: Name,
  taken: Instant,  // by the camera's clock
  file: attachments.File,
  media_type: Text,
  choice: Choice? = none,
}

// The animals of its identification, reviewed or not. It's empty if the picture isn't evidence.
pub fn Photo.identified_as(self) -> AnimalIds {
  claim result == facts.identified_as(self)

  choice = @choice else return []
  match choice.kind {
    :identification => choice.animals
    :review => choice.kept
  }
}

pub data VisitIndexes { day: store.Index<Text>, animal: store.Index<Text> }

VisitIndexes is store.Indexes<Text, Visit> {
  fn add_keys(edit self, _id: Text, visit: Visit) {
    @day.add(visit.day)
    @animal.add(visit.stay.animal)
  }
}

pub data CameraIndexes { day: store.Index<Text> }

CameraIndexes is store.Indexes<Text, Camera> {
  fn add_keys(edit self, _id: Text, camera: Camera) { @day.add(camera.day) }
}

pub data PhotoIndexes {
  day: store.Index<Text>,
  order: store.Index<(Text, Text, Int)>,  // by day, camera and timestamp
  contents: store.Index<(Text, Text)>,    // by day and hash
  identified: store.Index<Text>,          // by camera
  chosen: store.Index<Text>,              // by animal
}

PhotoIndexes is store.Indexes<Text, Photo> {
  fn add_keys(edit self, _id: Text, photo: Photo) {
    // A proof can't follow the loop below, so these say which keys each index gets.
    claim every day: Text { @day.has(day) == ((old @day).has(day) or day == photo.day) }
    claim every key: (Text, Text, Int) {
      @order.has(key) == ((old @order).has(key) or key == (photo.day, photo.camera, photo.taken))
    }

    claim every key: (Text, Text) {
      @contents.has(key) == ((old @contents).has(key) or key == (photo.day, photo.file.sha256))
    }

    claim every camera: Text {
      @identified.has(camera) == ((old @identified).has(camera) or facts.is_evidence(photo, camera))
    }

    claim every animal: Text {
      @chosen.has(animal)
        == ((old @chosen).has(animal)
          or (photo.choice is some(choice) and choice.animals.has(animal)))
    }

    @day.add(photo.day)
    @order.add((photo.day, photo.camera, photo.taken))
    @contents.add_unique((photo.day, photo.file.sha256))
    if not photo.identified_as().is_empty() { @identified.add(photo.camera) }
    choice = photo.choice else return
    for animal in choice.animals { @chosen.add(animal) }
  }
}

pub type State {
  pub animals: store.Table<Text, Animal> = store.Table(max_rows: 100_000),
  pub days: store.Table<Text, Day> = store.Table(max_rows: 10_000),
  pub visits: store.Table<Text, Visit, store.InMemory, VisitIndexes> = store.Table(),
  pub cameras: store.Table<Text, Camera, store.InMemory, CameraIndexes> = store.Table(),
  pub photos: store.Table<Text, Photo, store.InMemory, PhotoIndexes> = store.Table(),
}

pub State is store.Tables

pub const database = saved_state.Database<State>.new()

// Fails with 400 unless the animal that a request's body names exists.
pub fn State.check_animal(self, id: Str) {
  if not @animals.has(id) {
    fail error.bad_request("there's no such animal", code: "unknown_animal")
  }
}

pub fn State.is_published(self, day: Str) -> Bool { @days.get(day)?.is_published == true }

pub State is saved_state.Stored {
  keeps_members = true
  keeps_files = true

  // The numbers are those in NOTES.md.
  fn rules(before: State, after: State, edit tx: Tx) {
    store_rules.corrections_keep_choices(before, after, edit tx)          // rule 3
    store_rules.visits_are_short(before, after, edit tx)                  // rule 12
    store_rules.only_staff_overrule(before, after, edit tx)               // rule 5
    store_rules.only_staff_change_published_days(before, after, edit tx)  // rule 5
    store_rules.pictures_stay_as_uploaded(before, after, edit tx)         // rule 6
    store_rules.only_staff_remove_pictures(before, after, edit tx)        // rule 6
    store_rules.cameras_stay_with_their_day(before, after, edit tx)       // rule 1
    store_rules.guard_quotas(before, after, edit tx)

    // These are only proved. Checking the first would sort the whole day a second time.
    if not tx.skips_proof {
      proved require store_rules.only_ready_days_are_published(before, after)  // rule 4
      proved require store_rules.reviews_only_cut(before, after)               // rule 8
    }
  }
}
