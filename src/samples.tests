// Short ways to write the logs and sightings that the core's tests use.
import ./calibration { Sighting }
import ./yard { Instant, Stay }

pub fn stay(animal: Str, entered: Instant, left: Instant?) -> Stay {
  Stay { animal, entered, left }
}

pub fn seen(taken: Instant, animals: List<Text>) -> Sighting {
  Sighting { photo: "at {taken}", taken, animals }
}

// A world that's small enough to try every offset in, and in which times often tie.
pub type Pet = rex | bo | cy
pub type Tick = Int where 0 <= it <= 12
pub type Length = Int where 1 <= it <= 6
pub data SmallStay { pet: Pet, entered: Tick, length: Length }
pub data SmallSighting { pet: Pet, other: Pet?, taken: Tick }
pub type SmallLog = List<SmallStay> where it.size <= 8
pub type SmallSightings = List<SmallSighting> where it.size <= 5

pub fn log_of(stays: [SmallStay]) -> List<Stay> {
  stays.map(small => stay(small.pet.name, small.entered, small.entered + small.length))
}

pub fn sightings_of(sightings: [SmallSighting]) -> List<Sighting> {
  List.filled_by(sightings.size, i => {
    small = sightings[i]
    var animals: List<Text> = [small.pet.name]
    if small.other is some(other) { animals.push_unique(other.name) }
    Sighting { photo: "{i}", taken: small.taken, animals }
  })
}

// The model, written from the spec's words. It calls none of the code that it checks.
pub fn model_animals_at(log: [Stay], at: Int) -> List<Text> {
  var animals = List<Text>()
  for each_stay in log {
    if each_stay.left is some(left) and each_stay.entered <= at < left {
      animals.push_unique(each_stay.animal)
    }
  }

  animals.sorted()
}

pub fn model_offsets(log: [Stay], sightings: [Sighting]) -> List<Int> {
  List.filled_by(61, i => i - 30).filter(offset => sightings.all(sighting => {
    there = model_animals_at(log, sighting.taken + offset)
    sighting.animals.all(animal => there.has(animal))
  }))
}
