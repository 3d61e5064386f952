// Short ways to write the logs and sightings that the core's tests use.
import ./calibration { Sighting }
import ./yard { DayLog, Instant, Stay }

pub fn stay(animal: Str, entered: Instant, left: Instant?) -> Stay {
  Stay { animal, entered, left }
}

pub fn exact(take stays: List<Stay>) -> DayLog { DayLog { stays, margin: 0 } }

pub fn seen(taken: Instant, animals: List<Text>) -> Sighting {
  Sighting { photo: "at {taken}", taken, animals }
}

// A world that's small enough to try every offset in, and in which times often tie.
pub type Pet = rex | bo | cy
pub type Tick = Int where 0 <= it <= 12
pub type Length = Int where 1 <= it <= 6
pub type SmallMargin = Int where 0 <= it <= 3
pub data SmallStay { pet: Pet, entered: Tick, length: Length, margin: SmallMargin? }
pub data SmallSighting { pet: Pet, other: Pet?, taken: Tick }
pub type SmallLog = List<SmallStay> where it.size <= 8
pub type SmallSightings = List<SmallSighting> where it.size <= 5

// The same stays twice: with every time exact, and with their margins.
pub fn logs_of(small: [SmallStay], day_margin: SmallMargin) -> List<DayLog> {
  stays = small.map(one => Stay {
    animal: one.pet.name,
    entered: one.entered,
    left: one.entered + one.length,
    margin: one.margin,
  })

  [exact(stays.map(one => Stay { ..one, margin: none })), DayLog { stays, margin: day_margin }]
}

pub fn sightings_of(sightings: [SmallSighting]) -> List<Sighting> {
  List.filled_by(sightings.size, i => {
    small = sightings[i]
    var animals: List<Text> = [small.pet.name]
    if small.other is some(other) { animals.push_unique(other.name) }
    Sighting { photo: "{i}", taken: small.taken, animals }
  })
}

// The model, written from the spec's words. It calls none of the code that it checks.
pub fn model_animals_at(log: DayLog, at: Int) -> List<Text> {
  var animals = List<Text>()
  for each_stay in log.stays {
    if each_stay.left is some(left) and each_stay.entered <= at < left {
      animals.push_unique(each_stay.animal)
    }
  }

  animals.sorted()
}

// The animals that have a logged time near this one.
pub fn model_animals_near(log: DayLog, at: Int) -> List<Text> {
  log.stays.filter_map(one => {
    margin = one.margin else log.margin
    is_near = [one.entered, one.left else one.entered].any(time => -margin <= at - time < margin)
    if is_near { copy one.animal } else { none }
  })
}

pub fn model_candidates_at(log: DayLog, at: Int) -> List<Text> {
  model_animals_at(log, at) + model_animals_near(log, at)
}

pub fn model_offsets(log: DayLog, sightings: [Sighting]) -> List<Int> {
  List.filled_by(61, i => i - 30).filter(offset => sightings.all(sighting => {
    there = model_candidates_at(log, sighting.taken + offset)
    sighting.animals.all(animal => there.has(animal))
  }))
}
