// Short ways to write the logs and sightings that the core's tests use.
import ./calibration { Sighting }
import ./yard { Instant, Stay }

pub fn stay(animal: Str, entered: Instant, left: Instant?) -> Stay {
  Stay { animal, entered, left }
}

pub fn seen(taken: Instant, animals: List<Text>) -> Sighting {
  Sighting { photo: "at {taken}", taken, animals }
}
