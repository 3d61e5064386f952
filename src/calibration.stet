// What the hand-identified pictures say about one camera's clock. An offset is the number of
// milliseconds to add to the camera's timestamps to get the handlers' time.
import time
import ./spans { Span, Spans }
import ./yard { DayLog, Instant, Yard, max_margin, may_be_in_yard }

// A hand-identified picture. Others may have been in the yard too, out of frame.
pub data Sighting { photo: Text, taken: Instant, animals: List<Text> } where not animals.is_empty()

pub spec fn fits(log: DayLog, sighting: Sighting, offset: Int) -> Bool {
  every animal in sighting.animals {
    may_be_in_yard(log.stays, log.margin, animal, sighting.taken + offset)
  }
}

pub spec fn fits_all(log: DayLog, sightings: [Sighting], offset: Int) -> Bool {
  every sighting in sightings { fits(log, sighting, offset) }
}

// Wider than the gap between any two times, so it rules nothing out.
const widest = 1 << 61

pub spec fn is_offset(offset: Int) -> Bool { -widest <= offset < widest }

pub fn every_offset() -> Spans { Spans.of(Span { from: -widest, until: widest }) }

// An animal that visits twice allows two spans of offsets, so what's left needn't be one span.
// allow(deep-input): each level halves the sightings
pub fn fitting_offsets(yard: Yard, sightings: [Sighting]) -> Spans {
  claim if not sightings.is_empty() {
    every offset: Int { result.has(offset) == fits_all(yard.log, sightings, offset) }
  }

  claim if sightings.is_empty() { result.has(0) }
  claim terminates

  if sightings.is_empty() { return every_offset() }
  if sightings is [sighting] { return offsets_for(yard, sighting) }

  // Each sighting can split the spans further, so taking them one by one would be quadratic.
  half = sightings.size / 2
  fitting_offsets(yard, sightings[..half]).intersection(fitting_offsets(yard, sightings[half..]))
}

fn offsets_for(yard: Yard, sighting: Sighting) -> Spans {
  claim every offset: Int { result.has(offset) == fits(yard.log, sighting, offset) }

  var left = every_offset()
  for animal in sighting.animals {
    left = left.intersection(yard.possible_times_of(animal).shifted(-sighting.taken))
  }

  left
}

// No stay that has ended allows a greater offset.
const greatest = time.max_millis + max_margin - time.min_millis

// Returns the greatest offset in the span, or none if it only ends where an open stay does.
pub fn last_offset(span: Span) -> Int? {
  if span.until - 1 <= greatest { span.until - 1 } else { none }
}
