// What the hand-identified pictures say about one camera's clock. An offset is the number of
// milliseconds to add to the camera's timestamps to get the handlers' time.
import time
import ./spans { Span, Spans }
import ./yard { DayLog, Instant, Margin, PossibleTimes, Stay, max_margin, may_be_in_yard }

// A hand-identified picture. Others may have been in the yard too, out of frame.
pub data Sighting { photo: Text, taken: Instant, animals: List<Text> } where not animals.is_empty()

pub spec fn fits(log: DayLog, sighting: Sighting, offset: Int) -> Bool {
  every animal in sighting.animals {
    may_be_in_yard(log.stays, log.margin, animal, sighting.taken + offset)
  }
}

pub spec fn fits_all(log: DayLog, sightings: [Sighting], offset: Int) -> Bool {
  every sighting in sightings { fits(log, sighting, offset) }
}

// Wider than the gap between any two times, so it rules nothing out.
const widest = 1 << 61

pub spec fn is_offset(offset: Int) -> Bool { -widest <= offset < widest }

pub fn every_offset() -> Spans { Spans.of(Span { from: -widest, until: widest }) }

// An animal that visits twice allows two spans of offsets, so what's left needn't be one span.
// allow(deep-input): each level halves the sightings
pub fn fitting_offsets(possible: PossibleTimes, sightings: [Sighting]) -> Spans {
  claim if not sightings.is_empty() {
    every offset: Int {
      result.has(offset) == fits_all(possible.log, sightings, offset)
    }
  }

  claim if sightings.is_empty() { result.has(0) }
  claim terminates

  if sightings.is_empty() { return every_offset() }
  if sightings is [sighting] { return offsets_for(possible, sighting) }

  // Each sighting can split the spans further, so taking them one by one would be quadratic.
  half = sightings.size / 2
  fitting_offsets(possible, sightings[..half])
    .intersection(fitting_offsets(possible, sightings[half..]))
}

fn offsets_for(possible: PossibleTimes, sighting: Sighting) -> Spans {
  claim every offset: Int { result.has(offset) == fits(possible.log, sighting, offset) }

  var left = every_offset()
  for animal in sighting.animals {
    left = left.intersection(possible.times_of(animal).shifted(-sighting.taken))
  }

  left
}

// Whether some offset would fit, if the day had this margin.
pub spec fn is_enough(margin: Margin, stays: List<Stay>, sightings: [Sighting]) -> Bool {
  any offset: Int { fits_all(DayLog { stays, margin }, sightings, offset) }
}

fn some_offset_fits(margin: Margin, stays: List<Stay>, sightings: [Sighting]) -> Bool {
  claim result == is_enough(margin, stays, sightings)

  fitting_offsets(PossibleTimes(DayLog { stays, margin }), sightings).first() is not none
}

// Returns the least margin for the day at which some offset fits, or none if no margin would do.
pub fn margin_needed(stays: List<Stay>, sightings: [Sighting]) -> Margin? {
  claim every margin: Margin {
    is_enough(margin, stays, sightings) == (result is some(least) and least <= margin)
  }

  claim terminates

  proof wider_is_enough(stays, sightings)
  if not some_offset_fits(max_margin, stays, sightings) { return none }

  var low: Margin = 0, high: Margin = max_margin
  while low < high {
    // The least margin that's enough is always from `low` to `high`.
    invariant is_enough(high, stays, sightings)
    invariant every margin: Margin {
      if margin < low { not is_enough(margin, stays, sightings) }
    }

    middle = (low + high) / 2
    if some_offset_fits(middle, stays, sightings) { high = middle } else { low = middle + 1 }
  }

  high
}

// This is why a binary search finds the least.
proof fn wider_is_enough(stays: List<Stay>, sightings: [Sighting]) {
  claim every narrow: Margin, wide: Margin {
    if narrow <= wide and is_enough(narrow, stays, sightings) { is_enough(wide, stays, sightings) }
  }
}

// No stay that has ended allows a greater offset.
const greatest = time.max_millis + max_margin - time.min_millis

// Returns the greatest offset in the span, or none if it only ends where an open stay does.
pub fn last_offset(span: Span) -> Int? {
  if span.until - 1 <= greatest { span.until - 1 } else { none }
}
